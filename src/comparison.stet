// What each upgrade would do by itself, and what it would do on top of the ticked ones before it.
import ./house { House }
import ./plan { Plan }
import ./sheet { Sheet, assess }
import ./upgrading { Upgrade }

// `stacked` is none for an upgrade that isn't ticked.
pub data Trial { alone: Sheet, stacked: Sheet? }

// There's a trial for each upgrade, in the plan's order.
pub data Comparison { as_it_stands: Sheet, trials: List<Trial> }

pub fn compare(current: Plan) -> Comparison {
  claim result.as_it_stands == assess(current.home)
  claim result.trials.size == current.upgrades.size
  claim every at, trial in result.trials { is_trial_of(current, at, trial) }

  var so_far = current.home, trials = List<Trial>()
  for at, upgrade in current.upgrades {
    so_far = current.stack(at, so_far)
    stacked: Sheet? = if upgrade.is_ticked { assess(so_far) } else { none }
    trials.push(Trial { alone: assess(upgrade.applied_to(copy current.home)), stacked })
  }

  Comparison { as_it_stands: assess(current.home), trials }
}

spec fn is_trial_of(current: Plan, at: Int, trial: Trial) -> Bool {
  upgrade = current.upgrades.get(at) else return false
  is_result_with(trial.alone, current.home, [Upgrade { ..upgrade, is_ticked: true }])
    and (trial.stacked is not none) == upgrade.is_ticked
    and if trial.stacked is some(stacked) {
      is_result_with(stacked, current.home, current.upgrades[..at + 1])
    }
}

spec fn is_result_with(found: Sheet, home: House, upgrades: [Upgrade]) -> Bool {
  any tried: House {
    upgrading.is_with_upgrades(tried, home, upgrades) and found == assess(tried)
  }
}

// Returns the results with all of the ticked upgrades.
pub fn Comparison.with_ticked(self) -> Sheet {
  @trials.last_where(trial => trial.stacked is not none)?.stacked else @as_it_stands
}
