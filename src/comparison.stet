// What each upgrade would do by itself, and what it would do on top of the ticked ones before it.
import ./plan { Plan }
import ./sheet { Sheet, assess }

// `stacked` is none for an upgrade that isn't ticked.
pub data Trial { alone: Sheet, stacked: Sheet? }

// There's a trial for each upgrade, in the plan's order.
pub data Comparison { as_it_stands: Sheet, trials: List<Trial> }

pub fn compare(current: Plan) -> Comparison {
  var so_far = current.home, trials = List<Trial>()
  for upgrade in current.upgrades {
    var stacked: Sheet? = none
    if upgrade.is_ticked {
      so_far = upgrade.applied_to(so_far)
      stacked = assess(so_far)
    }

    trials.push(Trial { alone: assess(upgrade.applied_to(copy current.home)), stacked })
  }

  Comparison { as_it_stands: assess(current.home), trials }
}

// Returns the results with all of the ticked upgrades.
pub fn Comparison.with_ticked(self) -> Sheet {
  @trials.last_where(trial => trial.stacked is not none)?.stacked else @as_it_stands
}
