// What each upgrade would do by itself, and what it would do on top of the ticked ones before it.
import ./plan { Plan }
import ./sheet { Sheet, assess }

// `stacked` is none for an upgrade that isn't ticked.
pub data Trial { alone: Sheet, stacked: Sheet? }

// There's a trial for each upgrade, in the plan's order.
pub data Comparison { as_it_stands: Sheet, trials: List<Trial> }

pub fn compare(current: Plan) -> Comparison {
  var so_far = current.home, trials = List<Trial>()
  for at, upgrade in current.upgrades {
    invariant plan.is_with_upgrades(so_far, current.home, current.upgrades[..at])

    so_far = current.stack(at, so_far)
    stacked: Sheet? = if upgrade.is_ticked { assess(so_far) } else { none }
    trials.push(Trial { alone: assess(upgrade.applied_to(copy current.home)), stacked })
  }

  Comparison { as_it_stands: assess(current.home), trials }
}

// Returns the results with all of the ticked upgrades.
pub fn Comparison.with_ticked(self) -> Sheet {
  @trials.last_where(trial => trial.stacked is not none)?.stacked else @as_it_stands
}
