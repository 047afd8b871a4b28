// The check that every wall has space for its windows, at the sizes that upgrades give them.
part proofs/fitting

import ./house { House, Surface, Window }
import ./units { Area }
import ./upgrading { Upgrade, area_with, is_surface_with, is_with_upgrades }

// No wall has more window than wall in any house that's compared: with an upgrade alone, or with
// the ticked ones up to it.
pub spec fn every_trial_fits(home: House, upgrades: [Upgrade]) -> Bool {
  every at, upgrade in upgrades {
    windows_fit_with(home, [Upgrade { ..upgrade, is_ticked: true }])
      and windows_fit_with(home, upgrades[..at + 1])
  }
}

pub spec fn windows_fit_with(home: House, upgrades: [Upgrade]) -> Bool {
  every surface in home.surfaces { glass_with(upgrades, surface) <= surface.area.units }
}

spec fn glass_with(upgrades: [Upgrade], surface: Surface) -> Int {
  surface.windows.sum(window => area_with(upgrades, window).units)
}

// An upgrade that leaves a wall with too much window, alone or after the ticked ones before it.
pub data Misfit { window_name: Text, area: Area, is_alone: Bool }

pub fn check_fit(home: House, upgrades: [Upgrade]) {
  claim succeeds == every_trial_fits(home, upgrades)

  // This never refuses a file from before upgrades could have a size.
  claim if fails {
    any upgrade in upgrades { upgrade.change is :area(_) | :opening(_) }
  }

  for at, upgrade in upgrades {
    invariant every_trial_fits(home, upgrades[..at]) and windows_fit_with(home, upgrades[..at])

    // Only the wall of a resized window needs another look.
    proof other_walls_stay(home, upgrades[..at], upgrade)
    if not upgrade.change.has_area() { continue }
    for surface in home.surfaces {
      window = surface.windows.first_where(other => other.id == upgrade.part) else continue
      fits_alone = has_space_with(surface, [Upgrade { ..upgrade, is_ticked: true }])
      if not fits_alone or not has_space_with(surface, upgrades[..at + 1]) {
        area = upgrade.change.area_from(window.area)
        fail Misfit { window_name: window.name, area, is_alone: not fits_alone }
      }
    }
  }
}

fn has_space_with(surface: Surface, upgrades: [Upgrade]) -> Bool {
  claim result == (glass_with(upgrades, surface) <= surface.area.units)

  surface.windows.sum(window => tried_area(window, upgrades).units) <= surface.area.units
}

fn tried_area(window: Window, upgrades: [Upgrade]) -> Area {
  claim result == area_with(upgrades, window)

  var area = window.area
  for upgrade in upgrades {
    if upgrade.is_ticked and upgrade.part == window.id { area = upgrade.change.area_from(area) }
  }

  area
}
