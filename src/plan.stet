// A house as it stands, and the upgrades that its owner is thinking about. Those are kept beside
// the house, and only ever applied to a copy.
part proofs/plan

import ./fitting { check_fit, every_trial_fits }
import ./house { House, Id }
import ./upgrading { Upgrade, is_for_a_part, is_with_upgrades, ticked_change }

pub type Plan { pub readonly home: House, pub readonly upgrades: List<Upgrade> = [] }
  // Two upgrades of one part are alternatives, so they're never ticked together.
  claim has_no_ticked_rivals(@upgrades)
  claim every upgrade in @upgrades { is_for_a_part(upgrade, @home) }
  claim every_trial_fits(@home, @upgrades)

spec fn has_no_ticked_rivals(upgrades: [Upgrade]) -> Bool {
  every i in 0..upgrades.size {
    every j in 0..upgrades.size {
      i == j
        or upgrades[i].part != upgrades[j].part
        or not upgrades[i].is_ticked
        or not upgrades[j].is_ticked
    }
  }
}

pub fn Plan.new(take home: House) -> Plan { Plan { home } }

// Upgrades of parts that are no longer there go with them.
pub fn Plan.set_home(edit self, take home: House) {
  spec remaining = (old @upgrades).filter(upgrade => is_for_a_part(upgrade, old home))
  claim succeeds == every_trial_fits(home, remaining)
  claim if succeeds { @home == home and @upgrades == remaining } else { self == old self }

  kept = @upgrades.filter(upgrade => upgrade.suits(home))
  prove kept == remaining  // Without this, the proof needs the longer search.
  check_fit(home, kept)
  (@home, @upgrades) = (home, kept)
}

// Replaces the upgrade at this position, or adds one at the end.
pub fn Plan.put_upgrade(edit self, at: Size, upgrade: Upgrade) {
  require at <= @upgrades.size
  proved require is_for_a_part(upgrade, @home)

  claim @home == old @home
  claim succeeds == every_trial_fits(@home, with_upgrade(old @upgrades, at, upgrade))
  claim @upgrades == if succeeds { with_upgrade(old @upgrades, at, upgrade) } else { old @upgrades }

  var upgrades = @upgrades
  if upgrade.is_ticked {
    for edit other in upgrades {
      if other.part == upgrade.part { other.is_ticked = false }
    }
  }

  if at < upgrades.size { upgrades[at] = upgrade } else { upgrades.push(upgrade) }
  check_fit(@home, upgrades)
  @upgrades = upgrades
}

// The others stay as they were, except that a ticked upgrade unticks its rivals.
spec fn with_upgrade(upgrades: [Upgrade], at: Size, upgrade: Upgrade) -> [Upgrade] {
  others = upgrades.map(was => Upgrade {
    ..was,
    is_ticked: was.is_ticked and not (upgrade.is_ticked and was.part == upgrade.part),
  })

  if at < others.size { others.with_item_at(at, upgrade) } else { others + [upgrade] }
}

pub fn Plan.toggle_upgrade(edit self, at: Size) {
  require at < @upgrades.size

  claim @home == old @home
  claim succeeds == (old self).can_toggle(at)
  claim if succeeds {
    @upgrades[at] == Upgrade { ..(old @upgrades)[at], is_ticked: not (old @upgrades)[at].is_ticked }
  } else {
    self == old self
  }

  @put_upgrade(at, Upgrade { ..@upgrades[at], is_ticked: not @upgrades[at].is_ticked })
}

pub spec fn Plan.can_toggle(self, at: Size) -> Bool {
  was = @upgrades.get(at) else return false
  toggled = Upgrade { ..was, is_ticked: not was.is_ticked }
  every_trial_fits(@home, with_upgrade(@upgrades, at, toggled))
}

// This fails if later upgrades need the space that a smaller window gave them.
pub fn Plan.remove_upgrade(edit self, at: Size) {
  require at < @upgrades.size

  claim @home == old @home
  claim succeeds == every_trial_fits(@home, (old @upgrades).without(at))
  claim @upgrades == if succeeds { (old @upgrades).without(at) } else { old @upgrades }

  var upgrades = @upgrades
  upgrades.remove(at)
  check_fit(@home, upgrades)
  @upgrades = upgrades
}

pub fn Plan.is_upgraded(self, part: Id) -> Bool {
  @upgrades.any(upgrade => upgrade.is_ticked and upgrade.part == part)
}

// Returns the house as it would be with the ticked upgrades.
pub fn Plan.tried(self) -> House {
  claim is_with_upgrades(result, @home, @upgrades)
  claim never panics

  var home = @home
  for at in 0..@upgrades.size { home = @stack(at, home) }

  home
}

// Given the house with the ticked upgrades before this one, adds this one too if it's ticked.
pub fn Plan.stack(self, at: Size, take so_far: House) -> House {
  require at < @upgrades.size
  proved require is_with_upgrades(so_far, @home, @upgrades[..at])
  claim is_with_upgrades(result, @home, @upgrades[..at + 1])

  upgrade = @upgrades[at]
  spec before = so_far
  proof parts_stay(before, @home, @upgrades[..at], upgrade)
  proof fitting.next_fits(@home, before, @upgrades[..at], upgrade)
  if upgrade.is_ticked { so_far = upgrade.applied_to(so_far) }
  proof upgrades_stack(@home, before, so_far, @upgrades[..at], upgrade)
  so_far
}
