// A house as it stands, and the upgrades that its owner is thinking about. Those are kept beside
// the house, and only ever applied to a copy.
part proofs/plan

import json { Json }
import ./house { House, Id, Radiator, Rating, Room, Surface, Ventilation, Window }
import ./parts { Part }
import ./units { AirChanges, Area, Exponent, Percent, RatedWatts, UValue }

// The values that an upgrade gives its part. Any value that a change doesn't hold follows the part,
// so it's whatever the part has in the house.
pub type Change =
  | u_value(UValue)
  | area(Area)
  | opening(Opening)
  | watts(RatedWatts)
  | exponent(Exponent)
  | rating(Rating)
  | air_changes(AirChanges)
  | recovery(Percent)
  | ventilation(Ventilation)

// Saved files have always had this name for it.
pub Change is Json { opening as "resized" }

// Both values of a window or a door.
pub data Opening { u_value: UValue, area: Area }

// All the values of a part that an upgrade can change.
pub type Values = surface(UValue) | window(Opening) | radiator(Rating) | ventilation(Ventilation)

pub fn own_values(room: Room, part: Part) -> Values {
  match part {
    :surface(surface) => :surface(surface.u_value)
    :window(_, window) => :window(Opening { u_value: window.u_value, area: window.area })
    :radiator(radiator) => :radiator(radiator.rating)
    :ventilation => :ventilation(room.ventilation)
  }
}

// Returns the values that the part has with this change.
pub fn Values.changed_by(self, change: Change) -> Values {
  match self {
    :surface(own) => :surface(change.u_value_from(own))
    :window(own) => :window(Opening {
      u_value: change.u_value_from(own.u_value),
      area: change.area_from(own.area),
    })
    :radiator(own) => :radiator(change.rating_from(own))
    :ventilation(own) => :ventilation(change.ventilation_from(own))
  }
}

fn Change.u_value_from(self, own: UValue) -> UValue {
  match self {
    :u_value(u_value) | :opening(Opening { u_value, .. }) => u_value
    else => own
  }
}

pub fn Change.has_area(self) -> Bool { self is :area(_) | :opening(_) }

pub fn Change.area_from(self, own: Area) -> Area {
  match self {
    :area(area) | :opening(Opening { area, .. }) => area
    else => own
  }
}

fn Change.rating_from(self, own: Rating) -> Rating {
  match self {
    :watts(watts) => Rating { ..own, watts }
    :exponent(exponent) => Rating { ..own, exponent }
    :rating(rating) => rating
    else => own
  }
}

fn Change.ventilation_from(self, own: Ventilation) -> Ventilation {
  match self {
    :air_changes(air_changes) => Ventilation { ..own, air_changes }
    :recovery(recovery) => Ventilation { ..own, recovery }
    :ventilation(ventilation) => ventilation
    else => own
  }
}

pub data Upgrade { part: Id, change: Change, is_ticked: Bool = true }

// The house has a part with the upgrade's id, and it's of the kind that the change is for.
pub spec fn is_for_a_part(upgrade: Upgrade, home: House) -> Bool {
  match upgrade.change {
    :u_value(_) => house.has_surface_or_window(home.surfaces, upgrade.part)
    :area(_) | :opening(_) => house.has_window(home.surfaces, upgrade.part)
    :watts(_) | :exponent(_) | :rating(_) => house.has_radiator(home.rooms, upgrade.part)
    :air_changes(_) | :recovery(_) | :ventilation(_) => house.has_room(home.rooms, upgrade.part)
  }
}

pub fn Upgrade.suits(self, home: House) -> Bool {
  claim result == is_for_a_part(self, home)

  proof house.id_has_one_kind(home, @part)
  (_, part) = parts.locate(home, @part) else return false
  is_change_for(@change, part)
}

table is_change_for(change: Change, part: Part) -> Bool {
  :u_value(_)                             | :surface(_) or :window(_, _) => true
  :area(_) or :opening(_)                 | :window(_, _)                => true
  :watts(_) or :exponent(_) or :rating(_) | :radiator(_)                 => true
  :air_changes(_) or :recovery(_) or :ventilation(_) | :ventilation      => true
  _                                       | _                            => false
}

pub type Plan { pub readonly home: House, pub readonly upgrades: List<Upgrade> = [] }
  // Two upgrades of one part are alternatives, so they're never ticked together.
  claim has_no_ticked_rivals(@upgrades)
  claim every upgrade in @upgrades { is_for_a_part(upgrade, @home) }
  claim every_trial_fits(@home, @upgrades)

spec fn has_no_ticked_rivals(upgrades: [Upgrade]) -> Bool {
  every i in 0..upgrades.size {
    every j in 0..upgrades.size {
      i == j
        or upgrades[i].part != upgrades[j].part
        or not upgrades[i].is_ticked
        or not upgrades[j].is_ticked
    }
  }
}

// No wall has more window than wall in any house that's compared: with an upgrade alone, or with
// the ticked ones up to it.
pub spec fn every_trial_fits(home: House, upgrades: [Upgrade]) -> Bool {
  every at, upgrade in upgrades {
    windows_fit_with(home, [Upgrade { ..upgrade, is_ticked: true }])
      and windows_fit_with(home, upgrades[..at + 1])
  }
}

pub spec fn windows_fit_with(home: House, upgrades: [Upgrade]) -> Bool {
  every surface in home.surfaces { glass_with(upgrades, surface) <= surface.area.units }
}

spec fn glass_with(upgrades: [Upgrade], surface: Surface) -> Int {
  surface.windows.sum(window => area_with(upgrades, window).units)
}

// An upgrade that leaves a wall with too much window, alone or after the ticked ones before it.
pub data Misfit { window_name: Text, area: Area, is_alone: Bool }

fn check_fit(home: House, upgrades: [Upgrade]) {
  claim succeeds == every_trial_fits(home, upgrades)

  // This never refuses a file from before upgrades could have a size.
  claim if fails {
    any upgrade in upgrades { upgrade.change is :area(_) | :opening(_) }
  }

  for at, upgrade in upgrades {
    invariant every_trial_fits(home, upgrades[..at]) and windows_fit_with(home, upgrades[..at])

    // Only the wall of a resized window needs another look.
    proof other_walls_stay(home, upgrades[..at], upgrade)
    if not upgrade.change.has_area() { continue }
    for surface in home.surfaces {
      window = surface.windows.first_where(other => other.id == upgrade.part) else continue
      fits_alone = has_space_with(surface, [Upgrade { ..upgrade, is_ticked: true }])
      if not fits_alone or not has_space_with(surface, upgrades[..at + 1]) {
        area = upgrade.change.area_from(window.area)
        fail Misfit { window_name: window.name, area, is_alone: not fits_alone }
      }
    }
  }
}

fn has_space_with(surface: Surface, upgrades: [Upgrade]) -> Bool {
  claim result == (glass_with(upgrades, surface) <= surface.area.units)

  surface.windows.sum(window => tried_area(window, upgrades).units) <= surface.area.units
}

fn tried_area(window: Window, upgrades: [Upgrade]) -> Area {
  claim result == area_with(upgrades, window)

  var area = window.area
  for upgrade in upgrades {
    if upgrade.is_ticked and upgrade.part == window.id { area = upgrade.change.area_from(area) }
  }

  area
}

pub fn Plan.new(take home: House) -> Plan { Plan { home } }

// Upgrades of parts that are no longer there go with them.
pub fn Plan.set_home(edit self, take home: House) {
  spec remaining = (old @upgrades).filter(upgrade => is_for_a_part(upgrade, old home))
  claim succeeds == every_trial_fits(home, remaining)
  claim if succeeds { @home == home and @upgrades == remaining } else { self == old self }

  kept = @upgrades.filter(upgrade => upgrade.suits(home))
  prove kept == remaining  // Without this, the proof needs the longer search.
  check_fit(home, kept)
  (@home, @upgrades) = (home, kept)
}

// Replaces the upgrade at this position, or adds one at the end.
pub fn Plan.put_upgrade(edit self, at: Size, upgrade: Upgrade) {
  require at <= @upgrades.size
  proved require is_for_a_part(upgrade, @home)

  claim @home == old @home
  claim succeeds == every_trial_fits(@home, with_upgrade(old @upgrades, at, upgrade))
  claim @upgrades == if succeeds { with_upgrade(old @upgrades, at, upgrade) } else { old @upgrades }

  var upgrades = @upgrades
  if upgrade.is_ticked {
    for edit other in upgrades {
      if other.part == upgrade.part { other.is_ticked = false }
    }
  }

  if at < upgrades.size { upgrades[at] = upgrade } else { upgrades.push(upgrade) }
  check_fit(@home, upgrades)
  @upgrades = upgrades
}

// The others stay as they were, except that a ticked upgrade unticks its rivals.
spec fn with_upgrade(upgrades: [Upgrade], at: Size, upgrade: Upgrade) -> [Upgrade] {
  others = upgrades.map(was => Upgrade {
    ..was,
    is_ticked: was.is_ticked and not (upgrade.is_ticked and was.part == upgrade.part),
  })

  if at < others.size { others.with_item_at(at, upgrade) } else { others + [upgrade] }
}

pub fn Plan.toggle_upgrade(edit self, at: Size) {
  require at < @upgrades.size

  claim @home == old @home
  claim succeeds == (old self).can_toggle(at)
  claim if succeeds {
    @upgrades[at] == Upgrade { ..(old @upgrades)[at], is_ticked: not (old @upgrades)[at].is_ticked }
  } else {
    self == old self
  }

  @put_upgrade(at, Upgrade { ..@upgrades[at], is_ticked: not @upgrades[at].is_ticked })
}

pub spec fn Plan.can_toggle(self, at: Size) -> Bool {
  was = @upgrades.get(at) else return false
  toggled = Upgrade { ..was, is_ticked: not was.is_ticked }
  every_trial_fits(@home, with_upgrade(@upgrades, at, toggled))
}

// This fails if later upgrades need the space that a smaller window gave them.
pub fn Plan.remove_upgrade(edit self, at: Size) {
  require at < @upgrades.size

  claim @home == old @home
  claim succeeds == every_trial_fits(@home, (old @upgrades).without(at))
  claim @upgrades == if succeeds { (old @upgrades).without(at) } else { old @upgrades }

  var upgrades = @upgrades
  upgrades.remove(at)
  check_fit(@home, upgrades)
  @upgrades = upgrades
}

pub fn Plan.is_upgraded(self, part: Id) -> Bool {
  @upgrades.any(upgrade => upgrade.is_ticked and upgrade.part == part)
}

// Returns the house as it would be with the ticked upgrades.
pub fn Plan.tried(self) -> House {
  claim is_with_upgrades(result, @home, @upgrades)
  claim never panics

  var home = @home
  for at in 0..@upgrades.size { home = @stack(at, home) }

  home
}

// Given the house with the ticked upgrades before this one, adds this one too if it's ticked.
pub fn Plan.stack(self, at: Size, take so_far: House) -> House {
  require at < @upgrades.size
  proved require is_with_upgrades(so_far, @home, @upgrades[..at])
  claim is_with_upgrades(result, @home, @upgrades[..at + 1])

  upgrade = @upgrades[at]
  spec before = so_far
  proof parts_stay(before, @home, @upgrades[..at], upgrade)
  proof next_fits(@home, before, @upgrades[..at], upgrade)
  if upgrade.is_ticked { so_far = upgrade.applied_to(so_far) }
  proof upgrades_stack(@home, before, so_far, @upgrades[..at], upgrade)
  so_far
}

pub fn Upgrade.target(self, home: House) -> (Room, Part) {
  proved require is_for_a_part(self, home)
  claim never panics

  parts.locate(home, @part) else panic("a plan's upgrades are of its parts")
}

// Applies the upgrade whether or not it's ticked.
pub fn Upgrade.applied_to(self, take home: House) -> House {
  proved require is_for_a_part(self, home)
  proved require windows_fit_with(home, [Upgrade { ..self, is_ticked: true }])

  // Its own part gets the new values, and nothing else changes.
  claim is_with_upgrades(result, old home, [Upgrade { ..self, is_ticked: true }])

  proof house.id_has_one_kind(home, @part)
  (room, part) = @target(home)
  proof if part is :radiator(radiator) { house.id_has_one_radiator(home, room, radiator) }
  match own_values(room, part).changed_by(@change) {
    :surface(u_value) => home.set_u_value(@part, u_value)
    :window(opening) => {
      home.set_window_area(@part, opening.area)
      home.set_u_value(@part, opening.u_value)
    }
    :radiator(rating) => home.set_rating(@part, rating)
    :ventilation(ventilation) => home.set_ventilation(@part, ventilation)
  }

  home
}

// `after` is `before` in every detail, except that a part with a ticked upgrade has its values.
pub spec fn is_with_upgrades(after: House, before: House, upgrades: [Upgrade]) -> Bool {
  after.conditions == before.conditions
    and after.rooms.size == before.rooms.size
    and after.surfaces.size == before.surfaces.size
    and every at, room in before.rooms { is_room_with(after.rooms[at], room, upgrades) }
    and every at, surface in before.surfaces {
      is_surface_with(after.surfaces[at], surface, upgrades)
    }
}

spec fn is_room_with(after: Room, before: Room, upgrades: [Upgrade]) -> Bool {
  ventilation = match ticked_change(upgrades, before.id) {
    none => before.ventilation
    some(:air_changes(air_changes)) => Ventilation { ..before.ventilation, air_changes }
    some(:recovery(recovery)) => Ventilation { ..before.ventilation, recovery }
    some(:ventilation(both)) => both
    some(_) => return false
  }

  after == Room { ..before, ventilation, radiators: after.radiators }
    and after.radiators.size == before.radiators.size
    and every at, was in before.radiators { is_radiator_with(after.radiators[at], was, upgrades) }
}

spec fn is_radiator_with(after: Radiator, before: Radiator, upgrades: [Upgrade]) -> Bool {
  rating = match ticked_change(upgrades, before.id) {
    none => before.rating
    some(:watts(watts)) => Rating { ..before.rating, watts }
    some(:exponent(exponent)) => Rating { ..before.rating, exponent }
    some(:rating(both)) => both
    some(_) => return false
  }

  after == Radiator { ..before, rating }
}

spec fn is_surface_with(after: Surface, before: Surface, upgrades: [Upgrade]) -> Bool {
  u_value = match ticked_change(upgrades, before.id) {
    none => before.u_value
    some(:u_value(tried)) => tried
    some(_) => return false
  }

  after == Surface { ..before, u_value, windows: after.windows }
    and after.windows.size == before.windows.size
    and every at, was in before.windows { is_window_with(after.windows[at], was, upgrades) }
}

spec fn is_window_with(after: Window, before: Window, upgrades: [Upgrade]) -> Bool {
  u_value = match ticked_change(upgrades, before.id) {
    none | some(:area(_)) => before.u_value
    some(:u_value(tried)) => tried
    some(:opening(both)) => both.u_value
    some(_) => return false
  }

  after == Window { ..before, u_value, area: area_with(upgrades, before) }
}

// A window has its own area, unless a ticked upgrade gives it a size.
spec fn area_with(upgrades: [Upgrade], window: Window) -> Area {
  sized = upgrades.last_where(
    upgrade => upgrade.is_ticked
      and upgrade.part == window.id
      and upgrade.change is :area(_) | :opening(_)
  )
  match sized?.change {
    some(:area(area)) => area
    some(:opening(both)) => both.area
    else => window.area
  }
}

spec fn ticked_change(upgrades: [Upgrade], part: Id) -> Change? {
  upgrades.last_where(upgrade => upgrade.is_ticked and upgrade.part == part)?.change
}
