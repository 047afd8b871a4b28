// An upgrade of one part, and what it does to that part and to a house.
import json { Json }
import ./fitting { windows_fit_with }
import ./house { House, Id, Radiator, Rating, Room, Surface, Ventilation, Window }
import ./parts { Part }
import ./units { AirChanges, Area, Exponent, Percent, RatedWatts, UValue }

// The values that an upgrade gives its part. Any value that a change doesn't hold follows the part,
// so it's whatever the part has in the house.
pub type Change =
  | u_value(UValue)
  | area(Area)
  | opening(Opening)
  | watts(RatedWatts)
  | exponent(Exponent)
  | rating(Rating)
  | air_changes(AirChanges)
  | recovery(Percent)
  | ventilation(Ventilation)

// Saved files have always had this name for it.
pub Change is Json { opening as "resized" }

// Both values of a window or a door.
pub data Opening { u_value: UValue, area: Area }

// All the values of a part that an upgrade can change.
pub type Values = surface(UValue) | window(Opening) | radiator(Rating) | ventilation(Ventilation)

pub fn own_values(room: Room, part: Part) -> Values {
  match part {
    :surface(surface) => :surface(surface.u_value)
    :window(_, window) => :window(Opening { u_value: window.u_value, area: window.area })
    :radiator(radiator) => :radiator(radiator.rating)
    :ventilation => :ventilation(room.ventilation)
  }
}

// Returns the values that the part has with this change.
pub fn Values.changed_by(self, change: Change) -> Values {
  match self {
    :surface(own) => :surface(change.u_value_from(own))
    :window(own) => :window(Opening {
      u_value: change.u_value_from(own.u_value),
      area: change.area_from(own.area),
    })
    :radiator(own) => :radiator(change.rating_from(own))
    :ventilation(own) => :ventilation(change.ventilation_from(own))
  }
}

fn Change.u_value_from(self, own: UValue) -> UValue {
  match self {
    :u_value(u_value) | :opening(Opening { u_value, .. }) => u_value
    else => own
  }
}

pub fn Change.has_area(self) -> Bool { self is :area(_) | :opening(_) }

pub fn Change.area_from(self, own: Area) -> Area {
  match self {
    :area(area) | :opening(Opening { area, .. }) => area
    else => own
  }
}

fn Change.rating_from(self, own: Rating) -> Rating {
  match self {
    :watts(watts) => Rating { ..own, watts }
    :exponent(exponent) => Rating { ..own, exponent }
    :rating(rating) => rating
    else => own
  }
}

fn Change.ventilation_from(self, own: Ventilation) -> Ventilation {
  match self {
    :air_changes(air_changes) => Ventilation { ..own, air_changes }
    :recovery(recovery) => Ventilation { ..own, recovery }
    :ventilation(ventilation) => ventilation
    else => own
  }
}

pub data Upgrade { part: Id, change: Change, is_ticked: Bool = true }

// The house has a part with the upgrade's id, and it's of the kind that the change is for.
pub spec fn is_for_a_part(upgrade: Upgrade, home: House) -> Bool {
  match upgrade.change {
    :u_value(_) => house.has_surface_or_window(home.surfaces, upgrade.part)
    :area(_) | :opening(_) => house.has_window(home.surfaces, upgrade.part)
    :watts(_) | :exponent(_) | :rating(_) => house.has_radiator(home.rooms, upgrade.part)
    :air_changes(_) | :recovery(_) | :ventilation(_) => house.has_room(home.rooms, upgrade.part)
  }
}

pub fn Upgrade.suits(self, home: House) -> Bool {
  claim result == is_for_a_part(self, home)

  proof house.id_has_one_kind(home, @part)
  (_, part) = parts.locate(home, @part) else return false
  is_change_for(@change, part)
}

table is_change_for(change: Change, part: Part) -> Bool {
  :u_value(_)                             | :surface(_) or :window(_, _) => true
  :area(_) or :opening(_)                 | :window(_, _)                => true
  :watts(_) or :exponent(_) or :rating(_) | :radiator(_)                 => true
  :air_changes(_) or :recovery(_) or :ventilation(_) | :ventilation      => true
  _                                       | _                            => false
}

pub fn Upgrade.target(self, home: House) -> (Room, Part) {
  proved require is_for_a_part(self, home)
  claim never panics

  parts.locate(home, @part) else panic("a plan's upgrades are of its parts")
}

// Applies the upgrade whether or not it's ticked.
pub fn Upgrade.applied_to(self, take home: House) -> House {
  proved require is_for_a_part(self, home)
  proved require windows_fit_with(home, [Upgrade { ..self, is_ticked: true }])

  // Its own part gets the new values, and nothing else changes.
  claim is_with_upgrades(result, old home, [Upgrade { ..self, is_ticked: true }])

  proof house.id_has_one_kind(home, @part)
  (room, part) = @target(home)
  proof if part is :radiator(radiator) { house.id_has_one_radiator(home, room, radiator) }
  proof if part is :window(wall, window) { house.id_has_one_window(home, wall, window) }
  match own_values(room, part).changed_by(@change) {
    :surface(u_value) => home.set_u_value(@part, u_value)
    :window(opening) => home.set_window_values(@part, opening.area, opening.u_value)
    :radiator(rating) => home.set_rating(@part, rating)
    :ventilation(ventilation) => home.set_ventilation(@part, ventilation)
  }

  home
}

// `after` is `before` in every detail, except that a part with a ticked upgrade has its values.
pub spec fn is_with_upgrades(after: House, before: House, upgrades: [Upgrade]) -> Bool {
  after.conditions == before.conditions
    and after.rooms.size == before.rooms.size
    and after.surfaces.size == before.surfaces.size
    and every at, room in before.rooms { is_room_with(after.rooms[at], room, upgrades) }
    and every at, surface in before.surfaces {
      is_surface_with(after.surfaces[at], surface, upgrades)
    }
}

spec fn is_room_with(after: Room, before: Room, upgrades: [Upgrade]) -> Bool {
  ventilation = match ticked_change(upgrades, before.id) {
    none => before.ventilation
    some(:air_changes(air_changes)) => Ventilation { ..before.ventilation, air_changes }
    some(:recovery(recovery)) => Ventilation { ..before.ventilation, recovery }
    some(:ventilation(both)) => both
    some(_) => return false
  }

  after == Room { ..before, ventilation, radiators: after.radiators }
    and after.radiators.size == before.radiators.size
    and every at, was in before.radiators { is_radiator_with(after.radiators[at], was, upgrades) }
}

spec fn is_radiator_with(after: Radiator, before: Radiator, upgrades: [Upgrade]) -> Bool {
  rating = match ticked_change(upgrades, before.id) {
    none => before.rating
    some(:watts(watts)) => Rating { ..before.rating, watts }
    some(:exponent(exponent)) => Rating { ..before.rating, exponent }
    some(:rating(both)) => both
    some(_) => return false
  }

  after == Radiator { ..before, rating }
}

pub spec fn is_surface_with(after: Surface, before: Surface, upgrades: [Upgrade]) -> Bool {
  u_value = match ticked_change(upgrades, before.id) {
    none => before.u_value
    some(:u_value(tried)) => tried
    some(_) => return false
  }

  after == Surface { ..before, u_value, windows: after.windows }
    and after.windows.size == before.windows.size
    and every at, was in before.windows { is_window_with(after.windows[at], was, upgrades) }
}

spec fn is_window_with(after: Window, before: Window, upgrades: [Upgrade]) -> Bool {
  u_value = match ticked_change(upgrades, before.id) {
    none | some(:area(_)) => before.u_value
    some(:u_value(tried)) => tried
    some(:opening(both)) => both.u_value
    some(_) => return false
  }

  after == Window { ..before, u_value, area: area_with(upgrades, before) }
}

// A window has its own area, unless a ticked upgrade gives it a size.
pub spec fn area_with(upgrades: [Upgrade], window: Window) -> Area {
  sized = upgrades.last_where(
    upgrade => upgrade.is_ticked
      and upgrade.part == window.id
      and upgrade.change is :area(_) | :opening(_)
  )
  match sized?.change {
    some(:area(area)) => area
    some(:opening(both)) => both.area
    else => window.area
  }
}

pub spec fn ticked_change(upgrades: [Upgrade], part: Id) -> Change? {
  upgrades.last_where(upgrade => upgrade.is_ticked and upgrade.part == part)?.change
}
