// A house as it stands, and the upgrades that its owner is thinking about. Those are kept beside
// the house, and only ever applied to a copy.
import ./house { House, Id, Radiator, Rating, Room, Surface, Ventilation, Window }
import ./parts { Part }
import ./units { UValue }

// What a part would be like after the upgrade.
pub type Change = u_value(UValue) | rating(Rating) | ventilation(Ventilation)

// Returns the change that would leave this part as it is.
pub fn unchanged(room: Room, part: Part) -> Change {
  match part {
    :surface(surface) => :u_value(surface.u_value)
    :window(_, window) => :u_value(window.u_value)
    :radiator(radiator) => :rating(radiator.rating)
    :ventilation => :ventilation(room.ventilation)
  }
}

pub data Upgrade { part: Id, change: Change, is_ticked: Bool = true }

// The house has a part with the upgrade's id, and it's of the kind that the change is for.
pub spec fn is_for_a_part(upgrade: Upgrade, home: House) -> Bool {
  match upgrade.change {
    :u_value(_) => house.has_surface_or_window(home.surfaces, upgrade.part)
    :rating(_) => house.has_radiator(home.rooms, upgrade.part)
    :ventilation(_) => house.has_room(home.rooms, upgrade.part)
  }
}

pub fn Upgrade.suits(self, home: House) -> Bool {
  claim result == is_for_a_part(self, home)

  proof house.id_has_one_kind(home, @part)
  (_, part) = parts.locate(home, @part) else return false
  is_change_for(@change, part)
}

table is_change_for(change: Change, part: Part) -> Bool {
  :u_value(_)     | :surface(_) or :window(_, _) => true
  :rating(_)      | :radiator(_)                 => true
  :ventilation(_) | :ventilation                 => true
  _               | _                            => false
}

pub type Plan { pub readonly home: House, pub readonly upgrades: List<Upgrade> = [] }
  // Two upgrades of one part are alternatives, so they're never ticked together.
  claim has_no_ticked_rivals(@upgrades)
  claim every upgrade in @upgrades { is_for_a_part(upgrade, @home) }

spec fn has_no_ticked_rivals(upgrades: [Upgrade]) -> Bool {
  every i in 0..upgrades.size {
    every j in 0..upgrades.size {
      i == j
        or upgrades[i].part != upgrades[j].part
        or not upgrades[i].is_ticked
        or not upgrades[j].is_ticked
    }
  }
}

pub fn Plan.new(take home: House) -> Plan { Plan { home } }

// Upgrades of parts that are no longer there go with them.
pub fn Plan.set_home(edit self, take home: House) {
  claim @home == home
  claim @upgrades == (old @upgrades).filter(upgrade => is_for_a_part(upgrade, home))

  @upgrades.retain(upgrade => upgrade.suits(home))
  @home = home
}

// Replaces the upgrade at this position, or adds one at the end.
pub fn Plan.put_upgrade(edit self, at: Size, upgrade: Upgrade) {
  require at <= @upgrades.size
  proved require is_for_a_part(upgrade, @home)

  claim @home == old @home
  claim @upgrades[at] == upgrade

  if upgrade.is_ticked {
    for edit other in @upgrades {
      if other.part == upgrade.part { other.is_ticked = false }
    }
  }

  if at < @upgrades.size { @upgrades[at] = upgrade } else { @upgrades.push(upgrade) }
}

pub fn Plan.toggle_upgrade(edit self, at: Size) {
  require at < @upgrades.size

  claim @home == old @home

  @put_upgrade(at, Upgrade { ..@upgrades[at], is_ticked: not @upgrades[at].is_ticked })
}

pub fn Plan.remove_upgrade(edit self, at: Size) {
  require at < @upgrades.size

  claim @home == old @home

  @upgrades.remove(at)
}

pub fn Plan.is_upgraded(self, part: Id) -> Bool {
  @upgrades.any(upgrade => upgrade.is_ticked and upgrade.part == part)
}

// Returns the house as it would be with the ticked upgrades.
pub fn Plan.tried(self) -> House {
  var home = @home
  for upgrade in @upgrades {
    if upgrade.is_ticked { home = upgrade.applied_to(home) }
  }

  home
}

pub fn Upgrade.target(self, home: House) -> (Room, Part) {
  parts.locate(home, @part) else panic("a plan's upgrades are of its parts")
}

pub fn Upgrade.applied_to(self, take home: House) -> House {
  (found_in, part) = @target(home)
  var room = found_in
  match (part, @change) {
    (:surface(surface), :u_value(u_value)) =>
      put_same_size(edit home, Surface { ..surface, u_value })
    (:window(surface, window), :u_value(u_value)) => {
      var reglazed = surface
      reglazed.put_window(Window { ..window, u_value })
      put_same_size(edit home, reglazed)
    }
    (:radiator(radiator), :rating(rating)) => {
      room.put_radiator(Radiator { ..radiator, rating })
      put_same_ids(edit home, room)
    }
    (:ventilation, :ventilation(ventilation)) =>
      put_same_ids(edit home, Room { ..room, ventilation })
    else => panic("an upgrade suits its part")
  }

  home
}

fn put_same_ids(edit home: House, take room: Room) {
  home.put_room(room) catch _ { panic("an upgrade changes no id") }
}

fn put_same_size(edit home: House, take surface: Surface) {
  home.put_surface(surface) catch _ { panic("an upgrade changes no area or room") }
}
