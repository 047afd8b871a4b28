// A plan as JSON. The file may have been edited by hand, so it's read into plain lists, and then
// entered through the same methods as everything else.
import json { Json }
import unicode
import ./house { Conditions, House, Id, Room, Surface }
import ./plan { Plan, Upgrade }
import ./words

data Saved {
  conditions: Conditions,
  rooms: List<Room>,
  surfaces: List<Surface>,
  upgrades: List<Upgrade>,
}

Saved is Json { is_saved = true }

pub data Invalid { reason: Text }

pub fn encode(current: Plan) -> Text {
  home = current.home
  saved = Saved {
    conditions: home.conditions,
    rooms: home.rooms,
    surfaces: home.surfaces,
    upgrades: current.upgrades,
  }

  json.pretty(json.encode(saved)) + "\n"
}

pub fn decode(bytes: [u8]) -> Plan {
  var saved = json.decode_saved<Saved>(bytes) catch e { fail Invalid { reason: "{e}" } }
  require_temperatures(bytes) catch e { fail Invalid { reason: "{e}" } }
  saved.tidy_names()
  plan_from(saved)
}

fn plan_from(saved: Saved) -> Plan {
  // Opening a file never alters, unticks or drops an upgrade.
  claim if succeeds { result.upgrades == saved.upgrades }

  var current = Plan.new(house_from(saved))
  for at, upgrade in saved.upgrades {
    if not upgrade.suits(current.home) {
      fail Invalid { reason: "Upgrade {at + 1} isn't for a part of that kind in this house." }
    }

    current.put_upgrade(at, upgrade) catch misfit {
      fail Invalid { reason: "Upgrade {at + 1}: {words.misfit_text(misfit)}" }
    }
  }

  current
}

// An unheated room's temperature is null. A line that has gone missing mustn't turn the heating
// off.
fn require_temperatures(bytes: [u8]) {
  file = json.parse(bytes)
  for room in file.at("rooms").items() {
    if room.get("temperature") is none { fail room.at("temperature").error("is needed") }
  }
}

fn Saved.tidy_names(edit self) {
  for edit room in @rooms {
    tidy_name(edit room.name, "room", room.id)
    for edit radiator in room.radiators { tidy_name(edit radiator.name, "radiator", radiator.id) }
  }

  for edit surface in @surfaces {
    tidy_name(edit surface.name, "surface", surface.id)
    for edit window in surface.windows { tidy_name(edit window.name, "window or door", window.id) }
  }
}

// Does what a form does with a name that's pasted into it.
fn tidy_name(edit name: Text, kind: Str, id: Id) {
  one_line = name.replace("\r\n", " ").replace("\r", " ").replace("\n", " ")
  name = unicode.trim(one_line)
  if name.is_empty() {
    fail Invalid { reason: "The {kind} with id {id} has no name." }
  }
}

fn house_from(saved: Saved) -> House {
  ids = house.ids_of(saved.rooms, saved.surfaces)
  if Set.of(ids).size != ids.size { fail Invalid { reason: "Two things have the same id." } }

  var home = House.new()
  home.conditions = saved.conditions
  for room in saved.rooms {
    if home.namesake(room.id, room.name) is some(other) {
      fail Invalid { reason: "The rooms with id {other} and id {room.id} have the same name." }
    }

    home.put_room(room) catch problem { fail Invalid { reason: problem.message } }
  }

  for surface in saved.surfaces {
    home.put_surface(surface) catch problem {
      fail Invalid { reason: "{surface.name} (id {surface.id}): {problem.message}" }
    }
  }

  home
}
