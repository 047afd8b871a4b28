// A plan as JSON. The file may have been edited by hand, so it's read into plain lists, and then
// entered through the same methods as everything else.
import json { Json }
import unicode
import ./house { Conditions, House, Id, Room, Surface }
import ./plan { Plan }
import ./upgrading { Upgrade }
import ./words

data Saved {
  conditions: Conditions,
  rooms: List<Room>,
  surfaces: List<Surface>,
  upgrades: List<Upgrade>,
}

Saved is Json { is_saved = true }

pub data Invalid { reason: Text }

pub fn encode(current: Plan) -> Text {
  home = current.home
  saved = Saved {
    conditions: home.conditions,
    rooms: home.rooms,
    surfaces: home.surfaces,
    upgrades: current.upgrades,
  }

  json.pretty(json.encode(saved)) + "\n"
}

pub fn decode(bytes: [u8]) -> Plan {
  var saved = read_complete(bytes) catch e { fail Invalid { reason: "{e}" } }
  saved.tidy_names()
  plan_from(saved)
}

fn plan_from(saved: Saved) -> Plan {
  // Opening a file never alters, unticks or drops an upgrade.
  claim if succeeds { result.upgrades == saved.upgrades }

  var current = Plan.new(house_from(saved))
  for at, upgrade in saved.upgrades {
    if not upgrade.suits(current.home) {
      fail Invalid { reason: "Upgrade {at + 1} isn't for a part of that kind in this house." }
    }

    rival = current.upgrades.find_where(other => other.is_ticked and other.part == upgrade.part)
    if upgrade.is_ticked and rival is some(earlier) {
      fail Invalid {
        reason: "Upgrades {earlier + 1} and {at + 1} are for the same part, and are both ticked.",
      }
    }

    current.put_upgrade(at, upgrade) catch misfit {
      fail Invalid { reason: "Upgrade {at + 1}: {words.misfit_text(misfit)}" }
    }
  }

  current
}

// The JSON reader gives a missing entry its default, so the file is checked against what this
// program would write for the values that were read.
fn read_complete(bytes: [u8]) -> Saved {
  file = json.parse(bytes)

  // What even an empty house has comes first. Otherwise a missing end of the pump's range could be
  // reported as a wrong range.
  require_entries(file.root(), json.parse(encode(Plan.new(House.new()))).root())

  saved = json.decode_saved<Saved>(bytes)
  require_entries(file.root(), json.parse(json.encode(saved)).root())
  saved
}

// Fails unless `found` has every entry that `written` has. A null only counts where one is written,
// as for an unheated room's temperature.
fn require_entries(found: json.Node, written: json.Node) fails json.Error {
  if found.value() is :missing or (written.has_value() and not found.has_value()) {
    fail found.error("is needed")
  }

  match written.value() {
    :object(members) => for member in members {
      require_entries(found.at(member.name), member.value)
    }
    :list(items) => for at, item in items.list() { require_entries(found.item(at), item) }
    else => {}
  }
}

fn Saved.tidy_names(edit self) {
  for edit room in @rooms {
    tidy_name(edit room.name, "room", room.id)
    for edit radiator in room.radiators { tidy_name(edit radiator.name, "radiator", radiator.id) }
  }

  for edit surface in @surfaces {
    tidy_name(edit surface.name, "surface", surface.id)
    for edit window in surface.windows { tidy_name(edit window.name, "window or door", window.id) }
  }
}

// Does what a form does with a name that's pasted into it.
fn tidy_name(edit name: Text, kind: Str, id: Id) {
  one_line = name.replace("\r\n", " ").replace("\r", " ").replace("\n", " ")
  name = unicode.trim(one_line)
  if name.is_empty() {
    fail Invalid { reason: "The {kind} with id {id} has no name." }
  }
}

fn house_from(saved: Saved) -> House {
  // `put_room` and `put_surface` can't catch this. They'd take a second room or surface with the
  // same id for an edit of the first, and replace it.
  ids = house.ids_of(saved.rooms, saved.surfaces)
  if Set.of(ids).size != ids.size { fail Invalid { reason: house.Problem.same_id.message } }

  var home = House.new()
  home.conditions = saved.conditions
  for room in saved.rooms {
    if home.namesake(room.id, room.name) is some(other) {
      fail Invalid { reason: "The rooms with id {other} and id {room.id} have the same name." }
    }

    home.put_room(room) catch problem { fail Invalid { reason: problem.message } }
  }

  for surface in saved.surfaces {
    home.put_surface(surface) catch problem {
      fail Invalid { reason: "{surface.name} (id {surface.id}): {problem.message}" }
    }
  }

  home
}
