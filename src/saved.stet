// A plan as JSON. The file may have been edited by hand, so it's read into plain lists, and then
// entered through the same methods as everything else.
import json { Json }
import ./house { Conditions, House, Room, Surface }
import ./plan { Plan, Upgrade }

data Saved {
  conditions: Conditions,
  rooms: List<Room>,
  surfaces: List<Surface>,
  upgrades: List<Upgrade>,
}

Saved is Json { is_saved = true }

pub data Invalid { reason: Text }

pub fn encode(current: Plan) -> Text {
  home = current.home
  saved = Saved {
    conditions: home.conditions,
    rooms: home.rooms,
    surfaces: home.surfaces,
    upgrades: current.upgrades,
  }

  json.pretty(json.encode(saved)) + "\n"
}

pub fn decode(bytes: [u8]) -> Plan {
  saved = json.decode_saved<Saved>(bytes) catch e { fail Invalid { reason: "{e}" } }
  var current = Plan.new(house_from(saved))
  for at, upgrade in saved.upgrades {
    if not upgrade.suits(current.home) {
      fail Invalid { reason: "Upgrade {at + 1} isn't for a part of that kind in this house." }
    }

    current.put_upgrade(at, upgrade)
  }

  current
}

fn house_from(saved: Saved) -> House {
  ids = house.ids_of(saved.rooms, saved.surfaces)
  if Set.of(ids).size != ids.size { fail Invalid { reason: "Two things have the same id." } }

  var home = House.new()
  home.conditions = saved.conditions
  for room in saved.rooms {
    home.put_room(room) catch problem { fail Invalid { reason: problem.message } }
  }

  for surface in saved.surfaces {
    home.put_surface(surface) catch problem {
      fail Invalid { reason: "{surface.name} (id {surface.id}): {problem.message}" }
    }
  }

  home
}
