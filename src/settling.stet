// The temperatures that a house's unheated rooms settle at on the cold day.
import ./balance { Far, Link, Node }
import ./house { Beyond, House, Id, Room }
import ./loss
import ./units { AirTemperature, FineTemperature, fine, nearest_tenth }

// The ids of a house's unheated rooms, and each one's temperature, or none if nothing settles it.
pub data Settled { ids: List<Id> = [], temperatures: List<FineTemperature?> = [] }

pub fn settle(home: House) -> Settled {
  unheated = home.rooms.filter(room => not room.is_heated())
  ids = unheated.map(room => room.id)
  Settled { temperatures: balance.solve(unheated.map(room => links_of(home, ids, room))), ids }
}

// Returns the temperature in a room, whether it's heated or not.
pub fn Settled.inside(self, room: Room) -> FineTemperature? {
  if room.temperature is some(kept_at) { return fine(kept_at) }
  try @temperatures.get(try @ids.find(room.id))
}

pub fn Settled.rounded(self, room: Room) -> AirTemperature? { nearest_tenth(try @inside(room)) }

pub fn Settled.beyond(self, home: House, beyond: Beyond) -> FineTemperature? {
  if beyond is :room(id) { @inside(home.room(id)) } else { fine(try home.temperature_of(beyond)) }
}

// These conductances are in ten-millionths of a watt for each degree, which keeps them all exact.
fn links_of(home: House, unheated: [Id], room: Room) -> Node {
  var links = List<Link>()
  air = loss.ventilation_conductance(room)
  if air > 0 {
    links.push(Link { conductance: air, far: :known(home.conditions.outside) })
  }

  for surface in home.surfaces {
    beyond = surface.seen_from(room.id) else continue
    links.push(Link {
      conductance: 100 * loss.conductance(surface),
      far: far_end(home, unheated, beyond),
    })
  }

  links
}

fn far_end(home: House, unheated: [Id], beyond: Beyond) -> Far {
  if beyond is :room(id) and unheated.find(id) is some(at) { return :room(at) }
  :known(home.temperature_of(beyond) else panic("only an unheated room has no temperature"))
}
