// The temperatures that a house's unheated rooms settle at on the cold day.
part proofs/settling

import ./balance { Far, Link, Node }
import ./house { Beyond, House, Id, Room, Surface }
import ./loss
import ./units { AirTemperature, FineTemperature, fine, nearest_tenth }

// The ids of a house's unheated rooms, and each one's temperature, or none if nothing settles it.
pub data Settled { ids: List<Id> = [], temperatures: List<FineTemperature?> = [] }

pub fn settle(home: House) -> Settled {
  claim result.ids == unheated_ids(home)

  // Each temperature is the one at which its room gains as much as it loses, to a billionth of a
  // degree. `solve` also claims which rooms have none.
  claim any nodes: List<Node> {
    are_nodes_of(home, nodes)
      and balance.is_accurate(nodes, result.temperatures)
      and result.temperatures == balance.solve(nodes)
  }

  unheated = home.rooms.filter(room => not room.is_heated())
  ids = unheated.map(room => room.id)
  nodes = unheated.map(room => links_of(home, ids, room))
  Settled { ids, temperatures: balance.solve(nodes) }
}

// Returns the temperature in a room, whether it's heated or not.
pub fn Settled.inside(self, room: Room) -> FineTemperature? {
  claim if room.temperature is some(kept_at) {
    result is some(found) and found.units == kept_at.units * 100_000_000
  } else if @ids.find(room.id) is some(at) and at < @temperatures.size {
    result == @temperatures[at]
  }

  if room.temperature is some(kept_at) { return fine(kept_at) }
  try @temperatures.get(try @ids.find(room.id))
}

pub fn Settled.rounded(self, room: Room) -> AirTemperature? {
  claim (result is none) == (@inside(room) is none)
  claim if result is some(tenth) and @inside(room) is some(exact) {
    (tenth.units * 100_000_000 - exact.units).abs() <= 50_000_000
  }

  nearest_tenth(try @inside(room))
}

pub fn Settled.beyond(self, home: House, beyond: Beyond) -> FineTemperature? {
  if beyond is :room(id) { @inside(home.room(id)) } else { fine(try home.temperature_of(beyond)) }
}

// These conductances are in ten-millionths of a watt for each degree, which keeps them all exact.
fn links_of(home: House, unheated: [Id], room: Room) -> Node {
  claim result == exact_links(home, unheated, room)

  var links = List<Link>()
  air = loss.ventilation_conductance(room)
  if air > 0 {
    links.push(Link { conductance: air, far: :known(home.conditions.outside) })
  }

  for at, surface in home.surfaces {
    invariant links
      == air_links(home, room) + wall_links(home, unheated, room.id, home.surfaces[..at])

    beyond = surface.seen_from(room.id) else continue
    links.push(Link {
      conductance: 100 * loss.conductance(surface),
      far: far_end(home, unheated, beyond),
    })
  }

  links
}

fn far_end(home: House, unheated: [Id], beyond: Beyond) -> Far {
  claim some(result) == exact_far_end(home, unheated, beyond)

  if beyond is :room(id) and unheated.find(id) is some(at) { return :room(at) }
  :known(home.temperature_of(beyond) else panic("only an unheated room has no temperature"))
}

spec fn unheated_rooms(home: House) -> [Room] {
  home.rooms.filter(room => room.temperature is none)
}

spec fn unheated_ids(home: House) -> [Id] { unheated_rooms(home).map(room => room.id) }

// There's a node for each unheated room, with its ventilation and every wall that touches it.
spec fn are_nodes_of(home: House, nodes: [Node]) -> Bool {
  nodes.size == unheated_rooms(home).size and every at, room in unheated_rooms(home) {
    nodes[at] == exact_links(home, unheated_ids(home), room)
  }
}

spec fn exact_links(home: House, unheated: [Id], room: Room) -> [Link] {
  air_links(home, room) + wall_links(home, unheated, room.id, home.surfaces)
}

spec fn air_links(home: House, room: Room) -> [Link] {
  link_if_any(loss.exact_ventilation_conductance(room), :known(home.conditions.outside))
}

spec fn wall_links(home: House, unheated: [Id], room: Id, surfaces: [Surface]) -> [Link] {
  surfaces.flat_map(surface => links_through(home, unheated, room, surface))
}

spec fn links_through(home: House, unheated: [Id], room: Id, surface: Surface) -> [Link] {
  beyond = surface.seen_from(room) else return []
  far = exact_far_end(home, unheated, beyond) else return []
  link_if_any(100 * loss.exact_conductance(surface), far)
}

spec fn link_if_any(conductance: Int, far: Far) -> [Link] {
  if 0 < conductance <= Int.max_value() { [Link { conductance, far }] } else { [] }
}

spec fn exact_far_end(home: House, unheated: [Id], beyond: Beyond) -> Far? {
  match beyond {
    :outside => :known(home.conditions.outside)
    :ground => :known(home.conditions.ground)
    :neighbors => :known(home.conditions.neighbors)
    :unheated_space(temperature) => :known(temperature)
    :room(id) => far_room(home, unheated, id)
  }
}

spec fn far_room(home: House, unheated: [Id], id: Id) -> Far? {
  if unheated.find(id) is some(at) and at <= Size.max_items() { return :room(at) }
  room = try home.rooms.first_where(other => other.id == id)
  kept_at = try room.temperature
  :known(kept_at)
}
