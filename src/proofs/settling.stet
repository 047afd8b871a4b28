// Why deleting a heated room leaves the unheated ones at the same temperatures.
part of settling

pub proof fn removal_keeps_temperatures(
  before: House,
  after: House,
  gone: Id,
  vacated: AirTemperature?,
) {
  require loss.is_vacated(before, after, gone, vacated)
  require after.surfaces == loss.all_remains(before.surfaces, gone, vacated)

  claim if settle(before) returns was and settle(after) returns now { now == was }

  removal_keeps_unheated(before.rooms, gone)
  ids = unheated_ids(before)
  prove every room in unheated_rooms(before) {
    exact_links(after, ids, room) == exact_links(before, ids, room)
  } by {
    removal_keeps_links(before, after, gone, vacated, ids, room.id, before.surfaces)
  }

  prove every first: List<Node> {
    every second: List<Node> {
      if are_nodes_of(before, first) and are_nodes_of(after, second) { first == second }
    }
  }
}

proof fn removal_keeps_unheated(rooms: [Room], gone: Id) {
  require every room in rooms { room.id != gone or room.is_heated() }

  claim rooms.filter(room => room.id != gone).filter(room => room.temperature is none)
    == rooms.filter(room => room.temperature is none)
}

proof fn removal_keeps_links(
  before: House,
  after: House,
  gone: Id,
  vacated: AirTemperature?,
  ids: [Id],
  kept: Id,
  surfaces: [Surface],
) {
  require loss.is_vacated(before, after, gone, vacated), kept != gone, not ids.has(gone)
  require every surface in surfaces { house.is_placed(surface, before.rooms) }

  claim wall_links(after, ids, kept, loss.all_remains(surfaces, gone, vacated))
    == wall_links(before, ids, kept, surfaces)

  if surfaces.last() is some(last) {
    removal_keeps_links(before, after, gone, vacated, ids, kept, surfaces[..surfaces.size - 1])
    removal_keeps_link(before, after, gone, vacated, ids, kept, last)
  }
}

proof fn removal_keeps_link(
  before: House,
  after: House,
  gone: Id,
  vacated: AirTemperature?,
  ids: [Id],
  kept: Id,
  surface: Surface,
) {
  require loss.is_vacated(before, after, gone, vacated), kept != gone, not ids.has(gone)
  require house.is_placed(surface, before.rooms)

  claim wall_links(after, ids, kept, loss.remains_of(surface, gone, vacated))
    == links_through(before, ids, kept, surface)

  prove every room in before.rooms {
    room.id == gone or far_room(after, ids, room.id) == far_room(before, ids, room.id)
  }
}
