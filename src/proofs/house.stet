// What follows from a house's ids being unique.
part of house

// An id never stands for two kinds of thing.
pub proof fn id_has_one_kind(home: House, id: Id) {
  claim not (has_room(home.rooms, id) and has_radiator(home.rooms, id))
  claim not (has_surface_or_window(home.surfaces, id)
    and (has_room(home.rooms, id) or has_radiator(home.rooms, id)))

  prove id_count(home.rooms, home.surfaces, id) <= 1

  rooms_count_id(home.rooms, id)
  surfaces_count_id(home.surfaces, id)
}

proof fn rooms_count_id(rooms: [Room], id: Id) {
  claim rooms.sum(room => room.id_count(id))
    >= (if has_room(rooms, id) { 1 } else { 0 }) + (if has_radiator(rooms, id) { 1 } else { 0 })

  if rooms.size > 0 { rooms_count_id(rooms[..rooms.size - 1], id) }
}

proof fn surfaces_count_id(surfaces: [Surface], id: Id) {
  claim surfaces.sum(surface => surface.id_count(id))
    >= if has_surface_or_window(surfaces, id) { 1 } else { 0 }

  if surfaces.size > 0 { surfaces_count_id(surfaces[..surfaces.size - 1], id) }
}
