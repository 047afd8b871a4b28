// Why the walls between rooms drop out of a house's total.
part of loss

proof fn inner_walls_cancel(home: House) {
  claim home.rooms.sum(room => exact_room_loss(home, room))
    == home.rooms.sum(room => exact_ventilation_loss(room, home.conditions.outside))
      + home.surfaces.sum(surface => escaping(home, surface))

  // Over all the rooms, a shared wall's two sides cancel, and any other surface is counted once.
  prove every surface in home.surfaces {
    escaping(home, surface) == home.rooms.sum(room => share(home, surface, room.id))
  } by {
    shares_add_up(home, surface, home.rooms)
  }

  sum_by_rows_or_columns(
    home.rooms,
    home.surfaces,
    (room, surface) => share(home, surface, room.id),
    room => home.surfaces.sum(surface => share(home, surface, room.id)),
    surface => escaping(home, surface),
  )
}

// Each side of a surface is counted once, if its room is among these.
proof fn shares_add_up(home: House, surface: Surface, rooms: [Room]) {
  require has_unique_ids(rooms), surface.beyond != :room(surface.room)

  claim rooms.sum(room => share(home, surface, room.id))
    == (if has_room(rooms, surface.room) { flow(home, surface) } else { 0 })
      - (if surface.beyond is :room(other) and has_room(rooms, other) {
        flow(home, surface)
      } else {
        0
      })

  if rooms.size > 0 { shares_add_up(home, surface, rooms[..rooms.size - 1]) }
}
