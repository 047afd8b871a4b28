// Why the walls between rooms drop out of a house's total, and why deleting a room changes no other
// room's loss.
part of loss

proof fn inner_walls_cancel(home: House) {
  claim home.rooms.sum(room => exact_room_loss(home, room))
    == home.rooms.sum(room => exact_ventilation_loss(room, home.conditions.outside))
      + home.surfaces.sum(surface => escaping(home, surface))

  // Over all the rooms, a shared wall's two sides cancel, and any other surface is counted once.
  prove every surface in home.surfaces {
    escaping(home, surface) == home.rooms.sum(room => share(home, surface, room.id))
  }

  sum_by_rows_or_columns(
    home.rooms,
    home.surfaces,
    (room, surface) => share(home, surface, room.id),
    room => home.surfaces.sum(surface => share(home, surface, room.id)),
    surface => escaping(home, surface),
  )
}

// What's left of a surface once a room has gone.
pub spec fn remains_of(surface: Surface, gone: Id, vacated: Beyond) -> [Surface] {
  match surface.seen_from(gone) {
    none => [surface]
    some(:room(other)) => [Surface { ..surface, room: other, beyond: vacated }]
    some(_) => []
  }
}

pub spec fn all_remains(surfaces: [Surface], gone: Id, vacated: Beyond) -> [Surface] {
  surfaces.flat_map(surface => remains_of(surface, gone, vacated))
}

// `after` has the same cold day and the other rooms, and `vacated` is as warm as the room that's
// gone.
pub spec fn is_vacated(before: House, after: House, gone: Id, vacated: Beyond) -> Bool {
  after.conditions == before.conditions
    and after.rooms == before.rooms.filter(room => room.id != gone)
    and vacated is :unheated(temperature)
    and temperature.units == room_temperature(before, gone)
}

pub proof fn removal_keeps_losses(before: House, after: House, gone: Id, vacated: Beyond) {
  require is_vacated(before, after, gone, vacated)
  require after.surfaces == all_remains(before.surfaces, gone, vacated)

  claim every kept in after.rooms {
    exact_room_loss(after, kept) == exact_room_loss(before, kept)
  } by {
    removal_keeps_shares(before, after, gone, vacated, kept.id, before.surfaces)
  }
}

proof fn removal_keeps_shares(
  before: House,
  after: House,
  gone: Id,
  vacated: Beyond,
  kept: Id,
  surfaces: [Surface],
) {
  require is_vacated(before, after, gone, vacated), kept != gone
  require every surface in surfaces { house.is_placed(surface, before.rooms) }

  claim all_remains(surfaces, gone, vacated).sum(left => share(after, left, kept))
    == surfaces.sum(surface => share(before, surface, kept))

  if surfaces.last() is some(last) {
    removal_keeps_shares(before, after, gone, vacated, kept, surfaces[..surfaces.size - 1])
    removal_keeps_share(before, after, gone, vacated, kept, last)
  }
}

proof fn removal_keeps_share(
  before: House,
  after: House,
  gone: Id,
  vacated: Beyond,
  kept: Id,
  surface: Surface,
) {
  require is_vacated(before, after, gone, vacated), kept != gone
  require house.is_placed(surface, before.rooms)

  claim remains_of(surface, gone, vacated).sum(left => share(after, left, kept))
    == share(before, surface, kept)

  prove every room in before.rooms {
    room.id == gone or room_temperature(after, room.id) == room_temperature(before, room.id)
  }
}
