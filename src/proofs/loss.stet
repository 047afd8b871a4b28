// Why the walls between rooms drop out of a house's total, and why deleting a room changes no other
// room's loss.
part of loss

proof fn inner_walls_cancel(home: House, settled: Settled) {
  claim home.rooms.sum(room => exact_room_loss(home, settled, room))
    == home.rooms.sum(room => exact_ventilation_loss(settled, room, home.conditions.outside))
      + home.surfaces.sum(surface => escaping(home, settled, surface))

  // Over all the rooms, a shared wall's two sides cancel, and any other surface is counted once.
  prove every surface in home.surfaces {
    escaping(home, settled, surface)
      == home.rooms.sum(room => share(home, settled, surface, room.id))
  }

  sum_by_rows_or_columns(
    home.rooms,
    home.surfaces,
    (room, surface) => share(home, settled, surface, room.id),
    room => home.surfaces.sum(surface => share(home, settled, surface, room.id)),
    surface => escaping(home, settled, surface),
  )
}

// What's left of a surface once a room has gone, which was at the temperature `vacated`.
pub spec fn remains_of(surface: Surface, gone: Id, vacated: AirTemperature?) -> [Surface] {
  match surface.seen_from(gone) {
    none => [surface]
    some(:room(other)) => if vacated is some(temperature) {
      [Surface { ..surface, room: other, beyond: :unheated_space(temperature) }]
    } else {
      []
    }
    some(_) => []
  }
}

pub spec fn all_remains(surfaces: [Surface], gone: Id, vacated: AirTemperature?) -> [Surface] {
  surfaces.flat_map(surface => remains_of(surface, gone, vacated))
}

// `after` has the same cold day and the other rooms, and the room that's gone was kept at
// `vacated`.
pub spec fn is_vacated(before: House, after: House, gone: Id, vacated: AirTemperature?) -> Bool {
  after.conditions == before.conditions
    and after.rooms == before.rooms.filter(room => room.id != gone)
    and before.rooms.first_where(room => room.id == gone) is some(removed)
    and removed.is_heated()
    and removed.temperature == vacated
}

pub proof fn removal_keeps_losses(
  before: House,
  after: House,
  settled: Settled,
  gone: Id,
  vacated: AirTemperature?,
) {
  require is_vacated(before, after, gone, vacated)
  require after.surfaces == all_remains(before.surfaces, gone, vacated)

  claim every kept in after.rooms {
    exact_room_loss(after, settled, kept) == exact_room_loss(before, settled, kept)
  } by {
    removal_keeps_shares(before, after, settled, gone, vacated, kept.id, before.surfaces)
  }
}

proof fn removal_keeps_shares(
  before: House,
  after: House,
  settled: Settled,
  gone: Id,
  vacated: AirTemperature?,
  kept: Id,
  surfaces: [Surface],
) {
  require is_vacated(before, after, gone, vacated), kept != gone
  require every surface in surfaces { house.is_placed(surface, before.rooms) }

  claim all_remains(surfaces, gone, vacated).sum(left => share(after, settled, left, kept))
    == surfaces.sum(surface => share(before, settled, surface, kept))

  if surfaces.last() is some(last) {
    removal_keeps_shares(before, after, settled, gone, vacated, kept, surfaces[..surfaces.size - 1])
    removal_keeps_share(before, after, settled, gone, vacated, kept, last)
  }
}

proof fn removal_keeps_share(
  before: House,
  after: House,
  settled: Settled,
  gone: Id,
  vacated: AirTemperature?,
  kept: Id,
  surface: Surface,
) {
  require is_vacated(before, after, gone, vacated), kept != gone
  require house.is_placed(surface, before.rooms)

  claim remains_of(surface, gone, vacated).sum(left => share(after, settled, left, kept))
    == share(before, settled, surface, kept)

  prove every room in before.rooms {
    room.id == gone
      or room_temperature(after, settled, room.id) == room_temperature(before, settled, room.id)
  }
}
