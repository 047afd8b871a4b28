// What follows from a house's ids being unique.
part of house

// An id never stands for two kinds of thing.
pub proof fn id_has_one_kind(home: House, id: Id) {
  claim not (has_room(home.rooms, id) and has_radiator(home.rooms, id))
  claim not (has_surface_or_window(home.surfaces, id)
    and (has_room(home.rooms, id) or has_radiator(home.rooms, id)))
  claim not (has_window(home.surfaces, id) and any surface in home.surfaces { surface.id == id })

  prove id_count(home.rooms, home.surfaces, id) <= 1
}

// Nor does it stand for two radiators.
pub proof fn id_has_one_radiator(home: House, owner: Room, radiator: Radiator) {
  require home.rooms.has(owner), owner.radiators.has(radiator)

  claim every room in home.rooms {
    every other in room.radiators { other.id != radiator.id or other == radiator }
  }

  prove id_count(home.rooms, home.surfaces, radiator.id) <= 1
}

// Nor for two windows.
pub proof fn id_has_one_window(home: House, wall: Surface, window: Window) {
  require home.surfaces.has(wall), wall.windows.has(window)

  claim every surface in home.surfaces {
    every other in surface.windows { other.id != window.id or other == window }
  }

  prove id_count(home.rooms, home.surfaces, window.id) <= 1
}
