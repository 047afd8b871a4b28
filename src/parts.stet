// The things that a room's page lists, which are what can be edited, removed or upgraded.
import ./house { Beyond, House, Id, Radiator, Room, Surface, Window }

pub type Part = surface(Surface) | window(Surface, Window) | ventilation | radiator(Radiator)

// A room's ventilation goes by the id of the room.
pub fn Part.id(self, room: Room) -> Id {
  match self {
    :surface(surface) => surface.id
    :window(_, window) => window.id
    :ventilation => room.id
    :radiator(radiator) => radiator.id
  }
}

pub fn Part.name(self) -> Str {
  match self {
    :surface(surface) => surface.name
    :window(_, window) => window.name
    :ventilation => "Ventilation"
    :radiator(radiator) => radiator.name
  }
}

// A wall between two rooms is among the parts of both.
pub fn parts_of(home: House, room: Room) -> List<Part> {
  var found = List<Part>()
  for surface in home.surfaces {
    if surface.seen_from(room.id) is none { continue }
    found.push(:surface(surface))
    for window in surface.windows { found.push(:window(surface, window)) }
  }

  found.push(:ventilation)
  for radiator in room.radiators { found.push(:radiator(radiator)) }
  found
}

pub fn far_side(surface: Surface, room: Room) -> Beyond {
  surface.seen_from(room.id) else panic("a room's parts touch it")
}

pub spec fn Part.is_stored_under(self, home: House, room: Room) -> Bool {
  home.rooms.has(room) and match self {
    :surface(surface) => home.surfaces.has(surface) and surface.room == room.id
    :window(surface, window) =>
      home.surfaces.has(surface) and surface.room == room.id and surface.windows.has(window)
    :ventilation => true
    :radiator(radiator) => room.radiators.has(radiator)
  }
}

// Finds a part by its id. A wall between two rooms is found in the one that it's stored under.
pub fn locate(home: House, id: Id) -> (Room, Part)? {
  claim never panics
  claim if result is some((room, part)) { part.id(room) == id and part.is_stored_under(home, room) }
  claim (result is not none)
    == (house.has_room(home.rooms, id)
      or house.has_radiator(home.rooms, id)
      or house.has_surface_or_window(home.surfaces, id))

  for room in home.rooms {
    if room.id == id { return (room, :ventilation) }
    if room.radiators.first_where(radiator => radiator.id == id) is some(radiator) {
      return (room, :radiator(radiator))
    }
  }

  for surface in home.surfaces {
    if surface.id == id { return (home.room(surface.room), :surface(surface)) }
    if surface.windows.first_where(window => window.id == id) is some(window) {
      return (home.room(surface.room), :window(surface, window))
    }
  }

  none
}
