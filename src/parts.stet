// The things that a room's page lists, which are what can be edited, removed or upgraded.
import ./house { House, Radiator, Room, Surface, Window }

pub type Part = surface(Surface) | window(Surface, Window) | ventilation | radiator(Radiator)

// A wall between two rooms is among the parts of both.
pub fn parts_of(home: House, room: Room) -> List<Part> {
  var found = List<Part>()
  for surface in home.surfaces {
    if surface.seen_from(room.id) is none { continue }
    found.push(:surface(surface))
    for window in surface.windows { found.push(:window(surface, window)) }
  }

  found.push(:ventilation)
  for radiator in room.radiators { found.push(:radiator(radiator)) }
  found
}
