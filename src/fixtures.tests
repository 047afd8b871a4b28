// Small parts of houses, and text without its layout, for the tests of other modules.
import ./house { Beyond, House, Id, Radiator, Rating, Room, Surface, Ventilation, Window }
import ./units { AirChanges, AirTemperature, Area, RatedWatts, UValue }

// A room of 50 m³.
pub fn room(id: Id, name: Str, temperature: AirTemperature?, air_changes: AirChanges = 0) -> Room {
  Room { id, name, temperature, volume: 50, ventilation: Ventilation { air_changes } }
}

pub fn wall(id: Id, room_id: Id, beyond: Beyond, area: Area, u_value: UValue) -> Surface {
  Surface { id, name: "Wall", room: room_id, beyond, area, u_value }
}

pub fn window(id: Id, area: Area, u_value: UValue) -> Window {
  Window { id, name: "Window", area, u_value }
}

pub fn radiator(id: Id, watts: RatedWatts) -> Radiator {
  Radiator { id, name: "Radiator", rating: Rating { watts } }
}

pub fn house_of(rooms: [Room], surfaces: [Surface]) -> House {
  var home = House.new()
  for each_room in rooms {
    home.put_room(each_room) catch e { panic("{e.message}") }
  }

  for surface in surfaces {
    home.put_surface(surface) catch e { panic("{e.message}") }
  }

  home
}

// Returns all the words on one line, with single spaces between them.
pub fn squeezed(text: Str) -> Text { text.words().list().join(" ") }

pub fn squeezed_lines(text: Str) -> List<Text> { text.lines().map(line => squeezed(line)) }
