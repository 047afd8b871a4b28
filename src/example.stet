// A row house from the 1970s with a filled cavity and old double glazing, to look around in.
import ./house {
  Beyond, Conditions, House, Id, Radiator, Rating, Room, Surface, Ventilation, Window,
}
import ./units { AirChanges, AirTemperature, Area, RatedWatts, UValue, Volume }

pub const living: Id = 1
pub const kitchen: Id = 2
pub const hall: Id = 3
pub const bedroom: Id = 4
pub const study: Id = 5
pub const bathroom: Id = 6

const rooms = [
  room(living, "Living room", 20, 78, 0.6, [
    radiator(11, "Front radiator", 2300),
    radiator(12, "Back radiator", 2000),
  ]),
  room(kitchen, "Kitchen", 20, 23, 1, [radiator(13, "Radiator", 1800)]),
  room(hall, "Hall", 15, 30, 0.5, [radiator(14, "Radiator", 700)]),
  room(bedroom, "Bedroom", 18, 48, 0.5, [radiator(15, "Radiator", 1700)]),
  room(study, "Study", 20, 34, 0.5, [radiator(16, "Radiator", 1900)]),
  room(bathroom, "Bathroom", 22, 14, 1.5, [radiator(17, "Towel radiator", 1250)]),
]

const surfaces = [
  facade(21, living, "Front wall", 9.4, window(51, "Front window", 5.2, 2.8)),
  facade(22, living, "Back wall", 8.3, window(52, "Garden doors", 4.6, 2.8)),
  plain(23, living, "Floor", :unheated_space(5), 30, 0.9),
  plain(24, living, "Party wall", :neighbors, 22.4, 1.8),
  plain(25, living, "Hall wall", :room(hall), 11.2, 2.2),
  plain(26, living, "Bedroom floor", :room(bedroom), 17, 1.7),
  facade(27, kitchen, "Back wall", 5.7, window(53, "Kitchen window", 2.4, 2.8)),
  plain(28, kitchen, "Floor", :unheated_space(5), 9, 0.9),
  plain(29, kitchen, "Party wall", :neighbors, 10.6, 1.8),
  plain(30, kitchen, "Hall wall", :room(hall), 5.7, 2.2),
  facade(31, hall, "Front wall", 4.7, window(54, "Front door", 2.3, 3.4)),
  plain(32, hall, "Floor", :unheated_space(5), 7.5, 0.9),
  facade(33, bedroom, "Front wall", 13.5, window(55, "Bedroom window", 3.8, 2.8)),
  plain(34, bedroom, "Ceiling", :unheated_space(4), 19, 0.6),
  plain(35, bedroom, "Party walls", :neighbors, 17.6, 1.8),
  facade(36, study, "Back wall", 8, window(56, "Study window", 2.6, 2.8)),
  plain(37, study, "Ceiling", :unheated_space(4), 13.6, 0.6),
  plain(38, study, "Party wall", :neighbors, 10.6, 1.8),
  facade(39, bathroom, "Back wall", 5.5, window(57, "Bathroom window", 0.8, 2.8)),
  plain(40, bathroom, "Ceiling", :unheated_space(4), 5.6, 0.6),
  plain(41, bathroom, "Study wall", :room(study), 6.4, 2.2),
  plain(42, bathroom, "Landing wall", :room(hall), 5.5, 2.2),
]

fn room(
  id: Id,
  name: Str,
  temperature: AirTemperature,
  volume: Volume,
  air_changes: AirChanges,
  radiators: [Radiator],
) -> Room {
  Room { id, name, temperature, volume, ventilation: Ventilation { air_changes }, radiators }
}

fn radiator(id: Id, name: Str, watts: RatedWatts) -> Radiator {
  Radiator { id, name, rating: Rating { watts } }
}

fn plain(id: Id, room_id: Id, name: Str, beyond: Beyond, area: Area, u_value: UValue) -> Surface {
  Surface { id, name, room: room_id, beyond, area, u_value }
}

fn window(id: Id, name: Str, area: Area, u_value: UValue) -> Window {
  Window { id, name, area, u_value }
}

fn facade(id: Id, room_id: Id, name: Str, area: Area, opening: Window) -> Surface {
  Surface { ..plain(id, room_id, name, :outside, area, 0.55), windows: [opening] }
}

pub fn row_house(conditions: Conditions = Conditions {}) -> House {
  var home = House.new()
  home.conditions = conditions
  for each_room in rooms {
    home.put_room(each_room) catch _ { panic("the example's rooms are sound") }
  }

  for surface in surfaces {
    home.put_surface(surface) catch _ { panic("the example's surfaces are sound") }
  }

  home
}
