// How much heat leaves each room on the cold day. A gain is a negative loss.
part proofs/loss

import ./house { Beyond, House, Id, Room, Surface, Window, has_room, has_unique_ids, windows_fit }
import ./units { Celsius, Microwatts }

// It takes 0.34 Wh to warm a cubic meter of air by one degree.
const air_heat_capacity_hundredths = 34

// Fresh air comes from outside, less cold by whatever heat is recovered from the stale air.
pub fn ventilation_loss(room: Room, outside: Celsius) -> Microwatts {
  claim result == exact_ventilation_loss(room, outside)

  // Colder air never warms a room and warmer air never cools it. Colder air is only free if none
  // comes in, or all of its heat is recovered.
  claim if outside <= room.temperature { result >= 0 } else { result <= 0 }
  claim if outside < room.temperature {
    (result == 0) == (room.ventilation.air_changes == 0 or room.ventilation.recovery == 100)
  }

  airflow = room.volume.units * room.ventilation.air_changes.units
  unrecovered = airflow * air_heat_capacity_hundredths * (room.temperature - outside).units
  (unrecovered * (100 - room.ventilation.recovery)).ceil_div(100)
}

// A conductance is the microwatts that pass for each tenth of a degree of difference.
pub fn window_conductance(window: Window) -> Int { window.area.units * window.u_value.units }

pub fn solid_conductance(surface: Surface) -> Int { surface.solid_area() * surface.u_value.units }

fn conductance(surface: Surface) -> Int {
  claim result == exact_conductance(surface)

  // Heat never flows from the cold side to the warm one.
  claim if windows_fit(surface) { result >= 0 }

  solid_conductance(surface) + surface.windows.sum(window => window_conductance(window))
}

pub fn loss_to(home: House, room: Room, beyond: Beyond, through: Int) -> Microwatts {
  through * (room.temperature - home.temperature_of(beyond)).units
}

// Returns the heat that leaves this room through the surface and its windows.
pub fn surface_loss(home: House, surface: Surface, room: Room) -> Microwatts {
  claim if home.rooms.has(room) and home.surfaces.has(surface) {
    result == share(home, surface, room.id)
  }

  beyond = surface.seen_from(room.id) else return 0
  loss_to(home, room, beyond, conductance(surface))
}

pub fn room_loss(home: House, room: Room) -> Microwatts {
  claim if home.rooms.has(room) { result == exact_room_loss(home, room) }

  var total = ventilation_loss(room, home.conditions.outside)
  for surface in home.surfaces { total += surface_loss(home, surface, room) }
  total
}

pub fn house_loss(home: House) -> Microwatts {
  claim result == home.rooms.sum(room => exact_room_loss(home, room))

  // The rooms' losses add up to just what leaves the house, so no heat is made or lost inside it.
  claim result
    == home.rooms.sum(room => exact_ventilation_loss(room, home.conditions.outside))
      + home.surfaces.sum(surface => escaping(home, surface))

  proof inner_walls_cancel(home)
  var total = 0
  for room in home.rooms { total += room_loss(home, room) }

  total
}

// 0.34 W for each m³ an hour and each degree, less what's recovered, rounded up to a microwatt.
spec fn exact_ventilation_loss(room: Room, outside: Celsius) -> Int {
  liters_an_hour = room.volume.units * room.ventilation.air_changes.units
  tenths_colder = room.temperature.units - outside.units
  (34 * liters_an_hour * tenths_colder * (100 - room.ventilation.recovery)).ceil_div(100)
}

spec fn room_temperature(home: House, id: Id) -> Int {
  if home.rooms.first_where(room => room.id == id) is some(room) {
    room.temperature.units
  } else {
    0
  }
}

// The heat that passes from the room that a surface is stored under to whatever is beyond it.
spec fn flow(home: House, surface: Surface) -> Int {
  beyond = match surface.beyond {
    :outside => home.conditions.outside.units
    :ground => home.conditions.ground.units
    :neighbors => home.conditions.neighbors.units
    :unheated(temperature) => temperature.units
    :room(id) => room_temperature(home, id)
  }

  exact_conductance(surface) * (room_temperature(home, surface.room) - beyond)
}

// Each window takes the place of its own area of wall.
spec fn exact_conductance(surface: Surface) -> Int {
  (surface.area.units - surface.windows.sum(window => window.area.units)) * surface.u_value.units
    + surface.windows.sum(window => window.area.units * window.u_value.units)
}

spec fn share(home: House, surface: Surface, room: Id) -> Int {
  if surface.room == room { return flow(home, surface) }
  if surface.beyond == :room(room) { -flow(home, surface) } else { 0 }
}

spec fn escaping(home: House, surface: Surface) -> Int {
  if surface.beyond is :room(_) { 0 } else { flow(home, surface) }
}

pub spec fn exact_room_loss(home: House, room: Room) -> Int {
  exact_ventilation_loss(room, home.conditions.outside)
    + home.surfaces.sum(surface => share(home, surface, room.id))
}

// What one room loses through a shared wall is exactly what the room beyond it gains, and no third
// room is affected.
pub proof fn shared_wall_balances(home: House, wall: Surface, near: Room, far: Room) {
  require home.surfaces.has(wall), home.rooms.has(near), home.rooms.has(far)
  require wall.room == near.id, wall.beyond == :room(far.id)

  claim if surface_loss(home, wall, near) returns lost
      and surface_loss(home, wall, far) returns gained {
    lost == -gained and lost == exact_conductance(wall) * (near.temperature - far.temperature).units
  }

  claim every other in home.rooms {
    other.id == near.id or other.id == far.id or share(home, wall, other.id) == 0
  }
}
