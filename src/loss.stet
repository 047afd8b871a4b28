// How much heat leaves each room on the cold day. A gain is a negative loss.
part proofs/loss

import ./house { Beyond, House, Id, Room, Surface, Window, windows_fit }
import ./settling { Settled }
import ./units { AirTemperature, Microwatts, billionths_per_tenth, fine }

// It takes 0.34 Wh to warm a cubic meter of air by one degree.
const air_heat_capacity_hundredths = 34

// Fresh air comes from outside, less cold by whatever heat is recovered from the stale air.
pub fn ventilation_loss(settled: Settled, room: Room, outside: AirTemperature) -> Microwatts {
  claim result == exact_ventilation_loss(settled, room, outside)

  // Colder air never warms a room and warmer air never cools it. Colder air is only free if none
  // comes in, or all of its heat is recovered.
  claim if settled.inside(room) is some(inside) {
    (if fine(outside) <= inside { result >= 0 } else { result <= 0 })
      and if fine(outside) < inside {
        (result == 0) == (room.ventilation.air_changes == 0 or room.ventilation.recovery == 100)
      }
  }

  // A heated room's loss is just as if everything were in tenths of a degree.
  claim if room.temperature is some(kept_at) {
    result == (exact_ventilation_conductance(room) * (kept_at - outside).units).ceil_div(100)
  }

  inside = settled.inside(room) else return 0
  colder = (inside - fine(outside)).units
  ventilation_conductance(room).mul_div(colder, 100 * billionths_per_tenth, :ceiling)
    else panic("the ranges keep heat in an Int")
}

// Returns hundredths of a microwatt for each tenth of a degree.
pub fn ventilation_conductance(room: Room) -> Int {
  claim result == exact_ventilation_conductance(room)

  airflow = room.volume.units * room.ventilation.air_changes.units
  airflow * air_heat_capacity_hundredths * (100 - room.ventilation.recovery)
}

// A conductance is the microwatts that pass for each tenth of a degree of difference.
pub fn window_conductance(window: Window) -> Int { window.area.units * window.u_value.units }

pub fn solid_conductance(surface: Surface) -> Int { surface.solid_area() * surface.u_value.units }

pub fn conductance(surface: Surface) -> Int {
  claim result == exact_conductance(surface)

  // Heat never flows from the cold side to the warm one.
  claim if windows_fit(surface) { result >= 0 }

  solid_conductance(surface) + surface.windows.sum(window => window_conductance(window))
}

// No heat crosses the walls of a room that nothing settles.
pub fn loss_to(
  home: House,
  settled: Settled,
  room: Room,
  beyond: Beyond,
  through: Int,
) -> Microwatts {
  near = settled.inside(room) else return 0
  far = settled.beyond(home, beyond) else return 0
  heat_through(through, (near - far).units)
}

fn heat_through(through: Int, billionths: Int) -> Microwatts {
  claim result == exact_heat(through, billionths) and result == -exact_heat(through, -billionths)

  through.mul_div(billionths, billionths_per_tenth, :half_up)
    else panic("the ranges keep heat in an Int")
}

// Returns the heat that leaves this room through the surface and its windows.
pub fn surface_loss(home: House, settled: Settled, surface: Surface, room: Room) -> Microwatts {
  claim if home.rooms.has(room) and home.surfaces.has(surface) {
    result == share(home, settled, surface, room.id)
  }

  // Between temperatures that were entered, nothing is rounded.
  claim if room.temperature is some(here)
      and surface.seen_from(room.id) is some(far)
      and home.temperature_of(far) returns some(there) {
    result == exact_conductance(surface) * (here - there).units
  }

  beyond = surface.seen_from(room.id) else return 0
  loss_to(home, settled, room, beyond, conductance(surface))
}

pub fn room_loss(home: House, settled: Settled, room: Room) -> Microwatts {
  claim if home.rooms.has(room) { result == exact_room_loss(home, settled, room) }

  var total = ventilation_loss(settled, room, home.conditions.outside)
  for surface in home.surfaces { total += surface_loss(home, settled, surface, room) }
  total
}

pub fn house_loss(home: House, settled: Settled) -> Microwatts {
  claim result == home.rooms.sum(room => exact_room_loss(home, settled, room))

  // The rooms' losses add up to just what leaves the house, so no heat is made or lost inside it.
  claim result
    == home.rooms.sum(room => exact_ventilation_loss(settled, room, home.conditions.outside))
      + home.surfaces.sum(surface => escaping(home, settled, surface))

  proof inner_walls_cancel(home, settled)
  var total = 0
  for room in home.rooms { total += room_loss(home, settled, room) }

  total
}

// 0.34 W for each m³ an hour and each degree, less what's recovered.
pub spec fn exact_ventilation_conductance(room: Room) -> Int {
  liters_an_hour = room.volume.units * room.ventilation.air_changes.units
  34 * liters_an_hour * (100 - room.ventilation.recovery)
}

// This is rounded up to a microwatt.
spec fn exact_ventilation_loss(settled: Settled, room: Room, outside: AirTemperature) -> Int {
  inside = settled.inside(room) else return 0
  billionths_colder = inside.units - outside.units * 100_000_000
  (exact_ventilation_conductance(room) * billionths_colder).ceil_div(10_000_000_000)
}

// In billionths of a degree, or none if nothing settles the room.
spec fn room_temperature(home: House, settled: Settled, id: Id) -> Int? {
  room = try home.rooms.first_where(other => other.id == id)
  (try settled.inside(room)).units
}

// The heat that passes from the room that a surface is stored under to whatever is beyond it.
spec fn flow(home: House, settled: Settled, surface: Surface) -> Int {
  inside = room_temperature(home, settled, surface.room) else return 0
  beyond: Int? = match surface.beyond {
    :outside => home.conditions.outside.units * 100_000_000
    :ground => home.conditions.ground.units * 100_000_000
    :neighbors => home.conditions.neighbors.units * 100_000_000
    :unheated_space(temperature) => temperature.units * 100_000_000
    :room(id) => room_temperature(home, settled, id)
  }

  far = beyond else return 0
  exact_heat(exact_conductance(surface), inside - far)
}

// To the nearest microwatt. Halves round away from zero, so both sides of a wall agree.
spec fn exact_heat(through: Int, billionths: Int) -> Int {
  heat = through * billionths
  if heat >= 0 { (heat + 50_000_000) / 100_000_000 } else { -((50_000_000 - heat) / 100_000_000) }
}

// Each window takes the place of its own area of wall.
pub spec fn exact_conductance(surface: Surface) -> Int {
  (surface.area.units - surface.windows.sum(window => window.area.units)) * surface.u_value.units
    + surface.windows.sum(window => window.area.units * window.u_value.units)
}

spec fn share(home: House, settled: Settled, surface: Surface, room: Id) -> Int {
  if surface.room == room { return flow(home, settled, surface) }
  if surface.beyond == :room(room) { -flow(home, settled, surface) } else { 0 }
}

spec fn escaping(home: House, settled: Settled, surface: Surface) -> Int {
  if surface.beyond is :room(_) { 0 } else { flow(home, settled, surface) }
}

pub spec fn exact_room_loss(home: House, settled: Settled, room: Room) -> Int {
  exact_ventilation_loss(settled, room, home.conditions.outside)
    + home.surfaces.sum(surface => share(home, settled, surface, room.id))
}

// What one room loses through a shared wall is exactly what the room beyond it gains, and no third
// room is affected.
pub proof fn shared_wall_balances(
  home: House,
  settled: Settled,
  wall: Surface,
  near: Room,
  far: Room,
) {
  require home.surfaces.has(wall), home.rooms.has(near), home.rooms.has(far)
  require wall.room == near.id, wall.beyond == :room(far.id)

  claim if surface_loss(home, settled, wall, near) returns lost
      and surface_loss(home, settled, wall, far) returns gained {
    lost == -gained
      and if near.temperature is some(here) and far.temperature is some(there) {
        lost == exact_conductance(wall) * (here - there).units
      }
  }

  claim every other in home.rooms {
    other.id == near.id or other.id == far.id or share(home, settled, wall, other.id) == 0
  }
}
