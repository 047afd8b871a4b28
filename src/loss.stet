// How much heat leaves each room on the cold day. A gain is a negative loss.
import ./house { House, Room, Surface, Window, windows_fit }
import ./units { Celsius, Microwatts }

// It takes 0.34 Wh to warm a cubic meter of air by one degree.
const air_heat_capacity_hundredths = 34

// Fresh air comes from outside, less cold by whatever heat is recovered from the stale air.
pub fn ventilation_loss(room: Room, outside: Celsius) -> Microwatts {
  airflow = room.volume.units * room.ventilation.air_changes.units
  unrecovered = airflow * air_heat_capacity_hundredths * (room.temperature - outside).units
  (unrecovered * (100 - room.ventilation.recovery)).ceil_div(100)
}

// A conductance is the microwatts that pass for each tenth of a degree of difference.
pub fn window_conductance(window: Window) -> Int { window.area.units * window.u_value.units }

pub fn solid_conductance(surface: Surface) -> Int { surface.solid_area() * surface.u_value.units }

fn conductance(surface: Surface) -> Int {
  // Each window takes the place of its own area of wall.
  claim result
    == (surface.area.units - surface.windows.sum(window => window.area.units))
        * surface.u_value.units
      + surface.windows.sum(window => window.area.units * window.u_value.units)

  // Heat never flows from the cold side to the warm one.
  claim if windows_fit(surface) { result >= 0 }

  solid_conductance(surface) + surface.windows.sum(window => window_conductance(window))
}

// Returns the heat that leaves this room through the surface and its windows.
pub fn surface_loss(home: House, surface: Surface, room: Room) -> Microwatts {
  beyond = surface.seen_from(room.id) else return 0
  conductance(surface) * (room.temperature - home.temperature_of(beyond)).units
}

pub fn room_loss(home: House, room: Room) -> Microwatts {
  ventilation_loss(room, home.conditions.outside)
    + home.surfaces.sum(surface => surface_loss(home, surface, room))
}

// What one room loses through a shared wall is exactly what the room beyond it gains, and no third
// room is affected.
pub proof fn shared_wall_balances(home: House, wall: Surface, near: Room, far: Room) {
  require home.surfaces.has(wall), home.rooms.has(near), home.rooms.has(far)
  require wall.room == near.id, wall.beyond == :room(far.id)

  claim surface_loss(home, wall, near) == -surface_loss(home, wall, far)
  claim surface_loss(home, wall, near)
    == conductance(wall) * (near.temperature - far.temperature).units
  claim every other in home.rooms {
    other.id == near.id or other.id == far.id or surface_loss(home, wall, other) == 0
  }
}
