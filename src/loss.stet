// How much heat leaves each room on the cold day. A gain is a negative loss.
import ./house { House, Room }
import ./units { Celsius, Microwatts }

// It takes 0.34 Wh to warm a cubic meter of air by one degree.
const air_heat_capacity_hundredths = 34

// Fresh air comes from outside, less cold by whatever heat is recovered from the stale air.
pub fn ventilation_loss(room: Room, outside: Celsius) -> Microwatts {
  airflow = room.volume.units * room.ventilation.air_changes.units
  unrecovered = airflow * air_heat_capacity_hundredths * (room.temperature - outside).units
  (unrecovered * (100 - room.ventilation.recovery)).ceil_div(100)
}

pub fn room_loss(home: House, room: Room) -> Microwatts {
  ventilation_loss(room, home.conditions.outside)
}
