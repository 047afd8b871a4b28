// How much heat radiators give, by the curve of the standard EN 442.
import ./house { Rating, Room }
import ./units { AirTemperature, Microwatts, WaterDrop, WaterTemperature, microwatts_per_watt }

// Returns how far the water is above the room on average, given how far it is at the inlet and at
// the outlet. The plain average of those would promise too much from cool water.
fn log_mean(at_inlet: F64, at_outlet: F64) -> F64 {
  (at_inlet - at_outlet) / (at_inlet / at_outlet).ln()
}

pub fn radiator_output(
  rating: Rating,
  water: WaterTemperature,
  drop: WaterDrop,
  air: AirTemperature,
) -> Microwatts {
  claim result == by_the_curve(rating, water, drop, air)
  claim result >= 0

  // No heat is promised from water that would have to come back as cold as the room.
  claim if 10 * (water - drop) <= air.units { result == 0 }

  inlet_tenths = 10 * water - air.units
  outlet_tenths = inlet_tenths - 10 * drop
  if outlet_tenths <= 0 { return 0 }

  of_rated =
    log_mean(F64(inlet_tenths), F64(outlet_tenths)) / log_mean(750.0 - 200.0, 650.0 - 200.0)
  heat = F64(rating.watts * microwatts_per_watt) * of_rated.pow(F64(rating.exponent))
  heat.floor().to_int(0, Int.max_value()) else panic("the ranges keep an output finite")
}

pub fn room_output(room: Room, water: WaterTemperature, drop: WaterDrop) -> Microwatts {
  claim result == exact_room_output(room, water, drop)

  air = room.temperature else return 0
  room.radiators.sum(radiator => radiator_output(radiator.rating, water, drop, air))
}

// Each of the room's radiators counts once, in air at the room's own temperature. An unheated
// room's are off.
pub spec fn exact_room_output(room: Room, water: WaterTemperature, drop: WaterDrop) -> Int {
  air = room.temperature else return 0
  room.radiators.sum(radiator => by_the_curve(radiator.rating, water, drop, air))
}

// The rating × (ΔT / ΔT at 75/65/20)ⁿ, where ΔT is a logarithmic mean, rounded down to a microwatt.
spec fn by_the_curve(
  rating: Rating,
  water: WaterTemperature,
  drop: WaterDrop,
  air: AirTemperature,
) -> Int {
  opaque

  claim result >= 0

  if 10 * (water - drop) <= air.units { return 0 }
  inlet = F64(10 * water - air.units)
  outlet = F64(10 * (water - drop) - air.units)
  mean = (inlet - outlet) / (inlet / outlet).ln()
  rated_mean = (550.0 - 450.0) / (550.0 / 450.0).ln()
  heat = F64(rating.watts * 1_000_000) * (mean / rated_mean).pow(F64(rating.exponent))
  heat.floor().to_int(0, Int.max_value()) else 0
}
