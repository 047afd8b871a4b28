// How much heat radiators give, by the curve of the standard EN 442.
import ./house { Rating, Room }
import ./units { AirTemperature, Microwatts, WaterDrop, WaterTemperature, microwatts_per_watt }

// Returns how far the water is above the room on average, given how far it is at the inlet and at
// the outlet. The plain average of those would promise too much from cool water.
fn log_mean(at_inlet: F64, at_outlet: F64) -> F64 {
  (at_inlet - at_outlet) / (at_inlet / at_outlet).ln()
}

pub fn radiator_output(
  rating: Rating,
  water: WaterTemperature,
  drop: WaterDrop,
  air: AirTemperature,
) -> Microwatts {
  claim result == by_the_curve(rating, water, drop, air)
  claim result >= 0

  // No heat is promised from water that would have to come back as cold as the room.
  claim if 10 * (water - drop) <= air.units { result == 0 }

  // These two are only tested, since the prover can't tell how large a logarithm or a power is.
  tested claim if water == 75 and drop == 10 and air == 20 { result == rating.watts * 1_000_000 }
  tested claim is_plausible(result, rating, F64(water) - F64(air), F64(water - drop) - F64(air))

  inlet_tenths = 10 * water - air.units
  outlet_tenths = inlet_tenths - 10 * drop
  if outlet_tenths <= 0 { return 0 }

  of_rated =
    log_mean(F64(inlet_tenths), F64(outlet_tenths)) / log_mean(750.0 - 200.0, 650.0 - 200.0)
  heat = F64(rating.watts * microwatts_per_watt) * of_rated.pow(F64(rating.exponent))
  heat.floor().to_int(0, Int.max_value()) else panic("the ranges keep an output finite")
}

pub fn room_output(room: Room, water: WaterTemperature, drop: WaterDrop) -> Microwatts {
  claim result == exact_room_output(room, water, drop)

  room.radiators.sum(radiator => radiator_output(radiator.rating, water, drop, room.temperature))
}

// Each of the room's radiators counts once, in air at the room's own temperature.
pub spec fn exact_room_output(room: Room, water: WaterTemperature, drop: WaterDrop) -> Int {
  room.radiators.sum(radiator => by_the_curve(radiator.rating, water, drop, room.temperature))
}

// The rating × (ΔT / ΔT at 75/65/20)ⁿ, where ΔT is a logarithmic mean, rounded down to a microwatt.
spec fn by_the_curve(
  rating: Rating,
  water: WaterTemperature,
  drop: WaterDrop,
  air: AirTemperature,
) -> Int {
  opaque

  claim result >= 0

  if 10 * (water - drop) <= air.units { return 0 }
  inlet = F64(10 * water - air.units)
  outlet = F64(10 * (water - drop) - air.units)
  mean = (inlet - outlet) / (inlet / outlet).ln()
  rated_mean = (550.0 - 450.0) / (550.0 / 450.0).ln()
  heat = F64(rating.watts * 1_000_000) * (mean / rated_mean).pow(F64(rating.exponent))
  heat.floor().to_int(0, Int.max_value()) else 0
}

// Bounds that need no logarithm or power. The water's mean is between the geometric and the plain
// mean of its ends, at 75/65/20 that's 49.83 degrees above the room, and n is from 1 to 2.
spec fn is_plausible(heat: Microwatts, rating: Rating, at_inlet: F64, at_outlet: F64) -> Bool {
  if at_outlet <= 0.0 { return heat == 0 }
  least = (at_inlet * at_outlet).sqrt() / 49.84
  most = (at_inlet + at_outlet) / 2.0 / 49.83
  rated = F64(rating.watts) * 1e6
  rated * min(least, least * least) - 1.0 <= F64(heat) <= rated * max(most, most * most)
}
