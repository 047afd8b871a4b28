import ./fixtures { radiator, room }
import ./units { Exponent, whole_watts }

fn watts_of_1000(
  water: WaterTemperature,
  drop: WaterDrop,
  air: AirTemperature,
  exponent: Exponent = 1.3,
) -> Int {
  whole_watts(radiator_output(Rating { watts: 1000, exponent }, water, drop, air))
}

test "a radiator gives exactly its rating at 75/65/20" (rating: Rating) {
  expect radiator_output(rating, 75, 10, 20) == rating.watts * 1_000_000
}

test "the output follows the curve, as worked out separately" {
  expect watts_of_1000(55, 10, 20) == 511
  expect watts_of_1000(45, 10, 20) == 297
  expect watts_of_1000(45, 5, 15) == 460
  expect watts_of_1000(35, 5, 20) == 163
  expect watts_of_1000(35, 5, 20, exponent: 1) == 247
  expect watts_of_1000(25, 5, 20) == 0
}

test "warmer water never gives less heat" (rating: Rating, drop: WaterDrop, air: AirTemperature) {
  for water in 0..100 {
    expect radiator_output(rating, water, drop, air)
      <= radiator_output(rating, water + 1, drop, air)
  }
}

// The water's mean is between the geometric and the plain mean of its ends, at 75/65/20 that's
// 49.83 degrees above the room, and n is from 1 to 2.
test "the output is within bounds that need no logarithm or power" (
  rating: Rating,
  drop: WaterDrop,
  air: AirTemperature,
) {
  rated = F64(rating.watts) * 1e6
  for water in 0..=100 {
    heat = F64(radiator_output(rating, water, drop, air))
    (at_inlet, at_outlet) = (F64(water) - F64(air), F64(water - drop) - F64(air))
    if at_outlet <= 0.0 {
      expect heat == 0.0
    } else {
      least = (at_inlet * at_outlet).sqrt() / 49.84
      most = (at_inlet + at_outlet) / 2.0 / 49.83
      expect rated * min(least, least * least) - 1.0 <= heat <= rated * max(most, most * most)
    }
  }
}

test "the ends of the ranges give an answer" {
  rating = Rating { watts: 100_000, exponent: each(1, 2) }
  heat = radiator_output(rating, each(0, 100), each(1, 50), each(-60, -1.1, 49.9, 60))

  // The water is at most 160 degrees above the room, and (160 / 49.8)² is below 11.
  expect 0 <= whole_watts(heat) < 11 * rating.watts
}

test "a room's radiators add up" {
  study = Room { ..room(1, "Study", 20), radiators: [radiator(2, 600), radiator(3, 900)] }
  expect room_output(study, 75, 10) == 1_500_000_000
}
