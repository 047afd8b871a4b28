// Checks that warmer water gives more heat, at every exponent, drop and difference from the air.
// The claims about the Needs column suppose that. If the largest radiator's output rises, then so
// does the curve that every rating is multiplied by, and no smaller radiator's output can fall.
import error
import /src/house { Rating }
import /src/output { radiator_output }
import /src/units { AirTemperature, Celsius, Power, WaterDrop, boiling }

fn check_rises(rating: Rating, drop: WaterDrop, air: AirTemperature) {
  var before = 0
  for water in 0..=boiling {
    heat = radiator_output(rating, water, drop, air)
    if 10 * (water - drop) > air.units and heat <= before {
      fail error.other("no more heat at {water} °C: n {rating.exponent}, drop {drop}, air {air}")
    }

    before = heat
  }
}

fn main() {
  for hundredths in 100..=200 {
    rating = Rating { watts: 100_000, exponent: Power.units(hundredths) }
    for drop in 1..=50 {
      // Only the difference between the water and the air counts, and these give all of them.
      for tenths in 0..10 {
        check_rises(rating, drop, Celsius.units(tenths))
        check_rises(rating, drop, Celsius.units(tenths - 600))
      }
    }
  }
}
