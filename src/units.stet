// The quantities that describe a house. They're exact decimals, so heat adds up without rounding.
// The ranges are far wider than any house needs, and only keep out what can't be physically meant.

pub type Celsius = Decimal(1)
pub type AirTemperature = Celsius where -60 <= it <= 60

// An unheated room's temperature is worked out, to a billionth of a degree. That's fine enough for
// the largest wall to be out by much less than a milliwatt.
pub type FineCelsius = Decimal(9)
pub type FineTemperature = FineCelsius where -60 <= it <= 60

pub const billionths_per_tenth = 100_000_000

pub fn fine(temperature: AirTemperature) -> FineTemperature {
  FineCelsius.units(temperature.units * billionths_per_tenth)
}

// Halves round away from zero.
pub fn nearest_tenth(temperature: FineTemperature) -> AirTemperature {
  claim (result.units * 100_000_000 - temperature.units).abs() <= 50_000_000

  Celsius.from_decimal(temperature, :half_up) else panic("a temperature fits")
}

expect nearest_tenth(12.75) == 12.8 and nearest_tenth(12.749999999) == 12.7
expect nearest_tenth(-0.05) == -0.1 and degrees_text(nearest_tenth(-0.04)) == "0 °C"

pub const boiling = 100

// Water is always in whole degrees.
pub type WaterTemperature = Int where 0 <= it <= boiling
pub type WaterDrop = Int where 1 <= it <= 50

pub type SquareMeters = Decimal(2)
pub type Area = SquareMeters where 0.01 <= it <= 1000

// Watts for each square meter and each degree of difference.
pub type Transmittance = Decimal(3)
pub type UValue = Transmittance where 0.001 <= it <= 20

pub type CubicMeters = Decimal(1)
pub type Volume = CubicMeters where 0.1 <= it <= 10_000

pub type PerHour = Decimal(2)
pub type AirChanges = PerHour where 0 <= it <= 50

pub type Percent = Int where 0 <= it <= 100

pub type RatedWatts = Int where 0 <= it <= 100_000

pub type Power = Decimal(2)
pub type Exponent = Power where 1 <= it <= 2

// An area times a U-value times a difference in tenths of a degree is a whole number of these.
pub type Microwatts = Int

pub const microwatts_per_watt = 1_000_000

// Halves round away from zero, so both sides of a wall show the same number.
pub fn whole_watts(heat: Microwatts) -> Int {
  heat.sign() * ((heat.abs() + microwatts_per_watt / 2) / microwatts_per_watt)
}

expect whole_watts(1_499_999) == 1 and whole_watts(1_500_000) == 2
expect whole_watts(-1_499_999) == -1 and whole_watts(-1_500_000) == -2

pub fn watts_text(heat: Microwatts) -> Text { "{whole_watts(heat)} W" }

// Formats a decimal without the zeros at its end.
pub fn short<D: Decimal>(value: D) -> Text { value.text().without_trailing_zeros() }

pub fn degrees_text(temperature: Celsius) -> Text { "{short(temperature)} °C" }

expect degrees_text(-10) == "-10 °C" and degrees_text(19.5) == "19.5 °C"
