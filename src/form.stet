// What's being typed into a form, and the reading of each field as a value in its range.
import unicode
import ./numbers
import ./units {
  AirChanges, AirTemperature, Celsius, CubicMeters, PerHour, Percent, Volume, WaterDrop,
  WaterTemperature,
}

const air = "-60 to 60, in tenths"
const water = "a whole number from 0 to 100"

pub table Field | label: Str              | allowed: Str                   | hint: Str {
  title         | "Name"                  | "a name"                       | "Whatever you'll know it by."
  temperature   | "Kept at, °C"           | air                            | "Often 20 to live in, 18 to sleep in and 22 for a bathroom."
  volume        | "Volume, m³"            | "0.1 to 10000, in tenths"      | "You can multiply, as in 4 x 5 x 2.6."
  air_changes   | "Air changes an hour"   | "0 to 50, in hundredths"       | "With drafts. Often 0.5, or 1 to 1.5 for a kitchen or bathroom."
  recovery      | "Heat recovered, %"     | "a whole number from 0 to 100" | "0 unless the air passes through a heat recovery unit (WTW)."
  outside       | "Outside, °C"           | air                            | "Your cold day. Dutch heating is usually designed for -10."
  ground        | "Ground, °C"            | air                            | "The soil below a solid floor. Often about 9."
  neighbors     | "Neighbors, °C"         | air                            | "Beyond a party wall. 15 allows for them being away."
  coolest       | "Coolest water, °C"     | water                          | "The lowest that your pump can be set to."
  hottest       | "Hottest water, °C"     | water                          | "The highest that your pump can make on the cold day."
  drop          | "Returns cooler by, °C" | "a whole number from 1 to 50"  | "How much the water cools in the radiators. Often 5."
}

// While nothing is typed, the field keeps its `current` value.
pub data Entry { field: Field, current: Text = "", typed: Text = "" }

pub data Refusal { field: Field, message: Text }

pub data Form { title: Text, entries: List<Entry> }

fn Form.text(self, field: Field) -> Str {
  entry = @entries.first_where(other => other.field == field) else panic("the form has that field")
  typed = unicode.trim(entry.typed)
  if typed.is_empty() { entry.current } else { typed }
}

fn invalid(field: Field) -> Refusal {
  Refusal { field, message: "{field.label}: enter {field.allowed}." }
}

pub fn Form.name(self) -> Text {
  if @text(:title).is_empty() { fail invalid(:title) }
  @text(:title)
}

pub fn Form.air_temperature(self, field: Field) -> AirTemperature {
  value = numbers.decimal<Celsius>(@text(field)) else fail invalid(field)
  AirTemperature.of(value) else fail invalid(field)
}

pub fn Form.volume(self) -> Volume {
  value = numbers.size<CubicMeters>(@text(:volume), 3) else fail invalid(:volume)
  Volume.of(value) else fail invalid(:volume)
}

pub fn Form.air_changes(self) -> AirChanges {
  value = numbers.decimal<PerHour>(@text(:air_changes)) else fail invalid(:air_changes)
  AirChanges.of(value) else fail invalid(:air_changes)
}

fn Form.whole(self, field: Field) -> Int { @text(field).to_int() else fail invalid(field) }

pub fn Form.recovery(self) -> Percent { Percent.of(@whole(:recovery)) else fail invalid(:recovery) }

pub fn Form.water_temperature(self, field: Field) -> WaterTemperature {
  WaterTemperature.of(@whole(field)) else fail invalid(field)
}

pub fn Form.water_drop(self) -> WaterDrop { WaterDrop.of(@whole(:drop)) else fail invalid(:drop) }
