// What's being typed into a form, and the reading of each field as a value in its range.
import unicode
import ./house { Beyond }
import ./numbers
import ./units {
  AirChanges, AirTemperature, Area, Celsius, CubicMeters, Exponent, PerHour, Percent, Power,
  RatedWatts, SquareMeters, UValue, Volume, WaterDrop, WaterTemperature,
}

const air = "-60 to 60, in tenths"
const area = "0.01 to 1000, in hundredths"
const u_values = "0.001 to 20, or an Rc value"
const water = "a whole number from 0 to 100"

// This is typed in place of a room's temperature.
pub const unheated_word = "unheated"

pub table Field | label: Str              | allowed: Str {
  title         | "Name"                  | "a name"
  temperature   | "Kept at, °C"           | "-60 to 60, in tenths, or unheated"
  volume        | "Volume, m³"            | "0.1 to 10000, in tenths"
  air_changes   | "Air changes an hour"   | "0 to 50, in hundredths"
  recovery      | "Heat recovered, %"     | "a whole number from 0 to 100"
  beyond        | "Beyond it"             | "what lies beyond it"
  space_at      | "Which is at, °C"       | air
  wall_area     | "Area, m²"              | area
  wall_u        | "U-value, W/m²K"        | u_values
  window_area   | "Area, m²"              | area
  window_u      | "U-value, W/m²K"        | u_values
  watts         | "Rated output, W"       | "a whole number from 0 to 100000"
  exponent      | "Exponent n"            | "1 to 2, in hundredths"
  outside       | "Outside, °C"           | air
  ground        | "Ground, °C"            | air
  neighbors     | "Neighbors, °C"         | air
  coolest       | "Coolest water, °C"     | water
  hottest       | "Hottest water, °C"     | water
  drop          | "Returns cooler by, °C" | "a whole number from 1 to 50"
}

// While nothing is typed, the field keeps its `current` value.
pub data Entry { field: Field, current: Text = "", typed: Text = "" }

pub data Refusal { field: Field, message: Text }

pub data Choice { beyond: Beyond, name: Text }

// The field `beyond` isn't typed in, but chosen from `choices`.
pub data Form { title: Text, entries: List<Entry>, choices: List<Choice> = [], chosen: Size = 0 }

pub fn Form.step_choice(edit self, step: Int) {
  @chosen = (@chosen + step).floor_mod(@choices.size)
}

pub fn Form.asks_for(self, field: Field) -> Bool {
  field != :space_at or @choices[@chosen].beyond is :unheated_space(_)
}

fn Form.text(self, field: Field) -> Str {
  entry = @entries.first_where(other => other.field == field) else panic("the form has that field")
  typed = unicode.trim(entry.typed)
  if typed.is_empty() { entry.current } else { typed }
}

fn invalid(field: Field) -> Refusal {
  Refusal { field, message: "{field.label}: enter {field.allowed}." }
}

pub fn Form.name(self) -> Text {
  if @text(:title).is_empty() { fail invalid(:title) }
  @text(:title)
}

pub fn Form.air_temperature(self, field: Field) -> AirTemperature {
  value = numbers.decimal<Celsius>(@text(field)) else fail invalid(field)
  AirTemperature.of(value) else fail invalid(field)
}

// Returns none for an unheated room.
pub fn Form.kept_at(self) -> AirTemperature? {
  if @text(:temperature).equals_no_case_ascii(unheated_word) { return none }
  @air_temperature(:temperature)
}

fn Form.refuse_thousands(self, field: Field) {
  if numbers.may_have_thousands(@text(field)) {
    fail Refusal { field, message: "{field.label}: leave out thousands separators." }
  }
}

pub fn Form.volume(self) -> Volume {
  @refuse_thousands(:volume)
  value = numbers.size<CubicMeters>(@text(:volume), 3) else fail invalid(:volume)
  Volume.of(value) else fail invalid(:volume)
}

pub fn Form.air_changes(self) -> AirChanges {
  value = numbers.decimal<PerHour>(@text(:air_changes)) else fail invalid(:air_changes)
  AirChanges.of(value) else fail invalid(:air_changes)
}

fn Form.whole(self, field: Field) -> Int { numbers.whole(@text(field)) else fail invalid(field) }

pub fn Form.recovery(self) -> Percent { Percent.of(@whole(:recovery)) else fail invalid(:recovery) }

pub fn Form.water_temperature(self, field: Field) -> WaterTemperature {
  WaterTemperature.of(@whole(field)) else fail invalid(field)
}

pub fn Form.water_drop(self) -> WaterDrop { WaterDrop.of(@whole(:drop)) else fail invalid(:drop) }

pub fn Form.beyond(self) -> Beyond {
  if @asks_for(:space_at) {
    :unheated_space(@air_temperature(:space_at))
  } else {
    @choices[@chosen].beyond
  }
}

pub fn Form.area(self, field: Field) -> Area {
  value = numbers.size<SquareMeters>(@text(field), 2) else fail invalid(field)
  Area.of(value) else fail invalid(field)
}

pub fn Form.u_value(self, field: Field) -> UValue {
  value = numbers.transmittance(@text(field)) else fail invalid(field)
  UValue.of(value) else fail invalid(field)
}

pub fn Form.watts(self) -> RatedWatts {
  @refuse_thousands(:watts)
  RatedWatts.of(@whole(:watts)) else fail invalid(:watts)
}

pub fn Form.exponent(self) -> Exponent {
  value = numbers.decimal<Power>(@text(:exponent)) else fail invalid(:exponent)
  Exponent.of(value) else fail invalid(:exponent)
}
