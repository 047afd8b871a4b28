// The whole calculation as README.md describes it, in plain floats and big integers. It calls none
// of the code.
import big { Integer }
import ./app { App }
import ./fixtures
import ./house { Beyond, Id, Room, Surface }
import ./sheet { Answer, Sheet, assess }
import ./sketches { Sketch, lifelike, partly_unheated }
import ./upgrading { Upgrade }

// The temperature of each room that has one.
type Temperatures = Map<Id, F64>

fn temperature_of(sketch: Sketch, inside: Temperatures, beyond: Beyond) -> F64? {
  match beyond {
    :outside => F64(sketch.conditions.outside)
    :ground => F64(sketch.conditions.ground)
    :neighbors => F64(sketch.conditions.neighbors)
    :unheated_space(temperature) => F64(temperature)
    :room(id) => inside.get(id)
  }
}

fn wall_per_degree(wall: Surface) -> F64 {
  var per_degree = F64(wall.area) * F64(wall.u_value)
  for window in wall.windows {
    per_degree += F64(window.area) * (F64(window.u_value) - F64(wall.u_value))
  }

  per_degree
}

fn air_per_degree(room: Room) -> F64 {
  airflow = F64(room.volume) * F64(room.ventilation.air_changes)
  0.34 * airflow * (1.0 - F64(room.ventilation.recovery) / 100.0)
}

// What's beyond each of the room's walls, and the watts that pass for each degree.
fn walls_of(sketch: Sketch, room: Room) -> List<(Beyond, F64)> {
  var found = List<(Beyond, F64)>()
  for wall in sketch.surfaces {
    if wall.room == room.id { found.push((wall.beyond, wall_per_degree(wall))) }
    if wall.beyond == :room(room.id) { found.push((:room(wall.room), wall_per_degree(wall))) }
  }

  found
}

fn billionths(value: F64) -> Integer {
  Integer.from_float((value * 1e9).round()) else panic("{value} isn't finite")
}

fn quotient(dividend: Integer, divisor: Integer, rounding: Round) -> F64 {
  dividend.div_rounded(divisor, rounding)?.to_float() else panic("the divisor is 0")
}

// The factor of each unheated room's temperature in this room's balance, and then what they add up
// to.
fn equation_of(sketch: Sketch, heated: Temperatures, unheated: [Room], at: Size) -> List<Integer> {
  var terms = List.filled(unheated.size + 1, Integer.from_int(0))
  var ways = walls_of(sketch, unheated[at])
  ways.push((:outside, air_per_degree(unheated[at])))
  for (beyond, per_degree) in ways {
    factor = billionths(per_degree)
    terms[at] = terms[at].add(factor)
    if temperature_of(sketch, heated, beyond) is some(known) {
      terms[unheated.size] = terms[unheated.size].add(factor.mul(billionths(known)))
    }

    for other, room in unheated {
      if beyond == :room(room.id) { terms[other] = terms[other].sub(factor) }
    }
  }

  terms
}

fn cancel_common_factor(edit terms: List<Integer>) {
  var common = big.Nat.zero()
  for term in terms { common = common.gcd(term.magnitude) }
  for edit term in terms {
    term = term.div_rounded(common.to_integer(), :down) else return
  }
}

// Solves the equations as at school, and only rounds the answers, to a billionth of a degree.
fn temperatures_in(sketch: Sketch) -> Temperatures {
  var inside = Temperatures()
  for room in sketch.rooms {
    if room.temperature is some(kept_at) { inside[room.id] = F64(kept_at) }
  }

  unheated = sketch.rooms.filter(room => room.temperature is none)
  count = unheated.size
  var rows = List.filled_by(count, at => equation_of(sketch, inside, unheated, at))
  for at in 0..count {
    pivot = rows[at]
    for other, edit row in rows {
      factor = row[at]
      if other == at or pivot[at].is_zero() or factor.is_zero() { continue }
      for column, edit term in row { term = term.mul(pivot[at]).sub(pivot[column].mul(factor)) }
      cancel_common_factor(edit row)
    }
  }

  // A room is settled if its equation is left with its own temperature alone.
  for at, row in rows {
    if row[at].is_zero() or row[..count].count(term => not term.is_zero()) > 1 { continue }
    inside[unheated[at].id] = quotient(row[count], row[at], :half_up) / 1e9
  }

  inside
}

fn microwatts(per_degree: F64, difference: F64, rounding: Round) -> F64 {
  heat = billionths(per_degree).mul(billionths(difference))
  quotient(heat, Integer.from_int(1_000_000_000_000), rounding)
}

fn loss_of(sketch: Sketch, inside: Temperatures, room: Room) -> F64 {
  here = inside.get(room.id) else return 0.0
  var total = microwatts(air_per_degree(room), here - F64(sketch.conditions.outside), :ceiling)
  for (beyond, per_degree) in walls_of(sketch, room) {
    there =
      temperature_of(sketch, inside, beyond) else panic("a settled room settles its neighbors")
    total += microwatts(per_degree, here - there, :half_up)
  }

  total
}

// This counts in tenths of a degree, which a float holds exactly.
fn output_of(sketch: Sketch, room: Room, water: Int) -> F64 {
  air = room.temperature else return 0.0
  drop = F64(10 * sketch.conditions.pump.drop)
  inlet = F64(10 * water - air.units)
  excess = if inlet > drop { drop / (inlet / (inlet - drop)).ln() } else { 0.0 }
  rated_excess = 100.0 / (55.0 / 45.0).ln()
  var total = 0.0
  for radiator in room.radiators {
    share = (excess / rated_excess).pow(F64(radiator.rating.exponent))
    total += (F64(radiator.rating.watts) * 1e6 * share).floor()
  }

  total
}

fn is_warm(sketch: Sketch, inside: Temperatures, room: Room, water: Int) -> Bool {
  room.temperature is none or output_of(sketch, room, water) >= loss_of(sketch, inside, room)
}

fn lowest_for(sketch: Sketch, inside: Temperatures, rooms: [Room], hottest: Int) -> Int? {
  for water in sketch.conditions.pump.coolest..=hottest {
    if rooms.all(room => is_warm(sketch, inside, room, water)) { return water }
  }

  none
}

// Of two upgrades for one part, the later one wins.
fn upgraded(take sketch: Sketch, upgrades: [Upgrade]) -> Sketch {
  for at, upgrade in upgrades {
    (part, change) = (upgrade.part, upgrade.change)
    if upgrades[at + 1..].any(later => later.part == part) { continue }
    for edit room in sketch.rooms {
      edit air = room.ventilation
      if room.id == part and change is :air_changes(value) { air.air_changes = value }
      if room.id == part and change is :recovery(value) { air.recovery = value }
      if room.id == part and change is :ventilation(value) { air = value }
      for edit radiator in room.radiators {
        if radiator.id == part and change is :watts(value) { radiator.rating.watts = value }
        if radiator.id == part and change is :exponent(value) { radiator.rating.exponent = value }
        if radiator.id == part and change is :rating(value) { radiator.rating = value }
      }
    }

    for edit wall in sketch.surfaces {
      if wall.id == part and change is :u_value(value) { wall.u_value = value }
      for edit window in wall.windows {
        if window.id == part and change is :u_value(value) { window.u_value = value }
        if window.id == part and change is :area(value) { window.area = value }
        if window.id == part and change is :opening(value) {
          (window.area, window.u_value) = (value.area, value.u_value)
        }
      }
    }
  }

  sketch
}

// To within a hundredth of a milliwatt.
fn is_close(heat: Int, modeled: F64) -> Bool { (F64(heat) - modeled).abs() <= 10.0 }

// This allows a billionth of a degree and a microwatt for each wall, and for the ventilation.
fn is_only_rounding(heat: Int, sketch: Sketch, room: Room) -> Bool {
  walls = walls_of(sketch, room)
  per_degree = air_per_degree(room) + walls.sum(wall => wall.1)
  F64(heat.abs()) <= per_degree / 1000.0 + F64(walls.size + 1)
}

fn expect_sheet(result: Sheet, sketch: Sketch) {
  pump = sketch.conditions.pump
  inside = temperatures_in(sketch)
  water = lowest_for(sketch, inside, sketch.rooms, pump.hottest)
  answer: Answer = if sketch.rooms.all(room => room.temperature is none) {
    :no_heated_room
  } else if water is some(lowest) {
    :water(lowest)
  } else {
    :pump_too_cool
  }

  expect result.answer == answer

  too_cool = (water else pump.hottest + 1) - 1
  var next_need: Int = pump.coolest
  for at, room in sketch.rooms {
    row = result.rows[at]
    needs = lowest_for(sketch, inside, [room], 100)
    is_limit = too_cool >= pump.coolest and not is_warm(sketch, inside, room, too_cool)
    expect result.settled.inside(room).map(fine => F64(fine.units) / 1e9) == inside.get(room.id)
    expect is_close(row.loss, loss_of(sketch, inside, room))
    expect is_close(row.output, output_of(sketch, room, water else pump.hottest))
    expect room.temperature is not none or is_only_rounding(row.loss, sketch, room)
    expect row.needs == needs
    expect result.limits.count(limit => limit == at) == if is_limit { 1 } else { 0 }
    if not is_limit { next_need = max(next_need, needs else 101) }
  }

  if result.next_limit(pump) is some(next) {
    expect result.rows[next].needs == next_need and next_need > pump.coolest
  } else {
    expect next_need == pump.coolest
  }

  if water is not none and not sketch.rooms.is_empty() {
    expect result.rows.filter_map(row => row.needs).max() == water
    for at, row in result.rows {
      expect sketch.rooms[at].temperature is none or row.output >= row.loss
    }
  }
}

fn expect_app(sketch: Sketch) {
  shown = App.new(sketch.plan())
  expect_sheet(shown.result, upgraded(sketch, sketch.upgrades.filter(upgrade => upgrade.is_ticked)))
  expect_sheet(shown.comparison.as_it_stands, sketch)
  expect shown.comparison.with_ticked() == shown.result

  var ticked = List<Upgrade>()
  for at, upgrade in sketch.upgrades {
    trial = shown.comparison.trials[at]
    expect_sheet(trial.alone, upgraded(sketch, [upgrade]))

    has_rival =
      sketch.upgrades[at + 1..].any(later => later.is_ticked and later.part == upgrade.part)
    expect (trial.stacked is not none) == (upgrade.is_ticked and not has_rival)
    if trial.stacked is some(stacked) {
      ticked.push(upgrade)
      expect_sheet(stacked, upgraded(sketch, ticked))
    }
  }
}

test "a lifelike house and its upgrades match the model" (seed: u32) { expect_app(lifelike(seed)) }

test "a house with unheated rooms matches the model" (seed: u32) {
  expect_app(partly_unheated(seed))
}

test "a house with any values that are allowed matches the model" (sketch: Sketch) {
  expect_app(sketch.tidied())
}

test "radiators that each give a hair less than a whole number of microwatts match the model" {
  heater = house.Radiator { id: 0, name: "", rating: house.Rating { watts: 8, exponent: 1.07 } }
  rooms = [Room { ..fixtures.room(0, "Shed", -16.7), radiators: List.filled(11, heater) }]
  conditions = house.Conditions { pump: house.Pump { coolest: 5, hottest: 5, drop: 11 } }
  expect_app(Sketch { conditions, rooms, surfaces: [], upgrades: [] }.tidied())
}

test "the lifelike houses have every kind of answer, and upgrades that change it" {
  drawn = List.filled_by(200, seed => App.new(lifelike(u32(seed)).plan()))
  results = drawn.map(shown => shown.result)
  expect results.count(result => result.answer is :water(_) and result.limits.size == 1) >= 80
  expect results.count(result => result.answer is :pump_too_cool) >= 10
  expect results.count(result => result.limits.is_empty()) >= 10
  expect results.count(result => result.limits.size > 1) >= 5
  expect drawn.count(shown => shown.result.answer != shown.comparison.as_it_stands.answer) >= 40
}

test "the unheated rooms border each other, are moved by upgrades, and aren't all settled" {
  drawn = List.filled_by(200, seed => App.new(partly_unheated(u32(seed)).plan()))
  expect drawn.count(shown => shown.result.settled.temperatures.has(none)) >= 20
  expect drawn.count(shown => shown.result.settled != shown.comparison.as_it_stands.settled) >= 60
  expect drawn.count(shown => {
    ids = shown.result.settled.ids
    shown.tried.surfaces.any(
      wall => ids.has(wall.room) and wall.beyond is :room(id) and ids.has(id)
    )
  }) >= 40
}
