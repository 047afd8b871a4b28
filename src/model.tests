// The whole calculation as README.md describes it, in plain floats. It calls none of the code.
import ./app { App }
import ./house { Id, Room, Surface }
import ./plan { Upgrade }
import ./sheet { Sheet, assess }
import ./sketches { Sketch, lifelike }

// The program rounds to microwatts. This keeps a float's own error from being rounded up to one.
const noise = 0.001

fn temperature_in(sketch: Sketch, id: Id) -> F64 {
  F64(sketch.rooms.filter(room => room.id == id)[0].temperature)
}

fn flow_through(sketch: Sketch, wall: Surface) -> F64 {
  beyond = match wall.beyond {
    :outside => F64(sketch.conditions.outside)
    :ground => F64(sketch.conditions.ground)
    :neighbors => F64(sketch.conditions.neighbors)
    :unheated(temperature) => F64(temperature)
    :room(id) => temperature_in(sketch, id)
  }

  var per_degree = F64(wall.area) * F64(wall.u_value)
  for window in wall.windows {
    per_degree += F64(window.area) * (F64(window.u_value) - F64(wall.u_value))
  }

  (per_degree * (temperature_in(sketch, wall.room) - beyond) * 1e6).round()
}

fn loss_of(sketch: Sketch, room: Room) -> F64 {
  airflow = F64(room.volume) * F64(room.ventilation.air_changes)
  warming = F64(room.temperature) - F64(sketch.conditions.outside)
  unrecovered = 1.0 - F64(room.ventilation.recovery) / 100.0
  var total = (0.34 * airflow * warming * unrecovered * 1e6 - noise).ceil()
  for wall in sketch.surfaces {
    if wall.room == room.id { total += flow_through(sketch, wall) }
    if wall.beyond == :room(room.id) { total -= flow_through(sketch, wall) }
  }

  total
}

fn output_of(sketch: Sketch, room: Room, water: Int) -> F64 {
  drop = F64(sketch.conditions.pump.drop)
  inlet = F64(water) - F64(room.temperature)
  excess = if inlet - drop > 0.01 { drop / (inlet / (inlet - drop)).ln() } else { 0.0 }
  var total = 0.0
  for radiator in room.radiators {
    share = (excess / 49.83288654563971).pow(F64(radiator.rating.exponent))
    total += (F64(radiator.rating.watts) * share * 1e6 + noise).floor()
  }

  total
}

fn is_warm(sketch: Sketch, room: Room, water: Int) -> Bool {
  output_of(sketch, room, water) >= loss_of(sketch, room)
}

fn lowest_for(sketch: Sketch, rooms: [Room], hottest: Int) -> Int? {
  for water in sketch.conditions.pump.coolest..=hottest {
    if rooms.all(room => is_warm(sketch, room, water)) { return water }
  }

  none
}

// Of two upgrades for one part, the later one wins.
fn upgraded(take sketch: Sketch, upgrades: [Upgrade]) -> Sketch {
  for upgrade in upgrades {
    (part, change) = (upgrade.part, upgrade.change)
    for edit room in sketch.rooms {
      if room.id == part and change is :ventilation(value) { room.ventilation = value }
      for edit radiator in room.radiators {
        if radiator.id == part and change is :rating(value) { radiator.rating = value }
      }
    }

    for edit wall in sketch.surfaces {
      if wall.id == part and change is :u_value(value) { wall.u_value = value }
      for edit window in wall.windows {
        if window.id == part and change is :u_value(value) { window.u_value = value }
      }
    }
  }

  sketch
}

// To within a hundredth of a milliwatt.
fn is_close(heat: Int, modeled: F64) -> Bool { (F64(heat) - modeled).abs() <= 10.0 }

fn expect_sheet(result: Sheet, sketch: Sketch) {
  pump = sketch.conditions.pump
  water = lowest_for(sketch, sketch.rooms, pump.hottest)
  expect result.water == water

  too_cool = (water else pump.hottest + 1) - 1
  var next_need: Int = pump.coolest
  for at, room in sketch.rooms {
    row = result.rows[at]
    needs = lowest_for(sketch, [room], 100)
    is_limit = too_cool >= pump.coolest and not is_warm(sketch, room, too_cool)
    expect is_close(row.loss, loss_of(sketch, room))
    expect is_close(row.output, output_of(sketch, room, water else pump.hottest))
    expect row.needs == needs
    expect result.limits.count(limit => limit == at) == if is_limit { 1 } else { 0 }
    if not is_limit { next_need = max(next_need, needs else 101) }
  }

  if result.next_limit(pump) is some(next) {
    expect result.rows[next].needs == next_need and next_need > pump.coolest
  } else {
    expect next_need == pump.coolest
  }

  if water is not none and not sketch.rooms.is_empty() {
    expect result.rows.filter_map(row => row.needs).max() == water
    expect result.rows.all(row => row.output >= row.loss)
  }
}

fn expect_app(sketch: Sketch) {
  shown = App.new(sketch.plan())
  expect_sheet(shown.result, upgraded(sketch, sketch.upgrades.filter(upgrade => upgrade.is_ticked)))
  expect_sheet(shown.comparison.as_it_stands, sketch)
  expect shown.comparison.with_ticked() == shown.result

  var ticked = List<Upgrade>()
  for at, upgrade in sketch.upgrades {
    trial = shown.comparison.trials[at]
    expect_sheet(trial.alone, upgraded(sketch, [upgrade]))

    has_rival =
      sketch.upgrades[at + 1..].any(later => later.is_ticked and later.part == upgrade.part)
    expect (trial.stacked is not none) == (upgrade.is_ticked and not has_rival)
    if trial.stacked is some(stacked) {
      ticked.push(upgrade)
      expect_sheet(stacked, upgraded(sketch, ticked))
    }
  }
}

test "a lifelike house and its upgrades match the model" (seed: u32) { expect_app(lifelike(seed)) }

test "so does a house with any values that are allowed" (sketch: Sketch) {
  expect_app(sketch.tidied())
}

test "the lifelike houses have every kind of answer, and upgrades that change it" {
  drawn = List.filled_by(200, seed => App.new(lifelike(u32(seed)).plan()))
  results = drawn.map(shown => shown.result)
  expect results.count(result => result.water is not none and result.limits.size == 1) >= 80
  expect results.count(result => result.water is none) >= 10
  expect results.count(result => result.limits.is_empty()) >= 10
  expect results.count(result => result.limits.size > 1) >= 5
  expect drawn.count(shown => shown.result.water != shown.comparison.as_it_stands.water) >= 40
}
