import ./comparison { compare }
import ./example { front_window, living_floor, towel_radiator }
import ./fitting { Misfit }
import ./fixtures
import ./house { Rating, Surface, Ventilation }
import ./sheet { assess }
import ./units { Area }
import ./upgrading { Change, Opening }

const better_glass = Upgrade { part: front_window, change: :u_value(1.2) }
const triple_glass = Upgrade { part: front_window, change: :u_value(0.7) }
const floor_insulation = Upgrade { part: living_floor, change: :u_value(0.25) }
const larger_radiator = Upgrade { part: towel_radiator, change: :rating(Rating { watts: 2000 }) }

const heat_recovery = Upgrade {
  part: example.bedroom,
  change: :ventilation(Ventilation { air_changes: 0.5, recovery: 80 }),
}

const candidates = [better_glass, triple_glass, floor_insulation, larger_radiator, heat_recovery]

fn plan_with(upgrades: [Upgrade]) -> Plan {
  require upgrades.all(
    upgrade => candidates.any(known => Upgrade { ..upgrade, is_ticked: true } == known)
  )

  var made = Plan.new(example.row_house())
  for at, upgrade in upgrades { made.put_upgrade(at, upgrade) }
  made
}

test "each kind of upgrade changes just its own part" {
  before = example.row_house()
  var expected = copy before
  var front = before.surfaces[0], bedroom = before.rooms[3], bathroom = before.rooms[5]
  front.windows[0].u_value = 1.2
  bedroom.ventilation.recovery = 80
  bathroom.radiators[0].rating.watts = 2000
  expected.put_surface(front)
  expected.put_surface(Surface { ..before.surfaces[2], u_value: 0.25 })
  expected.put_room(bedroom)
  expected.put_room(bathroom)
  expect plan_with([better_glass, floor_insulation, larger_radiator, heat_recovery]).tried()
    == expected
}

test "each upgrade passes the limit on to the next room" {
  current = plan_with([better_glass, larger_radiator])
  compared = compare(current)
  expect compared.as_it_stands.answer == :water(53) and compared.as_it_stands.limits == [0]
  expect compared.trials[0].alone.answer == :water(52) and compared.trials[0].alone.limits == [5]

  // By itself, the bathroom's radiator doesn't help, since the living room is the limit.
  expect compared.trials[1].alone.answer == :water(53)
  expect compared.with_ticked().answer == :water(51) and compared.with_ticked().limits[0] == 3
}

test "ticking an upgrade unticks the other for the same part" {
  var current = plan_with([better_glass, floor_insulation, triple_glass])
  expect current.upgrades.map(upgrade => upgrade.is_ticked) == [false, true, true]
  current.toggle_upgrade(0)
  expect current.upgrades.map(upgrade => upgrade.is_ticked) == [true, true, false]
}

test "an upgrade goes when its part does" {
  var current = plan_with([better_glass, larger_radiator]), home = example.row_house()
  home.remove_room(example.living)
  current.set_home(home)
  expect current.upgrades == [larger_radiator]
}

test "an upgrade goes if its id has passed to another kind of part" {
  var current = plan_with([better_glass, larger_radiator]), home = example.row_house()
  home.remove_room(example.living)
  home.put_room(fixtures.room(front_window, "Attic", 15))
  current.set_home(home)
  expect current.upgrades == [larger_radiator] and current.tried().rooms.size == 6
}

test "the last stacked trial is the house with all that's ticked" (picks: List<(u8, Bool)>) {
  current = plan_with(picks.first_items(8)
    .map(((pick, is_ticked)) => Upgrade { ..candidates[pick % candidates.size], is_ticked }))
  expect compare(current).with_ticked() == assess(current.tried())
}

fn resized(part: Id, area: Area) -> Upgrade {
  Upgrade { part, change: :opening(Opening { u_value: 1.2, area }) }
}

test "a window of another size is as if it had been entered, up to the whole of its wall" {
  area: Area = each(0.01, 3.5, 9.4)
  var current = plan_with([]), entered = example.row_house()
  current.put_upgrade(0, resized(front_window, area))

  var front = entered.surfaces[0]
  (front.windows[0].area, front.windows[0].u_value) = (area, 1.2)
  entered.put_surface(front)
  expect current.tried() == entered and current.home == example.row_house()
}

test "a size that's larger than its wall is refused, ticked or not, and unticks nothing" {
  var current = plan_with([better_glass])
  change: Change = each(resized(front_window, 9.41).change, :area(9.41))
  too_large = Upgrade { part: front_window, change, is_ticked: each(true, false) }
  expect current.put_upgrade(1, too_large) fails Misfit { is_alone: true, .. }
  expect current == plan_with([better_glass])
}
