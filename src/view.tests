// A Session runs the view with no terminal.
import ./example
import ./fixtures { house_of, radiator, room }
import ./house { Id, Room }
import ./keys { down, escape, left, right, two_upgrades }
import ./plan { Plan }
import ./sheet
import ./sketches { Sketch }
import ./units { whole_watts }
import ./ui_tests/typing { keys_to_select }
import ./ui_tests/user { User }

test "the table sets each room's loss beside its radiators, and marks the limit" {
  study = Room { ..room(1, "Study", 20, air_changes: 0.5), radiators: [radiator(2, 1000)] }
  hall = Room { ..room(3, "Hall", 15, air_changes: 0.5), radiators: [radiator(4, 1000)] }
  var user = User(house_of([study, hall], []))
  screen = user.press("")
  expect screen.contains("41 °C water keeps every room warm. Held up by Study.")
  expect screen.contains("Next is Hall, at 33 °C.")
  expect screen.contains("▶ Study 20 °C 255 W 274 W 19 W 41 °C")
}

test "it says why there's no answer" {
  study = Room { ..room(1, "Study", 20, air_changes: 0.5), radiators: [radiator(2, 300)] }
  var small = User(house_of([study], []))
  expect small.press("")
    .contains("None: the pump's 55 °C isn't enough for Study.\nStudy would need 67 °C.")

  var bare =
    User(house_of(List.filled_by(5, at => room(house.Id(at), "R{at}", 20, air_changes: 1)), []))
  expect bare.press("").contains("isn't enough for R0, R1, R2 and 2 more.\nR0 has no radiator.")
}

test "an empty house has no answer, and offers the example" {
  var user = User()
  expect not user.press("").contains("keeps every room warm")
  expect user.press("x").contains("Held up by Living room.")
}

test "the example is shown on the cold day and with the pump that were entered" {
  var user = User()
  screen = user.press("c-7\t\t\t25\t50\rx")
  expect screen.contains("Living room")
  expect screen.contains("-7 °C outside, pump 25–50 °C")
}

test "a room's page shows each wall without its windows" {
  var user = User()
  screen = user.press("x\r")
  expect screen.contains(
    "‹ Living room › at 20 °C loses 2219 W, gets 2265 W at 53 °C, and needs 53 °C."
  )
  expect screen.contains("Front wall outside, -10 °C 4.20 0.55 69 W")
  expect screen.contains("└ Front window in a wall of 9.4 m² 5.20 2.8 437 W")
  expect screen.contains("Ventilation 78 m³, 0.6/h 477 W")
  expect user.press(escape).contains("The whole house loses")
}

test "a shared wall is on both rooms' pages, as a loss and as a gain" {
  var user = User()
  expect user.press("x\r").contains("Hall wall Hall, 15 °C 11.20 2.2 123 W")
  expect user.press(right + right).contains("Hall wall Living room, 20 °C 11.20 2.2 -123 W")
  expect user.press(left.repeat(3)).contains("‹ Bathroom › at 22 °C")
}

test "a colder day is too much for the pump" {
  var user = User()
  expect user.press("xc-20\r").contains("None: the pump's 55 °C isn't enough")
}

test "a deleted window's area goes back to its wall" {
  var user = User()
  screen = user.press("x\r{down}d")
  expect screen.contains("Front wall outside, -10 °C 9.40")
    and screen.contains("Deleted Front window.")
}

test "a room's parts can all be deleted, apart from its ventilation" {
  var user = User()
  expect user.press("x\r" + "d".repeat(7)).contains("Every room has ventilation")
  expect user.press("{down}d{down}d").contains("Living room has no radiator.")
}

test "no keys or clicks crash the program, and the results are never stale" (choices: List<u8>) {
  var user = User(example.row_house())
  _ = user.press(two_upgrades)
  for choice in choices.first_items(60) {
    events = user.session.active_events()
    user.session.send_event(events[choice % events.size])
    _ = user.render()
    expect user.state.result == sheet.assess(user.state.plan.tried())
  }
}

test "a screen of any size can be drawn" (columns: u8, rows: u8) {
  var user = User(example.row_house())
  user.session.resize((Int(columns), Int(rows)))
  _ = user.press(each("", "\r", "\rw", "{two_upgrades}v"))
  expect not user.session.has_quit()
}

test "the comparison shows all of an upgrade's part and of its new values" {
  var user = User()
  _ = user.press("xeWoonkamer met open keuken\r\r")
  screen = user.press("{down}t1.2\r{down.repeat(7)}e\t\t\t1.25\t75\rt\t90\rv")
  expect screen.contains("window")
  expect screen.count("back") == 3  // Both values, and the help for Escape.
}

test "a narrow terminal still shows the names of a room's parts" {
  var user = User()
  user.session.resize((60, 20))
  expect user.press("x\r").contains("Front wall outside")
}

test "a narrow terminal has one line for each room" {
  var user = User()
  user.session.resize((each(50, 60), 20))
  lines = user.press("x").lines()
  first = lines.find_where(line => line.contains("20 °C 2219 W")) else panic("no living room")
  expect lines[first + 5].contains("22 °C 556 W 603 W 47 W")
}

test "the screen has each room's own results, for a drawn house with its ticked upgrades" (
  seed: u32,
) {
  current = sketches.lifelike(seed).plan()
  result = sheet.assess(current.tried())
  var user = User.with_plan(current)
  screen = user.press("")
  names = current.home.rooms.map(drawn => drawn.name)
  worst = result.limits.first().map(at => names[at]) else "the pump's minimum"
  expect screen.contains(
    if result.water is some(water) {
      "\n{water} °C water keeps every room warm. Held up by {worst}"
    } else {
      "\nNone: the pump's {current.home.conditions.pump.hottest} °C isn't enough for {worst}"
    }
  )

  if result.water is not none and result.next_limit(current.home.conditions.pump) is some(next) {
    expect screen.contains("Next is {names[next]}, at {result.rows[next].needs else -1} °C.")
  } else {
    expect not screen.contains("Next is")
  }

  for at, row in result.rows {
    start = if result.limits.has(at) { "▶ {names[at]}" } else { names[at] }
    kept_at = units.short(current.home.rooms[at].temperature else panic("these rooms are heated"))
    balance = "{start} {kept_at} °C {whole_watts(row.loss)} W {whole_watts(row.output)} W "
    needs = row.needs.map(water => " W {water} °C") else " W >100 °C"
    expect screen.lines().any(line => line.starts_with(balance) and line.contains(needs))
  }
}

test "so do the house's total and the top of each room's page" (seed: u32) {
  current = sketches.lifelike(seed).plan()
  result = sheet.assess(current.tried())
  water = result.water else current.home.conditions.pump.hottest
  var user = User.with_plan(current)
  expect user.press("").contains("The whole house loses {whole_watts(result.loss)} W.")

  for at, row in result.rows {
    balance = "loses {whole_watts(row.loss)} W, gets {whole_watts(row.output)} W at {water} °C"
    expect user.press(if at == 0 { "\r" } else { right })
      .contains("{balance}, and needs {words.needs_text(row)}.")
  }
}

test "at 80 columns, no page cuts off a name or a number of a drawn house" (seed: u32, length: u8) {
  var sketch = each(sketches.lifelike(seed), sketches.partly_unheated(seed))
  start = "lange ".repeat(length % 13)
  for edit drawn in sketch.rooms { drawn.name = start + drawn.name }
  for edit wall in sketch.surfaces { wall.name = start + wall.name }

  var user = User.with_plan(sketch.plan())
  user.session.resize((80, 50))
  for keys in ["", "\r", right, "v"] { expect not user.press(keys).contains("…") }
}

// A room's own id stands for its ventilation, which can't be deleted.
fn without_part(take sketch: Sketch, id: Id) -> Plan {
  sketch.surfaces.retain(wall => wall.id != id)
  for edit wall in sketch.surfaces { wall.windows.retain(window => window.id != id) }
  for edit drawn in sketch.rooms { drawn.radiators.retain(heater => heater.id != id) }
  kept = house.ids_of(sketch.rooms, sketch.surfaces)
  sketch.upgrades.retain(upgrade => kept.has(upgrade.part))
  sketch.plan()
}

test "deleting a part takes just that part, its windows and their upgrades" (seed: u32) {
  sketch = sketches.lifelike(seed)
  before = sketch.plan()
  var user = User.with_plan(before)
  for id in before.home.ids() {
    _ = user.press("{keys_to_select(sketch, id)}d")
    expect user.state.plan == without_part(sketch, id)
    _ = user.press("u{escape}")
    expect user.state.plan == before
  }
}

test "the longest change of a window is all there at 80 columns" {
  var user = User()
  screen = user.press("x\re\t\t1000\r{down}e\t999.98\t19.998\rt19.999\t999.99\rv")
  expect screen.contains("U 19.998 → U 19.999, 999.98") and screen.contains("999.99 m²")
  expect not screen.contains("…")
}
