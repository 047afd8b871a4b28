// The results in the headline, the table of rooms and a room's page.
import ../fixtures { house_of, radiator, room }
import ../house { Room }
import ../keys { escape, left, right }
import ../sheet
import ../sketches
import ../units { whole_watts }
import ../words
import ./user { User }

test "the table sets each room's loss beside its radiators, and marks the limit" {
  study = Room { ..room(1, "Study", 20, air_changes: 0.5), radiators: [radiator(2, 1000)] }
  hall = Room { ..room(3, "Hall", 15, air_changes: 0.5), radiators: [radiator(4, 1000)] }
  var user = User(house_of([study, hall], []))
  screen = user.press("")
  expect screen.contains("41 °C water keeps every room warm. Held up by Study.")
  expect screen.contains("Next is Hall, at 33 °C.")
  expect screen.contains("▶ Study 20 °C 255 W 274 W 19 W 41 °C")
}

test "the headline says why there's no answer" {
  study = Room { ..room(1, "Study", 20, air_changes: 0.5), radiators: [radiator(2, 300)] }
  var small = User(house_of([study], []))
  expect small.press("")
    .contains("None: the pump's 55 °C isn't enough for Study.\nStudy would need 67 °C.")

  var bare =
    User(house_of(List.filled_by(5, at => room(house.Id(at), "R{at}", 20, air_changes: 1)), []))
  expect bare.press("").contains("isn't enough for R0, R1, R2 and 2 more.\nR0 has no radiator.")
}

test "a colder day is too much for the pump" {
  var user = User()
  expect user.press("xc-20\r").contains("None: the pump's 55 °C isn't enough")
}

test "a room's bar shows how much of the pump's range it needs, or that it needs more" {
  var user = User()
  screen = user.press("xc\t\t\t40\t50\r")
  expect screen.contains(
    "None: the pump's 50 °C isn't enough for Living room, Bathroom and Bedroom."
  )

  for (name, ending) in [
    ("▶ Living room", " ■■■■■■■■■■■■■!"),
    ("▶ Bathroom", " ■■■■■■■■■■■■■!"),
    ("▶ Bedroom", " ■■■■■■■■■■■■■!"),
    ("Hall", " 40 °C ■■············"),
    ("Study", " 46 °C ■■■■■■■■■·····"),
    ("Kitchen", " 49 °C ■■■■■■■■■■■■■·"),
  ] {
    expect screen.lines().any(line => line.starts_with(name) and line.ends_with(ending))
  }
}

test "an empty house has no answer, and offers the example" {
  var user = User()
  expect not user.press("").contains("keeps every room warm")
  expect user.press("x").contains("Held up by Living room.")
}

test "the example is shown on the cold day and with the pump that were entered" {
  var user = User()
  screen = user.press("c-7\t\t\t25\t50\rx")
  expect screen.contains("Living room")
  expect screen.contains("-7 °C outside, pump 25–50 °C")
}

test "a room's page shows each wall without its windows" {
  var user = User()
  screen = user.press("x\r")
  expect screen.contains(
    "‹ Living room › at 20 °C loses 2219 W, gets 2265 W at 53 °C, and needs 53 °C."
  )
  expect screen.contains("Front wall outside, -10 °C 4.20 0.55 69 W")
  expect screen.contains("└ Front window in a wall of 9.4 m² 5.20 2.8 437 W")
  expect screen.contains("Ventilation 78 m³, 0.6/h 477 W")
  expect user.press(escape).contains("The whole house loses")
}

test "a shared wall is on both rooms' pages, as a loss and as a gain" {
  var user = User()
  expect user.press("x\r").contains("Hall wall Hall, 15 °C 11.20 2.2 123 W")
  expect user.press(right + right).contains("Hall wall Living room, 20 °C 11.20 2.2 -123 W")
  expect user.press(left.repeat(3)).contains("‹ Bathroom › at 22 °C")
}

test "the screen has each room's own results, for a drawn house with its ticked upgrades" (
  seed: u32,
) {
  current = sketches.lifelike(seed).plan()
  result = sheet.assess(current.tried())
  var user = User.with_plan(current)
  screen = user.press("")
  names = current.home.rooms.map(drawn => drawn.name)
  worst = result.limits.first().map(at => names[at]) else "the pump's minimum"
  expect screen.contains(
    if result.answer is :water(water) {
      "\n{water} °C water keeps every room warm. Held up by {worst}"
    } else {
      "\nNone: the pump's {current.home.conditions.pump.hottest} °C isn't enough for {worst}"
    }
  )

  if result.answer is :water(_) and result.next_limit(current.home.conditions.pump) is some(next) {
    expect screen.contains("Next is {names[next]}, at {result.rows[next].needs else -1} °C.")
  } else {
    expect not screen.contains("Next is")
  }

  for at, row in result.rows {
    start = if result.limits.has(at) { "▶ {names[at]}" } else { names[at] }
    kept_at = units.short(current.home.rooms[at].temperature else panic("these rooms are heated"))
    balance = "{start} {kept_at} °C {whole_watts(row.loss)} W {whole_watts(row.output)} W "
    needs = row.needs.map(water => " W {water} °C") else " W >100 °C"
    expect screen.lines().any(line => line.starts_with(balance) and line.contains(needs))
  }
}

test "the house's total and the top of each room's page have a drawn house's results" (seed: u32) {
  current = sketches.lifelike(seed).plan()
  result = sheet.assess(current.tried())
  water = if result.answer is :water(lowest) {
    lowest
  } else {
    current.home.conditions.pump.hottest
  }

  var user = User.with_plan(current)
  expect user.press("").contains("The whole house loses {whole_watts(result.loss)} W.")

  for at, row in result.rows {
    balance = "loses {whole_watts(row.loss)} W, gets {whole_watts(row.output)} W at {water} °C"
    expect user.press(if at == 0 { "\r" } else { right })
      .contains("{balance}, and needs {words.needs_text(row)}.")
  }
}
