// A Session runs the view with no terminal.
import random
import ./example
import ./fixtures { house_of, radiator, room, squeezed }
import ./house { Id, Room }
import ./keys { better_door, down, end, escape, left, right, top, two_upgrades, unheated_hall, up }
import ./plan { Plan }
import ./sheet
import ./sketches { Sketch }
import ./units { whole_watts }
import ./ui_tests/typing { keys_to_select }
import ./ui_tests/user { User }

test "the table sets each room's loss beside its radiators, and marks the limit" {
  study = Room { ..room(1, "Study", 20, air_changes: 0.5), radiators: [radiator(2, 1000)] }
  hall = Room { ..room(3, "Hall", 15, air_changes: 0.5), radiators: [radiator(4, 1000)] }
  var user = User(house_of([study, hall], []))
  screen = user.press("")
  expect screen.contains("41 °C water keeps every room warm. Held up by Study.")
  expect screen.contains("Next is Hall, at 33 °C.")
  expect screen.contains("▶ Study 20 °C 255 W 274 W 19 W 41 °C")
}

test "it says why there's no answer" {
  study = Room { ..room(1, "Study", 20, air_changes: 0.5), radiators: [radiator(2, 300)] }
  var small = User(house_of([study], []))
  expect small.press("")
    .contains("None: the pump's 55 °C isn't enough for Study.\nStudy would need 67 °C.")

  var bare =
    User(house_of(List.filled_by(5, at => room(house.Id(at), "R{at}", 20, air_changes: 1)), []))
  expect bare.press("").contains("isn't enough for R0, R1, R2 and 2 more.\nR0 has no radiator.")
}

test "an empty house has no answer, and offers the example" {
  var user = User()
  expect not user.press("").contains("keeps every room warm")
  expect user.press("x").contains("Held up by Living room.")
}

test "the example is shown on the cold day and with the pump that were entered" {
  var user = User()
  screen = user.press("c-7\t\t\t25\t50\rx")
  expect screen.contains("Living room")
  expect screen.contains("-7 °C outside, pump 25–50 °C")
}

test "a room's page shows each wall without its windows" {
  var user = User()
  screen = user.press("x\r")
  expect screen.contains(
    "‹ Living room › at 20 °C loses 2219 W, gets 2265 W at 53 °C, and needs 53 °C."
  )
  expect screen.contains("Front wall outside, -10 °C 4.20 0.55 69 W")
  expect screen.contains("└ Front window in a wall of 9.4 m² 5.20 2.8 437 W")
  expect screen.contains("Ventilation 78 m³, 0.6/h 477 W")
  expect user.press(escape).contains("The whole house loses")
}

test "a shared wall is on both rooms' pages, as a loss and as a gain" {
  var user = User()
  expect user.press("x\r").contains("Hall wall Hall, 15 °C 11.20 2.2 123 W")
  expect user.press(right + right).contains("Hall wall Living room, 20 °C 11.20 2.2 -123 W")
  expect user.press(left.repeat(3)).contains("‹ Bathroom › at 22 °C")
}

test "a colder day is too much for the pump" {
  var user = User()
  expect user.press("xc-20\r").contains("None: the pump's 55 °C isn't enough")
}

test "a deleted window's area goes back to its wall" {
  var user = User()
  screen = user.press("x\r{down}d")
  expect screen.contains("Front wall outside, -10 °C 9.40")
    and screen.contains("Deleted Front window.")
}

test "a room's parts can all be deleted, apart from its ventilation" {
  var user = User()
  expect user.press("x\r" + "d".repeat(7)).contains("Every room has ventilation")
  expect user.press("{down}d{down}d").contains("Living room has no radiator.")
}

test "no keys or clicks crash the program, and the results are never stale" (choices: List<u8>) {
  var user = User(example.row_house())
  _ = user.press(two_upgrades)
  for choice in choices.first_items(60) {
    events = user.session.active_events()
    user.session.send_event(events[choice % events.size])
    _ = user.render()
    expect user.state.result == sheet.assess(user.state.plan.tried())
  }
}

test "a screen of any size can be drawn" (columns: u8, rows: u8) {
  var user = User(example.row_house())
  user.session.resize((Int(columns), Int(rows)))
  _ = user.press(each("", "\r", "\rw", "{two_upgrades}v"))
  expect not user.session.has_quit()
}

test "the comparison shows all of an upgrade's part and of its new values" {
  var user = User()
  _ = user.press("xeWoonkamer met open keuken\r\r")
  screen = user.press("{down}t1.2\r{down.repeat(7)}e\t\t\t1.25\t75\rt\t90\rv")
  expect screen.contains("window")
  expect screen.count("back") == 3  // Both values, and the help for Escape.
}

test "a narrow terminal still shows the names of a room's parts" {
  var user = User()
  user.session.resize((60, 20))
  expect user.press("x\r").contains("Front wall outside")
}

test "a narrow terminal has one line for each room" {
  var user = User()
  user.session.resize((each(50, 60), 20))
  lines = user.press("x").lines()
  first = lines.find_where(line => line.contains("20 °C 2219 W")) else panic("no living room")
  expect lines[first + 5].contains("22 °C 556 W 603 W 47 W")
}

test "the screen has each room's own results, for a drawn house with its ticked upgrades" (
  seed: u32,
) {
  current = sketches.lifelike(seed).plan()
  result = sheet.assess(current.tried())
  var user = User.with_plan(current)
  screen = user.press("")
  names = current.home.rooms.map(drawn => drawn.name)
  worst = result.limits.first().map(at => names[at]) else "the pump's minimum"
  expect screen.contains(
    if result.water is some(water) {
      "\n{water} °C water keeps every room warm. Held up by {worst}"
    } else {
      "\nNone: the pump's {current.home.conditions.pump.hottest} °C isn't enough for {worst}"
    }
  )

  if result.water is not none and result.next_limit(current.home.conditions.pump) is some(next) {
    expect screen.contains("Next is {names[next]}, at {result.rows[next].needs else -1} °C.")
  } else {
    expect not screen.contains("Next is")
  }

  for at, row in result.rows {
    start = if result.limits.has(at) { "▶ {names[at]}" } else { names[at] }
    kept_at = units.short(current.home.rooms[at].temperature else panic("these rooms are heated"))
    balance = "{start} {kept_at} °C {whole_watts(row.loss)} W {whole_watts(row.output)} W "
    needs = row.needs.map(water => " W {water} °C") else " W >100 °C"
    expect screen.lines().any(line => line.starts_with(balance) and line.contains(needs))
  }
}

test "so do the house's total and the top of each room's page" (seed: u32) {
  current = sketches.lifelike(seed).plan()
  result = sheet.assess(current.tried())
  water = result.water else current.home.conditions.pump.hottest
  var user = User.with_plan(current)
  expect user.press("").contains("The whole house loses {whole_watts(result.loss)} W.")

  for at, row in result.rows {
    balance = "loses {whole_watts(row.loss)} W, gets {whole_watts(row.output)} W at {water} °C"
    expect user.press(if at == 0 { "\r" } else { right })
      .contains("{balance}, and needs {words.needs_text(row)}.")
  }
}

test "at 80 columns, no page cuts off a name or a number of a drawn house" (seed: u32, length: u8) {
  var sketch = each(sketches.lifelike(seed), sketches.partly_unheated(seed))
  start = "lange ".repeat(length % 13)
  for edit drawn in sketch.rooms { drawn.name = start + drawn.name }
  for edit wall in sketch.surfaces { wall.name = start + wall.name }

  var user = User.with_plan(sketch.plan())
  user.session.resize((80, 50))
  for keys in ["", "\r", right, "v"] { expect not user.press(keys).contains("…") }
}

// A room's own id stands for its ventilation, which can't be deleted.
fn without_part(take sketch: Sketch, id: Id) -> Plan {
  sketch.surfaces.retain(wall => wall.id != id)
  for edit wall in sketch.surfaces { wall.windows.retain(window => window.id != id) }
  for edit drawn in sketch.rooms { drawn.radiators.retain(heater => heater.id != id) }
  kept = house.ids_of(sketch.rooms, sketch.surfaces)
  sketch.upgrades.retain(upgrade => kept.has(upgrade.part))
  sketch.plan()
}

test "deleting a part takes just that part, its windows and their upgrades" (seed: u32) {
  sketch = sketches.lifelike(seed)
  before = sketch.plan()
  var user = User.with_plan(before)
  for id in before.home.ids() {
    _ = user.press("{keys_to_select(sketch, id)}d")
    expect user.state.plan == without_part(sketch, id)
    _ = user.press("u{escape}")
    expect user.state.plan == before
  }
}

test "a room is made unheated in any case, as the hint says, and that can be undone" {
  var user = User()
  expect user.press("x{down}{down}e\t").contains("Or type unheated.")
  _ = user.press(each("unheated", "Unheated", " UNHEATED ") + "\r")
  expect user.state.room() == Room { ..example.row_house().rooms[2], temperature: none }

  _ = user.press("u")
  expect user.state.plan.home == example.row_house()
}

test "a room that has no radiator can be made unheated, and the screen says so" {
  var user = User()
  expect user.press("x{down}{down}\r{end}d")
    .contains(`Hall has no radiator. You can make it unheated, in "Kept at".`)
  expect user.press("{escape}e\tunheated\r").contains("54 °C water keeps")
}

test "an unheated hall finds its temperature, with or without a radiator, and is heated again" {
  var user = User()
  rooms = user.press("x{unheated_hall}")
  expect rooms.contains("54 °C water keeps every heated room warm. Held up by Living room.")
  expect rooms.contains("Next is Bathroom, at 53 °C.") and rooms.contains("house loses 5204 W.")
  expect rooms.contains("\nHall 12.8 °C unheated\n") and rooms.contains("Living room 20 °C 2272 W")

  hall = user.press("\r")
  expect hall.contains("‹ Hall › at 12.8 °C is unheated, and gains as much as it loses.")
  expect hall.contains("Hall wall Living room, 20 °C 11.20 2.2 -177 W")
  expect hall.contains("Radiator rated 700 W off")
  expect user.press(left + left).contains("Hall wall Hall, 12.8 °C 11.20 2.2 177 W")

  expect user.press("{right}{right}{end}d").contains("Deleted Radiator.")
  expect user.press(escape) == rooms

  heated = user.press("ue\t15\r")
  expect heated.contains("53 °C water keeps every room warm.") and heated.contains("loses 5249 W.")
  expect heated.contains("Hall 15 °C 153 W 449 W 296 W 34 °C")
}

test "an upgrade warms an unheated room, and the comparison has both results" {
  var user = User()
  rooms = user.press("x{unheated_hall}{better_door}")
  expect rooms.contains("Hall 14.8 °C unheated") and rooms.contains("Living room 20 °C 2224 W")
  expect rooms.contains("house loses 5108 W.")

  upgrades = user.press("v")
  expect upgrades.contains("As the house stands: 54 °C, held up by Living room.")
  expect upgrades.contains("[x] Hall: Front door 53 °C (-1) 53 °C (-1)")
}

test "a deleted unheated room leaves the temperature that it had with no upgrades" {
  var user = User()
  before = user.press("x{unheated_hall}{better_door}")
  expect user.press("d").contains("54 °C water keeps every room warm.")

  living = user.press("{top}\r")
  expect living.contains("Hall wall unheated space, 12.8 °C") and living.contains("loses 2273 W")
  expect user.press("u{escape}") == before
}

test "insulating the roof warms an unheated attic" {
  var user = User()
  _ = user.press("xaAttic\tunheated\t50\r\rwRoof\t\t50\t2\r")
  for ceiling_row in [2, 2, 3] {
    _ = user.press(left + down.repeat(ceiling_row))
    expect user.press("e\t{left.repeat(4)}\r").contains("Ceiling Attic, ")
  }

  bare = user.press(escape)
  expect bare.contains("Attic -4.9 °C unheated") and bare.contains("house loses 5453 W.")
  expect bare.contains("54 °C water keeps every heated room warm. Held up by Bedroom.")

  insulated = user.press("{end}\r{end}{up}t0.25\r{escape}")
  expect insulated.contains("Attic 5.3 °C unheated") and insulated.contains("house loses 5220 W.")
  expect insulated.contains("53 °C water keeps every heated room warm. Held up by Living room.")
}

test "two unheated rooms in a row settle, however large the wall between them" {
  var user = User()
  _ = user.press("aA\t\t50\t0\raB\tunheated\t50\t0\raC\tunheated\t50\t0\r{top}\rr\t1000\r")
  _ = user.press("w\t{left}{left}\t10\t1\r{right}w\t{left}\t10\t1\r{right}w\t\t10\t1\r")
  apart = user.press(escape)
  expect apart.contains("\nB 10 °C unheated\nC 0 °C unheated\n")
  expect apart.contains("A 20 °C 100 W") and apart.contains("32 °C water keeps")

  expect user.press("\re\t\t1000\t20\r").contains("Wall B, 5 °C 1000.00 20 -150 W")
  joined = user.press(escape)
  expect joined.contains("\nB 5 °C unheated\nC 5 °C unheated\n")
  expect joined.contains("A 20 °C 150 W") and joined.contains("35 °C water keeps")
}

// This ends on the cupboard's page.
const sealed_pair = "xaCupboard\tunheated\t2\t0\raBox\tunheated\t1\t0\r{up}\rw\t{left}\t2\t2\r"

test "rooms that nothing settles show a question mark, until a wall leads somewhere" {
  var user = User()
  cupboard = user.press(sealed_pair)
  expect cupboard.contains("‹ Cupboard › at ? is unheated")
    and cupboard.contains("Box, ? 2.00 2 0 W")

  sealed = user.press(escape)
  expect sealed.contains("\nCupboard ? unheated\nBox ? unheated\n")
  expect sealed.contains("53 °C water keeps") and sealed.contains("house loses 5249 W.")

  joined = user.press("\rw\t{right.repeat(7)}\t2\t2\r{escape}")
  expect joined.contains("\nCupboard 18 °C unheated\nBox 18 °C unheated\n")
  expect joined.contains("Bedroom 18 °C 873 W")
}

test "such a room's walls are deleted with it, even if an upgrade had settled it" {
  var user = User()
  expect user.press("{sealed_pair}t1\r{end}t1\r{escape}").contains("Box -10 °C unheated")
  expect user.press("d").contains("Box ? unheated")
  expect user.state.plan.home.surfaces == example.row_house().surfaces
  expect user.state.plan.upgrades.is_empty()
}

test "an unheated study leaves the bathroom cold, and a house may have no heated room" {
  var user = User()
  study = user.press("x{end}{up}e\tunheated\r")
  expect study.contains("Study 8.2 °C unheated") and study.contains("▶ Bathroom 22 °C 723 W")
  expect study.contains(
    "None: the pump's 55 °C isn't enough for Bathroom.\nBathroom would need 58 °C."
  )

  cold = user.press(top + "e\tunheated\r{down}".repeat(6))
  expect cold.contains("\nNo room is heated.\n") and cold.contains("The whole house loses 0 W.")
  expect cold.contains("Living room 2.1 °C unheated") and cold.contains("Hall -0.7 °C unheated")
}

// Goes through each page and an upgrade's form. The top line is left out, since it has the pump.
fn screens_with_pump(take sketch: Sketch, pump: house.Pump) -> List<Text> {
  sketch.conditions.pump = pump
  var user = User.with_plan(sketch.plan())
  ["", "\r", "t4", "\rv"].map(keys => user.press(keys).lines()[1..].join("\n"))
}

test "with no heated room, the pump's water shows nowhere below the top line" (seed: u32) {
  var sketch = sketches.lifelike(seed)
  for edit drawn in sketch.rooms { drawn.temperature = none }
  screens = screens_with_pump(sketch, house.Pump {})
  expect screens == screens_with_pump(sketch, house.Pump { coolest: 31, hottest: 67 })
  expect screens.all(screen => screen.starts_with("No room is heated.\n"))
  expect screens[2].contains("With this: no room is heated.")
  expect screens[3].contains("As the house stands: no room is heated.")
  expect not screens[3].contains("minimum")
}

test "the longest change of a window is all there at 80 columns" {
  var user = User()
  screen = user.press("x\re\t\t1000\r{down}e\t999.98\t19.998\rt19.999\t999.99\rv")
  expect screen.contains("U 19.998 → U 19.999, 999.98") and screen.contains("999.99 m²")
  expect not screen.contains("…")
}

const hall_warning =
  "\nHall would be warmer with no heating.\nYou can make it unheated, in \"Kept at\".\n"

test "a frost setting keeps its numbers, and gets a warning" {
  var user = User()
  rooms = user.press("x{down}{down}e\t5\r")
  expect rooms.contains(
    "None: the pump's 55 °C isn't enough for Bathroom and Living room.\nBathroom would need 56 °C."
  )
  expect rooms.contains("Hall 5 °C -550 W") and rooms.contains(hall_warning)
}

test "the warning ends where the room would settle, or once it's unheated" {
  var user = User()
  below = user.press("x{down}{down}e\t12.8\r")
  expect below.contains("Hall 12.8 °C -2 W") and below.contains(hall_warning)

  above = user.press("e\t12.9\r")
  expect above.contains("Hall 12.9 °C 5 W") and not above.contains("warmer")
  expect not user.press("e\tunheated\r").contains("warmer")
}

test "the warning is for the house with its ticked upgrades" {
  var user = User()
  expect not user.press("x{down}{down}e\t13\r").contains("warmer")
  expect user.press(better_door).contains(hall_warning)
  expect not user.press("v v").contains("warmer")
}

test "it names the room that gains most, and counts the others" {
  var user = User()
  rooms = user.press("x{down}{down}e\t10\r{down}e\t5\r")
  expect rooms.contains("Bedroom 5 °C -377 W")
  expect rooms.contains("\nBedroom would be warmer with no heating, as would 1 other room.\n")
}

test "it goes by the watts that are shown, and names the first among equals" {
  var user = User()

  // From the neighbors, these rooms gain 0.4, 0.5, 9.8 and 10.2 W.
  for (name, area) in [("A", "0.04"), ("B", "0.05"), ("C", "0.98"), ("D", "1.02")] {
    rooms = user.press("a{name}\t5\t50\t0\r\rw\t{right}{right}\t{area}\t1\r{escape}")
    expect rooms.contains("warmer") == (name != "A")
  }

  expect user.press("").contains("\nC would be warmer with no heating, as would 2 other rooms.\n")
}

test "a drawn house gets a true warning, below its whole headline, exactly if a room gains heat" (
  seed: u32,
  length: u8,
) {
  var sketch = each(sketches.lifelike(seed, max_rooms: 20), sketches.partly_unheated(seed))
  var rng = random.new(seed)
  for edit drawn in sketch.rooms {
    drawn.name = "lange ".repeat(length % 13) + drawn.name
    if drawn.is_heated() and rng.below(4) == 0 { drawn.temperature = -5 }
  }

  var user = User.with_plan(sketch.plan())
  screen = squeezed(user.press(""))
  (home, result) = (user.state.tried, user.state.result)
  expect screen.contains("{words.verdict(home, result)} {words.outlook(home, result)}")

  gains = List
    .filled_by(home.rooms.size, at => (home.rooms[at], -whole_watts(result.rows[at].loss)))
    .filter(((drawn, watts)) => drawn.is_heated() and watts > 0)
  (named, _) = gains.first_where(gain => gains.all(other => other.1 <= gain.1)) else {
    expect not screen.contains("warmer")
    return
  }

  others = if gains.size == 1 { "." } else { ", as would {gains.size - 1} other room" }
  expect screen.contains("{named.name} would be warmer with no heating{others}")
  expect screen.contains(`You can make it unheated, in "Kept at". ─`) and screen.ends_with("q quit")

  for (drawn, _) in gains {
    var freed = copy home
    freed.put_room(Room { ..drawn, temperature: none })
    settles_at =
      sheet.assess(freed).settled.inside(freed.room(drawn.id)) else panic("it gains heat")
    expect drawn.temperature is some(kept_at) and settles_at > units.fine(kept_at)
  }
}
