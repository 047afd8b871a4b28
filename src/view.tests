// A Session runs the view with no terminal.
import random
import ./example
import ./fixtures { house_of, radiator, room, squeezed }
import ./house { House, Id, Room }
import ./keys {
  better_door, down, end, escape, left, right, select_back_radiator, three_windows, top,
  two_upgrades, unheated_hall, up, wider_better_doors, wider_doors,
}
import ./plan { Plan, Upgrade }
import ./saved
import ./sheet
import ./sketches { Sketch }
import ./units { whole_watts }
import ./ui_tests/typing { keys_to_select }
import ./ui_tests/user { User }

test "the table sets each room's loss beside its radiators, and marks the limit" {
  study = Room { ..room(1, "Study", 20, air_changes: 0.5), radiators: [radiator(2, 1000)] }
  hall = Room { ..room(3, "Hall", 15, air_changes: 0.5), radiators: [radiator(4, 1000)] }
  var user = User(house_of([study, hall], []))
  screen = user.press("")
  expect screen.contains("41 °C water keeps every room warm. Held up by Study.")
  expect screen.contains("Next is Hall, at 33 °C.")
  expect screen.contains("▶ Study 20 °C 255 W 274 W 19 W 41 °C")
}

test "it says why there's no answer" {
  study = Room { ..room(1, "Study", 20, air_changes: 0.5), radiators: [radiator(2, 300)] }
  var small = User(house_of([study], []))
  expect small.press("")
    .contains("None: the pump's 55 °C isn't enough for Study.\nStudy would need 67 °C.")

  var bare =
    User(house_of(List.filled_by(5, at => room(house.Id(at), "R{at}", 20, air_changes: 1)), []))
  expect bare.press("").contains("isn't enough for R0, R1, R2 and 2 more.\nR0 has no radiator.")
}

test "an empty house has no answer, and offers the example" {
  var user = User()
  expect not user.press("").contains("keeps every room warm")
  expect user.press("x").contains("Held up by Living room.")
}

test "the example is shown on the cold day and with the pump that were entered" {
  var user = User()
  screen = user.press("c-7\t\t\t25\t50\rx")
  expect screen.contains("Living room")
  expect screen.contains("-7 °C outside, pump 25–50 °C")
}

test "a room's page shows each wall without its windows" {
  var user = User()
  screen = user.press("x\r")
  expect screen.contains(
    "‹ Living room › at 20 °C loses 2219 W, gets 2265 W at 53 °C, and needs 53 °C."
  )
  expect screen.contains("Front wall outside, -10 °C 4.20 0.55 69 W")
  expect screen.contains("└ Front window in a wall of 9.4 m² 5.20 2.8 437 W")
  expect screen.contains("Ventilation 78 m³, 0.6/h 477 W")
  expect user.press(escape).contains("The whole house loses")
}

test "a shared wall is on both rooms' pages, as a loss and as a gain" {
  var user = User()
  expect user.press("x\r").contains("Hall wall Hall, 15 °C 11.20 2.2 123 W")
  expect user.press(right + right).contains("Hall wall Living room, 20 °C 11.20 2.2 -123 W")
  expect user.press(left.repeat(3)).contains("‹ Bathroom › at 22 °C")
}

test "a colder day is too much for the pump" {
  var user = User()
  expect user.press("xc-20\r").contains("None: the pump's 55 °C isn't enough")
}

test "accepting a shared wall's form from its other side doesn't move its upgrade" {
  var user = User()
  expect user.press("x\r{down.repeat(6)}t0.5\rv").contains("Living room: Hall wall")
  expect user.press("v{down}{down}\re\rv").contains("Living room: Hall wall")
  expect user.press("u").contains("There are no upgrades yet.")
}

test "a deleted window's area goes back to its wall" {
  var user = User()
  screen = user.press("x\r{down}d")
  expect screen.contains("Front wall outside, -10 °C 9.40")
    and screen.contains("Deleted Front window.")
}

test "a room's parts can all be deleted, apart from its ventilation" {
  var user = User()
  expect user.press("x\r" + "d".repeat(7)).contains("Every room has ventilation")
  expect user.press("{down}d{down}d").contains("Living room has no radiator.")
}

test "no keys or clicks crash the program, and the results are never stale" (choices: List<u8>) {
  var user = User(example.row_house())
  _ = user.press(two_upgrades)
  for choice in choices.first_items(60) {
    events = user.session.active_events()
    user.session.send_event(events[choice % events.size])
    _ = user.render()
    expect user.state.result == sheet.assess(user.state.plan.tried())
  }
}

test "a screen of any size can be drawn" (columns: u8, rows: u8) {
  var user = User(example.row_house())
  user.session.resize((Int(columns), Int(rows)))
  _ = user.press(each("", "\r", "\rw", "{two_upgrades}v"))
  expect not user.session.has_quit()
}

test "trying better glass shows which room becomes the limit next" {
  var user = User()
  expect user.press("x\r{down}t\r").contains("That's how it is now.")
  expect user.press("1,2").contains("With this: 52 °C, held up by Bathroom.")

  screen = user.press("\r")
  expect screen.contains("52 °C water keeps every room warm. Held up by Bathroom.")
  expect screen.contains("With 1 upgrade ticked. As the house stands: 53 °C.")
  expect screen.contains("└ Front window * in a wall of 9.4 m² 5.20 1.2 187 W")
  expect user.state.plan.home == example.row_house()
}

test "editing a part that's being upgraded doesn't put the upgrade into the house" {
  var user = User()
  _ = user.press("x\r")
  for value in ["0.2", "1", "0.2", "1", "0.2", "1", "1", "1", "0.3", "3000", "3000"] {
    _ = user.press("t{value}\re\r{down}")
  }

  expect user.state.plan.upgrades.size == 11 and user.state.plan.home == example.row_house()
}

test "the upgrades are compared alone, and on top of the ticked ones above them" {
  var user = User()
  expect user.press("xv").contains("There are no upgrades yet.")

  screen = user.press("v{two_upgrades}v")
  expect screen.contains("As the house stands: 53 °C, held up by Living room.")
  expect screen.contains(
    "[x] Living room: Front window 52 °C (-1) 52 °C (-1)\nU 2.8 → U 1.2 Bathroom Bathroom"
  )
  expect screen.contains(
    "[x] Bathroom: Towel radiator 53 °C 51 °C (-2)\n1250 W → 2000 W Living room Bedroom"
  )
}

test "the comparison tells apart two windows that kept the name they were offered" {
  var user = User()
  _ = user.press("aStudy\t\t50\r\rw\t\t10\t1\r")
  screen = user.press("g\t2\t2.8\rt1.2\rg\t4\t2.8\rt1.2\rv")
  expect screen.contains("Study: Window (1 of 2)") and screen.contains("Study: Window (2 of 2)")
}

test "an upgrade is unticked, edited and deleted" {
  var user = User()
  expect user.press("x{two_upgrades}v ").contains("[ ] Bathroom: Towel radiator 53 °C\n")
  expect user.press("e100\r").contains("None: the pump's 55 °C isn't enough for Bathroom.")
  expect user.press("dd").contains("There are no upgrades yet.")
  expect user.state.plan == Plan.new(example.row_house())
}

test "the comparison shows all of an upgrade's part and of its new values" {
  var user = User()
  _ = user.press("xeWoonkamer met open keuken\r\r")
  screen = user.press("{down}t1.2\r{down.repeat(7)}e\t\t\t1.25\t75\rt\t90\rv")
  expect screen.contains("window")
  expect screen.count("back") == 3  // Both values, and the help for Escape.
}

test "a narrow terminal still shows the names of a room's parts" {
  var user = User()
  user.session.resize((60, 20))
  expect user.press("x\r").contains("Front wall outside")
}

test "a narrow terminal has one line for each room" {
  var user = User()
  user.session.resize((each(50, 60), 20))
  lines = user.press("x").lines()
  first = lines.find_where(line => line.contains("20 °C 2219 W")) else panic("no living room")
  expect lines[first + 5].contains("22 °C 556 W 603 W 47 W")
}

test "the screen has each room's own results, for a drawn house with its ticked upgrades" (
  seed: u32,
) {
  current = sketches.lifelike(seed).plan()
  result = sheet.assess(current.tried())
  var user = User.with_plan(current)
  screen = user.press("")
  names = current.home.rooms.map(drawn => drawn.name)
  worst = result.limits.first().map(at => names[at]) else "the pump's minimum"
  expect screen.contains(
    if result.water is some(water) {
      "\n{water} °C water keeps every room warm. Held up by {worst}"
    } else {
      "\nNone: the pump's {current.home.conditions.pump.hottest} °C isn't enough for {worst}"
    }
  )

  if result.water is not none and result.next_limit(current.home.conditions.pump) is some(next) {
    expect screen.contains("Next is {names[next]}, at {result.rows[next].needs else -1} °C.")
  } else {
    expect not screen.contains("Next is")
  }

  for at, row in result.rows {
    start = if result.limits.has(at) { "▶ {names[at]}" } else { names[at] }
    kept_at = units.short(current.home.rooms[at].temperature else panic("these rooms are heated"))
    balance = "{start} {kept_at} °C {whole_watts(row.loss)} W {whole_watts(row.output)} W "
    needs = row.needs.map(water => " W {water} °C") else " W >100 °C"
    expect screen.lines().any(line => line.starts_with(balance) and line.contains(needs))
  }
}

test "so do the house's total and the top of each room's page" (seed: u32) {
  current = sketches.lifelike(seed).plan()
  result = sheet.assess(current.tried())
  water = result.water else current.home.conditions.pump.hottest
  var user = User.with_plan(current)
  expect user.press("").contains("The whole house loses {whole_watts(result.loss)} W.")

  for at, row in result.rows {
    balance = "loses {whole_watts(row.loss)} W, gets {whole_watts(row.output)} W at {water} °C"
    expect user.press(if at == 0 { "\r" } else { right })
      .contains("{balance}, and needs {words.needs_text(row)}.")
  }
}

test "an upgrade's form foretells the answer that accepting it gives" (seed: u32, pick: u8) {
  sketch = sketches.lifelike(seed)
  var user = User.with_plan(sketch.plan())
  ids = user.state.plan.home.ids()

  // No drawn part has a U-value, a rating or air changes of 4.
  foretold = user.press("{keys_to_select(sketch, ids[pick % ids.size])}t4")
  _ = user.press("\r")
  result = user.state.result
  worst = result.limits.first().map(at => sketch.rooms[at].name) else "the pump's minimum"
  expect foretold.contains(
    "With this: {words.answer_text(user.state.tried, result)}, held up by {worst}"
  )
}

test "at 80 columns, no page cuts off a name or a number of a drawn house" (seed: u32, length: u8) {
  var sketch = each(sketches.lifelike(seed), sketches.partly_unheated(seed))
  start = "lange ".repeat(length % 13)
  for edit drawn in sketch.rooms { drawn.name = start + drawn.name }
  for edit wall in sketch.surfaces { wall.name = start + wall.name }

  var user = User.with_plan(sketch.plan())
  user.session.resize((80, 50))
  for keys in ["", "\r", right, "v"] { expect not user.press(keys).contains("…") }
}

// A room's own id stands for its ventilation, which can't be deleted.
fn without_part(take sketch: Sketch, id: Id) -> Plan {
  sketch.surfaces.retain(wall => wall.id != id)
  for edit wall in sketch.surfaces { wall.windows.retain(window => window.id != id) }
  for edit drawn in sketch.rooms { drawn.radiators.retain(heater => heater.id != id) }
  kept = house.ids_of(sketch.rooms, sketch.surfaces)
  sketch.upgrades.retain(upgrade => kept.has(upgrade.part))
  sketch.plan()
}

test "deleting a part takes just that part, its windows and their upgrades" (seed: u32) {
  sketch = sketches.lifelike(seed)
  before = sketch.plan()
  var user = User.with_plan(before)
  for id in before.home.ids() {
    _ = user.press("{keys_to_select(sketch, id)}d")
    expect user.state.plan == without_part(sketch, id)
    _ = user.press("u{escape}")
    expect user.state.plan == before
  }
}

test "a room is made unheated in any case, as the hint says, and that can be undone" {
  var user = User()
  expect user.press("x{down}{down}e\t").contains("Or type unheated.")
  _ = user.press(each("unheated", "Unheated", " UNHEATED ") + "\r")
  expect user.state.room() == Room { ..example.row_house().rooms[2], temperature: none }

  _ = user.press("u")
  expect user.state.plan.home == example.row_house()
}

test "a room that has no radiator can be made unheated, and the screen says so" {
  var user = User()
  expect user.press("x{down}{down}\r{end}d")
    .contains(`Hall has no radiator. You can make it unheated, in "Kept at".`)
  expect user.press("{escape}e\tunheated\r").contains("54 °C water keeps")
}

test "an unheated hall finds its temperature, with or without a radiator, and is heated again" {
  var user = User()
  rooms = user.press("x{unheated_hall}")
  expect rooms.contains("54 °C water keeps every heated room warm. Held up by Living room.")
  expect rooms.contains("Next is Bathroom, at 53 °C.") and rooms.contains("house loses 5204 W.")
  expect rooms.contains("\nHall 12.8 °C unheated\n") and rooms.contains("Living room 20 °C 2272 W")

  hall = user.press("\r")
  expect hall.contains("‹ Hall › at 12.8 °C is unheated, and gains as much as it loses.")
  expect hall.contains("Hall wall Living room, 20 °C 11.20 2.2 -177 W")
  expect hall.contains("Radiator rated 700 W off")
  expect user.press(left + left).contains("Hall wall Hall, 12.8 °C 11.20 2.2 177 W")

  expect user.press("{right}{right}{end}d").contains("Deleted Radiator.")
  expect user.press(escape) == rooms

  heated = user.press("ue\t15\r")
  expect heated.contains("53 °C water keeps every room warm.") and heated.contains("loses 5249 W.")
  expect heated.contains("Hall 15 °C 153 W 449 W 296 W 34 °C")
}

test "an upgrade warms an unheated room, and the comparison has both results" {
  var user = User()
  rooms = user.press("x{unheated_hall}{better_door}")
  expect rooms.contains("Hall 14.8 °C unheated") and rooms.contains("Living room 20 °C 2224 W")
  expect rooms.contains("house loses 5108 W.")

  upgrades = user.press("v")
  expect upgrades.contains("As the house stands: 54 °C, held up by Living room.")
  expect upgrades.contains("[x] Hall: Front door 53 °C (-1) 53 °C (-1)")
}

test "a deleted unheated room leaves the temperature that it had with no upgrades" {
  var user = User()
  before = user.press("x{unheated_hall}{better_door}")
  expect user.press("d").contains("54 °C water keeps every room warm.")

  living = user.press("{top}\r")
  expect living.contains("Hall wall unheated space, 12.8 °C") and living.contains("loses 2273 W")
  expect user.press("u{escape}") == before
}

test "insulating the roof warms an unheated attic" {
  var user = User()
  _ = user.press("xaAttic\tunheated\t50\r\rwRoof\t\t50\t2\r")
  for ceiling_row in [2, 2, 3] {
    _ = user.press(left + down.repeat(ceiling_row))
    expect user.press("e\t{left.repeat(4)}\r").contains("Ceiling Attic, ")
  }

  bare = user.press(escape)
  expect bare.contains("Attic -4.9 °C unheated") and bare.contains("house loses 5453 W.")
  expect bare.contains("54 °C water keeps every heated room warm. Held up by Bedroom.")

  insulated = user.press("{end}\r{end}{up}t0.25\r{escape}")
  expect insulated.contains("Attic 5.3 °C unheated") and insulated.contains("house loses 5220 W.")
  expect insulated.contains("53 °C water keeps every heated room warm. Held up by Living room.")
}

test "two unheated rooms in a row settle, however large the wall between them" {
  var user = User()
  _ = user.press("aA\t\t50\t0\raB\tunheated\t50\t0\raC\tunheated\t50\t0\r{top}\rr\t1000\r")
  _ = user.press("w\t{left}{left}\t10\t1\r{right}w\t{left}\t10\t1\r{right}w\t\t10\t1\r")
  apart = user.press(escape)
  expect apart.contains("\nB 10 °C unheated\nC 0 °C unheated\n")
  expect apart.contains("A 20 °C 100 W") and apart.contains("32 °C water keeps")

  expect user.press("\re\t\t1000\t20\r").contains("Wall B, 5 °C 1000.00 20 -150 W")
  joined = user.press(escape)
  expect joined.contains("\nB 5 °C unheated\nC 5 °C unheated\n")
  expect joined.contains("A 20 °C 150 W") and joined.contains("35 °C water keeps")
}

// This ends on the cupboard's page.
const sealed_pair = "xaCupboard\tunheated\t2\t0\raBox\tunheated\t1\t0\r{up}\rw\t{left}\t2\t2\r"

test "rooms that nothing settles show a question mark, until a wall leads somewhere" {
  var user = User()
  cupboard = user.press(sealed_pair)
  expect cupboard.contains("‹ Cupboard › at ? is unheated")
    and cupboard.contains("Box, ? 2.00 2 0 W")

  sealed = user.press(escape)
  expect sealed.contains("\nCupboard ? unheated\nBox ? unheated\n")
  expect sealed.contains("53 °C water keeps") and sealed.contains("house loses 5249 W.")

  joined = user.press("\rw\t{right.repeat(7)}\t2\t2\r{escape}")
  expect joined.contains("\nCupboard 18 °C unheated\nBox 18 °C unheated\n")
  expect joined.contains("Bedroom 18 °C 873 W")
}

test "such a room's walls are deleted with it, even if an upgrade had settled it" {
  var user = User()
  expect user.press("{sealed_pair}t1\r{end}t1\r{escape}").contains("Box -10 °C unheated")
  expect user.press("d").contains("Box ? unheated")
  expect user.state.plan.home.surfaces == example.row_house().surfaces
  expect user.state.plan.upgrades.is_empty()
}

test "an unheated study leaves the bathroom cold, and a house may have no heated room" {
  var user = User()
  study = user.press("x{end}{up}e\tunheated\r")
  expect study.contains("Study 8.2 °C unheated") and study.contains("▶ Bathroom 22 °C 723 W")
  expect study.contains(
    "None: the pump's 55 °C isn't enough for Bathroom.\nBathroom would need 58 °C."
  )

  cold = user.press(top + "e\tunheated\r{down}".repeat(6))
  expect cold.contains("\nNo room is heated.\n") and cold.contains("The whole house loses 0 W.")
  expect cold.contains("Living room 2.1 °C unheated") and cold.contains("Hall -0.7 °C unheated")
}

// Goes through each page and an upgrade's form. The top line is left out, since it has the pump.
fn screens_with_pump(take sketch: Sketch, pump: house.Pump) -> List<Text> {
  sketch.conditions.pump = pump
  var user = User.with_plan(sketch.plan())
  ["", "\r", "t4", "\rv"].map(keys => user.press(keys).lines()[1..].join("\n"))
}

test "with no heated room, the pump's water shows nowhere below the top line" (seed: u32) {
  var sketch = sketches.lifelike(seed)
  for edit drawn in sketch.rooms { drawn.temperature = none }
  screens = screens_with_pump(sketch, house.Pump {})
  expect screens == screens_with_pump(sketch, house.Pump { coolest: 31, hottest: 67 })
  expect screens.all(screen => screen.starts_with("No room is heated.\n"))
  expect screens[2].contains("With this: no room is heated.")
  expect screens[3].contains("As the house stands: no room is heated.")
  expect not screens[3].contains("minimum")
}

test "only a window's upgrade asks for an area, below the U-value" {
  var user = User()
  expect not user.press("x\rt").contains("Area, m²")
  lines = user.press("{escape}{down}t").lines()
  at = lines.find_where(line => line.contains("U-value, W/m²K 2.8")) else panic("no U-value")
  expect lines[at + 1].contains("Area, m² 5.2")
}

test "wider doors take more of their wall, until that's undone or deleted" {
  var user = User()
  living = user.press("x{wider_doors}")
  expect living.contains("55 °C water keeps every room warm. Held up by Living room.")
  expect living.contains("‹ Living room › at 20 °C loses 2374 W")
  expect living.contains("Back wall outside, -10 °C 1.40 0.55 23 W")
  expect living.contains("└ Garden doors * in a wall of 8.3 m² 6.90 2.8 580 W")
  expect user.press("v").contains("\n4.6 → 6.9 m² Living room")
  expect user.state.plan.home == example.row_house()

  _ = user.press(each("u", "d"))
  expect user.state.plan == Plan.new(example.row_house())
}

test "an upgrade keeps its size when its U-value is edited, and is unticked like any other" {
  var user = User()
  expect user.press("x{wider_better_doors}").contains("\nU 2.8 → U 1.2, 4.6 → 6.9 m² Bathroom")
  ticked = user.press("v")
  expect ticked.contains("52 °C water keeps every room warm. Held up by Bathroom.")
  expect ticked.contains("house loses 5073 W.")

  unticked = user.press("v v")
  expect unticked.contains("53 °C water keeps") and unticked.contains("house loses 5249 W.")
  expect user.press("\r").contains("└ Garden doors in a wall of 8.3 m² 4.60 2.8")
}

test "each line of the saved comparison has its own areas" {
  var user = User()
  _ = user.press("x{wider_better_doors}v\r{down}t\t3.5\r")
  (alone, some(stacked)) = user.saved_comparison().cut_text(" THE TICKED") else panic("no table")
  expect alone.contains("Garden doors U 2.8 → U 1.2, 4.6 → 6.9 m² 52 °C 5073 W Bathroom")
  expect alone.ends_with("Front window 5.2 → 3.5 m² 52 °C 5134 W Living room and Bathroom")

  // This is exactly 4958.5 W.
  expect stacked.contains("Front window 5.2 → 3.5 m² 52 °C 4959 W Bathroom ROOM BY ROOM")
}

test "an upgrade with the window's own area follows it, whether that was left, typed or put back" {
  var user = User()
  _ = user.press("x\r{down}t1.2" + each("\r", "\t2 x 2,6\r", "\t3\rve\t5.2\rv\r{down}"))
  expect user.press("e\t6\r").contains("└ Front window * in a wall of 9.4 m² 6.00 1.2")
  expect user.saved_comparison().contains("As the house stands 54 °C 5303 W")
  expect user.saved_comparison().contains("Front window U 2.8 → U 1.2 52 °C 5015 W")
  expect user.press("ve").contains("Area, m² 6 ")
}

test "one with another area keeps it, even after the window has been that size too" {
  var user = User()
  _ = user.press("x\r{down}t\t3.5\r" + each("", "e\t3.5\r") + "e\t6\r")
  rooms = user.press(escape)
  expect rooms.contains("52 °C water keeps") and rooms.contains("house loses 5134 W.")
  expect user.press("v").contains("\n6 → 3.5 m² ")
}

test "the longest change of a window is all there at 80 columns" {
  var user = User()
  screen = user.press("x\re\t\t1000\r{down}e\t999.98\t19.998\rt19.999\t999.99\rv")
  expect screen.contains("U 19.998 → U 19.999, 999.98") and screen.contains("999.99 m²")
  expect not screen.contains("…")
}

test "a larger door warms an unheated hall, and is on both rooms' pages" {
  var user = User()
  before = user.press("x{unheated_hall}{top}\r{down.repeat(6)}gDoor\t2\t5\r")
  expect before.contains("Hall wall Hall, 13.4 °C") and before.contains("loses 2296 W")

  living = user.press("t\t4\r")
  expect living.contains("Hall wall Hall, 13.8 °C 7.20") and living.contains("loses 2317 W")

  hall = user.press(right + right)
  expect hall.contains("Hall wall Living room, 20 °C 7.20")
  for page in [living, hall] { expect page.contains("└ Door * in a wall of 11.2 m² 4.00") }
}

// Returns the area that the windows leave of the first wall with these upgrades, which may be less
// than none.
fn left_of_wall(home: House, upgrades: [Upgrade]) -> Int {
  wall = home.surfaces[0]
  var left_over = wall.solid_area()
  for upgrade in upgrades {
    window = wall.windows.first_where(other => other.id == upgrade.part) else continue
    if upgrade.change is :area(area) { left_over -= area.units - window.area.units }
    if upgrade.change is :resized(tried) { left_over -= tried.area.units - window.area.units }
  }

  left_over
}

test "whatever is done to a crowded wall, all that's compared fits it, and opens again" (
  seed: u32,
) {
  var user = User(), rng = random.new(seed)
  _ = user.press(three_windows + escape)
  for _ in 0..20 {
    (row, size) = (down.repeat(rng.below(3)), 1 + rng.below(6))
    actions = [
      "\r{down}{row}t\t{size}\r",
      "\r{down}{row}t1\t{size}\r",
      "\r{down}{row}t1\r",
      "\r{down}{row}e\t{size}\r",
      "\r{down}{row}d{top}g\t1\t3\r",
      "\re\t\t{6 + size}\r",
      "v{top}{row} ",
      "v{top}{row}e\t{size}\r",
      "v{top}{row}d",
    ]
    _ = user.press("{actions[rng.below(actions.size)]}{escape}{escape}")

    current = user.state.plan
    var ticked = List<Upgrade>()
    for upgrade in current.upgrades {
      if upgrade.is_ticked { ticked.push(upgrade) }
      expect left_of_wall(current.home, [upgrade]) >= 0 and left_of_wall(current.home, ticked) >= 0
    }

    expect user.state.tried.surfaces[0].solid_area() == left_of_wall(current.home, ticked)
    expect saved.decode(saved.encode(current)) == current
  }
}

test "an upgrade of only a window's area follows a correction of its U-value" {
  var user = User()
  rooms = user.press("x\r{down}t\t3.5\re\t\t5.2\r{escape}")
  expect rooms.contains("54 °C water keeps every room warm. Held up by Living room.")
  expect rooms.contains("house loses 5386 W.")
  expect user.press("v").contains("\n5.2 → 3.5 m² ")
  expect user.press("e").contains("U-value, W/m²K 5.2 ")
}

test "one with a U-value of its own keeps it" {
  var user = User()
  rooms = user.press("x\r{down}t1.2\t3.5\re\t\t5.2\r{escape}")
  expect rooms.contains("52 °C water keeps") and rooms.contains("house loses 4966 W.")
}

const select_ventilation = "\r{end}{up}{up}"

test "an upgrade of one value of the ventilation follows a correction of the other" {
  var recovering = User(), sealing = User()
  living = recovering.press("x{select_ventilation}t\t80\re\t\t\t1.5\r")
  expect living.contains("loses 1980 W") and living.contains("and needs 51 °C.")
  expect recovering.press("v").contains("\n1.5/h → 1.5/h, 80% back ")
  expect sealing.press("x{select_ventilation}t0.4\re\t\t\t\t50\r").contains("loses 1900 W")
}

test "so does an upgrade of one value of a radiator" {
  var larger = User(), fanned = User()
  expect larger.press("x{select_back_radiator}t2200\re\t\t1.5\r").contains("53 °C water keeps")
  expect larger.press("v").contains("\n2000 W, n 1.5 → 2200 W, n 1.5 ")
  expect fanned.press("x{select_back_radiator}t\t1.1\re\t1500\r").contains("55 °C water keeps")
}

// An upgrade used to be saved with all of its form's values, as in `change`.
fn User.with_older_file(part: Id, change: Str) -> User {
  User.with_plan(saved.decode(saved.example_file([saved.upgrade_entry(part, change)])))
}

test "an older file's upgrade keeps both its values, until its form is accepted again" {
  smaller = `{"resized": {"u_value": 2.800, "area": 3.50}}`
  correction = "\r{down}e\t\t5.2\r{escape}"
  var user = User.with_older_file(example.front_window, smaller)
  for keys in ["", correction] {
    rooms = user.press(keys)
    expect rooms.contains("52 °C water keeps") and rooms.contains("house loses 5134 W.")
  }

  expect user.press("v  ").contains("\nU 5.2 → U 2.8, 5.2 → 3.5 m² ")

  var accepting = User.with_older_file(example.front_window, smaller)
  expect accepting.press("ve\rv{correction}").contains("house loses 5386 W.")
}

test "so does one of the ventilation or of a radiator" {
  var airy =
    User.with_older_file(example.living, `{"ventilation": {"air_changes": 0.60, "recovery": 80}}`)
  expect airy.press("e\t\t\t1.5\rv").contains("\n1.5/h → 0.6/h, 80% back ")

  var larger =
    User.with_older_file(example.back_radiator, `{"rating": {"watts": 2200, "exponent": 1.30}}`)
  expect larger.press("\r{end}e\t\t1.5\rv").contains("\n2000 W, n 1.5 → 2200 W ")
}

const hall_warning =
  "\nHall would be warmer with no heating.\nYou can make it unheated, in \"Kept at\".\n"

test "a frost setting keeps its numbers, and gets a warning" {
  var user = User()
  rooms = user.press("x{down}{down}e\t5\r")
  expect rooms.contains(
    "None: the pump's 55 °C isn't enough for Bathroom and Living room.\nBathroom would need 56 °C."
  )
  expect rooms.contains("Hall 5 °C -550 W") and rooms.contains(hall_warning)
}

test "the warning ends where the room would settle, or once it's unheated" {
  var user = User()
  below = user.press("x{down}{down}e\t12.8\r")
  expect below.contains("Hall 12.8 °C -2 W") and below.contains(hall_warning)

  above = user.press("e\t12.9\r")
  expect above.contains("Hall 12.9 °C 5 W") and not above.contains("warmer")
  expect not user.press("e\tunheated\r").contains("warmer")
}

test "the warning is for the house with its ticked upgrades" {
  var user = User()
  expect not user.press("x{down}{down}e\t13\r").contains("warmer")
  expect user.press(better_door).contains(hall_warning)
  expect not user.press("v v").contains("warmer")
}

test "it names the room that gains most, and counts the others" {
  var user = User()
  rooms = user.press("x{down}{down}e\t10\r{down}e\t5\r")
  expect rooms.contains("Bedroom 5 °C -377 W")
  expect rooms.contains("\nBedroom would be warmer with no heating, as would 1 other room.\n")
}

test "it goes by the watts that are shown, and names the first among equals" {
  var user = User()

  // From the neighbors, these rooms gain 0.4, 0.5, 9.8 and 10.2 W.
  for (name, area) in [("A", "0.04"), ("B", "0.05"), ("C", "0.98"), ("D", "1.02")] {
    rooms = user.press("a{name}\t5\t50\t0\r\rw\t{right}{right}\t{area}\t1\r{escape}")
    expect rooms.contains("warmer") == (name != "A")
  }

  expect user.press("").contains("\nC would be warmer with no heating, as would 2 other rooms.\n")
}

test "a drawn house gets a true warning, below its whole headline, exactly if a room gains heat" (
  seed: u32,
  length: u8,
) {
  var sketch = each(sketches.lifelike(seed, max_rooms: 20), sketches.partly_unheated(seed))
  var rng = random.new(seed)
  for edit drawn in sketch.rooms {
    drawn.name = "lange ".repeat(length % 13) + drawn.name
    if drawn.is_heated() and rng.below(4) == 0 { drawn.temperature = -5 }
  }

  var user = User.with_plan(sketch.plan())
  screen = squeezed(user.press(""))
  (home, result) = (user.state.tried, user.state.result)
  expect screen.contains("{words.verdict(home, result)} {words.outlook(home, result)}")

  gains = List
    .filled_by(home.rooms.size, at => (home.rooms[at], -whole_watts(result.rows[at].loss)))
    .filter(((drawn, watts)) => drawn.is_heated() and watts > 0)
  (named, _) = gains.first_where(gain => gains.all(other => other.1 <= gain.1)) else {
    expect not screen.contains("warmer")
    return
  }

  others = if gains.size == 1 { "." } else { ", as would {gains.size - 1} other room" }
  expect screen.contains("{named.name} would be warmer with no heating{others}")
  expect screen.contains(`You can make it unheated, in "Kept at". ─`) and screen.ends_with("q quit")

  for (drawn, _) in gains {
    var freed = copy home
    freed.put_room(Room { ..drawn, temperature: none })
    settles_at =
      sheet.assess(freed).settled.inside(freed.room(drawn.id)) else panic("it gains heat")
    expect drawn.temperature is some(kept_at) and settles_at > units.fine(kept_at)
  }
}
