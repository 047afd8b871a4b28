// Rooms that have no heating, and find their own temperature.
import ../example
import ../house { Room }
import ../keys { better_door, down, end, escape, left, right, top, unheated_hall, up }
import ../sketches { Sketch }
import ./user { User }

// This ends on the cupboard's page.
const sealed_pair = "xaCupboard\tunheated\t2\t0\raBox\tunheated\t1\t0\r{up}\rw\t{left}\t2\t2\r"

// Goes through each page and an upgrade's form. The top line is left out, since it has the pump.
fn screens_with_pump(take sketch: Sketch, pump: house.Pump) -> List<Text> {
  sketch.conditions.pump = pump
  var user = User.with_plan(sketch.plan())
  ["", "\r", "t4", "\rv"].map(keys => user.press(keys).lines()[1..].join("\n"))
}

test "a room is made unheated in any case, as the hint says, and that can be undone" {
  var user = User()
  expect user.press("x{down}{down}e\t").contains("Or type unheated.")
  _ = user.press(each("unheated", "Unheated", " UNHEATED ") + "\r")
  expect user.state.room() == Room { ..example.row_house().rooms[2], temperature: none }

  _ = user.press("u")
  expect user.state.plan.home == example.row_house()
}

test "a room that has no radiator can be made unheated, and the screen says so" {
  var user = User()
  expect user.press("x{down}{down}\r{end}d")
    .contains(`Hall has no radiator. You can make it unheated, in "Kept at".`)
  expect user.press("{escape}e\tunheated\r").contains("54 °C water keeps")
}

test "an unheated hall finds its temperature, with or without a radiator, and is heated again" {
  var user = User()
  rooms = user.press("x{unheated_hall}")
  expect rooms.contains("54 °C water keeps every heated room warm. Held up by Living room.")
  expect rooms.contains("Next is Bathroom, at 53 °C.") and rooms.contains("house loses 5204 W.")
  expect rooms.contains("\nHall 12.8 °C unheated\n") and rooms.contains("Living room 20 °C 2272 W")

  hall = user.press("\r")
  expect hall.contains("‹ Hall › at 12.8 °C is unheated, and gains as much as it loses.")
  expect hall.contains("Hall wall Living room, 20 °C 11.20 2.2 -177 W")
  expect hall.contains("Radiator rated 700 W off")
  expect user.press(left + left).contains("Hall wall Hall, 12.8 °C 11.20 2.2 177 W")

  expect user.press("{right}{right}{end}d").contains("Deleted Radiator.")
  expect user.press(escape) == rooms

  heated = user.press("ue\t15\r")
  expect heated.contains("53 °C water keeps every room warm.") and heated.contains("loses 5249 W.")
  expect heated.contains("Hall 15 °C 153 W 449 W 296 W 34 °C")
}

test "an upgrade warms an unheated room, and the comparison has both results" {
  var user = User()
  rooms = user.press("x{unheated_hall}{better_door}")
  expect rooms.contains("Hall 14.8 °C unheated") and rooms.contains("Living room 20 °C 2224 W")
  expect rooms.contains("house loses 5108 W.")

  upgrades = user.press("v")
  expect upgrades.contains("As the house stands: 54 °C, held up by Living room.")
  expect upgrades.contains("[x] Hall: Front door 53 °C (-1) 53 °C (-1)")
}

test "insulating the roof warms an unheated attic" {
  var user = User()
  _ = user.press("xaAttic\tunheated\t50\r\rwRoof\t\t50\t2\r")
  for ceiling_row in [2, 2, 3] {
    _ = user.press(left + down.repeat(ceiling_row))
    expect user.press("e\t{left.repeat(4)}\r").contains("Ceiling Attic, ")
  }

  bare = user.press(escape)
  expect bare.contains("Attic -4.9 °C unheated") and bare.contains("house loses 5453 W.")
  expect bare.contains("54 °C water keeps every heated room warm. Held up by Bedroom.")

  insulated = user.press("{end}\r{end}{up}t0.25\r{escape}")
  expect insulated.contains("Attic 5.3 °C unheated") and insulated.contains("house loses 5220 W.")
  expect insulated.contains("53 °C water keeps every heated room warm. Held up by Living room.")
}

test "two unheated rooms in a row settle, however large the wall between them" {
  var user = User()
  _ = user.press("aA\t\t50\t0\raB\tunheated\t50\t0\raC\tunheated\t50\t0\r{top}\rr\t1000\r")
  _ = user.press("w\t{left}{left}\t10\t1\r{right}w\t{left}\t10\t1\r{right}w\t\t10\t1\r")
  apart = user.press(escape)
  expect apart.contains("\nB 10 °C unheated\nC 0 °C unheated\n")
  expect apart.contains("A 20 °C 100 W") and apart.contains("32 °C water keeps")

  expect user.press("\re\t\t1000\t20\r").contains("Wall B, 5 °C 1000.00 20 -150 W")
  joined = user.press(escape)
  expect joined.contains("\nB 5 °C unheated\nC 5 °C unheated\n")
  expect joined.contains("A 20 °C 150 W") and joined.contains("35 °C water keeps")
}

test "rooms that nothing settles show a question mark, until a wall leads somewhere" {
  var user = User()
  cupboard = user.press(sealed_pair)
  expect cupboard.contains("‹ Cupboard › at ? is unheated")
    and cupboard.contains("Box, ? 2.00 2 0 W")

  sealed = user.press(escape)
  expect sealed.contains("\nCupboard ? unheated\nBox ? unheated\n")
  expect sealed.contains("53 °C water keeps") and sealed.contains("house loses 5249 W.")

  joined = user.press("\rw\t{right.repeat(7)}\t2\t2\r{escape}")
  expect joined.contains("\nCupboard 18 °C unheated\nBox 18 °C unheated\n")
  expect joined.contains("Bedroom 18 °C 873 W")
}

test "a deleted unheated room leaves the temperature that it had with no upgrades" {
  var user = User()
  before = user.press("x{unheated_hall}{better_door}")
  expect user.press("d").contains("54 °C water keeps every room warm.")

  living = user.press("{top}\r")
  expect living.contains("Hall wall unheated space, 12.8 °C") and living.contains("loses 2273 W")
  expect user.press("u{escape}") == before
}

test "a room that nothing settles is deleted with its walls, even if an upgrade had settled it" {
  var user = User()
  expect user.press("{sealed_pair}t1\r{end}t1\r{escape}").contains("Box -10 °C unheated")
  expect user.press("d").contains("Box ? unheated")
  expect user.state.plan.home.surfaces == example.row_house().surfaces
  expect user.state.plan.upgrades.is_empty()
}

test "an unheated study leaves the bathroom cold, and a house may have no heated room" {
  var user = User()
  study = user.press("x{end}{up}e\tunheated\r")
  expect study.contains("Study 8.2 °C unheated") and study.contains("▶ Bathroom 22 °C 723 W")
  expect study.contains(
    "None: the pump's 55 °C isn't enough for Bathroom.\nBathroom would need 58 °C."
  )

  cold = user.press(top + "e\tunheated\r{down}".repeat(6))
  expect cold.contains("\nNo room is heated.\n") and cold.contains("The whole house loses 0 W.")
  expect cold.contains("Living room 2.1 °C unheated") and cold.contains("Hall -0.7 °C unheated")
}

test "with no heated room, the pump's water shows nowhere below the top line" (seed: u32) {
  var sketch = sketches.lifelike(seed)
  for edit drawn in sketch.rooms { drawn.temperature = none }
  screens = screens_with_pump(sketch, house.Pump {})
  expect screens == screens_with_pump(sketch, house.Pump { coolest: 31, hottest: 67 })
  expect screens.all(screen => screen.starts_with("No room is heated.\n"))
  expect screens[2].contains("With this: no room is heated.")
  expect screens[3].contains("As the house stands: no room is heated.")
  expect not screens[3].contains("minimum")
}
