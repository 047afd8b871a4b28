// Trying upgrades, and comparing them.
import ../example
import ../keys { delete, down, escape, two_upgrades, wider_doors }
import ../plan { Plan }
import ../sketches
import ../words
import ./typing { keys_to_select }
import ./user { User }

test "trying better glass shows which room becomes the limit next" {
  var user = User()
  expect user.press("x\r{down}t\r").contains("That's how it is now.")
  expect user.press("1,2").contains("With this: 52 °C, held up by Bathroom.")

  screen = user.press("\r")
  expect screen.contains("52 °C water keeps every room warm. Held up by Bathroom.")
  expect screen.contains("With 1 upgrade ticked. As the house stands: 53 °C.")
  expect screen.contains("└ Front window * in a wall of 9.4 m² 5.20 1.2 187 W")
  expect user.state.plan.home == example.row_house()
}

test "an upgrade's form foretells the answer that accepting it gives" (seed: u32, pick: u8) {
  sketch = sketches.lifelike(seed)
  var user = User.with_plan(sketch.plan())
  ids = user.state.plan.home.ids()

  // No drawn part has a U-value, a rating or air changes of 4.
  foretold = user.press("{keys_to_select(sketch, ids[pick % ids.size])}t4")
  _ = user.press("\r")
  result = user.state.result
  worst = result.limits.first().map(at => sketch.rooms[at].name) else "the pump's minimum"
  expect foretold.contains("With this: {words.answer_text(result)}, held up by {worst}")
}

test "editing a part that's being upgraded doesn't put the upgrade into the house" {
  var user = User()
  _ = user.press("x\r")
  for value in ["0.2", "1", "0.2", "1", "0.2", "1", "1", "1", "0.3", "3000", "3000"] {
    _ = user.press("t{value}\re\r{down}")
  }

  expect user.state.plan.upgrades.size == 11 and user.state.plan.home == example.row_house()
}

test "the upgrades are compared alone, and on top of the ticked ones above them" {
  var user = User()
  expect user.press("xv").contains("There are no upgrades yet.")

  screen = user.press("v{two_upgrades}v")
  expect screen.contains("As the house stands: 53 °C, held up by Living room.")
  expect screen.contains(
    "[x] Living room: Front window 52 °C (-1) 52 °C (-1)\nU 2.8 → U 1.2 Bathroom Bathroom"
  )
  expect screen.contains(
    "[x] Bathroom: Towel radiator 53 °C 51 °C (-2)\n1250 W → 2000 W Living room Bedroom"
  )
}

test "the comparison tells apart two windows that kept the name they were offered" {
  var user = User()
  _ = user.press("aStudy\t\t50\r\rw\t\t10\t1\r")
  screen = user.press("g\t2\t2.8\rt1.2\rg\t4\t2.8\rt1.2\rv")
  expect screen.contains("Study: Window (1 of 2)") and screen.contains("Study: Window (2 of 2)")
}

test "accepting a shared wall's form from its other side doesn't move its upgrade" {
  var user = User()
  expect user.press("x\r{down.repeat(6)}t0.5\rv").contains("Living room: Hall wall")
  expect user.press("v{down}{down}\re\rv").contains("Living room: Hall wall")
  expect user.press("u").contains("There are no upgrades yet.")
}

test "an upgrade is unticked, edited and deleted" {
  var user = User()
  expect user.press("x{two_upgrades}v ").contains("[ ] Bathroom: Towel radiator 53 °C\n")
  expect user.press("e100\r").contains("None: the pump's 55 °C isn't enough for Bathroom.")
  expect user.press("dd").contains("There are no upgrades yet.")
  expect user.state.plan == Plan.new(example.row_house())
}

test "an upgrade that needs warmer water says so, and Enter and Delete work as e and d do" {
  var user = User()
  expect user.press("x{wider_doors}v")
    .contains("Garden doors 55 °C (+2) 55 °C (+2)\n4.6 → 6.9 m² Living room Living room")
  expect user.press("\r").contains("Try an upgrade of Garden doors")

  _ = user.press(escape)
  expect user.press(delete).contains("Deleted the upgrade.")
  expect user.state.plan == Plan.new(example.row_house())
}

test "an extra radiator is tried by entering one of 0 W, and upgrading that" {
  var user = User()
  expect user.press("x\rrExtra\t0\r").contains("53 °C water keeps")

  living = user.press("t1000\r")
  expect living.contains("52 °C water keeps every room warm. Held up by Bathroom.")
  expect living.contains("Extra * rated 1000 W 504 W") and living.contains("and needs 49 °C.")

  upgrades = user.press("v")
  expect upgrades.contains("[x] Living room: Extra ") and upgrades.contains("\n0 W → 1000 W ")
}
