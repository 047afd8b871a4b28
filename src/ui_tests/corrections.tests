// Which of an upgrade's values follow its part when that's corrected, and which stay.
import ../example
import ../house { Id }
import ../keys { better_glass, down, end, escape, select_back_radiator, up }
import ../saved
import ./user { User }

const select_ventilation = "\r{end}{up}{up}"

// An upgrade used to be saved with all of its form's values, as in `change`.
fn User.with_older_file(part: Id, change: Str) -> User {
  User.with_plan(saved.decode(saved.example_file([saved.upgrade_entry(part, change)])))
}

test "an upgrade with the window's own area follows it, whether that was left, typed or put back" {
  var user = User()
  _ = user.press("x\r{down}t1.2" + each("\r", "\t2 x 2,6\r", "\t3\rve\t5.2\rv\r{down}"))
  expect user.press("e\t6\r").contains("└ Front window * in a wall of 9.4 m² 6.00 1.2")
  expect user.saved_comparison().contains("As the house stands 54 °C 5303 W")
  expect user.saved_comparison().contains("Front window U 2.8 → U 1.2 52 °C 5015 W")
  expect user.press("ve").contains("Area, m² 6 ")
}

test "an upgrade with another area keeps it, even after the window has been that size too" {
  var user = User()
  _ = user.press("x\r{down}t\t3.5\r" + each("", "e\t3.5\r") + "e\t6\r")
  rooms = user.press(escape)
  expect rooms.contains("52 °C water keeps") and rooms.contains("house loses 5134 W.")
  expect user.press("v").contains("\n6 → 3.5 m² ")
}

test "an upgrade keeps its U-value while its window has the same, though its form is refused" {
  var user = User()
  expect user.press("x{better_glass}e\t\t1.2\rv").contains("\nU 1.2 → U 1.2 ")
  expect user.press("e\r").contains("That's how it is now. Type a new value.")

  upgrades = user.press("{escape}v\r{down}e\t\t2\rv")
  expect upgrades.contains("\nU 2 → U 1.2 ")
  expect upgrades.contains("As the house stands: 52 °C, held up by Bathroom and Living room.")
}

test "an upgrade of only a window's area follows a correction of its U-value" {
  var user = User()
  rooms = user.press("x\r{down}t\t3.5\re\t\t5.2\r{escape}")
  expect rooms.contains("54 °C water keeps every room warm. Held up by Living room.")
  expect rooms.contains("house loses 5386 W.")
  expect user.press("v").contains("\n5.2 → 3.5 m² ")
  expect user.press("e").contains("U-value, W/m²K 5.2 ")
}

test "an upgrade of both of a window's values keeps its U-value when the window's is corrected" {
  var user = User()
  rooms = user.press("x\r{down}t1.2\t3.5\re\t\t5.2\r{escape}")
  expect rooms.contains("52 °C water keeps") and rooms.contains("house loses 4966 W.")
}

test "an upgrade of one value of the ventilation follows a correction of the other" {
  var recovering = User(), sealing = User()
  living = recovering.press("x{select_ventilation}t\t80\re\t\t\t1.5\r")
  expect living.contains("loses 1980 W") and living.contains("and needs 51 °C.")
  expect recovering.press("v").contains("\n1.5/h → 1.5/h, 80% back ")
  expect sealing.press("x{select_ventilation}t0.4\re\t\t\t\t50\r").contains("loses 1900 W")
}

test "an upgrade of one value of a radiator follows a correction of the other" {
  var larger = User(), fanned = User()
  expect larger.press("x{select_back_radiator}t2200\re\t\t1.5\r").contains("53 °C water keeps")
  expect larger.press("v").contains("\n2000 W, n 1.5 → 2200 W, n 1.5 ")
  expect fanned.press("x{select_back_radiator}t\t1.1\re\t1500\r").contains("55 °C water keeps")
}

test "an older file's upgrade keeps both its values, until its form is accepted again" {
  smaller = `{"resized": {"u_value": 2.800, "area": 3.50}}`
  correction = "\r{down}e\t\t5.2\r{escape}"
  var user = User.with_older_file(example.front_window, smaller)
  for keys in ["", correction] {
    rooms = user.press(keys)
    expect rooms.contains("52 °C water keeps") and rooms.contains("house loses 5134 W.")
  }

  expect user.press("v  ").contains("\nU 5.2 → U 2.8, 5.2 → 3.5 m² ")

  var accepting = User.with_older_file(example.front_window, smaller)
  expect accepting.press("ve\rv{correction}").contains("house loses 5386 W.")
}

test "an older file's upgrade of the ventilation or of a radiator keeps both its values" {
  var airy =
    User.with_older_file(example.living, `{"ventilation": {"air_changes": 0.60, "recovery": 80}}`)
  expect airy.press("e\t\t\t1.5\rv").contains("\n1.5/h → 0.6/h, 80% back ")

  var larger =
    User.with_older_file(example.back_radiator, `{"rating": {"watts": 2200, "exponent": 1.30}}`)
  expect larger.press("\r{end}e\t\t1.5\rv").contains("\n2000 W, n 1.5 → 2200 W ")
}
