// Terminals of any size, long names, and any keys at all.
import ../example
import ../keys { down, right, two_upgrades }
import ../sheet
import ../sketches
import ./user { User }

test "no keys or clicks crash the program, and the results are never stale" (choices: List<u8>) {
  var user = User(example.row_house())
  _ = user.press(two_upgrades)
  for choice in choices.first_items(60) {
    events = user.session.active_events()
    user.session.send_event(events[choice % events.size])
    _ = user.render()
    expect user.state.result == sheet.assess(user.state.plan.tried())
  }
}

test "a screen of any size can be drawn" (columns: u8, rows: u8) {
  var user = User(example.row_house())
  user.session.resize((Int(columns), Int(rows)))
  _ = user.press(each("", "\r", "\rw", "{two_upgrades}v"))
  expect not user.session.has_quit()
}

test "a narrow terminal still shows the names of a room's parts" {
  var user = User()
  user.session.resize((60, 20))
  expect user.press("x\r").contains("Front wall outside")
}

test "a narrow terminal has one line for each room" {
  var user = User()
  user.session.resize((each(50, 60), 20))
  lines = user.press("x").lines()
  first = lines.find_where(line => line.contains("20 °C 2219 W")) else panic("no living room")
  expect lines[first + 5].contains("22 °C 556 W 603 W 47 W")
}

test "at 80 columns, no page cuts off a name or a number of a drawn house" (seed: u32, length: u8) {
  var sketch = each(sketches.lifelike(seed), sketches.partly_unheated(seed))
  start = "lange ".repeat(length % 13)
  for edit drawn in sketch.rooms { drawn.name = start + drawn.name }
  for edit wall in sketch.surfaces { wall.name = start + wall.name }

  var user = User.with_plan(sketch.plan())
  user.session.resize((80, 50))
  for keys in ["", "\r", right, "v"] { expect not user.press(keys).contains("…") }
}

test "the comparison shows all of an upgrade's part and of its new values" {
  var user = User()
  _ = user.press("xeWoonkamer met open keuken\r\r")
  screen = user.press("{down}t1.2\r{down.repeat(7)}e\t\t\t1.25\t75\rt\t90\rv")
  expect screen.contains("window")
  expect screen.count("back") == 3  // Both values, and the help for Escape.
}

test "the longest change of a window is all there at 80 columns" {
  var user = User()
  screen = user.press("x\re\t\t1000\r{down}e\t999.98\t19.998\rt19.999\t999.99\rv")
  expect screen.contains("U 19.998 → U 19.999, 999.98") and screen.contains("999.99 m²")
  expect not screen.contains("…")
}
