// Entering and editing a house through its forms.
import json
import ../example
import ../house { Room }
import ../keys { down, end, escape, left, right, select_back_radiator, top, up }
import ../saved
import ../sketches
import ./typing { as_accepted, changes_nothing, keys_to_select }
import ./user { User }

test "a room is added, and Enter goes to the first field that's still needed" {
  var user = User()
  expect user.press("aquiet room\r").contains("Volume, m³: enter 0.1 to 10000, in tenths.")
  expect user.press("4x5x2,5\r").contains("▶ quiet room 20 °C 255 W 0 W -255 W >100 °C")
  expect not user.session.has_quit()
}

test "editing a room changes just what's typed" {
  var user = User()
  _ = user.press("x")
  before = user.state.plan.home.rooms[1]
  _ = user.press("{down}e{down}19,5\r")
  expect user.state.plan.home.rooms[1] == Room { ..before, temperature: 19.5 }
}

test "a room is entered from nothing: a wall, a window in it and a radiator" {
  var user = User()
  _ = user.press("aStudy\t\t50\r\r")
  expect user.press("g").contains("First select the wall")
  expect not user.press("wFront\t\t4x2,5\t0,5\r").contains("First select")

  screen = user.press("g\t2\t2.8\rr\t2000\r")
  expect screen.contains(
    "Front outside, -10 °C 8.00 0.5 120 W\n└ Window in a wall of 10 m² 2.00 2.8 168 W"
  )
  expect screen.contains("41 °C water keeps every room warm. Held up by Study.")
}

test "a shared wall that's edited from its other side is still one wall" {
  var user = User()
  expect user.press("x{down}{down}\re").contains("‹ Living room ›")
  expect user.press("\t\t10\r").contains("Hall wall Living room, 20 °C 10.00 2.2 -110 W")
  expect user.press(left + left).contains("Hall wall Hall, 15 °C 10.00 2.2 110 W")
  expect user.state.plan.home.surfaces.size == example.row_house().surfaces.size
}

test "only an unheated space asks for its temperature" {
  var user = User()
  expect not user.press("x\rwShed\t").contains("Which is at")
  expect user.press(right.repeat(3)).contains("Which is at")
  expect user.press("\t-2\t10\tRc 1.83\r").contains("Shed unheated space, -2 °C 10.00 0.5 110 W")
}

test "accepting a part's form as it opens changes nothing" {
  var user = User()
  _ = user.press("x\r")
  for _ in 0..11 { _ = user.press("e\r{down}") }
  expect user.state.editor is none and user.state.plan.home == example.row_house()
}

test "each kind of form opens with the values that were entered" (seed: u32) {
  sketch = sketches.lifelike(seed)
  var expected = sketch.plan(), user = User.with_plan(sketch.plan())
  _ = user.press("c\r")
  for id in expected.home.ids() {
    _ = user.press("{keys_to_select(sketch, id)}e\r")
    expect user.state.editor is none and user.state.plan == expected
    _ = user.press(escape)
  }

  first = expected.upgrades.first() else return
  (owner, part) = first.target(expected.home)
  accepted = as_accepted(first, owner, part)
  if changes_nothing(accepted, expected.home) { return }  // The form refuses this.

  _ = user.press("ve\r")
  expected.put_upgrade(0, accepted)
  expect user.state.editor is none and user.state.plan == expected
}

test "a whole number may have zeros after a point or a comma" {
  var user = User()
  expect user.press("x\r{end}e\t2500.0\r")
    .contains("52 °C water keeps every room warm. Held up by Bathroom.")

  _ = user.press("c\t\t\t\t60\rc\t\t\t\t{each("55,0", "55.000")}\r{escape}e\t\t\t\t80,0\r")
  expect user.state.plan.home.conditions.pump.hottest == 55
  expect user.state.room().ventilation.recovery == 80
}

test "decimals that are neither zeros nor a possible thousands separator are read as decimals" {
  var user = User()
  expect user.press("x{select_back_radiator}e\t2500,5\r")
    .contains("Rated output, W: enter a whole number")
  expect user.press("{escape}{up}{up}e\t\t1,20\r").contains("Ventilation 1.2 m³")
  expect user.press("e\t\t5,000 x 6,000 x 2,600\r").contains("Ventilation 78 m³")
  expect user.press("{top}{down}e\t\t1.200\r").contains("in a wall of 9.4 m² 5.20 1.2 ")
}

// A name made of these is often blank, or another room's in another spelling.
fn name_from(picks: [u8]) -> Text {
  pieces = [" ", "\n", "\r", "\t", "\u{a0}", "\u{2028}", "CAFE\u{301}", "living\r\nroom", "a\n\rb"]
  picks.first_items(3).map(pick => pieces[pick % pieces.size]).join("")
}

test "a name in the file is treated as its form would treat it if it were pasted there" (
  picks: List<u8>,
  any_text: Text,
) {
  name = each(name_from(picks), any_text)

  // These fill in all but the name of a new room, wall, window or radiator, and go back to that.
  keys = "x{down}eCafé\r"
    + each("a\t\t9{up}{up}", "\rw\t\t9\t1{up}{up}{up}", "\rg\t1\t1{up}{up}", "\rr\t900{up}")
  var earlier = User(), user = User()
  _ = earlier.press("{keys}Unnamed\r")
  file = saved.encode(earlier.state.plan).replace(`"Unnamed"`, json.encode(name))

  // A part's form would use the name that it offers in place of a blank one.
  _ = user.press(keys)
  edit editor = user.state.editor else panic("the form is open")
  editor.form.entries[0].current = ""

  user.session.send_event(:paste(name))
  _ = user.press("\r")
  if user.state.editor is some(refused) {
    expect refused.refusal?.field == some(:title)
    expect saved.decode(file) fails saved.Invalid { .. }
  } else {
    expect saved.decode(file) == user.state.plan
    expect saved.decode(saved.encode(user.state.plan)) == user.state.plan
  }
}
