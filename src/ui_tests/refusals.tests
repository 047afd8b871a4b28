// What's refused, and what the screen says about it.
import ../example
import ../fixtures { squeezed }
import ../keys { backspace, down, escape, select_back_radiator, three_windows, top, wider_doors }
import ../plan { Plan }
import ./user { User }

// Types keys that have to change nothing, and returns the screen's words on one line.
fn User.refused_for_space(edit self, keys: Str) -> Text {
  before = @state.plan
  screen = @press(keys)
  expect @state.plan == before and screen.contains("The windows would be larger than their wall.")
  squeezed(screen.replace("│", " "))
}

test "a form that's refused or canceled changes nothing" {
  var user = User()
  expect user.press("xekitchen \r").contains("Another room has that name.")
  expect user.press("{escape}c61\r").contains("Outside, °C: enter -60 to 60")
  expect user.press("{escape}c\t\t\t56\r").contains("can't be below the coolest")
  _ = user.press(escape)
  expect user.state.editor is none and user.state.plan.home == example.row_house()
}

test "no other word is a room's temperature, and no other temperature can be unheated" {
  var user = User()
  expect user.press("xe\tcold\r").contains("Kept at, °C: enter -60 to 60, in tenths, or unheated.")
  expect user.press("{escape}cunheated\r").contains("Outside, °C: enter -60 to 60, in tenths.")
}

test "a rating or a volume that may have a thousands separator is refused" {
  mark = each(".", ",")
  (keys, label) = each(
    ("x{select_back_radiator}e\t2{mark}000\r", "Rated output, W"),
    ("x{select_back_radiator}t2{mark}000\r", "Rated output, W"),
    ("xe\t\t1{mark}200\r", "Volume, m³"),
  )
  var user = User()
  expect user.press(keys).contains("{label}: leave out thousands separators.")
  expect user.state.plan == Plan.new(example.row_house())
}

test "a window can't outgrow its wall, nor a wall shrink below its windows" {
  var user = User()
  expect user.press("x\rg\t4.21\t1\r").contains("The windows would be larger than their wall.")
  expect user.press("{escape}e\t\t5.19\r").contains("The windows would be larger than their wall.")
  expect user.state.plan.home == example.row_house()
}

test "a tried area that's no size, too large or nothing new is refused, and adds no upgrade" {
  (typed, message) = each(
    ("0", "Area, m²: enter 0.01 to 1000, in hundredths."),
    ("wide", "Area, m²: enter 0.01 to 1000, in hundredths."),
    ("9.41", "The windows would be larger than their wall."),
    ("", "That's how it is now."),
    ("5,20", "That's how it is now."),
  )
  var user = User()
  expect user.press("x\r{down}t\t{typed}\r").contains(message)
  expect user.state.editor is not none and user.state.plan == Plan.new(example.row_house())
}

test "an edit can't take the space that an upgrade needs, even one that isn't ticked" {
  var user = User()
  _ = user.press("x{wider_doors}v{each("", " ")}v\r{down}{down}")

  // After the refusal, what's typed goes into the area.
  (too_tight, mended) =
    each(("e\t\t6.89\t\r", "{backspace}{backspace}9\r"), ("g\t1.41\t1\r", "{backspace}\r"))
  expect user.refused_for_space(too_tight).contains("to 6.9 m² has to fit by itself.")
  _ = user.press(mended)
  expect user.state.editor is none and user.state.plan.upgrades.size == 1
}

test "two larger windows that don't fit together can be compared, but not both ticked" {
  var user = User()
  _ = user.press("{three_windows}t\t5\r{down}")
  expect user.refused_for_space("t\t5\r").contains("has to fit with those ticked before it.")

  _ = user.press("{escape}v v\r{down}{down}t\t5\rv{top}")
  expect user.state.plan.upgrades.map(upgrade => upgrade.is_ticked) == [false, true]
  expect user.refused_for_space(each(" ", "e\r")).contains("The upgrade of B to")
}

test "a window can't count on another being made smaller, since it's also compared alone" {
  var user = User()
  _ = user.press("{three_windows}t\t1\r{down}")
  expect user.refused_for_space("t\t7\r").contains("has to fit by itself.")
}

test "a smaller window stays while two larger ones need its space, unless it's deleted itself" {
  var user = User()
  _ = user.press("{three_windows}t\t1\r{down}t\t4.5\r{down}t\t4.5\rv{top}")
  expect user.refused_for_space(each(" ", "d", "e\t1.01\r", "v\r{down}t1.2\r"))
    .contains("The upgrade of C to")
  expect user.press("{escape}{escape}\r{down}d").contains("Wall outside, -10 °C 1.00")
}
