// The warning that a heated room would be warmer with no heating.
import random
import ../fixtures { squeezed }
import ../house { Room }
import ../keys { better_door, down, escape, right }
import ../sheet
import ../sketches
import ../units { whole_watts }
import ../words
import ./user { User }

const hall_warning =
  "\nHall would be warmer with no heating.\nYou can make it unheated, in \"Kept at\".\n"

test "a frost setting keeps its numbers, and gets a warning" {
  var user = User()
  rooms = user.press("x{down}{down}e\t5\r")
  expect rooms.contains(
    "None: the pump's 55 °C isn't enough for Bathroom and Living room.\nBathroom would need 56 °C."
  )
  expect rooms.contains("Hall 5 °C -550 W") and rooms.contains(hall_warning)
}

test "the warning ends where the room would settle, or once it's unheated" {
  var user = User()
  below = user.press("x{down}{down}e\t12.8\r")
  expect below.contains("Hall 12.8 °C -2 W") and below.contains(hall_warning)

  above = user.press("e\t12.9\r")
  expect above.contains("Hall 12.9 °C 5 W") and not above.contains("warmer")
  expect not user.press("e\tunheated\r").contains("warmer")
}

test "the warning is for the house with its ticked upgrades" {
  var user = User()
  expect not user.press("x{down}{down}e\t13\r").contains("warmer")
  expect user.press(better_door).contains(hall_warning)
  expect not user.press("v v").contains("warmer")
}

test "the warning names the room that gains most, and counts the others" {
  var user = User()
  rooms = user.press("x{down}{down}e\t10\r{down}e\t5\r")
  expect rooms.contains("Bedroom 5 °C -377 W")
  expect rooms.contains("\nBedroom would be warmer with no heating, as would 1 other room.\n")
}

test "the warning goes by the watts that are shown, and names the first among equals" {
  var user = User()

  // From the neighbors, these rooms gain 0.4, 0.5, 9.8 and 10.2 W.
  for (name, area) in [("A", "0.04"), ("B", "0.05"), ("C", "0.98"), ("D", "1.02")] {
    rooms = user.press("a{name}\t5\t50\t0\r\rw\t{right}{right}\t{area}\t1\r{escape}")
    expect rooms.contains("warmer") == (name != "A")
  }

  expect user.press("").contains("\nC would be warmer with no heating, as would 2 other rooms.\n")
}

test "a drawn house gets a true warning, below its whole headline, exactly if a room gains heat" (
  seed: u32,
  length: u8,
) {
  var sketch = each(sketches.lifelike(seed, max_rooms: 20), sketches.partly_unheated(seed))
  var rng = random.new(seed)
  for edit drawn in sketch.rooms {
    drawn.name = "lange ".repeat(length % 13) + drawn.name
    if drawn.is_heated() and rng.below(4) == 0 { drawn.temperature = -5 }
  }

  var user = User.with_plan(sketch.plan())
  screen = squeezed(user.press(""))
  (home, result) = (user.state.tried, user.state.result)
  expect screen.contains("{words.verdict(home, result)} {words.outlook(home, result)}")

  gains = List
    .filled_by(home.rooms.size, at => (home.rooms[at], -whole_watts(result.rows[at].loss)))
    .filter(((drawn, watts)) => drawn.is_heated() and watts > 0)
  (named, _) = gains.first_where(gain => gains.all(other => other.1 <= gain.1)) else {
    expect not screen.contains("warmer")
    return
  }

  others = if gains.size == 1 { "." } else { ", as would {gains.size - 1} other room" }
  expect screen.contains("{named.name} would be warmer with no heating{others}")
  expect screen.contains(`You can make it unheated, in "Kept at". ─`) and screen.ends_with("q quit")

  for (drawn, _) in gains {
    var freed = copy home
    freed.put_room(Room { ..drawn, temperature: none })
    settles_at =
      sheet.assess(freed).settled.inside(freed.room(drawn.id)) else panic("it gains heat")
    expect drawn.temperature is some(kept_at) and settles_at > units.fine(kept_at)
  }
}
