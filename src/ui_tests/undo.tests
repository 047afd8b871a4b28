// What undo takes back, and what stays selected.
import ../example
import ../house { House }
import ../keys { better_glass, down, end, escape, top, two_upgrades, up }
import ../parts
import ../plan { Plan }
import ../sketches
import ./typing { as_accepted, changes_nothing, keys_for_house, keys_for_values, keys_to_select }
import ./user { User }

test "undo takes back each change in turn" {
  var user = User()
  expect user.press("xdddddd").contains("There are no rooms yet.")
  _ = user.press("uuuuuu")
  expect user.state.plan.home == example.row_house()
  expect user.press("\ru").contains("There are no rooms yet.")
  expect user.press("u").contains("There's nothing to undo.")
}

test "a drawn house and its upgrades are typed in, and then all undone" (seed: u32) {
  sketch = sketches.lifelike(seed)
  home = sketch.plan().home
  var user = User(), expected = Plan.new(home)
  _ = user.press(keys_for_house(sketch))
  expect user.state.plan == expected

  for upgrade in sketch.upgrades {
    (owner, part) = parts.locate(home, upgrade.part) else panic("the sketch is tidy")
    accepted = as_accepted(upgrade, owner, part)
    if changes_nothing(accepted, home) { continue }  // The form refuses this.

    _ = user.press(keys_to_select(sketch, upgrade.part))
    _ = user.press("t{keys_for_values(upgrade.change)}{escape}")
    expected.put_upgrade(expected.upgrades.size, accepted)
    expect user.state.plan == expected
  }

  _ = user.press("u".repeat(expected.upgrades.size))
  expect user.state.plan == Plan.new(home)
  _ = user.press("u".repeat(home.ids().size + 1))
  expect user.state.plan == Plan.new(House.new())
}

test "undoing a room's deletion leaves the same room open or selected" {
  var user = User()
  expect user.press("x{down}d{down}{down}" + each("\ru", "u\r")).contains("‹ Study ›")
}

test "undoing a part's deletion leaves the same part selected" {
  var user = User()
  expect user.press("x\rd{end}{up}ue").contains("Name Front radiator")
}

test "undoing an upgrade's deletion leaves the same upgrade selected" {
  var user = User()
  expect user.press("x{two_upgrades}v{top}due").contains("Try an upgrade of Towel radiator")
}

test "if an undo takes away the open room, the rooms page shows" {
  var user = User()
  expect user.press("xaAttic\t\t50\r\r").contains("‹ Attic ›")
  expect user.press("u").contains("The whole house loses 5249 W.")
}

test "if an undo takes away the selected part, the one that takes its row is selected" {
  var user = User()
  expect user.press("x\rg\t1\t1\rue").contains("Name Back wall")
}

test "if an undo takes away the selected room, the rooms page shows in place of the upgrades" {
  var user = User()
  expect user.press("x{better_glass}{escape}aAttic\t\t50\rv").contains("As the house stands")

  screen = user.press("u")
  expect user.state.page == :rooms and screen.contains("The whole house loses")
  expect screen.contains("Undone.") and screen.contains("52 °C water keeps")
}

test "the upgrades page stays if an undo fills an empty house, but not if one empties it" {
  var user = User()
  expect user.press("xddddddvu").contains("There are no upgrades yet.")
  expect user.press("uuuuuu").contains("There are no rooms yet.")
}
