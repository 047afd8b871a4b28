// Deleting a room's parts.
import ../house { Id }
import ../keys { down, escape }
import ../plan { Plan }
import ../sketches { Sketch }
import ./typing { keys_to_select }
import ./user { User }

// A room's own id stands for its ventilation, which can't be deleted.
fn without_part(take sketch: Sketch, id: Id) -> Plan {
  sketch.surfaces.retain(wall => wall.id != id)
  for edit wall in sketch.surfaces { wall.windows.retain(window => window.id != id) }
  for edit drawn in sketch.rooms { drawn.radiators.retain(heater => heater.id != id) }
  kept = house.ids_of(sketch.rooms, sketch.surfaces)
  sketch.upgrades.retain(upgrade => kept.has(upgrade.part))
  sketch.plan()
}

test "a deleted window's area goes back to its wall" {
  var user = User()
  screen = user.press("x\r{down}d")
  expect screen.contains("Front wall outside, -10 °C 9.40")
    and screen.contains("Deleted Front window.")
}

test "a room's parts can all be deleted, apart from its ventilation" {
  var user = User()
  expect user.press("x\r" + "d".repeat(7)).contains("Every room has ventilation")
  expect user.press("{down}d{down}d").contains("Living room has no radiator.")
}

test "deleting a part takes just that part, its windows and their upgrades" (seed: u32) {
  sketch = sketches.lifelike(seed)
  before = sketch.plan()
  var user = User.with_plan(before)
  for id in before.home.ids() {
    _ = user.press("{keys_to_select(sketch, id)}d")
    expect user.state.plan == without_part(sketch, id)
    _ = user.press("u{escape}")
    expect user.state.plan == before
  }
}
