import ./fixtures { house_of, room, wall }
import ./sheet { assess }
import ./sketches

test "a cupboard inside a room is exactly as warm, so that room needs no radiator for it" {
  home = house_of(
    [room(1, "Bedroom", 18.3), room(2, "Cupboard", none), room(3, "Box", none)],
    [
      wall(4, 1, :room(2), each(0.01, 7.77, 1000), each(0.001, 2.345, 20)),
      wall(5, 3, :room(2), each(0.01, 1000), 19.999),
    ],
  )
  result = assess(home)
  expect result.settled.temperatures == [some(18.3), some(18.3)]
  expect result.rows[0].loss == 0 and result.limits.is_empty()
}

test "the least ventilation settles a room, unless all of its heat is recovered" {
  var cupboard = Room { ..room(1, "Cupboard", none, air_changes: 0.01), volume: 0.1 }
  cupboard.ventilation.recovery = each(99, 100)
  home = house_of([cupboard, room(2, "Box", none)], [wall(3, 1, :room(2), 1000, 20)])
  expected: FineTemperature? = if cupboard.ventilation.recovery == 99 { -10 } else { none }
  expect settle(home).temperatures == [expected, expected]
}

test "deleting a room changes the others by no more than its temperature is rounded" (seed: u32) {
  before = sketches.partly_unheated(seed).plan().home
  was = settle(before)
  for gone in before.rooms {
    var after = copy before
    after.remove_room(gone.id)
    now = settle(after)

    // This is 0 for a heated room, and for one that nothing settles.
    rounding =
      was.inside(gone).map(exact => (fine(nearest_tenth(exact)) - exact).abs().units) else 0
    for kept in after.rooms {
      moved = (loss.room_loss(after, now, kept) - loss.room_loss(before, was, kept)).abs()
      if rounding == 0 {
        expect moved == 0 and now.inside(kept) == was.inside(kept)
      } else if kept.is_heated() {
        walls = after.surfaces.filter(surface => surface.seen_from(kept.id) is not none)
        expect moved
          <= walls.sum(surface => 1 + loss.conductance(surface) * (rounding + 2) / 100_000_000)
      } else if was.inside(kept) is some(earlier) {
        expect now.inside(kept) is some(later) and (later - earlier).abs().units <= rounding + 2
      } else {
        expect now.inside(kept) is none
      }
    }
  }
}

test "deleting a heated room changes nothing in the others with the upgrades ticked either" (
  seed: u32,
) {
  before = sketches.partly_unheated(seed).plan()
  was = assess(before.tried())
  for at, gone in before.home.rooms {
    if not gone.is_heated() { continue }
    var after = copy before, home = before.home, losses = was.rows.map(row => row.loss)
    home.remove_room(gone.id)
    after.set_home(home)
    losses.remove(at)

    now = assess(after.tried())
    expect now.settled == was.settled and now.rows.map(row => row.loss) == losses
  }
}
