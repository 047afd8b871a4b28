import ./example
import ./fixtures { house_of, room, wall, window }
import ./settling { settle }
import ./sketches
import ./units { watts_text }

fn loss_in(home: House, of: Room) -> Microwatts { room_loss(home, settle(home), of) }

fn total_loss(home: House) -> Microwatts { house_loss(home, settle(home)) }

fn losses(home: House) -> List<Text> {
  home.rooms.map(each_room => watts_text(loss_in(home, each_room)))
}

test "ventilation costs 0.34 W for each m³ an hour and each degree" {
  var study = room(1, "Study", 20, air_changes: 0.5)
  expect ventilation_loss(Settled {}, study, -10) == 255_000_000

  study.ventilation.recovery = 80
  expect watts_text(ventilation_loss(Settled {}, study, -10)) == "51 W"
}

test "air that's warmer than the room is a gain" {
  expect watts_text(ventilation_loss(Settled {}, room(1, "Cellar", 10, air_changes: 1), 12))
    == "-34 W"
}

test "each surface loses to what lies beyond it" {
  study = room(1, "Study", 20)
  expect losses(house_of([study], [wall(2, 1, :outside, 10, 0.5)])) == ["150 W"]
  expect losses(house_of([study], [wall(2, 1, :ground, 10, 0.5)])) == ["55 W"]
  expect losses(house_of([study], [wall(2, 1, :neighbors, 10, 0.5)])) == ["25 W"]
  expect losses(house_of([study], [wall(2, 1, :unheated_space(2), 10, 0.5)])) == ["90 W"]
}

test "a window takes the place of its part of the wall" {
  front = Surface {
    ..wall(2, 1, :outside, 10, 0.5),
    windows: [window(3, 3, 2.8), window(4, 1, 1.1)],
  }

  // (6 × 0.5 + 3 × 2.8 + 1 × 1.1) × 30
  expect losses(house_of([room(1, "Study", 20)], [front])) == ["375 W"]
}

test "a shared wall and its door warm the cooler room, whichever room it's stored under" {
  rooms = [room(1, "Study", 20), room(2, "Hall", 15), room(3, "Attic", 10)]
  (near, far): (house.Id, house.Id) = each((1, 2), (2, 1))
  shared_wall = Surface { ..wall(4, near, :room(far), 10, 2), windows: [window(5, 2, 3)] }
  expect losses(house_of(rooms, [shared_wall])) == ["110 W", "-110 W", "0 W"]
}

test "a wall between rooms doesn't change what the house loses" {
  rooms = [room(1, "Study", 20), room(2, "Hall", 15)]
  front = wall(3, 1, :outside, 10, 0.5)
  expect total_loss(house_of(rooms, [front])) == 150_000_000
  expect total_loss(house_of(rooms, [front, wall(4, 2, :room(1), 7.77, 2.345)])) == 150_000_000
}

test "removing a room leaves every other room's loss as it was" {
  before = example.row_house()
  var after = copy before
  after.remove_room(before.rooms[each(0..6)].id)
  expect after.rooms.size == 5
  for kept in after.rooms { expect loss_in(after, kept) == loss_in(before, kept) }
}

test "removing a drawn house's rooms in turn leaves the others' losses, upgraded or not" (
  seed: u32,
  pick: u8,
) {
  before = sketches.lifelike(seed).plan()
  var after = copy before
  for left in reverse 0..before.home.rooms.size {
    var home = after.home
    home.remove_room(home.rooms[pick % (left + 1)].id)
    after.set_home(home)
    for (now, was) in [(after.home, before.home), (after.tried(), before.tried())] {
      expect now.rooms.size == left
      for kept in now.rooms { expect loss_in(now, kept) == loss_in(was, was.room(kept.id)) }
    }
  }

  expect after.home.surfaces.is_empty() and after.upgrades.is_empty()
}
