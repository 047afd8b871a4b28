import ./fixtures { house_of, radiator, room, wall, window }

test "windows may fill their wall, but not exceed it" {
  var home = house_of([room(1, "Study", 20)], [])
  glazed = Surface { ..wall(2, 1, :outside, 4, 1), windows: [window(3, 3, 1), window(4, 1, 1)] }
  home.put_surface(glazed)
  expect home.put_surface(Surface { ..glazed, area: 3.99 }) fails :too_much_window
  expect home.surfaces == [glazed]
}

test "a wall has to be between rooms that exist, and differ" {
  var home = house_of([room(1, "Study", 20)], [])
  expect home.put_surface(wall(2, 9, :outside, 4, 1)) fails :no_such_room
  expect home.put_surface(wall(2, 1, :room(9), 4, 1)) fails :no_such_room
  expect home.put_surface(wall(2, 1, :room(1), 4, 1)) fails :faces_itself
}

test "no two things may have the same id" {
  study = Room { ..room(1, "Study", 20), radiators: [radiator(2, 1000)] }
  front = Surface { ..wall(3, 1, :outside, 4, 1), windows: [window(4, 1, 1)] }
  var home = house_of([study], [front])
  (hall, back) = (room(5, "Hall", 15), wall(5, 1, :outside, 4, 1))
  for taken in [Id(2), 3, 4] {
    expect home.put_room(Room { ..hall, id: taken }) fails :same_id
  }

  for taken in [Id(1), 2, 4] {
    expect home.put_surface(Surface { ..back, id: taken }) fails :same_id
  }

  for taken in [Id(1), 2, 3, 4, 5, 6] {
    radiators = [radiator(6, 500), radiator(taken, 500)]
    expect home.put_room(Room { ..hall, radiators }) fails :same_id

    windows = [window(6, 1, 1), window(taken, 1, 1)]
    expect home.put_surface(Surface { ..back, windows }) fails :same_id
  }

  expect home == house_of([study], [front]) and home.unused_id() == 5
}

test "a room needs a name that no other room has" {
  var home = house_of([room(1, "Study", 20), room(2, "Hall", 15)], [])
  for id in [Id(2), 3] {
    expect home.put_room(room(id, " ", 15)) fails :no_name
    expect home.put_room(room(id, "study", 15)) fails :same_name
  }

  home.put_room(room(1, "STUDY", 20))
  expect home.rooms.map(kept => kept.name) == ["STUDY", "Hall"]
}
