import ./fixtures { house_of, room, wall, window }

test "windows may fill their wall, but not exceed it" {
  var home = house_of([room(1, "Study", 20)], [])
  glazed = Surface { ..wall(2, 1, :outside, 4, 1), windows: [window(3, 3, 1), window(4, 1, 1)] }
  home.put_surface(glazed)
  expect home.put_surface(Surface { ..glazed, area: 3.99 }) fails :too_much_window
  expect home.surfaces == [glazed]
}

test "a wall has to be between rooms that exist, and differ" {
  var home = house_of([room(1, "Study", 20)], [])
  expect home.put_surface(wall(2, 9, :outside, 4, 1)) fails :no_such_room
  expect home.put_surface(wall(2, 1, :room(9), 4, 1)) fails :no_such_room
  expect home.put_surface(wall(2, 1, :room(1), 4, 1)) fails :faces_itself
}
