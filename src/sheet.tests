import ./fixtures { house_of, radiator, room, wall }
import ./house { Id }
import ./units { RatedWatts }

// Each room is at 20 °C and loses 300 W, with a radiator of one of these ratings.
fn house_with(ratings: [RatedWatts]) -> House {
  var home = House.new()
  for at, watts in ratings {
    id = Id(3 * at)
    home.put_room(Room { ..room(id, "Room {at}", 20), radiators: [radiator(id + 1, watts)] })
    home.put_surface(wall(id + 2, id, :outside, 10, 1)) catch e { panic("{e.message}") }
  }

  home
}

test "the room with the smallest radiator holds the temperature up" {
  result = assess(house_with([2000, 1000, 1500]))
  expect result.rows.map(row => row.needs) == [some(35), some(43), some(38)]
  expect result.answer == :water(43) and result.limits == [1] and result.next_limit(Pump {}) == 2
}

test "rooms that need the same degree are all named, the tightest first" {
  result = assess(house_with([1000, 990, 2000, 1000]))
  expect result.answer == :water(43)
    and result.limits == [1, 0, 3]
    and result.next_limit(Pump {}) == 2
}

test "output that exactly meets the loss is enough" {
  var home = house_with([300])
  home.conditions.pump = Pump { hottest: 75, drop: 10 }
  expect assess(home).answer == :water(75)

  home.conditions.pump = Pump { hottest: 74, drop: 10 }
  expect assess(home).answer is :pump_too_cool
}

test "if the pump can't do it, there's no answer, and the cold rooms are named" {
  result = assess(house_with([400, 2000, 0]))
  expect result.answer is :pump_too_cool and result.limits == [2, 0]
  expect result.rows.map(row => row.needs) == [some(63), some(35), none]
}

test "no room is the limit if the pump's coolest water is enough" {
  var home = house_with([2000])
  home.conditions.pump = Pump { coolest: 40 }
  expect assess(home).answer == :water(40) and assess(home).limits.is_empty()
}

test "no room is next if the pump's coolest water is enough for the others" {
  var home = house_with([2000, 1000])
  home.conditions.pump = Pump { coolest: 34 }
  expect assess(home).next_limit(home.conditions.pump) == 0

  home.conditions.pump = Pump { coolest: each(35, 40) }
  expect assess(home).limits == [1] and assess(home).next_limit(home.conditions.pump) is none
}

test "no water is recommended if no room is heated" {
  result = assess(house_of([Room { ..room(1, "Shed", none), radiators: [radiator(2, 1000)] }], []))
  expect result.answer is :no_heated_room and result.limits.is_empty()
}

test "a room with no radiator is satisfied by what it gains from its neighbor" {
  var home = house_with([2000])
  home.put_room(room(7, "Closet", 15, air_changes: 0.1))
  expect assess(home).answer is :pump_too_cool

  home.put_surface(wall(8, 7, :room(0), 10, 2))
  expect assess(home).answer == :water(38) and assess(home).limits == [0]
}
