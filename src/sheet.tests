import ./fixtures { house_of, radiator, room, wall, window }
import ./house { Beyond, Id, Surface }
import ./units { Area, RatedWatts, UValue }

// Each room is at 20 °C and loses 300 W, with a radiator of one of these ratings.
fn house_with(ratings: [RatedWatts]) -> House {
  var home = House.new()
  for at, watts in ratings {
    id = Id(3 * at)
    home.put_room(Room { ..room(id, "Room {at}", 20), radiators: [radiator(id + 1, watts)] })
    home.put_surface(wall(id + 2, id, :outside, 10, 1)) catch e { panic("{e.message}") }
  }

  home
}

test "the room with the smallest radiator holds the temperature up" {
  result = assess(house_with([2000, 1000, 1500]))
  expect result.rows.map(row => row.needs) == [some(35), some(43), some(38)]
  expect result.water == 43 and result.limits == [1] and result.next_limit(Pump {}) == 2
}

test "rooms that need the same degree are all named, the tightest first" {
  result = assess(house_with([1000, 990, 2000, 1000]))
  expect result.water == 43 and result.limits == [1, 0, 3] and result.next_limit(Pump {}) == 2
}

test "output that exactly meets the loss is enough" {
  var home = house_with([300])
  home.conditions.pump = Pump { hottest: 75, drop: 10 }
  expect assess(home).water == 75

  home.conditions.pump = Pump { hottest: 74, drop: 10 }
  expect assess(home).water is none
}

test "if the pump can't do it, there's no answer, and the cold rooms are named" {
  result = assess(house_with([400, 2000, 0]))
  expect result.water is none and result.limits == [2, 0]
  expect result.rows.map(row => row.needs) == [some(63), some(35), none]
}

test "no room is the limit if the pump's coolest water is enough" {
  var home = house_with([2000])
  home.conditions.pump = Pump { coolest: 40 }
  expect assess(home).water == 40 and assess(home).limits.is_empty()
}

test "no room is next if the pump's coolest water is enough for the others" {
  var home = house_with([2000, 1000])
  home.conditions.pump = Pump { coolest: 34 }
  expect assess(home).next_limit(home.conditions.pump) == 0

  home.conditions.pump = Pump { coolest: each(35, 40) }
  expect assess(home).limits == [1] and assess(home).next_limit(home.conditions.pump) is none
}

test "a room with no radiator is satisfied by what it gains from its neighbor" {
  var home = house_with([2000])
  home.put_room(room(7, "Closet", 15, air_changes: 0.1))
  expect assess(home).water is none

  home.put_surface(wall(8, 7, :room(0), 10, 2))
  expect assess(home).water == 38 and assess(home).limits == [0]
}

type Small = Int where 0 <= it <= 40

data DrawnRoom { warmth: Small, rating: Small, draft: Small }
data DrawnWall { room: u8, beyond: u8, area: Small, u_value: Small, glass: Small }

// The spec's words, in plain floats. It shares nothing with the code.
fn model_water(rooms: [DrawnRoom], walls: [DrawnWall]) -> Int? {
  temperatures = rooms.map(drawn => 14.0 + F64(drawn.warmth) / 5.0)
  var losses = List.filled_by(
    rooms.size,
    at => 50.0 * F64(rooms[at].draft) / 50.0 * 0.34 * (temperatures[at] + 10.0),
  )
  for drawn in walls {
    near = drawn.room % rooms.size
    far = drawn.beyond % (rooms.size + 1)
    if far == near { continue }
    glass = F64(drawn.glass + 1) / 10.0
    whole = glass + F64(drawn.area) / 4.0
    difference = temperatures[near] - (temperatures.get(far) else -10.0)
    heat = ((whole - glass) * F64(drawn.u_value + 1) / 20.0 + glass * 2.8) * difference
    losses[near] += heat
    if far < rooms.size { losses[far] -= heat }
  }

  for water in 20..=55 {
    var is_enough = true
    for at, drawn in rooms {
      (inlet, outlet) = (F64(water) - temperatures[at], F64(water - 5) - temperatures[at])
      excess = if outlet > 0.01 { 5.0 / (inlet / outlet).ln() } else { 0.0 }
      heat = 250.0 * F64(drawn.rating) * (excess / 49.83288654563971).pow(1.3)
      if heat < losses[at] - 0.000001 { is_enough = false }
    }

    if is_enough { return water }
  }

  none
}

fn drawn_house(rooms: [DrawnRoom], walls: [DrawnWall]) -> House {
  var home = House.new()
  for at, drawn in rooms {
    made = room(
      Id(at),
      "Room",
      units.Celsius.units(140 + 2 * drawn.warmth),
      units.PerHour.units(2 * drawn.draft),
    )
    home.put_room(Room { ..made, radiators: [radiator(Id(-1 - at), 250 * drawn.rating)] })
  }

  for at, drawn in walls {
    near = drawn.room % rooms.size
    far = drawn.beyond % (rooms.size + 1)
    if far == near { continue }
    beyond: Beyond = if far < rooms.size { :room(Id(far)) } else { :outside }
    glass: Area = units.SquareMeters.units(10 * (drawn.glass + 1))
    u_value: UValue = units.Transmittance.units(50 * (drawn.u_value + 1))
    bare = wall(
      Id(1000 + at),
      Id(near),
      beyond,
      glass + units.SquareMeters.units(25 * drawn.area),
      u_value,
    )
    home.put_surface(Surface { ..bare, windows: [window(Id(-1000 - at), glass, 2.8)] })
  }

  home
}

test "the answer matches a plain model, and is what the neediest room needs" (
  first: DrawnRoom,
  others: List<DrawnRoom>,
  walls: List<DrawnWall>,
) {
  rooms: List<DrawnRoom> = [first] + others.first_items(3)
  result = assess(drawn_house(rooms, walls))
  expect result.water == model_water(rooms, walls)
  if result.water is some(water) {
    expect result.rows.filter_map(row => row.needs).max() == water
    expect result.rows.all(row => row.output >= row.loss)
  }
}
