import random { Rng }
import ./units { Celsius }

// The least ventilation and the largest wall that the forms accept, in ten-millionths of a W/K.
const weakest = 34
const strongest = 200_000_000_000

fn bare_rooms(count: Size) -> List<Node> { List.filled(count, List<Link>()) }

fn join(edit nodes: List<Node>, first: Size, second: Size, conductance: Int) {
  nodes[first].push(Link { conductance, far: :room(second) })
  nodes[second].push(Link { conductance, far: :room(first) })
}

fn expose(edit nodes: List<Node>, at: Size, temperature: AirTemperature, conductance: Int) {
  nodes[at].push(Link { conductance, far: :known(temperature) })
}

test "a room settles between what's around it, nearer to what it's better joined to" {
  var nodes = bare_rooms(1)
  expose(edit nodes, 0, 20, 2)
  expose(edit nodes, 0, 0, 1)
  expect solve(nodes) == [some(13.333333333)]
}

test "rooms that are far better joined to each other than to anything else settle together" {
  count = each(2, 100)
  var nodes = bare_rooms(count)
  for at in 1..count {
    for _ in 0..50 { join(edit nodes, at - 1, at, strongest) }
  }

  expose(edit nodes, 0, 60, 3 * weakest)
  expose(edit nodes, count - 1, -60, weakest)
  expect solve(nodes).all(found => found is some(fine) and 29.9999999 < fine < 30.0000001)
}

test "sealed rooms have no temperature, until one of them leads somewhere" {
  var nodes = bare_rooms(5)
  join(edit nodes, 0, 2, strongest)
  join(edit nodes, 2, 4, 7)
  expose(edit nodes, 3, 18, 3)
  expect solve(nodes) == [none, none, none, some(18), none]

  join(edit nodes, 4, 3, weakest)
  expect solve(nodes) == [some(18), none, some(18), some(18), some(18)]
}

fn draw_conductance(edit rng: Rng) -> Int {
  match rng.below(4) {
    0 => weakest
    1 => strongest
    else => weakest + rng.below(10.pow(1 + rng.below(12)))
  }
}

// `solve` checks its own answer, so what's left to test is that it always finds one.
test "rooms settle in any arrangement, and never beyond what's around them" (seed: u32) {
  var rng = random.new(seed)
  count = 1 + rng.below(40)
  var nodes = bare_rooms(count), around = List<FineTemperature>()
  for _ in 0..rng.below(4 * count) {
    (first, second) = (rng.below(count), rng.below(count))
    if first != second { join(edit nodes, first, second, draw_conductance(edit rng)) }
  }

  for _ in 0..rng.below(5) {
    temperature = Celsius.units(-600 + rng.below(1201))
    around.push(units.fine(temperature))
    at = rng.below(count)
    expose(edit nodes, at, temperature, draw_conductance(edit rng))
  }

  for found in solve(nodes) {
    fine = found else continue
    expect around.any(known => known <= fine) and around.any(known => known >= fine)
  }
}
