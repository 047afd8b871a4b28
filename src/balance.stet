// Finds the temperatures at which each of some unheated rooms gains as much heat as it loses.
//
// One wall can pass billions of times the heat of another. Two rooms with such a wall between them
// can each seem to balance while both are far off, so floats only propose temperatures here, and
// exact arithmetic shows how close they are.
part proofs/balance

import big { Integer }
import ./elimination { Elimination }
import ./units { AirTemperature, FineCelsius, FineTemperature }

// A room is given by its position among the nodes.
pub type Far = known(AirTemperature) | room(Size)

// A way for heat to leave a room. Any unit will do, since only the conductances' ratios count.
pub data Link { conductance: Int where it > 0, far: Far }

// A wall between two unheated rooms is among the links of both.
pub type Node = List<Link>

// The heat that leaves through a link of the room `at`, if each room is at its level ÷ `scale`
// billionths of a degree. It's multiplied by `scale`, so that nothing is rounded.
pub spec fn link_loss(link: Link, at: Int, levels: [Integer], scale: Int) -> Int {
  far = match link.far {
    :known(temperature) => temperature.units * 100_000_000 * scale
    :room(other) => level(levels, other)
  }

  link.conductance * (level(levels, at) - far)
}

pub spec fn level(levels: [Integer], at: Int) -> Int {
  if levels.get(at) is some(found) { found.value() } else { 0 }
}

pub spec fn node_loss(node: [Link], at: Int, levels: [Integer], scale: Int) -> Int {
  node.sum(link => link_loss(link, at, levels, scale))
}

// The chosen rooms' links lead only to each other, so nothing settles them.
pub spec fn is_sealed(nodes: [Node], chosen: [Bool]) -> Bool {
  chosen.size == nodes.size and every at, node in nodes {
    if chosen[at] {
      every link in node { link.far is :room(other) and chosen.get(other) == some(true) }
    }
  }
}

// At whatever fractions of a degree every room balances exactly, each temperature that was found is
// within a billionth of a degree of its room's.
pub spec fn is_accurate(nodes: [Node], found: [FineTemperature?]) -> Bool {
  every exact: List<Integer> {
    every scale: Integer {
      if is_balance(nodes, exact, scale.value()) { is_near(found, exact, scale.value()) }
    }
  }
}

pub spec fn is_balance(nodes: [Node], levels: [Integer], scale: Int) -> Bool {
  scale > 0 and every at, node in nodes { node_loss(node, at, levels, scale) == 0 }
}

pub spec fn is_near(found: [FineTemperature?], levels: [Integer], scale: Int) -> Bool {
  every at, temperature in found {
    if temperature is some(fine) {
      (fine.units - 1) * scale <= level(levels, at) <= (fine.units + 1) * scale
    }
  }
}

// The search counts in this many steps to a billionth of a degree.
const steps: i128 = 1_000_000_000_000_000_000_000_000_000_000

// A flow of heat, as a conductance times a number of steps. It's far more than one step sends
// through all of a room's walls, and far less than would warm any room by a billionth of a degree.
const trickle = 1_000_000_000_000_000_000

// Returns each room's temperature, or none if nothing settles it.
pub fn solve(nodes: [Node]) -> List<FineTemperature?> {
  claim result.size == nodes.size and is_accurate(nodes, result)

  // A room has no temperature exactly if it's one of a sealed group.
  claim is_sealed(nodes, result.map(temperature => temperature is none))
  claim every group: List<Bool> {
    if is_sealed(nodes, group) {
      every at, temperature in result { not group[at] or temperature is none }
    }
  }

  sealed = sealed_rooms(nodes)
  estimator = Elimination.new(nodes, sealed)
  warmer = levels_losing(trickle, nodes, sealed, estimator)
  cooler = levels_losing(-trickle, nodes, sealed, estimator)
  var found = List<FineTemperature?>()
  for at in 0..nodes.size {
    found.push(if sealed[at] { none } else { close_to_both(cooler[at], warmer[at]) })
  }

  proof bounds_give_accuracy(nodes, sealed, cooler, warmer, found)
  found
}

fn sealed_rooms(nodes: [Node]) -> List<Bool> {
  claim is_sealed(nodes, result)
  claim every group: List<Bool> {
    if is_sealed(nodes, group) {
      every at in 0..nodes.size { not group[at] or result[at] }
    }
  }

  var sealed = List.filled(nodes.size, true)
  while first_leaking(nodes, sealed) is some(at) { sealed[at] = false }

  sealed
}

fn first_leaking(nodes: [Node], chosen: [Bool]) -> Size? {
  for at, node in nodes {
    if chosen[at] and not node.all(link => link.far is :room(other) and chosen[other]) { return at }
  }

  none
}

// No link leads from the other rooms to a sealed one.
fn stay_apart(nodes: [Node], sealed: [Bool]) -> Bool {
  every at, node in nodes {
    sealed.get(at) == some(true) or node.all(link => {
      link.far is not :room(other) or sealed.get(other) == some(false)
    })
  }
}

// Every room that isn't sealed loses heat if `sign` is positive, and gains it if that's negative.
spec fn all_lose(nodes: [Node], sealed: [Bool], levels: [Integer], sign: Int) -> Bool {
  every at, node in nodes {
    sealed.get(at) == some(true) or node_loss(node, at, levels, steps).sign() == sign
  }
}

// Returns temperatures, in steps, at which each room that isn't sealed loses about this much. Each
// round gains a dozen or so digits.
fn levels_losing(
  heat: Int,
  nodes: [Node],
  sealed: [Bool],
  estimator: Elimination,
) -> List<Integer> {
  // This holds since each wall is among the links of both its rooms.
  require stay_apart(nodes, sealed)

  claim all_lose(nodes, sealed, result, heat.sign())

  zero = Integer.from_int(0)
  var levels = List.filled(nodes.size, zero)
  loop {
    var shortfalls = List.filled(nodes.size, 0.0), is_done = true
    for at, node in nodes {
      invariant if is_done { all_lose(nodes[..at], sealed, levels, heat.sign()) }

      if sealed[at] { continue }
      lost = loss_at(node, at, levels)
      shortfall = lost.neg().add_int(heat).to_float() else panic("the levels converge")
      if lost.compare(zero) != heat.sign() or shortfall.abs() > F64(heat.abs()) { is_done = false }
      shortfalls[at] = shortfall
    }

    if is_done { return levels }
    for at, rise in estimator.rises(shortfalls) {
      levels[at] = levels[at].add(Integer.from_float(rise) else panic("the levels converge"))
    }
  }
}

fn loss_at(node: [Link], at: Size, levels: [Integer]) -> Integer {
  claim result.value() == node_loss(node, at, levels, steps)

  var total = Integer.from_int(0)
  for done, link in node {
    invariant total.value() == node_loss(node[..done], at, levels, steps)

    difference = match link.far {
      :known(temperature) =>
        levels[at].sub(Integer.from_i128(steps).mul_int(units.fine(temperature).units))
      :room(other) => levels[at].sub(levels[other])
    }

    total = total.add(difference.mul_int(link.conductance))
  }

  total
}

spec fn is_close_to_both(fine: FineTemperature, cooler: Int, warmer: Int) -> Bool {
  (fine.units - 1) * steps <= cooler and warmer <= (fine.units + 1) * steps
}

// A balance that's a whole number of billionths, such as the 18 °C all around a cupboard, comes out
// exactly. Otherwise a neighbor with no radiator could be short of heat by a rounding.
fn close_to_both(cooler: Integer, warmer: Integer) -> FineTemperature {
  claim is_close_to_both(result, cooler.value(), warmer.value())

  billionth = Integer.from_i128(steps)
  nearest = warmer.div_rounded(billionth, :half_up)?.to_int() else panic("that's a temperature")
  if billionth.mul_int(nearest - 1).compare(cooler) > 0
      or billionth.mul_int(nearest + 1).compare(warmer) < 0 {
    panic("a trickle moves no room by half a billionth of a degree")
  }

  FineCelsius.units(nearest)
}
