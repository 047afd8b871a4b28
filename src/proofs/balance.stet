// Why the exact balance lies between temperatures at which every room gains heat and ones at which
// every room loses it.
part of balance

proof fn bounds_give_accuracy(
  nodes: [Node],
  sealed: [Bool],
  cooler: [Integer],
  warmer: [Integer],
  found: [FineTemperature?],
) {
  require sealed.size == nodes.size, found.size == nodes.size
  require stay_apart(nodes, sealed)
  require all_lose(nodes, sealed, cooler, -1), all_lose(nodes, sealed, warmer, 1)
  require every at, temperature in found {
    if temperature is some(fine) {
      not sealed[at] and is_close_to_both(fine, level(cooler, at), level(warmer, at))
    }
  }

  claim is_accurate(nodes, found)

  prove every exact: List<Integer> {
    every scale: Integer {
      if is_balance(nodes, exact, scale.value()) { is_near(found, exact, scale.value()) }
    }
  } by {
    bounds_balance(nodes, sealed, cooler, -1, exact, scale.value())
    bounds_balance(nodes, sealed, warmer, 1, exact, scale.value())
  }
}

// This is positive if the exact balance is beyond the bound: above it for a `sign` of 1, or below
// it for -1.
spec fn overshoot(bound: [Integer], sign: Int, exact: [Integer], scale: Int, at: Int) -> Int {
  above = level(exact, at) * steps - level(bound, at) * scale
  if sign > 0 { above } else { -above }
}

// Suppose that the balance were above the warmer bound. The room that's furthest above it would
// lose at least as much through each link as it does at the bound, so it wouldn't balance.
proof fn bounds_balance(
  nodes: [Node],
  sealed: [Bool],
  bound: [Integer],
  sign: Int,
  exact: [Integer],
  scale: Int,
) {
  require sealed.size == nodes.size, stay_apart(nodes, sealed), sign == 1 or sign == -1
  require all_lose(nodes, sealed, bound, sign), is_balance(nodes, exact, scale)

  claim every at in 0..nodes.size { sealed[at] or overshoot(bound, sign, exact, scale, at) <= 0 }

  overshoots = range_list(0, nodes.size).map(at => if sealed.get(at) == some(false) {
    overshoot(bound, sign, exact, scale, at)
  } else {
    0
  })

  prove every at in 0..nodes.size {
    sealed[at] or overshoots[at] == overshoot(bound, sign, exact, scale, at)
  }

  worst = position_of_largest(overshoots)
  if nodes.size > 0 and overshoots[worst] > 0 {
    furthest_loses_more(nodes[worst], worst, bound, sign, exact, scale)
  }
}

spec fn position_of_largest(values: [Int]) -> Int {
  claim values.is_empty()
    or (0 <= result < values.size and every value in values { value <= values[result] })

  if values.size <= 1 { return 0 }
  earlier = position_of_largest(values[..values.size - 1])
  if values[earlier] < values[values.size - 1] { values.size - 1 } else { earlier }
}

proof fn furthest_loses_more(
  node: [Link],
  at: Int,
  bound: [Integer],
  sign: Int,
  exact: [Integer],
  scale: Int,
) {
  require overshoot(bound, sign, exact, scale, at) > 0
  require every link in node {
    if link.far is :room(other) {
      overshoot(bound, sign, exact, scale, other) <= overshoot(bound, sign, exact, scale, at)
    }
  }

  spec more = node_loss(node, at, exact, scale) * steps - node_loss(node, at, bound, steps) * scale
  claim if sign > 0 { more >= 0 } else { more <= 0 }

  if node.last() is some(link) {
    furthest_loses_more(node[..node.size - 1], at, bound, sign, exact, scale)
    beyond = if link.far is :room(other) { overshoot(bound, 1, exact, scale, other) } else { 0 }
    prove link_loss(link, at, exact, scale) * steps - link_loss(link, at, bound, steps) * scale
      == link.conductance * (overshoot(bound, 1, exact, scale, at) - beyond)
  }
}
