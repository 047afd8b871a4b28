// Estimates how much each unheated room warms up when the rooms are given some extra heat.
//
// This is Gaussian elimination. Each room in turn is taken out, and its neighbors are joined as
// they were through it. Conductances are never subtracted, so a small one isn't lost beside a large
// one.
import ./balance { Node }

// Each room's conductances when it was taken out: to each later room, and in all. A sealed room's
// total is none.
pub type Elimination { between: List<List<F64>>, totals: List<F64?> }

pub fn Elimination.new(nodes: [Node], sealed: [Bool]) -> Elimination {
  count = nodes.size
  var between = List.filled(count, List.filled(count, 0.0)), to_known = List.filled(count, 0.0)
  for at, node in nodes {
    for link in node {
      match link.far {
        :known(_) => to_known[at] += F64(link.conductance)
        :room(other) => between[at][other] += F64(link.conductance)
      }
    }
  }

  var totals = List<F64?>.filled(count, none)
  for at in 0..count {
    if sealed[at] { continue }
    total = to_known[at] + between[at][at + 1..].sum()
    totals[at] = total
    for later in at + 1..count {
      share = between[at][later] / total
      if share == 0.0 { continue }
      to_known[later] += share * to_known[at]
      for other in later + 1..count { between[later][other] += share * between[at][other] }
    }
  }

  Elimination { between, totals }
}

pub fn Elimination.rises(self, take heat: List<F64>) -> List<F64> {
  count = heat.size
  for at in 0..count {
    total = @totals[at] else continue
    alone = heat[at] / total
    for later in at + 1..count { heat[later] += @between[at][later] * alone }
  }

  var rises = List.filled(count, 0.0)
  for at in reverse 0..count {
    total = @totals[at] else continue
    for later in at + 1..count { heat[at] += @between[at][later] * rises[later] }
    rises[at] = heat[at] / total
  }

  rises
}
