// Why upgrades can be applied one after another.
part of plan

// Upgrades take no part away, so another upgrade still has its part.
proof fn parts_stay(after: House, before: House, upgrades: [Upgrade], other: Upgrade) {
  require is_with_upgrades(after, before, upgrades), is_for_a_part(other, before)

  claim is_for_a_part(other, after)
}

proof fn upgrades_stack(
  first: House,
  middle: House,
  last: House,
  earlier: [Upgrade],
  next: Upgrade,
) {
  require is_with_upgrades(middle, first, earlier)
  require if next.is_ticked { is_with_upgrades(last, middle, [next]) } else { last == middle }
  require if next.is_ticked { ticked_change(earlier, next.part) is none }

  claim is_with_upgrades(last, first, earlier + [next])

  prove every part: Id {
    ticked_change(earlier + [next], part)
      == (ticked_change([next], part) else ticked_change(earlier, part))
  }
}
