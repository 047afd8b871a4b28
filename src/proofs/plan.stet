// Why upgrades can be applied one after another.
part of plan

// Upgrades take no part away, so another upgrade still has its part.
proof fn parts_stay(after: House, before: House, upgrades: [Upgrade], other: Upgrade) {
  require is_with_upgrades(after, before, upgrades), is_for_a_part(other, before)

  claim is_for_a_part(other, after)
}

proof fn upgrades_stack(
  first: House,
  middle: House,
  last: House,
  earlier: [Upgrade],
  next: Upgrade,
) {
  require is_with_upgrades(middle, first, earlier)
  require if next.is_ticked { is_with_upgrades(last, middle, [next]) } else { last == middle }
  require if next.is_ticked { ticked_change(earlier, next.part) is none }

  claim is_with_upgrades(last, first, earlier + [next])

  prove every part: Id {
    ticked_change(earlier + [next], part)
      == (ticked_change([next], part) else ticked_change(earlier, part))
  }
}

// An upgrade only changes how much window a wall has if it resizes one of that wall's windows.
proof fn other_walls_stay(home: House, earlier: [Upgrade], next: Upgrade) {
  claim every surface in home.surfaces {
    (next.change is :area(_) | :opening(_)
        and any window in surface.windows { window.id == next.part })
      or glass_with(earlier + [next], surface) == glass_with(earlier, surface)
  }
}

proof fn next_fits(first: House, middle: House, earlier: [Upgrade], next: Upgrade) {
  require is_with_upgrades(middle, first, earlier), windows_fit_with(first, earlier + [next])

  claim windows_fit_with(middle, [next])

  prove every at, was in first.surfaces {
    glass_with([next], middle.surfaces[at]) == glass_with(earlier + [next], was)
  } by {
    glass_stacks(was, middle.surfaces[at], earlier, next)
  }
}

proof fn glass_stacks(first: Surface, middle: Surface, earlier: [Upgrade], next: Upgrade) {
  require is_surface_with(middle, first, earlier)

  claim glass_with([next], middle) == glass_with(earlier + [next], first)
}
