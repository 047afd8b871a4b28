// Why windows that pass the check still fit as the upgrades are applied.
part of fitting

// An upgrade only changes how much window a wall has if it resizes one of that wall's windows.
proof fn other_walls_stay(home: House, earlier: [Upgrade], next: Upgrade) {
  claim every surface in home.surfaces {
    (next.change is :area(_) | :opening(_)
        and any window in surface.windows { window.id == next.part })
      or glass_with(earlier + [next], surface) == glass_with(earlier, surface)
  }
}

pub proof fn next_fits(first: House, middle: House, earlier: [Upgrade], next: Upgrade) {
  require is_with_upgrades(middle, first, earlier), windows_fit_with(first, earlier + [next])

  claim windows_fit_with(middle, [next])

  prove every at, was in first.surfaces {
    glass_with([next], middle.surfaces[at]) == glass_with(earlier + [next], was)
  } by {
    glass_stacks(was, middle.surfaces[at], earlier, next)
  }
}

proof fn glass_stacks(first: Surface, middle: Surface, earlier: [Upgrade], next: Upgrade) {
  require is_surface_with(middle, first, earlier)

  claim glass_with([next], middle) == glass_with(earlier + [next], first)
}
