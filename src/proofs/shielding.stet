part of shielding

spec fn is_in_order(shades: [Shade]) -> Bool {
  every later, shade in shades {
    shade.stretch.from <= shade.stretch.to
      and every at in 0..later { shades[at].stretch.to <= shade.stretch.from }
  }
}

spec fn span_of(shades: [Shade]) -> Stretch {
  if shades.size == 0 { return Stretch { from: 0, to: 0 } }
  Stretch { from: shades[0].stretch.from, to: shades[shades.size - 1].stretch.to }
}

// Says that a shade is all or part of one that was there before.
spec fn is_kept(shade: Shade, before: [Shade]) -> Bool {
  any earlier in before {
    earlier.stretch.contains(shade.stretch) and earlier.detour == shade.detour
  }
}

spec fn loses_nothing(shades: [Shade], before: [Shade]) -> Bool {
  every mark: Mark {
    every detour: Detour {
      if has_at_least(before, mark, detour) { has_at_least(shades, mark, detour) }
    }
  }
}

spec fn is_waiting(wall: Wall, waiting: [(Wall, Stretch)], fan: Fan, within: Stretch) -> Bool {
  any (other, hidden) in waiting {
    other == wall and every mark: Mark {
      if within.has(mark) and fan.is_hidden(mark, wall) { hidden.has(mark) }
    }
  }
}

spec fn is_sought(wall: Wall, fan: Fan, reach: Height) -> Bool {
  every outer: Bounds {
    if outer.contains(Bounds.around(wall.start, wall.end)) { fan.may_touch(outer, reach) }
  }
}

proof fn what_hides_is_sought(wall: Wall, fan: Fan, reach: Height) {
  claim every mark: Mark {
    if fan.is_near(mark, reach) and fan.is_hidden(mark, wall) { is_sought(wall, fan, reach) }
  } by {
    prove every outer: Bounds {
      if outer.contains(Bounds.around(wall.start, wall.end)) { fan.may_touch(outer, reach) }
    } by {
      fans.what_hides_is_touched(fan, mark, wall, outer, reach)
    }
  }
}

// Says that each point has the detour that it had in `shades`.
spec fn has_detours_of(runs: [Shade], shades: [Shade]) -> Bool {
  every run in runs {
    every mark: Mark {
      if run.stretch.has(mark) {
        any shade in shades { shade.stretch.has(mark) and shade.detour == run.detour }
      }
    }
  }
}
