part of shielding

spec fn is_in_order(shades: [Shade]) -> Bool {
  every later, shade in shades {
    shade.stretch.from <= shade.stretch.to
      and every at in 0..later { shades[at].stretch.to <= shade.stretch.from }
  }
}

spec fn span_of(shades: [Shade]) -> Stretch {
  if shades.size == 0 { return Stretch { from: 0, to: 0 } }
  Stretch { from: shades[0].stretch.from, to: shades[shades.size - 1].stretch.to }
}

// Says that a shade is all or part of one that was there before.
spec fn is_kept(shade: Shade, before: [Shade]) -> Bool {
  any earlier in before {
    earlier.stretch.contains(shade.stretch) and earlier.detour == shade.detour
  }
}
