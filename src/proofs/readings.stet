part of readings

proof fn levels_fall(ranked: [SourceTotal]) {
  require ranked.sorted((a, b) => a.heard > b.heard)

  claim every later, quieter in ranked {
    every louder in ranked[..later] { level_of(quieter.heard) <= level_of(louder.heard) }
  } by {
    decibels.more_energy_is_never_quieter(quieter.heard, louder.heard)
  }
}

pub proof fn order_is_ignored(
  reading: Reading,
  arrivals: [Arrival],
  reordered: [Arrival],
  indicator: Indicator,
  leaders: Int,
) {
  require is_permutation(arrivals, reordered)
  require reading.itemizes(arrivals, indicator)
  require reading.lists_the_loudest(arrivals, indicator, leaders)

  claim reading.itemizes(reordered, indicator)
  claim reading.lists_the_loudest(reordered, indicator, leaders)
}
