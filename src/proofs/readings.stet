part of readings

pub proof fn order_is_ignored(
  reading: Reading,
  arrivals: [Arrival],
  reordered: [Arrival],
  indicator: Indicator,
  leaders: Int,
) {
  require is_permutation(arrivals, reordered)
  require reading.itemizes(arrivals, indicator)
  require reading.lists_the_loudest(arrivals, indicator, leaders)
  require reading.sums_the_rest(arrivals, indicator)

  claim reading.itemizes(reordered, indicator)
  claim reading.lists_the_loudest(reordered, indicator, leaders)
  claim reading.sums_the_rest(reordered, indicator)
}

proof fn the_rest_are_not_listed(
  ranked: [SourceTotal],
  leading: [Contribution],
  arrivals: [Arrival],
  indicator: Indicator,
) {
  require every one in ranked {
    one.heard == total(from_source(arrivals, one.source), indicator)
  }

  require every arrival in arrivals { ranked.any(one => one.source == arrival.source) }
  require ranked.all_distinct(one => one.source)
  require leading.size <= ranked.size,
    every at, leader in leading { leader.source == ranked[at].source }

  spec rest = ranked[leading.size..]

  claim rest.sum(one => one.heard) == total(not_from(arrivals, leading), indicator)

  totals_add_up(rest, arrivals, indicator)
  filter_same(
    arrivals,
    arrival => rest.any(one => one.source == arrival.source),
    arrival => not leading.any(leader => leader.source == arrival.source),
  )
}

proof fn the_sources_that_arrive_bring_all(
  ranked: [SourceTotal],
  arrivals: [Arrival],
  indicator: Indicator,
) {
  require every one in ranked {
    one.heard == total(from_source(arrivals, one.source), indicator)
  }

  require every arrival in arrivals { ranked.any(one => one.source == arrival.source) }
  require ranked.all_distinct(one => one.source)

  claim ranked.filter(one => one.heard > 0).sum(one => one.heard) == total(arrivals, indicator)

  totals_add_up(ranked, arrivals, indicator)
  prove identical(from_any(arrivals, ranked), arrivals)
  prove ranked.filter(one => one.heard > 0).sum(one => one.heard) == ranked.sum(one => one.heard)
}

proof fn totals_add_up(totals: [SourceTotal], arrivals: [Arrival], indicator: Indicator) {
  require every one in totals {
    one.heard == total(from_source(arrivals, one.source), indicator)
  }

  require totals.all_distinct(one => one.source)

  claim totals.sum(one => one.heard) == total(from_any(arrivals, totals), indicator)

  if totals.size > 0 {
    totals_add_up(totals[..totals.size - 1], arrivals, indicator)
    last_source_adds_its_own(totals, arrivals, indicator)
  }
}

proof fn last_source_adds_its_own(
  totals: [SourceTotal],
  arrivals: [Arrival],
  indicator: Indicator,
) {
  require totals.size > 0, totals.all_distinct(one => one.source)

  spec last = totals.size - 1

  claim total(from_any(arrivals, totals), indicator)
    == total(from_any(arrivals, totals[..last]), indicator)
      + total(from_source(arrivals, totals[last].source), indicator)

  if arrivals.size > 0 {
    last_source_adds_its_own(totals, arrivals[..arrivals.size - 1], indicator)
  }
}

spec fn from_any(arrivals: [Arrival], totals: [SourceTotal]) -> [Arrival] {
  arrivals.filter(arrival => totals.any(one => one.source == arrival.source))
}
