// Counts homes in noise bands.

import ./decibels { Indicator, Level }
import ./input { checked_indicator, is_good_indicator }
import ./readings { Reading }
import ./problems { Fault, Problem, check_each }

// `count` homes that have the same outside walls, such as one flat, or all the flats of a building.
// `listeners` has the positions, among the listeners or their readings, of the points on those
// walls.
pub data Homes { count: u32, listeners: List<Int> }

// The loudest wall of some homes: its listener, its level, and the band that it puts them in.
pub data Exposure { listener: Int, level: Level, band: Int }

// The loudest listening point of some homes, and its level.
pub data Loudest { listener: Int, level: Level }

pub data Census {
  // One more count than there are edges. Band 0 is below the first edge, and band n starts at edge
  // n - 1.
  homes_per_band: List<Int>,

  // One for each group of homes, in their order.
  exposures: List<Exposure>,
}

// Counts each home in the band of its loudest listening point. `edges` are rising levels in tenths
// of a dB, such as 550, 600 and 650. A level that's on an edge belongs to the band above it.
export fn count_homes(
  homes: [Homes],
  readings: [Reading],
  indicator_byte: u8,
  edges: [Level],
) -> Census fails Problem {
  // A bad indicator is refused before anything else.
  claim if not is_good_indicator(indicator_byte) {
    fails Problem(problem) and problem.names_indicator(indicator_byte)
  }

  // Sound input is never refused, and a home that can't be placed is never left out.
  claim succeeds
    == (is_good_indicator(indicator_byte)
      and is_rising(edges)
      and every group in homes { group.is_among(readings.size) })

  // Every home is counted once, and in the band of its loudest wall.
  claim if succeeds {
    result.homes_per_band.sum() == homes.sum(group => Int(group.count))
  }

  claim if succeeds {
    result.exposures.size == homes.size and every at, group in homes {
      result.exposures[at].is_loudest_of(group, readings, checked_indicator(indicator_byte))
        and result.exposures[at].is_in_band(edges)
    }
  }

  claim if succeeds {
    result.homes_per_band.size == edges.size + 1 and every band, count in result.homes_per_band {
      count == homes_in(band, homes, result.exposures, homes.size)
    }
  }

  indicator = checked_indicator(indicator_byte)
  for index in 1..edges.size {
    if edges[index] <= edges[index - 1] { fail Problem { part: :edge, index, fault: :not_rising } }
  }

  exposures = check_each(:homes, homes, group => group.exposure(readings, indicator, edges))
  var homes_per_band = List.filled(edges.size + 1, 0)
  for at, group in homes {
    invariant every band, count in homes_per_band { count == homes_in(band, homes, exposures, at) }

    homes_per_band[exposures[at].band] += group.count
  }

  Census { homes_per_band, exposures }
}

fn Homes.exposure(self, readings: [Reading], indicator: Indicator, edges: [Level]) -> Exposure
    fails Fault {
  @check(readings.size)
  Loudest { listener, level } = @loudest(each_one => readings[each_one].levels.at(indicator))
  Exposure { listener, level, band: edges.partition_point(edge => edge <= level) }
}

pub fn Homes.check(self, listener_count: Size) fails Fault {
  if not @listeners.all(listener => 0 <= listener < listener_count) { fail :unknown_listener }
  if @listeners.is_empty() { fail :no_listeners }
}

// Of two listening points at the same level, it returns the first that's listed.
pub fn Homes.loudest(self, level_at: fn(Int) -> Level) -> Loudest {
  listener = @listeners.max_by(each_one => level_at(each_one)) else panic("the homes were checked")
  Loudest { listener, level: level_at(listener) }
}

spec fn is_rising(edges: [Level]) -> Bool {
  every at in 1..edges.size { edges[at - 1] < edges[at] }
}

pub spec fn Homes.is_among(self, listener_count: Int) -> Bool {
  @listeners.size > 0 and every listener in @listeners { 0 <= listener < listener_count }
}

spec fn Exposure.is_loudest_of(
  self,
  group: Homes,
  readings: [Reading],
  indicator: Indicator,
) -> Bool {
  group.is_among(readings.size)
    and group.listeners.has(@listener)
    and @level == readings[@listener].levels.at(indicator)
    and every other in group.listeners { readings[other].levels.at(indicator) <= @level }
}

spec fn Exposure.is_in_band(self, edges: [Level]) -> Bool {
  0 <= @band <= edges.size
    and (@band == 0 or edges[@band - 1] <= @level)
    and (@band == edges.size or @level < edges[@band])
}

// How many homes of the first `groups` groups are in a band.
spec fn homes_in(band: Int, homes: [Homes], exposures: [Exposure], groups: Int) -> Int {
  if not 0 < groups <= min(homes.size, exposures.size) { return 0 }
  last = if exposures[groups - 1].band == band { Int(homes[groups - 1].count) } else { 0 }
  homes_in(band, homes, exposures, groups - 1) + last
}
