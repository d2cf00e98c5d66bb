// Counts homes in noise bands.

import ./decibels { Indicator, Level }
import ./input { Fault, Problem }
import ./readings { Reading }

// `count` homes that have the same outside walls, such as one flat, or all the flats of a building.
// `listeners` has the positions, among the readings, of the listening points on those walls.
pub data Homes { count: u32, listeners: List<Int> }

// The loudest wall of some homes: its listener, its level, and the band that it puts them in.
pub data Exposure { listener: Int, level: Level, band: Int }

pub data Census {
  // One more count than there are edges. Band 0 is below the first edge, and band n starts at edge
  // n - 1.
  homes_per_band: List<Int>,

  // One for each group of homes, in their order.
  exposures: List<Exposure>,
}

// Counts each home in the band of its loudest listening point. `edges` are rising levels in tenths
// of a dB, such as 550, 600 and 650. A level that's on an edge belongs to the band above it.
export fn count_homes(
  homes: [Homes],
  readings: [Reading],
  indicator: Indicator,
  edges: [Level],
) -> Census fails Problem {
  for index in 1..edges.size {
    if edges[index] <= edges[index - 1] { fail Problem { part: :edge, index, fault: :not_rising } }
  }

  exposures = input.check_each(:homes, homes, group => group.exposure(readings, indicator, edges))
  var homes_per_band = List.filled(edges.size + 1, 0)
  for at, group in homes { homes_per_band[exposures[at].band] += group.count }
  Census { homes_per_band, exposures }
}

fn Homes.exposure(self, readings: [Reading], indicator: Indicator, edges: [Level]) -> Exposure
    fails Fault {
  if not @listeners.all(listener => 0 <= listener < readings.size) { fail :unknown_listener }
  listener =
    @listeners.max_by(each_one => readings[each_one].levels.at(indicator)) else fail :no_listeners

  level = readings[listener].levels.at(indicator)
  Exposure { listener, level, band: edges.partition_point(edge => edge <= level) }
}
