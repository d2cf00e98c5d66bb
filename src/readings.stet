// Adds up what arrives at a listener, and works out which sources are responsible.

part proofs/readings

import ./decibels { Indicator, Level, level_of }
import ./propagation { Arrival, max_share }

// Each is in tenths of a dB(A), so 553 is 55.3 dB. 0 stands for 0 dB or anything quieter.
pub data Levels { day: Level, evening: Level, night: Level, lden: Level }

pub fn Levels.at(self, indicator: Indicator) -> Level {
  match indicator {
    :day => @day
    :evening => @evening
    :night => @night
    :lden => @lden
  }
}

// One street's or tram line's part in a reading. In tenths of a dB,
// `level` is `power - distance_loss - shielding_loss`.
pub data Contribution {
  source: Int,

  // The sound power of all of it that's within reach.
  power: Int,

  // What spreading and the air take off.
  distance_loss: Int,

  // What buildings and barriers take off.
  shielding_loss: Int,
  level: Level,

  // Meters to its nearest point, on the map.
  distance: F64,
}

// What one listener hears.
pub data Reading {
  levels: Levels,

  // The loudest sources, from the loudest down, by the indicator that was asked for.
  leading: List<Contribution>,

  // The level of all the other sources together, by the same indicator.
  others: Level,
}

pub fn Reading.of(arrivals: [Arrival], ranked_by: Indicator, leaders: Size) -> Reading {
  claim every indicator: Indicator {
    result.levels.at(indicator) == level_of(total(arrivals, indicator))
  }

  claim result.itemizes(arrivals, ranked_by)
  claim result.lists_the_loudest(arrivals, ranked_by, leaders)
  claim result.sums_the_rest(arrivals, ranked_by)

  ranked = ranked_sources(arrivals, ranked_by)

  // A level stops at 0 dB, so the losses of a source that's quieter couldn't be told.
  audible = ranked.find_where(source => source.level == 0) else ranked.size
  count = min(leaders, audible)
  leading = ranked[..count].map(source => source.contribution())
  proof the_rest_are_not_listed(ranked, leading, arrivals, ranked_by)
  Reading {
    levels: Levels.of(arrivals),
    leading,
    others: level_of(ranked[count..].sum(source => source.heard)),
  }
}

// A leader's level is that of all its own segments, and its breakdown adds up to that. Its
// shielding loss is what the walls take off those segments.
pub spec fn Reading.itemizes(self, arrivals: [Arrival], indicator: Indicator) -> Bool {
  arrivals.size <= Size.max_items() and every leader in @leading {
    own = from_source(arrivals, leader.source)
    leader.level == level_of(total(own, indicator))
      and leader.level + leader.shielding_loss == level_of(total_unshielded(own, indicator))
      and leader.level == leader.power - leader.distance_loss - leader.shielding_loss
  }
}

// The leaders can be heard, and are listed once each, from the loudest down. A source that can be
// heard is left out only if the list is full, and all of them come before it.
pub spec fn Reading.lists_the_loudest(
  self,
  arrivals: [Arrival],
  indicator: Indicator,
  leaders: Int,
) -> Bool {
  arrivals.size <= Size.max_items()
    and @leading.size <= leaders
    and @leading.all_distinct(leader => leader.source)
    and every leader in @leading { leader.level > 0 }
    and every at in 1..@leading.size {
      @leading[at - 1].comes_before(@leading[at].source, @leading[at].level)
    }
    and every arrival in arrivals {
      if not @leading.any(leader => leader.source == arrival.source) {
        level = level_of(total(from_source(arrivals, arrival.source), indicator))
        (level == 0 or @leading.size == leaders)
          and @leading.all(leader => leader.comes_before(arrival.source, level))
      }
    }
}

// Of two sources that are reported at the same level, the lower number comes first.
spec fn Contribution.comes_before(self, source: Int, level: Level) -> Bool {
  @level > level or (@level == level and @source < source)
}

// `others` has all the sound that the leaders don't.
pub spec fn Reading.sums_the_rest(self, arrivals: [Arrival], indicator: Indicator) -> Bool {
  arrivals.size <= Size.max_items()
    and @others == level_of(total(not_from(arrivals, @leading), indicator))
}

fn Levels.of(arrivals: [Arrival]) -> Levels {
  Levels {
    day: level_of(energy_heard(arrivals, :day)),
    evening: level_of(energy_heard(arrivals, :evening)),
    night: level_of(energy_heard(arrivals, :night)),
    lden: level_of(energy_heard(arrivals, :lden)),
  }
}

fn energy_heard(arrivals: [Arrival], indicator: Indicator) -> i128 {
  arrivals.sum(arrival => arrival.heard[Int(indicator)])
}

// The energy that one source brings to a listener. A list of all that a listener gets is its *mix*.
pub data Sound { source: Int, energy: i128 where it > 0 }

// Returns the sources whose sound arrives, in the order in which they lead. Those that are too
// quiet to be listed in a reading tie at 0, so they go by number.
pub fn mix_of(arrivals: [Arrival], indicator: Indicator) -> List<Sound> {
  claim is_mix_of(result, arrivals, indicator)

  ranked = ranked_sources(arrivals, indicator)
  proof the_sources_that_arrive_bring_all(ranked, arrivals, indicator)
  ranked.filter(one => one.heard > 0).map(one => Sound { source: one.source, energy: one.heard })
}

// Each source whose sound arrives is there once, with the energy of all its segments. The first is
// the loudest as reported, and has the lowest number of those that tie.
pub spec fn is_mix_of(mix: [Sound], arrivals: [Arrival], indicator: Indicator) -> Bool {
  mix.sum(sound => sound.energy) == total(arrivals, indicator)
    and mix.all_distinct(sound => sound.source)
    and every sound in mix {
      (first, level) = (level_of(mix[0].energy), level_of(sound.energy))
      sound.energy == total(from_source(arrivals, sound.source), indicator)
        and (first > level or (first == level and mix[0].source <= sound.source))
    }
}

// The arrivals from all the segments of one source, for one indicator. `level` is that of `heard`.
data SourceTotal {
  source: Int,
  emitted: F64,
  unshielded: i128,
  heard: i128,
  level: Level,
  distance: F64,
}

// It goes by level, since the last digits of an energy depend on how the source is cut.
fn SourceTotal.outranks(self, other: SourceTotal) -> Bool {
  if @level == other.level { @source < other.source } else { @level > other.level }
}

// Returns the sources from the loudest down.
fn ranked_sources(arrivals: [Arrival], indicator: Indicator) -> List<SourceTotal> {
  claim every one in result {
    one.heard == total(from_source(arrivals, one.source), indicator)
      and one.level == level_of(one.heard)
      and one.unshielded == total_unshielded(from_source(arrivals, one.source), indicator)
  }

  claim every arrival in arrivals { result.any(one => one.source == arrival.source) }
  claim result.sorted((a, b) => a.outranks(b)) and result.all_distinct(one => one.source)

  var totals = arrivals
    .group_by(arrival => arrival.source)
    .map((source, parts) => SourceTotal.of(source, parts, indicator))

  totals.sort_with((a, b) => a.outranks(b))
  totals
}

fn SourceTotal.of(source: Int, parts: [Arrival], indicator: Indicator) -> SourceTotal {
  heard = energy_heard(parts, indicator)
  SourceTotal {
    source,
    emitted: parts.sum(part => part.emitted[Int(indicator)]),
    unshielded: parts.sum(part => part.unshielded[Int(indicator)]),
    heard,
    level: level_of(heard),
    distance: parts.map(part => part.distance).min() else panic("a group is never empty"),
  }
}

// The losses are differences of rounded levels, so that the numbers add up as they're printed.
fn SourceTotal.contribution(self) -> Contribution {
  power = (100.0 * @emitted.log10()).round().to_int() else panic("an audible source has power")
  unshielded = level_of(@unshielded)
  Contribution {
    source: @source,
    power,
    distance_loss: power - unshielded,
    shielding_loss: unshielded - @level,
    level: @level,
    distance: @distance,
  }
}

pub spec fn total(arrivals: [Arrival], indicator: Indicator) -> Int {
  claim 0 <= result <= arrivals.size * max_share

  proof sum_bounds(arrivals, arrival => arrival.heard[Int(indicator)], 0, max_share)

  arrivals.sum(arrival => arrival.heard[Int(indicator)])
}

pub spec fn total_unshielded(arrivals: [Arrival], indicator: Indicator) -> Int {
  claim 0 <= result <= arrivals.size * max_share

  proof sum_bounds(arrivals, arrival => arrival.unshielded[Int(indicator)], 0, max_share)

  arrivals.sum(arrival => arrival.unshielded[Int(indicator)])
}

pub spec fn from_source(arrivals: [Arrival], source: Int) -> [Arrival] {
  arrivals.filter(arrival => arrival.source == source)
}

spec fn not_from(arrivals: [Arrival], leading: [Contribution]) -> [Arrival] {
  arrivals.filter(arrival => not leading.any(leader => leader.source == arrival.source))
}
