// Sound energy, and the levels that it's reported as. Energy is a whole number, so a sum is exact
// and doesn't depend on the order of the sources.

// A sound level in tenths of a dB(A), so 553 is 55.3 dB. 0 stands for 0 dB or anything quieter.
pub type Level = Int

// The highest limit and the largest cut that a plan can have, in tenths of a dB.
pub const max_tenths = 1300

// How much a source is lowered by, in tenths of a dB.
pub type Cut = Int where 0 <= it <= max_tenths

// Energy is counted in units of which this many make 0 dB. They're so small that a faint street
// keeps its level when each of its segments' shares is rounded, even if they're a millimeter long.
pub const energy_at_0_db = 10_000_000_000

// Returns how many times the energy of 0 dB a level has.
pub fn ratio_of(decibels: F64) -> F64 { (10.0).pow(decibels / 10.0) }

// Returns the level of an energy, to the nearest tenth of a decibel. It searches a table, since a
// rounded logarithm isn't sure to rise with its argument.
pub fn level_of(energy: i128) -> Level {
  thresholds.partition_point(threshold => threshold <= energy)
}

pub proof fn more_energy_is_never_quieter(less: i128, more: i128) {
  require less <= more

  claim level_of(less) <= level_of(more)

  prove thresholds_rise

  more_passes_no_fewer(thresholds, less, more)
}

proof fn more_passes_no_fewer(steps: [i128], less: i128, more: i128) {
  require steps.is_sorted(), less <= more

  claim steps.partition_point(step => step <= less) <= steps.partition_point(step => step <= more)
}

// An i128 has room for 28 tenfold steps above 0 dB.
const decades = 28

// Item n is the least energy that rounds to a level of more than n tenths.
const thresholds: List<i128> = List.filled_by(decades * 100, threshold_above)

const thresholds_rise: Bool = thresholds.is_sorted()

fn threshold_above(level: Level) -> i128 {
  digits = 1_000_000
  in_decade = ratio_of((F64(level % 100) + 0.5) / 10.0) * F64(energy_at_0_db) * F64(digits)
  var scale: i128 = 1
  for _ in 0..level / 100 { scale *= 10 }
  scale.mul_div(in_decade.round().to_int() else panic("under 10^17"), digits, :ceiling)
    else panic("the last decade fits an i128")
}

// Returns what's left of an energy after a cut.
pub fn lowered(energy: i128, cut: Cut) -> i128 {
  claim result == left_after(energy, cut)

  energy.mul_div(parts_left[max_tenths - cut], all_parts, :floor) else panic("a cut adds no energy")
}

pub spec fn left_after(energy: Int, cut: Cut) -> Int {
  (energy * parts_left[max_tenths - cut]).floor_div(all_parts)
}

pub proof fn a_larger_cut_leaves_no_more(energy: Int, smaller: Cut, larger: Cut) {
  require energy >= 0, smaller <= larger

  claim 0 <= left_after(energy, larger) <= left_after(energy, smaller)
  claim left_after(energy, 0) == energy

  prove parts_rise

  // The larger cut leaves at least what the largest does, and at most what the smaller does.
  later_is_no_smaller(parts_left, 0, max_tenths - larger)
  later_is_no_smaller(parts_left, max_tenths - larger, max_tenths - smaller)  // For the reader.
}

proof fn later_is_no_smaller(rising: [Int], earlier: Size, later: Size) {
  require rising.is_sorted(), earlier <= later < rising.size

  claim rising[earlier] <= rising[later]
}

// How many of `all_parts` each cut leaves, from the largest cut to none. The parts are so small
// that every cut is right to 0.00001 dB.
const parts_left: List<Int> = List.filled_by(max_tenths + 1, at => parts_after(max_tenths - at))

const parts_rise: Bool = parts_left.is_sorted()

const all_parts = 1 << 62

fn parts_after(cut: Cut) -> Int {
  (ratio_of(-F64(cut) / 10.0) * F64(all_parts)).round().to_int() else panic("at most all_parts")
}

// What a level is taken over. `lden` is the whole day, with the evening and the night weighted up.
pub type Indicator = day | evening | night | lden

// Combines the energies of 12 hours of day, 4 of evening and 8 of night, with the usual penalties
// of 5 dB for the evening and 10 dB for the night.
pub fn day_evening_night(day: F64, evening: F64, night: F64) -> F64 {
  (12.0 * day + 4.0 * ratio_of(5.0) * evening + 8.0 * ratio_of(10.0) * night) / 24.0
}
