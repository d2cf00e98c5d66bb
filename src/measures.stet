// Measures that quiet sources, and what they take off the energy at a listening point.

import ./decibels { Cut, left_after, lowered, max_tenths }
import ./readings { Sound }
import ./source_index { SourceIndex }
import ./problems { Fault }

// The most that a measure can cost, and the largest budget.
pub const max_money = 1_000_000_000_000

// Something that can be done about noise, such as laying quiet asphalt.
pub data Measure {
  // One or more of the numbers that your segments have as their `source`.
  sources: List<Int>,

  // What it takes off their sound power in every period, from 1 to 1300 tenths of a dB.
  cut: Int,

  // From 1 to 10^12, in a unit of your own.
  cost: Int,
}

// A measure that has passed its checks.
pub type Remedy = Measure where 1 <= it.cut <= max_tenths and 1 <= it.cost <= max_money

pub fn Measure.remedy(self, known_sources: Set<Int>) -> Remedy fails Fault {
  if @sources.is_empty() { fail :no_sources }
  if not @sources.all(source => known_sources.has(source)) { fail :unknown_source }
  if not 1 <= @cut <= max_tenths { fail :bad_cut }
  if not 1 <= @cost <= max_money { fail :bad_cost }
  self
}

// How far each source is lowered by the measures that have been taken.
pub type Cuts { by_source: Map<Int, Cut>, pub readonly taken: ProofOnly<List<Measure>> }
  claim every source: Int {
    (@by_source.get(source) else 0) == largest_cut(@taken, source)
  }

pub fn Cuts.new() -> Cuts { Cuts { by_source: Map(), taken: proof_only([]) } }

fn Cuts.on(self, source: Int) -> Cut { @by_source.get(source) else 0 }

// Returns the sources that a measure would lower any further.
pub fn Cuts.lowered_by(self, remedy: Remedy) -> List<Int> {
  claim every source in remedy.sources {
    result.has(source) or largest_cut(@taken, source) >= remedy.cut
  }

  remedy.sources.filter(source => @on(source) < remedy.cut)
}

// Cuts don't add up: a source's largest alone counts.
pub fn Cuts.apply(edit self, remedy: Remedy) {
  claim identical(@taken, old @taken + [remedy])

  for at, source in remedy.sources {
    invariant every other: Int {
      earlier = largest_cut(@taken, other)
      (@by_source.get(other) else 0)
        == if remedy.sources[..at].has(other) { max(earlier, remedy.cut) } else { earlier }
    }

    edit cut = @by_source.get_or_insert(source, 0)
    cut = max(cut, remedy.cut)
  }

  @taken = proof_only(@taken + [remedy])
}

pub fn Cuts.energy_left(self, mix: [Sound]) -> i128 {
  claim result == energy_after(mix, @taken)

  mix.sum(sound => lowered(sound.energy, @on(sound.source)))
}

// What's left of a mix when each source is lowered by the largest cut of a measure that names it.
pub spec fn energy_after(mix: [Sound], taken: [Measure]) -> Int {
  mix.sum(sound => left_after(sound.energy, largest_cut(taken, sound.source)))
}

pub spec fn largest_cut(taken: [Measure], source: Int) -> Cut {
  claim every measure in taken {
    if measure.sources.has(source) and measure.cut <= max_tenths { measure.cut <= result }
  }

  claim result == 0
    or any measure in taken { measure.sources.has(source) and measure.cut == result }

  last = taken.last() else return 0
  earlier = largest_cut(taken[..taken.size - 1], source)
  if last.sources.has(source) and earlier < last.cut <= max_tenths { last.cut } else { earlier }
}

// The measures that a plan can choose from.
pub type Catalog { pub readonly remedies: List<Remedy>, pub readonly by_source: SourceIndex }
  claim every source: Int, measure: Size {
    @by_source.has(source, measure)
      == (measure < @remedies.size and @remedies[measure].sources.has(source))
  }

pub fn Catalog.new(take remedies: List<Remedy>) -> Catalog {
  var by_source = SourceIndex.new()
  for at, remedy in remedies { by_source.add(remedy.sources, at) }

  Catalog { remedies, by_source }
}

// Returns the energy that each measure would take off a mix, on top of the cuts. One that's left
// out would take nothing off.
pub fn Catalog.savings(self, mix: [Sound], cuts: Cuts) -> Map<Size, i128> {
  claim every measure, _ in result { measure < @remedies.size }
  claim every measure, remedy in @remedies {
    (result.get(measure) else 0)
      == energy_after(mix, cuts.taken) - energy_after(mix, cuts.taken + [remedy])
  }

  var savings = Map<Size, i128>()
  for at, sound in mix {
    invariant every measure, remedy in @remedies {
      (savings.get(measure) else 0)
        == energy_after(mix[..at], cuts.taken) - energy_after(mix[..at], cuts.taken + [remedy])
    }

    @add_savings(edit savings, sound, cuts.on(sound.source))
  }

  savings
}

// Adds what each measure would take off a sound that already has a cut.
fn Catalog.add_savings(self, edit savings: Map<Size, i128>, sound: Sound, cut: Cut) {
  claim every measure, _ in savings { measure < @remedies.size or (old savings).has(measure) }
  claim every measure, remedy in @remedies {
    (savings.get(measure) else 0)
      == ((old savings).get(measure) else 0) + saving(remedy, sound, cut)
  }

  measures = @by_source.at(sound.source) else return
  left = lowered(sound.energy, cut)
  for measure in measures {
    invariant every at, remedy in @remedies {
      added = if _rest.has(at) { 0 } else { saving(remedy, sound, cut) }
      (savings.get(at) else 0) == ((old savings).get(at) else 0) + added
    }

    if @remedies[measure].cut > cut {
      savings.get_or_insert(measure, 0) += left - lowered(sound.energy, @remedies[measure].cut)
    }
  }
}

spec fn saving(remedy: Remedy, sound: Sound, cut: Cut) -> Int {
  if not remedy.sources.has(sound.source) or remedy.cut <= cut { return 0 }
  left_after(sound.energy, cut) - left_after(sound.energy, remedy.cut)
}

pub proof fn a_measure_adds_no_energy(mix: [Sound], taken: [Measure], next: Measure) {
  claim 0 <= energy_after(mix, taken + [next]) <= energy_after(mix, taken)

  if mix.last() is some(last) {
    a_measure_adds_no_energy(mix[..mix.size - 1], taken, next)
    decibels.a_larger_cut_leaves_no_more(
      last.energy,
      largest_cut(taken, last.source),
      largest_cut(taken + [next], last.source),
    )
  }
}

// Each source of the measure either isn't in the mix, or has as large a cut already.
pub proof fn a_measure_that_lowers_nothing_changes_no_energy(
  mix: [Sound],
  taken: [Measure],
  idle: Measure,
) {
  require every sound in mix {
    not idle.sources.has(sound.source) or largest_cut(taken, sound.source) >= idle.cut
  }

  claim energy_after(mix, taken + [idle]) == energy_after(mix, taken)
  claim every next: Measure {
    energy_after(mix, taken + [idle] + [next]) == energy_after(mix, taken + [next])
  }

  if mix.size > 0 {
    a_measure_that_lowers_nothing_changes_no_energy(mix[..mix.size - 1], taken, idle)
  }
}
