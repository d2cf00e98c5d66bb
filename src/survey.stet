// Works out which homes are over a limit from what was traced once, without tracing again.

import ./census { Homes, Loudest }
import ./decibels { Level, level_of }
import ./measures { Catalog, Cuts, Measure, energy_after }
import ./readings { Sound }

// `mixes` has what each listening point hears.
pub data Survey { mixes: [List<Sound>], homes: [Homes], limit: Level }

// A source, and how many of the homes that are over the limit are blamed on it.
pub data Blame { source: Int, homes: Int }

// The level at a listening point once some measures are taken.
pub spec fn Survey.level_after(self, listener: Int, taken: [Measure]) -> Level {
  mix = @mixes.get(listener) else return 0
  level_of(i128.of(energy_after(mix, taken)) else i128.max_value())
}

pub spec fn Survey.is_over(self, group: Homes, taken: [Measure]) -> Bool {
  any listener in group.listeners { @level_after(listener, taken) >= @limit }
}

pub spec fn Survey.homes_over(self, taken: [Measure]) -> Int { @over_among(@homes, taken) }

pub spec fn Survey.over_among(self, homes: [Homes], taken: [Measure]) -> Int {
  homes.sum(group => if @is_over(group, taken) { Int(group.count) } else { 0 })
}

// How many fewer homes are over with one more measure.
pub spec fn Survey.gain(self, taken: [Measure], next: Measure) -> Int {
  @homes_over(taken) - @homes_over(taken + [next])
}

// Of two listening points at the same level, the first that's listed is the loudest.
pub spec fn Survey.is_loudest(self, listener: Int, group: Homes, taken: [Measure]) -> Bool {
  level = @level_after(listener, taken)
  every other in group.listeners { @level_after(other, taken) <= level }
    and any at, listed in group.listeners {
      listed == listener
        and every earlier in group.listeners[..at] { @level_after(earlier, taken) < level }
    }
}

// Says that the homes are over, and that the source leads at their loudest wall.
spec fn Survey.is_blamed(self, source: Int, group: Homes) -> Bool {
  any listener in group.listeners {
    @is_loudest(listener, group, [])
      and @level_after(listener, []) >= @limit
      and @mixes.get(listener) is some(mix)
      and mix.first() is some(leader)
      and leader.source == source
  }
}

spec fn Survey.homes_blamed_on(self, source: Int, homes: [Homes]) -> Int {
  homes.sum(group => if @is_blamed(source, group) { Int(group.count) } else { 0 })
}

// Every home that's over is counted under one source, and the sources are in order.
pub spec fn Survey.has_blame(self, blame: [Blame]) -> Bool {
  blame.sum(one => one.homes) == @homes_over([])
    and blame.all_distinct(one => one.source)
    and every one in blame {
      one.homes > 0 and one.homes == @homes_blamed_on(one.source, @homes)
    }
    and every at in 1..blame.size {
      (earlier, later) = (blame[at - 1], blame[at])
      earlier.homes > later.homes
        or (earlier.homes == later.homes and earlier.source < later.source)
    }
}

pub fn Survey.loudest(self, group: Homes, cuts: Cuts) -> Loudest {
  claim @is_loudest(result.listener, group, cuts.taken)
  claim result.level == @level_after(result.listener, cuts.taken)

  group.loudest(listener => level_of(cuts.energy_left(@mixes[listener])))
}

// Returns the sources that are blamed for any homes, most first and then by lower number.
pub fn Survey.blame(self) -> List<Blame> {
  claim @has_blame(result)

  var counts = Map<Int, Int>()
  for at, group in @homes {
    invariant every source: Int {
      (counts.get(source) else 0) == @homes_blamed_on(source, @homes[..at])
    }

    invariant every _, count in counts { count > 0 }
    invariant counts.values().sum() == @over_among(@homes[..at], [])

    if group.count > 0 and @culprit(group) is some(source) {
      counts.get_or_insert(source, 0) += group.count
    }
  }

  var blame = counts.map((source, homes) => Blame { source, homes })
  blame.sort_with((a, b) => a.homes > b.homes or (a.homes == b.homes and a.source < b.source))
  blame
}

// Returns the source that leads at the homes' loudest wall, or none if they aren't over.
fn Survey.culprit(self, group: Homes) -> Int? {
  claim (result is not none) == @is_over(group, [])
  claim every source: Int { @is_blamed(source, group) == (result == source) }

  loudest = @loudest(group, Cuts.new())
  if loudest.level < @limit { return none }
  leader = @mixes[loudest.listener].first() else panic("silence is under every limit")
  leader.source
}

// Returns the measures that would bring all the homes' walls under, if any wall is still over.
pub fn Survey.cures(self, group: Homes, catalog: Catalog, cuts: Cuts) -> Set<Size> {
  claim @are_cures(result, group, catalog.remedies, cuts.taken)

  prove every remedy in catalog.remedies {
    every listener: Int {
      @level_after(listener, cuts.taken + [remedy]) <= @level_after(listener, cuts.taken)
    }
  } by {
    a_measure_raises_no_level(self, cuts.taken, remedy)
  }

  var cures = Set<Size>(), is_over = false
  for at, listener in group.listeners {
    invariant is_over
      == any done in group.listeners[..at] { @level_after(done, cuts.taken) >= @limit }
    invariant every measure: Size {
      cures.has(measure)
        == (is_over
          and catalog.remedies.get(measure) is some(remedy)
          and every done in group.listeners[..at] {
            @level_after(done, cuts.taken + [remedy]) < @limit
          })
    }

    own = @cures_at(listener, catalog, cuts) else continue
    cures = if is_over { cures.intersection(own) } else { own }
    is_over = true
    if cures.is_empty() { break }
  }

  cures
}

// Returns the measures that would bring one listening point under, or none if it's under already.
fn Survey.cures_at(self, listener: Int, catalog: Catalog, cuts: Cuts) -> Set<Size>? {
  claim (result is none) == (@level_after(listener, cuts.taken) < @limit)
  claim if result is some(cures) {
    every measure: Size {
      cures.has(measure)
        == (catalog.remedies.get(measure) is some(remedy)
          and @level_after(listener, cuts.taken + [remedy]) < @limit)
    }
  }

  energy = cuts.energy_left(@mixes[listener])
  if level_of(energy) < @limit { return none }

  var savings = catalog.savings(@mixes[listener], cuts)
  savings.retain((_, saving) => level_of(energy - saving) < @limit)
  Set.of(savings.keys())
}

pub spec fn Survey.are_cures(
  self,
  cures: Set<Size>,
  group: Homes,
  measures: [Measure],
  taken: [Measure],
) -> Bool {
  every at: Size {
    cures.has(at)
      == (measures.get(at) is some(next)
        and @is_over(group, taken)
        and not @is_over(group, taken + [next]))
  }
}

// No measure makes any point louder, so a home that's been brought under stays under.
pub proof fn a_measure_raises_no_level(survey: Survey, taken: [Measure], next: Measure) {
  claim every listener: Int {
    survey.level_after(listener, taken + [next]) <= survey.level_after(listener, taken)
  } by {
    if survey.mixes.get(listener) is some(mix) {
      measures.a_measure_adds_no_energy(mix, taken, next)
      decibels.more_energy_is_never_quieter(
        i128.of(energy_after(mix, taken + [next])) else i128.max_value(),
        i128.of(energy_after(mix, taken)) else i128.max_value(),
      )
    }
  }
}

pub fn Survey.sources_heard(self, group: Homes) -> List<Int> {
  claim every source: Int {
    if @hears(group, source) { result.has(source) }
  }

  group.listeners.flat_map(listener => @mixes[listener].map(sound => sound.source))
}

pub spec fn Survey.hears(self, group: Homes, source: Int) -> Bool {
  any listener in group.listeners {
    @mixes.get(listener) is some(mix) and any sound in mix { sound.source == source }
  }
}
