// Works out which homes are over a limit from what was traced once, without tracing again.

import ./census { Homes, Loudest }
import ./decibels { Level, level_of }
import ./measures { Catalog, Cuts }
import ./readings { Sound }

// `mixes` has what each listening point hears.
pub data Survey { mixes: [List<Sound>], homes: [Homes], limit: Level }

// A source, and how many of the homes that are over the limit are blamed on it.
pub data Blame { source: Int, homes: Int }

pub fn Survey.loudest(self, group: Homes, cuts: Cuts) -> Loudest {
  group.loudest(listener => level_of(cuts.energy_left(@mixes[listener])))
}

// Returns the sources that are blamed for any homes, most first and then by lower number.
pub fn Survey.blame(self) -> List<Blame> {
  var counts = Map<Int, Int>()
  for group in @homes {
    if group.count > 0 and @culprit(group) is some(source) {
      counts.get_or_insert(source, 0) += group.count
    }
  }

  var blame = counts.map((source, homes) => Blame { source, homes })
  blame.sort_with((a, b) => a.homes > b.homes or (a.homes == b.homes and a.source < b.source))
  blame
}

// Returns the source that leads at the homes' loudest wall, or none if they aren't over.
fn Survey.culprit(self, group: Homes) -> Int? {
  loudest = @loudest(group, Cuts.new())
  if loudest.level < @limit { return none }
  leader = @mixes[loudest.listener].first() else panic("silence is under every limit")
  leader.source
}

// Returns the measures that would bring all the homes' walls under, if any wall is still over.
pub fn Survey.cures(self, group: Homes, catalog: Catalog, cuts: Cuts) -> Set<Size> {
  var cures = Set<Size>(), is_over = false
  for listener in group.listeners {
    energy = cuts.energy_left(@mixes[listener])
    if level_of(energy) < @limit { continue }

    var kept = Set<Size>()
    for measure, saving in catalog.savings(@mixes[listener], cuts) {
      if (not is_over or cures.has(measure)) and level_of(energy - saving) < @limit {
        kept.add(measure)
      }
    }

    (cures, is_over) = (kept, true)
    if cures.is_empty() { break }
  }

  cures
}

pub fn Survey.sources_heard(self, group: Homes) -> List<Int> {
  group.listeners.flat_map(listener => @mixes[listener].map(sound => sound.source))
}
