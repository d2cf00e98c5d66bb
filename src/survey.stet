// Works out which homes are over a limit from what was traced once, without tracing again.

import ./census { Homes, Loudest }
import ./decibels { Level, level_of }
import ./readings { Sound }

// `mixes` has what each listening point hears.
pub data Survey { mixes: [List<Sound>], homes: [Homes], limit: Level }

// A source, and how many of the homes that are over the limit are blamed on it.
pub data Blame { source: Int, homes: Int }

pub fn Survey.loudest(self, group: Homes) -> Loudest {
  group.loudest(listener => level_of(@mixes[listener].sum(sound => sound.energy)))
}

// Returns the sources that are blamed for any homes, most first and then by lower number.
pub fn Survey.blame(self) -> List<Blame> {
  var counts = Map<Int, Int>()
  for group in @homes {
    if group.count > 0 and @culprit(group) is some(source) {
      counts.get_or_insert(source, 0) += group.count
    }
  }

  var blame = counts.map((source, homes) => Blame { source, homes })
  blame.sort_with((a, b) => a.homes > b.homes or (a.homes == b.homes and a.source < b.source))
  blame
}

// Returns the source that leads at the homes' loudest wall, or none if they aren't over.
fn Survey.culprit(self, group: Homes) -> Int? {
  loudest = @loudest(group)
  if loudest.level < @limit { return none }
  leader = @mixes[loudest.listener].first() else panic("silence is under every limit")
  leader.source
}
