// Keeps a total for each measure, without adding it all up again when one entry changes.

// The amount counts toward each of the measures.
pub data Entry { amount: Int, measures: Set<Size> }

pub type Tally { pub readonly entries: List<Entry>, pub readonly totals: List<Int> }
  claim every measure, total in @totals { total == total_for(measure, @entries) }

pub fn Tally.of(take entries: List<Entry>, measure_count: Size) -> Tally {
  claim identical(result.entries, old entries) and result.totals.size == measure_count

  var totals = List.filled(measure_count, 0)
  for entry in entries { add_to(edit totals, entry.measures, entry.amount) }

  Tally { entries, totals }
}

// Adds an entry that counts toward no measure yet.
pub fn Tally.push(edit self, amount: Int) { @entries.push(Entry { amount, measures: Set() }) }

// Has an entry count toward these measures, in place of those that it had. Adds those whose totals
// may change to `changed`.
pub fn Tally.assign(edit self, at: Size, take measures: Set<Size>, edit changed: Set<Size>) {
  require at < @entries.size

  spec entry = Entry { amount: (old @entries)[at].amount, measures: old measures }

  claim identical(@entries, (old @entries).with_item_at(at, entry))
  claim @differs_only_in(old self, changed) and changed.has_all(old changed)

  changed.add_all(@entries[at].measures)
  changed.add_all(measures)
  add_to(edit @totals, @entries[at].measures, -@entries[at].amount)
  add_to(edit @totals, measures, @entries[at].amount)
  @entries[at].measures = measures
}

fn add_to(edit totals: List<Int>, measures: Set<Size>, amount: Int) {
  claim totals.size == (old totals).size and every measure, total in totals {
    total == (old totals)[measure] + if measures.has(measure) { amount } else { 0 }
  }

  for measure in measures {
    invariant totals.size == (old totals).size and every other, total in totals {
      is_done = measures.has(other) and not _rest.has(other)
      total == (old totals)[other] + if is_done { amount } else { 0 }
    }

    totals[measure] += amount
  }
}

pub spec fn total_for(measure: Size, entries: [Entry]) -> Int {
  entries.sum(entry => if entry.measures.has(measure) { entry.amount } else { 0 })
}

pub spec fn Tally.differs_only_in(self, before: Tally, changed: Set<Size>) -> Bool {
  @totals.size == before.totals.size
    and every measure, total in @totals { changed.has(measure) or total == before.totals[measure] }
}
