// Keeps an upper bound on each measure's refund as a plan goes on. Working out the refund itself
// takes time for all the measure's sources, so a plan only does that where the bound is enough to
// cover the measure.

import ./ledger { Ledger, a_refund_is_at_most_what_its_steps_could_give, spent_on }
import ./measures { Catalog }
import ./tally { Entry, Tally }

pub type RefundBounds {
  // Each step's cost counts toward the measures that could replace it, so a measure's total is its
  // bound.
  pub readonly tally: Tally,

  // For a step and a measure, where among the step's sources the last search stopped. The next
  // resumes there, since a citywide step would otherwise be gone through again for each street.
  resume_at: Map<(Size, Size), Size>,
}

pub fn RefundBounds.new(catalog: Catalog) -> RefundBounds {
  claim result.tally.entries.size == 0 and result.tally.totals.size == catalog.remedies.size

  RefundBounds { tally: Tally.of([], catalog.remedies.size), resume_at: Map() }
}

// Catches up with the ledger's last step, and returns the measures whose bounds may have changed.
// `matched` is what adding that step returned.
pub fn RefundBounds.update(
  edit self,
  ledger: Ledger,
  catalog: Catalog,
  matched: [Size],
) -> Set<Size> {
  proved require @is_behind_only_in(matched, ledger, catalog)

  claim @is_up_to_date(ledger, catalog)
  claim @tally.differs_only_in(old @tally, result)

  last = ledger.taken.size - 1
  @tally.push(ledger.taken[last].cost)
  behind = matched + [last]
  var changed = Set<Size>()
  for at, step in behind {
    invariant are_entries(@tally.entries, ledger, catalog, behind[at..])

    @tally.assign(step, replacements_for(step, ledger, catalog, edit @resume_at), edit changed)
  }

  changed
}

// Returns every measure that gives as large a cut to all the sources that need the step, and maybe
// some others. Unlike the ledger's search, this one doesn't wrap around. Missing a source can only
// add a measure here, which makes its bound looser and never wrong.
fn replacements_for(
  step: Size,
  ledger: Ledger,
  catalog: Catalog,
  edit resume_at: Map<(Size, Size), Size>,
) -> Set<Size> {
  require step < ledger.taken.size

  claim has_replacements(result, step, ledger, catalog)

  var replacements = Set<Size>()
  if ledger.is_replaced[step] { return replacements }

  own = ledger.taken[step]
  in_need = ledger.find_source_in_need(step)
  candidates = catalog.by_source.at(own.sources[in_need]) else panic("the step is a measure")
  for measure in candidates {
    invariant every at, remedy in catalog.remedies {
      _rest.has(at) or replacements.has(at) or ledger.is_needed_despite(step, remedy)
    }

    if catalog.remedies[measure].cut < own.cut { continue }

    edit from = resume_at.get_or_insert((step, measure), in_need)
    left_out = own.sources[from..].find_where(source => {
      not catalog.by_source.has(source, measure) and ledger.is_needed_by(step, source, Set())
    })

    if left_out is some(at) {
      from += at
    } else {
      from = own.sources.size
      replacements.add(measure)
    }
  }

  replacements
}

pub spec fn RefundBounds.is_up_to_date(self, ledger: Ledger, catalog: Catalog) -> Bool {
  @tally.totals.size == catalog.remedies.size
    and @tally.entries.size == ledger.taken.size
    and are_entries(@tally.entries, ledger, catalog, [])
}

pub spec fn RefundBounds.is_behind_only_in(
  self,
  matched: [Size],
  ledger: Ledger,
  catalog: Catalog,
) -> Bool {
  @tally.totals.size == catalog.remedies.size
    and @tally.entries.size + 1 == ledger.taken.size
    and are_entries(@tally.entries, ledger, catalog, matched)
}

spec fn are_entries(entries: [Entry], ledger: Ledger, catalog: Catalog, waiting: [Size]) -> Bool {
  entries.size <= ledger.taken.size and every step, entry in entries {
    entry.amount == ledger.taken[step].cost
      and (waiting.has(step) or has_replacements(entry.measures, step, ledger, catalog))
  }
}

spec fn has_replacements(
  measures: Set<Size>,
  step: Size,
  ledger: Ledger,
  catalog: Catalog,
) -> Bool {
  ledger.is_replaced.get(step) == true or every at, remedy in catalog.remedies {
    measures.has(at) or ledger.is_needed_despite(step, remedy)
  }
}

// No measure that the budget covers is passed over for its bound.
pub proof fn no_refund_exceeds_its_bound(bounds: RefundBounds, ledger: Ledger, catalog: Catalog) {
  require bounds.is_up_to_date(ledger, catalog)

  claim every measure, next in catalog.remedies {
    spent_on(ledger.taken + [next]) >= ledger.spent + next.cost - bounds.tally.totals[measure]
  } by {
    step_bounds =
      bounds.tally.entries.map(entry => if entry.measures.has(measure) { entry.amount } else { 0 })

    a_refund_is_at_most_what_its_steps_could_give(ledger, next, step_bounds)
  }
}

pub proof fn only_matched_steps_fall_behind(
  bounds: RefundBounds,
  before: Ledger,
  after: Ledger,
  matched: [Size],
  catalog: Catalog,
) {
  require bounds.is_up_to_date(before, catalog), after.differs_only_in(before, matched)

  claim bounds.is_behind_only_in(matched, after, catalog)
}
