// Keeps track of the most that each measure could give back as a plan goes on. A refund takes time
// for all the measure's sources, so it's only worked out where it could make the measure covered.

import ./ledger { Ledger, no_refund_is_over_its_limits, spent_on }
import ./measures { Catalog }
import ./tally { Entry, Tally }

pub type Refunds {
  // Each step's cost counts toward the measures that could replace it.
  pub readonly limits: Tally,

  // For a step and a measure, how many of the step's sources were found not to stand in its way.
  searched: Map<(Size, Size), Size>,
}

pub fn Refunds.new(catalog: Catalog) -> Refunds {
  claim result.limits.entries.size == 0 and result.limits.totals.size == catalog.remedies.size

  Refunds { limits: Tally.of([], catalog.remedies.size), searched: Map() }
}

// Catches up with the ledger's last step. `matched` is what adding that step returned. Adds the
// measures whose limits may change to `stale`.
pub fn Refunds.update(
  edit self,
  ledger: Ledger,
  catalog: Catalog,
  matched: [Size],
  edit stale: Set<Size>,
) {
  proved require @is_behind_only_in(matched, ledger, catalog)

  claim @is_up_to_date(ledger, catalog)
  claim @limits.differs_only_in(old @limits, stale) and stale.has_all(old stale)

  last = ledger.taken.size - 1
  @limits.push(ledger.taken[last].cost)
  changed = matched + [last]
  for at, step in changed {
    invariant are_entries(@limits.entries, ledger, catalog, changed[at..])

    @limits.assign(step, replacements_for(step, ledger, catalog, edit @searched), edit stale)
  }
}

// Returns the measures that give as large a cut to every source that relies on the step. A search
// goes on from where it stopped, so a citywide step isn't gone through again for each street.
fn replacements_for(
  step: Size,
  ledger: Ledger,
  catalog: Catalog,
  edit searched: Map<(Size, Size), Size>,
) -> Set<Size> {
  require step < ledger.taken.size

  claim has_replacements(result, step, ledger, catalog)

  var replacements = Set<Size>()
  if ledger.is_replaced[step] { return replacements }

  own = ledger.taken[step]
  anchor = ledger.anchor_of(step)
  candidates = catalog.by_source.at(own.sources[anchor]) else panic("the step is a measure")
  for measure in candidates {
    invariant every at, remedy in catalog.remedies {
      _rest.has(at) or replacements.has(at) or ledger.outlasts(step, remedy)
    }

    if catalog.remedies[measure].cut < own.cut { continue }

    edit from = searched.get_or_insert((step, measure), anchor)
    left_out = own.sources[from..].find_where(source => {
      not catalog.by_source.has(source, measure) and ledger.relies_on(source, step)
    })

    if left_out is some(at) {
      from += at
    } else {
      from = own.sources.size
      replacements.add(measure)
    }
  }

  replacements
}

pub spec fn Refunds.is_up_to_date(self, ledger: Ledger, catalog: Catalog) -> Bool {
  @limits.totals.size == catalog.remedies.size
    and @limits.entries.size == ledger.taken.size
    and are_entries(@limits.entries, ledger, catalog, [])
}

pub spec fn Refunds.is_behind_only_in(
  self,
  matched: [Size],
  ledger: Ledger,
  catalog: Catalog,
) -> Bool {
  @limits.totals.size == catalog.remedies.size
    and @limits.entries.size + 1 == ledger.taken.size
    and are_entries(@limits.entries, ledger, catalog, matched)
}

spec fn are_entries(entries: [Entry], ledger: Ledger, catalog: Catalog, waiting: [Size]) -> Bool {
  entries.size <= ledger.taken.size and every step, entry in entries {
    entry.amount == ledger.taken[step].cost
      and (waiting.has(step) or has_replacements(entry.measures, step, ledger, catalog))
  }
}

spec fn has_replacements(
  measures: Set<Size>,
  step: Size,
  ledger: Ledger,
  catalog: Catalog,
) -> Bool {
  ledger.is_replaced.get(step) == true
    or every at, remedy in catalog.remedies { measures.has(at) or ledger.outlasts(step, remedy) }
}

// No measure that the budget covers is passed over for its limit.
pub proof fn no_refund_is_over_its_limit(refunds: Refunds, ledger: Ledger, catalog: Catalog) {
  require refunds.is_up_to_date(ledger, catalog)

  claim every measure, next in catalog.remedies {
    spent_on(ledger.taken + [next]) >= ledger.spent + next.cost - refunds.limits.totals[measure]
  } by {
    limits = refunds.limits.entries.map(entry => if entry.measures.has(measure) {
      entry.amount
    } else {
      0
    })

    no_refund_is_over_its_limits(ledger, next, limits)
  }
}

pub proof fn only_matched_steps_fall_behind(
  refunds: Refunds,
  before: Ledger,
  after: Ledger,
  matched: [Size],
  catalog: Catalog,
) {
  require refunds.is_up_to_date(before, catalog), after.differs_only_in(before, matched)

  claim refunds.is_behind_only_in(matched, after, catalog)
}
