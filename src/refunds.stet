// Keeps track of the most that each measure could give back as a plan goes on. A refund takes time
// for all the measure's sources, so it's only worked out where it could make the measure covered.

import ./ledger { Ledger }
import ./measures { Catalog }
import ./tally { Tally }

pub type Refunds {
  // Each step's cost counts toward the measures that could replace it.
  pub readonly limits: Tally,

  // For a step and a measure, how many of the step's sources were found not to stand in its way.
  searched: Map<(Size, Size), Size>,
}

pub fn Refunds.new(catalog: Catalog) -> Refunds {
  Refunds { limits: Tally.of([], catalog.remedies.size), searched: Map() }
}

// Catches up with the ledger's last step. `matched` is what adding that step returned. Adds the
// measures whose limits may change to `stale`.
pub fn Refunds.update(
  edit self,
  ledger: Ledger,
  catalog: Catalog,
  matched: [Size],
  edit stale: Set<Size>,
) {
  last = ledger.taken.size - 1
  @limits.push(ledger.taken[last].cost)
  for step in matched + [last] {
    @limits.assign(step, replacements_for(step, ledger, catalog, edit @searched), edit stale)
  }
}

// Returns the measures that give as large a cut to every source that relies on the step. A search
// goes on from where it stopped, so a citywide step isn't gone through again for each street.
fn replacements_for(
  step: Size,
  ledger: Ledger,
  catalog: Catalog,
  edit searched: Map<(Size, Size), Size>,
) -> Set<Size> {
  var replacements = Set<Size>()
  if ledger.is_replaced[step] { return replacements }

  own = ledger.taken[step]
  anchor = ledger.anchor_of(step)
  candidates = catalog.by_source.at(own.sources[anchor]) else return replacements
  for measure in candidates {
    if catalog.remedies[measure].cut < own.cut { continue }

    edit from = searched.get_or_insert((step, measure), anchor)
    left_out = own.sources[from..].find_where(source => {
      not catalog.by_source.has(source, measure) and ledger.relies_on(source, step)
    })

    if left_out is some(at) {
      from += at
    } else {
      from = own.sources.size
      replacements.add(measure)
    }
  }

  replacements
}
