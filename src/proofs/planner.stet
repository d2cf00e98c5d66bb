part of planner

import ../measures { energy_after, largest_cut }

// Each offer is made from its measure's gain and bound as they are now.
spec fn are_current(
  offers: [Offer?],
  catalog: Catalog,
  outlook: Outlook,
  bounds: RefundBounds,
) -> Bool {
  offers.size == catalog.remedies.size
    and every measure, offer in offers { is_current(offer, measure, catalog, outlook, bounds) }
}

spec fn is_current(
  offer: Offer?,
  measure: Size,
  catalog: Catalog,
  outlook: Outlook,
  bounds: RefundBounds,
) -> Bool {
  bound = bounds.tally.totals.get(measure) else return false
  gain = outlook.gains.totals.get(measure) else return false
  own = offer else return gain <= 0
  own.measure == measure
    and 0 < own.homes
    and own.homes == gain
    and catalog.remedies.get(measure)?.cost == own.cost
    and own.min_price == own.cost - bound
}

// Says that the offers are as they were before, apart from those that are withdrawn.
spec fn are_withdrawn(withdrawn: [Offer], offers: [Offer?], before: [Offer?]) -> Bool {
  offers.size == before.size
    and every offer in withdrawn {
      offer.measure < before.size and before[offer.measure] == offer
    }
    and every at, offer in offers {
      offer == before[at] or (offer is none and withdrawn.any(one => one.measure == at))
    }
}

spec fn no_min_price_is_too_high(offers: [Offer?], catalog: Catalog, ledger: Ledger) -> Bool {
  offers.size == catalog.remedies.size and every at, next in catalog.remedies {
    if offers[at] is some(own) {
      own.measure == at and ledger.spent + own.min_price <= spent_on(ledger.taken + [next])
    }
  }
}

spec fn is_best_of(
  best: Offer?,
  offers: [Offer?],
  remedies: [Remedy],
  taken: [Measure],
  budget: Int,
) -> Bool {
  offers.size == remedies.size
    and if best is some(chosen) {
      chosen.measure < offers.size
        and offers[chosen.measure] == chosen
        and is_covered(remedies[chosen.measure], taken, budget)
    }
    and every at, offer in offers {
      if offer is some(own) and is_covered(remedies[at], taken, budget) {
        best is some(chosen) and not own.beats(chosen)
      }
    }
}

proof fn the_best_offer_is_the_best_buy(
  best: Offer?,
  offers: [Offer?],
  survey: Survey,
  remedies: [Remedy],
  taken: [Measure],
  budget: Int,
) {
  require offers.size == remedies.size and every at, offer in offers {
    gain = survey.gain(taken, remedies[at])
    match offer {
      some(own) =>
        own.measure == at and own.cost == remedies[at].cost and 0 < gain and own.homes == gain
      none => gain <= 0
    }
  }

  require is_best_of(best, offers, remedies, taken, budget)

  claim match best {
    some(chosen) => Step {
      measure: chosen.measure,
      homes: chosen.homes,
      is_replaced: false,
    }.is_best_buy(survey, remedies, taken, budget)
    none => is_finished(survey, remedies, taken, budget)
  }
}

proof fn the_same_cuts_leave_as_much(survey: Survey, one: [Measure], other: [Measure]) {
  require every source: Int { largest_cut(one, source) == largest_cut(other, source) }

  claim survey.homes_over(one) == survey.homes_over(other)

  prove every mix in survey.mixes { energy_after(mix, one) == energy_after(mix, other) }
}

proof fn a_gain_needs_a_further_cut(survey: Survey, taken: [Remedy], next: Remedy) {
  require survey.gain(taken, next) > 0

  claim cuts_further(next, taken)

  if not cuts_further(next, taken) { the_same_cuts_leave_as_much(survey, taken, taken + [next]) }
}
