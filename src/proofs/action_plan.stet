part of action_plan

import ../ledger { cost_without, cuts_further, gives, replacing_loses_no_cut }
import ../measures { energy_after }

spec fn are_current(
  offers: [Offer],
  catalog: Catalog,
  outlook: Outlook,
  bounds: RefundBounds,
) -> Bool {
  offers.size == catalog.remedies.size and every at, offer in offers {
    offer.measure == at and is_current(offer, catalog, outlook, bounds)
  }
}

spec fn is_current(offer: Offer, catalog: Catalog, outlook: Outlook, bounds: RefundBounds) -> Bool {
  bound = bounds.tally.totals.get(offer.measure) else return false
  outlook.gains.totals.get(offer.measure) == offer.homes
    and catalog.remedies.get(offer.measure)?.cost == offer.cost
    and if offer.homes > 0 { offer.price == offer.cost - bound }
}

spec fn no_price_is_too_high(offers: [Offer], catalog: Catalog, ledger: Ledger) -> Bool {
  offers.size == catalog.remedies.size and every at, next in catalog.remedies {
    offers[at].cost == next.cost
      and if offers[at].homes > 0 {
        ledger.spent + offers[at].price <= spent_on(ledger.taken + [next])
      }
  }
}

spec fn only_prices_differ(offers: [Offer], before: [Offer], stale: Set<Size>) -> Bool {
  offers.size == before.size and every at, offer in offers {
    offer == Offer { ..before[at], price: offer.price }
      and (stale.has(offer.measure) or offer.price == before[at].price)
  }
}

spec fn is_best_of(
  best: Size?,
  offers: [Offer],
  remedies: [Remedy],
  taken: [Measure],
  budget: Int,
) -> Bool {
  offers.size == remedies.size
    and if best is some(chosen) {
      chosen < offers.size
        and offers[chosen].homes > 0
        and is_covered(remedies[chosen], taken, budget)
    }
    and every at, offer in offers {
      if offer.homes > 0 and is_covered(remedies[at], taken, budget) {
        best is some(chosen) and not offer.beats(offers[chosen])
      }
    }
}

proof fn current_prices_are_low_enough(
  offers: [Offer],
  catalog: Catalog,
  outlook: Outlook,
  bounds: RefundBounds,
  ledger: Ledger,
) {
  require are_current(offers, catalog, outlook, bounds), bounds.is_up_to_date(ledger, catalog)

  claim no_price_is_too_high(offers, catalog, ledger)

  no_refund_exceeds_its_bound(bounds, ledger, catalog)
}

proof fn the_best_offer_is_the_best_buy(
  best: Size?,
  offers: [Offer],
  survey: Survey,
  remedies: [Remedy],
  taken: [Measure],
  budget: Int,
) {
  require is_best_of(best, offers, remedies, taken, budget)
  require every at, offer in offers {
    offer.measure == at
      and offer.cost == remedies[at].cost
      and offer.homes == survey.gain(taken, remedies[at])
  }

  claim match best {
    some(measure) => Step { measure, homes: offers[measure].homes, is_replaced: false }.is_best_buy(
      survey, remedies, taken, budget,
    )
    none => every other in remedies {
      not is_covered(other, taken, budget) or survey.gain(taken, other) <= 0
    }
  }
}

proof fn the_same_cuts_leave_as_much(survey: Survey, one: [Measure], other: [Measure]) {
  require every source: Int { largest_cut(one, source) == largest_cut(other, source) }

  claim survey.homes_over(one) == survey.homes_over(other)

  prove every mix in survey.mixes { energy_after(mix, one) == energy_after(mix, other) }
}

proof fn a_gain_needs_a_further_cut(survey: Survey, taken: [Remedy], next: Remedy) {
  require survey.gain(taken, next) > 0

  claim cuts_further(next, taken)

  if not cuts_further(next, taken) { the_same_cuts_leave_as_much(survey, taken, taken + [next]) }
}

proof fn replacing_changes_no_choice(
  steps: [Step],
  as_taken: [Step],
  survey: Survey,
  measures: [Measure],
  budget: Int,
) {
  require steps.size == as_taken.size and are_best_buys(as_taken, survey, measures, budget)
  require every at, step in steps {
    step.measure == as_taken[at].measure and step.homes == as_taken[at].homes
  }

  claim identical(taken_by(steps, measures), taken_by(as_taken, measures))
  claim are_best_buys(steps, survey, measures, budget)
  claim steps.sum(step => step.homes) == as_taken.sum(step => step.homes)

  if steps.size > 0 {
    replacing_changes_no_choice(
      steps[..steps.size - 1],
      as_taken[..steps.size - 1],
      survey,
      measures,
      budget,
    )
  }
}

proof fn each_step_takes_a_measure(steps: [Step], measures: [Measure]) {
  require every step in steps { 0 <= step.measure < measures.size }

  claim taken_by(steps, measures).size == steps.size
  claim every at, step in steps {
    identical(taken_by(steps, measures)[at], measures[step.measure])
  }

  if steps.size > 0 { each_step_takes_a_measure(steps[..steps.size - 1], measures) }
}

proof fn kept_steps_cost(steps: [Step], measures: [Measure], is_replaced: [Bool]) {
  require every at, step in steps {
    0 <= step.measure < measures.size and is_replaced.get(at) == step.is_replaced
  }

  claim cost_of(kept_by(steps, measures)) == cost_without(taken_by(steps, measures), is_replaced)

  if steps.size > 0 {
    each_step_takes_a_measure(steps, measures)
    kept_steps_cost(steps[..steps.size - 1], measures, is_replaced)
  }
}

proof fn kept_steps_give_every_cut(steps: [Step], remedies: [Remedy]) {
  require every step in steps { 0 <= step.measure < remedies.size }
  require steps.map(step => step.is_replaced) == replaced_among(taken_by(steps, remedies))

  claim every source: Int {
    largest_cut(kept_by(steps, remedies), source) == largest_cut(taken_by(steps, remedies), source)
  } by {
    each_step_takes_a_measure(steps, remedies)
    taken = taken_by(steps, remedies)
    cut = largest_cut(taken, source)
    if cut > 0 { replacing_loses_no_cut(taken, source, cut) }
  }
}
