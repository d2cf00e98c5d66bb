// Takes a plan's steps one at a time. Working out every measure's gain and refund afresh would take
// time for the whole city at each step, so a Planner keeps four things that follow from each other:
//
// - The ledger has the steps so far, says which are replaced, and works out a measure's refund.
// - The outlook has each measure's gain, which is how many more homes it would bring under.
// - The bounds have the most that each measure's refund could be.
// - The ranking has an offer for each measure that gains any homes, made from its gain and bound.
//
// The ranking proposes the best buy, and the ledger says whether the budget really covers it. The
// step then goes into the ledger, the outlook and the bounds. The last two each return the measures
// that it affects, and just those get new offers.

part proofs/planner

import ./ledger { Ledger, cuts_further, spent_on }
import ./measures { Catalog, Measure, Remedy }
import ./outlook { Outlook }
import ./ranking { Offer, Ranking }
import ./refund_bounds { RefundBounds, no_refund_exceeds_its_bound, only_matched_steps_fall_behind }
import ./survey { Survey }

pub data Step {
  // The measure's position in your list, and the homes that it brings under on top of earlier
  // steps.
  measure: Int,
  homes: Int,

  // Whether a later step made this one needless. It isn't paid for then, but its homes still count.
  is_replaced: Bool,
}

pub type Planner {
  pub readonly survey: Survey,
  pub readonly catalog: read Catalog,
  pub readonly budget: Int,
  pub readonly ledger: Ledger,
  pub readonly outlook: Outlook,
  bounds: RefundBounds,
  ranking: Ranking,
}
  claim @ledger.spent <= @budget

  // The four parts are in step.
  claim identical(@ledger.taken, @outlook.cuts.taken) and @outlook.is_up_to_date(@survey, @catalog)
  claim @bounds.is_up_to_date(@ledger, @catalog)
  claim are_current(@ranking.offers, @catalog, @outlook, @bounds)

pub fn Planner.new(survey: Survey, catalog: Catalog, budget: Int) -> Planner {
  proved require budget >= 0

  claim result.is_for(survey, catalog, budget) and result.ledger.taken.size == 0

  (outlook, bounds) = (Outlook.new(survey, catalog), RefundBounds.new(catalog))
  ranking = Ranking.new(
    List.filled_by(catalog.remedies.size, measure => offer_for(measure, catalog, outlook, bounds)),
    catalog.remedies.map(remedy => remedy.cost),
  )

  Planner { survey, catalog, budget, ledger: Ledger.new(), outlook, bounds, ranking }
}

// Of the measures that the budget covers, takes the one that gains the most homes for its full
// cost. Returns none if none of them gains any.
pub fn Planner.take_step(edit self) -> Step? {
  spec taken = (old self).ledger.taken

  claim @is_for(old @survey, old @catalog, old @budget)
  claim match result {
    some(step) => step.is_best_buy(@survey, @catalog.remedies, taken, @budget)
      and identical(@ledger.taken, taken + [@catalog.remedies[step.measure]])
    none =>
      is_finished(@survey, @catalog.remedies, taken, @budget) and identical(@ledger.taken, taken)
  }

  proof no_refund_exceeds_its_bound(@bounds, @ledger, @catalog)
  best = try_offers(edit @ranking, @catalog, @ledger, @budget)
  proof the_best_offer_is_the_best_buy(
    best, @ranking.offers, @survey, @catalog.remedies, @ledger.taken, @budget,
  )

  Offer { measure, homes, .. } = try best
  proof a_gain_needs_a_further_cut(@survey, @ledger.taken, @catalog.remedies[measure])
  @record(@catalog.remedies[measure])
  Step { measure, homes, is_replaced: false }
}

// Tries offers from the best down, and returns the first that the budget really covers. Each that
// falls short is withdrawn to get at the next, and put back afterward.
fn try_offers(edit ranking: Ranking, catalog: Catalog, ledger: Ledger, budget: Int) -> Offer? {
  proved require no_min_price_is_too_high(ranking.offers, catalog, ledger)

  claim ranking.offers == old ranking.offers
  claim is_best_of(result, ranking.offers, catalog.remedies, ledger.taken, budget)

  money = budget - ledger.spent
  var withdrawn = List<Offer>(), best = ranking.best_within(money)
  while best is some(offer) and not ledger.covers(catalog.remedies[offer.measure], money) {
    // Every offer is still in the ranking, or is withdrawn and known not to be covered.
    invariant are_withdrawn(withdrawn, ranking.offers, old ranking.offers)
    invariant ranking.is_best_within(best, money)
    invariant every short in withdrawn {
      not is_covered(catalog.remedies[short.measure], ledger.taken, budget)
    }

    ranking.put(offer.measure, none)
    withdrawn.push(offer)
    best = ranking.best_within(money)
  }

  for at, offer in withdrawn {
    invariant are_withdrawn(withdrawn[at..], ranking.offers, old ranking.offers)

    ranking.put(offer.measure, offer)
  }

  best
}

// Adds a step to the ledger, and brings the other three parts up to date.
fn Planner.record(edit self, next: Remedy) {
  proved require cuts_further(next, @ledger.taken) and is_covered(next, @ledger.taken, @budget)

  claim @is_for(old @survey, old @catalog, old @budget)
  claim identical(@ledger.taken, (old self).ledger.taken + [next])

  spec before = @ledger
  matched = @ledger.add(next)
  proof only_matched_steps_fall_behind(@bounds, before, @ledger, matched, @catalog)

  with_new_gains = @outlook.apply(@survey, @catalog, next)
  renew_offers(edit @ranking, with_new_gains, @catalog, @outlook, @bounds)

  with_new_bounds = @bounds.update(@ledger, @catalog, matched)
  renew_offers(edit @ranking, with_new_bounds, @catalog, @outlook, @bounds)
}

fn renew_offers(
  edit ranking: Ranking,
  measures: Set<Size>,
  catalog: Catalog,
  outlook: Outlook,
  bounds: RefundBounds,
) {
  proved require ranking.offers.size == catalog.remedies.size
    and every at, offer in ranking.offers {
      measures.has(at) or is_current(offer, at, catalog, outlook, bounds)
    }

  claim are_current(ranking.offers, catalog, outlook, bounds)

  for measure in measures {
    invariant ranking.offers.size == catalog.remedies.size and every at, offer in ranking.offers {
      _rest.has(at) or is_current(offer, at, catalog, outlook, bounds)
    }

    ranking.put(measure, offer_for(measure, catalog, outlook, bounds))
  }
}

// A measure that gains no homes isn't on offer.
fn offer_for(measure: Size, catalog: Catalog, outlook: Outlook, bounds: RefundBounds) -> Offer? {
  claim is_current(result, measure, catalog, outlook, bounds)

  (homes, cost) = (outlook.gains.totals[measure], catalog.remedies[measure].cost)
  min_price = cost - bounds.tally.totals[measure]
  if homes > 0 { Offer { measure, homes, cost, min_price } } else { none }
}

pub spec fn Planner.is_for(self, survey: Survey, catalog: Catalog, budget: Int) -> Bool {
  identical(@survey, survey) and identical(@catalog, catalog) and @budget == budget
}

// No measure that the budget covers brings another home under.
pub spec fn is_finished(
  survey: Survey,
  measures: [Measure],
  taken: [Measure],
  budget: Int,
) -> Bool {
  every other in measures {
    not is_covered(other, taken, budget) or survey.gain(taken, other) <= 0
  }
}

// What remains and what the measure gives back are together at least its cost.
spec fn is_covered(next: Measure, taken: [Measure], budget: Int) -> Bool {
  spent_on(taken + [next]) <= budget
}

// The step brings under the homes that it says, and no measure that the budget covers beats it.
pub spec fn Step.is_best_buy(
  self,
  survey: Survey,
  measures: [Measure],
  taken: [Measure],
  budget: Int,
) -> Bool {
  chosen = measures.get(@measure) else return false
  0 < @homes
    and @homes == survey.gain(taken, chosen)
    and is_covered(chosen, taken, budget)
    and every at, other in measures {
      not is_covered(other, taken, budget)
        or is_no_worse(@homes, chosen.cost, @measure, survey.gain(taken, other), other.cost, at)
    }
}

spec fn is_no_worse(
  homes: Int,
  cost: Int,
  at: Int,
  other_homes: Int,
  other_cost: Int,
  other_at: Int,
) -> Bool {
  if homes * other_cost != other_homes * cost { return homes * other_cost > other_homes * cost }
  if homes != other_homes { homes > other_homes } else { at <= other_at }
}
