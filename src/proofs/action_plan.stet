part of action_plan

import ../ledger { cost_without, cuts_further, gives, replacing_loses_no_cut }
import ../measures { energy_after }

// Each offer is made from its measure's gain and bound as they are now, unless it's `waiting`.
spec fn are_current(
  offers: [Offer?],
  catalog: Catalog,
  outlook: Outlook,
  bounds: RefundBounds,
  waiting: [Size],
) -> Bool {
  offers.size == catalog.remedies.size and every measure, offer in offers {
    waiting.has(measure) or is_current(offer, measure, catalog, outlook, bounds)
  }
}

spec fn is_current(
  offer: Offer?,
  measure: Size,
  catalog: Catalog,
  outlook: Outlook,
  bounds: RefundBounds,
) -> Bool {
  bound = bounds.tally.totals.get(measure) else return false
  gain = outlook.gains.totals.get(measure) else return false
  own = offer else return gain <= 0
  own.measure == measure
    and 0 < own.homes
    and own.homes == gain
    and catalog.remedies.get(measure)?.cost == own.cost
    and own.min_price == own.cost - bound
}

proof fn the_best_offer_is_the_best_buy(
  best: Offer?,
  offers: [Offer?],
  survey: Survey,
  remedies: [Remedy],
  taken: [Measure],
  budget: Int,
) {
  require offers.size == remedies.size and every at, offer in offers {
    gain = survey.gain(taken, remedies[at])
    match offer {
      some(own) =>
        own.measure == at and own.cost == remedies[at].cost and 0 < gain and own.homes == gain
      none => gain <= 0
    }
  }

  require if best is some(chosen) {
    chosen.measure < offers.size
      and offers[chosen.measure] == chosen
      and is_covered(remedies[chosen.measure], taken, budget)
  }

  require every at, offer in offers {
    if offer is some(own) and is_covered(remedies[at], taken, budget) {
      best is some(chosen) and not own.beats(chosen)
    }
  }

  claim match best {
    some(chosen) => Step {
      measure: chosen.measure,
      homes: chosen.homes,
      is_replaced: false,
    }.is_best_buy(survey, remedies, taken, budget)
    none => every other in remedies {
      not is_covered(other, taken, budget) or survey.gain(taken, other) <= 0
    }
  }
}

proof fn the_same_cuts_leave_as_much(survey: Survey, one: [Measure], other: [Measure]) {
  require every source: Int { largest_cut(one, source) == largest_cut(other, source) }

  claim survey.homes_over(one) == survey.homes_over(other)

  prove every mix in survey.mixes { energy_after(mix, one) == energy_after(mix, other) }
}

proof fn a_gain_needs_a_further_cut(survey: Survey, taken: [Remedy], next: Remedy) {
  require survey.gain(taken, next) > 0

  claim cuts_further(next, taken)

  if not cuts_further(next, taken) { the_same_cuts_leave_as_much(survey, taken, taken + [next]) }
}

proof fn replacing_changes_no_choice(
  steps: [Step],
  as_taken: [Step],
  survey: Survey,
  measures: [Measure],
  budget: Int,
) {
  require steps.size == as_taken.size and are_best_buys(as_taken, survey, measures, budget)
  require every at, step in steps {
    step.measure == as_taken[at].measure and step.homes == as_taken[at].homes
  }

  claim identical(taken_by(steps, measures), taken_by(as_taken, measures))
  claim are_best_buys(steps, survey, measures, budget)
  claim steps.sum(step => step.homes) == as_taken.sum(step => step.homes)

  if steps.size > 0 {
    replacing_changes_no_choice(
      steps[..steps.size - 1],
      as_taken[..steps.size - 1],
      survey,
      measures,
      budget,
    )
  }
}

proof fn each_step_takes_a_measure(steps: [Step], measures: [Measure]) {
  require every step in steps { 0 <= step.measure < measures.size }

  claim taken_by(steps, measures).size == steps.size
  claim every at, step in steps {
    identical(taken_by(steps, measures)[at], measures[step.measure])
  }

  if steps.size > 0 { each_step_takes_a_measure(steps[..steps.size - 1], measures) }
}

proof fn kept_steps_cost(steps: [Step], measures: [Measure], is_replaced: [Bool]) {
  require every at, step in steps {
    0 <= step.measure < measures.size and is_replaced.get(at) == step.is_replaced
  }

  claim cost_of(kept_by(steps, measures)) == cost_without(taken_by(steps, measures), is_replaced)

  if steps.size > 0 {
    each_step_takes_a_measure(steps, measures)
    kept_steps_cost(steps[..steps.size - 1], measures, is_replaced)
  }
}

proof fn kept_steps_give_every_cut(steps: [Step], remedies: [Remedy]) {
  require every step in steps { 0 <= step.measure < remedies.size }
  require steps.map(step => step.is_replaced) == replaced_among(taken_by(steps, remedies))

  claim every source: Int {
    largest_cut(kept_by(steps, remedies), source) == largest_cut(taken_by(steps, remedies), source)
  } by {
    each_step_takes_a_measure(steps, remedies)
    taken = taken_by(steps, remedies)
    cut = largest_cut(taken, source)
    if cut > 0 { replacing_loses_no_cut(taken, source, cut) }
  }
}
