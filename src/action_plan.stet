// Says which streets to quiet first.

part proofs/action_plan

import ./census { Loudest }
import ./ledger { Ledger, are_all_needed, replaced_among, spent_on }
import ./measures { Catalog, Measure, Remedy, largest_cut }
import ./outlook { Outlook }
import ./ranking { Offer, Ranking }
import ./refund_bounds { RefundBounds, no_refund_exceeds_its_bound, only_matched_steps_fall_behind }
import ./survey { Blame, Survey }

pub data ActionPlan {
  // The homes whose loudest wall is at or above the limit, before any measure.
  homes_over: Int,

  // The sources that those homes are blamed on, most first and then by lower number.
  blame: List<Blame>,

  // For each measure, in their order, the homes that it alone would bring under.
  worths: List<Int>,

  // The steps, in order. Carry out those that aren't replaced.
  steps: List<Step>,

  // What the steps that aren't replaced cost together, and the homes that are over after them.
  spent: Int,
  homes_still_over: Int,

  // For each group of homes, in their order, its loudest listening point after the steps.
  loudest_after: List<Loudest>,
}

pub data Step {
  // The measure's position in your list, and the homes that it brings under on top of earlier
  // steps.
  measure: Int,
  homes: Int,

  // Whether a later step made this one needless. It isn't paid for then, but its homes still count.
  is_replaced: Bool,
}

pub fn ActionPlan.of(survey: Survey, catalog: Catalog, budget: Int) -> ActionPlan {
  proved require budget >= 0

  claim result.spent == cost_of(kept_by(result.steps, catalog.remedies))
  claim result.spent <= budget
  claim result.homes_over == result.steps.sum(step => step.homes) + result.homes_still_over
  claim result.is_plan_for(survey, catalog.remedies, budget)
  claim result.loses_no_cut(catalog.remedies) and result.wastes_no_step(catalog.remedies)

  blame = survey.blame()
  homes_over = blame.sum(one => one.homes)
  var outlook = Outlook.new(survey, catalog)
  worths = copy outlook.gains.totals

  var steps = List<Step>(), ledger = Ledger.new(), bounds = RefundBounds.new(catalog)
  var ranking = Ranking.new(
    List.filled_by(worths.size, measure => offer_for(measure, catalog, outlook, bounds)),
    catalog.remedies.map(remedy => remedy.cost),
  )

  prove are_current(ranking.offers, catalog, outlook, bounds, [])
  loop {
    invariant ledger.spent <= budget and identical(ledger.taken, outlook.cuts.taken)
    invariant ledger.taken.size == steps.size
    invariant every step in steps { 0 <= step.measure < catalog.remedies.size }
    invariant identical(outlook.cuts.taken, taken_by(steps, catalog.remedies))
    invariant outlook.is_up_to_date(survey, catalog)
    invariant bounds.is_up_to_date(ledger, catalog)
    invariant are_current(ranking.offers, catalog, outlook, bounds, [])
    invariant are_best_buys(steps, survey, catalog.remedies, budget)
    invariant homes_over - steps.sum(step => step.homes) == survey.homes_over(outlook.cuts.taken)

    money = budget - ledger.spent
    best = ranking.search(money, offer => ledger.covers(catalog.remedies[offer.measure], money))
    proof no_refund_exceeds_its_bound(bounds, ledger, catalog)
    proof the_best_offer_is_the_best_buy(
      best, ranking.offers, survey, catalog.remedies, ledger.taken, budget,
    )
    Offer { measure, homes, .. } = best else break

    proof a_gain_needs_a_further_cut(survey, ledger.taken, catalog.remedies[measure])
    steps.push(Step { measure, homes, is_replaced: false })
    spec before = ledger
    matched = ledger.add(catalog.remedies[measure])
    proof only_matched_steps_fall_behind(bounds, before, ledger, matched, catalog)
    var stale = Set<Size>()
    bounds.update(ledger, catalog, matched, edit stale)
    outlook.apply(survey, catalog, catalog.remedies[measure], edit stale)
    refresh(edit ranking, stale.keys(), catalog, outlook, bounds)
  }

  spec as_taken = steps
  for at, edit step in steps { step.is_replaced = ledger.is_replaced[at] }
  proof replacing_changes_no_choice(steps, as_taken, survey, catalog.remedies, budget)
  proof kept_steps_cost(steps, catalog.remedies, ledger.is_replaced)
  proof kept_steps_give_every_cut(steps, catalog.remedies)

  ActionPlan {
    homes_over,
    blame,
    worths,
    steps,
    spent: ledger.spent,
    homes_still_over: homes_over - steps.sum(step => step.homes),
    loudest_after: survey.homes.map(group => survey.loudest(group, outlook.cuts)),
  }
}

fn refresh(
  edit ranking: Ranking,
  stale: [Size],
  catalog: Catalog,
  outlook: Outlook,
  bounds: RefundBounds,
) {
  proved require are_current(ranking.offers, catalog, outlook, bounds, stale)

  claim are_current(ranking.offers, catalog, outlook, bounds, [])

  for at, measure in stale {
    invariant are_current(ranking.offers, catalog, outlook, bounds, stale[at..])

    ranking.put(measure, offer_for(measure, catalog, outlook, bounds))
  }
}

// A measure that gains no homes isn't on offer.
fn offer_for(measure: Size, catalog: Catalog, outlook: Outlook, bounds: RefundBounds) -> Offer? {
  claim is_current(result, measure, catalog, outlook, bounds)

  (homes, cost) = (outlook.gains.totals[measure], catalog.remedies[measure].cost)
  min_price = cost - bounds.tally.totals[measure]
  if homes > 0 { Offer { measure, homes, cost, min_price } } else { none }
}

pub spec fn ActionPlan.is_plan_for(self, survey: Survey, measures: [Measure], budget: Int) -> Bool {
  taken = taken_by(@steps, measures)
  @homes_over == survey.homes_over([])
    and survey.has_blame(@blame)
    and @worths.size == measures.size
    and every at, measure in measures { @worths[at] == survey.gain([], measure) }
    and are_best_buys(@steps, survey, measures, budget)
    and @steps.map(step => step.is_replaced) == replaced_among(taken)
    and every other in measures {
      not is_covered(other, taken, budget) or survey.gain(taken, other) <= 0
    }
    and @homes_still_over == survey.homes_over(taken)
    and @loudest_after.size == survey.homes.size
    and every at, loudest in @loudest_after {
      survey.is_loudest(loudest.listener, survey.homes[at], taken)
        and loudest.level == survey.level_after(loudest.listener, taken)
    }
}

// The steps that are carried out give each source the cut that the plan's counts and levels assume.
pub spec fn ActionPlan.loses_no_cut(self, measures: [Measure]) -> Bool {
  every source: Int {
    largest_cut(kept_by(@steps, measures), source)
      == largest_cut(taken_by(@steps, measures), source)
  }
}

// Each step that's paid for gives some source a larger cut than any other such step does.
pub spec fn ActionPlan.wastes_no_step(self, measures: [Measure]) -> Bool {
  are_all_needed(taken_by(@steps, measures), @steps.map(step => step.is_replaced))
}

// What remains and what the measure gives back are together at least its cost.
spec fn is_covered(next: Measure, taken: [Measure], budget: Int) -> Bool {
  spent_on(taken + [next]) <= budget
}

spec fn are_best_buys(steps: [Step], survey: Survey, measures: [Measure], budget: Int) -> Bool {
  last = steps.last() else return true
  earlier = steps[..steps.size - 1]
  are_best_buys(earlier, survey, measures, budget)
    and last.is_best_buy(survey, measures, taken_by(earlier, measures), budget)
}

// The step brings under the homes that it says, and no measure that the budget covers beats it.
spec fn Step.is_best_buy(
  self,
  survey: Survey,
  measures: [Measure],
  taken: [Measure],
  budget: Int,
) -> Bool {
  chosen = measures.get(@measure) else return false
  0 < @homes
    and @homes == survey.gain(taken, chosen)
    and is_covered(chosen, taken, budget)
    and every at, other in measures {
      not is_covered(other, taken, budget)
        or is_no_worse(@homes, chosen.cost, @measure, survey.gain(taken, other), other.cost, at)
    }
}

spec fn is_no_worse(
  homes: Int,
  cost: Int,
  at: Int,
  other_homes: Int,
  other_cost: Int,
  other_at: Int,
) -> Bool {
  if homes * other_cost != other_homes * cost { return homes * other_cost > other_homes * cost }
  if homes != other_homes { homes > other_homes } else { at <= other_at }
}

pub spec fn cost_of(taken: [Measure]) -> Int { taken.sum(measure => measure.cost) }

// The measures that some steps take.
pub spec fn taken_by(steps: [Step], measures: [Measure]) -> [Measure] {
  steps.filter_map(step => measures.get(step.measure))
}

// The measures that are carried out.
pub spec fn kept_by(steps: [Step], measures: [Measure]) -> [Measure] {
  steps.filter_map(step => if step.is_replaced { none } else { measures.get(step.measure) })
}
