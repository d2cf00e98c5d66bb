// Says which streets to quiet first.

part proofs/action_plan

import ./census { Loudest }
import ./ledger { Ledger, are_all_needed, no_refund_is_negative, replaced_among, spent_on }
import ./measures { Catalog, Measure, Remedy, largest_cut }
import ./outlook { Outlook }
import ./refunds { Refunds }
import ./survey { Blame, Survey }

pub data ActionPlan {
  // The homes whose loudest wall is at or above the limit, before any measure.
  homes_over: Int,

  // The sources that those homes are blamed on, most first and then by lower number.
  blame: List<Blame>,

  // For each measure, in their order, the homes that it alone would bring under.
  worths: List<Int>,

  // The steps, in order. Carry out those that aren't replaced.
  steps: List<Step>,

  // What the steps that aren't replaced cost together, and the homes that are over after them.
  spent: Int,
  homes_still_over: Int,

  // For each group of homes, in their order, its loudest listening point after the steps.
  loudest_after: List<Loudest>,
}

pub data Step {
  // The measure's position in your list, and the homes that it brings under on top of earlier
  // steps.
  measure: Int,
  homes: Int,

  // Whether a later step made this one needless. It isn't paid for then, but its homes still count.
  is_replaced: Bool,
}

pub fn ActionPlan.of(survey: Survey, catalog: Catalog, budget: Int) -> ActionPlan {
  proved require budget >= 0

  claim result.spent == cost_of(kept_by(result.steps, catalog.remedies))
  claim result.spent <= budget
  claim result.homes_over == result.steps.sum(step => step.homes) + result.homes_still_over
  claim result.is_plan_for(survey, catalog.remedies, budget)
  claim result.loses_no_cut(catalog.remedies) and result.wastes_no_step(catalog.remedies)

  blame = survey.blame()
  homes_over = blame.sum(one => one.homes)
  var outlook = Outlook.new(survey, catalog)
  worths = copy outlook.gains.totals

  var steps = List<Step>(), ledger = Ledger.new(), refunds = Refunds.new(catalog)
  while best_buy(catalog.remedies, outlook.gains.totals, refunds.limits.totals, ledger, budget)
      is some(measure) {
    invariant ledger.spent <= budget and identical(ledger.taken, outlook.cuts.taken)
    invariant ledger.taken.size == steps.size
    invariant every step in steps { 0 <= step.measure < catalog.remedies.size }
    invariant identical(outlook.cuts.taken, taken_by(steps, catalog.remedies))
    invariant outlook.is_up_to_date(survey, catalog)
    invariant are_best_buys(steps, survey, catalog.remedies, budget)
    invariant homes_over - steps.sum(step => step.homes) == survey.homes_over(outlook.cuts.taken)

    proof a_gain_needs_a_further_cut(survey, ledger.taken, catalog.remedies[measure])
    steps.push(Step { measure, homes: outlook.gains.totals[measure], is_replaced: false })
    matched = ledger.add(catalog.remedies[measure])
    refunds.update(ledger, catalog, matched)
    outlook.apply(survey, catalog, catalog.remedies[measure])
  }

  spec unmarked = steps
  for at, edit step in steps { step.is_replaced = ledger.is_replaced[at] }
  proof marks_change_no_step(steps, unmarked, survey, catalog.remedies, budget)
  proof kept_steps_cost(steps, catalog.remedies, ledger.is_replaced)
  proof kept_steps_give_every_cut(steps, catalog.remedies)

  ActionPlan {
    homes_over,
    blame,
    worths,
    steps,
    spent: ledger.spent,
    homes_still_over: homes_over - steps.sum(step => step.homes),
    loudest_after: survey.homes.map(group => survey.loudest(group, outlook.cuts)),
  }
}

// Of the measures that the budget covers, returns the one that gains the most homes for its full
// cost, or none if none of them gains any.
fn best_buy(
  remedies: [Remedy],
  gains: [Int],
  refund_limits: [Int],
  ledger: Ledger,
  budget: Int,
) -> Size? {
  proved require gains.size == remedies.size

  claim is_best_of(result, remedies, gains, ledger.taken, budget)

  prove every remedy in remedies {
    if remedy.cost <= budget - ledger.spent { is_covered(remedy, ledger.taken, budget) }
  } by {
    no_refund_is_negative(ledger, remedy)
  }

  money = budget - ledger.spent
  var best: Size? = none
  for measure, remedy in remedies {
    invariant if best is some(chosen) {
      chosen < remedies.size and gains[chosen] > 0 and remedies[chosen].cost <= money
    }

    invariant every at, other in remedies[..measure] {
      other.cost > money or is_no_better(at, best, remedies, gains)
    }

    if remedy.cost <= money and beats(measure, best, remedies, gains) { best = measure }
  }

  // A refund takes longer to work out, so these come last, when few of them can still win.
  for measure, remedy in remedies {
    invariant if best is some(chosen) {
      chosen < remedies.size
        and gains[chosen] > 0
        and is_covered(remedies[chosen], ledger.taken, budget)
    }

    invariant every at, other in remedies {
      if other.cost <= money or (at < measure and is_covered(other, ledger.taken, budget)) {
        is_no_better(at, best, remedies, gains)
      }
    }

    if money < remedy.cost <= money + refund_limits[measure]
        and beats(measure, best, remedies, gains) {
      if remedy.cost <= money + ledger.refund(remedy) { best = measure }
    }
  }

  best
}

// A tie goes to more homes, and then to the first.
fn beats(measure: Size, best: Size?, remedies: [Remedy], gains: [Int]) -> Bool {
  if gains[measure] <= 0 { return false }
  rival = best else return true
  lead = i128(gains[measure]) * remedies[rival].cost - i128(gains[rival]) * remedies[measure].cost
  if lead != 0 { return lead > 0 }
  if gains[measure] != gains[rival] { gains[measure] > gains[rival] } else { measure < rival }
}

spec fn is_best_of(
  best: Size?,
  remedies: [Remedy],
  gains: [Int],
  taken: [Measure],
  budget: Int,
) -> Bool {
  if gains.size < remedies.size { return false }
  every at, other in remedies {
    not is_covered(other, taken, budget) or is_no_better(at, best, remedies, gains)
  }
    and if best is some(chosen) {
      chosen < remedies.size and gains[chosen] > 0 and is_covered(remedies[chosen], taken, budget)
    }
}

spec fn is_no_better(at: Int, best: Size?, remedies: [Remedy], gains: [Int]) -> Bool {
  if not 0 <= at < remedies.size <= gains.size { return false }
  chosen = best else return gains[at] <= 0
  chosen < remedies.size
    and is_no_worse(gains[chosen], remedies[chosen].cost, chosen, gains[at], remedies[at].cost, at)
}

pub spec fn ActionPlan.is_plan_for(self, survey: Survey, measures: [Measure], budget: Int) -> Bool {
  taken = taken_by(@steps, measures)
  @homes_over == survey.homes_over([])
    and survey.has_blame(@blame)
    and @worths.size == measures.size
    and every at, measure in measures { @worths[at] == survey.gain([], measure) }
    and are_best_buys(@steps, survey, measures, budget)
    and @steps.map(step => step.is_replaced) == replaced_among(taken)
    and every other in measures {
      not is_covered(other, taken, budget) or survey.gain(taken, other) <= 0
    }
    and @homes_still_over == survey.homes_over(taken)
    and @loudest_after.size == survey.homes.size
    and every at, loudest in @loudest_after {
      survey.is_loudest(loudest.listener, survey.homes[at], taken)
        and loudest.level == survey.level_after(loudest.listener, taken)
    }
}

// The steps that are carried out give each source the cut that the plan's counts and levels assume.
pub spec fn ActionPlan.loses_no_cut(self, measures: [Measure]) -> Bool {
  every source: Int {
    largest_cut(kept_by(@steps, measures), source)
      == largest_cut(taken_by(@steps, measures), source)
  }
}

// Each step that's paid for gives some source a larger cut than any other such step does.
pub spec fn ActionPlan.wastes_no_step(self, measures: [Measure]) -> Bool {
  are_all_needed(taken_by(@steps, measures), @steps.map(step => step.is_replaced))
}

// What remains and what the measure gives back are together at least its cost.
spec fn is_covered(next: Measure, taken: [Measure], budget: Int) -> Bool {
  spent_on(taken + [next]) <= budget
}

spec fn are_best_buys(steps: [Step], survey: Survey, measures: [Measure], budget: Int) -> Bool {
  last = steps.last() else return true
  earlier = steps[..steps.size - 1]
  are_best_buys(earlier, survey, measures, budget)
    and last.is_best_buy(survey, measures, taken_by(earlier, measures), budget)
}

// The step brings under the homes that it says, and no measure that the budget covers beats it.
spec fn Step.is_best_buy(
  self,
  survey: Survey,
  measures: [Measure],
  taken: [Measure],
  budget: Int,
) -> Bool {
  chosen = measures.get(@measure) else return false
  0 < @homes
    and @homes == survey.gain(taken, chosen)
    and is_covered(chosen, taken, budget)
    and every at, other in measures {
      not is_covered(other, taken, budget)
        or is_no_worse(@homes, chosen.cost, @measure, survey.gain(taken, other), other.cost, at)
    }
}

spec fn is_no_worse(
  homes: Int,
  cost: Int,
  at: Int,
  other_homes: Int,
  other_cost: Int,
  other_at: Int,
) -> Bool {
  if homes * other_cost != other_homes * cost { return homes * other_cost > other_homes * cost }
  if homes != other_homes { homes > other_homes } else { at <= other_at }
}

pub spec fn cost_of(taken: [Measure]) -> Int { taken.sum(measure => measure.cost) }

// The measures that some steps take.
pub spec fn taken_by(steps: [Step], measures: [Measure]) -> [Measure] {
  steps.filter_map(step => measures.get(step.measure))
}

// The measures that are carried out.
pub spec fn kept_by(steps: [Step], measures: [Measure]) -> [Measure] {
  steps.filter_map(step => if step.is_replaced { none } else { measures.get(step.measure) })
}
