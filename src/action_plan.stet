// Says which streets to quiet first.

part proofs/action_plan

import ./census { Loudest }
import ./ledger { are_all_needed, replaced_among }
import ./measures { Catalog, Measure, Remedy, largest_cut }
import ./planner { Planner, Step, is_finished }
import ./survey { Blame, Survey }

pub data ActionPlan {
  // The homes whose loudest wall is at or above the limit, before any measure.
  homes_over: Int,

  // The sources that those homes are blamed on, most first and then by lower number.
  blame: List<Blame>,

  // For each measure, in their order, the homes that it alone would bring under.
  worths: List<Int>,

  // The steps, in order. Carry out those that aren't replaced.
  steps: List<Step>,

  // What the steps that aren't replaced cost together, and the homes that are over after them.
  spent: Int,
  homes_still_over: Int,

  // For each group of homes, in their order, its loudest listening point after the steps.
  loudest_after: List<Loudest>,
}

pub fn ActionPlan.of(survey: Survey, catalog: Catalog, budget: Int) -> ActionPlan {
  proved require budget >= 0

  claim result.spent == cost_of(kept_by(result.steps, catalog.remedies))
  claim result.spent <= budget
  claim result.homes_over == result.steps.sum(step => step.homes) + result.homes_still_over
  claim result.is_plan_for(survey, catalog.remedies, budget)
  claim result.loses_no_cut(catalog.remedies) and result.wastes_no_step(catalog.remedies)

  blame = survey.blame()
  homes_over = blame.sum(one => one.homes)
  var planner = Planner.new(survey, catalog, budget)
  worths = copy planner.outlook.gains.totals

  var steps = List<Step>()
  loop {
    invariant planner.is_for(survey, catalog, budget) and planner.ledger.taken.size == steps.size
    invariant every step in steps { 0 <= step.measure < catalog.remedies.size }
    invariant identical(planner.ledger.taken, taken_by(steps, catalog.remedies))
    invariant are_best_buys(steps, survey, catalog.remedies, budget)
    invariant homes_over - steps.sum(step => step.homes) == survey.homes_over(planner.ledger.taken)

    steps.push(planner.take_step() else break)
  }

  // Only now is it known which steps are replaced.
  spec as_taken = steps
  for at, edit step in steps { step.is_replaced = planner.ledger.is_replaced[at] }
  proof replacing_changes_no_choice(steps, as_taken, survey, catalog.remedies, budget)
  proof kept_steps_cost(steps, catalog.remedies, planner.ledger.is_replaced)
  proof kept_steps_give_every_cut(steps, catalog.remedies)

  ActionPlan {
    homes_over,
    blame,
    worths,
    steps,
    spent: planner.ledger.spent,
    homes_still_over: homes_over - steps.sum(step => step.homes),
    loudest_after: survey.homes.map(group => survey.loudest(group, planner.outlook.cuts)),
  }
}

pub spec fn ActionPlan.is_plan_for(self, survey: Survey, measures: [Measure], budget: Int) -> Bool {
  taken = taken_by(@steps, measures)
  @homes_over == survey.homes_over([])
    and survey.has_blame(@blame)
    and @worths.size == measures.size
    and every at, measure in measures { @worths[at] == survey.gain([], measure) }
    and are_best_buys(@steps, survey, measures, budget)
    and @steps.map(step => step.is_replaced) == replaced_among(taken)
    and is_finished(survey, measures, taken, budget)
    and @homes_still_over == survey.homes_over(taken)
    and @loudest_after.size == survey.homes.size
    and every at, loudest in @loudest_after {
      survey.is_loudest(loudest.listener, survey.homes[at], taken)
        and loudest.level == survey.level_after(loudest.listener, taken)
    }
}

// The steps that are carried out give each source the cut that the plan's counts and levels assume.
pub spec fn ActionPlan.loses_no_cut(self, measures: [Measure]) -> Bool {
  every source: Int {
    largest_cut(kept_by(@steps, measures), source)
      == largest_cut(taken_by(@steps, measures), source)
  }
}

// Each step that's paid for gives some source a larger cut than any other such step does.
pub spec fn ActionPlan.wastes_no_step(self, measures: [Measure]) -> Bool {
  are_all_needed(taken_by(@steps, measures), @steps.map(step => step.is_replaced))
}

spec fn are_best_buys(steps: [Step], survey: Survey, measures: [Measure], budget: Int) -> Bool {
  last = steps.last() else return true
  earlier = steps[..steps.size - 1]
  are_best_buys(earlier, survey, measures, budget)
    and last.is_best_buy(survey, measures, taken_by(earlier, measures), budget)
}

pub spec fn cost_of(taken: [Measure]) -> Int { taken.sum(measure => measure.cost) }

// The measures that some steps take.
pub spec fn taken_by(steps: [Step], measures: [Measure]) -> [Measure] {
  steps.filter_map(step => measures.get(step.measure))
}

// The measures that are carried out.
pub spec fn kept_by(steps: [Step], measures: [Measure]) -> [Measure] {
  steps.filter_map(step => if step.is_replaced { none } else { measures.get(step.measure) })
}
