// Says which streets to quiet first.

import ./census { Loudest }
import ./measures { Catalog, Measure, Remedy }
import ./outlook { Outlook }
import ./survey { Blame, Survey }

pub data ActionPlan {
  // The homes whose loudest wall is at or above the limit, before any measure.
  homes_over: Int,

  // The sources that those homes are blamed on, most first and then by lower number.
  blame: List<Blame>,

  // For each measure, in their order, the homes that it alone would bring under.
  worths: List<Int>,

  // The measures to take, in order.
  steps: List<Step>,

  // What the steps cost together, and the homes that are over after them.
  spent: Int,
  homes_still_over: Int,

  // For each group of homes, in their order, its loudest listening point after the steps.
  loudest_after: List<Loudest>,
}

// A measure's position in your list, and the homes that it brings under on top of earlier steps.
pub data Step { measure: Int, homes: Int }

pub fn ActionPlan.of(survey: Survey, catalog: Catalog, budget: Int) -> ActionPlan {
  proved require budget >= 0

  claim result.spent == taken_by(result.steps, catalog.remedies).sum(measure => measure.cost)
  claim result.spent <= budget
  claim result.is_plan_for(survey, catalog.remedies)

  blame = survey.blame()
  homes_over = blame.sum(one => one.homes)
  var outlook = Outlook.new(survey, catalog)
  worths = copy outlook.gains

  var steps = List<Step>(), spent = 0
  while best_buy(catalog.remedies, outlook.gains, budget - spent) is some(measure) {
    invariant spent == taken_by(steps, catalog.remedies).sum(one => one.cost) and spent <= budget
    invariant identical(outlook.cuts.taken, taken_by(steps, catalog.remedies))

    steps.push(Step { measure, homes: outlook.gains[measure] })
    spent += catalog.remedies[measure].cost
    outlook.apply(survey, catalog, catalog.remedies[measure])
  }

  ActionPlan {
    homes_over,
    blame,
    worths,
    steps,
    spent,
    homes_still_over: homes_over - steps.sum(step => step.homes),
    loudest_after: survey.homes.map(group => survey.loudest(group, outlook.cuts)),
  }
}

// Of the measures that the money covers, returns the one that gains the most homes for its cost, or
// none if none of them gains any. A tie goes to more homes, and then to the first.
fn best_buy(remedies: [Remedy], gains: [Int], money: Int) -> Size? {
  var best: Size? = none
  for measure, remedy in remedies {
    if remedy.cost > money or gains[measure] <= 0 { continue }
    if best is some(rival) {
      lead = i128(gains[measure]) * remedies[rival].cost - i128(gains[rival]) * remedy.cost
      if lead < 0 or (lead == 0 and gains[measure] <= gains[rival]) { continue }
    }

    best = measure
  }

  best
}

pub spec fn ActionPlan.is_plan_for(self, survey: Survey, measures: [Measure]) -> Bool {
  taken = taken_by(@steps, measures)
  @homes_over == survey.homes_over([])
    and survey.has_blame(@blame)
    and @loudest_after.size == survey.homes.size
    and every at, loudest in @loudest_after {
      survey.is_loudest(loudest.listener, survey.homes[at], taken)
        and loudest.level == survey.level_after(loudest.listener, taken)
    }
}

// The measures that some steps take.
pub spec fn taken_by(steps: [Step], measures: [Measure]) -> [Measure] {
  steps.filter_map(step => measures.get(step.measure))
}
