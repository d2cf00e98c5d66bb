// Says which streets to quiet first.

import ./measures { Catalog, Cuts }
import ./survey { Blame, Survey }

pub data ActionPlan {
  // The homes whose loudest wall is at or above the limit, before any measure.
  homes_over: Int,

  // The sources that those homes are blamed on, most first and then by lower number.
  blame: List<Blame>,

  // For each measure, in their order, the homes that it alone would bring under.
  worths: List<Int>,
}

pub fn ActionPlan.of(survey: Survey, catalog: Catalog) -> ActionPlan {
  blame = survey.blame()
  ActionPlan {
    homes_over: blame.sum(one => one.homes),
    blame,
    worths: survey.gains(catalog, Cuts.new()),
  }
}
