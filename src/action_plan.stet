// Says which streets to quiet first.

import ./survey { Blame, Survey }

pub data ActionPlan {
  // The homes whose loudest wall is at or above the limit, before any measure.
  homes_over: Int,

  // The sources that those homes are blamed on, most first and then by lower number.
  blame: List<Blame>,
}

pub fn ActionPlan.of(survey: Survey) -> ActionPlan {
  blame = survey.blame()
  ActionPlan { homes_over: blame.sum(one => one.homes), blame }
}
