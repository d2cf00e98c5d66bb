part of action_plan

import ../ledger { cost_without, replacing_loses_no_cut }

proof fn replacing_changes_no_choice(
  steps: [Step],
  as_taken: [Step],
  survey: Survey,
  measures: [Measure],
  budget: Int,
) {
  require steps.size == as_taken.size and are_best_buys(as_taken, survey, measures, budget)
  require every at, step in steps {
    step.measure == as_taken[at].measure and step.homes == as_taken[at].homes
  }

  claim identical(taken_by(steps, measures), taken_by(as_taken, measures))
  claim are_best_buys(steps, survey, measures, budget)
  claim steps.sum(step => step.homes) == as_taken.sum(step => step.homes)

  if steps.size > 0 {
    replacing_changes_no_choice(
      steps[..steps.size - 1],
      as_taken[..steps.size - 1],
      survey,
      measures,
      budget,
    )
  }
}

proof fn each_step_takes_a_measure(steps: [Step], measures: [Measure]) {
  require every step in steps { 0 <= step.measure < measures.size }

  claim taken_by(steps, measures).size == steps.size
  claim every at, step in steps {
    identical(taken_by(steps, measures)[at], measures[step.measure])
  }

  if steps.size > 0 { each_step_takes_a_measure(steps[..steps.size - 1], measures) }
}

proof fn kept_steps_cost(steps: [Step], measures: [Measure], is_replaced: [Bool]) {
  require every at, step in steps {
    0 <= step.measure < measures.size and is_replaced.get(at) == step.is_replaced
  }

  claim cost_of(kept_by(steps, measures)) == cost_without(taken_by(steps, measures), is_replaced)

  if steps.size > 0 {
    each_step_takes_a_measure(steps, measures)
    kept_steps_cost(steps[..steps.size - 1], measures, is_replaced)
  }
}

proof fn kept_steps_give_every_cut(steps: [Step], remedies: [Remedy]) {
  require every step in steps { 0 <= step.measure < remedies.size }
  require steps.map(step => step.is_replaced) == replaced_among(taken_by(steps, remedies))

  claim every source: Int {
    largest_cut(kept_by(steps, remedies), source) == largest_cut(taken_by(steps, remedies), source)
  } by {
    each_step_takes_a_measure(steps, remedies)
    taken = taken_by(steps, remedies)
    cut = largest_cut(taken, source)
    if cut > 0 { replacing_loses_no_cut(taken, source, cut) }
  }
}
