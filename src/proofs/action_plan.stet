part of action_plan

import ../ledger { cost_without, cuts_further, gives, replacing_loses_no_cut }
import ../measures { energy_after }

proof fn the_same_cuts_leave_as_much(survey: Survey, one: [Measure], other: [Measure]) {
  require every source: Int { largest_cut(one, source) == largest_cut(other, source) }

  claim survey.homes_over(one) == survey.homes_over(other)

  prove every mix in survey.mixes { energy_after(mix, one) == energy_after(mix, other) }
}

proof fn a_gain_needs_a_further_cut(survey: Survey, taken: [Remedy], next: Remedy) {
  require survey.gain(taken, next) > 0

  claim cuts_further(next, taken)

  if not cuts_further(next, taken) { the_same_cuts_leave_as_much(survey, taken, taken + [next]) }
}

proof fn marks_change_no_step(
  steps: [Step],
  unmarked: [Step],
  survey: Survey,
  measures: [Measure],
  budget: Int,
) {
  require steps.size == unmarked.size and are_best_buys(unmarked, survey, measures, budget)
  require every at, step in steps {
    step.measure == unmarked[at].measure and step.homes == unmarked[at].homes
  }

  claim identical(taken_by(steps, measures), taken_by(unmarked, measures))
  claim are_best_buys(steps, survey, measures, budget)
  claim steps.sum(step => step.homes) == unmarked.sum(step => step.homes)

  if steps.size > 0 {
    marks_change_no_step(
      steps[..steps.size - 1],
      unmarked[..steps.size - 1],
      survey,
      measures,
      budget,
    )
  }
}

proof fn each_step_takes_a_measure(steps: [Step], measures: [Measure]) {
  require every step in steps { 0 <= step.measure < measures.size }

  claim taken_by(steps, measures).size == steps.size
  claim every at, step in steps {
    identical(taken_by(steps, measures)[at], measures[step.measure])
  }

  if steps.size > 0 { each_step_takes_a_measure(steps[..steps.size - 1], measures) }
}

proof fn kept_steps_cost(steps: [Step], measures: [Measure], marks: [Bool]) {
  require every at, step in steps {
    0 <= step.measure < measures.size and marks.get(at) == step.is_replaced
  }

  claim cost_of(kept_by(steps, measures)) == cost_without(taken_by(steps, measures), marks)

  if steps.size > 0 {
    each_step_takes_a_measure(steps, measures)
    kept_steps_cost(steps[..steps.size - 1], measures, marks)
  }
}

proof fn kept_steps_give_every_cut(steps: [Step], remedies: [Remedy]) {
  require every step in steps { 0 <= step.measure < remedies.size }
  require steps.map(step => step.is_replaced) == replaced_among(taken_by(steps, remedies))

  claim every source: Int {
    largest_cut(kept_by(steps, remedies), source) == largest_cut(taken_by(steps, remedies), source)
  } by {
    each_step_takes_a_measure(steps, remedies)
    taken = taken_by(steps, remedies)
    cut = largest_cut(taken, source)
    if cut > 0 { replacing_loses_no_cut(taken, source, cut) }
  }
}
