part of ledger

// Says that striking out these steps, and then adding `next`, gives the marks and their cost.
spec fn Ledger.lists(self, steps: [Size], marks: [Bool], next: Measure) -> Bool {
  marks.size == @taken.size + 1
    and not marks[@taken.size]
    and every step in steps { step < @taken.size }
    and every step, was_replaced in @is_replaced {
      marks[step] == (was_replaced or steps.has(step))
    }
    and cost_without(@taken + [next], marks)
      == @spent + next.cost - steps.sum(step => @taken.get(step)?.cost else 0)
}

spec fn Ledger.stands_in(self, step: Size, source: Int, leaving: [Size]) -> Bool {
  own = @taken.get(step) else return false
  any at, other in @taken {
    at != step and not @is_replaced[at] and not leaving.has(at) and gives(other, source, own.cut)
  }
}

proof fn striking_only_adds_marks(taken: [Measure], marks: [Bool], count: Int) {
  claim every step, mark in marks {
    after = struck_out(taken, marks, count)[step]
    (if mark { after }) and (if step >= count { after == mark })
  }

  if count > 0 { striking_only_adds_marks(taken, marks, count - 1) }
}

proof fn a_mark_saves_its_cost(taken: [Measure], marks: [Bool], step: Int) {
  require 0 <= step < marks.size and not marks[step]

  claim cost_without(taken, marks.with_item_at(step, true))
    == cost_without(taken, marks) - (taken.get(step)?.cost else 0)

  if taken.size > 0 { a_mark_saves_its_cost(taken[..taken.size - 1], marks, step) }
}

// A step that the new one matches on none of its sources is needed as it was before.
proof fn an_unmatched_step_stays(taken: [Measure], marks: [Bool], next: Measure, step: Int) {
  require marks.size == taken.size and are_all_needed(taken, marks) and 0 <= step < taken.size
  require marks[step]
    or every source in taken[step].sources { not gives(next, source, taken[step].cut) }

  claim struck_out(taken + [next], marks + [false], step + 1)
    == struck_out(taken + [next], marks + [false], step)

  striking_only_adds_marks(taken + [next], marks + [false], step)
}

proof fn unshared_steps_stay(taken: [Measure], marks: [Bool], next: Measure, from: Int, to: Int) {
  require marks.size == taken.size
    and are_all_needed(taken, marks)
    and 0 <= from <= to <= taken.size
  require every step in from..to {
    every source in next.sources { not taken[step].sources.has(source) }
  }

  claim struck_out(taken + [next], marks + [false], to)
    == struck_out(taken + [next], marks + [false], from)

  if from < to {
    unshared_steps_stay(taken, marks, next, from, to - 1)
    an_unmatched_step_stays(taken, marks, next, to - 1)
  }
}

proof fn one_strike(ledger: Ledger, next: Remedy, steps: [Size], step: Size) {
  require step < ledger.taken.size
  require ledger.lists(
    steps,
    struck_out(ledger.taken + [next], ledger.is_replaced + [false], step),
    next,
  )

  spec own = ledger.taken[step]
  spec is_struck = not ledger.is_replaced[step]
    and own.cut <= next.cut
    and every source in own.sources {
      next.sources.has(source) or ledger.stands_in(step, source, steps)
    }

  claim ledger.lists(
    if is_struck { steps + [step] } else { steps },
    struck_out(ledger.taken + [next], ledger.is_replaced + [false], step + 1),
    next,
  )

  all = ledger.taken + [next]
  so_far = struck_out(all, ledger.is_replaced + [false], step)
  if ledger.is_replaced[step] or own.cut > next.cut {
    an_unmatched_step_stays(ledger.taken, ledger.is_replaced, next, step)
  } else {
    striking_only_adds_marks(all, ledger.is_replaced + [false], step)
    prove if is_struck { not is_needed(step, all, so_far) }
    prove if not is_struck { is_needed(step, all, so_far) }
    a_mark_saves_its_cost(all, so_far, step)
  }
}

proof fn a_step_leaves_all_needed(taken: [Measure], next: Measure) {
  require cuts_further(next, taken)

  claim are_all_needed(taken + [next], replaced_among(taken + [next]))
}

proof fn striking_costs_nothing(taken: [Measure], marks: [Bool], count: Int) {
  require every measure in taken { measure.cost >= 0 }

  claim cost_without(taken, struck_out(taken, marks, count)) <= cost_without(taken, marks)

  if 0 < count <= marks.size { striking_costs_nothing(taken, marks, count - 1) }
}

pub proof fn no_refund_is_negative(ledger: Ledger, next: Remedy) {
  claim spent_on(ledger.taken + [next]) <= ledger.spent + next.cost

  striking_costs_nothing(ledger.taken + [next], ledger.is_replaced + [false], ledger.taken.size)
}

proof fn striking_loses_no_cut(taken: [Measure], marks: [Bool], count: Int, source: Int, cut: Int) {
  require marks.size == taken.size and still_gives(taken, marks, source, cut)

  claim still_gives(taken, struck_out(taken, marks, count), source, cut)

  if 0 < count <= marks.size { striking_loses_no_cut(taken, marks, count - 1, source, cut) }
}

pub proof fn replacing_loses_no_cut(taken: [Measure], source: Int, cut: Int) {
  require any measure in taken { gives(measure, source, cut) }

  claim still_gives(taken, replaced_among(taken), source, cut)

  earlier = taken[..taken.size - 1]
  if not gives(taken[taken.size - 1], source, cut) { replacing_loses_no_cut(earlier, source, cut) }
  striking_loses_no_cut(taken, replaced_among(earlier) + [false], earlier.size, source, cut)
}

// `step_bounds` has the most that each step could give back.
pub proof fn a_refund_is_at_most_what_its_steps_could_give(
  ledger: Ledger,
  next: Remedy,
  step_bounds: [Int],
) {
  require are_step_bounds(step_bounds, ledger, next)

  claim spent_on(ledger.taken + [next]) >= ledger.spent + next.cost - step_bounds.sum()

  striking_saves_at_most(ledger, next, step_bounds, step_bounds.size)
}

spec fn are_step_bounds(step_bounds: [Int], ledger: Ledger, next: Measure) -> Bool {
  step_bounds.size == ledger.taken.size and every step, own in ledger.taken {
    step_bounds[step]
      >= if ledger.is_replaced[step] or ledger.outlasts(step, next) { 0 } else { own.cost }
  }
}

proof fn striking_saves_at_most(ledger: Ledger, next: Remedy, step_bounds: [Int], count: Int) {
  require are_step_bounds(step_bounds, ledger, next) and 0 <= count <= step_bounds.size

  spec all = ledger.taken + [next]
  spec marks = ledger.is_replaced + [false]

  claim cost_without(all, struck_out(all, marks, count))
    >= cost_without(all, marks) - step_bounds[..count].sum()

  if count > 0 {
    step = count - 1
    so_far = struck_out(all, marks, step)
    striking_saves_at_most(ledger, next, step_bounds, step)
    striking_only_adds_marks(all, marks, step)
    prove if ledger.outlasts(step, next) { is_needed(step, all, so_far) }
    if not so_far[step] { a_mark_saves_its_cost(all, so_far, step) }
  }
}
