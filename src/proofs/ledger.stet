part of ledger

// Says that replacing these steps, and then adding `next`, leaves just those that `after` has as
// replaced, and saves just their cost.
spec fn Ledger.lists(self, steps: [Size], after: [Bool], next: Measure) -> Bool {
  after.size == @taken.size + 1
    and not after[@taken.size]
    and every step in steps { step < @taken.size }
    and every step, was_replaced in @is_replaced {
      after[step] == (was_replaced or steps.has(step))
    }
    and cost_without(@taken + [next], after)
      == @spent + next.cost - steps.sum(step => @taken.get(step)?.cost else 0)
}

proof fn replacing_brings_no_step_back(taken: [Measure], is_replaced: [Bool], count: Int) {
  claim every step, before in is_replaced {
    after = replaced_in_turn(taken, is_replaced, count)[step]
    (if before { after }) and (if step >= count { after == before })
  }

  if count > 0 { replacing_brings_no_step_back(taken, is_replaced, count - 1) }
}

proof fn replacing_a_step_saves_its_cost(taken: [Measure], is_replaced: [Bool], step: Int) {
  require 0 <= step < is_replaced.size and not is_replaced[step]

  claim cost_without(taken, is_replaced.with_item_at(step, true))
    == cost_without(taken, is_replaced) - (taken.get(step)?.cost else 0)

  if taken.size > 0 {
    replacing_a_step_saves_its_cost(taken[..taken.size - 1], is_replaced, step)
  }
}

// A step that the new one matches on none of its sources is needed as it was before.
proof fn an_unmatched_step_stays(taken: [Measure], is_replaced: [Bool], next: Measure, step: Int) {
  require is_replaced.size == taken.size
    and are_all_needed(taken, is_replaced)
    and 0 <= step < taken.size
  require is_replaced[step]
    or every source in taken[step].sources { not gives(next, source, taken[step].cut) }

  claim replaced_in_turn(taken + [next], is_replaced + [false], step + 1)
    == replaced_in_turn(taken + [next], is_replaced + [false], step)

  replacing_brings_no_step_back(taken + [next], is_replaced + [false], step)
}

proof fn unshared_steps_stay(
  taken: [Measure],
  is_replaced: [Bool],
  next: Measure,
  from: Int,
  to: Int,
) {
  require is_replaced.size == taken.size
    and are_all_needed(taken, is_replaced)
    and 0 <= from <= to <= taken.size
  require every step in from..to {
    every source in next.sources { not taken[step].sources.has(source) }
  }

  claim replaced_in_turn(taken + [next], is_replaced + [false], to)
    == replaced_in_turn(taken + [next], is_replaced + [false], from)

  if from < to {
    unshared_steps_stay(taken, is_replaced, next, from, to - 1)
    an_unmatched_step_stays(taken, is_replaced, next, to - 1)
  }
}

proof fn one_step_is_decided(ledger: Ledger, next: Remedy, steps: [Size], step: Size) {
  require step < ledger.taken.size
  require ledger.lists(
    steps,
    replaced_in_turn(ledger.taken + [next], ledger.is_replaced + [false], step),
    next,
  )

  spec own = ledger.taken[step]
  spec gets_replaced = not ledger.is_replaced[step]
    and own.cut <= next.cut
    and every source in own.sources {
      next.sources.has(source) or not ledger.needs(source, step, steps)
    }

  claim ledger.lists(
    if gets_replaced { steps + [step] } else { steps },
    replaced_in_turn(ledger.taken + [next], ledger.is_replaced + [false], step + 1),
    next,
  )

  all = ledger.taken + [next]
  so_far = replaced_in_turn(all, ledger.is_replaced + [false], step)
  if ledger.is_replaced[step] or own.cut > next.cut {
    an_unmatched_step_stays(ledger.taken, ledger.is_replaced, next, step)
  } else {
    replacing_brings_no_step_back(all, ledger.is_replaced + [false], step)
    prove if gets_replaced { not is_needed(step, all, so_far) }
    prove if not gets_replaced { is_needed(step, all, so_far) }
    replacing_a_step_saves_its_cost(all, so_far, step)
  }
}

proof fn a_step_leaves_all_needed(taken: [Measure], next: Measure) {
  require cuts_further(next, taken)

  claim are_all_needed(taken + [next], replaced_among(taken + [next]))
}

proof fn replacing_costs_nothing(taken: [Measure], is_replaced: [Bool], count: Int) {
  require every measure in taken { measure.cost >= 0 }

  claim cost_without(taken, replaced_in_turn(taken, is_replaced, count))
    <= cost_without(taken, is_replaced)

  if 0 < count <= is_replaced.size { replacing_costs_nothing(taken, is_replaced, count - 1) }
}

proof fn no_refund_is_negative(ledger: Ledger, next: Remedy) {
  claim spent_on(ledger.taken + [next]) <= ledger.spent + next.cost

  replacing_costs_nothing(ledger.taken + [next], ledger.is_replaced + [false], ledger.taken.size)
}

proof fn each_turn_keeps_the_cut(
  taken: [Measure],
  is_replaced: [Bool],
  count: Int,
  source: Int,
  cut: Int,
) {
  require is_replaced.size == taken.size and still_gives(taken, is_replaced, source, cut)

  claim still_gives(taken, replaced_in_turn(taken, is_replaced, count), source, cut)

  if 0 < count <= is_replaced.size {
    each_turn_keeps_the_cut(taken, is_replaced, count - 1, source, cut)
  }
}

pub proof fn replacing_loses_no_cut(taken: [Measure], source: Int, cut: Int) {
  require any measure in taken { gives(measure, source, cut) }

  claim still_gives(taken, replaced_among(taken), source, cut)

  earlier = taken[..taken.size - 1]
  if not gives(taken[taken.size - 1], source, cut) { replacing_loses_no_cut(earlier, source, cut) }
  each_turn_keeps_the_cut(taken, replaced_among(earlier) + [false], earlier.size, source, cut)
}

// `step_bounds` has the most that each step could give back.
pub proof fn a_refund_is_at_most_what_its_steps_could_give(
  ledger: Ledger,
  next: Remedy,
  step_bounds: [Int],
) {
  require are_step_bounds(step_bounds, ledger, next)

  claim spent_on(ledger.taken + [next]) >= ledger.spent + next.cost - step_bounds.sum()

  replacing_saves_at_most(ledger, next, step_bounds, step_bounds.size)
}

spec fn are_step_bounds(step_bounds: [Int], ledger: Ledger, next: Measure) -> Bool {
  step_bounds.size == ledger.taken.size and every step, own in ledger.taken {
    step_bounds[step]
      >= if ledger.is_replaced[step] or ledger.is_needed_despite(step, next) { 0 } else { own.cost }
  }
}

proof fn replacing_saves_at_most(ledger: Ledger, next: Remedy, step_bounds: [Int], count: Int) {
  require are_step_bounds(step_bounds, ledger, next) and 0 <= count <= step_bounds.size

  spec all = ledger.taken + [next]
  spec is_replaced = ledger.is_replaced + [false]

  claim cost_without(all, replaced_in_turn(all, is_replaced, count))
    >= cost_without(all, is_replaced) - step_bounds[..count].sum()

  if count > 0 {
    step = count - 1
    so_far = replaced_in_turn(all, is_replaced, step)
    replacing_saves_at_most(ledger, next, step_bounds, step)
    replacing_brings_no_step_back(all, is_replaced, step)
    prove if ledger.is_needed_despite(step, next) { is_needed(step, all, so_far) }
    if not so_far[step] { replacing_a_step_saves_its_cost(all, so_far, step) }
  }
}
