// Keeps track of what a plan's steps cost, and of which ones it no longer has to pay for.
//
// A source *needs* a step if no other step that's carried out gives it as large a cut. A step that
// no source needs is *replaced*, which means that it isn't carried out. A measure's *refund* is the
// cost of the steps that taking it would replace.

part proofs/ledger

import ./measures { Measure, Remedy }
import ./source_index { SourceIndex }

pub type Ledger {
  // Each step's measure, and whether that step has been replaced.
  pub readonly taken: List<Remedy>,
  pub readonly is_replaced: List<Bool>,

  // What the steps that aren't replaced cost together.
  pub readonly spent: Int,
  steps_by_source: SourceIndex,

  // For each step, where among its sources one was last found that needs it. Searches resume
  // there, since a citywide step would otherwise be gone through again for each street.
  resume_at: List<Size>,
}
  claim @is_replaced.size == @taken.size and @is_replaced == replaced_among(@taken)
  claim @spent == cost_without(@taken, @is_replaced)
  claim are_all_needed(@taken, @is_replaced)
  claim every source: Int, step: Size {
    @steps_by_source.has(source, step) == (step < @taken.size and @taken[step].sources.has(source))
  }

pub fn Ledger.new() -> Ledger {
  Ledger { taken: [], is_replaced: [], spent: 0, steps_by_source: SourceIndex.new(), resume_at: [] }
}

// Adds a step, and gets back the cost of those that it replaces. Returns the steps that it matches.
pub fn Ledger.add(edit self, next: Remedy) -> List<Size> {
  proved require cuts_further(next, @taken)

  claim identical(@taken, old @taken + [next])
  claim every step in result { step < @taken.size }
  claim @differs_only_in(old self, result)

  matched = @matched_by(next)
  replaced = @replaced_by(next)
  proof a_step_leaves_all_needed(@taken, next)
  for at, step in replaced {
    invariant @is_replaced.size == @taken.size
    invariant every other, is_replaced in @is_replaced {
      is_replaced == ((old @is_replaced)[other] or replaced[..at].has(other))
    }

    invariant @spent == old @spent - replaced[..at].sum(done => @taken[done].cost)

    @is_replaced[step] = true
    @spent -= @taken[step].cost
  }

  @steps_by_source.add(next.sources, @taken.size)
  @taken.push(next)
  @is_replaced.push(false)
  @spent += next.cost
  @resume_at.push(0)
  for step in matched {
    if not @is_replaced[step] { @resume_at[step] = @find_source_in_need(step) }
  }

  matched
}

// A measure *matches* the step that gives one of its sources the largest cut, if its own is as
// large. No other step can lose a source that needed it.
fn Ledger.matched_by(self, next: Remedy) -> List<Size> {
  claim every step in result { step < @taken.size }
  claim every step, own in @taken {
    every source in own.sources {
      if not @is_replaced[step] and @needs(source, step, []) and gives(next, source, own.cut) {
        result.has(step)
      }
    }
  }

  largest = Set.of(next.sources.filter_map(source => @largest_at(source)))
  largest.keys().filter(step => @taken[step].cut <= next.cut)
}

// Of the steps that aren't replaced, returns one that gives the source its largest cut.
fn Ledger.largest_at(self, source: Int) -> Size? {
  claim if result is some(step) {
    step < @taken.size and not @is_replaced[step] and @taken[step].sources.has(source)
  }

  claim every at, other in @taken {
    if not @is_replaced[at] and other.sources.has(source) {
      result is some(step) and @taken[step].cut >= other.cut
    }
  }

  steps = try @steps_by_source.at(source)
  steps.keys().filter(step => not @is_replaced[step]).max_by(step => @taken[step].cut)
}

// Says whether one of a step's sources needs it, supposing that the steps in `also_replaced` are
// replaced too.
pub fn Ledger.is_needed_by(self, step: Size, source: Int, also_replaced: Set<Size>) -> Bool {
  claim result == @needs(source, step, also_replaced.keys())

  cut = @taken[step].cut
  others = @steps_by_source.at(source) else panic("each step is listed under its sources")

  // The latest come first, since they're the least likely to be replaced.
  for at in reverse 0..others.size {
    other = others.key_at(at)
    if other == step or @is_replaced[other] or @taken[other].cut < cut { continue }
    if not also_replaced.has(other) { return false }
  }

  true
}

// Says whether a step is needed by any of its sources other than those `named`.
fn Ledger.is_needed_beyond(self, step: Size, named: Set<Int>, also_replaced: Set<Size>) -> Bool {
  claim result == any source in @taken[step].sources {
    not named.has(source) and @needs(source, step, also_replaced.keys())
  }

  @find_source(step, source => not named.has(source) and @is_needed_by(step, source, also_replaced))
    is not none
}

// Returns the position of a source that needs a step. There's always one, unless it's replaced.
pub fn Ledger.find_source_in_need(self, step: Size) -> Size {
  @find_source(step, source => @is_needed_by(step, source, Set())) else panic("the step is needed")
}

// The search wraps around, since missing a source could replace a step that's needed. One that was
// passed over before can need the step again, once another step that gave it its cut is replaced.
fn Ledger.find_source(self, step: Size, is_wanted: fn(Int) -> Bool) -> Size? {
  claim (result is none) == every source in @taken[step].sources { not is_wanted(source) }

  sources = @taken[step].sources
  from = @resume_at[step]
  if sources[from..].find_where(is_wanted) is some(at) { return from + at }
  sources[..from].find_where(is_wanted)
}

// Says whether the money that remains, with the measure's refund, is at least its cost.
pub fn Ledger.covers(self, next: Remedy, money: Int) -> Bool {
  claim result == (spent_on(@taken + [next]) <= @spent + money)

  proof no_refund_is_negative(self, next)
  next.cost <= money or next.cost - @refund(next) <= money
}

fn Ledger.refund(self, next: Remedy) -> Int {
  claim spent_on(@taken + [next]) == @spent + next.cost - result

  @replaced_by(next).sum(step => @taken[step].cost)
}

// Returns the steps that one more would replace. A step stays while any of its sources needs it,
// or homes that the plan counts as under would be over again. Two steps may each be needless only
// beside the other, so they're replaced one at a time, from the earliest.
fn Ledger.replaced_by(self, next: Remedy) -> List<Size> {
  claim @lists(result, replaced_among(@taken + [next]), next)

  spec all = @taken + [next]
  spec before = @is_replaced + [false]
  spec var done = 0

  named = Set.of(next.sources)
  sharing = @steps_by_source.at_any(next.sources).sorted()
  prove every step, earlier in @taken {
    sharing.has(step) or every source in next.sources { not earlier.sources.has(source) }
  }

  var replaced = Set<Size>()
  for at, step in sharing {
    invariant every place, other in sharing { (place < at) == (other < done) }
    invariant every other in replaced { other < done }
    invariant @lists(replaced.keys(), replaced_in_turn(all, before, done), next)

    proof unshared_steps_stay(@taken, @is_replaced, next, done, step)
    proof one_step_is_decided(self, next, replaced.keys(), step)
    spec done = step + 1

    if @is_replaced[step] or @taken[step].cut > next.cut { continue }
    if not @is_needed_beyond(step, named, replaced) { replaced.add(step) }
  }

  proof unshared_steps_stay(@taken, @is_replaced, next, done, @taken.size)
  replaced.keys()
}

// The source needs the step, supposing that the steps in `also_replaced` are replaced too.
spec fn Ledger.needs(self, source: Int, step: Size, also_replaced: [Size]) -> Bool {
  own = @taken.get(step) else return false
  every at, other in @taken {
    at == step or @is_replaced[at] or also_replaced.has(at) or not gives(other, source, own.cut)
  }
}

// Some source needs the step, and wouldn't get as large a cut from the measure.
pub spec fn Ledger.is_needed_despite(self, step: Size, next: Measure) -> Bool {
  own = @taken.get(step) else return false
  any source in own.sources {
    @needs(source, step, []) and not gives(next, source, own.cut)
  }
}

// There's one more step. Apart from the matched steps, none has lost a source that needed it.
pub spec fn Ledger.differs_only_in(self, before: Ledger, matched: [Size]) -> Bool {
  @taken.size == before.taken.size + 1 and every step, own in before.taken {
    identical(@taken[step], own)
      and if before.is_replaced[step] {
        @is_replaced[step]
      } else {
        matched.has(step) or every source in own.sources {
          if before.needs(source, step, []) { @needs(source, step, []) }
        }
      }
  }
}

// Says for each step whether it has been replaced, once all of them are taken.
pub spec fn replaced_among(taken: [Measure]) -> [Bool] {
  claim result.size == taken.size

  if taken.size == 0 { return [] }
  replaced_in_turn(taken, replaced_among(taken[..taken.size - 1]) + [false], taken.size - 1)
}

// Goes through the first `count` steps in order, and replaces each that no source needs.
spec fn replaced_in_turn(taken: [Measure], is_replaced: [Bool], count: Int) -> [Bool] {
  claim result.size == is_replaced.size

  if not 0 < count <= is_replaced.size { return is_replaced }
  so_far = replaced_in_turn(taken, is_replaced, count - 1)
  if is_needed(count - 1, taken, so_far) { so_far } else { so_far.with_item_at(count - 1, true) }
}

// Some source needs the step. This is the rule that a plan is held to, so it uses no Ledger.
spec fn is_needed(step: Int, taken: [Measure], is_replaced: [Bool]) -> Bool {
  own = taken.get(step) else return false
  any source in own.sources {
    every at, other in taken {
      at == step or is_replaced.get(at) == true or not gives(other, source, own.cut)
    }
  }
}

pub spec fn gives(measure: Measure, source: Int, cut: Int) -> Bool {
  measure.sources.has(source) and measure.cut >= cut
}

pub spec fn still_gives(taken: [Measure], is_replaced: [Bool], source: Int, cut: Int) -> Bool {
  any at, measure in taken { is_replaced.get(at) == false and gives(measure, source, cut) }
}

pub spec fn are_all_needed(taken: [Measure], is_replaced: [Bool]) -> Bool {
  every step in 0..is_replaced.size { is_replaced[step] or is_needed(step, taken, is_replaced) }
}

pub spec fn cuts_further(next: Measure, taken: [Measure]) -> Bool {
  any source in next.sources {
    every other in taken { not gives(other, source, next.cut) }
  }
}

// What a plan of these steps pays.
pub spec fn spent_on(taken: [Measure]) -> Int { cost_without(taken, replaced_among(taken)) }

pub spec fn cost_without(taken: [Measure], is_replaced: [Bool]) -> Int {
  last = taken.last() else return 0
  earlier = cost_without(taken[..taken.size - 1], is_replaced)
  if is_replaced.get(taken.size - 1) == true { earlier } else { earlier + last.cost }
}
