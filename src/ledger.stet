// Keeps track of what a plan's steps cost, and of which ones it no longer has to pay for.

part proofs/ledger

import ./measures { Measure, Remedy }
import ./source_index { SourceIndex }

pub type Ledger {
  // Each step's measure, and whether that step has been replaced.
  pub readonly taken: List<Remedy>,
  pub readonly is_replaced: List<Bool>,

  // What the steps that aren't replaced cost together.
  pub readonly spent: Int,
  steps_by_source: SourceIndex,

  // For each step, where among its sources one was last found that relies on it. Searches start
  // there, since a citywide step would otherwise be gone through again for each street.
  anchors: List<Size>,
}
  claim @is_replaced.size == @taken.size and @is_replaced == replaced_among(@taken)
  claim @spent == cost_without(@taken, @is_replaced)
  claim are_all_needed(@taken, @is_replaced)
  claim every source: Int, step: Size {
    @steps_by_source.has(source, step) == (step < @taken.size and @taken[step].sources.has(source))
  }

pub fn Ledger.new() -> Ledger {
  Ledger { taken: [], is_replaced: [], spent: 0, steps_by_source: SourceIndex.new(), anchors: [] }
}

// Adds a step, and gets back the cost of those that it replaces. Returns the steps that it matches.
pub fn Ledger.add(edit self, next: Remedy) -> List<Size> {
  proved require cuts_further(next, @taken)

  claim identical(@taken, old @taken + [next])
  claim every step in result { step < @taken.size }
  claim @differs_only_in(old self, result)

  matched = @matched_by(next)
  replaced = @replaced_by(next)
  proof a_step_leaves_all_needed(@taken, next)
  for at, step in replaced {
    invariant @is_replaced.size == @taken.size
    invariant every other, is_replaced in @is_replaced {
      is_replaced == ((old @is_replaced)[other] or replaced[..at].has(other))
    }

    invariant @spent == old @spent - replaced[..at].sum(done => @taken[done].cost)

    @is_replaced[step] = true
    @spent -= @taken[step].cost
  }

  @steps_by_source.add(next.sources, @taken.size)
  @taken.push(next)
  @is_replaced.push(false)
  @spent += next.cost
  @anchors.push(0)
  for step in matched {
    if not @is_replaced[step] { @anchors[step] = @anchor_of(step) }
  }

  matched
}

// A measure *matches* the step that gives one of its sources the largest cut, if its own is as
// large. No other step can lose a source that relied on it.
fn Ledger.matched_by(self, next: Remedy) -> List<Size> {
  claim every step in result { step < @taken.size }
  claim every step, own in @taken {
    every source in own.sources {
      if not @is_replaced[step]
          and not @stands_in(step, source, [])
          and gives(next, source, own.cut) {
        result.has(step)
      }
    }
  }

  largest = Set.of(next.sources.filter_map(source => @largest_at(source)))
  largest.keys().filter(step => @taken[step].cut <= next.cut)
}

// Of the steps that aren't replaced, returns one that gives the source its largest cut.
fn Ledger.largest_at(self, source: Int) -> Size? {
  claim if result is some(step) {
    step < @taken.size and not @is_replaced[step] and @taken[step].sources.has(source)
  }

  claim every at, other in @taken {
    if not @is_replaced[at] and other.sources.has(source) {
      result is some(step) and @taken[step].cut >= other.cut
    }
  }

  steps = try @steps_by_source.at(source)
  steps.keys().filter(step => not @is_replaced[step]).max_by(step => @taken[step].cut)
}

// Says whether no other step gives one of a step's sources as large a cut.
pub fn Ledger.relies_on(self, source: Int, step: Size) -> Bool {
  claim result != @stands_in(step, source, [])

  not @has_stand_in(step, source, Set())
}

// Returns the position of a source that relies on a step that isn't replaced. There's always one.
pub fn Ledger.anchor_of(self, step: Size) -> Size {
  @find_source(step, source => @relies_on(source, step)) else panic("the step is needed")
}

fn Ledger.find_source(self, step: Size, is_wanted: fn(Int) -> Bool) -> Size? {
  claim (result is none) == every source in @taken[step].sources { not is_wanted(source) }

  sources = @taken[step].sources
  anchor = @anchors[step]
  if sources[anchor..].find_where(is_wanted) is some(at) { return anchor + at }
  sources[..anchor].find_where(is_wanted)
}

// Returns what one more step would give back.
pub fn Ledger.refund(self, next: Remedy) -> Int {
  claim spent_on(@taken + [next]) == @spent + next.cost - result

  @replaced_by(next).sum(step => @taken[step].cost)
}

// Returns the steps that one more would replace. A step stays while any of its sources needs it,
// or homes that the plan counts as under would be over again. Two steps may each be needless only
// beside the other, so they're struck out one at a time, from the earliest.
fn Ledger.replaced_by(self, next: Remedy) -> List<Size> {
  claim @lists(result, replaced_among(@taken + [next]), next)

  spec all = @taken + [next]
  spec before = @is_replaced + [false]
  spec var done = 0

  named = Set.of(next.sources)
  sharing = @steps_by_source.at_any(next.sources).sorted()
  prove every step, earlier in @taken {
    sharing.has(step) or every source in next.sources { not earlier.sources.has(source) }
  }

  var replaced = Set<Size>()
  for at, step in sharing {
    invariant every place, other in sharing { (place < at) == (other < done) }
    invariant every other in replaced { other < done }
    invariant @lists(replaced.keys(), struck_out(all, before, done), next)

    proof unshared_steps_stay(@taken, @is_replaced, next, done, step)
    proof one_strike(self, next, replaced.keys(), step)
    spec done = step + 1

    if @is_replaced[step] or @taken[step].cut > next.cut { continue }
    if @is_spare(step, named, replaced) { replaced.add(step) }
  }

  proof unshared_steps_stay(@taken, @is_replaced, next, done, @taken.size)
  replaced.keys()
}

// Says whether each source of a step is among those `named`, or has a stand-in.
fn Ledger.is_spare(self, step: Size, named: Set<Int>, leaving: Set<Size>) -> Bool {
  claim result == every source in @taken[step].sources {
    named.has(source) or @stands_in(step, source, leaving.keys())
  }

  @find_source(step, source => not (named.has(source) or @has_stand_in(step, source, leaving)))
    is none
}

// Says whether another step gives the source as large a cut, and is neither replaced nor `leaving`.
fn Ledger.has_stand_in(self, step: Size, source: Int, leaving: Set<Size>) -> Bool {
  claim result == @stands_in(step, source, leaving.keys())

  others = @steps_by_source.at(source) else panic("each step is listed under its sources")

  // The latest come first, since they're the least likely to be replaced or leaving.
  for at in reverse 0..others.size {
    other = others.key_at(at)
    if other == step or @is_replaced[other] or @taken[other].cut < @taken[step].cut { continue }
    if not leaving.has(other) { return true }
  }

  false
}

// Some source relies on the step, and wouldn't get as large a cut from the measure.
pub spec fn Ledger.outlasts(self, step: Size, next: Measure) -> Bool {
  own = @taken.get(step) else return false
  any source in own.sources {
    not @stands_in(step, source, []) and not gives(next, source, own.cut)
  }
}

// There's one more step. Apart from the matched steps, none has lost a source that relied on it.
pub spec fn Ledger.differs_only_in(self, before: Ledger, matched: [Size]) -> Bool {
  @taken.size == before.taken.size + 1 and every step, own in before.taken {
    identical(@taken[step], own)
      and if before.is_replaced[step] {
        @is_replaced[step]
      } else {
        matched.has(step) or every source in own.sources {
          before.stands_in(step, source, []) or not @stands_in(step, source, [])
        }
      }
  }
}

// Says for each step whether it has been replaced, once all of them are taken.
pub spec fn replaced_among(taken: [Measure]) -> [Bool] {
  claim result.size == taken.size

  if taken.size == 0 { return [] }
  struck_out(taken, replaced_among(taken[..taken.size - 1]) + [false], taken.size - 1)
}

// Goes through the first `count` steps in order, and replaces each that no source needs.
spec fn struck_out(taken: [Measure], is_replaced: [Bool], count: Int) -> [Bool] {
  claim result.size == is_replaced.size

  if not 0 < count <= is_replaced.size { return is_replaced }
  so_far = struck_out(taken, is_replaced, count - 1)
  if is_needed(count - 1, taken, so_far) { so_far } else { so_far.with_item_at(count - 1, true) }
}

// Some source of the step gets as large a cut from no other step that's carried out.
spec fn is_needed(step: Int, taken: [Measure], is_replaced: [Bool]) -> Bool {
  own = taken.get(step) else return false
  any source in own.sources {
    every at, other in taken {
      at == step or is_replaced.get(at) == true or not gives(other, source, own.cut)
    }
  }
}

pub spec fn gives(measure: Measure, source: Int, cut: Int) -> Bool {
  measure.sources.has(source) and measure.cut >= cut
}

pub spec fn still_gives(taken: [Measure], is_replaced: [Bool], source: Int, cut: Int) -> Bool {
  any at, measure in taken { is_replaced.get(at) == false and gives(measure, source, cut) }
}

pub spec fn are_all_needed(taken: [Measure], is_replaced: [Bool]) -> Bool {
  every step, is_out in is_replaced { is_out or is_needed(step, taken, is_replaced) }
}

pub spec fn cuts_further(next: Measure, taken: [Measure]) -> Bool {
  any source in next.sources {
    every other in taken { not gives(other, source, next.cut) }
  }
}

// What a plan of these steps pays.
pub spec fn spent_on(taken: [Measure]) -> Int { cost_without(taken, replaced_among(taken)) }

pub spec fn cost_without(taken: [Measure], is_replaced: [Bool]) -> Int {
  last = taken.last() else return 0
  earlier = cost_without(taken[..taken.size - 1], is_replaced)
  if is_replaced.get(taken.size - 1) == true { earlier } else { earlier + last.cost }
}
