// Keeps track of what a plan's steps cost, and of which ones it no longer has to pay for.

import ./measures { Remedy }
import ./source_index { SourceIndex }

pub type Ledger {
  // Each step's measure, and whether that step has been replaced.
  pub readonly taken: List<Remedy>,
  pub readonly is_replaced: List<Bool>,

  // What the steps that aren't replaced cost together.
  pub readonly spent: Int,
  steps_by_source: SourceIndex,
}

pub fn Ledger.new() -> Ledger {
  Ledger { taken: [], is_replaced: [], spent: 0, steps_by_source: SourceIndex.new() }
}

// Adds a step, and gets back the cost of those that it replaces.
pub fn Ledger.add(edit self, next: Remedy) {
  for step in @replaced_by(next) {
    @is_replaced[step] = true
    @spent -= @taken[step].cost
  }

  @steps_by_source.add(next.sources, @taken.size)
  @taken.push(next)
  @is_replaced.push(false)
  @spent += next.cost
}

// Returns what one more step would give back.
pub fn Ledger.refund(self, next: Remedy) -> Int {
  @replaced_by(next).sum(step => @taken[step].cost)
}

// Returns the steps that one more would replace. A step stays while any of its sources needs it,
// or homes that the plan counts as under would be over again. Two steps may each be needless only
// beside the other, so they're struck out one at a time, from the earliest.
fn Ledger.replaced_by(self, next: Remedy) -> List<Size> {
  named = Set.of(next.sources)
  var replaced = List<Size>()
  for step in @steps_by_source.at_any(next.sources).sorted() {
    earlier = @taken[step]
    if @is_replaced[step] or earlier.cut > next.cut { continue }
    if earlier.sources.all(source => named.has(source) or @has_stand_in(step, source, replaced)) {
      replaced.push(step)
    }
  }

  replaced
}

// Says whether another step gives the source as large a cut, and is neither replaced nor `leaving`.
fn Ledger.has_stand_in(self, step: Size, source: Int, leaving: [Size]) -> Bool {
  others = @steps_by_source.at(source) else panic("each step is listed under its sources")
  others.any(other => {
    other != step
      and not @is_replaced[other]
      and @taken[other].cut >= @taken[step].cut
      and not leaving.has(other)
  })
}
