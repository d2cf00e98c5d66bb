// Finds the segments that are within reach of a listener, and gathers what arrives from them.

part proofs/tracer

import parallel
import ./box_tree { BoxTree }
import ./decibels { Indicator, level_of }
import ./geometry { Height, Position }
import ./propagation { Arrival, Emitter }
import ./readings { Reading, Sound, is_mix_of, mix_of, total }
import ./shielding { Obstacles }

pub type Tracer {
  pub readonly emitters: List<Emitter>,
  emitter_tree: BoxTree,
  pub readonly obstacles: Obstacles,
  pub readonly reach: Height,
}
  claim @emitter_tree.boxes == @emitters.map(emitter => emitter.bounds())

pub fn Tracer.new(
  take emitters: List<Emitter>,
  take obstacles: Obstacles,
  reach: Height,
) -> Tracer {
  claim identical(result.emitters, old emitters) and identical(result.obstacles, old obstacles)
  claim result.reach == reach

  emitter_tree = BoxTree.new(emitters.map(emitter => emitter.bounds()))
  Tracer { emitters, emitter_tree, obstacles, reach }
}

pub fn Tracer.reading_at(self, listener: Position, ranked_by: Indicator, leaders: Size) -> Reading {
  claim every indicator: Indicator {
    result.levels.at(indicator) == level_of(total(@arrivals_one_by_one(listener), indicator))
  }

  claim result.itemizes(@arrivals_one_by_one(listener), ranked_by)
  claim result.lists_the_loudest(@arrivals_one_by_one(listener), ranked_by, leaders)
  claim result.sums_the_rest(@arrivals_one_by_one(listener), ranked_by)
  claim @credits_only_what_hides(result, listener) and @hears_all_in_reach(listener)

  arrivals = @arrivals(listener)
  reading = Reading.of(arrivals, ranked_by, leaders)
  proof readings.order_is_ignored(
    reading,
    arrivals,
    @arrivals_one_by_one(listener),
    ranked_by,
    leaders,
  )
  proof no_loss_in_full_view(self, reading, listener, ranked_by)
  reading
}

// Returns what each source brings to each listener, for a plan. It uses every core.
pub fn Tracer.mixes_at(self, listeners: [Position], indicator: Indicator) -> List<List<Sound>> {
  parallel.map(listeners, listener => @mix_at(listener, indicator))
}

fn Tracer.mix_at(self, listener: Position, indicator: Indicator) -> List<Sound> {
  claim is_mix_of(result, @arrivals_one_by_one(listener), indicator)
  claim @hears_all_in_reach(listener)

  mix_of(@arrivals(listener), indicator)
}

fn Tracer.arrivals(self, listener: Position) -> List<Arrival> {
  claim is_permutation(result, @arrivals_one_by_one(listener)) and @hears_all_in_reach(listener)

  nearby = @emitter_tree.near(listener.spot, @reach)
  var arrivals = List<Arrival>()
  for at, item in nearby {
    invariant identical(
      arrivals,
      nearby[..at].filter_map(
        earlier => arrival_from(@emitters[earlier], listener, @reach, @obstacles)
      ),
    )

    invariant every earlier in nearby[..at] { @hears(@emitters[earlier], listener) }

    if @emitters[item].arrival(listener, @reach, @obstacles) is some(arrival) {
      arrivals.push(arrival)
    }
  }

  proof tree_loses_no_arrival(self, nearby, listener)
  arrivals
}

pub spec fn Tracer.arrivals_one_by_one(self, listener: Position) -> [Arrival] {
  @emitters.filter_map(emitter => arrival_from(emitter, listener, @reach, @obstacles))
}

// To a proof, a call of `arrival` that never returned gives none too. This rules that out.
pub spec fn Tracer.hears_all_in_reach(self, listener: Position) -> Bool {
  every emitter in @emitters { @hears(emitter, listener) }
}

pub spec fn Tracer.hears(self, emitter: Emitter, listener: Position) -> Bool {
  if emitter.bounds().is_near(listener.spot, @reach) and emitter.reaches(listener, @reach) {
    emitter.arrival(listener, @reach, @obstacles) is not none
  }
}

// What one segment gives, which doesn't depend on any other.
pub spec fn arrival_from(
  emitter: Emitter,
  listener: Position,
  reach: Height,
  obstacles: Obstacles,
) -> Arrival? {
  claim if result is some(arrival) { arrival.source == emitter.source }

  if not emitter.bounds().is_near(listener.spot, reach) { return none }
  emitter.arrival(listener, reach, obstacles)
}

pub spec fn Tracer.credits_only_what_hides(self, reading: Reading, listener: Position) -> Bool {
  every leader in reading.leading {
    if @is_in_full_view(leader.source, listener) { leader.shielding_loss == 0 }
  }
}

// Says that no wall interrupts the path from any point of the source's segments.
pub spec fn Tracer.is_in_full_view(self, source: Int, listener: Position) -> Bool {
  every emitter in @emitters {
    if emitter.source == source { @obstacles.leave_clear(emitter.fan_to(listener)) }
  }
}
