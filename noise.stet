// Estimates the noise that reaches building fronts from roads and tram lines. Build a Scene,
// listen at points in it, and count homes from the readings, or plan which streets to quiet.
// README.md states the model.

part src/proofs/noise

import parallel
import ./src/action_plan { ActionPlan, cost_of, kept_by }
import ./src/census { Homes }
import ./src/decibels { Indicator, Level, level_of }
import ./src/geometry { Position }
import ./src/input {
  Barrier, Building, Listener, Segment, are_good, are_sides_of, blocks_of, checked_indicator,
  is_good_indicator, obstacles_of,
}
import ./src/interiors { Interiors, is_inside }
import ./src/measures { Catalog, Measure }
import ./src/problems { Problem, check_each }
import ./src/readings { Reading, is_mix_of, total }
import ./src/survey { Survey }
import ./src/tracer { Tracer }

// What `count_homes` returns. Importing its module puts that function in the header.
pub type Census = census.Census

// The roads, tram lines, buildings and barriers of a city. It never changes, so several threads
// can use it at once.
pub type Scene { tracer: Tracer, interiors: Interiors }

// Builds a scene from its own copy of the data. A listener hears what's within `reach` meters on
// the map. A longer reach takes more time, and matters most at quiet spots.
export fn Scene.new(
  segments: [Segment],
  buildings: [Building],
  barriers: [Barrier],
  reach: F64,
) -> Scene fails Problem {
  // Good data is always accepted, and bad data never is.
  claim if are_good(segments, buildings, barriers, reach, 0.0) { succeeds }
  claim if succeeds {
    are_good(segments, buildings, barriers, reach, input.rounding)
  }

  // A refusal names a record that's bad.
  claim if fails Problem(problem) {
    match problem.part {
      :segment => segments.get(problem.index) is some(segment) and not segment.is_good(0.0)
      :building => buildings.get(problem.index) is some(building) and not building.is_good(0.0)
      :barrier => barriers.get(problem.index) is some(barrier) and not barrier.is_good(0.0)
      :reach => not input.is_good_reach(reach, 0.0)
      :listener | :homes | :edge | :limit | :measure | :budget | :indicator => false
    }
  }

  claim if succeeds {
    result.tracer.emitters.size == segments.size
      and every at, segment in segments { identical(result.tracer.emitters[at], segment.emitter()) }
      and every at, segment in segments { result.tracer.emitters[at].source == segment.source }
  }

  claim if succeeds {
    result.tracer.reach == input.checked_reach(reach)
      and identical(result.tracer.obstacles, obstacles_of(buildings, barriers))
      and result.interiors.blocks == blocks_of(buildings)
  }

  // The walls are the sides of the buildings, of their courtyards and of the barriers.
  claim if succeeds {
    are_sides_of(result.tracer.obstacles.walls, buildings, barriers)
  }

  emitters = check_each(:segment, segments, segment => segment.emitter())
  obstacles = obstacles_of(buildings, barriers)
  interiors = Interiors.new(blocks_of(buildings))
  Scene { tracer: Tracer.new(emitters, obstacles, input.checked_reach(reach)), interiors }
}

// Says whether a point is inside a building or on its outline, as one at a party wall is.
export fn Scene.is_indoors(self, listener: Listener) -> Bool fails Problem {
  claim if listener.is_good(0.0) { succeeds }
  claim if succeeds { result != @is_outdoors(listener, input.rounding) }

  position = listener.position() catch fault { fail Problem { part: :listener, index: 0, fault } }
  @interiors.has(position)
}

// Returns a reading for each listener, in their order, with up to `leaders` of its loudest sources
// by the indicator that you pass. It refuses a listener that's indoors. It uses every core.
export fn Scene.listen(
  self,
  listeners: [Listener],
  indicator_byte: u8,
  leaders: u32,
) -> List<Reading> fails Problem {
  // A bad indicator is refused before anything else.
  claim if not is_good_indicator(indicator_byte) {
    fails Problem(problem) and problem.names_indicator(indicator_byte)
  }

  // Good points that are outdoors are always accepted, and no others are.
  claim if is_good_indicator(indicator_byte)
      and every listener in listeners { @is_outdoors(listener, 0.0) } {
    succeeds
  }

  claim if succeeds {
    every listener in listeners { @is_outdoors(listener, input.rounding) }
  }

  claim if is_good_indicator(indicator_byte) and fails Problem(problem) {
    problem.part == :listener
      and listeners.get(problem.index) is some(listener)
      and not @is_outdoors(listener, 0.0)
  }

  // Each level is that of the sum of the energies that the segments give one by one.
  claim if succeeds {
    result.size == listeners.size and every at, listener in listeners {
      @tracer.hears_all_in_reach(listener.position()) and every indicator: Indicator {
        result[at].levels.at(indicator)
          == level_of(total(@tracer.arrivals_one_by_one(listener.position()), indicator))
      }
    }
  }

  // The sources that are blamed are the loudest by the indicator that was asked for.
  claim if succeeds {
    every at, listener in listeners {
      arrivals = @tracer.arrivals_one_by_one(listener.position())
      indicator = checked_indicator(indicator_byte)
      result[at].itemizes(arrivals, indicator)
        and result[at].lists_the_loudest(arrivals, indicator, leaders)
        and result[at].sums_the_rest(arrivals, indicator)
    }
  }

  // No wall gets credit for a source that's in full view.
  claim if succeeds {
    every at, listener in listeners {
      @tracer.credits_only_what_hides(result[at], listener.position())
    }
  }

  indicator = checked_indicator(indicator_byte)
  parallel.map(
    @outdoor_positions(listeners),
    position => @tracer.reading_at(position, indicator, leaders),
  )
}

// Says which sources put homes at or above `limit`, which is in tenths of a dB, what each
// measure is worth, and what to spend `budget` on. The plan needn't be the best possible. It traces
// each listener once, and uses every core.
export fn Scene.plan(
  self,
  listeners: [Listener],
  homes: [Homes],
  indicator_byte: u8,
  limit: Level,
  measures: [Measure],
  budget: Int,
) -> ActionPlan fails Problem {
  spec is_rest_good = is_good_indicator(indicator_byte)
    and every group in homes { group.is_among(listeners.size) }
    and input.is_good_limit(limit)
    and every measure in measures { @can_have(measure) }
    and input.is_good_budget(budget)

  // Good input is always accepted, and bad input never is.
  claim if is_rest_good and every listener in listeners { @is_outdoors(listener, 0.0) } { succeeds }
  claim if succeeds {
    is_rest_good and every listener in listeners { @is_outdoors(listener, input.rounding) }
  }

  // A bad indicator is refused before anything else.
  claim if not is_good_indicator(indicator_byte) {
    fails Problem(problem) and problem.names_indicator(indicator_byte)
  }

  // A refusal names what's bad.
  claim if fails Problem(problem) {
    match problem.part {
      :listener =>
        listeners.get(problem.index) is some(listener) and not @is_outdoors(listener, 0.0)
      :homes => homes.get(problem.index) is some(group) and not group.is_among(listeners.size)
      :limit => not input.is_good_limit(limit)
      :measure => measures.get(problem.index) is some(measure) and not @can_have(measure)
      :budget => not input.is_good_budget(budget)
      :indicator => not is_good_indicator(indicator_byte)
      :segment | :building | :barrier | :reach | :edge => false
    }
  }

  // The plan is made from what each listener really hears.
  claim if succeeds {
    indicator = checked_indicator(indicator_byte)
    mixes = @tracer.mixes_at(@outdoor_positions(listeners), indicator)
    result.is_plan_for(Survey { mixes, homes, limit }, measures, budget)
      and every at, listener in listeners {
        @tracer.hears_all_in_reach(listener.position())
          and is_mix_of(mixes[at], @tracer.arrivals_one_by_one(listener.position()), indicator)
      }
  }

  // Each home that's over is blamed once, and is brought under by one step or is still over.
  claim if succeeds {
    result.homes_over == result.blame.sum(one => one.homes)
      and result.homes_over == result.steps.sum(step => step.homes) + result.homes_still_over
  }

  // Just the steps that aren't replaced are paid for, and they never cost more than the budget.
  claim if succeeds {
    result.spent == cost_of(kept_by(result.steps, measures)) and result.spent <= budget
  }

  // Skipping the replaced steps loses no relief, and skipping any other would lose a cut.
  claim if succeeds {
    result.loses_no_cut(measures) and result.wastes_no_step(measures)
  }

  indicator = checked_indicator(indicator_byte)
  positions = @outdoor_positions(listeners)
  _ = check_each(:homes, homes, group => group.check(listeners.size))
  input.check_limit(limit)
  sources = Set.of(@tracer.emitters.map(emitter => emitter.source))
  remedies = check_each(:measure, measures, measure => measure.remedy(sources))
  input.check_budget(budget)

  mixes = @tracer.mixes_at(positions, indicator)
  catalog = Catalog.new(remedies)

  // Checking changes no measure. Saying so saves the prover a long search.
  prove identical(catalog.remedies, measures)
  ActionPlan.of(Survey { mixes, homes, limit }, catalog, budget)
}

fn Scene.outdoor_positions(self, listeners: [Listener]) -> List<Position> fails Problem {
  positions = check_each(:listener, listeners, listener => listener.position())
  if positions.find_where(position => @interiors.has(position)) is some(index) {
    fail Problem { part: :listener, index, fault: :indoors }
  }

  positions
}

spec fn Scene.is_outdoors(self, listener: Listener, overshoot: F64) -> Bool {
  listener.is_good(overshoot)
    and if listener.position() returns position {
      every block in @interiors.blocks { not is_inside(position, block) }
    }
}

spec fn Scene.can_have(self, measure: Measure) -> Bool {
  measure.sources.size > 0
    and every source in measure.sources {
      @tracer.emitters.any(emitter => emitter.source == source)
    }
    and 1 <= measure.cut <= 1300
    and 1 <= measure.cost <= 1_000_000_000_000
}
