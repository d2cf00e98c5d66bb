// Estimates the noise that reaches building fronts from roads and tram lines. Build a Scene,
// listen at points in it, and count homes from the readings. README.md states the model.

import parallel
import ./src/box_tree { BoxTree }
import ./src/census
import ./src/decibels { Indicator }
import ./src/geometry { Bounds, Height, Position }
import ./src/input { Barrier, Building, Fault, Listener, Problem, Segment, check_each }
import ./src/interiors { Interiors }
import ./src/propagation { Arrival, Emitter }
import ./src/readings { Reading }
import ./src/shielding { Obstacles }

pub type Census = census.Census

// The roads, tram lines, buildings and barriers of a city. It never changes, so several threads
// can use it at once.
pub type Scene {
  emitters: List<Emitter>,
  emitter_tree: BoxTree,
  obstacles: Obstacles,
  interiors: Interiors,
  reach: Height,
}

// Builds a scene from its own copy of the data. A listener hears what's within `reach` meters on
// the map. A longer reach takes more time, and matters most at quiet spots.
export fn Scene.new(
  segments: [Segment],
  buildings: [Building],
  barriers: [Barrier],
  reach: F64,
) -> Scene fails Problem {
  emitters = check_each(:segment, segments, segment => segment.emitter())
  fronts = check_each(:building, buildings, building => building.walls())
  screens = check_each(:barrier, barriers, barrier => barrier.walls())
  Scene {
    emitters,
    emitter_tree: BoxTree.new(emitters.map(emitter => Bounds.around(emitter.start, emitter.end))),
    obstacles: Obstacles.new((fronts + screens).join([])),
    interiors: Interiors.new(fronts),
    reach: input.checked_reach(reach),
  }
}

// Returns a reading for each listener, in their order, with up to `leaders` of its loudest sources
// by the indicator `ranked_by`. It refuses a listener that's indoors. It uses every core.
export fn Scene.listen(
  self,
  listeners: [Listener],
  ranked_by: Indicator,
  leaders: u32,
) -> List<Reading> fails Problem {
  positions = check_each(:listener, listeners, listener => @outdoor_position(listener))
  parallel.map(positions, position => Reading.of(@arrivals(position), ranked_by, leaders))
}

// Says whether a point is inside a building or on its outline, as one at a party wall is.
export fn Scene.is_indoors(self, listener: Listener) -> Bool fails Problem {
  position = listener.position() catch fault { fail Problem { part: :listener, index: 0, fault } }
  @interiors.has(position)
}

fn Scene.outdoor_position(self, listener: Listener) -> Position fails Fault {
  position = listener.position()
  if @interiors.has(position) { fail :indoors }
  position
}

fn Scene.arrivals(self, listener: Position) -> List<Arrival> {
  nearby = @emitter_tree.near(listener.spot, @reach)
  nearby.filter_map(item => @emitters[item].arrival(listener, @reach, @obstacles))
}
