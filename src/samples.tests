// Shapes for tests, in whole meters unless they say otherwise.

import random
import ./fans { Fan, Stretch, marks }
import ./geometry { Position, Spot, Wall }

pub fn spot(x: Int, y: Int) -> Spot { Spot { x: x * 1000, y: y * 1000 } }

pub fn position(x: Int, y: Int, height: Int) -> Position {
  Position { spot: spot(x, y), height: height * 1000 }
}

pub fn wall(start: (Int, Int), end: (Int, Int), height: Int) -> Wall {
  Wall { start: spot(start.0, start.1), end: spot(end.0, end.1), height: height * 1000 }
}

pub const whole_segment = Stretch { from: 0, to: marks }

// A segment with no length has just one path.
pub fn path(source: Position, listener: Position) -> Fan {
  Fan { start: source.spot, end: source.spot, height: source.height, listener }
}

// From a source on the ground at (0, 0) to a listener 4 m up at (20, 0).
pub fn eastward() -> Fan { path(position(0, 0, 0), position(20, 0, 4)) }

// Its lines are `spacing` millimeters apart, and there are `lines` of them on each side of an axis.
// A small grid makes paths run through corners and along walls.
pub data Grid { lines: Int, spacing: Int }

pub fn Grid.some_spot(self, edit rng: random.Rng) -> Spot {
  Spot {
    x: (rng.below(2 * @lines + 1) - @lines) * @spacing,
    y: (rng.below(2 * @lines + 1) - @lines) * @spacing,
  }
}
