// Random numbers, and points on the map, for tests that draw their own scenes.

import random
import /src/input { Building, Outline, Point, Segment }

pub fn between(edit rng: random.Rng, low: F64, high: F64) -> F64 {
  low + (high - low) * rng.float()
}

// *Exact* meters are whole millimeters, which the library doesn't have to round.
pub fn exact_between(edit rng: random.Rng, low: F64, high: F64) -> F64 {
  between(edit rng, low, high).round_to(3)
}

pub fn exact_point(x: F64, y: F64) -> Point { Point { x: x.round_to(3), y: y.round_to(3) } }

// Returns the point at that fraction of the way along a road. It's seldom exact.
pub fn point_on(road: Segment, fraction: F64) -> Point {
  (start, end) = (road.start, road.end)
  Point { x: start.x + fraction * (end.x - start.x), y: start.y + fraction * (end.y - start.y) }
}

// Turns the map about (0, 0) by `angle`, which is in radians, and then moves (0, 0) to `origin`.
pub data Turn { angle: F64, origin: Point = Point { x: 0.0, y: 0.0 } }

pub fn Turn.point(self, at: Point) -> Point {
  Point {
    x: @origin.x + at.x * @angle.cos() - at.y * @angle.sin(),
    y: @origin.y + at.x * @angle.sin() + at.y * @angle.cos(),
  }
}

pub fn Turn.building(self, building: Building) -> Building {
  Building {
    outline: @outline(building.outline),
    courtyards: building.courtyards.map(courtyard => @outline(courtyard)),
    height: building.height,
  }
}

fn Turn.outline(self, outline: Outline) -> Outline {
  Outline { corners: outline.corners.map(corner => @point(corner)) }
}
