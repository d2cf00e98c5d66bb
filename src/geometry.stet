// Shapes on flat ground, in whole millimeters, so that what crosses what is decided exactly.

part proofs/geometry

// 100,000 km, which holds the coordinates of any map projection.
pub const max_millimeters = 100_000_000_000

pub type Coordinate = Int where -max_millimeters <= it <= max_millimeters
pub type Height = Int where 0 <= it <= max_millimeters

// A place on the map.
pub data Spot { x: Coordinate, y: Coordinate }

// A place in the air.
pub data Position { spot: Spot, height: Height }

// An upright rectangle that stands on the ground: one side of a building, or a stretch of barrier.
pub data Wall { start: Spot, end: Spot, height: Height }

// The straight line that sound takes.
pub data Path { source: Position, listener: Position }

// Is positive if `spot` is to the left of the line from `start` to `end`, and 0 if it's on the
// line. Its size is in proportion to the distance from the line.
pub fn side(start: Spot, end: Spot, spot: Spot) -> i128 {
  i128(end.x - start.x) * (spot.y - start.y) - i128(end.y - start.y) * (spot.x - start.x)
}

// Returns the end that's on the right for someone who faces the wall from `spot`, and then the
// left.
pub fn Wall.ends_from(self, spot: Spot) -> (Spot, Spot) {
  if side(@start, @end, spot) > 0 { (@start, @end) } else { (@end, @start) }
}

// Divides a path in the ratio `before` to `after`, counted from its source.
pub data Crossing { before: i128, after: i128 }

// Returns where the path goes through the wall, if it does. A wall's ends count, so that no sound
// leaks through a joint. Its top doesn't, and nor does a path that starts or ends on it, or that
// runs along it.
pub fn Path.crossing(self, wall: Wall) -> Crossing? {
  // The path and the wall really do have a point in common.
  claim if result is some(crossing) {
    @meets(wall, Meeting {
      parts: crossing.before + crossing.after,
      along_path: crossing.before,
      along_wall: side(@source.spot, @listener.spot, wall.start).abs(),
    })
  }

  start_side = side(@source.spot, @listener.spot, wall.start)
  end_side = side(@source.spot, @listener.spot, wall.end)
  if (start_side > 0 and end_side > 0) or (start_side < 0 and end_side < 0) { return none }

  source_side = side(wall.start, wall.end, @source.spot)
  listener_side = side(wall.start, wall.end, @listener.spot)
  if source_side.sign() * listener_side.sign() >= 0 { return none }

  proof lines_meet(@source.spot, @listener.spot, wall.start, wall.end)
  before = source_side.abs()
  after = listener_side.abs()
  is_below_top = after * @source.height + before * @listener.height < (before + after) * wall.height
  if is_below_top { Crossing { before, after } } else { none }
}

// A point that's `along_path` of `parts` of the way along a path, and `along_wall` along a wall.
spec data Meeting { parts: Int, along_path: Int, along_wall: Int }

// Says that those are the same point on the map, that it's between the source and the listener,
// and that the path is below the wall's top there.
spec fn Path.meets(self, wall: Wall, at: Meeting) -> Bool {
  (from, to) = (@source.spot, @listener.spot)
  0 < at.along_path < at.parts
    and 0 <= at.along_wall <= at.parts
    and blend(from.x, to.x, at.along_path, at.parts)
      == blend(wall.start.x, wall.end.x, at.along_wall, at.parts)
    and blend(from.y, to.y, at.along_path, at.parts)
      == blend(wall.start.y, wall.end.y, at.along_wall, at.parts)
    and blend(@source.height, @listener.height, at.along_path, at.parts) < wall.height * at.parts
}

// `parts` times the number that's `along` of `parts` of the way from `start` to `end`.
spec fn blend(start: Int, end: Int, along: Int, parts: Int) -> Int {
  start * parts + (end - start) * along
}

// A rectangle on the map, with its edges.
pub data Bounds { west: Coordinate, east: Coordinate, south: Coordinate, north: Coordinate }

pub fn Bounds.around(a: Spot, b: Spot) -> Bounds {
  Bounds { west: min(a.x, b.x), east: max(a.x, b.x), south: min(a.y, b.y), north: max(a.y, b.y) }
}

pub fn Bounds.joined(self, other: Bounds) -> Bounds {
  Bounds {
    west: min(@west, other.west),
    east: max(@east, other.east),
    south: min(@south, other.south),
    north: max(@north, other.north),
  }
}

pub spec fn Bounds.contains(self, inner: Bounds) -> Bool {
  @west <= inner.west and inner.east <= @east and @south <= inner.south and inner.north <= @north
}

pub fn Bounds.is_near(self, spot: Spot, distance: Height) -> Bool {
  @west - distance <= spot.x <= @east + distance
    and @south - distance <= spot.y <= @north + distance
}

pub fn meters(millimeters: Int) -> F64 { F64(millimeters) / 1000.0 }

pub fn hypotenuse(a: F64, b: F64) -> F64 { (a * a + b * b).sqrt() }

pub fn meters_between(a: Spot, b: Spot) -> F64 { hypotenuse(meters(b.x - a.x), meters(b.y - a.y)) }
