// Shapes on flat ground, in whole millimeters, so that what crosses what is decided exactly.

// 100,000 km, which holds the coordinates of any map projection.
pub const max_millimeters = 100_000_000_000

pub type Coordinate = Int where -max_millimeters <= it <= max_millimeters
pub type Height = Int where 0 <= it <= max_millimeters

// A place on the map.
pub data Spot { x: Coordinate, y: Coordinate }

// A place in the air.
pub data Position { spot: Spot, height: Height }

// An upright rectangle that stands on the ground: one side of a building, or a stretch of barrier.
pub data Wall { start: Spot, end: Spot, height: Height }

// The walls of a building, which all have its height.
pub data Block { outline: List<Wall>, courtyards: List<List<Wall>> }

pub fn Block.walls(self) -> List<Wall> { @outline + @courtyards.flat_map(walls => walls) }

// Is positive if `spot` is to the left of the line from `start` to `end`, and 0 if it's on the
// line. Its size is in proportion to the distance from the line.
pub fn side(start: Spot, end: Spot, spot: Spot) -> i128 {
  i128(end.x - start.x) * (spot.y - start.y) - i128(end.y - start.y) * (spot.x - start.x)
}

// Shapes that are drawn to touch can be this many millimeters apart on each axis, after rounding
// them and then a point between two corners.
pub const touch_allowance = 2

// A spot is within the touch allowance of a line if its `side` is no farther from 0 than this.
pub fn margin_of(start: Spot, end: Spot) -> Int {
  touch_allowance * ((end.x - start.x).abs() + (end.y - start.y).abs())
}

// Is 1 to the left of a line, -1 to the right, and 0 within the touch allowance of it.
pub fn clear_side(start: Spot, end: Spot, spot: Spot) -> Int {
  (offset, margin) = (side(start, end, spot), margin_of(start, end))
  if offset > margin { 1 } else if offset < -margin { -1 } else { 0 }
}

// Says whether the wall comes within the touch allowance of the line through two spots.
pub fn Wall.touches_line(self, start: Spot, end: Spot) -> Bool {
  clear_side(start, end, @start) * clear_side(start, end, @end) <= 0
}

// Returns the end that's on the right for someone who faces the wall from `spot`, and then the
// left.
pub fn Wall.ends_from(self, spot: Spot) -> (Spot, Spot) {
  if side(@start, @end, spot) > 0 { (@start, @end) } else { (@end, @start) }
}

// A line due east from a spot that's inside a loop goes through an odd number of its walls.
pub fn surround(walls: [Wall], spot: Spot) -> Bool {
  walls.count(wall => is_east_of(wall, spot)) % 2 == 1
}

// A wall has its southern end and not its northern one, so that a corner isn't counted twice.
pub fn is_east_of(wall: Wall, spot: Spot) -> Bool {
  (south, north) = if wall.start.y < wall.end.y {
    (wall.start, wall.end)
  } else {
    (wall.end, wall.start)
  }

  south.y <= spot.y < north.y and side(south, north, spot) > 0
}

// Says that the walls form loops, so that they go south over any line as often as they go north.
pub spec fn are_closed(walls: [Wall]) -> Bool {
  walls.size > 0 and every y: Coordinate { walls.sum(wall => wall.northward_over(y)) == 0 }
}

// Is 1 if the wall goes north over the line that's just north of `y`, and -1 if it goes south.
pub spec fn Wall.northward_over(self, y: Int) -> Int {
  (if @end.y > y { 1 } else { 0 }) - (if @start.y > y { 1 } else { 0 })
}

// A rectangle on the map, with its edges.
pub data Bounds { west: Coordinate, east: Coordinate, south: Coordinate, north: Coordinate }

pub fn Bounds.around(a: Spot, b: Spot) -> Bounds {
  Bounds { west: min(a.x, b.x), east: max(a.x, b.x), south: min(a.y, b.y), north: max(a.y, b.y) }
}

pub fn Bounds.joined(self, other: Bounds) -> Bounds {
  Bounds {
    west: min(@west, other.west),
    east: max(@east, other.east),
    south: min(@south, other.south),
    north: max(@north, other.north),
  }
}

pub spec fn Bounds.contains(self, inner: Bounds) -> Bool {
  @west <= inner.west and inner.east <= @east and @south <= inner.south and inner.north <= @north
}

pub fn Bounds.is_near(self, spot: Spot, distance: Height) -> Bool {
  @west - distance <= spot.x <= @east + distance
    and @south - distance <= spot.y <= @north + distance
}

pub fn Bounds.overlaps(self, other: Bounds) -> Bool {
  @west <= other.east and other.west <= @east and @south <= other.north and other.south <= @north
}

pub fn bounds_of(walls: [Wall]) -> Bounds {
  claim is_around(result, walls)

  first = walls.first() else panic("a building has walls")
  var bounds = Bounds.around(first.start, first.end)
  for wall in walls { bounds = bounds.joined(Bounds.around(wall.start, wall.end)) }
  bounds
}

pub spec fn is_around(bounds: Bounds, walls: [Wall]) -> Bool {
  every wall in walls { bounds.contains(Bounds.around(wall.start, wall.end)) }
}

pub fn meters(millimeters: Int) -> F64 { F64(millimeters) / 1000.0 }

pub fn hypotenuse(a: F64, b: F64) -> F64 { (a * a + b * b).sqrt() }

pub fn meters_between(a: Spot, b: Spot) -> F64 { hypotenuse(meters(b.x - a.x), meters(b.y - a.y)) }
