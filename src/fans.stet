// The paths from every point of a straight segment to one listener, and which of them go through a
// wall.

part proofs/fans

import ./geometry { Bounds, Height, Position, Spot, Wall, margin_of, side }
import ./paths { Panel, Path, Place }

// A segment is this many evenly spaced points. They're under a ten-thousandth of a millimeter apart
// on the longest, and a float holds each one's number exactly.
pub const marks = 1 << 52

// A point of a segment, counted from 0 at its start.
pub type Mark = Int where 0 <= it <= marks

// The marks from `from` up to `to`, and without it.
pub data Stretch { from: Mark, to: Mark }

pub fn Stretch.is_empty(self) -> Bool { @from >= @to }

pub fn Stretch.has(self, mark: Mark) -> Bool { @from <= mark < @to }

pub spec fn Stretch.contains(self, inner: Stretch) -> Bool {
  @from <= inner.from and inner.to <= @to
}

pub fn Stretch.middle(self) -> Mark { (@from + @to) / 2 }

// The segment runs from `start` to `end`, at `height` above the ground.
pub data Fan { start: Spot, end: Spot, height: Height, listener: Position }

// Returns the part of `within` whose paths go through the wall. A wall's ends count, so that no
// sound leaks through a joint. Its top doesn't, and nor does a path that starts or ends on it, or
// that runs along it. Road that runs along the wall is on it if it's within the touch allowance.
pub fn Fan.hidden_by(self, wall: Wall, within: Stretch) -> Stretch {
  // A wall hides the points whose own paths go through it, and no others.
  claim every mark: Mark {
    result.has(mark) == (within.has(mark) and @is_hidden(mark, wall))
  } by {
    four_ramps_decide(self, mark, wall)
  }

  (right, left) = wall.ends_from(@listener.spot)
  in_front = side(right, left, @listener.spot)
  if in_front == 0 { return Stretch { from: 0, to: 0 } }

  // A path goes through if its source is behind the wall, and it's below the top and between the
  // ends.
  margin = if @runs_along(wall) { margin_of(wall.start, wall.end) } else { 0 }
  behind = @ramp(spot => -side(right, left, spot) - margin)
  below_top = @ramp(spot => {
    in_front * (wall.height - @height) - side(right, left, spot) * (wall.height - @listener.height)
  })

  within
    .where_positive(behind, or_zero: false)
    .where_positive(below_top, or_zero: false)
    .where_positive(@ramp(spot => side(@listener.spot, right, spot)), or_zero: true)
    .where_positive(@ramp(spot => side(@listener.spot, spot, left)), or_zero: true)
}

// Says whether the segment's line touches the wall, at a slant of under 1 in 3. Rounding can't turn
// them that far apart if each is a centimeter long. It goes by the line and not by where the
// segment ends, so that how a street is cut doesn't matter.
fn Fan.runs_along(self, wall: Wall) -> Bool {
  if not wall.touches_line(@start, @end) { return false }

  (dx, dy) = (i128(@end.x - @start.x), i128(@end.y - @start.y))
  (wall_dx, wall_dy) = (wall.end.x - wall.start.x, wall.end.y - wall.start.y)
  3 * (dx * wall_dy - dy * wall_dx).abs() < (dx * wall_dx + dy * wall_dy).abs()
}

// Says that the straight path from a mark goes through the wall, and that the mark isn't on it.
pub spec fn Fan.is_hidden(self, mark: Mark, wall: Wall) -> Bool {
  @path_from(mark).crosses(panel_of(wall)) and not @counts_as_on(mark, wall)
}

spec fn Fan.counts_as_on(self, mark: Mark, wall: Wall) -> Bool {
  @runs_along(wall) and @offset_at(mark, wall).abs() <= margin_of(wall.start, wall.end) * marks
}

// `marks` times the mark's `side` of the wall.
spec fn Fan.offset_at(self, mark: Mark, wall: Wall) -> Int {
  paths.blend(side(wall.start, wall.end, @start), side(wall.start, wall.end, @end), mark, marks)
}

// Says that a mark is within `reach` of the listener on both axes, as it is if it's within reach.
pub spec fn Fan.is_near(self, mark: Mark, reach: Height) -> Bool {
  (source, listener) = (@source_at(mark), place_of(@listener.spot))
  (source.x - listener.x).abs() <= reach * marks and (source.y - listener.y).abs() <= reach * marks
}

spec fn Fan.path_from(self, mark: Mark) -> Path {
  Path {
    from: @source_at(mark),
    from_height: @height,
    to: place_of(@listener.spot),
    to_height: @listener.height,
  }
}

spec fn panel_of(wall: Wall) -> Panel {
  Panel { start: place_of(wall.start), end: place_of(wall.end), height: wall.height }
}

spec fn Fan.source_at(self, mark: Mark) -> Place {
  Place {
    x: paths.blend(@start.x, @end.x, mark, marks),
    y: paths.blend(@start.y, @end.y, mark, marks),
  }
}

// In a unit that's `marks` times finer than a millimeter, every mark is at whole coordinates.
spec fn place_of(spot: Spot) -> Place { Place { x: spot.x * marks, y: spot.y * marks } }

// A number that changes evenly along the segment.
data Ramp { at_start: i128, at_end: i128 }

spec fn Ramp.at(self, mark: Mark) -> Int { paths.blend(@at_start, @at_end, mark, marks) }

fn Fan.ramp(self, value: fn(Spot) -> i128) -> Ramp {
  Ramp { at_start: value(@start), at_end: value(@end) }
}

fn Stretch.where_positive(self, ramp: Ramp, or_zero: Bool) -> Stretch {
  claim every mark: Mark {
    result.has(mark) == (@has(mark) and (ramp.at(mark) > 0 or (or_zero and ramp.at(mark) == 0)))
  }

  least = if or_zero { 0 } else { 1 }
  (has_start, has_end) = (ramp.at_start >= least, ramp.at_end >= least)
  if @is_empty() or (has_start and has_end) { return self }
  if not has_start and not has_end { return Stretch { from: 0, to: 0 } }

  // This is the first mark that's on the same side of 0 as the end.
  (before, after) = (ramp.at_start.abs(), ramp.at_end.abs())
  edge = if has_start == or_zero {
    Int(i128(marks).mul_div(before, before + after, :floor) else never) + 1
  } else {
    Int(i128(marks).mul_div(before, before + after, :ceiling) else never)
  }

  // The marks before the edge are all on one side of 0, and the rest are on the other.
  prove every mark: Mark {
    (mark >= edge)
      == if has_start == or_zero {
        mark * (before + after) > marks * before
      } else {
        mark * (before + after) >= marks * before
      }
  } by {
    // Multiplying keeps a mark on its own side of the edge.
    products_rise(mark, edge - 1, before + after)
    products_rise(edge, mark, before + after)
  }

  if has_start {
    Stretch { from: @from, to: min(@to, edge) }
  } else {
    Stretch { from: max(@from, edge), to: @to }
  }
}

// Is true if a path of the fan passes over the rectangle within `reach` of the listener. It may be
// true otherwise too, mostly if the fan has a side of over 40 km.
pub inline fn Fan.may_touch(self, bounds: Bounds, reach: Height) -> Bool {
  (a, b, c) = if side(@start, @end, @listener.spot) >= 0 {
    (@start, @end, @listener.spot)
  } else {
    (@end, @start, @listener.spot)
  }

  max(max(a.x, b.x), c.x) >= bounds.west
    and min(min(a.x, b.x), c.x) <= bounds.east
    and max(max(a.y, b.y), c.y) >= bounds.south
    and min(min(a.y, b.y), c.y) <= bounds.north
    and not is_right_of(b, c, bounds)
    and not is_right_of(c, a, bounds)
    and not is_right_of(a, b, bounds)
    and bounds.is_near(c, reach)
}

// Up to this length on each axis, a line's products with any distance on the map fit an Int.
const short_line = 40_000_000

// Is true only if all four corners are to the right of the line from `a` to `b`. Much of a city's
// time goes here, so it does without the i128 of `side`.
inline fn is_right_of(a: Spot, b: Spot, bounds: Bounds) -> Bool {
  (dx, dy) = (b.x - a.x, b.y - a.y)
  if dx.abs() > short_line or dy.abs() > short_line { return false }
  max(dx * (bounds.south - a.y), dx * (bounds.north - a.y))
    < min(dy * (bounds.west - a.x), dy * (bounds.east - a.x))
}
