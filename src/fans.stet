// The paths from every point of a straight segment to one listener, and which of them go through a
// wall.

import ./geometry { Bounds, Height, Position, Spot, Wall, side }

// A segment is this many evenly spaced points. They're under a ten-thousandth of a millimeter apart
// on the longest, and a float holds each one's number exactly.
pub const marks = 1 << 52

// A point of a segment, counted from 0 at its start.
pub type Mark = Int where 0 <= it <= marks

// The marks from `from` up to `to`, and without it.
pub data Stretch { from: Mark, to: Mark }

pub const whole_segment = Stretch { from: 0, to: marks }

pub fn Stretch.is_empty(self) -> Bool { @from >= @to }

pub fn Stretch.middle(self) -> Mark { (@from + @to) / 2 }

// The segment runs from `start` to `end`, at `height` above the ground.
pub data Fan { start: Spot, end: Spot, height: Height, listener: Position }

// Returns the part of `within` whose paths go through the wall. A wall's ends count, so that no
// sound leaks through a joint. Its top doesn't, and nor does a path that starts or ends on it, or
// that runs along it.
pub fn Fan.hidden_by(self, wall: Wall, within: Stretch) -> Stretch {
  (right, left) = wall.ends_from(@listener.spot)
  in_front = side(right, left, @listener.spot)
  if in_front == 0 { return Stretch { from: 0, to: 0 } }

  behind = @ramp(spot => -side(right, left, spot))
  below_top = @ramp(spot => {
    in_front * (wall.height - @height) - side(right, left, spot) * (wall.height - @listener.height)
  })

  within
    .where_positive(behind, or_zero: false)
    .where_positive(below_top, or_zero: false)
    .where_positive(@ramp(spot => side(@listener.spot, right, spot)), or_zero: true)
    .where_positive(@ramp(spot => side(@listener.spot, spot, left)), or_zero: true)
}

// A number that changes evenly along the segment.
data Ramp { at_start: i128, at_end: i128 }

fn Fan.ramp(self, value: fn(Spot) -> i128) -> Ramp {
  Ramp { at_start: value(@start), at_end: value(@end) }
}

fn Stretch.where_positive(self, ramp: Ramp, or_zero: Bool) -> Stretch {
  least = if or_zero { 0 } else { 1 }
  (has_start, has_end) = (ramp.at_start >= least, ramp.at_end >= least)
  if @is_empty() or (has_start and has_end) { return self }
  if not has_start and not has_end { return Stretch { from: 0, to: 0 } }

  // This is the first mark that's on the same side of 0 as the end.
  (before, after) = (ramp.at_start.abs(), ramp.at_end.abs())
  edge = if has_start == or_zero {
    Int(i128(marks).mul_div(before, before + after, :floor) else never) + 1
  } else {
    Int(i128(marks).mul_div(before, before + after, :ceiling) else never)
  }

  if has_start {
    Stretch { from: @from, to: min(@to, edge) }
  } else {
    Stretch { from: max(@from, edge), to: @to }
  }
}

// Is true if a path of the fan passes over the rectangle within `reach` of the listener. It may be
// true otherwise too, mostly if the fan has a side of over 40 km.
pub inline fn Fan.may_touch(self, bounds: Bounds, reach: Height) -> Bool {
  (a, b, c) = if side(@start, @end, @listener.spot) >= 0 {
    (@start, @end, @listener.spot)
  } else {
    (@end, @start, @listener.spot)
  }

  max(max(a.x, b.x), c.x) >= bounds.west
    and min(min(a.x, b.x), c.x) <= bounds.east
    and max(max(a.y, b.y), c.y) >= bounds.south
    and min(min(a.y, b.y), c.y) <= bounds.north
    and not is_right_of(b, c, bounds)
    and not is_right_of(c, a, bounds)
    and not is_right_of(a, b, bounds)
    and bounds.is_near(c, reach)
}

// Up to this length on each axis, a line's products with any distance on the map fit an Int.
const short_line = 40_000_000

// Most of a city's time goes here, so it does without the i128 of `side`.
inline fn is_right_of(a: Spot, b: Spot, bounds: Bounds) -> Bool {
  (dx, dy) = (b.x - a.x, b.y - a.y)
  if dx.abs() > short_line or dy.abs() > short_line { return false }
  max(dx * (bounds.south - a.y), dx * (bounds.north - a.y))
    < min(dy * (bounds.west - a.x), dy * (bounds.east - a.x))
}
