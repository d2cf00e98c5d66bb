part of geometry

// No wall that a path goes through is overlooked, unless the path runs along it.
pub proof fn every_meeting_is_a_crossing(path: Path, wall: Wall, at: Meeting) {
  require path.meets(wall, at)
  require side(wall.start, wall.end, path.source.spot) != 0

  claim path.crossing(wall) is not none

  (from, to) = (path.source.spot, path.listener.spot)
  source_side = side(wall.start, wall.end, from)
  start_side = side(from, to, wall.start)
  skew = source_side - side(wall.start, wall.end, to)

  // Lines that cross have one point in common, so the meeting is the point that `crossing` tests.
  lines_meet_once(from, to, wall.start, wall.end, at)
  same_fraction(at.along_path, at.parts, source_side, skew)
  same_fraction(at.along_wall, at.parts, -start_side, skew)
  same_height(
    path.source.height,
    path.listener.height,
    wall.height,
    at.along_path,
    at.parts,
    source_side.abs(),
    skew.abs(),
  )
}

// Cramer's rule, for the line through a and b and the line through c and d.
proof fn lines_meet(a: Spot, b: Spot, c: Spot, d: Spot) {
  spec skew = side(c, d, a) - side(c, d, b)

  claim side(a, b, d) - side(a, b, c) == skew
  claim blend(a.x, b.x, side(c, d, a), skew) == blend(c.x, d.x, -side(a, b, c), skew)
  claim blend(a.y, b.y, side(c, d, a), skew) == blend(c.y, d.y, -side(a, b, c), skew)
}

proof fn lines_meet_once(a: Spot, b: Spot, c: Spot, d: Spot, at: Meeting) {
  require blend(a.x, b.x, at.along_path, at.parts) == blend(c.x, d.x, at.along_wall, at.parts)
  require blend(a.y, b.y, at.along_path, at.parts) == blend(c.y, d.y, at.along_wall, at.parts)

  spec skew = side(c, d, a) - side(c, d, b)

  claim at.along_path * skew == side(c, d, a) * at.parts
  claim at.along_wall * skew == -side(a, b, c) * at.parts
}

proof fn same_fraction(along: Int, parts: Int, top: Int, bottom: Int) {
  require 0 <= along <= parts, parts > 0, along * bottom == top * parts

  claim 0 <= top <= bottom or bottom <= top <= 0
  claim if along < parts and top != 0 { top != bottom }
}

proof fn same_height(
  start: Int,
  end: Int,
  limit: Int,
  along: Int,
  parts: Int,
  top: Int,
  bottom: Int,
) {
  require parts > 0, bottom > 0, along * bottom == top * parts
  require blend(start, end, along, parts) < limit * parts

  claim blend(start, end, top, bottom) < limit * bottom

  spec room = limit * parts - blend(start, end, along, parts)
  prove room * bottom > 0
}

// The search by boxes never passes over a segment that has a spot within reach.
pub proof fn what_is_in_reach_is_near(
  start: Spot,
  end: Spot,
  on_it: Spot,
  listener: Spot,
  reach: Height,
) {
  require start.x <= on_it.x <= end.x or end.x <= on_it.x <= start.x
  require start.y <= on_it.y <= end.y or end.y <= on_it.y <= start.y

  spec dx = on_it.x - listener.x
  spec dy = on_it.y - listener.y

  claim if dx * dx + dy * dy <= reach * reach { Bounds.around(start, end).is_near(listener, reach) }

  square_rises(dx, reach)
  square_rises(dy, reach)
}

proof fn square_rises(length: Int, limit: Int) {
  require limit >= 0

  claim length * length >= 0
  claim if length.abs() > limit { length * length > limit * limit }
}
