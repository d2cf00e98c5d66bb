// What it means for one straight path to go through a wall. Only claims use this. Its numbers have
// no limit, so they can be in a unit that's fine enough for any point of a segment.

pub spec data Place { x: Int, y: Int }
pub spec data Path { from: Place, from_height: Int, to: Place, to_height: Int }
pub spec data Panel { start: Place, end: Place, height: Int }

// A point that's `along_path` of `parts` of the way along a path, and `along_wall` along a wall.
pub spec data Meeting { parts: Int, along_path: Int, along_wall: Int }

// Says that those are the same point on the map, that it's between the source and the listener,
// and that the path is below the wall's top there.
pub spec fn Path.meets(self, wall: Panel, at: Meeting) -> Bool {
  0 < at.along_path < at.parts
    and 0 <= at.along_wall <= at.parts
    and blend(@from.x, @to.x, at.along_path, at.parts)
      == blend(wall.start.x, wall.end.x, at.along_wall, at.parts)
    and blend(@from.y, @to.y, at.along_path, at.parts)
      == blend(wall.start.y, wall.end.y, at.along_wall, at.parts)
    and blend(@from_height, @to_height, at.along_path, at.parts) < wall.height * at.parts
}

// `parts` times the number that's `along` of `parts` of the way from `start` to `end`.
pub spec fn blend(start: Int, end: Int, along: Int, parts: Int) -> Int {
  start * parts + (end - start) * along
}

pub spec fn side(start: Place, end: Place, place: Place) -> Int {
  (end.x - start.x) * (place.y - start.y) - (end.y - start.y) * (place.x - start.x)
}

// The same as meeting the wall without running along it, as the two lemmas below show.
pub spec fn Path.crosses(self, wall: Panel) -> Bool {
  (start_side, end_side) = (side(@from, @to, wall.start), side(@from, @to, wall.end))
  (source_side, listener_side) =
    (side(wall.start, wall.end, @from), side(wall.start, wall.end, @to))
  (before, after) = (source_side.abs(), listener_side.abs())
  not (start_side > 0 and end_side > 0)
    and not (start_side < 0 and end_side < 0)
    and (source_side < 0 < listener_side or listener_side < 0 < source_side)
    and after * @from_height + before * @to_height < (before + after) * wall.height
}

pub spec fn Path.crossing(self, wall: Panel) -> Meeting {
  before = side(wall.start, wall.end, @from).abs()
  after = side(wall.start, wall.end, @to).abs()
  Meeting {
    parts: before + after,
    along_path: before,
    along_wall: side(@from, @to, wall.start).abs(),
  }
}

// A path that crosses a wall really does have a point in common with it.
pub proof fn every_crossing_is_a_meeting(path: Path, wall: Panel) {
  require path.crosses(wall)

  claim path.meets(wall, path.crossing(wall))

  // It's the point where their lines meet.
  lines_meet(path.from, path.to, wall.start, wall.end)
}

// No wall that a path goes through is overlooked, unless the path runs along it.
pub proof fn every_meeting_is_a_crossing(path: Path, wall: Panel, at: Meeting) {
  require path.meets(wall, at)
  require side(wall.start, wall.end, path.from) != 0

  claim path.crosses(wall)

  source_side = side(wall.start, wall.end, path.from)
  start_side = side(path.from, path.to, wall.start)
  skew = source_side - side(wall.start, wall.end, path.to)

  // Lines that cross have one point in common, so the meeting is the point that `crosses` tests.
  lines_meet_once(path.from, path.to, wall.start, wall.end, at)
  same_fraction(at.along_path, at.parts, source_side, skew)
  same_fraction(at.along_wall, at.parts, -start_side, skew)
  same_height(
    path.from_height,
    path.to_height,
    wall.height,
    at.along_path,
    at.parts,
    source_side.abs(),
    skew.abs(),
  )
}

// Cramer's rule, for the line through a and b and the line through c and d.
proof fn lines_meet(a: Place, b: Place, c: Place, d: Place) {
  spec skew = side(c, d, a) - side(c, d, b)

  claim side(a, b, d) - side(a, b, c) == skew
  claim blend(a.x, b.x, side(c, d, a), skew) == blend(c.x, d.x, -side(a, b, c), skew)
  claim blend(a.y, b.y, side(c, d, a), skew) == blend(c.y, d.y, -side(a, b, c), skew)
}

proof fn lines_meet_once(a: Place, b: Place, c: Place, d: Place, at: Meeting) {
  require blend(a.x, b.x, at.along_path, at.parts) == blend(c.x, d.x, at.along_wall, at.parts)
  require blend(a.y, b.y, at.along_path, at.parts) == blend(c.y, d.y, at.along_wall, at.parts)

  spec skew = side(c, d, a) - side(c, d, b)

  claim at.along_path * skew == side(c, d, a) * at.parts
  claim at.along_wall * skew == -side(a, b, c) * at.parts
}

proof fn same_fraction(along: Int, parts: Int, top: Int, bottom: Int) {
  require 0 <= along <= parts, parts > 0, along * bottom == top * parts

  claim 0 <= top <= bottom or bottom <= top <= 0
  claim if along < parts and top != 0 { top != bottom }
}

proof fn same_height(
  start: Int,
  end: Int,
  limit: Int,
  along: Int,
  parts: Int,
  top: Int,
  bottom: Int,
) {
  require parts > 0, bottom > 0, along * bottom == top * parts
  require blend(start, end, along, parts) < limit * parts

  claim blend(start, end, top, bottom) < limit * bottom

  spec room = limit * parts - blend(start, end, along, parts)
  prove room * bottom > 0
}
