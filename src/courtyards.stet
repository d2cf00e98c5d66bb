// Finds a courtyard's side that stands in open air, where it would shield as if it were a wall.

import ./geometry {
  Block, Bounds, Spot, Wall, bounds_of, clear_side, meters_between, side, touch_allowance, surround,
}

// Says whether a courtyard goes outside the outline, or into another courtyard.
pub fn has_stray_wall(block: Block) -> Bool {
  boxes = block.courtyards.map(walls => bounds_of(walls))
  for at, walls in block.courtyards {
    if walls.any(wall => goes(wall, :outside, block.outline)) { return true }
    for other, box in boxes {
      if other == at or not box.overlaps(boxes[at]) { continue }
      if walls.any(wall => goes(wall, :inside, block.courtyards[other])) { return true }
    }
  }

  false
}

// Says whether a courtyard shares a side, or part of one, with the outline. The data can't say
// whether a wall stands there.
pub fn has_open_yard(block: Block) -> Bool {
  block.courtyards.any(walls => {
    walls.any(wall => block.outline.any(outer => run_together(wall, outer)))
  })
}

// Walls that touch for up to this many meters touch at a point, which the touch allowance can make
// that wide.
const point_width = 0.005

// A stretch that two walls share starts and stops at their ends. Going by those tells it from a
// narrow wedge, whose sides are within the touch allowance for a long way too.
fn run_together(a: Wall, b: Wall) -> Bool {
  if not b.touches_line(a.start, a.end) { return false }

  ends = [a.start, a.end].filter(end => touches(b, end))
    + [b.start, b.end].filter(end => touches(a, end))
  ends.any(one => ends.any(other => meters_between(one, other) > point_width))
}

type Zone = inside | edge | outside

// Says whether any part of a wall is in that zone of a loop.
fn goes(wall: Wall, zone: Zone, ring: [Wall]) -> Bool {
  if ring.any(other => straddles(wall, other) and straddles(other, wall)) { return true }

  // Since it crosses no side, it can only change zones at a corner.
  corners = ring.filter(other => touches(wall, other.start)).map(other => other.start)
  stops =
    [wall.start] + corners.sorted_by(corner => meters_between(wall.start, corner)) + [wall.end]
  for at in 1..stops.size {
    if zone_of(halfway(stops[at - 1], stops[at]), ring) == zone { return true }
  }

  false
}

fn halfway(a: Spot, b: Spot) -> Spot { Spot { x: (a.x + b.x) / 2, y: (a.y + b.y) / 2 } }

fn zone_of(spot: Spot, ring: [Wall]) -> Zone {
  if ring.any(wall => touches(wall, spot)) { return :edge }
  if surround(ring, spot) { :inside } else { :outside }
}

fn touches(wall: Wall, spot: Spot) -> Bool {
  Bounds.around(wall.start, wall.end).is_near(spot, touch_allowance)
    and clear_side(wall.start, wall.end, spot) == 0
}

// Says whether a wall's ends are clearly on opposite sides of another's line.
fn straddles(wall: Wall, other: Wall) -> Bool {
  clear_side(other.start, other.end, wall.start) * clear_side(other.start, other.end, wall.end) < 0
}
