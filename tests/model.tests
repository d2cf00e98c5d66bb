// A slow version of the model, written from README.md. It works in floats, cuts each segment into
// 2,000 even pieces, tries every wall, and calls nothing of the library's.

import math { pi }
import /src/input { Barrier, Building, Listener, Point, Segment }

pub data Town {
  segments: List<Segment>,
  buildings: List<Building>,
  barriers: List<Barrier>,
  reach: F64,
}

data Edge { a: Point, b: Point, top: F64 }

// Returns the day, evening, night and Lden levels in dB.
pub fn Town.modeled_levels(self, listener: Listener) -> [F64; 4] {
  edges = @edges()
  var day = 0.0, evening = 0.0, night = 0.0
  for segment in @segments {
    gain = gain_of(segment, listener, edges, @reach)
    day += gain * energy(segment.day)
    evening += gain * energy(segment.evening)
    night += gain * energy(segment.night)
  }

  lden = (12.0 * day + 4.0 * evening * energy(5.0) + 8.0 * night * energy(10.0)) / 24.0
  [decibels(day), decibels(evening), decibels(night), decibels(lden)]
}

fn energy(level: F64) -> F64 { (10.0).pow(level / 10.0) }
fn decibels(ratio: F64) -> F64 { max(10.0 * ratio.log10(), 0.0) }

fn Town.edges(self) -> List<Edge> {
  var edges = List<Edge>()
  for building in @buildings {
    for outline in [building.outline] + building.courtyards {
      corners = outline.corners
      for at, a in corners {
        edges.push(Edge { a, b: corners[(at + 1) % corners.size], top: building.height })
      }
    }
  }

  for screen in @barriers {
    for at in 1..screen.points.size {
      edges.push(Edge { a: screen.points[at - 1], b: screen.points[at], top: screen.height })
    }
  }

  edges
}

fn gain_of(segment: Segment, listener: Listener, edges: [Edge], reach: F64) -> F64 {
  pieces = 2000
  (dx, dy) = (segment.end.x - segment.start.x, segment.end.y - segment.start.y)

  // A listener who's within 1 m of the segment's line is moved straight out to 1 m.
  aside =
    (dx * (listener.at.y - segment.start.y) - dy * (listener.at.x - segment.start.x)) / dx.hypot(dy)
  moved = max(1.0 - aside.powi(2) - (listener.height - segment.height).powi(2), 0.0)

  var gain = 0.0
  for piece in 0..pieces {
    fraction = (F64(piece) + 0.5) / F64(pieces)
    from = Point { x: segment.start.x + fraction * dx, y: segment.start.y + fraction * dy }
    ground = (listener.at.x - from.x).hypot(listener.at.y - from.y)
    if ground > reach { continue }

    distance = (ground.powi(2) + (listener.height - segment.height).powi(2) + moved).sqrt()
    shielding = edges.map(edge => shielding_of(edge, from, segment.height, listener)).max() else 0.0
    loss = 10.0 * (2.0 * pi * distance * distance).log10() + 0.005 * distance + shielding
    gain += dx.hypot(dy) / F64(pieces) * energy(-loss)
  }

  gain
}

fn shielding_of(edge: Edge, from: Point, height: F64, listener: Listener) -> F64 {
  (px, py) = (listener.at.x - from.x, listener.at.y - from.y)
  (ex, ey) = (edge.b.x - edge.a.x, edge.b.y - edge.a.y)
  (ax, ay) = (edge.a.x - from.x, edge.a.y - from.y)
  on_path = (ax * ey - ay * ex) / (px * ey - py * ex)
  on_edge = (ax * py - ay * px) / (px * ey - py * ex)
  if not (0.0 < on_path < 1.0 and 0.0 <= on_edge <= 1.0) { return 0.0 }
  if height + on_path * (listener.height - height) >= edge.top { return 0.0 }

  ground = px.hypot(py)
  over = (on_path * ground).hypot(edge.top - height)
    + ((1.0 - on_path) * ground).hypot(edge.top - listener.height)

  detour = over - ground.hypot(listener.height - height)
  min(10.0 * (3.0 + 40.0 * detour / 0.68).log10(), 20.0)
}
