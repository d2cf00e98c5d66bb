// A slow version of the model, written from README.md. It works in floats, cuts each segment into
// 2,000 even pieces or more, tries every wall, and calls nothing of the library's.

import math { pi }
import /src/decibels { Indicator }
import /src/input { Barrier, Building, Listener, Outline, Point, Segment }

pub data Town {
  segments: List<Segment>,
  buildings: List<Building>,
  barriers: List<Barrier>,
  reach: F64,
}

data Edge { a: Point, b: Point, top: F64 }

// What one segment gives a listener. `length` is that of its part within reach, and `open` and
// `heard` are how many meters' worth of its power arrive, without the walls and with them.
data Gain { segment: Segment, length: F64, open: F64, heard: F64, distance: F64 }

pub data Modeled { gains: List<Gain> }

pub fn Town.modeled(self, listener: Listener) -> Modeled {
  edges = @edges()
  Modeled { gains: @segments.map(segment => Link { segment, listener, reach: @reach }.gain(edges)) }
}

pub fn Modeled.only(self, is_wanted: fn(Int) -> Bool) -> Modeled {
  Modeled { gains: @gains.filter(gain => is_wanted(gain.segment.source)) }
}

// These three are in dB.
pub fn Modeled.level(self, indicator: Indicator) -> F64 { @total(indicator, gain => gain.heard) }
pub fn Modeled.power(self, indicator: Indicator) -> F64 { @total(indicator, gain => gain.length) }

pub fn Modeled.level_with_no_walls(self, indicator: Indicator) -> F64 {
  @total(indicator, gain => gain.open)
}

// Meters on the map to the nearest point of any segment.
pub fn Modeled.distance(self) -> F64? { @gains.map(gain => gain.distance).min() }

fn Modeled.total(self, indicator: Indicator, meters: fn(Gain) -> F64) -> F64 {
  max(10.0 * @gains.sum(gain => meters(gain) * power_of(gain.segment, indicator)).log10(), 0.0)
}

fn power_of(segment: Segment, indicator: Indicator) -> F64 {
  (day, evening, night) = (segment.day, segment.evening, segment.night)
  match indicator {
    :day => energy(day)
    :evening => energy(evening)
    :night => energy(night)
    :lden => (12.0 * energy(day) + 4.0 * energy(evening + 5.0) + 8.0 * energy(night + 10.0)) / 24.0
  }
}

fn energy(level: F64) -> F64 { (10.0).pow(level / 10.0) }

pub fn Town.is_indoors(self, listener: Listener) -> Bool {
  @buildings.any(building => {
    listener.height <= building.height
      and surrounds(building.outline, listener.at)
      and not building.courtyards.any(courtyard => surrounds(courtyard, listener.at))
  })
}

// Someone inside an outline makes a whole turn as they look at each corner in order.
pub fn surrounds(outline: Outline, at: Point) -> Bool {
  var turned = 0.0
  for index, a in outline.corners {
    b = outline.corners[(index + 1) % outline.corners.size]
    (ax, ay, bx, by) = (a.x - at.x, a.y - at.y, b.x - at.x, b.y - at.y)
    turned += (ax * by - ay * bx).atan2(ax * bx + ay * by)
  }

  turned.abs() > pi
}

fn Town.edges(self) -> List<Edge> {
  var edges = List<Edge>()
  for building in @buildings {
    for outline in [building.outline] + building.courtyards {
      corners = outline.corners
      for at, a in corners {
        edges.push(Edge { a, b: corners[(at + 1) % corners.size], top: building.height })
      }
    }
  }

  for screen in @barriers {
    for at in 1..screen.points.size {
      edges.push(Edge { a: screen.points[at - 1], b: screen.points[at], top: screen.height })
    }
  }

  edges
}

data Link { segment: Segment, listener: Listener, reach: F64 }

// The path from the point that's `along` of the way along a segment, and the fractions that it
// passes. `in_reach` is 1 or 0.
data Sample { along: F64, in_reach: F64, open: F64, heard: F64 }

fn Link.gain(self, edges: [Edge]) -> Gain {
  pieces = 2000
  var gain = Gain { segment: @segment, length: 0.0, open: 0.0, heard: 0.0, distance: @distance() }
  var last = @sample(0.0, edges)
  for piece in 1..=pieces {
    next = @sample(F64(piece) / F64(pieces), edges)
    @add_piece(edit gain, last, next, edges)
    last = next
  }

  gain
}

fn Link.distance(self) -> F64 {
  (dx, dy) = (@segment.end.x - @segment.start.x, @segment.end.y - @segment.start.y)
  (px, py) = (@listener.at.x - @segment.start.x, @listener.at.y - @segment.start.y)
  along = ((px * dx + py * dy) / (dx * dx + dy * dy)).clamp(0.0, 1.0)
  (px - along * dx).hypot(py - along * dy)
}

// A piece whose ends differ by over a tenth is halved, so that a shadow's edge costs no accuracy.
fn Link.add_piece(self, edit gain: Gain, first: Sample, last: Sample, edges: [Edge]) {
  share = last.along - first.along
  if share > 1e-8 and max(first.heard, last.heard) > 1.1 * min(first.heard, last.heard) {
    middle = @sample(first.along + share / 2.0, edges)
    @add_piece(edit gain, first, middle, edges)
    @add_piece(edit gain, middle, last, edges)
    return
  }

  length = share * (@segment.end.x - @segment.start.x).hypot(@segment.end.y - @segment.start.y)
  gain.length += length * (first.in_reach + last.in_reach) / 2.0
  gain.open += length * (first.open + last.open) / 2.0
  gain.heard += length * (first.heard + last.heard) / 2.0
}

fn Link.sample(self, along: F64, edges: [Edge]) -> Sample {
  (start, at) = (@segment.start, @listener.at)
  (dx, dy) = (@segment.end.x - start.x, @segment.end.y - start.y)
  from = Point { x: start.x + along * dx, y: start.y + along * dy }
  ground = (at.x - from.x).hypot(at.y - from.y)
  if ground > @reach {
    return Sample { along, in_reach: 0.0, open: 0.0, heard: 0.0 }
  }

  // A listener who's within 1 m of the segment's line is moved straight out to 1 m.
  rise = @listener.height - @segment.height
  aside = (dx * (at.y - start.y) - dy * (at.x - start.x)) / dx.hypot(dy)
  distance = (ground * ground + rise * rise + max(1.0 - aside * aside - rise * rise, 0.0)).sqrt()

  loss = 10.0 * (2.0 * pi * distance * distance).log10() + 0.005 * distance
  shielding = edges.map(edge => shielding_of(edge, from, @segment, @listener)).max() else 0.0
  Sample { along, in_reach: 1.0, open: energy(-loss), heard: energy(-loss - shielding) }
}

fn shielding_of(edge: Edge, from: Point, segment: Segment, listener: Listener) -> F64 {
  height = segment.height
  (px, py) = (listener.at.x - from.x, listener.at.y - from.y)
  (ex, ey) = (edge.b.x - edge.a.x, edge.b.y - edge.a.y)
  (ax, ay) = (edge.a.x - from.x, edge.a.y - from.y)
  on_path = (ax * ey - ay * ex) / (px * ey - py * ex)
  on_edge = (ax * py - ay * px) / (px * ey - py * ex)
  if not (0.0 < on_path < 1.0 and 0.0 <= on_edge <= 1.0) { return 0.0 }
  if height + on_path * (listener.height - height) >= edge.top { return 0.0 }
  if counts_as_on(edge, from, segment) { return 0.0 }

  ground = px.hypot(py)
  over = (on_path * ground).hypot(edge.top - height)
    + ((1.0 - on_path) * ground).hypot(edge.top - listener.height)

  detour = over - ground.hypot(listener.height - height)
  min(10.0 * (3.0 + 40.0 * detour / 0.68).log10(), 20.0)
}

fn counts_as_on(edge: Edge, from: Point, segment: Segment) -> Bool {
  (start, end) = (segment.start, segment.end)
  side_of(from, edge.a, edge.b) == 0
    and (side_of(edge.a, start, end) + side_of(edge.b, start, end)).abs() < 2
    and (heading(start, end) - heading(edge.a, edge.b)).tan().abs() < 1.0 / 3.0
}

fn heading(a: Point, b: Point) -> F64 { (b.y - a.y).atan2(b.x - a.x) }

// Is 0 if moving the point 2 mm on each axis would reach the line from a to b, and else 1 or -1.
fn side_of(at: Point, a: Point, b: Point) -> Int {
  (sin, cos) = (heading(a, b).sin(), heading(a, b).cos())
  aside = (at.y - a.y) * cos - (at.x - a.x) * sin
  if aside.abs() <= 0.002 * (cos.abs() + sin.abs()) { 0 } else if aside > 0.0 { 1 } else { -1 }
}
