// What the caller passes in, in meters and decibels, and the checks that turn it into exact shapes.
// It has no ranges or variants, since a C caller that broke one would be aborted and not answered.

import ./courtyards { has_open_yard, has_stray_wall }
import ./decibels { Indicator, day_evening_night, ratio_of }
import ./geometry { Block, Coordinate, Height, Position, Spot, Wall, are_closed, max_millimeters }
import ./propagation { Emitter, max_power }
import ./problems { Fault, Problem }

// A place on the map, in the meters of a projection such as UTM.
pub data Point { x: F64, y: F64 }

// A straight stretch of road or tram line.
pub data Segment {
  // Your own number for the street or the line. Segments that share one are reported together.
  source: Int,
  start: Point,
  end: Point,

  // Meters above the ground, such as 0.5 for a road, or more on a bridge.
  height: F64,

  // The sound power of one meter in each period, in dB(A) re 1 pW. It's at most 130, and is
  // -INFINITY for a period with no traffic.
  day: F64,
  evening: F64,
  night: F64,
}

// The corners of a closed shape, in either direction. The first needn't be repeated at the end.
pub data Outline { corners: List<Point> }

// A block with a flat roof that's `height` meters above the ground. A courtyard may touch another
// courtyard, or the outline at a point, but not cross either. Draw a yard that's open to the street
// as part of the outline.
pub data Building { outline: Outline, courtyards: List<Outline> = [], height: F64 }

// A thin screen that runs through two or more points, and is `height` meters high. It stands on
// the ground, so one that's drawn along a bridge also shields a street that runs beneath.
pub data Barrier { points: List<Point>, height: F64 }

// A listening point, `height` meters above the ground. Put it a little in front of its wall.
pub data Listener { at: Point, height: F64 }

// Every indicator. A call takes one as a plain byte, so that it can refuse any other. Exporting
// these keeps their names in the header.
export const indicators: [Indicator; 4] = [:day, :evening, :night, :lden]

pub fn checked_reach(meters: F64) -> Height fails Problem {
  claim if is_good_reach(meters, 0.0) { succeeds }
  claim if succeeds {
    is_good_reach(meters, rounding) and rounds_to(meters, result)
  }

  millimeters(meters, at_least: 1) else fail Problem { part: :reach, index: 0, fault: :bad_reach }
}

pub fn checked_indicator(number: u8) -> Indicator fails Problem {
  claim succeeds == is_good_indicator(number)
  claim if succeeds { Int(result) == number }

  indicators.get(number)
    else fail Problem { part: :indicator, index: number, fault: :bad_indicator }
}

pub fn Segment.emitter(self) -> Emitter fails Fault {
  claim if @is_good(0.0) { succeeds }
  claim if succeeds { @is_good(rounding) }

  (day, evening, night) = (checked_power(@day), checked_power(@evening), checked_power(@night))
  Emitter {
    source: @source,
    start: @start.spot(),
    end: @end.spot(),
    height: checked_height(@height),
    power: [day, evening, night, day_evening_night(day, evening, night)],
  }
}

pub fn Building.block(self) -> Block fails Fault {
  claim if @is_good(0.0) { succeeds }
  claim if succeeds { @is_good(rounding) and are_closed(result.outline) }
  claim if succeeds {
    every wall: Wall { result.walls().has(wall) == @has_wall(wall) }
  }

  block = @as_drawn()
  if has_stray_wall(block) { fail :bad_courtyard }
  if has_open_yard(block) { fail :open_courtyard }
  block
}

fn Building.as_drawn(self) -> Block fails Fault {
  claim if @is_in_range(0.0) { succeeds }
  claim if succeeds { @is_in_range(rounding) and are_closed(result.outline) }
  claim if succeeds {
    every wall: Wall { result.walls().has(wall) == @has_wall(wall) }
  }

  height = checked_height(@height)
  Block {
    outline: @outline.walls(height),
    courtyards: @courtyards.map(courtyard => courtyard.walls(height)),
  }
}

fn Outline.walls(self, height: Height) -> List<Wall> fails Fault {
  claim if @is_good(0.0) { succeeds }
  claim if succeeds { @is_good(rounding) and are_closed(result) }
  claim if succeeds {
    every wall: Wall {
      result.has(wall) == (wall.height == height and @has_side(wall))
    }
  }

  if @corners.size < 3 { fail :too_few_points }
  walls_through(@corners + @corners[..1], height)
}

pub fn Barrier.walls(self) -> List<Wall> fails Fault {
  claim if @is_good(0.0) { succeeds }
  claim if succeeds { @is_good(rounding) }
  claim if succeeds {
    every wall: Wall { result.has(wall) == @has_wall(wall) }
  }

  if @points.size < 2 { fail :too_few_points }
  walls_through(@points, checked_height(@height))
}

fn walls_through(points: [Point], height: Height) -> List<Wall> fails Fault {
  proved require points.size > 0

  claim if succeeds {
    result.size == points.size - 1 and every at, wall in result {
      wall.height == height and joins(wall, points[at], points[at + 1])
    }
  }

  spots = points.map(point => point.spot())
  var walls = List<Wall>()
  for at in 1..spots.size {
    invariant every y: Coordinate {
      walls.sum(wall => wall.northward_over(y))
        == Wall { start: spots[0], end: spots[at - 1], height }.northward_over(y)
    }

    walls.push(Wall { start: spots[at - 1], end: spots[at], height })
  }

  walls
}

pub fn Listener.position(self) -> Position fails Fault {
  claim if @is_good(0.0) { succeeds }
  claim if succeeds { @is_good(rounding) }

  Position { spot: @at.spot(), height: checked_height(@height) }
}

fn Point.spot(self) -> Spot fails Fault {
  claim if @is_good(0.0) { succeeds }
  claim if succeeds { @is_good(rounding) and @rounds_to(result) }

  Spot { x: checked_coordinate(@x), y: checked_coordinate(@y) }
}

fn checked_coordinate(meters: F64) -> Coordinate fails Fault {
  claim if is_good_coordinate(meters, 0.0) { succeeds }
  claim if succeeds {
    is_good_coordinate(meters, rounding) and rounds_to(meters, result)
  }

  millimeters(meters, at_least: -max_millimeters) else fail :bad_point
}

fn checked_height(meters: F64) -> Height fails Fault {
  claim if is_good_height(meters, 0.0) { succeeds }
  claim if succeeds {
    is_good_height(meters, rounding) and rounds_to(meters, result)
  }

  millimeters(meters, at_least: 0) else fail :bad_height
}

fn checked_power(level: F64) -> F64 fails Fault {
  if level.is_nan() or level > max_power { fail :bad_power }
  ratio_of(level)
}

fn millimeters(meters: F64, at_least: Coordinate) -> Int? {
  claim if result is some(whole) { rounds_to(meters, whole) }

  (meters * 1000.0).round().to_int(at_least, max_millimeters)
}

// The paths that are traced run from the caller's segment to the caller's listener.
pub proof fn paths_are_where_the_caller_put_them(segment: Segment, listener: Listener) {
  claim if segment.emitter() returns emitter and listener.position() returns position {
    fan = emitter.fan_to(position)
    segment.start.rounds_to(fan.start)
      and segment.end.rounds_to(fan.end)
      and rounds_to(segment.height, fan.height)
      and listener.at.rounds_to(fan.listener.spot)
      and rounds_to(listener.height, fan.listener.height)
  }
}

spec fn Point.rounds_to(self, spot: Spot) -> Bool {
  rounds_to(@x, spot.x) and rounds_to(@y, spot.y)
}

spec fn rounds_to(meters: F64, whole_millimeters: Int) -> Bool {
  (meters * 1000.0 - F64(whole_millimeters)).abs() <= 0.6
}

pub spec fn Building.has_wall(self, wall: Wall) -> Bool {
  checked_height(@height) returns height
    and wall.height == height
    and (@outline.has_side(wall) or any courtyard in @courtyards { courtyard.has_side(wall) })
}

spec fn Outline.has_side(self, wall: Wall) -> Bool {
  any at, corner in @corners { joins(wall, corner, @corners.get(at + 1) else @corners[0]) }
}

pub spec fn Barrier.has_wall(self, wall: Wall) -> Bool {
  checked_height(@height) returns height
    and wall.height == height
    and any at in 1..@points.size { joins(wall, @points[at - 1], @points[at]) }
}

spec fn joins(wall: Wall, from: Point, to: Point) -> Bool {
  from.spot() returns start and to.spot() returns end and wall.start == start and wall.end == end
}

// What good input is, in the caller's own units. A length may be `slack` meters past its limit.
// Input that's good with no slack is accepted, and input that's bad with this much is refused.
pub const rounding = 0.0006

pub spec fn Segment.is_good(self, slack: F64) -> Bool {
  @start.is_good(slack)
    and @end.is_good(slack)
    and is_good_height(@height, slack)
    and @day <= 130.0
    and @evening <= 130.0
    and @night <= 130.0
}

pub spec fn Building.is_good(self, slack: F64) -> Bool {
  @is_in_range(slack)
    and if @as_drawn() returns block { not has_stray_wall(block) and not has_open_yard(block) }
}

spec fn Building.is_in_range(self, slack: F64) -> Bool {
  is_good_height(@height, slack)
    and @outline.is_good(slack)
    and every courtyard in @courtyards { courtyard.is_good(slack) }
}

spec fn Outline.is_good(self, slack: F64) -> Bool {
  @corners.size >= 3 and every corner in @corners { corner.is_good(slack) }
}

pub spec fn Barrier.is_good(self, slack: F64) -> Bool {
  is_good_height(@height, slack)
    and @points.size >= 2
    and every point in @points { point.is_good(slack) }
}

pub spec fn Listener.is_good(self, slack: F64) -> Bool {
  @at.is_good(slack) and is_good_height(@height, slack)
}

spec fn Point.is_good(self, slack: F64) -> Bool {
  is_good_coordinate(@x, slack) and is_good_coordinate(@y, slack)
}

spec fn is_good_coordinate(meters: F64, slack: F64) -> Bool {
  -1e8 - slack <= meters <= 1e8 + slack
}

spec fn is_good_height(meters: F64, slack: F64) -> Bool { -slack <= meters <= 1e8 + slack }

pub spec fn is_good_reach(meters: F64, slack: F64) -> Bool {
  0.001 - slack <= meters <= 1e8 + slack
}

pub spec fn is_good_indicator(number: u8) -> Bool { number < 4 }
