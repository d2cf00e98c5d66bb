// Checks what the caller passes in, and turns it into exact shapes.

part of input

import ../courtyards { has_open_yard, has_stray_wall }
import ../decibels { Level, day_evening_night, max_tenths, ratio_of }
import ../geometry { Block, Coordinate, Height, Position, Spot, Wall, are_closed, max_millimeters }
import ../measures { max_money }
import ../problems { Fault, Problem, check_each }
import ../propagation { Emitter, max_power }
import ../shielding { Obstacles }

pub fn checked_reach(meters: F64) -> Height fails Problem {
  claim if is_good_reach(meters, 0.0) { succeeds }
  claim if succeeds {
    is_good_reach(meters, rounding) and rounds_to(meters, result)
  }

  millimeters(meters, at_least: 1) else fail Problem { part: :reach, index: 0, fault: :bad_reach }
}

pub fn check_limit(limit: Level) fails Problem {
  claim succeeds == is_good_limit(limit)

  if not 1 <= limit <= max_tenths { fail Problem { part: :limit, index: 0, fault: :bad_limit } }
}

pub fn check_budget(budget: Int) fails Problem {
  claim succeeds == is_good_budget(budget)

  if not 0 <= budget <= max_money { fail Problem { part: :budget, index: 0, fault: :bad_budget } }
}

pub fn checked_indicator(byte: u8) -> Indicator fails Problem {
  claim succeeds == is_good_indicator(byte)
  claim if succeeds { Int(result) == byte }

  indicators.get(byte) else fail Problem { part: :indicator, index: byte, fault: :bad_indicator }
}

pub fn Segment.emitter(self) -> Emitter fails Fault {
  claim if @is_good(0.0) { succeeds }
  claim if succeeds { @is_good(rounding) }

  (day, evening, night) = (checked_power(@day), checked_power(@evening), checked_power(@night))
  Emitter {
    source: @source,
    start: @start.spot(),
    end: @end.spot(),
    height: checked_height(@height),
    power: [day, evening, night, day_evening_night(day, evening, night)],
  }
}

pub fn obstacles_of(buildings: [Building], barriers: [Barrier]) -> Obstacles fails Problem {
  claim if succeeds { are_sides_of(result.walls, buildings, barriers) }

  fronts = blocks_of(buildings).map(block => block.walls())
  screens = check_each(:barrier, barriers, barrier => barrier.walls())
  proof joining_keeps_the_walls(fronts + screens)
  Obstacles.new((fronts + screens).flat_map(walls => walls))
}

pub fn blocks_of(buildings: [Building]) -> List<Block> fails Problem {
  check_each(:building, buildings, building => building.block())
}

pub fn Building.block(self) -> Block fails Fault {
  claim if @is_good(0.0) { succeeds }
  claim if succeeds { @is_good(rounding) and are_closed(result.outline) }
  claim if succeeds {
    every wall: Wall { result.walls().has(wall) == @has_wall(wall) }
  }

  block = @as_drawn()
  if has_stray_wall(block) { fail :bad_courtyard }
  if has_open_yard(block) { fail :open_courtyard }
  block
}

fn Building.as_drawn(self) -> Block fails Fault {
  claim if @is_in_range(0.0) { succeeds }
  claim if succeeds { @is_in_range(rounding) and are_closed(result.outline) }
  claim if succeeds {
    every wall: Wall { result.walls().has(wall) == @has_wall(wall) }
  }

  height = checked_height(@height)
  Block {
    outline: @outline.walls(height),
    courtyards: @courtyards.map(courtyard => courtyard.walls(height)),
  }
}

fn Outline.walls(self, height: Height) -> List<Wall> fails Fault {
  claim if @is_good(0.0) { succeeds }
  claim if succeeds { @is_good(rounding) and are_closed(result) }
  claim if succeeds {
    every wall: Wall {
      result.has(wall) == (wall.height == height and @has_side(wall))
    }
  }

  if @corners.size < 3 { fail :too_few_points }
  walls_through(@corners + @corners[..1], height)
}

pub fn Barrier.walls(self) -> List<Wall> fails Fault {
  claim if @is_good(0.0) { succeeds }
  claim if succeeds { @is_good(rounding) }
  claim if succeeds {
    every wall: Wall { result.has(wall) == @has_wall(wall) }
  }

  if @points.size < 2 { fail :too_few_points }
  walls_through(@points, checked_height(@height))
}

fn walls_through(points: [Point], height: Height) -> List<Wall> fails Fault {
  proved require points.size > 0

  claim if succeeds {
    result.size == points.size - 1 and every at, wall in result {
      wall.height == height and joins(wall, points[at], points[at + 1])
    }
  }

  spots = points.map(point => point.spot())
  var walls = List<Wall>()
  for at in 1..spots.size {
    invariant every y: Coordinate {
      walls.sum(wall => wall.northward_over(y))
        == Wall { start: spots[0], end: spots[at - 1], height }.northward_over(y)
    }

    walls.push(Wall { start: spots[at - 1], end: spots[at], height })
  }

  walls
}

pub fn Listener.position(self) -> Position fails Fault {
  claim if @is_good(0.0) { succeeds }
  claim if succeeds { @is_good(rounding) }

  Position { spot: @at.spot(), height: checked_height(@height) }
}

fn Point.spot(self) -> Spot fails Fault {
  claim if @is_good(0.0) { succeeds }
  claim if succeeds { @is_good(rounding) and @rounds_to(result) }

  Spot { x: checked_coordinate(@x), y: checked_coordinate(@y) }
}

fn checked_coordinate(meters: F64) -> Coordinate fails Fault {
  claim if is_good_coordinate(meters, 0.0) { succeeds }
  claim if succeeds {
    is_good_coordinate(meters, rounding) and rounds_to(meters, result)
  }

  millimeters(meters, at_least: -max_millimeters) else fail :bad_point
}

fn checked_height(meters: F64) -> Height fails Fault {
  claim if is_good_height(meters, 0.0) { succeeds }
  claim if succeeds {
    is_good_height(meters, rounding) and rounds_to(meters, result)
  }

  millimeters(meters, at_least: 0) else fail :bad_height
}

fn checked_power(level: F64) -> F64 fails Fault {
  if level.is_nan() or level > max_power { fail :bad_power }
  ratio_of(level)
}

fn millimeters(meters: F64, at_least: Coordinate) -> Int? {
  claim if result is some(whole) { rounds_to(meters, whole) }

  (meters * 1000.0).round().to_int(at_least, max_millimeters)
}

// The paths that are traced run from the caller's segment to the caller's listener.
pub proof fn paths_are_where_the_caller_put_them(segment: Segment, listener: Listener) {
  claim if segment.emitter() returns emitter and listener.position() returns position {
    fan = emitter.fan_to(position)
    segment.start.rounds_to(fan.start)
      and segment.end.rounds_to(fan.end)
      and rounds_to(segment.height, fan.height)
      and listener.at.rounds_to(fan.listener.spot)
      and rounds_to(listener.height, fan.listener.height)
  }
}

spec fn Point.rounds_to(self, spot: Spot) -> Bool {
  rounds_to(@x, spot.x) and rounds_to(@y, spot.y)
}

spec fn rounds_to(meters: F64, whole_millimeters: Int) -> Bool {
  (meters * 1000.0 - F64(whole_millimeters)).abs() <= 0.6
}

pub spec fn are_sides_of(walls: [Wall], buildings: [Building], barriers: [Barrier]) -> Bool {
  every wall: Wall {
    walls.has(wall)
      == (buildings.any(building => building.has_wall(wall))
        or barriers.any(barrier => barrier.has_wall(wall)))
  }
}

spec fn Building.has_wall(self, wall: Wall) -> Bool {
  checked_height(@height) returns height
    and wall.height == height
    and (@outline.has_side(wall) or any courtyard in @courtyards { courtyard.has_side(wall) })
}

spec fn Outline.has_side(self, wall: Wall) -> Bool {
  any at, corner in @corners { joins(wall, corner, @corners.get(at + 1) else @corners[0]) }
}

spec fn Barrier.has_wall(self, wall: Wall) -> Bool {
  checked_height(@height) returns height
    and wall.height == height
    and any at in 1..@points.size { joins(wall, @points[at - 1], @points[at]) }
}

spec fn joins(wall: Wall, from: Point, to: Point) -> Bool {
  from.spot() returns start and to.spot() returns end and wall.start == start and wall.end == end
}

proof fn joining_keeps_the_walls(groups: [List<Wall>]) {
  claim every wall: Wall {
    groups.flat_map(group => group).has(wall) == groups.any(group => group.has(wall))
  }

  if groups.size > 0 { joining_keeps_the_walls(groups[..groups.size - 1]) }
}
