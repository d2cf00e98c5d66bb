import random
import ./geometry { max_millimeters }
import ./samples { Grid, eastward, path, position, spot, wall, whole_segment }

fn crosses(one_path: Fan, obstacle: Wall) -> Bool {
  one_path.hidden_by(obstacle, whole_segment) == whole_segment
}

fn interrupts(start: (Int, Int), end: (Int, Int), height: Int) -> Bool {
  crosses(eastward(), wall(start, end, height))
}

test interrupts {
  (10, -5), (10, 5), 3 => true
  (10, 5), (10, -5), 3 => true
  (10, 0), (10, 5), 3  => true   // The path touches its end.
  (10, 1), (10, 5), 9  => false  // It's beside the path.
  (10, -5), (10, 5), 2 => false  // The path grazes its top.
  (5, -5), (5, 5), 2   => true   // The same wall is nearer the source, where the path is lower.
  (-1, -5), (-1, 5), 9 => false  // It's behind the source.
  (21, -5), (21, 5), 9 => false  // It's behind the listener.
  (0, -5), (0, 5), 9   => false  // The source is on it.
  (20, -5), (20, 5), 9 => false  // The listener is on it.
  (5, 0), (15, 0), 9   => false  // The path runs along it.
  (10, 0), (10, 0), 9  => false  // It has no length.
}

test "a path crosses the same walls in either direction" (
  a: Position,
  b: Position,
  obstacle: Wall,
) {
  expect crosses(path(a, b), obstacle) == crosses(path(b, a), obstacle)
}

test "a millimeter decides, even across the whole map" {
  far = max_millimeters
  diagonal = path(
    Position { spot: Spot { x: -far, y: -far }, height: 0 },
    Position { spot: Spot { x: far, y: far }, height: far },
  )

  across = Wall { start: Spot { x: -far, y: far }, end: Spot { x: far, y: -far }, height: far / 2 }
  expect not crosses(diagonal, across)
  expect crosses(diagonal, Wall { ..across, height: far / 2 + 1 })
}

// From a road on the ground along the x axis, to a listener 4 m up at (0, 20).
fn street() -> Fan {
  Fan { start: spot(-50, 0), end: spot(50, 0), height: 0, listener: position(0, 20, 4) }
}

// Returns the meters east at which the hidden stretch of that road starts and ends.
fn hidden(start: (Int, Int), end: (Int, Int), height: Int) -> Text {
  stretch = street().hidden_by(wall(start, end, height), whole_segment)
  if stretch.is_empty() { return "none" }
  [stretch.from, stretch.to]
    .map(mark => (100.0 * F64(mark) / F64(marks) - 50.0).to_fixed(3))
    .join(" to ")
}

test hidden {
  (1, 10), (5, 10), 9    => "2.000 to 10.000"
  (5, 10), (1, 10), 9    => "2.000 to 10.000"
  (-90, 10), (90, 10), 9 => "-50.000 to 50.000"
  (10, 10), (10, -10), 9 => "10.000 to 20.000"  // The road runs through it.
  (10, 15), (10, 5), 2   => "13.333 to 20.000"  // The listener looks over its nearer half.
  (1, 10), (5, 10), 2    => "none"              // Every path grazes its top.
  (-90, 0), (90, 0), 9   => "none"              // The road runs along it.
  (30, 10), (40, 10), 9  => "none"              // It's beside the fan.
}

// Returns the share of a road that a long wall on the x axis hides. Its ends are in millimeters.
fn share_hidden(start: (Int, Int), end: (Int, Int)) -> Text {
  fan = Fan { ..street(), start: Spot { x: start.0, y: start.1 }, end: Spot { x: end.0, y: end.1 } }
  stretch = fan.hidden_by(wall((-90, 0), (90, 0), 9), whole_segment)
  (F64(stretch.to - stretch.from) / F64(marks)).to_fixed(2)
}

test share_hidden {
  (0, -2), (9000, -2) => "0.00"
  (0, -3), (9000, -3) => "1.00"
  (0, 0), (9000, -10) => "0.80"
  (31, -10), (0, 0)   => "0.80"
  (30, -10), (0, 0)   => "1.00"  // It's too steep to run along the wall.
}

test "walls that share an end leave no path between them" (joint: Spot) {
  on_the_way = Spot { x: joint.x % 5000, y: 10_000 + joint.y % 5000 }
  [west, east] = [spot(-90, 10), spot(90, 10)].map(end => {
    street().hidden_by(Wall { start: on_the_way, end, height: 9000 }, whole_segment)
  }) else {
    panic("there are two")
  }

  expect west.from == 0 and west.to >= east.from and east.to == marks
}

test "the hidden stretch has just the points whose own paths cross the wall" (seed: u32) {
  var rng = random.new(seed)
  scale = each(1, 1000, 3_000_000_000)
  grid = Grid { lines: 4, spacing: 8 * scale }
  for _ in 0..20 {
    (start, end) = (grid.some_spot(edit rng), grid.some_spot(edit rng))
    listener = Position { spot: grid.some_spot(edit rng), height: rng.below(4) * scale }
    fan = Fan { start, end, height: rng.below(4) * scale, listener }
    obstacle = Wall {
      start: grid.some_spot(edit rng),
      end: grid.some_spot(edit rng),
      height: rng.below(5) * scale,
    }

    stretch = fan.hidden_by(obstacle, whole_segment)
    bounds = Bounds.around(obstacle.start, obstacle.end)
    if not stretch.is_empty() and bounds.is_near(listener.spot, max_millimeters) {
      expect fan.may_touch(bounds, max_millimeters)
    }

    for eighth in 0..8 {
      on_road = Spot {
        x: start.x + (end.x - start.x) / 8 * eighth,
        y: start.y + (end.y - start.y) / 8 * eighth,
      }

      own = path(Position { spot: on_road, height: fan.height }, listener)
      counts_as_on = fan.runs_along(obstacle)
        and side(obstacle.start, obstacle.end, on_road).abs()
          <= margin_of(obstacle.start, obstacle.end)
      expect stretch.has(marks / 8 * eighth) == (crosses(own, obstacle) and not counts_as_on)
    }
  }
}
