import random
import ./geometry { Position, Spot, max_millimeters }
import ./samples { Grid, eastward, position, spot, wall, whole_segment }

fn across(x: Int, height: Int) -> Wall { wall((x, -50), (x, 50), height) }

fn longest_detour(walls: [Wall]) -> Detour? {
  [shade] = Obstacles.new(walls).shades(eastward(), whole_segment, max_millimeters) else {
    panic("it was cut")
  }

  shade.detour
}

fn loss(walls: [Wall]) -> Text {
  (10.0 * (1.0 / fraction_passed(longest_detour(walls))).log10()).to_fixed(1)
}

test "a clear path loses nothing" {
  expect loss([]) == "0.0"
  expect loss([across(10, 2), across(30, 9)]) == "0.0"
}

test "a wall takes off what Maekawa's formula says" {
  // The detour is sqrt(10^2 + 4^2) + 10 - sqrt(20^2 + 4^2), and 10 log(3 + 40 * 0.3743 / 0.68)
  // is 14.
  expect longest_detour([across(10, 4)]) == 374_252
  expect loss([across(10, 4)]) == "14.0"
}

test "a wall that barely interrupts the path takes off 4.8 dB, and none takes off more than 20" {
  expect loss([Wall { ..across(10, 2), height: 2001 }]) == "4.8"
  expect loss([across(10, 100), across(15, 100)]) == "20.0"
}

test "only the wall with the longest detour counts" {
  expect loss([across(12, 3), across(10, 4), across(11, 3)]) == "14.0"
}

test "a gap of a millimeter is clear, however long the road is" {
  half = each(1, 400, 100_000_000)
  fan = Fan { start: spot(-half, 0), end: spot(half, 0), height: 0, listener: position(0, 20, 4) }
  west = wall((-half, 10), (0, 10), 100)
  east = Wall { ..wall((0, 10), (half, 10), 100), start: Spot { x: 1, y: 10_000 } }

  shades = Obstacles.new([west, east]).shades(fan, whole_segment, max_millimeters)
  [gap] = shades.filter(shade => shade.detour is none) else { panic("not one gap") }
  width = F64(gap.stretch.to - gap.stretch.from) / F64(marks) * F64(2 * half)
  expect width.is_near(0.002, 1e-7)
}

// The larger scales make paths longer than `short_line`.
test "each path's shade is within the tolerance of what trying each wall gives" (
  seed: u32,
  count: u8,
) {
  var rng = random.new(seed)
  scale = each(1, 1000, 4_000_000, 4_000_000_000)
  grid = Grid { lines: 12, spacing: scale }
  var walls = List<Wall>()
  for _ in 0..count % 24 {
    walls.push(Wall {
      start: grid.some_spot(edit rng),
      end: grid.some_spot(edit rng),
      height: rng.below(5) * scale,
    })
  }

  listener = Position { spot: grid.some_spot(edit rng), height: rng.below(4) * scale }
  (start, end) = (grid.some_spot(edit rng), grid.some_spot(edit rng))
  fan = Fan { start, end, height: rng.below(4) * scale, listener }
  shades = Obstacles.new(walls).shades(fan, whole_segment, max_millimeters)
  shadows = walls.map(one => (fan.hidden_by(one, whole_segment), Screen.new(fan, one)))

  var from = 0
  for shade in shades {
    expect shade.stretch.from == from and not shade.stretch.is_empty()
    from = shade.stretch.to
    for mark in [shade.stretch.from, shade.stretch.middle(), shade.stretch.to - 1] {
      hiding = shadows.filter(((hidden, _)) => hidden.has(mark))
      longest = hiding.map(((_, screen)) => screen.detour_at(mark)).max()
      expect (shade.detour is none) == (longest is none)
      ratio = fraction_passed(shade.detour) / fraction_passed(longest)
      expect max(ratio, 1.0 / ratio) <= tolerance
    }
  }

  expect from == marks
}

// The proof that the longest detour counts rests on this.
test "no path that a wall hides has a longer detour than the limit of a stretch around it" (
  seed: u32,
) {
  var rng = random.new(seed)
  scale = each(1, 100, 1000, 4_000_000)
  grid = Grid { lines: 12, spacing: scale }
  for _ in 0..100 {
    listener = Position { spot: grid.some_spot(edit rng), height: rng.below(4 * scale) }
    (start, end) = (grid.some_spot(edit rng), grid.some_spot(edit rng))
    fan = Fan { start, end, height: rng.below(4 * scale), listener }
    obstacle = Wall {
      start: grid.some_spot(edit rng),
      end: grid.some_spot(edit rng),
      height: rng.below(5 * scale),
    }

    hidden = fan.hidden_by(obstacle, whole_segment)
    if hidden.is_empty() { continue }

    mark = hidden.from + rng.below(hidden.to - hidden.from)
    width = marks >> rng.below(53)
    around = Stretch {
      from: max(mark - rng.below(width), 0),
      to: min(mark + 1 + rng.below(width), marks),
    }

    // Each of the two is rounded to the micrometer.
    screen = Screen.new(fan, obstacle)
    expect screen.detour_at(mark) <= screen.detour_limits(around).1 + 1
  }
}
