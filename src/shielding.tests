import random
import ./geometry { Position, Spot }
import ./samples { eastward, wall }

fn across(x: Int, height: Int) -> Wall { wall((x, -50), (x, 50), height) }

fn loss(walls: [Wall]) -> Text {
  (
    10.0 * (1.0 / fraction_passed(Obstacles.new(walls).longest_detour(eastward()))).log10()
  ).to_fixed(1)
}

test "a clear path loses nothing" {
  expect loss([]) == "0.0"
  expect loss([across(10, 2), across(30, 9)]) == "0.0"
}

test "a wall takes off what Maekawa's formula says" {
  // The detour is sqrt(10^2 + 4^2) + 10 - sqrt(20^2 + 4^2), and 10 log(3 + 40 * 0.3743 / 0.68)
  // is 14.
  expect Obstacles.new([across(10, 4)]).longest_detour(eastward()) == 374_252
  expect loss([across(10, 4)]) == "14.0"
}

test "a wall that barely interrupts the path takes off 4.8 dB, and none takes off more than 20" {
  expect loss([Wall { ..across(10, 2), height: 2001 }]) == "4.8"
  expect loss([across(10, 100), across(15, 100)]) == "20.0"
}

test "only the wall with the longest detour counts" {
  expect loss([across(12, 3), across(10, 4), across(11, 3)]) == "14.0"
}

// A small grid makes paths run through corners and along walls. The larger scales make them longer
// than `short_path`.
test "the tree finds the same detour as trying each wall" (seed: u32, count: u8) {
  var rng = random.new(seed)
  scale = each(1, 1000, 4_000_000, 8_000_000_000)
  var walls = List<Wall>()
  for _ in 0..count % 24 {
    walls.push(Wall {
      start: on_grid(edit rng, scale),
      end: on_grid(edit rng, scale),
      height: rng.below(5) * scale,
    })
  }

  obstacles = Obstacles.new(walls)
  for _ in 0..20 {
    source = Position { spot: on_grid(edit rng, scale), height: rng.below(4) * scale }
    listener = Position { spot: on_grid(edit rng, scale), height: rng.below(4) * scale }
    path = Path { source, listener }
    expect obstacles.longest_detour(path) == walls.filter_map(one => detour_over(one, path)).max()
  }
}

fn on_grid(edit rng: random.Rng, scale: Int) -> Spot {
  Spot { x: (rng.below(25) - 12) * scale, y: (rng.below(25) - 12) * scale }
}
