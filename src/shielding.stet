// How much of a path's sound gets past the walls, by Maekawa's formula for the wall that forces
// the longest detour.

import ./box_tree { BoxTree }
import ./geometry { Bounds, Path, Wall, hypotenuse, meters, meters_between }

// The wavelength of 500 Hz, which stands for all traffic noise, in micrometers.
const wavelength = 680_000

// A detour this long takes off 20 dB, and no longer one takes off more.
const full_detour = 1_649_000

// How much farther sound goes over a wall than straight through it, in micrometers.
pub type Detour = Int where 0 <= it <= full_detour

// Returns the fraction of the energy that arrives. `detour` is none for a clear path.
pub fn fraction_passed(detour: Detour?) -> F64 {
  claim if detour is none { result == 1.0 } else { 0.00999 <= result <= 0.334 }

  micrometers = detour else return 1.0
  fresnel_number = 2.0 * F64(micrometers) / F64(wavelength)
  1.0 / (3.0 + 20.0 * fresnel_number)
}

// All the walls of a scene.
pub type Obstacles { walls: List<Wall>, tree: BoxTree }

pub fn Obstacles.new(walls: [Wall]) -> Obstacles {
  Obstacles { walls, tree: BoxTree.new(walls.map(wall => Bounds.around(wall.start, wall.end))) }
}

// Returns the longest detour that a wall forces on the path, or none if no wall interrupts it.
pub fn Obstacles.longest_detour(self, path: Path) -> Detour? {
  // A path loses nothing unless one of the walls interrupts it, and then only what that wall
  // causes.
  claim if result is some(detour) {
    any wall in @walls {
      path.crossing(wall) is not none and detour_over(wall, path) == detour
    }
  }

  var longest: Detour? = none, from = 0
  while longest != full_detour and @tree.next(from, bounds => path.may_touch(bounds)) is some(hit) {
    if detour_over(@walls[hit.item], path) is some(detour) { longest = max(longest else 0, detour) }
    from = hit.rest
  }

  longest
}

fn detour_over(wall: Wall, path: Path) -> Detour? {
  crossing = try path.crossing(wall)
  share = F64(crossing.before) / (F64(crossing.before) + F64(crossing.after))
  ground = meters_between(path.source.spot, path.listener.spot)

  up = hypotenuse(share * ground, meters(wall.height - path.source.height))
  down = hypotenuse((1.0 - share) * ground, meters(wall.height - path.listener.height))
  straight = hypotenuse(ground, meters(path.listener.height - path.source.height))

  // The upper end is the model's cap. At the lower, rounding can take a graze just below 0.
  ((up + down - straight) * 1e6).round().to_int_clamped(0, full_detour)
}
