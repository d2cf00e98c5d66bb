// How much of a segment's sound gets past the walls. Each of its paths loses what Maekawa's formula
// gives for the wall that forces the longest detour.

part proofs/shielding

import ./box_tree { BoxTree }
import ./fans { Fan, Mark, Stretch, marks }
import ./geometry { Bounds, Height, Wall, hypotenuse, meters, meters_between, side }

// The wavelength of 500 Hz, which stands for all traffic noise, in micrometers.
const wavelength = 680_000

// A detour this long takes off 20 dB, and no longer one takes off more.
const full_detour = 1_649_000

// One detour stands for a stretch of paths only if what each of them passes is within this ratio of
// what it passes, which is 0.17 dB.
const tolerance = 1.04

// Up to this many shades, it's quick to search them all or to put one in anywhere.
const few_shades = 256

// How much farther sound goes over a wall than straight through it, in micrometers.
pub type Detour = Int where 0 <= it <= full_detour

// Returns the fraction of the energy that arrives. `detour` is none for a clear path.
pub fn fraction_passed(detour: Detour?) -> F64 {
  claim if detour is none { result == 1.0 } else { 0.00999 <= result <= 0.334 }
  claim if detour == full_detour { result <= 0.01001 }

  micrometers = detour else return 1.0
  fresnel_number = 2.0 * F64(micrometers) / F64(wavelength)
  1.0 / (3.0 + 20.0 * fresnel_number)
}

// All the walls of a scene.
pub type Obstacles { pub readonly walls: List<Wall>, tree: BoxTree }
  claim @tree.boxes == @walls.map(wall => Bounds.around(wall.start, wall.end))

pub fn Obstacles.new(walls: [Wall]) -> Obstacles {
  Obstacles { walls, tree: BoxTree.new(walls.map(wall => Bounds.around(wall.start, wall.end))) }
}

// A stretch of a segment, and the longest detour of its paths, or none if they're clear.
pub data Shade { stretch: Stretch, detour: Detour? }

// Returns the shades, with neighbors that have the same detour joined into one.
pub fn Obstacles.joined_shades(self, fan: Fan, within: Stretch, reach: Height) -> List<Shade> {
  require within.from <= within.to

  claim @cast(result, fan, within, reach)
  claim if @leave_clear(fan) { result == [Shade { stretch: within, detour: none }] }

  joined(@shades(fan, within, reach))
}

// Says that the shades have each point once. A point has a detour only if a wall hides it, and
// then it's one that this wall causes. Every wall that hides it is counted.
pub spec fn Obstacles.cast(
  self,
  shades: [Shade],
  fan: Fan,
  within: Stretch,
  reach: Height,
) -> Bool {
  divides(shades, within)
    and every wall in @walls { is_counted(wall, shades, fan, within, reach) }
    and every shade in shades {
      every mark: Mark {
        if shade.stretch.has(mark) and shade.detour is some(detour) {
          any wall in @walls { fan.is_hidden(mark, wall) and causes(fan, wall, detour) }
        }
      }
    }
}

// Says that no wall interrupts any of the paths.
pub spec fn Obstacles.leave_clear(self, fan: Fan) -> Bool {
  every wall in @walls {
    every mark: Mark { not fan.is_hidden(mark, wall) }
  }
}

fn joined(shades: [Shade]) -> List<Shade> {
  proved require divides(shades, span_of(shades))

  claim divides(result, span_of(shades)) and has_detours_of(result, shades)
  claim if every shade in shades { shade.detour is none } {
    result.size == 1 and result[0].detour is none
  }

  var runs: List<Shade> = [shades[0]]
  for at in 1..shades.size {
    invariant divides(runs, span_of(shades[..at])) and has_detours_of(runs, shades)

    last = runs.size - 1
    if runs[last].detour == shades[at].detour {
      runs[last].stretch.to = shades[at].stretch.to
    } else {
      runs.push(shades[at])
    }
  }

  runs
}

// Divides `within` into shades, in order. It has to be within `reach` of the listener. The detour
// that a wall gives a path depends on no other wall, so adding one never makes a path louder.
fn Obstacles.shades(self, fan: Fan, within: Stretch, reach: Height) -> List<Shade> {
  require within.from <= within.to

  // No point is left out, or counted twice.
  claim divides(result, within)

  // A stretch loses nothing unless one of the walls hides all of it, and then only what that wall
  // causes on one of the paths that it hides.
  claim are_earned(result, @walls, fan)

  // Each point within reach is shielded by every wall that hides it, so the longest detour counts.
  claim every wall in @walls { is_counted(wall, result, fan, within, reach) }

  proof box_tree.every_item_starts_ahead(@tree)
  var shades: List<Shade> = [Shade { stretch: within, detour: none }]

  prove every wall in @walls {
    is_counted(wall, shades, fan, within, reach) or is_sought(wall, fan, reach)
  } by {
    what_hides_is_sought(wall, fan, reach)
  }

  // While the shades are few, the walls that take off the full 20 dB go first, since they leave
  // little to do for the rest.
  var waiting = List<(Wall, Stretch)>(), from = 0
  while @tree.next(from, bounds => fan.may_touch(bounds, reach)) is some(hit) {
    invariant divides(shades, within) and are_earned(shades, @walls, fan)
    invariant every (wall, hidden) in waiting {
      @walls.has(wall) and not hidden.is_empty() and hides(fan, wall, hidden)
    }

    invariant every item, wall in @walls {
      is_counted(wall, shades, fan, within, reach)
        or is_waiting(wall, waiting, fan, within)
        or (@tree.is_ahead(item, from) and is_sought(wall, fan, reach))
    }

    from = hit.rest
    wall = @walls[hit.item]
    hidden = fan.hidden_by(wall, within)
    if hidden.is_empty() or is_shaded(shades, hidden, full_detour) { continue }

    screen = Screen.new(fan, wall)
    if shades.size > few_shades or screen.detour_at(hidden.middle()) < full_detour {
      waiting.push((wall, hidden))
    } else {
      cast_shadow(edit shades, screen, hidden)
      if is_shaded(shades, within, full_detour) { break }
    }
  }

  // In this order, each new shade goes near the end of the list, and few have to move for it.
  waiting.sort_by_int(((_, hidden)) => hidden.from)
  for at, (wall, hidden) in waiting {
    invariant divides(shades, within) and are_earned(shades, @walls, fan)
    invariant every other in @walls {
      is_counted(other, shades, fan, within, reach) or is_waiting(other, waiting[at..], fan, within)
    }

    cast_shadow(edit shades, Screen.new(fan, wall), hidden)
  }

  shades
}

spec fn divides(shades: [Shade], whole: Stretch) -> Bool {
  shades.size > 0
    and shades[0].stretch.from == whole.from
    and shades[shades.size - 1].stretch.to == whole.to
    and every at in 1..shades.size { shades[at - 1].stretch.to == shades[at].stretch.from }
    and is_in_order(shades)
}

spec fn are_earned(shades: [Shade], walls: [Wall], fan: Fan) -> Bool {
  every shade in shades {
    if shade.detour is some(detour) {
      any wall in walls {
        hides(fan, wall, shade.stretch) and causes(fan, wall, detour)
      }
    }
  }
}

spec fn causes(fan: Fan, wall: Wall, detour: Detour) -> Bool {
  any mark: Mark {
    fan.is_hidden(mark, wall) and Screen.new(fan, wall).detour_at(mark) == detour
  }
}

spec fn is_counted(wall: Wall, shades: [Shade], fan: Fan, within: Stretch, reach: Height) -> Bool {
  every mark: Mark {
    if within.has(mark) and fan.is_near(mark, reach) and fan.is_hidden(mark, wall) {
      Screen.new(fan, wall).is_counted_at(mark, shades)
    }
  }
}

// Says that a mark has the full detour, or at least this wall's, or nearly the most that this wall
// causes on a stretch around it. That `detour_limits` gives the most is only tested.
spec fn Screen.is_counted_at(self, mark: Mark, shades: [Shade]) -> Bool {
  has_at_least(shades, mark, full_detour)
    or has_at_least(shades, mark, @detour_at(mark))
    or any around: Stretch {
      around.has(mark) and has_at_least(shades, mark, nearly(@detour_limits(around).1))
    }
}

spec fn has_at_least(shades: [Shade], mark: Mark, detour: Detour) -> Bool {
  every shade in shades {
    if shade.stretch.has(mark) { shade.detour is some(found) and found >= detour }
  }
}

// The detour that takes off 0.17 dB less. By Maekawa's formula, the energy that passes is in
// inverse proportion to the detour plus 51 mm.
spec fn nearly(detour: Detour) -> Detour { max((detour + 51_000) * 10_000 / 10_401 - 51_000, 0) }

spec fn hides(fan: Fan, wall: Wall, stretch: Stretch) -> Bool {
  every mark: Mark {
    if stretch.has(mark) { fan.is_hidden(mark, wall) }
  }
}

// Halves a stretch that a wall hides until one detour can stand for each part.
fn cast_shadow(edit shades: List<Shade>, screen: Screen, stretch: Stretch) {
  proved require divides(shades, span_of(shades)) and not stretch.is_empty()

  claim divides(shades, span_of(old shades))
  claim every shade in shades {
    is_kept(shade, old shades)
      or (stretch.contains(shade.stretch)
        and any mark: Mark { stretch.has(mark) and shade.detour == screen.detour_at(mark) })
  }

  claim loses_nothing(shades, old shades)
  claim every mark: Mark {
    if stretch.has(mark) { screen.is_counted_at(mark, shades) }
  }

  (shortest, longest) = screen.detour_limits(stretch)
  if is_shaded(shades, stretch, longest) { return }

  middle = stretch.middle()
  detour = screen.detour_at(middle)
  if middle == stretch.from or (are_alike(shortest, detour) and are_alike(detour, longest)) {
    lengthen(edit shades, stretch, detour)
  } else {
    cast_shadow(edit shades, screen, Stretch { ..stretch, to: middle })
    cast_shadow(edit shades, screen, Stretch { ..stretch, from: middle })
  }
}

fn are_alike(shorter: Detour, longer: Detour) -> Bool {
  claim if result { shorter >= nearly(longer) }

  fraction_passed(shorter) <= tolerance * fraction_passed(longer)
}

// Says whether every path of the stretch has that detour already, or a longer one.
fn is_shaded(shades: [Shade], stretch: Stretch, detour: Detour) -> Bool {
  claim if result and is_in_order(shades) {
    every mark: Mark {
      if stretch.has(mark) { has_at_least(shades, mark, detour) }
    }
  }

  first = shades.partition_point(shade => shade.stretch.to <= stretch.from)
  for shade in shades[first..] {
    if shade.stretch.from >= stretch.to { break }
    if shade.detour is not some(found) or found < detour { return false }
  }

  true
}

// Gives the detour to the paths of the stretch that have none, or a shorter one.
fn lengthen(edit shades: List<Shade>, stretch: Stretch, detour: Detour) {
  proved require divides(shades, span_of(shades)) and not stretch.is_empty()

  claim divides(shades, span_of(old shades))
  claim every shade in shades {
    is_kept(shade, old shades) or (stretch.contains(shade.stretch) and shade.detour == detour)
  }

  claim loses_nothing(shades, old shades)
  claim every mark: Mark {
    if stretch.has(mark) { has_at_least(shades, mark, detour) }
  }

  first = split_at(edit shades, stretch.from)
  end = split_at(edit shades, stretch.to)
  for at in first..end { shades[at].detour = max(shades[at].detour else 0, detour) }
}

// Splits the shade that runs past the mark, if one does. Returns how many are before the mark.
fn split_at(edit shades: List<Shade>, mark: Mark) -> Size {
  proved require divides(shades, span_of(shades))

  claim divides(shades, span_of(old shades))
  claim every shade in shades { is_kept(shade, old shades) }
  claim result <= shades.size and every at, shade in shades {
    if at < result { shade.stretch.to <= mark } else { mark <= shade.stretch.from }
  }

  claim every at, shade in old shades {
    if shade.stretch.to <= mark { at < result and shades[at] == shade }
  }

  at = shades.partition_point(shade => shade.stretch.to <= mark)
  if at == shades.size or shades[at].stretch.from >= mark { return at }

  shade = shades[at]
  shades[at].stretch.to = mark
  shades.insert(at + 1, Shade { ..shade, stretch: Stretch { ..shade.stretch, from: mark } })
  at + 1
}

// A wall, as it stands in the paths of a fan. Lengths are meters.
data Screen {
  // From the listener to the segment's start, and from there to its end.
  to_start: (F64, F64),
  to_end: (F64, F64),
  length: F64,

  // How far the segment's ends are behind the wall, where the listener is 1 in front of it.
  start_behind: F64,
  end_behind: F64,

  // How far the wall's top is above each end of a path.
  above_source: F64,
  above_listener: F64,
}

fn Screen.new(fan: Fan, wall: Wall) -> Screen {
  in_front = F64(side(wall.start, wall.end, fan.listener.spot))
  Screen {
    to_start: (
      meters(fan.start.x - fan.listener.spot.x),
      meters(fan.start.y - fan.listener.spot.y),
    ),
    to_end: (meters(fan.end.x - fan.start.x), meters(fan.end.y - fan.start.y)),
    length: meters_between(fan.start, fan.end),
    start_behind: -F64(side(wall.start, wall.end, fan.start)) / in_front,
    end_behind: -F64(side(wall.start, wall.end, fan.end)) / in_front,
    above_source: meters(wall.height - fan.height),
    above_listener: meters(wall.height - fan.listener.height),
  }
}

// Returns the length on the map of the path from a mark.
fn Screen.ground_at(self, mark: Mark) -> F64 {
  along = F64(mark) / F64(marks)
  hypotenuse(@to_start.0 + along * @to_end.0, @to_start.1 + along * @to_end.1)
}

// Returns the share of that length that's between the source and the wall.
fn Screen.share_at(self, mark: Mark) -> F64 {
  behind = max(@start_behind + F64(mark) / F64(marks) * (@end_behind - @start_behind), 0.0)
  behind / (behind + 1.0)
}

fn Screen.detour_at(self, mark: Mark) -> Detour {
  detour_of(@way_over(@ground_at(mark), @share_at(mark)))
}

// Returns a detour that none in the stretch is shorter than, and one that none is longer than.
fn Screen.detour_limits(self, stretch: Stretch) -> (Detour, Detour) {
  ground = @ground_at(stretch.middle())

  // The share only rises or only falls along the segment. For paths of one length, the detour is
  // least where the ways up and down are equally steep, and grows to either side of that.
  (first, last) = (@share_at(stretch.from), @share_at(stretch.to - 1))
  even = @above_source.abs() / (@above_source.abs() + @above_listener.abs())
  least = @way_over(ground, even.clamp(min(first, last), max(first, last)))
  most = max(@way_over(ground, first), @way_over(ground, last))

  // At one share, a path that's k times as long or as short changes the detour by at most k².
  half = @length * F64(stretch.to - stretch.from) / F64(marks) / 2.0
  if half >= ground { return (0, full_detour) }
  margin = (1.0 - half / ground).powi(2)
  (detour_of(least * margin), detour_of(most / margin))
}

// Returns how many meters longer the way over the top is than the straight one.
fn Screen.way_over(self, ground: F64, share: F64) -> F64 {
  up = hypotenuse(share * ground, @above_source)
  down = hypotenuse((1.0 - share) * ground, @above_listener)
  up + down - hypotenuse(ground, @above_source - @above_listener)
}

// The upper end is the model's cap. At the lower, rounding can take a graze just below 0.
fn detour_of(extra: F64) -> Detour { (extra * 1e6).round().to_int_clamped(0, full_detour) }
