// Carries the sound of one straight segment to one listener.

import math { tau }
import ./decibels { energy_at_0_db, ratio_of }
import ./fans { Fan, Mark, Stretch, marks }
import ./geometry { Bounds, Height, Position, Spot, hypotenuse, meters, meters_between, side }
import ./shielding { Obstacles, fraction_passed }

// The most sound power that a meter of segment can have, in dB. A busy motorway has under 100, and
// up to this limit the energy that arrives from a segment fits a Share.
pub const max_power = 130.0

const air_loss_per_meter = 0.005

// A listener who's nearer than this to a segment's line counts as this far from it, in meters.
const min_distance = 1.0

// A stretch is summed in pieces, each no longer than its distance divided by this.
const pieces_per_distance = 16.0

// Where a piece is sampled, by Gauss's rule. It's so exact that cutting a stretch at the edge of a
// shadow changes its sum by only a few billionths, since by that much a wall can add energy.
const sample_points = [0.5 - 0.5 / (3.0).sqrt(), 0.5 + 0.5 / (3.0).sqrt()]

// A segment that has passed its checks. `power` has the energy of one meter for each Indicator, as
// a multiple of 0 dB.
pub data Emitter { source: Int, start: Spot, end: Spot, height: Height, power: [F64; 4] }

pub fn Emitter.bounds(self) -> Bounds { Bounds.around(@start, @end) }

// What a listener gets from one segment. Each array has an item for each Indicator.
pub data Arrival {
  source: Int,

  // The power of the part that's within reach, as a multiple of 0 dB.
  emitted: [F64; 4],

  // The energy that would arrive if there were no walls, and the energy that does.
  unshielded: [Share; 4],
  heard: [Share; 4],

  // Meters to the segment's nearest point, on the map.
  distance: F64,
}

// One segment's part of a listener's energy. The shares of the longest list add up within an i128.
pub type Share = i128 where 0 <= it <= max_share

pub const max_share: i128 = 1 << 78

// Returns what arrives from the part of the segment that's within `reach` millimeters on the map,
// or none if no part is.
pub fn Emitter.arrival(self, listener: Position, reach: Height, obstacles: Obstacles) -> Arrival? {
  claim (result is not none) == @reaches(listener, reach)
  claim if result is some(arrival) { arrival.source == @source }

  // Each shade's loss is taken off the sound of its own stretch, and off no other.
  claim if result is some(arrival) and @view_from(listener, reach) is some(view) {
    shades = obstacles.joined_shades(@fan_to(listener), view.in_reach(), reach)
    open = shades.sum(shade => view.arriving(shade.stretch))
    passed = shades.sum(shade => view.arriving(shade.stretch) * fraction_passed(shade.detour))
    obstacles.cast(shades, @fan_to(listener), view.in_reach(), reach)
      and every at, power in @power {
        arrival.unshielded[at] == share_of(power * open)
          and arrival.heard[at] == share_of(power * passed)
      }
  }

  // Road that no wall hides loses nothing.
  claim if result is some(arrival) and obstacles.leave_clear(@fan_to(listener)) {
    arrival.heard == arrival.unshielded
  }

  view = try @view_from(listener, reach)
  shades = obstacles.joined_shades(@fan_to(listener), view.in_reach(), reach)
  var unshielded = 0.0, heard = 0.0
  for at, shade in shades {
    invariant identical(unshielded, shades[..at].sum(done => view.arriving(done.stretch)))
    invariant identical(
      heard,
      shades[..at].sum(done => view.arriving(done.stretch) * fraction_passed(done.detour)),
    )

    invariant if obstacles.leave_clear(@fan_to(listener)) { identical(heard, unshielded) }

    open = view.arriving(shade.stretch)
    prove identical(open * 1.0, open)
    prove if shade.detour is none { identical(fraction_passed(shade.detour), 1.0) }
    unshielded += open
    heard += open * fraction_passed(shade.detour)
  }

  Arrival {
    source: @source,
    emitted: @map_power(power => power * (view.far - view.near)),
    unshielded: @map_power(power => share_of(power * unshielded)),
    heard: @map_power(power => share_of(power * heard)),
    distance: hypotenuse(view.offset, (0.0).clamp(view.near, view.far)),
  }
}

pub spec fn Emitter.reaches(self, listener: Position, reach: Height) -> Bool {
  @view_from(listener, reach) is not none
}

pub fn Emitter.fan_to(self, listener: Position) -> Fan {
  Fan { start: @start, end: @end, height: @height, listener }
}

fn Emitter.map_power<T>(self, convert: fn(F64) -> T) -> [T; 4] {
  [convert(@power[0]), convert(@power[1]), convert(@power[2]), convert(@power[3])]
}

// A segment as a listener sees it on the map, in meters. The line's nearest point is `offset` from
// the listener and `foot` past the segment's start. The part that's within reach runs from `near`
// to `far` past that point. Through the air, the line counts as `gap` from the listener.
data View { length: F64, offset: F64, gap: F64, foot: F64, near: F64, far: F64 }

fn Emitter.view_from(self, listener: Position, reach: Height) -> View? {
  (spot, radius) = (listener.spot, meters(reach))
  if @start == @end { return none }
  length = meters_between(@start, @end)
  offset = F64(side(@start, @end, spot)).abs() / 1e6 / length
  if offset >= radius { return none }

  east = meters(spot.x - @start.x) * meters(@end.x - @start.x)
  north = meters(spot.y - @start.y) * meters(@end.y - @start.y)
  foot = (east + north) / length
  half_chord = (radius * radius - offset * offset).sqrt()
  near = max(-foot, -half_chord)
  far = min(length - foot, half_chord)
  gap = max(hypotenuse(offset, meters(listener.height - @height)), min_distance)
  if near < far { View { length, offset, gap, foot, near, far } } else { none }
}

fn View.in_reach(self) -> Stretch { Stretch { from: @mark_at(@near), to: @mark_at(@far) } }

// Returns what would arrive from a stretch with no walls, if a meter of it had a power of 1.
fn View.arriving(self, stretch: Stretch) -> F64 {
  meters_arriving(@gap, @along(stretch.from), @along(stretch.to))
}

// Returns how many meters a mark is past the line's nearest point.
fn View.along(self, mark: Mark) -> F64 { @length * F64(mark) / F64(marks) - @foot }

// Rounding can take the segment's end just past the last mark.
fn View.mark_at(self, along: F64) -> Mark {
  ((@foot + along) / @length * F64(marks)).round().to_int_clamped(0, marks)
}

// Adds up the fraction that arrives from each meter of a line that passes `gap` meters away,
// between two points that are measured from its nearest one.
fn meters_arriving(gap: F64, from: F64, to: F64) -> F64 {
  // The point that's `gap * sinh(u)` along the line is `gap * cosh(u)` from the listener, so even
  // steps of u make pieces whose length is in proportion to their distance.
  first = (from / gap).asinh()
  span = (to / gap).asinh() - first
  count = (span * pieces_per_distance).ceil().to_int() else panic("the span is finite")
  step = span / F64(count)

  var sum = 0.0
  for piece in 0..count {
    for sample in sample_points {
      distance = gap * (first + (F64(piece) + sample) * step).cosh()
      sum += fraction_arriving(distance) * distance * step / 2.0
    }
  }

  sum
}

// Sound spreads over a half sphere above hard ground, and the air absorbs some of it.
fn fraction_arriving(distance: F64) -> F64 {
  ratio_of(-air_loss_per_meter * distance) / (tau * distance * distance)
}

// The energy may be too much for an Int, so the zeros after its 53 binary digits are put back last.
fn share_of(ratio: F64) -> Share {
  energy = ratio * F64(energy_at_0_db)
  dropped = max(energy.frexp().1 - 53, 0)
  i128(energy.ldexp(-dropped).round().to_int(0) else panic("the energy is finite")) << dropped
}

// The search by boxes never passes over a segment that has a point within reach.
pub proof fn what_is_in_reach_is_found(
  emitter: Emitter,
  mark: Mark,
  listener: Position,
  reach: Height,
) {
  require emitter.fan_to(listener).is_near(mark, reach)

  claim emitter.bounds().is_near(listener.spot, reach)
}

pub proof fn walls_that_hide_nothing_are_ignored(
  emitter: Emitter,
  listener: Position,
  reach: Height,
  walls: Obstacles,
  other_walls: Obstacles,
) {
  require walls.leave_clear(emitter.fan_to(listener)),
    other_walls.leave_clear(emitter.fan_to(listener))

  claim if emitter.arrival(listener, reach, walls) is some(one)
      and emitter.arrival(listener, reach, other_walls) is some(other) {
    one.heard == other.heard
  }
}
