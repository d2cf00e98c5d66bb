// Streets that are drawn along a wall. Rounding puts their cut points to either side of it.

import math { tau }
import random
import /noise { Scene }
import /src/input { Barrier, Building, Listener, Outline, Point, Segment }
import /src/records { barrier, by_night, listener, point, road }
import ./drawing { between, point_on }

fn Segment.cut_into(self, count: Size) -> List<Segment> {
  List.filled_by(count, at => Segment {
    ..self,
    start: point_on(self, F64(at) / F64(count)),
    end: point_on(self, F64(at + 1) / F64(count)),
  })
}

// Returns the street's level at night, and its shielding loss.
fn heard_at(
  window: Listener,
  segments: [Segment],
  buildings: [Building],
  barriers: [Barrier],
) -> (Int, Int) {
  reading = Scene.new(segments, buildings, barriers, 500.0).listen([window], by_night, 1)[0]
  (reading.levels.night, reading.leading[0].shielding_loss)
}

fn slanting_street() -> Segment { Segment { ..road(1, (0, 0), (100, 50)), height: 0.5 } }

fn low_barrier(start: Point, end: Point) -> Barrier {
  Barrier { points: [start, end], height: 1.0 }
}

test "a central barrier doesn't shield its own street" {
  window = each(listener(70, 50, 4), listener(82, 26, 4))
  segments = slanting_street().cut_into(each(1, 3, 6, 7))
  expect heard_at(window, segments, [], [barrier((0, 0), (100, 50), 1)]) == (545, 0)
}

test "a central barrier along part of a street doesn't shield that street" {
  window = each(listener(70, 50, 4), listener(82, 26, 4))
  middle = low_barrier(Point { x: 33.333, y: 16.667 }, Point { x: 66.667, y: 33.333 })
  expect heard_at(window, slanting_street().cut_into(each(1, 3, 7)), [], [middle]) == (545, 0)
}

test "a building's wall doesn't shield a street that runs along it" {
  outline = Outline { corners: [point(0, 0), point(100, 0), point(100, 50)] }
  segments = slanting_street().cut_into(each(1, 3))
  expect heard_at(listener(70, 50, 4), segments, [Building { outline, height: 10.0 }], [])
    == (545, 0)
}

test "a barrier that's just beside the street shields its far side" {
  beside = low_barrier(Point { x: 0.0, y: 0.02 }, Point { x: 100.0, y: 50.02 })
  segments = slanting_street().cut_into(each(1, 3))
  expect heard_at(listener(70, 50, 4), segments, [], [beside]) == (404, 141)
  expect heard_at(listener(82, 26, 4), segments, [], [beside]) == (545, 0)
}

// It's from 10 m to 400 m long, runs in any direction, and is off the millimeter grid.
fn some_street(edit rng: random.Rng) -> Segment {
  start = Point { x: between(edit rng, 4e5, 6e5), y: between(edit rng, 5e6, 6e6) }
  (length, angle) = (between(edit rng, 2.3, 6.0).exp(), between(edit rng, 0.0, tau))
  end = Point { x: start.x + length * angle.cos(), y: start.y + length * angle.sin() }
  Segment { ..slanting_street(), start, end }
}

// Returns the point that's `aside` meters to the left of the one at that fraction of the street.
fn Segment.beside(self, fraction: F64, aside: F64) -> Point {
  (dx, dy, foot) = (@end.x - @start.x, @end.y - @start.y, point_on(self, fraction))
  Point { x: foot.x - aside * dy / dx.hypot(dy), y: foot.y + aside * dx / dx.hypot(dy) }
}

// Returns up to nine points of a line along all or part of the street. It may run past the ends.
fn Segment.some_line(self, edit rng: random.Rng, aside: F64) -> List<Point> {
  (from, to) = (between(edit rng, -0.3, 0.4), between(edit rng, 0.6, 1.3))
  walls = 1 + rng.below(8)
  List.filled_by(walls + 1, at => @beside(from + (to - from) * F64(at) / F64(walls), aside))
}

// It's from 1 m to 50 m to the left of the street's line if `direction` is 1, or else to the right.
fn Segment.some_window(self, edit rng: random.Rng, direction: F64) -> Listener {
  (fraction, aside) = (between(edit rng, -0.5, 1.5), between(edit rng, 0.0, 3.9).exp())
  Listener { at: @beside(fraction, direction * aside), height: between(edit rng, 1.0, 9.0) }
}

fn some_count(edit rng: random.Rng) -> Size { 2 + rng.below(1 << rng.below(8)) }

test "however a street is cut, a barrier along it takes nothing off" (seed: u32) {
  var rng = random.new(seed)
  street = some_street(edit rng)
  screen = Barrier { points: street.some_line(edit rng, 0.0), height: between(edit rng, 1.0, 9.0) }
  window = street.some_window(edit rng, each(1.0, -1.0))
  segments = street.cut_into(each(1, some_count(edit rng)))
  expect heard_at(window, segments, [], [screen]) == heard_at(window, segments, [], [])
}

test "how a street along a building is cut moves no level by more than half a decibel" (seed: u32) {
  var rng = random.new(seed)
  street = some_street(edit rng)
  back: List<Point> = [street.beside(0.6, -0.9), street.beside(0.4, -0.9)]
  outline = Outline { corners: street.some_line(edit rng, 0.0) + back }
  house = Building { outline, height: between(edit rng, 3.0, 20.0) }
  window = street.some_window(edit rng, each(1.0, -1.0))

  (whole, _) = heard_at(window, [street], [house], [])
  (cut, _) = heard_at(window, street.cut_into(some_count(edit rng)), [house], [])
  expect (cut - whole).abs() <= 5
}

test "a high wall takes the full 20 dB off a street that's a centimeter behind it" (seed: u32) {
  var rng = random.new(seed)
  street = some_street(edit rng)
  screen = Barrier { points: [street.beside(-1.0, 0.01), street.beside(2.0, 0.01)], height: 50.0 }
  (window, segments) = (street.some_window(edit rng, 1.0), street.cut_into(some_count(edit rng)))
  expect heard_at(window, segments, [], [screen]).1 == 200
}

test "a high wall takes the full 20 dB off a street that ends at it, right up to the wall" {
  dead_end = road(1, (each(0, 50, -100), -50), (0, 0))
  screen = barrier((-200, 0), (200, 0), 50)
  expect heard_at(listener(0, 1), dead_end.cut_into(each(1, 7)), [], [screen]).1 == 200
}

test "a central barrier takes nothing off a street that's cut every centimeter" {
  segments = slanting_street().cut_into(11_111)
  expect heard_at(listener(70, 50, 4), segments, [], [barrier((0, 0), (100, 50), 1)]) == (545, 0)
}

test "a wall shields road that its line only points at" {
  // It hides all but the first 1/59 of these 10 cm, and 10 log(1/59 + 0.01 * 58/59) is -15.7.
  short = Segment { ..road(1, (0, 0), (0, 0), 110.0), end: Point { x: 0.1, y: -0.01 } }
  window = Listener { at: Point { x: -60.0, y: 0.01 }, height: 4.0 }
  expect heard_at(window, [short], [], [barrier((-50, 0), (-1, 0), 50)]).1 == 157
}
