// Streets that are drawn along a wall. Rounding puts their cut points to either side of it.

import /noise { Scene }
import /src/input { Barrier, Building, Listener, Outline, Point, Segment }
import /src/plans { barrier, listener, point, road }

fn Segment.point_at(self, fraction: F64) -> Point {
  Point {
    x: @start.x + fraction * (@end.x - @start.x),
    y: @start.y + fraction * (@end.y - @start.y),
  }
}

fn Segment.cut_into(self, count: Size) -> List<Segment> {
  List.filled_by(count, at => Segment {
    ..self,
    start: @point_at(F64(at) / F64(count)),
    end: @point_at(F64(at + 1) / F64(count)),
  })
}

// Returns the street's level at night, and its shielding loss.
fn heard_at(
  window: Listener,
  segments: [Segment],
  buildings: [Building],
  barriers: [Barrier],
) -> (Int, Int) {
  reading = Scene.new(segments, buildings, barriers, 500.0).listen([window], :night, 1)[0]
  (reading.levels.night, reading.leading[0].shielding_loss)
}

fn slanting_street() -> Segment { Segment { ..road(1, (0, 0), (100, 50)), height: 0.5 } }

fn low_barrier(start: Point, end: Point) -> Barrier {
  Barrier { points: [start, end], height: 1.0 }
}

test "a central barrier doesn't shield its own street" {
  window = each(listener(70, 50, 4), listener(82, 26, 4))
  segments = slanting_street().cut_into(each(1, 3, 6, 7))
  expect heard_at(window, segments, [], [barrier((0, 0), (100, 50), 1)]) == (545, 0)
}

test "nor does one along part of it" {
  window = each(listener(70, 50, 4), listener(82, 26, 4))
  middle = low_barrier(Point { x: 33.333, y: 16.667 }, Point { x: 66.667, y: 33.333 })
  expect heard_at(window, slanting_street().cut_into(each(1, 3, 7)), [], [middle]) == (545, 0)
}

test "a building's wall doesn't shield a street that runs along it" {
  outline = Outline { corners: [point(0, 0), point(100, 0), point(100, 50)] }
  segments = slanting_street().cut_into(each(1, 3))
  expect heard_at(listener(70, 50, 4), segments, [Building { outline, height: 10.0 }], [])
    == (545, 0)
}

test "a barrier that's just beside the street shields its far side" {
  beside = low_barrier(Point { x: 0.0, y: 0.02 }, Point { x: 100.0, y: 50.02 })
  segments = slanting_street().cut_into(each(1, 3))
  expect heard_at(listener(70, 50, 4), segments, [], [beside]) == (404, 141)
  expect heard_at(listener(82, 26, 4), segments, [], [beside]) == (545, 0)
}
