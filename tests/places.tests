// Cases that were worked by hand, for a courtyard, a viaduct and the curb. The library and the slow
// model both have to give their levels.

import /noise { Scene }
import /src/input { Barrier, Building, Listener, Point, Segment }
import /src/records { barrier, block, by_day, listener, rectangle, road }
import ./model { Town }

// Returns the day's level by the library, and then by the slow model.
fn levels_at(
  window: Listener,
  street: Segment,
  buildings: [Building] = [],
  barriers: [Barrier] = [],
) -> (Int, Int?) {
  town = Town { segments: [street], buildings, barriers, reach: 500.0 }
  reading = Scene.new([street], buildings, barriers, town.reach).listen([window], by_day, 1)[0]
  (reading.levels.day, (10.0 * town.modeled(window).level(:day)).round().to_int())
}

// Two meters of road at the origin, which have 83.0 dB and are nearly a point.
fn short_road(height: F64) -> Segment { Segment { ..road(1, (-1, 0), (1, 0)), height } }

fn block_with_courtyard() -> Building {
  Building { ..block((-30, 20), (30, 70), 6), courtyards: [rectangle((-20, 30), (20, 60))] }
}

test "a courtyard is shielded by its own wall, where that forces the longer detour" {
  // Over 40 m the path loses 40.2 dB. The way over the outer wall is 1.00 m longer, which would
  // take off 17.9 dB, and the way over the courtyard's is 1.17 m longer, which takes off 18.6.
  expect levels_at(listener(0, 40, 2), short_road(1.0), [block_with_courtyard()]) == (242, 242)
}

test "a window high in a courtyard looks over its wall, and not over the outer one" {
  // Distance takes off 43.9 dB, and a detour of 3 cm takes off 6.8.
  expect levels_at(listener(0, 59, 13), short_road(1.0), [block_with_courtyard()]) == (323, 323)
}

test "a road in a courtyard is heard there in full" {
  // Over 20 m the path loses 34.1 dB.
  lane = road(1, (-1, 35), (1, 35))
  expect levels_at(listener(0, 55), lane, [block_with_courtyard()]) == (489, 489)
}

test "a viaduct is heard over a wall that would shield a road on the ground" {
  // Over 41.2 m the path loses 40.5 dB. It passes the wall at a height of 9.5 m.
  screen = [barrier((-50, 10), (50, 10), 8)]
  expect levels_at(listener(0, 40, 2), short_road(12.0), [], screen) == (425, 425)
}

test "a wall by the window shields it from a viaduct" {
  // The path meets this wall at a height of 4.5 m, and a detour of 13 cm takes off 10.4 dB.
  screen = [barrier((-50, 30), (50, 30), 6)]
  expect levels_at(listener(0, 40, 2), short_road(12.0), [], screen) == (322, 322)
}

test "a listener within a meter of a road's line counts as a meter from it" {
  // From 1 m away, the share that arrives is the angle that the road fills, over a whole turn.
  // That's 90 degrees beside its middle, and 12.5 from 2 m past its end.
  (y, height) = each((0.0, 0.0), (0.3, 0.4), (0.0, 1.0), (-0.6, 0.8))
  expect levels_at(Listener { at: Point { x: 0.0, y }, height }, short_road(0.0)) == (740, 740)
  expect levels_at(Listener { at: Point { x: 3.0, y }, height }, short_road(0.0)) == (654, 654)
}
