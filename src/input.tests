import ./problems { check_each }
import ./records { barrier, block, point, rectangle, road }
import ./samples { wall }

test "a coordinate is rounded to the millimeter" {
  expect Point { x: 32_500_000.0004, y: -0.0006 }.spot() == Spot { x: 32_500_000_000, y: -1 }
  expect Point { x: 1e8, y: -1e8 }.spot() succeeds
}

test "a number that's out of range is refused" {
  bad = each(F64.nan(), F64.infinity(), -F64.infinity(), 1.00000001e8, -1e300)
  expect Point { x: bad, y: 0.0 }.spot() fails :bad_point
  expect Point { x: 0.0, y: bad }.spot() fails :bad_point
  expect Listener { at: point(0, 0), height: bad }.position() fails :bad_height
  expect checked_reach(bad) fails Problem { part: :reach, index: 0, fault: :bad_reach }
}

test "nothing is underground, and the reach isn't 0" {
  expect barrier((0, 0), (1, 0), -1).walls() fails :bad_height
  expect checked_reach(0.0) fails Problem { fault: :bad_reach, .. }
}

test "a sound power may be silence, but not too loud or unknown" {
  street = road(1, (0, 0), (1, 0))
  expect Segment { ..street, night: -F64.infinity() }.emitter().power[2] == 0.0
  expect Segment { ..street, day: 130.0 }.emitter() succeeds

  bad = each(130.1, F64.nan(), F64.infinity())
  expect Segment { ..street, day: bad }.emitter() fails :bad_power
  expect Segment { ..street, evening: bad }.emitter() fails :bad_power
  expect Segment { ..street, night: bad }.emitter() fails :bad_power
}

test "an outline is closed, and a barrier isn't" {
  walls =
    Building { ..block((0, 0), (9, 9), 5), courtyards: [rectangle((3, 3), (6, 6))] }.block().walls()
  expect walls.size == 8
  expect walls[3] == wall((0, 9), (0, 0), 5) and walls[7] == wall((3, 6), (3, 3), 5)

  bent = Barrier { points: [point(0, 0), point(5, 0), point(5, 5)], height: 2.0 }
  expect bent.walls() == [wall((0, 0), (5, 0), 2), wall((5, 0), (5, 5), 2)]
}

test "a shape needs enough points" {
  line = Outline { corners: [point(0, 0), point(1, 0)] }
  expect Building { outline: line, height: 5.0 }.block() fails :too_few_points
  expect Building { ..block((0, 0), (9, 9), 5), courtyards: [line] }.block() fails :too_few_points
  expect Barrier { points: [point(0, 0)], height: 2.0 }.walls() fails :too_few_points
}

test "a courtyard may touch the outline, and may not be a centimeter over it" {
  expect with_courtyard_to(0.0).block() succeeds
  expect with_courtyard_to(-0.01).block() fails :bad_courtyard
}

fn with_courtyard_to(y: F64) -> Building {
  yard = Outline { corners: [point(3, 6), Point { x: 4.0, y }, point(6, 6)] }
  Building { ..block((0, 0), (9, 9), 5), courtyards: [yard] }
}

test "an outline and its courtyard can't be swapped" {
  swapped = Building { ..block((3, 3), (6, 6), 5), courtyards: [rectangle((0, 0), (9, 9))] }
  expect swapped.block() fails :bad_courtyard
}

test "a problem names the first bad record" {
  barriers = [barrier((0, 0), (1, 0), 2), barrier((0, 0), (1, 0), -2), barrier((0, 0), (1, 0), -3)]
  expect check_each(:barrier, barriers, screen => screen.walls()) fails Problem {
    part: :barrier,
    index: 1,
    fault: :bad_height,
  }

  expect Problem { part: :building, index: 7, fault: :too_few_points }.message()
    == "building 7 has too few points"
}
