import ./src/input { Outline, Point }
import ./src/problems { Problem }
import ./src/readings { Contribution, Levels }
import ./src/records { barrier, block, by_day, by_lden, by_night, listener, point, rectangle, road }
import ./tests/drawing { Turn }

fn levels_at(
  where_heard: Listener,
  segments: [Segment],
  buildings: [Building] = [],
  barriers: [Barrier] = [],
) -> Levels {
  Scene.new(segments, buildings, barriers, 1000.0).listen([where_heard], by_lden, 0)[0].levels
}

fn high_street() -> Segment { road(1, (-50, 0), (50, 0)) }

test "each period has its level, and Lden weights them" {
  expect levels_at(listener(0, 20), [high_street()])
    == Levels { day: 626, evening: 576, night: 526, lden: 626 }

  all_night = Segment { ..high_street(), evening: 80.0, night: 80.0 }
  expect levels_at(listener(0, 20), [all_night]).lden == 690
}

test "two equal sources are 3 dB louder than one, and ten are 10 dB louder" {
  expect levels_at(listener(0, 20), [high_street(), road(2, (-50, 40), (50, 40))]).day == 656
  expect levels_at(listener(0, 20), List.filled(10, high_street())).day == 726
}

test "cutting a road into segments changes nothing" {
  cut = List.filled_by(100, at => road(1, (at - 50, 0), (at - 49, 0)))
  expect levels_at(listener(0, 20), cut).day == 626
}

test "with nothing in reach, every level is 0" {
  silence = Levels { day: 0, evening: 0, night: 0, lden: 0 }
  expect levels_at(listener(0, 20), []) == silence
  expect levels_at(listener(0, 1001), [high_street()]) == silence
}

test "a building shields what's behind it, and not what's in front or above" {
  terrace = [block((-60, 22), (60, 32), 12)]
  for (point, loss) in [(listener(0, 20), 0), (listener(0, 33), 200), (listener(0, 33, 19), 0)] {
    expect levels_at(point, [high_street()], terrace).day
      == levels_at(point, [high_street()]).day - loss
  }
}

test "a barrier helps the ground floor, and not a window that looks over it" {
  screen = [barrier((-60, 5), (60, 5), 3)]
  expect levels_at(listener(0, 20, 2), [high_street()], [], screen).day == 469
  expect levels_at(listener(0, 20, 12), [high_street()], [], screen)
    == levels_at(listener(0, 20, 12), [high_street()])
}

test "bad data is refused with the record at fault" {
  expect Scene.new([high_street(), road(2, (0, 0), (1, 1), 200.0)], [], [], 1000.0) fails Problem {
    part: :segment,
    index: 1,
    fault: :bad_power,
  }

  expect Scene.new([], [block((0, 0), (1, 1), -1)], [], 1000.0) fails Problem {
    part: :building,
    index: 0,
    fault: :bad_height,
  }

  expect Scene.new([], [], [barrier((0, 0), (1 << 40, 0), 2)], 1000.0) fails Problem {
    part: :barrier,
    index: 0,
    fault: :bad_point,
  }

  expect Scene.new([], [], [], 1000.0)
    .listen([listener(0, 0), listener(0, 0, -1)], by_lden, 0) fails Problem {
      part: :listener,
      index: 1,
      fault: :bad_height,
    }
}

fn reading_of(segments: [Segment], indicator_byte: u8 = by_lden, leaders: u32 = 9) -> Reading {
  Scene.new(segments, [], [], 1000.0).listen([listener(0, 20)], indicator_byte, leaders)[0]
}

fn Reading.sources(self) -> List<Int> { @leading.map(leader => leader.source) }

test "a source's level is itemized by power, distance and shielding" {
  streets = [high_street(), road(2, (-50, 40), (50, 40), 70.0)]
  scene = Scene.new(streets, [], [barrier((-60, 5), (60, 5), 30)], 1000.0)
  expect scene.listen([listener(0, 20)], by_day, 2)[0].leading == [
    Contribution {
      source: 2,
      power: 900,
      distance_loss: 374,
      shielding_loss: 0,
      level: 526,
      distance: 20.0,
    },
    Contribution {
      source: 1,
      power: 1000,
      distance_loss: 374,
      shielding_loss: 200,
      level: 426,
      distance: 20.0,
    },
  ]
}

test "a street in many short segments still leads one that's in a single quieter segment" {
  cut = List.filled_by(100, at => road(1, (at - 50, 0), (at - 49, 0)))
  reading = reading_of([road(2, (-50, 40), (50, 40), 79.0)] + cut)
  expect reading.sources() == [1, 2]
  expect reading.leading[0] == reading_of([high_street()]).leading[0]
}

test "the leader by day needn't be the leader at night" {
  night_tram = Segment { ..road(2, (-50, 40), (50, 40)), day: 70.0, evening: 70.0, night: 72.0 }
  expect reading_of([high_street(), night_tram], by_day).sources() == [1, 2]
  expect reading_of([high_street(), night_tram], by_night).sources() == [2, 1]
}

test "ties go to the lower number, and the sources that aren't listed are added up" {
  streets = [5, 3, 4].map(source => Segment { ..high_street(), source })
  expect reading_of(streets).sources() == [3, 4, 5] and reading_of(streets).others == 0

  reading = reading_of(streets, leaders: 1)
  expect reading.sources() == [3] and reading.others == 656
  expect reading_of(streets, leaders: 0).others == reading.levels.lden
}

test "a tie goes to the lower number when one of the streets is cut in two" {
  (cut, whole) = each((1, 2), (2, 1))
  x = each(-49..50)
  halves: List<Segment> = [road(cut, (-50, 40), (x, 40)), road(cut, (x, 40), (50, 40))]
  reading = reading_of(halves + [Segment { ..high_street(), source: whole }])
  expect reading.leading.map(leader => (leader.source, leader.level)) == [(1, 626), (2, 626)]
}

test "a line that doesn't run at night isn't blamed for the night" {
  day_tram = Segment { ..road(2, (-50, 40), (50, 40)), night: -F64.infinity() }
  expect reading_of([high_street(), day_tram], by_night).sources() == [1]
}

test "a listening point that isn't on an outside wall is refused" {
  scene = Scene.new([high_street()], [block((-60, 22), (60, 32), 12)], [], 1000.0)
  expect not scene.is_indoors(listener(0, 21)) and scene.is_indoors(listener(0, 22))
  expect scene.is_indoors(listener(0, 21, -1)) fails Problem { fault: :bad_height, .. }
  expect scene.listen([listener(0, 21), listener(0, each(22, 25))], by_lden, 0) fails Problem {
    part: :listener,
    index: 1,
    fault: :indoors,
  }
}

test "a window in a courtyard is heard the same when the courtyard is listed twice" {
  yard = rectangle((-20, 30), (20, 60))
  once = Building { ..block((-30, 20), (30, 70), 6), courtyards: [yard] }
  twice = Building { ..once, courtyards: [yard, yard] }
  expect levels_at(listener(0, 40), [high_street()], [twice])
    == levels_at(listener(0, 40), [high_street()], [once])
}

test "a courtyard that's drawn past the outline is refused, and doesn't wall in the pavement" {
  house = Building { ..block((-30, 21), (30, 70), 6), courtyards: [rectangle((-5, 19), (5, 40))] }
  expect levels_at(listener(0, 20), [high_street()], [house]) fails Problem {
    part: :building,
    index: 0,
    fault: :bad_courtyard,
  }
}

fn house_with(yard: Outline) -> Building {
  Building { ..block((-20, 10), (20, 40), 12), courtyards: [yard] }
}

test "a yard that's open to the street is refused, and isn't walled off" {
  turn = Turn { angle: each(0.0, 30.0).to_radians() }
  house = turn.building(house_with(rectangle((-10, 10), (10, 30))))
  expect outcome([high_street()], [house], [], 500.0, listener(0, 15, 4))
    == "building 0 has a courtyard that shares a side with its outline"
}

test "a yard that's behind a thin wall, or touches the outline at a point, is shielded" {
  behind_wall: List<Point> = [Point { x: -10.0, y: 10.2 }, Point { x: 10.0, y: 10.2 }]
  front = each(behind_wall, [point(0, 10)])
  house = house_with(Outline { corners: front + [point(10, 30), point(-10, 30)] })
  street = Segment { ..high_street(), height: 0.5 }
  expect levels_at(listener(0, 20, 4), [street], [house]).night == 326
}

test "any numbers at all give a scene or a problem, and never a panic" (
  segments: List<Segment>,
  buildings: List<Building>,
  barriers: List<Barrier>,
  reach: F64,
  point: Listener,
) {
  expect outcome(segments, buildings, barriers, reach, point).size > 0
}

fn outcome(
  segments: [Segment],
  buildings: [Building],
  barriers: [Barrier],
  reach: F64,
  point: Listener,
) -> Text {
  "{Scene.new(segments, buildings, barriers, reach).listen([point], by_lden, 3)[0].levels}" catch problem {
    problem.message()
  }
}

test "the ends of every range give levels" {
  far = 100_000_000
  start = each((-far, -far), (far, far - 1), (0, 0))
  loudest = Segment {
    ..road(Int.min_value(), start, (far, far), 130.0),
    night: 130.0,
    height: each(0.0, 1e8),
  }

  scene = Scene.new([loudest], [], [barrier((-far, far), (far, -far), far)], 1e8)
  reading = scene.listen([listener(far, far, each(0, far))], by_lden, u32.max_value())[0]
  expect reading.levels.lden <= 1334 and reading.leading.all(leader => leader.shielding_loss >= 0)
}

test "sources whose energies are too much for an Int together still add up" {
  loudest = road(1, (-900, 0), (900, 0), 130.0)
  expect levels_at(listener(0, 0), [loudest]).day == 1270
  expect levels_at(listener(0, 0), List.filled(1000, loudest)).day == 1570
}
