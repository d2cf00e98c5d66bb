import ./readings { Levels }
import ./records { by_lden, by_night }

fn reading(lden: Level, night: Level = 0) -> Reading {
  Reading { levels: Levels { day: 0, evening: 0, night, lden }, leading: [], others: 0 }
}

const edges = [550, 600, 650]

fn band_of(level: Level) -> Int {
  count_homes(
    [Homes { count: 1, listeners: [0] }],
    [reading(level)],
    by_lden,
    edges,
  ).exposures[0].band
}

test band_of {
  0    => 0
  549  => 0
  550  => 1
  599  => 1
  600  => 2
  650  => 3
  1300 => 3
}

test "homes are counted once, at their loudest wall" {
  readings = [reading(480), reading(661), reading(572)]
  through_flats = Homes { count: 8, listeners: [0, 1, 2, 1] }
  back_flats = Homes { count: 3, listeners: [2, 0] }
  expect count_homes([through_flats, back_flats, back_flats], readings, by_lden, edges) == Census {
    homes_per_band: [0, 6, 0, 8],
    exposures: [
      Exposure { listener: 1, level: 661, band: 3 },
      Exposure { listener: 2, level: 572, band: 1 },
      Exposure { listener: 2, level: 572, band: 1 },
    ],
  }
}

test "the loudest wall at night may be another one" {
  readings = [reading(660, night: 500), reading(640, night: 560)]
  homes = [Homes { count: 1, listeners: [0, 1] }]
  expect count_homes(homes, readings, by_lden, edges).exposures[0].listener == 0
  expect count_homes(homes, readings, by_night, edges).exposures[0].listener == 1
}

test "of two walls that tie, the first that's listed is chosen" {
  homes = [Homes { count: 1, listeners: [1, 0] }]
  expect count_homes(homes, [reading(600), reading(600)], by_lden, edges).exposures[0].listener == 1
}

test "with no edges there's one band, and with no homes the bands are empty" {
  most = Homes { count: u32.max_value(), listeners: [0] }
  expect count_homes([most, most], [reading(600)], by_lden, []).homes_per_band == [8_589_934_590]
  expect count_homes([], [], by_lden, edges).homes_per_band == [0, 0, 0, 0]
}

test "homes that can't be placed are refused, and not left out" {
  placed = Homes { count: 1, listeners: [0] }
  expect count_homes(
    [placed, Homes { count: 1, listeners: [] }],
    [reading(600)],
    by_lden,
    edges,
  ) fails Problem { part: :homes, index: 1, fault: :no_listeners }

  expect count_homes(
    [Homes { count: 1, listeners: [0, each(-1, 1)] }],
    [reading(600)],
    by_lden,
    edges,
  ) fails Problem { part: :homes, index: 0, fault: :unknown_listener }
}

test "edges have to rise" {
  expect count_homes([], [], by_lden, [550, 600, each(600, 500)]) fails Problem {
    part: :edge,
    index: 2,
    fault: :not_rising,
  }
}
