// Tries the rules, and the slow model, on random towns around one listener.

import random
import /noise { Scene }
import /src/decibels { Indicator }
import /src/input { Barrier, Building, Listener, Outline, Point, Segment }
import /src/readings { Reading }
import /src/records { number_of }
import ./drawing { exact_between }
import ./model { Town }

fn somewhere(edit rng: random.Rng) -> Point {
  Point { x: exact_between(edit rng, -150.0, 150.0), y: exact_between(edit rng, -150.0, 150.0) }
}

fn some_segment(edit rng: random.Rng) -> Segment {
  Segment {
    source: rng.below(4),
    start: somewhere(edit rng),
    end: somewhere(edit rng),
    height: exact_between(edit rng, 0.0, 2.0),
    day: exact_between(edit rng, 60.0, 90.0),
    evening: exact_between(edit rng, 60.0, 90.0),
    night: exact_between(edit rng, 50.0, 80.0),
  }
}

fn some_barrier(edit rng: random.Rng) -> Barrier {
  Barrier {
    points: [somewhere(edit rng), somewhere(edit rng)],
    height: exact_between(edit rng, 1.0, 8.0),
  }
}

// It's to one side of the listener, who has to stay outdoors.
fn some_building(edit rng: random.Rng) -> Building {
  direction = if rng.below(2) == 0 { -1.0 } else { 1.0 }
  (x, y) = (direction * exact_between(edit rng, 1.0, 60.0), exact_between(edit rng, -60.0, 30.0))
  (far_x, far_y) =
    (x + direction * exact_between(edit rng, 8.0, 30.0), y + exact_between(edit rng, 8.0, 40.0))
  Building {
    outline: Outline {
      corners: [
        Point { x, y },
        Point { x: far_x, y },
        Point { x: far_x, y: far_y },
        Point { x, y: far_y },
      ],
    },
    height: exact_between(edit rng, 3.0, 20.0),
  }
}

fn some_town(edit rng: random.Rng) -> Town {
  Town {
    segments: List.filled_by(6, _ => some_segment(edit rng)),
    buildings: List.filled_by(4, _ => some_building(edit rng)),
    barriers: List.filled_by(2, _ => some_barrier(edit rng)),
    reach: exact_between(edit rng, 100.0, 250.0),
  }
}

const window = Listener { at: Point { x: 0.0, y: 0.0 }, height: 4.0 }

fn reading_in(town: Town, ranked_by: Indicator = :lden, leaders: u32 = 9) -> Reading {
  scene = Scene.new(town.segments, town.buildings, town.barriers, town.reach)
  scene.listen([window], number_of(ranked_by), leaders)[0]
}

// Returns the largest difference from the slow model, in dB.
fn error_in(town: Town) -> F64 {
  (levels, modeled) = (reading_in(town).levels, town.modeled(window))
  errors = Indicator.all.map(one => (F64(levels.at(one)) / 10.0 - modeled.level(one)).abs())
  errors.max() else panic("there are four")
}

test "with no walls, the levels are the slow model's, rounded" {
  var rng = random.new(each(0..40))
  expect error_in(Town { ..some_town(edit rng), buildings: [], barriers: [] }) <= 0.06
}

test "with walls, the levels are within 0.06 dB of the slow model's" {
  var rng = random.new(each(0..40))
  expect error_in(some_town(edit rng)) <= 0.06
}

test "adding a source anywhere in the list never lowers a level" (seed: u32) {
  var rng = random.new(seed)
  town = some_town(edit rng)
  var segments = copy town.segments
  segments.insert(rng.below(segments.size + 1), some_segment(edit rng))

  (before, after) = (reading_in(town).levels, reading_in(Town { ..town, segments }).levels)
  expect Indicator.all.all(one => after.at(one) >= before.at(one))
}

test "adding a barrier never raises a level" (seed: u32) {
  var rng = random.new(seed)
  town = some_town(edit rng)
  barriers = town.barriers + [some_barrier(edit rng)]

  (before, after) = (reading_in(town).levels, reading_in(Town { ..town, barriers }).levels)
  expect Indicator.all.all(one => after.at(one) <= before.at(one))
}

test "a high wall around the whole town changes nothing" (seed: u32) {
  var rng = random.new(seed)
  town = some_town(edit rng)
  points = [(-1.0, -1.0), (1.0, -1.0), (1.0, 1.0), (-1.0, 1.0), (-1.0, -1.0)].map(
    ((x, y)) => Point { x: 151.0 * x, y: 151.0 * y }
  )

  walled = Town { ..town, barriers: town.barriers + [Barrier { points, height: 50.0 }] }
  expect reading_in(walled) == reading_in(town)
}

test "the order of the records changes no level" (seed: u32) {
  var rng = random.new(seed)
  town = some_town(edit rng)
  var shuffled = copy town
  rng.shuffle(edit shuffled.segments)
  rng.shuffle(edit shuffled.buildings)
  rng.shuffle(edit shuffled.barriers)
  expect reading_in(shuffled).levels == reading_in(town).levels
}

test "each leader's level is what it gives alone, and none that's left out is louder" (
  seed: u32,
  indicator: Indicator,
) {
  var rng = random.new(seed)
  town = some_town(edit rng)
  alone = List.filled_by(4, source => {
    segments = town.segments.filter(segment => segment.source == source)
    reading_in(Town { ..town, segments }).levels.at(indicator)
  })

  leading = reading_in(town, indicator, 2).leading
  expect leading.map(leader => leader.level)
    == alone.filter(level => level > 0).sorted().reversed().first_items(2)
  expect leading.all(leader => leader.level == alone[leader.source])
}
