// Tries whole readings against the slow model, in random districts that lie at UTM coordinates.
// Each has a viaduct, a block with a courtyard, and a listener in every kind of place.

import math { tau }
import random
import /noise { Scene }
import /src/decibels { Indicator }
import /src/input { Barrier, Building, Listener, Outline, Point, Segment }
import /src/problems { Problem }
import /src/readings { Reading }
import /src/records { by_day, by_night, number_of }
import ./drawing { exact_between, exact_point }
import ./model { Modeled, Town }

data District { town: Town, center: Point, listeners: List<Listener> }

const sources = [-7, 0, 3, 1 << 40]

fn moved(point: Point, east: F64, north: F64) -> Point {
  exact_point(point.x + east, point.y + north)
}

fn near(edit rng: random.Rng, point: Point, meters: F64) -> Point {
  moved(point, exact_between(edit rng, -meters, meters), exact_between(edit rng, -meters, meters))
}

fn some_segment(edit rng: random.Rng, center: Point, height: F64) -> Segment {
  Segment {
    source: sources[rng.below(sources.size)],
    start: near(edit rng, center, 120.0),
    end: near(edit rng, center, 120.0),
    height,
    day: exact_between(edit rng, 60.0, 90.0),
    evening: exact_between(edit rng, 60.0, 90.0),
    night: if rng.below(6) == 0 { -F64.infinity() } else { exact_between(edit rng, 50.0, 80.0) },
  }
}

// Its five corners are from `radius` to twice that from the center, so some point inward. Its sides
// stay over 0.8 of `radius` away.
fn some_outline(edit rng: random.Rng, center: Point, radius: F64) -> Outline {
  (first, step) =
    (exact_between(edit rng, 0.0, tau), (if rng.below(2) == 0 { tau } else { -tau }) / 5.0)
  corners = List.filled_by(5, at => {
    (angle, length) = (first + F64(at) * step, exact_between(edit rng, radius, 2.0 * radius))
    moved(center, length * angle.cos(), length * angle.sin())
  })

  Outline { corners }
}

// The block is at the center, and some of the listeners may be indoors.
fn some_district(edit rng: random.Rng) -> District {
  center = near(edit rng, Point { x: 500_000.0, y: 5_800_000.0 }, 100_000.0)
  block = Building {
    outline: some_outline(edit rng, center, 20.0),
    courtyards: [some_outline(edit rng, center, 7.0)],
    height: exact_between(edit rng, 2.0, 12.0),
  }

  houses = List.filled_by(2, _ => {
    place = near(edit rng, center, 100.0)
    Building {
      outline: some_outline(edit rng, place, 6.0),
      height: exact_between(edit rng, 3.0, 20.0),
    }
  })

  fence = Barrier {
    points: List.filled_by(3, _ => near(edit rng, center, 120.0)),
    height: exact_between(edit rng, 1.0, 8.0),
  }

  viaduct = some_segment(edit rng, center, exact_between(edit rng, 8.0, 30.0))
  streets =
    List.filled_by(3, _ => some_segment(edit rng, center, exact_between(edit rng, 0.0, 1.0)))
  town = Town {
    segments: streets + [viaduct],
    buildings: houses + [block],
    barriers: [fence],
    reach: exact_between(edit rng, 60.0, 250.0),
  }

  listeners: List<Listener> = [
    Listener {
      at: near(edit rng, center, 3.5),
      height: exact_between(edit rng, 0.0, block.height),
    },
    Listener {
      at: near(edit rng, center, 20.0),
      height: block.height + exact_between(edit rng, 0.1, 2.0),
    },
    Listener {
      at: near(edit rng, streets[0].start, 0.7),
      height: exact_between(edit rng, 0.0, 1.0),
    },
    Listener { at: near(edit rng, viaduct.end, 20.0), height: exact_between(edit rng, 1.0, 7.0) },
    Listener { at: near(edit rng, center, 120.0), height: exact_between(edit rng, 0.0, 40.0) },
  ]

  District { town, center, listeners }
}

fn District.scene(self) -> Scene {
  Scene.new(@town.segments, @town.buildings, @town.barriers, @town.reach)
}

fn District.outdoors(self) -> List<Listener> {
  @listeners.filter(listener => not @town.is_indoors(listener))
}

fn expect_near(tenths: Int, decibels: F64) { expect (F64(tenths) / 10.0 - decibels).abs() <= 0.06 }

fn expect_as_modeled(reading: Reading, modeled: Modeled, ranked_by: Indicator, leaders: Int) {
  for indicator in Indicator.all {
    expect_near(reading.levels.at(indicator), modeled.level(indicator))
  }

  for leader in reading.leading {
    own = modeled.only(source => source == leader.source)
    expect_near(leader.power, own.power(ranked_by))
    expect_near(leader.power - leader.distance_loss, own.level_with_no_walls(ranked_by))
    expect_near(leader.level, own.level(ranked_by))
    expect own.distance() is some(meters) and leader.distance.is_near(meters, 1e-6)
  }

  rest = modeled.only(source => not reading.leading.any(leader => leader.source == source))
  expect_near(reading.others, rest.level(ranked_by))
  expect reading.leading.size == leaders or reading.others == 0
}

test "each listener's levels, leaders and breakdowns are within 0.06 dB of the slow model's" {
  seed = each(0..24)
  var rng = random.new(seed)
  district = some_district(edit rng)
  (listeners, ranked_by, leaders) = (district.outdoors(), Indicator.all[seed % 4], 1 + seed % 3)
  readings = district.scene().listen(listeners, number_of(ranked_by), u32(leaders))
  expect readings.size == listeners.size and listeners.size >= 2
  for at, listener in listeners {
    expect_as_modeled(readings[at], district.town.modeled(listener), ranked_by, leaders)
  }
}

test "a point is refused just when the slow model has it indoors" {
  var rng = random.new(each(0..40))
  district = some_district(edit rng)
  scene = district.scene()
  for _ in 0..100 {
    at = near(edit rng, district.center, 50.0)
    listener = Listener { at, height: exact_between(edit rng, 0.0, 14.0) }
    expect scene.is_indoors(listener) == district.town.is_indoors(listener)
    if district.town.is_indoors(listener) {
      expect scene.listen([listener], by_day, 0) fails Problem { fault: :indoors, .. }
    } else {
      expect scene.listen([listener], by_day, 0) succeeds
    }
  }
}

test "a listener's reading doesn't depend on who else is listening" (seed: u32) {
  var rng = random.new(seed)
  district = some_district(edit rng)
  scene = district.scene()
  listeners = district.listeners.filter(listener => not scene.is_indoors(listener))
  expect scene.listen(listeners, by_night, 2)
    == listeners.map(listener => scene.listen([listener], by_night, 2)[0])
}
