// Tries the levels on random views of two roads, whose walls are placed to be hard to get right.
// A road is from 6 cm to 200 m long, and the gaps and posts are in proportion to it.

import random
import /noise { Scene }
import /src/input { Barrier, Listener, Point, Segment }
import /src/records { by_day }
import ./drawing { between, exact_between, exact_point, point_on }
import ./model { Town }

// What stands between a road and the window.
type Screen = fence_with_gap | posts | low_wall_end_on | tangle

// A road has this many steps of whole millimeters, so a cut at any of them is exactly on it.
const steps = 60

data View { town: Town, window: Listener }

fn exact_point_on(road: Segment, fraction: F64) -> Point {
  at = point_on(road, fraction)
  exact_point(at.x, at.y)
}

// `direction` is 1 for a road that starts north of the window, and -1 for one that starts south.
fn some_road(edit rng: random.Rng, source: Int, direction: F64) -> Segment {
  start = exact_point(between(edit rng, -100.0, 100.0), direction * between(edit rng, 20.0, 200.0))
  (length, angle) = (between(edit rng, -6.5, 1.2).exp(), between(edit rng, 0.0, 6.3))
  step = exact_point(length * angle.cos(), length * angle.sin())
  Segment {
    source,
    start,
    end: exact_point(start.x + F64(steps) * step.x, start.y + F64(steps) * step.y),
    height: exact_between(edit rng, 0.0, 2.0),
    day: 100.0,
    evening: 97.0,
    night: 92.0,
  }
}

// Each end of the wall is a pair: how far along the road it appears from the window, and how far
// it is toward the road. Both are fractions.
fn wall_before(road: Segment, start: (F64, F64), end: (F64, F64), height: F64) -> Barrier {
  points = [start, end].map(((along, depth)) => {
    behind = exact_point_on(road, along)
    exact_point(depth * behind.x, depth * behind.y)
  })

  Barrier { points, height: height.round_to(3) }
}

fn some_walls(edit rng: random.Rng, screen: Screen, road: Segment, eye: F64) -> List<Barrier> {
  (along, depth) = (between(edit rng, 0.1, 0.9), between(edit rng, 0.1, 0.9))
  width = between(edit rng, 0.01, 0.1)
  match screen {
    :fence_with_gap => [
      wall_before(road, (-0.1, depth), (along, depth), 40.0),
      wall_before(road, (along + width, depth), (1.1, depth), 40.0),
    ]
    :posts => List.filled_by(5, at => {
      from = (F64(at) + along) / 5.0
      wall_before(road, (from, depth), (from + 2.0 * width, depth), between(edit rng, 1.0, 20.0))
    })
    :low_wall_end_on => [
      wall_before(road, (-0.1, 0.01), (1.1, 0.99), between(edit rng, 1.0, eye + 1.0)),
    ]
    :tangle => List.filled_by(5, _ => {
      start = (between(edit rng, -0.5, 0.7), between(edit rng, 0.01, 1.2))
      end = (between(edit rng, 0.3, 1.5), between(edit rng, 0.01, 1.2))
      wall_before(road, start, end, between(edit rng, 1.0, eye + 3.0))
    })
  }
}

// The window is at (0, 0), and road n is source n.
fn some_view(edit rng: random.Rng, screen: Screen) -> View {
  height = exact_between(edit rng, 3.0, 15.0)
  segments: List<Segment> = [some_road(edit rng, 0, 1.0), some_road(edit rng, 1, -1.0)]
  barriers = segments.flat_map(road => some_walls(edit rng, screen, road, height))
  View {
    town: Town { segments, buildings: [], barriers, reach: 500.0 },
    window: Listener { at: Point { x: 0.0, y: 0.0 }, height },
  }
}

fn View.cut(self, edit rng: random.Rng) -> View {
  var segments = List<Segment>()
  for road in @town.segments {
    var from = 0
    while from < steps {
      to = min(from + 1 + rng.below(20), steps)
      start = exact_point_on(road, F64(from) / F64(steps))
      end = exact_point_on(road, F64(to) / F64(steps))
      segments.push(Segment { ..road, start, end })
      from = to
    }
  }

  View { ..self, town: Town { ..@town, segments } }
}

// Returns the day's level in dB, and then that of each road.
fn View.levels(self) -> List<F64> {
  scene = Scene.new(@town.segments, @town.buildings, @town.barriers, @town.reach)
  reading = scene.listen([@window], by_day, 2)[0]
  by_source = reading.leading.sorted_by(leader => leader.source).map(leader => leader.level)
  ([reading.levels.day] + by_source).map(level => F64(level) / 10.0)
}

fn View.modeled_levels(self) -> List<F64> {
  modeled = @town.modeled(@window)
  alone = @town.segments.map(road => modeled.only(source => source == road.source))
  ([modeled] + alone).map(part => part.level(:day))
}

fn largest_difference(ours: [F64], theirs: [F64]) -> F64 {
  require ours.size == theirs.size

  List.filled_by(ours.size, at => (ours[at] - theirs[at]).abs()).max() else panic("there are three")
}

test "every level, and each road's, is within 0.06 dB of the slow model's" {
  var rng = random.new(each(0..25))
  view = some_view(edit rng, each(Screen.all))
  modeled = view.modeled_levels()
  expect largest_difference(view.levels(), modeled) <= 0.06
  expect largest_difference(view.cut(edit rng).levels(), modeled) <= 0.06
}

test "how a road is cut moves no level by more than half a decibel" (seed: u32, screen: Screen) {
  var rng = random.new(seed)
  view = some_view(edit rng, screen)
  expect largest_difference(view.cut(edit rng).levels(), view.levels()) <= 0.5
}

test "of a road and its mirror image, the lower number leads" (seed: u32, screen: Screen) {
  expect_mirror_image_to_tie(seed, screen)
}

test "the lower number leads its mirror image where the last digits of their energies differ" {
  expect_mirror_image_to_tie(2_723_738_703, :fence_with_gap)
}

fn expect_mirror_image_to_tie(seed: u32, screen: Screen) {
  var rng = random.new(seed)
  road = some_road(edit rng, each(0, 1), 1.0)
  walls = some_walls(edit rng, screen, road, 4.0)

  // The image runs the other way, so its floats are rounded differently.
  image = Segment {
    ..road,
    source: 1 - road.source,
    start: mirrored(road.end),
    end: mirrored(road.start),
  }

  image_walls = walls.map(wall => Barrier { ..wall, points: wall.points.map(mirrored) })
  window = Listener { at: Point { x: 0.0, y: 0.0 }, height: 4.0 }
  reading = Scene.new([road, image], [], walls + image_walls, 500.0).listen([window], by_day, 2)[0]
  expect reading.leading.map(leader => leader.source) == [0, 1]
}

fn mirrored(point: Point) -> Point { Point { x: point.x, y: -point.y } }
