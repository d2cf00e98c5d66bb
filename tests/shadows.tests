// Worked cases of a main road that's seen through gaps, or hidden by something narrow.

import /noise { Scene }
import /src/census { Homes, count_homes }
import /src/input { Barrier, Building, Listener, Point, Segment }
import /src/readings { Reading }
import /src/records { block, by_night, point, road }

fn street(source: Int, start: (Int, Int), end: (Int, Int), day: F64) -> Segment {
  Segment { ..road(source, start, end, day), height: 0.5, evening: day - 3.0, night: day - 8.0 }
}

fn main_road(cut_every: Int = 800) -> List<Segment> {
  List.filled_by(800 / cut_every, at => {
    west = at * cut_every - 400
    street(1, (west, 0), (west + cut_every, 0), 84.0)
  })
}

// Houses that are 15 m wide and 3 m apart.
fn row() -> List<Building> {
  List.filled_by(46, at => block((18 * at - 414, 10), (18 * at - 399, 20), 9))
}

// The alley between them is 3 m wide.
fn terraces() -> List<Building> {
  [block((-420, 10), (0, 22), 15), block((3, 10), (420, 22), 15)]
}

fn reading_at(
  x: F64,
  y: F64,
  segments: [Segment],
  buildings: [Building],
  barriers: [Barrier] = [],
) -> Reading {
  window = Listener { at: Point { x, y }, height: 4.0 }
  Scene.new(segments, buildings, barriers, 500.0).listen([window], by_night, 3)[0]
}

test "a window behind a row of houses hears the road through the gaps" {
  expect reading_at(0.0, 110.0, main_road(), row()).levels.night == 359
  expect reading_at(10.0, 110.0, main_road(), row()).levels.night == 356
}

test "a window behind a row of houses hears the same when the road is cut shorter" {
  expect reading_at(0.0, 110.0, main_road(cut_every: each(25, 5)), row()).levels.night == 359
}

test "a window hears as much of the road as it sees down an alley" {
  expect reading_at(1.5, 135.0, main_road(), terraces()).levels.night == 328
  expect reading_at(1.5, 86.0, main_road(), terraces()).levels.night == 363
}

test "a quiet lane isn't blamed for the main road that's seen down an alley" {
  lane = Segment { ..street(2, (-100, 165), (100, 165), 60.0), night: 51.0 }
  reading = reading_at(1.5, 135.0, main_road() + [lane], terraces())
  expect reading.levels.night == 354
  expect reading.leading.map(leader => (leader.source, leader.level)) == [(1, 328), (2, 321)]
}

test "behind a terrace with no alley, the whole road loses 20 dB" {
  reading = reading_at(1.5, 135.0, main_road(), [block((-420, 10), (420, 22), 15)])
  expect reading.levels.night == 297 and reading.leading[0].shielding_loss == 200
}

test "a post shields only the road that it hides" {
  (start, end) = (Point { x: -1.5, y: 0.0 }, Point { x: 1.5, y: 0.0 })
  stretch = [Segment { ..main_road()[0], start, end }]
  post = Barrier { points: [Point { x: -0.05, y: 50.0 }, Point { x: 0.05, y: 50.0 }], height: 10.0 }
  expect reading_at(0.0, 100.0, stretch, [], [post]).levels.night == 320
  expect reading_at(0.0, 100.0, stretch, []).levels.night == 323
}

test "neighbors behind a row of houses are counted in the same band" {
  readings = [0.0, 10.0].map(x => reading_at(x, 110.0, main_road(), row()))
  homes = [Homes { count: 6, listeners: [0] }, Homes { count: 4, listeners: [1] }]
  expect count_homes(homes, readings, by_night, [350, 370]).homes_per_band == [0, 10, 0]
}

test "a faint lane is as loud when it's cut every centimeter" {
  lane = Segment { ..street(2, (-100, 0), (100, 0), 60.0), night: 51.0 }
  cut = List.filled_by(20_000, at => Segment {
    ..lane,
    start: Point { x: F64(at - 10_000) / 100.0, y: 0.0 },
    end: Point { x: F64(at - 9_999) / 100.0, y: 0.0 },
  })

  terrace = [block((-420, 10), (420, 22), 15)]
  expect reading_at(0.0, 135.0, [lane], terrace).levels.night == 20
  expect reading_at(0.0, 135.0, cut, terrace).levels.night == 20
}
