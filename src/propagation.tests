import ./decibels { level_of }
import ./geometry { Wall, max_millimeters }
import ./samples { position, spot, wall }

const kilometer = 1_000_000

// A road on the ground, with 80 dB for each meter.
fn road(start: (Int, Int), end: (Int, Int)) -> Emitter {
  Emitter {
    source: 1,
    start: spot(start.0, start.1),
    end: spot(end.0, end.1),
    height: 0,
    power: [1e8; 4],
  }
}

fn level(emitter: Emitter, listener: Position, walls: [Wall] = []) -> Int? {
  emitter.arrival(listener, kilometer, Obstacles.new(walls))
    .map(arrival => level_of(arrival.heard[0]))
}

test "a meter of road loses 8 dB, 20 log of the distance, and 5 dB a kilometer" {
  expect level(road((0, 0), (1, 0)), position(0, 100, 0)) == 315
  expect level(road((0, 0), (1, 0)), position(0, 200, 0)) == 250
  expect level(road((0, 0), (1, 0)), position(100, 0, 0)) == 316
  expect level(road((0, 0), (1, 0)), position(0, 60, 80)) == 315
}

test "a long road loses 3 dB each time that the distance doubles" {
  // Without the air, these would be 80 - 10 log(2 d), which is 74 and 71.
  expect level(road((-900, 0), (900, 0)), position(0, 2, 0)) == 739
  expect level(road((-900, 0), (900, 0)), position(0, 4, 0)) == 709
}

test "a listener on the road counts as a meter away" {
  expect level(road((-900, 0), (900, 0)), position(0, 0, 0)) == 770
  expect level(road((-900, 0), (900, 0)), position(0, 1, 0)) == 770
}

test "a barrier in front of half of a road leaves the other half alone" {
  street = road((-50, 0), (50, 0))
  expect level(street, position(0, 20, 0)) == 626
  expect level(street, position(0, 20, 0), [wall((0, 5), (60, 5), 30)]) == 597
  expect level(street, position(0, 20, 0), [wall((-60, 5), (60, 5), 30)]) == 426
  expect level(street, position(0, 20, 0), [wall((-60, -5), (60, -5), 30)]) == 626
}

// A post's shadow cuts a stretch in two, and the two sums have another error than the one.
test "a thin post on a barrier adds less than a ten-millionth to the energy" (x: i16, away: u8) {
  (street, listener) = (road((-400, 0), (400, 0)), position(0, 6 + Int(away), 4))
  barrier = wall((-500, 5), (500, 5), 3)
  foot = Spot { x: 10 * Int(x), y: 5000 }
  post = Wall { start: foot, end: Spot { ..foot, x: foot.x + 1 }, height: 3001 }

  before = street.arrival(listener, kilometer, Obstacles.new([barrier])) else panic("none")
  after = street.arrival(listener, kilometer, Obstacles.new([barrier, post])) else panic("none")
  expect after.heard[0] - before.heard[0] < before.heard[0] / 10_000_000
}

test "only the part that's within reach counts" {
  arrival = road((-5000, 0), (5000, 0)).arrival(position(0, 600, 0), kilometer, Obstacles.new([]))
    else panic("none")
  expect arrival.emitted[0].is_near(1600e8, 1.0) and arrival.distance == 600.0
  expect level(road((-5000, 0), (5000, 0)), position(0, 1000, 0)) is none
  expect level(road((900, 0), (5000, 0)), position(0, 600, 0)) is none
}

// 100 million segments are 100 km of street that's cut every millimeter.
test "a level is the same when it comes in many small shares" (away: u8, extra: u8) {
  count = each(1, 10_000, 1_000_000, 100_000_000)
  whole = Emitter { ..road((0, 0), (1, 0)), power: [ratio_of(30.0 + F64(extra % 100)); 4] }
  small = Emitter { ..whole, power: whole.map_power(power => power / F64(count)) }

  listener = position(0, away, 4)
  share = small.arrival(listener, kilometer, Obstacles.new([])) else panic("none")
  expected = level(whole, listener) else panic("none")
  expect (level_of(share.heard[0] * count) - expected).abs() <= 1
}

test "a segment with no length makes no sound" {
  expect level(road((3, 3), (3, 3)), position(0, 0, 0)) is none
}

test "the loudest segment that's allowed fits" (start: Spot, end: Spot, listener: Position) {
  power = decibels.day_evening_night(1.0, 1.0, 1.0) * ratio_of(max_power)
  emitter = Emitter { source: 1, start, end, height: listener.height, power: [power; 4] }
  arrival = emitter.arrival(listener, max_millimeters, Obstacles.new([]))
  expect (arrival.map(found => level_of(found.heard[0])) else 0) <= 1334
}
