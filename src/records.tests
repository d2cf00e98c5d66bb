// Records as a caller would pass them, for tests.

import ./decibels { Indicator }
import ./input { Barrier, Building, Listener, Outline, Point, Segment }

pub const by_day: u8 = 0
pub const by_night: u8 = 2
pub const by_lden: u8 = 3

pub fn number_of(indicator: Indicator) -> u8 { u8(Int(indicator)) }

pub fn point(x: Int, y: Int) -> Point { Point { x: F64(x), y: F64(y) } }

// A road on the ground, whose power is 5 dB less in the evening and 10 dB less at night.
pub fn road(source: Int, start: (Int, Int), end: (Int, Int), day: F64 = 80.0) -> Segment {
  Segment {
    source,
    start: point(start.0, start.1),
    end: point(end.0, end.1),
    height: 0.0,
    day,
    evening: day - 5.0,
    night: day - 10.0,
  }
}

pub fn rectangle(low: (Int, Int), high: (Int, Int)) -> Outline {
  Outline {
    corners: [
      point(low.0, low.1),
      point(high.0, low.1),
      point(high.0, high.1),
      point(low.0, high.1),
    ],
  }
}

pub fn block(low: (Int, Int), high: (Int, Int), height: Int) -> Building {
  Building { outline: rectangle(low, high), height: F64(height) }
}

pub fn barrier(start: (Int, Int), end: (Int, Int), height: Int) -> Barrier {
  Barrier { points: [point(start.0, start.1), point(end.0, end.1)], height: F64(height) }
}

pub fn listener(x: Int, y: Int, height: Int = 0) -> Listener {
  Listener { at: point(x, y), height: F64(height) }
}
