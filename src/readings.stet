// Adds up what arrives at a listener.

import ./decibels { Indicator, Level, level_of }
import ./propagation { Arrival }

pub data Levels { day: Level, evening: Level, night: Level, lden: Level }

// What one listener hears.
pub data Reading { levels: Levels }

pub fn Reading.of(arrivals: [Arrival]) -> Reading { Reading { levels: Levels.of(arrivals) } }

fn Levels.of(arrivals: [Arrival]) -> Levels {
  Levels {
    day: level_of(energy_heard(arrivals, :day)),
    evening: level_of(energy_heard(arrivals, :evening)),
    night: level_of(energy_heard(arrivals, :night)),
    lden: level_of(energy_heard(arrivals, :lden)),
  }
}

fn energy_heard(arrivals: [Arrival], indicator: Indicator) -> i128 {
  arrivals.sum(arrival => i128(arrival.heard[Int(indicator)]))
}
