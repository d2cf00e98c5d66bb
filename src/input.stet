// What the caller passes in, in meters and decibels. It has no ranges or variants, since a C caller
// that broke one would be aborted and not answered.

part input/conversions, input/good

import ./decibels { Indicator }

// A place on the map, in the meters of a projection such as UTM.
pub data Point { x: F64, y: F64 }

// A straight stretch of road or tram line.
pub data Segment {
  // Your own number for the street or the line. Segments that share one are reported together.
  source: Int,
  start: Point,
  end: Point,

  // Meters above the ground, such as 0.5 for a road, or more on a bridge.
  height: F64,

  // The sound power of one meter in each period, in dB(A) re 1 pW. It's at most 130, and is
  // -INFINITY for a period with no traffic.
  day: F64,
  evening: F64,
  night: F64,
}

// The corners of a closed shape, in either direction. The first needn't be repeated at the end.
pub data Outline { corners: List<Point> }

// A block with a flat roof that's `height` meters above the ground. A courtyard may touch another
// courtyard, or the outline at a point, but not cross either. Draw a yard that's open to the street
// as part of the outline.
pub data Building { outline: Outline, courtyards: List<Outline> = [], height: F64 }

// A thin screen that runs through two or more points, and is `height` meters high. It stands on
// the ground, so one that's drawn along a bridge also shields a street that runs beneath.
pub data Barrier { points: List<Point>, height: F64 }

// A listening point, `height` meters above the ground. Put it a little in front of its wall.
pub data Listener { at: Point, height: F64 }

// Every indicator. A call takes one as a plain byte, so that it can refuse any other. Exporting
// these keeps their names in the header.
export const indicators: [Indicator; 4] = [:day, :evening, :night, :lden]
