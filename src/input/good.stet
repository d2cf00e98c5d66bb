// What good input is, in the caller's own units. Only claims use this. It has its own numbers, and
// not the checks' constants, so that a slip in one of those can't change both.

part of input

// A length may be `slack` meters past its limit.
// Input that's good with no slack is accepted, and input that's bad with this much is refused.
pub const rounding = 0.0006

pub spec fn are_good(
  segments: [Segment],
  buildings: [Building],
  barriers: [Barrier],
  reach: F64,
  slack: F64,
) -> Bool {
  is_good_reach(reach, slack)
    and every segment in segments { segment.is_good(slack) }
    and every building in buildings { building.is_good(slack) }
    and every barrier in barriers { barrier.is_good(slack) }
}

pub spec fn Segment.is_good(self, slack: F64) -> Bool {
  @start.is_good(slack)
    and @end.is_good(slack)
    and is_good_height(@height, slack)
    and @day <= 130.0
    and @evening <= 130.0
    and @night <= 130.0
}

pub spec fn Building.is_good(self, slack: F64) -> Bool {
  @is_in_range(slack)
    and if @as_drawn() returns block { not has_stray_wall(block) and not has_open_yard(block) }
}

spec fn Building.is_in_range(self, slack: F64) -> Bool {
  is_good_height(@height, slack)
    and @outline.is_good(slack)
    and every courtyard in @courtyards { courtyard.is_good(slack) }
}

spec fn Outline.is_good(self, slack: F64) -> Bool {
  @corners.size >= 3 and every corner in @corners { corner.is_good(slack) }
}

pub spec fn Barrier.is_good(self, slack: F64) -> Bool {
  is_good_height(@height, slack)
    and @points.size >= 2
    and every point in @points { point.is_good(slack) }
}

pub spec fn Listener.is_good(self, slack: F64) -> Bool {
  @at.is_good(slack) and is_good_height(@height, slack)
}

spec fn Point.is_good(self, slack: F64) -> Bool {
  is_good_coordinate(@x, slack) and is_good_coordinate(@y, slack)
}

spec fn is_good_coordinate(meters: F64, slack: F64) -> Bool {
  -1e8 - slack <= meters <= 1e8 + slack
}

spec fn is_good_height(meters: F64, slack: F64) -> Bool { -slack <= meters <= 1e8 + slack }

pub spec fn is_good_reach(meters: F64, slack: F64) -> Bool {
  0.001 - slack <= meters <= 1e8 + slack
}

pub spec fn is_good_limit(tenths: Int) -> Bool { 1 <= tenths <= 1300 }

pub spec fn is_good_budget(money: Int) -> Bool { 0 <= money <= 1_000_000_000_000 }

pub spec fn is_good_indicator(number: u8) -> Bool { number < 4 }
