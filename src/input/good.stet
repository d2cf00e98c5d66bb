// What good input is, in the caller's own units. Only claims use this. It has its own numbers, and
// not the checks' constants, so that a slip in one of those can't change both.

part of input

// Each length may be up to `overshoot` meters past its range. Input that's good with no overshoot
// is accepted, and input that's bad with this much is refused.
pub const rounding = 0.0006

pub spec fn are_good(
  segments: [Segment],
  buildings: [Building],
  barriers: [Barrier],
  reach: F64,
  overshoot: F64,
) -> Bool {
  is_good_reach(reach, overshoot)
    and every segment in segments { segment.is_good(overshoot) }
    and every building in buildings { building.is_good(overshoot) }
    and every barrier in barriers { barrier.is_good(overshoot) }
}

pub spec fn Segment.is_good(self, overshoot: F64) -> Bool {
  @start.is_good(overshoot)
    and @end.is_good(overshoot)
    and is_good_height(@height, overshoot)
    and @day <= 130.0
    and @evening <= 130.0
    and @night <= 130.0
}

pub spec fn Building.is_good(self, overshoot: F64) -> Bool {
  @is_in_range(overshoot)
    and if @as_drawn() returns block { not has_stray_wall(block) and not has_open_yard(block) }
}

spec fn Building.is_in_range(self, overshoot: F64) -> Bool {
  is_good_height(@height, overshoot)
    and @outline.is_good(overshoot)
    and every courtyard in @courtyards { courtyard.is_good(overshoot) }
}

spec fn Outline.is_good(self, overshoot: F64) -> Bool {
  @corners.size >= 3 and every corner in @corners { corner.is_good(overshoot) }
}

pub spec fn Barrier.is_good(self, overshoot: F64) -> Bool {
  is_good_height(@height, overshoot)
    and @points.size >= 2
    and every point in @points { point.is_good(overshoot) }
}

pub spec fn Listener.is_good(self, overshoot: F64) -> Bool {
  @at.is_good(overshoot) and is_good_height(@height, overshoot)
}

spec fn Point.is_good(self, overshoot: F64) -> Bool {
  is_good_coordinate(@x, overshoot) and is_good_coordinate(@y, overshoot)
}

spec fn is_good_coordinate(meters: F64, overshoot: F64) -> Bool {
  -1e8 - overshoot <= meters <= 1e8 + overshoot
}

spec fn is_good_height(meters: F64, overshoot: F64) -> Bool {
  -overshoot <= meters <= 1e8 + overshoot
}

pub spec fn is_good_reach(meters: F64, overshoot: F64) -> Bool {
  0.001 - overshoot <= meters <= 1e8 + overshoot
}

pub spec fn is_good_limit(tenths: Int) -> Bool { 1 <= tenths <= 1300 }

pub spec fn is_good_budget(money: Int) -> Bool { 0 <= money <= 1_000_000_000_000 }

pub spec fn is_good_indicator(byte: u8) -> Bool { byte < 4 }
