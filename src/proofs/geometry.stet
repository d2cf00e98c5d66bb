part of geometry

// The search by boxes never passes over a segment that has a spot within reach.
pub proof fn what_is_in_reach_is_near(
  start: Spot,
  end: Spot,
  on_it: Spot,
  listener: Spot,
  reach: Height,
) {
  require start.x <= on_it.x <= end.x or end.x <= on_it.x <= start.x
  require start.y <= on_it.y <= end.y or end.y <= on_it.y <= start.y

  spec dx = on_it.x - listener.x
  spec dy = on_it.y - listener.y

  claim if dx * dx + dy * dy <= reach * reach { Bounds.around(start, end).is_near(listener, reach) }

  square_rises(dx, reach)
  square_rises(dy, reach)
}

proof fn square_rises(length: Int, limit: Int) {
  require limit >= 0

  claim length * length >= 0
  claim if length.abs() > limit { length * length > limit * limit }
}
