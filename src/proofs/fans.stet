part of fans

proof fn four_ramps_decide(fan: Fan, mark: Mark, wall: Wall) {
  spec eye = fan.listener.spot
  spec right = wall.ends_from(eye).0
  spec left = wall.ends_from(eye).1
  spec in_front = side(right, left, eye)
  spec behind = paths.blend(-side(right, left, fan.start), -side(right, left, fan.end), mark, marks)

  claim fan.path_from(mark).crosses(panel_of(wall))
    == (in_front != 0
      and behind > 0
      and in_front * marks * (wall.height - fan.height)
          + behind * (wall.height - fan.listener.height)
        > 0
      and paths.blend(side(eye, right, fan.start), side(eye, right, fan.end), mark, marks) >= 0
      and paths.blend(side(eye, fan.start, left), side(eye, fan.end, left), mark, marks) >= 0)

  spec facing = Wall { ..wall, start: right, end: left }
  prove fan.path_from(mark).crosses(panel_of(wall)) == fan.path_from(mark).crosses(panel_of(facing))
  sides_are_ramps(fan, mark, right, left)
}

proof fn sides_are_ramps(fan: Fan, mark: Mark, right: Spot, left: Spot) {
  spec eye = fan.listener.spot
  spec source = fan.source_at(mark)

  claim paths.side(place_of(right), place_of(left), place_of(eye))
    == marks * marks * side(right, left, eye)
  claim paths.side(place_of(right), place_of(left), source)
    == marks * paths.blend(side(right, left, fan.start), side(right, left, fan.end), mark, marks)
  claim paths.side(source, place_of(eye), place_of(right))
    == marks * paths.blend(side(eye, right, fan.start), side(eye, right, fan.end), mark, marks)
  claim paths.side(source, place_of(eye), place_of(left))
    == -marks * paths.blend(side(eye, fan.start, left), side(eye, fan.end, left), mark, marks)
  claim paths.side(source, place_of(eye), place_of(left))
      - paths.side(source, place_of(eye), place_of(right))
    == paths.side(place_of(right), place_of(left), source)
      - paths.side(place_of(right), place_of(left), place_of(eye))
}

proof fn products_rise(less: Int, more: Int, factor: Int) {
  require factor >= 0

  claim if less <= more { less * factor <= more * factor }
}

// The allowance for rounding takes no shielding from road that's 3 mm or more from a wall's line.
pub proof fn road_that_is_clear_of_a_wall_is_shielded(fan: Fan, mark: Mark, wall: Wall) {
  require fan.path_from(mark).crosses(panel_of(wall))

  spec dx = (wall.end.x - wall.start.x).abs()
  spec dy = (wall.end.y - wall.start.y).abs()

  // The offset is `marks` times the distance from the line times the wall's length.
  spec offset = fan.offset_at(mark, wall).abs()

  claim if offset * offset >= 3 * 3 * (dx * dx + dy * dy) * marks * marks {
    fan.is_hidden(mark, wall)
  }

  if fan.counts_as_on(mark, wall) { the_touch_allowance_is_under_three(offset, dx, dy) }
}

proof fn the_touch_allowance_is_under_three(offset: Int, dx: Int, dy: Int) {
  require 0 <= offset <= 2 * (dx + dy) * marks, dx + dy > 0

  claim offset * offset < 3 * 3 * (dx * dx + dy * dy) * marks * marks

  // Squaring keeps the order.
  spec most = 2 * (dx + dy) * marks
  products_rise(offset, most, offset)
  products_rise(offset, most, most)  // The prover could do without this half.

  // The square of dx + dy is at most twice that of the length.
  prove (dx - dy) * (dx - dy) >= 0 and (dx + dy) * (dx + dy) > 0
}

// The search by boxes never passes over a wall that hides a point within reach.
pub proof fn what_hides_is_touched(
  fan: Fan,
  mark: Mark,
  wall: Wall,
  bounds: Bounds,
  reach: Height,
) {
  require fan.is_hidden(mark, wall), fan.is_near(mark, reach)
  require bounds.contains(Bounds.around(wall.start, wall.end))

  claim fan.may_touch(bounds, reach)

  // The point where the path meets the wall is in the fan and in the rectangle.
  paths.every_crossing_is_a_meeting(fan.path_from(mark), panel_of(wall))
  spec at = fan.path_from(mark).crossing(panel_of(wall))
  meeting_is_inside(fan, mark, wall, bounds, at)
  meeting_is_near(fan, mark, wall, bounds, reach, at)
  shared_point_is_touched(fan, weights_of(mark, at), bounds, reach)
}

// A point of a triangle, as a weighted mean of its corners.
spec data Weights { a: Int, b: Int, c: Int }

spec fn weights_of(mark: Mark, at: paths.Meeting) -> Weights {
  rest = at.parts - at.along_path
  Weights { a: rest * (marks - mark), b: rest * mark, c: at.along_path * marks }
}

spec fn Weights.are_valid(self) -> Bool { @a >= 0 and @b >= 0 and @c >= 0 and @a + @b + @c > 0 }

spec fn Weights.put_between(self, a: Int, b: Int, c: Int, low: Int, high: Int) -> Bool {
  low * (@a + @b + @c) <= @a * a + @b * b + @c * c <= high * (@a + @b + @c)
}

spec fn Weights.put_inside(self, a: Spot, b: Spot, c: Spot, bounds: Bounds) -> Bool {
  @are_valid()
    and @put_between(a.x, b.x, c.x, bounds.west, bounds.east)
    and @put_between(a.y, b.y, c.y, bounds.south, bounds.north)
}

proof fn meeting_is_inside(fan: Fan, mark: Mark, wall: Wall, bounds: Bounds, at: paths.Meeting) {
  require fan.path_from(mark).meets(panel_of(wall), at)
  require bounds.contains(Bounds.around(wall.start, wall.end))

  claim weights_of(mark, at).put_inside(fan.start, fan.end, fan.listener.spot, bounds)

  blend_is_between(
    wall.start.x * marks,
    wall.end.x * marks,
    at.along_wall,
    at.parts,
    bounds.west * marks,
    bounds.east * marks,
  )
  blend_is_between(
    wall.start.y * marks,
    wall.end.y * marks,
    at.along_wall,
    at.parts,
    bounds.south * marks,
    bounds.north * marks,
  )
}

proof fn meeting_is_near(
  fan: Fan,
  mark: Mark,
  wall: Wall,
  bounds: Bounds,
  reach: Height,
  at: paths.Meeting,
) {
  require fan.path_from(mark).meets(panel_of(wall), at), fan.is_near(mark, reach)
  require bounds.contains(Bounds.around(wall.start, wall.end))

  claim bounds.is_near(fan.listener.spot, reach)

  spec path = fan.path_from(mark)
  spec far = reach * marks
  blend_is_between(
    wall.start.x * marks,
    wall.end.x * marks,
    at.along_wall,
    at.parts,
    bounds.west * marks,
    bounds.east * marks,
  )
  blend_is_between(
    wall.start.y * marks,
    wall.end.y * marks,
    at.along_wall,
    at.parts,
    bounds.south * marks,
    bounds.north * marks,
  )
  blend_is_between(
    path.from.x,
    path.to.x,
    at.along_path,
    at.parts,
    path.to.x - far,
    path.to.x + far,
  )
  blend_is_between(
    path.from.y,
    path.to.y,
    at.along_path,
    at.parts,
    path.to.y - far,
    path.to.y + far,
  )
}

proof fn blend_is_between(start: Int, end: Int, along: Int, parts: Int, low: Int, high: Int) {
  require 0 <= along <= parts, low <= start <= high, low <= end <= high

  claim low * parts <= paths.blend(start, end, along, parts) <= high * parts
}

proof fn shared_point_is_touched(fan: Fan, weights: Weights, bounds: Bounds, reach: Height) {
  require weights.put_inside(fan.start, fan.end, fan.listener.spot, bounds)
  require bounds.is_near(fan.listener.spot, reach)

  claim fan.may_touch(bounds, reach)

  (a, b, c) = (fan.start, fan.end, fan.listener.spot)
  mean_is_among(weights, a.x, b.x, c.x, bounds.west, bounds.east)
  mean_is_among(weights, a.y, b.y, c.y, bounds.south, bounds.north)
  if side(a, b, c) >= 0 {
    no_side_parts_them(weights, a, b, c, bounds)
  } else {
    no_side_parts_them(Weights { ..weights, a: weights.b, b: weights.a }, b, a, c, bounds)
  }
}

proof fn mean_is_among(weights: Weights, a: Int, b: Int, c: Int, low: Int, high: Int) {
  require weights.are_valid(), weights.put_between(a, b, c, low, high)

  claim a >= low or b >= low or c >= low
  claim a <= high or b <= high or c <= high
}

proof fn no_side_parts_them(weights: Weights, a: Spot, b: Spot, c: Spot, bounds: Bounds) {
  require weights.put_inside(a, b, c, bounds), side(a, b, c) >= 0

  claim not is_right_of(a, b, bounds)
    and not is_right_of(b, c, bounds)
    and not is_right_of(c, a, bounds)

  mean_is_on_the_left(weights, a, b, c, bounds)
  mean_is_on_the_left(Weights { a: weights.b, b: weights.c, c: weights.a }, b, c, a, bounds)
  mean_is_on_the_left(Weights { a: weights.c, b: weights.a, c: weights.b }, c, a, b, bounds)
}

proof fn mean_is_on_the_left(weights: Weights, a: Spot, b: Spot, c: Spot, bounds: Bounds) {
  require weights.put_inside(a, b, c, bounds), side(a, b, c) >= 0

  claim not is_right_of(a, b, bounds)

  spec whole = weights.a + weights.b + weights.c
  spec east = weights.b * (b.x - a.x) + weights.c * (c.x - a.x)
  spec north = weights.b * (b.y - a.y) + weights.c * (c.y - a.y)
  spec dx = b.x - a.x
  spec dy = b.y - a.y
  spec most = max(dx * (bounds.south - a.y), dx * (bounds.north - a.y))
  spec least = min(dy * (bounds.west - a.x), dy * (bounds.east - a.x))

  // The point is on c's side of the line, by c's share of it, and some corner is no farther right.
  prove dx * north - dy * east == weights.c * side(a, b, c)
  product_is_between(dx, north, bounds.south - a.y, bounds.north - a.y, whole)
  product_is_between(dy, east, bounds.west - a.x, bounds.east - a.x, whole)
  prove least * whole <= most * whole
}

proof fn product_is_between(factor: Int, value: Int, low: Int, high: Int, parts: Int) {
  require parts > 0, low * parts <= value <= high * parts

  claim min(factor * low, factor * high) * parts <= factor * value
  claim factor * value <= max(factor * low, factor * high) * parts
}
