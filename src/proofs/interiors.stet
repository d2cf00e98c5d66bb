part of interiors

// A position that's outside a rectangle around a building is never inside the building.
pub proof fn what_is_inside_is_among_the_walls(position: Position, block: Block, bounds: Bounds) {
  require are_closed(block.outline), is_around(bounds, block.outline), is_inside(position, block)

  claim bounds.is_near(position.spot, 0)

  if position.spot.x < bounds.west {
    crossings_pair_up(block.outline, position.spot)
  } else if not bounds.is_near(position.spot, 0) {
    prove every wall in block.outline { not is_east_of(wall, position.spot) }
  }
}

proof fn crossings_pair_up(walls: [Wall], spot: Spot) {
  require every wall in walls { spot.x < wall.start.x and spot.x < wall.end.x }

  claim walls.count(wall => is_east_of(wall, spot)) + walls.sum(wall => wall.northward_over(spot.y))
    == 2 * walls.count(wall => wall.northward_over(spot.y) == 1)

  if walls.last() is some(wall) {
    crossings_pair_up(walls[..walls.size - 1], spot)

    // From the west, every wall that goes north or south over the spot's line is due east.
    prove is_east_of(wall, spot) == (wall.northward_over(spot.y) != 0)
  }
}
