// Tells which positions are inside a building, and so aren't on any outside wall.

part proofs/interiors

import ./box_tree { BoxTree }
import ./geometry { Bounds, Position, Spot, Wall, are_closed, side }

// Each building is the walls of its outline and its courtyards, which all have its height.
pub type Interiors { pub readonly buildings: List<List<Wall>>, tree: BoxTree }
  claim @tree.boxes.size == @buildings.size
    and every at, walls in @buildings { are_closed(walls) and is_around(@tree.boxes[at], walls) }

pub fn Interiors.new(take buildings: List<List<Wall>>) -> Interiors {
  proved require every walls in buildings { are_closed(walls) }

  claim result.buildings == old buildings

  tree = BoxTree.new(buildings.map(walls => bounds_of(walls)))
  Interiors { buildings, tree }
}

fn bounds_of(walls: [Wall]) -> Bounds {
  claim is_around(result, walls)

  first = walls.first() else panic("a building has walls")
  var bounds = Bounds.around(first.start, first.end)
  for wall in walls { bounds = bounds.joined(Bounds.around(wall.start, wall.end)) }
  bounds
}

// A position on a wall or a roof counts as inside.
pub fn Interiors.has(self, position: Position) -> Bool {
  // The search by boxes misses no building.
  claim result == any walls in @buildings { is_inside(position, walls) }

  prove every at, walls in @buildings {
    if is_inside(position, walls) { @tree.boxes[at].is_near(position.spot, 0) }
  } by {
    what_is_inside_is_among_the_walls(position, walls, @tree.boxes[at])
  }

  @tree.near(position.spot, 0).any(item => encloses(@buildings[item], position))
}

// Says that a position is no higher than the roof, and is on a wall or has an odd number of them
// due east of it.
pub spec fn is_inside(position: Position, walls: [Wall]) -> Bool {
  walls.size > 0
    and position.height <= walls[0].height
    and (walls.any(wall => is_on(wall, position.spot))
      or walls.count(wall => is_east_of(wall, position.spot)) % 2 == 1)
}

// A line due east from a spot that's inside goes through an odd number of walls.
fn encloses(walls: [Wall], position: Position) -> Bool {
  if position.height > walls[0].height { return false }
  walls.any(wall => is_on(wall, position.spot))
    or walls.count(wall => is_east_of(wall, position.spot)) % 2 == 1
}

fn is_on(wall: Wall, spot: Spot) -> Bool {
  side(wall.start, wall.end, spot) == 0 and Bounds.around(wall.start, wall.end).is_near(spot, 0)
}

// A wall has its southern end and not its northern one, so that a corner isn't counted twice.
fn is_east_of(wall: Wall, spot: Spot) -> Bool {
  (south, north) = if wall.start.y < wall.end.y {
    (wall.start, wall.end)
  } else {
    (wall.end, wall.start)
  }

  south.y <= spot.y < north.y and side(south, north, spot) > 0
}
