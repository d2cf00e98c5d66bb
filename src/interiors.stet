// Tells which positions are inside a building, and so aren't on any outside wall.

import ./box_tree { BoxTree }
import ./geometry { Bounds, Position, Spot, Wall, side }

// Each building is the walls of its outline and its courtyards, which all have its height.
pub type Interiors { buildings: List<List<Wall>>, tree: BoxTree }

pub fn Interiors.new(take buildings: List<List<Wall>>) -> Interiors {
  tree = BoxTree.new(buildings.map(walls => bounds_of(walls)))
  Interiors { buildings, tree }
}

fn bounds_of(walls: [Wall]) -> Bounds {
  first = walls.first() else panic("a building has walls")
  var bounds = Bounds.around(first.start, first.end)
  for wall in walls { bounds = bounds.joined(Bounds.around(wall.start, wall.end)) }
  bounds
}

// A position on a wall or a roof counts as inside.
pub fn Interiors.has(self, position: Position) -> Bool {
  @tree.near(position.spot, 0).any(item => encloses(@buildings[item], position))
}

// A line due east from a spot that's inside goes through an odd number of walls.
fn encloses(walls: [Wall], position: Position) -> Bool {
  if position.height > walls[0].height { return false }
  walls.any(wall => is_on(wall, position.spot))
    or walls.count(wall => is_east_of(wall, position.spot)) % 2 == 1
}

fn is_on(wall: Wall, spot: Spot) -> Bool {
  side(wall.start, wall.end, spot) == 0 and Bounds.around(wall.start, wall.end).is_near(spot, 0)
}

// A wall has its southern end and not its northern one, so that a corner isn't counted twice.
fn is_east_of(wall: Wall, spot: Spot) -> Bool {
  (south, north) = if wall.start.y < wall.end.y {
    (wall.start, wall.end)
  } else {
    (wall.end, wall.start)
  }

  south.y <= spot.y < north.y and side(south, north, spot) > 0
}
