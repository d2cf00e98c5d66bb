// Tells which positions are inside a building, and so aren't on any outside wall.

part proofs/interiors

import ./box_tree { BoxTree }
import ./geometry {
  Block, Bounds, Position, Spot, Wall, are_closed, bounds_of, is_around, is_east_of, side, surround,
}

pub type Interiors { pub readonly blocks: List<Block>, tree: BoxTree }
  claim @tree.boxes.size == @blocks.size and every at, block in @blocks {
    are_closed(block.outline) and is_around(@tree.boxes[at], block.outline)
  }

pub fn Interiors.new(take blocks: List<Block>) -> Interiors {
  proved require every block in blocks { are_closed(block.outline) }

  claim result.blocks == old blocks

  tree = BoxTree.new(blocks.map(block => bounds_of(block.outline)))
  Interiors { blocks, tree }
}

// A position on a wall or a roof counts as inside.
pub fn Interiors.has(self, position: Position) -> Bool {
  // The search by boxes misses no building.
  claim result == any block in @blocks { is_inside(position, block) }

  prove every at, block in @blocks {
    if is_inside(position, block) { @tree.boxes[at].is_near(position.spot, 0) }
  } by {
    what_is_inside_is_among_the_walls(position, block, @tree.boxes[at])
  }

  @tree.near(position.spot, 0).any(item => encloses(@blocks[item], position))
}

// Says that a position is no higher than the roof and is on the outline, or is within it and in no
// courtyard, unless it's on that courtyard's wall.
pub spec fn is_inside(position: Position, block: Block) -> Bool {
  spot = position.spot
  block.outline.size > 0
    and position.height <= block.outline[0].height
    and (block.outline.any(wall => is_exactly_on(wall, spot))
      or (surround(block.outline, spot) and every walls in block.courtyards {
        if surround(walls, spot) { walls.any(wall => is_exactly_on(wall, spot)) }
      }))
}

fn encloses(block: Block, position: Position) -> Bool {
  spot = position.spot
  if position.height > block.outline[0].height { return false }
  if block.outline.any(wall => is_exactly_on(wall, spot)) { return true }
  surround(block.outline, spot)
    and block.courtyards.all(
      walls => not surround(walls, spot) or walls.any(wall => is_exactly_on(wall, spot))
    )
}

fn is_exactly_on(wall: Wall, spot: Spot) -> Bool {
  side(wall.start, wall.end, spot) == 0 and Bounds.around(wall.start, wall.end).is_near(spot, 0)
}
