// A tree of bounding boxes, which finds the few items of a city that are near a spot or a path.

import ./geometry { Bounds, Height, Spot }

// The nodes are in depth-first order, so a subtree is the `size` nodes that start at its root.
// A leaf has the position of its item.
data Node { bounds: Bounds, size: Size, item: Size? }

pub type BoxTree { nodes: List<Node> }

// Item n is the one whose box is `boxes[n]`.
pub fn BoxTree.new(boxes: [Bounds]) -> BoxTree {
  leaves = List.filled_by(boxes.size, item => Node { bounds: boxes[item], size: 1, item })
  BoxTree { nodes: subtree(leaves) }
}

fn subtree(take leaves: List<Node>) -> List<Node> {
  if leaves.size <= 1 { return leaves }

  var bounds = leaves[0].bounds
  for leaf in leaves { bounds = bounds.joined(leaf.bounds) }
  if bounds.east - bounds.west >= bounds.north - bounds.south {
    leaves.sort_by_int(leaf => leaf.bounds.west + leaf.bounds.east)
  } else {
    leaves.sort_by_int(leaf => leaf.bounds.south + leaf.bounds.north)
  }

  half = leaves.size / 2
  below = subtree(copy leaves[..half]) + subtree(copy leaves[half..])
  [Node { bounds, size: below.size + 1, item: none }] + below
}

// Calls `visit` with each item whose box is wanted, until it returns false. If `is_wanted` holds
// for a box, it has to hold for any box around that one.
pub inline fn BoxTree.search(self, is_wanted: fn(Bounds) -> Bool, visit: fn(Size) -> Bool) {
  var at = 0
  while at < @nodes.size {
    node = @nodes[at]
    if not is_wanted(node.bounds) {
      at += node.size
      continue
    }

    if node.item is some(item) and not visit(item) { return }
    at += 1
  }
}

// Returns the items whose boxes come within `distance` of the spot on both axes, in their order.
pub fn BoxTree.near(self, spot: Spot, distance: Height) -> List<Size> {
  var items = List<Size>()
  @search(
    bounds => bounds.is_near(spot, distance),
    item => {
      items.push(item)
      true
    },
  )
  items.sort()
  items
}
