// A tree of bounding boxes, which finds the few items of a city that are near a spot or a path.

part proofs/box_tree

import ./geometry { Bounds, Height, Spot }

// The nodes are in depth-first order, so a subtree is the `size` nodes that start at its root.
// A node of size 1 is a leaf, and only a leaf's `item` means anything.
data Node { bounds: Bounds, size: Size, item: Size }

// Item n is the one whose box is `boxes[n]`.
pub type BoxTree { nodes: List<Node>, pub readonly boxes: ProofOnly<List<Bounds>> }
  claim is_nested(@nodes) and @boxes.size <= Size.max_items()
  claim is_permutation(@nodes.filter(node => node.size == 1), leaves_for(@boxes))

pub fn BoxTree.new(boxes: [Bounds]) -> BoxTree {
  claim result.boxes == boxes

  leaves = List.filled_by(boxes.size, item => Node { bounds: boxes[item], size: 1, item })
  prove leaves == leaves_for(boxes)
  BoxTree { nodes: subtree(leaves), boxes: proof_only(boxes) }
}

fn subtree(take leaves: List<Node>) -> List<Node> {
  proved require every leaf in leaves { leaf.size == 1 }

  claim is_nested(result)
  claim is_permutation(result.filter(node => node.size == 1), old leaves)
  claim if (old leaves).size > 0 { result.size > 0 }
  claim every outer: Bounds {
    if every leaf in old leaves { outer.contains(leaf.bounds) } {
      every node in result { outer.contains(node.bounds) }
    }
  }

  if leaves.size <= 1 { return leaves }

  bounds = bounds_of(leaves)
  if bounds.east - bounds.west >= bounds.north - bounds.south {
    leaves.sort_by_int(leaf => leaf.bounds.west + leaf.bounds.east)
  } else {
    leaves.sort_by_int(leaf => leaf.bounds.south + leaf.bounds.north)
  }

  half = leaves.size / 2
  below = subtree(copy leaves[..half]) + subtree(copy leaves[half..])
  [Node { bounds, size: below.size + 1, item: 0 }] + below
}

fn bounds_of(leaves: [Node]) -> Bounds {
  require leaves.size > 0

  claim every leaf in leaves { result.contains(leaf.bounds) }
  claim every outer: Bounds {
    if every leaf in leaves { outer.contains(leaf.bounds) } { outer.contains(result) }
  }

  var bounds = leaves[0].bounds
  for leaf in leaves { bounds = bounds.joined(leaf.bounds) }
  bounds
}

// An item that a search found, and where the search goes on from.
pub data Hit { item: Size, rest: Size }

// Returns the next item whose box is wanted. A search starts from 0. If `is_wanted` holds for a
// box, it has to hold for any box around that one.
pub inline fn BoxTree.next(self, from: Size, is_wanted: fn(Bounds) -> Bool) -> Hit? {
  // An item is never passed over if every box around it is wanted.
  claim every item, box in @boxes {
    if @is_ahead(item, from) and every outer: Bounds {
      if outer.contains(box) { is_wanted(outer) }
    } {
      result is some(hit) and (hit.item == item or @is_ahead(item, hit.rest))
    }
  }

  var at = from
  while at < @nodes.size {
    invariant every item, box in @boxes {
      if @is_ahead(item, from) and every outer: Bounds {
        if outer.contains(box) { is_wanted(outer) }
      } {
        @is_ahead(item, at)
      }
    }

    node = @nodes[at]
    if not is_wanted(node.bounds) {
      at += node.size
    } else if node.size == 1 {
      return Hit { item: node.item, rest: at + 1 }
    } else {
      at += 1
    }
  }

  none
}

// Says that a search that goes on from `from` hasn't come to the item yet.
pub spec fn BoxTree.is_ahead(self, item: Int, from: Int) -> Bool {
  any at, node in @nodes {
    from <= at and node.size == 1 and node.item == item and @boxes.get(item) == node.bounds
  }
}

// Returns the items whose boxes come within `distance` of the spot on both axes.
pub fn BoxTree.near(self, spot: Spot, distance: Height) -> List<Size> {
  claim is_permutation(
    result,
    range_list(0, @boxes.size).filter(item => @boxes[item].is_near(spot, distance)),
  )

  var items = List<Size>(), from = 0
  while @next_near(from, spot, distance) is some(hit) {
    invariant from <= @nodes.size and items == items_near(@nodes[..from], spot, distance)

    items.push(hit.item)
    from = hit.rest
  }

  proof leaves_stand_for_boxes(@nodes, @boxes, spot, distance)
  items
}

fn BoxTree.next_near(self, from: Size, spot: Spot, distance: Height) -> Hit? {
  proved require from <= @nodes.size

  spec before = items_near(@nodes[..from], spot, distance)

  claim match result {
    some(hit) => hit.rest <= @nodes.size
      and items_near(@nodes[..hit.rest], spot, distance) == before + [hit.item]
    none => items_near(@nodes, spot, distance) == before
  }

  found = @next(from, bounds => bounds.is_near(spot, distance))
  proof skipping_loses_nothing(
    @nodes,
    from,
    if found is some(hit) { hit.rest - 1 } else { @nodes.size },
    spot,
    distance,
  )
  found
}
