part of box_tree

// Each subtree fits in the list, and its root's box is around all of its boxes.
spec fn is_nested(nodes: [Node]) -> Bool {
  every root, node in nodes {
    1 <= node.size <= nodes.size - root
      and every at in root..root + node.size { node.bounds.contains(nodes[at].bounds) }
  }
}

spec fn leaves_for(boxes: [Bounds]) -> [Node] {
  range_list(0, boxes.size).map(item => Node { bounds: boxes[item], size: 1, item })
}

spec fn items_near(nodes: [Node], spot: Spot, distance: Height) -> [Int] {
  nodes
    .filter(node => node.size == 1)
    .filter(node => node.bounds.is_near(spot, distance))
    .map(node => node.item)
}

proof fn skipping_loses_nothing(nodes: [Node], from: Int, to: Int, spot: Spot, distance: Height) {
  require 0 <= from <= to <= nodes.size
  require every at in from..to {
    not (nodes[at].size == 1 and nodes[at].bounds.is_near(spot, distance))
  }

  claim items_near(nodes[..to], spot, distance) == items_near(nodes[..from], spot, distance)

  decreases to - from

  if from < to { skipping_loses_nothing(nodes, from, to - 1, spot, distance) }
}

proof fn leaves_stand_for_boxes(nodes: [Node], boxes: [Bounds], spot: Spot, distance: Height) {
  require boxes.size <= Size.max_items()
  require is_permutation(nodes.filter(node => node.size == 1), leaves_for(boxes))

  claim is_permutation(
    items_near(nodes, spot, distance),
    range_list(0, boxes.size).filter(item => boxes[item].is_near(spot, distance)),
  )

  leaves = nodes.filter(node => node.size == 1)
  permutation_filter(leaves, leaves_for(boxes), node => node.bounds.is_near(spot, distance))
  first_leaves_near(boxes, boxes.size, spot, distance)
}

proof fn first_leaves_near(boxes: [Bounds], count: Int, spot: Spot, distance: Height) {
  require 0 <= count <= boxes.size <= Size.max_items()

  claim leaves_for(boxes)[..count]
      .filter(node => node.bounds.is_near(spot, distance))
      .map(node => node.item)
    == range_list(0, count).filter(item => boxes[item].is_near(spot, distance))

  if count > 0 { first_leaves_near(boxes, count - 1, spot, distance) }
}

pub proof fn every_item_starts_ahead(tree: BoxTree) {
  claim every item in 0..tree.boxes.size { tree.is_ahead(item, 0) }
}
