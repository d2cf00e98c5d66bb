import random

test "the tree finds the same boxes as looking at each one" (seed: u32, count: u8, distance: u8) {
  var rng = random.new(seed), boxes = List<Bounds>()
  for _ in 0..count {
    corner = Spot { x: rng.below(500), y: rng.below(500) }
    opposite = Spot { x: corner.x + rng.below(50), y: corner.y - rng.below(50) }
    boxes.push(Bounds.around(corner, opposite))
  }

  spot = Spot { x: rng.below(500), y: rng.below(500) }
  expected = List.filled_by(count, item => item).filter(item => boxes[item].is_near(spot, distance))
  expect BoxTree.new(boxes).near(spot, distance).sorted() == expected
}

test "boxes that are all the same are all found" {
  spot = Spot { x: 1, y: 1 }
  expect BoxTree.new(List.filled(5000, Bounds.around(spot, spot))).near(spot, 0).size == 5000
}
