import ./samples { eastward, wall }

fn interrupts(start: (Int, Int), end: (Int, Int), height: Int) -> Bool {
  eastward().crossing(wall(start, end, height)) is not none
}

test interrupts {
  (10, -5), (10, 5), 3 => true
  (10, 5), (10, -5), 3 => true
  (10, 0), (10, 5), 3  => true   // The path touches its end.
  (10, 1), (10, 5), 9  => false  // It's beside the path.
  (10, -5), (10, 5), 2 => false  // The path grazes its top.
  (5, -5), (5, 5), 2   => true   // The same wall is nearer the source, where the path is lower.
  (-1, -5), (-1, 5), 9 => false  // It's behind the source.
  (21, -5), (21, 5), 9 => false  // It's behind the listener.
  (0, -5), (0, 5), 9   => false  // The source is on it.
  (20, -5), (20, 5), 9 => false  // The listener is on it.
  (5, 0), (15, 0), 9   => false  // The path runs along it.
  (10, 0), (10, 0), 9  => false  // It has no length.
}

test "a path crosses the same walls in either direction" (path: Path, obstacle: Wall) {
  back = Path { source: path.listener, listener: path.source }
  expect (path.crossing(obstacle) is none) == (back.crossing(obstacle) is none)
}

test "a millimeter decides, even across the whole map" {
  far = max_millimeters
  path = Path {
    source: Position { spot: Spot { x: -far, y: -far }, height: 0 },
    listener: Position { spot: Spot { x: far, y: far }, height: far },
  }

  across = Wall { start: Spot { x: -far, y: far }, end: Spot { x: far, y: -far }, height: far / 2 }
  expect path.crossing(across) is none
  expect path.crossing(Wall { ..across, height: far / 2 + 1 }) is not none
}
