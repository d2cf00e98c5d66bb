// Tries which points are indoors against the slow model, with courtyards that lie anywhere.

import random
import /noise { Scene }
import /src/input { Building, Outline }
import /src/plans { listener, rectangle }
import ./model { Town }

// Corners are at even meters and listeners at odd ones, since the model knows no point on a wall.
fn some_rectangle(edit rng: random.Rng) -> Outline {
  rectangle((2 * rng.below(6), 2 * rng.below(6)), (2 * rng.below(6), 2 * rng.below(6)))
}

test "a point is indoors just if it's in a building's outline and in none of its courtyards" (
  seed: u32,
) {
  var rng = random.new(seed)
  buildings = List.filled_by(2, _ => Building {
    outline: some_rectangle(edit rng),
    courtyards: List.filled_by(rng.below(4), _ => some_rectangle(edit rng)),
    height: F64(3 + rng.below(5)),
  })

  town = Town { segments: [], buildings, barriers: [], reach: 500.0 }
  scene = Scene.new([], buildings, [], town.reach)
  for x in -1..=11 by 2 {
    for y in -1..=11 by 2 {
      expect scene.is_indoors(listener(x, y, 4)) == town.is_indoors(listener(x, y, 4))
    }
  }
}
