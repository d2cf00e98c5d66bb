import ./input { Building, Outline, Point }
import ./records { block, point, rectangle }
import ./samples { position }

// A block around a courtyard, and a lower one that shares its east wall.
fn is_indoors(x: Int, y: Int, height: Int) -> Bool {
  tall = Building { ..block((0, 0), (30, 30), 20), courtyards: [rectangle((10, 10), (20, 20))] }
  Interiors.new([tall.block(), block((30, 0), (40, 30), 6).block()]).has(position(x, y, height))
}

test is_indoors {
  5, 5, 4   => true
  5, 10, 4  => true  // It's level with the courtyard's corners.
  15, 15, 4 => false
  -1, 0, 4  => false
  0, 5, 4   => true
  15, 20, 4 => true
  5, 5, 20  => true
  5, 5, 21  => false
  31, 5, 4  => true   // It's at the party wall.
  31, 5, 7  => false  // It's at the same wall, above the lower roof.
}

test "a diamond has the spots within its radius, whichever way it's drawn" {
  corners: List<Point> = [point(3, 0), point(0, 3), point(-3, 0), point(0, -3), point(3, 0)]
  outline = Outline { corners: if each(false, true) { corners.reversed() } else { corners } }
  interiors = Interiors.new([Building { outline, height: 5.0 }.block()])
  for x in -4..=4 {
    for y in -4..=4 {
      expect interiors.has(position(x, y, 1)) == (x.abs() + y.abs() <= 3)
    }
  }
}
