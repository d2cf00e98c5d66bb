// Tries buildings whose courtyards lie anywhere, against the slow model. They're drawn on a grid,
// so that sides often meet or run together, and then turned, so that rounding pulls those apart.

import math { tau }
import random
import /noise { Scene }
import /src/input { Building, Listener, Outline, Point }
import /src/problems { Problem }
import /src/records { point, rectangle }
import ./drawing { Turn }
import ./model { Town, surrounds }

// Corners are at even meters and listeners at odd ones, since the model knows no point on a wall.
fn some_courtyard(edit rng: random.Rng) -> Outline {
  (x, y) = (2 * rng.below(6), 2 * rng.below(6))
  rectangle((x, y), (x + 2 + 2 * rng.below(3), y + 2 + 2 * rng.below(3)))
}

// It's shaped like a U.
fn some_building(edit rng: random.Rng) -> Building {
  corners = [(0, 0), (14, 0), (14, 14), (8, 14), (8, 10), (6, 10), (6, 14), (0, 14)]
  var courtyards = List.filled_by(1 + rng.below(3), _ => some_courtyard(edit rng))
  if rng.below(4) == 0 {
    courtyards.push(Outline { corners: courtyards[0].corners.reversed() })
  }

  Building {
    outline: Outline { corners: corners.map(((x, y)) => point(x, y)) },
    courtyards,
    height: 9.0,
  }
}

// Where the buildings lie, in UTM coordinates.
const origin = Point { x: 500_000.0, y: 5_800_000.0 }

fn scene_of(building: Building, angle: F64) -> Scene {
  Scene.new([], [Turn { angle, origin }.building(building)], [], 500.0)
}

// The middles of the grid's squares.
const squares: List<Point> = List.filled_by(100, at => point(at % 10 * 2 - 1, at / 10 * 2 - 1))

// Says whether a courtyard's side parts two squares that are both outside the outline, or both in
// another courtyard.
fn parts_open_air(building: Building, a: Point, b: Point) -> Bool {
  building.courtyards.any(yard => surrounds(yard, a) != surrounds(yard, b))
    and (not (surrounds(building.outline, a) or surrounds(building.outline, b))
      or building.courtyards.any(yard => surrounds(yard, a) and surrounds(yard, b)))
}

// Says whether one square is in a courtyard and the other outside the outline, so that there's no
// building between them.
fn parts_yard_from_street(building: Building, a: Point, b: Point) -> Bool {
  building.courtyards.any(yard => surrounds(yard, a)) and not surrounds(building.outline, b)
}

fn has_wall_in_open_air(building: Building) -> Bool {
  squares.any(at => [(2.0, 0.0), (-2.0, 0.0), (0.0, 2.0), (0.0, -2.0)].any(((east, north)) => {
    next = Point { x: at.x + east, y: at.y + north }
    parts_open_air(building, at, next) or parts_yard_from_street(building, at, next)
  }))
}

test "a building with a wall in open air is refused, and any other has the model's indoors" (
  seed: u32,
) {
  var rng = random.new(seed)
  building = some_building(edit rng)
  angle = each(0.0, tau) * rng.float()
  if has_wall_in_open_air(building) {
    expect scene_of(building, angle) fails Problem { part: :building, index: 0, .. }
    return
  }

  scene = scene_of(building, angle)
  town = Town { segments: [], buildings: [building], barriers: [], reach: 500.0 }
  for at in squares {
    expect scene.is_indoors(Listener { at: Turn { angle, origin }.point(at), height: 4.0 })
      == town.is_indoors(Listener { at, height: 4.0 })
  }
}

// A house whose front is on the x axis, and may have a corner at the origin. Its yard has the
// given corners, and one that's far from the front.
fn house_with_yard(edit rng: random.Rng, front: [Point]) -> Building {
  var corners: List<Point> = [point(20, 0), point(20, 20), point(-20, 20), point(-20, 0)]
  if rng.below(2) == 0 { corners.push(point(0, 0)) }
  Building {
    outline: drawn_somehow(edit rng, corners),
    courtyards: [drawn_somehow(edit rng, front + [point(0, 15)])],
    height: 9.0,
  }
}

fn drawn_somehow(edit rng: random.Rng, take corners: List<Point>) -> Outline {
  if rng.below(2) == 0 { corners.push(corners[0]) }
  if rng.below(2) == 0 { corners.reverse() }
  Outline { corners }
}

test "a yard is refused if a centimeter or more of it is open, and not behind as thin a wall" (
  seed: u32,
) {
  var rng = random.new(seed)
  (width, angle) = (0.01 * (1000.0).pow(rng.float()), each(0.0, tau) * rng.float())
  west = -width * each(0.0, rng.float())
  open = house_with_yard(edit rng, [Point { x: west, y: 0.0 }, Point { x: west + width, y: 0.0 }])
  expect scene_of(open, angle) fails Problem { part: :building, index: 0, .. }

  shut = house_with_yard(edit rng, [Point { x: west, y: 0.01 }, Point { x: west + width, y: 0.01 }])
  expect scene_of(shut, angle) succeeds
}

test "a yard may touch the outline at a point, at however shallow an angle" (seed: u32) {
  var rng = random.new(seed)
  far_corner = Point { x: 10.0, y: 0.01 * (1000.0).pow(rng.float()) }
  house = house_with_yard(edit rng, [point(0, 0), far_corner])
  expect scene_of(house, each(0.0, tau) * rng.float()) succeeds
}
