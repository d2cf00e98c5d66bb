// Answers that may surprise a caller, for odd shapes, quiet road and the edge of the reach.

import /noise { Scene }
import /src/census { count_homes }
import /src/input { Building, Listener, Outline, Segment }
import /src/problems { Problem }
import /src/readings { Reading }
import /src/records { block, by_night, listener, point, rectangle, road }

fn street() -> Segment { Segment { ..road(1, (-50, 0), (50, 0)), height: 0.5 } }

fn scene_with(building: Building) -> Scene { Scene.new([street()], [building], [], 500.0) }

fn reading_at(scene: Scene, window: Listener) -> Reading { scene.listen([window], by_night, 3)[0] }

// Returns each leading source's power, distance loss, shielding loss and level.
fn breakdowns_in(reading: Reading) -> List<(Int, Int, Int, Int)> {
  reading.leading.map(one => (one.power, one.distance_loss, one.shielding_loss, one.level))
}

fn house_through(corners: [(Int, Int)]) -> Building {
  Building { outline: Outline { corners: corners.map(((x, y)) => point(x, y)) }, height: 12.0 }
}

test "ground that an outline goes around twice is outdoors, and its sides still shield" {
  once: List<(Int, Int)> = [(-20, 10), (20, 10), (20, 40), (-20, 40)]
  scene = scene_with(house_through(once + once))
  expect scene.is_indoors(listener(0, 10, 4)) and not scene.is_indoors(listener(0, 20, 4))
  expect reading_at(scene, listener(0, 20, 4)).levels.night == 326
}

test "an outline that crosses itself has both its loops indoors" {
  scene = scene_with(house_through([(-20, 10), (20, 40), (20, 10), (-20, 40)]))
  expect scene.is_indoors(listener(each(15, -15), 25, 4))
  expect not scene.is_indoors(listener(0, each(15, 35), 4))
}

test "a building with an open yard and a stray courtyard is refused for the stray one" {
  (open, stray) = (rectangle((-15, 10), (-5, 30)), rectangle((5, 20), (15, 45)))
  house = Building { ..block((-20, 10), (20, 40), 12), courtyards: [open, stray] }
  expect scene_with(house) fails Problem(problem)
    and problem.message()
      == "building 0 has a courtyard that goes outside its outline or into another"
}

test "a covered road is shielded by the walls, and not by the roof" {
  (covered, above) = (scene_with(block((-60, -10), (60, 10), 5)), listener(0, 0, 20))
  expect reading_at(covered, above).levels.night == 528
  expect breakdowns_in(reading_at(covered, above)) == [(900, 372, 0, 528)]
  expect reading_at(Scene.new([street()], [], [], 500.0), above).levels.night == 528
  expect reading_at(covered, listener(0, 25, 4)).levels.night == 355
}

test "a source's distance may be to road that has no traffic in that period" {
  closed = Segment { ..street(), night: -F64.infinity() }
  far = Segment { ..street(), start: point(-50, 300), end: point(50, 300) }
  reading = reading_at(Scene.new([closed, far], [], [], 500.0), listener(0, 10, 4))
  expect breakdowns_in(reading) == [(900, 587, 0, 313)] and reading.leading[0].distance == 10.0
}

fn beside_a_motorway(meters_away: Int, reach: F64) -> Reading {
  motorway = Segment { ..street(), start: point(-2000, 0), end: point(2000, 0), night: 88.0 }
  reading_at(Scene.new([motorway], [], [], reach), listener(0, meters_away, 4))
}

test "too short a reach hides a motorway" {
  expect breakdowns_in(beside_a_motorway(499, 500.0)) == [(1060, 644, 0, 416)]

  out_of_reach = beside_a_motorway(500, 500.0)
  expect out_of_reach.levels.night == 0 and out_of_reach.leading == []
  expect breakdowns_in(beside_a_motorway(500, 5000.0)) == [(1240, 704, 0, 536)]
}

test "a reach of 0 is refused with the range that it has to be in" {
  expect Scene.new([street()], [], [], 0.0) fails Problem(problem)
    and problem.message() == "the reach isn't a number from 0.001 to 1e8 meters"
}

test "an edge that doesn't rise is refused by its number" {
  expect count_homes([], [], by_night, [500, 550, 550]) fails Problem(problem)
    and problem.message() == "edge 2 isn't above the one before it"
}
