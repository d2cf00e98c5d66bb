// Action plans for a few streets, worked by hand.

import /noise { Scene }
import /src/action_plan { ActionPlan }
import /src/census { Homes }
import /src/decibels { Indicator }
import /src/input { Building, Listener, Problem, Segment }
import /src/measures { Measure }
import /src/plans { block, listener, road }

data Job {
  streets: List<Segment>,
  buildings: List<Building> = [],
  points: List<Listener>,
  homes: List<Homes>,
  indicator: Indicator = :night,
  limit: Int = 500,
  measures: List<Measure> = [],
}

fn Job.plan(self) -> ActionPlan {
  Scene.new(@streets, @buildings, [], 500.0).plan(@points, @homes, @indicator, @limit, @measures)
}

fn Job.refusal(self) -> Text {
  _ = @plan() catch problem { return problem.message() }
  "accepted"
}

fn street(source: Int, y: Int, night: F64 = 70.0, x: Int = 0) -> Segment {
  Segment { ..road(source, (x - 50, y), (x + 50, y), night + 10.0), height: 0.5 }
}

fn window(y: Int, x: Int = 0) -> Listener { listener(x, y, 4) }

fn homes_at(count: u32, listeners: [Int]) -> Homes { Homes { count, listeners } }

fn measure(sources: [Int], cut: Int, cost: Int) -> Measure { Measure { sources, cut, cost } }

fn blame_in(plan: ActionPlan) -> List<(Int, Int)> { plan.blame.map(one => (one.source, one.homes)) }

// Its window has 51.3 dB at night.
fn one_street() -> Job {
  Job { streets: [street(1, 0)], points: [window(25)], homes: [homes_at(10, [0])] }
}

fn between_two_streets() -> Job {
  Job { streets: [street(1, 0), street(2, 50)], points: [window(25)], homes: [homes_at(8, [0])] }
}

// A terrace with a street on each side. Ten homes face both, and four face only the louder.
fn terrace() -> Job {
  Job {
    streets: [street(1, 0, 72.0), street(2, 62)],
    buildings: [block((-60, 26), (60, 36), 12)],
    points: [window(25), window(37)],
    homes: [homes_at(10, [0, 1]), homes_at(4, [0])],
  }
}

// Repeats `one_street` every 2 km, as streets 1 and up.
fn far_apart(counts: [u32]) -> Job {
  Job {
    streets: List.filled_by(counts.size, at => street(at + 1, 0, x: at * 2000)),
    points: List.filled_by(counts.size, at => window(25, at * 2000)),
    homes: List.filled_by(counts.size, at => homes_at(counts[at], [at])),
  }
}

test "a home is over if its level, as reported, is at or above the limit" {
  expect Job { ..one_street(), limit: 513 }.plan().homes_over == 10

  under = Job { ..one_street(), limit: 514 }.plan()
  expect under.homes_over == 0 and under.blame == []
}

test "a home is blamed only on the street that leads at its loudest wall" {
  plan = terrace().plan()
  expect plan.homes_over == 14 and blame_in(plan) == [(1, 14)]
}

test "of two streets that tie at a wall, the lower number is blamed" {
  expect blame_in(between_two_streets().plan()) == [(1, 8)]

  barely_louder = Job { ..between_two_streets(), streets: [street(2, 50, 70.01), street(1, 0)] }
  expect blame_in(barely_louder.plan()) == [(1, 8)]
}

test "of two walls that tie, the first that's listed decides the blame" {
  job = Job { ..terrace(), streets: [street(1, 0), street(2, 62)], homes: [homes_at(10, [1, 0])] }
  expect blame_in(job.plan()) == [(2, 10)]
}

test "the blame goes by count and then by number, and leaves out a street with no homes" {
  expect blame_in(far_apart([5, 10, 10, 0]).plan()) == [(2, 10), (3, 10), (1, 5)]
}

test "if no street is loud enough to be listed, the lowest number that arrives is blamed" {
  (closed, out_of_reach) = (street(1, 0, -F64.infinity()), street(2, 600))
  faint: List<Segment> = [street(5, 0, 18.0), street(4, 50, 18.0), street(3, 0, -20.0)]
  job = Job { ..one_street(), streets: faint + [closed, out_of_reach], limit: 1 }
  expect Scene.new(job.streets, [], [], 500.0).listen(job.points, :night, 9)[0].leading == []
  expect blame_in(job.plan()) == [(3, 10)]
}

test "a measure that ends on the limit, as reported, is worth nothing" {
  (indicator, limit) = each((Indicator.night, 500), (Indicator.lden, 600))
  job = Job {
    ..one_street(),
    indicator,
    limit,
    measures: [measure([1], 13, 1), measure([1], 14, 5)],
  }

  plan = job.plan()
  expect plan.homes_over == 10 and blame_in(plan) == [(1, 10)] and plan.worths == [0, 10]
}

test "a home is only brought under when its other wall is too" {
  job = Job { ..terrace(), measures: [measure([1], 60, 1), measure([2], 60, 1)] }
  expect job.plan().worths == [4, 0]
}

test "streets that help only together have to be in one measure" {
  apart = Job { ..between_two_streets(), measures: [measure([1], 60, 1), measure([2], 60, 1)] }
  expect apart.plan().worths == [0, 0]

  together = Job { ..apart, measures: apart.measures + [measure([2, 1], 60, 2)] }.plan()
  expect together.worths == [0, 0, 8]
}

test "cuts to one street don't add up" {
  plan = Job {
    streets: [street(1, 0)],
    points: [window(25), window(15)],
    homes: [homes_at(10, [0]), homes_at(2, [1])],
    measures: [measure([1], 30, 1), measure([1, 1], 30, 1), measure([1], 50, 4)],
  }.plan()

  expect plan.worths == [10, 10, 12]
}

test "points and homes are refused as they are for a census" {
  expect Job { ..terrace(), points: [window(25), window(37), window(30)] }.refusal()
    == "listener 2 is inside a building, or on its outline"
  expect Job { ..one_street(), points: [listener(0, 25, -1)] }.refusal()
    == "listener 0 has a height that isn't a number from 0 to 1e8 meters"
  expect Job { ..one_street(), homes: [homes_at(1, [0]), homes_at(0, [])] }.refusal()
    == "group of homes 1 has no listening point"
  expect Job { ..one_street(), homes: [homes_at(1, [0, each(-1, 1)])] }.refusal()
    == "group of homes 0 has a listening point with no reading"
}

test "a limit is from 1 to 1300 tenths" {
  expect Job { ..one_street(), limit: each(1, 1300) }.refusal() == "accepted"
  expect Job { ..one_street(), limit: each(Int.min_value(), 0, 1301) }.refusal()
    == "the limit isn't from 1 to 1300 tenths of a dB"
}

fn refusal_of_second(second: Measure) -> Text {
  Job { ..one_street(), measures: [measure([1], 13, 1), second] }.refusal()
}

test refusal_of_second {
  measure([1], 1, 1)                    => "accepted"
  measure([1], 1300, 1_000_000_000_000) => "accepted"
  measure([9], 14, 5)                   => "measure 1 names a source that no segment has"
  measure([1, 9], 14, 5)                => "measure 1 names a source that no segment has"
  measure([], 14, 5)                    => "measure 1 has no source"
  measure([1], 0, 5)                    => "measure 1 has a cut that isn't from 1 to 1300 tenths of a dB"
  measure([1], 1301, 5)                 => "measure 1 has a cut that isn't from 1 to 1300 tenths of a dB"
  measure([1], 14, 0)                   => "measure 1 has a cost that isn't from 1 to 1e12"
  measure([1], 14, 1_000_000_000_001)   => "measure 1 has a cost that isn't from 1 to 1e12"
}
