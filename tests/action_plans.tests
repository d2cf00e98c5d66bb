// Action plans for a few streets, worked by hand.

import /noise { Scene }
import /src/action_plan { ActionPlan }
import /src/census { Homes }
import /src/decibels { Indicator }
import /src/input { Listener, Segment }
import /src/measures { Measure }
import /src/records { block, by_night, listener, road }
import ./jobs { Job }

fn Job.refusal(self) -> Text {
  _ = @plan() catch problem { return problem.message() }
  "accepted"
}

fn street(source: Int, y: Int, night: F64 = 70.0, x: Int = 0) -> Segment {
  Segment { ..road(source, (x - 50, y), (x + 50, y), night + 10.0), height: 0.5 }
}

fn window(y: Int, x: Int = 0) -> Listener { listener(x, y, 4) }

fn homes_at(count: u32, listeners: [Int]) -> Homes { Homes { count, listeners } }

fn measure(sources: [Int], cut: Int, cost: Int) -> Measure { Measure { sources, cut, cost } }

fn blame_in(plan: ActionPlan) -> List<(Int, Int)> { plan.blame.map(one => (one.source, one.homes)) }

fn steps_in(plan: ActionPlan) -> List<(Int, Int)> {
  plan.steps.map(step => (step.measure, step.homes))
}

fn replaced_in(plan: ActionPlan) -> List<Int> {
  plan.steps.filter(step => step.is_replaced).map(step => step.measure)
}

fn ends_in(plan: ActionPlan) -> List<(Int, Int)> {
  plan.loudest_after.map(loudest => (loudest.listener, loudest.level))
}

// Its window has 51.3 dB at night.
fn one_street() -> Job {
  Job { segments: [street(1, 0)], points: [window(25)], homes: [homes_at(10, [0])] }
}

fn between_two_streets() -> Job {
  Job { segments: [street(1, 0), street(2, 50)], points: [window(25)], homes: [homes_at(8, [0])] }
}

// A terrace with a street on each side. Ten homes face both, and four face only the louder.
fn terrace() -> Job {
  Job {
    segments: [street(1, 0, 72.0), street(2, 62)],
    buildings: [block((-60, 26), (60, 36), 12)],
    points: [window(25), window(37)],
    homes: [homes_at(10, [0, 1]), homes_at(4, [0])],
  }
}

// Repeats `one_street` every 2 km, as streets 1 and up.
fn far_apart(counts: [u32]) -> Job {
  Job {
    segments: List.filled_by(counts.size, at => street(at + 1, 0, x: at * 2000)),
    points: List.filled_by(counts.size, at => window(25, at * 2000)),
    homes: List.filled_by(counts.size, at => homes_at(counts[at], [at])),
  }
}

// Gives each (street, distance, count) its own window. Streets 1 to 4 are 2 km apart, and a window
// has 51.3 dB at 25 m, 54.1 dB at 15 m and 56.0 dB at 10 m.
fn district(groups: [(Int, Int, u32)], measures: [Measure], budget: Int) -> Job {
  Job {
    segments: List.filled_by(4, at => street(at + 1, 0, x: at * 2000)),
    points: groups.map(((source, distance, _)) => window(distance, (source - 1) * 2000)),
    homes: List.filled_by(groups.size, at => homes_at(groups[at].2, [at])),
    measures,
    budget,
  }
}

// A small cut brings ten homes on street 1 under, and a large one two more.
fn two_cuts(budget: Int, groups: [(Int, Int, u32)] = [], measures: [Measure] = []) -> Job {
  (own_groups, own_measures): (List<(Int, Int, u32)>, List<Measure>) =
    ([(1, 25, 10), (1, 15, 2)], [measure([1], 30, 1), measure([1], 50, 4)])
  district(own_groups + groups, own_measures + measures, budget)
}

test "a home is over if its level, as reported, is at or above the limit" {
  expect Job { ..one_street(), limit: 513 }.plan().homes_over == 10

  under = Job { ..one_street(), limit: 514 }.plan()
  expect under.homes_over == 0 and under.blame == []
}

test "a home is blamed only on the street that leads at its loudest wall" {
  plan = terrace().plan()
  expect plan.homes_over == 14 and blame_in(plan) == [(1, 14)]
}

test "of two streets that tie at a wall, the lower number is blamed" {
  expect blame_in(between_two_streets().plan()) == [(1, 8)]

  barely_louder = Job { ..between_two_streets(), segments: [street(2, 50, 70.01), street(1, 0)] }
  expect blame_in(barely_louder.plan()) == [(1, 8)]
}

test "of two walls that tie, the first that's listed decides the blame" {
  job = Job { ..terrace(), segments: [street(1, 0), street(2, 62)], homes: [homes_at(10, [1, 0])] }
  expect blame_in(job.plan()) == [(2, 10)]
}

test "the blame goes by count and then by number, and leaves out a street with no homes" {
  expect blame_in(far_apart([5, 10, 10, 0]).plan()) == [(2, 10), (3, 10), (1, 5)]
}

test "if no street is loud enough to be listed, the lowest number that arrives is blamed" {
  (closed, out_of_reach) = (street(1, 0, -F64.infinity()), street(2, 600))
  faint: List<Segment> = [street(5, 0, 18.0), street(4, 50, 18.0), street(3, 0, -20.0)]
  job = Job { ..one_street(), segments: faint + [closed, out_of_reach], limit: 1 }
  expect Scene.new(job.segments, [], [], 500.0).listen(job.points, by_night, 9)[0].leading == []
  expect blame_in(job.plan()) == [(3, 10)]
}

test "a measure that ends on the limit, as reported, is worth nothing" {
  (indicator, limit) = each((Indicator.night, 500), (Indicator.lden, 600))
  job = Job {
    ..one_street(),
    indicator,
    limit,
    measures: [measure([1], 13, 1), measure([1], 14, 5)],
    budget: 5,
  }

  plan = job.plan()
  expect plan.homes_over == 10 and blame_in(plan) == [(1, 10)] and plan.worths == [0, 10]
  expect steps_in(plan) == [(1, 10)] and plan.spent == 5 and plan.homes_still_over == 0
  expect ends_in(plan) == [(0, limit - 1)]
}

test "a measure that the budget doesn't cover has its worth, and isn't taken" {
  measures: List<Measure> = [measure([1], 13, 1), measure([1], 14, 5)]
  plan = Job { ..one_street(), measures, budget: each(0, 4) }.plan()
  expect plan.worths == [0, 10] and plan.steps == [] and plan.spent == 0
  expect plan.homes_still_over == 10 and ends_in(plan) == [(0, 513)]
}

test "a home is only brought under when its other wall is too" {
  job = Job { ..terrace(), measures: [measure([1], 60, 1), measure([2], 60, 1)] }
  one = Job { ..job, budget: 1 }.plan()
  expect one.worths == [4, 0] and steps_in(one) == [(0, 4)]
  expect ends_in(one) == [(1, 513), (0, 473)]

  both = Job { ..job, budget: 2 }.plan()
  expect steps_in(both) == [(0, 4), (1, 10)] and ends_in(both) == [(0, 473), (0, 473)]
}

test "streets that help only together have to be in one measure" {
  apart = Job { ..between_two_streets(), measures: [measure([1], 60, 1), measure([2], 60, 1)] }
  expect apart.plan().worths == [0, 0] and apart.plan().steps == []
  expect ends_in(apart.plan()) == [(0, 543)]

  together = Job { ..apart, measures: apart.measures + [measure([2, 1], 60, 2)] }.plan()
  expect together.worths == [0, 0, 8] and steps_in(together) == [(2, 8)]
  expect together.spent == 2 and ends_in(together) == [(0, 483)]
}

test "cuts to one street don't add up" {
  plan = Job {
    segments: [street(1, 0)],
    points: [window(25), window(15)],
    homes: [homes_at(10, [0]), homes_at(2, [1])],
    measures: [measure([1], 30, 1), measure([1, 1], 30, 1), measure([1], 50, 4)],
  }.plan()

  expect plan.worths == [10, 10, 12] and steps_in(plan) == [(0, 10), (2, 2)]
  expect replaced_in(plan) == [0] and plan.spent == 4 and ends_in(plan) == [(0, 463), (1, 491)]
}

test "a larger cut replaces a smaller one, which stays in the list with its homes" {
  // A budget of 4 only covers the larger cut with what it gives back.
  plan = two_cuts(each(9, 4)).plan()
  expect plan.homes_over == 12 and blame_in(plan) == [(1, 12)] and plan.worths == [10, 12]
  expect steps_in(plan) == [(0, 10), (1, 2)] and replaced_in(plan) == [0]
  expect plan.spent == 4 and plan.homes_still_over == 0 and ends_in(plan) == [(0, 463), (1, 491)]
}

test "a larger cut isn't taken if the budget is short even with what it gives back" {
  plan = two_cuts(3).plan()
  expect plan.worths == [10, 12] and steps_in(plan) == [(0, 10)] and replaced_in(plan) == []
  expect plan.spent == 1 and plan.homes_still_over == 2 and ends_in(plan) == [(0, 483), (1, 511)]
}

test "a replaced step's cost is spent again" {
  job = two_cuts(7, [(2, 25, 1)], [measure([2], 30, 3)])
  plan = job.plan()
  expect steps_in(plan) == [(0, 10), (1, 2), (2, 1)] and replaced_in(plan) == [0]
  expect plan.spent == 7 and plan.homes_still_over == 0

  short = Job { ..job, budget: 6 }.plan()
  expect steps_in(short) == [(0, 10), (1, 2)] and replaced_in(short) == [0]
  expect short.spent == 4 and short.homes_still_over == 1
}

test "a step is replaced in its turn, and each cost comes back once" {
  job = two_cuts(9, [(1, 10, 1)], [measure([1], 70, 9)])
  plan = job.plan()
  expect steps_in(plan) == [(0, 10), (1, 2), (2, 1)] and replaced_in(plan) == [0, 1]
  expect plan.spent == 9 and ends_in(plan) == [(0, 443), (1, 471), (2, 490)]

  short = Job { ..job, budget: 8 }.plan()
  expect steps_in(short) == [(0, 10), (1, 2)] and replaced_in(short) == [0]
  expect short.spent == 4 and short.homes_still_over == 1
}

test "an equal cut replaces two steps at once" {
  measures: List<Measure> = [measure([1], 30, 1), measure([2], 30, 1), measure([1, 2, 3], 30, 5)]
  plan = district([(1, 25, 10), (2, 25, 8), (3, 25, 2)], measures, 5).plan()
  expect steps_in(plan) == [(0, 10), (1, 8), (2, 2)] and replaced_in(plan) == [0, 1]
  expect plan.spent == 5 and ends_in(plan) == [(0, 483), (1, 483), (2, 483)]
}

test "a step's cost comes back once, however many of its streets are named, and however often" {
  measures: List<Measure> = [measure([1, 2, 1], 30, 2), measure([2, 1, 2], 50, 6)]
  job = district([(1, 25, 10), (1, 15, 2)], measures, 6)
  expect replaced_in(job.plan()) == [0] and job.plan().spent == 6
  expect steps_in(Job { ..job, budget: 5 }.plan()) == [(0, 10)]
}

test "measures are compared by their full cost, whatever they give back" {
  plan = two_cuts(6, [(2, 25, 3)], [measure([2], 30, 5)]).plan()
  expect steps_in(plan) == [(0, 10), (2, 3)] and replaced_in(plan) == []
  expect plan.spent == 6 and plan.homes_still_over == 2
}

test "a tie goes to more homes and then to the first, even if it needs what it gives back" {
  (small, large, other) = (measure([1], 30, 1), measure([1], 50, 4), measure([2], 30, 2))
  fewer = district([(1, 25, 10), (1, 15, 2), (2, 25, 1)], [small, other, large], 4)
  expect steps_in(fewer.plan()) == [(0, 10), (2, 2)]

  // Both of these are covered only with a refund.
  same = Job { ..fewer, measures: [small, measure([1], 60, 4), large] }
  expect steps_in(same.plan()) == [(0, 10), (1, 2)]
}

test "a smaller cut replaces nothing" {
  job = district([(1, 25, 10), (2, 25, 2)], [measure([1], 50, 1), measure([1, 2], 30, 4)], 5)
  plan = job.plan()
  expect steps_in(plan) == [(0, 10), (1, 2)] and replaced_in(plan) == []
  expect plan.spent == 5 and ends_in(plan) == [(0, 463), (1, 483)]

  short = Job { ..job, budget: 4 }.plan()
  expect steps_in(short) == [(0, 10)] and replaced_in(short) == []
  expect short.spent == 1 and short.homes_still_over == 2
}

test "a step for two streets stays until neither needs it" {
  measures: List<Measure> = [measure([1, 2], 30, 1), measure([1], 50, 4), measure([2], 50, 5)]
  job = district([(1, 25, 10), (2, 25, 10), (1, 15, 2), (2, 15, 1)], measures, 5)
  one = job.plan()
  expect steps_in(one) == [(0, 20), (1, 2)] and replaced_in(one) == []
  expect one.spent == 5 and ends_in(one) == [(0, 463), (1, 483), (2, 491), (3, 511)]

  // While street 2 needs the first step, that gives nothing back.
  expect steps_in(Job { ..job, budget: 4 }.plan()) == [(0, 20)]

  both = Job { ..job, budget: 9 }.plan()
  expect steps_in(both) == [(0, 20), (1, 2), (2, 1)] and replaced_in(both) == [0]
  expect both.spent == 9 and both.homes_still_over == 0
}

test "a step for two streets is replaced if an earlier step does its work on the other" {
  measures: List<Measure> = [measure([1, 3], 30, 1), measure([1, 2], 30, 2), measure([2], 50, 9)]
  plan = district([(3, 25, 10), (2, 25, 5), (2, 15, 1)], measures, 12).plan()
  expect steps_in(plan) == [(0, 10), (1, 5), (2, 1)] and replaced_in(plan) == [1]
  expect plan.spent == 10 and plan.homes_still_over == 0
}

test "of two steps that a street needs one of, only the earlier is replaced" {
  measures: List<Measure> = [
    measure([1, 2], 30, 1),
    measure([1, 3], 30, 2),
    measure([4, 3, 2], 30, 9),
  ]

  job = district([(1, 25, 3), (2, 25, 10), (3, 25, 5), (4, 25, 1)], measures, 11)
  expect steps_in(Job { ..job, budget: 10 }.plan()) == [(0, 13), (1, 5)]

  plan = job.plan()
  expect steps_in(plan) == [(0, 13), (1, 5), (2, 1)] and replaced_in(plan) == [0]
  expect plan.spent == 11 and plan.homes_still_over == 0
}

test "each step takes the most homes for the cost that the rest of the budget covers" {
  measures = [(1, 10), (2, 4), (3, 3), (4, 2)].map(((source, cost)) => measure([source], 30, cost))
  plan = Job { ..far_apart([30, 20, 12, 3]), measures, budget: 10 }.plan()
  expect plan.homes_over == 65 and plan.worths == [30, 20, 12, 3]
  expect steps_in(plan) == [(1, 20), (2, 12), (3, 3)]
  expect plan.spent == 9 and plan.homes_still_over == 30
  expect ends_in(plan) == [(0, 513), (1, 483), (2, 483), (3, 483)]
}

test "a tie goes to more homes, and then to the first measure" {
  measures = [(1, 1), (3, 2), (2, 2), (4, 1)].map(((source, cost)) => measure([source], 30, cost))
  plan = Job { ..far_apart([5, 10, 10, 0]), measures }.plan()
  expect steps_in(plan) == [(1, 10), (2, 10), (0, 5)]
  expect plan.spent == 5 and plan.homes_still_over == 0 and ends_in(plan)[3] == (3, 513)
}

test "homes for the cost are compared exactly, where floats would tie" {
  most = Int(u32.max_value())
  measures: List<Measure> = [measure([1], 30, 232 * most - 1), measure([2], 30, 232 * most - 233)]
  job = Job { ..far_apart([u32(most), u32(most - 1)]), measures, budget: 1_000_000_000_000 }
  expect F64(most) / F64(measures[0].cost) == F64(most - 1) / F64(measures[1].cost)
  expect steps_in(job.plan()) == [(1, most - 1)]
}

test "the largest cut to the loudest street leaves a faint one's share exact" {
  job = Job { ..one_street(), points: [window(0)], measures: [measure([1], 1300, 1)] }
  (loudest, faint) = (Segment { ..street(1, 0), night: 130.0 }, street(2, 0, 10.0))
  plan = Job { ..job, segments: List.filled(20, loudest) + [faint] }.plan()
  rebuilt = Job { ..job, segments: List.filled(20, street(1, 0, 0.0)) + [faint] }.plan()
  expect steps_in(plan) == [(0, 10)] and rebuilt.steps == []
  expect ends_in(plan) == [(0, 61)] and ends_in(rebuilt) == [(0, 61)]
}

test "a plan can have no measures, no homes or no streets" {
  idle = one_street().plan()
  expect idle.worths == [] and idle.homes_still_over == 10 and ends_in(idle) == [(0, 513)]

  empty = Job { ..one_street(), homes: [], measures: [measure([1], 30, 1)] }.plan()
  expect empty.homes_over == 0 and empty.worths == [0] and empty.steps == []

  silent = Job { ..one_street(), segments: [], limit: 1 }.plan()
  expect silent.homes_over == 0 and ends_in(silent) == [(0, 0)]
}

test "points and homes are refused as they are for a census" {
  expect Job { ..terrace(), points: [window(25), window(37), window(30)] }.refusal()
    == "listener 2 is inside a building, or on its outline"
  expect Job { ..one_street(), points: [listener(0, 25, -1)] }.refusal()
    == "listener 0 has a height that isn't a number from 0 to 1e8 meters"
  expect Job { ..one_street(), homes: [homes_at(1, [0]), homes_at(0, [])] }.refusal()
    == "group of homes 1 has no listening point"
  expect Job { ..one_street(), homes: [homes_at(1, [0, each(-1, 1)])] }.refusal()
    == "group of homes 0 has a listening point with no reading"
}

test "a plan checks its points, its homes, the limit, its measures and the budget, in that order" {
  var job = Job {
    segments: [street(1, 0)],
    points: [window(25), listener(0, 25, -1)],
    homes: [homes_at(10, [0]), homes_at(1, [])],
    limit: 0,
    measures: [measure([9], 30, 1)],
    budget: -1,
  }

  expect job.refusal() == "listener 1 has a height that isn't a number from 0 to 1e8 meters"
  job.points.truncate(1)
  expect job.refusal() == "group of homes 1 has no listening point"
  job.homes.truncate(1)
  expect job.refusal() == "the limit isn't from 1 to 1300 tenths of a dB"
  job.limit = 500
  expect job.refusal() == "measure 0 names a source that no segment has"
  job.measures = [measure([1], 30, 1)]
  expect job.refusal() == "the budget isn't from 0 to 1e12"
  job.budget = 1
  expect steps_in(job.plan()) == [(0, 10)] and ends_in(job.plan()) == [(0, 483)]
}

test "a limit is from 1 to 1300 tenths" {
  expect Job { ..one_street(), limit: each(1, 1300) }.refusal() == "accepted"
  expect Job { ..one_street(), limit: each(Int.min_value(), 0, 1301) }.refusal()
    == "the limit isn't from 1 to 1300 tenths of a dB"
}

test "a budget is from 0 to 10^12" {
  expect Job { ..one_street(), budget: each(0, 1_000_000_000_000) }.refusal() == "accepted"
  expect Job { ..one_street(), budget: each(-1, 1_000_000_000_001) }.refusal()
    == "the budget isn't from 0 to 1e12"
}

fn refusal_of_second(second: Measure) -> Text {
  Job { ..one_street(), measures: [measure([1], 13, 1), second] }.refusal()
}

test refusal_of_second {
  measure([1], 1, 1)                    => "accepted"
  measure([1], 1300, 1_000_000_000_000) => "accepted"
  measure([9], 14, 5)                   => "measure 1 names a source that no segment has"
  measure([1, 9], 14, 5)                => "measure 1 names a source that no segment has"
  measure([], 14, 5)                    => "measure 1 has no source"
  measure([1], 0, 5)                    => "measure 1 has a cut that isn't from 1 to 1300 tenths of a dB"
  measure([1], 1301, 5)                 => "measure 1 has a cut that isn't from 1 to 1300 tenths of a dB"
  measure([1], 14, 0)                   => "measure 1 has a cost that isn't from 1 to 1e12"
  measure([1], 14, 1_000_000_000_001)   => "measure 1 has a cost that isn't from 1 to 1e12"
}
