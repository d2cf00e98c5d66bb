// Compares action plans with the slow way of making one, which lowers the sources in the data,
// builds the scene again and counts, for every measure at every step.

import random
import /noise { Scene }
import /src/action_plan { ActionPlan }
import /src/census { Census, Homes, Loudest, count_homes }
import /src/decibels { Indicator }
import /src/input { Segment }
import /src/measures { Measure }
import /src/planner { Step }
import /src/readings { Reading }
import /src/records { block, listener, number_of, road }
import /src/survey { Blame }
import ./jobs { Job }

const reach = 90.0

fn changed_by(segment: Segment, decibels: F64) -> Segment {
  Segment {
    ..segment,
    day: segment.day + decibels,
    evening: segment.evening + decibels,
    night: segment.night + decibels,
  }
}

fn Job.readings_of(self, segments: [Segment]) -> List<Reading> {
  Scene.new(segments, @buildings, [], @reach).listen(@points, number_of(@indicator), 1)
}

// Returns each segment's cut.
fn Job.cuts_from(self, taken: [Measure]) -> List<Int> {
  @segments.map(segment => {
    cuts = taken.filter(measure => measure.sources.has(segment.source)).map(measure => measure.cut)
    cuts.max() else 0
  })
}

fn Job.census_after(self, taken: [Measure]) -> Census {
  cuts = @cuts_from(taken)
  segments = List.filled_by(cuts.size, at => changed_by(@segments[at], -F64(cuts[at]) / 10.0))
  count_homes(@homes, @readings_of(segments), number_of(@indicator), [@limit])
}

fn Job.over_after(self, taken: [Measure]) -> Int { @census_after(taken).homes_per_band[1] }

// Where no source is listed, each that arrives is heard once it's alone and much louder.
fn Job.culprit_at(self, point: Int) -> Int {
  if @readings_of(@segments)[point].leading.first() is some(leader) { return leader.source }
  arriving = @segments.filter(segment => {
    @readings_of([changed_by(segment, 45.0)])[point].levels.at(@indicator) > 0
  })

  arriving.map(segment => segment.source).min() else panic("something is heard")
}

fn Job.slow_blame(self) -> List<Blame> {
  var counts = Map<Int, Int>()
  for at, exposure in @census_after([]).exposures {
    if exposure.band == 1 {
      counts.get_or_insert(@culprit_at(exposure.listener), 0) += @homes[at].count
    }
  }

  blame = counts.map((source, homes) => Blame { source, homes })
  blame.filter(one => one.homes > 0).sorted_by(one => (-one.homes, one.source))
}

// Every cost divides this, so homes for the cost is a whole number of its parts.
const common_cost = 840

// The measures that are carried out.
fn Job.kept(self, steps: [Step]) -> List<Measure> {
  steps.filter(step => not step.is_replaced).map(step => @measures[step.measure])
}

fn Job.cost_of(self, steps: [Step]) -> Int { @kept(steps).sum(measure => measure.cost) }

// Adds a step, and replaces by hand each earlier one whose cut it matches on some street. One
// is put back if any street would get a smaller cut without it.
fn Job.with_step(self, earlier: [Step], next: Step) -> List<Step> {
  var steps = earlier + [next]
  for at, step in earlier {
    (before, after) = (@measures[step.measure], @measures[next.measure])
    if after.cut >= before.cut and before.sources.any(source => after.sources.has(source)) {
      cuts = @cuts_from(@kept(steps))
      steps[at].is_replaced = true
      if @cuts_from(@kept(steps)) != cuts { steps[at].is_replaced = false }
    }
  }

  steps
}

fn Job.slow_step(self, earlier: [Step]) -> Step? {
  taken = @kept(earlier)
  over = @over_after(taken)
  steps = List.filled_by(@measures.size, measure => {
    Step { measure, homes: over - @over_after(taken + [@measures[measure]]), is_replaced: false }
  })

  steps
    .filter(step => step.homes > 0 and @cost_of(@with_step(earlier, step)) <= @budget)
    .max_by(
      step => (step.homes * common_cost / @measures[step.measure].cost, step.homes, -step.measure)
    )
}

fn Job.slow_plan(self) -> ActionPlan {
  var steps = List<Step>()
  while @slow_step(steps) is some(step) { steps = @with_step(steps, step) }

  (homes_over, taken) = (@over_after([]), @kept(steps))
  ActionPlan {
    homes_over,
    blame: @slow_blame(),
    worths: @measures.map(measure => homes_over - @over_after([measure])),
    steps,
    spent: @cost_of(steps),
    homes_still_over: @over_after(taken),
    loudest_after: @census_after(taken).exposures
      .map(exposure => Loudest { listener: exposure.listener, level: exposure.level }),
  }
}

// Streets run along a coarse grid at a few powers, so that sources, walls and measures often tie.
fn some_street(edit rng: random.Rng, day: F64) -> Segment {
  (source, across, from) = (rng.below(6) - 2, rng.below(3) * 60 - 60, rng.below(2) * 60 - 60)
  power = day - F64(rng.below(3) * 2)
  street = if rng.below(2) == 0 {
    road(source, (from, across), (from + 60, across), power)
  } else {
    road(source, (across, from), (across, from + 60), power)
  }

  if rng.below(6) == 0 { Segment { ..street, night: -F64.infinity() } } else { street }
}

fn some_measure(edit rng: random.Rng, segments: [Segment]) -> Measure {
  Measure {
    sources: List.filled_by(1 + rng.below(3), _ => segments[rng.below(segments.size)].source),
    cut: 1 + rng.below(if rng.below(5) == 0 { 1300 } else { 80 }),
    cost: 1 + rng.below(4),
  }
}

// Two houses with a point at each wall. The limit is at most 4 dB under the level at one of them.
fn some_job(seed: Int, day: F64) -> Job {
  var rng = random.new(seed)
  segments = List.filled_by(8, _ => some_street(edit rng, day))
  points = [-30, 30].flat_map(middle => {
    [(-11, 0), (11, 0), (0, -11), (0, 11)].map(((x, y)) => listener(middle + x, middle + y, 4))
  })

  job = Job {
    segments,
    buildings: [block((-40, -40), (-20, -20), 5), block((20, 20), (40, 40), 12)],
    reach,
    points,
    homes: List.filled_by(10, _ => Homes {
      count: u32(rng.below(5)),
      listeners: List.filled_by(1 + rng.below(3), _ => rng.below(points.size)),
    }),
    indicator: Indicator.all[rng.below(4)],
    limit: 1,
    measures: List.filled_by(8, _ => some_measure(edit rng, segments)),
    budget: rng.below(16),
  }

  level = job.readings_of(segments)[rng.below(points.size)].levels.at(job.indicator)
  Job { ..job, limit: max(level - rng.below(41), 1) }
}

test "a plan is what lowering the sources and building the scene again gives" {
  job = some_job(each(0..150), 80.0)
  expect job.plan() == job.slow_plan()
}

test "a plan for streets that can barely be heard is what building the scene again gives" {
  job = some_job(each(150..300), 36.0)
  expect job.plan() == job.slow_plan()
}

test "the random jobs have long plans, gains that earlier steps raise, and unlisted culprits" {
  plans = List.filled_by(150, seed => some_job(seed, 80.0).plan())
  expect plans.any(plan => plan.steps.size >= 4)
  expect plans.any(plan => plan.steps.any(step => step.homes > plan.worths[step.measure]))

  faint = List.filled_by(150, seed => some_job(150 + seed, 36.0))
  expect faint.any(job => {
    readings = job.readings_of(job.segments)
    job.census_after([]).exposures
      .any(one => one.band == 1 and readings[one.listener].leading == [])
  })
}

// Five streets that are out of each other's reach, each with homes at four distances. The measures
// overlap, and cost more for a larger cut, so steps are often replaced.
fn overlapping_job(seed: Int) -> Job {
  var rng = random.new(seed)
  Job {
    segments: List.filled_by(5, at => road(at, (at * 500 - 50, 0), (at * 500 + 50, 0))),
    reach,
    points: List.filled_by(20, at => listener(at / 4 * 500, [25, 20, 15, 10][at % 4], 4)),
    homes: List.filled_by(20, at => Homes {
      count: u32(rng.below([40, 9, 4, 3][at % 4])),
      listeners: [at],
    }),
    indicator: :night,
    limit: 500,
    measures: List.filled_by(12, _ => {
      size = 1 + rng.below(4)
      Measure {
        sources: List.filled_by(1 + rng.below(3), _ => rng.below(5)),
        cut: 2 + size * 15,
        cost: size * 2 - rng.below(2),
      }
    }),
    budget: rng.below(25),
  }
}

test "a plan whose measures overlap is what replacing steps by hand gives" {
  job = overlapping_job(each(0..300))
  expect job.plan() == job.slow_plan()
}

test "a plan pays for no step that its streets could do without" {
  job = overlapping_job(each(0..300))
  kept = job.kept(job.plan().steps)
  for at in 0..kept.size {
    expect job.cuts_from(kept[..at] + kept[at + 1..]) != job.cuts_from(kept)
  }
}

test "overlapping measures replace many steps, and some are covered only by what they give back" {
  var replaced = 0, refunded = 0
  for seed in 0..300 {
    job = overlapping_job(seed)
    var steps = List<Step>()
    for step in job.plan().steps {
      if job.cost_of(steps) + job.measures[step.measure].cost > job.budget { refunded += 1 }
      steps = job.with_step(steps, Step { ..step, is_replaced: false })
    }

    replaced += steps.count(step => step.is_replaced)
  }

  expect replaced >= 200 and refunded >= 50
}

test "any homes, limit, measure and budget give a plan or a problem, and never a panic" (
  group: Homes,
  limit: Int,
  measure: Measure,
  budget: Int,
) {
  good = some_job(0, 80.0)
  jobs = [
    Job { ..good, homes: good.homes + [group] },
    Job { ..good, limit },
    Job { ..good, measures: good.measures + [measure] },
    Job { ..good, measures: good.measures.map(one => Measure { ..measure, sources: one.sources }) },
    Job { ..good, budget },
  ]

  for job in jobs {
    plan = job.plan() catch _ { continue }
    expect plan.spent <= job.budget and plan.homes_over == job.over_after([])
  }
}
