// Tests how long plans take for regions of many streets, which are out of each other's reach.
#include "noise.h"
#include <assert.h>
#include <stdio.h>
#include <time.h>

enum { TRAM = 0, MAX_STREETS = 20001, MAX_EACH = 10 * MAX_STREETS };

// There's one region at a time. Its streets are sources 1 and up.
static struct { size_t streets, segments, groups, measures, numbers; } used;
static noise_Segment segments[2 * MAX_STREETS];
static noise_Listener points[MAX_EACH];
static noise_Homes groups[MAX_EACH];
static noise_Measure measures[MAX_EACH];
static int64_t numbers[6 * MAX_EACH];

static void clear(void) { used.streets = used.segments = used.groups = used.measures = used.numbers = 0; }

static noise_IntList range(int64_t first, int64_t last) {
  noise_IntList list = {numbers + used.numbers, last - first + 1, 0};
  while (first <= last) numbers[used.numbers++] = first++;
  return list;
}

static noise_IntList only(int64_t number) { return range(number, number); }

static noise_IntList pair(int64_t one, int64_t other) {
  noise_IntList list = range(one, one + 1);
  list.data[1] = other;
  return list;
}

// Segments and homes go by the latest street.
static void add_segment(int64_t source, double y, double night) {
  double x = 2000.0 * used.streets;
  segments[used.segments++] =
      (noise_Segment){.source = source, .start = {x - 50, y}, .end = {x + 50, y}, .height = 0.5, .night = night};
}

static int64_t add_street(void) {
  add_segment(++used.streets, 0, 70);
  return used.streets;
}

static void add_homes(uint32_t count, double y) {
  points[used.groups] = (noise_Listener){{2000.0 * used.streets, y}, 4};
  groups[used.groups] = (noise_Homes){.count = count, .listeners = only(used.groups)};
  used.groups++;
}

static void add_measure(noise_IntList sources, int64_t cut, int64_t cost) {
  measures[used.measures++] = (noise_Measure){.sources = sources, .cut = cut, .cost = cost};
}

// It's the processor time of all the cores together, so that a busy machine doesn't matter.
typedef struct { noise_ActionPlan plan; double seconds; } Timed;

static Timed plan_for(int64_t budget) {
  noise_SceneOrProblem scene = noise_Scene_new((noise_SegmentSlice){segments, used.segments}, (noise_BuildingSlice){NULL, 0},
                                               (noise_BarrierSlice){NULL, 0}, 500);
  assert(scene.kind == noise_SceneOrProblem_ok);

  clock_t start = clock();
  noise_ActionPlanOrProblem plan =
      noise_Scene_plan(&scene.ok, (noise_ListenerSlice){points, used.groups}, (noise_HomesSlice){groups, used.groups},
                       noise_Indicator_night, 500, (noise_MeasureSlice){measures, used.measures}, budget);
  assert(plan.kind == noise_ActionPlanOrProblem_ok);
  double seconds = (double)(clock() - start) / CLOCKS_PER_SEC;
  noise_drop_Scene(&scene.ok);
  return (Timed){plan.ok, seconds};
}

static void expect_same_steps(noise_StepList one, noise_StepList other) {
  assert(one.size == other.size);
  for (size_t at = 0; at < one.size; at++) {
    noise_Step a = one.data[at], b = other.data[at];
    assert(a.measure == b.measure && a.homes == b.homes && a.is_replaced == b.is_replaced);
  }
}

static void expect_steps_of_ten_homes(noise_StepList steps, size_t count) {
  assert(steps.size == count);
  for (size_t at = 0; at < count; at++) assert(steps.data[at].homes == 10 && !steps.data[at].is_replaced);
}

static int failures;

static void report(const char *name, double seconds, double limit) {
  printf("%s: %.2f s, %s %.2f s.\n", name, seconds, seconds <= limit ? "within" : "which is OVER", limit);
  failures += seconds > limit;
}

static void test_a_measure_that_is_never_covered(void) {
  clear();
  while (used.streets < 2000) {
    add_measure(pair(add_street(), TRAM), 30, 100);
    add_segment(TRAM, 50, 66);
    add_homes(10, 25), add_homes(10, -15);
  }

  Timed without = plan_for(150000);
  expect_steps_of_ten_homes(without.plan.steps, 1500);
  assert(without.plan.spent == 150000 && without.plan.homes_over == 40000 && without.plan.homes_still_over == 25000);

  add_measure(range(1, 2000), 60, 160000);
  Timed with = plan_for(150000);
  expect_same_steps(with.plan.steps, without.plan.steps);
  report("A measure that's never covered", with.seconds, without.seconds < 1 ? 2 : 2 * without.seconds);
  noise_drop_ActionPlan(&without.plan), noise_drop_ActionPlan(&with.plan);
}

static void test_forty_of_them(void) {
  clear();
  while (used.streets < 20000) add_measure(only(add_street()), 30, 100), add_homes(10, 25);
  for (int at = 0; at < 40; at++) add_measure(range(1, 20000), 30 + at, 20000 * (60 + at));

  Timed timed = plan_for(1000000);
  expect_steps_of_ten_homes(timed.plan.steps, 10000);
  assert(timed.plan.spent == 1000000 && timed.plan.homes_still_over == 100000);
  for (int at = 0; at < 40; at++) assert(timed.plan.worths.data[20000 + at] == 200000);
  report("Forty of them", timed.seconds, 15);
  noise_drop_ActionPlan(&timed.plan);
}

int main(void) {
  test_a_measure_that_is_never_covered();
  test_forty_of_them();
  return failures > 0;
}
