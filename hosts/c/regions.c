// Tests how long plans take for regions of many streets, which are out of each other's reach.
#include "noise.h"
#include <assert.h>
#include <math.h>
#include <stdio.h>
#include <time.h>

enum { TRAM = 0, MAX_STREETS = 20001, MAX_EACH = 10 * MAX_STREETS };

// There's one region at a time. Its streets are sources 1 and up.
static struct { size_t streets, segments, groups, measures, numbers; } used;
static noise_Segment segments[2 * MAX_STREETS];
static noise_Listener points[MAX_EACH];
static noise_Homes groups[MAX_EACH];
static noise_Measure measures[MAX_EACH];
static int64_t numbers[6 * MAX_EACH];

static void clear(void) { used.streets = used.segments = used.groups = used.measures = used.numbers = 0; }

static noise_IntList range(int64_t first, int64_t last) {
  noise_IntList list = {numbers + used.numbers, last - first + 1, 0};
  while (first <= last) numbers[used.numbers++] = first++;
  return list;
}

static noise_IntList only(int64_t number) { return range(number, number); }

static noise_IntList pair(int64_t one, int64_t other) {
  noise_IntList list = range(one, one + 1);
  list.data[1] = other;
  return list;
}

// Segments and homes go by the latest street.
static void add_segment(int64_t source, double y, double night) {
  double x = 2000.0 * used.streets;
  segments[used.segments++] =
      (noise_Segment){.source = source, .start = {x - 50, y}, .end = {x + 50, y}, .height = 0.5, .night = night};
}

static int64_t add_street(void) {
  add_segment(++used.streets, 0, 70);
  return used.streets;
}

static void add_homes(uint32_t count, double y) {
  points[used.groups] = (noise_Listener){{2000.0 * used.streets, y}, 4};
  groups[used.groups] = (noise_Homes){.count = count, .listeners = only(used.groups)};
  used.groups++;
}

static void add_measure(noise_IntList sources, int64_t cut, int64_t cost) {
  measures[used.measures++] = (noise_Measure){.sources = sources, .cut = cut, .cost = cost};
}

// Each of these adds a street, with its homes and measures.
static void one_cut(void) {
  add_measure(only(add_street()), 30, 100);
  add_homes(10, 25);
}

static void rising_cuts(void) {
  noise_IntList street = only(add_street());
  add_measure(street, 20, 100), add_measure(street, 50, 400), add_measure(street, 70, 1500);
  add_homes(4, 25), add_homes(3, 15), add_homes(3, 10);
}

static void with_the_tram(void) {
  add_measure(pair(add_street(), TRAM), 30, 100);
  add_segment(TRAM, 50, 66);
  add_homes(10, 25), add_homes(10, -15);
}

static void with_the_one_before(void) {
  int64_t street = add_street();
  add_measure(pair(street > 1 ? street - 1 : 1, street), 30, 100), add_measure(only(street), 50, 400);
  add_homes(5 + street % 7, 25), add_homes(2, 15);
}

// The dear measure is the better buy. Once the budget is too short for it, there are many cheap steps to go.
static void dear_or_cheap(void) {
  noise_IntList street = only(add_street());
  add_measure(street, 20, 1), add_measure(street, 70, 1000000);
  add_homes(1, 25), add_homes(2000000, 10);
}

// `seconds` is the processor time of all the cores together, so that a busy machine doesn't matter.
// `wait` is the time by the clock, or that if it's less.
typedef struct { noise_ActionPlan plan; double seconds, wait; } Timed;

static double now(void) {
  struct timespec time;
  clock_gettime(CLOCK_MONOTONIC, &time);
  return time.tv_sec + time.tv_nsec / 1e9;
}

static Timed plan_for(int64_t budget) {
  noise_SceneOrProblem scene = noise_Scene_new((noise_SegmentSlice){segments, used.segments}, (noise_BuildingSlice){NULL, 0},
                                               (noise_BarrierSlice){NULL, 0}, 500);
  assert(scene.kind == noise_SceneOrProblem_ok);

  clock_t start = clock();
  double started = now();
  noise_ActionPlanOrProblem plan =
      noise_Scene_plan(&scene.ok, (noise_ListenerSlice){points, used.groups}, (noise_HomesSlice){groups, used.groups},
                       noise_Indicator_night, 500, (noise_MeasureSlice){measures, used.measures}, budget);
  assert(plan.kind == noise_ActionPlanOrProblem_ok);
  double seconds = (double)(clock() - start) / CLOCKS_PER_SEC, wait = fmin(now() - started, seconds);
  noise_drop_Scene(&scene.ok);
  return (Timed){plan.ok, seconds, wait};
}

static void expect_same_steps(noise_StepList one, noise_StepList other) {
  assert(one.size == other.size);
  for (size_t at = 0; at < one.size; at++) {
    noise_Step a = one.data[at], b = other.data[at];
    assert(a.measure == b.measure && a.homes == b.homes && a.is_replaced == b.is_replaced);
  }
}

static void expect_steps_of_ten_homes(noise_StepList steps, size_t count) {
  assert(steps.size == count);
  for (size_t at = 0; at < count; at++) assert(steps.data[at].homes == 10 && !steps.data[at].is_replaced);
}

static int failures;

static void report(const char *name, double seconds, double limit) {
  printf("%s: %.2f s, %s %.2f s.\n", name, seconds, seconds <= limit ? "within" : "which is OVER", limit);
  failures += seconds > limit;
}

static void test_a_measure_that_is_never_covered(void) {
  clear();
  while (used.streets < 2000) with_the_tram();

  Timed without = plan_for(150000);
  expect_steps_of_ten_homes(without.plan.steps, 1500);
  assert(without.plan.spent == 150000 && without.plan.homes_over == 40000 && without.plan.homes_still_over == 25000);

  add_measure(range(1, 2000), 60, 160000);
  Timed with = plan_for(150000);
  expect_same_steps(with.plan.steps, without.plan.steps);
  report("A measure that's never covered", with.wait, fmax(2, 2 * without.wait));
  noise_drop_ActionPlan(&without.plan), noise_drop_ActionPlan(&with.plan);
}

static void test_forty_measures_that_are_never_covered(void) {
  clear();
  while (used.streets < 20000) one_cut();
  for (int at = 0; at < 40; at++) add_measure(range(1, 20000), 30 + at, 20000 * (60 + at));

  Timed timed = plan_for(1000000);
  expect_steps_of_ten_homes(timed.plan.steps, 10000);
  assert(timed.plan.spent == 1000000 && timed.plan.homes_still_over == 100000);
  for (int at = 0; at < 40; at++) assert(timed.plan.worths.data[20000 + at] == 200000);
  report("Forty measures that are never covered", timed.wait, 15);
  noise_drop_ActionPlan(&timed.plan);
}

static void test_a_region_with_60000_steps(void) {
  clear();
  while (used.streets < 20000) {
    noise_IntList street = only(add_street());
    add_measure(street, 20, 100), add_measure(street, 50, 400), add_measure(street, 70, 1500);
    for (int at = 0; at < 10; at++) add_homes(1, (double[]){25, 15, 10}[at % 3]);
  }

  Timed timed = plan_for(1000000000000);
  assert(timed.plan.steps.size == 60000 && timed.plan.spent == 30000000);
  for (size_t at = 0; at < 60000; at++) assert(timed.plan.steps.data[at].is_replaced == (at < 40000));
  assert(timed.plan.homes_over == 200000 && timed.plan.homes_still_over == 0);
  report("A region with 60,000 steps", timed.wait, 5);
  noise_drop_ActionPlan(&timed.plan);
}

// The budget runs out before all the homes are under. `speed_limit` adds a small, cheap cut for all the streets at once.
typedef struct { const char *name; void (*add)(void); int64_t budget_per_street; bool speed_limit; } Kind;

static const Kind kinds[] = {
    {"One cut for each street", one_cut, 50, false},
    {"Cuts that replace each other", rising_cuts, 1000, false},
    {"Measures that overlap", with_the_one_before, 300, false},
    {"Cuts on top of a citywide step", rising_cuts, 1000, true},
    {"Better buys that aren't covered", dear_or_cheap, 500001, false},
};

// Here every home hears a source of every measure.
static const Kind tram_line = {"Measures that share a tram", with_the_tram, 75, false};

// Returns the budget. The last street is an extra one, whose step comes first and costs 1000.
static int64_t draw(Kind kind, size_t streets) {
  clear();
  while (used.streets < streets) kind.add();
  if (kind.speed_limit) add_measure(range(1, streets), 20, streets);
  add_measure(only(add_street()), 30, 1000), add_homes(UINT32_MAX, 25);
  return kind.budget_per_street * streets + 1000;
}

// Half cost more than the budget, and half are covered until the first step. Some leave out a street.
static void add_citywide_measures(size_t streets, int64_t budget) {
  for (int at = 0; at < 8; at++) add_measure(range(1, streets - (at % 3 == 0)), 20 + 10 * at, budget + (at % 2 ? -500 : 500));
}

static void test_citywide_measures_add_little(Kind kind, size_t streets) {
  int64_t budget = draw(kind, streets);
  Timed without = plan_for(budget);
  add_citywide_measures(streets, budget);
  Timed with = plan_for(budget);
  expect_same_steps(with.plan.steps, without.plan.steps);
  report(kind.name, with.seconds, 1.5 * without.seconds + 1);
  noise_drop_ActionPlan(&without.plan), noise_drop_ActionPlan(&with.plan);
}

static double seconds_for(Kind kind, size_t streets) {
  int64_t budget = draw(kind, streets);
  add_citywide_measures(streets, budget);
  Timed timed = plan_for(budget);
  assert(timed.plan.steps.size > streets / 2);
  noise_drop_ActionPlan(&timed.plan);
  return timed.seconds;
}

// If the time grew with the square, one region would take 20 times as long as 20 small ones.
static void test_time_grows_in_step(Kind kind) {
  double in_parts = 0;
  for (int part = 0; part < 20; part++) in_parts += seconds_for(kind, 1000);
  report(kind.name, seconds_for(kind, 20000), 3 * in_parts);
}

int main(void) {
  test_a_measure_that_is_never_covered();
  test_forty_measures_that_are_never_covered();
  test_a_region_with_60000_steps();

  puts("With citywide measures:");
  for (size_t at = 0; at < sizeof kinds / sizeof *kinds; at++) test_citywide_measures_add_little(kinds[at], 8000);
  test_citywide_measures_add_little(tram_line, 1000);

  puts("With 20 times the streets:");
  for (size_t at = 0; at < sizeof kinds / sizeof *kinds; at++) test_time_grows_in_step(kinds[at]);
  return failures > 0;
}
