// Maps a made-up city of BLOCKS by BLOCKS blocks, plans how to quiet it, and prints how long each
// call took.
// Usage: city BLOCKS
#include "noise.h"
#include <assert.h>
#include <math.h>
#include <stdio.h>
#include <stdlib.h>
#include <time.h>

// A block is 100 m square, with 3 by 3 houses, and a street along two of its sides.
enum { BLOCK = 100, ROW = 3, HOUSES = ROW * ROW, CUTS = 4, HOMES_PER_HOUSE = 6 };

// The grid is turned, so that it doesn't favor the library's index, and lies at UTM coordinates.
static noise_Point on_map(double x, double y) {
  return (noise_Point){500000 + x * cos(0.5) - y * sin(0.5), 5800000 + x * sin(0.5) + y * cos(0.5)};
}

static noise_Segment street(int number, noise_Point start, noise_Point end) {
  double day = number % 10 < 2 ? 84 : 68;
  return (noise_Segment){.source = number, .start = start, .end = end, .height = 0.5,
                         .day = day, .evening = day - 3, .night = day - 8};
}

static double lap(void) {
  static double before;
  struct timespec now;
  clock_gettime(CLOCK_MONOTONIC, &now);
  double seconds = now.tv_sec + now.tv_nsec / 1e9, elapsed = seconds - before;
  before = seconds;
  return elapsed;
}

// Each street can have any of three measures.
static noise_ActionPlan plan_for(const noise_Scene *scene, noise_ListenerSlice listeners, noise_HomesSlice homes,
                                 int64_t limit, size_t street_count, int64_t budget) {
  int64_t *streets = calloc(street_count, sizeof *streets);
  noise_Measure *measures = calloc(street_count * 3, sizeof *measures);
  assert(streets && measures);
  for (size_t at = 0; at < street_count * 3; at++) {
    static const int64_t cuts[] = {20, 40, 70}, costs[] = {100, 400, 1500};
    streets[at / 3] = at / 3;
    measures[at] = (noise_Measure){.sources = {&streets[at / 3], 1, 0}, .cut = cuts[at % 3], .cost = costs[at % 3]};
  }

  noise_ActionPlanOrProblem plan = noise_Scene_plan(scene, listeners, homes, noise_Indicator_lden, limit,
                                                    (noise_MeasureSlice){measures, street_count * 3}, budget);
  assert(plan.kind == noise_ActionPlanOrProblem_ok);
  free(streets), free(measures);
  return plan.ok;
}

int main(int argc, char **argv) {
  int blocks = argc == 2 ? atoi(argv[1]) : 0;
  if (blocks < 1) return fputs("Usage: city BLOCKS\n", stderr), 2;

  size_t area = (size_t)blocks * blocks, segment_count = 0, house_count = 0;
  noise_Segment *segments = calloc(area * 2 * CUTS, sizeof *segments);
  noise_Building *buildings = calloc(area * HOUSES, sizeof *buildings);
  noise_Homes *homes = calloc(area * HOUSES, sizeof *homes);
  noise_Point *corners = calloc(area * HOUSES * 4, sizeof *corners);
  noise_Listener *listeners = calloc(area * HOUSES * 4, sizeof *listeners);
  int64_t *numbers = calloc(area * HOUSES * 4, sizeof *numbers);
  assert(segments && buildings && homes && corners && listeners && numbers);

  for (size_t block = 0; block < area; block++) {
    int column = block % blocks, row = block / blocks;
    double left = column * BLOCK, bottom = row * BLOCK;
    for (int cut = 0; cut < CUTS; cut++) {
      double from = cut * BLOCK / CUTS, to = from + BLOCK / CUTS;
      segments[segment_count++] = street(2 * row, on_map(left + from, bottom), on_map(left + to, bottom));
      segments[segment_count++] = street(2 * column + 1, on_map(left, bottom + from), on_map(left, bottom + to));
    }

    for (int house = 0; house < HOUSES; house++, house_count++) {
      static const int corner[4][2] = {{-1, -1}, {1, -1}, {1, 1}, {-1, 1}};
      static const int front[4][2] = {{0, -1}, {1, 0}, {0, 1}, {-1, 0}};
      double x = left + 22 + 28 * (house % ROW), y = bottom + 22 + 28 * (house / ROW);
      size_t first = house_count * 4;
      for (int side = 0; side < 4; side++) {
        corners[first + side] = on_map(x + 10 * corner[side][0], y + 10 * corner[side][1]);
        listeners[first + side] = (noise_Listener){on_map(x + 10.1 * front[side][0], y + 10.1 * front[side][1]), 4};
        numbers[first + side] = first + side;
      }

      buildings[house_count] = (noise_Building){.outline = {{corners + first, 4, 0}}, .height = 6 + house_count * 7 % 13};
      homes[house_count] = (noise_Homes){.count = HOMES_PER_HOUSE, .listeners = {numbers + first, 4, 0}};
    }
  }

  lap();
  noise_SceneOrProblem scene =
      noise_Scene_new((noise_SegmentSlice){segments, segment_count},
                      (noise_BuildingSlice){buildings, house_count}, (noise_BarrierSlice){NULL, 0}, 500);
  assert(scene.kind == noise_SceneOrProblem_ok);
  printf("%zu segments and %zu buildings: %.2f s\n", segment_count, house_count, lap());

  clock_t start = clock();
  noise_ReadingListOrProblem readings = noise_Scene_listen(
      &scene.ok, (noise_ListenerSlice){listeners, house_count * 4}, noise_Indicator_lden, 3);
  assert(readings.kind == noise_ReadingListOrProblem_ok);
  clock_t listening = clock() - start;
  printf("%zu listening points: %.2f s\n", readings.ok.size, lap());

  int64_t edges[] = {500, 550, 600, 650, 700}, counted = 0, level_sum = 0;
  noise_CensusOrProblem census = noise_count_homes(
      (noise_HomesSlice){homes, house_count}, (noise_ReadingSlice){readings.ok.data, readings.ok.size},
      noise_Indicator_lden, (noise_IntSlice){edges, 5});
  assert(census.kind == noise_CensusOrProblem_ok);
  for (size_t band = 0; band < census.ok.homes_per_band.size; band++) counted += census.ok.homes_per_band.data[band];
  assert(counted == (int64_t)house_count * HOMES_PER_HOUSE);
  printf("%lld homes: %.2f s\n", (long long)counted, lap());

  // This tells whether a change that's meant to be faster gives the same levels.
  for (size_t at = 0; at < readings.ok.size; at++) level_sum += readings.ok.data[at].levels.lden;
  printf("Sum of the levels: %lld\n", (long long)level_sum);

  // The first budget covers every measure. The second runs short, so refunds have to be worked out.
  int64_t budget = 1000000000000;
  for (int round = 0; round < 2; round++) {
    start = clock();
    noise_ActionPlan plan = plan_for(&scene.ok, (noise_ListenerSlice){listeners, house_count * 4},
                                     (noise_HomesSlice){homes, house_count}, edges[0], 2 * blocks, budget);
    clock_t planning = clock() - start;
    printf("%zu steps that bring %lld of %lld homes under for %lld: %.2f s\n", plan.steps.size,
           (long long)(plan.homes_over - plan.homes_still_over), (long long)plan.homes_over, (long long)plan.spent, lap());
    assert(plan.homes_over == counted - census.ok.homes_per_band.data[0] && plan.spent <= budget);

    // These are processor times, so that a busy machine doesn't matter.
    assert(planning <= 1.5 * listening);

    budget = plan.spent / 2;
    noise_drop_ActionPlan(&plan);
  }

  noise_drop_Census(&census.ok);
  noise_drop_ReadingList(&readings.ok);
  noise_drop_Scene(&scene.ok);
  free(segments), free(buildings), free(homes), free(corners), free(listeners), free(numbers);
}
