// Tests that no bytes in any argument or record end the process, so long as pointers and sizes are true.
// A test in Stet can't, since it can only make values that fit their types.
#include "noise.h"
#include <assert.h>
#include <stdio.h>

typedef struct {
  noise_Segment segment;
  noise_Point corners[3], yard[3], ends[2];
  noise_Building building;
  noise_Barrier barrier;
  noise_Listener listener;
  noise_Reading reading;
  noise_Homes homes;
  noise_Measure measure;
  noise_Indicator indicator;
  double reach;
  uint32_t leaders;
  int64_t wall, source, edge, limit, budget;
} Job;

static const Job good = {
    .segment = {.start = {-50, 0}, .end = {50, 0}, .height = 0.5, .day = 80, .evening = 75, .night = 70},
    .corners = {{10, 5}, {40, 5}, {40, 35}}, .yard = {{25, 10}, {35, 10}, {35, 20}}, .building = {.height = 9},
    .ends = {{-50, 5}, {-20, 5}}, .barrier = {.height = 3}, .reach = 500,
    .listener = {.at = {0, 25}, .height = 4}, .indicator = noise_Indicator_night, .leaders = 3,
    .homes = {.count = 10}, .measure = {.cut = 30, .cost = 1}, .edge = 480, .limit = 480, .budget = 9};

// Returns how many of the four calls accepted their input.
static int run(Job job) {
  noise_Outline yard = {{job.yard, 3, 0}};
  job.building.outline = (noise_Outline){{job.corners, 3, 0}};
  job.building.courtyards = (noise_OutlineList){&yard, 1, 0};
  job.barrier.points = (noise_PointList){job.ends, 2, 0};
  job.reading.leading = (noise_ContributionList){NULL, 0, 0};
  job.homes.listeners = (noise_IntList){&job.wall, 1, 0};
  job.measure.sources = (noise_IntList){&job.source, 1, 0};
  noise_ListenerSlice points = {&job.listener, 1};
  noise_HomesSlice homes = {&job.homes, 1};
  int accepted = 0;

  noise_CensusOrProblem census =
      noise_count_homes(homes, (noise_ReadingSlice){&job.reading, 1}, job.indicator, (noise_IntSlice){&job.edge, 1});
  if (census.kind == noise_CensusOrProblem_ok) accepted++, noise_drop_Census(&census.ok);

  noise_SceneOrProblem scene = noise_Scene_new((noise_SegmentSlice){&job.segment, 1}, (noise_BuildingSlice){&job.building, 1},
                                               (noise_BarrierSlice){&job.barrier, 1}, job.reach);
  if (scene.kind != noise_SceneOrProblem_ok) return accepted;

  noise_ReadingListOrProblem readings = noise_Scene_listen(&scene.ok, points, job.indicator, job.leaders);
  if (readings.kind == noise_ReadingListOrProblem_ok) accepted++, noise_drop_ReadingList(&readings.ok);

  noise_ActionPlanOrProblem plan =
      noise_Scene_plan(&scene.ok, points, homes, job.indicator, job.limit, (noise_MeasureSlice){&job.measure, 1}, job.budget);
  if (plan.kind == noise_ActionPlanOrProblem_ok) accepted++, noise_drop_ActionPlan(&plan.ok);

  noise_drop_Scene(&scene.ok);
  return accepted + 1;
}

int main(void) {
  assert(run(good) == 4);

  int refused = 0;
  for (size_t at = 0; at < sizeof good; at++) {
    for (int byte = 0; byte < 256; byte++) {
      Job job = good;
      ((unsigned char *)&job)[at] = byte;
      refused += run(job) < 4;
    }
  }

  printf("Of %zu jobs with a byte changed, %d were refused and none ended the process.\n", 256 * sizeof good, refused);
}
