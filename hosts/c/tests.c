// Tests what only a C caller can: the types, the refusals, and who owns what.
#include "noise.h"
#include <assert.h>
#include <math.h>
#include <pthread.h>
#include <stdio.h>
#include <string.h>

#define COUNT(array) (sizeof(array) / sizeof *(array))

static const noise_Segment high_street = {
    .source = 7, .start = {-50, 0}, .end = {50, 0}, .height = 0, .day = 80, .evening = 75, .night = 70};

// In front of the terrace, and behind it.
static const noise_Listener windows[] = {{.at = {0, 20}, .height = 0}, {.at = {0, 33}, .height = 0}};

// The corners are gone when this returns, so the scene has to have its own copy.
static noise_SceneOrProblem terrace_beside(noise_Segment segment) {
  noise_Point corners[] = {{-60, 22}, {60, 22}, {60, 32}, {-60, 32}};
  noise_Building terrace = {.outline = {{corners, COUNT(corners), 0}}, .height = 12};
  return noise_Scene_new((noise_SegmentSlice){&segment, 1}, (noise_BuildingSlice){&terrace, 1},
                         (noise_BarrierSlice){NULL, 0}, 1000);
}

static noise_ReadingListOrProblem listen_at(const noise_Scene *scene, const noise_Listener *listeners,
                                            size_t count) {
  return noise_Scene_listen(scene, (noise_ListenerSlice){listeners, count}, noise_Indicator_night, 3);
}

static void expect_message(noise_Problem problem, const char *expected) {
  noise_Text message = noise_Problem_message(&problem);
  assert(message.size == strlen(expected) && memcmp(message.data, expected, message.size) == 0);
  noise_drop_Text(&message);
}

static void test_levels(const noise_Scene *scene) {
  noise_ReadingListOrProblem readings = listen_at(scene, windows, COUNT(windows));
  assert(readings.kind == noise_ReadingListOrProblem_ok && readings.ok.size == 2);

  noise_Levels front = readings.ok.data[0].levels;
  assert(front.day == 626 && front.evening == 576 && front.night == 526 && front.lden == 626);
  assert(readings.ok.data[1].levels.day == 396);

  noise_ContributionList behind = readings.ok.data[1].leading;
  assert(behind.size == 1 && behind.data[0].source == 7 && behind.data[0].distance == 33);
  assert(behind.data[0].power == 900 && behind.data[0].distance_loss == 404);
  assert(behind.data[0].shielding_loss == 200 && behind.data[0].level == 296);
  noise_drop_ReadingList(&readings.ok);
}

static void test_census(const noise_Scene *scene) {
  noise_ReadingListOrProblem readings = listen_at(scene, windows, COUNT(windows));
  assert(readings.kind == noise_ReadingListOrProblem_ok);
  noise_ReadingSlice heard = {readings.ok.data, readings.ok.size};

  int64_t both_sides[] = {1, 0}, back_only[] = {1}, missing[] = {2}, edges[] = {450, 500, 550};
  noise_Homes homes[] = {{.count = 8, .listeners = {both_sides, 2, 0}},
                         {.count = 3, .listeners = {back_only, 1, 0}},
                         {.count = 1, .listeners = {missing, 1, 0}}};
  noise_IntSlice bands = {edges, COUNT(edges)};

  noise_CensusOrProblem census =
      noise_count_homes((noise_HomesSlice){homes, 2}, heard, noise_Indicator_night, bands);
  assert(census.kind == noise_CensusOrProblem_ok && census.ok.homes_per_band.size == 4);
  assert(memcmp(census.ok.homes_per_band.data, (int64_t[]){3, 0, 8, 0}, 4 * sizeof(int64_t)) == 0);
  assert(census.ok.exposures.data[0].listener == 0 && census.ok.exposures.data[0].level == 526);
  noise_drop_Census(&census.ok);

  census = noise_count_homes((noise_HomesSlice){homes, 3}, heard, noise_Indicator_night, bands);
  assert(census.kind == noise_CensusOrProblem_failed);
  expect_message(census.failed, "group of homes 2 has a listening point with no reading");
  noise_drop_ReadingList(&readings.ok);
}

// Eight homes face both ways, and three only face the back.
static noise_ActionPlanOrProblem plan_for(const noise_Scene *scene, int64_t limit, int64_t source, int64_t budget) {
  int64_t both_sides[] = {1, 0}, back_only[] = {1}, sources[] = {7, source};
  noise_Homes homes[] = {{.count = 8, .listeners = {both_sides, 2, 0}}, {.count = 3, .listeners = {back_only, 1, 0}}};
  noise_Measure measures[] = {{.sources = {&sources[0], 1, 0}, .cut = 20, .cost = 1},
                              {.sources = {&sources[1], 1, 0}, .cut = 30, .cost = 5}};
  return noise_Scene_plan(scene, (noise_ListenerSlice){windows, COUNT(windows)}, (noise_HomesSlice){homes, COUNT(homes)},
                          noise_Indicator_night, limit, (noise_MeasureSlice){measures, COUNT(measures)}, budget);
}

static void test_plan(const noise_Scene *scene) {
  noise_ActionPlanOrProblem result = plan_for(scene, 500, 7, 9);
  assert(result.kind == noise_ActionPlanOrProblem_ok);

  noise_ActionPlan plan = result.ok;
  assert(plan.homes_over == 8 && plan.spent == 5 && plan.homes_still_over == 0);
  assert(plan.blame.size == 1 && plan.blame.data[0].source == 7 && plan.blame.data[0].homes == 8);
  assert(plan.worths.size == 2 && plan.worths.data[0] == 0 && plan.worths.data[1] == 8);
  assert(plan.steps.size == 1 && plan.steps.data[0].measure == 1 && plan.steps.data[0].homes == 8);
  assert(plan.loudest_after.size == 2);
  assert(plan.loudest_after.data[0].listener == 0 && plan.loudest_after.data[0].level == 496);
  assert(plan.loudest_after.data[1].listener == 1 && plan.loudest_after.data[1].level == 266);
  noise_drop_ActionPlan(&plan);
}

// A small cut brings the back under, and the larger one that the front needs replaces it.
static void test_replaced_step(const noise_Scene *scene) {
  int64_t front[] = {0}, back[] = {1}, source = 7;
  noise_Homes homes[] = {{.count = 2, .listeners = {front, 1, 0}}, {.count = 10, .listeners = {back, 1, 0}}};
  noise_Measure measures[] = {{.sources = {&source, 1, 0}, .cut = 20, .cost = 1},
                              {.sources = {&source, 1, 0}, .cut = 250, .cost = 4}};
  noise_ActionPlanOrProblem result =
      noise_Scene_plan(scene, (noise_ListenerSlice){windows, COUNT(windows)}, (noise_HomesSlice){homes, COUNT(homes)},
                       noise_Indicator_night, 290, (noise_MeasureSlice){measures, COUNT(measures)}, 4);
  assert(result.kind == noise_ActionPlanOrProblem_ok);

  noise_ActionPlan plan = result.ok;
  assert(plan.steps.size == 2 && plan.spent == 4 && plan.homes_still_over == 0);
  assert(plan.steps.data[0].measure == 0 && plan.steps.data[0].homes == 10 && plan.steps.data[0].is_replaced);
  assert(plan.steps.data[1].measure == 1 && plan.steps.data[1].homes == 2 && !plan.steps.data[1].is_replaced);
  noise_drop_ActionPlan(&plan);
}

static void expect_refused(noise_ActionPlanOrProblem result, noise_Part part, const char *message) {
  assert(result.kind == noise_ActionPlanOrProblem_failed && result.failed.part == part);
  expect_message(result.failed, message);
}

static void test_plan_refusals(const noise_Scene *scene) {
  expect_refused(plan_for(scene, 0, 7, 9), noise_Part_limit, "the limit isn't from 1 to 1300 tenths of a dB");
  expect_refused(plan_for(scene, 500, 9, 9), noise_Part_measure, "measure 1 names a source that no segment has");
  expect_refused(plan_for(scene, 500, 7, -1), noise_Part_budget, "the budget isn't from 0 to 1e12");
}

static void test_refusals(const noise_Scene *scene) {
  noise_Segment unmeasured = high_street;
  unmeasured.night = NAN;
  noise_SceneOrProblem refused = terrace_beside(unmeasured);
  assert(refused.kind == noise_SceneOrProblem_failed && refused.failed.fault == noise_Fault_bad_power);
  expect_message(refused.failed, "segment 0 has a sound power that isn't a number up to 130 dB");

  noise_Listener lost[] = {windows[0], {.at = {INFINITY, 0}, .height = 4}};
  noise_ReadingListOrProblem readings = listen_at(scene, lost, COUNT(lost));
  assert(readings.kind == noise_ReadingListOrProblem_failed);
  assert(readings.failed.part == noise_Part_listener && readings.failed.index == 1);

  noise_Listener bedroom = {.at = {0, 25}, .height = 4};
  noise_BoolOrProblem is_indoors = noise_Scene_is_indoors(scene, &bedroom);
  assert(is_indoors.kind == noise_BoolOrProblem_ok && is_indoors.ok);
  readings = listen_at(scene, &bedroom, 1);
  assert(readings.kind == noise_ReadingListOrProblem_failed);
  expect_message(readings.failed, "listener 0 is inside a building, or on its outline");
}

// Everything else is bad too, so the indicator has to be checked first.
static void test_bad_indicator(const noise_Scene *scene, noise_Indicator indicator, const char *message) {
  noise_Listener bedroom = {.at = {0, 25}, .height = 4};
  noise_Homes unheard = {.count = 10};
  noise_ListenerSlice points = {&bedroom, 1};
  noise_HomesSlice homes = {&unheard, 1};

  noise_ReadingListOrProblem readings = noise_Scene_listen(scene, points, indicator, 3);
  assert(readings.kind == noise_ReadingListOrProblem_failed);
  expect_message(readings.failed, message);

  noise_CensusOrProblem census =
      noise_count_homes(homes, (noise_ReadingSlice){NULL, 0}, indicator, (noise_IntSlice){(int64_t[]){500, 450}, 2});
  assert(census.kind == noise_CensusOrProblem_failed);
  expect_message(census.failed, message);

  noise_ActionPlanOrProblem plan = noise_Scene_plan(scene, points, homes, indicator, 0, (noise_MeasureSlice){NULL, 0}, -1);
  assert(plan.kind == noise_ActionPlanOrProblem_failed);
  expect_message(plan.failed, message);

  test_levels(scene);
}

static void test_a_job_goes_on_after_a_bad_indicator(noise_Indicator indicator) {
  noise_Segment street = high_street;
  street.height = 0.5;
  noise_SceneOrProblem scene =
      noise_Scene_new((noise_SegmentSlice){&street, 1}, (noise_BuildingSlice){NULL, 0}, (noise_BarrierSlice){NULL, 0}, 500);
  assert(scene.kind == noise_SceneOrProblem_ok);

  noise_ListenerSlice points = {&(noise_Listener){.at = {0, 25}, .height = 4}, 1};
  noise_HomesSlice homes = {&(noise_Homes){.count = 10, .listeners = {&(int64_t){0}, 1, 0}}, 1};
  noise_ReadingSlice heard = {&(noise_Reading){.levels = {.night = 513}}, 1};
  assert(noise_Scene_listen(&scene.ok, points, indicator, 3).kind == noise_ReadingListOrProblem_failed);
  assert(noise_count_homes(homes, heard, indicator, (noise_IntSlice){NULL, 0}).kind == noise_CensusOrProblem_failed);
  assert(noise_Scene_plan(&scene.ok, points, homes, indicator, 500, (noise_MeasureSlice){NULL, 0}, 9).kind ==
         noise_ActionPlanOrProblem_failed);

  noise_ReadingListOrProblem readings = listen_at(&scene.ok, points.data, 1);
  assert(readings.kind == noise_ReadingListOrProblem_ok && readings.ok.data[0].levels.night == 513);
  noise_drop_ReadingList(&readings.ok);
  noise_drop_Scene(&scene.ok);
}

// No thread's plan may change the levels or the plans that come after it.
static void *listen_and_plan_repeatedly(void *scene) {
  for (int round = 0; round < 100; round++) test_levels(scene), test_plan(scene);
  return NULL;
}

static void test_threads_share_a_scene(noise_Scene *scene) {
  pthread_t threads[4];
  for (size_t at = 0; at < COUNT(threads); at++) assert(pthread_create(&threads[at], NULL, listen_and_plan_repeatedly, scene) == 0);
  for (size_t at = 0; at < COUNT(threads); at++) assert(pthread_join(threads[at], NULL) == 0);
}

int main(void) {
  noise_SceneOrProblem scene = terrace_beside(high_street);
  assert(scene.kind == noise_SceneOrProblem_ok);
  test_levels(&scene.ok);
  test_census(&scene.ok);
  test_refusals(&scene.ok);
  test_plan(&scene.ok);
  test_replaced_step(&scene.ok);
  test_plan_refusals(&scene.ok);
  test_bad_indicator(&scene.ok, 4, "indicator 4 isn't day, evening, night or Lden");
  test_bad_indicator(&scene.ok, 255, "indicator 255 isn't day, evening, night or Lden");
  test_a_job_goes_on_after_a_bad_indicator(4);
  test_a_job_goes_on_after_a_bad_indicator(255);
  test_threads_share_a_scene(&scene.ok);
  noise_drop_Scene(&scene.ok);
  puts("The C tests passed.");
}
