// Tests that a listener's time grows in step with the number of walls before a segment.
#include "noise.h"
#include <assert.h>
#include <math.h>
#include <stdio.h>
#include <stdlib.h>
#include <time.h>

// If the time grew with the square, each of the many walls would take 32 times as long.
enum { FEW = 2000, MANY = 32 * FEW, MAX_SLOWDOWN = 6, TRIES = 3 };

// A fence along 800 m of road. Panels fill `cover` of it, and the whole scene is turned by `angle`.
typedef struct { double height, cover, angle; } Fence;

static noise_Point turned(Fence fence, double x, double y) {
  return (noise_Point){x * cos(fence.angle) - y * sin(fence.angle), x * sin(fence.angle) + y * cos(fence.angle)};
}

// It takes the best of a few tries in processor time, so that a busy machine doesn't matter.
static double seconds_per_panel(Fence fence, size_t count) {
  noise_Point *ends = calloc(2 * count, sizeof *ends);
  noise_Barrier *panels = calloc(count, sizeof *panels);
  assert(ends && panels);
  for (size_t at = 0; at < count; at++) {
    ends[2 * at] = turned(fence, 800.0 * at / count - 400, 5);
    ends[2 * at + 1] = turned(fence, 800.0 * (at + fence.cover) / count - 400, 5);
    panels[at] = (noise_Barrier){.points = {ends + 2 * at, 2, 0}, .height = fence.height};
  }

  noise_Segment road = {.start = turned(fence, -400, 0), .end = turned(fence, 400, 0), .height = 0.5, .day = 80};
  noise_SceneOrProblem scene = noise_Scene_new((noise_SegmentSlice){&road, 1}, (noise_BuildingSlice){NULL, 0},
                                               (noise_BarrierSlice){panels, count}, 500);
  assert(scene.kind == noise_SceneOrProblem_ok);

  noise_Listener window = {.at = turned(fence, 0, 100), .height = 4};
  double best = INFINITY;
  for (int try = 0; try < TRIES; try++) {
    clock_t start = clock();
    for (size_t done = 0; done < MANY; done += count) {
      noise_ReadingListOrProblem readings =
          noise_Scene_listen(&scene.ok, (noise_ListenerSlice){&window, 1}, noise_Indicator_day, 1);
      assert(readings.kind == noise_ReadingListOrProblem_ok);
      noise_drop_ReadingList(&readings.ok);
    }

    best = fmin(best, (double)(clock() - start) / CLOCKS_PER_SEC);
  }

  noise_drop_Scene(&scene.ok);
  free(ends), free(panels);
  return best / MANY;
}

static bool grows_in_step(Fence fence) {
  double slowdown = seconds_per_panel(fence, MANY) / seconds_per_panel(fence, FEW);
  printf("Height %g, cover %g, angle %g: a panel takes %.1f times as long among %d as among %d.\n", fence.height,
         fence.cover, fence.angle, slowdown, MANY, FEW);
  return slowdown <= MAX_SLOWDOWN;
}

// A high fence takes off the full 20 dB, and a low one less. The angle decides which end is found first.
int main(void) {
  int failures = 0;
  for (int height = 2; height <= 8; height += 6) {
    for (int halves = 1; halves <= 2; halves++) {
      for (int angle = 0; angle < 6; angle += 2) failures += !grows_in_step((Fence){height, halves / 2.0, angle});
    }
  }

  return failures > 0;
}
