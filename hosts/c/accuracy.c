// Measures the accuracy that README.md states. It draws random scenes, and compares each level and
// each listed source's with a plain sum over many paths. It fails if one is off by over the limit.
// Usage: accuracy SCENES [FIRST_SEED]
#include "noise.h"
#include <assert.h>
#include <math.h>
#include <stdio.h>
#include <stdlib.h>

static const double limit = 0.07;

enum { PATHS = 1 << 17, SOURCES = 3, MAX_SEGMENTS = 6, MAX_SHAPES = 16, MAX_WALLS = 4 * MAX_SHAPES };

typedef struct { noise_Point a, b; double top; } Wall;

// The library gets the buildings and the barriers, and the plain sum gets the same as walls.
typedef struct {
  noise_Segment segments[MAX_SEGMENTS];
  noise_Building buildings[MAX_SHAPES];
  noise_Barrier barriers[MAX_SHAPES];
  noise_Outline courtyard;
  noise_Point points[MAX_WALLS];
  Wall walls[MAX_WALLS];
  size_t segment_count, building_count, barrier_count, point_count, wall_count;
  noise_Listener window;
  double reach;
} Scene;

// This is SplitMix64, so that a seed draws the same scene on every machine.
static uint64_t state;

static double between(double low, double high) {
  uint64_t bits = state += 0x9e3779b97f4a7c15;
  bits = (bits ^ bits >> 30) * 0xbf58476d1ce4e5b9;
  bits = (bits ^ bits >> 27) * 0x94d049bb133111eb;
  return low + (high - low) * ((bits ^ bits >> 31) >> 11) / 0x1p53;
}

// Whole millimeters, which the library doesn't have to round.
static double exact(double meters) { return round(meters * 1000) / 1000; }
static noise_Point point(double x, double y) { return (noise_Point){exact(x), exact(y)}; }

static noise_Point somewhere(double meters) {
  double x = between(-meters, meters), y = between(-meters, meters);
  return point(x, y);
}

static void add_road(Scene *scene, noise_Point start, noise_Point end, double height) {
  double day = between(70, 100), evening = between(70, 100), night = between(60, 90);
  int source = scene->segment_count % SOURCES;
  scene->segments[scene->segment_count++] = (noise_Segment){
      .source = source, .start = start, .end = end, .height = exact(height),
      .day = day, .evening = evening, .night = night};
}

static void add_barrier(Scene *scene, noise_Point a, noise_Point b, double top) {
  noise_Point *ends = scene->points + scene->point_count;
  scene->point_count += 2, ends[0] = a, ends[1] = b;
  scene->barriers[scene->barrier_count++] = (noise_Barrier){.points = {ends, 2, 0}, .height = exact(top)};
  scene->walls[scene->wall_count++] = (Wall){a, b, exact(top)};
}

static noise_Outline add_rectangle(Scene *scene, double west, double south, double east, double north, double top) {
  noise_Point *corners = scene->points + scene->point_count;
  scene->point_count += 4;
  corners[0] = point(west, south), corners[1] = point(east, south);
  corners[2] = point(east, north), corners[3] = point(west, north);
  for (int at = 0; at < 4; at++) scene->walls[scene->wall_count++] = (Wall){corners[at], corners[(at + 1) % 4], exact(top)};
  return (noise_Outline){{corners, 4, 0}};
}

static void add_house(Scene *scene, double west, double south, double east, double north, double top) {
  noise_Outline outline = add_rectangle(scene, west, south, east, north, top);
  scene->buildings[scene->building_count++] = (noise_Building){.outline = outline, .height = exact(top)};
}

static void add_some_road(Scene *scene, double low, double high) {
  noise_Point start = somewhere(150), end = somewhere(150);
  add_road(scene, start, end, between(low, high));
}

static void add_some_barrier(Scene *scene, double low, double high) {
  noise_Point a = somewhere(150), b = somewhere(150);
  add_barrier(scene, a, b, between(low, high));
}

// In each kind of scene, the window is at (0, 0) and outdoors.
static void draw_town(Scene *scene) {
  scene->reach = exact(between(100, 250));
  for (int road = 0; road < 4; road++) add_some_road(scene, 0, 2);
  for (int barrier = 0; barrier < 2; barrier++) add_some_barrier(scene, 1, 8);
  for (int house = 0; house < 4; house++) {
    double way = house % 2 ? -1 : 1, x = between(1, 60), y = between(-60, 30);
    double width = between(8, 30), depth = between(8, 40);
    add_house(scene, way * x, y, way * (x + width), y + depth, between(3, 20));
  }
}

// The gaps are from 14 cm to 4.5 m wide.
static void draw_row(Scene *scene) {
  double gap = exp(between(-2, 1.5)), back = between(1, 100), x = between(-140, -120);
  add_road(scene, point(-150, back + 20), point(150, back + 20), 0.5);
  for (int house = 0; house < MAX_SHAPES; house++, x += 15 + gap) add_house(scene, x, back, x + 15, back + 10, between(3, 15));
}

// Posts and slanting walls stand before a road that's from 2 cm to 200 m long.
static void draw_posts(Scene *scene) {
  double length = exp(between(-3.9, 5.3)), angle = between(0, 2 * M_PI), x = between(-100, 100), y = between(20, 200);
  double dx = length * cos(angle), dy = length * sin(angle);
  add_road(scene, point(x, y), point(x + dx, y + dy), between(0, 2));
  for (int wall = 0; wall < 5; wall++) {
    double from = between(-0.2, 1), to = from + exp(between(-4, 0.3)), near = between(0.01, 1.1);
    double far = wall % 2 ? near : between(0.01, 1.1);
    add_barrier(scene, point(near * (x + from * dx), near * (y + from * dy)), point(far * (x + to * dx), far * (y + to * dy)),
                between(1, scene->window.height + 3));
  }
}

// On a grid of whole meters, paths run through corners and along walls.
static void draw_grid(Scene *scene) {
  scene->window.height = floor(between(0, 4));
  for (int line = 0; line < 9; line++) {
    double at[4];
    for (int index = 0; index < 4; index++) at[index] = 4 * floor(between(-4, 5));
    noise_Point a = {at[0], at[1]}, b = {at[2], at[3]};
    if (line < 3) add_road(scene, a, b, floor(between(0, 3)));
    else add_barrier(scene, a, b, floor(between(0, 5)));
  }
}

static void draw_courtyard(Scene *scene) {
  double west = between(-30, -0.1), south = between(-30, -0.1), east = between(0.1, 30), north = between(0.1, 30);
  double wing = between(4, 15), top = between(3, 18);
  add_house(scene, west - wing, south - wing, east + wing, north + wing, top);
  scene->courtyard = add_rectangle(scene, west, south, east, north, top);
  scene->buildings[0].courtyards = (noise_OutlineList){&scene->courtyard, 1, 0};
  for (int road = 0; road < 3; road++) add_some_road(scene, 0, road ? 2 : 25);
}

static void draw_viaducts(Scene *scene) {
  for (int road = 0; road < 3; road++) add_some_road(scene, 6, 30);
  for (int barrier = 0; barrier < 6; barrier++) add_some_barrier(scene, 3, 25);
}

// A low wall runs between a road and a window at its curb, and only just interrupts the paths.
static void draw_curb(Scene *scene) {
  double away = exp(between(-1.5, 2)), west = between(-100, 5), east = between(5, 100), height = between(0, 1);
  double first = between(0, away), last = between(0, away);
  scene->window.height = exact(between(0, 1.5));
  add_road(scene, point(west, away), point(east, away), height);
  add_barrier(scene, point(west, first), point(east, last), (height + scene->window.height) / 2 + exp(between(-5, 0)));
}

static const struct { const char *name; void (*draw)(Scene *); } kinds[] = {
    {"towns", draw_town},           {"rows of houses", draw_row}, {"posts", draw_posts}, {"grids", draw_grid},
    {"courtyards", draw_courtyard}, {"viaducts", draw_viaducts},  {"curbs", draw_curb},
};

enum { KINDS = sizeof kinds / sizeof *kinds };

static double energy(double level) { return pow(10, level / 10); }

// Returns the fraction that a wall lets through on the path from (x, y) to the window.
static double passed(Wall wall, double x, double y, double height, double eye) {
  double ex = wall.b.x - wall.a.x, ey = wall.b.y - wall.a.y, ax = wall.a.x - x, ay = wall.a.y - y;
  double whole = y * ex - x * ey, on_path = ax * ey - ay * ex, on_wall = ay * x - ax * y;
  if (whole < 0) whole = -whole, on_path = -on_path, on_wall = -on_wall;
  if (on_path <= 0 || on_path >= whole || on_wall < 0 || on_wall > whole) return 1;
  if (on_path * (eye - height) >= whole * (wall.top - height)) return 1;

  double ground = hypot(x, y), before = ground * on_path / whole;
  double over = hypot(before, wall.top - height) + hypot(ground - before, wall.top - eye);
  return fmax(1 / (3 + 40 * (over - hypot(ground, eye - height)) / 0.68), 0.01);
}

// Is 0 if the point is within 2 mm on each axis of the line from a to b, and else 1 or -1.
static int side_of(noise_Point at, noise_Point a, noise_Point b) {
  double ex = b.x - a.x, ey = b.y - a.y, aside = (at.x - a.x) * ey - (at.y - a.y) * ex;
  return fabs(aside) <= 0.002 * (fabs(ex) + fabs(ey)) ? 0 : aside > 0 ? 1 : -1;
}

// Says whether the road's point (x, y) counts as on the wall.
static bool counts_as_on(Wall wall, noise_Segment road, double x, double y) {
  double ex = wall.b.x - wall.a.x, ey = wall.b.y - wall.a.y, dx = road.end.x - road.start.x, dy = road.end.y - road.start.y;
  return side_of((noise_Point){x, y}, wall.a, wall.b) == 0 && 3 * fabs(dx * ey - dy * ex) < fabs(dx * ex + dy * ey) &&
         side_of(wall.a, road.start, road.end) * side_of(wall.b, road.start, road.end) <= 0;
}

// Returns how many meters' worth of the segment's power arrive.
static double meters_heard(const Scene *scene, noise_Segment road) {
  double dx = road.end.x - road.start.x, dy = road.end.y - road.start.y, length = hypot(dx, dy);
  if (length == 0) return 0;

  double rise = scene->window.height - road.height, aside = (dx * road.start.y - dy * road.start.x) / length;
  double moved_out = fmax(1 - aside * aside - rise * rise, 0), sum = 0;
  for (int path = 0; path < PATHS; path++) {
    double x = road.start.x + dx * (path + 0.5) / PATHS, y = road.start.y + dy * (path + 0.5) / PATHS;
    if (x * x + y * y > scene->reach * scene->reach) continue;

    double square = x * x + y * y + rise * rise + moved_out, least = 1;
    for (size_t at = 0; at < scene->wall_count; at++) {
      double fraction = passed(scene->walls[at], x, y, road.height, scene->window.height);
      if (fraction < least && !counts_as_on(scene->walls[at], road, x, y)) least = fraction;
    }

    sum += least * energy(-0.005 * sqrt(square)) / (2 * M_PI * square);
  }

  return sum * length / PATHS;
}

static double error_of(int64_t tenths, double ratio) { return fabs(tenths / 10.0 - fmax(10 * log10(ratio), 0)); }

// Returns the largest error in dB, among the four levels and each source's by day.
static double error_in(Scene *scene) {
  double day = 0, evening = 0, night = 0, by_source[SOURCES] = {0};
  for (size_t at = 0; at < scene->segment_count; at++) {
    noise_Segment road = scene->segments[at];
    double meters = meters_heard(scene, road);
    day += meters * energy(road.day), evening += meters * energy(road.evening), night += meters * energy(road.night);
    by_source[road.source] += meters * energy(road.day);
  }

  noise_SceneOrProblem built = noise_Scene_new((noise_SegmentSlice){scene->segments, scene->segment_count},
                                               (noise_BuildingSlice){scene->buildings, scene->building_count},
                                               (noise_BarrierSlice){scene->barriers, scene->barrier_count}, scene->reach);
  assert(built.kind == noise_SceneOrProblem_ok);
  noise_ReadingListOrProblem readings =
      noise_Scene_listen(&built.ok, (noise_ListenerSlice){&scene->window, 1}, noise_Indicator_day, SOURCES);
  assert(readings.kind == noise_ReadingListOrProblem_ok);

  noise_Reading reading = readings.ok.data[0];
  double lden = (12 * day + 4 * energy(5) * evening + 8 * energy(10) * night) / 24;
  double error = fmax(fmax(error_of(reading.levels.day, day), error_of(reading.levels.evening, evening)),
                      fmax(error_of(reading.levels.night, night), error_of(reading.levels.lden, lden)));

  // A source that isn't listed has to be silent.
  int64_t listed[SOURCES] = {0};
  for (size_t at = 0; at < reading.leading.size; at++) listed[reading.leading.data[at].source] = reading.leading.data[at].level;
  for (int source = 0; source < SOURCES; source++) error = fmax(error, error_of(listed[source], by_source[source]));

  noise_drop_ReadingList(&readings.ok);
  noise_drop_Scene(&built.ok);
  return error;
}

int main(int argc, char **argv) {
  int scenes = argc >= 2 ? atoi(argv[1]) : 0, first = argc >= 3 ? atoi(argv[2]) : 0, failures = 0;
  if (scenes < 1 || first < 0) return fputs("Usage: accuracy SCENES [FIRST_SEED]\n", stderr), 2;

  double worst[KINDS] = {0};
  for (int seed = first; seed < first + scenes; seed++) {
    state = seed;
    Scene scene = {.window = {.height = exact(between(1, 15))}, .reach = 500};
    int kind = seed % KINDS;
    kinds[kind].draw(&scene);
    double error = error_in(&scene);
    worst[kind] = fmax(worst[kind], error);
    if (error > limit) failures++, printf("Seed %d (%s) is off by %.4f dB.\n", seed, kinds[kind].name, error);
  }

  for (int kind = 0; kind < KINDS; kind++) printf("%-15s within %.4f dB\n", kinds[kind].name, worst[kind]);
  return failures > 0;
}
