// A small mapping job. It prints which streets keep a neighborhood awake and which to quiet first,
// and can draw the map.
// Usage: demo [MAP.svg]
#include "noise.h"
#include <math.h>
#include <stdio.h>
#include <stdlib.h>

#define COUNT(array) (sizeof(array) / sizeof *(array))

enum { HIGH_STREET, MILL_LANE, TRAM };
static const char *const source_names[] = {"High Street", "Mill Lane", "Tram 4"};

static const noise_Segment segments[] = {
    {.source = HIGH_STREET, .start = {-200, 0}, .end = {90, 0}, .height = 0.5, .day = 84, .evening = 81, .night = 76},
    {.source = HIGH_STREET, .start = {90, 0}, .end = {300, 30}, .height = 0.5, .day = 84, .evening = 81, .night = 76},
    {.source = MILL_LANE, .start = {70, 0}, .end = {70, 200}, .height = 0.5, .day = 72, .evening = 69, .night = 62},
    {.source = TRAM, .start = {-200, 90}, .end = {300, 90}, .height = 0.2, .day = 79, .evening = 77, .night = 72},
};

static struct {
  const char *name;
  noise_Point corners[4];
  double height;
  uint32_t homes;
} houses[] = {
    {"1 High Street", {{5, 8}, {35, 8}, {35, 20}, {5, 20}}, 15, 12},
    {"3 High Street", {{35, 8}, {62, 8}, {62, 20}, {35, 20}}, 12, 9},
    {"Garden House", {{22, 34}, {46, 34}, {46, 46}, {22, 46}}, 7, 4},
    {"2 Mill Lane", {{78, 36}, {90, 36}, {90, 62}, {78, 62}}, 9, 6},
    {"Depot Court", {{10, 66}, {50, 66}, {50, 78}, {10, 78}}, 9, 10},
    {"Tram View", {{100, 68}, {130, 68}, {130, 80}, {100, 80}}, 9, 8},
};

static noise_Point screen[] = {{-20, 86}, {64, 86}};
static const int64_t edges[] = {500, 550, 600};
static const char *const band_names[] = {"under 50", "50 to 54.9", "55 to 59.9", "60 and over"};
static const char *const band_colors[] = {"#4daf7c", "#f2c230", "#ef7d22", "#b5173a"};

// The night limit is in tenths of a dB, as the cuts are. Money is in thousands.
enum { LIMIT = 550, BUDGET = 400 };
static struct {
  const char *name;
  int64_t sources[2];
  size_t source_count;
  int64_t cut, cost;
} options[] = {
    {"30 km/h on both streets", {HIGH_STREET, MILL_LANE}, 2, 25, 20},
    {"Quiet asphalt on High Street", {HIGH_STREET}, 1, 40, 300},
    {"Buses only on High Street", {HIGH_STREET}, 1, 90, 900},
    {"Grass track for Tram 4", {TRAM}, 1, 40, 250},
};

// Each wall gets this many points, 4 m up and 10 cm in front of it.
enum { PER_WALL = 5, MAX_LISTENERS = COUNT(houses) * 4 * PER_WALL };
static noise_Listener listeners[MAX_LISTENERS];
static int64_t listener_numbers[MAX_LISTENERS];
static size_t listener_count;

static void refuse(noise_Problem problem) {
  noise_Text message = noise_Problem_message(&problem);
  fprintf(stderr, "%.*s\n", (int)message.size, message.data);
  noise_drop_Text(&message);
  exit(1);
}

// Adds listening points around counterclockwise corners, except at party walls. Returns their numbers.
static noise_IntList place_listeners(const noise_Scene *scene, const noise_Point corners[4]) {
  size_t first = listener_count;
  for (int wall = 0; wall < 4; wall++) {
    noise_Point a = corners[wall], b = corners[(wall + 1) % 4];
    double dx = b.x - a.x, dy = b.y - a.y, out = 0.1 / hypot(dx, dy);
    for (int step = 0; step < PER_WALL; step++) {
      double along = (step + 0.5) / PER_WALL;
      noise_Listener point = {.at = {a.x + along * dx + out * dy, a.y + along * dy - out * dx}, .height = 4};
      noise_BoolOrProblem is_indoors = noise_Scene_is_indoors(scene, &point);
      if (is_indoors.kind != noise_BoolOrProblem_ok) refuse(is_indoors.failed);
      if (is_indoors.ok) continue;
      listener_numbers[listener_count] = listener_count;
      listeners[listener_count++] = point;
    }
  }

  return (noise_IntList){listener_numbers + first, listener_count - first, 0};
}

static void print_report(noise_ReadingList readings, const noise_Census *census) {
  printf("%-28s %6s %9s %10s %6s\n", "Loudest wall at night, dB(A)", "power", "distance", "shielding", "level");
  for (size_t house = 0; house < COUNT(houses); house++) {
    const noise_Reading *loudest = &readings.data[census->exposures.data[house].listener];
    printf("%-56s %6.1f\n", houses[house].name, loudest->levels.night / 10.0);
    for (size_t rank = 0; rank < loudest->leading.size; rank++) {
      noise_Contribution part = loudest->leading.data[rank];
      printf("  %-15s %3.0f m away %6.1f %9.1f %10.1f %6.1f\n", source_names[part.source], part.distance,
             part.power / 10.0, -part.distance_loss / 10.0, -part.shielding_loss / 10.0, part.level / 10.0);
    }
  }

  puts("\nHomes by night level");
  for (size_t band = 0; band < census->homes_per_band.size; band++) {
    printf("  %-12s %3lld\n", band_names[band], (long long)census->homes_per_band.data[band]);
  }
}

static noise_ActionPlan make_plan(const noise_Scene *scene, noise_HomesSlice homes) {
  noise_Measure measures[COUNT(options)];
  for (size_t at = 0; at < COUNT(options); at++) {
    measures[at] = (noise_Measure){
        .sources = {options[at].sources, options[at].source_count, 0}, .cut = options[at].cut, .cost = options[at].cost};
  }

  noise_ActionPlanOrProblem plan =
      noise_Scene_plan(scene, (noise_ListenerSlice){listeners, listener_count}, homes, noise_Indicator_night, LIMIT,
                       (noise_MeasureSlice){measures, COUNT(measures)}, BUDGET);
  if (plan.kind != noise_ActionPlanOrProblem_ok) refuse(plan.failed);
  return plan.ok;
}

static void print_option(size_t option, int64_t homes) {
  printf("  %-30s %5lld %6lld\n", options[option].name, (long long)options[option].cost, (long long)homes);
}

static void print_plan(const noise_ActionPlan *plan) {
  printf("\nBlame for the %lld homes at %.1f or over\n", (long long)plan->homes_over, LIMIT / 10.0);
  for (size_t at = 0; at < plan->blame.size; at++) {
    printf("  %-12s %3lld\n", source_names[plan->blame.data[at].source], (long long)plan->blame.data[at].homes);
  }

  printf("\n%-32s %5s %6s\n", "Each measure alone", "cost", "homes");
  for (size_t at = 0; at < plan->worths.size; at++) print_option(at, plan->worths.data[at]);

  printf("\nPlan for a budget of %-11d %5s %6s\n", BUDGET, "cost", "homes");
  for (size_t at = 0; at < plan->steps.size; at++) {
    noise_Step step = plan->steps.data[at];
    if (!step.is_replaced) print_option(step.measure, step.homes);
  }

  printf("It spends %lld, and leaves %lld homes over.\n", (long long)plan->spent, (long long)plan->homes_still_over);

  puts("\nLoudest wall after the plan");
  for (size_t house = 0; house < COUNT(houses); house++) {
    printf("  %-15s %6.1f\n", houses[house].name, plan->loudest_after.data[house].level / 10.0);
  }
}

static void draw_line(FILE *svg, noise_Point a, noise_Point b, const char *color, double width) {
  fprintf(svg, "<line x1='%g' y1='%g' x2='%g' y2='%g' stroke='%s' stroke-width='%g'/>\n", a.x, -a.y, b.x, -b.y,
          color, width);
}

static void draw_dot(FILE *svg, noise_Point at, size_t band) {
  fprintf(svg, "<circle cx='%g' cy='%g' r='1.1' fill='%s'/>\n", at.x, -at.y, band_colors[band]);
}

static void draw_label(FILE *svg, double x, double y, const char *text) {
  fprintf(svg, "<text x='%g' y='%g' font-size='3' font-family='sans-serif'>%s</text>\n", x, -y, text);
}

static void draw_map(FILE *svg, noise_ReadingList readings) {
  fputs("<svg xmlns='http://www.w3.org/2000/svg' width='900' height='720' viewBox='-10 -100 150 120'>\n"
        "<rect x='-10' y='-100' width='150' height='120' fill='white'/>\n", svg);
  for (size_t at = 0; at < COUNT(segments); at++) {
    bool is_tram = segments[at].source == TRAM;
    draw_line(svg, segments[at].start, segments[at].end, is_tram ? "#6f8fbf" : "#b0b0b0", is_tram ? 2 : 5);
  }

  draw_line(svg, screen[0], screen[1], "black", 0.6);
  for (size_t house = 0; house < COUNT(houses); house++) {
    const noise_Point *corners = houses[house].corners;
    fputs("<polygon fill='#e8e2d6' stroke='#777777' stroke-width='0.2' points='", svg);
    for (int at = 0; at < 4; at++) fprintf(svg, "%g,%g ", corners[at].x, -corners[at].y);
    fputs("'/>\n", svg);
  }

  for (size_t at = 0; at < readings.size; at++) {
    size_t band = 0;
    while (band < COUNT(edges) && readings.data[at].levels.night >= edges[band]) band++;
    draw_dot(svg, listeners[at].at, band);
  }

  draw_label(svg, -5, -13, "Night, dB(A)");
  for (size_t band = 0; band < COUNT(band_names); band++) {
    draw_dot(svg, (noise_Point){24 + 28.0 * band, -12}, band);
    draw_label(svg, 27 + 28.0 * band, -13, band_names[band]);
  }

  fputs("</svg>\n", svg);
}

int main(int argc, char **argv) {
  noise_Building buildings[COUNT(houses)];
  for (size_t at = 0; at < COUNT(houses); at++) {
    buildings[at] = (noise_Building){.outline = {{houses[at].corners, 4, 0}}, .height = houses[at].height};
  }

  noise_Barrier barrier = {.points = {screen, COUNT(screen), 0}, .height = 3};
  noise_SceneOrProblem scene =
      noise_Scene_new((noise_SegmentSlice){segments, COUNT(segments)},
                      (noise_BuildingSlice){buildings, COUNT(buildings)}, (noise_BarrierSlice){&barrier, 1}, 500);
  if (scene.kind != noise_SceneOrProblem_ok) refuse(scene.failed);

  noise_Homes homes[COUNT(houses)];
  for (size_t at = 0; at < COUNT(houses); at++) {
    homes[at] = (noise_Homes){.count = houses[at].homes, .listeners = place_listeners(&scene.ok, houses[at].corners)};
  }

  noise_ReadingListOrProblem readings =
      noise_Scene_listen(&scene.ok, (noise_ListenerSlice){listeners, listener_count}, noise_Indicator_night, 3);
  if (readings.kind != noise_ReadingListOrProblem_ok) refuse(readings.failed);

  noise_CensusOrProblem census = noise_count_homes(
      (noise_HomesSlice){homes, COUNT(homes)}, (noise_ReadingSlice){readings.ok.data, readings.ok.size},
      noise_Indicator_night, (noise_IntSlice){edges, COUNT(edges)});
  if (census.kind != noise_CensusOrProblem_ok) refuse(census.failed);

  print_report(readings.ok, &census.ok);
  noise_ActionPlan plan = make_plan(&scene.ok, (noise_HomesSlice){homes, COUNT(homes)});
  print_plan(&plan);
  if (argc > 1) {
    FILE *svg = fopen(argv[1], "w");
    if (!svg) return perror(argv[1]), 1;
    draw_map(svg, readings.ok);
    if (fclose(svg) != 0) return perror(argv[1]), 1;
  }

  noise_drop_ActionPlan(&plan);
  noise_drop_Census(&census.ok);
  noise_drop_ReadingList(&readings.ok);
  noise_drop_Scene(&scene.ok);
}
