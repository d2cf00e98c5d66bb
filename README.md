# Street Noise Breakdown

This is a library for C that estimates the noise reaching building fronts from roads and tram lines. It's for a city's noise unit that needs to know which streets are responsible for loud bedroom windows.

You pass in stretches of road with their sound power, building outlines, barriers and listening points. The library returns each point's day, evening, night and whole-day (Lden) levels, and says which streets they come from. It counts the homes in each noise band, and can plan which streets to quiet first with a budget. You draw the maps.

Its rules for adding up sound, crediting walls, counting homes and planning are [proved](#whats-proved). That a level is the right number of decibels is [only tested](#whats-only-tested), against a [simplified model](#the-model).

## Find out what a window hears

This program has one street, and ten flats whose window is 20 m from it. Save it as window.c in the project's folder.

```c
#include "noise.h"
#include <stdio.h>

int main(void) {
  // Lengths are in meters, and a sound power is in dB(A) for each meter of road.
  noise_Segment road = {.source = 7, .start = {-50, 0}, .end = {50, 0}, .height = 0.5,
                        .day = 80, .evening = 75, .night = 70};
  double reach = 500;
  noise_SceneOrProblem scene = noise_Scene_new(
      (noise_SegmentSlice){&road, 1}, (noise_BuildingSlice){NULL, 0}, (noise_BarrierSlice){NULL, 0}, reach);
  if (scene.kind != noise_SceneOrProblem_ok) return 1;

  // This asks for the window's levels, and for up to three of its loudest sources at night.
  noise_Listener window = {.at = {0, 20}, .height = 4};
  noise_ReadingListOrProblem readings =
      noise_Scene_listen(&scene.ok, (noise_ListenerSlice){&window, 1}, noise_Indicator_night, 3);
  if (readings.kind != noise_ReadingListOrProblem_ok) return 1;

  // Levels and losses are whole tenths of a dB.
  noise_Reading reading = readings.ok.data[0];
  printf("The window has %.1f dB at night.\n", reading.levels.night / 10.0);
  for (size_t at = 0; at < reading.leading.size; at++) {
    noise_Contribution part = reading.leading.data[at];
    printf("Street %lld makes %.1f dB. Distance takes off %.1f, and shielding %.1f.\n", (long long)part.source,
           part.power / 10.0, part.distance_loss / 10.0, part.shielding_loss / 10.0);
  }

  // The flats have listening point 0. Edges at 50 and 55 dB make three bands.
  int64_t points[] = {0}, edges[] = {500, 550};
  noise_Homes flats = {.count = 10, .listeners = {points, 1, 0}};
  noise_CensusOrProblem census =
      noise_count_homes((noise_HomesSlice){&flats, 1}, (noise_ReadingSlice){readings.ok.data, readings.ok.size},
                        noise_Indicator_night, (noise_IntSlice){edges, 2});
  if (census.kind != noise_CensusOrProblem_ok) return 1;
  printf("%lld homes have from 50 to 54.9 dB.\n", (long long)census.ok.homes_per_band.data[1]);

  noise_drop_Census(&census.ok);
  noise_drop_ReadingList(&readings.ok);
  noise_drop_Scene(&scene.ok);
}
```

Build the library, and then compile and run the program:

    stet build --lib c noise.stet -o dist/c
    cc -O2 -iquote dist/c window.c dist/c/noise_rt.c dist/c/libnoise.a -pthread -lm -o dist/window
    dist/window

It prints this:

```text
The window has 52.6 dB at night.
Street 7 makes 90.0 dB. Distance takes off 37.4, and shielding 0.0.
10 homes have from 50 to 54.9 dB.
```

The header, dist/c/noise.h, describes every field and lists each call's claims. It calls them "not proved" after `stet build`, which skips the proofs. To ship the library, write `release` in place of `build`. That runs the proofs, and the header then calls the claims proved.

For a larger example, compile hosts/c/demo.c in the same way. It maps six houses, two streets and a tram line, and prints the report in hosts/c/demo.txt. If you give it a file name such as dist/map.svg, it draws the map too.

## Plan which streets to quiet

This program has ten flats at 25 m from the same street, and two houses at 15 m. It asks how to bring them under 50 dB at night, given a small measure and a large one. Compile it as you did the first.

```c
#include "noise.h"
#include <stdio.h>

int main(void) {
  noise_Segment road = {.source = 7, .start = {-50, 0}, .end = {50, 0}, .height = 0.5,
                        .day = 80, .evening = 75, .night = 70};
  noise_SceneOrProblem scene = noise_Scene_new(
      (noise_SegmentSlice){&road, 1}, (noise_BuildingSlice){NULL, 0}, (noise_BarrierSlice){NULL, 0}, 500);
  if (scene.kind != noise_SceneOrProblem_ok) return 1;

  noise_Listener windows[] = {{.at = {0, 25}, .height = 4}, {.at = {0, 15}, .height = 4}};
  int64_t far[] = {0}, near[] = {1}, streets[] = {7};
  noise_Homes homes[] = {{.count = 10, .listeners = {far, 1, 0}}, {.count = 2, .listeners = {near, 1, 0}}};

  // The cuts and the limit are in tenths of a dB.
  noise_Measure measures[] = {{.sources = {streets, 1, 0}, .cut = 30, .cost = 20000},
                              {.sources = {streets, 1, 0}, .cut = 50, .cost = 80000}};
  int64_t limit = 500, budget = 90000;
  noise_ActionPlanOrProblem result =
      noise_Scene_plan(&scene.ok, (noise_ListenerSlice){windows, 2}, (noise_HomesSlice){homes, 2},
                       noise_Indicator_night, limit, (noise_MeasureSlice){measures, 2}, budget);
  if (result.kind != noise_ActionPlanOrProblem_ok) return 1;

  noise_ActionPlan plan = result.ok;
  for (size_t at = 0; at < plan.steps.size; at++) {
    noise_Step step = plan.steps.data[at];
    if (!step.is_replaced) printf("Carry out measure %lld.\n", (long long)step.measure);
  }

  printf("The plan brings %lld of %lld homes under the limit, and spends %lld.\n",
         (long long)(plan.homes_over - plan.homes_still_over), (long long)plan.homes_over, (long long)plan.spent);

  noise_drop_ActionPlan(&plan);
  noise_drop_Scene(&scene.ok);
}
```

It prints this:

```text
Carry out measure 1.
The plan brings 12 of 12 homes under the limit, and spends 80000.
```

The plan first takes measure 0, which is the better buy and brings the ten flats under. It then takes measure 1 for the two houses. That makes measure 0 needless, so it isn't paid for.

A *measure* lowers the sound power of all its sources' segments by its cut, in every period. Cuts don't add up: where the measures taken name a source more than once, its largest cut alone counts. The limit and the cuts are from 1 to 1300 tenths of a dB, costs from 1 to 10^12, and the budget from 0 to 10^12. A home is *over* if its loudest wall's level, as reported, is at or above the limit. The scene isn't changed.

| Field | What it holds |
|-|-|
| `homes_over` | This is how many homes are over before any step. |
| `blame` | This lists each source that leads at the loudest wall of any of those homes, with their count, most first and then by lower number. |
| `worths` | This has the homes that each measure alone would bring under, whatever the budget. |
| `steps` | Each step gives its measure, the further homes that it brings under, and whether it `is_replaced`. |
| `spent`, `homes_still_over` | These are what the steps that aren't replaced cost, and the homes that they leave over. |
| `loudest_after` | For each group of homes, over or not, this gives its loudest listening point and its level after the plan. |

Of the measures that the budget covers, each step takes the one that brings the most further homes under per unit of its full cost. A tie goes to more homes, and then to the first listed. The plan ends when no such measure brings a home under.

When a step gives a street at least as large a cut as an earlier step gave it, the earlier step is *replaced*. Don't carry it out. Its cost goes back into the budget, once, and the budget *covers* a measure if what remains, with what taking it would give back, is at least its cost. One step may replace several, and may be replaced in its turn. A replaced step stays in the list, in its place and with its homes, so add up the homes of all the steps to get those that the plan brings under.

- **A step for several streets stays while any of them needs it.** It's replaced, and its cost comes back, only once each of them has at least as large a cut from another step that isn't replaced, whether that's an earlier or a later one. Until then it's paid for in full. If either of two steps could go, but not both, the earlier does, whatever they cost.
- **The plan needn't be the best possible.** Another choice of measures may bring more homes under, or cost less.
- **Sources that help only together belong in one measure.** If a home stays over until two streets are both quieter, neither street's own measure is taken for its sake.

## The calls

| Call | What it does |
|-|-|
| `noise_Scene_new` | It checks and copies the segments, buildings and barriers. Its last argument is the *reach*: how many meters away a source can still be heard. |
| `noise_Scene_is_indoors` | It says whether a point is inside a building or on its outline. Leave out such points, as at a party wall, since `listen` refuses them. |
| `noise_Scene_listen` | It gives each listening point's levels and leading sources. It uses every core, unless you call `noise_limit_threads`. |
| `noise_count_homes` | It counts each home in the band of its loudest listening point, and says which point that is. It takes the readings, so counting by both Lden and night traces nothing twice. |
| `noise_Scene_plan` | It says which sources put homes over a limit, and what to spend a budget on. It uses every core too. |
| `noise_Problem_message` | It words a refusal, such as "building 7 has too few points". |

Lengths go in as meters, and sound powers as dB(A) for each meter of road or track, or `-INFINITY` for no traffic. **Levels, losses, band edges, limits and cuts are whole tenths of a dB,** so 553 is 55.3 dB. An *indicator* is `noise_Indicator_day`, `_evening`, `_night` or `_lden`.

Leave `capacity` 0 in your own lists, and free each result with its `noise_drop_` function. Call `new`, `listen` and `plan` on a thread that has 2 MB of stack or more.

## Prepare your data

- **Use a projection that keeps distances true,** such as UTM. Web Mercator doesn't. At 52.5° north it stretches lengths 1.64 times, so a home 25 m from a street gets 49.0 dB in place of 51.3.
- **Choose a reach that takes in your loudest roads.** Road beyond the reach isn't heard at all, so too short a reach hides a motorway. With a reach of 500 m, a motorway that's 4 km long and has 88 dB gives 41.6 dB at 499 m, and a level of 0 at 500 m. With a reach of 5,000 m, both points have 53.6 dB. The motorway still gives 47.2 dB a kilometer away, and 37.9 dB at two. So take at least twice the distance at which your loudest road still matters. To check that, double the reach for a few quiet points, and see that their levels barely rise. A longer reach takes more time.
- **Give all the segments of a street or a tram line the same `source`,** and they're reported as one.
- **Give each outside wall of a home at least one listening point,** a little in front of it.

## Limits

- **Screens on viaducts.** Every barrier stands on the ground. So a screen along a viaduct also takes up to 20 dB off a street beneath it, whose sound really passes under it, and homes there come out too quiet.
- **Covered roads.** A road that runs through a building is shielded only by the walls, and not by the roof. So from a window above, a road in a tunnel or under a deck can be as loud as in the open. Leave covered road out.
- **Open yards.** Draw a yard that's open to the street as part of the outline. A building is refused if a courtyard shares a side with its outline, or part of one, since the data can't say whether a wall stands there. Two sides are shared if two of their corners that are over 5 mm apart are each **within 2 mm on each axis** of both sides, after rounding. A courtyard may touch the outline at a point, touch another courtyard, or be listed twice.
- **Listening points on a street's own line.** Where a street is drawn along a building's wall, cutting it into segments differently can move the level at a point on the street's own line by up to 20 dB. Such a point sees the walls end on, so rounding decides whether they interrupt its paths. One measurement gave 19.9 dB on the line, and no change 3 cm off it. Keep listening points 10 cm or more off such a line.
- **The distance to a source.** A source's `distance` is to its nearest point within reach, even if that road has no traffic in the period that you asked for. So a street that's closed at night 10 m away, and open 290 m away, is listed at night as 10 m away, with the distance loss of the far part.

## Time and memory

On four cores, a made-up city of 100 by 100 blocks (hosts/c/city.c) takes about 3 minutes and 220 MB to listen to, with a reach of 500 m. It has 90,000 buildings, 80,000 segments and 360,000 listening points. A plan with three measures for each of its 200 streets takes about 5% longer than that, and listening and planning together take under 500 MB.

**Each call of `count_homes` takes time for all the readings,** however few homes it counts. A call for each of those 90,000 houses takes 80 s in all. So call it once, and add up `exposures` to get the counts for each house or block.

A plan keeps 32 bytes for each source that each point hears, and **its memory grows with the groups of homes too.** With each block's side as a source, a plan for the city of 30 by 30 blocks adds 160 MB with a group for each house, and 430 MB with one for each flat.

Where streets don't bear on each other, a plan's time grows about in step with their number, and 20,000 streets with 60,000 steps take a second or two (hosts/c/regions.c). It grows with the square of the measures that are within reach of one home, or that name one source. A citywide measure that the budget never covers adds little, so you can list some just to learn their worth. The exception is a best buy that could replace any one of several steps, but is short of money because one of them has to stay for a source that they share. Its sources are gone through at every step, which adds 0.3 s to a plan of 1,500 steps for 2,000 streets.

## The model

The model is for comparing streets and finding hot spots, and isn't a statutory method. It hasn't been compared with measurements. The ground is flat and hard, roads and trams spread sound alike, and there are no reflections, no weather, no frequency bands and no paths around the ends of a wall. So it tends to be too quiet in narrow streets and courtyards, and too loud across grass.

1. **Paths.** Every point of a segment that's within reach on the map has its own straight path to the listener. So road that's in view loses nothing to shielding, however narrow the gap, and a wall shields only the road that it hides.
2. **Distance.** A path loses `10 log(2π d²) + 0.005 d` dB over `d` meters. A listener within 1 m of a segment's line counts as 1 m from it.
3. **Shielding.** A barrier, or a building's wall, stands on the ground, and interrupts a path that goes through it below its top. The loss is `10 log(3 + 40 δ / 0.68)` dB and at most 20, where `δ` is how many meters longer the way over the top is. That's Maekawa's formula at 500 Hz. Of several walls, only the one with the largest `δ` counts. A path that no wall interrupts loses nothing, however close it comes.
4. **Road on a wall.** Road that runs along a wall, as at a central barrier, counts as on that wall, and its paths aren't interrupted by it. That's each point **within 2 mm on each axis** of the wall's line, on a segment whose own line comes that close to the wall, at a slant of under 1 in 3 (18°). It's measured after coordinates are rounded to the millimeter, so road that you draw 5 mm or more behind a wall's line is never on it.
5. **Sum.** The paths of all the sources are added as energy, and rounded to 0.1 dB.
6. **Lden** is the mean energy of 12 hours of day, 4 of evening plus 5 dB, and 8 of night plus 10 dB.

### Accuracy

The edges of each wall's shadow are solved for exactly. Inside a shadow, one path's loss stands for its neighbors' only while they differ from it by at most 0.17 dB.

In 10,000 random scenes, **every level and every listed source's level was within 0.07 dB** of a sum over 131,072 paths for each segment, and all but three scenes were within 0.06. Rounding to tenths accounts for 0.05 of that. The scenes are small towns, rows of houses with gaps from 14 cm to 4.5 m, posts and slanting walls before roads as short as 2 cm, grids where paths run through corners and along walls, courtyards, viaducts, and low walls at a curb. That's a measurement and not a bound. `sh slow/accuracy.sh` repeats it in about four minutes, and the tests repeat its first 280 scenes.

## What's proved

These hold for every call that returns. `stet prove --list-claims` prints the claims themselves.

The proofs are about which sound and which walls are counted, and what's made of them. **That a level is the right number of decibels is only tested.** Every rule about levels takes three things on trust: converting your sound powers, finding the part of a segment that's within reach, and the model's formulas, including the length of the way over a wall and the two limits for road on a wall.

- **Good input is accepted, and bad input is refused.** `new` accepts data whose numbers are in range, whose shapes have enough points and whose courtyards stay within their outlines, share no side with them and stay out of each other. `listen` accepts any of the four indicators, with points that are in range and outdoors. They refuse all else, except a length that's within 0.6 mm of its range and rounds into it. A refusal names a record that's bad. No building around a point is overlooked, but telling whether the point is in it or on its wall is only tested. So is telling whether a courtyard strays or shares a side.
- **An indicator that isn't one of the four is refused** by `listen`, `count_homes` and `plan`, whatever else is bad. The problem's `index` is the byte that you passed.
- **Sources add up as energy.** Each level comes from the exact sum of the energies that the segments give one by one. The search for nearby segments misses none, and counts none twice.
- **Adding a segment** anywhere in the list never lowers any level at any listener.
- **A wall gets credit only where it interrupts the path.**
  - The walls are just the sides of your buildings, courtyards and barriers, each at its own height. The paths run from your segments to your listening points. Every place and height is yours, to within 0.6 mm.
  - Each point of road within reach is counted once. It loses nothing to shielding unless its path goes through a wall, between the source and the listener and below the top, and the point doesn't count as on that wall.
  - A point that's hidden loses what a wall that hides it takes off one of the paths in its shadow. That this is at most 0.17 dB too much for the point's own path is only tested.
  - A listed source has a `shielding_loss` of 0 if no wall hides any of it, within reach or beyond. If that's so of every source, the listener's levels are exactly what they'd be with no buildings or barriers.
- **Every wall that interrupts a path is counted,** if the path starts within reach, so that path loses at least 4.7 dB. Road that's 3 mm or more from a wall's line, after rounding, never counts as on it. That a path loses as much as its most effective wall should take off, to within 0.17 dB, rests on an estimate that's only tested.
- **The loudest sources are blamed,** by the indicator that you asked for.
  - They're listed once each, from the loudest down, and by their numbers where their levels are the same. One that's above 0 dB is left out only if the list is full and it would come after all that are on it.
  - Each one's level is that of all the segments that you gave its number, and its shielding loss is what the walls take off them. `others` is the level of all the rest.
  - Each one's level is its power less its two losses. The power, the distance loss and the distance themselves are only tested.
- **Each home is counted in exactly one band:** the one that holds the level of its loudest listening point. Homes are refused only if they have no listening point or name one that doesn't exist, or if the edges don't rise or the indicator is bad.
- **A plan follows the rules under "Plan which streets to quiet".** It starts from the same energies as `listen`, and scales each source's by a factor for its largest cut. That the factors match the cuts' decibels is only tested.
  - Each home that's over is blamed on exactly one source, the one that leads at its loudest wall. No measure raises a level. The homes of all the steps, replaced or not, and those still over add up to the homes that were over.
  - Each worth, each step's homes, the homes still over and each level after the plan are what counting afresh with the scaled energies gives.
  - Each step is the best buy that the budget covers, counting what each measure would give back, and the plan ends only when there's none. It spends the cost of just the steps that aren't replaced, and never more than the budget.
  - Steps are replaced just as those rules say, and skipping them takes no cut off any source.
  - Each step that's paid for gives some source a larger cut than any other such step does. It doesn't follow that any home still needs that cut, so a plan may pay for a step that it could do without.
  - `plan` refuses indicators, points and homes as `listen` and `count_homes` do. Otherwise it refuses just a number that's out of range, and a measure with no source or an unknown one. A refusal names something that's bad.

## What's only tested

The model's formulas, the conversion of your decibels, and the rounding of levels are tested against hand-worked cases and a slow, separate version (tests/model.tests). Whole readings have to be within 0.06 dB of it in courtyards, on roofs, at curbs and under viaducts (tests/districts.tests). These are only tested too:

- The levels have the accuracy that's given above, and cutting a street differently moves none by more than 0.5 dB (tests/views.tests). For a street that's drawn along a wall, that's so even where the cut points round off its line (tests/alongside.tests). Rounding them can still matter for road that's drawn 1 to 5 mm from a wall, and at a listening point on the street's own line, as "Limits" says.
- Adding a barrier doesn't raise a level, and one which interrupts no path changes nothing where other walls do shield (tests/towns.tests). The first has an exception. A barrier that hides next to nothing can add up to a ten-millionth to the energy (src/propagation.tests), and so tip a level that's right on a rounding edge up by 0.1 dB.
- A plan's relief is real. Its counts and levels are what you'd get by lowering those sources in your data, building the scene again and counting, except where a level is within 0.001 dB of rounding the other way. In 600 random jobs, the whole plan is the same as one that's made that way, with its replaced steps left out of the data (tests/rebuilding.tests), and every cut's factor is right to 0.00001 dB (src/decibels.tests).
- Planning for the made-up city takes at most one and a half times as long as listening, whether or not the budget runs short. test/hosts.sh tests that on 10 by 10 blocks, and `dist/city 30` then tests it on 30 by 30.
- A plan's time grows in step with its streets, and citywide measures add little to it, in five kinds of region (hosts/c/regions.c).
- A refusal gives the right fault, and a plan's checks come in the order that NOTES.md gives.
- The calls work from C, and both programs on this page print what's shown (test/hosts.sh).
- No input crashes the process. hosts/c/garbage.c tries every value of every byte of a job's input.

Some indexes and conversions are checked at run time. If one failed, or memory or stack ran out, or you asked for the message of a problem whose part or fault you made up, the process would abort, unless the call is inside `noise_TRY`.
