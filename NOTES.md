# Notes

## Rules that must always hold
1. Sources add up as sound energy, in whatever order they're listed, and adding one never lowers a level.
2. A barrier or a building gets credit only for the stretch of road that it hides from the listener, however narrow the wall or the gap beside it. No wall that hides road within reach is overlooked. A wall hides no road that's on it, by README.md's rule.
3. Each home is counted in exactly one band, chosen by its loudest outside wall.
4. The streets that are blamed are the loudest ones, and each one's breakdown adds up to its level.
5. Good data is accepted. One bad record or argument refuses the whole call, and the refusal names it. Bad data never crashes the mapping job or turns into a level.
6. Every level, and each listed source's, is within 0.5 dB of what README.md's formulas give for the rounded coordinates, when every point of the road has its own straight path. A source that has under a millimeter of road within reach is the exception, here and in rule 7. Its level may be several dB off, or 0.
7. How a street is cut into segments moves no level by more than 0.5 dB. That goes for a street that's drawn along a wall too, even where the cut points round off its line, except as README.md says under "Limits".
8. Relief that's promised is real. Each count and level in an action plan is what lowering those sources in the data, building the scene again and counting would give, except where a level is within 0.001 dB of rounding the other way.
9. Each home that's over the limit is blamed on exactly one source, and is either brought under by exactly one step or still over.
10. A plan never spends more than its budget.
11. A step is replaced, for good, as soon as none of its sources needs it, by README.md's rule. The steps that aren't replaced are all that a plan pays for, and all that its relief needs.

## Other rules

### Input
- Coordinates, heights and the reach are rounded to the millimeter, and are at most 100,000 km. A sound power is at most 130 dB a meter, which keeps the energy exact.
- An outline that crosses or retraces itself is accepted. All its sides shield, and ground that it goes around twice is outdoors.
- A courtyard may stray outside its outline, or into another courtyard, by the few millimeters that are allowed for rounding. If it strays farther, that's the fault that's given, even if the building has an open yard too.
- A point in a courtyard or above a roof is outdoors. One that's on a wall or a roof is indoors.
- `plan` checks all its input before it traces anything: the indicator, the points, the homes, the limit, the measures and then the budget. It refuses a bad point that no home has, and a bad measure that the budget doesn't cover.

### Levels
- A level of 0 stands for 0 dB or anything quieter, including no source within reach. Such a home is still counted, and such a source is never listed as leading.
- Bands and ties go by levels as they're reported, so 54.96 dB is 55.0. A level that's on an edge is in the band above it. Of two walls that tie, the first that's listed is the loudest.
- A source's `power` is that of its part within reach, so a longer reach raises its power and its distance loss together.
- A path that touches a wall's end is interrupted. One that grazes its top, runs along it, or starts or ends on it isn't.
- A segment with no length makes no sound.

### Plans
- If no source at a home's loudest wall is loud enough to be listed, the home is blamed on the lowest number whose sound arrives. A source's sound doesn't arrive if it's out of reach, has no traffic by that indicator, or gives under about -103 dB from each segment, which counts as no energy.
- A group of 0 homes gets its loudest point and level, but blames no source and earns no step.
- A measure may name a source twice, or one that no listening point hears.
