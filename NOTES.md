# Notes

## Open questions
1. **What should a listening point hear when it's on a street's own line, and looks straight along its walls?** Its paths pass within a millimeter of walls that are meters from the road they come from, such as the corner of a building's side wall, so rounding decides whether they're interrupted. The ticket "Five faults from the reviews" keeps such road shielded as it was, and also asks that cuts move no level by over 0.5 dB, and there the two clash. The shielding was kept. At 20 m past the end of a 100 m street, cuts moved a point on the line by up to 8 dB, and a point 3 cm off it by 0.1 dB at most.

## Rules that must always hold
1. Sources add up as sound energy, in whatever order they're listed.
2. Adding a source never lowers a level.
3. A barrier or a building gets credit only for the stretch of road that it hides from the listener, however narrow the wall or the gap beside it. No wall that hides road within reach is overlooked. A wall hides no road that's on it, by README.md's rule.
4. Each home is counted in exactly one band, chosen by its loudest outside wall.
5. The streets that are blamed are the loudest ones, and each one's breakdown adds up to its level.
6. Good data is accepted. Bad data, an indicator included, is refused with the record at fault. It never crashes the mapping job or turns into a level.
7. Every level, and each listed source's, is within 0.5 dB of what README.md's formulas give when every point of the road has its own straight path.
8. How a street is cut into segments moves no level by more than 0.5 dB. That goes for a street that's drawn along a wall too, even where the cut points round off its line, except as in question 1.
9. Relief that's promised is real. Each count and level in an action plan is what lowering those sources in the data, building the scene again and counting would give, except where a level is within 0.001 dB of rounding the other way. The homes still over and the levels after the plan need only the steps that aren't replaced.
10. Each home that's over the limit is blamed on exactly one source, and is either brought under by exactly one step or still over.
11. A plan never spends more than its budget. What it spends is the cost of just the steps that aren't replaced.
12. Replacing steps changes neither the homes over, the blame nor any measure's worth.

## Other rules
- Coordinates, heights and the reach are rounded to the millimeter, and are at most 100,000 km. A sound power is at most 130 dB a meter, which keeps the energy exact, and is -INFINITY for no traffic.
- The accuracy is for the rounded coordinates. A cut point that rounds off a slanting street's line bends the street by under a millimeter.
- Neither rule 7 nor rule 8 covers a source that has under a millimeter of road within reach. Its level may be several dB off, or 0.
- One bad record refuses the whole call.
- A level of 0 stands for 0 dB or anything quieter, including no source within reach. Such a home is still counted, and such a source is never listed as leading.
- A band is chosen by the level as it's reported, so 54.96 dB is 55.0. A level that's on an edge is in the band above it.
- Sources or walls tie if their levels are the same as reported, to 0.1 dB. Of two such sources, the lower number leads. Of two such walls, the first that's listed is the loudest.
- A source's `power` is that of its part within reach, so a longer reach raises its power and its distance loss together.
- A path that touches a wall's end is interrupted. One that grazes its top, runs along it, or starts or ends on it isn't.
- A road that runs through a building is shielded only by the walls.
- An outline that crosses or retraces itself is accepted. All its sides shield, and ground that it goes around twice is outdoors.
- A building is refused if a courtyard goes outside its outline or into another courtyard, by more than the few millimeters that are allowed for rounding. That's the fault that's given if the building has an open yard too.
- A point in a courtyard or above a roof is outdoors. One that's on a wall or a roof is indoors.
- A segment with no length makes no sound.
- If no source at a home's loudest wall is loud enough to be listed, the home is blamed on the lowest number whose sound arrives. A source's sound doesn't arrive if it's out of reach, has no traffic by that indicator, or gives under about -103 dB from each segment, which counts as no energy.
- A group of 0 homes gets its loudest point and level, but blames no source and earns no step.
- A measure may name a source twice, or one that no listening point hears.
- A step is replaced as soon as each of its sources has at least as large a cut from another step that isn't replaced, whether that's earlier or later. Until then it's paid for in full. Its cost goes back into the budget once, and it's never brought back.
- If a new step makes either of two steps needless, but not both, the earlier is replaced, whatever they cost.
- The budget covers a measure if what remains, with what taking it would give back, is at least its cost. Measures are compared by their full cost.
- `plan` checks all its input before it traces anything: the indicator, the points, the homes, the limit, the measures and then the budget. It refuses a bad point that no home has, and a bad measure that the budget doesn't cover.
