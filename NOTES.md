# Notes

## Open questions
1. **Should a barrier be able to start above the ground?** Each stands on the ground, so a screen along a viaduct also takes up to 20 dB off a street beneath it, whose paths really pass under it. A base height would mend that, and would add a field for the C job to fill.
2. **Should roofs shield?** They don't. From a window 12 m up and 5 m from a deck that's 6 m high, a road under the deck is as loud as in the open. For now, leave covered road out. The alternative is to treat a roof as a wall, or to silence road that's indoors.
3. **Is it right to refuse a building whose courtyard strays?** One such building stops the whole call. Accepting it would put walls in open air, and make windows up to 20 dB too quiet. The alternative is to cut the courtyard to fit, which guesses at what was meant.
4. **Should an outline that crosses or retraces itself be refused too?** It's accepted, all its sides shield, and ground that it goes around twice counts as outdoors.
5. **Must adding a barrier never raise a level, even on a rounding edge?** README.md gives the exception. Ruling it out means summing each segment's paths in whole numbers.

## Rules that must always hold
1. Sources add up as sound energy, in whatever order they're listed.
2. Adding a source never lowers a level.
3. A barrier or a building gets credit only for the stretch of road that it hides from the listener, however narrow the wall or the gap beside it. No wall that hides road within reach is overlooked.
4. Each home is counted in exactly one band, chosen by its loudest outside wall.
5. The streets that are blamed are the loudest ones, and each one's breakdown adds up to its level.
6. Good data is accepted. Bad data is refused with the record at fault. It never crashes the mapping job or turns into a level.
7. Every level, and each listed source's, is within 0.5 dB of what README.md's formulas give when every point of the road has its own straight path.
8. How a street is cut into segments moves no level by more than 0.5 dB.

## Other rules
- Coordinates, heights and the reach are rounded to the millimeter, and are at most 100,000 km. A sound power is at most 130 dB a meter, which keeps the energy exact, and is -INFINITY for no traffic.
- The accuracy and the rule about cuts are for the rounded coordinates. A cut point that rounds off a slanting street's line bends the street by under a millimeter.
- Neither rule covers a source that has under a millimeter of road within reach. Its level may be several dB off, or 0.
- One bad record refuses the whole call.
- A level of 0 stands for 0 dB or anything quieter, including no source within reach. Such a home is still counted, and such a source is never listed as leading.
- A band is chosen by the level as it's reported, so 54.96 dB is 55.0. A level that's on an edge is in the band above it.
- Sources or walls tie if their levels are the same as reported, to 0.1 dB. Of two such sources, the lower number leads. Of two such walls, the first that's listed is the loudest.
- A source's `power` is that of its part within reach, so a longer reach raises its power and its distance loss together.
- A path that touches a wall's end is interrupted. One that grazes its top, runs along it, or starts or ends on it isn't.
- Roofs don't shield. A road that runs through a building is shielded only by the walls.
- A building is refused if a courtyard goes outside its outline or into another courtyard, by more than the few millimeters that are allowed for rounding. One that only touches, or is listed twice, is accepted.
- A point in a courtyard or above a roof is outdoors. One that's on a wall or a roof is indoors.
- A segment with no length makes no sound.
