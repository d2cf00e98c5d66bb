# Reviews

## 2027-01-08, at 513cd14

Two bugs, in a plan's time and its memory. I found no wrong level, count or step, and no crash.

A measure is written (sources; cut in dB; cost). Unless a case says otherwise, streets are 2 km apart along x, and each is one segment 100 m long at y = 0, 0.5 m high, with a night power of 70 dB. Points are 4 m up and opposite the middle of a street. The reach is 500 m, and the limit 50.0 dB at night. Times are on four cores.

### What I tried

It all went through the C interface.

- 2,329 scenes against a brute-force sum of README.md's formulas. Half were on grids, with paths through corners and along walls, up to 90,000 km from the origin. Levels, powers and unshielded levels were within 0.052 dB. Reversing the data and listing every wall twice changed no level.
- 4,000 plans against lowering the sources and building again, with many ties, overlapping measures, costs up to 10^12 and groups of 2^32 - 1 homes. 616 had replaced steps. Every field matched.
- 30,000 turned buildings with courtyards that touch, overlap or stray, against known answers for the refusal and for what's indoors.
- Empty lists, NaN, infinities, the ends of ranges, eight threads on one scene, a call after `fork`, and repeated calls for leaks.
- The time and memory of plans, changing one argument at a time, and against the build before replaced steps (ae3c7c5).

### Bugs

**1. One measure that the budget never covers can turn seconds of planning into minutes.**

Input: streets 1 to N each have 10 homes at y = 25 and 10 at y = -15. The tram, source 0, has a segment like each street's at y = 50, with 66 dB. Each street k has the measure (k and 0; 3; 100). One more measure is for all the streets at once: (1 to N; 6; 80 N). The budget is 75 N.

Right answer: the same plan as without the last measure, in about the same time. That measure is never taken, no step is replaced, and the ticket leaves the plan's limits on time as they were.

The program gives the right steps, but doubling the streets takes 14 times as long:

| N | Without the last measure | With it | With it, at ae3c7c5 |
|-|-|-|-|
| 1,000 | 0.5 s | 2.0 s | 0.7 s |
| 2,000 | 3.0 s | 28 s | 3.3 s |
| 3,000 | 7.8 s | 125 s | 9.0 s |

Five such measures take 113 s at N = 2,000.

It's milder with no shared source. Take 20,000 streets with 10 homes at y = 25, the measure (k; 3; 100) for each, and a budget of 50 N. That takes 2 s. Add (1 to N; 3 + j / 10; (60 + j) N) for j from 0 to 39, and it takes 88 s for the same steps, against 10 s at ae3c7c5.

**2. With a group of homes for each flat, a plan takes three times the memory that README.md gives.**

Input: the made-up city of 30 by 30 blocks, with each block's side numbered as its own source, and its usual measures, limit and ample budget. Each house has six groups of one flat, as the header allows, and each flat has two of the house's four points. The points hear 4.66 million sources in all.

Right answer: about 150 MB, since README.md says that a plan keeps 32 bytes for each source that each point hears, and gives no cost for groups. A user would size a machine by that.

The plan added 434 MB, or 98 bytes for each, and took 61 s against 23 s for listening. With one group for each house it added 168 MB and took 21 s. The city of 90,000 buildings, with its 200 streets and six groups of four points for each house, stays under the limit of 1 GB, at 645 MB.

### For the owner to decide

These follow README.md or NOTES.md, but could hurt a user.

1. **A plan can still pay for a step that brings no home under in the end.** Give the demo a budget of 1200, and it spends 1170, of which 20 is for 30 km/h. Without that step, 1150 leaves no home over either. Or take the ticket's case 1, and let measure 0 be (1 and 2; 3; 2), where nobody lives on street 2. A budget of 6 is all spent where 4 would do, and a budget of 4 leaves 2 homes over where the ticket's words leave none. This bears on the open question in NOTES.md. Should a step go once no *home* needs it?
2. **The advice in that question, to list each street as a measure too, may not help.** Add 10 homes at y = 25 on street 2, and the measures (1; 3; 1) and (2; 3; 1). The joint measure wins the tie, so a budget of 5 leaves 2 over. With the joint measure left out, it leaves none.
3. **Of two steps that could go, the earlier does, even if it's far cheaper.** Streets 1 to 4 have 10, 10, 10 and 1 homes at y = 25. The measures are (1 and 2; 3; 1), (2 and 3; 3; 10) and (1, 3 and 4; 3; 20). A budget of 30 is all spent on cuts that 21 would buy, and a budget of 21 leaves a home over. Should the dearer go?
4. **Printing just the steps that aren't replaced understates the relief.** README.md's example and the demo print each such step with its own homes. In the ticket's case 1, that's measure 1 with 2 homes, though it brings 12 under.
5. **A courtyard that shares a side with its outline is walled off there.** A building 12 m high covers (-20, 10) to (20, 40), with a courtyard from (-10, 10) to (10, 30), and the street's middle is at (0, 0). A point at (0, 20) has 32.6 dB. Drawn as one U-shaped outline, the same footprint gives 50.8 dB. Should the shared side be open, or the building refused?
6. **The example's reach of 500 m can put homes by a motorway far under the limit.** A road 4 km long with 88 dB gives 41.6 dB at 499 m, and 0 at 500 m. With a reach of 5 km, both have 53.6 dB. Only the header hints at this. Should README.md say how to choose a reach?

A screen that stands on the ground, a covered road, an outline that goes around twice and sources that help only together all behave as documented, and the owner has settled them.
