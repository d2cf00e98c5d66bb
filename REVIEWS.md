# Reviews

## 2027-01-08, at 513cd14

Two bugs, in a plan's time and its memory. I found no wrong level, count or step, and no crash.

A measure is written (sources; cut in dB; cost). Unless a case says otherwise, streets are 2 km apart along x, and each is one segment 100 m long at y = 0, 0.5 m high, with a night power of 70 dB. Points are 4 m up and opposite the middle of a street. The reach is 500 m, and the limit 50.0 dB at night. Times are on four cores.

### What I tried

It all went through the C interface.

- 2,329 scenes against a brute-force sum of README.md's formulas. Half were on grids, with paths through corners and along walls, up to 90,000 km from the origin. Levels, powers and unshielded levels were within 0.052 dB. Reversing the data and listing every wall twice changed no level.
- 4,000 plans against lowering the sources and building again, with many ties, overlapping measures, costs up to 10^12 and groups of 2^32 - 1 homes. 616 had replaced steps. Every field matched.
- 30,000 turned buildings with courtyards that touch, overlap or stray, against known answers for the refusal and for what's indoors.
- Empty lists, NaN, infinities, the ends of ranges, eight threads on one scene, a call after `fork`, and repeated calls for leaks.
- The time and memory of plans, changing one argument at a time, and against the build before replaced steps (ae3c7c5).

### Bugs

**1. One measure that the budget never covers can turn seconds of planning into minutes.**

Input: streets 1 to N each have 10 homes at y = 25 and 10 at y = -15. The tram, source 0, has a segment like each street's at y = 50, with 66 dB. Each street k has the measure (k and 0; 3; 100). One more measure is for all the streets at once: (1 to N; 6; 80 N). The budget is 75 N.

Right answer: the same plan as without the last measure, in about the same time. That measure is never taken, no step is replaced, and the ticket leaves the plan's limits on time as they were.

The program gives the right steps, but doubling the streets takes 14 times as long:

| N | Without the last measure | With it | With it, at ae3c7c5 |
|-|-|-|-|
| 1,000 | 0.5 s | 2.0 s | 0.7 s |
| 2,000 | 3.0 s | 28 s | 3.3 s |
| 3,000 | 7.8 s | 125 s | 9.0 s |

Five such measures take 113 s at N = 2,000.

It's milder with no shared source. Take 20,000 streets with 10 homes at y = 25, the measure (k; 3; 100) for each, and a budget of 50 N. That takes 2 s. Add (1 to N; 3 + j / 10; (60 + j) N) for j from 0 to 39, and it takes 88 s for the same steps, against 10 s at ae3c7c5.

**2. With a group of homes for each flat, a plan takes three times the memory that README.md gives.**

Input: the made-up city of 30 by 30 blocks, with each block's side numbered as its own source, and its usual measures, limit and ample budget. Each house has six groups of one flat, as the header allows, and each flat has two of the house's four points. The points hear 4.66 million sources in all.

Right answer: about 150 MB, since README.md says that a plan keeps 32 bytes for each source that each point hears, and gives no cost for groups. A user would size a machine by that.

The plan added 434 MB, or 98 bytes for each, and took 61 s against 23 s for listening. With one group for each house it added 168 MB and took 21 s. The city of 90,000 buildings, with its 200 streets and six groups of four points for each house, stays under the limit of 1 GB, at 645 MB.

### For the owner to decide

These follow README.md or NOTES.md, but could hurt a user.

1. **A plan can still pay for a step that brings no home under in the end.** Give the demo a budget of 1200, and it spends 1170, of which 20 is for 30 km/h. Without that step, 1150 leaves no home over either. Or take the ticket's case 1, and let measure 0 be (1 and 2; 3; 2), where nobody lives on street 2. A budget of 6 is all spent where 4 would do, and a budget of 4 leaves 2 homes over where the ticket's words leave none. This bears on the open question in NOTES.md. Should a step go once no *home* needs it?
2. **The advice in that question, to list each street as a measure too, may not help.** Add 10 homes at y = 25 on street 2, and the measures (1; 3; 1) and (2; 3; 1). The joint measure wins the tie, so a budget of 5 leaves 2 over. With the joint measure left out, it leaves none.
3. **Of two steps that could go, the earlier does, even if it's far cheaper.** Streets 1 to 4 have 10, 10, 10 and 1 homes at y = 25. The measures are (1 and 2; 3; 1), (2 and 3; 3; 10) and (1, 3 and 4; 3; 20). A budget of 30 is all spent on cuts that 21 would buy, and a budget of 21 leaves a home over. Should the dearer go?
4. **Printing just the steps that aren't replaced understates the relief.** README.md's example and the demo print each such step with its own homes. In the ticket's case 1, that's measure 1 with 2 homes, though it brings 12 under.
5. **A courtyard that shares a side with its outline is walled off there.** A building 12 m high covers (-20, 10) to (20, 40), with a courtyard from (-10, 10) to (10, 30), and the street's middle is at (0, 0). A point at (0, 20) has 32.6 dB. Drawn as one U-shaped outline, the same footprint gives 50.8 dB. Should the shared side be open, or the building refused?
6. **The example's reach of 500 m can put homes by a motorway far under the limit.** A road 4 km long with 88 dB gives 41.6 dB at 499 m, and 0 at 500 m. With a reach of 5 km, both have 53.6 dB. Only the header hints at this. Should README.md say how to choose a reach?

A screen that stands on the ground, a covered road, an outline that goes around twice and sources that help only together all behave as documented, and the owner has settled them.

## 2027-01-08, a second review, at c8acb43

Two more bugs, both in time. I found no crash, and no level or count that breaks the rules in NOTES.md. But question 1 is a gap in those rules that can hide 8.5 dB, and it matters more than either bug.

The code is as the first review found it, so that one's bugs and questions still stand. Cases are written as they are there.

### What I tried

It all went through the C interface of a release build.

- 28,660 points in 3,000 random scenes, for the fields that are only tested. Each listed source's `power` and `distance` matched a separate calculation. Asking for 0, 1, 2 or 2^32 - 1 leaders gave the same levels and order, and `others` added up. Source numbers ran to both ends of int64.
- Cutting those streets at random, off the millimeter grid, which moved no level by more than 0.1 dB. `count_homes` matched a separate count in every scene, with ties and levels on edges.
- Hosts that change the rounding mode, flush to zero, trap floating-point errors, take timer signals, limit the threads or have a 2 MB stack. All got the same answers. Under `noise_TRY`, 195 calls with a memory cap each returned or said that memory ran out, and the scene still worked afterward.
- The time of `new` and `listen`, changing the heights, the corners of a house, the reach, the source numbers and the order. Also a million short segments, streets of 80 km, stray records at (0, 0), and 50,000 copies of one house. Only checking courtyards grew with the square, and it took 32,000 corners in both an outline and its courtyard to reach 22 s.
- Many small calls against one large one, and plans with many steps. The made-up city of 30 by 30 blocks kept within its limit on time with five different limits.

### Bugs

**1. A plan's time grows with the square of the number of streets, even if no home hears more than one.**

Input: streets 1 to N each have 10 groups of one home, whose points are at y = 25, 15, 10, 25 and so on in turn. Each street k has the measures (k; 2; 100), (k; 5; 400) and (k; 7; 1500). The budget is 10^12. Unlike the first review's bug 1, no source is shared, and the budget covers everything.

Right answer: a second or so. README.md says that the time grows with the square of the measures within reach of a home, and here that's always three. Planning the same streets 200 at a time gives the same steps.

| N | Listening | Planning 200 streets at a time, in all | Planning in one call |
|-|-|-|-|
| 5,000 | 0.06 s | 0.2 s | 4 s |
| 10,000 | 0.13 s | 0.4 s | 17 s |
| 20,000 | 0.21 s | 0.8 s | 75 s |

A user with one budget for a whole region can't split the call like that. In a dense city, tracing hides most of it. With each block's side as its own source and a limit of 55.0 dB Lden, planning for the made-up city took about twice as long as listening at 30, 60 and 100 blocks a side.

**2. Each call of `count_homes` takes time for all the readings, however few homes it counts.**

Input: the 360,000 readings of the made-up city of 100 by 100 blocks, with a reach of 30 m and three leaders. A job that wants the bands for each block, or each house, calls `count_homes` with just those groups and the whole list of readings, which their positions refer to.

Right answer: well under a second in all. One call for all 90,000 groups takes 0.008 s, and 90,000 calls that each get just their own four readings take 0.005 s.

A call for each block took 9 s in all, and a call for each house 81 s. The counts were right. A caller can avoid it by making one call and adding up `exposures`, but nothing says to.

### For the owner to decide

1. **With a barrier drawn on a street's own line, how the street is cut can move a level by 8.5 dB.** That's how a central barrier on a two-way road would be drawn. A street runs from (0, 0) to (100, 50), and a barrier 1 m high has the same two points. Ten homes at (70, 50) have 54.5 dB and are over, as with no barrier. Cut the street into three equal segments, and they have 46.0 dB and none is over. Rounding puts the cut points under a millimeter behind the barrier, which then gets full credit. NOTES.md exempts such cuts, but reads as if they did no harm, and README.md gives the 0.5 dB with no exception. Should road within a few millimeters of a wall count as on it?
2. **A source's `distance` can be to road that makes no sound in that period.** One source has a segment at y = 0 with no night traffic, and another at y = 300 with 70 dB. At night, a point at y = 10 lists it as 10 m away with a distance loss of 58.7 dB, though all its sound comes from 290 m. The header does say "its nearest point". Should that be its nearest point with traffic?
3. **Nothing warns against Web Mercator, whose meters aren't meters on the ground.** The header asks for "the meters of a projection such as UTM". At 52.5° north, Web Mercator stretches lengths 1.64 times, so a home 25 m from a street has 49.0 dB in place of 51.3, and is under the limit. Should README.md say that the projection has to keep distances true?
