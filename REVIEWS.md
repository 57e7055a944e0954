# Reviews

## 2027-01-07, at 3e3c902

Two small bugs. Both are at the exact edge of a rule, and neither leaves the mortar too thin.

### Tried
- About 14,000 random jobs, against a separate model in 64-bit floats. They mixed both shapes, both
  edges and drain heights, with slopes up to 100%, strips up to 30 m, and sizes and slopes at the
  seams of lanes and tiles. Every figure, guide and shade agreed, to within 0.012 mm (0.022 mm at the
  steepest). The owner's 15 cases and the three examples match exactly.
- 5,500 ties between mirrored drains, of which one failed (bug 2). 4,500 jobs whose drain height left
  exactly the minimum, 3,000 of them also exactly at the doorway limit, of which four failed (bug 1).
- Odd numbers and names, repeated and unknown fields, a job that's cut short, doubled, nested or
  reached through a link or a pipe, a report as input, and a full disk. Each was handled properly.
- The largest floor at the greatest slope and heights, 1.8 million measurements, 2,000 diameters,
  2,000 level edges and 100,000 drains. None took over 3 s, and nothing panicked.

### Bug 1: a drain that's exactly at the limits is refused or rejected
    {"floor": {"x": [0, 1200], "y": [0, 1200], "heights": [[2, 0], [3, -3]]},
     "slope_percent": 2,
     "mortar": {"min_thickness": 20, "liters_per_bag": 12.5, "waste_percent": 10},
     "doorway": {"wall": "left", "opening": [100, 1100], "max_height": 27.5},
     "drains": [{"name": "C", "shape": "channel", "x": [300, 350], "y": [100, 1100], "height": 21.5}]}

**Right answer:** C is recommended, set at 21.5 mm, with 27.5 mm at the doorway. At x = 300 the old
floor is 1.5 mm at both the back wall and the front, and so all along the channel's left edge. The
mortar is exactly 20 mm there, and thicker everywhere else. The doorway is 300 mm away, so it's 6 mm
higher. NOTES.md accepts both "a height that leaves exactly the minimum thickness" and a doorway
"that's exactly at its limit".

**The program** exits with 2: `the drain "C" is too low for the mortar's minimum thickness: its height
must be at least 21.6 mm`. With `height` taken out, the right answer is the same, but it exits with 1:
`27.6 mm  rejected: 0.1 mm too high` and `No drain keeps the doorway at or below 27.5 mm.`

### Bug 2: a tie in mortar can go to the higher doorway
    {"floor": {"x": [0, 600, 1200], "y": [0, 800], "heights": [[4, -5, 4], [3, -2, 3]]},
     "slope_percent": 2,
     "mortar": {"min_thickness": 20, "liters_per_bag": 12.5, "waste_percent": 10},
     "doorway": {"wall": "left", "opening": [100, 700], "max_height": 40},
     "drains": [{"name": "Left", "shape": "round", "x": 300, "y": 400, "diameter": 100},
                {"name": "Right", "shape": "round", "x": 900, "y": 400, "diameter": 100}]}

**Right answer:** Left. The floor and the two drains are mirror images about x = 600, so they need
exactly the same volume, and NOTES.md says that the lower doorway then wins.

**The program** recommends Right, whose doorway is 10.5 mm higher, whichever is listed first:

    Left   27.59 L     3     28.1 mm  fits
    Right  27.59 L     3     38.6 mm  recommended

### For the owner to decide
These follow README.md and NOTES.md, but could hurt a user. Between guides, the figures below assume
that the mortar is screeded straight from one to the next.
1. **Should the bags cover the bed as it's screeded?** With examples/level_edge.json, no waste and
   11.3 L bags, you're told to buy 3, or 33.9 L. Screeded to the guides, the bed takes about 34.5 L.
   It's up to 2.7 mm above the calculated one, or 4 mm with guides 600 mm apart.
2. **Should the minimum thickness hold between guides?** Around a round drain with a steep level edge,
   a straightedge can pass below the calculated bed. Take a flat 1200 x 900 floor with a 12 mm hump at
   (235, 100), which is back to 0 at 50 mm each way, and a 110 mm drain at (150, 150), with a slope of 2%
   to 30% and a 20 mm minimum. The guides at y = 100 are 27.6 at x = 150 and 33.7 at x = 300, which
   leaves 19.1 mm over the hump. In beds no steeper than 11%, the dips that I saw were under 0.1 mm.
3. **Should one drain that's too low refuse the whole job?** This is the open question in NOTES.md.
   With 23.8 for the old pipe's height in examples/old_pipe.json, you see no comparison at all.

## 2027-01-07, a second review, at 15792f6

One more small bug, which is also at the exact edge of a rule. It costs a bag, and the bed is right.
The code hasn't changed since the review above, so its two bugs and three questions are still open.

### Tried
- 30,000 everyday jobs with a channel from wall to wall, against exact fractions. The drain's height
  and the range of depths always agreed. The liters were 0.01 over in 2,750 and 0.01 under in 10. Of
  the 49 that need an exact number of bags, 24 got one too many (bug 3).
- 17,000 jobs with extreme shapes: floors from 1 mm to 30 m, grates that fill the floor or are 1 mm
  from a wall, and heights and slopes where 16 bits run out. None panicked, and every map showed its
  drain and doorway. On all but the 40 largest floors, I ran the recommended drain again by itself,
  and got the same bed. Its printed height was never refused as a `height`, and 0.1 mm less always was.
- 200 jobs on one core, and under valgrind, which has no AVX-512. The reports were identical.
- Bad command lines, closed or slow standard streams, files as Windows saves them, numbers in quotes,
  nulls, one shape's fields on the other, and names in other scripts. Each was handled properly.
- A 3 x 2.4 m floor that's measured every 5 mm, with 100 level edges, took 2 s. The largest floor took
  8 s with a measurement at every x, and 15 s with 200 drains.

### Bug 3: a bed that needs an exact number of bags can get one too many
    {"floor": {"x": [0, 1000], "y": [0, 1000], "heights": [[0, 0], [0, 4]]},
     "slope_percent": 2,
     "mortar": {"min_thickness": 30, "liters_per_bag": 12.5, "waste_percent": 0},
     "doorway": {"wall": "front", "opening": [100, 700], "max_height": 50},
     "drains": [{"name": "C", "shape": "channel", "x": [0, 1000], "y": [0, 100]}]}

**Right answer:** 37.50 L, and 3 bags. The old floor is 0.4 mm at the channel's front right corner, so
the drain is at 30.4 mm. That makes a slab of 30.4 L and a wedge of 8.1 L (1000 x 900 x 18 mm, halved),
less 1.0 L for the old floor, whose mean height is 1 mm. Rule 6 in NOTES.md says "and not one more".

**The program** prints `It takes 37.51 L, or 37.51 L with 0% waste.` and `Buy 4 bags of 12.5 L.` For
the same room in a mirror, with heights of `[[0, 0], [4, 0]]`, it prints 37.50 L and 3 bags. It happens
with waste too: on a floor and channel 800 mm wide, with 10% and 11 L bags, it's 4 bags for 33 L.

The bags do match the program's own volume, which is what's proved. README.md warns that calculated
heights can be slightly out, but doesn't say that this can change the liters or the bags.

### For the owner to decide
These follow README.md and NOTES.md, but could hurt a user.

4. **Should a drain still fit once it's set where the report said?** In examples/bathroom.json, make
   the doorway limit 34.4. Left channel is recommended, and you're told to set it at 20.2 mm. Set it
   there, give it `"height": 20.2` and run the job again. Now it's `rejected: 0.1 mm too high`, and no
   drain fits. The printed height is rounded up, but the first report's doorway and liters are for the
   height before rounding. Its guides do stay within the limit.
5. **Should README.md advise more waste for a thin bed?** This adds to question 1. It says that
   screeding takes about 1% more, or 2% with a level edge, which holds for a 20 mm minimum. Take a flat
   1200 x 900 floor, a 110 mm drain in its center, a slope of 2% and a 5 mm minimum. Screeding takes
   2.7% more, or 4.5% with a level edge. With guides 600 mm apart, those are 6.1% and 8.8%.
