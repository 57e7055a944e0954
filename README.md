# Shower Floor Slope Planner

A walk-in shower has to slope toward its drain, and an old bathroom floor is rarely flat. This command
designs the bed of mortar that goes between the two. You give it the heights that you measured and
some places where the drain could go. It works out the bed for each drain at every millimeter, rejects
those that are too high at the doorway or too steep, and recommends the one that needs the least
mortar. For that one, it prints the heights to build to, a map of the mortar's depth and the number of
bags to buy.

## Planning a floor

You describe the room in a JSON file, which is called a job. This one is
[examples/bathroom.json](examples/bathroom.json). Its floor is 1,500 by 900 mm and was measured at 20
points, and it has four drains to choose from.

    {
      "floor": {
        "x": [0, 375, 750, 1125, 1500],
        "y": [0, 300, 600, 900],
        "heights": [
          [0, 1, 2, 4, 5],
          [-1, 2, 6.5, 5, 6],
          [-3, 0, 3, 4, 7],
          [-5, -2, 1, 3, 8]
        ]
      },
      "slope_percent": 2,
      "mortar": {"min_thickness": 20, "liters_per_bag": 12.5, "waste_percent": 10},
      "doorway": {"wall": "front", "opening": [100, 800], "max_height": 41},
      "drains": [
        {"name": "Center", "shape": "round", "x": 750, "y": 450, "diameter": 110},
        {"name": "Old pipe", "shape": "round", "x": 1200, "y": 250, "diameter": 110},
        {"name": "Back channel", "shape": "channel", "x": [150, 1350], "y": [20, 90]},
        {"name": "Left channel", "shape": "channel", "x": [20, 90], "y": [50, 850]}
      ]
    }

Build the program and run it on that job, from the project's top folder:

    stet build -o tmp/shower-slope
    tmp/shower-slope examples/bathroom.json

The report begins by comparing the drains. Here the back channel would need the least mortar, but it
would put the doorway over its limit, so the left channel is recommended.

    Floor 1500 x 900 mm, slope 2%, doorway limit 41.0 mm

    Drain          Mortar  Bags  At doorway  Result
    Center        41.90 L     4     40.2 mm  fits
    Old pipe      46.03 L     5     49.8 mm  rejected: 8.8 mm too high
    Back channel  40.04 L     4     41.2 mm  rejected: 0.2 mm too high
    Left channel  41.64 L     4     34.5 mm  recommended

    Recommended: Left channel
      Set the drain at a height of 20.2 mm.
      The mortar is 20.0 to 43.5 mm deep.
      It takes 41.64 L, or 45.80 L with 10% waste.
      Buy 4 bags of 12.5 L.

### Reading the guides

A guide is a point where you set a peg or a strip, so that you can screed the mortar from one to the
next with a straightedge. Both tables show the floor from above. Each column is headed by its distance
from the left wall (x), and each row by its distance from the back wall (y).

    Guide heights: the top of the mortar, in mm above your level line
    y \ x     0    20    90   100   300   600   800   900  1200  1500
        0  21.3  21.2  21.2  21.3  24.6  30.5  34.5  36.5  42.5  48.5
       50  20.6  20.2  20.2  20.4  24.4  30.4  34.4  36.4  42.4  48.4
      300  20.6  20.2  20.2  20.4  24.4  30.4  34.4  36.4  42.4  48.4
      600  20.6  20.2  20.2  20.4  24.4  30.4  34.4  36.4  42.4  48.4
      850  20.6  20.2  20.2  20.4  24.4  30.4  34.4  36.4  42.4  48.4
      900  21.3  21.2  21.2  21.3  24.6  30.5  34.5  36.5  42.5  48.5

    Guide depths: the same points, in mm above the old floor
    y \ x     0    20    90   100   300   600   800   900  1200  1500
        0  21.3  21.2  21.0  21.0  23.8  28.9  32.2  33.7  38.3  43.5
       50  20.8  20.3  20.1  20.3  23.5  28.3  31.5  33.1  38.1  43.3
      300  21.6  21.1  20.5  20.6  23.0  25.7  28.1  30.5  37.2  42.4
      600  23.6  23.1  22.5  22.6  25.0  28.6  31.3  33.0  37.8  41.4
      850  25.3  24.8  24.2  24.3  26.7  30.3  32.9  34.4  38.3  40.6
      900  26.3  26.1  25.5  25.5  27.2  30.7  33.2  34.7  38.5  40.5

So at 600 mm from the left wall and 300 mm from the back wall, the top of the mortar is 30.4 mm above
the level line that you measured from. That's 25.7 mm above the old floor at that spot.

There's a guide every 300 mm. There are also guides at each wall, at each end of the doorway, and in
line with a round drain's center or a channel's edges. To choose another spacing, of 50 mm or more,
add an option such as `--guide-spacing 150`.

### Reading the map

The map shows how deep the mortar is, with the back wall at the top and the left wall at the left.
Each character shows the depth at the middle of a patch of the floor, so a small hump may not show.
The legend gives the depths that each one stands for. `O` marks the drain, and `D` marks the doorway.
This bed is thinnest at the back of the drain, and deepest along the right wall.

    Depth map: each character is 25 mm across and 50 mm down
    +------------------------------------------------------------+
    |...........:::::::-------========+++++++********#######@@@@@|
    |OOOO.......::::::::--------=======+++++++*******#######@@@@@|
    |OOOO.......:::::::::--------=======+++++++*******######@@@@@|
    |OOOO.......::::::::::---------======++++++*******#######@@@@|
    |OOOO........::::::::::----------=====++++++******#######@@@@|
    |OOOO........::::::::::::---------=====+++++*******#######@@@|
    |OOOO.......:::::::::::::---------=====+++++*******#######@@@|
    |OOOO......::::::::::::----------======+++++*******#######@@@|
    |OOOO.....:::::::::::-----------======++++++******########@@@|
    |OOOO....:::::::::::-----------======++++++*******#########@@|
    |OOOO...::::::::::-----------=======+++++++*******#########@@|
    |OOOO..::::::::::----------========+++++++********#########@@|
    |OOOO.::::::::::----------========+++++++*********##########@|
    |OOOO::::::::::----------=========+++++++********###########@|
    |OOOO:::::::::----------=========+++++++*********############|
    |OOOO:::::::----------==========++++++++********#############|
    |OOOO::::::----------==========++++++++*********#############|
    |:::::::::----------==========++++++++*********##############|
    +----DDDDDDDDDDDDDDDDDDDDDDDDDDDD----------------------------+
      .  20.0 to 23.0 mm
      :  23.0 to 26.0 mm
      -  26.0 to 29.0 mm
      =  29.0 to 32.0 mm
      +  32.0 to 35.0 mm
      *  35.0 to 38.0 mm
      #  38.0 to 41.0 mm
      @  41.0 to 43.5 mm
      O  drain
      D  doorway

## Writing a job

Copy the job above, and put in your own figures. Every field is needed, apart from
`max_slope_percent` and a drain's `level_edge` and `height`. All lengths are in millimeters. The floor
is a rectangle, in which x runs from the left wall and y from the back wall, in whole millimeters up
to 30,000.

Measure all heights from one level line, such as a laser's. Up is positive, so if you measure down
from the laser, enter negative numbers. Heights can have one decimal place, and be up to 1,000 mm
from the line.

| Field | What it is |
|-|-|
| `floor.x`, `floor.y` | Where you measured, from 0 to the opposite wall. They needn't be evenly spaced, so add a line through any hump: the program only knows of those that you measure |
| `floor.heights` | A row for each y, with a height for each x |
| `slope_percent` | The fall toward the drain, from 0.01 to 100. A quarter inch per foot is 2.08 |
| `max_slope_percent` | The steepest that a bed with a level edge may be, from `slope_percent` to 100. It's needed if a drain has one |
| `mortar.min_thickness` | The thinnest that the mortar may be, from 0 to 1,000 |
| `mortar.liters_per_bag` | How much mixed mortar a bag makes |
| `mortar.waste_percent` | The extra to allow for, from 0 to 100. Always allow some, since a bed that's screeded between guides takes more than is calculated. See [How much waste to allow](#how-much-waste-to-allow) |
| `doorway.wall` | `back`, `front`, `left` or `right` |
| `doorway.opening` | `[from, to]`, in x for the back and front walls and in y for the others |
| `doorway.max_height` | The highest that the top of the mortar may be in the opening. Take off the tile and its adhesive first |
| `drains` | Each has a `name` and a `shape`. A `round` one has its center's `x` and `y`, and a `diameter`. A `channel` has the `[from, to]` of its grate in `x` and in `y`. Either may have `"level_edge": true`, if its grate touches no wall |
| A drain's `height` | The top of the mortar at its grate, if you can't choose that. Take off the tile and its adhesive first. Without it, the drain is set at the lowest whole tenth of a millimeter that leaves the minimum thickness everywhere, and the report is for the bed that rises from there |

## A level edge

A bed normally rises at exactly `slope_percent`, so it meets the walls along a curve. With
`"level_edge": true` it meets all four at one height, which you mark on them and screed down from.
That height is above the drain by `slope_percent` of the distance from the grate to the furthest
corner, so the bed is steeper toward the nearer walls. If it's steeper than `max_slope_percent` toward
the nearest, the drain is rejected. To compare both kinds of edge, list a drain twice, under two names.

    tmp/shower-slope examples/level_edge.json --guide-spacing 600

That prints [examples/level_edge.txt](examples/level_edge.txt), which begins:

    Floor 1200 x 900 mm, slope 2% to 4%, doorway limit 39.0 mm

    Drain          Mortar  Bags  At doorway  Steepest  Result
    Near center   33.85 L     3     38.8 mm     3.74%  recommended
    Off center    38.99 L     4     45.0 mm     7.40%  rejected: 6.0 mm too high, too steep
    Old pipe      40.30 L     4     47.8 mm    15.70%  rejected: 8.8 mm too high, too steep
    Back channel  31.66 L     3     40.4 mm     2.00%  rejected: 1.4 mm too high

    Recommended: Near center
      Set the drain at a height of 24.5 mm.
      Mark the edge at a height of 38.8 mm on every wall.

## A drain whose height is fixed

If a pipe is already in the slab, give its drain a height from your level line, as in
`"height": 27.5`. It may have either shape and either kind of edge. Its bed has the usual shape and
rises from there, so it may be thicker than the minimum everywhere. It's compared like any other.

    tmp/shower-slope examples/old_pipe.json --guide-spacing 600

That prints [examples/old_pipe.txt](examples/old_pipe.txt), which begins:

    Floor 1400 x 700 mm, slope 2%, doorway limit 46.0 mm

    Drain      Mortar  Bags  At doorway  Result
    Old pipe  31.83 L     3     41.4 mm  recommended
    New pipe  31.83 L     3     46.2 mm  rejected: 0.2 mm too high
    Channel   43.55 L     4     46.3 mm  rejected: 0.3 mm too high

    Recommended: Old pipe
      Set the drain at a height of 27.0 mm.
      The mortar is 23.1 to 46.3 mm deep.

If a height would leave the mortar thinner than the minimum anywhere, the job is refused, and the
message gives the lowest height that would do. To compare the other drains, take that one out of the
job, or leave out its height.

## How much waste to allow

A straightedge between two guides mostly passes above the calculated bed, so screeding takes more
mortar. The thinner the bed and the further apart the guides, the greater the share. These figures
are for a flat 1200 x 900 floor, with a 110 mm drain in the center, a 2% slope and a doorway that adds
no guides. Those in parentheses are with a level edge. test/waste.sh measures them.

| Minimum thickness | Guides 150 mm apart | 300 mm apart | 600 mm apart |
|-|-|-|-|
| 5 mm | 1.5% (1.9%) | 3.4% (5.1%) | 8.5% (10.7%) |
| 10 mm | 1.0% (1.4%) | 2.4% (3.7%) | 6.0% (7.8%) |
| 20 mm | 0.7% (0.9%) | 1.5% (2.5%) | 3.8% (5.1%) |
| 40 mm | 0.4% (0.6%) | 0.9% (1.5%) | 2.2% (3.1%) |

Allow at least that much, and add what you expect to spill or leave in the bucket. Other rooms can
take more. With a 5 mm minimum and guides 600 mm apart, it's about 10% (12%) on a 1200 x 1200 floor,
and about 11% (13%) at a slope of 4%. With a level edge and the drain off center, at (300, 300),
that bed takes about 9% more even with guides 300 mm apart.

## Running it from a script

To read the job from standard input, name `-` in place of a file. The exit code is 0 if a drain is
recommended, 1 if all are rejected, 2 for a bad job or command line, and 3 if the output couldn't be
written. A closed pipe, as after `| head`, gives the usual 141.

## What's proved, and what's tested

A rule that's proved has been shown by Stet's compiler to hold for every job that gets a report. One
that's tested has only been tried on examples and random jobs. `stet prove --thorough` checks the
proofs, and `stet test --thorough --scripts` runs the tests.

In short, it's proved that the calculated bed is never thinner than the minimum, that a drain is
rejected if that bed is over the doorway's limit, and that the bags cover its volume plus waste with
no whole bag to spare. Reading your job and laying out the report are only tested.

The proofs are about the calculated bed, which has a height at every millimeter (a grid point). That
leaves two gaps:
- The bed that you screed between guides isn't quite that one. It's mostly higher, by up to 3 mm in the
  examples at the usual spacing, and the bags aren't proved to cover it. With a steep level edge it can
  also be lower, and so thinner than the minimum. Only its height at the doorway is proved.
- Calculated heights are rounded to micrometers, with the effects that are listed under
  [How close it is to paper](#how-close-it-is-to-paper).

These are proved of every drain, for every job that gets a report:
- The mortar is at least the minimum thickness at every grid point.
- If the drain has a `height`, its bed rises from exactly there. If not, it rises from a whole tenth of
  a millimeter, and a tenth less would be too low.
- The old floor's height at a grid point is the nearest micrometer to bilinear interpolation between
  the four measurements around it.
- Without a level edge, the bed rises from the grate at the slope that you asked for, to the nearest
  micrometer. If it keeps the minimum thickness on paper, it isn't taken as too low, and if it keeps
  the doorway limit on paper, it isn't taken as too high.
- With one, the bed has exactly one height along all four walls, and is level under the grate. It
  rises evenly along each line from the grate to a wall, at no less than your slope. Its heights are
  within 0.00051 mm of that rule's, as 64-bit floats work it out.
- From every grid point, water has a way to the grate that never goes uphill. That way follows the
  grid, so some of its steps are level: at the gentlest slopes, or across the slope of a bed with a
  level edge.
- The volume is the slab plus the rises, less the old floor, as that section describes.
- The bags cover that volume plus waste, and one fewer wouldn't.
- The drain is rejected just when its bed is above the limit at some grid point of the doorway, or has
  a level edge and is steeper than allowed toward the nearest wall.

These are proved of the report:
- A drain is recommended unless all are rejected, and the exit code says which, unless the output
  couldn't be written. It's the one that needs the least mortar, of those that fit. If calculated
  volumes are exactly equal, and not just as printed, the lower doorway wins, and then the drain that's
  listed first.
- Each row of the comparison has that drain's own volume, bags, doorway height and result. If any
  drain has a level edge, it also has its steepest slope, rounded up to the next 0.01%.
- The drain's height, the range of depths, the liters and the bags to buy are the recommended bed's.
  So is the height to mark on the walls, which is given just when that bed has a level edge. A drain's
  own `height` is printed just as it was entered.
- Each guide has the recommended bed's height and depth, at the x and y that head its column and row.
  The guides are at the walls, at both ends of the doorway, in line with the grate and at each
  multiple of the spacing.
- Along the doorway, a straightedge that's laid from one guide height to the next is never above the
  limit.
- Each shade on the map stands for a range that has the bed's depth at the middle of its cell. The
  shades start from the least depth that's printed, and each is the fewest whole millimeters that let
  eight of them reach past the greatest.
- Heights and depths are rounded up to the next tenth of a millimeter, which never takes one over a
  limit that it was within. Only the least depth is rounded down. Liters are rounded up to the next
  hundredth.
- That report, on the job that was read, is what the command prints. A job that has been read is
  refused only if some drain's `height` is too low. That means that its mortar would be thinner than
  the minimum at a grid point, as calculated, or on paper at the edge of a channel from wall to wall.

The proofs start from the job as it's been read, and stop where figures are laid out. They don't say
that a job gets a report. These are only tested:
- Reading the job, and refusing a bad one.
- The message on a drain that's too low, with its name and the lowest height that would do.
- That a bed with a level edge isn't refused or rejected if it's exactly at its limits on paper.
- That entering the height that you were told gives the same report, and that mirror images get the
  same comparison.
- That a channel from wall to wall gets the height and volume of exact arithmetic.
- That a valid job doesn't stop the program. Overflow and indexes that aren't proved safe are
  checked at run time, and so is that a number fits its 16-bit lane. A failed check prints no
  report.
- How tables are lined up and headed, the report's first line, the reasons that a rejected drain is
  given, the line that says that no drain fits, and how the waste and a bag's size are written.
- How the map is cut into cells, where it shows the drain and the doorway, and the text of its
  legend.
- That the vector instructions do what the code says. test/drawn_jobs.stet runs the built program on
  268 drawn jobs, 200 more that mix both kinds of edge and 200 that also mix in drain heights, on
  floors up to 5 x 4 m and strips up to 30 m long. It compares each whole report with a plain
  version's. Other tests compare exact beds with a plain version's, however the work is cut up, and
  with shapes that were worked out by hand.

## How close it is to paper

The old floor is interpolated bilinearly between your measurements. At each grid point, it and the
bed's rise are each taken to the nearest micrometer (0.001 mm). A bed's volume is a slab up to the
drain's height, plus the rises, less the old floor. Each square millimeter counts at the mean of the
rises at its corners. The old floor's part is exact, since it comes straight from the measurements:
each rectangle between them counts at the mean of its four corners.

These are the same as on paper:
- A drain that keeps the minimum thickness and the doorway limit is never refused or rejected over
  them.
- A room and its mirror image get the same comparison, and drains that mirror each other on a
  symmetrical floor tie.
- A channel from wall to wall, at a slope in whole tenths of a percent, gets the height, liters and
  bags of exact arithmetic. For that, the old floor isn't rounded along its edges.

These can still differ:

| What | By up to | So that |
|-|-|-|
| A height | 0.0005 mm | A doorway that's over its limit by no more than that can pass |
| A depth | 0.001 mm | A bed that's too thin by no more than that can pass, and a drain with no height can be set 0.1 mm lower than on paper. Its whole bed is then that much lower, and takes 0.1 L less for each square meter |
| A printed height or depth | 0.1 mm | One that's within 0.001 mm of a whole tenth can be rounded the other way, and a cell of the map can get the next shade |
| A bed's volume | 0.0005 L for each square meter, from rounding the rises. Adding up a curved bed by the millimeter adds about 0.00001 L in a shower | The liters can be 0.01 out in a shower. A bed that's that close to an exact number of bags can get one more or one fewer, and two drains that are that close in mortar can change places |

## Speed

Every drain's depth is worked out at every grid point, in exact micrometers, with SIMD and on all
cores. The old floor is filled in once (src/grid.stet), and drains of the same diameter share one
table of the bed's rise, as all channels do (src/rise_table.stet). So a point costs an add and a
comparison (src/scan.stet). Those take 16 bits if the floor's heights are within 32.7 mm of each
other and the slope is at most about 6%, and otherwise 32, which takes about twice as long.
Above 4.5%, a table also takes more than twice as long to fill, which only matters with many diameters.

A bed with a level edge depends on where the walls are, so it can't share a table. Each of its points
takes a square root and three divisions, in 64-bit floats (src/sweep.stet).

| Job, on four cores with AVX-512 | Time | Memory |
|-|-|-|
| The example: 1,500 x 900 mm, 4 drains | 5 ms | 7 MB |
| 3,000 x 2,400 mm, 20 drains | 17 ms | 19 MB |
| The same with 2,000 drains (test/wet_room.sh) | 0.18 s | 23 MB |
| The largest floor, 30 x 30 m, 2 drains | 0.9 s | 23 MB |
| 3,000 x 2,400 mm, 20 drains with level edges | 0.17 s | 17 MB |
| The largest floor, 2 drains with level edges | 3 s | 20 MB |

Most of that memory is the grid, of which at most 16 MB is held at a time.

## Finding your way in the code

src/main.stet reads a job (src/job.stet), compares its drains (src/plan.stet) and prints the report
(src/report.stet). Each drain goes through four steps:
1. Its grate (src/grate.stet) gives the shape of its surface (src/funnel.stet and src/level_edge.stet).
2. A trial bed of that shape is laid over the old floor, with the drain at height 0 (src/trial.stet).
   Nearly all of the time goes here, in src/tiling.stet or, with a level edge, in src/sweep.stet.
3. The trial's least depth decides the drain's height (src/drain_height.stet).
4. The bed at that height (src/bed.stet) is checked against the doorway, and its bags are counted.

To read the claims, start at `answers` in src/main.stet, `are_for` in src/plan.stet, `is_right` in
src/drain_height.stet, `falls_from_edge` in src/level_edge.stet, `follows_measurements` in
src/floor.stet, and src/on_paper.stet. src/model.stet defines the volume, and src/proofs/ has lemmas.

A module's tests are beside it. Those of the whole command are in src/command/, with a file for each
rule, and the scripts in test/ run the built program. NOTES.md has the rules that must always hold,
and the choices that were made where the spec is silent.
