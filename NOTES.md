# Notes

## Open questions about the spec
- **May rounding lower a channel from wall to wall?** The old floor may be taken to the nearest
  micrometer, but such a channel has to get the liters of exact arithmetic (rule 14). Those clash if
  the floor at its edge is under half a micrometer above a whole tenth. Taken as rule 14 winning, so
  at a slope in whole tenths, that drain is set 0.1 mm higher than the rounded floor would need.

## Rules that must always hold
1. With either kind of edge, my mortar is never thinner than the minimum, at any grid point.
2. A drain with no height is set at the lowest whole tenth of a millimeter that leaves the minimum
   thickness everywhere, and all of its figures belong to the bed that rises from there. If I enter
   that height, and it's in range, I get the same report. At 0.1 mm less, the job is refused.
3. Water runs to the drain from everywhere, at the slope that I asked for. If the edge is level, it
   runs at no less than that slope.
4. A drain is rejected just when it would put part of my doorway above the limit, or is steeper than
   I allow.
5. I'm recommended the drain that needs the least mortar, of those that weren't rejected.
6. I buy enough bags for the volume plus waste, and not one more.
7. Rounding never leaves me short of the calculated volume, or puts a printed height over the
   doorway limit.
8. The guides, depths and bags that I build from are those of the bed that's recommended.
9. If I screed from one guide to the next, my doorway is within its limit.
10. A level edge is at one height along all four walls.
11. If a drain with a height is recommended, I'm told to set it at exactly that height, and every guide
    belongs to the bed that rises from there.
12. A drain that keeps the minimum thickness and the doorway limit on paper is never refused or
    rejected over them.
13. A room and its mirror image, left to right or back to front, get the same comparison of drains.
14. With a channel from wall to wall, at a slope of up to 10% in whole tenths, my liters and bags are
    those of exact arithmetic, on any old floor.

## Other rules
- The minimum thickness and the bags are for the calculated bed, and not the one that's screeded
  between guides.
- The doorway limit applies along the opening only. The bed may be higher elsewhere.
- A drain's bed has the same shape with a `height` as without, and it competes like any other.
- A drain with no height may be set more than 1,000 mm from the level line.
- Every grid point is calculated for each drain, even where it can't be the thinnest.
- Between measurements, the old floor is interpolated bilinearly, so it's never higher or lower than
  the four around it.
- The bed is level under the grate. The minimum thickness applies there, and that mortar is counted.
- A level edge is above the drain by the fall, which is `slope_percent` of the distance from the grate
  to the furthest corner. The bed rises evenly from the grate's rim to the wall, along each straight
  line from a round grate's center or a channel's nearest point.
- A height that's exactly half way between two micrometers goes to the even one. But with a level
  edge, a rise that's within 0.0001 micrometers of a half goes up.
- A level edge's steepest slope is the fall divided by the distance from the grate to the nearest
  wall. That's the exact fall, and not the one to the nearest micrometer. Any other bed's steepest
  slope is `slope_percent`.
- A doorway or a steepest slope that's exactly at its limit is accepted.
- Mortar outranks doorway height. If drains need exactly the same volume, the lower doorway wins, and
  then the one listed first. The kind of edge and the steepest slope don't count.
- Printed heights and depths are rounded up to 0.1 mm, volumes up to 0.01 L, and the steepest slope up
  to 0.01%. But the recommended bed's least depth is rounded down to 0.1 mm.
- The map's shades start from that least depth, as it's printed. Each is the fewest whole millimeters
  that let eight of them reach past the greatest depth.
- The report only mentions the greatest slope allowed, and each drain's steepest, if some drain has a
  level edge. It only gives a height to mark on the walls if the recommended drain has one.
- Guides are also put at each wall, at each end of the doorway's opening, and in line with a round
  drain's center or a channel's edges.
- Each character of the map shows the depth at its middle, so a small hump may not show there.
- If every drain is rejected, the comparison is printed with no guides, map or bags to buy.
- The whole job is refused if a grate crosses a wall, the doorway is longer than its wall, two drains
  have one name, a field is unknown, or a number has too many decimal places (one for heights, and two
  for percentages and liters).
- It's also refused if a level-edged drain's grate touches a wall, or if there's such a drain and no
  `max_slope_percent`. One that's out of range is refused even if no drain has a level edge.
- A `height` that's too low refuses the job even if that drain would have been rejected. The message
  names the first such drain, and gives the lowest height that would do.
- Two names count as one if they differ only in case, in spaces at either end, or in how an accent
  was typed.
