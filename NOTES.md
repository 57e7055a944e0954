# Notes

## Rules that must always hold
1. With either kind of edge, my mortar is never thinner than the minimum, at any grid point.
2. A drain is set at exactly its own height or, if it has none, at the lowest whole tenth of a
   millimeter that leaves the minimum thickness everywhere. All of its figures belong to the bed that
   rises from there, and I build from the recommended one's height, guides, depths and bags. If I enter
   a height that was chosen for me, and it's in range, I get the same report. At 0.1 mm less, the job
   is refused.
3. Water runs to the drain from everywhere, at the slope that I asked for. A level edge is at one
   height along all four walls, and water runs from it at no less than that slope.
4. A drain is rejected just when it would put part of my doorway above the limit, or is steeper than
   I allow. Exactly at a limit is accepted. The recommended drain's doorway is still within its limit
   as it's printed, and if I screed from one guide to the next.
5. I'm recommended the drain that needs the least mortar, of those that weren't rejected.
6. I buy enough bags for the calculated volume plus waste, and not one more. Rounding never leaves me
   short of that volume.
7. A drain that keeps the minimum thickness and the doorway limit on paper is never refused or
   rejected over them.
8. A room and its mirror image, left to right or back to front, get the same comparison of drains.
9. With a channel from wall to wall, at a slope of up to 10% in whole tenths, my drain's height,
   liters and bags are those of exact arithmetic, on any old floor. Rounding may not lower that
   channel, even if the floor at its edge is under half a micrometer above a whole tenth.

## Other rules
- A drain with no height may be set more than 1,000 mm from the level line.
- The bed is level under the grate. The minimum thickness applies there, and that mortar is counted.
- With a level edge, the bed rises evenly from the grate's rim to the wall along each straight line
  from a round grate's center, or from a channel's nearest point.
- A height that's exactly half way between two micrometers goes to the even one. But with a level
  edge, a rise that's within 0.0001 micrometers of a half goes up.
- A level edge's steepest slope is its exact height above the drain, and not the one to the nearest
  micrometer, divided by the distance from the grate to the nearest wall. Any other bed's steepest
  slope is `slope_percent`.
- The report's first and last lines only mention the greatest slope allowed if some drain has a level
  edge.
- If every drain is rejected, the comparison is printed with no guides, map or bags to buy.
- The whole job is refused if a grate crosses a wall, the doorway goes past the end of its wall, two
  drains have one name, a field is unknown, or a percentage or a bag's size has more than two decimal
  places. A `max_slope_percent` that's out of range is refused even if no drain has a level edge.
- Two names count as one if they differ only in case, in spaces at either end, or in how an accent
  was typed.
- A `height` that's too low refuses the job even if that drain would have been rejected. The message
  names the first such drain.
