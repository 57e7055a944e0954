# Notes

## Open questions about the spec
- **Should the bags cover the bed as it's screeded to the guides?** Taken as no: they cover the
  calculated volume, as the spec says. The guides are rounded up, and a straightedge bridges the
  curve between them, so the real bed takes more. On a flat 900 x 900 mm floor with a round drain in
  the middle, 20.90 L becomes 21.10 L, or 21.57 L with guides 1,000 mm apart. Only the waste covers
  that: with none, the report says to buy two bags of 10.5 L, and the homeowner runs short. The
  program could count the screeded volume instead, or warn when the bags don't cover it.
- **Where does the doorway limit apply?** Taken as: along the doorway's opening. The bed may be
  higher elsewhere, since it has to rise toward walls that are further from the drain than the door.
- **Is the slope exact, or a minimum?** Taken as exact: the bed rises at that slope with the distance
  from the grate, which needs the least mortar. So its edge isn't level along the walls. Some tilers
  prefer a level edge with steeper short sides, which the program doesn't plan.
- **Which matters more, mortar or doorway height?** Taken as mortar. The doorway height rejects a
  drain, and otherwise only breaks a tie.
- **Is the drain's own height fixed by its pipe?** Taken as adjustable: it's set as low as the
  minimum thickness allows.
- **Must the depth really be calculated everywhere for each drain?** Taken as yes, since the spec
  says so. Skipping the parts of the floor that can't hold a drain's thinnest point would print the
  same report, and should be many times faster when there are thousands of drains.

## Rules that must always hold
1. My mortar is never thinner than the minimum, at any grid point.
2. My floor is no higher than it has to be: somewhere, the mortar is exactly the minimum.
3. Water runs to the drain from everywhere, at the slope that I asked for.
4. A drain that would put any part of my doorway above the limit is rejected, and no other is.
5. I'm recommended the drain that needs the least mortar, of those that weren't rejected.
6. I buy enough bags for the volume plus waste, and not one more.
7. Rounding never leaves me short of the calculated volume, or puts a printed height over the
   doorway limit.
8. The guides, depths and bags that I build from are those of the bed that's recommended.
9. If I screed from one guide to the next, my doorway is within its limit.

## Other rules
- Between measurements, the old floor is interpolated bilinearly, so it's never higher or lower than
  the four around it.
- The bed is level under the grate. The minimum thickness applies there, and that mortar is counted.
- A doorway that's exactly at the limit is accepted.
- If drains need exactly the same volume, the lower doorway wins, and then the one listed first.
- Printed heights and depths are rounded up to 0.1 mm, and volumes up to 0.01 L.
- Guides are also put at each wall, at each end of the doorway's opening, and in line with a round
  drain's center or a channel's edges.
- Each character of the map shows the depth at its middle, so a small hump may not show there.
- If every drain is rejected, the comparison is printed with no guides, map or bags to buy.
- The whole job is refused if a grate crosses a wall, the doorway is longer than its wall, two drains
  have one name, a field is unknown, or a number has too many decimal places (one for heights, and two
  for percentages and liters).
- Two names count as one if they differ only in case, in spaces at either end, or in how an accent
  was typed.
