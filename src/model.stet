// What the tiles, bands and scans are proved to work out, put in terms of single grid points. None
// of this is built. A trial bed has its drain at height 0.
part proofs/model

import ./floor { Floor }
import ./funnel { Funnel }
import ./profile { Gap, Profile, max_rise }
import ./units { Position }

// `Profile.rise_at_gaps` for proofs, which need a value for any gaps.
pub spec fn rise_at_gaps(profile: Profile, gap_x: Int, gap_y: Int) -> Int {
  opaque

  claim 0 <= result <= max_rise
  claim if gap_x == 0 and gap_y == 0 { result == 0 }

  if Gap.of(gap_x) is some(x) and Gap.of(gap_y) is some(y) { profile.rise_at_gaps(x, y) } else { 0 }
}

// `Funnel.rise_at` for proofs, which need a value at any point.
pub spec fn rise_at(funnel: Funnel, x: Int, y: Int) -> Int {
  if funnel.level_edge is none {
    rise_at_gaps(funnel.profile, funnel.gap_x(x), funnel.gap_y(y))
  } else {
    rise_with_level_edge(funnel, x, y)
  }
}

// This is apart from `rise_at` so that the prover needn't look at its floats.
spec fn rise_with_level_edge(funnel: Funnel, x: Int, y: Int) -> Int {
  opaque

  claim 0 <= result <= max_rise

  if Position.of(x) is some(at_x) and Position.of(y) is some(at_y) {
    funnel.rise_at(at_x, at_y)
  } else {
    0
  }
}

pub spec fn trial_depth(floor: Floor, funnel: Funnel, x: Int, y: Int) -> Int {
  rise_at(funnel, x, y) - floor.old_height(x, y)
}

// The model's depths come from the same rises and heights as those that the guides and the map
// show.
pub proof fn is_trial_depth(floor: Floor, funnel: Funnel, x: Position, y: Position) {
  require floor.has_point(x, y)
  claim trial_depth(floor, funnel, x, y) == funnel.rise_at(x, y) - floor.height_at(x, y)
}

// A point where a bed is as thin as it gets.
pub spec fn thinnest_point(floor: Floor, funnel: Funnel) -> (Int, Int) {
  opaque

  claim floor.has_point(result.0, result.1)
  claim every y in 0..floor.length() + 1 {
    every x in 0..floor.width() + 1 {
      trial_depth(floor, funnel, result.0, result.1) <= trial_depth(floor, funnel, x, y)
    }
  }

  var best = (0, 0)
  for y in 0..floor.length() + 1 {
    for x in 0..floor.width() + 1 {
      if trial_depth(floor, funnel, x, y) < trial_depth(floor, funnel, best.0, best.1) {
        best = (x, y)
      }
    }
  }

  best
}

pub spec fn least_depth(floor: Floor, funnel: Funnel) -> Int {
  (x, y) = thinnest_point(floor, funnel)
  trial_depth(floor, funnel, x, y)
}

// Volumes follow the trapezoid rule: along each side, a point counts twice unless it's at a wall.
pub spec fn weighted(position: Int, side: Int, value: Int) -> Int {
  if position == 0 or position == side { value } else { 2 * value }
}

// The sum of a row's rises before x, each times its weight.
pub spec fn row_surface(floor: Floor, funnel: Funnel, y: Int, x: Int) -> Int {
  if x <= 0 { return 0 }
  row_surface(floor, funnel, y, x - 1) + weighted(x - 1, floor.width(), rise_at(funnel, x - 1, y))
}

// The volume between a bed's surface and the level of its drain, in the rows before y.
pub spec fn surface(floor: Floor, funnel: Funnel, y: Int) -> Int {
  if y <= 0 { return 0 }
  surface(floor, funnel, y - 1)
    + weighted(y - 1, floor.length(), row_surface(floor, funnel, y - 1, floor.width() + 1))
}

// A range of gaps, which may be empty.
pub spec data Range { from: Int, to: Int }

pub spec fn Range.has(self, gap: Int) -> Bool { @from <= gap < @to }

pub spec fn all_gaps() -> Range { Range { from: 0, to: units.max_side + 1 } }

// The sum of a row's rises before x, each times its weight, at the points whose gap is in `across`.
pub spec fn row_rises(floor: Floor, funnel: Funnel, across: Range, gap_y: Int, x: Int) -> Int {
  if x <= 0 { return 0 }
  gap_x = funnel.gap_x(x - 1)
  rise = if across.has(gap_x) { rise_at_gaps(funnel.profile, gap_x, gap_y) } else { 0 }
  row_rises(floor, funnel, across, gap_y, x - 1) + weighted(x - 1, floor.width(), rise)
}

// The volume between a bed's surface and the level of its drain, in the rows before y, at the
// points whose gaps are in `across` and `down`.
pub spec fn rises(floor: Floor, funnel: Funnel, across: Range, down: Range, y: Int) -> Int {
  if y <= 0 { return 0 }
  gap_y = funnel.gap_y(y - 1)
  row = if down.has(gap_y) { row_rises(floor, funnel, across, gap_y, floor.width() + 1) } else { 0 }
  rises(floor, funnel, across, down, y - 1) + weighted(y - 1, floor.length(), row)
}

// The same, for the rows in `first..end`.
pub spec fn rises_in(
  floor: Floor,
  funnel: Funnel,
  across: Range,
  down: Range,
  first: Int,
  end: Int,
) -> Int {
  rises(floor, funnel, across, down, end) - rises(floor, funnel, across, down, first)
}

// The volume between a bed's surface and the level of its drain, in Volume's unit. Each square
// millimeter of the floor counts at the mean of the rises at its four corners.
pub spec fn rise_volume(floor: Floor, funnel: Funnel) -> Int {
  opaque

  range_list(0, floor.length()).sum(y => {
    range_list(0, floor.width()).sum(x => {
      rise_at(funnel, x, y)
        + rise_at(funnel, x + 1, y)
        + rise_at(funnel, x, y + 1)
        + rise_at(funnel, x + 1, y + 1)
    })
  })
}

// A bed is a slab from the level line up to its drain, and the rises above that, less the old
// floor.
pub spec fn volume(floor: Floor, funnel: Funnel, drain_height: Int) -> Int {
  4 * floor.width() * floor.length() * drain_height
    + rise_volume(floor, funnel)
    - floor.volume_on_paper()
}
