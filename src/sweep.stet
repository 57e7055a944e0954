// Tallies one surface, a row at a time. One with a level edge needs this, since its rises depend on
// where the walls are, and so it can't share a table of them.
part proofs/sweep

import parallel
import ./floor { Floor }
import ./funnel { Funnel }
import ./model
import ./tally { Tally }
import ./units { Height, Position }

// The rows that a core takes at once.
const rows_per_part = 32

pub fn run(floor: Floor, funnel: Funnel) -> Tally {
  claim result.is_right(floor, funnel)

  rows = floor.length() + 1
  in_parts = parallel.filled_by(rows.ceil_div(rows_per_part), part => {
    in_rows(floor, funnel, part * rows_per_part, min((part + 1) * rows_per_part, rows))
  })

  var tally = Tally { least: Int.max_value(), rise_volume: 0 }
  for part, in_part in in_parts {
    invariant has_rows(tally, floor, funnel, 0, min(part * rows_per_part, rows))

    tally.least = min(tally.least, in_part.least)
    tally.rise_volume += in_part.rise_volume
  }

  proof model.volume_by_rows(floor, funnel)
  tally
}

// Returns the least depth in some rows, and their share of the rises' volume.
fn in_rows(floor: Floor, funnel: Funnel, first: Size, end: Size) -> Tally {
  require first < end <= floor.length() + 1
  claim has_rows(result, floor, funnel, first, end)

  var old_heights = List<Height>.filled(floor.width() + 1, 0)
  var least = Int.max_value()
  var rise_volume = 0
  for y in first..end {
    invariant has_rows(Tally { least, rise_volume }, floor, funnel, first, y)

    floor.fill_row(y, edit old_heights)
    prove every x, old_height in old_heights {
      funnel.rise_at(x, y) - old_height == model.trial_depth(floor, funnel, x, y)
    }

    proof row_adds_up(floor, funnel, y, floor.width() + 1)
    row = in_row(old_heights, funnel, y)
    least = min(least, row.least)
    rise_volume += weight(y, floor.length()) * row.rise_volume
  }

  Tally { least, rise_volume }
}

// Returns a row's least depth, and the sum of its rises, each times its weight.
simd fn in_row(old_heights: [Height], funnel: Funnel, y: Position) -> Tally {
  require 2 <= old_heights.size <= units.max_side + 1
  claim every x, old_height in old_heights { funnel.rise_at(x, y) - old_height >= result.least }
  claim any x, old_height in old_heights { funnel.rise_at(x, y) - old_height == result.least }
  claim result.rise_volume
    == 2 * sum_before(funnel, y, old_heights.size)
      - model.rise_at(funnel, 0, y)
      - model.rise_at(funnel, old_heights.size - 1, y)

  var least = i32.max_value(), sum = 0
  for x, old_height in old_heights {
    invariant sum == sum_before(funnel, y, x)
    invariant if x == 0 {
      least == i32.max_value()
    } else {
      any done in 0..x { funnel.rise_at(done, y) - old_heights[done] == least }
    }

    rise = funnel.rise_at(x, y)
    least = min(least, rise - old_height)
    sum += rise
  }

  at_walls = funnel.rise_at(0, y) + funnel.rise_at(old_heights.size - 1, y)
  Tally { least, rise_volume: 2 * sum - at_walls }
}

// Volumes follow the trapezoid rule: along each side, a point counts twice unless it's at a wall.
fn weight(position: Position, side: Position) -> Int {
  if position == 0 or position == side { 1 } else { 2 }
}
