// Walks one surface and the old floor under it, a row of the grid at a time, on all cores.
part proofs/sweep

import parallel
import cpu/simd512
import ./floor { Floor, rows_per_part }
import ./funnel { Funnel }
import ./model
import ./tally { Tally }
import ./units { Height, Position }

// A surface with a level edge needs this, since its rises depend on where the walls are, and so it
// can't share a table of them.
pub fn tally(floor: Floor, funnel: Funnel) -> Tally {
  claim result.is_right(floor, funnel)

  proof model.volume_by_rows(floor, funnel)
  summarize<Tally>(floor, funnel)
}

// Returns the greatest depth, with the drain at height 0.
pub fn greatest_depth(floor: Floor, funnel: Funnel) -> i32 {
  claim is_greatest(result, floor, funnel, 0, floor.length() + 1)

  summarize<Greatest>(floor, funnel).depth
}

// What a walk finds out about some rows.
trait Summary {
  // Whether this is right for the rows in `first..end`.
  spec is_of(self, floor: Floor, funnel: Funnel, first: Int, end: Int) -> Bool

  of_no_rows() -> Self
  of_row(floor: Floor, funnel: Funnel, y: Position, old_heights: [Height]) -> Self
  joined(self, later: Self) -> Self
}

fn summarize<T: Summary + Plain>(floor: Floor, funnel: Funnel) -> T {
  claim result.is_of(floor, funnel, 0, floor.length() + 1)

  rows = floor.length() + 1
  in_parts = parallel.filled_by(rows.ceil_div(rows_per_part), part => {
    in_rows<T>(floor, funnel, part * rows_per_part, min((part + 1) * rows_per_part, rows))
  })

  var summary = T.of_no_rows()
  for part, in_part in in_parts {
    invariant summary.is_of(floor, funnel, 0, min(part * rows_per_part, rows))

    summary = summary.joined(in_part)
  }

  summary
}

fn in_rows<T: Summary + Plain>(floor: Floor, funnel: Funnel, first: Size, end: Size) -> T {
  require first < end <= floor.length() + 1
  claim result.is_of(floor, funnel, first, end)

  var old_heights = List<Height>.filled(floor.width() + 1, 0), summary = T.of_no_rows()
  for y in first..end {
    invariant summary.is_of(floor, funnel, first, y)

    floor.fill_row(y, edit old_heights)
    prove is_row(old_heights, floor, funnel, y)
    summary = summary.joined(T.of_row(floor, funnel, y, old_heights))
  }

  summary
}

Tally is Summary {
  spec fn is_of(self, floor: Floor, funnel: Funnel, first: Int, end: Int) -> Bool {
    has_rows(self, floor, funnel, first, end)
  }

  fn of_no_rows() -> Tally { Tally { least: Int.max_value(), rise_volume: 0 } }

  inline fn of_row(floor: Floor, funnel: Funnel, y: Position, old_heights: [Height]) -> Tally {
    proof row_adds_up(floor, funnel, y, floor.width() + 1)
    row = tally_row(old_heights, funnel, y)
    Tally { least: row.least, rise_volume: weight(y, floor.length()) * row.rise_volume }
  }

  fn joined(self, later: Tally) -> Tally {
    Tally { least: min(@least, later.least), rise_volume: @rise_volume + later.rise_volume }
  }
}

// Returns a row's least depth, and the sum of its rises, each times its weight.
simd fn tally_row(old_heights: [Height], funnel: Funnel, y: Position) -> Tally {
  require 2 <= old_heights.size <= units.max_side + 1
  claim every x, old_height in old_heights { funnel.rise_at(x, y) - old_height >= result.least }
  claim any x, old_height in old_heights { funnel.rise_at(x, y) - old_height == result.least }
  claim result.rise_volume
    == 2 * sum_before(funnel, y, old_heights.size)
      - model.rise_at(funnel, 0, y)
      - model.rise_at(funnel, old_heights.size - 1, y)

  var least = i32.max_value(), sum = 0
  for x, old_height in old_heights {
    invariant sum == sum_before(funnel, y, x)
    invariant if x == 0 {
      least == i32.max_value()
    } else {
      any done in 0..x { funnel.rise_at(done, y) - old_heights[done] == least }
    }

    rise = funnel.rise_at(x, y)
    least = min(least, rise - old_height)
    sum += rise
  }

  at_walls = funnel.rise_at(0, y) + funnel.rise_at(old_heights.size - 1, y)
  Tally { least, rise_volume: 2 * sum - at_walls }
}

// Volumes follow the trapezoid rule: along each side, a point counts twice unless it's at a wall.
fn weight(position: Position, side: Position) -> Int {
  if position == 0 or position == side { 1 } else { 2 }
}

// A trial bed's greatest depth in some rows.
data Greatest { depth: i32 }

Greatest is Summary {
  spec fn is_of(self, floor: Floor, funnel: Funnel, first: Int, end: Int) -> Bool {
    if first == end {
      @depth == i32.min_value()
    } else {
      is_greatest(@depth, floor, funnel, first, end)
    }
  }

  fn of_no_rows() -> Greatest { Greatest { depth: i32.min_value() } }

  fn of_row(_floor: Floor, funnel: Funnel, y: Position, old_heights: [Height]) -> Greatest {
    Greatest { depth: greatest_in_row(old_heights, funnel, y) }
  }

  fn joined(self, later: Greatest) -> Greatest { Greatest { depth: max(@depth, later.depth) } }
}

simd fn greatest_in_row(old_heights: [Height], funnel: Funnel, y: Position) -> i32 {
  require 1 <= old_heights.size <= units.max_side + 1
  claim every x, old_height in old_heights { funnel.rise_at(x, y) - old_height <= result }
  claim any x, old_height in old_heights { funnel.rise_at(x, y) - old_height == result }

  simd512.enable()
  var greatest = i32.min_value()
  for x, old_height in old_heights {
    invariant if x == 0 {
      greatest == i32.min_value()
    } else {
      any done in 0..x { funnel.rise_at(done, y) - old_heights[done] == greatest }
    }

    greatest = max(greatest, funnel.rise_at(x, y) - old_height)
  }

  greatest
}

// Whether this is a trial bed's greatest depth in the rows in `first..end`.
spec fn is_greatest(depth: Int, floor: Floor, funnel: Funnel, first: Int, end: Int) -> Bool {
  (every y in first..end {
    every x in 0..floor.width() + 1 { model.trial_depth(floor, funnel, x, y) <= depth }
  })
    and any y in first..end {
      any x in 0..floor.width() + 1 { model.trial_depth(floor, funnel, x, y) == depth }
    }
}
