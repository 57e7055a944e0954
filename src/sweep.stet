// Lays a trial bed for one drain, a row at a time. A bed with a level edge needs this, since its
// rises depend on where the walls are, and so it can't share a table of them.
import parallel
import ./drain { Funnel }
import ./floor { Floor }
import ./grid { weight }
import ./trial { Trial }
import ./units { Height, Position }

// The rows that a core takes at once.
const rows_per_part = 32

pub fn run(floor: Floor, funnel: Funnel) -> Trial {
  rows = floor.length() + 1
  in_parts = parallel.filled_by(rows.ceil_div(rows_per_part), part => {
    in_rows(floor, funnel, part * rows_per_part, min((part + 1) * rows_per_part, rows))
  })

  var trial = Trial { least: Int.max_value(), volume: 0 }
  for in_part in in_parts {
    trial.least = min(trial.least, in_part.least)
    trial.volume += in_part.volume
  }

  trial
}

// Returns the least depth in some rows, and their share of the volume.
fn in_rows(floor: Floor, funnel: Funnel, first: Size, end: Size) -> Trial {
  require first < end <= floor.length() + 1

  var old_heights = List<Height>.filled(floor.width() + 1, 0), least = Int.max_value(), volume = 0
  for y in first..end {
    floor.fill_row(y, edit old_heights)
    row = in_row(old_heights, funnel, y)
    least = min(least, row.least)
    volume += weight(y, floor.length()) * row.volume
  }

  Trial { least, volume }
}

// Returns a row's least depth, and the sum of its depths, each times its weight.
simd fn in_row(old_heights: [Height], funnel: Funnel, y: Position) -> Trial {
  require 2 <= old_heights.size <= units.max_side + 1

  var least = i32.max_value(), sum = 0
  for x, old_height in old_heights {
    depth = funnel.rise_at(x, y) - old_height
    least = min(least, depth)
    sum += depth
  }

  width = old_heights.size - 1
  at_walls = funnel.rise_at(0, y) - old_heights[0] + funnel.rise_at(width, y) - old_heights[width]
  Trial { least, volume: 2 * sum - at_walls }
}
