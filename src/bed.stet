// Designs the mortar bed for one drain. All heights and depths here are in micrometers.
import parallel
import ./drain { Funnel }
import ./floor { Floor }
import ./units { Height, Level, Position, Volume, micrometers }

pub type Thickness = Level where it >= 0

pub type Bed {
  pub readonly funnel: Funnel,
  pub readonly drain_height: Int,
  pub readonly volume: Volume,
}

pub fn Bed.height_at(self, x: Position, y: Position) -> Int {
  @drain_height + @funnel.rise_at(x, y)
}

pub fn Bed.depth_at(self, floor: Floor, x: Position, y: Position) -> Int {
  @height_at(x, y) - floor.height_at(x, y)
}

// This takes a pass over the grid of its own, since only the recommended bed needs it.
pub fn Bed.greatest_depth(self, floor: Floor) -> Int {
  rows = floor.length() + 1
  in_parts = parallel.filled_by(rows.ceil_div(rows_per_part), part => {
    var old_heights = List<Height>(), greatest = i32.min_value()
    old_heights.grow_to(floor.width() + 1, 0)
    for y in part * rows_per_part..min((part + 1) * rows_per_part, rows) {
      floor.fill_row(y, edit old_heights)
      greatest = max(greatest, greatest_in_row(old_heights, @funnel, y))
    }

    greatest
  })

  @drain_height + (in_parts.max() else panic("a floor has rows"))
}

const rows_per_part = 32

simd fn greatest_in_row(old_heights: [Height], funnel: Funnel, y: Position) -> i32 {
  require old_heights.size <= units.max_side + 1

  var greatest = i32.min_value()
  for x, old_height in old_heights { greatest = max(greatest, funnel.rise_at(x, y) - old_height) }
  greatest
}

pub spec fn Bed.is_at_least(self, floor: Floor, thickness: Thickness) -> Bool {
  every y in 0..floor.length() + 1 {
    every x in 0..floor.width() + 1 { @depth_at(floor, x, y) >= thickness.units * 100 }
  }
}

// Returns the lowest bed of this shape that's at least `minimum` thick everywhere.
//
// Lifting a bed adds the same depth at every point. So one pass over a trial bed, whose drain is at
// height 0 and whose depths may be negative, is enough to find the lift and all of the totals.
pub fn design(floor: Floor, funnel: Funnel, minimum: Thickness) -> Bed {
  claim result.is_at_least(floor, minimum)

  // A lower bed would be too thin somewhere.
  claim any y in 0..floor.length() + 1 {
    any x in 0..floor.width() + 1 { result.depth_at(floor, x, y) == minimum.units * 100 }
  }

  var old_heights = List<Height>()
  old_heights.grow_to(floor.width() + 1, 0)

  var least = i32.max_value(), trial_volume = 0
  for y in 0..floor.length() + 1 {
    invariant every done in 0..y {
      every x in 0..floor.width() + 1 {
        least <= funnel.rise_at(x, done) - floor.height_at(x, done)
      }
    }

    invariant if y == 0 {
      least == i32.max_value()
    } else {
      any done in 0..y {
        any x in 0..floor.width() + 1 {
          least == funnel.rise_at(x, done) - floor.height_at(x, done)
        }
      }
    }

    floor.fill_row(y, edit old_heights)
    row = trial_row(old_heights, funnel, y)
    least = min(least, row.least)
    is_at_wall = y == 0 or y == floor.length()
    trial_volume += if is_at_wall { row.section } else { 2 * row.section }
  }

  lift = Int(micrometers(minimum)) - least
  volume = trial_volume + lift * 4 * floor.width() * floor.length()
  Bed { funnel, drain_height: lift, volume }
}

// The trial bed's depths along a row. `section` is their sum with each point counted twice, apart
// from the two at the walls, which is the trapezoid rule.
data TrialRow { least: i32, section: Int }

simd fn trial_row(old_heights: [Height], funnel: Funnel, y: Position) -> TrialRow {
  require 1 <= old_heights.size <= units.max_side + 1
  claim every x in 0..old_heights.size { result.least <= funnel.rise_at(x, y) - old_heights[x] }
  claim any x in 0..old_heights.size { result.least == funnel.rise_at(x, y) - old_heights[x] }

  var least = i32.max_value(), sum = 0
  for x, old_height in old_heights {
    invariant if x == 0 {
      least == i32.max_value()
    } else {
      any done in 0..x { least == funnel.rise_at(done, y) - old_heights[done] }
    }

    depth = funnel.rise_at(x, y) - old_height
    least = min(least, depth)
    sum += depth
  }

  width = old_heights.size - 1
  at_left_wall = funnel.rise_at(0, y) - old_heights[0]
  at_right_wall = funnel.rise_at(width, y) - old_heights[width]
  TrialRow { least, section: 2 * sum - at_left_wall - at_right_wall }
}
