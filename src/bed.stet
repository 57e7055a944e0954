// Designs a mortar bed for each drain. All heights and depths here are in micrometers.
part proofs/bed

import parallel
import cpu/simd512
import ./floor { Floor }
import ./funnel { Funnel }
import ./model
import ./profile { max_rise }
import ./sweep
import ./tally { Tally }
import ./tiling
import ./units { Height, Level, Millimeters, Position, Volume, micrometers }

pub type Thickness = Level where it >= 0

pub type Bed {
  pub readonly funnel: Funnel,
  pub readonly drain_height: Int where -max_rise - 1_000_000 <= it <= 2_000_000,
  pub readonly least_depth: Size,
  pub readonly volume: Volume,
}

pub fn Bed.height_at(self, x: Position, y: Position) -> Int {
  @drain_height + @funnel.rise_at(x, y)
}

pub fn Bed.depth_at(self, floor: Floor, x: Position, y: Position) -> Int {
  @height_at(x, y) - floor.height_at(x, y)
}

// This takes a pass over the grid of its own, since only the recommended bed needs it.
pub fn Bed.greatest_depth(self, floor: Floor) -> Int {
  claim @is_deepest_at(floor, result)

  rows = floor.length() + 1
  in_parts = parallel.filled_by(rows.ceil_div(rows_per_part), part => {
    greatest_in_rows(floor, @funnel, part * rows_per_part, min((part + 1) * rows_per_part, rows))
  })

  greatest = in_parts.max() else panic("a floor has rows")
  prove every part, in_part in in_parts {
    is_greatest(
      in_part,
      floor,
      @funnel,
      part * rows_per_part,
      min((part + 1) * rows_per_part, rows),
    )
  }

  prove every y in 0..rows {
    in_parts[y / rows_per_part] <= greatest and row_is_at_most(greatest, floor, @funnel, y)
  }

  prove every y in 0..rows {
    every x in 0..floor.width() + 1 {
      @depth_at(floor, x, y) == @drain_height + model.trial_depth(floor, @funnel, x, y)
    }
  } by {
    is_trial_depth(self, floor, x, y)
  }

  @drain_height + greatest
}

pub spec fn Bed.is_deepest_at(self, floor: Floor, depth: Int) -> Bool {
  (every y in 0..floor.length() + 1 {
    every x in 0..floor.width() + 1 { @depth_at(floor, x, y) <= depth }
  })
    and any y in 0..floor.length() + 1 {
      any x in 0..floor.width() + 1 { @depth_at(floor, x, y) == depth }
    }
}

const rows_per_part = 32

fn greatest_in_rows(floor: Floor, funnel: Funnel, first: Size, end: Size) -> i32 {
  require first < end <= floor.length() + 1
  claim is_greatest(result, floor, funnel, first, end)

  var old_heights = List<Height>.filled(floor.width() + 1, 0), greatest = i32.min_value()
  for y in first..end {
    invariant if y == first {
      greatest == i32.min_value()
    } else {
      is_greatest(greatest, floor, funnel, first, y)
    }

    floor.fill_row(y, edit old_heights)
    prove every x, old_height in old_heights {
      funnel.rise_at(x, y) - old_height == model.trial_depth(floor, funnel, x, y)
    }

    greatest = max(greatest, greatest_in_row(old_heights, funnel, y))
  }

  greatest
}

simd fn greatest_in_row(old_heights: [Height], funnel: Funnel, y: Position) -> i32 {
  require 1 <= old_heights.size <= units.max_side + 1
  claim every x, old_height in old_heights { funnel.rise_at(x, y) - old_height <= result }
  claim any x, old_height in old_heights { funnel.rise_at(x, y) - old_height == result }

  simd512.enable()
  var greatest = i32.min_value()
  for x, old_height in old_heights {
    invariant if x == 0 {
      greatest == i32.min_value()
    } else {
      any done in 0..x { funnel.rise_at(done, y) - old_heights[done] == greatest }
    }

    greatest = max(greatest, funnel.rise_at(x, y) - old_height)
  }

  greatest
}

pub spec fn Bed.is_at_least(self, floor: Floor, thickness: Thickness) -> Bool {
  every y in 0..floor.length() + 1 {
    every x in 0..floor.width() + 1 { @depth_at(floor, x, y) >= thickness.units * 100 }
  }
}

// Whether the mortar is exactly this thick somewhere, so that a lower bed would be thinner.
pub spec fn Bed.touches(self, floor: Floor, thickness: Thickness) -> Bool {
  any y in 0..floor.length() + 1 {
    any x in 0..floor.width() + 1 { @depth_at(floor, x, y) == thickness.units * 100 }
  }
}

pub spec fn Bed.has_its_least_depth(self, floor: Floor) -> Bool {
  (every y in 0..floor.length() + 1 {
    every x in 0..floor.width() + 1 { @depth_at(floor, x, y) >= @least_depth }
  })
    and any y in 0..floor.length() + 1 {
      any x in 0..floor.width() + 1 { @depth_at(floor, x, y) == @least_depth }
    }
}

pub spec fn Bed.has_its_volume(self, floor: Floor) -> Bool {
  @volume == model.volume(floor, @funnel, @drain_height)
}

// Returns the lowest bed of each shape that's at least `minimum` thick everywhere.
//
// Lifting a bed adds the same depth at every point. So a trial bed is enough to find both the lift
// and the volume.
pub fn design_all(
  floor: Floor,
  funnels: [Funnel],
  minimum: Thickness,
  sizes: tiling.Sizes = tiling.Sizes {},
) -> List<Bed> {
  require funnels.all(funnel => funnel.right <= floor.width() and funnel.front <= floor.length())
  claim result.size == funnels.size
  claim every i, bed in result { bed.funnel == funnels[i] and bed.has_its_volume(floor) }
  claim every bed in result {
    bed.is_at_least(floor, minimum) and bed.touches(floor, minimum)
  }

  claim every bed in result { bed.least_depth == minimum.units * 100 }

  tabled = funnels.filter(funnel => funnel.level_edge is none)
  from_tables = tiling.run(floor, tabled, sizes)
  floor_volume = floor.volume()
  var beds = List<Bed>(), next = 0
  for at, funnel in funnels {
    invariant beds.size == at and 0 <= next <= tabled.size
    invariant tabled[next..] == funnels[at..].filter(later => later.level_edge is none)
    invariant every i, bed in beds { bed.funnel == funnels[i] and bed.has_its_volume(floor) }
    invariant every bed in beds { bed.least_depth == minimum.units * 100 }
    invariant every bed in beds {
      bed.is_at_least(floor, minimum) and bed.touches(floor, minimum)
    }

    if funnel.level_edge is none {
      prove next < tabled.size and tabled[next] == funnel
      beds.push(lifted(from_tables[next], floor, floor_volume, funnel, minimum))
      next += 1
    } else {
      beds.push(lifted(sweep.run(floor, funnel), floor, floor_volume, funnel, minimum))
    }
  }

  beds
}

fn lifted(
  tried: Tally,
  floor: Floor,
  floor_volume: Int,
  funnel: Funnel,
  minimum: Thickness,
) -> Bed {
  proved require tried.is_right(floor, funnel), floor_volume == floor.volume_on_paper()
  claim result.funnel == funnel and result.has_its_volume(floor)
  claim result.is_at_least(floor, minimum) and result.touches(floor, minimum)
  claim result.least_depth == minimum.units * 100

  lift = Int(micrometers(minimum)) - tried.least
  volume = lift * 4 * floor.width() * floor.length() + tried.rise_volume - floor_volume
  bed = Bed { funnel, drain_height: lift, least_depth: micrometers(minimum), volume }

  prove every y in 0..floor.length() + 1 {
    every x in 0..floor.width() + 1 {
      bed.depth_at(floor, x, y) == lift + model.trial_depth(floor, funnel, x, y)
    }
  } by {
    is_trial_depth(bed, floor, x, y)
  }

  bed
}

// Returns the bed of the same shape whose drain is at `height`, which adds a slab to this one.
pub fn Bed.raised_to(self, floor: Floor, height: Millimeters) -> Bed {
  require height.units * 100 >= @drain_height
  proved require @has_its_volume(floor), @has_its_least_depth(floor)
  claim result.funnel == @funnel and result.drain_height == height.units * 100
  claim result.has_its_volume(floor) and result.has_its_least_depth(floor)
  claim result.least_depth >= @least_depth

  slab = height.units * 100 - @drain_height
  Bed {
    funnel: @funnel,
    drain_height: height.units * 100,
    least_depth: @least_depth + slab,
    volume: @volume + slab * 4 * floor.width() * floor.length(),
  }
}

// A bed's height is its drain's plus its rise, and its depth is measured from the old floor. The
// claims share these two functions with the code, so this pins them down.
pub proof fn heights_and_depths(bed: Bed, floor: Floor, x: Position, y: Position) {
  require floor.has_point(x, y)
  claim bed.height_at(x, y) - bed.drain_height == bed.funnel.rise_at(x, y)
  claim floor.height_at(x, y) + bed.depth_at(floor, x, y) == bed.height_at(x, y)
}

// The model's depths are the ones that the guides and the map show.
pub proof fn is_trial_depth(bed: Bed, floor: Floor, x: Position, y: Position) {
  require floor.has_point(x, y)
  claim bed.depth_at(floor, x, y) == bed.drain_height + model.trial_depth(floor, bed.funnel, x, y)
}
