import sim
import ./grate { Circle, Rectangle }
import ./samples { bed_at, design, design_all }
import ./tiling
import ./units { Millimeters, rounded_up, volume_per_liter }

// The plain version goes a point at a time, and adds up the volume a square millimeter at a time.
// floor.tests checks the old floor's volume.
fn plain_design(floor: Floor, funnel: Funnel, minimum: Thickness) -> Bed {
  var drain_height = Int.min_value()
  for y in 0..=floor.length() {
    for x in 0..=floor.width() {
      needed = Int(floor.height_at(x, y)) + minimum.units * 100 - funnel.rise_at(x, y)
      drain_height = max(drain_height, needed)
    }
  }

  plain_bed(floor, funnel, drain_height)
}

fn plain_bed(floor: Floor, funnel: Funnel, drain_height: Int) -> Bed {
  var least_depth = Int.max_value(), volume = -floor.volume()
  for y in 0..floor.length() {
    for x in 0..floor.width() {
      for (corner_x, corner_y) in [(x, y), (x + 1, y), (x, y + 1), (x + 1, y + 1)] {
        height = drain_height + funnel.rise_at(corner_x, corner_y)
        least_depth = min(least_depth, height - floor.height_at(corner_x, corner_y))
        volume += height
      }
    }
  }

  Bed { funnel, drain_height, least_depth, volume }
}

test "the vector code gives the plain version's bed" (minimum: Thickness) {
  floor = samples.any_floor()
  funnel = Funnel(samples.any_grate(floor), samples.any_slope())
  expect design(floor, funnel, minimum) == plain_design(floor, funnel, minimum)
}

test "drains that share a floor get the plain version's beds, however the work is cut up" (
  minimum: Thickness,
) {
  floor = if Sim.below(2) == 0 { samples.any_even_floor() } else { samples.any_floor() }
  slope = samples.any_slope()
  funnels = List.filled_by(1 + Sim.below(5), _ => Funnel(samples.any_grate(floor), slope))
  sizes = tiling.Sizes {
    band: Sim.below(4000),
    tile_width: 1 + Sim.below(100),
    tile_height: 1 + Sim.below(8),
  }

  expect design_all(floor, funnels, minimum, sizes)
    == funnels.map(funnel => plain_design(floor, funnel, minimum))
}

test "large floors get the plain version's beds, in tiles of the real size" (minimum: Thickness) {
  set_time_limit(120s)
  floor = samples.any_large_floor()
  slope = samples.any_slope()
  funnels = List.filled_by(2, _ => Funnel(samples.any_grate(floor), slope))
  expect design_all(floor, funnels, minimum)
    == funnels.map(funnel => plain_design(floor, funnel, minimum))
}

test "drains with both kinds of edge get the plain version's beds, in any order" (
  minimum: Thickness,
) {
  floor = if Sim.below(2) == 0 { samples.any_even_floor(20, 30) } else { samples.any_floor() }
  slope = samples.any_slope()
  funnels = List.filled_by(1 + Sim.below(4), _ => {
    sim.one_of([samples.any_level_funnel(floor, slope), Funnel(samples.any_grate(floor), slope)])
  })

  expect design_all(floor, funnels, minimum)
    == funnels.map(funnel => plain_design(floor, funnel, minimum))
}

fn depth_range(floor: Floor, bed: Bed) -> (Int, Int) {
  var thinnest = Int.max_value(), thickest = Int.min_value()
  for y in 0..=floor.length() {
    for x in 0..=floor.width() {
      thinnest = min(thinnest, bed.depth_at(floor, x, y))
      thickest = max(thickest, bed.depth_at(floor, x, y))
    }
  }

  (thinnest, thickest)
}

test "with either kind of edge, the mortar goes from exactly the minimum to the greatest depth" (
  minimum: Thickness,
) {
  (floor, slope) = (samples.any_floor(), samples.any_slope())
  for funnel in [Funnel(samples.any_grate(floor), slope), samples.any_level_funnel(floor, slope)] {
    bed = design(floor, funnel, minimum)
    expect depth_range(floor, bed) == (minimum.units * 100, bed.greatest_depth(floor))
  }
}

test "a channel with a level edge leaves a hollow like an upside-down hipped roof" {
  floor = samples.flat_floor(910, 710)
  square = Rectangle { x: (400, 510), y: (300, 410) }
  bed = design(floor, Funnel.with_level_edge(:channel(square), 2.1, samples.walls_of(floor)), 16)
  expect (bed.drain_height, bed.greatest_depth(floor)) == (16_000, 26_500)

  // By the prismoid formula, from the hollow's areas at its top, middle and bottom.
  hollow = 10.5 * (910.0 * 710.0 + 4.0 * 510.0 * 410.0 + 110.0 * 110.0) / 6.0
  liters = (26.5 * 910.0 * 710.0 - hollow) / 1e6
  expect (F64(bed.volume) / F64(volume_per_liter) - liters).abs() < 1e-4
}

test "a channel along a whole wall makes a wedge" {
  funnel = Funnel(:channel(Rectangle { x: (0, 100), y: (0, 50) }), 2)
  floor = samples.flat_floor(100, 550)
  bed = design(floor, funnel, 20)
  expect bed.drain_height == 20_000
  expect bed.greatest_depth(floor) == 30_000

  // A slab of 100 x 550 x 20 mm is 1.1 liters, and a wedge of 100 x 500 x 10 mm is 0.25.
  expect bed.volume == volume_per_liter * 135 / 100
}

test "a round drain makes the volume that calculus gives" {
  funnel = Funnel(:round(Circle { x: 100, y: 100, diameter: 2 }), 10)
  bed = design(samples.flat_floor(200, 200), funnel, 0)

  // The mean distance from the center of a square is 0.382598 of its side.
  liters = 200.0 * 200.0 * (0.382598 * 200.0 - 1.0) * 0.1 / 1e6
  expect (F64(bed.volume) / F64(volume_per_liter) - liters).abs() < 1e-5
}

test "a hump far from the drain lifts the whole bed" {
  floor = Floor { x: [0, 37, 40], y: [0, 110, 120], heights: [[0, 0, 0], [0, 9, 0], [0, 0, 0]] }
  bed = design(floor, Funnel(:channel(Rectangle { x: (0, 40), y: (0, 10) }), 2), 20)
  expect bed.drain_height == 27_000
  expect bed.depth_at(floor, 37, 110) == 20_000
}

test "a raised bed is the plain version's at that height, with either kind of edge" {
  (floor, slope) = (samples.any_floor(), samples.any_slope())
  funnel =
    sim.one_of([samples.any_level_funnel(floor, slope), Funnel(samples.any_grate(floor), slope)])
  lowest = design(floor, funnel, 0)
  from = rounded_up(lowest.drain_height).units
  tenths = sim.one_of([from, from + Sim.below(10_001 - from), 10_000])
  expect bed_at(floor, funnel, Millimeters.units(tenths)) == plain_bed(floor, funnel, tenths * 100)
}

test "raising a wedge adds a slab" {
  floor = samples.flat_floor(100, 550)
  wedge = design(floor, Funnel(:channel(Rectangle { x: (0, 100), y: (0, 50) }), 2), 20)
  bed = bed_at(floor, wedge.funnel, 30)
  expect (bed.drain_height, bed.least_depth, bed.greatest_depth(floor)) == (30_000, 30_000, 40_000)

  // A slab of 100 x 550 x 10 mm is 0.55 liters.
  expect bed.volume - wedge.volume == volume_per_liter * 55 / 100
}

test "a bed with no depth on paper takes no mortar, though its heights are rounded" {
  floor = Floor { x: [0, 7], y: [0, 10, 50], heights: [[0, 0], [0, 0], [0.5, 0.5]] }
  expect design(floor, Funnel(:channel(Rectangle { x: (0, 7), y: (0, 10) }), 1.25), 0).volume == 0
}
