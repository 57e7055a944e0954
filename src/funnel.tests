import sim
import ./grate { Circle, Rectangle }
import ./samples

const round_grate = Grate.round(Circle { x: 500, y: 400, diameter: 100 })
const channel_grate = Grate.channel(Rectangle { x: (100, 900), y: (0, 70) })

// The distance in millimeters to the nearest part of the grate.
fn distance_to(grate: Grate, x: Int, y: Int) -> F64 {
  match grate {
    :round(circle) => {
      max(F64(x - circle.x).hypot(F64(y - circle.y)) - F64(circle.diameter) / 2.0, 0.0)
    }
    :channel(rectangle) => {
      nearest_x = x.clamp(rectangle.x.0, rectangle.x.1)
      nearest_y = y.clamp(rectangle.y.0, rectangle.y.1)
      F64(x - nearest_x).hypot(F64(y - nearest_y))
    }
  }
}

test "a round drain's surface is a cone that starts at its rim" {
  funnel = Funnel(round_grate, 2)
  expect funnel.rise_at(500, 400) == 0
  expect funnel.rise_at(550, 400) == 0
  expect funnel.rise_at(551, 400) == 20
  expect funnel.rise_at(200, 0) == 9000
}

test "a channel's surface is a plane in front of it, and curves around its ends" {
  funnel = Funnel(channel_grate, 2.08)
  expect funnel.rise_at(900, 70) == 0
  expect funnel.rise_at(each(100, 500, 900), 1070) == 20_800
  expect funnel.rise_at(960, 150) == 2080
}

test "the rise is the slope times the distance, to the nearest micrometer" (
  grate: Grate,
  slope: Slope,
  x: Position,
  y: Position,
) {
  exact = distance_to(grate, x, y) * F64(slope) * 10.0
  expect (F64(Funnel(grate, slope).rise_at(x, y)) - exact).abs() <= 0.500001
}

test "a rise that's half way between two micrometers goes to the even one" {
  // The slopes are on both sides of `max_gentle_slope`.
  expect [5, 15].map(gap => Funnel(channel_grate, 2.01).rise_at(500, 70 + gap)) == [100, 302]
  expect [5, 15].map(gap => Funnel(channel_grate, 20.01).rise_at(500, 70 + gap)) == [1000, 3002]
}

test "the furthest corner at the steepest slope is below the largest rise" {
  funnel = Funnel(:round(Circle { x: 0, y: 0, diameter: 1 }), 100)
  expect 42_425_900 < funnel.rise_at(units.max_side, units.max_side) < 42_425_915
}

test "water never has to run uphill on its way to the grate" (_seed: u8) {
  floor = samples.any_floor()
  funnel = Funnel(samples.any_grate(floor), samples.any_slope())
  for y in 0..=floor.length() {
    for x in 0..=floor.width() {
      next_x = x + (x.clamp(funnel.left, funnel.right) - x).sign()
      next_y = y + (y.clamp(funnel.back, funnel.front) - y).sign()
      expect funnel.rise_at(next_x, y) <= funnel.rise_at(x, y)
      expect funnel.rise_at(x, next_y) <= funnel.rise_at(x, y)
    }
  }
}

test "with a level edge, a round drain's surface rises evenly from its rim to each wall" {
  // The furthest corner is 800 mm across and 600 mm down, so it's 950 mm from the rim.
  funnel = Funnel.with_level_edge(round_grate, 2, Walls { width: 1300, length: 1000 })
  expect funnel.rise_at(each(0, 1300), each(0, 400, 1000)) == 19_000
  expect funnel.rise_at(each(500, 550), 400) == 0
  expect funnel.rise_at(500, 175) == 9500
  expect funnel.rise_at(625, 400) == 1900
  expect funnel.rise_at(900, 700) == 9000
}

test "with a level edge, a channel's surface is four planes" {
  square = Grate.channel(Rectangle { x: (400, 510), y: (300, 410) })
  funnel = Funnel.with_level_edge(square, 2.1, Walls { width: 910, length: 710 })
  expect funnel.rise_at(each(400, 510), each(300, 410)) == 0
  expect funnel.rise_at(each(200, 450, 710), each(150, 560)) == 5250
  expect funnel.rise_at(each(100, 810), each(75, 300, 635)) == 7875
}

// A plain version of a level edge's rise. It finds where the line from the grate through the point
// meets a wall, and takes the same share of the fall as the point is of the way there.
fn rise_on_line(grate: Grate, slope: Slope, walls: Walls, x: Int, y: Int) -> F64 {
  if distance_to(grate, x, y) == 0.0 { return 0.0 }

  var furthest = 0.0
  for corner_x in [0, Int(walls.width)] {
    for corner_y in [0, Int(walls.length)] {
      furthest = max(furthest, distance_to(grate, corner_x, corner_y))
    }
  }

  (from_x, from_y) = match grate {
    :round(circle) => (Int(circle.x), Int(circle.y))
    :channel(rectangle) =>
      (Int(x.clamp(rectangle.x.0, rectangle.x.1)), Int(y.clamp(rectangle.y.0, rectangle.y.1)))
  }

  (dx, dy) = (F64(x - from_x), F64(y - from_y))
  var times = F64.infinity()
  if dx != 0.0 {
    times = min(times, F64((if dx < 0.0 { 0 } else { walls.width }) - from_x) / dx)
  }

  if dy != 0.0 {
    times = min(times, F64((if dy < 0.0 { 0 } else { walls.length }) - from_y) / dy)
  }

  rim_to_wall = distance_to(grate, x, y) + (times - 1.0) * dx.hypot(dy)
  furthest * F64(slope) * 10.0 * distance_to(grate, x, y) / rim_to_wall
}

fn expect_level_edge_at(grate: Grate, slope: Slope, walls: Walls, x: Position, y: Position) {
  funnel = Funnel.with_level_edge(grate, slope, walls)
  rise = funnel.rise_at(x, y)
  expect (F64(rise) - rise_on_line(grate, slope, walls, x, y)).abs() <= 0.501
  expect F64(rise) >= distance_to(grate, x, y) * F64(slope) * 10.0 - 0.501

  for (wall_x, wall_y) in [(0, y), (walls.width, y), (x, 0), (x, walls.length)] {
    expect funnel.rise_at(wall_x, wall_y) == funnel.rise_at(0, 0)
  }

  expect funnel.rise_at(x + (x.clamp(funnel.left, funnel.right) - x).sign(), y) <= rise
  expect funnel.rise_at(x, y + (y.clamp(funnel.back, funnel.front) - y).sign()) <= rise
}

test "a level edge has one height, and the bed falls from it evenly, at the slope or more" (
  _seed: u8,
) {
  floor = samples.any_floor()
  grate = samples.any_clear_grate(floor) else return
  slope = samples.any_slope()
  for y in 0..=floor.length() {
    for x in 0..=floor.width() {
      expect_level_edge_at(grate, slope, samples.walls_of(floor), x, y)
    }
  }
}

test "a level edge keeps those rules on floors up to the largest" (walls: Walls) {
  grate = samples.any_clear_grate(samples.flat_floor(max(walls.width, 1), max(walls.length, 1)))
    else return
  slope = samples.any_slope()
  for _ in 0..100 {
    (x, y) = (Sim.below(walls.width + 1), Sim.below(walls.length + 1))
    expect_level_edge_at(grate, slope, walls, x, y)
  }
}

// Every fourth column here is exactly half a micrometer from a whole one.
test "heights that could round either way make no bumps along a level line" {
  square = Grate.channel(Rectangle { x: (400, 510), y: (300, 410) })
  for x in 2..400 by 4 {
    for y in 0..300 by 7 {
      expect_level_edge_at(square, 2.1, Walls { width: 910, length: 710 }, x, y)
    }
  }
}

test "without a level edge, the steepest slope is the one that was asked for" {
  expect Funnel(each(round_grate, channel_grate), 2.08).steepest() == 2.08
}

test "the steepest slope is rounded up, unless it's exact" {
  // The furthest corner is 500 mm away, and the nearest wall 300 mm.
  square = Grate.channel(Rectangle { x: (400, 510), y: (300, 410) })
  walls = Walls { width: 910, length: 710 }
  expect Funnel.with_level_edge(square, 2.1, walls).steepest() == 3.5
  expect Funnel.with_level_edge(square, 2, walls).steepest() == 3.34

  // From the rim, they're 950 and 350 mm away.
  room = Walls { width: 1300, length: 1000 }
  expect Funnel.with_level_edge(round_grate, 0.07, room).steepest() == 0.19
}

test "the steepest slope of all is half a millimeter from a corner of the largest floor" {
  grate = Grate.round(Circle { x: 1, y: 1, diameter: 1 })
  walls = Walls { width: units.max_side, length: units.max_side }
  expect Funnel.with_level_edge(grate, 100, walls).steepest() == 8_484_898.54
}

test "the steepest slope is the fall over the distance to the nearest wall" (walls: Walls) {
  floor = samples.flat_floor(max(walls.width, 1), max(walls.length, 1))
  grate = samples.any_clear_grate(floor) else return
  slope = samples.any_slope()
  funnel = Funnel.with_level_edge(grate, slope, walls)

  (x, y) = (funnel.left, funnel.back)
  on_walls: List<(Int, Int)> = [(0, y), (walls.width, y), (x, 0), (x, walls.length)]
  nearest = on_walls.map(point => distance_to(grate, point.0, point.1)).min() else panic("it has 4")
  percent = rise_on_line(grate, slope, walls, 0, 0) / nearest / 10.0
  expect percent - 1e-7 <= F64(funnel.steepest()) < percent + 0.01 + 1e-7
}
