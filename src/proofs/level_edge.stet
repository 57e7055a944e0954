// Lemmas on a level edge's heights and its steepest slope.
part of funnel

// A gap between a grate and a point of the floor.
type OnFloor = Gap where it <= units.max_side

spec fn Funnel.is_level_around(self, grate: Grate, walls: Walls) -> Bool {
  @is_around(grate) and @level_edge == walls
}

spec fn Funnel.past_rim_at(self, x: Position, y: Position) -> F64 {
  distance_past_rim(@profile, gap(x, @left, @right), gap(y, @back, @front))
}

spec fn Funnel.furthest(self, walls: Walls) -> F64 {
  distance_past_rim(@profile, @furthest_gaps(walls).0, @furthest_gaps(walls).1)
}

spec fn radius_of(profile: Profile) -> F64 { F64(profile.diameter) / 2.0 }

proof fn falls_everywhere(funnel: Funnel, grate: Grate, walls: Walls) {
  require funnel.is_level_around(grate, walls)
  claim funnel.falls_from_edge(grate, walls)

  prove every x in 0..walls.width + 1 {
    every y in 0..walls.length + 1 {
      funnel.is_level_at(walls, x, y)
        and funnel.drains_at(grate, x, y)
        and funnel.rises_evenly_at(grate, walls, x, y)
        and funnel.is_steep_enough_at(grate, walls, x, y)
    }
  } by {
    is_level(funnel, walls, x, y)
    drains_from_edge(funnel, grate, walls, x, y)
    rises_evenly(funnel, grate, walls, x, y)
    is_steep_enough(funnel, grate, walls, x, y)
  }
}

proof fn fall_is_in_range(funnel: Funnel, walls: Walls) {
  require funnel.level_edge == walls
  claim 0.4 <= funnel.furthest(walls) <= 42_500.0 and 0.0 <= funnel.fall(walls) <= 4.29e7

  prove funnel.furthest(walls) >= 0.4 by {
    is_off_grate(funnel.profile, funnel.furthest_gaps(walls).0, funnel.furthest_gaps(walls).1)
  }
}

proof fn is_off_grate(profile: Profile, x: OnFloor, y: OnFloor) {
  require 2 * x > profile.diameter or 2 * y > profile.diameter
  claim distance_past_rim(profile, x, y) >= 0.4

  diagonal_is_longest(F64(x), F64(y))
  prove F64(x) >= radius_of(profile) + 0.49 or F64(y) >= radius_of(profile) + 0.49
}

proof fn diagonal_is_longest(x: F64, y: F64) {
  require 0.0 <= x <= 30_000.0, 0.0 <= y <= 30_000.0
  claim hypot(x, y) >= x - 0.01 and hypot(x, y) >= y - 0.01
}

proof fn to_go_is_in_range(position: Position, low: Position, high: Position, side: Position) {
  require low <= high <= side, position <= side
  claim 0.0 <= still_to_go(position, low, high, side) <= 30_000.0
}

proof fn point_is_in_range(funnel: Funnel, walls: Walls, x: Position, y: Position) {
  require funnel.level_edge == walls, x <= walls.width, y <= walls.length
  claim 0.0 <= funnel.ahead_of(walls, x, y) <= 30_000.0
  claim -15_001.0 <= funnel.past_rim_at(x, y) <= 42_500.0
}

// At a wall, a line has nowhere left to go.
proof fn has_whole_fall(funnel: Funnel, walls: Walls, x: Position, y: Position) {
  require funnel.level_edge == walls, x <= walls.width, y <= walls.length
  require x == 0 or x == walls.width or y == 0 or y == walls.length
  claim funnel.rise_at(x, y) == to_micrometer(funnel.fall(walls))

  fall_is_in_range(funnel, walls)
  is_off_grate(funnel.profile, gap(x, funnel.left, funnel.right), gap(y, funnel.back, funnel.front))
  is_all_the_way_up(
    funnel.fall(walls),
    radius_of(funnel.profile),
    funnel.past_rim_at(x, y),
    funnel.ahead_of(walls, x, y),
  )
}

proof fn is_all_the_way_up(fall: F64, radius: F64, past_rim: F64, ahead: F64) {
  require 0.0 <= fall <= 4.29e7,
    0.0 <= radius <= 15_000.0,
    0.4 <= past_rim <= 42_500.0,
    ahead == 0.0
  claim to_micrometer(part_way_up(fall, radius, past_rim, ahead)) == to_micrometer(fall)

  prove part_way_up(fall, radius, past_rim, ahead) == fall
}

proof fn is_level(funnel: Funnel, walls: Walls, x: Position, y: Position) {
  require funnel.level_edge == walls, x <= walls.width, y <= walls.length
  claim funnel.is_level_at(walls, x, y)

  has_whole_fall(funnel, walls, 0, 0)
  if x == 0 or x == walls.width or y == 0 or y == walls.length {
    has_whole_fall(funnel, walls, x, y)
  }
}

proof fn rounds_in_order(low: F64, high: F64) {
  require 0.0 <= low <= high <= 4.295e7
  claim to_micrometer(low) <= to_micrometer(high)
}

// Each operation keeps the order of two points, however it rounds.
proof fn rises_in_order(fall: F64, radius: F64, near: F64, far: F64, more: F64, less: F64) {
  require 0.0 <= fall <= 4.29e7, 0.0 <= radius <= 15_000.0
  require -15_001.0 <= near <= far <= 42_500.0, 0.0 <= less <= more <= 30_000.0

  spec low = part_way_up(fall, radius, near, more)
  spec high = part_way_up(fall, radius, far, less)
  claim to_micrometer(low) <= to_micrometer(high)

  if near >= on_rim {
    prove 1.0 <= 1.0 + radius / far <= 1.0 + radius / near <= 2e10
    rounds_in_order(low, high)
  }
}

// Whether one position is the other, or is a step from it toward a grate.
spec fn is_no_further(near: Int, far: Int, low: Int, high: Int) -> Bool {
  near == far or (far < low and near == far + 1) or (far > high and near == far - 1)
}

proof fn has_more_to_go(
  near: Position,
  far: Position,
  low: Position,
  high: Position,
  side: Position,
) {
  require low <= high <= side, far <= side, is_no_further(near, far, low, high)
  claim still_to_go(far, low, high, side) <= still_to_go(near, low, high, side)
}

proof fn is_nearer(profile: Profile, x: OnFloor, y: OnFloor, far_x: OnFloor, far_y: OnFloor) {
  require x <= far_x, y <= far_y
  claim distance_past_rim(profile, x, y) <= distance_past_rim(profile, far_x, far_y)

  prove hypot(F64(x), F64(y)) <= hypot(F64(far_x), F64(far_y))
}

proof fn drains_from_edge(funnel: Funnel, grate: Grate, walls: Walls, x: Position, y: Position) {
  require funnel.is_level_around(grate, walls), x <= walls.width, y <= walls.length
  claim funnel.drains_at(grate, x, y)

  (next_x, next_y) = grate.step_from(x, y)
  step_is_down(funnel, walls, next_x, next_y, x, y)
}

proof fn step_is_down(
  funnel: Funnel,
  walls: Walls,
  next_x: Position,
  next_y: Position,
  x: Position,
  y: Position,
) {
  require funnel.level_edge == walls, x <= walls.width, y <= walls.length
  require is_no_further(next_x, x, funnel.left, funnel.right),
    is_no_further(next_y, y, funnel.back, funnel.front)
  claim funnel.rise_at(next_x, next_y) <= funnel.rise_at(x, y)

  fall_is_in_range(funnel, walls)
  point_is_in_range(funnel, walls, x, y)
  point_is_in_range(funnel, walls, next_x, next_y)
  has_more_to_go(next_x, x, funnel.left, funnel.right, walls.width)
  has_more_to_go(next_y, y, funnel.back, funnel.front, walls.length)
  is_nearer(
    funnel.profile,
    gap(next_x, funnel.left, funnel.right),
    gap(next_y, funnel.back, funnel.front),
    gap(x, funnel.left, funnel.right),
    gap(y, funnel.back, funnel.front),
  )
  rises_in_order(
    funnel.fall(walls),
    radius_of(funnel.profile),
    funnel.past_rim_at(next_x, next_y),
    funnel.past_rim_at(x, y),
    funnel.ahead_of(walls, next_x, next_y),
    funnel.ahead_of(walls, x, y),
  )
}

spec fn run_of(radius: F64, past_rim: F64, ahead: F64) -> F64 {
  past_rim + ahead * (past_rim + radius)
}

proof fn same_distance(funnel: Funnel, grate: Grate, x: Position, y: Position) {
  require funnel.is_around(grate)
  claim identical(grate.distance_from(x, y), max(funnel.past_rim_at(x, y), 0.0))
}

// The claims' terms, which start from the grate, are the same numbers as the code's.
proof fn same_line(funnel: Funnel, grate: Grate, walls: Walls, x: Position, y: Position) {
  require funnel.is_level_around(grate, walls), x <= walls.width, y <= walls.length
  claim identical(grate.furthest_distance(walls), funnel.furthest(walls))
  claim (grate.distance_from(x, y) < on_rim) == (funnel.past_rim_at(x, y) < on_rim)
  claim if funnel.past_rim_at(x, y) >= on_rim {
    identical(grate.distance_from(x, y), funnel.past_rim_at(x, y))
      and identical(
        grate.run_through(walls, x, y),
        run_of(radius_of(funnel.profile), funnel.past_rim_at(x, y), funnel.ahead_of(walls, x, y)),
      )
  }

  fall_is_in_range(funnel, walls)
  point_is_in_range(funnel, walls, x, y)
  same_distance(funnel, grate, x, y)
  (from_x, from_y) = grate.outlet_for(x, y)
  prove identical(
    times_further(from_x, x, walls.width),
    still_to_go(x, funnel.left, funnel.right, walls.width),
  )
  prove identical(
    times_further(from_y, y, walls.length),
    still_to_go(y, funnel.back, funnel.front, walls.length),
  )
}

proof fn share_is_close(fall: F64, radius: F64, past_rim: F64, ahead: F64) {
  require 0.0 <= fall <= 4.29e7, 0.0 <= radius <= 15_000.0
  require on_rim <= past_rim <= 42_500.0, 0.0 <= ahead <= 30_000.0

  spec unrounded = part_way_up(fall, radius, past_rim, ahead)
  spec share = fall * past_rim / run_of(radius, past_rim, ahead)
  claim -0.49991 <= F64(to_micrometer(unrounded)) - share <= 0.50011
}

proof fn rises_evenly(funnel: Funnel, grate: Grate, walls: Walls, x: Position, y: Position) {
  require funnel.is_level_around(grate, walls), x <= walls.width, y <= walls.length
  claim funnel.rises_evenly_at(grate, walls, x, y)

  fall_is_in_range(funnel, walls)
  point_is_in_range(funnel, walls, x, y)
  same_line(funnel, grate, walls, x, y)
  if funnel.past_rim_at(x, y) >= on_rim {
    share_is_close(
      funnel.fall(walls),
      radius_of(funnel.profile),
      funnel.past_rim_at(x, y),
      funnel.ahead_of(walls, x, y),
    )
  } else {
    prove funnel.rise_at(x, y) == 0
  }
}

spec fn hypot(x: F64, y: F64) -> F64 { (x * x + y * y).sqrt() }

// A line that ends within some gaps is no longer than their diagonal.
proof fn run_is_within(
  profile: Profile,
  x: OnFloor,
  y: OnFloor,
  far_x: OnFloor,
  far_y: OnFloor,
  ahead: F64,
) {
  spec times = 1.0 + ahead

  require 0.0 <= ahead <= 30_000.0, x + y >= 1, far_x >= 1, far_y >= 1
  require times * F64(x) <= F64(far_x) + 1e-9, times * F64(y) <= F64(far_y) + 1e-9

  claim run_of(radius_of(profile), distance_past_rim(profile, x, y), ahead)
    <= distance_past_rim(profile, far_x, far_y) + 0.002

  diagonal_is_within(F64(x), F64(y), F64(far_x), F64(far_y), times)
}

proof fn diagonal_is_within(x: F64, y: F64, far_x: F64, far_y: F64, times: F64) {
  require 0.0 <= x <= 30_000.0, 0.0 <= y <= 30_000.0, x + y >= 1.0, 1.0 <= times <= 30_001.0
  require 1.0 <= far_x <= 30_000.0, 1.0 <= far_y <= 30_000.0
  require times * x <= far_x + 1e-9, times * y <= far_y + 1e-9
  claim times * hypot(x, y) <= hypot(far_x, far_y) + 1e-3

  (end_x, end_y) = (times * x, times * y)
  prove 0.0 <= end_x * end_x <= far_x * far_x + 1e-4
  prove 0.0 <= end_y * end_y <= far_y * far_y + 1e-4
}

proof fn ends_within(
  position: Position,
  low: Position,
  high: Position,
  side: Position,
  ahead: F64,
) {
  require low <= high <= side, position <= side
  require 0.0 <= ahead <= 30_000.0, ahead <= still_to_go(position, low, high, side)
  claim (1.0 + ahead) * F64(gap(position, low, high))
    <= F64(max(i32(low), i32(side) - i32(high))) + 1e-9
}

proof fn run_is_longer(radius: F64, past_rim: F64, ahead: F64) {
  require 0.0 <= radius <= 15_000.0, on_rim <= past_rim <= 42_500.0, 0.0 <= ahead <= 30_000.0
  claim run_of(radius, past_rim, ahead) >= past_rim
}

proof fn short_run_is_steep(furthest: F64, slope: F64, distance: F64, run: F64, rise: F64) {
  require on_rim <= distance <= run <= furthest + 0.002, 0.4 <= furthest <= 42_500.0
  require 1.0 <= slope <= 10_000.0, 0.0 <= rise <= 5e7
  require (rise - furthest * slope / 10.0 * distance / run).abs() <= 0.501
  claim rise >= distance * slope / 10.0 - 2.51
}

proof fn is_steep_enough(funnel: Funnel, grate: Grate, walls: Walls, x: Position, y: Position) {
  require funnel.is_level_around(grate, walls), x <= walls.width, y <= walls.length
  claim funnel.is_steep_enough_at(grate, walls, x, y)

  fall_is_in_range(funnel, walls)
  point_is_in_range(funnel, walls, x, y)
  same_line(funnel, grate, walls, x, y)
  (past_rim, ahead) = (funnel.past_rim_at(x, y), funnel.ahead_of(walls, x, y))
  if past_rim >= on_rim {
    (far_x, far_y) = funnel.furthest_gaps(walls)
    to_go_is_in_range(x, funnel.left, funnel.right, walls.width)
    to_go_is_in_range(y, funnel.back, funnel.front, walls.length)
    ends_within(x, funnel.left, funnel.right, walls.width, ahead)
    ends_within(y, funnel.back, funnel.front, walls.length, ahead)
    run_is_within(
      funnel.profile,
      gap(x, funnel.left, funnel.right),
      gap(y, funnel.back, funnel.front),
      far_x,
      far_y,
      ahead,
    )
    share_is_close(funnel.fall(walls), radius_of(funnel.profile), past_rim, ahead)
    run_is_longer(radius_of(funnel.profile), past_rim, ahead)
    short_run_is_steep(
      funnel.furthest(walls),
      F64(funnel.profile.slope.units),
      past_rim,
      run_of(radius_of(funnel.profile), past_rim, ahead),
      F64(funnel.rise_at(x, y)),
    )
  }
}

// Whether this is the square root, rounded up.
spec fn is_root(root: Int, square: Int) -> Bool {
  root >= 0 and square <= root * root and (root == 0 or (root - 1) * (root - 1) < square)
}

// Rounding up a root and then a quotient is the same as rounding up once, at the end.
proof fn ceilings_join(square: Int, root: Int, less: Int, divisor: Int, quotient: Int, limit: Int) {
  require is_root(root, square), divisor >= 1, quotient == (root - less).ceil_div(divisor)

  spec allowed = limit * divisor + less
  claim reaches_root(allowed, square) == (quotient <= limit)

  prove (root <= allowed) == (quotient <= limit)
}
