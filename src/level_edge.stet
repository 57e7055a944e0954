// A surface that meets all four walls at one height, and is steeper toward the nearer ones.
part of funnel

// A point that's this close to a grate's rim, in millimeters, is on it. No grid point that's
// outside a grate is as close.
const on_rim = 1e-6

// Whether the surface at a point has risen by the same share of the fall as the point is of the way
// from the rim to the wall, to the nearest micrometer. A half has to go up, with room to spare for
// the floats' errors, so that the surface never rounds down where the old floor rounds up.
spec fn Funnel.rises_evenly_at(self, grate: Grate, walls: Walls, x: Position, y: Position) -> Bool {
  fall = grate.furthest_distance(walls) * F64(@profile.slope.units) / 10.0
  distance = grate.distance_from(x, y)
  if distance < on_rim { return @rise_at(x, y) == 0 }
  -0.49991 <= F64(@rise_at(x, y)) - fall * distance / grate.run_through(walls, x, y) <= 0.50011
}

// Whether a point's line has no further to go than the distance that the fall was taken over, and
// the surface there is as high as the slope needs. Floats may make the line 0.002 mm too long,
// which costs 2 micrometers at the steepest slope, and rounding the rise costs about half of one
// more.
spec fn Funnel.is_steep_enough_at(
  self,
  grate: Grate,
  walls: Walls,
  x: Position,
  y: Position,
) -> Bool {
  distance = grate.distance_from(x, y)
  distance < on_rim
    or (grate.run_through(walls, x, y) <= grate.furthest_distance(walls) + 0.002
      and F64(@rise_at(x, y)) >= distance * F64(@profile.slope.units) / 10.0 - 2.51)
}

spec fn Funnel.is_level_at(self, walls: Walls, x: Position, y: Position) -> Bool {
  is_at_wall = x == 0 or x == walls.width or y == 0 or y == walls.length
  not is_at_wall or @rise_at(x, y) == @rise_at(0, 0)
}

pub spec fn Funnel.falls_from_edge(self, grate: Grate, walls: Walls) -> Bool {
  opaque

  every x in 0..walls.width + 1 {
    every y in 0..walls.length + 1 {
      @is_level_at(walls, x, y)
        and @drains_at(grate, x, y)
        and @rises_evenly_at(grate, walls, x, y)
        and @is_steep_enough_at(grate, walls, x, y)
    }
  }
}

pub fn Funnel.with_level_edge(grate: Grate, slope: Slope, walls: Walls) -> Funnel {
  require grate.is_clear_of(walls)
  claim result.is_around(grate) and result.profile.slope == slope and result.level_edge == walls
  claim result.falls_from_edge(grate, walls)

  sloped = Funnel(grate, slope)

  // A grate that's clear of the walls leaves the floor that a Funnel with a level edge has to have.
  prove 2 * sloped.to_nearest(walls) > sloped.profile.diameter by { cases grate }
  funnel = Funnel { ..sloped, level_edge: walls }
  proof falls_everywhere(funnel, grate, walls)
  funnel
}

// The gaps from the grate's rectangle to the furthest corner of the floor.
inline fn Funnel.furthest_gaps(self, walls: Walls) -> (i32, i32) {
  (
    max(i32(@left), i32(walls.width) - i32(@right)),
    max(i32(@back), i32(walls.length) - i32(@front)),
  )
}

// These use F64s, since an F32 is several micrometers out on a large floor.
inline fn distance_past_rim(profile: Profile, gap_x: i32, gap_y: i32) -> F64 {
  (F64(gap_x) * F64(gap_x) + F64(gap_y) * F64(gap_y)).sqrt() - F64(profile.diameter) / 2.0
}

// The edge's height above the drain, in micrometers.
inline fn Funnel.fall(self, walls: Walls) -> F64 {
  (gap_x, gap_y) = @furthest_gaps(walls)
  distance_past_rim(@profile, gap_x, gap_y) * F64(@profile.slope.units) / 10.0
}

inline fn Funnel.rise_with_level_edge(self, walls: Walls, x: Position, y: Position) -> Rise {
  past_rim = distance_past_rim(@profile, gap(x, @left, @right), gap(y, @back, @front))
  radius = F64(@profile.diameter) / 2.0
  to_micrometer(part_way_up(@fall(walls), radius, past_rim, @ahead_of(walls, x, y)))
}

// The line through a point ends at whichever wall it gets to first.
inline fn Funnel.ahead_of(self, walls: Walls, x: Position, y: Position) -> F64 {
  min(still_to_go(x, @left, @right, walls.width), still_to_go(y, @back, @front, walls.length))
}

// How far a line still has to go to a wall, as a multiple of how far it has come. One that's
// parallel to the wall never gets there, and no other has as much as `max_side` times to go.
inline fn still_to_go(position: Position, low: Position, high: Position, side: Position) -> F64 {
  so_far = gap(position, low, high)
  to_wall = if i32(position) < i32(low) { i32(position) } else { i32(side) - i32(position) }
  if so_far == 0 { F64(units.max_side) } else { F64(to_wall) / F64(so_far) }
}

// This is `fall * past_rim / (past_rim + to_wall)`, where `to_wall` is `ahead` times the distance
// from the outlet. It's arranged to use `past_rim` and `ahead` once each. That way, rounding can't
// put a point above one that's further out, or make a wall's height vary.
inline fn part_way_up(fall: F64, radius: F64, past_rim: F64, ahead: F64) -> F64 {
  if past_rim >= on_rim { fall / (1.0 + ahead * (1.0 + radius / past_rim)) } else { 0.0 }
}

// Rounds to the nearest. Floats can't tell an exact half from a hair under one, so both go up. If
// either went down where the old floor went up, a bed at its minimum on paper would be too thin.
inline fn to_micrometer(micrometers: F64) -> Rise {
  i32((micrometers + 0.5001).to_int_clamped(0, max_rise))
}

// Whether a slope of `limit` hundredths of a percent is enough to climb the fall on the way to the
// nearest wall. That's `slope * (to_corner - radius) <= limit * (to_wall - radius)`, which is
// doubled and squared here to make it exact.
pub spec fn Funnel.is_no_steeper(self, walls: Walls, limit: Int) -> Bool {
  (slope, diameter) = (@profile.slope.units, @profile.diameter)
  reaches_root(
    limit * (2 * @to_nearest(walls) - diameter) + slope * diameter,
    @corner_squared(walls),
  )
}

spec fn Funnel.to_nearest(self, walls: Walls) -> Int {
  min(min(@left, walls.width - @right), min(@back, walls.length - @front))
}

// The square of `2 * slope * to_corner`, for the furthest corner.
spec fn Funnel.corner_squared(self, walls: Walls) -> Int {
  (across, down) = (max(@left, walls.width - @right), max(@back, walls.length - @front))
  4 * @profile.slope.units * @profile.slope.units * (across * across + down * down)
}

// Whether a number is at least the square root of another.
spec fn reaches_root(number: Int, square: Int) -> Bool {
  opaque

  number >= 0 and number * number >= square
}

// Whether this is the steepest slope, rounded up.
pub spec fn Funnel.has_steepest(self, steepest: Percent) -> Bool {
  walls = @level_edge else return steepest == @profile.slope
  every limit: Int { @is_no_steeper(walls, limit) == (steepest.units <= limit) }
}

// Returns the fall divided by the distance from the grate to the nearest wall, rounded up. It's
// worked out in whole numbers, so that a slope that's exactly at a limit is never taken as over it.
pub fn Funnel.steepest(self) -> Percent {
  claim @has_steepest(result)

  walls = @level_edge else return @profile.slope
  (gap_x, gap_y) = @furthest_gaps(walls)
  nearest = min(min(@left, walls.width - @right), min(@back, walls.length - @front))

  // Lengths are doubled, so that the radius is whole. Rounding the root up first loses nothing.
  (slope, diameter) = (@profile.slope.units, Int(@profile.diameter))
  square = 4 * slope * slope * (Int(gap_x) * gap_x + Int(gap_y) * gap_y)
  to_corner = root_rounded_up(square)
  steepest = (to_corner - slope * diameter).ceil_div(2 * nearest - diameter)
  prove every limit: Int { @is_no_steeper(walls, limit) == (steepest <= limit) } by {
    ceilings_join(square, to_corner, slope * diameter, 2 * nearest - diameter, steepest, limit)
  }

  Percent.units(steepest)
}

fn root_rounded_up(square: Int) -> Int {
  claim is_root(result, square)

  root = square.isqrt()
  if root * root == square { root } else { root + 1 }
}
