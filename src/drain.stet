// The surface that slopes down to a drain's grate.
part level_edge, proofs/drain, proofs/level_edge

import ./grate { Grate, Walls, times_further }
import ./units { Fraction, Position, Span, nearest }

pub type Percent = Decimal(2)
pub type Slope = Percent where 0.01 <= it <= 100

// A distance from a grate's rectangle, in x or in y. A table of rises goes a little past the walls.
// It's an i32 so that a vector holds as many of these as it does floats, and so is a Square.
pub type Gap = i32 where 0 <= it <= max_gap
pub const max_gap = 32_767

// The square of two gaps' diagonal.
type Square = i32 where 0 <= it <= 2 * max_gap * max_gap

// No two gaps have a diagonal of as much as 47 m.
pub const max_rise = 47_000_000

// Micrometers above the grate.
pub type Rise = i32 where 0 <= it <= max_rise

// The shape of a bed's surface. It holds a grate as its outline, so that one loop with no branches
// serves both kinds.
pub type Funnel {
  pub readonly left: Position,
  pub readonly right: Position,
  pub readonly back: Position,
  pub readonly front: Position,
  pub readonly profile: Profile,

  // The walls that the surface meets at one height, if it has a level edge.
  pub readonly level_edge: Walls? = none,
} where left <= right, back <= front
  // A level edge has some floor between the grate and each wall.
  claim if @level_edge is some(walls) {
    2 * min(min(@left, walls.width - @right), min(@back, walls.length - @front)) > @profile.diameter
  }

// How a surface rises around its grate's rectangle, wherever that is, unless its edge is level. A
// channel's diameter is 0.
pub data Profile { diameter: Position, slope: Slope }

inline fn Profile.radius(self) -> F32 { F32(i32(@diameter)) / 2.0 }
pub inline fn Profile.micrometers_per_mm(self) -> F32 { F32(i32(@slope.units)) / 10.0 }

pub spec fn Funnel.is_around(self, grate: Grate) -> Bool {
  match grate {
    :round(circle) => {
      (@left, @right, @back, @front) == (circle.x, circle.x, circle.y, circle.y)
        and @profile.diameter == circle.diameter
    }
    :channel(rectangle) => {
      (@left, @right) == rectangle.x and (@back, @front) == rectangle.y and @profile.diameter == 0
    }
  }
}

// This has the sign of the surface's rise on paper, less a height that isn't negative. The rise is
// `slope * (to_center - radius)`. Both sides are scaled and squared here, to make it exact.
pub spec fn Profile.rise_past(self, gap_x: Int, gap_y: Int, height: Fraction) -> Int {
  (slope, scale) = (@slope.units, height.scale)
  from_center = 20 * height.scaled + slope * @diameter * scale
  4 * slope * slope * (gap_x * gap_x + gap_y * gap_y) * scale * scale - from_center * from_center
}

// Whether this is the rise on paper to the nearest micrometer, or the even one of two that are as
// near.
pub spec fn Profile.rounds_to(self, gap_x: Int, gap_y: Int, rise: Int) -> Bool {
  past_lower = @rise_past(gap_x, gap_y, Fraction { scaled: 2 * rise - 1, scale: 2 })
  past_upper = @rise_past(gap_x, gap_y, Fraction { scaled: 2 * rise + 1, scale: 2 })
  (rise == 0 or past_lower > 0 or (past_lower == 0 and rise % 2 == 0))
    and (past_upper < 0 or (past_upper == 0 and rise % 2 == 0))
}

// Whether the surface at a point is the slope times the distance to the grate, to the nearest
// micrometer.
spec fn Funnel.has_slope_at(self, grate: Grate, slope: Slope, x: Position, y: Position) -> Bool {
  (outlet_x, outlet_y) = grate.outlet_for(x, y)
  diameter = if grate is :round(circle) { Int(circle.diameter) } else { 0 }
  Profile { diameter, slope }.rounds_to((x - outlet_x).abs(), (y - outlet_y).abs(), @rise_at(x, y))
}

// Whether water can leave a point for the grate without going uphill.
spec fn Funnel.drains_at(self, grate: Grate, x: Position, y: Position) -> Bool {
  (next_x, next_y) = grate.step_from(x, y)
  @rise_at(next_x, next_y) <= @rise_at(x, y)
}

pub spec fn Funnel.slopes_to(self, grate: Grate, slope: Slope) -> Bool {
  opaque

  every x: Position {
    every y: Position {
      @has_slope_at(grate, slope, x, y) and @drains_at(grate, x, y)
    }
  }
}

pub fn Funnel.new(grate: Grate, slope: Slope) -> Funnel {
  claim result.slopes_to(grate, slope)
  claim result.is_around(grate) and result.profile.slope == slope and result.level_edge is none

  ((left, right), (back, front), diameter) = grate.outline()
  funnel = Funnel { left, right, back, front, profile: Profile { diameter, slope } }
  proof slopes_everywhere(funnel, grate)
  funnel
}

pub inline fn Funnel.rise_at(self, x: Position, y: Position) -> Rise {
  if @level_edge is some(walls) { return @rise_to_edge(walls, x, y) }
  @profile.rise(gap(x, @left, @right), gap(y, @back, @front))
}

pub spec fn Funnel.gap_x(self, x: Int) -> Int { max(max(@left - x, x - @right), 0) }
pub spec fn Funnel.gap_y(self, y: Int) -> Int { max(max(@back - y, y - @front), 0) }

// The surface rises in proportion to the distance from the grate's edge, and is level under it.
// A float finds the two nearest micrometers, and whole numbers choose between them.
pub inline fn Profile.rise(self, gap_x: Gap, gap_y: Gap) -> Rise {
  square = gap_x * gap_x + gap_y * gap_y
  slope = i32(@slope.units)
  rise = if slope <= max_gentle_slope {
    below = i32(@quick_estimate(square).to_int_clamped(0, max_estimate))

    // The products may wrap, but their difference is small enough to come out exactly.
    nearest(below, (4 * slope * slope) *% square -% @half_above(below) *% @half_above(below))
  } else {
    below = i32(@estimate(square).to_int_clamped(0, max_estimate))
    past_half = Int(4 * slope * slope) * square - Int(@half_above(below)) * @half_above(below)
    nearest(below, i32(past_half.clamp(-1, 1)))
  }

  if square <= i32(@diameter * @diameter / 4) { 0 } else { rise }
}

// Up to this many hundredths of a percent, 32 bits are enough, and a vector holds twice as many.
const max_gentle_slope = 450

// No estimate gets to this. A conversion only vectorizes if it clamps, at a number that an F32 has.
const max_estimate = max_rise - 8

// The rise, to within half a micrometer. It's negative under a round grate.
inline fn Profile.estimate(self, square: Square) -> F64 {
  (F64(square) * @gain_squared()).sqrt() - @gain_to_rim()
}

// The same, for a gentle slope.
inline fn Profile.quick_estimate(self, square: Square) -> F32 {
  (F32(square) * F32(@gain_squared())).sqrt() - F32(@gain_to_rim())
}

// The square of the micrometers that the slope gains in a millimeter.
inline fn Profile.gain_squared(self) -> F64 { F64(@slope.units * @slope.units) / 100.0 }

// The micrometers that it would gain from a grate's center to its rim.
inline fn Profile.gain_to_rim(self) -> F64 { F64(@slope.units * @diameter) / 20.0 }

// Half a micrometer above a rise, in twentieths of one, as if the slope started from the center.
inline fn Profile.half_above(self, rise: Rise) -> i32 {
  20 * rise + i32(10 + @slope.units * @diameter)
}

// `Profile.rise` for proofs, which need a value for any gaps.
pub spec fn Profile.rise_by(self, gap_x: Int, gap_y: Int) -> Int {
  opaque

  claim 0 <= result <= max_rise
  claim if gap_x == 0 and gap_y == 0 { result == 0 }

  if Gap.of(gap_x) is some(x) and Gap.of(gap_y) is some(y) { @rise(x, y) } else { 0 }
}

// `Funnel.rise_at` for proofs, which need a value at any point.
pub spec fn Funnel.rise_over(self, x: Int, y: Int) -> Int {
  if @level_edge is none { @profile.rise_by(@gap_x(x), @gap_y(y)) } else { @rise_by_edge(x, y) }
}

spec fn Funnel.rise_by_edge(self, x: Int, y: Int) -> Int {
  opaque

  claim 0 <= result <= max_rise

  if Position.of(x) is some(at_x) and Position.of(y) is some(at_y) {
    @rise_at(at_x, at_y)
  } else {
    0
  }
}

// Whether any of the grate is inside a part of the floor.
pub fn Funnel.has_grate_in(self, x: Span, y: Span) -> Bool {
  dx = max(@left - x.1, x.0 - @right)
  dy = max(@back - y.1, y.0 - @front)
  (dx < 0 and dy < 0) or F32(max(dx, 0)).hypot(F32(max(dy, 0))) < @profile.radius()
}

// The distance to a grate along one side of the floor.
pub inline fn gap(position: Position, low: Position, high: Position) -> Gap {
  max(max(i32(low) - i32(position), i32(position) - i32(high)), 0)
}
