// The rise at some distance from a grate, to the nearest micrometer. It's exact, and is arranged so
// that a whole vector of rises can be worked out at once.
part proofs/profile

import ./units { Fraction, Position, Slope, nearest }

// How a surface rises around its grate's rectangle, wherever that is, unless its edge is level. A
// channel's diameter is 0.
pub data Profile { diameter: Position, slope: Slope }

// A distance from a grate's rectangle, in x or in y. A table of rises goes a little past the walls.
// It's an i32 so that a vector holds as many of these as it does floats, and so is a Square.
pub type Gap = i32 where 0 <= it <= max_gap
pub const max_gap = 32_767

// The square of two gaps' diagonal.
type Square = i32 where 0 <= it <= 2 * max_gap * max_gap

// No two gaps have a diagonal of as much as 47 m.
pub const max_rise = 47_000_000

// Micrometers above the grate.
pub type Rise = i32 where 0 <= it <= max_rise

// This has the sign of the surface's rise on paper, less a height that isn't negative. The rise is
// `slope * (to_center - radius)`. Both sides are scaled and squared here, to make it exact.
pub spec fn Profile.rise_past(self, gap_x: Int, gap_y: Int, height: Fraction) -> Int {
  (slope, scale) = (@slope.units, height.scale)
  from_center = 20 * height.scaled + slope * @diameter * scale
  4 * slope * slope * (gap_x * gap_x + gap_y * gap_y) * scale * scale - from_center * from_center
}

// Whether this is the rise on paper to the nearest micrometer, or the even one of two that are as
// near.
pub spec fn Profile.rounds_to(self, gap_x: Int, gap_y: Int, rise: Int) -> Bool {
  past_lower = @rise_past(gap_x, gap_y, Fraction { scaled: 2 * rise - 1, scale: 2 })
  past_upper = @rise_past(gap_x, gap_y, Fraction { scaled: 2 * rise + 1, scale: 2 })
  (rise == 0 or past_lower > 0 or (past_lower == 0 and rise % 2 == 0))
    and (past_upper < 0 or (past_upper == 0 and rise % 2 == 0))
}

// The surface rises in proportion to the distance from the grate's edge, and is level under it.
// This is for a table of rises, which has gaps and no points. At a point, use `Funnel.rise_at`.
//
// A float finds the two nearest micrometers, and whole numbers choose between them.
pub inline fn Profile.rise_at_gaps(self, gap_x: Gap, gap_y: Gap) -> Rise {
  square = gap_x * gap_x + gap_y * gap_y
  slope = i32(@slope.units)
  rise = if slope <= max_gentle_slope {
    below = i32(@quick_estimate(square).to_int_clamped(0, max_estimate))

    // The products may wrap, but their difference is small enough to come out exactly.
    nearest(below, (4 * slope * slope) *% square -% @half_above(below) *% @half_above(below))
  } else {
    below = i32(@estimate(square).to_int_clamped(0, max_estimate))
    past_half = Int(4 * slope * slope) * square - Int(@half_above(below)) * @half_above(below)
    nearest(below, i32(past_half.clamp(-1, 1)))
  }

  if square <= i32(@diameter * @diameter / 4) { 0 } else { rise }
}

// Up to this many hundredths of a percent, 32 bits are enough, and a vector holds twice as many.
const max_gentle_slope = 450

// No estimate gets to this. A conversion only vectorizes if it clamps, at a number that an F32 has.
const max_estimate = max_rise - 8

// The rise, to within half a micrometer. It's negative under a round grate.
inline fn Profile.estimate(self, square: Square) -> F64 {
  (F64(square) * @gain_squared()).sqrt() - @gain_to_rim()
}

// The same, for a gentle slope.
inline fn Profile.quick_estimate(self, square: Square) -> F32 {
  (F32(square) * F32(@gain_squared())).sqrt() - F32(@gain_to_rim())
}

// The square of the micrometers that the slope gains in a millimeter.
inline fn Profile.gain_squared(self) -> F64 { F64(@slope.units * @slope.units) / 100.0 }

// The micrometers that it would gain from a grate's center to its rim.
inline fn Profile.gain_to_rim(self) -> F64 { F64(@slope.units * @diameter) / 20.0 }

// Half a micrometer above a rise, in twentieths of one, as if the slope started from the center.
inline fn Profile.half_above(self, rise: Rise) -> i32 {
  20 * rise + i32(10 + @slope.units * @diameter)
}
