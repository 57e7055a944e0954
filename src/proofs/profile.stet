// Lemmas on how a bed's rise is rounded.
part of profile

// `Profile.rise_past`, for a whole number of twentieths from the center.
spec fn Profile.past(self, square: Int, twentieths: Int) -> Int {
  4 * @slope.units * @slope.units * square - twentieths * twentieths
}

// Whether the rise on paper is less than 1 from `below + 1/2`.
spec fn Profile.is_near(self, square: Int, below: Int) -> Bool {
  half = 20 * below + 10 + @slope.units * @diameter
  (below == 0 or @past(square, half - 20) > 0) and @past(square, half + 20) < 0
}

pub proof fn rise_is_nearest(profile: Profile, x: Gap, y: Gap) {
  claim profile.rounds_to(x, y, profile.rise_at_gaps(x, y))

  square = x * x + y * y
  slope = profile.slope.units
  if 4 * square > profile.diameter * profile.diameter {
    if slope <= max_gentle_slope {
      below = i32(profile.quick_estimate(square).to_int_clamped(0, max_estimate))
      quick_estimate_is_near(profile, square)
      is_small(profile, square, below)

      // Since the difference is small, it's exact even if its products wrap.
      wraps_back(i32(4 * slope * slope), square, profile.half_above(below))
    } else {
      estimate_is_near(profile, square)
    }
  }
}

proof fn quick_estimate_is_near(profile: Profile, square: Square) {
  require profile.slope.units <= max_gentle_slope, 4 * square > profile.diameter * profile.diameter

  spec below = profile.quick_estimate(square).to_int_clamped(0, max_estimate)
  claim profile.is_near(square, below) and below <= 2_100_000

  gain = (F64(square) * profile.gain_squared()).sqrt()
  prove gain <= 2_085_300.0
  quick_root = (F32(square) * F32(profile.gain_squared())).sqrt()
  prove (F64(quick_root) - gain).abs() <= 0.315
  prove (F64(F32(profile.gain_to_rim())) - profile.gain_to_rim()).abs() <= 0.041
  subtracts_closely(quick_root, F32(profile.gain_to_rim()))
  prove (F64(profile.quick_estimate(square)) - profile.estimate(square)).abs() <= 0.49
  prove profile.quick_estimate(square) <= 2_090_000.0
  is_near_estimate(profile, square, below)
}

proof fn subtracts_closely(a: F32, b: F32) {
  require 0.0 <= a <= 2_085_400.0, 0.0 <= b <= 700_000.0
  claim (F64(a - b) - (F64(a) - F64(b))).abs() <= 0.126

  cases a - b >= 0.0
}

proof fn estimate_is_near(profile: Profile, square: Square) {
  require 4 * square > profile.diameter * profile.diameter
  claim profile.is_near(square, profile.estimate(square).to_int_clamped(0, max_estimate))

  is_near_estimate(profile, square, profile.estimate(square).to_int_clamped(0, max_estimate))
}

proof fn is_near_estimate(profile: Profile, square: Square, below: Int) {
  require 0 <= below <= max_rise, profile.estimate(square) <= F64(below) + 1.495
  require below == 0 or profile.estimate(square) >= F64(below) - 0.495
  claim profile.is_near(square, below)

  half = 20 * below + 10 + profile.slope.units * profile.diameter
  whole = 4 * profile.slope.units * profile.slope.units * square
  root_is_less(whole, half + 20)
  if below > 0 { root_is_more(whole, half - 20) }
}

proof fn root_is_less(square: Int, whole: Int) {
  require 0 <= square <= 1 << 60, 0 <= whole <= 1 << 31, F64(square).sqrt() <= F64(whole) - 0.01
  claim square < whole * whole
}

proof fn root_is_more(square: Int, whole: Int) {
  require 0 <= square <= 1 << 60, 0 <= whole <= 1 << 31, F64(square).sqrt() >= F64(whole) + 0.01
  claim square > whole * whole
}

proof fn is_small(profile: Profile, square: Square, below: Rise) {
  require profile.slope.units <= max_gentle_slope, 4 * square > profile.diameter * profile.diameter
  require profile.is_near(square, below), below <= 2_100_000
  claim profile.past(square, profile.half_above(below)).abs() < 1 << 31

  half = profile.half_above(below)
  prove half <= 41_706_020
}

proof fn wraps_back(a: i32, b: i32, c: i32) {
  require (a * b - c * c).abs() < 1 << 31
  claim a *% b -% c *% c == a * b - c * c
}

pub proof fn nearer_is_no_higher(profile: Profile, x: Gap, y: Gap, far_x: Gap, far_y: Gap) {
  require x <= far_x, y <= far_y
  claim profile.rise_at_gaps(x, y) <= profile.rise_at_gaps(far_x, far_y)

  rise_is_nearest(profile, x, y)
  rounds_in_turn(
    profile,
    x,
    y,
    far_x,
    far_y,
    profile.rise_at_gaps(x, y),
    profile.rise_at_gaps(far_x, far_y),
  )
}

proof fn rounds_in_turn(
  profile: Profile,
  x: Gap,
  y: Gap,
  far_x: Gap,
  far_y: Gap,
  near: Rise,
  far: Rise,
) {
  require x <= far_x,
    y <= far_y,
    profile.rounds_to(x, y, near),
    profile.rounds_to(far_x, far_y, far)
  claim near <= far

  prove profile.past(x * x + y * y, 0) <= profile.past(far_x * far_x + far_y * far_y, 0)
}

// If a rise is some tenths of a millimeter above a height on paper, it still is once both are
// rounded.
pub proof fn stays_above(
  profile: Profile,
  x: Gap,
  y: Gap,
  height: Fraction,
  rounded: Int,
  tenths: Int,
) {
  spec needed = height.plus(100 * tenths)

  require height.scale >= 1, height.rounds_to(rounded)
  require needed.scaled <= 0 or profile.rise_past(x, y, needed) >= 0

  claim profile.rise_at_gaps(x, y) >= rounded + 100 * tenths
  claim if x == 0 and y == 0 { not height.is_over(-100 * tenths) }

  rise_is_nearest(profile, x, y)
  rounds_no_lower(
    profile,
    x,
    y,
    profile.rise_at_gaps(x, y),
    height.plus(100 * tenths),
    rounded + 100 * tenths,
  )
}

proof fn rounds_no_lower(
  profile: Profile,
  x: Gap,
  y: Gap,
  rise: Rise,
  needed: Fraction,
  rounded: Int,
) {
  require profile.rounds_to(x, y, rise), needed.scale >= 1, needed.rounds_to(rounded)
  require needed.scaled <= 0 or profile.rise_past(x, y, needed) >= 0
  claim rise >= rounded

  if rise < rounded {
    rim = profile.slope.units * profile.diameter
    is_squeezed(
      profile.past(x * x + y * y, 0),
      20 * rise + 10 + rim,
      20 * needed.scaled + rim * needed.scale,
      needed.scale,
    )
  }
}

proof fn is_squeezed(square: Int, upper: Int, scaled: Int, scale: Int) {
  require upper >= 0, scale >= 1, square <= upper * upper
  require upper * scale <= scaled, scaled * scaled <= square * scale * scale
  claim square == upper * upper and scaled == upper * scale

  prove square * scale * scale <= (upper * scale) * (upper * scale)
}

pub proof fn stays_below(profile: Profile, x: Gap, y: Gap, limit: Int) {
  claim if limit >= 0 and profile.rise_past(x, y, Fraction { scaled: limit, scale: 1 }) <= 0 {
    profile.rise_at_gaps(x, y) <= limit
  }

  rise_is_nearest(profile, x, y)
}
