// Lemmas on how a bed's rise is rounded.
part of drain

type Gap = i32 where 0 <= it <= units.max_side

proof fn slopes_everywhere(funnel: Funnel, grate: Grate) {
  require funnel.is_around(grate), funnel.level_edge is none
  claim funnel.slopes_to(grate, funnel.profile.slope)

  prove every x: Position {
    every y: Position {
      funnel.has_slope_at(grate, funnel.profile.slope, x, y) and funnel.drains_at(grate, x, y)
    }
  } by {
    has_slope(funnel, grate, x, y)
    drains(funnel, grate, x, y)
  }
}

proof fn has_slope(funnel: Funnel, grate: Grate, x: Position, y: Position) {
  require funnel.is_around(grate), funnel.level_edge is none
  claim funnel.has_slope_at(grate, funnel.profile.slope, x, y)

  (gap_x, gap_y) = (gap(x, funnel.left, funnel.right), gap(y, funnel.back, funnel.front))
  prove identical(grate.distance_from(x, y), past_rim(funnel.profile, exact_diagonal(gap_x, gap_y)))
  rise_is_close(funnel.profile, gap_x, gap_y)
}

spec fn exact_diagonal(x: Position, y: Position) -> F64 {
  (F64(x) * F64(x) + F64(y) * F64(y)).sqrt()
}

spec fn past_rim(profile: Profile, from_center: F64) -> F64 {
  max(from_center - F64(profile.diameter) / 2.0, 0.0)
}

spec fn Profile.unrounded(self, from_center: F32) -> F32 {
  (from_center - @radius()) * @micrometers_per_mm()
}

proof fn rise_is_close(profile: Profile, x: Gap, y: Gap) {
  spec per_mm = F64(profile.slope.units) / 10.0
  claim (F64(profile.rise(x, y)) - past_rim(profile, exact_diagonal(x, y)) * per_mm).abs()
    <= 4.0 + 0.05 * per_mm

  slope_is_close(profile, diagonal(F32(x), F32(y)), exact_diagonal(x, y))
}

proof fn slope_is_close(profile: Profile, from_center: F32, exact: F64) {
  require 0.0 <= from_center <= 42_500.0, (F64(from_center) - exact).abs() <= 0.01

  spec per_mm = F64(profile.slope.units) / 10.0
  claim (F64(to_rise(profile.unrounded(from_center))) - past_rim(profile, exact) * per_mm).abs()
    <= 4.0 + 0.05 * per_mm

  unrounded = profile.unrounded(from_center)
  prove -2e7 <= unrounded <= 4.29e7
  prove (F64(unrounded) - (exact - F64(profile.diameter) / 2.0) * per_mm).abs() <= 0.03 * per_mm
  prove F64(unrounded) <= 42_600.0 * per_mm
  if unrounded > 0.0 { rounding_is_close(unrounded) } else { prove to_rise(unrounded) == 0 }
  cases exact - F64(profile.diameter) / 2.0 >= 0.0
}

proof fn rounding_is_close(micrometers: F32) {
  require 0.0 <= micrometers <= 4.29e7
  claim (F64(to_rise(micrometers)) - F64(micrometers)).abs() <= 3.0 + 4e-7 * F64(micrometers)

  rounded = micrometers.round_half_even()
  prove (F64(rounded) - F64(micrometers)).abs() <= 1.6 + 4e-7 * F64(micrometers)
  prove 0.0 <= rounded <= 4.295e7
  prove (F64(rounded.to_int_clamped(0, max_rise)) - F64(rounded)).abs() <= 1.01
}

proof fn drains(funnel: Funnel, grate: Grate, x: Position, y: Position) {
  require funnel.is_around(grate), funnel.level_edge is none
  claim funnel.drains_at(grate, x, y)

  (gap_x, gap_y) = (gap(x, funnel.left, funnel.right), gap(y, funnel.back, funnel.front))
  if gap_y > gap_x {
    step_is_no_higher(funnel.profile, gap_y, gap_x)
  } else {
    if gap_x > 0 { step_is_no_higher(funnel.profile, gap_x, gap_y) }
  }
}

// A step along the longer gap shortens the diagonal by more than its rounding can make up.
proof fn step_is_no_higher(profile: Profile, longer: Gap, shorter: Gap) {
  require 1 <= longer, shorter <= longer
  claim profile.rise(longer - 1, shorter) <= profile.rise(longer, shorter)
  claim profile.rise(shorter, longer - 1) <= profile.rise(shorter, longer)

  (near, far) = (diagonal(F32(longer - 1), F32(shorter)), diagonal(F32(longer), F32(shorter)))
  nearer_is_no_higher(profile, near, far)
}

proof fn nearer_is_no_higher(profile: Profile, near: F32, far: F32) {
  require 0.0 <= near <= far <= 42_500.0
  claim to_rise(profile.unrounded(near)) <= to_rise(profile.unrounded(far))

  (low, high) = (profile.unrounded(near), profile.unrounded(far))
  prove -1e8 <= low <= high <= 5e7
  if low > 0.0 {
    prove 0.0 <= low.round_half_even() <= high.round_half_even() <= 1e8
  } else {
    prove to_rise(low) == 0
  }
}
