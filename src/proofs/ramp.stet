// Lemmas on how the old floor's heights are rounded.
part of ramp

proof fn quotient_is_in_range(scaled: Int, scale: Int) {
  require 1 <= scale <= 900_000_000, scaled.abs() <= 1_000_000 * scale
  claim (F64(scaled) / F64(scale)).abs() <= 1_000_000.01
}

proof fn estimate_is_close(ramp: Ramp, step: Position) {
  spec exact = ramp.on_paper(step)

  require step <= ramp.steps, exact.scaled.abs() <= 1_000_000 * exact.scale

  claim (F64(ramp.estimate(step)) - F64(exact.scaled) / F64(exact.scale)).abs() <= 0.495

  Ramp { from, to, scale, steps } = ramp
  start = F64(from) / F64(scale)
  per_step = F64(to - from) / F64(scale * steps)
  quotient_is_in_range(from, scale)
  quotient_is_in_range(ramp.on_paper(step).scaled, scale * steps)
  prove (F64(to - from) / F64(scale)).abs() <= 2_000_000.1
  prove (per_step * F64(steps)).abs() <= 2_000_000.2
  prove (per_step * F64(step)).abs() <= 2_000_000.3
  prove (
    start + per_step * F64(step) - F64(from * steps + (to - from) * step) / F64(scale * steps)
  ).abs() <= 0.001
  sum_is_close(start, per_step, step)
  stays_close(
    ramp.estimate(step),
    start + per_step * F64(step),
    F64(from * steps + (to - from) * step) / F64(scale * steps),
  )
}

proof fn stays_close(estimated: F32, between: F64, exact: F64) {
  require exact.abs() <= 2e6,
    (F64(estimated) - between).abs() <= 0.49,
    (between - exact).abs() <= 0.001
  claim (F64(estimated) - exact).abs() <= 0.495
}

proof fn sum_is_close(start: F64, per_step: F64, step: Position) {
  spec sum = start + per_step * F64(step)

  require start.abs() <= 1_000_001.0,
    per_step.abs() <= 1e11,
    (per_step * F64(step)).abs() <= 2_000_001.0,
    sum.abs() <= 1_000_001.0

  claim (F64(F32(start) + F32(per_step) * F32(i32(step))) - sum).abs() <= 0.49

  gained = F32(per_step) * F32(i32(step))
  prove (F64(gained) - per_step * F64(step)).abs() <= 0.36 by { cases per_step >= 0.0 }
  adds_closely(F32(start), gained)
  errors_add(F32(start) + gained, F32(start), gained, start, per_step * F64(step))
}

proof fn errors_add(sum: F32, a: F32, b: F32, exact_a: F64, exact_b: F64) {
  require sum.abs() <= 3e6,
    exact_a.abs() <= 3e6,
    exact_b.abs() <= 3e6,
    a.abs() <= 3e6,
    b.abs() <= 3e6
  require (F64(a) - exact_a).abs() <= 0.061, (F64(b) - exact_b).abs() <= 0.36
  require (F64(sum) - (F64(a) + F64(b))).abs() <= 0.061
  claim (F64(sum) - (exact_a + exact_b)).abs() <= 0.49
}

proof fn adds_closely(a: F32, b: F32) {
  require a.abs() <= 3e6, b.abs() <= 3e6, (F64(a) + F64(b)).abs() <= 1_000_010.0
  claim (F64(a + b) - (F64(a) + F64(b))).abs() <= 0.061

  cases a + b >= 0.0
}

proof fn half_is_close(estimated: F32, scaled: Int, area: Int, below: i32) {
  require 1 <= area <= 900_000_000, scaled.abs() <= 1_000_000 * area
  require (F64(estimated) - F64(scaled) / F64(area)).abs() <= 0.495
  require below == estimated.floor().to_int_clamped(-1_000_000, 999_999)
  claim (2 * scaled - (2 * below + 1) * area).abs() < 2 * area

  quotient_is_in_range(scaled, area)
  prove (F64(below) + 0.5 - F64(scaled) / F64(area)).abs() <= 0.996
}

proof fn wraps_back(a: Int, b: Int, c: i32, d: i32, e: i32) {
  require (a + b * c - d * e).abs() < 1 << 31
  claim i32.wrap(a) +% i32.wrap(b) *% c -% d *% e == a + b * c - d * e
}
