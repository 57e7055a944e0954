// The old floor along part of a row of the grid, from one measured column to the next.
part proofs/ramp

import ./lane { i32_lanes }
import ./units { Fraction, Height, Position, nearest }

// The millimeters from one line of measurements to the next.
type Steps = Position where it >= 1

// A Height times some Steps, which keeps it exact between two measurements.
type Scaled = Int where -30_000_000_000 <= it <= 30_000_000_000

// Its ends are `from / scale` and `to / scale` micrometers high, and `steps` millimeters apart.
pub data Ramp { from: Scaled, to: Scaled, scale: Steps, steps: Steps }
  where from.abs() <= 1_000_000 * scale, to.abs() <= 1_000_000 * scale

pub spec fn Ramp.on_paper(self, step: Int) -> Fraction {
  Fraction { scaled: @from * @steps + (@to - @from) * step, scale: @scale * @steps }
}

// Returns the nearest micrometer. An exact division is slow in a vector, so an F32 finds the two
// nearest, and whole numbers choose between them.
pub inline fn Ramp.height_at(self, step: Position) -> Height {
  // The conversion only clamps because that's the form that vectorizes.
  below = i32(@estimate(step).floor().to_int_clamped(-1_000_000, 999_999))

  // The products may wrap, but their difference is small enough to come out exactly.
  doubled = i32.wrap(2 * @from * @steps) +% i32.wrap(2 * (@to - @from)) *% i32(step)
  nearest(below, doubled -% (2 * below + 1) *% i32(@scale * @steps))
}

inline fn Ramp.estimate(self, step: Position) -> F32 {
  per_step = F64(@to - @from) / F64(@scale * @steps)
  F32(F64(@from) / F64(@scale)) + F32(per_step) * F32(i32(step))
}

pub fn Ramp.height_rounded_up(self, step: Position) -> Int {
  claim every limit: Int { (result > limit) == @on_paper(step).is_over(limit) }

  (@from * @steps + (@to - @from) * step).ceil_div(@scale * @steps)
}

pub inline fn Ramp.fill(self, edit out: [Height]) {
  require out.size == @steps + 1
  claim every step in 0..out.size { out[step] == @height_at(step) }

  if out.size < i32_lanes {
    for step in 0..out.size { out[step] = @height_at(step) }
    return
  }

  var done: Size = 0
  while done < out.size {
    invariant every step in 0..min(done, out.size) { out[step] == @height_at(step) }

    start = min(done, out.size - i32_lanes)  // The last vector overlaps the one before it.
    var vector: [Height; i32_lanes] = [0; i32_lanes]
    for k in 0..i32_lanes { vector[k] = @height_at(start + k) }
    prove every step in start..start + i32_lanes { vector[step - start] == @height_at(step) }
    for k in 0..i32_lanes { out[start + k] = vector[k] }
    done += i32_lanes
  }
}

pub proof fn is_nearest(ramp: Ramp, step: Position) {
  require step <= ramp.steps
  claim ramp.on_paper(step).rounds_to(ramp.height_at(step))

  Fraction { scaled, scale: area } = ramp.on_paper(step)
  estimate_is_close(ramp, step)
  below = i32(ramp.estimate(step).floor().to_int_clamped(-1_000_000, 999_999))
  half_is_close(ramp.estimate(step), scaled, area, below)
  wraps_back(
    2 * ramp.from * ramp.steps,
    2 * (ramp.to - ramp.from),
    i32(step),
    2 * below + 1,
    i32(area),
  )
}
