import ./units { Span }

test "the steepest floor reaches its far wall exactly, at any width" {
  for steps in 1..=units.max_side {
    expect Ramp { from: -1_000_000, to: 999_900, scale: 1, steps }.height_at(steps) == 999_900
  }
}

// The grid counts on this, since a hollow can't be negative.
test "a ramp is never outside its two ends" (from: Height, to: Height, scale: Steps, span: Span) {
  steps = span.1
  ramp = Ramp { from: from * scale, to: to * scale, scale, steps }
  for step in [0, 1, span.0, steps - 1, steps] {
    expect min(from, to) <= ramp.height_at(step) <= max(from, to)
  }
}

test "a half goes to the even micrometer, but the least bit more or less doesn't" {
  // In the largest cell, a step of 1 in `to` is a 900-millionth of a micrometer at the first point.
  side = units.max_side
  for (half, heights) in [(999_996, [999_996, 999_996, 999_997]), (-3, [-3, -2, -2])] {
    from = half * side + side / 2
    ramps = [-1, 0, 1].map(more => Ramp { from, to: from + more, scale: side, steps: side })
    expect ramps.map(ramp => Int(ramp.height_at(1))) == heights
  }
}
