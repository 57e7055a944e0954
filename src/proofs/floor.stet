// Lemmas on how the old floor's heights are rounded.
part of floor

proof fn cell_is_close(floor: Floor, row: Size, column: Size, x: Position, y: Position) {
  require floor.has_point(x, y), row == span_of(floor.y, y), column == span_of(floor.x, x)
  claim (F64(floor.height_at(x, y)) - floor.bilinear(row, column, x, y)).abs() <= 7.0

  (back, front) = (floor.heights[row], floor.heights[row + 1])
  (down, rows) = (y - floor.y[row], floor.y[row + 1] - floor.y[row])
  (across, columns) = (x - floor.x[column], floor.x[column + 1] - floor.x[column])
  blends_are_close(
    micrometers(back[column]),
    micrometers(front[column]),
    micrometers(back[column + 1]),
    micrometers(front[column + 1]),
    down,
    rows,
    across,
    columns,
  )
}

proof fn blends_are_close(
  a: Height,
  b: Height,
  c: Height,
  d: Height,
  down: Position,
  rows: Position,
  across: Position,
  columns: Position,
) {
  require down <= rows, rows >= 1, across <= columns, columns >= 1

  spec left = blend(a, b, down, rows)
  spec right = blend(c, d, down, rows)
  spec exact_left = mix(F64(Int(a)), F64(Int(b)), F64(down) / F64(rows))
  spec exact_right = mix(F64(Int(c)), F64(Int(d)), F64(down) / F64(rows))
  claim (
    F64(blend(left, right, across, columns))
      - mix(exact_left, exact_right, F64(across) / F64(columns))
  ).abs() <= 7.0

  blend_is_close(a, b, down, rows)
  blend_is_close(c, d, down, rows)
  blend_is_close(left, right, across, columns)
  mixes_are_close(left, right, exact_left, exact_right, across, columns)
  fraction = F64(across) / F64(columns)
  errors_add(
    blend(left, right, across, columns),
    mix(F64(Int(left)), F64(Int(right)), fraction),
    mix(exact_left, exact_right, fraction),
  )
}

proof fn errors_add(height: Height, between: F64, exact: F64) {
  require (F64(height) - between).abs() <= 3.4, (between - exact).abs() <= 3.5
  claim (F64(height) - exact).abs() <= 7.0
}

proof fn mixes_are_close(
  left: Height,
  right: Height,
  exact_left: F64,
  exact_right: F64,
  step: Position,
  steps: Position,
) {
  require step <= steps,
    steps >= 1,
    (F64(left) - exact_left).abs() <= 3.4,
    (F64(right) - exact_right).abs() <= 3.4

  spec fraction = F64(step) / F64(steps)
  claim (
    mix(F64(Int(left)), F64(Int(right)), fraction) - mix(exact_left, exact_right, fraction)
  ).abs() <= 3.5

  prove 0.0 <= fraction <= 1.000001
}

proof fn blend_is_close(from: Height, to: Height, step: Position, steps: Position) {
  require step <= steps, steps >= 1

  spec exact = mix(F64(Int(from)), F64(Int(to)), F64(step) / F64(steps))
  claim (F64(blend(from, to, step, steps)) - exact).abs() <= 3.4

  height = F32(from) + F32(to - from) / F32(steps) * F32(i32(step))
  prove exact.abs() <= 1_000_000.1
  rounding_is_close(height, exact)
}

proof fn rounding_is_close(height: F32, exact: F64) {
  require (F64(height) - exact).abs() <= 1.0, exact.abs() <= 1_000_000.1
  claim (F64(i32(height.round_half_even().to_int_clamped(-1_000_000, 1_000_000))) - exact).abs()
    <= 3.4

  rounded = height.round_half_even()
  prove (F64(rounded) - F64(height)).abs() <= 1.2 by { cases height >= 0.0 }
  prove (F64(rounded.to_int_clamped(-1_000_000, 1_000_000)) - F64(rounded).clamp(-1e6, 1e6)).abs()
    <= 1.01
}
