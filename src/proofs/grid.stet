// Terms and lemmas for the proof that a band has the floor's hollows and their volume.
part of grid

// Whether some rows of a list have the floor's hollows, from `first_row` on.
spec fn has_rows<T: Lane + Plain>(
  hollows: [T],
  floor: Floor,
  top: Int,
  first_row: Int,
  rows: Int,
) -> Bool {
  stride = floor.width() + 1 + 2 * margin
  every row in 0..rows {
    every column in 0..stride {
      lane_at(hollows, row * stride + column)
        == hollow<T>(floor, top, column - margin, first_row + row)
    }
  }
}

proof fn row_adds_up(heights: [Height], floor: Floor, top: Int, y: Int, x: Int) {
  require heights.size == floor.width() + 1, 1 <= x <= heights.size
  require every at, height in heights { height == floor.old_height(at, y) }
  decreases x
  claim model.row_hollows(floor, top, y, x)
    == 2 * heights[..x].sum(height => top - height)
      - (top - heights[0])
      - (if x == heights.size { top - heights[x - 1] } else { 0 })

  if x > 1 { row_adds_up(heights, floor, top, y, x - 1) }
}
