// Terms for the proof that a band has the floor's hollows.
part of grid

// Whether some rows of a list have the floor's hollows, from `first_row` on.
spec fn has_rows<T: Lane + Plain>(
  hollows: [T],
  floor: Floor,
  top: Int,
  first_row: Int,
  rows: Int,
) -> Bool {
  stride = floor.width() + 1 + 2 * margin
  every row in 0..rows {
    every column in 0..stride {
      lane_at(hollows, row * stride + column)
        == hollow<T>(floor, top, column - margin, first_row + row)
    }
  }
}
