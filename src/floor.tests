import ./samples

fn row_of(floor: Floor, y: Position) -> List<Height> {
  var row = List<Height>()
  row.grow_to(floor.width() + 1, 0)
  floor.fill_row(y, edit row)
  row
}

// Bilinear interpolation as a textbook has it, in micrometers.
fn textbook_height(floor: Floor, x: Int, y: Int) -> F64 {
  var column = 0, row = 0
  while floor.x[column + 1] < x { column += 1 }
  while floor.y[row + 1] < y { row += 1 }
  u = F64(x - floor.x[column]) / F64(floor.x[column + 1] - floor.x[column])
  v = F64(y - floor.y[row]) / F64(floor.y[row + 1] - floor.y[row])
  back = (1.0 - u) * F64(floor.heights[row][column]) + u * F64(floor.heights[row][column + 1])
  front =
    (1.0 - u) * F64(floor.heights[row + 1][column]) + u * F64(floor.heights[row + 1][column + 1])
  1000.0 * ((1.0 - v) * back + v * front)
}

test "a hump is filled in on every side" {
  floor = Floor { x: [0, 2, 6], y: [0, 2, 3], heights: [[0, 0, 0], [0, 8, -4], [0, 0, 0]] }
  expect row_of(floor, 1) == [0, 2000, 4000, 2500, 1000, -500, -2000]
  expect row_of(floor, 2) == [0, 4000, 8000, 5000, 2000, -1000, -4000]
  expect row_of(floor, 3) == [0, 0, 0, 0, 0, 0, 0]
}

test "every measurement is kept exactly" (_seed: u8) {
  floor = samples.any_floor()
  for row, y in floor.y {
    for column, x in floor.x {
      expect floor.height_at(x, y) == floor.heights[row][column].units * 100
    }
  }
}

test "rows are the textbook's interpolation, to the nearest micrometer" (_seed: u8) {
  floor = samples.any_floor()
  for y in 0..=floor.length() {
    for x, height in row_of(floor, y) {
      expect height == floor.height_at(x, y)
      expect (F64(height) - textbook_height(floor, x, y)).abs() <= 0.500001
    }
  }
}

test "the floor's volume is that of the textbook's heights, with none of them rounded" (_seed: u8) {
  floor = samples.any_floor()
  var volume = 0.0
  for y in 0..floor.length() {
    for x in 0..floor.width() {
      for (corner_x, corner_y) in [(x, y), (x + 1, y), (x, y + 1), (x + 1, y + 1)] {
        volume += textbook_height(floor, corner_x, corner_y)
      }
    }
  }

  expect floor.volume() == volume.round().to_int()
}
