// The old floor: its measurements, and the heights that are filled in between them.
import ./ramp { Ramp }
import ./units { Fraction, Height, Level, Position, micrometers }

// The positions at which the floor was measured, from one wall to the opposite one.
pub type Lines = List<Position>
  where it.size >= 2 and it[0] == 0, "must begin with 0 and end at the opposite wall",
    every i in 1..it.size { it[i - 1] < it[i] }, "must be in increasing order"

// `heights[row][column]` was measured at `x[column]`, `y[row]`.
pub data Floor { x: Lines, y: Lines, heights: List<List<Level>> }
  where heights.size == y.size, "needs one row of heights for each y",
    every row in heights { row.size == x.size }, "needs one height in each row for each x"

pub fn Floor.width(self) -> Position { @x[@x.size - 1] }
pub fn Floor.length(self) -> Position { @y[@y.size - 1] }

pub spec fn Floor.has_point(self, x: Int, y: Int) -> Bool {
  0 <= x <= @width() and 0 <= y <= @length()
}

// The lowest and the highest measurements. All that's filled in is between them.
pub fn Floor.extremes(self) -> (Height, Height) {
  var lowest = @heights[0][0], highest = @heights[0][0]
  for row in @heights {
    for level in row {
      (lowest, highest) = (min(lowest, level), max(highest, level))
    }
  }

  (micrometers(lowest), micrometers(highest))
}

// Interpolates between the four measurements around a grid point.
pub fn Floor.height_at(self, x: Position, y: Position) -> Height {
  require x <= @width(), y <= @length()
  claim never panics

  row = span_of(@y, y)
  column = span_of(@x, x)
  @ramp(row, column, y).height_at(x - @x[column])
}

// Returns the first whole micrometer that the old floor isn't above, on paper.
pub fn Floor.height_rounded_up(self, x: Position, y: Position) -> Int {
  require x <= @width(), y <= @length()
  claim every limit: Int { (result > limit) == @on_paper(x, y).is_over(limit) }

  row = span_of(@y, y)
  column = span_of(@x, x)
  @ramp(row, column, y).height_rounded_up(x - @x[column])
}

// Bilinear interpolation as a textbook has it, from the cell of measurements whose back left corner
// is `heights[row][column]`.
spec fn Floor.bilinear(self, row: Size, column: Size, x: Position, y: Position) -> Fraction {
  require row + 1 < @y.size, column + 1 < @x.size

  (back, front) = (@heights[row], @heights[row + 1])
  (to_left, to_right) = (x - @x[column], @x[column + 1] - x)
  (to_back, to_front) = (y - @y[row], @y[row + 1] - y)
  tenths = back[column].units * to_right * to_front
    + back[column + 1].units * to_left * to_front
    + front[column].units * to_right * to_back
    + front[column + 1].units * to_left * to_back
  Fraction { scaled: 100 * tenths, scale: (to_left + to_right) * (to_back + to_front) }
}

// The old floor's height on paper, from the four measurements around a grid point.
pub spec fn Floor.on_paper(self, x: Position, y: Position) -> Fraction {
  require @has_point(x, y)

  spec row = span_of(@y, y)
  spec column = span_of(@x, x)
  claim @y[row] <= y <= @y[row + 1] and @x[column] <= x <= @x[column + 1]
  claim result.scale >= 1

  @bilinear(span_of(@y, y), span_of(@x, x), x, y)
}

// The old floor's height is its height on paper, to the nearest micrometer.
pub proof fn follows_measurements(floor: Floor, x: Position, y: Position) {
  require floor.has_point(x, y)
  claim floor.on_paper(x, y).rounds_to(floor.height_at(x, y))

  (row, column) = (span_of(floor.y, y), span_of(floor.x, x))
  ramp.is_nearest(floor.ramp(row, column, y), x - floor.x[column])
}

// The volume between the level line and the old floor on paper, in Volume's unit. A bilinear cell's
// mean height is that of its four corners.
pub spec fn Floor.volume_on_paper(self) -> Int {
  opaque

  range_list(0, @y.size - 1).sum(row => {
    range_list(0, @x.size - 1).sum(column => @cell_volume(row, column))
  })
}

spec fn Floor.cell_volume(self, row: Int, column: Int) -> Int {
  if not (0 <= row < @y.size - 1 and 0 <= column < @x.size - 1) { return 0 }
  (back, front) = (@heights[row], @heights[row + 1])
  corners =
    back[column].units + back[column + 1].units + front[column].units + front[column + 1].units
  (@y[row + 1] - @y[row]) * (@x[column + 1] - @x[column]) * 100 * corners
}

// This goes by the measurements, since the errors in the grid's rounded heights needn't cancel.
pub fn Floor.volume(self) -> Int {
  claim result == @volume_on_paper()

  var volume = 0
  for row in 0..@y.size - 1 {
    (back, front) = (@heights[row], @heights[row + 1])
    var strip = 0
    for column in 0..@x.size - 1 {
      invariant strip == range_list(0, column).sum(done => @cell_volume(row, done))

      corners = back[column] + back[column + 1] + front[column] + front[column + 1]
      strip += (@y[row + 1] - @y[row]) * (@x[column + 1] - @x[column]) * 100 * corners.units
    }

    volume += strip
  }

  volume
}

// `height_at` for proofs, which need a value at every point.
pub spec fn Floor.old_height(self, x: Int, y: Int) -> Int {
  opaque

  claim -1_000_000 <= result <= 1_000_000

  if @has_point(x, y) { @height_at(x, y) } else { 0 }
}

// The rows of the grid that a core fills in at once.
pub const rows_per_part = 32

// Fills in a whole row of the grid, in vectors.
pub simd fn Floor.fill_row(self, y: Position, edit out: [Height]) {
  require y <= @length(), out.size == @width() + 1
  claim every x in 0..out.size { out[x] == @height_at(x, y) }

  row = span_of(@y, y)
  for column in 0..@x.size - 1 {
    invariant every x in 0..@x[column] { out[x] == @height_at(x, y) }
    invariant if column == @x.size - 1 { out[@width()] == @height_at(@width(), y) }

    prove every x in @x[column]..@x[column + 1] { span_of(@x, x) == column }
    prove span_of(@x, @width()) == @x.size - 2

    // A span's last point is also the next one's first, which overwrites it.
    @ramp(row, column, y).fill(edit out[@x[column]..@x[column + 1] + 1])
  }
}

// Returns the index of the last line at or before the position, not counting the far wall.
fn span_of(lines: Lines, position: Position) -> Size {
  claim result < lines.size - 1 and lines[result] <= position
  claim result == lines.size - 2 or position < lines[result + 1]

  lines[1..lines.size - 1].partition_point(line => line <= position)
}

// The ramp at `y` across the cell whose back left corner is `heights[row][column]`.
inline fn Floor.ramp(self, row: Size, column: Size, y: Position) -> Ramp {
  require row + 1 < @y.size, column + 1 < @x.size, @y[row] <= y <= @y[row + 1]

  (back, front) = (@heights[row], @heights[row + 1])
  (to_back, to_front) = (y - @y[row], @y[row + 1] - y)
  Ramp {
    from: micrometers(back[column]) * to_front + micrometers(front[column]) * to_back,
    to: micrometers(back[column + 1]) * to_front + micrometers(front[column + 1]) * to_back,
    scale: to_back + to_front,
    steps: @x[column + 1] - @x[column],
  }
}
