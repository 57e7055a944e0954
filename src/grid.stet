// The old floor, filled in at every millimeter, for all of the drains to share. It holds a band of
// rows at a time, so that the largest floor needs no more memory than a large bathroom.
part proofs/grid

import parallel
import ./floor { Floor, rows_per_part }
import ./lane { Lane, lane_at, lanes }
import ./units { Height, Position }

// Each row goes this far past both walls, so that a vector may overhang one. The hollows there are
// as deep as a lane can hold, so a bed is never thinner over them than it is at its grate.
pub const margin = lanes

pub type Grid<T: Lane + Plain> {
  pub readonly floor: ProofOnly<Floor>,
  pub readonly width: Position,
  pub readonly length: Position,
  pub readonly top: Height,

  // The band that's filled in, with both of its ends.
  pub readonly first_row: Position = 0,
  pub readonly last_row: Position = 0,

  // How far each point is below `top`.
  pub readonly hollows: List<T>,
}
  claim @width == @floor.width() and @length == @floor.length()
  claim @hollows.size >= @width + 1 + 2 * margin

// Makes room for bands of at most `max_points`, or of one row if that's more.
pub fn Grid.new(floor: Floor, max_points: Size) -> Grid<T> {
  claim result.floor == floor

  stride = floor.width() + 1 + 2 * margin
  rows = floor.length() + 1
  bands = rows.ceil_div(max(max_points / stride, 1))
  hollows = List.filled(rows.ceil_div(bands) * stride, T.of(0))
  Grid {
    floor: proof_only(floor),
    width: floor.width(),
    length: floor.length(),
    top: floor.extremes().1,
    hollows,
  }
}

pub fn Grid.stride(self) -> Size { @width + 1 + 2 * margin }

pub fn Grid.rows_per_band(self) -> Size { @hollows.size / @stride() }

// Where a row starts in `hollows`. The point at x is `margin + x` further on.
pub fn Grid.start_of(self, y: Int) -> Int { (y - @first_row) * @stride() }

// The hollow at x, which may be in a margin.
pub spec fn hollow<T: Lane + Plain>(floor: Floor, top: Int, x: Int, y: Int) -> Int {
  if 0 <= x <= floor.width() { top - floor.old_height(x, y) } else { T.greatest().micrometers() }
}

// Whether the band has been filled in.
pub spec fn Grid.is_filled(self) -> Bool {
  @first_row <= @last_row <= @length
    and has_rows(@hollows, @floor, @top, @first_row, @last_row + 1 - @first_row)
}

pub proof fn has_hollow<T: Lane + Plain>(grid: Grid<T>, x: Int, y: Int) {
  require grid.is_filled(),
    grid.first_row <= y <= grid.last_row,
    -margin <= x <= grid.width + margin
  claim lane_at(grid.hollows, (y - grid.first_row) * grid.stride() + (margin + x))
    == hollow<T>(grid.floor, grid.top, x, y)
  claim hollow<T>(grid.floor, grid.top, x, y) <= T.greatest().micrometers()
}

pub fn Grid.fill_band(edit self, floor: Floor, first_row: Position) {
  proved require floor == @floor, first_row <= @length
  claim @is_filled()
    and @floor == old @floor
    and @top == old @top
    and @hollows.size == old @hollows.size
  claim @first_row == first_row and @last_row == min(first_row + @rows_per_band() - 1, @length)

  rows = min(@rows_per_band(), @length + 1 - first_row)
  (stride, top) = (@stride(), @top)
  edit hollows = @hollows[..rows * stride]

  parallel.each_index(rows.ceil_div(rows_per_part), part => {
    invariant has_rows(hollows, floor, top, first_row, min(part * rows_per_part, rows))

    edit out = hollows.chunk_up_to(part, rows_per_part * stride)
    fill_rows(floor, top, first_row + part * rows_per_part, stride, edit out)
  })

  (@first_row, @last_row) = (first_row, first_row + rows - 1)
}

fn fill_rows<T: Lane + Plain>(
  floor: Floor,
  top: Height,
  first_row: Position,
  stride: Size,
  edit out: [T],
) {
  proved require stride == floor.width() + 1 + 2 * margin
  claim has_rows(out, floor, top, first_row, out.size / stride)

  var heights = List<Height>.filled(floor.width() + 1, 0)
  for row in 0..out.size / stride {
    invariant has_rows(out, floor, top, first_row, row)

    floor.fill_row(first_row + row, edit heights)
    store_row(heights, top, edit out.chunk(row, stride))
  }
}

simd fn store_row<T: Lane + Plain>(heights: [Height], top: Height, edit out: [T]) {
  require 2 <= heights.size <= units.max_side + 1, out.size == heights.size + 2 * margin
  claim every x, height in heights { out[margin + x].micrometers() == top - height }
  claim every at in 0..out.size {
    margin <= at < margin + heights.size or out[at] == T.greatest()
  }

  for x, height in heights { out[margin + x] = T.of(top - height) }
  out[..margin].fill(T.greatest())
  out[margin + heights.size..].fill(T.greatest())
}
