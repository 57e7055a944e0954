// A bed's rise depends only on the grate's radius and on a point's gaps, which are its distances
// from the grate's rectangle in x and in y. So one table of rises serves every drain of that
// radius, wherever it is, and on all four sides of it.
import ./drain { Profile, Rise }
import ./lane { Lane, lanes }
import ./units { Position }

// The gaps from `from` up to `to`, which is left out.
pub data Gaps { from: Position, to: Int where it <= units.max_side + 1 } where from < to

pub fn Gaps.size(self) -> Size { @to - @from }

// How many of these are no greater than `furthest`.
pub fn Gaps.count_up_to(self, furthest: Int) -> Size { max(min(furthest + 1, @to) - @from, 0) }

// A piece of the table that's small enough to stay in a core's cache.
pub data Tile { x: Gaps, y: Gaps }

// A row is filled out to a whole number of vectors, with the rises that come next.
pub fn Tile.stride(self) -> Size { @x.size().round_up(lanes) }

// The rises are measured from `base`, which is the least of them.
pub type RiseTable<T: Lane + Plain> {
  pub readonly tile: Tile,
  pub readonly base: Rise,
  pub readonly rises: List<T>,
}

pub simd fn RiseTable.new(profile: Profile, tile: Tile) -> RiseTable<T> {
  width = tile.stride()
  base = profile.rise(i32(tile.x.from), i32(tile.y.from))
  var rises = List.filled(width * tile.y.size(), T.of(0))
  for row in 0..tile.y.size() {
    edit out = rises.chunk(row, width)
    gap_y = i32(tile.y.from + row)
    for at in 0..width by lanes {
      var vector: [Rise; lanes] = [0; lanes]
      for k in 0..lanes { vector[k] = profile.rise(i32(tile.x.from + at + k), gap_y) }
      for k in 0..lanes { out[at + k] = T.of(vector[k] - base) }
    }
  }

  RiseTable { tile, base, rises }
}

inline fn RiseTable.row(self, gap_y: Int) -> [T] {
  @rises.chunk(gap_y - @tile.y.from, @tile.stride())
}

// The sum of each of a table's columns, over the rows that have been added so far.
pub type ColumnSums { pub readonly next_gap: Int, columns: List<Column>, running: List<Int> }

type Column = Int where 0 <= it < 1 << 42

pub fn ColumnSums.new(tile: Tile) -> ColumnSums {
  ColumnSums { next_gap: tile.y.from, columns: List.filled(tile.stride(), 0), running: [] }
}

pub simd fn ColumnSums.add_rows_before<T: Lane + Plain>(
  edit self,
  table: RiseTable<T>,
  gap_y: Int,
) {
  for gap in @next_gap..gap_y {
    row = table.row(gap)
    edit columns = @columns[..row.size]
    for i, rise in row { columns[i] += table.base + rise.micrometers() }
  }

  @next_gap = gap_y
  @running.clear()
}

// Speeds up `before` until more rows are added. It costs as much as about 16 calls do without it.
pub fn ColumnSums.prepare_for_many(edit self) {
  @running.grow_to(@columns.size + 1, 0)
  var sum = 0
  for i, column in @columns {
    sum += column
    @running[i + 1] = sum
  }
}

// The sum of the first `count` columns.
pub fn ColumnSums.before(self, count: Size) -> Int {
  if @running.is_empty() { add_up(@columns[..count]) } else { @running[count] }
}

pub fn ColumnSums.at(self, index: Size) -> Int { @columns[index] }

simd fn add_up(columns: [Column]) -> Int {
  require columns.size <= 1 << 16

  var sum = 0
  for column in columns { sum += column }
  sum
}
