// A bed's rise depends only on the grate's radius and on a point's gaps, which are its distances
// from the grate's rectangle in x and in y. So one table of rises serves every drain of that
// radius, wherever it is, and on all four sides of it.
part proofs/rise_table

import ./lane { Lane, lane_at, lanes }
import ./model { Range }
import ./profile { Profile, Rise, max_gap }
import ./units { Position }

// The gaps from `from` up to `to`, which is left out.
pub data Gaps { from: Position, to: Int where it <= units.max_side + 1 } where from < to

pub fn Gaps.size(self) -> Size { @to - @from }

pub spec fn Gaps.has(self, gap: Int) -> Bool { @from <= gap < @to }

pub spec fn Gaps.range(self) -> Range { Range { from: @from, to: @to } }

// How many of these are no greater than `furthest`.
pub fn Gaps.count_up_to(self, furthest: Int) -> Size { max(min(furthest + 1, @to) - @from, 0) }

// A piece of the table that's small enough to stay in a core's cache.
pub data Tile { x: Gaps, y: Gaps }

// A row is filled out to a whole number of vectors, with the rises that come next.
pub fn Tile.stride(self) -> Size { @x.size().round_up(lanes) }

// The rises are measured from `base`, which is the least of them.
pub type RiseTable<T: Lane + Plain> {
  pub readonly profile: ProofOnly<Profile>,
  pub readonly tile: Tile,
  pub readonly base: Rise,
  pub readonly rises: List<T>,
}
  claim every row in 0..@tile.y.size() { has_row(@rises, @base, @profile, @tile, row) }

pub simd fn RiseTable.new(profile: Profile, tile: Tile) -> RiseTable<T> {
  claim result.tile == tile and result.profile == profile

  width = tile.stride()
  base = profile.rise_at_gaps(i32(tile.x.from), i32(tile.y.from))
  var rises = List.filled(width * tile.y.size(), T.of(0))
  for row in 0..tile.y.size() {
    invariant every done in 0..row { has_row(rises, base, profile, tile, done) }

    fill_row(profile, tile.x.from, tile.y.from + row, base, edit rises.chunk(row, width))
  }

  RiseTable { profile: proof_only(profile), tile, base, rises }
}

inline fn fill_row<T: Lane + Plain>(
  profile: Profile,
  first_gap: Position,
  gap_y: Position,
  base: Rise,
  edit out: [T],
) {
  require first_gap + out.size <= max_gap
  proved require out.size % lanes == 0
  claim every i, rise in out {
    base + rise.micrometers() == model.rise_at_gaps(profile, first_gap + i, gap_y)
  }

  var at: Size = 0
  while at + lanes <= out.size {
    invariant at % lanes == 0

    var vector: [Rise; lanes] = [0; lanes]
    for k in 0..lanes {
      vector[k] = profile.rise_at_gaps(i32(first_gap + at + k), i32(gap_y))
    }

    for k in 0..lanes { out[at + k] = T.of(vector[k] - base) }
    at += lanes
  }
}

// The sum of a profile's rises over `count` gaps in x, from `from` on.
pub spec fn line(profile: Profile, from: Int, count: Int, gap_y: Int) -> Int {
  if count <= 0 { return 0 }
  line(profile, from, count - 1, gap_y) + model.rise_at_gaps(profile, from + count - 1, gap_y)
}

// The sum of a profile's rises over the first columns and rows of a tile.
pub spec fn block(profile: Profile, tile: Tile, columns: Int, rows: Int) -> Int {
  if rows <= 0 { return 0 }
  block(profile, tile, columns, rows - 1)
    + line(profile, tile.x.from, columns, tile.y.from + rows - 1)
}

// The sum of each of a table's columns, over the rows that have been added so far.
pub type ColumnSums {
  pub readonly profile: ProofOnly<Profile>,
  pub readonly tile: ProofOnly<Tile>,
  pub readonly rows: Size = 0,
  base: Rise,

  // These two leave out the base. `running` is empty until it's asked for.
  columns: List<u32>,
  running: List<Int> = [],
}
  claim @columns.size == @tile.stride()
  claim every i, sum in @columns { sum + @rows * @base == column(@profile, @tile, i, @rows) }
  claim @running.is_empty()
    or (@running.size == @columns.size + 1
      and every i, sum in @running { sum == @columns[..i].sum() })

pub spec fn ColumnSums.are_of<T: Lane + Plain>(self, table: RiseTable<T>) -> Bool {
  @profile == table.profile and @tile == table.tile and @base == table.base
}

pub fn ColumnSums.new<T: Lane + Plain>(table: RiseTable<T>) -> ColumnSums {
  claim result.are_of(table) and result.rows == 0

  ColumnSums {
    profile: table.profile,
    tile: proof_only(table.tile),
    base: table.base,
    columns: List.filled(table.tile.stride(), 0),
  }
}

pub simd fn ColumnSums.add_rows_before<T: Lane + Plain>(
  edit self,
  table: RiseTable<T>,
  gap_y: Int,
) {
  proved require @are_of(table), table.tile.y.from + @rows <= gap_y <= table.tile.y.to
  claim @are_of(table) and @rows == gap_y - table.tile.y.from

  rows = gap_y - table.tile.y.from
  for row in @rows..rows {
    invariant @columns.size == @tile.stride()
    invariant every i, sum in @columns { sum + row * @base == column(@profile, @tile, i, row) }

    prove has_row(table.rises, table.base, table.profile, table.tile, row)
    add_row(edit @columns, table.rises.chunk(row, @columns.size))
  }

  @rows = rows
  @running.clear()
}

inline fn add_row<T: Lane + Plain>(edit columns: [u32], rises: [T]) {
  require rises.size == columns.size
  proved require rises.size % lanes == 0
  claim every i, sum in columns { sum == (old columns)[i] + rises[i].micrometers() }

  var at: Size = 0
  while at + lanes <= rises.size {
    invariant at % lanes == 0

    var sums = [u32(0); lanes]
    for k in 0..lanes { sums[k] = columns[at + k] + u32(rises[at + k].micrometers()) }
    for k in 0..lanes { columns[at + k] = sums[k] }
    at += lanes
  }
}

// Speeds up `before` until more rows are added. It's only worth it for more than a few calls.
pub fn ColumnSums.prepare_for_many(edit self) {
  claim @profile == old @profile and @tile == old @tile and @rows == old @rows

  @running.grow_to(@columns.size + 1, 0)
  var sum = 0
  for i, in_column in @columns {
    invariant sum == @columns[..i].sum() and @running.size == @columns.size + 1

    sum += in_column
    @running[i + 1] = sum
  }
}

// The sum of the first `count` columns.
pub fn ColumnSums.before(self, count: Size) -> Int {
  proved require count <= @tile.stride()
  claim result == block(@profile, @tile, count, @rows)

  proof columns_add_up(self, count)
  above_base = if @running.is_empty() { add_up(@columns[..count]) } else { @running[count] }
  above_base + count * @rows * @base
}

pub fn ColumnSums.at(self, index: Size) -> Int {
  claim result == block(@profile, @tile, index + 1, @rows) - block(@profile, @tile, index, @rows)

  proof block_widens(@profile, @tile, index, @rows)
  @columns[index] + @rows * @base
}

simd fn add_up(columns: [u32]) -> Int {
  require columns.size <= units.max_side + lanes
  claim result == columns.sum()

  var sum = 0
  for in_column in columns { sum += in_column }
  sum
}
