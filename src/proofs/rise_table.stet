// Terms and lemmas for the proof that a table has its profile's rises, and adds them up.
part of rise_table

spec fn column(profile: Profile, tile: Tile, index: Int, rows: Int) -> Int {
  if rows <= 0 { return 0 }
  column(profile, tile, index, rows - 1)
    + model.rise_at_gaps(profile, tile.x.from + index, tile.y.from + rows - 1)
}

proof fn block_widens(profile: Profile, tile: Tile, columns: Int, rows: Int) {
  require columns >= 0
  decreases rows
  claim block(profile, tile, columns + 1, rows)
    == block(profile, tile, columns, rows) + column(profile, tile, columns, rows)
  claim block(profile, tile, 0, rows) == 0

  if rows > 0 { block_widens(profile, tile, columns, rows - 1) }
}

proof fn columns_add_up(sums: ColumnSums, count: Int) {
  require 0 <= count <= sums.columns.size
  decreases count
  claim sums.columns[..count].sum() + count * sums.rows * sums.base
    == block(sums.profile, sums.tile, count, sums.rows)

  block_widens(sums.profile, sums.tile, max(count - 1, 0), sums.rows)
  if count > 0 { columns_add_up(sums, count - 1) }
}

// Whether a row of a table has a profile's rises.
spec fn has_row<T: Lane + Plain>(
  rises: [T],
  base: Int,
  profile: Profile,
  tile: Tile,
  row: Int,
) -> Bool {
  every column in 0..tile.stride() {
    base + lane_at(rises, row * tile.stride() + column)
      == model.rise_at_gaps(profile, tile.x.from + column, tile.y.from + row)
  }
}
