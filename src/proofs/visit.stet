// Terms and lemmas for the proof that a visit finds its least depth and its volume.
part of visit

spec fn Visit.is_scanned_by(self, scan: Scan, tile: Tile, width: Int) -> Bool {
  scan.first == @first
    and scan.last == @last
    and (every y in @first..@last + 1 {
      scan.table_origin + y * scan.table_stride == (@funnel.gap_y(y) - tile.y.from) * tile.stride()
    })
    and scan.left_end == margin + @left - tile.x.from + 1
    and scan.right_start == margin + @right + tile.x.from
    and scan.level_count == (if tile.x.from == 0 { @right - @left } else { 0 })
    and reaches(scan.left_count, tile, @left)
    and reaches(scan.right_count, tile, width - @right)
}

// Whether some columns of a tile go as far as it does or to a wall, and stay within the margin.
spec fn reaches(count: Int, tile: Tile, to_wall: Int) -> Bool {
  min(tile.x.to, to_wall + 1) <= tile.x.from + count
    and count <= tile.stride()
    and (count == 0 or tile.x.from + count <= to_wall + margin)
}

spec fn Visit.is_laid<T: Lane + Plain>(
  self,
  scan: Scan,
  grid: Grid<T>,
  table: RiseTable<T>,
) -> Bool {
  grid.is_filled()
    and table.profile == @funnel.profile
    and @is_within(grid, table.tile)
    and @is_scanned_by(scan, table.tile, grid.width)
}

// A scan lays the right rise over each hollow.
proof fn scanned_depth<T: Lane + Plain>(
  visit: Visit,
  scan: Scan,
  grid: Grid<T>,
  table: RiseTable<T>,
  x: Int,
  y: Int,
) {
  require visit.is_laid(scan, grid, table), visit.has_row(y), -margin <= x <= grid.width + margin
  require 0 <= visit.funnel.gap_x(x) - table.tile.x.from < table.tile.stride()

  spec depth =
    table.base + scan.depth(grid, table, y, visit.funnel.gap_x(x) - table.tile.x.from, margin + x)
  claim if grid.floor.has_point(x, y) {
    depth == model.trial_depth(grid.floor, visit.funnel, x, y) + grid.top
  } else {
    depth >= T.greatest().micrometers()
  }

  has_hollow(grid, x, y)
  rise_table.has_rise(table, visit.funnel.profile, visit.funnel.gap_x(x), visit.funnel.gap_y(y))
}

// A scan sees no depth that's less than the bed's least, except perhaps over the margin.
proof fn row_is_no_thinner<T: Lane + Plain>(
  visit: Visit,
  scan: Scan,
  grid: Grid<T>,
  table: RiseTable<T>,
  y: Int,
  bound: Int,
) {
  require visit.is_laid(scan, grid, table), visit.has_row(y)
  require table.base + bound
    <= min(model.least_depth(grid.floor, visit.funnel) + grid.top, T.greatest().micrometers())
  claim scan.row_meets(grid, table, y, bound)

  prove every i in 0..Int(scan.right_count) {
    scan.depth(grid, table, y, i, scan.right_start + i) >= bound
  } by {
    scanned_depth(visit, scan, grid, table, visit.right + table.tile.x.from + i, y)
  }

  prove every i in 0..Int(scan.left_count) {
    scan.depth(grid, table, y, i, scan.left_end - 1 - i) >= bound
  } by {
    scanned_depth(visit, scan, grid, table, visit.left - table.tile.x.from - i, y)
  }

  prove every i in 0..Int(scan.level_count) {
    scan.depth(grid, table, y, 0, scan.right_start - scan.level_count + i) >= bound
  } by {
    scanned_depth(visit, scan, grid, table, visit.left + i, y)
  }
}

// A scan misses no point of its tile.
proof fn row_has_point<T: Lane + Plain>(
  visit: Visit,
  scan: Scan,
  grid: Grid<T>,
  table: RiseTable<T>,
  x: Int,
  y: Int,
  bound: Int,
) {
  require visit.is_laid(scan, grid, table), visit.has_row(y), grid.floor.has_point(x, y)
  require table.tile.x.has(visit.funnel.gap_x(x)), scan.row_meets(grid, table, y, bound)
  claim model.trial_depth(grid.floor, visit.funnel, x, y) + grid.top >= table.base + bound

  scanned_depth(visit, scan, grid, table, x, y)
  i = visit.funnel.gap_x(x) - table.tile.x.from
  if x >= visit.right {
    prove scan.depth(grid, table, y, i, scan.right_start + i) >= bound
  } else {
    if x <= visit.left {
      prove scan.depth(grid, table, y, i, scan.left_end - 1 - i) >= bound
    } else {
      prove scan.depth(grid, table, y, 0, scan.right_start - scan.level_count + (x - visit.left))
        >= bound
    }
  }
}

proof fn scan_finds<T: Lane + Plain>(
  visit: Visit,
  scan: Scan,
  grid: Grid<T>,
  table: RiseTable<T>,
  least: Int,
) {
  require visit.is_laid(scan, grid, table)
  require scan.has_covered(grid, table, 0, grid.last_row + 1, least)
  claim visit.has_found(grid, table.tile.x, table.base + least)

  unfold scan.has_covered(grid, table, 0, grid.last_row + 1, least)
  (x, y) = model.thinnest_point(grid.floor, visit.funnel)
  thinnest = model.least_depth(grid.floor, visit.funnel) + grid.top
  bound = i32(min(thinnest, T.greatest().micrometers()) - table.base)
  prove every row in visit.first..visit.last + 1 { scan.row_meets(grid, table, row, bound) } by {
    row_is_no_thinner(visit, scan, grid, table, row, bound)
  }

  prove scan.rows_meet(grid, table, scan.first, scan.last + 1, bound)
  prove least >= bound

  above = i32(bound + 1)
  if least >= above and visit.has_row(y) and table.tile.x.has(visit.funnel.gap_x(x)) {
    prove scan.rows_meet(grid, table, 0, grid.last_row + 1, above)
    row_has_point(visit, scan, grid, table, x, y, above)
  }
}
