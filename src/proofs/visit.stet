// Terms and lemmas for the proof that a visit finds its least depth and its volume.
part of visit

spec fn Visit.is_scanned_by(self, scan: Scan, tile: Tile, width: Int) -> Bool {
  scan.first == @first
    and scan.last == @last
    and (every y in @first..@last + 1 {
      scan.table_origin + y * scan.table_stride == (@funnel.gap_y(y) - tile.y.from) * tile.stride()
    })
    and scan.left_end == margin + @left - tile.x.from + 1
    and scan.right_start == margin + @right + tile.x.from
    and scan.level_count == (if tile.x.from == 0 { @right - @left } else { 0 })
    and reaches(scan.left_count, tile, @left)
    and reaches(scan.right_count, tile, width - @right)
}

// Whether some columns of a tile go as far as it does or to a wall, and stay within the margin.
spec fn reaches(count: Int, tile: Tile, to_wall: Int) -> Bool {
  min(tile.x.to, to_wall + 1) <= tile.x.from + count
    and count <= tile.stride()
    and (count == 0 or tile.x.from + count <= to_wall + margin)
}

spec fn Visit.is_laid<T: Lane + Plain>(
  self,
  scan: Scan,
  grid: Grid<T>,
  table: RiseTable<T>,
) -> Bool {
  grid.is_filled()
    and table.profile == @funnel.profile
    and @is_within(grid, table.tile)
    and @is_scanned_by(scan, table.tile, grid.width)
}

// A scan lays the right rise over each hollow.
proof fn scanned_depth<T: Lane + Plain>(
  visit: Visit,
  scan: Scan,
  grid: Grid<T>,
  table: RiseTable<T>,
  x: Int,
  y: Int,
) {
  require visit.is_laid(scan, grid, table), visit.has_row(y), -margin <= x <= grid.width + margin
  require 0 <= visit.funnel.gap_x(x) - table.tile.x.from < table.tile.stride()

  spec depth =
    table.base + scan.depth(grid, table, y, visit.funnel.gap_x(x) - table.tile.x.from, margin + x)
  claim if grid.floor.has_point(x, y) {
    depth == model.trial_depth(grid.floor, visit.funnel, x, y) + grid.top
  } else {
    depth >= T.greatest().micrometers()
  }

  has_hollow(grid, x, y)
}

// A scan sees no depth that's less than the bed's least, except perhaps over the margin.
proof fn row_is_no_thinner<T: Lane + Plain>(
  visit: Visit,
  scan: Scan,
  grid: Grid<T>,
  table: RiseTable<T>,
  y: Int,
  bound: Int,
) {
  require visit.is_laid(scan, grid, table), visit.has_row(y)
  require table.base + bound
    <= min(model.least_depth(grid.floor, visit.funnel) + grid.top, T.greatest().micrometers())
  claim scan.row_meets(grid, table, y, bound)

  prove every i in 0..Int(scan.right_count) {
    scan.depth(grid, table, y, i, scan.right_start + i) >= bound
  } by {
    scanned_depth(visit, scan, grid, table, visit.right + table.tile.x.from + i, y)
  }

  prove every i in 0..Int(scan.left_count) {
    scan.depth(grid, table, y, i, scan.left_end - 1 - i) >= bound
  } by {
    scanned_depth(visit, scan, grid, table, visit.left - table.tile.x.from - i, y)
  }

  prove every i in 0..Int(scan.level_count) {
    scan.depth(grid, table, y, 0, scan.right_start - scan.level_count + i) >= bound
  } by {
    scanned_depth(visit, scan, grid, table, visit.left + i, y)
  }
}

// A scan misses no point of its tile.
proof fn row_has_point<T: Lane + Plain>(
  visit: Visit,
  scan: Scan,
  grid: Grid<T>,
  table: RiseTable<T>,
  x: Int,
  y: Int,
  bound: Int,
) {
  require visit.is_laid(scan, grid, table), visit.has_row(y), grid.floor.has_point(x, y)
  require table.tile.x.has(visit.funnel.gap_x(x)), scan.row_meets(grid, table, y, bound)
  claim model.trial_depth(grid.floor, visit.funnel, x, y) + grid.top >= table.base + bound

  scanned_depth(visit, scan, grid, table, x, y)
}

proof fn scan_finds<T: Lane + Plain>(
  visit: Visit,
  scan: Scan,
  grid: Grid<T>,
  table: RiseTable<T>,
  least: Int,
) {
  require visit.is_laid(scan, grid, table)
  require scan.has_covered(grid, table, 0, grid.last_row + 1, least)
  claim visit.has_found(grid, table.tile.x, table.base + least)

  (x, y) = model.thinnest_point(grid.floor, visit.funnel)
  thinnest = model.least_depth(grid.floor, visit.funnel) + grid.top
  bound = i32(min(thinnest, T.greatest().micrometers()) - table.base)
  prove every row in visit.first..visit.last + 1 { scan.row_meets(grid, table, row, bound) } by {
    row_is_no_thinner(visit, scan, grid, table, row, bound)
  }

  prove scan.rows_meet(grid, table, scan.first, scan.last + 1, bound)

  above = i32(bound + 1)
  if least >= above and visit.has_row(y) and table.tile.x.has(visit.funnel.gap_x(x)) {
    row_has_point(visit, scan, grid, table, x, y, above)
  }
}

// The sum of a tile's first rows, each laid once across the floor.
spec fn laid(floor: Floor, funnel: Funnel, tile: Tile, rows: Int) -> Int {
  if rows <= 0 { return 0 }
  laid(floor, funnel, tile, rows - 1)
    + model.row_rises(floor, funnel, tile.x.range(), tile.y.from + rows - 1, floor.width() + 1)
}

// What some terms add to one visit's volume.
spec fn total(terms: [Term], visit: Int, floor: Floor, funnel: Funnel, tile: Tile) -> Int {
  terms.sum(term => {
    if term.visit == visit {
      term.weight * laid(floor, funnel, tile, term.before - tile.y.from)
    } else {
      0
    }
  })
}

// The sum of the rows whose gaps are in `from..to`.
spec fn laid_between(floor: Floor, funnel: Funnel, tile: Tile, from: Int, to: Int) -> Int {
  laid(floor, funnel, tile, to - tile.y.from) - laid(floor, funnel, tile, from - tile.y.from)
}

// A visit's rows before `end` are a run of the tile's rows, or one of them again and again.
proof fn rows_add_up(visit: Visit, floor: Floor, tile: Tile, end: Int) {
  require visit.first < end <= visit.last + 1 <= floor.length() + 1
  require tile.y.has(visit.funnel.gap_y(visit.first)), tile.y.has(visit.funnel.gap_y(visit.last))
  decreases end

  spec funnel = visit.funnel
  spec first_gap = funnel.gap_y(visit.first)
  spec last_gap = funnel.gap_y(end - 1)
  spec run =
    laid_between(floor, funnel, tile, min(first_gap, last_gap), max(first_gap, last_gap) + 1)
  claim model.rises_in(floor, funnel, tile.x.range(), model.all_gaps(), visit.first, end)
    == (if visit.place is :alongside { 2 * (end - visit.first) * run } else { 2 * run })
      - (if visit.first == 0 {
        laid_between(floor, funnel, tile, first_gap, first_gap + 1)
      } else {
        0
      })
      - (if end - 1 == floor.length() {
        laid_between(floor, funnel, tile, last_gap, last_gap + 1)
      } else {
        0
      })

  if end > visit.first + 1 { rows_add_up(visit, floor, tile, end - 1) }
}

// The sum of the rises in one of a tile's rows, at the gaps that are less than `gap_x`.
spec fn line_before(funnel: Funnel, tile: Tile, gap_y: Int, gap_x: Int) -> Int {
  rise_table.line(funnel.profile, tile.x.from, max(min(gap_x, tile.x.to) - tile.x.from, 0), gap_y)
}

// The rise at one gap, or 0 if the tile doesn't have it.
spec fn line_at(funnel: Funnel, tile: Tile, gap_y: Int, gap_x: Int) -> Int {
  line_before(funnel, tile, gap_y, gap_x + 1) - line_before(funnel, tile, gap_y, gap_x)
}

// A row of the floor goes down a line of the table to the grate, stays level, and goes up it again.
proof fn row_by_lines(floor: Floor, funnel: Funnel, tile: Tile, gap_y: Int, x: Int) {
  require 0 <= x <= floor.width() + 1, funnel.right <= floor.width()
  decreases x

  spec to_grate = line_before(funnel, tile, gap_y, funnel.left + 1)
  spec level = line_at(funnel, tile, gap_y, 0)
  spec unweighted = if x <= funnel.left {
    to_grate - line_before(funnel, tile, gap_y, funnel.left + 1 - x)
  } else if x <= funnel.right {
    to_grate + (x - funnel.left - 1) * level
  } else {
    to_grate
      + (funnel.right - funnel.left - 1) * level
      + line_before(funnel, tile, gap_y, x - funnel.right)
  }

  claim model.row_rises(floor, funnel, tile.x.range(), gap_y, x)
    == 2 * unweighted
      - (if x > 0 { line_at(funnel, tile, gap_y, funnel.left) } else { 0 })
      - (if x > floor.width() {
        line_at(funnel, tile, gap_y, floor.width() - funnel.right)
      } else {
        0
      })

  if x > 0 { row_by_lines(floor, funnel, tile, gap_y, x - 1) }
}

spec fn block_before(funnel: Funnel, tile: Tile, rows: Int, gap_x: Int) -> Int {
  rise_table.block(funnel.profile, tile, max(min(gap_x, tile.x.to) - tile.x.from, 0), rows)
}

// The same is true of several rows at once.
proof fn laid_by_blocks(floor: Floor, funnel: Funnel, tile: Tile, rows: Int) {
  require funnel.right <= floor.width()
  decreases rows

  spec to_right = floor.width() - funnel.right
  claim block_before(funnel, tile, rows, 0) == 0
  claim laid(floor, funnel, tile, rows)
    == (2 * (funnel.right - funnel.left) - 2) * block_before(funnel, tile, rows, 1)
      + block_before(funnel, tile, rows, funnel.left + 1)
      + block_before(funnel, tile, rows, funnel.left)
      + block_before(funnel, tile, rows, to_right + 1)
      + block_before(funnel, tile, rows, to_right)

  if rows > 0 {
    laid_by_blocks(floor, funnel, tile, rows - 1)
    row_by_lines(floor, funnel, tile, tile.y.from + rows - 1, floor.width() + 1)
  }
}

// The first of the band's rows that's in the place with this number, or in a later one.
spec fn start_of_place<T: Lane + Plain>(grid: Grid<T>, funnel: Funnel, number: Int) -> Int {
  row = match number {
    0 => 0
    1 => Int(funnel.back)
    2 => funnel.front + 1
    else => grid.last_row + 1
  }

  min(max(row, grid.first_row), grid.last_row + 1)
}

// Of the rows in `start..end`, the tile only has those from `first` to `last`.
proof fn place_is_covered(
  floor: Floor,
  funnel: Funnel,
  tile: Tile,
  start: Int,
  end: Int,
  first: Int,
  last: Int,
) {
  require 0 <= start <= end <= floor.length() + 1, first > last or (start <= first and last < end)
  require every y in start..end { tile.y.has(funnel.gap_y(y)) == (first <= y <= last) }
  claim model.rises_in(floor, funnel, tile.x.range(), tile.y.range(), start, end)
    == if first <= last {
      model.rises_in(floor, funnel, tile.x.range(), model.all_gaps(), first, last + 1)
    } else {
      0
    }
}

// Leaving out columns that a visit doesn't reach leaves its volume the same.
pub proof fn same_volume(visit: Visit, floor: Floor, part: Gaps, whole: Gaps) {
  require part.from == whole.from, visit.has_same_columns(floor.width(), part, whole)
  claim visit.rise_volume(floor, part) == visit.rise_volume(floor, whole)
}
