// The vector loops where nearly all of the time goes. They add a rise to a hollow to get a point's
// depth, and keep the least. They're limited by how fast the caches deliver those two numbers.
part proofs/scan

import ./grid { Grid }
import ./lane { Lane, lane_at, lanes }
import ./rise_table { RiseTable }
import ./units { Position }

// The rows from `first` to `last` of one drain's visit to a tile, as indexes.
//
// The counts at the left and the right are whole vectors, so each side may go past its wall, into
// the grid's margin.
pub data Scan {
  first: Position,
  last: Position,

  // Scans in one queue take their turns together, since they go through the table the same way.
  queue: Int where 0 <= it < queue_count,

  // Row y's rises start at `table_origin + y * table_stride`.
  table_origin: i32,
  table_stride: i32,

  // These are in a row of the grid. The level part lies along a channel, up to `right_start`.
  left_end: i32,
  left_count: Vectors,
  level_count: u16,
  right_start: i32,
  right_count: Vectors,
}

// A number of points that fills whole vectors.
pub type Vectors = u16 where it % lanes == 0

const queue_count = 3

// These rows of the grid stay in a core's nearest cache while every scan takes its turn on them.
const block_rows = 4

// Each turn asks for this many vectors of the next block, so that it's there when it's needed.
const fetches_per_turn = 8

// The depth where a column of the table lies over a column of the grid, without the table's base.
pub spec fn Scan.depth<T: Lane + Plain>(
  self,
  grid: Grid<T>,
  table: RiseTable<T>,
  y: Int,
  in_table: Int,
  in_grid: Int,
) -> Int {
  lane_at(table.rises, @table_origin + y * @table_stride + in_table)
    + lane_at(grid.hollows, (y - grid.first_row) * grid.stride() + in_grid)
}

pub spec fn Scan.row_meets<T: Lane + Plain>(
  self,
  grid: Grid<T>,
  table: RiseTable<T>,
  y: Int,
  bound: Int,
) -> Bool {
  (every i in 0..Int(@right_count) { @depth(grid, table, y, i, @right_start + i) >= bound })
    and (every i in 0..Int(@left_count) { @depth(grid, table, y, i, @left_end - 1 - i) >= bound })
    and every i in 0..Int(@level_count) {
      @depth(grid, table, y, 0, @right_start - @level_count + i) >= bound
    }
}

pub spec fn Scan.rows_meet<T: Lane + Plain>(
  self,
  grid: Grid<T>,
  table: RiseTable<T>,
  from: Int,
  to: Int,
  bound: Int,
) -> Bool {
  every y in max(from, @first)..min(to, @last + 1) { @row_meets(grid, table, y, bound) }
}

// Whether `least` has taken in the scan's rows that are in `from..to`, and no depth that's not the
// scan's. It says nothing about depths that are greater than any hollow.
pub spec fn Scan.has_covered<T: Lane + Plain>(
  self,
  grid: Grid<T>,
  table: RiseTable<T>,
  from: Int,
  to: Int,
  least: Int,
) -> Bool {
  opaque

  every bound: i32 {
    if bound <= T.greatest().micrometers() + 1 {
      (if least >= bound { @rows_meet(grid, table, from, to, bound) })
        and (if @rows_meet(grid, table, @first, @last + 1, bound) { least >= bound })
    }
  }
}

// Returns each scan's least depth, in micrometers and without the table's base.
pub simd fn run_all<T: Lane + Plain>(
  scans: [Scan],
  grid: Grid<T>,
  table: RiseTable<T>,
) -> List<i32> {
  proved require every j in 0..scans.size {
    every i in 0..j { scans[i].first <= scans[j].first }
  }

  proved require every scan in scans { grid.first_row <= scan.first <= scan.last <= grid.last_row }
  claim result.size == scans.size
  claim every i, scan in scans {
    scan.has_covered(grid, table, 0, grid.last_row + 1, result[i])
  }

  var leasts = List.filled(scans.size, i32.max_value())
  var queues = List.filled(queue_count, List<Size>()), next: Size = 0, block: Size = grid.first_row
  while block <= grid.last_row {
    invariant every i, scan in scans { scan.has_covered(grid, table, 0, block, leasts[i]) }
    invariant every i in 0..next { scans[i].last < block or queues[scans[i].queue].has(i) }

    end = block + block_rows
    while next < scans.size and scans[next].first < end {
      invariant every i in 0..next { scans[i].last < block or queues[scans[i].queue].has(i) }

      queues[scans[next].queue].push(next)
      next += 1
    }

    var to_fetch = grid.start_of(end)
    spec waiting = queues
    for number, edit queue in queues {
      invariant every i, scan in scans {
        (scan.queue >= number and waiting[scan.queue].has(i))
          or scan.has_covered(grid, table, 0, end, leasts[i])
      }

      take_turns(edit queue, edit leasts, edit to_fetch, scans, grid, table, block)
    }

    block = end
  }

  leasts
}

// Gives each scan in a queue its turn on a block, and drops those that end there.
inline fn take_turns<T: Lane + Plain>(
  edit queue: List<Size>,
  edit leasts: [i32],
  edit to_fetch: Int,
  scans: [Scan],
  grid: Grid<T>,
  table: RiseTable<T>,
  block: Position,
) {
  proved require leasts.size == scans.size
  proved require every i, scan in scans { scan.has_covered(grid, table, 0, block, leasts[i]) }
  claim every i, scan in scans { scan.has_covered(grid, table, 0, block, leasts[i]) }
  claim every i, scan in scans {
    if (old queue).has(i) or scan.has_covered(grid, table, 0, block + block_rows, (old leasts)[i]) {
      scan.has_covered(grid, table, 0, block + block_rows, leasts[i])
    }
  }

  claim every i, scan in scans {
    if (old queue).has(i) and scan.last >= block + block_rows { queue.has(i) }
  }

  end = block + block_rows
  fetch_end = grid.start_of(end + block_rows)
  var kept: Size = 0
  for turn in 0..queue.size {
    invariant every i, scan in scans { scan.has_covered(grid, table, 0, block, leasts[i]) }
    invariant every i, scan in scans {
      if (old queue)[..turn].has(i) or scan.has_covered(grid, table, 0, end, (old leasts)[i]) {
        scan.has_covered(grid, table, 0, end, leasts[i])
      }
    }

    invariant every i, scan in scans {
      if (old queue)[..turn].has(i) and scan.last >= end { queue[..kept].has(i) }
    }

    if to_fetch < fetch_end {
      for k in 0..fetches_per_turn { grid.hollows.prefetch(to_fetch + k * lanes) }
      to_fetch += fetches_per_turn * lanes
    }

    index = queue[turn]
    least = scans[index].least_in_block(grid, table, block)
    leasts[index] = min(leasts[index], least)
    queue[kept] = index
    kept += Int(scans[index].last >= end)
  }

  queue.truncate(kept)
}

inline fn Scan.least_in_block<T: Lane + Plain>(
  self,
  grid: Grid<T>,
  table: RiseTable<T>,
  block: Position,
) -> i32 {
  claim @has_covered(grid, table, block, block + block_rows, result)

  end = block + block_rows
  if @first <= block and end - 1 <= @last { return @least_in<T, block_rows>(grid, table, block) }

  var least = i32.max_value()
  for y in max(@first, block)..min(@last + 1, end) {
    invariant @has_covered(grid, table, block, y, least)

    in_row = @least_in<T, 1>(grid, table, y)
    least = min(least, in_row)
  }

  least
}

inline fn Scan.least_in<T: Lane + Plain, rows>(
  self,
  grid: Grid<T>,
  table: RiseTable<T>,
  y: Position,
) -> i32 {
  proved require @first <= y, y + rows <= @last + 1
  claim @has_covered(grid, table, y, y + rows, result)

  rises = Rows {
    items: table.rises,
    start: @table_origin + y * Int(@table_stride),
    stride: @table_stride,
  }

  hollows = Rows { items: grid.hollows, start: grid.start_of(y), stride: i32(grid.stride()) }

  var least = [T.greatest_depth(); lanes]
  if @right_count > 0 {
    lower_right<T, rows>(edit least, rises, hollows.from(@right_start), @right_count)
  }

  if @left_count > 0 {
    lower_left<T, rows>(edit least, rises, hollows.from(@left_end - i32(@left_count)), @left_count)
  }

  if @level_count > 0 {
    lower_level<T, rows>(
      edit least,
      rises,
      hollows.from(@right_start - i32(@level_count)),
      @level_count,
    )
  }

  prove every bound: i32 {
    if bound <= T.greatest().micrometers() + 1 {
      lanes_meet<T>(least, bound)
        == every row in 0..rows { @row_meets(grid, table, y + row, bound) }
    }
  }

  var lowest = T.greatest_depth()
  for k in 0..lanes { lowest = min(lowest, least[k]) }
  prove every bound: i32 {
    (T.depth_micrometers(lowest) >= bound) == lanes_meet<T>(least, bound)
  }

  prove every bound: i32 {
    @rows_meet(grid, table, y, y + rows, bound)
      == every row in 0..rows { @row_meets(grid, table, y + row, bound) }
  }

  T.depth_micrometers(lowest)
}

// Some evenly spaced rows of a list. They may go backward, or all be the same one.
data Rows<T: Plain> { items: [T], start: Int, stride: i32 }

inline fn Rows.from(self, column: i32) -> Rows<T> { Rows { ..self, start: @start + column } }

inline fn Rows.at(self, row: Int, column: Int) -> T { @items[@start + row * Int(@stride) + column] }

inline fn Rows.has(self, rows: Int, columns: u16) -> Bool {
  limit = @items.size - Int(columns)
  0 <= @start <= limit and 0 <= @start + (rows - 1) * Int(@stride) <= limit
}

inline fn lower_right<T: Lane + Plain, rows>(
  edit least: [T.Depth; lanes],
  rises: Rows<T>,
  hollows: Rows<T>,
  count: u16,
) {
  require rises.has(rows, count), hollows.has(rows, count)
  proved require count % lanes == 0
  claim Laying.rightward.lowers(old least, least, rises, hollows, rows, 0, count)

  var at: Size = 0
  while at + lanes <= count {
    invariant at % lanes == 0
    invariant Laying.rightward.lowers(old least, least, rises, hollows, rows, 0, at)

    spec before = least
    for row in 0..rows {
      invariant Laying.rightward.lowers(before, least, rises, hollows, row, at, at + lanes)

      for k in 0..lanes {
        least[k] = min(least[k], rises.at(row, at + k).plus(hollows.at(row, at + k)))
      }
    }

    at += lanes
  }
}

// To the left of a grate, the first rise is over the last hollow.
inline fn lower_left<T: Lane + Plain, rows>(
  edit least: [T.Depth; lanes],
  rises: Rows<T>,
  hollows: Rows<T>,
  count: u16,
) {
  require rises.has(rows, count), hollows.has(rows, count)
  proved require count % lanes == 0
  claim Laying.leftward(count).lowers(old least, least, rises, hollows, rows, 0, count)

  spec laying = Laying.leftward(count)
  var at: Size = 0
  while at + lanes <= count {
    invariant at % lanes == 0
    invariant laying.lowers(old least, least, rises, hollows, rows, count - at, count)

    start = Int(count) - lanes - at
    spec before = least
    for row in 0..rows {
      invariant laying.lowers(before, least, rises, hollows, row, start, start + lanes)

      for k in 0..lanes {
        least[k] = min(least[k], rises.at(row, at + lanes - 1 - k).plus(hollows.at(row, start + k)))
      }
    }

    at += lanes
  }
}

// Along a channel, a whole row has its first rise.
inline fn lower_level<T: Lane + Plain, rows>(
  edit least: [T.Depth; lanes],
  rises: Rows<T>,
  hollows: Rows<T>,
  count: u16,
) {
  require rises.has(rows, 1), hollows.has(rows, count)
  claim Laying.level.lowers(old least, least, rises, hollows, rows, 0, count)

  var level = [rises.at(0, 0); rows]
  for row in 0..rows { level[row] = rises.at(row, 0) }

  if count < lanes {
    for row in 0..rows {
      spec above = least
      for at in 0..Int(count) {
        invariant every bound: i32 {
          lanes_meet<T>(least, bound)
            == (lanes_meet<T>(above, bound)
              and Laying.level.row_meets(rises, hollows, row, 0, at, bound))
        }

        depth = level[row].plus(hollows.at(row, at))
        for k in 0..lanes { least[k] = min(least[k], depth) }
      }
    }

    return
  }

  var at: Size = 0
  while at < count {
    // `least` has taken in every point before `at`.
    invariant Laying.level.lowers(old least, least, rises, hollows, rows, 0, min(at, count))

    start = min(at, Int(count) - lanes)  // The last vector overlaps the one before it.
    spec before = least
    for row in 0..rows {
      invariant Laying.level.lowers(before, least, rises, hollows, row, start, start + lanes)

      for k in 0..lanes {
        least[k] = min(least[k], level[row].plus(hollows.at(row, start + k)))
      }
    }

    at += lanes
  }
}
