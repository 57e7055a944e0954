// The vector loops where nearly all of the time goes. They add a rise to a hollow to get a point's
// depth, and keep the least. They're limited by how fast the caches deliver those two numbers.
import ./grid { Grid }
import ./lane { Lane, lanes }
import ./rise_table { RiseTable }
import ./units { Position }

// The rows from `first` to `last` of one drain's visit to a tile, as indexes.
//
// The counts at the left and the right are whole vectors, so each side may go past its wall, into
// the grid's margin.
pub data Scan {
  first: Position,
  last: Position,

  // Scans in one queue take their turns together, since they go through the table the same way.
  queue: Int where 0 <= it < queue_count,

  // Row y's rises start at `table_origin + y * table_stride`.
  table_origin: i32,
  table_stride: i32,

  // These are in a row of the grid. The level part lies along a channel, up to `right_start`.
  left_end: i32,
  left_count: u16,
  level_count: u16,
  right_start: i32,
  right_count: u16,

  // In micrometers, and without the table's base.
  least: i32 = i32.max_value(),
}

const queue_count = 3

// These rows of the grid stay in a core's nearest cache while every scan takes its turn on them.
const block_rows = 4

// Each turn asks for this many vectors of the next block, so that it's there when it's needed.
const fetches_per_turn = 8

// The scans have to be in order of their first rows.
pub simd fn run_all<T: Lane + Plain>(edit scans: [Scan], grid: Grid<T>, table: RiseTable<T>) {
  var queues = List.filled(queue_count, List<Size>()), next: Size = 0
  for block in grid.first_row..=grid.last_row by block_rows {
    end = block + block_rows
    while next < scans.size and scans[next].first < end {
      queues[scans[next].queue].push(next)
      next += 1
    }

    var to_fetch = grid.start_of(end)
    fetch_end = grid.start_of(end + block_rows)
    for edit queue in queues {
      var kept: Size = 0
      for turn in 0..queue.size {
        if to_fetch < fetch_end {
          for k in 0..fetches_per_turn { grid.hollows.prefetch(to_fetch + k * lanes) }
          to_fetch += fetches_per_turn * lanes
        }

        edit scan = scans[queue[turn]]
        scan.take_turn(grid, table, block)
        queue[kept] = queue[turn]
        kept += Int(scan.last >= end)
      }

      queue.truncate(kept)
    }
  }
}

inline fn Scan.take_turn<T: Lane + Plain>(
  edit self,
  grid: Grid<T>,
  table: RiseTable<T>,
  block: Position,
) {
  end = block + block_rows
  if @first <= block and end - 1 <= @last {
    @lower<T, block_rows>(grid, table, block)
  } else {
    for y in max(@first, block)..min(@last + 1, end) { @lower<T, 1>(grid, table, y) }
  }
}

inline fn Scan.lower<T: Lane + Plain, rows>(
  edit self,
  grid: Grid<T>,
  table: RiseTable<T>,
  y: Position,
) {
  rises = Rows {
    items: table.rises,
    start: @table_origin + y * Int(@table_stride),
    stride: @table_stride,
  }

  hollows = Rows { items: grid.hollows, start: grid.start_of(y), stride: i32(grid.stride()) }

  var least = [T.greatest_depth(); lanes]
  if @right_count > 0 {
    lower_right<T, rows>(edit least, rises, hollows.from(@right_start), @right_count)
  }

  if @left_count > 0 {
    lower_left<T, rows>(edit least, rises, hollows.from(@left_end - i32(@left_count)), @left_count)
  }

  if @level_count > 0 {
    lower_level<T, rows>(
      edit least,
      rises,
      hollows.from(@right_start - i32(@level_count)),
      @level_count,
    )
  }

  var lowest = T.greatest_depth()
  for k in 0..lanes { lowest = min(lowest, least[k]) }
  @least = min(@least, T.depth_micrometers(lowest))
}

// Some evenly spaced rows of a list. They may go backward, or all be the same one.
data Rows<T: Plain> { items: [T], start: Int, stride: i32 }

inline fn Rows.from(self, column: i32) -> Rows<T> { Rows { ..self, start: @start + column } }

inline fn Rows.at(self, row: Int, column: Int) -> T { @items[@start + row * Int(@stride) + column] }

inline fn Rows.has(self, rows: Int, columns: u16) -> Bool {
  limit = @items.size - Int(columns)
  0 <= @start <= limit and 0 <= @start + (rows - 1) * Int(@stride) <= limit
}

inline fn lower_right<T: Lane + Plain, rows>(
  edit least: [T.Depth; lanes],
  rises: Rows<T>,
  hollows: Rows<T>,
  count: u16,
) {
  require rises.has(rows, count), hollows.has(rows, count)

  var at: Size = 0
  while at + lanes <= count {
    for row in 0..rows {
      for k in 0..lanes {
        least[k] = min(least[k], rises.at(row, at + k).plus(hollows.at(row, at + k)))
      }
    }

    at += lanes
  }
}

// To the left of a grate, the first rise is over the last hollow.
inline fn lower_left<T: Lane + Plain, rows>(
  edit least: [T.Depth; lanes],
  rises: Rows<T>,
  hollows: Rows<T>,
  count: u16,
) {
  require rises.has(rows, count), hollows.has(rows, count)

  var at: Size = 0
  while at + lanes <= count {
    start = Int(count) - lanes - at
    for row in 0..rows {
      for k in 0..lanes {
        least[k] = min(least[k], rises.at(row, at + lanes - 1 - k).plus(hollows.at(row, start + k)))
      }
    }

    at += lanes
  }
}

// Along a channel, a whole row has its first rise.
inline fn lower_level<T: Lane + Plain, rows>(
  edit least: [T.Depth; lanes],
  rises: Rows<T>,
  hollows: Rows<T>,
  count: u16,
) {
  require rises.has(rows, 1), hollows.has(rows, count)

  var level = [rises.at(0, 0); rows]
  for row in 0..rows { level[row] = rises.at(row, 0) }

  if count < lanes {
    for row in 0..rows {
      for at in 0..Int(count) {
        depth = level[row].plus(hollows.at(row, at))
        for k in 0..lanes { least[k] = min(least[k], depth) }
      }
    }

    return
  }

  var at: Size = 0
  while at < count {
    start = min(at, Int(count) - lanes)  // The last vector overlaps the one before it.
    for row in 0..rows {
      for k in 0..lanes {
        least[k] = min(least[k], level[row].plus(hollows.at(row, start + k)))
      }
    }

    at += lanes
  }
}
