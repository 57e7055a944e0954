// Lays a tile of the rise table over the grid, for one drain after another, to find each bed's
// least depth and its volume there.
import ./drain { Funnel, gap }
import ./grid { Grid, margin }
import ./lane { Lane, lanes }
import ./rise_table { ColumnSums, Gaps, RiseTable, Tile }
import ./scan { Scan }
import ./units { Position }

// Where some rows are from a grate. `step` is how the gap changes from one row to the next.
table Place | step: Int {
  behind    | -1
  alongside | 0
  in_front  | 1
}

// The rows of the grid, from `first` to `last`, that a tile covers in one place around one drain.
pub type Visit {
  pub readonly drain: Size,
  place: Place,
  first: Position,
  last: Position,
  first_gap: Position,
  left: Position,
  right: Position,

  // What the visit found, for a bed whose drain is level with the grid's top.
  pub readonly least: i32 = i32.max_value(),
  pub readonly volume: Int = 0,
}

inline fn Visit.gap_at(self, y: Int) -> Int { @first_gap + @place.step * (y - @first) }

// Adds one drain's visits to a tile. Over all of the tiles, they cover each point of the band once.
pub fn add_visits<T: Lane + Plain>(
  edit visits: List<Visit>,
  grid: Grid<T>,
  tile: Tile,
  drain: Size,
  funnel: Funnel,
) {
  if reach(funnel.left, funnel.right, grid.width) < tile.x.from { return }

  (nearest, furthest) = (max(tile.y.from, 1), tile.y.to - 1)
  for place in Place.all {
    (from, to) = match place {
      :behind => (funnel.back - furthest, funnel.back - nearest)
      :alongside if tile.y.from == 0 => (Int(funnel.back), Int(funnel.front))
      :alongside => continue
      :in_front => (funnel.front + nearest, funnel.front + furthest)
    }

    (first, last) = (max(from, grid.first_row), min(to, grid.last_row))
    if first > last { continue }
    first_gap = Int(gap(first, funnel.back, funnel.front))
    visits.push(Visit {
      drain,
      place,
      first,
      last,
      first_gap,
      left: funnel.left,
      right: funnel.right,
    })
  }
}

// The greatest gap along a side of the floor, from a grate that goes from `low` to `high`.
pub fn reach(low: Position, high: Position, side: Position) -> Position { max(low, side - high) }

// Returns the part of a tile that some visits need.
pub fn part_needed<T: Lane + Plain>(visits: [Visit], grid: Grid<T>, tile: Tile) -> Tile {
  require not visits.is_empty()

  var furthest_x = 0, nearest_y = Int.max_value(), furthest_y = 0
  for visit in visits {
    furthest_x = max(furthest_x, reach(visit.left, visit.right, grid.width))
    nearest_y = min(nearest_y, min(visit.first_gap, visit.gap_at(visit.last)))
    furthest_y = max(furthest_y, max(visit.first_gap, visit.gap_at(visit.last)))
  }

  Tile {
    x: Gaps { from: tile.x.from, to: min(tile.x.to, furthest_x + 1) },
    y: Gaps { from: nearest_y, to: furthest_y + 1 },
  }
}

// Works out the depth at every point of every visit, and keeps each one's least.
pub fn find_least<T: Lane + Plain>(edit visits: [Visit], grid: Grid<T>, table: RiseTable<T>) {
  // In this order, a visit needs nearly the same rows of the table as the last one in its place.
  visits.sort_by_int(visit => (visit.first << 16) - visit.first_gap * visit.place.step)

  scans = visits.map(visit => visit.scan(table.tile, grid.width))
  for index, least in scan.run_all(scans, grid, table) { visits[index].least = table.base + least }
}

fn Visit.scan(self, tile: Tile, width: Position) -> Scan {
  Scan {
    first: @first,
    last: @last,
    queue: Int(@place),
    table_origin: i32((@gap_at(0) - tile.y.from) * tile.stride()),
    table_stride: i32(@place.step * tile.stride()),
    left_end: i32(margin + @left - tile.x.from + 1),
    left_count: u16(tile.x.count_up_to(@left).round_up(lanes)),
    level_count: u16(if tile.x.from == 0 { @right - @left } else { 0 }),
    right_start: i32(margin + @right + tile.x.from),
    right_count: u16(tile.x.count_up_to(width - @right).round_up(lanes)),
  }
}

// A visit's volume has `weight` times the sum of the table's rows that come before a gap.
data Term { before: i32, weight: i32, visit: u32 }

// Adds up each visit's rises by the trapezoid rule. The hollows' part of the volume is the grid's.
pub fn find_volumes<T: Lane + Plain>(edit visits: [Visit], grid: Grid<T>, table: RiseTable<T>) {
  var terms = List<Term>()
  for index, visit in visits { visit.add_terms(edit terms, index, grid.length) }
  terms.retain(term => term.before > table.tile.y.from)
  terms.sort_by_int(term => term.before)

  var sums = ColumnSums(table)
  for same_gap in terms.chunks_by(term => term.before) {
    sums.add_rows_before(table, same_gap[0].before)
    if same_gap.size > 8 { sums.prepare_for_many() }
    for term in same_gap {
      edit visit = visits[term.visit]
      visit.volume += term.weight * visit.across(sums, table.tile.x, grid.width)
    }
  }
}

fn Visit.add_terms(self, edit terms: List<Term>, visit: Size, length: Position) {
  (first_gap, last_gap) = (Int(@first_gap), @gap_at(@last))
  times = if @place is :alongside { @last - @first + 1 } else { 1 }
  add_rows(edit terms, visit, min(first_gap, last_gap), max(first_gap, last_gap), 2 * times)

  // A row at a wall counts once and not twice.
  if @first == 0 { add_rows(edit terms, visit, first_gap, first_gap, -1) }
  if @last == length { add_rows(edit terms, visit, last_gap, last_gap, -1) }
}

fn add_rows(edit terms: List<Term>, visit: Size, nearest: Int, furthest: Int, weight: Int) {
  terms.push(Term { before: i32(furthest + 1), weight: i32(weight), visit: u32(visit) })
  terms.push(Term { before: i32(nearest), weight: i32(-weight), visit: u32(visit) })
}

// Adds up the columns that the visit covers. A column counts twice each time that it's laid, or
// once at a wall.
fn Visit.across(self, sums: ColumnSums, gaps: Gaps, width: Position) -> Int {
  // The first column is laid all along the grate, and each side below counts it twice more.
  var total = if gaps.from == 0 { (2 * (@right - @left) - 2) * sums.at(0) } else { 0 }
  for to_wall in [Int(@left), width - @right] {
    total += 2 * sums.before(gaps.count_up_to(to_wall))
    if gaps.from <= to_wall < gaps.to { total -= sums.at(to_wall - gaps.from) }
  }

  total
}
