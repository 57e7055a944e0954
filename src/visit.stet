// Lays a tile of the rise table over the grid, for one drain after another, to find each bed's
// least depth there, and the volume of its rises. No volume here includes the rest of the mortar.
part proofs/visit

import ./floor { Floor }
import ./funnel { Funnel, gap }
import ./grid { Grid, has_hollow, margin }
import ./lane { Lane, lanes }
import ./model
import ./rise_table { ColumnSums, Gaps, RiseTable, Tile }
import ./scan { Scan }
import ./units { Position }

// Where some rows are from a grate. `step` is how the gap changes from one row to the next.
table Place | step: Int {
  behind    | -1
  alongside | 0
  in_front  | 1
}

// The rows of the grid, from `first` to `last`, that a tile covers in one place around one drain.
pub type Visit {
  pub readonly drain: Size,
  place: Place,
  first: Position,
  last: Position,
  first_gap: Position,
  left: Position,
  right: Position,
  pub readonly funnel: ProofOnly<Funnel>,
}
  claim @funnel.level_edge is none
  claim @first <= @last and @left == @funnel.left and @right == @funnel.right
  claim match @place {
    :behind => @last < @funnel.back and @first_gap == @funnel.back - @first
    :alongside => @funnel.back <= @first and @last <= @funnel.front and @first_gap == 0
    :in_front => @first > @funnel.front and @first_gap == @first - @funnel.front
  }

// Whether the visit is to this band and this tile.
pub spec fn Visit.is_within<T: Lane + Plain>(self, grid: Grid<T>, tile: Tile) -> Bool {
  grid.first_row <= @first
    and @last <= grid.last_row
    and @right <= grid.width
    and tile.x.from <= max(@left, grid.width - @right)
    and tile.y.has(@funnel.gap_y(@first))
    and tile.y.has(@funnel.gap_y(@last))
}

pub spec fn Visit.has_row(self, y: Int) -> Bool { @first <= y <= @last }

inline fn Visit.gap_at(self, y: Int) -> Int { @first_gap + @place.step * (y - @first) }

// The volume between a bed's surface and the level of its drain, over a tile's part of the band.
pub spec fn tile_volume<T: Lane + Plain>(grid: Grid<T>, tile: Tile, funnel: Funnel) -> Int {
  model.rises_in(
    grid.floor,
    funnel,
    tile.x.range(),
    tile.y.range(),
    grid.first_row,
    grid.last_row + 1,
  )
}

pub spec fn volume_for(visits: [Visit], drain: Int, floor: Floor, gaps: Gaps) -> Int {
  visits.sum(visit => if visit.drain == drain { visit.rise_volume(floor, gaps) } else { 0 })
}

// Adds one drain's visits to a tile. Over all of the tiles, they cover each point of the band once.
pub fn add_visits<T: Lane + Plain>(
  edit visits: List<Visit>,
  grid: Grid<T>,
  tile: Tile,
  drain: Size,
  funnel: Funnel,
) {
  proved require grid.is_filled(), funnel.right <= grid.width, funnel.front <= grid.length
  proved require funnel.level_edge is none
  claim visits.size >= old visits.size and identical(visits[..old visits.size], old visits)
  claim every i in old visits.size..visits.size {
    visits[i].drain == drain and visits[i].funnel == funnel and visits[i].is_within(grid, tile)
  }

  claim every y in grid.first_row..grid.last_row + 1 {
    if tile.y.has(funnel.gap_y(y)) and tile.x.from <= max(funnel.left, grid.width - funnel.right) {
      any visit in visits { visit.drain == drain and visit.has_row(y) }
    }
  }

  claim every other: Size {
    volume_for(visits, other, grid.floor, tile.x)
      == volume_for(old visits, other, grid.floor, tile.x)
        + (if other == drain { tile_volume(grid, tile, funnel) } else { 0 })
  }

  if reach(funnel.left, funnel.right, grid.width) < tile.x.from {
    proof model.none_across(
      grid.floor,
      funnel,
      tile.x.range(),
      tile.y.range(),
      grid.first_row,
      grid.last_row + 1,
    )
    return
  }

  (nearest, furthest) = (max(tile.y.from, 1), tile.y.to - 1)
  for at, place in Place.all {
    invariant every other: Size {
      volume_for(visits, other, grid.floor, tile.x)
        == volume_for(old visits, other, grid.floor, tile.x)
          + (if other == drain {
            model.rises_in(
              grid.floor,
              funnel,
              tile.x.range(),
              tile.y.range(),
              grid.first_row,
              start_of_place(grid, funnel, at),
            )
          } else {
            0
          })
    }

    (from, to) = match place {
      :behind => (funnel.back - furthest, funnel.back - nearest)
      :alongside if tile.y.from == 0 => (Int(funnel.back), Int(funnel.front))
      :alongside => (0, -1)  // The tile has none of these rows.
      :in_front => (funnel.front + nearest, funnel.front + furthest)
    }

    (first, last) = (max(from, grid.first_row), min(to, grid.last_row))
    proof place_is_covered(
      grid.floor,
      funnel,
      tile,
      start_of_place(grid, funnel, at),
      start_of_place(grid, funnel, at + 1),
      first,
      last,
    )
    if first > last { continue }
    first_gap = Int(gap(first, funnel.back, funnel.front))
    visits.push(Visit {
      drain,
      place,
      first,
      last,
      first_gap,
      left: funnel.left,
      right: funnel.right,
      funnel: proof_only(funnel),
    })
  }
}

// The greatest gap along a side of the floor, from a grate that goes from `low` to `high`.
pub fn reach(low: Position, high: Position, side: Position) -> Position { max(low, side - high) }

// Whether the visit gets to the same gaps in x, with either of these.
pub spec fn Visit.has_same_columns(self, width: Int, part: Gaps, whole: Gaps) -> Bool {
  part.to == whole.to or max(@left, width - @right) < min(part.to, whole.to)
}

// Returns the part of a tile that some visits need.
pub fn part_needed<T: Lane + Plain>(visits: [Visit], grid: Grid<T>, tile: Tile) -> Tile {
  require not visits.is_empty()
  proved require every visit in visits { visit.is_within(grid, tile) }
  claim result.x.from == tile.x.from and result.x.to <= tile.x.to
  claim every visit in visits {
    visit.is_within(grid, result) and visit.has_same_columns(grid.width, result.x, tile.x)
  }

  var furthest_x = 0, nearest_y = Int.max_value(), furthest_y = 0
  for visit in visits {
    furthest_x = max(furthest_x, reach(visit.left, visit.right, grid.width))
    nearest_y = min(nearest_y, min(visit.first_gap, visit.gap_at(visit.last)))
    furthest_y = max(furthest_y, max(visit.first_gap, visit.gap_at(visit.last)))
  }

  Tile {
    x: Gaps { from: tile.x.from, to: min(tile.x.to, furthest_x + 1) },
    y: Gaps { from: nearest_y, to: furthest_y + 1 },
  }
}

pub spec fn are_in_order(visits: [Visit]) -> Bool {
  every j in 0..visits.size {
    every i in 0..j { visits[i].first <= visits[j].first }
  }
}

// In this order, a visit needs nearly the same rows of the table as the last one in its place.
pub fn sort(edit visits: [Visit]) {
  claim is_permutation(visits, old visits) and are_in_order(visits)

  visits.sort_by_int(visit => (visit.first << 16) - visit.first_gap * visit.place.step)
}

// Whether `least` is right for the visit: it's no less than the bed's least depth, and no greater
// if the visit has the thinnest point. A depth over the grid's margin may stand in for a greater
// one.
pub spec fn Visit.has_found<T: Lane + Plain>(self, grid: Grid<T>, gaps: Gaps, least: Int) -> Bool {
  (x, y) = model.thinnest_point(grid.floor, @funnel)
  thinnest = model.least_depth(grid.floor, @funnel) + grid.top
  deepest = T.greatest().micrometers()
  least >= min(thinnest, deepest)
    and (if thinnest <= deepest and @has_row(y) and gaps.has(@funnel.gap_x(x)) {
      least <= thinnest
    })
}

// Works out the depth at every point of every visit, for a bed whose drain is level with the grid's
// top, and returns each visit's least.
pub fn find_leasts<T: Lane + Plain>(
  visits: [Visit],
  grid: Grid<T>,
  table: RiseTable<T>,
) -> List<i32> {
  proved require are_in_order(visits), grid.is_filled()
  proved require every visit in visits {
    visit.is_within(grid, table.tile) and table.profile == visit.funnel.profile
  }

  claim result.size == visits.size
  claim every i, visit in visits { visit.has_found(grid, table.tile.x, result[i]) }

  scans = visits.map(visit => visit.scan(table.tile, grid.width))
  leasts = scan.run_all(scans, grid, table)
  prove every i, visit in visits {
    visit.has_found(grid, table.tile.x, table.base + leasts[i])
  } by {
    scan_finds(visit, scans[i], grid, table, leasts[i])
  }

  leasts.map(least => table.base + least)
}

fn Visit.scan(self, tile: Tile, width: Position) -> Scan {
  claim @is_scanned_by(result, tile, width)

  Scan {
    first: @first,
    last: @last,
    queue: Int(@place),
    table_origin: i32((@gap_at(0) - tile.y.from) * tile.stride()),
    table_stride: i32(@place.step * tile.stride()),
    left_end: i32(margin + @left - tile.x.from + 1),
    left_count: u16(tile.x.count_up_to(@left).round_up(lanes)),
    level_count: u16(if tile.x.from == 0 { @right - @left } else { 0 }),
    right_start: i32(margin + @right + tile.x.from),
    right_count: u16(tile.x.count_up_to(width - @right).round_up(lanes)),
  }
}

// A visit's volume has `weight` times the sum of the table's rows that come before a gap.
data Term { before: i32, weight: i32, visit: u32 }

// The volume between the bed's surface and the level of its drain, in the visit's rows and at some
// gaps in x.
pub spec fn Visit.rise_volume(self, floor: Floor, gaps: Gaps) -> Int {
  model.rises_in(floor, @funnel, gaps.range(), model.all_gaps(), @first, @last + 1)
}

// Adds up each visit's rises by the trapezoid rule.
pub fn find_rise_volumes<T: Lane + Plain>(
  visits: [Visit],
  grid: Grid<T>,
  table: RiseTable<T>,
) -> List<Int> {
  proved require grid.is_filled()
  proved require every visit in visits {
    visit.is_within(grid, table.tile) and table.profile == visit.funnel.profile
  }

  claim result.size == visits.size
  claim every i, visit in visits { result[i] == visit.rise_volume(grid.floor, table.tile.x) }

  terms = terms_of(visits, grid, table.tile)
  var sums = ColumnSums(table), volumes = List.filled(visits.size, 0)
  for at, term in terms {
    invariant every later in at..terms.size { table.tile.y.from + sums.rows <= terms[later].before }
    invariant every i, visit in visits {
      volumes[i] == total(terms[..at], i, grid.floor, visit.funnel, table.tile)
    }

    if term.before > table.tile.y.from + sums.rows {
      sums.add_rows_before(table, term.before)
      if terms.get(at + 8)?.before == term.before { sums.prepare_for_many() }
    }

    volumes[term.visit] += term.weight
      * visits[term.visit].across(sums, table.tile.x, grid.width, grid.floor)
  }

  volumes
}

// Returns the terms of all of the visits' volumes, in order of their gaps.
fn terms_of<T: Lane + Plain>(visits: [Visit], grid: Grid<T>, tile: Tile) -> List<Term> {
  proved require grid.is_filled(), every visit in visits { visit.is_within(grid, tile) }
  claim every term in result { tile.y.from < term.before <= tile.y.to }
  claim every j in 0..result.size {
    every i in 0..j { result[i].before <= result[j].before }
  }

  claim every i, visit in visits {
    total(result, i, grid.floor, visit.funnel, tile) == visit.rise_volume(grid.floor, tile.x)
  }

  var terms = List<Term>()
  for index, visit in visits {
    invariant every i, other in visits {
      total(terms, i, grid.floor, other.funnel, tile)
        == if i < index { other.rise_volume(grid.floor, tile.x) } else { 0 }
    }

    visit.add_terms(edit terms, index, grid, tile)
  }

  spec all = terms
  terms.retain(term => term.before > tile.y.from)
  prove every i, visit in visits {
    total(terms, i, grid.floor, visit.funnel, tile) == total(all, i, grid.floor, visit.funnel, tile)
  }

  terms.sort_by_int(term => term.before)
  terms
}

fn Visit.add_terms<T: Lane + Plain>(
  self,
  edit terms: List<Term>,
  visit: Size,
  grid: Grid<T>,
  _tile: Tile,
) {
  proved require grid.is_filled(),
    @is_within(grid, _tile),
    every term in terms { term.before <= _tile.y.to }
  claim every term in terms { term.before <= _tile.y.to }
  claim total(terms, visit, grid.floor, @funnel, _tile)
    == total(old terms, visit, grid.floor, @funnel, _tile) + @rise_volume(grid.floor, _tile.x)
  claim every other: Size {
    every funnel: Funnel {
      other == visit
        or total(terms, other, grid.floor, funnel, _tile)
          == total(old terms, other, grid.floor, funnel, _tile)
    }
  }

  proof rows_add_up(self, grid.floor, _tile, @last + 1)
  (first_gap, last_gap) = (Int(@first_gap), @gap_at(@last))
  times = if @place is :alongside { @last - @first + 1 } else { 1 }
  add_rows(edit terms, visit, min(first_gap, last_gap), max(first_gap, last_gap), 2 * times)

  // A row at a wall counts once and not twice.
  if @first == 0 { add_rows(edit terms, visit, first_gap, first_gap, -1) }
  if @last == grid.length { add_rows(edit terms, visit, last_gap, last_gap, -1) }
}

fn add_rows(edit terms: List<Term>, visit: Size, nearest: Int, furthest: Int, weight: Int) {
  terms.push(Term { before: i32(furthest + 1), weight: i32(weight), visit: u32(visit) })
  terms.push(Term { before: i32(nearest), weight: i32(-weight), visit: u32(visit) })
}

// Adds up the columns that the visit covers. A column counts twice each time that it's laid, or
// once at a wall.
fn Visit.across(
  self,
  sums: ColumnSums,
  gaps: Gaps,
  width: Position,
  floor: ProofOnly<Floor>,
) -> Int {
  proved require gaps == sums.tile.x,
    sums.profile == @funnel.profile,
    width == floor.width(),
    @right <= width
  claim result == laid(floor, @funnel, sums.tile, sums.rows)

  proof laid_by_blocks(floor, @funnel, sums.tile, sums.rows)

  // The first column is laid all along the grate, and each side below counts it twice more.
  var sum = if gaps.from == 0 { (2 * (@right - @left) - 2) * sums.at(0) } else { 0 }
  for to_wall in [Int(@left), width - @right] {
    sum += 2 * sums.before(gaps.count_up_to(to_wall))
    if gaps.from <= to_wall < gaps.to { sum -= sums.at(to_wall - gaps.from) }
  }

  sum
}
