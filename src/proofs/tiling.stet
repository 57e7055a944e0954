// Terms and lemmas for the proof that the bands and tiles add up to the whole floor.
part of tiling

spec fn is_family(family: [Size], funnels: [Funnel]) -> Bool {
  family.size > 0
    and family[0] < funnels.size
    and every index in family {
      index < funnels.size and funnels[index].profile == funnels[family[0]].profile
    }
    and every j in 0..family.size {
      every i in 0..j { family[i] < family[j] }
    }
}

spec fn are_families(families: [List<Size>], funnels: [Funnel]) -> Bool {
  (every family in families { is_family(family, funnels) })
    and (every index in 0..funnels.size { families.any(family => family.has(index)) })
    and every j in 0..families.size {
      every i in 0..j {
        funnels[families[i][0]].profile != funnels[families[j][0]].profile
      }
    }
}

// The least depth of a bed whose drain is level with the grid's top.
spec fn thinnest<T: Lane + Plain>(grid: Grid<T>, funnel: Funnel) -> Int {
  model.least_depth(grid.floor, funnel) + grid.top
}

// Whether no depth over the grid's margin is less than that.
spec fn is_shallow<T: Lane + Plain>(grid: Grid<T>, funnel: Funnel) -> Bool {
  thinnest(grid, funnel) <= T.greatest().micrometers()
}

spec fn lower_limit<T: Lane + Plain>(grid: Grid<T>, funnel: Funnel) -> Int {
  min(thinnest(grid, funnel), T.greatest().micrometers())
}

// The depth at the grate is just a hollow, and that fits in a lane.
proof fn grate_is_shallow<T: Lane + Plain>(grid: Grid<T>, funnel: Funnel) {
  require grid.is_filled(), funnel.right <= grid.width, funnel.level_edge is none
  claim if grid.first_row <= funnel.back <= grid.last_row { is_shallow(grid, funnel) }

  if grid.first_row <= funnel.back <= grid.last_row { has_hollow(grid, funnel.left, funnel.back) }
}

// Whether the band has the bed's thinnest point.
spec fn is_in_band<T: Lane + Plain>(grid: Grid<T>, funnel: Funnel) -> Bool {
  grid.first_row <= model.thinnest_point(grid.floor, funnel).1 <= grid.last_row
}

spec fn thinnest_gaps(floor: Floor, funnel: Funnel) -> (Int, Int) {
  (x, y) = model.thinnest_point(floor, funnel)
  (funnel.gap_x(x), funnel.gap_y(y))
}

spec fn has_thinnest(tile: Tile, floor: Floor, funnel: Funnel) -> Bool {
  (gap_x, gap_y) = thinnest_gaps(floor, funnel)
  tile.x.has(gap_x) and tile.y.has(gap_y)
}

// Whether all of the band's gaps from a grate are within some limits.
spec fn needs_within<T: Lane + Plain>(
  grid: Grid<T>,
  funnel: Funnel,
  furthest_x: Int,
  nearest_y: Int,
  furthest_y: Int,
) -> Bool {
  max(funnel.left, grid.width - funnel.right) <= furthest_x
    and nearest_y <= max(funnel.back - grid.last_row, grid.first_row - funnel.front)
    and max(max(funnel.back - grid.first_row, grid.last_row - funnel.front), 0) <= furthest_y
}

spec fn has_rows_before<T: Lane + Plain>(
  tally: Tally,
  row: Int,
  grid: Grid<T>,
  funnel: Funnel,
) -> Bool {
  tally.rise_volume == model.rises(grid.floor, funnel, model.all_gaps(), model.all_gaps(), row)
    and tally.least >= lower_limit(grid, funnel)
    and (if funnel.back < row { is_shallow(grid, funnel) })
    and (if is_shallow(grid, funnel) and model.thinnest_point(grid.floor, funnel).1 < row {
      tally.least <= thinnest(grid, funnel)
    })
}

spec fn Task.includes(self, visit: Visit, funnels: [Funnel]) -> Bool {
  @family.has(visit.drain) and visit.drain < funnels.size and visit.funnel == funnels[visit.drain]
}

spec fn Task.is_done<T: Lane + Plain>(
  self,
  findings: [Finding],
  funnels: [Funnel],
  grid: Grid<T>,
) -> Bool {
  (every i, funnel in funnels { volume_found(findings, i) == @volume_due(grid, i, funnel) })
    and (every finding in findings {
      finding.drain < funnels.size and finding.least >= lower_limit(grid, funnels[finding.drain])
    })
    and every i, funnel in funnels {
      if @family.has(i)
          and is_in_band(grid, funnel)
          and is_shallow(grid, funnel)
          and has_thinnest(@tile, grid.floor, funnel) {
        any finding in findings {
          finding.drain == i and finding.least <= thinnest(grid, funnel)
        }
      }
    }
}

spec fn volume_found(findings: [Finding], drain: Int) -> Int {
  findings.sum(finding => if finding.drain == drain { finding.rise_volume } else { 0 })
}

// The volume that some tasks are to find for one drain.
spec fn volume_due<T: Lane + Plain>(
  tasks: [Task],
  grid: Grid<T>,
  drain: Int,
  funnel: Funnel,
) -> Int {
  tasks.sum(task => task.volume_due(grid, drain, funnel))
}

spec fn Task.volume_due<T: Lane + Plain>(self, grid: Grid<T>, drain: Int, funnel: Funnel) -> Int {
  if @family.has(drain) { visit.tile_volume(grid, @tile, funnel) } else { 0 }
}

// The volume between a bed's surface and the level of its drain, over some of the band's gaps.
spec fn in_band<T: Lane + Plain>(grid: Grid<T>, funnel: Funnel, across: Range, down: Range) -> Int {
  model.rises_in(grid.floor, funnel, across, down, grid.first_row, grid.last_row + 1)
}

spec fn band_volume<T: Lane + Plain>(grid: Grid<T>, funnel: Funnel) -> Int {
  in_band(grid, funnel, model.all_gaps(), model.all_gaps())
}

spec fn range(from: Int, to: Int) -> Range { Range { from, to } }

// The volume that's due to one drain of a family, from the tiles before x.
spec fn due_before<T: Lane + Plain>(grid: Grid<T>, funnel: Funnel, x: Int) -> Int {
  in_band(grid, funnel, range(0, x), model.all_gaps())
}

proof fn no_tiles<T: Lane + Plain>(grid: Grid<T>, funnel: Funnel, across: Range, y: Int) {
  require grid.is_filled()
  claim due_before(grid, funnel, 0) == 0 and in_band(grid, funnel, across, range(y, y)) == 0

  model.none_across(
    grid.floor,
    funnel,
    range(0, 0),
    model.all_gaps(),
    grid.first_row,
    grid.last_row + 1,
  )
}

proof fn one_more_tile<T: Lane + Plain>(
  grid: Grid<T>,
  funnel: Funnel,
  tile: Tile,
  from: Int,
  to: Int,
) {
  require grid.is_filled(), from <= tile.y.from, tile.y.to <= to
  require every y in grid.first_row..grid.last_row + 1 {
    funnel.gap_y(y) < tile.y.to or to == tile.y.to
  }

  claim in_band(grid, funnel, tile.x.range(), range(from, to))
    == in_band(grid, funnel, tile.x.range(), range(from, tile.y.from))
      + visit.tile_volume(grid, tile, funnel)
}

proof fn one_more_column<T: Lane + Plain>(
  grid: Grid<T>,
  funnel: Funnel,
  across: Range,
  down: Range,
  to: Int,
) {
  require grid.is_filled(), 0 <= across.from <= across.to <= to
  require across.to == to or across.to >= model.gaps_across(grid.floor, funnel).to
  require every y in grid.first_row..grid.last_row + 1 { down.has(funnel.gap_y(y)) }
  claim due_before(grid, funnel, to)
    == due_before(grid, funnel, across.from) + in_band(grid, funnel, across, down)

  // The gaps before this column and those in it make up all that are before the next.
  model.joins_across(
    grid.floor,
    funnel,
    range(0, across.from),
    across,
    range(0, to),
    model.all_gaps(),
    grid.first_row,
    grid.last_row + 1,
  )
}

proof fn all_columns<T: Lane + Plain>(grid: Grid<T>, funnel: Funnel, x: Int) {
  require grid.is_filled()
  claim if x >= model.gaps_across(grid.floor, funnel).to {
    due_before(grid, funnel, x) == band_volume(grid, funnel)
  }
}
