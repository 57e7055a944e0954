// Terms and lemmas for the proof that the bands and tiles add up to the whole floor.
part of trial

spec fn is_family(family: [Size], funnels: [Funnel]) -> Bool {
  family.size > 0 and family[0] < funnels.size and every index in family {
    index < funnels.size and funnels[index].profile == funnels[family[0]].profile
  }
}

spec fn are_families(families: [List<Size>], funnels: [Funnel]) -> Bool {
  (every family in families { is_family(family, funnels) })
    and every index in 0..funnels.size { families.any(family => family.has(index)) }
}

// The least depth of a bed whose drain is level with the grid's top.
spec fn thinnest<T: Lane + Plain>(grid: Grid<T>, funnel: Funnel) -> Int {
  model.least_depth(grid.floor, funnel) + grid.top
}

// Whether no depth over the grid's margin is less than that.
spec fn is_shallow<T: Lane + Plain>(grid: Grid<T>, funnel: Funnel) -> Bool {
  thinnest(grid, funnel) <= T.greatest().micrometers()
}

spec fn lower_limit<T: Lane + Plain>(grid: Grid<T>, funnel: Funnel) -> Int {
  min(thinnest(grid, funnel), T.greatest().micrometers())
}

// The depth at the grate is just a hollow, and that fits in a lane.
proof fn grate_is_shallow<T: Lane + Plain>(grid: Grid<T>, funnel: Funnel) {
  require grid.is_filled(), funnel.right <= grid.width
  claim if grid.first_row <= funnel.back <= grid.last_row { is_shallow(grid, funnel) }

  if grid.first_row <= funnel.back <= grid.last_row {
    has_hollow(grid, funnel.left, funnel.back)
    prove model.trial_depth(grid.floor, funnel, funnel.left, funnel.back) + grid.top
      <= T.greatest().micrometers()
  }
}

// Whether the band has the bed's thinnest point.
spec fn is_in_band<T: Lane + Plain>(grid: Grid<T>, funnel: Funnel) -> Bool {
  grid.first_row <= model.thinnest_point(grid.floor, funnel).1 <= grid.last_row
}

spec fn thinnest_gaps(floor: Floor, funnel: Funnel) -> (Int, Int) {
  (x, y) = model.thinnest_point(floor, funnel)
  (funnel.gap_x(x), funnel.gap_y(y))
}

spec fn has_thinnest(tile: Tile, floor: Floor, funnel: Funnel) -> Bool {
  (gap_x, gap_y) = thinnest_gaps(floor, funnel)
  tile.x.has(gap_x) and tile.y.has(gap_y)
}

// Whether all of the band's gaps from a grate are within some limits.
spec fn needs_within<T: Lane + Plain>(
  grid: Grid<T>,
  funnel: Funnel,
  furthest_x: Int,
  nearest_y: Int,
  furthest_y: Int,
) -> Bool {
  max(funnel.left, grid.width - funnel.right) <= furthest_x
    and nearest_y <= max(funnel.back - grid.last_row, grid.first_row - funnel.front)
    and max(max(funnel.back - grid.first_row, grid.last_row - funnel.front), 0) <= furthest_y
}

spec fn Trial.has_rows_before<T: Lane + Plain>(
  self,
  row: Int,
  grid: Grid<T>,
  funnel: Funnel,
) -> Bool {
  @least >= lower_limit(grid, funnel)
    and (if funnel.back < row { is_shallow(grid, funnel) })
    and (if is_shallow(grid, funnel) and model.thinnest_point(grid.floor, funnel).1 < row {
      @least <= thinnest(grid, funnel)
    })
}

spec fn Task.includes(self, visit: Visit, funnels: [Funnel]) -> Bool {
  @family.has(visit.drain) and visit.drain < funnels.size and visit.funnel == funnels[visit.drain]
}

spec fn Task.is_done<T: Lane + Plain>(
  self,
  findings: [Finding],
  funnels: [Funnel],
  grid: Grid<T>,
) -> Bool {
  (every finding in findings {
    finding.drain < funnels.size and finding.least >= lower_limit(grid, funnels[finding.drain])
  })
    and every i, funnel in funnels {
      if @family.has(i)
          and is_in_band(grid, funnel)
          and is_shallow(grid, funnel)
          and has_thinnest(@tile, grid.floor, funnel) {
        any finding in findings {
          finding.drain == i and finding.least <= thinnest(grid, funnel)
        }
      }
    }
}
