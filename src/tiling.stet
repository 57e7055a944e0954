// Tallies all of the surfaces that have no level edge at once, by laying tiles of their rises over
// the grid. sweep.stet is for those that have one. Every volume here is of the rises alone.
part proofs/tiling

import parallel
import ./floor { Floor }
import ./funnel { Funnel }
import ./grid { Grid, has_hollow }
import ./lane { Lane, Narrow, Wide, lanes, max_narrow }
import ./model { Range }
import ./profile { Profile }
import ./rise_table { Gaps, RiseTable, Tile }
import ./tally { Tally }
import ./visit { Visit, reach }

// How the work is cut up, in grid points. It changes no answer, so tests pass small sizes to reach
// the seams. These are for Narrows, and with Wides a band or a tile has half as many.
pub data Sizes { band: Size = 8 << 20, tile_width: TileWidth = 1536, tile_height: TileHeight = 160 }

// At these sizes and the steepest slope, a column of a tile still adds up to a u32.
type TileWidth = Int where 1 <= it <= 2048
type TileHeight = Int where 1 <= it <= 512

pub spec fn all_fit(floor: Floor, funnels: [Funnel]) -> Bool {
  every funnel in funnels {
    floor.has_point(funnel.right, funnel.front) and funnel.level_edge is none
  }
}

pub spec fn are_right(tallies: [Tally], floor: Floor, funnels: [Funnel]) -> Bool {
  tallies.size == funnels.size and every i, funnel in funnels { tallies[i].is_right(floor, funnel) }
}

// Returns a tally for each funnel, in order.
pub fn run(floor: Floor, funnels: [Funnel], sizes: Sizes) -> List<Tally> {
  proved require all_fit(floor, funnels)
  claim are_right(result, floor, funnels)

  (lowest, highest) = floor.extremes()
  if highest - lowest <= max_narrow {
    // A narrower tile has less of a rise across it. Past a point, its rows are too short to gain.
    for parts in 1..=3 {
      narrower = Sizes { ..sizes, tile_width: sizes.tile_width.ceil_div(parts) }
      if funnels.all(funnel => fits_narrow(funnel.profile, narrower)) {
        return run_in<Narrow>(floor, funnels, narrower)
      }
    }
  }

  halved = Sizes { ..sizes, band: sizes.band / 2, tile_width: sizes.tile_width.ceil_div(2) }
  run_in<Wide>(floor, funnels, halved)
}

// On paper, no two of a tile's rises differ by more than the slope along its diagonal. Each is the
// nearest micrometer, which adds at most 1 to that. The second micrometer and the extra millimeter
// are to spare, so that the floats here needn't be exact.
fn fits_narrow(profile: Profile, sizes: Sizes) -> Bool {
  diagonal = F32(sizes.tile_width.round_up(lanes)).hypot(F32(sizes.tile_height))
  micrometers_per_mm = F32(profile.slope.units) / 10.0
  (diagonal + 1.0) * micrometers_per_mm + 2.0 <= F32(max_narrow)
}

fn run_in<T: Lane + Plain>(floor: Floor, funnels: [Funnel], sizes: Sizes) -> List<Tally> {
  proved require all_fit(floor, funnels)
  claim are_right(result, floor, funnels)

  families = by_profile(funnels)
  var grid = Grid<T>.new(floor, sizes.band), first_row = 0
  var tallies = List.filled(funnels.size, Tally { least: Int.max_value(), rise_volume: 0 })
  while first_row <= floor.length() {
    invariant every i, funnel in funnels { has_rows_before(tallies[i], first_row, grid, funnel) }

    grid.fill_band(floor, first_row)
    prove every funnel in funnels {
      if grid.first_row <= funnel.back <= grid.last_row { is_shallow(grid, funnel) }
    } by {
      grate_is_shallow(grid, funnel)
    }

    add_band(edit tallies, families, funnels, grid, sizes)
    first_row = grid.last_row + 1
  }

  prove every i, funnel in funnels {
    tallies[i].rise_volume == model.rise_volume(floor, funnel)
  } by {
    model.volume_by_gaps(floor, funnel)
  }

  // So far, the depths are those of beds whose drains are level with the grid's top.
  for edit tally in tallies { tally.least -= grid.top }

  tallies
}

// Takes the depths in the grid's band into each tally.
fn add_band<T: Lane + Plain>(
  edit tallies: [Tally],
  families: [List<Size>],
  funnels: [Funnel],
  grid: Grid<T>,
  sizes: Sizes,
) {
  proved require grid.is_filled(), all_fit(grid.floor, funnels), are_families(families, funnels)
  proved require tallies.size == funnels.size
  claim every i, funnel in funnels {
    min((old tallies)[i].least, lower_limit(grid, funnel))
      <= tallies[i].least
      <= (old tallies)[i].least
  }

  claim every i, funnel in funnels {
    if is_in_band(grid, funnel) and is_shallow(grid, funnel) {
      tallies[i].least <= thinnest(grid, funnel)
    }
  }

  claim every i, funnel in funnels {
    tallies[i].rise_volume == (old tallies)[i].rise_volume + band_volume(grid, funnel)
  }

  tasks = tasks_in_band(families, funnels, grid, sizes)
  all_findings = parallel.map(tasks, task => task.run(funnels, grid))
  prove every at, task in tasks { task.is_done(all_findings[at], funnels, grid) }
  for at, findings in all_findings {
    invariant every done in 0..at {
      every finding in all_findings[done] { tallies[finding.drain].least <= finding.least }
    }

    invariant every i, funnel in funnels {
      tallies[i].rise_volume
        == (old tallies)[i].rise_volume + volume_due(tasks[..at], grid, i, funnel)
    }

    record(edit tallies, findings)
  }
}

fn record(edit tallies: [Tally], findings: [Finding]) {
  claim every finding in findings {
    finding.drain < tallies.size and tallies[finding.drain].least <= finding.least
  }

  claim every i, tally in tallies { tally.least <= (old tallies)[i].least }
  claim every i, tally in tallies {
    tally.least == (old tallies)[i].least
      or any finding in findings { finding.drain == i and finding.least == tally.least }
  }

  claim every i, tally in tallies {
    tally.rise_volume == (old tallies)[i].rise_volume + volume_found(findings, i)
  }

  for finding in findings {
    edit tally = tallies[finding.drain]
    tally.least = min(tally.least, finding.least)
    tally.rise_volume += finding.rise_volume
  }
}

// Groups the funnels' indexes into families that can share a table of rises.
fn by_profile(funnels: [Funnel]) -> List<List<Size>> {
  claim are_families(result, funnels)

  indexes: List<Size> = List.filled_by(funnels.size, index => index)
  indexes.group_by(index => funnels[index].profile).values()
}

// One core's work: a tile of a family's table, laid around each of that family's drains.
data Task { family: [Size], tile: Tile }

// A band's findings are all held at once, so they're kept small.
data Finding { drain: u32, least: i32, rise_volume: Int }

// Every family's tasks. Between them, they have each drain's points in the band just once.
fn tasks_in_band<T: Lane + Plain>(
  families: [List<Size>],
  funnels: [Funnel],
  grid: Grid<T>,
  sizes: Sizes,
) -> List<Task> {
  from families
  proved require grid.is_filled(), are_families(families, funnels)
  claim every task in result { is_family(task.family, funnels) }
  claim every i, funnel in funnels {
    if is_in_band(grid, funnel) {
      any task in result {
        task.family.has(i) and has_thinnest(task.tile, grid.floor, funnel)
      }
    }
  }

  claim every i, funnel in funnels {
    volume_due(result, grid, i, funnel) == band_volume(grid, funnel)
  }

  var tasks = List<Task>()
  for at, family in families {
    invariant every i, funnel in funnels {
      if is_in_band(grid, funnel) and families[..at].any(done => done.has(i)) {
        any task in tasks {
          task.family.has(i) and has_thinnest(task.tile, grid.floor, funnel)
        }
      }
    }

    invariant every i, funnel in funnels {
      volume_due(tasks, grid, i, funnel)
        == if families[..at].any(done => done.has(i)) { band_volume(grid, funnel) } else { 0 }
    }

    tasks.append(tasks_for(family, funnels, grid, sizes))
  }

  // Tiles near the grate have the most visits. Starting with them lets the cores finish together.
  tasks.sort_by_int(task => task.tile.x.from + task.tile.y.from)
  tasks
}

// Cuts up the part of a family's table that the grid's band needs.
fn tasks_for<T: Lane + Plain>(
  family: [Size],
  funnels: [Funnel],
  grid: Grid<T>,
  sizes: Sizes,
) -> List<Task> {
  from family
  proved require grid.is_filled()
  claim every task in result { task.family == family }
  claim every index in family {
    if index < funnels.size and is_in_band(grid, funnels[index]) {
      any task in result { has_thinnest(task.tile, grid.floor, funnels[index]) }
    }
  }

  claim every i, funnel in funnels {
    volume_due(result, grid, i, funnel) == if family.has(i) { band_volume(grid, funnel) } else { 0 }
  }

  var furthest_x = 0, nearest_y = Int.max_value(), furthest_y = 0
  for at, index in family {
    invariant every done in family[..at] {
      done < funnels.size and needs_within(grid, funnels[done], furthest_x, nearest_y, furthest_y)
    }

    funnel = funnels[index]
    furthest_x = max(furthest_x, reach(funnel.left, funnel.right, grid.width))
    nearest_y = min(nearest_y, max(funnel.back - grid.last_row, grid.first_row - funnel.front))
    furthest_y = max(furthest_y, max(funnel.back - grid.first_row, grid.last_row - funnel.front))
  }

  var tasks = List<Task>(), x = 0
  prove every funnel in funnels { due_before(grid, funnel, 0) == 0 } by {
    no_tiles(grid, funnel, range(0, 0), 0)
  }

  while x <= furthest_x {
    // The tiles so far have each point whose gap is less than x, just once.
    invariant every i, funnel in funnels {
      volume_due(tasks, grid, i, funnel)
        == if family.has(i) { due_before(grid, funnel, x) } else { 0 }
    }

    across = Gaps { from: x, to: min(x + sizes.tile_width, furthest_x + 1) }
    var y = max(nearest_y, 0)
    spec first_y = y

    while y <= furthest_y {
      invariant every index in family {
        (gap_x, gap_y) = thinnest_gaps(grid.floor, funnels[index])
        if is_in_band(grid, funnels[index])
            and (gap_x < x or (gap_x < x + sizes.tile_width and gap_y < y)) {
          any task in tasks { has_thinnest(task.tile, grid.floor, funnels[index]) }
        }
      }

      invariant every i, funnel in funnels {
        volume_due(tasks, grid, i, funnel)
          == if family.has(i) {
            due_before(grid, funnel, x) + in_band(grid, funnel, across.range(), range(first_y, y))
          } else {
            0
          }
      }

      tile = Tile { x: across, y: Gaps { from: y, to: min(y + sizes.tile_height, furthest_y + 1) } }
      prove every i, funnel in funnels {
        if family.has(i) {
          in_band(grid, funnel, across.range(), range(first_y, y + sizes.tile_height))
            == in_band(grid, funnel, across.range(), range(first_y, y))
              + visit.tile_volume(grid, tile, funnel)
        }
      } by {
        one_more_tile(grid, funnel, tile, first_y, y + sizes.tile_height)
      }

      tasks.push(Task { family, tile })
      y += sizes.tile_height
    }

    prove every i, funnel in funnels {
      if family.has(i) {
        due_before(grid, funnel, x + sizes.tile_width)
          == due_before(grid, funnel, x) + in_band(grid, funnel, across.range(), range(first_y, y))
      }
    } by {
      one_more_column(grid, funnel, across.range(), range(first_y, y), x + sizes.tile_width)
    }

    x += sizes.tile_width
  }

  prove every i, funnel in funnels {
    if family.has(i) { due_before(grid, funnel, x) == band_volume(grid, funnel) }
  } by {
    all_columns(grid, funnel, x)
  }

  tasks
}

fn Task.run<T: Lane + Plain>(self, funnels: [Funnel], grid: Grid<T>) -> List<Finding> {
  proved require grid.is_filled(), all_fit(grid.floor, funnels), is_family(@family, funnels)
  claim @is_done(result, funnels, grid)

  var visits = List<Visit>()
  for at, index in @family {
    invariant every done in @family[..at] {
      if is_in_band(grid, funnels[done]) and has_thinnest(@tile, grid.floor, funnels[done]) {
        any made in visits {
          made.drain == done and made.has_row(model.thinnest_point(grid.floor, funnels[done]).1)
        }
      }
    }

    // The visits so far cover the whole tile for each drain that's done, and none of it for others.
    invariant every i, funnel in funnels {
      visit.volume_for(visits, i, grid.floor, @tile.x)
        == if @family[..at].has(i) { visit.tile_volume(grid, @tile, funnel) } else { 0 }
    }

    prove not @family[..at].has(index)
    visit.add_visits(edit visits, grid, @tile, index, funnels[index])
  }

  if visits.is_empty() { return [] }

  visit.sort(edit visits)
  prove every i, funnel in funnels {
    visit.volume_for(visits, i, grid.floor, @tile.x) == @volume_due(grid, i, funnel)
  }

  prove every made in visits { @includes(made, funnels) and made.is_within(grid, @tile) }
  prove every index in @family {
    if is_in_band(grid, funnels[index]) and has_thinnest(@tile, grid.floor, funnels[index]) {
      any made in visits {
        made.drain == index and made.has_row(model.thinnest_point(grid.floor, funnels[index]).1)
      }
    }
  }

  table = RiseTable<T>.new(funnels[@family[0]].profile, visit.part_needed(visits, grid, @tile))
  leasts = visit.find_leasts(visits, grid, table)
  volumes = visit.find_rise_volumes(visits, grid, table)
  findings = List.filled_by(visits.size, i => Finding {
    drain: u32(visits[i].drain),
    least: leasts[i],
    rise_volume: volumes[i],
  })

  prove every i, made in visits {
    findings[i].rise_volume == made.rise_volume(grid.floor, @tile.x)
  } by {
    visit.same_volume(made, grid.floor, table.tile.x, @tile.x)
  }

  prove every i in 0..funnels.size {
    volume_found(findings, i) == visit.volume_for(visits, i, grid.floor, @tile.x)
  }

  findings
}
