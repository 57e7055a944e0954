// Lays a trial bed for each drain, with the drain at height 0, and works out its depth at every
// grid point. Those depths may be negative. They're in micrometers.
import parallel
import ./drain { Funnel, Profile }
import ./floor { Floor }
import ./grid { Grid }
import ./lane { Lane, Narrow, Wide, lanes, max_narrow }
import ./rise_table { Gaps, RiseTable, Tile }
import ./visit { Visit, reach }

pub data Trial { least: Int, volume: Int }

// How the work is cut up, in grid points. It changes no answer, so tests pass small sizes to reach
// the seams. These are for Narrows, and with Wides a band or a tile has half as many.
pub data Sizes { band: Size = 8 << 20, tile_width: TileWidth = 1536, tile_height: TileHeight = 160 }

// At these sizes and the steepest slope, a column of a tile still adds up to a u32.
type TileWidth = Int where 1 <= it <= 2048
type TileHeight = Int where 1 <= it <= 512

// Returns a trial for each funnel, in order.
pub fn run(floor: Floor, funnels: [Funnel], sizes: Sizes) -> List<Trial> {
  (lowest, highest) = floor.extremes()
  if highest - lowest <= max_narrow {
    // A narrower tile has less of a rise across it. Past a point, its rows are too short to gain.
    for parts in 1..=3 {
      narrower = Sizes { ..sizes, tile_width: sizes.tile_width.ceil_div(parts) }
      if funnels.all(funnel => fits_narrow(funnel.profile, narrower)) {
        return run_in<Narrow>(floor, funnels, narrower)
      }
    }
  }

  halved = Sizes { ..sizes, band: sizes.band / 2, tile_width: sizes.tile_width.ceil_div(2) }
  run_in<Wide>(floor, funnels, halved)
}

// No two of a tile's rises differ by more than the slope along its diagonal, apart from rounding.
// That's at most a few micrometers, even at the far corner of the largest floor.
fn fits_narrow(profile: Profile, sizes: Sizes) -> Bool {
  diagonal = F32(sizes.tile_width.round_up(lanes)).hypot(F32(sizes.tile_height))
  (diagonal + 1.0) * profile.micrometers_per_mm() + 2.0 <= F32(max_narrow)
}

fn run_in<T: Lane + Plain>(floor: Floor, funnels: [Funnel], sizes: Sizes) -> List<Trial> {
  families = by_profile(funnels)
  var grid = Grid<T>.new(floor, sizes.band)
  var trials = List.filled(funnels.size, Trial { least: Int.max_value(), volume: 0 })
  for first_row in 0..=floor.length() by grid.rows_per_band() {
    grid.fill_band(floor, first_row)
    for edit trial in trials { trial.volume += grid.volume }

    // Tiles near the grate have the most visits. Starting with them lets the cores finish together.
    var tasks = families.flat_map(family => tasks_for(family, funnels, grid, sizes))
    tasks.sort_by_int(task => task.tile.x.from + task.tile.y.from)
    for findings in parallel.map(tasks, task => task.run(funnels, grid)) {
      for finding in findings {
        edit trial = trials[finding.drain]
        trial.least = min(trial.least, finding.least)
        trial.volume += finding.volume
      }
    }
  }

  // So far, the depths are those of beds whose drains are level with the grid's top.
  for edit trial in trials {
    trial.least -= grid.top
    trial.volume -= 4 * floor.width() * floor.length() * grid.top
  }

  trials
}

// Groups the funnels' indexes into families that can share a table of rises.
fn by_profile(funnels: [Funnel]) -> List<List<Size>> {
  indexes: List<Size> = List.filled_by(funnels.size, index => index)
  indexes.group_by(index => funnels[index].profile).values()
}

// One core's work: a tile of a family's table, laid around each of that family's drains.
data Task { family: [Size], tile: Tile }

// A band's findings are all held at once, so they're kept small.
data Finding { drain: u32, least: i32, volume: Int }

// Cuts up the part of a family's table that the grid's band needs.
fn tasks_for<T: Lane + Plain>(
  family: [Size],
  funnels: [Funnel],
  grid: Grid<T>,
  sizes: Sizes,
) -> List<Task> {
  from family

  var furthest_x = 0, nearest_y = Int.max_value(), furthest_y = 0
  for index in family {
    funnel = funnels[index]
    furthest_x = max(furthest_x, reach(funnel.left, funnel.right, grid.width))
    nearest_y = min(nearest_y, max(funnel.back - grid.last_row, grid.first_row - funnel.front))
    furthest_y = max(furthest_y, max(funnel.back - grid.first_row, grid.last_row - funnel.front))
  }

  var tasks = List<Task>()
  for x in 0..=furthest_x by sizes.tile_width {
    for y in max(nearest_y, 0)..=furthest_y by sizes.tile_height {
      tile = Tile {
        x: Gaps { from: x, to: min(x + sizes.tile_width, furthest_x + 1) },
        y: Gaps { from: y, to: min(y + sizes.tile_height, furthest_y + 1) },
      }

      tasks.push(Task { family, tile })
    }
  }

  tasks
}

fn Task.run<T: Lane + Plain>(self, funnels: [Funnel], grid: Grid<T>) -> List<Finding> {
  var visits = List<Visit>()
  for index in @family {
    visit.add_visits(edit visits, grid, @tile, index, funnels[index])
  }

  if visits.is_empty() { return [] }

  table = RiseTable<T>.new(funnels[@family[0]].profile, visit.part_needed(visits, grid, @tile))
  visit.find_least(edit visits, grid, table)
  visit.find_volumes(edit visits, grid, table)
  visits.map(done => Finding { drain: u32(done.drain), least: done.least, volume: done.volume })
}
