// Lays a trial bed for each drain, with the drain at height 0, and works out its depth at every
// grid point. Those depths may be negative. They're in micrometers.
import ./drain { Funnel }
import ./floor { Floor }
import ./grid { Grid, Hollow }
import ./units { Position }

pub data Trial { least: Int, volume: Int }

// How the work is cut up. It changes no answer, so tests pass small sizes to reach the seams.
pub data Sizes { band_bytes: Size = 16 << 20 }

// Returns a trial for each funnel, in order.
pub fn run(floor: Floor, funnels: [Funnel], sizes: Sizes) -> List<Trial> {
  var grid = Grid(floor, sizes.band_bytes)
  var trials = List.filled(funnels.size, Trial { least: Int.max_value(), volume: 0 })
  for first_row in 0..=floor.length() by grid.rows_per_band() {
    grid.fill_band(floor, first_row)
    trials.parallel_each((i, edit trial) => {
      trial.volume += grid.volume
      for y in grid.first_row..=grid.last_row { trial.add_row(grid, funnels[i], y) }
    })
  }

  // So far, the depths are those of beds whose drains are level with the grid's top.
  for edit trial in trials {
    trial.least -= grid.top
    trial.volume -= 4 * floor.width() * floor.length() * grid.top
  }

  trials
}

simd fn Trial.add_row(edit self, floor: Grid, funnel: Funnel, y: Position) {
  hollows: [Hollow] = floor.row(y)[..floor.width + 1]
  var least = i32.max_value(), sum = 0
  for x, hollow in hollows {
    least = min(least, funnel.rise_at(x, y) + hollow)
    sum += funnel.rise_at(x, y)
  }

  @least = min(@least, least)
  at_walls = funnel.rise_at(0, y) + funnel.rise_at(floor.width, y)
  @volume += grid.weight(y, floor.length) * (2 * sum - at_walls)
}
