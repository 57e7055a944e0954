// Lays a trial bed for each drain, with the drain at height 0. Moving a drain changes the depth by
// the same amount at every point, so this one pass over the grid serves for any height.
import ./floor { Floor }
import ./funnel { Funnel }
import ./model
import ./sweep
import ./tiling { Sizes }

// The figures are those of a Bed, but may be negative, since a trial can go below the old floor.
pub data Trial { funnel: Funnel, least_depth: Int, volume: Int }

pub spec fn Trial.is_right(self, floor: Floor) -> Bool {
  @least_depth == model.least_depth(floor, @funnel) and @volume == model.volume(floor, @funnel, 0)
}

pub fn lay_all(floor: Floor, funnels: [Funnel], sizes: Sizes = Sizes {}) -> List<Trial> {
  require funnels.all(funnel => funnel.right <= floor.width() and funnel.front <= floor.length())
  claim result.size == funnels.size
  claim every i, trial in result { trial.funnel == funnels[i] and trial.is_right(floor) }

  tiled = funnels.filter(funnel => funnel.level_edge is none)
  from_tiles = tiling.run(floor, tiled, sizes)
  floor_volume = floor.volume()
  var trials = List<Trial>(), next = 0
  for at, funnel in funnels {
    invariant trials.size == at and 0 <= next <= tiled.size
    invariant tiled[next..] == funnels[at..].filter(later => later.level_edge is none)
    invariant every i, trial in trials { trial.funnel == funnels[i] and trial.is_right(floor) }

    tally = if funnel.level_edge is none {
      prove next < tiled.size and tiled[next] == funnel
      next += 1
      from_tiles[next - 1]
    } else {
      sweep.tally(floor, funnel)
    }

    trials.push(Trial {
      funnel,
      least_depth: tally.least,
      volume: tally.rise_volume - floor_volume,
    })
  }

  trials
}
