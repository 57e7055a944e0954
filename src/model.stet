// What the tiles, bands and scans are proved to work out, put in terms of single grid points. None
// of this is built. A trial bed has its drain at height 0.
import ./drain { Funnel }
import ./floor { Floor }

pub spec fn trial_depth(floor: Floor, funnel: Funnel, x: Int, y: Int) -> Int {
  funnel.profile.rise_by(funnel.gap_x(x), funnel.gap_y(y)) - floor.old_height(x, y)
}

// A point where a bed is as thin as it gets.
pub spec fn thinnest_point(floor: Floor, funnel: Funnel) -> (Int, Int) {
  opaque

  claim floor.has_point(result.0, result.1)
  claim every y in 0..floor.length() + 1 {
    every x in 0..floor.width() + 1 {
      trial_depth(floor, funnel, result.0, result.1) <= trial_depth(floor, funnel, x, y)
    }
  }

  var best = (0, 0)
  for y in 0..floor.length() + 1 {
    for x in 0..floor.width() + 1 {
      if trial_depth(floor, funnel, x, y) < trial_depth(floor, funnel, best.0, best.1) {
        best = (x, y)
      }
    }
  }

  best
}

pub spec fn least_depth(floor: Floor, funnel: Funnel) -> Int {
  (x, y) = thinnest_point(floor, funnel)
  trial_depth(floor, funnel, x, y)
}
