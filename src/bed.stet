// A mortar bed, with its drain at a known height. All heights and depths here are in micrometers.
import ./floor { Floor }
import ./funnel { Funnel }
import ./model
import ./profile { max_rise }
import ./sweep
import ./trial { Trial }
import ./units { Level, Position, Volume }

pub type Thickness = Level where it >= 0

pub type Bed {
  pub readonly funnel: Funnel,
  pub readonly drain_height: Int where -max_rise - 1_000_000 <= it <= 2_000_000,
  pub readonly least_depth: Size,
  pub readonly volume: Volume,
}

pub spec fn Bed.has_its_least_depth(self, floor: Floor) -> Bool {
  (every y in 0..floor.length() + 1 {
    every x in 0..floor.width() + 1 { @depth_at(floor, x, y) >= @least_depth }
  })
    and any y in 0..floor.length() + 1 {
      any x in 0..floor.width() + 1 { @depth_at(floor, x, y) == @least_depth }
    }
}

pub spec fn Bed.has_its_volume(self, floor: Floor) -> Bool {
  @volume == model.volume(floor, @funnel, @drain_height)
}

// Moves a trial bed's drain to a height, which adds a slab to it or takes one away.
pub fn Bed.new(trial: Trial, floor: Floor, drain_height: Int) -> Bed {
  proved require trial.is_right(floor)
  claim result.funnel == trial.funnel and result.drain_height == drain_height
  claim result.has_its_least_depth(floor) and result.has_its_volume(floor)

  bed = Bed {
    funnel: trial.funnel,
    drain_height,
    least_depth: trial.least_depth + drain_height,
    volume: trial.volume + drain_height * 4 * floor.width() * floor.length(),
  }

  prove every y in 0..floor.length() + 1 {
    every x in 0..floor.width() + 1 {
      bed.depth_at(floor, x, y) == drain_height + model.trial_depth(floor, trial.funnel, x, y)
    }
  } by {
    model.is_trial_depth(floor, trial.funnel, x, y)
  }

  bed
}

pub fn Bed.height_at(self, x: Position, y: Position) -> Int {
  @drain_height + @funnel.rise_at(x, y)
}

pub fn Bed.depth_at(self, floor: Floor, x: Position, y: Position) -> Int {
  @height_at(x, y) - floor.height_at(x, y)
}

// This takes a pass over the grid of its own, since only the recommended bed needs it.
pub fn Bed.greatest_depth(self, floor: Floor) -> Int {
  claim @is_deepest_at(floor, result)

  greatest = sweep.greatest_depth(floor, @funnel)
  prove every y in 0..floor.length() + 1 {
    every x in 0..floor.width() + 1 {
      @depth_at(floor, x, y) == @drain_height + model.trial_depth(floor, @funnel, x, y)
    }
  } by {
    model.is_trial_depth(floor, @funnel, x, y)
  }

  @drain_height + greatest
}

pub spec fn Bed.is_deepest_at(self, floor: Floor, depth: Int) -> Bool {
  (every y in 0..floor.length() + 1 {
    every x in 0..floor.width() + 1 { @depth_at(floor, x, y) <= depth }
  })
    and any y in 0..floor.length() + 1 {
      any x in 0..floor.width() + 1 { @depth_at(floor, x, y) == depth }
    }
}

// A bed's height is its drain's plus its rise, and its depth is measured from the old floor. The
// claims share these two functions with the code, so this pins them down.
pub proof fn heights_and_depths(bed: Bed, floor: Floor, x: Position, y: Position) {
  require floor.has_point(x, y)
  claim bed.height_at(x, y) - bed.drain_height == bed.funnel.rise_at(x, y)
  claim floor.height_at(x, y) + bed.depth_at(floor, x, y) == bed.height_at(x, y)
}
