// How a drain gets its height. It keeps its own, if it has one, and otherwise it's set at the
// lowest whole tenth of a millimeter that leaves the minimum thickness everywhere.
//
// The trial bed's least depth says how low that is, with one exception. A channel from wall to
// wall, at a slope in whole tenths of a percent, has to get the answer of exact arithmetic, but the
// grid has the old floor to the nearest micrometer. A floor that's 0.4004 mm high is taken as 0.4,
// which would set the channel a tenth too low.
//
// Such a bed's depth is bilinear between the lines of measurements and the channel's edges, so it's
// least where two of those cross. Its rises are exact, and so is the old floor at a measurement.
// That leaves the crossings on the channel's edges, so the floor there is also taken as it is on
// paper.
import ./floor { Floor }
import ./funnel { Funnel }
import ./job { Drain, Job, Name }
import ./model
import ./trial { Trial }
import ./units { Millimeters, Position, micrometers, rounded_up }

// A drain whose height would leave its mortar thinner than the minimum, and the least that
// wouldn't.
pub data TooLow { name: Name, least_height: Millimeters }

// Whether a surface that rose from this height, in micrometers, would leave the mortar too thin
// somewhere.
pub spec fn is_too_thin(funnel: Funnel, job: Job, height: Int) -> Bool {
  minimum = job.mortar.min_thickness.units * 100
  is_floor_over(job.floor, funnel, height - minimum) or any y in 0..job.floor.length() + 1 {
    any x in 0..job.floor.width() + 1 {
      height + funnel.rise_at(x, y) - job.floor.height_at(x, y) < minimum
    }
  }
}

pub spec fn is_too_low(funnel: Funnel, job: Job, drain: Drain) -> Bool {
  drain.height is some(height) and is_too_thin(funnel, job, height.units * 100)
}

// Whether this height, in micrometers, is the one that a drain should get.
pub spec fn is_right(height: Int, funnel: Funnel, job: Job, drain: Drain) -> Bool {
  not is_too_thin(funnel, job, height)
    and if drain.height is some(own) {
      height == own.units * 100
    } else {
      height % 100 == 0 and is_too_thin(funnel, job, height - 100)
    }
}

pub fn choose(job: Job, drain: Drain, trial: Trial) -> Millimeters {
  proved require trial.is_right(job.floor)
  claim fails == is_too_low(trial.funnel, job, drain)
  claim if succeeds { is_right(result.units * 100, trial.funnel, job, drain) }

  least_height = least_height_for(job, trial)
  height = drain.height else least_height
  if height < least_height { fail TooLow { name: drain.name, least_height } }

  height
}

fn least_height_for(job: Job, trial: Trial) -> Millimeters {
  proved require trial.is_right(job.floor)
  claim every height: Millimeters {
    is_too_thin(trial.funnel, job, height.units * 100) == (height < result)
  }

  prove every y in 0..job.floor.length() + 1 {
    every x in 0..job.floor.width() + 1 {
      trial.funnel.rise_at(x, y) - job.floor.height_at(x, y) >= trial.least_depth
    }
  } by {
    model.is_trial_depth(job.floor, trial.funnel, x, y)
  }

  // With its drain at this height, the bed would just touch the old floor.
  var touching = -trial.least_depth
  if highest_crossing(job.floor, trial.funnel) is some(highest) {
    touching = max(touching, highest)
  }

  rounded_up(touching + micrometers(job.mortar.min_thickness))
}

// Whether a channel from wall to wall has an edge at this point, and a line of measurements crosses
// it there.
spec fn is_crossing(floor: Floor, funnel: Funnel, x: Position, y: Position) -> Bool {
  funnel.profile.slope.units % 10 == 0
    and if funnel.left == 0 and funnel.right == floor.width() {
      floor.x.has(x) and (y == funnel.back or y == funnel.front)
    } else {
      funnel.back == 0
        and funnel.front == floor.length()
        and floor.y.has(y)
        and (x == funnel.left or x == funnel.right)
    }
}

spec fn is_over_at(floor: Floor, x: Position, y: Position, height: Int) -> Bool {
  opaque

  floor.has_point(x, y) and floor.on_paper(x, y).is_over(height)
}

// Whether the old floor is above a height, on paper, at one of those crossings.
spec fn is_floor_over(floor: Floor, funnel: Funnel, height: Int) -> Bool {
  opaque

  any x: Position {
    any y: Position {
      is_crossing(floor, funnel, x, y) and is_over_at(floor, x, y, height)
    }
  }
}

// Returns the old floor's greatest height at those crossings, rounded up. Other drains have none.
fn highest_crossing(floor: Floor, funnel: Funnel) -> Int? {
  claim every height: Int {
    is_floor_over(floor, funnel, height) == (result is some(highest) and highest > height)
  }

  if funnel.profile.slope.units % 10 != 0 { return none }
  if funnel.left == 0 and funnel.right == floor.width() {
    highest_of(floor, floor.x, [funnel.back, funnel.front])
  } else if funnel.back == 0 and funnel.front == floor.length() {
    highest_of(floor, [funnel.left, funnel.right], floor.y)
  } else {
    none
  }
}

fn highest_of(floor: Floor, xs: [Position], ys: [Position]) -> Int {
  require not xs.is_empty(), not ys.is_empty()
  claim every height: Int {
    (result > height) == any x in xs {
      any y in ys { is_over_at(floor, x, y, height) }
    }
  }

  var highest = floor.height_rounded_up(xs[0], ys[0])
  for x in xs {
    for y in ys { highest = max(highest, floor.height_rounded_up(x, y)) }
  }

  highest
}

// The crossings are all under the grate.
pub proof fn is_under_grate(floor: Floor, funnel: Funnel, height: Int) {
  claim if is_floor_over(floor, funnel, height) {
    any y in 0..floor.length() + 1 {
      any x in 0..floor.width() + 1 {
        funnel.gap_x(x) == 0 and funnel.gap_y(y) == 0 and floor.on_paper(x, y).is_over(height)
      }
    }
  }
}
