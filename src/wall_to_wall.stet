// A channel from wall to wall, at a slope in whole tenths of a percent, has to get the answer of
// exact arithmetic. Its depth is bilinear between the lines of measurements and the channel's
// edges, so it's least where two of those cross. Its rises are exact, and so is the old floor at a
// measurement. That leaves the crossings on its edges, where the floor mustn't be rounded down.
import ./floor { Floor }
import ./funnel { Funnel }
import ./units { Position }

// Whether such a channel has an edge at this point, and a line of measurements crosses it there.
spec fn is_crossing(floor: Floor, funnel: Funnel, x: Position, y: Position) -> Bool {
  funnel.profile.slope.units % 10 == 0
    and if funnel.left == 0 and funnel.right == floor.width() {
      floor.x.has(x) and (y == funnel.back or y == funnel.front)
    } else {
      funnel.back == 0
        and funnel.front == floor.length()
        and floor.y.has(y)
        and (x == funnel.left or x == funnel.right)
    }
}

spec fn is_over_at(floor: Floor, x: Position, y: Position, height: Int) -> Bool {
  opaque

  floor.has_point(x, y) and floor.on_paper(x, y).is_over(height)
}

// Whether the old floor is above a height, on paper, at one of those crossings.
pub spec fn is_floor_over(floor: Floor, funnel: Funnel, height: Int) -> Bool {
  opaque

  any x: Position {
    any y: Position {
      is_crossing(floor, funnel, x, y) and is_over_at(floor, x, y, height)
    }
  }
}

// Returns the old floor's greatest height at those crossings, rounded up. Other drains have none.
pub fn highest_floor(floor: Floor, funnel: Funnel) -> Int? {
  claim every height: Int {
    is_floor_over(floor, funnel, height) == (result is some(highest) and highest > height)
  }

  if funnel.profile.slope.units % 10 != 0 { return none }
  if funnel.left == 0 and funnel.right == floor.width() {
    highest_of(floor, floor.x, [funnel.back, funnel.front])
  } else if funnel.back == 0 and funnel.front == floor.length() {
    highest_of(floor, [funnel.left, funnel.right], floor.y)
  } else {
    none
  }
}

fn highest_of(floor: Floor, xs: [Position], ys: [Position]) -> Int {
  require not xs.is_empty(), not ys.is_empty()
  claim every height: Int {
    (result > height) == any x in xs {
      any y in ys { is_over_at(floor, x, y, height) }
    }
  }

  var highest = floor.height_rounded_up(xs[0], ys[0])
  for x in xs {
    for y in ys { highest = max(highest, floor.height_rounded_up(x, y)) }
  }

  highest
}

// The crossings are all under the grate.
pub proof fn is_under_grate(floor: Floor, funnel: Funnel, height: Int) {
  claim if is_floor_over(floor, funnel, height) {
    any y in 0..floor.length() + 1 {
      any x in 0..floor.width() + 1 {
        funnel.gap_x(x) == 0 and funnel.gap_y(y) == 0 and floor.on_paper(x, y).is_over(height)
      }
    }
  }
}
