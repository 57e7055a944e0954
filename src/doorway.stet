// The doorway, and how high a bed stands in it.
import ./bed { Bed }
import ./floor { Floor }
import ./lane { i32_lanes }
import ./units { Level, Position, Span }

// The back wall is at y = 0, and the left wall at x = 0.
pub type Wall = back | front | left | right

// `opening` is in x for the back and front walls, and in y for the others.
pub data Doorway { wall: Wall, opening: Span, max_height: Level }

pub fn Doorway.fits(self, floor: Floor) -> Bool {
  match @wall {
    :back | :front => @opening.1 <= floor.width()
    :left | :right => @opening.1 <= floor.length()
  }
}

// Whether a grid point is in the opening.
pub spec fn Doorway.has_point(self, floor: Floor, x: Int, y: Int) -> Bool {
  (from, to) = @opening
  match @wall {
    :back => y == 0 and from <= x <= to
    :front => y == floor.length() and from <= x <= to
    :left => x == 0 and from <= y <= to
    :right => x == floor.width() and from <= y <= to
  }
}

// Whether the bed is within the limit all through the opening.
pub spec fn Doorway.admits(self, floor: Floor, bed: Bed) -> Bool {
  every x: Position {
    every y: Position {
      if @has_point(floor, x, y) { bed.height_at(x, y) <= @max_height.units * 100 }
    }
  }
}

// Whether this is the bed's greatest height in the opening.
pub spec fn Doorway.peaks_at(self, floor: Floor, bed: Bed, height: Int) -> Bool {
  (every x: Position {
    every y: Position {
      if @has_point(floor, x, y) { bed.height_at(x, y) <= height }
    }
  })
    and any x: Position {
      any y: Position { @has_point(floor, x, y) and bed.height_at(x, y) == height }
    }
}

// Returns the grid point at a position along the doorway's wall.
pub fn Doorway.point(self, floor: Floor, along: Position) -> (Position, Position) {
  match @wall {
    :back => (along, 0)
    :front => (along, floor.length())
    :left => (0, along)
    :right => (floor.width(), along)
  }
}

// Returns the bed's greatest height in the opening, in micrometers.
pub simd fn Doorway.highest(self, floor: Floor, bed: Bed) -> Int {
  claim @peaks_at(floor, bed, result)

  (from, to) = @opening
  (x, y) = @point(floor, from)
  rise = if @wall is :back | :front {
    greatest(from, to, along => bed.funnel.rise_at(along, y))
  } else {
    greatest(from, to, along => bed.funnel.rise_at(x, along))
  }

  prove any along in from..to + 1 {
    (peak_x, peak_y) = @point(floor, along)
    @has_point(floor, peak_x, peak_y) and bed.height_at(peak_x, peak_y) == bed.drain_height + rise
  }

  bed.drain_height + rise
}

// Takes the points a whole vector at a time, and then the few that are left.
inline fn greatest(from: Position, to: Position, rise_at: pure fn(Position) -> i32) -> i32 {
  require from <= to
  claim every along in from..to + 1 { rise_at(along) <= result }
  claim any along in from..to + 1 { rise_at(along) == result }

  var best = rise_at(from), at: Size = from
  spec var best_at: Int = from
  while at + i32_lanes <= to {
    invariant every done in from..at { rise_at(done) <= best }
    invariant from <= best_at <= to and rise_at(best_at) == best

    var rises = [i32(0); i32_lanes]
    for k in 0..i32_lanes { rises[k] = rise_at(at + k) }
    prove every along in at..at + i32_lanes { rises[along - at] == rise_at(along) }

    for k in 0..i32_lanes {
      invariant every done in from..at + k { rise_at(done) <= best }
      invariant from <= best_at <= to and rise_at(best_at) == best

      spec best_at = if rises[k] > best { at + k } else { best_at }
      best = max(best, rises[k])
    }

    at += i32_lanes
  }

  for next in at..to + 1 {
    invariant every done in from..next { rise_at(done) <= best }
    invariant from <= best_at <= to and rise_at(best_at) == best

    rise = rise_at(next)
    spec best_at = if rise > best { next } else { best_at }
    best = max(best, rise)
  }

  best
}
