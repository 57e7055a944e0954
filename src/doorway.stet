// The doorway, and how high a bed stands in it.
import ./bed { Bed }
import ./floor { Floor }
import ./units { Level, Position, Span }

// The back wall is at y = 0, and the left wall at x = 0.
pub type Wall = back | front | left | right

// `opening` is in x for the back and front walls, and in y for the others.
pub data Doorway { wall: Wall, opening: Span, max_height: Level }

pub fn Doorway.fits(self, floor: Floor) -> Bool {
  match @wall {
    :back | :front => @opening.1 <= floor.width()
    :left | :right => @opening.1 <= floor.length()
  }
}

// Returns the grid point at a position along the doorway's wall.
pub fn Doorway.point(self, floor: Floor, along: Position) -> (Position, Position) {
  match @wall {
    :back => (along, 0)
    :front => (along, floor.length())
    :left => (0, along)
    :right => (floor.width(), along)
  }
}

pub fn Doorway.height_at(self, floor: Floor, bed: Bed, along: Position) -> Int {
  (x, y) = @point(floor, along)
  bed.height_at(x, y)
}

// Returns the bed's greatest height in the opening, in micrometers.
pub simd fn Doorway.highest(self, floor: Floor, bed: Bed) -> Int {
  claim every along in @opening.0..@opening.1 + 1 { @height_at(floor, bed, along) <= result }
  claim any along in @opening.0..@opening.1 + 1 { @height_at(floor, bed, along) == result }

  (from, to) = @opening
  (x, y) = @point(floor, from)
  rise = if @wall is :back | :front {
    greatest(from, to, along => bed.funnel.rise_at(along, y))
  } else {
    greatest(from, to, along => bed.funnel.rise_at(x, along))
  }

  bed.drain_height + rise
}

// Takes the points 16 at a time, which makes the compiler use vectors.
inline fn greatest(from: Position, to: Position, rise_at: pure fn(Position) -> i32) -> i32 {
  require from <= to
  claim every along in from..to + 1 { rise_at(along) <= result }
  claim any along in from..to + 1 { rise_at(along) == result }

  var best = rise_at(from), at: Size = from
  spec var best_at: Int = from
  while at + 16 <= to {
    invariant every done in from..at { rise_at(done) <= best }
    invariant from <= best_at <= to and rise_at(best_at) == best

    var rises = [i32(0); 16]
    for k in 0..16 { rises[k] = rise_at(at + k) }

    for k in 0..16 {
      invariant every done in from..at + k { rise_at(done) <= best }
      invariant from <= best_at <= to and rise_at(best_at) == best

      spec best_at = if rises[k] > best { at + k } else { best_at }
      best = max(best, rises[k])
    }

    at += 16
  }

  for next in at..to + 1 {
    invariant every done in from..next { rise_at(done) <= best }
    invariant from <= best_at <= to and rise_at(best_at) == best

    rise = rise_at(next)
    spec best_at = if rise > best { next } else { best_at }
    best = max(best, rise)
  }

  best
}
