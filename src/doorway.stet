// The doorway, and how high a bed stands in it.
import ./bed { Bed }
import ./floor { Floor }
import ./units { Level, Position, Span }

// The back wall is at y = 0, and the left wall at x = 0.
pub type Wall = back | front | left | right

// `opening` is in x for the back and front walls, and in y for the others.
pub data Doorway { wall: Wall, opening: Span, max_height: Level }

pub fn Doorway.fits(self, floor: Floor) -> Bool {
  match @wall {
    :back | :front => @opening.1 <= floor.width()
    :left | :right => @opening.1 <= floor.length()
  }
}

// Returns the grid point at a position along the doorway's wall.
pub fn Doorway.point(self, floor: Floor, along: Position) -> (Position, Position) {
  match @wall {
    :back => (along, 0)
    :front => (along, floor.length())
    :left => (0, along)
    :right => (floor.width(), along)
  }
}

pub fn Doorway.height_at(self, floor: Floor, bed: Bed, along: Position) -> Int {
  (x, y) = @point(floor, along)
  bed.height_at(x, y)
}

// Returns the bed's greatest height in the opening, in micrometers.
pub fn Doorway.highest(self, floor: Floor, bed: Bed) -> Int {
  claim every along in @opening.0..@opening.1 + 1 { @height_at(floor, bed, along) <= result }
  claim any along in @opening.0..@opening.1 + 1 { @height_at(floor, bed, along) == result }

  var highest = @height_at(floor, bed, @opening.0)
  for along in @opening.0..@opening.1 + 1 { highest = max(highest, @height_at(floor, bed, along)) }
  highest
}
