// A drain's grate, and where it is in the room.
import json { Json }
import ./units { Position, Span }

pub type Grate = round(Circle) | channel(Rectangle)
pub Grate is Json { tag = :member("shape") }

pub data Circle { x: Position, y: Position, diameter: Diameter }
pub data Rectangle { x: Span, y: Span }
pub type Diameter = Position where it >= 1

// The right wall is at x = `width`, and the front wall at y = `length`.
pub data Walls { width: Position, length: Position }

// Whether the grate is inside the room. It may touch a wall.
pub fn Grate.fits(self, walls: Walls) -> Bool { @clearance(walls) >= 0 }

// Whether there's some floor between the grate and each wall, for a bed to rise over.
pub fn Grate.is_clear_of(self, walls: Walls) -> Bool { @clearance(walls) > 0 }

// The distance to the nearest wall, in half millimeters so that a radius is whole. It's negative if
// the grate crosses that wall.
fn Grate.clearance(self, walls: Walls) -> Int {
  ((left, right), (back, front), diameter) = @outline()
  2 * min(min(left, walls.width - right), min(back, walls.length - front)) - diameter
}

// Either kind of grate is all that's within a radius of a rectangle. This returns that rectangle's
// sides in x and in y, and the diameter. A round grate's rectangle is its center, and a channel's
// diameter is 0.
pub fn Grate.outline(self) -> ((Position, Position), (Position, Position), Position) {
  match self {
    :round(circle) => ((circle.x, circle.x), (circle.y, circle.y), circle.diameter)
    :channel(rectangle) => (rectangle.x, rectangle.y, 0)
  }
}

// Where the water from a point is headed: a round grate's center, or a channel's nearest point.
pub spec fn Grate.outlet_for(self, x: Position, y: Position) -> (Position, Position) {
  match self {
    :round(circle) => (circle.x, circle.y)
    :channel(rectangle) =>
      (x.clamp(rectangle.x.0, rectangle.x.1), y.clamp(rectangle.y.0, rectangle.y.1))
  }
}

// The distance in millimeters to the nearest part of the grate.
pub spec fn Grate.distance_from(self, x: Position, y: Position) -> F64 {
  (outlet_x, outlet_y) = @outlet_for(x, y)
  (dx, dy) = (F64((x - outlet_x).abs()), F64((y - outlet_y).abs()))
  diameter = if self is :round(circle) { Int(circle.diameter) } else { 0 }
  max((dx * dx + dy * dy).sqrt() - F64(diameter) / 2.0, 0.0)
}

// The next grid point on the way to the outlet, going in the direction that has further to go.
pub spec fn Grate.step_from(self, x: Position, y: Position) -> (Position, Position) {
  (outlet_x, outlet_y) = @outlet_for(x, y)
  if (x - outlet_x).abs() >= (y - outlet_y).abs() {
    (x + (outlet_x - x).sign(), y)
  } else {
    (x, y + (outlet_y - y).sign())
  }
}

pub spec fn Grate.furthest_distance(self, walls: Walls) -> F64 {
  (left, back) = @outlet_for(0, 0)
  (right, front) = @outlet_for(walls.width, walls.length)
  @distance_from(
    if left >= walls.width - right { 0 } else { walls.width },
    if back >= walls.length - front { 0 } else { walls.length },
  )
}

// How many times as far again a line has to go, after it passes `at`, to get to 0 or to `side`.
pub spec fn times_further(from: Position, at: Position, side: Position) -> F64 {
  if at == from { return F64(units.max_side) }
  if at < from { F64(at) / F64(from - at) } else { F64(side - at) / F64(at - from) }
}

// The length, from the grate's rim to a wall, of the straight line from a point's outlet through
// it.
pub spec fn Grate.run_through(self, walls: Walls, x: Position, y: Position) -> F64 {
  (from_x, from_y) = @outlet_for(x, y)
  times = min(times_further(from_x, x, walls.width), times_further(from_y, y, walls.length))
  diameter = if self is :round(circle) { Int(circle.diameter) } else { 0 }
  @distance_from(x, y) + times * (@distance_from(x, y) + F64(diameter) / 2.0)
}
