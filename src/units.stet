// The grid has a point at every millimeter, so a position is also an index into it. People give
// heights in tenths of a millimeter, and the program works them out in whole micrometers.

// Far larger than any shower, and small enough for a height to fit in a 32-bit vector lane.
pub const max_side = 30_000

// Millimeters from the left wall (x) or the back wall (y).
pub type Position = Int where 0 <= it <= max_side

// A stretch along x or y, with both of its ends.
pub type Span = (Position, Position) where it.0 < it.1, "must go from a lower position to a higher"

pub type Millimeters = Decimal(1)

// A height above the level line that the homeowner measured from. It's negative below that line.
pub type Level = Millimeters where -1000 <= it <= 1000

// A Level in micrometers.
pub type Height = i32 where -1_000_000 <= it <= 1_000_000

pub fn micrometers(level: Level) -> Height { i32(level.units * 100) }

expect micrometers(-12.5) == -12_500

pub type Percent = Decimal(2)
pub type Slope = Percent where 0.01 <= it <= 100

// A height in micrometers that hasn't been rounded. It's `scaled / scale`.
pub spec data Fraction { scaled: Int, scale: Int }

pub spec fn Fraction.plus(self, whole: Int) -> Fraction {
  Fraction { scaled: @scaled + whole * @scale, scale: @scale }
}

pub spec fn Fraction.is_over(self, whole: Int) -> Bool { @scaled > whole * @scale }

// Whether this is the nearest whole number, or the even one of two that are as near.
pub spec fn Fraction.rounds_to(self, whole: Int) -> Bool {
  twice_off = 2 * (whole * @scale - @scaled).abs()
  twice_off < @scale or (twice_off == @scale and whole % 2 == 0)
}

// Rounds a number that's less than 1 from `below + 1/2`, which leaves two whole numbers to choose
// from. `past_half` has the sign of the number less that half. An exact half goes to the even one.
pub inline fn nearest(below: i32, past_half: i32) -> i32 {
  require below < i32.max_value()
  claim result == below + Int(past_half > 0 or (past_half == 0 and below % 2 != 0))

  if past_half > -(below & 1) { below + 1 } else { below }
}

expect [nearest(2, -1), nearest(2, 0), nearest(2, 1)] == [2, 2, 3]
expect [nearest(-3, -1), nearest(-3, 0), nearest(-3, 1)] == [-3, -2, -2]

// For printing a height or a depth that's in micrometers.
pub fn rounded_up(height: Int) -> Millimeters {
  // Mortar that's laid to the printed figure is never thinner than planned.
  claim height <= result.units * 100 < height + 100

  // The printed figure is over a limit just when the true one is.
  claim every limit: Level { (result > limit) == (height > limit.units * 100) }

  // A height that was entered is printed just as it was.
  claim every level: Level {
    if height == level.units * 100 { result == level }
  }

  Millimeters.units(height.ceil_div(100))
}

expect rounded_up(20_001) == 20.1
expect rounded_up(-199) == -0.1

// For printing a least depth, which the mortar is then never thinner than.
pub fn rounded_down(depth: Int) -> Millimeters {
  claim result.units * 100 <= depth < result.units * 100 + 100

  Millimeters.units(depth.floor_div(100))
}

expect rounded_down(23_199) == 23.1
expect rounded_down(20_000) == 20

// Volumes are exact. Their unit is a quarter of a square millimeter, one micrometer deep, since a
// grid point in a corner of the floor stands for a quarter of a square millimeter.
pub type Volume = Int where it >= 0
pub const volume_per_liter = 4_000_000_000
