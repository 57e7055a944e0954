import ./samples

const round_grate = Grate.round(Circle { x: 500, y: 400, diameter: 100 })
const channel_grate = Grate.channel(Rectangle { x: (100, 900), y: (0, 70) })

// The distance in millimeters to the nearest part of the grate.
fn distance_to(grate: Grate, x: Int, y: Int) -> F64 {
  match grate {
    :round(circle) => {
      max(F64(x - circle.x).hypot(F64(y - circle.y)) - F64(circle.diameter) / 2.0, 0.0)
    }
    :channel(rectangle) => {
      nearest_x = x.clamp(rectangle.x.0, rectangle.x.1)
      nearest_y = y.clamp(rectangle.y.0, rectangle.y.1)
      F64(x - nearest_x).hypot(F64(y - nearest_y))
    }
  }
}

test "a round drain's surface is a cone that starts at its rim" {
  funnel = Funnel(round_grate, 2)
  expect funnel.rise_at(500, 400) == 0
  expect funnel.rise_at(550, 400) == 0
  expect funnel.rise_at(551, 400) == 20
  expect funnel.rise_at(200, 0) == 9000
}

test "a channel's surface is a plane in front of it, and curves around its ends" {
  funnel = Funnel(channel_grate, 2.08)
  expect funnel.rise_at(900, 70) == 0
  expect funnel.rise_at(each(100, 500, 900), 1070) == 20_800
  expect funnel.rise_at(960, 150) == 2080
}

// The rise is rounded to a micrometer, and an F32 is good for about seven digits.
test "the rise is the slope times the distance" (
  grate: Grate,
  slope: Slope,
  x: Position,
  y: Position,
) {
  exact = distance_to(grate, x, y) * F64(slope) * 10.0
  expect (F64(Funnel(grate, slope).rise_at(x, y)) - exact).abs() <= 0.5 + 0.15 * F64(slope)
}

test "the furthest corner at the steepest slope is below the largest rise" {
  funnel = Funnel(:round(Circle { x: 0, y: 0, diameter: 1 }), 100)
  expect 42_425_900 < funnel.rise_at(units.max_side, units.max_side) < 42_425_915
}

test "water never has to run uphill on its way to the grate" (_seed: u8) {
  floor = samples.any_floor()
  funnel = Funnel(samples.any_grate(floor), samples.any_slope())
  for y in 0..=floor.length() {
    for x in 0..=floor.width() {
      next_x = x + (x.clamp(funnel.left, funnel.right) - x).sign()
      next_y = y + (y.clamp(funnel.back, funnel.front) - y).sign()
      expect funnel.rise_at(next_x, y) <= funnel.rise_at(x, y)
      expect funnel.rise_at(x, next_y) <= funnel.rise_at(x, y)
    }
  }
}

test "a grate may touch a wall, but not cross it" {
  expect round_grate.fits(550, 450)
  expect not round_grate.fits(549, 450)
  expect not round_grate.fits(550, 449)
  expect not Grate.round(Circle { x: 50, y: 400, diameter: 101 }).fits(900, 900)
  expect not Grate.round(Circle { x: 400, y: 50, diameter: 101 }).fits(900, 900)
  expect channel_grate.fits(900, 70)
  expect not channel_grate.fits(899, 70)
  expect not channel_grate.fits(900, 69)
}
