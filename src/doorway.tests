import sim
import ./funnel { Funnel }
import ./grate { Circle }
import ./samples

fn Doorway.height_at(self, floor: Floor, bed: Bed, along: Position) -> Int {
  (x, y) = @point(floor, along)
  bed.height_at(x, y)
}

// The grate's rim is 1 mm from its center, and the bed rises 1 mm for each millimeter beyond that.
fn highest_in(wall: Wall, opening: Span) -> Int {
  floor = samples.flat_floor(80, 45)
  funnel = Funnel(:round(Circle { x: 20, y: 15, diameter: 2 }), 100)
  Doorway { wall, opening, max_height: 0 }.highest(floor, samples.design(floor, funnel, 0))
}

test "a doorway is highest at the end that's further from the drain" {
  expect highest_in(:back, (0, 25)) == 24_000
  expect highest_in(:front, (0, 60)) == 49_000
  expect highest_in(:left, (0, 20)) == 24_000
  expect highest_in(:right, (10, 40)) == 64_000
}

test "any doorway's highest point is at one of its ends" (wall: Wall) {
  floor = samples.any_floor()
  designed = samples.design(floor, Funnel(samples.any_grate(floor), samples.any_slope()), 0)
  opening = samples.any_span(if wall is :back | :front { floor.width() } else { floor.length() })
  doorway = Doorway { wall, opening, max_height: 0 }
  at_ends = [opening.0, opening.1].map(along => doorway.height_at(floor, designed, along))
  expect doorway.highest(floor, designed) == at_ends.max()
}

test "a doorway has to fit its own wall" {
  floor = samples.flat_floor(80, 45)
  across = Doorway { wall: each(:back, :front), opening: (0, 80), max_height: 0 }
  along = Doorway { wall: each(:left, :right), opening: (0, 45), max_height: 0 }
  expect across.fits(floor) and not Doorway { ..across, opening: (0, 81) }.fits(floor)
  expect along.fits(floor) and not Doorway { ..along, opening: (0, 46) }.fits(floor)
}
