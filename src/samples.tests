// Rooms for the other modules' tests.
import sim
import ./bed { Bed, Thickness }
import ./floor { Floor }
import ./funnel { Funnel }
import ./grate { Circle, Grate, Rectangle, Walls }
import ./tiling { Sizes }
import ./trial
import ./units { Level, Millimeters, Percent, Position, Slope, Span }

pub fn flat_floor(width: Position, length: Position) -> Floor {
  Floor { x: [0, width], y: [0, length], heights: [[0, 0], [0, 0]] }
}

// The lowest bed of a shape that's at least `minimum` thick, to the micrometer.
pub fn design(floor: Floor, funnel: Funnel, minimum: Thickness) -> Bed {
  design_all(floor, [funnel], minimum)[0]
}

pub fn design_all(
  floor: Floor,
  funnels: [Funnel],
  minimum: Thickness,
  sizes: Sizes = Sizes {},
) -> List<Bed> {
  trial.lay_all(floor, funnels, sizes)
    .map(laid => Bed(laid, floor, minimum.units * 100 - laid.least_depth))
}

pub fn bed_at(floor: Floor, funnel: Funnel, drain_height: Millimeters) -> Bed {
  Bed(trial.lay_all(floor, [funnel])[0], floor, drain_height.units * 100)
}

// A floor that's small enough to check at every point, with rows that fill several vectors.
pub fn any_floor() -> Floor {
  x = any_lines(25)
  y = any_lines(4)
  heights = y.map(_ => x.map(_ => any_level()))
  Floor { x, y, heights }
}

// A wider floor at any level, whose heights are close enough together for Narrows, or just too far.
pub fn any_even_floor(span_x: Int = 50, span_y: Int = 6) -> Floor {
  x = any_lines(span_x)
  y = any_lines(span_y)
  lowest = Sim.below(19_600) - 10_000
  heights = y.map(_ => x.map(_ => {
    above = sim.one_of([Sim.below(328), 0, 327, Sim.below(329)])
    level(lowest + above)
  }))

  Floor { x, y, heights }
}

// A floor that often takes several tiles of the real size, across it or down it.
pub fn any_large_floor() -> Floor {
  (span_x, span_y) = sim.one_of([(2500, 8), (25, 500), (150, 200)])
  any_even_floor(span_x, span_y)
}

fn level(tenths: Int) -> Level { Millimeters.units(tenths) }

fn any_lines(longest_span: Int) -> List<Position> {
  var lines: List<Position> = [0]
  for span in 0..1 + Sim.below(3) { lines.push(lines[span] + 1 + Sim.below(longest_span)) }
  lines
}

fn any_level() -> Level {
  Millimeters.units(sim.one_of([Sim.below(21) - 10, Sim.below(20_001) - 10_000]))
}

// A grate that's centered on the floor somewhere, though a round one may overlap a wall.
pub fn any_grate(floor: Floor) -> Grate {
  if Sim.below(2) == 0 {
    return :channel(Rectangle { x: any_span(floor.width()), y: any_span(floor.length()) })
  }

  x = Sim.below(floor.width() + 1)
  y = Sim.below(floor.length() + 1)
  :round(Circle { x, y, diameter: 1 + Sim.below(6) })
}

// A grate that touches no wall, if the floor has room for one.
pub fn any_clear_grate(floor: Floor) -> Grate? {
  (width, length) = (floor.width(), floor.length())
  if min(width, length) < 2 { return none }
  if min(width, length) > 2 and Sim.below(2) == 0 {
    (x, y) = (any_span(width - 2), any_span(length - 2))
    return :channel(Rectangle { x: (x.0 + 1, x.1 + 1), y: (y.0 + 1, y.1 + 1) })
  }

  (x, y) = (1 + Sim.below(width - 1), 1 + Sim.below(length - 1))
  widest = 2 * min(min(x, width - x), min(y, length - y)) - 1
  :round(Circle { x, y, diameter: sim.one_of([widest, 1 + Sim.below(widest)]) })
}

pub fn walls_of(floor: Floor) -> Walls { Walls { width: floor.width(), length: floor.length() } }

// This has a level edge, unless the floor is too narrow for one.
pub fn any_level_funnel(floor: Floor, slope: Slope) -> Funnel {
  grate = any_clear_grate(floor) else return Funnel(any_grate(floor), slope)
  Funnel.with_level_edge(grate, slope, walls_of(floor))
}

pub fn any_span(side: Position) -> Span {
  from = Sim.below(side)
  (from, from + 1 + Sim.below(side - from))
}

pub fn any_slope() -> Slope {
  Percent.units(sim.one_of([1, 200, 208, 1 + Sim.below(10_000)]))
}
