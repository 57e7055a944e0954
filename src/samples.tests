// Rooms for the other modules' tests.
import sim
import ./floor { Floor }
import ./units { Level, Millimeters, Position }

pub fn flat_floor(width: Position, length: Position) -> Floor {
  Floor { x: [0, width], y: [0, length], heights: [[0, 0], [0, 0]] }
}

// A floor that's small enough to check at every point, with rows that fill several vectors.
pub fn any_floor() -> Floor {
  x = any_lines(25)
  y = any_lines(4)
  heights = y.map(_ => x.map(_ => any_level()))
  Floor { x, y, heights }
}

fn any_lines(longest_span: Int) -> List<Position> {
  var lines: List<Position> = [0]
  for span in 0..1 + Sim.below(3) { lines.push(lines[span] + 1 + Sim.below(longest_span)) }
  lines
}

fn any_level() -> Level {
  Millimeters.units(sim.one_of([Sim.below(21) - 10, Sim.below(20_001) - 10_000]))
}
