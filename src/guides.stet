// Guide points, where the homeowner sets pegs or strips to screed the mortar to.
import unicode
import ./bed { Bed }
import ./floor { Floor }
import ./units { Position, rounded_up }

// Millimeters between guide points. Any closer, and there'd be no room for a trowel between them.
pub type Spacing = Int where 50 <= it <= units.max_side

pub fn write(floor: Floor, bed: Bed, spacing: Spacing) -> Text {
  xs = positions(floor.width(), spacing, [bed.funnel.left, bed.funnel.right])
  ys = positions(floor.length(), spacing, [bed.funnel.back, bed.funnel.front])
  heights = tabulate(xs, ys, (x, y) => bed.height_at(x, y))
  depths = tabulate(xs, ys, (x, y) => bed.depth_at(floor, x, y))
  "Guide heights: the top of the mortar, in mm above your level line\n{heights}\n"
    + "Guide depths: the same points, in mm above the old floor\n{depths}"
}

// The slope changes direction at the grate, so a straightedge needs guides in line with it too.
fn positions(side: Position, spacing: Spacing, at_grate: [Position]) -> List<Position> {
  var all: List<Position> = [side]
  all.extend(at_grate)
  for position in 0..side by spacing { all.push(position) }
  all.sort()
  all.dedup()
  all
}

fn tabulate(xs: [Position], ys: [Position], micrometers_at: fn(Position, Position) -> Int) -> Text {
  var heading: List<Text> = [`y \ x`]
  for x in xs { heading.push("{x}") }

  var rows: List<List<Text>> = [heading]
  for y in ys {
    var row: List<Text> = ["{y}"]
    for x in xs { row.push("{rounded_up(micrometers_at(x, y))}") }
    rows.push(row)
  }

  unicode.format_table(rows, List.filled(xs.size + 1, unicode.Align.right))
}
