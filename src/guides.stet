// Guide points, where the homeowner sets pegs or strips to screed the mortar to.
part proofs/guides

import unicode
import ./bed { Bed }
import ./doorway { Doorway }
import ./floor { Floor }
import ./units { Position, rounded_up }

// Millimeters between guide points. Any closer, and there'd be no room for a trowel between them.
pub type Spacing = Int where 50 <= it <= units.max_side

// Whether these are, in order, the walls, the landmarks and each multiple of the spacing.
spec fn are_guides(list: [Position], side: Int, spacing: Spacing, landmarks: [Position]) -> Bool {
  (every i in 1..list.size { list[i - 1] < list[i] }) and every at: Position {
    list.has(at) == (at == side or landmarks.has(at) or (at < side and at % spacing == 0))
  }
}

// Whether a table is headed by these positions, and has each point's figure in its row and column.
spec fn tabulates(
  rows: [List<Text>],
  xs: [Position],
  ys: [Position],
  micrometers_at: fn(Position, Position) -> Int,
) -> Bool {
  rows.size == ys.size + 1
    and (every row in rows { row.size == xs.size + 1 })
    and (every i, x in xs { rows[0][i + 1] == "{x}" })
    and every j, y in ys {
      rows[j + 1][0] == "{y}"
        and every i, x in xs { rows[j + 1][i + 1] == "{rounded_up(micrometers_at(x, y))}" }
    }
}

// The printed height, in tenths of a millimeter, of a guide that's on the doorway's wall.
spec fn height_on_wall(floor: Floor, doorway: Doorway, bed: Bed, along: Position) -> Int {
  (x, y) = doorway.point(floor, along)
  rounded_up(bed.height_at(x, y)).units
}

// Whether a straightedge that's laid on two of those guides is within the limit, wherever it
// crosses the opening.
spec fn straightedge_fits(
  floor: Floor,
  doorway: Doorway,
  bed: Bed,
  from: Position,
  to: Position,
) -> Bool {
  every at in max(from, doorway.opening.0)..min(to, doorway.opening.1) + 1 {
    height_on_wall(floor, doorway, bed, from) * (to - at)
        + height_on_wall(floor, doorway, bed, to) * (at - from)
      <= doorway.max_height.units * (to - from)
  }
}

// Whether mortar that's screeded from each guide to the next keeps the doorway within its limit.
spec fn keep_doorway(
  xs: [Position],
  ys: [Position],
  floor: Floor,
  doorway: Doorway,
  bed: Bed,
) -> Bool {
  on_wall = if doorway.wall is :back | :front { xs } else { ys }
  every i in 1..on_wall.size {
    straightedge_fits(floor, doorway, bed, on_wall[i - 1], on_wall[i])
  }
}

// Whether the text has this bed's heights and its depths, each under its own title.
pub spec fn are_for(text: Str, floor: Floor, doorway: Doorway, bed: Bed, spacing: Spacing) -> Bool {
  opaque

  (start, end) = (doorway.point(floor, doorway.opening.0), doorway.point(floor, doorway.opening.1))
  any xs: List<Position> {
    any ys: List<Position> {
      are_guides(xs, floor.width(), spacing, [bed.funnel.left, bed.funnel.right, start.0, end.0])
        and are_guides(ys, floor.length(), spacing, [
          bed.funnel.back,
          bed.funnel.front,
          start.1,
          end.1,
        ])
        and keep_doorway(xs, ys, floor, doorway, bed)
        and any heights: List<List<Text>> {
          any depths: List<List<Text>> {
            tabulates(heights, xs, ys, (x, y) => bed.height_at(x, y))
              and tabulates(depths, xs, ys, (x, y) => bed.depth_at(floor, x, y))
              and text == "{heights_title}\n{lined_up(heights)}\n{depths_title}\n{lined_up(depths)}"
          }
        }
    }
  }
}

const heights_title = "Guide heights: the top of the mortar, in mm above your level line"
const depths_title = "Guide depths: the same points, in mm above the old floor"

pub fn write(floor: Floor, doorway: Doorway, bed: Bed, spacing: Spacing) -> Text {
  proved require doorway.admits(floor, bed)
  claim are_for(result, floor, doorway, bed, spacing)

  // The slope changes direction at the grate, so a straightedge needs guides in line with it. And
  // the bed curves up along a wall, so one that rested outside the doorway would be too high in it.
  (start, end) = (doorway.point(floor, doorway.opening.0), doorway.point(floor, doorway.opening.1))
  xs = positions(floor.width(), spacing, [bed.funnel.left, bed.funnel.right, start.0, end.0])
  ys = positions(floor.length(), spacing, [bed.funnel.back, bed.funnel.front, start.1, end.1])
  proof ends_keep_doorway(xs, ys, floor, doorway, bed)
  heights = tabulate(xs, ys, (x, y) => bed.height_at(x, y))
  depths = tabulate(xs, ys, (x, y) => bed.depth_at(floor, x, y))
  "{heights_title}\n{lined_up(heights)}\n{depths_title}\n{lined_up(depths)}"
}

fn positions(side: Position, spacing: Spacing, landmarks: [Position]) -> List<Position> {
  claim are_guides(result, side, spacing, landmarks)

  var all: List<Position> = [side]
  all.extend(landmarks)
  for step in 0..side.ceil_div(spacing) {
    invariant every at: Position {
      all.has(at)
        == (at == side or landmarks.has(at) or (at / spacing < step and at % spacing == 0))
    }

    all.push(step * spacing)
  }

  all.sort()
  all.dedup()
  all
}

fn tabulate(
  xs: [Position],
  ys: [Position],
  micrometers_at: pure fn(Position, Position) -> Int,
) -> List<List<Text>> {
  claim tabulates(result, xs, ys, micrometers_at)

  var heading: List<Text> = [`y \ x`]
  for x in xs { heading.push("{x}") }

  var rows: List<List<Text>> = [heading]
  for y in ys {
    var row: List<Text> = ["{y}"]
    for x in xs { row.push("{rounded_up(micrometers_at(x, y))}") }
    rows.push(row)
  }

  rows
}

fn lined_up(rows: [List<Text>]) -> Text {
  unicode.format_table(rows, List.filled(rows[0].size, unicode.Align.right))
}
