// A picture of the mortar's depth, seen from above with the back wall at the top.
import ./bed { Bed }
import ./doorway { Wall }
import ./job { Job }
import ./units { Position, Span, micrometers, rounded_up }

const shades = ['.', ':', '-', '=', '+', '*', '#', '@']
const max_columns = 60

// Each shade stands for `step` micrometers of depth, starting from the minimum thickness.
data Bands { thinnest: Int, step: Int }

// Uses the fewest whole millimeters for each shade that reach the greatest depth.
fn Bands.new(thinnest: Int, greatest: Int) -> Bands {
  Bands { thinnest, step: ((greatest - thinnest) / (1000 * shades.size) + 1) * 1000 }
}

fn Bands.index(self, depth: Int) -> Int { (depth - @thinnest).floor_div(@step) }

pub fn draw(job: Job, bed: Bed, greatest_depth: Int) -> Text {
  // A terminal's characters are about twice as tall as they're wide.
  cell_width = max(job.floor.width(), job.floor.length()).ceil_div(max_columns)
  columns = cells(job.floor.width(), cell_width)
  bands = Bands(micrometers(job.mortar.min_thickness), greatest_depth)

  var text = "Depth map: each character is {cell_width} mm across and {2 * cell_width} mm down\n"
  text.add(end_wall(job, :back, columns))
  for y in cells(job.floor.length(), 2 * cell_width) {
    text.push_char(wall_mark(job, :left, y))
    for x in columns {
      shade = shades[bands.index(bed.depth_at(job.floor, middle(x), middle(y)))]
      text.push_char(if bed.funnel.has_grate_in(x, y) { 'O' } else { shade })
    }

    text.add("{wall_mark(job, :right, y)}\n")
  }

  text + end_wall(job, :front, columns) + legend(bands, greatest_depth)
}

// Cuts a side of the floor into cells. The last may be shorter.
fn cells(side: Position, size: Int) -> List<Span> {
  var spans = List<Span>()
  for from in 0..side by size { spans.push((from, min(from + size, side))) }
  spans
}

fn middle(span: Span) -> Position { (span.0 + span.1) / 2 }

fn end_wall(job: Job, wall: Wall, columns: [Span]) -> Text {
  var line = "+"
  for x in columns { line.push_char(wall_mark(job, wall, x)) }
  line + "+\n"
}

fn wall_mark(job: Job, wall: Wall, cell: Span) -> Char {
  (from, to) = job.doorway.opening
  if wall == job.doorway.wall and from < cell.1 and cell.0 < to { return 'D' }
  if wall is :back | :front { '-' } else { '|' }
}

fn legend(bands: Bands, greatest_depth: Int) -> Text {
  var text = ""
  for index in 0..=bands.index(greatest_depth) {
    from = bands.thinnest + index * bands.step
    to = min(from + bands.step, greatest_depth)
    text.add("  {shades[index]}  {rounded_up(from)} to {rounded_up(to)} mm\n")
  }

  text + "  O  drain\n  D  doorway\n"
}
