// A picture of the mortar's depth, seen from above with the back wall at the top.
import ./bed { Bed }
import ./doorway { Wall }
import ./floor { Floor }
import ./job { Job }
import ./units { Position, Span, rounded_down, rounded_up }

const shades = ['.', ':', '-', '=', '+', '*', '#', '@']
const max_columns = 60

// Each shade stands for `step` micrometers of depth, starting from `thinnest`.
data Bands { thinnest: Size, greatest: Size, step: Size }
  where 0 <= greatest - thinnest < shades.size * step

// Uses the fewest whole millimeters for each shade that reach the greatest depth.
fn Bands.new(thinnest: Size, greatest: Size) -> Bands {
  Bands { thinnest, greatest, step: ((greatest - thinnest) / (1000 * shades.size) + 1) * 1000 }
}

fn Bands.index(self, depth: Size) -> Int { (depth - @thinnest).floor_div(@step) }

// The depths that the legend gives for a shade.
fn Bands.range(self, index: Int) -> (Int, Int) {
  require 0 <= index < shades.size

  from = @thinnest + index * @step
  (from, min(from + @step, @greatest))
}

// Whether the legend has this shade, with a range that has this depth in it.
spec fn Bands.explains(self, shade: Char, depth: Int) -> Bool {
  any index, listed in shades {
    listed == shade and index <= @index(@greatest) and @range(index).0 <= depth <= @range(index).1
  }
}

// Whether the shades start from the bed's least depth as it's printed, and each is the fewest whole
// millimeters that let eight of them reach past its greatest.
spec fn Bands.are_for(self, floor: Floor, bed: Bed) -> Bool {
  @thinnest == rounded_down(bed.least_depth).units * 100
    and bed.is_deepest_at(floor, @greatest)
    and @step % 1000 == 0
    and @thinnest + 8 * (@step - 1000) <= @greatest < @thinnest + 8 * @step
}

// Whether a cell is marked as the drain, or else by a shade for the depth at its middle.
spec fn is_marked(mark: Char, floor: Floor, bed: Bed, bands: Bands, x: Span, y: Span) -> Bool {
  (middle_x, middle_y) = ((x.0 + x.1) / 2, (y.0 + y.1) / 2)
  if bed.funnel.has_grate_in(x, y) {
    mark == 'O'
  } else {
    floor.has_point(middle_x, middle_y)
      and bands.explains(mark, bed.depth_at(floor, middle_x, middle_y))
  }
}

spec fn Picture.is_of(self, floor: Floor, bed: Bed, bands: Bands) -> Bool {
  @marks.size == @rows.size and every j, y in @rows {
    @marks[j].size == @columns.size
      and every i, x in @columns { is_marked(@marks[j][i], floor, bed, bands, x, y) }
  }
}

// Whether the text is a map of this bed, with the legend for its shades.
pub spec fn is_of(text: Str, job: Job, bed: Bed) -> Bool {
  opaque

  any bands: Bands {
    any picture: Picture {
      bands.are_for(job.floor, bed)
        and picture.is_of(job.floor, bed, bands)
        and text == picture.framed(job) + legend(bands)
    }
  }
}

// The floor, cut into cells. `marks[row][column]` is the character for one.
data Picture { cell_width: Int, columns: List<Span>, rows: List<Span>, marks: List<List<Char>> }

pub fn draw(job: Job, bed: Bed, greatest_depth: Int) -> Text {
  proved require bed.has_its_least_depth(job.floor)
  proved require bed.is_deepest_at(job.floor, greatest_depth)
  claim is_of(result, job, bed)

  // A terminal's characters are about twice as tall as they're wide.
  cell_width = max(job.floor.width(), job.floor.length()).ceil_div(max_columns)
  (columns, rows) =
    (cells(job.floor.width(), cell_width), cells(job.floor.length(), 2 * cell_width))
  bands = Bands(rounded_down(bed.least_depth).units * 100, greatest_depth)

  marks = rows.map(y => columns.map(x => mark_at(job.floor, bed, bands, x, y)))
  picture = Picture { cell_width, columns, rows, marks }
  prove picture.is_of(job.floor, bed, bands)
  picture.framed(job) + legend(bands)
}

fn mark_at(floor: Floor, bed: Bed, bands: Bands, x: Span, y: Span) -> Char {
  proved require every at_y in 0..floor.length() + 1 {
    every at_x in 0..floor.width() + 1 {
      bands.thinnest <= bed.depth_at(floor, at_x, at_y) <= bands.greatest
    }
  }

  claim is_marked(result, floor, bed, bands, x, y)

  if bed.funnel.has_grate_in(x, y) { return 'O' }
  shades[bands.index(bed.depth_at(floor, middle(x), middle(y)))]
}

fn Picture.framed(self, job: Job) -> Text {
  var text = "Depth map: each character is {@cell_width} mm across and {2 * @cell_width} mm down\n"
  text.add(end_wall(job, :back, @columns))
  for row, y in @rows {
    text.push_char(wall_mark(job, :left, y))
    for mark in @marks[row] { text.push_char(mark) }
    text.add("{wall_mark(job, :right, y)}\n")
  }

  text + end_wall(job, :front, @columns)
}

// Cuts a side of the floor into cells. The last may be shorter.
fn cells(side: Position, size: Int) -> List<Span> {
  var spans = List<Span>()
  for from in 0..side by size { spans.push((from, min(from + size, side))) }
  spans
}

fn middle(span: Span) -> Position { (span.0 + span.1) / 2 }

fn end_wall(job: Job, wall: Wall, columns: [Span]) -> Text {
  var line = "+"
  for x in columns { line.push_char(wall_mark(job, wall, x)) }
  line + "+\n"
}

fn wall_mark(job: Job, wall: Wall, cell: Span) -> Char {
  (from, to) = job.doorway.opening
  if wall == job.doorway.wall and from < cell.1 and cell.0 < to { return 'D' }
  if wall is :back | :front { '-' } else { '|' }
}

fn legend(bands: Bands) -> Text {
  var text = ""
  for index in 0..=bands.index(bands.greatest) {
    (from, to) = bands.range(index)
    text.add("  {shades[index]}  {rounded_up(from)} to {rounded_up(to)} mm\n")
  }

  text + "  O  drain\n  D  doorway\n"
}
