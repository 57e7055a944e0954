// A job's whole report, worked out a point at a time, for drawn_jobs.stet. Its tables aren't lined
// up. All that it shares with the program is the floor's height and the bed's rise at one point.
import parallel
import ../src/doorway { Wall }
import ../src/funnel { Funnel }
import ../src/grate { Grate, Walls }
import ../src/job { Drain, Job }
import ../src/units { Position }

// Heights and depths are in micrometers, and the volume is in quarters of a square millimeter by a
// micrometer.
data PlainBed {
  drain: Drain,
  funnel: Funnel,
  least_height: Int,
  drain_height: Int,
  least_depth: Int,
  greatest_depth: Int,
  doorway_height: Int,
  volume: Int,
  steepest: Int,  // in hundredths of a percent
}

fn design(job: Job, old_heights: [List<i32>], drain: Drain) -> PlainBed {
  (width, length) = (job.floor.width(), job.floor.length())
  funnel = if drain.level_edge {
    Funnel.with_level_edge(drain.grate.value, job.slope_percent, Walls { width, length })
  } else {
    Funnel(drain.grate.value, job.slope_percent)
  }

  var least = Int.max_value(), greatest = Int.min_value(), doorway = Int.min_value(), volume = 0
  for y, row in old_heights {
    for x, old_height in row {
      rise = Int(funnel.rise_at(x, y))
      (least, greatest) = (min(least, rise - old_height), max(greatest, rise - old_height))
      squares = (Int(x > 0) + Int(x < width)) * (Int(y > 0) + Int(y < length))
      volume += squares * rise

      (is_at_wall, along) = match job.doorway.wall {
        :back => (y == 0, x)
        :front => (y == length, x)
        :left => (x == 0, y)
        :right => (x == width, y)
      }

      if is_at_wall and job.doorway.opening.0 <= along <= job.doorway.opening.1 {
        doorway = max(doorway, rise)
      }
    }
  }

  needed = job.mortar.min_thickness.units * 100 + max(-least, highest_on_paper(job, drain))
  least_height = needed.ceil_div(100) * 100
  lift = if drain.height is some(height) { height.units * 100 } else { least_height }

  PlainBed {
    drain,
    funnel,
    least_height,
    drain_height: lift,
    least_depth: least + lift,
    greatest_depth: greatest + lift,
    doorway_height: doorway + lift,
    volume: volume + 4 * width * length * lift - floor_volume(job),
    steepest: if drain.level_edge { steepest(job, drain) } else { job.slope_percent.units },
  }
}

// With a channel from wall to wall, at a slope in whole tenths, this is the most that the old floor
// is above the bed's rise at any point, with nothing rounded until the end.
fn highest_on_paper(job: Job, drain: Drain) -> Int {
  (xs, ys, heights) = (job.floor.x, job.floor.y, job.floor.heights)
  (across, down, _) = outline(drain.grate.value)
  is_wall_to_wall = across == (0, job.floor.width()) or down == (0, job.floor.length())
  var highest = Int.min_value()
  if not is_wall_to_wall or job.slope_percent.units % 10 != 0 { return highest }

  for row in 0..ys.size - 1 {
    for column in 0..xs.size - 1 {
      area = (xs[column + 1] - xs[column]) * (ys[row + 1] - ys[row])
      for y in ys[row]..=ys[row + 1] {
        on_line = [column, column + 1].map(at => {
          heights[row][at].units * (ys[row + 1] - y) + heights[row + 1][at].units * (y - ys[row])
        })

        for x in xs[column]..=xs[column + 1] {
          scaled = on_line[0] * (xs[column + 1] - x) + on_line[1] * (x - xs[column])
          distance = (x - x.clamp(across.0, across.1)).abs() + (y - y.clamp(down.0, down.1)).abs()
          rise = distance * job.slope_percent.units / 10
          highest = max(highest, (100 * scaled).ceil_div(area) - rise)
        }
      }
    }
  }

  highest
}

// Each measurement stands for a quarter of every cell that it's a corner of.
fn floor_volume(job: Job) -> Int {
  var volume = 0
  for row, heights in job.floor.heights {
    for column, height in heights {
      volume += between_neighbors(job.floor.y, row) * between_neighbors(job.floor.x, column)
        * height.units * 100
    }
  }

  volume
}

fn between_neighbors(lines: [Position], at: Size) -> Int {
  lines[min(at + 1, lines.size - 1)] - lines[max(at - 1, 0)]
}

// Counts up to the first slope at which the nearest wall is as high as the furthest corner.
fn steepest(job: Job, drain: Drain) -> Int {
  ((left, right), (back, front), diameter) = outline(drain.grate.value)
  (to_right, to_front) = (job.floor.width() - right, job.floor.length() - front)
  slope = i128(job.slope_percent.units)
  var hundredths = 0
  for to_wall in [left, to_right, back, to_front] {
    for (dx, dy) in [(left, back), (to_right, back), (left, to_front), (to_right, to_front)] {
      // This is `hundredths * (to_wall - radius) >= slope * (hypot(dx, dy) - radius)`, squared.
      for step in [1_000_000, 1000, 1] {
        loop {
          doubled = (hundredths + step - 1) * (2 * to_wall - diameter) + slope * diameter
          if doubled * doubled >= 4 * slope * slope * (dx * dx + dy * dy) { break }
          hundredths += step
        }
      }
    }
  }

  hundredths
}

// If a drain is too low, this returns the message that the job is refused with.
pub fn write(job: Job, spacing: Int) -> Text {
  old_heights = parallel.filled_by(job.floor.length() + 1, y => {
    List.filled_by(job.floor.width() + 1, x => i32(job.floor.height_at(x, y)))
  })

  beds = parallel.map(job.drains, drain => design(job, old_heights, drain))
  for bed in beds {
    if bed.drain_height < bed.least_height {
      return "shower-slope: the drain \"{bed.drain.name}\" is too low for the mortar's minimum "
        + "thickness: its height must be at least {mm(bed.least_height)} mm\n"
    }
  }

  limit = job.doorway.max_height.units * 100
  max_slope = job.max_slope_percent else job.slope_percent
  is_any_level = job.drains.any(drain => drain.level_edge)
  best = beds
    .filter(bed => bed.doorway_height <= limit and bed.steepest <= max_slope.units)
    .sorted_by(bed => (bed.volume, bed.doorway_height))
    .first()

  var text = "Floor {job.floor.width()} x {job.floor.length()} mm, "
  text.add("slope {short(job.slope_percent.text())}%")
  if is_any_level { text.add(" to {short(max_slope.text())}%") }
  text.add(", doorway limit {mm(limit)} mm\n\n")
  text.add("Drain Mortar Bags At doorway {if is_any_level { "Steepest" } else { "" }} Result\n")
  for bed in beds {
    text.add("{bed.drain.name} {liters(bed, 0)} L {bags(job, bed)} {mm(bed.doorway_height)} mm ")
    if is_any_level {
      text.add("{bed.steepest / 100}.{(bed.steepest % 100).zero_pad(2)}% ")
    }

    var faults = List<Text>()
    if bed.doorway_height > limit { faults.push("{mm(bed.doorway_height - limit)} mm too high") }
    if bed.steepest > max_slope.units { faults.push("too steep") }
    if not faults.is_empty() {
      text.add("rejected: {faults.join(", ")}\n")
    } else {
      text.add(if best?.drain.name == bed.drain.name { "recommended\n" } else { "fits\n" })
    }
  }

  and_slope = if is_any_level {
    " and the slope at or below {short(max_slope.text())}%"
  } else {
    ""
  }

  bed = best
    else return text + "\nNo drain keeps the doorway at or below {mm(limit)} mm{and_slope}.\n"
  text + recommendation(job, bed) + guides(job, bed, spacing) + map(job, bed)
}

fn recommendation(job: Job, bed: PlainBed) -> Text {
  waste = job.mortar.waste_percent
  with_waste = "{liters(bed, waste.units)} L with {short(waste.text())}% waste"
  mark = "\nMark the edge at a height of {mm(bed.doorway_height)} mm on every wall."
  """

    Recommended: {bed.drain.name}
    Set the drain at a height of {mm(bed.drain_height)} mm.{if bed.drain.level_edge { mark } else { "" }}
    The mortar is {mm(bed.least_depth / 100 * 100)} to {mm(bed.greatest_depth)} mm deep.
    It takes {liters(bed, 0)} L, or {with_waste}.
    Buy {bags(job, bed).with_noun("bag")} of {short(job.mortar.liters_per_bag.text())} L.

    """
}

fn guides(job: Job, bed: PlainBed, spacing: Int) -> Text {
  (grate_x, grate_y, _) = outline(bed.drain.grate.value)
  (from, to) = job.doorway.opening
  var marks_x: List<Int> = [grate_x.0, grate_x.1], marks_y: List<Int> = [grate_y.0, grate_y.1]
  if job.doorway.wall is :back | :front {
    marks_x.extend([from, to])
  } else {
    marks_y.extend([from, to])
  }

  xs = guide_positions(job.floor.width(), spacing, marks_x)
  var heights = "y \\ x {xs.map(x => "{x}").join(" ")}\n", depths = copy heights
  for y in guide_positions(job.floor.length(), spacing, marks_y) {
    heights.add("{y} {xs.map(x => mm(bed.drain_height + bed.funnel.rise_at(x, y))).join(" ")}\n")
    depths.add("{y} {xs.map(x => mm(depth(job, bed, x, y))).join(" ")}\n")
  }

  "\nGuide heights: the top of the mortar, in mm above your level line\n{heights}"
    + "\nGuide depths: the same points, in mm above the old floor\n{depths}"
}

fn guide_positions(side: Int, spacing: Int, marks: [Int]) -> List<Int> {
  List.filled_by(side + 1, at => at).filter(at => at % spacing == 0 or at == side or marks.has(at))
}

fn map(job: Job, bed: PlainBed) -> Text {
  (width, length) = (job.floor.width(), job.floor.length())
  ((left, right), (back, front), diameter) = outline(bed.drain.grate.value)
  across = max(width, length).ceil_div(60)
  thinnest = bed.least_depth / 100 * 100
  shades = ".:-=+*#@".char_list()
  var step = 1000
  while thinnest + 8 * step <= bed.greatest_depth { step += 1000 }

  var back_wall = "+", front_wall = "+", rows = ""
  for x in 0..width by across {
    back_wall.add(wall(job, :back, x, x + across, "-"))
    front_wall.add(wall(job, :front, x, x + across, "-"))
  }

  for y in 0..length by 2 * across {
    y_end = min(y + 2 * across, length)
    rows.add(wall(job, :left, y, y_end, "|"))
    for x in 0..width by across {
      x_end = min(x + across, width)
      (dx, dy) = (max(max(left - x_end, x - right), 0), max(max(back - y_end, y - front), 0))
      is_drain = (left < x_end and x < right and back < y_end and y < front)
        or 4 * (dx * dx + dy * dy) < diameter * diameter
      shade = (depth(job, bed, (x + x_end) / 2, (y + y_end) / 2) - thinnest) / step
      rows.push_char(if is_drain { 'O' } else { shades[shade] })
    }

    rows.add(wall(job, :right, y, y_end, "|") + "\n")
  }

  var legend = ""
  for index, shade in shades {
    from = thinnest + index * step
    if from > bed.greatest_depth { break }
    legend.add("{shade} {mm(from)} to {mm(min(from + step, bed.greatest_depth))} mm\n")
  }

  "\nDepth map: each character is {across} mm across and {2 * across} mm down\n"
    + "{back_wall}+\n{rows}{front_wall}+\n{legend}O drain\nD doorway\n"
}

fn wall(job: Job, which: Wall, from: Int, to: Int, solid: Str) -> Text {
  opening = job.doorway.opening
  if which == job.doorway.wall and opening.0 < to and from < opening.1 { "D" } else { solid }
}

fn outline(grate: Grate) -> ((Int, Int), (Int, Int), Int) {
  match grate {
    :round(circle) => ((circle.x, circle.x), (circle.y, circle.y), circle.diameter)
    :channel(rectangle) => ((rectangle.x.0, rectangle.x.1), (rectangle.y.0, rectangle.y.1), 0)
  }
}

fn depth(job: Job, bed: PlainBed, x: Int, y: Int) -> Int {
  bed.drain_height + bed.funnel.rise_at(x, y) - job.floor.height_at(x, y)
}

// How many containers of some hundredths of a liter hold a bed and some hundredths of a percent.
fn containers(bed: PlainBed, waste: Int, size: Int) -> Int {
  each_holds = i128(size) * 40_000_000 * 10_000
  Int((i128(bed.volume) * (10_000 + waste) + each_holds - 1) / each_holds)
}

fn bags(job: Job, bed: PlainBed) -> Int {
  containers(bed, job.mortar.waste_percent.units, job.mortar.liters_per_bag.units)
}

fn liters(bed: PlainBed, waste: Int) -> Text {
  hundredths = containers(bed, waste, 1)
  "{hundredths / 100}.{(hundredths % 100).zero_pad(2)}"
}

fn mm(micrometers: Int) -> Text {
  tenths = micrometers.ceil_div(100)
  "{if tenths < 0 { "-" } else { "" }}{tenths.abs() / 10}.{tenths.abs() % 10}"
}

fn short(number: Text) -> Text { number.without_trailing_zeros() }
