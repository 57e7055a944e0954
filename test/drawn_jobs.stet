// Runs the built program on drawn jobs of real sizes, and compares each whole report with a plain
// version's. Only the built program runs the vector instructions.
import exec
import io
import random { Rng }
import ../src/job
import ./plain_report

// What a job's drains may have, besides their grates.
type Extras = nothing | level_edges | edges_and_heights

// Each kind of room is drawn `counts` times, for each of the Extras in turn. Its sides are from
// half of these sizes up to them.
table Room | counts: [Int; 3] | width: Int | length: Int {
  tiny     | [60, 60, 60]     | 6          | 6
  // Near a vector's width.
  small    | [100, 100, 130]  | 70         | 70
  shower   | [60, 23, 6]      | 1800       | 1200
  // Several tiles across, or several down.
  wide     | [20, 8, 2]       | 30_000     | 40
  long     | [20, 8, 2]       | 40         | 30_000
  // Most have several bands.
  wet_room | [8, 1, 0]        | 5000       | 4000
}

fn any_job(edit rng: Rng, room: Room, extras: Extras) -> Text {
  (has_level_edges, has_heights) = (extras is not :nothing, extras is :edges_and_heights)
  width = rng.between(room.width / 2, room.width)
  length = rng.between(room.length / 2, room.length)
  (xs, ys) = (any_lines(edit rng, width), any_lines(edit rng, length))

  // In tenths of a millimeter. 327 is the most that fits in 16-bit lanes.
  spread = one_of(edit rng, [0, 20, 200, 327, 328, 5000])
  lowest = rng.between(-10_000, 4000)
  heights = ys.map(_ => {
    row = xs.map(_ => tenths(lowest + one_of(edit rng, [0, spread, rng.between(0, spread)])))
    "[{row.join(", ")}]"
  })

  // In hundredths of a percent. The middle ones are on both sides of where a tile gets narrower.
  slope = one_of(edit rng, [1, 100, 208, 212, 416, 417, 609, 610, rng.between(1, 10_000), 10_000])
  wall = ["back", "front", "left", "right"][rng.below(4)]
  opening = any_span(edit rng, if wall == "back" or wall == "front" { width } else { length })
  thickness = one_of(edit rng, [0, 200, rng.below(500)])

  // A drain at this height is never too low.
  safe = lowest + spread + thickness
  (below_safe, above_safe) = if has_heights {
    (one_of(edit rng, [0, 0, 0, 1, spread]), one_of(edit rng, [0, 3, 30, 400]))
  } else {
    (0, 0)
  }

  limit = min(safe + above_safe + rng.between(0, slope * max(width, length) / 700), 10_000)
  drains = List.filled_by(one_of(edit rng, [1, 3, 12]), index => {
    grate = if has_level_edges and rng.chance(0.7) {
      any_grate(edit rng, width, length, 1) + `, "level_edge": true`
    } else {
      any_grate(edit rng, width, length, 0)
    }

    height = if has_heights and rng.chance(0.7) {
      ", \"height\": {tenths(rng.between(max(safe - below_safe, -10_000), safe + above_safe))}"
    } else {
      ""
    }

    "\{\"name\": \"Drain {index}\", {grate}{height}}"
  })

  var slopes = "\"slope_percent\": {hundredths(slope)}"
  if has_level_edges {
    max_slope = one_of(edit rng, [min(4 * slope, 10_000), rng.between(slope, 10_000), 10_000])
    slopes.add(", \"max_slope_percent\": {hundredths(max_slope)}")
  }

  """
    \{
      "floor": \{"x": {xs}, "y": {ys}, "heights": [{heights.join(", ")}]},
      {slopes},
      "mortar": \{
        "min_thickness": {tenths(thickness)},
        "liters_per_bag": {hundredths(one_of(edit rng, [1, 1250, rng.between(1, 3000)]))},
        "waste_percent": {hundredths(one_of(edit rng, [0, 1000, rng.between(0, 10_000)]))}
      },
      "doorway": \{"wall": "{wall}", "opening": {opening}, "max_height": {tenths(limit)}},
      "drains": [{drains.join(", ")}]
    }
    """
}

// Some lines have close neighbors, which makes humps that only one grid point is on top of.
fn any_lines(edit rng: Rng, side: Int) -> List<Int> {
  var lines: List<Int> = [0, side]
  for _ in 0..rng.below(5) {
    at = rng.between(1, side - 1)
    lines.extend(if rng.chance(0.5) { [at - 1, at, at + 1][..] } else { [at][..] })
  }

  lines.sort()
  lines.dedup()
  lines
}

// If `clear` is 1 and not 0, the grate touches no wall.
fn any_grate(edit rng: Rng, width: Int, length: Int, clear: Int) -> Text {
  if rng.chance(0.5) {
    x = any_span(edit rng, width - 2 * clear).map(at => at + clear)
    y = any_span(edit rng, length - 2 * clear).map(at => at + clear)
    return "\"shape\": \"channel\", \"x\": {x}, \"y\": {y}"
  }

  radius = min(one_of(edit rng, [1, 55]), min(width, length) / 2)
  (x, y) = (rng.between(radius, width - radius), rng.between(radius, length - radius))
  "\"shape\": \"round\", \"x\": {x}, \"y\": {y}, \"diameter\": {2 * radius - max(rng.below(2), clear)}"
}

fn any_span(edit rng: Rng, side: Int) -> List<Int> {
  from = one_of(edit rng, [0, rng.below(side), rng.below(side)])
  [
    from,
    one_of(edit rng, [side, min(from + rng.between(1, 70), side), rng.between(from + 1, side)]),
  ]
}

fn one_of(edit rng: Rng, choices: [Int]) -> Int { choices[rng.below(choices.size)] }

fn tenths(count: Int) -> Text { (F64(count) / 10.0).to_fixed(1) }
fn hundredths(count: Int) -> Text { (F64(count) / 100.0).to_fixed(2) }

fn single_spaced(report: Str) -> List<Text> {
  report.lines().map(line => line.words().list().join(" "))
}

// Returns what's wrong with the program's report on a job, if anything is.
fn mistake_in(source: Str, spacing: Int) -> Text? {
  io.save("job.json", source, durable: false)
  program = Env.get("PROGRAM") else panic("PROGRAM isn't set")
  command = exec.any_program(program, ["job.json", "--guide-spacing", "{spacing}"])
  run = exec.run(command, timeout: 60s)

  plain = plain_report.write(job.read(source), spacing)
  is_refused = plain.starts_with("shower-slope:")
  if run.status
      != :exited(if is_refused { 2 } else if plain.contains("Recommended") { 0 } else { 1 }) {
    return "it ended with {run.status}"
  }

  output = if is_refused { run.unchecked_output + run.error } else { run.unchecked_output }
  (printed, expected) = (single_spaced(output.utf8_lossy()), single_spaced(plain))
  for at, line in expected {
    if printed.get(at) != line {
      return "it printed\n{printed.get(at) else ""}\nand not\n{line}"
    }
  }

  if printed.size > expected.size { "it printed too many lines" } else { none }
}

fn main() -> u8 {
  var rng = random.new(1)
  for extras in Extras.all {
    for room in Room.all {
      for _ in 0..room.counts[Int(extras)] {
        (source, spacing) = (any_job(edit rng, room, extras), rng.between(50, 400))
        if mistake_in(source, spacing) is some(mistake) {
          Console.print("{source}\nOn that job, with guides {spacing} mm apart, {mistake}")
          return 1
        }
      }
    }
  }

  0
}
