// A drain is rejected just when it would put the doorway above its limit.
import server/scenarios { CommandResult, run_command }
import ../job_text { with_field, without_field }
import ../main { with_tool }
import ./jobs { at_limits_job, bathroom, small_job }

test "a doorway at its limit is accepted, and bags that just cover the bed are enough"
    with scenarios {
  with_tool(() => {
    result = run_command("-", input: small_job)
    expect result.exit_code == 0
    expect result.stdout.contains("Back   0.54 L     2     24.0 mm  recommended\n")
    expect result.stdout.contains("Buy 2 bags of 0.27 L.\n")
  })
}

test "when every drain is rejected, there's nothing to buy" with scenarios {
  stdout = """
    Floor 100 x 250 mm, slope 2%, doorway limit 23.9 mm

    Drain  Mortar  Bags  At doorway  Result
    Back   0.54 L     2     24.0 mm  rejected: 0.1 mm too high

    No drain keeps the doorway at or below 23.9 mm.

    """
  with_tool(() => {
    expect run_command("-", input: with_field(small_job, "doorway.max_height", "23.9"))
      == CommandResult { exit_code: 1, stdout }
  })
}

const at_limits_report: Str = embed "reports/at_limits.txt"

test "a drain that's exactly at the minimum and the doorway limit is recommended" with scenarios {
  input = each(at_limits_job, without_field(at_limits_job, "drains[0].height"))
  with_tool(() => {
    expect run_command("- --guide-spacing 600", input: input)
      == CommandResult { stdout: at_limits_report }
  })
}

test "a drain is rejected if the bed that rises from its printed height is too high"
    with scenarios {
  stdout = """
    Floor 1500 x 900 mm, slope 2%, doorway limit 34.4 mm

    Drain          Mortar  Bags  At doorway  Result
    Center        41.90 L     4     40.2 mm  rejected: 5.8 mm too high
    Old pipe      46.03 L     5     49.8 mm  rejected: 15.4 mm too high
    Back channel  40.04 L     4     41.2 mm  rejected: 6.8 mm too high
    Left channel  41.64 L     4     34.5 mm  rejected: 0.1 mm too high

    No drain keeps the doorway at or below 34.4 mm.

    """
  source = with_field(bathroom, "doorway.max_height", "34.4")
  input = each(source, with_field(source, "drains[3].height", "20.2"))
  with_tool(() => {
    expect run_command("-", input: input) == CommandResult { exit_code: 1, stdout }
  })
}

const below_line_job = `
  {
    "floor": {
      "x": [0, 400, 800],
      "y": [0, 600],
      "heights": [[-512.0, -509.1, -506.8], [-515.4, -511.1, -510.0]]
    },
    "slope_percent": 2,
    "mortar": {"min_thickness": 25, "liters_per_bag": 12.5, "waste_percent": 10},
    "doorway": {"wall": "front", "opening": [100, 700], "max_height": -460.5},
    "drains": [
      {"name": "Channel", "shape": "channel", "x": [60, 735], "y": [30, 100], "height": -470.5}
    ]
  }
  `

const below_line_report: Str = embed "reports/below_line.txt"

test "a height below the line that puts the doorway at its limit is accepted" with scenarios {
  with_tool(() => {
    expect run_command("- --guide-spacing 600", input: below_line_job)
      == CommandResult { stdout: below_line_report }
  })
}

test "a drain isn't lowered from its height to fit the doorway" with scenarios {
  stdout = """
    Floor 800 x 600 mm, slope 2%, doorway limit -460.5 mm

    Drain     Mortar  Bags  At doorway  Result
    Channel  21.31 L     2   -460.4 mm  rejected: 0.1 mm too high

    No drain keeps the doorway at or below -460.5 mm.

    """
  with_tool(() => {
    expect run_command("-", input: with_field(below_line_job, "drains[0].height", "-470.4"))
      == CommandResult { exit_code: 1, stdout }
  })
}

const square_job = `
  {
    "floor": {"x": [0, 900], "y": [0, 900], "heights": [[0, 0], [0, 0]]},
    "slope_percent": 2,
    "mortar": {"min_thickness": 20, "liters_per_bag": 12.5, "waste_percent": 10},
    "doorway": {"wall": "front", "opening": [150, 750], "max_height": 29.8},
    "drains": [{"name": "Center", "shape": "round", "x": 450, "y": 450, "diameter": 110}]
  }
  `

// Returns the height of a straightedge that's laid on the front wall's guides, in a square_job.
fn straightedge_at(report: Str, x: Int) -> F64 {
  lines = report.lines().map(line => line.words().list())
  heading = lines.first_where(words => words.first() == "y") else panic("it has no guides")
  front = lines.first_where(words => words.first() == "900") else panic("it has no front wall")
  (xs, heights) = (heading[3..].filter_map(Str.to_float), front[1..].filter_map(Str.to_float))
  at = xs.partition_point(guide => guide <= F64(x)) - 1
  heights[at] + (heights[at + 1] - heights[at]) * (F64(x) - xs[at]) / (xs[at + 1] - xs[at])
}

test "a floor that's screeded to the guides is within the doorway's limit" with scenarios {
  with_tool(() => {
    result = run_command("- --guide-spacing {each(300, 600)}", input: square_job)
    expect result.exit_code == 0
    for x in 150..=750 { expect straightedge_at(result.stdout, x) <= 29.8 }
  })
}
