// These tests run the real main on a simulated machine.
import server/scenarios { CommandResult, run_command }
import ./job_text { with_another_drain, with_field, with_fields, without_field }

const bathroom: Str = embed "../examples/bathroom.json"
const bathroom_report: Str = embed "../examples/bathroom.txt"

fn with_tool(scene: fn()) {
  scenarios.run(main, autostart: false, files: [("bathroom.json", bathroom)], scene)
}

test "the example's report, from a file or standard input" with scenarios {
  with_tool(() => {
    expect run_command("bathroom.json") == CommandResult { stdout: bathroom_report }
    expect run_command("-", input: bathroom) == CommandResult { stdout: bathroom_report }
  })
}

const small_job = `
  {
    "floor": {"x": [0, 100], "y": [0, 250], "heights": [[0, 0], [0, 0]]},
    "slope_percent": 2,
    "mortar": {"min_thickness": 20, "liters_per_bag": 0.27, "waste_percent": 0},
    "doorway": {"wall": "front", "opening": [0, 100], "max_height": 24},
    "drains": [{"name": "Back", "shape": "channel", "x": [0, 100], "y": [0, 50]}]
  }
  `

test "a doorway at its limit is accepted, and bags that just cover the bed are enough"
    with scenarios {
  with_tool(() => {
    result = run_command("-", input: small_job)
    expect result.exit_code == 0
    expect result.stdout.contains("Back   0.54 L     2     24.0 mm  recommended\n")
    expect result.stdout.contains("Buy 2 bags of 0.27 L.\n")
  })
}

test "when every drain is rejected, there's nothing to buy" with scenarios {
  stdout = """
    Floor 100 x 250 mm, slope 2%, doorway limit 23.9 mm

    Drain  Mortar  Bags  At doorway  Result
    Back   0.54 L     2     24.0 mm  rejected: 0.1 mm too high

    No drain keeps the doorway at or below 23.9 mm.

    """
  with_tool(() => {
    expect run_command("-", input: with_field(small_job, "doorway.max_height", "23.9"))
      == CommandResult { exit_code: 1, stdout }
  })
}

test "the guides' spacing can be chosen" with scenarios {
  with_tool(() => {
    expect run_command("- --guide-spacing 60", input: small_job).stdout
      .contains(`y \ x     0    60   100`)
    expect run_command("- --guide-spacing 49", input: small_job).exit_code == 2
  })
}

const square_job = `
  {
    "floor": {"x": [0, 900], "y": [0, 900], "heights": [[0, 0], [0, 0]]},
    "slope_percent": 2,
    "mortar": {"min_thickness": 20, "liters_per_bag": 12.5, "waste_percent": 10},
    "doorway": {"wall": "front", "opening": [150, 750], "max_height": 29.8},
    "drains": [{"name": "Center", "shape": "round", "x": 450, "y": 450, "diameter": 110}]
  }
  `

// Returns the height of a straightedge that's laid on the front wall's guides, in a square_job.
fn straightedge_at(report: Str, x: Int) -> F64 {
  lines = report.lines().map(line => line.words().list())
  heading = lines.first_where(words => words.first() == "y") else panic("it has no guides")
  front = lines.first_where(words => words.first() == "900") else panic("it has no front wall")
  (xs, heights) = (heading[3..].filter_map(Str.to_float), front[1..].filter_map(Str.to_float))
  at = xs.partition_point(guide => guide <= F64(x)) - 1
  heights[at] + (heights[at + 1] - heights[at]) * (F64(x) - xs[at]) / (xs[at + 1] - xs[at])
}

test "a floor that's screeded to the guides is within the doorway's limit" with scenarios {
  with_tool(() => {
    result = run_command("- --guide-spacing {each(300, 600)}", input: square_job)
    expect result.exit_code == 0
    for x in 150..=750 { expect straightedge_at(result.stdout, x) <= 29.8 }
  })
}

fn refusal(message: Str) -> CommandResult {
  CommandResult { exit_code: 2, stderr: "shower-slope: {message}\n" }
}

test "a job that can't be read is refused" with scenarios {
  with_tool(() => {
    expect run_command("missing") == refusal(`"missing": no such file or folder`)
    expect run_command("-", input: with_field(small_job, "slope_percent", "0"))
      == refusal(`"slope_percent": must be 0.01 to 100`)

    scenarios.write_file("binary", [0xff, 0xfe])
    expect run_command("binary") == refusal("the job isn't UTF-8 text")
    expect run_command("").exit_code == 2
  })
}

const level_edge: Str = embed "../examples/level_edge.json"
const level_edge_report: Str = embed "../examples/level_edge.txt"

test "the level-edged example's report" with scenarios {
  with_tool(() => {
    expect run_command("- --guide-spacing 600", input: level_edge)
      == CommandResult { stdout: level_edge_report }
  })
}

test "a greatest slope changes nothing if no edge is level" with scenarios {
  with_tool(() => {
    expect run_command("-", input: with_field(bathroom, "max_slope_percent", "2"))
      == CommandResult { stdout: bathroom_report }
  })
}

const level_square_job = `
  {
    "floor": {"x": [0, 910], "y": [0, 710], "heights": [[0, 0], [0, 0]]},
    "slope_percent": 2.1,
    "max_slope_percent": 3.5,
    "mortar": {"min_thickness": 16, "liters_per_bag": 12.5, "waste_percent": 10},
    "doorway": {"wall": "back", "opening": [150, 750], "max_height": 26.5},
    "drains": [
      {"name": "Square", "shape": "channel", "x": [400, 510], "y": [300, 410], "level_edge": true}
    ]
  }
  `

const level_square_report: Str = embed "command/reports/level_square.txt"

test "a level edge that's exactly as steep as allowed is accepted" with scenarios {
  with_tool(() => {
    expect run_command("-", input: level_square_job)
      == CommandResult { stdout: level_square_report }
  })
}

test "if a level edge is too steep, the last line gives both limits" with scenarios {
  stdout = """
    Floor 910 x 710 mm, slope 2.1% to 3.49%, doorway limit 26.5 mm

    Drain    Mortar  Bags  At doorway  Steepest  Result
    Square  14.51 L     2     26.5 mm     3.50%  rejected: too steep

    No drain keeps the doorway at or below 26.5 mm and the slope at or below 3.49%.

    """
  with_tool(() => {
    expect run_command("-", input: with_field(level_square_job, "max_slope_percent", "3.49"))
      == CommandResult { exit_code: 1, stdout }
  })
}

test "a level_edge of false is the same as none" with scenarios {
  stdout = """
    Floor 910 x 710 mm, slope 2.1%, doorway limit 24.0 mm

    Drain    Mortar  Bags  At doorway  Result
    Square  13.64 L     2     24.3 mm  rejected: 0.3 mm too high

    No drain keeps the doorway at or below 24.0 mm.

    """
  input =
    with_fields(level_square_job, [("drains[0].level_edge", "false"), ("doorway.max_height", "24")])
  with_tool(() => {
    expect run_command("-", input: input) == CommandResult { exit_code: 1, stdout }
  })
}

test "a level edge is refused without a greatest slope, or with its grate at a wall"
    with scenarios {
  at_wall =
    `{"name": "Wallside", "shape": "round", "x": 55, "y": 350, "diameter": 110, "level_edge": true}`
  with_tool(() => {
    expect run_command("-", input: without_field(level_square_job, "max_slope_percent"))
      == refusal(`"max_slope_percent": is needed when a drain has a level edge`)
    expect run_command("-", input: with_another_drain(level_square_job, at_wall))
      == refusal(`the drain "Wallside" has a level edge, so its grate can't touch a wall`)
  })
}

const hump_job = `
  {
    "floor": {
      "x": [0, 600, 1200],
      "y": [0, 150, 800],
      "heights": [
        [-0.2, 13, 1.1],
        [-0.8, 0.6, 1.5],
        [-1.6, -0.6, -0.1]
      ]
    },
    "slope_percent": 2.08,
    "max_slope_percent": 4.17,
    "mortar": {"min_thickness": 20, "liters_per_bag": 12.5, "waste_percent": 10},
    "doorway": {"wall": "left", "opening": [100, 700], "max_height": 40},
    "drains": [
      {"name": "Channel",
       "shape": "channel", "x": [380, 860], "y": [330, 400], "level_edge": false},
      {"name": "Channel, level",
       "shape": "channel", "x": [380, 860], "y": [330, 400], "level_edge": true}
    ]
  }
  `

const hump_report: Str = embed "command/reports/hump.txt"

test "a level edge can need less mortar, over a hump near a wall" with scenarios {
  with_tool(() => {
    expect run_command("- --guide-spacing 600", input: hump_job)
      == CommandResult { stdout: hump_report }
  })
}

const two_edges_job = `
  {
    "floor": {"x": [0, 1000], "y": [0, 700], "heights": [[-0.4, 2.3], [-1.2, 2.8]]},
    "slope_percent": 2,
    "max_slope_percent": 4.5,
    "mortar": {"min_thickness": 20, "liters_per_bag": 12.5, "waste_percent": 10},
    "doorway": {"wall": "right", "opening": [0, 700], "max_height": 40},
    "drains": [
      {"name": "Center, level",
       "shape": "round", "x": 500, "y": 350, "diameter": 100, "level_edge": true},
      {"name": "Center", "shape": "round", "x": 500, "y": 350, "diameter": 100}
    ]
  }
  `

const two_edges_report: Str = embed "command/reports/two_edges.txt"

test "there's no edge to mark if the recommended drain's isn't level" with scenarios {
  with_tool(() => {
    expect run_command("- --guide-spacing 1000", input: two_edges_job)
      == CommandResult { stdout: two_edges_report }
  })
}

test "a drain that's too low is refused, with the lowest height that would do" with scenarios {
  message = `the drain "Left channel" is too low for the mortar's minimum thickness: `
    + "its height must be at least 20.2 mm"
  with_tool(() => {
    expect run_command("-", input: with_field(bathroom, "drains[3].height", "20.1"))
      == refusal(message)

    result = run_command("-", input: with_field(bathroom, "drains[3].height", "20.2"))
    expect result.exit_code == 0
    expect result.stdout.contains("Left channel\n  Set the drain at a height of 20.2 mm.\n")
  })
}

const old_pipe: Str = embed "../examples/old_pipe.json"
const old_pipe_report: Str = embed "../examples/old_pipe.txt"

test "the report on the example with drain heights" with scenarios {
  with_tool(() => {
    expect run_command("- --guide-spacing 600", input: old_pipe)
      == CommandResult { stdout: old_pipe_report }
  })
}

const new_pipe_moved_report: Str = embed "command/reports/new_pipe_moved.txt"

test "a drain that's placed freely can beat those with heights" with scenarios {
  input = with_fields(old_pipe, [
    ("drains[1].x", "420"),
    ("drains[1].y", "280"),
    ("doorway.max_height", "46.3"),
  ])
  with_tool(() => {
    expect run_command("- --guide-spacing 600", input: input)
      == CommandResult { stdout: new_pipe_moved_report }
  })
}

const level_height_job = `
  {
    "floor": {
      "x": [0, 450, 900],
      "y": [0, 400, 800],
      "heights": [[-0.1, 2.1, 3.5], [-1.4, 4.3, 4.8], [-3.3, 0.0, 5.8]]
    },
    "slope_percent": 2,
    "max_slope_percent": 4,
    "mortar": {"min_thickness": 20, "liters_per_bag": 12.5, "waste_percent": 10},
    "doorway": {"wall": "front", "opening": [100, 700], "max_height": 45},
    "drains": [
      {"name": "Center",
       "shape": "round", "x": 450, "y": 380, "diameter": 115, "level_edge": true, "height": 33}
    ]
  }
  `

const level_height_report: Str = embed "command/reports/level_height.txt"

test "a level edge is marked from the drain's own height" with scenarios {
  with_tool(() => {
    expect run_command("- --guide-spacing 600", input: level_height_job)
      == CommandResult { stdout: level_height_report }
  })
}

test "a height that's too fine or too far from the line is refused" with scenarios {
  input = with_field(level_height_job, "drains[0].height", each("33.05", "1000.1"))
  with_tool(() => {
    result = run_command("-", input: input)
    expect (result.exit_code, result.stdout) == (2, "")
    expect result.stderr.starts_with(`shower-slope: "drains[0].height": must `)
  })
}

const below_line_job = `
  {
    "floor": {
      "x": [0, 400, 800],
      "y": [0, 600],
      "heights": [[-512.0, -509.1, -506.8], [-515.4, -511.1, -510.0]]
    },
    "slope_percent": 2,
    "mortar": {"min_thickness": 25, "liters_per_bag": 12.5, "waste_percent": 10},
    "doorway": {"wall": "front", "opening": [100, 700], "max_height": -460.5},
    "drains": [
      {"name": "Channel", "shape": "channel", "x": [60, 735], "y": [30, 100], "height": -470.5}
    ]
  }
  `

const below_line_report: Str = embed "command/reports/below_line.txt"

test "a height below the line that puts the doorway at its limit is accepted" with scenarios {
  with_tool(() => {
    expect run_command("- --guide-spacing 600", input: below_line_job)
      == CommandResult { stdout: below_line_report }
  })
}

test "a drain isn't lowered from its height to fit the doorway" with scenarios {
  stdout = """
    Floor 800 x 600 mm, slope 2%, doorway limit -460.5 mm

    Drain     Mortar  Bags  At doorway  Result
    Channel  21.31 L     2   -460.4 mm  rejected: 0.1 mm too high

    No drain keeps the doorway at or below -460.5 mm.

    """
  with_tool(() => {
    expect run_command("-", input: with_field(below_line_job, "drains[0].height", "-470.4"))
      == CommandResult { exit_code: 1, stdout }
  })
}

// The old floor is 1.5 mm high all along the channel's left edge, which is 300 mm from the doorway.
const at_limits_job = `
  {
    "floor": {"x": [0, 1200], "y": [0, 1200], "heights": [[2, 0], [3, -3]]},
    "slope_percent": 2,
    "mortar": {"min_thickness": 20, "liters_per_bag": 12.5, "waste_percent": 10},
    "doorway": {"wall": "left", "opening": [100, 1100], "max_height": 27.5},
    "drains": [{"name": "C", "shape": "channel", "x": [300, 350], "y": [100, 1100], "height": 21.5}]
  }
  `

const at_limits_report: Str = embed "command/reports/at_limits.txt"

test "a drain that's exactly at the minimum and the doorway limit is recommended" with scenarios {
  input = each(at_limits_job, without_field(at_limits_job, "drains[0].height"))
  with_tool(() => {
    expect run_command("- --guide-spacing 600", input: input)
      == CommandResult { stdout: at_limits_report }
  })
}

test "a drain that's a tenth below that is refused, and told the exact height" with scenarios {
  message = `the drain "C" is too low for the mortar's minimum thickness: `
    + "its height must be at least 21.5 mm"
  with_tool(() => {
    expect run_command("-", input: with_field(at_limits_job, "drains[0].height", "21.4"))
      == refusal(message)
  })
}

const mirrored_drains_job = `
  {
    "floor": {"x": [0, 600, 1200], "y": [0, 800], "heights": [[4, -5, 4], [3, -2, 3]]},
    "slope_percent": 2,
    "mortar": {"min_thickness": 20, "liters_per_bag": 12.5, "waste_percent": 10},
    "doorway": {"wall": "left", "opening": [100, 700], "max_height": 40},
    "drains": [
      {"name": "Left", "shape": "round", "x": 300, "y": 400, "diameter": 100},
      {"name": "Right", "shape": "round", "x": 900, "y": 400, "diameter": 100}
    ]
  }
  `

const mirrored_drains_report: Str = embed "command/reports/mirrored_drains.txt"

test "of two drains that are mirror images, the one with the lower doorway wins" with scenarios {
  with_tool(() => {
    expect run_command("- --guide-spacing 600", input: mirrored_drains_job)
      == CommandResult { stdout: mirrored_drains_report }
  })
}

// A slab of 30.4 L and a wedge of 8.1 L, less 1 L for the old floor.
const three_bags_job = `
  {
    "floor": {"x": [0, 1000], "y": [0, 1000], "heights": [[0, 0], [0, 4]]},
    "slope_percent": 2,
    "mortar": {"min_thickness": 30, "liters_per_bag": 12.5, "waste_percent": 0},
    "doorway": {"wall": "front", "opening": [100, 700], "max_height": 50},
    "drains": [{"name": "C", "shape": "channel", "x": [0, 1000], "y": [0, 100]}]
  }
  `

test "a bed of exactly three bags takes three, and so does its mirror image" with scenarios {
  start = """
    Floor 1000 x 1000 mm, slope 2%, doorway limit 50.0 mm

    Drain   Mortar  Bags  At doorway  Result
    C      37.50 L     3     48.4 mm  recommended

    Recommended: C
      Set the drain at a height of 30.4 mm.
      The mortar is 30.0 to 48.4 mm deep.
      It takes 37.50 L, or 37.50 L with 0% waste.
      Buy 3 bags of 12.5 L.

    """
  input = with_field(three_bags_job, "floor.heights[1]", each("[0, 4]", "[4, 0]"))
  with_tool(() => {
    expect run_command("- --guide-spacing 600", input: input).stdout.starts_with(start)
  })
}

test "a bed that's exactly three bags with its waste takes three" with scenarios {
  start = """
    Floor 800 x 1000 mm, slope 2%, doorway limit 50.0 mm

    Drain   Mortar  Bags  At doorway  Result
    C      30.00 L     3     48.4 mm  recommended

    Recommended: C
      Set the drain at a height of 30.4 mm.
      The mortar is 30.0 to 48.4 mm deep.
      It takes 30.00 L, or 33.00 L with 10% waste.
      Buy 3 bags of 11 L.

    """
  input = with_fields(three_bags_job, [
    ("floor.x", "[0, 800]"),
    ("drains[0].x", "[0, 800]"),
    ("mortar.liters_per_bag", "11"),
    ("mortar.waste_percent", "10"),
  ])
  with_tool(() => {
    expect run_command("- --guide-spacing 600", input: input).stdout.starts_with(start)
  })
}

test "a bed of exactly four bags takes four, though its floor's heights don't round evenly"
    with scenarios {
  // A slab of 38.4 L and a wedge of 12.1 L, less 1.5 L for the old floor.
  input = with_fields(three_bags_job, [
    ("floor.y", "[0, 1200]"),
    ("floor.heights[1][1]", "5"),
    ("mortar.liters_per_bag", "12.25"),
    ("doorway.max_height", "54"),
    ("drains[0].height", "32"),
  ])
  with_tool(() => {
    expect run_command("-", input: input).stdout
      .contains("49.00 L with 0% waste.\n  Buy 4 bags of 12.25 L.\n")
  })
}

test "a drain is rejected if the bed that rises from its printed height is too high"
    with scenarios {
  stdout = """
    Floor 1500 x 900 mm, slope 2%, doorway limit 34.4 mm

    Drain          Mortar  Bags  At doorway  Result
    Center        41.90 L     4     40.2 mm  rejected: 5.8 mm too high
    Old pipe      46.03 L     5     49.8 mm  rejected: 15.4 mm too high
    Back channel  40.04 L     4     41.2 mm  rejected: 6.8 mm too high
    Left channel  41.64 L     4     34.5 mm  rejected: 0.1 mm too high

    No drain keeps the doorway at or below 34.4 mm.

    """
  source = with_field(bathroom, "doorway.max_height", "34.4")
  input = each(source, with_field(source, "drains[3].height", "20.2"))
  with_tool(() => {
    expect run_command("-", input: input) == CommandResult { exit_code: 1, stdout }
  })
}

const bathroom_at_limit_report: Str = embed "command/reports/bathroom_at_limit.txt"

test "a drain gets the same report once it's set where it was told" with scenarios {
  source = with_field(bathroom, "doorway.max_height", "34.5")
  input = each(source, with_field(source, "drains[3].height", "20.2"))
  with_tool(() => {
    expect run_command("- --guide-spacing 600", input: input)
      == CommandResult { stdout: bathroom_at_limit_report }
  })
}

test "a channel from wall to wall gets the liters on paper, over a floor that's a hair too high"
    with scenarios {
  // The old floor is 0.4004 mm high at the channel's corner, so a height of 30.4 won't do.
  input = with_field(three_bags_job, "floor.y", "[0, 999]")
  with_tool(() => {
    stdout = run_command("-", input: input).stdout
    expect stdout.contains("Set the drain at a height of 30.5 mm.\n")
    expect stdout.contains("It takes 37.56 L, or 37.56 L with 0% waste.\n  Buy 4 bags")
  })
}
