// A level edge is marked on the walls, and may be no steeper than the job allows.
import server/scenarios { CommandResult, run_command }
import ../job_text { with_another_drain, with_field, with_fields, without_field }
import ../main { refusal, with_tool }
import ./jobs { bathroom, bathroom_report }

const level_square_job = `
  {
    "floor": {"x": [0, 910], "y": [0, 710], "heights": [[0, 0], [0, 0]]},
    "slope_percent": 2.1,
    "max_slope_percent": 3.5,
    "mortar": {"min_thickness": 16, "liters_per_bag": 12.5, "waste_percent": 10},
    "doorway": {"wall": "back", "opening": [150, 750], "max_height": 26.5},
    "drains": [
      {"name": "Square", "shape": "channel", "x": [400, 510], "y": [300, 410], "level_edge": true}
    ]
  }
  `

const level_square_report: Str = embed "reports/level_square.txt"

test "a level edge that's exactly as steep as allowed is accepted" with scenarios {
  with_tool(() => {
    expect run_command("-", input: level_square_job)
      == CommandResult { stdout: level_square_report }
  })
}

test "if a level edge is too steep, the last line gives both limits" with scenarios {
  stdout = """
    Floor 910 x 710 mm, slope 2.1% to 3.49%, doorway limit 26.5 mm

    Drain    Mortar  Bags  At doorway  Steepest  Result
    Square  14.51 L     2     26.5 mm     3.50%  rejected: too steep

    No drain keeps the doorway at or below 26.5 mm and the slope at or below 3.49%.

    """
  with_tool(() => {
    expect run_command("-", input: with_field(level_square_job, "max_slope_percent", "3.49"))
      == CommandResult { exit_code: 1, stdout }
  })
}

test "a level_edge of false is the same as none" with scenarios {
  stdout = """
    Floor 910 x 710 mm, slope 2.1%, doorway limit 24.0 mm

    Drain    Mortar  Bags  At doorway  Result
    Square  13.64 L     2     24.3 mm  rejected: 0.3 mm too high

    No drain keeps the doorway at or below 24.0 mm.

    """
  input =
    with_fields(level_square_job, [("drains[0].level_edge", "false"), ("doorway.max_height", "24")])
  with_tool(() => {
    expect run_command("-", input: input) == CommandResult { exit_code: 1, stdout }
  })
}

test "a greatest slope changes nothing if no edge is level" with scenarios {
  with_tool(() => {
    expect run_command("-", input: with_field(bathroom, "max_slope_percent", "2"))
      == CommandResult { stdout: bathroom_report }
  })
}

test "a level edge is refused without a greatest slope, or with its grate at a wall"
    with scenarios {
  at_wall =
    `{"name": "Wallside", "shape": "round", "x": 55, "y": 350, "diameter": 110, "level_edge": true}`
  with_tool(() => {
    expect run_command("-", input: without_field(level_square_job, "max_slope_percent"))
      == refusal(`"max_slope_percent": is needed when a drain has a level edge`)
    expect run_command("-", input: with_another_drain(level_square_job, at_wall))
      == refusal(`the drain "Wallside" has a level edge, so its grate can't touch a wall`)
  })
}

const two_edges_job = `
  {
    "floor": {"x": [0, 1000], "y": [0, 700], "heights": [[-0.4, 2.3], [-1.2, 2.8]]},
    "slope_percent": 2,
    "max_slope_percent": 4.5,
    "mortar": {"min_thickness": 20, "liters_per_bag": 12.5, "waste_percent": 10},
    "doorway": {"wall": "right", "opening": [0, 700], "max_height": 40},
    "drains": [
      {"name": "Center, level",
       "shape": "round", "x": 500, "y": 350, "diameter": 100, "level_edge": true},
      {"name": "Center", "shape": "round", "x": 500, "y": 350, "diameter": 100}
    ]
  }
  `

const two_edges_report: Str = embed "reports/two_edges.txt"

test "there's no edge to mark if the recommended drain's isn't level" with scenarios {
  with_tool(() => {
    expect run_command("- --guide-spacing 1000", input: two_edges_job)
      == CommandResult { stdout: two_edges_report }
  })
}
