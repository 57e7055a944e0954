// A drain is set at its own height, or else at the lowest that leaves the minimum thickness.
import server/scenarios { CommandResult, run_command }
import ../job_text { with_field, with_fields }
import ../main { refusal, with_tool }
import ./jobs { at_limits_job, bathroom, three_bags_job }

fn too_low(name: Str, least_height: Str) -> CommandResult {
  refusal(
    "the drain \"{name}\" is too low for the mortar's minimum thickness: "
      + "its height must be at least {least_height} mm"
  )
}

const bathroom_at_limit_report: Str = embed "reports/bathroom_at_limit.txt"

test "a drain gets the same report once it's set where it was told" with scenarios {
  source = with_field(bathroom, "doorway.max_height", "34.5")
  input = each(source, with_field(source, "drains[3].height", "20.2"))
  with_tool(() => {
    expect run_command("- --guide-spacing 600", input: input)
      == CommandResult { stdout: bathroom_at_limit_report }
  })
}

test "a drain that's too low is refused, with the lowest height that would do" with scenarios {
  with_tool(() => {
    expect run_command("-", input: with_field(bathroom, "drains[3].height", "20.1"))
      == too_low("Left channel", "20.2")

    result = run_command("-", input: with_field(bathroom, "drains[3].height", "20.2"))
    expect result.exit_code == 0
    expect result.stdout.contains("Left channel\n  Set the drain at a height of 20.2 mm.\n")
  })
}

test "a drain that's a tenth too low on paper is refused, and told the exact height"
    with scenarios {
  with_tool(() => {
    expect run_command("-", input: with_field(at_limits_job, "drains[0].height", "21.4"))
      == too_low("C", "21.5")
  })
}

const two_low_drains_job = `
  {
    "floor": {"x": [0, 900], "y": [0, 700], "heights": [[0, 2], [1, 5]]},
    "slope_percent": 2,
    "mortar": {"min_thickness": 20, "liters_per_bag": 12.5, "waste_percent": 10},
    "doorway": {"wall": "front", "opening": [100, 700], "max_height": 30},
    "drains": [
      {"name": "Free", "shape": "channel", "x": [0, 900], "y": [630, 700]},
      {"name": "Far", "shape": "round", "x": 100, "y": 100, "diameter": 110, "height": 20},
      {"name": "Near", "shape": "round", "x": 450, "y": 550, "diameter": 110, "height": 5}
    ]
  }
  `

test "of two drains that are too low, the first is named, though it would be rejected"
    with scenarios {
  with_tool(() => {
    expect run_command("-", input: two_low_drains_job) == too_low("Far", "20.6")
  })
}

const steep_floor_job = `
  {
    "floor": {
      "x": [0, 300, 600],
      "y": [0, 500],
      "heights": [[9.3, -11.2, -31.4], [4.1, -14.6, -35.7]]
    },
    "slope_percent": 8.33,
    "mortar": {"min_thickness": 15, "liters_per_bag": 25, "waste_percent": 7.5},
    "doorway": {"wall": "left", "opening": [50, 450], "max_height": 40},
    "drains": [
      {"name": "High side", "shape": "round", "x": 120, "y": 250, "diameter": 101},
      {"name": "Low side", "shape": "round", "x": 480, "y": 250, "diameter": 101},
      {"name": "Wall", "shape": "channel", "x": [540, 600], "y": [50, 450]}
    ]
  }
  `

const steep_floor_report: Str = embed "reports/steep_floor.txt"

test "a drain on the low side of a steep floor is set below the level line" with scenarios {
  with_tool(() => {
    expect run_command("- --guide-spacing 400", input: steep_floor_job)
      == CommandResult { stdout: steep_floor_report }
  })
}

const level_height_job = `
  {
    "floor": {
      "x": [0, 450, 900],
      "y": [0, 400, 800],
      "heights": [[-0.1, 2.1, 3.5], [-1.4, 4.3, 4.8], [-3.3, 0.0, 5.8]]
    },
    "slope_percent": 2,
    "max_slope_percent": 4,
    "mortar": {"min_thickness": 20, "liters_per_bag": 12.5, "waste_percent": 10},
    "doorway": {"wall": "front", "opening": [100, 700], "max_height": 45},
    "drains": [
      {"name": "Center",
       "shape": "round", "x": 450, "y": 380, "diameter": 115, "level_edge": true, "height": 33}
    ]
  }
  `

const level_height_report: Str = embed "reports/level_height.txt"

test "a level edge is marked from the drain's own height" with scenarios {
  with_tool(() => {
    expect run_command("- --guide-spacing 600", input: level_height_job)
      == CommandResult { stdout: level_height_report }
  })
}

test "a height that's too fine or too far from the line is refused" with scenarios {
  input = with_field(level_height_job, "drains[0].height", each("33.05", "1000.1"))
  with_tool(() => {
    result = run_command("-", input: input)
    expect (result.exit_code, result.stdout) == (2, "")
    expect result.stderr.starts_with(`shower-slope: "drains[0].height": must `)
  })
}

const hair_too_high_report: Str = embed "reports/hair_too_high.txt"

test "a channel from wall to wall gets the liters on paper, over a floor that's a hair too high"
    with scenarios {
  // The old floor is 0.4004 mm high at the channel's corner, so a height of 30.4 won't do.
  input = with_field(three_bags_job, "floor.y", "[0, 999]")
  with_tool(() => {
    stdout = run_command("-", input: input).stdout
    expect stdout.contains("Set the drain at a height of 30.5 mm.\n")
    expect stdout.contains("It takes 37.56 L, or 37.56 L with 0% waste.\n  Buy 4 bags")
    expect run_command("- --guide-spacing 600", input: input)
      == CommandResult { stdout: hair_too_high_report }
  })
}

test "a channel from wall to wall is refused if it's a hair too low on paper" with scenarios {
  // This channel runs from back to front, and the old floor is 0.4004 mm high at its corner.
  input = with_fields(three_bags_job, [
    ("floor.x", "[0, 999]"),
    ("doorway.wall", `"right"`),
    ("drains[0].x", "[0, 100]"),
    ("drains[0].y", "[0, 1000]"),
    ("drains[0].height", "30.4"),
  ])

  with_tool(() => {
    expect run_command("-", input: input) == too_low("C", "30.5")
  })
}
