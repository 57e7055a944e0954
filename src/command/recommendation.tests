// Of the drains that fit, the one that needs the least mortar is recommended.
import server/scenarios { CommandResult, run_command }
import ../job_text { with_fields }
import ../main { with_tool }
import ./jobs { old_pipe }

const hump_job = `
  {
    "floor": {
      "x": [0, 600, 1200],
      "y": [0, 150, 800],
      "heights": [
        [-0.2, 13, 1.1],
        [-0.8, 0.6, 1.5],
        [-1.6, -0.6, -0.1]
      ]
    },
    "slope_percent": 2.08,
    "max_slope_percent": 4.17,
    "mortar": {"min_thickness": 20, "liters_per_bag": 12.5, "waste_percent": 10},
    "doorway": {"wall": "left", "opening": [100, 700], "max_height": 40},
    "drains": [
      {"name": "Channel",
       "shape": "channel", "x": [380, 860], "y": [330, 400], "level_edge": false},
      {"name": "Channel, level",
       "shape": "channel", "x": [380, 860], "y": [330, 400], "level_edge": true}
    ]
  }
  `

const hump_report: Str = embed "reports/hump.txt"

test "a level edge can need less mortar, over a hump near a wall" with scenarios {
  with_tool(() => {
    expect run_command("- --guide-spacing 600", input: hump_job)
      == CommandResult { stdout: hump_report }
  })
}

const new_pipe_moved_report: Str = embed "reports/new_pipe_moved.txt"

test "a drain that's placed freely can beat those with heights" with scenarios {
  input = with_fields(old_pipe, [
    ("drains[1].x", "420"),
    ("drains[1].y", "280"),
    ("doorway.max_height", "46.3"),
  ])
  with_tool(() => {
    expect run_command("- --guide-spacing 600", input: input)
      == CommandResult { stdout: new_pipe_moved_report }
  })
}

const mirrored_drains_job = `
  {
    "floor": {"x": [0, 600, 1200], "y": [0, 800], "heights": [[4, -5, 4], [3, -2, 3]]},
    "slope_percent": 2,
    "mortar": {"min_thickness": 20, "liters_per_bag": 12.5, "waste_percent": 10},
    "doorway": {"wall": "left", "opening": [100, 700], "max_height": 40},
    "drains": [
      {"name": "Left", "shape": "round", "x": 300, "y": 400, "diameter": 100},
      {"name": "Right", "shape": "round", "x": 900, "y": 400, "diameter": 100}
    ]
  }
  `

const mirrored_drains_report: Str = embed "reports/mirrored_drains.txt"

test "of two drains that are mirror images, the one with the lower doorway wins" with scenarios {
  with_tool(() => {
    expect run_command("- --guide-spacing 600", input: mirrored_drains_job)
      == CommandResult { stdout: mirrored_drains_report }
  })
}
