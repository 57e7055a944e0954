// Of the drains that fit, the one that needs the least mortar is recommended.
import server/scenarios { CommandResult, run_command }
import ../job_text { with_fields }
import ../main { with_tool }
import ./jobs { old_pipe }

const hump_job = `
  {
    "floor": {
      "x": [0, 600, 1200],
      "y": [0, 150, 800],
      "heights": [
        [-0.2, 13, 1.1],
        [-0.8, 0.6, 1.5],
        [-1.6, -0.6, -0.1]
      ]
    },
    "slope_percent": 2.08,
    "max_slope_percent": 4.17,
    "mortar": {"min_thickness": 20, "liters_per_bag": 12.5, "waste_percent": 10},
    "doorway": {"wall": "left", "opening": [100, 700], "max_height": 40},
    "drains": [
      {"name": "Channel",
       "shape": "channel", "x": [380, 860], "y": [330, 400], "level_edge": false},
      {"name": "Channel, level",
       "shape": "channel", "x": [380, 860], "y": [330, 400], "level_edge": true}
    ]
  }
  `

const hump_report: Str = embed "reports/hump.txt"

test "a level edge can need less mortar, over a hump near a wall" with scenarios {
  with_tool(() => {
    expect run_command("- --guide-spacing 600", input: hump_job)
      == CommandResult { stdout: hump_report }
  })
}

const new_pipe_moved_report: Str = embed "reports/new_pipe_moved.txt"

test "a drain that's placed freely can beat those with heights" with scenarios {
  input = with_fields(old_pipe, [
    ("drains[1].x", "420"),
    ("drains[1].y", "280"),
    ("doorway.max_height", "46.3"),
  ])
  with_tool(() => {
    expect run_command("- --guide-spacing 600", input: input)
      == CommandResult { stdout: new_pipe_moved_report }
  })
}

const mirrored_drains_job = `
  {
    "floor": {"x": [0, 600, 1200], "y": [0, 800], "heights": [[4, -5, 4], [3, -2, 3]]},
    "slope_percent": 2,
    "mortar": {"min_thickness": 20, "liters_per_bag": 12.5, "waste_percent": 10},
    "doorway": {"wall": "left", "opening": [100, 700], "max_height": 40},
    "drains": [
      {"name": "Left", "shape": "round", "x": 300, "y": 400, "diameter": 100},
      {"name": "Right", "shape": "round", "x": 900, "y": 400, "diameter": 100}
    ]
  }
  `

const mirrored_drains_report: Str = embed "reports/mirrored_drains.txt"

test "of two drains that are mirror images, the one with the lower doorway wins" with scenarios {
  with_tool(() => {
    expect run_command("- --guide-spacing 600", input: mirrored_drains_job)
      == CommandResult { stdout: mirrored_drains_report }
  })
}

const exact_tie_job = `
  {
    "floor": {"x": [0, 450, 900], "y": [0, 700], "heights": [[1, 3, 1], [-2, 0, -2]]},
    "slope_percent": 2,
    "mortar": {"min_thickness": 20, "liters_per_bag": 12.5, "waste_percent": 10},
    "doorway": {"wall": "front", "opening": [150, 750], "max_height": 45},
    "drains": [
      {"name": "Right", "shape": "channel", "x": [830, 900], "y": [0, 700]},
      {"name": "Left", "shape": "channel", "x": [0, 70], "y": [0, 700]}
    ]
  }
  `

const exact_tie_report: Str = embed "reports/exact_tie.txt"

test "of two drains that tie in mortar and at the doorway, the first wins" with scenarios {
  with_tool(() => {
    scenarios.write_file("jobs/shower.json", exact_tie_job)
    expect run_command("jobs/shower.json") == CommandResult { stdout: exact_tie_report }
  })
}

const mixed_drains_job = `
  {
    "floor": {"x": [0, 500, 1000], "y": [0, 800], "heights": [[0.4, 2.6, -1.1], [-2.3, 1.2, 3.5]]},
    "slope_percent": 2,
    "max_slope_percent": 5,
    "mortar": {"min_thickness": 20, "liters_per_bag": 12.5, "waste_percent": 10},
    "doorway": {"wall": "back", "opening": [200, 800], "max_height": 42},
    "drains": [
      {"name": "Wall", "shape": "channel", "x": [100, 900], "y": [730, 800]},
      {"name": "Level",
       "shape": "round", "x": 500, "y": 400, "diameter": 110, "level_edge": true, "height": 32},
      {"name": "Pipe", "shape": "round", "x": 700, "y": 300, "diameter": 110, "height": 30.5},
      {"name": "Corner", "shape": "round", "x": 200, "y": 200, "diameter": 110, "level_edge": true},
      {"name": "Strip", "shape": "channel", "x": [300, 700], "y": [370, 430], "level_edge": true}
    ]
  }
  `

const mixed_drains_report: Str = embed "reports/mixed_drains.txt"

test "drains of both shapes and both edges compete, with heights and without" with scenarios {
  with_tool(() => {
    expect run_command("- --guide-spacing 500", input: mixed_drains_job)
      == CommandResult { stdout: mixed_drains_report }
  })
}
