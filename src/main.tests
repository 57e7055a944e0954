// These tests run the real main on a simulated machine. Those here are of the examples and the
// command line. The folder command/ has a file of them for each rule.
import server/scenarios { CommandResult, run_command }
import ./job_text { with_field }
import ./command/jobs { bathroom, bathroom_report, old_pipe, small_job }

pub fn with_tool(scene: fn()) {
  scenarios.run(main, autostart: false, files: [("bathroom.json", bathroom)], scene)
}

pub fn refusal(message: Str) -> CommandResult {
  CommandResult { exit_code: 2, stderr: "shower-slope: {message}\n" }
}

test "the example's report, from a file or standard input" with scenarios {
  with_tool(() => {
    expect run_command("bathroom.json") == CommandResult { stdout: bathroom_report }
    expect run_command("-", input: bathroom) == CommandResult { stdout: bathroom_report }
  })
}

const level_edge: Str = embed "../examples/level_edge.json"
const level_edge_report: Str = embed "../examples/level_edge.txt"

test "the level-edged example's report" with scenarios {
  with_tool(() => {
    expect run_command("- --guide-spacing 600", input: level_edge)
      == CommandResult { stdout: level_edge_report }
  })
}

const old_pipe_report: Str = embed "../examples/old_pipe.txt"

test "the report on the example with drain heights" with scenarios {
  with_tool(() => {
    expect run_command("- --guide-spacing 600", input: old_pipe)
      == CommandResult { stdout: old_pipe_report }
  })
}

test "the guides' spacing can be chosen" with scenarios {
  with_tool(() => {
    expect run_command("- --guide-spacing 60", input: small_job).stdout
      .contains(`y \ x     0    60   100`)
    expect run_command("- --guide-spacing 49", input: small_job).exit_code == 2
  })
}

test "a job that can't be read is refused" with scenarios {
  with_tool(() => {
    expect run_command("missing") == refusal(`"missing": no such file or folder`)
    expect run_command("-", input: with_field(small_job, "slope_percent", "0"))
      == refusal(`"slope_percent": must be 0.01 to 100`)

    scenarios.write_file("binary", [0xff, 0xfe])
    expect run_command("binary") == refusal("the job isn't UTF-8 text")
    expect run_command("").exit_code == 2
  })
}

const same_names_job = `
  {
    "floor": {"x": [0, 900], "y": [0, 700], "heights": [[0, 2], [1, 5]]},
    "slope_percent": 2,
    "mortar": {"min_thickness": 20, "liters_per_bag": 12.5, "waste_percent": 10},
    "doorway": {"wall": "front", "opening": [100, 700], "max_height": 45},
    "drains": [
      {"name": "Old pipe", "shape": "round", "x": 300, "y": 350, "diameter": 110},
      {"name": "old PIPE ", "shape": "round", "x": 600, "y": 350, "diameter": 110}
    ]
  }
  `

test "a job is refused if two names differ only in case and spaces" with scenarios {
  with_tool(() => {
    expect run_command("-", input: same_names_job) == refusal(`two drains are named "old PIPE "`)
  })
}
