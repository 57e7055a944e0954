// The bags cover the volume plus waste, and one fewer wouldn't.
import server/scenarios { CommandResult, run_command }
import ../job_text { with_field, with_fields }
import ../main { with_tool }
import ./jobs { three_bags_job }

test "a bed of exactly three bags takes three, and so does its mirror image" with scenarios {
  start = """
    Floor 1000 x 1000 mm, slope 2%, doorway limit 50.0 mm

    Drain   Mortar  Bags  At doorway  Result
    C      37.50 L     3     48.4 mm  recommended

    Recommended: C
      Set the drain at a height of 30.4 mm.
      The mortar is 30.0 to 48.4 mm deep.
      It takes 37.50 L, or 37.50 L with 0% waste.
      Buy 3 bags of 12.5 L.

    """
  input = with_field(three_bags_job, "floor.heights[1]", each("[0, 4]", "[4, 0]"))
  with_tool(() => {
    expect run_command("- --guide-spacing 600", input: input).stdout.starts_with(start)
  })
}

test "a bed that's exactly three bags with its waste takes three" with scenarios {
  start = """
    Floor 800 x 1000 mm, slope 2%, doorway limit 50.0 mm

    Drain   Mortar  Bags  At doorway  Result
    C      30.00 L     3     48.4 mm  recommended

    Recommended: C
      Set the drain at a height of 30.4 mm.
      The mortar is 30.0 to 48.4 mm deep.
      It takes 30.00 L, or 33.00 L with 10% waste.
      Buy 3 bags of 11 L.

    """
  input = with_fields(three_bags_job, [
    ("floor.x", "[0, 800]"),
    ("drains[0].x", "[0, 800]"),
    ("mortar.liters_per_bag", "11"),
    ("mortar.waste_percent", "10"),
  ])
  with_tool(() => {
    expect run_command("- --guide-spacing 600", input: input).stdout.starts_with(start)
  })
}

test "a bed of exactly four bags takes four, though its floor's heights don't round evenly"
    with scenarios {
  // A slab of 38.4 L and a wedge of 12.1 L, less 1.5 L for the old floor.
  input = with_fields(three_bags_job, [
    ("floor.y", "[0, 1200]"),
    ("floor.heights[1][1]", "5"),
    ("mortar.liters_per_bag", "12.25"),
    ("doorway.max_height", "54"),
    ("drains[0].height", "32"),
  ])
  with_tool(() => {
    expect run_command("-", input: input).stdout
      .contains("49.00 L with 0% waste.\n  Buy 4 bags of 12.25 L.\n")
  })
}

// The old floor already slopes just as the bed would.
const no_mortar_job = `
  {
    "floor": {"x": [0, 600], "y": [0, 100, 600], "heights": [[0, 0], [0, 0], [10, 10]]},
    "slope_percent": 2,
    "mortar": {"min_thickness": 0, "liters_per_bag": 12.5, "waste_percent": 10},
    "doorway": {"wall": "front", "opening": [0, 600], "max_height": 10},
    "drains": [{"name": "Channel", "shape": "channel", "x": [0, 600], "y": [0, 100]}]
  }
  `

const no_mortar_report: Str = embed "reports/no_mortar.txt"

test "a bed that needs no mortar takes no bags" with scenarios {
  with_tool(() => {
    expect run_command("-", input: no_mortar_job) == CommandResult { stdout: no_mortar_report }
  })
}
