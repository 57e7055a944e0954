// These tests run the real main on a simulated machine.
import server/scenarios { CommandResult, run_command }
import ./job_text { with_another_drain, with_field, with_fields, without_field }

const bathroom: Str = embed "../examples/bathroom.json"
const bathroom_report: Str = embed "../examples/bathroom.txt"

fn with_tool(scene: fn()) {
  scenarios.run(main, autostart: false, files: [("bathroom.json", bathroom)], scene)
}

test "the example's report, from a file or standard input" with scenarios {
  with_tool(() => {
    expect run_command("bathroom.json") == CommandResult { stdout: bathroom_report }
    expect run_command("-", input: bathroom) == CommandResult { stdout: bathroom_report }
  })
}

const small_job = `
  {
    "floor": {"x": [0, 100], "y": [0, 250], "heights": [[0, 0], [0, 0]]},
    "slope_percent": 2,
    "mortar": {"min_thickness": 20, "liters_per_bag": 0.27, "waste_percent": 0},
    "doorway": {"wall": "front", "opening": [0, 100], "max_height": 24},
    "drains": [{"name": "Back", "shape": "channel", "x": [0, 100], "y": [0, 50]}]
  }
  `

test "a doorway at its limit is accepted, and bags that just cover the bed are enough"
    with scenarios {
  with_tool(() => {
    result = run_command("-", input: small_job)
    expect result.exit_code == 0
    expect result.stdout.contains("Back   0.54 L     2     24.0 mm  recommended\n")
    expect result.stdout.contains("Buy 2 bags of 0.27 L.\n")
  })
}

test "when every drain is rejected, there's nothing to buy" with scenarios {
  stdout = """
    Floor 100 x 250 mm, slope 2%, doorway limit 23.9 mm

    Drain  Mortar  Bags  At doorway  Result
    Back   0.54 L     2     24.0 mm  rejected: 0.1 mm too high

    No drain keeps the doorway at or below 23.9 mm.

    """
  with_tool(() => {
    expect run_command("-", input: with_field(small_job, "doorway.max_height", "23.9"))
      == CommandResult { exit_code: 1, stdout }
  })
}

test "the guides' spacing can be chosen" with scenarios {
  with_tool(() => {
    expect run_command("- --guide-spacing 60", input: small_job).stdout
      .contains(`y \ x     0    60   100`)
    expect run_command("- --guide-spacing 49", input: small_job).exit_code == 2
  })
}

const square_job = `
  {
    "floor": {"x": [0, 900], "y": [0, 900], "heights": [[0, 0], [0, 0]]},
    "slope_percent": 2,
    "mortar": {"min_thickness": 20, "liters_per_bag": 12.5, "waste_percent": 10},
    "doorway": {"wall": "front", "opening": [150, 750], "max_height": 29.8},
    "drains": [{"name": "Center", "shape": "round", "x": 450, "y": 450, "diameter": 110}]
  }
  `

// Returns the height of a straightedge that's laid on the front wall's guides, in a square_job.
fn straightedge_at(report: Str, x: Int) -> F64 {
  lines = report.lines().map(line => line.words().list())
  heading = lines.first_where(words => words.first() == "y") else panic("it has no guides")
  front = lines.first_where(words => words.first() == "900") else panic("it has no front wall")
  (xs, heights) = (heading[3..].filter_map(Str.to_float), front[1..].filter_map(Str.to_float))
  at = xs.partition_point(guide => guide <= F64(x)) - 1
  heights[at] + (heights[at + 1] - heights[at]) * (F64(x) - xs[at]) / (xs[at + 1] - xs[at])
}

test "a floor that's screeded to the guides is within the doorway's limit" with scenarios {
  with_tool(() => {
    result = run_command("- --guide-spacing {each(300, 600)}", input: square_job)
    expect result.exit_code == 0
    for x in 150..=750 { expect straightedge_at(result.stdout, x) <= 29.8 }
  })
}

fn refusal(message: Str) -> CommandResult {
  CommandResult { exit_code: 2, stderr: "shower-slope: {message}\n" }
}

test "a job that can't be read is refused" with scenarios {
  with_tool(() => {
    expect run_command("missing") == refusal(`"missing": no such file or folder`)
    expect run_command("-", input: with_field(small_job, "slope_percent", "0"))
      == refusal(`"slope_percent": must be 0.01 to 100`)

    scenarios.write_file("binary", [0xff, 0xfe])
    expect run_command("binary") == refusal("the job isn't UTF-8 text")
    expect run_command("").exit_code == 2
  })
}

const level_edge: Str = embed "../examples/level_edge.json"
const level_edge_report: Str = embed "../examples/level_edge.txt"

test "the level-edged example's report" with scenarios {
  with_tool(() => {
    expect run_command("- --guide-spacing 600", input: level_edge)
      == CommandResult { stdout: level_edge_report }
  })
}

test "a greatest slope changes nothing if no edge is level" with scenarios {
  with_tool(() => {
    expect run_command("-", input: with_field(bathroom, "max_slope_percent", "2"))
      == CommandResult { stdout: bathroom_report }
  })
}

const level_square_job = `
  {
    "floor": {"x": [0, 910], "y": [0, 710], "heights": [[0, 0], [0, 0]]},
    "slope_percent": 2.1,
    "max_slope_percent": 3.5,
    "mortar": {"min_thickness": 16, "liters_per_bag": 12.5, "waste_percent": 10},
    "doorway": {"wall": "back", "opening": [150, 750], "max_height": 26.5},
    "drains": [
      {"name": "Square", "shape": "channel", "x": [400, 510], "y": [300, 410], "level_edge": true}
    ]
  }
  `

test "a level edge that's exactly as steep as allowed is accepted" with scenarios {
  stdout = """
    Floor 910 x 710 mm, slope 2.1% to 3.5%, doorway limit 26.5 mm

    Drain    Mortar  Bags  At doorway  Steepest  Result
    Square  14.51 L     2     26.5 mm     3.50%  recommended

    Recommended: Square
      Set the drain at a height of 16.0 mm.
      Mark the edge at a height of 26.5 mm on every wall.
      The mortar is 16.0 to 26.5 mm deep.
      It takes 14.51 L, or 15.96 L with 10% waste.
      Buy 2 bags of 12.5 L.

    Guide heights: the top of the mortar, in mm above your level line
    y \\ x     0   150   300   400   510   600   750   900   910
        0  26.5  26.5  26.5  26.5  26.5  26.5  26.5  26.5  26.5
      300  26.5  22.6  18.7  16.0  16.0  18.4  22.3  26.3  26.5
      410  26.5  22.6  18.7  16.0  16.0  18.4  22.3  26.3  26.5
      600  26.5  22.7  22.7  22.7  22.7  22.7  22.7  26.3  26.5
      710  26.5  26.5  26.5  26.5  26.5  26.5  26.5  26.5  26.5

    Guide depths: the same points, in mm above the old floor
    y \\ x     0   150   300   400   510   600   750   900   910
        0  26.5  26.5  26.5  26.5  26.5  26.5  26.5  26.5  26.5
      300  26.5  22.6  18.7  16.0  16.0  18.4  22.3  26.3  26.5
      410  26.5  22.6  18.7  16.0  16.0  18.4  22.3  26.3  26.5
      600  26.5  22.7  22.7  22.7  22.7  22.7  22.7  26.3  26.5
      710  26.5  26.5  26.5  26.5  26.5  26.5  26.5  26.5  26.5

    Depth map: each character is 16 mm across and 32 mm down
    +---------DDDDDDDDDDDDDDDDDDDDDDDDDDDDDDDDDDDDDD----------+
    |*+++++++++++++++++++++++++++++++++++++++++++++++++++++++*|
    |*+++++++++++++++++++++++++++++++++++++++++++++++++++++++*|
    |*+++++=============================================+++++*|
    |*+++++=============================================+++++*|
    |*+++++=====-----------------------------------=====+++++*|
    |*+++++=====-----------------------------------=====+++++*|
    |*+++++=====----::::::::::::::::::::::::::-----=====+++++*|
    |*+++++=====----::::::::::::::::::::::::::-----=====+++++*|
    |*+++++=====----:::::.................::::-----=====+++++*|
    |*+++++=====----:::::.....OOOOOOO.....::::-----=====+++++*|
    |*+++++=====----:::::.....OOOOOOO.....::::-----=====+++++*|
    |*+++++=====----:::::.....OOOOOOO.....::::-----=====+++++*|
    |*+++++=====----:::::.....OOOOOOO.....::::-----=====+++++*|
    |*+++++=====----:::::.................::::-----=====+++++*|
    |*+++++=====----:::::.................::::-----=====+++++*|
    |*+++++=====----::::::::::::::::::::::::::-----=====+++++*|
    |*+++++=====-----------------------------------=====+++++*|
    |*+++++=====-----------------------------------=====+++++*|
    |*+++++=============================================+++++*|
    |*+++++=============================================+++++*|
    |*+++++++++++++++++++++++++++++++++++++++++++++++++++++++*|
    |*+++++++++++++++++++++++++++++++++++++++++++++++++++++++*|
    |*********************************************************|
    +---------------------------------------------------------+
      .  16.0 to 18.0 mm
      :  18.0 to 20.0 mm
      -  20.0 to 22.0 mm
      =  22.0 to 24.0 mm
      +  24.0 to 26.0 mm
      *  26.0 to 26.5 mm
      O  drain
      D  doorway

    """
  with_tool(() => {
    expect run_command("-", input: level_square_job) == CommandResult { stdout }
  })
}

test "if a level edge is too steep, the last line gives both limits" with scenarios {
  stdout = """
    Floor 910 x 710 mm, slope 2.1% to 3.49%, doorway limit 26.5 mm

    Drain    Mortar  Bags  At doorway  Steepest  Result
    Square  14.51 L     2     26.5 mm     3.50%  rejected: too steep

    No drain keeps the doorway at or below 26.5 mm and the slope at or below 3.49%.

    """
  with_tool(() => {
    expect run_command("-", input: with_field(level_square_job, "max_slope_percent", "3.49"))
      == CommandResult { exit_code: 1, stdout }
  })
}

test "a level_edge of false is the same as none" with scenarios {
  stdout = """
    Floor 910 x 710 mm, slope 2.1%, doorway limit 24.0 mm

    Drain    Mortar  Bags  At doorway  Result
    Square  13.64 L     2     24.3 mm  rejected: 0.3 mm too high

    No drain keeps the doorway at or below 24.0 mm.

    """
  input =
    with_fields(level_square_job, [("drains[0].level_edge", "false"), ("doorway.max_height", "24")])
  with_tool(() => {
    expect run_command("-", input: input) == CommandResult { exit_code: 1, stdout }
  })
}

test "a level edge is refused without a greatest slope, or with its grate at a wall"
    with scenarios {
  at_wall =
    `{"name": "Wallside", "shape": "round", "x": 55, "y": 350, "diameter": 110, "level_edge": true}`
  with_tool(() => {
    expect run_command("-", input: without_field(level_square_job, "max_slope_percent"))
      == refusal(`"max_slope_percent": is needed when a drain has a level edge`)
    expect run_command("-", input: with_another_drain(level_square_job, at_wall))
      == refusal(`the drain "Wallside" has a level edge, so its grate can't touch a wall`)
  })
}

const hump_job = `
  {
    "floor": {
      "x": [0, 600, 1200],
      "y": [0, 150, 800],
      "heights": [
        [-0.2, 13, 1.1],
        [-0.8, 0.6, 1.5],
        [-1.6, -0.6, -0.1]
      ]
    },
    "slope_percent": 2.08,
    "max_slope_percent": 4.17,
    "mortar": {"min_thickness": 20, "liters_per_bag": 12.5, "waste_percent": 10},
    "doorway": {"wall": "left", "opening": [100, 700], "max_height": 40},
    "drains": [
      {"name": "Channel",
       "shape": "channel", "x": [380, 860], "y": [330, 400], "level_edge": false},
      {"name": "Channel, level",
       "shape": "channel", "x": [380, 860], "y": [330, 400], "level_edge": true}
    ]
  }
  `

test "a level edge can need less mortar, over a hump near a wall" with scenarios {
  stdout = """
    Floor 1200 x 800 mm, slope 2.08% to 4.17%, doorway limit 40.0 mm

    Drain            Mortar  Bags  At doorway  Steepest  Result
    Channel         29.19 L     3     36.3 mm     2.08%  fits
    Channel, level  26.51 L     3     33.1 mm     3.48%  recommended

    Recommended: Channel, level
      Set the drain at a height of 21.6 mm.
      Mark the edge at a height of 33.1 mm on every wall.
      The mortar is 20.0 to 34.7 mm deep.
      It takes 26.51 L, or 29.16 L with 10% waste.
      Buy 3 bags of 12.5 L.

    Guide heights: the top of the mortar, in mm above your level line
    y \\ x     0   380   600   860  1200
        0  33.1  33.1  33.1  33.1  33.1
      100  33.1  29.6  29.6  29.6  33.1
      330  33.1  21.6  21.6  21.6  33.1
      400  33.1  21.6  21.6  21.6  33.1
      600  33.1  27.4  27.4  27.4  33.1
      700  33.1  30.3  30.3  30.3  33.1
      800  33.1  33.1  33.1  33.1  33.1

    Guide depths: the same points, in mm above the old floor
    y \\ x     0   380   600   860  1200
        0  33.3  25.0  20.1  25.3  32.0
      100  33.7  26.9  24.9  26.4  31.8
      330  34.1  21.9  21.4  21.0  32.1
      400  34.2  22.0  21.5  21.2  32.2
      600  34.5  28.0  27.6  27.3  32.7
      700  34.6  31.1  30.7  30.4  33.0
      800  34.7  34.1  33.7  33.5  33.2

    Depth map: each character is 20 mm across and 40 mm down
    +------------------------------------------------------------+
    |##*****+++++=====-----::::::.....::::::------======+++++****|
    |##***+++++++=======-------:::::::::--------=========++++++**|
    D##***+++++++============----------------===============+++**|
    D###***+++++++==========================================+++**|
    D###***+++==============================------------===+++***|
    D###***+++===---------------------------------------===+++***|
    D###***+++===----------::::::::::::::::::::::::::---===+++***|
    D###***+++===----::::::::::::::::::::::::::...:::---===+++***|
    D###***+++====---:::OOOOOOOOOOOOOOOOOOOOOOOO..:::---===+++***|
    D###***++++===---:::OOOOOOOOOOOOOOOOOOOOOOOO.:::----===+++***|
    D###****+++===---:::::::::::::::::...........:::---===++++***|
    D####***+++===---:::::::::::::::::::::::::::::::---===+++***#|
    D####***+++===-------------------------------------===+++***#|
    D@###***+++=============---------------------------===+++***#|
    D@###***+++===========================================+++***#|
    D@###***++++++++++++++++++++++++++++++++==============+++***#|
    D@###*********+++++++++++++++++++++++++++++++++++++++++++***#|
    D@###*******************************************************#|
    |@########################*********************************##|
    |@@##########################################################|
    +------------------------------------------------------------+
      .  20.0 to 22.0 mm
      :  22.0 to 24.0 mm
      -  24.0 to 26.0 mm
      =  26.0 to 28.0 mm
      +  28.0 to 30.0 mm
      *  30.0 to 32.0 mm
      #  32.0 to 34.0 mm
      @  34.0 to 34.7 mm
      O  drain
      D  doorway

    """
  with_tool(() => {
    expect run_command("- --guide-spacing 600", input: hump_job) == CommandResult { stdout }
  })
}

const two_edges_job = `
  {
    "floor": {"x": [0, 1000], "y": [0, 700], "heights": [[-0.4, 2.3], [-1.2, 2.8]]},
    "slope_percent": 2,
    "max_slope_percent": 4.5,
    "mortar": {"min_thickness": 20, "liters_per_bag": 12.5, "waste_percent": 10},
    "doorway": {"wall": "right", "opening": [0, 700], "max_height": 40},
    "drains": [
      {"name": "Center, level",
       "shape": "round", "x": 500, "y": 350, "diameter": 100, "level_edge": true},
      {"name": "Center", "shape": "round", "x": 500, "y": 350, "diameter": 100}
    ]
  }
  `

test "there's no edge to mark if the recommended drain's isn't level" with scenarios {
  stdout = """
    Floor 1000 x 700 mm, slope 2% to 4.5%, doorway limit 40.0 mm

    Drain           Mortar  Bags  At doorway  Steepest  Result
    Center, level  19.09 L     2     32.4 mm     3.74%  fits
    Center         18.06 L     2     32.4 mm     2.00%  recommended

    Recommended: Center
      Set the drain at a height of 21.1 mm.
      The mortar is 20.0 to 33.6 mm deep.
      It takes 18.06 L, or 19.87 L with 10% waste.
      Buy 2 bags of 12.5 L.

    Guide heights: the top of the mortar, in mm above your level line
    y \\ x     0   500  1000
        0  32.4  27.1  32.4
      350  30.1  21.1  30.1
      700  32.4  27.1  32.4

    Guide depths: the same points, in mm above the old floor
    y \\ x     0   500  1000
        0  32.8  26.2  30.1
      350  30.9  20.3  27.6
      700  33.6  26.3  29.6

    Depth map: each character is 17 mm across and 34 mm down
    +-----------------------------------------------------------+
    |##******+++++++============-----------=============++++++++D
    |#******++++++=========---------------------==========++++++D
    |******++++++=======---------------------------=========++++D
    |*****++++++======----------:::::::::------------========+++D
    |****++++++======-------:::::::::::::::::---------========++D
    |***++++++======------:::::::::::::::::::::---------=======+D
    |***+++++======-----::::::::.......::::::::::--------=======D
    |***+++++=====-----:::::::............::::::::-------=======D
    |**+++++======-----:::::.....OOO.......::::::::-------======D
    |**+++++=====-----::::::...OOOOOOO......:::::::-------======D
    |**+++++=====-----:::::....OOOOOOO......:::::::-------======D
    |***+++++=====-----:::::...OOOOOO.......:::::::-------======D
    |***+++++=====-----::::::..............::::::::-------======D
    |***+++++======-----:::::::..........:::::::::--------======D
    |****+++++======-----::::::::::::::::::::::::--------=======D
    |*****+++++======------::::::::::::::::::::---------========D
    |*****++++++======--------::::::::::::::----------=========+D
    |#*****++++++=======-----------------------------=========++D
    |##******++++++========-----------------------==========++++D
    |###******+++++++=========-----------------============+++++D
    |####******++++++++=============-----================+++++++D
    +-----------------------------------------------------------+
      .  20.0 to 22.0 mm
      :  22.0 to 24.0 mm
      -  24.0 to 26.0 mm
      =  26.0 to 28.0 mm
      +  28.0 to 30.0 mm
      *  30.0 to 32.0 mm
      #  32.0 to 33.6 mm
      O  drain
      D  doorway

    """
  with_tool(() => {
    expect run_command("- --guide-spacing 1000", input: two_edges_job) == CommandResult { stdout }
  })
}

test "a drain that's too low is refused, with the lowest height that would do" with scenarios {
  message = `the drain "Left channel" is too low for the mortar's minimum thickness: `
    + "its height must be at least 20.2 mm"
  with_tool(() => {
    expect run_command("-", input: with_field(bathroom, "drains[3].height", "20.1"))
      == refusal(message)

    result = run_command("-", input: with_field(bathroom, "drains[3].height", "20.2"))
    expect result.exit_code == 0
    expect result.stdout.contains("Left channel\n  Set the drain at a height of 20.2 mm.\n")
  })
}

const old_pipe: Str = embed "../examples/old_pipe.json"
const old_pipe_report: Str = embed "../examples/old_pipe.txt"

test "the report on the example with drain heights" with scenarios {
  with_tool(() => {
    expect run_command("- --guide-spacing 600", input: old_pipe)
      == CommandResult { stdout: old_pipe_report }
  })
}

test "a drain that's placed freely can beat those with heights" with scenarios {
  stdout = """
    Floor 1400 x 700 mm, slope 2%, doorway limit 46.3 mm

    Drain      Mortar  Bags  At doorway  Result
    Old pipe  31.83 L     3     41.4 mm  fits
    New pipe  27.79 L     3     31.3 mm  recommended
    Channel   43.55 L     4     46.3 mm  fits

    Recommended: New pipe
      Set the drain at a height of 21.8 mm.
      The mortar is 20.0 to 38.6 mm deep.
      It takes 27.79 L, or 30.57 L with 10% waste.
      Buy 3 bags of 12.5 L.

    Guide heights: the top of the mortar, in mm above your level line
    y \\ x     0   100   420   600   700  1200  1400
        0  30.8  29.3  26.3  27.4  28.7  37.3  41.1
      280  29.1  27.1  21.8  24.3  26.3  36.3  40.3
      600  31.3  29.8  27.1  28.1  29.3  37.6  41.4
      700  32.6  31.3  29.1  29.9  30.8  38.5  42.1

    Guide depths: the same points, in mm above the old floor
    y \\ x     0   100   420   600   700  1200  1400
        0  31.0  29.3  25.8  26.6  27.7  35.3  38.6
      280  30.5  27.8  20.5  21.9  23.3  32.4  36.1
      600  34.0  31.9  27.4  27.3  27.9  32.9  35.4
      700  35.7  33.9  30.1  29.9  30.3  33.7  35.6

    Depth map: each character is 24 mm across and 48 mm down
    +-----------------------------------------------------------+
    |====---------::::::::::::----------========+++++++********#|
    |===-------:::::::::::::::::::--------=======++++++++*******|
    |===------:::::::::.::::::::::::--------=======+++++++******|
    |==------::::::...........::::::::-------=======+++++++*****|
    |==-----:::::...OOOOO.......:::::::-------=======+++++++****|
    |==-----:::::...OOOOO........:::::::-------=======+++++++***|
    |==-----:::::...OOOOO.........:::::::-------=======++++++***|
    |===-----:::::................:::::::-------=======+++++++**|
    |====-----::::::...........:::::::::-------========+++++++**|
    |=====-----:::::::::::::::::::::::---------========+++++++**|
    |+=====-------::::::::::::::::::---------=========++++++++**|
    |++======----------:::::::-------------==========+++++++++**|
    |++++=======------------------------============++++++++++**|
    |++++++=========--------------================++++++++++++**|
    |*+++++++===================================+++++++++++++***|
    +----DDDDDDDDDDDDDDDDDDDDDDDDDD-----------------------------+
      .  20.0 to 23.0 mm
      :  23.0 to 26.0 mm
      -  26.0 to 29.0 mm
      =  29.0 to 32.0 mm
      +  32.0 to 35.0 mm
      *  35.0 to 38.0 mm
      #  38.0 to 38.6 mm
      O  drain
      D  doorway

    """
  input = with_fields(old_pipe, [
    ("drains[1].x", "420"),
    ("drains[1].y", "280"),
    ("doorway.max_height", "46.3"),
  ])
  with_tool(() => {
    expect run_command("- --guide-spacing 600", input: input) == CommandResult { stdout }
  })
}

const level_height_job = `
  {
    "floor": {
      "x": [0, 450, 900],
      "y": [0, 400, 800],
      "heights": [[-0.1, 2.1, 3.5], [-1.4, 4.3, 4.8], [-3.3, 0.0, 5.8]]
    },
    "slope_percent": 2,
    "max_slope_percent": 4,
    "mortar": {"min_thickness": 20, "liters_per_bag": 12.5, "waste_percent": 10},
    "doorway": {"wall": "front", "opening": [100, 700], "max_height": 45},
    "drains": [
      {"name": "Center",
       "shape": "round", "x": 450, "y": 380, "diameter": 115, "level_edge": true, "height": 33}
    ]
  }
  `

test "a level edge is marked from the drain's own height" with scenarios {
  stdout = """
    Floor 900 x 800 mm, slope 2% to 4%, doorway limit 45.0 mm

    Drain    Mortar  Bags  At doorway  Steepest  Result
    Center  27.23 L     3     44.2 mm     3.47%  recommended

    Recommended: Center
      Set the drain at a height of 33.0 mm.
      Mark the edge at a height of 44.2 mm on every wall.
      The mortar is 28.6 to 47.5 mm deep.
      It takes 27.23 L, or 29.95 L with 10% waste.
      Buy 3 bags of 12.5 L.

    Guide heights: the top of the mortar, in mm above your level line
    y \\ x     0   100   450   600   700   900
        0  44.2  44.2  44.2  44.2  44.2  44.2
      380  44.2  41.4  33.0  35.7  38.5  44.2
      600  44.2  41.4  38.1  38.2  38.7  44.2
      800  44.2  44.2  44.2  44.2  44.2  44.2

    Guide depths: the same points, in mm above the old floor
    y \\ x     0   100   450   600   700   900
        0  44.3  43.8  42.1  41.6  41.3  40.7
      380  45.5  41.5  28.9  31.3  34.0  39.5
      600  46.6  42.8  35.9  35.0  34.8  38.9
      800  47.5  46.8  44.2  42.3  41.0  38.4

    Depth map: each character is 15 mm across and 30 mm down
    +------------------------------------------------------------+
    |***++++++++++++++++++++++++++++++++++++++++++++++===========|
    |**++++++++++++++++++++++++==================================|
    |**+++++++++++++=============================================|
    |**++++++==============================---------------=======|
    |**++++++==============-------------------------------=======|
    |**++++++=======--------------------------------------=======|
    |**++++++=====--------------:::::::::::::::::::--------======|
    |***+++++=====--------:::::::::::::::::::::::::--------======|
    |***+++++=====------::::::::::::::::::::::::::::-------======|
    |***+++++=====-----::::::::.............::::::::--------=====|
    |***+++++=====-----::::::....OOOO........:::::::--------=====|
    |***+++++=====-----:::::...OOOOOOOO......::::::::-------=====|
    |***+++++=====-----:::::...OOOOOOOO.......:::::::--------====|
    |***+++++=====-----:::::...OOOOOOOO.......:::::::--------====|
    |****++++=====-----::::::...OOOOOO.......::::::::--------====|
    |****+++++=====-----::::::...............::::::::--------====|
    |****+++++=====------:::::::::..........:::::::::--------====|
    |****++++++=====------::::::::::::::::::::::::::---------====|
    |*****+++++=====-----------:::::::::::::::::::::---------====|
    |*****+++++======----------------------::::::::----------====|
    |*****++++++============---------------------------------====|
    |******+++++====================-------------------------====|
    |#*****+++++++++++++=====================----------------====|
    |#*****+++++++++++++++++++++=====================--------====|
    |#************++++++++++++++++++++++===================--====|
    |#*********************++++++++++++++++++++==================|
    |#####**************************++++++++++++++++=============|
    +------DDDDDDDDDDDDDDDDDDDDDDDDDDDDDDDDDDDDDDDDD-------------+
      .  28.6 to 31.6 mm
      :  31.6 to 34.6 mm
      -  34.6 to 37.6 mm
      =  37.6 to 40.6 mm
      +  40.6 to 43.6 mm
      *  43.6 to 46.6 mm
      #  46.6 to 47.5 mm
      O  drain
      D  doorway

    """
  with_tool(() => {
    expect run_command("- --guide-spacing 600", input: level_height_job) == CommandResult { stdout }
  })
}

test "a height that's too fine or too far from the line is refused" with scenarios {
  input = with_field(level_height_job, "drains[0].height", each("33.05", "1000.1"))
  with_tool(() => {
    result = run_command("-", input: input)
    expect (result.exit_code, result.stdout) == (2, "")
    expect result.stderr.starts_with(`shower-slope: "drains[0].height": must `)
  })
}

const below_line_job = `
  {
    "floor": {
      "x": [0, 400, 800],
      "y": [0, 600],
      "heights": [[-512.0, -509.1, -506.8], [-515.4, -511.1, -510.0]]
    },
    "slope_percent": 2,
    "mortar": {"min_thickness": 25, "liters_per_bag": 12.5, "waste_percent": 10},
    "doorway": {"wall": "front", "opening": [100, 700], "max_height": -460.5},
    "drains": [
      {"name": "Channel", "shape": "channel", "x": [60, 735], "y": [30, 100], "height": -470.5}
    ]
  }
  `

test "a height below the line that puts the doorway at its limit is accepted" with scenarios {
  stdout = """
    Floor 800 x 600 mm, slope 2%, doorway limit -460.5 mm

    Drain     Mortar  Bags  At doorway  Result
    Channel  21.26 L     2   -460.5 mm  recommended

    Recommended: Channel
      Set the drain at a height of -470.5 mm.
      The mortar is 36.8 to 55.0 mm deep.
      It takes 21.26 L, or 23.39 L with 10% waste.
      Buy 2 bags of 12.5 L.

    Guide heights: the top of the mortar, in mm above your level line
    y \\ x       0      60     100     600     700     735     800
        0  -469.1  -469.9  -469.9  -469.9  -469.9  -469.9  -469.0
       30  -469.3  -470.5  -470.5  -470.5  -470.5  -470.5  -469.2
      100  -469.3  -470.5  -470.5  -470.5  -470.5  -470.5  -469.2
      600  -460.4  -460.5  -460.5  -460.5  -460.5  -460.5  -460.4

    Guide depths: the same points, in mm above the old floor
    y \\ x     0    60   100   600   700   735   800
        0  42.9  41.7  41.4  38.1  37.5  37.3  37.8
       30  42.9  41.3  41.0  37.6  37.1  36.9  37.8
      100  43.3  41.6  41.3  37.9  37.4  37.2  38.2
      600  55.0  54.3  53.9  50.1  49.8  49.7  49.6

    Depth map: each character is 14 mm across and 28 mm down
    +----------------------------------------------------------+
    |::::::::::::::::::::......................................|
    |::::OOOOOOOOOOOOOOOOOOOOOOOOOOOOOOOOOOOOOOOOOOOOOOOOO.....|
    |-:::OOOOOOOOOOOOOOOOOOOOOOOOOOOOOOOOOOOOOOOOOOOOOOOOO.....|
    |-:::OOOOOOOOOOOOOOOOOOOOOOOOOOOOOOOOOOOOOOOOOOOOOOOOO.....|
    |--::::::::::::::::::::::::................................|
    |------::::::::::::::::::::::::::::........................|
    |------------::::::::::::::::::::::::::::::::..............|
    |------------------::::::::::::::::::::::::::::::::::::::::|
    |-----------------------:::::::::::::::::::::::::::::::::::|
    |====-------------------------:::::::::::::::::::::::::::::|
    |==========------------------------------::::::::::::::::::|
    |===============------------------------------------:::::::|
    |=====================-------------------------------------|
    |+++=======================--------------------------------|
    |++++++++==========================------------------------|
    |+++++++++++++==================================-----------|
    |++++++++++++++++++========================================|
    |**+++++++++++++++++++++===================================|
    |*******+++++++++++++++++++++==============================|
    |************+++++++++++++++++++++++++++++=================|
    |****************++++++++++++++++++++++++++++++++++++++++++|
    |********************++++++++++++++++++++++++++++++++++++++|
    +-------DDDDDDDDDDDDDDDDDDDDDDDDDDDDDDDDDDDDDDDDDDD--------+
      .  36.8 to 39.8 mm
      :  39.8 to 42.8 mm
      -  42.8 to 45.8 mm
      =  45.8 to 48.8 mm
      +  48.8 to 51.8 mm
      *  51.8 to 54.8 mm
      #  54.8 to 55.0 mm
      O  drain
      D  doorway

    """
  with_tool(() => {
    expect run_command("- --guide-spacing 600", input: below_line_job) == CommandResult { stdout }
  })
}

test "a drain isn't lowered from its height to fit the doorway" with scenarios {
  stdout = """
    Floor 800 x 600 mm, slope 2%, doorway limit -460.5 mm

    Drain     Mortar  Bags  At doorway  Result
    Channel  21.31 L     2   -460.4 mm  rejected: 0.1 mm too high

    No drain keeps the doorway at or below -460.5 mm.

    """
  with_tool(() => {
    expect run_command("-", input: with_field(below_line_job, "drains[0].height", "-470.4"))
      == CommandResult { exit_code: 1, stdout }
  })
}

// The old floor is 1.5 mm high all along the channel's left edge, which is 300 mm from the doorway.
const at_limits_job = `
  {
    "floor": {"x": [0, 1200], "y": [0, 1200], "heights": [[2, 0], [3, -3]]},
    "slope_percent": 2,
    "mortar": {"min_thickness": 20, "liters_per_bag": 12.5, "waste_percent": 10},
    "doorway": {"wall": "left", "opening": [100, 1100], "max_height": 27.5},
    "drains": [{"name": "C", "shape": "channel", "x": [300, 350], "y": [100, 1100], "height": 21.5}]
  }
  `

test "a drain that's exactly at the minimum and the doorway limit is recommended" with scenarios {
  stdout = """
    Floor 1200 x 1200 mm, slope 2%, doorway limit 27.5 mm

    Drain   Mortar  Bags  At doorway  Result
    C      40.05 L     4     27.5 mm  recommended

    Recommended: C
      Set the drain at a height of 21.5 mm.
      The mortar is 20.0 to 41.7 mm deep.
      It takes 40.05 L, or 44.05 L with 10% waste.
      Buy 4 bags of 12.5 L.

    Guide heights: the top of the mortar, in mm above your level line
    y \\ x     0   300   350   600  1200
        0  27.9  23.5  23.5  26.9  38.7
      100  27.5  21.5  21.5  26.5  38.5
      600  27.5  21.5  21.5  26.5  38.5
     1100  27.5  21.5  21.5  26.5  38.5
     1200  27.9  23.5  23.5  26.9  38.7

    Guide depths: the same points, in mm above the old floor
    y \\ x     0   300   350   600  1200
        0  25.9  22.0  22.1  25.9  38.7
      100  25.5  20.0  20.1  25.6  38.8
      600  25.0  20.0  20.2  26.0  40.0
     1100  24.6  20.0  20.3  26.5  41.3
     1200  24.9  22.0  22.3  26.9  41.7

    Depth map: each character is 20 mm across and 40 mm down
    +------------------------------------------------------------+
    |::::::::...............::::::::-------=======+++++++*******#|
    |:::::::.................:::::::-------=======+++++++******##|
    D:::::::........OOO......:::::::-------=======++++++*******##|
    D:::::::........OOO......:::::::-------======+++++++*******##|
    D:::::::........OOO......:::::::-------======+++++++*******##|
    D:::::::........OOO......:::::::------=======+++++++*******##|
    D::::::.........OOO......:::::::------=======+++++++******###|
    D::::::.........OOO......:::::::------=======+++++++******###|
    D::::::.........OOO......::::::-------=======++++++*******###|
    D::::::.........OOO......::::::-------=======++++++*******###|
    D::::::.........OOO......::::::-------======+++++++*******###|
    D::::::.........OOO......::::::-------======+++++++******####|
    D::::::.........OOO......::::::-------======+++++++******####|
    D::::::.........OOO......::::::-------======+++++++******####|
    D::::::.........OOO......::::::------=======++++++*******####|
    D::::::.........OOO......::::::------=======++++++*******####|
    D::::::.........OOO......::::::------=======++++++******#####|
    D::::::.........OOO.....:::::::------=======++++++******#####|
    D::::::.........OOO.....:::::::------======+++++++******#####|
    D::::::.........OOO.....:::::::------======+++++++******#####|
    D::::::.........OOO.....:::::::------======++++++*******#####|
    D::::::.........OOO.....:::::::------======++++++******######|
    D::::::.........OOO.....::::::-------======++++++******######|
    D:::::..........OOO.....::::::-------======++++++******######|
    D:::::..........OOO.....::::::-------======++++++******######|
    D:::::..........OOO.....::::::------=======++++++******######|
    D:::::..........OOO.....::::::------======+++++++******######|
    D:::::..........OOO.....::::::------======++++++******######@|
    |:::::..................::::::------======++++++******######@|
    |::::::................::::::-------======++++++******######@|
    +------------------------------------------------------------+
      .  20.0 to 23.0 mm
      :  23.0 to 26.0 mm
      -  26.0 to 29.0 mm
      =  29.0 to 32.0 mm
      +  32.0 to 35.0 mm
      *  35.0 to 38.0 mm
      #  38.0 to 41.0 mm
      @  41.0 to 41.7 mm
      O  drain
      D  doorway

    """
  input = each(at_limits_job, without_field(at_limits_job, "drains[0].height"))
  with_tool(() => {
    expect run_command("- --guide-spacing 600", input: input) == CommandResult { stdout }
  })
}

test "a drain that's a tenth below that is refused, and told the exact height" with scenarios {
  message = `the drain "C" is too low for the mortar's minimum thickness: `
    + "its height must be at least 21.5 mm"
  with_tool(() => {
    expect run_command("-", input: with_field(at_limits_job, "drains[0].height", "21.4"))
      == refusal(message)
  })
}

const mirrored_drains_job = `
  {
    "floor": {"x": [0, 600, 1200], "y": [0, 800], "heights": [[4, -5, 4], [3, -2, 3]]},
    "slope_percent": 2,
    "mortar": {"min_thickness": 20, "liters_per_bag": 12.5, "waste_percent": 10},
    "doorway": {"wall": "left", "opening": [100, 700], "max_height": 40},
    "drains": [
      {"name": "Left", "shape": "round", "x": 300, "y": 400, "diameter": 100},
      {"name": "Right", "shape": "round", "x": 900, "y": 400, "diameter": 100}
    ]
  }
  `

test "of two drains that are mirror images, the one with the lower doorway wins" with scenarios {
  stdout = """
    Floor 1200 x 800 mm, slope 2%, doorway limit 40.0 mm

    Drain   Mortar  Bags  At doorway  Result
    Left   27.60 L     3     28.1 mm  recommended
    Right  27.60 L     3     38.6 mm  fits

    Recommended: Left
      Set the drain at a height of 20.6 mm.
      The mortar is 20.0 to 36.3 mm deep.
      It takes 27.60 L, or 30.36 L with 10% waste.
      Buy 3 bags of 12.5 L.

    Guide heights: the top of the mortar, in mm above your level line
    y \\ x     0   300   600  1200
        0  29.6  27.6  29.6  39.3
      100  28.1  25.6  28.1  38.6
      400  25.6  20.6  25.6  37.6
      600  26.9  23.6  26.9  38.1
      700  28.1  25.6  28.1  38.6
      800  29.6  27.6  29.6  39.3

    Guide depths: the same points, in mm above the old floor
    y \\ x     0   300   600  1200
        0  25.6  28.1  34.6  35.3
      100  24.3  26.0  32.8  34.7
      400  22.1  20.6  29.1  34.1
      600  23.6  23.4  29.6  34.8
      700  25.0  25.3  30.5  35.5
      800  26.6  27.1  31.6  36.3

    Depth map: each character is 20 mm across and 40 mm down
    +------------------------------------------------------------+
    |:::::::------------=======++++++++++++++++++++++++++++++++**|
    |::::::::::::---------======+++++++++++++++++++++++++++++++++|
    D:::::::::::::::--------======+++++++++++++++++++++++++++++++|
    D::::::::::::::::::-------=====++++++++++++++++++++++++++++++|
    D::::::::::::::::::::------============++++++++++++++++++++++|
    D.............:::::::::-----===============++++++++++++++++++|
    D................:::::::-----================++++++++++++++++|
    D..................::::::-----=================++++++++++++++|
    D.............OOOO...:::::----==================+++++++++++++|
    D............OOOOOO..:::::-----=================+++++++++++++|
    D............OOOOOO..:::::-----=================+++++++++++++|
    D.............OOOO...:::::-----=================+++++++++++++|
    D...................::::::-----=================+++++++++++++|
    D..................::::::------================++++++++++++++|
    D::.............::::::::------=================++++++++++++++|
    D::::::::::::::::::::::-------===============++++++++++++++++|
    D:::::::::::::::::::::-------===============++++++++++++++++*|
    D::::::::::::::::::---------==============+++++++++++++++++**|
    |:::::::::::::::----------==============+++++++++++++++++****|
    |------------------------============++++++++++++++++++******|
    +------------------------------------------------------------+
      .  20.0 to 23.0 mm
      :  23.0 to 26.0 mm
      -  26.0 to 29.0 mm
      =  29.0 to 32.0 mm
      +  32.0 to 35.0 mm
      *  35.0 to 36.3 mm
      O  drain
      D  doorway

    """
  with_tool(() => {
    expect run_command("- --guide-spacing 600", input: mirrored_drains_job)
      == CommandResult { stdout }
  })
}

// A slab of 30.4 L and a wedge of 8.1 L, less 1 L for the old floor.
const three_bags_job = `
  {
    "floor": {"x": [0, 1000], "y": [0, 1000], "heights": [[0, 0], [0, 4]]},
    "slope_percent": 2,
    "mortar": {"min_thickness": 30, "liters_per_bag": 12.5, "waste_percent": 0},
    "doorway": {"wall": "front", "opening": [100, 700], "max_height": 50},
    "drains": [{"name": "C", "shape": "channel", "x": [0, 1000], "y": [0, 100]}]
  }
  `

test "a bed of exactly three bags takes three, and so does its mirror image" with scenarios {
  start = """
    Floor 1000 x 1000 mm, slope 2%, doorway limit 50.0 mm

    Drain   Mortar  Bags  At doorway  Result
    C      37.50 L     3     48.4 mm  recommended

    Recommended: C
      Set the drain at a height of 30.4 mm.
      The mortar is 30.0 to 48.4 mm deep.
      It takes 37.50 L, or 37.50 L with 0% waste.
      Buy 3 bags of 12.5 L.

    """
  input = with_field(three_bags_job, "floor.heights[1]", each("[0, 4]", "[4, 0]"))
  with_tool(() => {
    expect run_command("- --guide-spacing 600", input: input).stdout.starts_with(start)
  })
}

test "a bed that's exactly three bags with its waste takes three" with scenarios {
  start = """
    Floor 800 x 1000 mm, slope 2%, doorway limit 50.0 mm

    Drain   Mortar  Bags  At doorway  Result
    C      30.00 L     3     48.4 mm  recommended

    Recommended: C
      Set the drain at a height of 30.4 mm.
      The mortar is 30.0 to 48.4 mm deep.
      It takes 30.00 L, or 33.00 L with 10% waste.
      Buy 3 bags of 11 L.

    """
  input = with_fields(three_bags_job, [
    ("floor.x", "[0, 800]"),
    ("drains[0].x", "[0, 800]"),
    ("mortar.liters_per_bag", "11"),
    ("mortar.waste_percent", "10"),
  ])
  with_tool(() => {
    expect run_command("- --guide-spacing 600", input: input).stdout.starts_with(start)
  })
}

test "a bed of exactly four bags takes four, though its floor's heights don't round evenly"
    with scenarios {
  // A slab of 38.4 L and a wedge of 12.1 L, less 1.5 L for the old floor.
  input = with_fields(three_bags_job, [
    ("floor.y", "[0, 1200]"),
    ("floor.heights[1][1]", "5"),
    ("mortar.liters_per_bag", "12.25"),
    ("doorway.max_height", "54"),
    ("drains[0].height", "32"),
  ])
  with_tool(() => {
    expect run_command("-", input: input).stdout
      .contains("49.00 L with 0% waste.\n  Buy 4 bags of 12.25 L.\n")
  })
}

test "a drain is rejected if the bed that rises from its printed height is too high"
    with scenarios {
  stdout = """
    Floor 1500 x 900 mm, slope 2%, doorway limit 34.4 mm

    Drain          Mortar  Bags  At doorway  Result
    Center        41.90 L     4     40.2 mm  rejected: 5.8 mm too high
    Old pipe      46.03 L     5     49.8 mm  rejected: 15.4 mm too high
    Back channel  40.04 L     4     41.2 mm  rejected: 6.8 mm too high
    Left channel  41.64 L     4     34.5 mm  rejected: 0.1 mm too high

    No drain keeps the doorway at or below 34.4 mm.

    """
  source = with_field(bathroom, "doorway.max_height", "34.4")
  input = each(source, with_field(source, "drains[3].height", "20.2"))
  with_tool(() => {
    expect run_command("-", input: input) == CommandResult { exit_code: 1, stdout }
  })
}

test "a drain gets the same report once it's set where it was told" with scenarios {
  stdout = """
    Floor 1500 x 900 mm, slope 2%, doorway limit 34.5 mm

    Drain          Mortar  Bags  At doorway  Result
    Center        41.90 L     4     40.2 mm  rejected: 5.7 mm too high
    Old pipe      46.03 L     5     49.8 mm  rejected: 15.3 mm too high
    Back channel  40.04 L     4     41.2 mm  rejected: 6.7 mm too high
    Left channel  41.64 L     4     34.5 mm  recommended

    Recommended: Left channel
      Set the drain at a height of 20.2 mm.
      The mortar is 20.0 to 43.5 mm deep.
      It takes 41.64 L, or 45.80 L with 10% waste.
      Buy 4 bags of 12.5 L.

    Guide heights: the top of the mortar, in mm above your level line
    y \\ x     0    20    90   100   600   800  1200  1500
        0  21.3  21.2  21.2  21.3  30.5  34.5  42.5  48.5
       50  20.6  20.2  20.2  20.4  30.4  34.4  42.4  48.4
      600  20.6  20.2  20.2  20.4  30.4  34.4  42.4  48.4
      850  20.6  20.2  20.2  20.4  30.4  34.4  42.4  48.4
      900  21.3  21.2  21.2  21.3  30.5  34.5  42.5  48.5

    Guide depths: the same points, in mm above the old floor
    y \\ x     0    20    90   100   600   800  1200  1500
        0  21.3  21.2  21.0  21.0  28.9  32.2  38.3  43.5
       50  20.8  20.3  20.1  20.3  28.3  31.5  38.1  43.3
      600  23.6  23.1  22.5  22.6  28.6  31.3  37.8  41.4
      850  25.3  24.8  24.2  24.3  30.3  32.9  38.3  40.6
      900  26.3  26.1  25.5  25.5  30.7  33.2  38.5  40.5

    Depth map: each character is 25 mm across and 50 mm down
    +------------------------------------------------------------+
    |...........:::::::-------========+++++++********#######@@@@@|
    |OOOO.......::::::::--------=======+++++++*******#######@@@@@|
    |OOOO.......:::::::::--------=======+++++++*******######@@@@@|
    |OOOO.......::::::::::---------======++++++*******#######@@@@|
    |OOOO........::::::::::----------=====++++++******#######@@@@|
    |OOOO........::::::::::::---------=====+++++*******#######@@@|
    |OOOO.......:::::::::::::---------=====+++++*******#######@@@|
    |OOOO......::::::::::::----------======+++++*******#######@@@|
    |OOOO.....:::::::::::-----------======++++++******########@@@|
    |OOOO....:::::::::::-----------======++++++*******#########@@|
    |OOOO...::::::::::-----------=======+++++++*******#########@@|
    |OOOO..::::::::::----------========+++++++********#########@@|
    |OOOO.::::::::::----------========+++++++*********##########@|
    |OOOO::::::::::----------=========+++++++********###########@|
    |OOOO:::::::::----------=========+++++++*********############|
    |OOOO:::::::----------==========++++++++********#############|
    |OOOO::::::----------==========++++++++*********#############|
    |:::::::::----------==========++++++++*********##############|
    +----DDDDDDDDDDDDDDDDDDDDDDDDDDDD----------------------------+
      .  20.0 to 23.0 mm
      :  23.0 to 26.0 mm
      -  26.0 to 29.0 mm
      =  29.0 to 32.0 mm
      +  32.0 to 35.0 mm
      *  35.0 to 38.0 mm
      #  38.0 to 41.0 mm
      @  41.0 to 43.5 mm
      O  drain
      D  doorway

    """
  source = with_field(bathroom, "doorway.max_height", "34.5")
  input = each(source, with_field(source, "drains[3].height", "20.2"))
  with_tool(() => {
    expect run_command("- --guide-spacing 600", input: input) == CommandResult { stdout }
  })
}

test "a channel from wall to wall gets the liters on paper, over a floor that's a hair too high"
    with scenarios {
  // The old floor is 0.4004 mm high at the channel's corner, so a height of 30.4 won't do.
  input = with_field(three_bags_job, "floor.y", "[0, 999]")
  with_tool(() => {
    stdout = run_command("-", input: input).stdout
    expect stdout.contains("Set the drain at a height of 30.5 mm.\n")
    expect stdout.contains("It takes 37.56 L, or 37.56 L with 0% waste.\n  Buy 4 bags")
  })
}
