// Jobs that the tests of several rules share.

pub const bathroom: Str = embed "../../examples/bathroom.json"
pub const bathroom_report: Str = embed "../../examples/bathroom.txt"
pub const old_pipe: Str = embed "../../examples/old_pipe.json"

pub const small_job = `
  {
    "floor": {"x": [0, 100], "y": [0, 250], "heights": [[0, 0], [0, 0]]},
    "slope_percent": 2,
    "mortar": {"min_thickness": 20, "liters_per_bag": 0.27, "waste_percent": 0},
    "doorway": {"wall": "front", "opening": [0, 100], "max_height": 24},
    "drains": [{"name": "Back", "shape": "channel", "x": [0, 100], "y": [0, 50]}]
  }
  `

// The old floor is 1.5 mm high all along the channel's left edge, which is 300 mm from the doorway.
pub const at_limits_job = `
  {
    "floor": {"x": [0, 1200], "y": [0, 1200], "heights": [[2, 0], [3, -3]]},
    "slope_percent": 2,
    "mortar": {"min_thickness": 20, "liters_per_bag": 12.5, "waste_percent": 10},
    "doorway": {"wall": "left", "opening": [100, 1100], "max_height": 27.5},
    "drains": [{"name": "C", "shape": "channel", "x": [300, 350], "y": [100, 1100], "height": 21.5}]
  }
  `

// A slab of 30.4 L and a wedge of 8.1 L, less 1 L for the old floor.
pub const three_bags_job = `
  {
    "floor": {"x": [0, 1000], "y": [0, 1000], "heights": [[0, 0], [0, 4]]},
    "slope_percent": 2,
    "mortar": {"min_thickness": 30, "liters_per_bag": 12.5, "waste_percent": 0},
    "doorway": {"wall": "front", "opening": [100, 700], "max_height": 50},
    "drains": [{"name": "C", "shape": "channel", "x": [0, 1000], "y": [0, 100]}]
  }
  `
