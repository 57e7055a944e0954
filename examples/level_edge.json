{
  "floor": {
    "x": [0, 400, 800, 1200],
    "y": [0, 300, 600, 900],
    "heights": [
      [0.1, 0.4, 2.6, 4.2],
      [-1.1, 6.8, 4.6, 5.2],
      [-3.6, -0.6, 3.2, 5.5],
      [-4.5, -1.9, 0.5, 7.6]
    ]
  },
  "slope_percent": 2,
  "max_slope_percent": 4,
  "mortar": {"min_thickness": 20, "liters_per_bag": 12.5, "waste_percent": 10},
  "doorway": {"wall": "front", "opening": [100, 800], "max_height": 39},
  "drains": [
    {"name": "Near center",
     "shape": "round", "x": 620, "y": 440, "diameter": 115, "level_edge": true},
    {"name": "Off center",
     "shape": "round", "x": 450, "y": 300, "diameter": 110, "level_edge": true},
    {"name": "Old pipe",
     "shape": "round", "x": 1000, "y": 250, "diameter": 110, "level_edge": true},
    {"name": "Back channel", "shape": "channel", "x": [150, 1050], "y": [20, 90]}
  ]
}
