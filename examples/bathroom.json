{
  "floor": {
    "x": [0, 375, 750, 1125, 1500],
    "y": [0, 300, 600, 900],
    "heights": [
      [0, 1, 2, 4, 5],
      [-1, 2, 6.5, 5, 6],
      [-3, 0, 3, 4, 7],
      [-5, -2, 1, 3, 8]
    ]
  },
  "slope_percent": 2,
  "mortar": {"min_thickness": 20, "liters_per_bag": 12.5, "waste_percent": 10},
  "doorway": {"wall": "front", "opening": [100, 800], "max_height": 41},
  "drains": [
    {"name": "Center", "shape": "round", "x": 750, "y": 450, "diameter": 110},
    {"name": "Old pipe", "shape": "round", "x": 1200, "y": 250, "diameter": 110},
    {"name": "Back channel", "shape": "channel", "x": [150, 1350], "y": [20, 90]},
    {"name": "Left channel", "shape": "channel", "x": [20, 90], "y": [50, 850]}
  ]
}
