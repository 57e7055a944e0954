{
  "floor": {
    "x": [0, 700, 1400],
    "y": [0, 350, 700],
    "heights": [
      [-0.2, 1.0, 2.5],
      [-1.6, 3.6, 4.7],
      [-3.1, 0.5, 6.5]
    ]
  },
  "slope_percent": 2,
  "mortar": {"min_thickness": 20, "liters_per_bag": 12.5, "waste_percent": 10},
  "doorway": {"wall": "front", "opening": [100, 700], "max_height": 46},
  "drains": [
    {"name": "Old pipe", "shape": "round", "x": 780, "y": 330, "diameter": 110, "height": 27},
    {"name": "New pipe", "shape": "round", "x": 1165, "y": 210, "diameter": 110},
    {"name": "Channel", "shape": "channel", "x": [20, 90], "y": [10, 660], "height": 34}
  ]
}
