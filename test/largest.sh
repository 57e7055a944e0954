#!/bin/sh
# Runs the built program on the largest floor, which has 900 million grid points, with heights,
# thickness, slope and waste at their limits too. Tests in Stet don't run the vector instructions.
set -eu

cat > job.json <<'JOB'
{
  "floor": {"x": [0, 30000], "y": [0, 30000], "heights": [[-1000, -1000], [1000, 1000]]},
  "slope_percent": 100,
  "mortar": {"min_thickness": 1000, "liters_per_bag": 0.01, "waste_percent": 100},
  "doorway": {"wall": "back", "opening": [0, 30000], "max_height": 1000},
  "drains": [
    {"name": "Back", "shape": "channel", "x": [0, 30000], "y": [0, 15000]},
    {"name": "Corner", "shape": "round", "x": 29999, "y": 29999, "diameter": 2}
  ]
}
JOB
"$PROGRAM" job.json > out

expect_line() {
  grep -qxF -- "$1" out || { echo "expected the line '$1' in:"; head -11 out; exit 1; }
}

# By hand: the floor is at height 0 under the channel's front edge, so the drain is at 1 m. The
# floor averages 0 too, so the bed is a slab of 30 x 30 x 1 m and a wedge of 30 x 15 x 15 m.
expect_line '  Set the drain at a height of 1000.0 mm.'
expect_line '  The mortar is 1000.0 to 15000.0 mm deep.'
expect_line '  It takes 4275000.00 L, or 8550000.00 L with 100% waste.'
expect_line '  Buy 855,000,000 bags of 0.01 L.'
grep -q '^Corner .* rejected' out

cat > job.json <<'JOB'
{
  "floor": {"x": [0, 30000], "y": [0, 30000], "heights": [[-1000, -1000], [-1000, -1000]]},
  "slope_percent": 8,
  "max_slope_percent": 100,
  "mortar": {"min_thickness": 400, "liters_per_bag": 0.01, "waste_percent": 100},
  "doorway": {"wall": "back", "opening": [0, 30000], "max_height": 1000},
  "drains": [
    {"name": "Middle", "shape": "channel", "x": [12000, 18000], "y": [5000, 25000], "level_edge": true},
    {"name": "Corner", "shape": "round", "x": 1, "y": 1, "diameter": 1, "level_edge": true}
  ]
}
JOB
"$PROGRAM" job.json > out

# By hand: the corners are 13 m from the channel, so the fall is 1.04 m, over as little as 5 m. The
# bed is a slab of 30 x 30 x 1.44 m, less a hollow of 1.04 x (900 + 4 x 18 x 25 + 120) / 6 m3.
expect_line '  Set the drain at a height of -600.0 mm.'
expect_line '  Mark the edge at a height of 440.0 mm on every wall.'
expect_line '  The mortar is 400.0 to 1440.0 mm deep.'
grep -q '^Middle  *807200\.0[01] L .* 20\.80%  recommended$' out
grep -q '^Corner .* 678791\.89%  rejected: 1794\.0 mm too high, too steep$' out

# The same floor, with the drains' heights as far from it as they can be.
cat > job.json <<'JOB'
{
  "floor": {"x": [0, 30000], "y": [0, 30000], "heights": [[-1000, -1000], [-1000, -1000]]},
  "slope_percent": 100,
  "mortar": {"min_thickness": 0, "liters_per_bag": 0.01, "waste_percent": 100},
  "doorway": {"wall": "back", "opening": [0, 30000], "max_height": 1000},
  "drains": [
    {"name": "Back", "shape": "channel", "x": [0, 30000], "y": [0, 15000], "height": 1000},
    {"name": "Corner", "shape": "round", "x": 29999, "y": 29999, "diameter": 2, "height": -1000}
  ]
}
JOB
"$PROGRAM" job.json > out

# By hand: the bed is a slab of 30 x 30 x 2 m and a wedge of 30 x 15 x 15 m.
expect_line '  Set the drain at a height of 1000.0 mm.'
expect_line '  The mortar is 2000.0 to 17000.0 mm deep.'
expect_line '  It takes 5175000.00 L, or 10350000.00 L with 100% waste.'
grep -q '^Corner .* rejected' out
