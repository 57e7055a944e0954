#!/bin/sh
# Measures how much more a bed takes when it's screeded straight between its printed guides, and
# checks that README.md's table has those figures.
set -eu

# Prints the extra as a percentage, rounded up, for a minimum thickness, a spacing and a kind of edge.
extra() {
  "$PROGRAM" - --guide-spacing "$2" > out <<JOB
{
  "floor": {"x": [0, 1200], "y": [0, 900], "heights": [[0, 0], [0, 0]]},
  "slope_percent": 2,
  "max_slope_percent": 4,
  "mortar": {"min_thickness": $1, "liters_per_bag": 12.5, "waste_percent": 0},
  "doorway": {"wall": "front", "opening": [0, 1200], "max_height": 100},
  "drains": [{"name": "A", "shape": "round", "x": 600, "y": 450, "diameter": 110, "level_edge": $3}]
}
JOB
  awk '
    /It takes/ { calculated = $3 }
    /^Guide depths/ { getline; for (i = 4; i <= NF; i++) x[i - 2] = $i; in_table = 1; next }
    NF == 0 { in_table = 0 }
    in_table {
      area = 0
      for (i = 3; i <= NF; i++) area += (x[i] - x[i - 1]) * ($i + $(i - 1)) / 2
      screeded += ($1 - last_y) * (area + last_area) / 2 / 1e6
      last_y = $1; last_area = area
    }
    END {
      tenths = 1000 * (screeded / calculated - 1)
      printf "%.1f%%", (int(tenths) + (tenths > int(tenths))) / 10
    }' out
}

for minimum in 5 10 20 40; do
  row="| $minimum mm |"
  for spacing in 150 300 600; do
    row="$row $(extra $minimum $spacing false) ($(extra $minimum $spacing true)) |"
  done

  grep -qxF -- "$row" "$(dirname "$0")/../README.md" || { echo "README.md lacks: $row"; failed=1; }
done

exit "${failed:-0}"
