# Prints a job for a wet room of 3,000 by 2,400 mm, with 2,000 different drains to compare.
# It has its own random numbers, so that every awk prints the same job.
function below(limit) {
  seed = seed * 48271 % 2147483647
  return seed % limit
}

function lines(side,    at, text) {
  for (at = 0; at <= side; at += 100) text = text (at ? ", " : "") at
  return "[" text "]"
}

function heights(    x, text) {
  for (x = 0; x <= width; x += 100) text = text sprintf("%s%.1f", x ? ", " : "", below(201) / 10 - 10)
  return "[" text "]"
}

function round_grate(    x, y) {
  x = 55 + below(width - 109)
  y = 55 + below(depth - 109)
  return sprintf("\"shape\": \"round\", \"x\": %d, \"y\": %d, \"diameter\": 110", x, y)
}

function channel(across, down,    x, y) {
  x = below(width - across + 1)
  y = below(depth - down + 1)
  return sprintf("\"shape\": \"channel\", \"x\": [%d, %d], \"y\": [%d, %d]", x, x + across, y, y + down)
}

BEGIN {
  seed = 1; width = 3000; depth = 2400; drains = 2000

  printf "{\"floor\": {\"x\": %s, \"y\": %s, \"heights\": [\n", lines(width), lines(depth)
  for (y = 0; y <= depth; y += 100) print heights() (y < depth ? "," : "]},")
  print "\"slope_percent\": 2,"
  print "\"mortar\": {\"min_thickness\": 20, \"liters_per_bag\": 12.5, \"waste_percent\": 10},"
  print "\"doorway\": {\"wall\": \"front\", \"opening\": [100, 900], \"max_height\": 65},"
  print "\"drains\": ["
  while (count < drains) {
    grate = count % 2 == 0 ? round_grate() : count % 4 == 1 ? channel(800, 70) : channel(70, 800)
    if (seen[grate]++) continue
    count++
    printf "{\"name\": \"Drain %d\", %s}%s\n", count, grate, (count < drains ? "," : "]}")
  }
}
