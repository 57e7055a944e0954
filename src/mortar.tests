const mortar = Mortar { min_thickness: 20, liters_per_bag: 11, waste_percent: 10 }

test "an exact fit takes no extra bag, and the least bit more does" {
  expect mortar.bags_for(30 * volume_per_liter) == 3
  expect mortar.bags_for(30 * volume_per_liter + 1) == 4
  expect mortar.bags_for(1) == 1
  expect mortar.bags_for(0) == 0
}

test "liters are rounded up" {
  expect liters(30 * volume_per_liter) == 30
  expect liters(30 * volume_per_liter + 1) == 30.01
  expect liters(30 * volume_per_liter, 12.5) == 33.75
}

test "the largest volume doesn't overflow" {
  wasteful = Mortar { ..mortar, liters_per_bag: 0.01, waste_percent: 100 }
  expect wasteful.bags_for(Int.max_value()) == 461_168_601_843
}
