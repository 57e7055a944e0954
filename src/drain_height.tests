import sim
import ./exact_bed
import ./mortar { Mortar }
import ./plan { compare }
import ./sample_jobs {
  any_borderline_job, any_job, any_wall_to_wall_job, at_back, at_front, at_height, in_middle, level,
  level_strip, strip,
}
import ./units { Level }

test "a height that leaves exactly the minimum is the same as none, and a lower one is refused" {
  drain = each(in_middle, level)
  expect compare(level_strip(50, 31, [at_height(drain, 20)]))
    == compare(level_strip(50, 31, [drain]))
  expect compare(level_strip(50, 31, [
    at_back,
    at_height(drain, each(19.9, 0, -1000)),
  ])) fails TooLow { name: drain.name, least_height: 20 }
}

test "a drain is too low if a hump anywhere is, even by a few micrometers" {
  // The hump is 9 mm high and 50 mm from the grate. The bed rises 5.005 mm to it, or 4.995.
  floor = Floor { x: [0, 10], y: [0, 60, 100], heights: [[0, 0], [0, 9], [0, 0]] }
  over_hump = Job { ..strip(50, [at_height(at_back, 24)]), floor, slope_percent: 10.01 }
  expect compare(over_hump)[0].bed.least_depth == 20_005
  expect compare(Job { ..over_hump, slope_percent: 9.99 }) fails TooLow {
    name: "back",
    least_height: 24.1,
  }
}

test "the first drain that's too low is named, even if it would be rejected" {
  expect compare(strip(20, [
    at_front,
    at_height(at_back, 19),
    at_height(in_middle, 5),
  ])) fails TooLow { name: "back", least_height: 20 }
}

test "entering the height that a drain was told changes nothing, and a tenth less is refused" (
  _seed: u8,
) {
  job = any_job()
  candidates = compare(job)
  for at, candidate in candidates {
    told = Level.of(rounded_up(candidate.bed.drain_height)) else continue
    var entered = copy job
    entered.drains[at].height = told
    expect compare(entered) == candidates

    entered.drains[at].height = Level.of(told - 0.1) else continue
    expect compare(entered) fails TooLow { name: candidate.name, least_height: told }
  }
}

test "a drain with no height may be set more than 1,000 mm from the level line" {
  floor = Floor { x: [0, 10], y: [0, 100], heights: [[1000, 1000], [1000, 1000]] }
  mortar = Mortar { min_thickness: 1000, liters_per_bag: 1, waste_percent: 0 }
  expect compare(Job { ..strip(50, [at_back]), floor, mortar })[0].bed.drain_height == 2_000_000
}

test "a channel from wall to wall gets the height of exact arithmetic, on any floor" (_seed: u8) {
  job = if Sim.below(2) == 0 { any_borderline_job() } else { any_wall_to_wall_job() }
  height = compare(job)[0].bed.drain_height
  expect exact_bed.is_thick_enough(job, height)
  expect not exact_bed.is_thick_enough(job, height - 100)
}
