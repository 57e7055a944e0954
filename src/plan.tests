import sim
import ./exact_bed
import ./sample_jobs {
  any_job, any_wall_to_wall_job, at_back, at_front, at_height, channel, in_middle, level,
  level_strip, mirrored_back_to_front, mirrored_left_to_right, strip, valley,
}
import ./units { Level }

fn recommended(job: Job) -> Text {
  best = recommend(compare(job)) else return "none"
  best.name
}

// Each drain gets its own bed, and is rejected if that's too high or too steep.

test "each drain gets its own bed" {
  candidates = compare(strip(24.5, [at_back, in_middle, at_front]))
  expect candidates.map(candidate => candidate.doorway_height) == [29_000, 24_500, 20_000]
  expect candidates.map(candidate => candidate.is_rejected()) == [true, false, false]
  expect candidates.map(candidate => candidate.bags) == [3, 3, 3]
}

test "a level edge is rejected for its doorway, its slope or both" {
  (is_too_high, is_too_steep) = (each(false, true), each(false, true))
  max_height: Level = if is_too_high { 20.9 } else { 21 }
  max_slope: Percent = if is_too_steep { 30.06 } else { 30.07 }
  candidate = compare(level_strip(max_height, max_slope, [level]))[0]
  expect (candidate.doorway_height, candidate.steepest) == (20_902, 30.07)
  expect (candidate.is_too_high, candidate.is_too_steep) == (is_too_high, is_too_steep)
  expect candidate.is_rejected() == (is_too_high or is_too_steep)
}

test "a drain with a height gets the bed that rises from there, and the others keep theirs" {
  candidates = compare(strip(24.5, [at_back, at_height(in_middle, 20.1), at_height(at_front, 24)]))
  expect candidates.map(candidate => candidate.bed.drain_height) == [20_000, 20_100, 24_000]
  expect candidates.map(candidate => candidate.doorway_height) == [29_000, 24_600, 24_000]
  expect candidates.map(candidate => candidate.is_rejected()) == [true, true, false]
}

// The drain that needs the least mortar is recommended, of those that fit.

test "the least mortar wins, as long as its doorway is no higher than the limit" {
  expect recommended(strip(24.5, [at_back, at_front, in_middle])) == "middle"
  expect recommended(strip(24.4, [at_back, at_front, in_middle])) == "front"
  expect recommended(strip(19.9, [at_back, at_front, in_middle])) == "none"
}

test "a tie goes to the lower doorway, and then to the first drain" {
  expect recommended(strip(50, [at_back, at_front])) == "front"
  expect recommended(strip(50, [at_front, at_back])) == "front"
  expect recommended(strip(50, [at_front, channel("twin", (90, 100))])) == "front"
}

test "both kinds of edge compete on mortar, and only a level one can be too steep" {
  expect recommended(level_strip(50, 31, [at_back, level])) == "level"
  expect recommended(level_strip(50, 31, [at_back, level, in_middle])) == "middle"
  expect recommended(level_strip(50, 2, [at_back, level])) == "back"
}

test "a drain with a height competes on its own bed's mortar" {
  // The middle's lowest bed is 2.025 mm thinner than the front's, on average.
  expect recommended(strip(50, [at_front, at_height(in_middle, 22)])) == "middle"
  expect recommended(strip(50, [at_front, at_height(in_middle, 22.1)])) == "front"
}

// Rounding leaves these as they are on paper.

fn expect_fits_exactly(job: Job, drain: Drain) {
  height = job.floor.heights[0][1] + job.mortar.min_thickness
  for candidate in compare(Job { ..job, drains: [drain, at_height(drain, height)] }) {
    expect candidate.bed.drain_height == height.units * 100
    expect candidate.doorway_height == job.doorway.max_height.units * 100
    expect not candidate.is_rejected()
  }
}

test "a bed that's exactly at its limits on paper is neither refused nor rejected" (_seed: u8) {
  (run, times) = (sim.one_of([8, 40, 200, 1000]), 1 + Sim.below(80))
  job = valley(run, 2, (0, 2), times, times * 1000 / run)
  expect_fits_exactly(job, job.drains[0])
}

test "a level edge that's exactly at its limits on paper is neither refused nor rejected" (
  _seed: u8,
) {
  // The corners are 4 units across and 3 down from the channel, so the fall is over 5.
  (unit, times) = (sim.one_of([2, 4, 8, 10]), 1 + Sim.below(50))
  job = valley(4 * unit, 6 * unit + 1, (3 * unit, 3 * unit + 1), times, times * 200 / unit)
  expect_fits_exactly(job, Drain { ..job.drains[0], level_edge: true })
}

// All that the comparison is printed from and decided by, before it's rounded.
fn comparison(job: Job) -> List<List<Int>> {
  compare(job).map(candidate => [
    candidate.bed.drain_height,
    candidate.bed.volume,
    candidate.bags,
    candidate.doorway_height,
    candidate.steepest.units,
    Int(candidate.is_too_high),
    Int(candidate.is_too_steep),
  ])
}

test "a room and its mirror images get exactly the same comparison" (_seed: u8) {
  job = any_job()
  expect comparison(mirrored_left_to_right(job)) == comparison(job)
  expect comparison(mirrored_back_to_front(job)) == comparison(job)
}

test "a channel from wall to wall gets the volume of exact arithmetic, on any floor" (_seed: u8) {
  job = any_wall_to_wall_job()
  bed = compare(job)[0].bed
  expect bed.volume == exact_bed.volume(job, bed.drain_height)
}
