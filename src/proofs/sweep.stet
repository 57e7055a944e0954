// Terms and lemmas for the proof that the rows add up to the whole floor.
part of sweep

// Whether a trial has the least depth and the volume of the rows in `first..end`, and of no others.
spec fn has_rows(trial: Trial, floor: Floor, funnel: Funnel, first: Int, end: Int) -> Bool {
  least = model.least_depth(floor, funnel)
  trial.volume == model.depths(floor, funnel, 0, end) - model.depths(floor, funnel, 0, first)
    and trial.least >= least
    and (if first <= model.thinnest_point(floor, funnel).1 < end { trial.least == least })
}

spec fn depth_over(old_heights: [Height], funnel: Funnel, x: Int, y: Int) -> Int {
  if 0 <= x < old_heights.size { funnel.rise_over(x, y) - old_heights[x] } else { 0 }
}

spec fn sum_before(old_heights: [Height], funnel: Funnel, y: Int, x: Int) -> Int {
  if x <= 0 { return 0 }
  sum_before(old_heights, funnel, y, x - 1) + depth_over(old_heights, funnel, x - 1, y)
}

proof fn row_adds_up(old_heights: [Height], floor: Floor, funnel: Funnel, y: Int, x: Int) {
  require old_heights.size == floor.width() + 1, 1 <= x <= old_heights.size
  require every at, height in old_heights { height == floor.old_height(at, y) }
  decreases x
  claim model.row_depths(floor, funnel, 0, y, x)
    == 2 * sum_before(old_heights, funnel, y, x)
      - depth_over(old_heights, funnel, 0, y)
      - (if x == old_heights.size { depth_over(old_heights, funnel, x - 1, y) } else { 0 })

  if x > 1 { row_adds_up(old_heights, floor, funnel, y, x - 1) }
}
