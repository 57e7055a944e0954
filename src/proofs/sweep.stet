// Terms and lemmas for the proof that the rows add up to the whole floor.
part of sweep

// Whether these are the old floor's heights all along a row, as the model's depths have them.
spec fn is_row(old_heights: [Height], floor: Floor, funnel: Funnel, y: Position) -> Bool {
  y <= floor.length()
    and old_heights.size == floor.width() + 1
    and every x, old_height in old_heights {
      funnel.rise_at(x, y) - old_height == model.trial_depth(floor, funnel, x, y)
    }
}

// Whether a tally has the least depth and the volume of the rows in `first..end`, and of no others.
spec fn has_rows(tally: Tally, floor: Floor, funnel: Funnel, first: Int, end: Int) -> Bool {
  least = model.least_depth(floor, funnel)
  tally.rise_volume == model.surface(floor, funnel, end) - model.surface(floor, funnel, first)
    and tally.least >= least
    and (if first <= model.thinnest_point(floor, funnel).1 < end { tally.least == least })
}

spec fn sum_before(funnel: Funnel, y: Int, x: Int) -> Int {
  if x <= 0 { return 0 }
  sum_before(funnel, y, x - 1) + model.rise_at(funnel, x - 1, y)
}

proof fn row_adds_up(floor: Floor, funnel: Funnel, y: Int, x: Int) {
  require 1 <= x <= floor.width() + 1
  decreases x
  claim model.row_surface(floor, funnel, y, x)
    == 2 * sum_before(funnel, y, x)
      - model.rise_at(funnel, 0, y)
      - (if x == floor.width() + 1 { model.rise_at(funnel, x - 1, y) } else { 0 })

  if x > 1 { row_adds_up(floor, funnel, y, x - 1) }
}
