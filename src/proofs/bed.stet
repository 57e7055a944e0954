// Terms for the proof of a bed's greatest depth.
part of bed

spec fn row_is_at_most(depth: Int, floor: Floor, funnel: Funnel, y: Int) -> Bool {
  every x in 0..floor.width() + 1 { model.trial_depth(floor, funnel, x, y) <= depth }
}

// Whether this is a trial bed's greatest depth in the rows in `first..end`.
spec fn is_greatest(depth: Int, floor: Floor, funnel: Funnel, first: Int, end: Int) -> Bool {
  (every y in first..end { row_is_at_most(depth, floor, funnel, y) }) and any y in first..end {
    any x in 0..floor.width() + 1 { model.trial_depth(floor, funnel, x, y) == depth }
  }
}
