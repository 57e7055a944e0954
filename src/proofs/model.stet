// Lemmas on how the model's volumes add up.
part of model

spec fn strip(floor: Floor, funnel: Funnel, lift: Int, y: Int, width: Int) -> Int {
  range_list(0, width).sum(x => {
    4 * lift
      + trial_depth(floor, funnel, x, y)
      + trial_depth(floor, funnel, x + 1, y)
      + trial_depth(floor, funnel, x, y + 1)
      + trial_depth(floor, funnel, x + 1, y + 1)
  })
}

proof fn strip_by_rows(floor: Floor, funnel: Funnel, lift: Int, top: Int, y: Int, x: Int) {
  require 0 <= x <= floor.width()
  decreases x

  spec edge = 2 * top + trial_depth(floor, funnel, x, y) + trial_depth(floor, funnel, x, y + 1)
  claim strip(floor, funnel, lift, y, x)
    == row_depths(floor, funnel, top, y, x)
      + row_depths(floor, funnel, top, y + 1, x)
      + (if x > 0 { edge } else { 0 })
      + 4 * x * (lift - top)

  if x > 0 { strip_by_rows(floor, funnel, lift, top, y, x - 1) }
}

proof fn strips_by_rows(floor: Floor, funnel: Funnel, lift: Int, top: Int, y: Int) {
  require 0 <= y <= floor.length()
  decreases y
  claim range_list(0, y).sum(row => strip(floor, funnel, lift, row, floor.width()))
    == depths(floor, funnel, top, y)
      + (if y > 0 { row_depths(floor, funnel, top, y, floor.width() + 1) } else { 0 })
      + 4 * floor.width() * y * (lift - top)

  if y > 0 {
    strips_by_rows(floor, funnel, lift, top, y - 1)
    strip_by_rows(floor, funnel, lift, top, y - 1, floor.width())
    prove strip(floor, funnel, lift, y - 1, floor.width())
      == row_depths(floor, funnel, top, y - 1, floor.width() + 1)
        + row_depths(floor, funnel, top, y, floor.width() + 1)
        + 4 * floor.width() * (lift - top)
  }
}

// A bed's volume is that of one whose drain is at `top`, and a slab from there to its own drain.
pub proof fn volume_by_rows(floor: Floor, funnel: Funnel, lift: Int, top: Int) {
  claim volume(floor, funnel, lift)
    == depths(floor, funnel, top, floor.length() + 1)
      + 4 * floor.width() * floor.length() * (lift - top)

  strips_by_rows(floor, funnel, lift, top, floor.length())
  prove volume(floor, funnel, lift)
    == range_list(0, floor.length()).sum(row => strip(floor, funnel, lift, row, floor.width()))
}

proof fn row_by_parts(floor: Floor, funnel: Funnel, top: Int, y: Int, x: Int) {
  require funnel.level_edge is none, x <= floor.width() + 1
  decreases x
  claim row_depths(floor, funnel, top, y, x)
    == row_rises(floor, funnel, all_gaps(), funnel.gap_y(y), x) + row_hollows(floor, top, y, x)

  if x > 0 { row_by_parts(floor, funnel, top, y, x - 1) }
}

proof fn rows_by_parts(floor: Floor, funnel: Funnel, top: Int, y: Int) {
  require funnel.level_edge is none, y <= floor.length() + 1
  decreases y
  claim depths(floor, funnel, top, y)
    == rises(floor, funnel, all_gaps(), all_gaps(), y) + hollows(floor, top, y)

  if y > 0 {
    rows_by_parts(floor, funnel, top, y - 1)
    row_by_parts(floor, funnel, top, y - 1, floor.width() + 1)
  }
}

// A bed's volume is its rises and the floor's hollows, and a slab from `top` to the drain.
pub proof fn volume_by_parts(floor: Floor, funnel: Funnel, lift: Int, top: Int) {
  require funnel.level_edge is none
  claim volume(floor, funnel, lift)
    == rises(floor, funnel, all_gaps(), all_gaps(), floor.length() + 1)
      + hollows(floor, top, floor.length() + 1)
      + 4 * floor.width() * floor.length() * (lift - top)

  volume_by_rows(floor, funnel, lift, top)
  rows_by_parts(floor, funnel, top, floor.length() + 1)
}

// Whether two ranges of gaps make up a third, as far as the gaps in `used` go.
pub spec fn make_up(a: Range, b: Range, whole: Range, used: Range) -> Bool {
  every gap in used.from..used.to {
    whole.has(gap) == (a.has(gap) or b.has(gap)) and not (a.has(gap) and b.has(gap))
  }
}

pub spec fn gaps_across(floor: Floor, funnel: Funnel) -> Range {
  Range { from: 0, to: max(funnel.left, floor.width() - funnel.right) + 1 }
}

proof fn row_joins(
  floor: Floor,
  funnel: Funnel,
  a: Range,
  b: Range,
  whole: Range,
  gap_y: Int,
  x: Int,
) {
  require make_up(a, b, whole, gaps_across(floor, funnel)), x <= floor.width() + 1
  decreases x
  claim row_rises(floor, funnel, whole, gap_y, x)
    == row_rises(floor, funnel, a, gap_y, x) + row_rises(floor, funnel, b, gap_y, x)

  if x > 0 { row_joins(floor, funnel, a, b, whole, gap_y, x - 1) }
}

pub proof fn joins_across(
  floor: Floor,
  funnel: Funnel,
  a: Range,
  b: Range,
  whole: Range,
  down: Range,
  first: Int,
  end: Int,
) {
  require make_up(a, b, whole, gaps_across(floor, funnel)), first <= end
  decreases end - first
  claim rises_in(floor, funnel, whole, down, first, end)
    == rises_in(floor, funnel, a, down, first, end) + rises_in(floor, funnel, b, down, first, end)

  if end > first {
    joins_across(floor, funnel, a, b, whole, down, first, end - 1)
    row_joins(floor, funnel, a, b, whole, funnel.gap_y(end - 1), floor.width() + 1)
  }
}

pub proof fn none_across(
  floor: Floor,
  funnel: Funnel,
  across: Range,
  down: Range,
  first: Int,
  end: Int,
) {
  require across.to <= across.from or across.from >= gaps_across(floor, funnel).to, first <= end
  claim rises_in(floor, funnel, across, down, first, end) == 0
}
