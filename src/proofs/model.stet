// Lemmas on how the model's volumes add up.
part of model

spec fn strip(funnel: Funnel, y: Int, width: Int) -> Int {
  range_list(0, width).sum(x => {
    rise_at(funnel, x, y)
      + rise_at(funnel, x + 1, y)
      + rise_at(funnel, x, y + 1)
      + rise_at(funnel, x + 1, y + 1)
  })
}

proof fn strip_by_rows(floor: Floor, funnel: Funnel, y: Int, x: Int) {
  require 0 <= x <= floor.width()
  decreases x

  spec edge = rise_at(funnel, x, y) + rise_at(funnel, x, y + 1)
  claim strip(funnel, y, x)
    == row_surface(floor, funnel, y, x)
      + row_surface(floor, funnel, y + 1, x)
      + (if x > 0 { edge } else { 0 })

  if x > 0 { strip_by_rows(floor, funnel, y, x - 1) }
}

proof fn strips_by_rows(floor: Floor, funnel: Funnel, y: Int) {
  require 0 <= y <= floor.length()
  decreases y
  claim range_list(0, y).sum(row => strip(funnel, row, floor.width()))
    == surface(floor, funnel, y)
      + (if y > 0 { row_surface(floor, funnel, y, floor.width() + 1) } else { 0 })

  if y > 0 {
    strips_by_rows(floor, funnel, y - 1)
    strip_by_rows(floor, funnel, y - 1, floor.width())
  }
}

pub proof fn volume_by_rows(floor: Floor, funnel: Funnel) {
  claim rise_volume(floor, funnel) == surface(floor, funnel, floor.length() + 1)

  strips_by_rows(floor, funnel, floor.length())
  prove rise_volume(floor, funnel)
    == range_list(0, floor.length()).sum(row => strip(funnel, row, floor.width()))
}

pub proof fn volume_by_gaps(floor: Floor, funnel: Funnel) {
  require funnel.level_edge is none
  claim rise_volume(floor, funnel)
    == rises(floor, funnel, all_gaps(), all_gaps(), floor.length() + 1)

  volume_by_rows(floor, funnel)
}

// Whether two ranges of gaps make up a third, as far as the gaps in `used` go.
pub spec fn make_up(a: Range, b: Range, whole: Range, used: Range) -> Bool {
  every gap in used.from..used.to {
    whole.has(gap) == (a.has(gap) or b.has(gap)) and not (a.has(gap) and b.has(gap))
  }
}

pub spec fn gaps_across(floor: Floor, funnel: Funnel) -> Range {
  Range { from: 0, to: max(funnel.left, floor.width() - funnel.right) + 1 }
}

proof fn row_joins(
  floor: Floor,
  funnel: Funnel,
  a: Range,
  b: Range,
  whole: Range,
  gap_y: Int,
  x: Int,
) {
  require make_up(a, b, whole, gaps_across(floor, funnel)), x <= floor.width() + 1
  decreases x
  claim row_rises(floor, funnel, whole, gap_y, x)
    == row_rises(floor, funnel, a, gap_y, x) + row_rises(floor, funnel, b, gap_y, x)

  if x > 0 { row_joins(floor, funnel, a, b, whole, gap_y, x - 1) }
}

pub proof fn joins_across(
  floor: Floor,
  funnel: Funnel,
  a: Range,
  b: Range,
  whole: Range,
  down: Range,
  first: Int,
  end: Int,
) {
  require make_up(a, b, whole, gaps_across(floor, funnel)), first <= end
  decreases end - first
  claim rises_in(floor, funnel, whole, down, first, end)
    == rises_in(floor, funnel, a, down, first, end) + rises_in(floor, funnel, b, down, first, end)

  if end > first {
    joins_across(floor, funnel, a, b, whole, down, first, end - 1)
    row_joins(floor, funnel, a, b, whole, funnel.gap_y(end - 1), floor.width() + 1)
  }
}

pub proof fn none_across(
  floor: Floor,
  funnel: Funnel,
  across: Range,
  down: Range,
  first: Int,
  end: Int,
) {
  require across.to <= across.from or across.from >= gaps_across(floor, funnel).to, first <= end
  claim rises_in(floor, funnel, across, down, first, end) == 0
}
