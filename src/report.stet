// The text that the command prints.
import unicode
import ./bed { Bed }
import ./depth_map
import ./guides { Spacing }
import ./job { Job }
import ./mortar { liters }
import ./plan { Candidate }
import ./units { rounded_down, rounded_up }

// Whether a row of the comparison has a drain's own figures, and what became of it.
spec fn is_row_for(row: [Text], job: Job, candidate: Candidate, best: Candidate?) -> Bool {
  has_steepest = job.drains.any(drain => drain.level_edge)
  last = if has_steepest { 5 } else { 4 }
  row.size == last + 1
    and row[0] == candidate.name
    and row[1] == "{liters(candidate.bed.volume)} L"
    and row[2] == "{candidate.bags}"
    and row[3] == "{rounded_up(candidate.doorway_height)} mm"
    and (if has_steepest { row[4] == "{candidate.steepest}%" })
    and row[last].starts_with("rejected") == candidate.is_rejected()
    and (row[last] == "recommended")
      == (not candidate.is_rejected() and best?.name == candidate.name)
}

spec fn compares(text: Str, job: Job, candidates: [Candidate], best: Candidate?) -> Bool {
  opaque

  any rows: List<List<Text>> {
    text == lined_up(rows, job)
      and rows.size == candidates.size + 1
      and every i, candidate in candidates { is_row_for(rows[i + 1], job, candidate, best) }
  }
}

// Whether the text has what's needed to build and buy for this drain.
spec fn recommends(text: Str, job: Job, best: Candidate) -> Bool {
  opaque

  (mortar, volume) = (job.mortar, best.bed.volume)
  least_depth = rounded_down(best.bed.least_depth)
  any greatest_depth: Int {
    best.bed.is_deepest_at(job.floor, greatest_depth)
      and text
        == "Recommended: {best.name}\n"
          + "  Set the drain at a height of {rounded_up(best.bed.drain_height)} mm.\n"
          + edge_line(best.bed)
          + "  The mortar is {least_depth} to {rounded_up(greatest_depth)} mm deep.\n"
          + "  It takes {liters(volume)} L, or {liters(volume, mortar.waste_percent)} L"
          + " with {as_entered(mortar.waste_percent)}% waste.\n"
          + "  Buy {best.bags.with_noun("bag")} of {as_entered(mortar.liters_per_bag)} L.\n"
  }
}

spec fn are_sections(
  sections: [Text],
  job: Job,
  candidates: [Candidate],
  best: Candidate?,
  spacing: Spacing,
) -> Bool {
  sections.size == (if best is none { 3 } else { 5 })
    and compares(sections[1], job, candidates, best)
    and if best is some(chosen) {
      recommends(sections[2], job, chosen)
        and guides.are_for(sections[3], job.floor, job.doorway, chosen.bed, spacing)
        and depth_map.is_of(sections[4], job, chosen.bed)
    }
}

// Whether the text is a report of these candidates, with the best one's figures to build from.
pub spec fn is_true(
  text: [u8],
  job: Job,
  candidates: [Candidate],
  best: Candidate?,
  spacing: Spacing,
) -> Bool {
  opaque

  any sections: List<Text> {
    are_sections(sections, job, candidates, best, spacing) and text == sections.join("\n")
  }
}

pub fn write(job: Job, candidates: [Candidate], best: Candidate?, guide_spacing: Spacing) -> Text {
  proved require if best is some(chosen) {
    chosen.bed.has_its_least_depth(job.floor) and job.doorway.admits(job.floor, chosen.bed)
  }

  claim is_true(result, job, candidates, best, guide_spacing)

  var sections: List<Text> = [heading(job), comparison(job, candidates, best)]
  if best is some(chosen) {
    greatest_depth = chosen.bed.greatest_depth(job.floor)
    sections.push(recommendation(job, chosen, greatest_depth))
    sections.push(guides.write(job.floor, job.doorway, chosen.bed, guide_spacing))
    sections.push(depth_map.draw(job, chosen.bed, greatest_depth))
  } else {
    sections.push(none_fits(job))
  }

  prove are_sections(sections, job, candidates, best, guide_spacing)
  sections.join("\n")
}

fn heading(job: Job) -> Text {
  size = "{job.floor.width()} x {job.floor.length()} mm"
  var slope = "{as_entered(job.slope_percent)}%"
  if job.slope_limit() is some(limit) { slope.add(" to {as_entered(limit)}%") }
  "Floor {size}, slope {slope}, doorway limit {job.doorway.max_height} mm\n"
}

fn none_fits(job: Job) -> Text {
  var text = "No drain keeps the doorway at or below {job.doorway.max_height} mm"
  if job.slope_limit() is some(limit) {
    text.add(" and the slope at or below {as_entered(limit)}%")
  }

  text + ".\n"
}

// The comparison's columns, from left to right.
table Column | title: Str   | align: unicode.Align {
  drain      | "Drain"      | :left
  mortar     | "Mortar"     | :right
  bags       | "Bags"       | :right
  doorway    | "At doorway" | :right
  steepest   | "Steepest"   | :right
  verdict    | "Result"     | :left
}

// Without a level edge, every drain's steepest slope is the one that was asked for.
fn columns_for(job: Job) -> List<Column> {
  has_steepest = job.slope_limit() is not none
  Column.all.filter(column => column is not :steepest or has_steepest)
}

fn Column.cell(self, job: Job, candidate: Candidate, best: Candidate?) -> Text {
  match self {
    :drain => candidate.name
    :mortar => "{liters(candidate.bed.volume)} L"
    :bags => "{candidate.bags}"
    :doorway => "{rounded_up(candidate.doorway_height)} mm"
    :steepest => "{candidate.steepest}%"
    :verdict => verdict(job, candidate, best)
  }
}

fn comparison(job: Job, candidates: [Candidate], best: Candidate?) -> Text {
  claim compares(result, job, candidates, best)

  columns = columns_for(job)
  var rows: List<List<Text>> = [columns.map(column => "{column.title}")]
  for at, candidate in candidates {
    invariant rows.size == at + 1
      and every i in 0..at { is_row_for(rows[i + 1], job, candidates[i], best) }

    row = columns.map(column => column.cell(job, candidate, best))
    prove is_row_for(row, job, candidate, best)
    rows.push(row)
  }

  lined_up(rows, job)
}

fn lined_up(rows: [List<Text>], job: Job) -> Text {
  unicode.format_table(rows, columns_for(job).map(column => column.align))
}

fn verdict(job: Job, candidate: Candidate, best: Candidate?) -> Text {
  if candidate.is_too_high {
    excess = rounded_up(candidate.doorway_height) - job.doorway.max_height
    return "rejected: {excess} mm too high{if candidate.is_too_steep { ", too steep" } else { "" }}"
  }

  if candidate.is_too_steep { return "rejected: too steep" }

  if best?.name == candidate.name { "recommended" } else { "fits" }
}

fn recommendation(job: Job, best: Candidate, greatest_depth: Int) -> Text {
  proved require best.bed.is_deepest_at(job.floor, greatest_depth)
  claim recommends(result, job, best)

  waste = job.mortar.waste_percent
  with_waste = liters(best.bed.volume, waste)
  least_depth = rounded_down(best.bed.least_depth)
  """
    Recommended: {best.name}
      Set the drain at a height of {rounded_up(best.bed.drain_height)} mm.
    {edge_line(best.bed)}  The mortar is {least_depth} to {rounded_up(greatest_depth)} mm deep.
      It takes {liters(best.bed.volume)} L, or {with_waste} L with {as_entered(waste)}% waste.
      Buy {best.bags.with_noun("bag")} of {as_entered(job.mortar.liters_per_bag)} L.

    """
}

fn edge_line(bed: Bed) -> Text {
  claim result
    == if bed.funnel.level_edge is none {
      ""
    } else {
      "  Mark the edge at a height of {rounded_up(bed.height_at(0, 0))} mm on every wall.\n"
    }

  if bed.funnel.level_edge is none { return "" }
  "  Mark the edge at a height of {rounded_up(bed.height_at(0, 0))} mm on every wall.\n"
}

fn as_entered<D: Decimal>(number: D) -> Text { number.text().without_trailing_zeros() }
