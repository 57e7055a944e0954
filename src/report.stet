// The text that the command prints.
import unicode
import ./depth_map
import ./guides { Spacing }
import ./job { Job }
import ./mortar { liters }
import ./plan { Candidate }
import ./units { rounded_up }

pub fn write(job: Job, candidates: [Candidate], best: Candidate?, guide_spacing: Spacing) -> Text {
  var sections: List<Text> = [heading(job), comparison(job, candidates, best)]
  if best is some(chosen) {
    greatest_depth = chosen.bed.greatest_depth(job.floor)
    sections.push(recommendation(job, chosen, greatest_depth))
    sections.push(guides.write(job.floor, chosen.bed, guide_spacing))
    sections.push(depth_map.draw(job, chosen.bed, greatest_depth))
  } else {
    sections.push("No drain keeps the doorway at or below {job.doorway.max_height} mm.\n")
  }

  sections.join("\n")
}

fn heading(job: Job) -> Text {
  size = "{job.floor.width()} x {job.floor.length()} mm"
  "Floor {size}, slope {as_entered(job.slope_percent)}%, doorway limit {job.doorway.max_height} mm\n"
}

fn comparison(job: Job, candidates: [Candidate], best: Candidate?) -> Text {
  var rows: List<List<Text>> = [["Drain", "Mortar", "Bags", "At doorway", "Result"]]
  for candidate in candidates {
    rows.push([
      candidate.name,
      "{liters(candidate.bed.volume)} L",
      "{candidate.bags}",
      "{rounded_up(candidate.doorway_height)} mm",
      verdict(job, candidate, best),
    ])
  }

  unicode.format_table(rows, [:left, :right, :right, :right, :left])
}

fn verdict(job: Job, candidate: Candidate, best: Candidate?) -> Text {
  if candidate.is_rejected {
    return "rejected: {rounded_up(candidate.doorway_height) - job.doorway.max_height} mm too high"
  }

  if best?.name == candidate.name { "recommended" } else { "fits" }
}

fn recommendation(job: Job, best: Candidate, greatest_depth: Int) -> Text {
  waste = job.mortar.waste_percent
  with_waste = liters(best.bed.volume, waste)
  """
    Recommended: {best.name}
      Set the drain at a height of {rounded_up(best.bed.drain_height)} mm.
      The mortar is {job.mortar.min_thickness} to {rounded_up(greatest_depth)} mm deep.
      It takes {liters(best.bed.volume)} L, or {with_waste} L with {as_entered(waste)}% waste.
      Buy {best.bags.with_noun("bag")} of {as_entered(job.mortar.liters_per_bag)} L.

    """
}

fn as_entered<D: Decimal>(number: D) -> Text { number.text().without_trailing_zeros() }
