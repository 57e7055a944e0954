// Rounding never counts against a drain that keeps its limits on paper.
part of plan

// Whether a surface with no level edge, that rose from this height, would leave the minimum
// thickness at a point, with nothing rounded.
spec fn is_thick_on_paper(
  funnel: Funnel,
  job: Job,
  height: Millimeters,
  x: Position,
  y: Position,
) -> Bool {
  require job.floor.has_point(x, y)

  needed = job.floor.on_paper(x, y).plus(100 * (job.mortar.min_thickness.units - height.units))
  needed.scaled <= 0 or funnel.profile.rise_past(funnel.gap_x(x), funnel.gap_y(y), needed) >= 0
}

// A height that keeps the minimum thickness on paper is never taken as too low.
pub proof fn thickness_on_paper_is_enough(funnel: Funnel, job: Job, height: Millimeters) {
  require funnel.level_edge is none
  require every y in 0..job.floor.length() + 1 {
    every x in 0..job.floor.width() + 1 { is_thick_on_paper(funnel, job, height, x, y) }
  }

  claim not is_too_thin(funnel, job, height.units * 100)

  spec above = 100 * (job.mortar.min_thickness.units - height.units)
  prove every y in 0..job.floor.length() + 1 {
    every x in 0..job.floor.width() + 1 {
      funnel.rise_at(x, y) >= job.floor.height_at(x, y) + above
        and (if funnel.gap_x(x) == 0 and funnel.gap_y(y) == 0 {
          not job.floor.on_paper(x, y).is_over(-above)
        })
    }
  } by {
    floor.follows_measurements(job.floor, x, y)
    stays_above(
      funnel.profile,
      gap(x, funnel.left, funnel.right),
      gap(y, funnel.back, funnel.front),
      job.floor.on_paper(x, y),
      job.floor.height_at(x, y),
      job.mortar.min_thickness.units - height.units,
    )
  }

  drain_height.is_under_grate(job.floor, funnel, -above)
}

// Nor is a bed with no level edge taken as too high, if it keeps the doorway limit on paper.
pub proof fn doorway_on_paper_is_enough(bed: Bed, job: Job) {
  spec room = Fraction { scaled: job.doorway.max_height.units * 100 - bed.drain_height, scale: 1 }

  require bed.funnel.level_edge is none, room.scaled >= 0
  require every x: Position {
    every y: Position {
      if job.doorway.has_point(job.floor, x, y) {
        bed.funnel.profile.rise_past(bed.funnel.gap_x(x), bed.funnel.gap_y(y), room) <= 0
      }
    }
  }

  claim job.doorway.admits(job.floor, bed) by {
    prove every x: Position {
      every y: Position {
        if job.doorway.has_point(job.floor, x, y) { bed.funnel.rise_at(x, y) <= room.scaled }
      }
    } by {
      stays_below(
        bed.funnel.profile,
        gap(x, bed.funnel.left, bed.funnel.right),
        gap(y, bed.funnel.back, bed.funnel.front),
        room.scaled,
      )
    }
  }
}
