// Compares the drains, and recommends one.
part on_paper

import parallel
import ./bed { Bed }
import ./drain_height { is_too_thin }
import ./floor
import ./funnel { Funnel, gap }
import ./grate { Walls }
import ./job { Drain, Job, Name }
import ./profile { stays_above, stays_below }
import ./trial { Trial }
import ./units { Fraction, Millimeters, Percent, Position, micrometers }

// What one drain would take. `doorway_height` is in micrometers.
pub data Candidate {
  name: Name,
  bed: Bed,
  doorway_height: Int,
  steepest: Percent,
  bags: Int,
  is_too_high: Bool,
  is_too_steep: Bool,
}

pub fn Candidate.is_rejected(self) -> Bool { @is_too_high or @is_too_steep }

// The rules on the doorway, the steepest slope and the bags, for one drain.
spec fn Candidate.follows_rules(self, job: Job) -> Bool {
  is_too_high = any x: Position {
    any y: Position {
      job.doorway.has_point(job.floor, x, y)
        and @bed.height_at(x, y) > job.doorway.max_height.units * 100
    }
  }

  is_too_steep = @bed.funnel.level_edge is some(walls)
    and job.max_slope_percent is some(limit)
    and not @bed.funnel.is_no_steeper(walls, limit.units)

  @is_rejected() == (is_too_high or is_too_steep)
    and (@is_too_high, @is_too_steep) == (is_too_high, is_too_steep)
    and @bed.funnel.has_steepest(@steepest)
    and job.doorway.peaks_at(job.floor, @bed, @doorway_height)
    and job.mortar.covers(@bags, @bed.volume)
    and not job.mortar.covers(@bags - 1, @bed.volume)
}

// Whether a surface has the shape that the job asks for, around this drain.
spec fn is_shaped_for(funnel: Funnel, job: Job, drain: Drain) -> Bool {
  (grate, slope) = (drain.grate.value, job.slope_percent)
  funnel.is_around(grate)
    and funnel.profile.slope == slope
    and if drain.level_edge {
      walls = Walls { width: job.floor.width(), length: job.floor.length() }
      funnel.level_edge == walls and funnel.falls_from_edge(grate, walls)
    } else {
      funnel.level_edge is none and funnel.slopes_to(grate, slope)
    }
}

// Whether a bed is thick enough, has the right figures and rises from the right height.
spec fn is_laid_for(bed: Bed, job: Job, drain: Drain) -> Bool {
  bed.least_depth >= job.mortar.min_thickness.units * 100
    and bed.has_its_least_depth(job.floor)
    and bed.has_its_volume(job.floor)
    and drain_height.is_right(bed.drain_height, bed.funnel, job, drain)
}

// Whether each drain has a candidate, in the job's order, whose bed keeps all of the rules.
pub spec fn are_for(candidates: [Candidate], job: Job) -> Bool {
  candidates.size == job.drains.size
    and every i, candidate in candidates { candidate.is_for(job, job.drains[i]) }
}

spec fn Candidate.is_for(self, job: Job, drain: Drain) -> Bool {
  @name == drain.name
    and is_shaped_for(@bed.funnel, job, drain)
    and is_laid_for(@bed, job, drain)
    and @follows_rules(job)
}

pub spec fn has_low_drain(job: Job) -> Bool {
  opaque

  any drain in job.drains {
    any funnel: Funnel {
      is_shaped_for(funnel, job, drain) and drain_height.is_too_low(funnel, job, drain)
    }
  }
}

// If any drains are too low, this fails with the first of them.
pub fn compare(job: Job) -> List<Candidate> {
  require job.drains.all(drain => drain.grate.value.fits(job.walls()))
  claim if succeeds { are_for(result, job) } else { has_low_drain(job) }

  trials = trial.lay_all(job.floor, job.drains.map(drain => funnel_for(job, drain)))
  parallel.filled_by(trials.size, i => candidate_for(job, job.drains[i], trials[i]))
}

fn funnel_for(job: Job, drain: Drain) -> Funnel {
  claim is_shaped_for(result, job, drain)

  if drain.level_edge {
    Funnel.with_level_edge(drain.grate.value, job.slope_percent, job.walls())
  } else {
    Funnel(drain.grate.value, job.slope_percent)
  }
}

fn candidate_for(job: Job, drain: Drain, trial: Trial) -> Candidate {
  proved require is_shaped_for(trial.funnel, job, drain), trial.is_right(job.floor)
  claim fails == drain_height.is_too_low(trial.funnel, job, drain)
  claim if succeeds { result.is_for(job, drain) }

  height = drain_height.choose(job, drain, trial)
  assess(job, drain, Bed(trial, job.floor, height.units * 100))
}

fn assess(job: Job, drain: Drain, bed: Bed) -> Candidate {
  proved require bed.funnel.profile.slope == job.slope_percent
  claim result.name == drain.name and result.bed == bed and result.follows_rules(job)

  doorway_height = job.doorway.highest(job.floor, bed)
  steepest = bed.funnel.steepest()
  Candidate {
    name: drain.name,
    bed,
    doorway_height,
    steepest,
    bags: job.mortar.bags_for(bed.volume),
    is_too_high: doorway_height > micrometers(job.doorway.max_height),
    is_too_steep: job.max_slope_percent is some(limit) and steepest > limit,
  }
}

// Whether this is the drain that needs the least mortar, of those that fit. A tie goes to the lower
// doorway, and then to the drain that's listed first.
pub spec fn is_best(best: Candidate?, candidates: [Candidate]) -> Bool {
  chosen = best else return candidates.all(candidate => candidate.is_rejected())
  not chosen.is_rejected() and any at, candidate in candidates {
    identical(candidate, chosen) and every other_at, other in candidates {
      other.is_rejected()
        or (chosen.bed.volume, chosen.doorway_height, at)
          <= (other.bed.volume, other.doorway_height, other_at)
    }
  }
}

pub fn recommend(candidates: [Candidate]) -> Candidate? {
  claim is_best(result, candidates)

  // Nobody is told to buy more mortar than a drain that fits would take.
  claim if result is some(best) {
    every other in candidates { other.is_rejected() or best.bed.volume <= other.bed.volume }
  }

  accepted = candidates.filter(candidate => not candidate.is_rejected())
  accepted.min_by(candidate => (candidate.bed.volume, candidate.doorway_height))
}
