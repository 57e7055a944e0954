// Compares the drains, and recommends one.
import parallel
import ./bed { Bed }
import ./drain { Funnel }
import ./job { Drain, Job, Name }
import ./units

// What one drain would take. `doorway_height` is in micrometers.
pub data Candidate { name: Name, bed: Bed, doorway_height: Int, bags: Int, is_rejected: Bool }

// Returns a candidate for each drain, in the job's order.
pub fn compare(job: Job) -> List<Candidate> {
  parallel.map(job.drains, drain => assess(job, drain))
}

fn assess(job: Job, drain: Drain) -> Candidate {
  // A drain is rejected just when some point of the doorway would be above the limit.
  claim result.is_rejected == any along in job.doorway.opening.0..job.doorway.opening.1 + 1 {
    job.doorway.height_at(job.floor, result.bed, along) > job.doorway.max_height.units * 100
  }

  // The bags are for this bed.
  claim job.mortar.covers(result.bags, result.bed.volume)
  claim not job.mortar.covers(result.bags - 1, result.bed.volume)

  funnel = Funnel(drain.grate.value, job.slope_percent)
  bed = bed.design(job.floor, funnel, job.mortar.min_thickness)
  doorway_height = job.doorway.highest(job.floor, bed)
  Candidate {
    name: drain.name,
    bed,
    doorway_height,
    bags: job.mortar.bags_for(bed.volume),
    is_rejected: doorway_height > units.micrometers(job.doorway.max_height),
  }
}

// Picks the least mortar. A tie goes to the lower doorway, and then to the drain that's listed
// first.
pub fn recommend(candidates: [Candidate]) -> Candidate? {
  claim (result is none) == candidates.all(candidate => candidate.is_rejected)
  claim if result is some(best) {
    not best.is_rejected and any candidate in candidates { identical(candidate, best) }
  }

  claim if result is some(best) {
    every other in candidates { other.is_rejected or best.bed.volume <= other.bed.volume }
  }

  accepted = candidates.filter(candidate => not candidate.is_rejected)
  accepted.min_by(candidate => (candidate.bed.volume, candidate.doorway_height))
}
