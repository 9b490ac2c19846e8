// Refuses an extra for height that begins partway up the first brick or block, as one that's typed
// in meters would. Such a job could be built, but its price would be wrong.
import ./job { Job }
import ./masonry { Brick }
import ./problem { Problem }
import ./proofs/faults
import ./rates { HeightRate }

pub fn check(job: Job) {
  proved require faults.can_be_built(job)
  claim succeeds == faults.has_sound_extras(job)
  claim if fails problem {
    faults.has_fault(job, problem) and not faults.misleads(job, problem)
  }

  if any_begins_within(job.rates.at_height, job.masonry.brick) {
    fail Problem.extra_lower_than_brick
  }

  if job.cavity is some(cavity) and any_begins_within(cavity.at_height, cavity.block) {
    fail Problem.extra_lower_than_block
  }
}

fn any_begins_within(extras: [HeightRate], brick: Brick) -> Bool {
  extras.any(extra => 0 < extra.above < brick.height)
}
