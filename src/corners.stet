// Where walls meet. Both walls are measured to the outside of their corner, so both include it, up
// to the top of the lower one.
import ./job { Corner, Job }
import ./problem { Problem }
import ./proofs/exact
import ./proofs/faults

// The heights up to which a wall's two ends are corners, in tenths of a millimeter. It's 0 for an
// end that meets no other wall.
pub data Ends { start: Int = 0, end: Int = 0 }

pub fn shared_height(job: Job, corner: Corner) -> Int {
  claim if succeeds { result == exact.corner_height(job, corner) and result > 0 }

  first = job.walls.get(corner.end_of) else fail Problem.unknown_wall(corner.end_of)
  second = job.walls.get(corner.start_of) else fail Problem.unknown_wall(corner.start_of)
  job.masonry.built_height(min(first.height, second.height))
}

// The result has an entry for every wall.
pub fn ends_by_wall(job: Job) -> Map<Text, Ends> {
  proved require faults.has_sound_corners(job.corners)
  claim succeeds == faults.has_walls_for_corners(job)
  claim if fails problem { faults.has_fault(job, problem) }
  claim if succeeds { has_every_wall(job, job.corners, result) }

  var ends = Map.of(job.walls.keys(), name => (name, Ends {}))
  for at, corner in job.corners {
    invariant has_every_wall(job, job.corners[..at], ends)

    height = shared_height(job, corner)
    ends[corner.end_of].end = height
    ends[corner.start_of].start = height
  }

  ends
}

spec fn has_every_wall(job: Job, list: [Corner], ends: Map<Text, Ends>) -> Bool {
  every name, _ in job.walls { ends.has(name) and are_ends_of(job, list, name, ends[name]) }
}

// An end of the wall has the height of its corner in the list, or 0 if it has none.
pub spec fn are_ends_of(job: Job, list: [Corner], name: Str, ends: Ends) -> Bool {
  (ends.start == 0 or any corner in list { corner.start_of == name })
    and (ends.end == 0 or any corner in list { corner.end_of == name })
    and every corner in list {
      height = exact.corner_height(job, corner)
      (corner.start_of != name or 0 < ends.start == height)
        and (corner.end_of != name or 0 < ends.end == height)
    }
}
