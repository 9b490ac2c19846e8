// Where walls meet. Both walls are measured to the outside of their corner, so both include it, up
// to the top of the lower one.
import ./job { Corner, Job }
import ./problem { Problem }

// The heights up to which a wall's two ends are corners, in tenths of a millimeter. It's 0 for an
// end that meets no other wall.
pub data Ends { start: Int = 0, end: Int = 0 }

pub fn shared_height(job: Job, corner: Corner) -> Int {
  first = job.walls.get(corner.end_of) else fail Problem.unknown_wall(corner.end_of)
  second = job.walls.get(corner.start_of) else fail Problem.unknown_wall(corner.start_of)
  job.masonry.built_height(min(first.height, second.height))
}

// The result has an entry for every wall.
pub fn ends_by_wall(job: Job) -> Map<Text, Ends> {
  var ends = Map.of(job.walls.keys(), name => (name, Ends {}))
  for corner in job.corners {
    height = shared_height(job, corner)
    ends[corner.end_of].end = height
    ends[corner.start_of].start = height
  }

  ends
}
