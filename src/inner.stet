// Sets out the inner leaf of a job's cavity walls.
import ./cavity { Cavity }
import ./corners
import ./job { Job, Opening, Wall }
import ./masonry { Masonry, Millimeters }
import ./materials { Materials }
import ./proofs/exact_cavity
import ./proofs/faults
import ./proofs/trimmed_walls
import ./rates { Rates }

// Returns the inner leaf as a job of its own, whose bricks are the blocks. So it's measured, cut
// and paid for by the same code as the outer leaf.
pub fn leaf(job: Job, cavity: Cavity) -> Job {
  proved require faults.can_be_built(job) and job.cavity == cavity
  claim succeeds
    and trimmed_walls.is_inner_leaf(job, cavity, result)
    and faults.can_be_built(result)
  claim succeeds
    and result.rates.per_thousand_bricks == cavity.per_thousand_blocks
    and result.rates.at_height == cavity.at_height
    and result.rates.opening_threshold_m2 == job.rates.opening_threshold_m2

  ends = corners.ends_by_wall(job)
  distance = job.masonry.thickness() + cavity.width
  var walls = job.walls
  for name, wall in job.walls {
    invariant walls.keys() == job.walls.keys()
    invariant every done, outer in job.walls {
      _rest.has(done)
        or (walls.has(done) and trimmed_walls.is_behind(job, cavity, done, outer, walls[done]))
    }

    prove faults.is_sound_wall(job, name, wall)
    prove corners.are_ends_of(job, job.corners, name, ends[name])
    at_start: Millimeters = if ends[name].start > 0 { distance } else { 0 }
    at_end: Millimeters = if ends[name].end > 0 { distance } else { 0 }
    prove at_start.units == exact_cavity.at_start(job, cavity, name)
    prove at_end.units == exact_cavity.at_end(job, cavity, name)
    prove trimmed_walls.can_trim(wall, at_start.units, at_end.units)
    walls[name] = trim(wall, at_start, at_end)
  }

  inner = Job {
    masonry: Masonry { brick: cavity.block, joints: job.masonry.joints, bond: :stretcher },
    materials: Materials { ..job.materials, bricks: cavity.blocks },
    rates: Rates {
      ..job.rates,
      per_thousand_bricks: cavity.per_thousand_blocks,
      at_height: cavity.at_height,
    },
    walls,
    corners: job.corners,
  }

  proof trimmed_walls.leaf_can_be_built(job, cavity, inner)
  inner
}

// Takes a length off each end. The openings stay where they are, so they're nearer to the new
// start.
fn trim(wall: Wall, at_start: Millimeters, at_end: Millimeters) -> Wall {
  proved require trimmed_walls.can_trim(wall, at_start.units, at_end.units)
  claim trimmed_walls.is_trimmed(wall, result, at_start.units, at_end.units)

  Wall {
    length: wall.length - at_start - at_end,
    height: wall.height,
    openings: wall.openings.map(opening => Opening {
      ..opening,
      from_start: opening.from_start - at_start,
    }),
  }
}
