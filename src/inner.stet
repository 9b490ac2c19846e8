// Sets out the inner leaf of a job's cavity walls.
import ./cavity { Cavity }
import ./corners { Ends }
import ./job { Job, Opening, Wall }
import ./masonry { Masonry, Millimeters }
import ./materials { Materials }
import ./rates { Rates }
import ./sound

// Returns the inner leaf as a job of its own, whose bricks are the blocks. So it's measured, cut
// and paid for by the same code as the outer leaf.
pub fn leaf(job: Job, cavity: Cavity) -> Job {
  proved require sound.can_be_built(job) and job.cavity == cavity

  ends = corners.ends_by_wall(job)
  setback = job.masonry.thickness() + cavity.width
  var walls = job.walls
  for name, wall in job.walls { walls[name] = behind(wall, ends[name], setback) }

  Job {
    masonry: Masonry { brick: cavity.block, joints: job.masonry.joints, bond: :stretcher },
    materials: Materials { ..job.materials, bricks: cavity.blocks },
    rates: Rates {
      ..job.rates,
      per_thousand_bricks: cavity.per_thousand_blocks,
      at_height: cavity.at_height,
    },
    walls,
    corners: job.corners,
  }
}

// The leaf stops `setback` short of each corner. Its openings stay in line with the wall's, so they
// are nearer to its own start.
fn behind(wall: Wall, ends: Ends, setback: Millimeters) -> Wall {
  at_start: Millimeters = if ends.start > 0 { setback } else { 0 }
  at_end: Millimeters = if ends.end > 0 { setback } else { 0 }
  Wall {
    length: wall.length - at_start - at_end,
    height: wall.height,
    openings: wall.openings.map(opening => Opening {
      ..opening,
      from_start: opening.from_start - at_start,
    }),
  }
}
