// What a cavity's blocks and their labor should come to. Like exact.stet, this is only for claims.
//
// The code sets out shorter walls, and moves their openings. This gets there another way: it builds
// the walls in blocks as they were entered, and takes off a strip at each end that's a corner.
import ../cavity { Cavity }
import ../job { Job }
import ../labor { LeafLabor }
import ../masonry { Masonry }
import ./exact

pub spec fn blockwork(job: Job, cavity: Cavity) -> Masonry {
  Masonry { brick: cavity.block, joints: job.masonry.joints, bond: :stretcher }
}

pub spec fn in_blocks(job: Job, cavity: Cavity) -> Job {
  Job { ..job, masonry: blockwork(job, cavity) }
}

// How much shorter than the named wall its inner leaf is, at each end and in all.
pub spec fn at_start(job: Job, cavity: Cavity, name: Text) -> Int {
  is_corner = any corner in job.corners { corner.start_of == name }
  if is_corner { exact.thickness(job.masonry) + cavity.width.units } else { 0 }
}

pub spec fn at_end(job: Job, cavity: Cavity, name: Text) -> Int {
  is_corner = any corner in job.corners { corner.end_of == name }
  if is_corner { exact.thickness(job.masonry) + cavity.width.units } else { 0 }
}

pub spec fn shortening(job: Job, cavity: Cavity, name: Text) -> Int {
  at_start(job, cavity, name) + at_end(job, cavity, name)
}

// What a wall's inner leaf lacks above `level`, by being shorter for its whole height.
pub spec fn strip(job: Job, cavity: Cavity, name: Text, height: Int, level: Int) -> Int {
  shortening(job, cavity, name) * exact.rise(0, exact.built(blockwork(job, cavity), height), level)
}

pub spec fn strips(job: Job, cavity: Cavity, level: Int) -> Int {
  job.walls.entry_list().sum(wall => strip(job, cavity, wall.key, wall.value.height.units, level))
}

// The blockwork above `level`, less the openings that exceed `threshold` and each corner once.
pub spec fn area(job: Job, cavity: Cavity, level: Int, threshold: Int) -> Int {
  exact.area(in_blocks(job, cavity), level, threshold) - strips(job, cavity, level)
}

pub spec fn blocks(job: Job, cavity: Cavity, level: Int, threshold: Int) -> Int {
  area(job, cavity, level, threshold).ceil_div(exact.brick_area(blockwork(job, cavity)))
}

// The blocks that earn labor in the courses whose tops are above `height`.
pub spec fn paid_blocks(job: Job, cavity: Cavity, height: Int) -> Int {
  level = height - height % exact.gauge(blockwork(job, cavity))
  blocks(job, cavity, level, job.rates.opening_threshold_m2.units)
}

pub spec fn is_right_labor(job: Job, cavity: Cavity, labor: LeafLabor) -> Bool {
  exact.is_per_thousand(labor.laying, paid_blocks(job, cavity, 0), cavity.per_thousand_blocks)
    and labor.at_height.size == cavity.at_height.size
    and every at, rate in cavity.at_height {
      line = labor.at_height[at]
      count = paid_blocks(job, cavity, rate.above.units)
      line.above == rate.above
        and exact.is_per_thousand(line.charge, count, rate.extra_per_thousand)
    }
}
