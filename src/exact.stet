// What a quote's bricks and labor should come to, in exact arithmetic. This is only for claims. It
// shares no helper with the code, so that a slip in one can't change both.
//
// Lengths are in tenths of a millimeter, areas in squares of those, and money in cents.
import ./job { Corner, Job, Opening, Wall }
import ./labor { Labor }
import ./masonry { Masonry }

pub spec fn gauge(masonry: Masonry) -> Int { masonry.brick.height.units + masonry.joints.bed.units }

pub spec fn built(masonry: Masonry, height: Int) -> Int {
  height.ceil_div(gauge(masonry)) * gauge(masonry)
}

// How much of the height from `bottom` to `top` is above `level`.
spec fn rise(bottom: Int, top: Int, level: Int) -> Int { max(top, level) - max(bottom, level) }

pub spec fn opening_area(
  masonry: Masonry,
  wall: Wall,
  opening: Opening,
  level: Int,
  threshold: Int,
) -> Int {
  (width, height, joint) = (opening.width.units, opening.height.units, masonry.joints.perpend.units)
  if width * height <= threshold { return 0 }

  at_start = if opening.from_start == 0 { joint } else { 0 }
  at_end = if opening.from_start.units + width == wall.length.units { joint } else { 0 }
  head = opening.sill.units + height
  top = if head == wall.height.units { built(masonry, head) } else { head }
  (width - joint + at_start + at_end) * rise(opening.sill.units, top, level)
}

pub spec fn wall_area(masonry: Masonry, wall: Wall, level: Int, threshold: Int) -> Int {
  length = wall.length.units + masonry.joints.perpend.units
  length * rise(0, built(masonry, wall.height.units), level)
    - wall.openings.sum(opening => opening_area(masonry, wall, opening, level, threshold))
}

pub spec fn corner_area(job: Job, corner: Corner, level: Int) -> Int {
  first = job.walls.get(corner.end_of) else return 0
  second = job.walls.get(corner.start_of) else return 0
  brick = job.masonry.brick
  thickness = if job.masonry.bond is :stretcher { brick.width } else { brick.length }
  top = built(job.masonry, min(first.height.units, second.height.units))
  (thickness.units + job.masonry.joints.perpend.units) * rise(0, top, level)
}

// The brickwork above `level`, less the openings that exceed `threshold` and each corner once.
pub spec fn area(job: Job, level: Int, threshold: Int) -> Int {
  job.walls.values().sum(wall => wall_area(job.masonry, wall, level, threshold))
    - job.corners.sum(corner => corner_area(job, corner, level))
}

// The face of a stretcher with its joints.
pub spec fn brick_area(masonry: Masonry) -> Int {
  (masonry.brick.length.units + masonry.joints.perpend.units) * gauge(masonry)
}

pub spec fn bricks(job: Job, level: Int, threshold: Int) -> Int {
  leaves = if job.masonry.bond is :stretcher { 1 } else { 2 }
  (area(job, level, threshold) * leaves).ceil_div(brick_area(job.masonry))
}

// What the courses whose tops are above `height` earn, at `rate` for a thousand bricks.
pub spec fn pay(job: Job, height: Int, rate: Int) -> Int {
  level = height - height % gauge(job.masonry)
  (bricks(job, level, job.rates.opening_threshold_m2.units) * rate).ceil_div(1000)
}

pub spec fn is_right_labor(job: Job, labor: Labor) -> Bool {
  rates = job.rates
  openings = job.walls.values().sum(wall => wall.openings.size)
  labor.laying.amount.units == pay(job, 0, rates.per_thousand_bricks.units)
    and labor.at_height.size == rates.at_height.size
    and (every at, rate in rates.at_height {
      labor.at_height[at].charge.amount.units
        == pay(job, rate.above.units, rate.extra_per_thousand.units)
    })
    and labor.openings.amount.units == openings * rates.per_opening.units
    and labor.corners.amount.units == job.corners.size * rates.per_corner.units
}
