// What a quote's bricks, mortar and labor should come to, in exact arithmetic. This is only for
// claims. It shares no helper with the code, so that a slip in one can't change both.
//
// Lengths are in tenths of a millimeter, areas in squares of those, and money in cents.
import ../job { Corner, Job, Opening, Wall }
import ../labor { Charge, HeightCharge, Labor }
import ../masonry { Masonry }
import ../money { Price }
import ../rates { HeightRate }

pub spec fn gauge(masonry: Masonry) -> Int { masonry.brick.height.units + masonry.joints.bed.units }

spec fn bricks_deep(masonry: Masonry) -> Int {
  if masonry.bond is :stretcher { 1 } else { 2 }
}

pub spec fn thickness(masonry: Masonry) -> Int {
  if masonry.bond is :stretcher { masonry.brick.width.units } else { masonry.brick.length.units }
}

pub spec fn whole_thickness(job: Job) -> Int {
  cavity = job.cavity else return thickness(job.masonry)
  thickness(job.masonry) + cavity.width.units + cavity.block.width.units
}

pub spec fn built(masonry: Masonry, height: Int) -> Int {
  height.ceil_div(gauge(masonry)) * gauge(masonry)
}

// How much of the height from `bottom` to `top` is above `level`.
pub spec fn rise(bottom: Int, top: Int, level: Int) -> Int { max(top, level) - max(bottom, level) }

// An opening that reaches the top of its wall goes on to the top of the last course.
pub spec fn head(masonry: Masonry, wall: Wall, opening: Opening) -> Int {
  top = opening.sill.units + opening.height.units
  if top == wall.height.units { built(masonry, top) } else { top }
}

pub spec fn opening_area(
  masonry: Masonry,
  wall: Wall,
  opening: Opening,
  level: Int,
  threshold: Int,
) -> Int {
  (width, height, joint) = (opening.width.units, opening.height.units, masonry.joints.perpend.units)
  if width * height <= threshold { return 0 }

  at_start = if opening.from_start == 0 { joint } else { 0 }
  at_end = if opening.from_start.units + width == wall.length.units { joint } else { 0 }
  (width - joint + at_start + at_end)
    * rise(opening.sill.units, head(masonry, wall, opening), level)
}

// The height above `level` for which `after` begins just where `before` ends, if both count.
pub spec fn seam_height(
  masonry: Masonry,
  wall: Wall,
  before: Opening,
  after: Opening,
  level: Int,
  threshold: Int,
) -> Int {
  bottom = max(before.sill.units, after.sill.units)
  top = min(head(masonry, wall, before), head(masonry, wall, after))
  is_seam = before.from_start.units + before.width.units == after.from_start.units
    and bottom < top
    and before.width.units * before.height.units > threshold
    and after.width.units * after.height.units > threshold
  if is_seam { rise(bottom, top, level) } else { 0 }
}

// `opening_area` leaves a joint at an opening's near side, which isn't there along a seam.
pub spec fn seam_area(
  masonry: Masonry,
  wall: Wall,
  opening: Opening,
  level: Int,
  threshold: Int,
) -> Int {
  masonry.joints.perpend.units
    * wall.openings.sum(before => seam_height(masonry, wall, before, opening, level, threshold))
}

pub spec fn wall_area(masonry: Masonry, wall: Wall, level: Int, threshold: Int) -> Int {
  length = wall.length.units + masonry.joints.perpend.units
  length * rise(0, built(masonry, wall.height.units), level)
    - wall.openings.sum(opening => opening_area(masonry, wall, opening, level, threshold))
    - wall.openings.sum(opening => seam_area(masonry, wall, opening, level, threshold))
}

// Two walls share their corner up to the top of the lower one.
pub spec fn corner_height(job: Job, corner: Corner) -> Int {
  first = job.walls.get(corner.end_of) else return 0
  second = job.walls.get(corner.start_of) else return 0
  built(job.masonry, min(first.height.units, second.height.units))
}

pub spec fn corner_area(job: Job, corner: Corner, level: Int) -> Int {
  width = thickness(job.masonry) + job.masonry.joints.perpend.units
  width * rise(0, corner_height(job, corner), level)
}

// The brickwork above `level`, less the openings that exceed `threshold` and each corner once.
pub spec fn area(job: Job, level: Int, threshold: Int) -> Int {
  job.walls.values().sum(wall => wall_area(job.masonry, wall, level, threshold))
    - job.corners.sum(corner => corner_area(job, corner, level))
}

// The face of a stretcher with its joints.
pub spec fn brick_area(masonry: Masonry) -> Int {
  (masonry.brick.length.units + masonry.joints.perpend.units) * gauge(masonry)
}

pub spec fn bricks(job: Job, level: Int, threshold: Int) -> Int {
  (area(job, level, threshold) * bricks_deep(job.masonry)).ceil_div(brick_area(job.masonry))
}

// A liter is a cube of 100 mm, and Liters count in tenths.
spec fn deciliter() -> Int { 1000 * 1000 * 1000 / 10 }

// The width of the joint down the middle of a wall. One that's a single brick deep has none.
pub spec fn middle_joint(masonry: Masonry) -> Int {
  thickness(masonry) - bricks_deep(masonry) * masonry.brick.width.units
}

// The mortar that goes with the face of one stretcher, joint by joint. The code gets there another
// way, by taking the bricks out of the wall's volume.
spec fn joints_volume(masonry: Masonry) -> Int {
  (length, height) = (masonry.brick.length.units, masonry.brick.height.units)
  (bed, perpend) = (masonry.joints.bed.units, masonry.joints.perpend.units)
  (length + perpend) * bed * thickness(masonry)
    + perpend * height * thickness(masonry)
    + length * height * middle_joint(masonry)
}

// The mortar for `count` bricks, in tenths of a liter. That face has `bricks_deep` behind it.
pub spec fn mortar(masonry: Masonry, count: Int) -> Int {
  (count * joints_volume(masonry)).ceil_div(bricks_deep(masonry) * deciliter())
}

// Nothing runs out before the walls are up: between them, the bricks and the mortar fill them.
pub spec fn fills_walls(masonry: Masonry, face: Int, count: Int, deciliters: Int) -> Bool {
  brick = masonry.brick
  clay = count * brick.length.units * brick.width.units * brick.height.units
  clay + deciliters * deciliter() >= face * thickness(masonry)
}

// The bricks that earn labor in the courses whose tops are above `height`.
pub spec fn paid_bricks(job: Job, height: Int) -> Int {
  bricks(job, height - height % gauge(job.masonry), job.rates.opening_threshold_m2.units)
}

// Each of these says that a line shows the count and the rate, and the amount that they come to.
pub spec fn is_per_thousand(charge: Charge, count: Int, rate: Price) -> Bool {
  charge.count == count
    and charge.rate == rate
    and charge.amount.units == (count * rate.units).ceil_div(1000)
}

spec fn is_per_item(charge: Charge, count: Int, rate: Price) -> Bool {
  charge.count == count and charge.rate == rate and charge.amount.units == count * rate.units
}

pub spec fn is_right_extra(job: Job, rate: HeightRate, line: HeightCharge) -> Bool {
  line.above == rate.above
    and is_per_thousand(line.charge, paid_bricks(job, rate.above.units), rate.extra_per_thousand)
}

pub spec fn is_right_laying(job: Job, laying: Charge, at_height: [HeightCharge]) -> Bool {
  is_per_thousand(laying, paid_bricks(job, 0), job.rates.per_thousand_bricks)
    and at_height.size == job.rates.at_height.size
    and every at, rate in job.rates.at_height { is_right_extra(job, rate, at_height[at]) }
}

// This covers every line but those for blocks and the discount.
pub spec fn is_right_labor(job: Job, labor: Labor) -> Bool {
  rates = job.rates
  openings = job.walls.values().sum(wall => wall.openings.size)
  is_right_laying(job, labor.laying, labor.at_height)
    and is_per_item(labor.openings, openings, rates.per_opening)
    and is_per_item(labor.corners, job.corners.size, rates.per_corner)
}

// The discount is the job's share of all the charges, rounded down to a cent once.
pub spec fn is_right_discount(job: Job, labor: Labor) -> Bool {
  charges = labor.laying.amount.units
    + labor.at_height.sum(line => line.charge.amount.units)
    + (labor.blocks?.total.units else 0)
    + labor.openings.amount.units
    + labor.corners.amount.units
  labor.discount.percent == job.rates.discount_percent
    and labor.discount.charges.units == charges
    and labor.discount.amount.units == (charges * job.rates.discount_percent.units).floor_div(1000)
}

pub proof fn measured_quantities_fill_walls(job: Job) {
  spec count = bricks(job, 0, 0)
  spec deciliters = mortar(job.masonry, count)
  claim fills_walls(job.masonry, area(job, 0, 0), count, deciliters)

  spec masonry = job.masonry
  spec clay = masonry.brick.length.units * masonry.brick.width.units * masonry.brick.height.units

  // Behind a stretcher's face, the joints and the bricks make up the whole wall.
  prove joints_volume(masonry) + bricks_deep(masonry) * clay
    == brick_area(masonry) * thickness(masonry)
  multiply_both_sides(
    joints_volume(masonry) + bricks_deep(masonry) * clay,
    brick_area(masonry) * thickness(masonry),
    count,
  )
  mul_monotonic(
    area(job, 0, 0) * bricks_deep(masonry),
    count * brick_area(masonry),
    thickness(masonry),
  )
}
