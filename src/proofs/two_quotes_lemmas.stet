// The steps that prove the rules in two_quotes.stet.
part of two_quotes

// --- What an opening or a corner takes off ---

fn with_opening(job: Job, name: Text, opening: Opening) -> Job {
  require job.walls.has(name)
  claim is_with_opening(job, result, name, opening)
  claim result.walls.values().sum(wall => wall.openings.size)
    == job.walls.values().sum(wall => wall.openings.size) + 1

  var opened = job
  opened.walls[name].openings.push(opening)
  prove every cavity: Cavity, level: Int {
    exact_cavity.strips(opened, cavity, level) == exact_cavity.strips(job, cavity, level)
  }

  prove every cavity: Cavity, level: Int {
    job.corners.sum(
      corner => exact.corner_area(exact_cavity.in_blocks(opened, cavity), corner, level)
    )
      == job.corners.sum(
        corner => exact.corner_area(exact_cavity.in_blocks(job, cavity), corner, level)
      )
  }

  prove every cavity: Cavity, level: Int, threshold: Int {
    masonry = exact_cavity.blockwork(job, cavity)
    opened.walls.values().sum(wall => exact.wall_area(masonry, wall, level, threshold))
      == job.walls.values().sum(wall => exact.wall_area(masonry, wall, level, threshold))
        - exact.wall_area(masonry, job.walls[name], level, threshold)
        + exact.wall_area(masonry, opened.walls[name], level, threshold)
  }

  opened
}

// The named wall has one more opening, so each leaf's area changes by just as much as that wall's.
spec fn is_with_opening(job: Job, opened: Job, name: Text, opening: Opening) -> Bool {
  before = job.walls.get(name) else return false
  after = opened.walls.get(name) else return false
  identical(opened, Job { ..job, walls: opened.walls })
    and adds_opening(before, after, opening)
    and (every level: Int, threshold: Int {
      exact.area(opened, level, threshold)
        == exact.area(job, level, threshold)
          - exact.wall_area(job.masonry, before, level, threshold)
          + exact.wall_area(job.masonry, after, level, threshold)
    })
    and every cavity: Cavity, level: Int, threshold: Int {
      masonry = exact_cavity.blockwork(job, cavity)
      exact_cavity.area(opened, cavity, level, threshold)
        == exact_cavity.area(job, cavity, level, threshold)
          - exact.wall_area(masonry, before, level, threshold)
          + exact.wall_area(masonry, after, level, threshold)
    }
}

spec fn adds_opening(wall: Wall, opened: Wall, opening: Opening) -> Bool {
  (opened.length, opened.height) == (wall.length, wall.height)
    and opened.openings == wall.openings + [opening]
}

proof fn opening_saves_its_inside(masonry: Masonry, wall: Wall, opened: Wall, opening: Opening) {
  require adds_opening(wall, opened, opening), faults.has_sound_openings(masonry, opened)

  spec inside = (opening.width.units - masonry.joints.perpend.units) * opening.height.units
  claim exact.wall_area(masonry, wall, 0, 0) - exact.wall_area(masonry, opened, 0, 0) >= inside > 0

  prove exact.opening_area(masonry, wall, opening, 0, 0) >= inside > 0
  opening_comes_off_wall(masonry, wall, opened, opening, 0, 0)
}

// A new opening takes off its own area, and any seams that it makes. A small one takes off nothing.
proof fn opening_comes_off_wall(
  masonry: Masonry,
  wall: Wall,
  opened: Wall,
  opening: Opening,
  level: Int,
  threshold: Int,
) {
  require adds_opening(wall, opened, opening)

  spec is_small = opening.width.units * opening.height.units <= threshold
  spec saved = exact.wall_area(masonry, wall, level, threshold)
    - exact.wall_area(masonry, opened, level, threshold)
  claim saved >= exact.opening_area(masonry, wall, opening, level, threshold)
  claim if is_small { saved == 0 }

  prove every other in wall.openings {
    had = exact.seam_area(masonry, wall, other, level, threshold)
    has = exact.seam_area(masonry, opened, other, level, threshold)
    has >= had and (not is_small or has == had)
  } by {
    // An old opening gains just the seam that it has with the new one.
    seam_grows(masonry, wall, opened, opening, other, level, threshold)
  }

  spec own = exact.seam_area(masonry, opened, opening, level, threshold)
  prove own >= 0 and (not is_small or own == 0)
}

proof fn seam_grows(
  masonry: Masonry,
  wall: Wall,
  opened: Wall,
  opening: Opening,
  other: Opening,
  level: Int,
  threshold: Int,
) {
  require adds_opening(wall, opened, opening)
  claim exact.seam_area(masonry, opened, other, level, threshold)
    == exact.seam_area(masonry, wall, other, level, threshold)
      + masonry.joints.perpend.units * exact.seam_height(
        masonry, wall, opening, other, level, threshold,
      )
}

proof fn corner_comes_off_area(job: Job, joined: Job, corner: Corner) {
  require joined.masonry == job.masonry, identical(joined.walls, job.walls)
  require joined.corners == job.corners + [corner]
  claim exact.area(job, 0, 0) - exact.area(joined, 0, 0) == exact.corner_area(job, corner, 0) >= 0
}

proof fn corner_adds_strips(job: Job, joined: Job, cavity: Cavity, corner: Corner) {
  require joined.masonry == job.masonry, identical(joined.walls, job.walls)
  require joined.corners == job.corners + [corner], cavity.width >= 0
  claim exact_cavity.strips(joined, cavity, 0) >= exact_cavity.strips(job, cavity, 0)
}

proof fn less_area_takes_fewer_bricks(job: Job, less: Job) {
  require less.masonry == job.masonry

  spec saved = exact.area(job, 0, 0) - exact.area(less, 0, 0)
  claim if saved >= 0 { exact.bricks(less, 0, 0) <= exact.bricks(job, 0, 0) }
  claim if saved >= exact.brick_area(job.masonry) {
    exact.bricks(less, 0, 0) < exact.bricks(job, 0, 0)
  }
}

proof fn less_area_takes_fewer_blocks(job: Job, less: Job, cavity: Cavity) {
  require less.masonry == job.masonry

  spec saved = exact_cavity.area(job, cavity, 0, 0) - exact_cavity.area(less, cavity, 0, 0)
  spec (had, has) =
    (exact_cavity.blocks(job, cavity, 0, 0), exact_cavity.blocks(less, cavity, 0, 0))
  claim if saved >= 0 { has <= had }
  claim if saved >= exact.brick_area(exact_cavity.blockwork(job, cavity)) { has < had }
}

// --- When the area that earns labor stays the same ---

spec fn has_same_paid_area(job: Job, other: Job) -> Bool {
  has_same_paid_brickwork(job, other) and has_same_paid_blockwork(job, other)
}

// Above any level, the other job has as much brickwork that earns labor.
spec fn has_same_paid_brickwork(job: Job, other: Job) -> Bool {
  threshold = job.rates.opening_threshold_m2.units
  other.masonry == job.masonry
    and other.rates.opening_threshold_m2.units == threshold
    and every level: Int {
      exact.area(other, level, threshold) == exact.area(job, level, threshold)
    }
}

// The same for blockwork, if the first job has any.
spec fn has_same_paid_blockwork(job: Job, other: Job) -> Bool {
  cavity = job.cavity else return true
  other_cavity = other.cavity else return false
  threshold = job.rates.opening_threshold_m2.units
  other_cavity.block == cavity.block and every level: Int {
    exact_cavity.area(other, other_cavity, level, threshold)
      == exact_cavity.area(job, cavity, level, threshold)
  }
}

proof fn same_walls_have_same_area(job: Job, other: Job) {
  require other.masonry == job.masonry, identical(other.walls, job.walls)
  require other.corners == job.corners
  require other.rates.opening_threshold_m2 == job.rates.opening_threshold_m2
  require if job.cavity is some(cavity) {
    other.cavity is some(same) and (same.width, same.block) == (cavity.width, cavity.block)
  }

  claim exact.area(other, 0, 0) == exact.area(job, 0, 0)
  claim has_same_paid_area(job, other)
}

proof fn small_opening_keeps_paid_area(job: Job, opened: Job, name: Text, opening: Opening) {
  require is_with_opening(job, opened, name, opening)

  spec threshold = job.rates.opening_threshold_m2.units

  require opening.width.units * opening.height.units <= threshold

  claim has_same_paid_area(job, opened)

  spec (wall, opened_wall) = (job.walls[name], opened.walls[name])
  prove every masonry: Masonry, level: Int {
    exact.wall_area(masonry, opened_wall, level, threshold)
      == exact.wall_area(masonry, wall, level, threshold)
  } by {
    opening_comes_off_wall(masonry, wall, opened_wall, opening, level, threshold)
  }
}

// --- What that area earns ---

// `quote` claims all of this of its labor.
spec fn is_labor_of(job: Job, work: Labor) -> Bool {
  exact.is_right_labor(job, work)
    and work.at_height.all(line => line.charge.amount >= 0)
    and labor.has_right_blocks(job, work)
    and exact.is_right_discount(job, work)
    and work.discount.charges >= 0
    and labor.adds_up(work, job.rates.minimum_day_charge)
}

// Each leaf of the first job has the same rate for laying in the other, and the same extras for
// height. The other may have more extras after those.
spec fn keeps_laying_rates(job: Job, other: Job) -> Bool {
  other.rates.per_thousand_bricks == job.rates.per_thousand_bricks
    and begins_with(other.rates.at_height, job.rates.at_height)
    and if job.cavity is some(cavity) {
      other.cavity is some(other_cavity)
        and other_cavity.per_thousand_blocks == cavity.per_thousand_blocks
        and begins_with(other_cavity.at_height, cavity.at_height)
    }
}

spec fn begins_with<T: Exact>(all: [T], first: [T]) -> Bool {
  first.size <= all.size and every at in 0..first.size { all[at] == first[at] }
}

spec fn sum_of_extras(lines: [HeightCharge]) -> Int { lines.sum(line => line.charge.amount.units) }

// The other job has all the first one's charges, at the same rates. It may also have more openings,
// more extras for height, or a cavity.
proof fn more_to_charge_never_lowers_labor(job: Job, other: Job, before: Labor, after: Labor) {
  require is_labor_of(job, before), is_labor_of(other, after)
  require has_same_paid_area(job, other), keeps_laying_rates(job, other)
  require other.rates == Rates { ..job.rates, at_height: other.rates.at_height }
  require after.openings.count >= before.openings.count, other.corners == job.corners
  claim after.laying == before.laying and after.total >= before.total

  same_bricks_earn_the_same(job, other, before, after)
  more_extras_earn_no_less(before.at_height, after.at_height)
  same_blocks_earn_the_same(job, other, before, after)
  if before.blocks is some(had) and after.blocks is some(has) {
    more_extras_earn_no_less(had.at_height, has.at_height)
  }

  prove (after.blocks?.total.units else 0) >= (before.blocks?.total.units else 0)
  prove after.openings.amount >= before.openings.amount
  prove after.discount.charges >= before.discount.charges
  higher_charges_leave_no_less(job.rates, before.discount, after.discount)
}

proof fn same_bricks_earn_the_same(job: Job, other: Job, before: Labor, after: Labor) {
  require is_labor_of(job, before), is_labor_of(other, after)
  require has_same_paid_area(job, other), keeps_laying_rates(job, other)
  claim after.laying == before.laying and begins_with(after.at_height, before.at_height)

  prove every height: Int {
    exact.paid_bricks(other, height) == exact.paid_bricks(job, height)
  }
}

proof fn same_blocks_earn_the_same(job: Job, other: Job, before: Labor, after: Labor) {
  require is_labor_of(job, before), is_labor_of(other, after)
  require has_same_paid_area(job, other), keeps_laying_rates(job, other)
  claim if before.blocks is some(had) {
    after.blocks is some(has)
      and has.laying == had.laying
      and begins_with(has.at_height, had.at_height)
  }

  if job.cavity is some(cavity) and other.cavity is some(other_cavity) {
    prove every height: Int {
      exact_cavity.paid_blocks(other, other_cavity, height)
        == exact_cavity.paid_blocks(job, cavity, height)
    }
  }
}

proof fn more_extras_earn_no_less(fewer: [HeightCharge], more: [HeightCharge]) {
  require begins_with(more, fewer), more.all(line => line.charge.amount >= 0)
  claim sum_of_extras(more) >= sum_of_extras(fewer)
}

// The discount grows with the charges, but never by more than they do.
proof fn higher_charges_leave_no_less(rates: Rates, low: Discount, high: Discount) {
  require low.amount.units == (low.charges.units * rates.discount_percent.units).floor_div(1000)
  require high.amount.units == (high.charges.units * rates.discount_percent.units).floor_div(1000)
  require low.charges <= high.charges
  claim low.charges.units - low.amount.units <= high.charges.units - high.amount.units
}

// --- What a discount changes ---

proof fn larger_discount_never_raises_labor(job: Job, cheaper: Job, before: Labor, after: Labor) {
  spec larger = cheaper.rates.discount_percent

  require identical(cheaper, Job { ..job, rates: Rates { ..job.rates, discount_percent: larger } })
  require larger >= job.rates.discount_percent
  require is_labor_of(job, before), is_labor_of(cheaper, after)

  claim after.laying == before.laying and after.at_height == before.at_height
  claim after.blocks == before.blocks
  claim after.total <= before.total

  same_bricks_earn_the_same(job, cheaper, before, after)
  same_blocks_earn_the_same(job, cheaper, before, after)

  prove after.discount.charges == before.discount.charges
  mul_monotonic(job.rates.discount_percent.units, larger.units, before.discount.charges.units)
  prove after.discount.amount >= before.discount.amount
}

proof fn same_quantities_have_same_order(job: Job, before: Quote, after: Quote) {
  require materials.is_right_order(job.materials, before.bricks, before.mortar, before.materials)
  require materials.is_right_order(job.materials, after.bricks, after.mortar, after.materials)
  require after.bricks == before.bricks, after.mortar == before.mortar
  require after.materials.cavity == before.materials.cavity
  claim after.materials == before.materials

  prove after.materials.mortar == before.materials.mortar
}
