// Prices the bricklayer's work.
import ./cavity { Cavity }
import ./checked
import ./inner
import ./job { Job }
import ./masonry { Distance }
import ./materials { Percent, hundred_percent }
import ./measure { Scope }
import ./money { Money, Price }
import ./proofs/area_bounds
import ./proofs/exact
import ./proofs/exact_cavity
import ./proofs/faults
import ./proofs/trimmed_walls
import ./rates { DiscountRate, HeightRate }

pub data Labor {
  laying: Charge,  // for every brick, as if the small openings were solid wall
  at_height: List<HeightCharge>,
  blocks: LeafLabor? = none,  // the same two for the inner leaf, if the job has a cavity
  openings: Charge,
  corners: Charge,
  discount: Discount = Discount {},
  top_up: Money,  // what the rest falls short of the minimum day charge
  total: Money,
}

pub data LeafLabor { laying: Charge, at_height: List<HeightCharge>, total: Money }

// A rate for bricks or blocks is for a thousand of them, and any other is for one.
pub data Charge { count: Int, rate: Money, amount: Money }

pub data HeightCharge { above: Distance, charge: Charge }

// `charges` is the sum of the charges at their full rates, and `amount` is what comes off that.
pub data Discount { percent: Percent = 0, charges: Money = 0, amount: Money = 0 }

internal fn price(job: Job) -> Labor {
  proved require faults.can_be_built(job)
  claim succeeds or fails :too_large
  claim if succeeds { exact.is_right_labor(job, result) }
  claim if succeeds { result.at_height.all(line => line.charge.amount >= 0) }
  claim if succeeds { has_nested_extras(result.laying, result.at_height) }
  claim if succeeds { has_right_blocks(job, result) }
  claim if succeeds { exact.is_right_discount(job, result) }
  claim if succeeds { 0 <= result.discount.amount <= result.discount.charges }
  claim if succeeds { adds_up(result, job.rates.minimum_day_charge) }

  bricks = price_leaf(job)
  openings = per_item(job.opening_count(), job.rates.per_opening)
  corners = per_item(job.corners.size, job.rates.per_corner)

  var earned = money.plus(bricks.total, money.plus(openings.amount, corners.amount))
  var blocks: LeafLabor? = none
  if job.cavity is some(cavity) {
    leaf = price_blocks(job, cavity)
    earned = money.plus(earned, leaf.total)
    blocks = leaf
  }

  // The minimum comes last, so that no discount takes the labor below it.
  discount = discount_on(earned, job.rates.discount_percent)
  discounted = earned - discount.amount
  total = max(discounted, job.rates.minimum_day_charge)
  Labor {
    laying: bricks.laying,
    at_height: bricks.at_height,
    blocks,
    openings,
    corners,
    discount,
    top_up: total - discounted,
    total,
  }
}

fn price_blocks(job: Job, cavity: Cavity) -> LeafLabor {
  proved require faults.can_be_built(job) and job.cavity == cavity
  claim succeeds or fails :too_large
  claim if succeeds {
    exact_cavity.is_right_labor(job, cavity, result) and is_fair(result)
  }

  leaf = inner.leaf(job, cavity)
  prove every height: Int {
    exact.paid_bricks(leaf, height) == exact_cavity.paid_blocks(job, cavity, height)
  } by {
    spec level = height - height % exact.gauge(leaf.masonry)
    trimmed_walls.leaf_has_area(job, cavity, leaf, level, job.rates.opening_threshold_m2.units)
  }

  price_leaf(leaf)
}

// What's charged for each leaf. The rest is charged once, however many there are.
fn price_leaf(job: Job) -> LeafLabor {
  proved require faults.can_be_built(job)
  claim succeeds or fails :too_large
  claim if succeeds { exact.is_right_laying(job, result.laying, result.at_height) }
  claim if succeeds { is_fair(result) }

  laying = per_thousand(paid_bricks_above(job, 0), job.rates.per_thousand_bricks)
  var total = laying.amount, at_height = List<HeightCharge>()
  for rate in job.rates.at_height {
    line = height_charge(job, rate)
    total = money.plus(total, line.charge.amount)
    at_height.push(line)
  }

  proof area_bounds.paid_bricks_shrink_with_height(job)
  LeafLabor { laying, at_height, total }
}

fn height_charge(job: Job, rate: HeightRate) -> HeightCharge {
  proved require faults.can_be_built(job)
  claim succeeds or fails :too_large
  claim if succeeds { exact.is_right_extra(job, rate, result) }
  claim if succeeds { result.charge.amount >= 0 }

  charge = per_thousand(paid_bricks_above(job, rate.above), rate.extra_per_thousand)
  HeightCharge { above: rate.above, charge }
}

fn paid_bricks_above(job: Job, height: Distance) -> Int {
  proved require faults.can_be_built(job)

  level = job.masonry.last_course_line(height)
  measure.bricks(job, Scope { level, threshold: job.rates.opening_threshold_m2 })
}

fn per_thousand(bricks: Int, rate: Price) -> Charge {
  Charge { count: bricks, rate, amount: Money.units(checked.scale_up(bricks, rate.units, 1000)) }
}

fn per_item(count: Int, rate: Price) -> Charge {
  Charge { count, rate, amount: money.times(rate, count) }
}

fn discount_on(charges: Money, percent: DiscountRate) -> Discount {
  amount = charges.mul_div(percent.units, hundred_percent, :floor)
    else panic("a discount is no more than the charges")
  Discount { percent, charges, amount }
}

// The total is the sum of the lines. It's never below the minimum, nor topped up past it.
pub spec fn adds_up(labor: Labor, minimum: Price) -> Bool {
  extras = labor.at_height.sum(line => line.charge.amount.units)
    + (labor.blocks?.total.units else 0)
    + labor.openings.amount.units
    + labor.corners.amount.units
  labor.total.units
      == labor.laying.amount.units + extras - labor.discount.amount.units + labor.top_up.units
    and labor.total >= minimum
    and (labor.top_up == 0 or (labor.top_up > 0 and labor.total == minimum))
}

// No extra is charged on more bricks than are laid, or than one that begins lower down.
pub spec fn has_nested_extras(laying: Charge, at_height: [HeightCharge]) -> Bool {
  every line in at_height {
    0 <= line.charge.count <= laying.count and every lower in at_height {
      if lower.above <= line.above { line.charge.count <= lower.charge.count }
    }
  }
}

// No amount is negative, the extras are nested, and the total is the sum of the lines.
pub spec fn is_fair(leaf: LeafLabor) -> Bool {
  leaf.laying.amount >= 0
    and leaf.at_height.all(line => line.charge.amount >= 0)
    and has_nested_extras(leaf.laying, leaf.at_height)
    and leaf.total.units
      == leaf.laying.amount.units + leaf.at_height.sum(line => line.charge.amount.units)
}

// Blocks are charged for if there's a cavity, and only then.
pub spec fn has_right_blocks(job: Job, labor: Labor) -> Bool {
  cavity = job.cavity else return labor.blocks is none
  labor.blocks is some(leaf) and exact_cavity.is_right_labor(job, cavity, leaf) and is_fair(leaf)
}
