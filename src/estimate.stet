// Turns a job into a quote.
import ./buildable
import ./cavity { Cavity }
import ./checked
import ./corners
import ./cuts
import ./height_extras
import ./inner
import ./job { Job }
import ./labor { Labor }
import ./masonry { Liters, Millimeters }
import ./materials { CavityOrder, Order }
import ./measure { Scope }
import ./money { Money }
import ./proofs/exact
import ./proofs/exact_cavity
import ./proofs/exact_ties
import ./proofs/faults
import ./proofs/trimmed_walls
import ./ties

pub data Quote {
  walls: List<WallSummary>,
  bricks: Int,                    // before waste
  inner_leaf: InnerLeaf? = none,  // only if the job has a cavity
  mortar: Liters,                 // before waste, for both leaves
  materials: Order,
  labor: Labor,
  total: Money,
}

// These are before waste too.
pub data InnerLeaf { walls: List<WallSummary>, blocks: Int, ties: Int, mortar: Liters }

pub data WallSummary { name: Text, courses: Int, built_height: Millimeters, cuts: Int }

pub fn quote(job: Job) -> Quote {
  // Refusals: a job that can't be built is refused, for a fault that it has, and the reasons keep
  // their order. Any other is priced, unless its totals are too large or an extra begins too low.
  claim if not faults.can_be_built(job) { fails problem and faults.has_fault(job, problem) }
  claim if faults.can_be_built(job) and faults.has_sound_extras(job) {
    succeeds or fails :too_large
  }

  claim if faults.can_be_built(job) and not faults.has_sound_extras(job) {
    fails :too_large or (fails problem and faults.has_fault(job, problem))
  }

  claim if fails problem { not faults.misleads(job, problem) }

  // Walls: each is listed with its courses. Whatever the checks are, none is smaller than a brick,
  // or has a joint of more than 30 mm down its middle.
  claim if succeeds { are_right_summaries(job, result.walls) }
  claim if succeeds {
    every _, wall in job.walls { faults.holds_a_brick(job.masonry, wall) }
  }

  claim if succeeds { 0 <= exact.middle_joint(job.masonry) <= 300 }

  // Bricks and mortar: they match the measurement, and between them they fill the walls.
  claim if succeeds { result.bricks == exact.bricks(job, 0, 0) }
  claim if succeeds {
    outer_mortar(result) == exact.mortar(job.masonry, result.bricks)
  }

  claim if succeeds { result.bricks >= 0 and result.mortar >= 0 }
  claim if succeeds {
    exact.fills_walls(job.masonry, exact.area(job, 0, 0), result.bricks, outer_mortar(result))
  }

  // The inner leaf: it's measured and ordered as the outer one is, with its ties. None is smaller
  // than a block, once it's been shortened at its corners.
  claim if succeeds { has_right_cavity(job, result) }
  claim if succeeds and job.cavity is some(cavity) {
    every name, wall in job.walls {
      wall.length.units - exact_cavity.shortening(job, cavity, name) >= cavity.block.width.units
        and wall.height >= cavity.block.height
    }
  }

  // Materials: each has the fewest packs that cover it and its waste, and no cost is negative.
  claim if succeeds {
    materials.is_right_order(job.materials, result.bricks, result.mortar, result.materials)
  }

  claim if succeeds { materials.is_never_negative(result.materials) }

  // Charges: each is the measured count at the bricklayer's own rate.
  claim if succeeds { exact.is_right_labor(job, result.labor) }
  claim if succeeds { labor.has_right_blocks(job, result.labor) }

  // Extras for height: none lowers the price of a course, or earns on bricks that aren't there. Nor
  // does any begin partway up the first brick or block, as one in meters would.
  claim if succeeds { result.labor.at_height.all(line => line.charge.amount >= 0) }
  claim if succeeds {
    labor.has_nested_extras(result.labor.laying, result.labor.at_height)
  }

  claim if succeeds {
    every line in result.labor.at_height {
      line.above == 0 or line.above >= job.masonry.brick.height
    }
  }

  claim if succeeds and job.cavity is some(cavity) and result.labor.blocks is some(blocks) {
    every line in blocks.at_height { line.above == 0 or line.above >= cavity.block.height }
  }

  // The discount: it's the job's share of the charges, never negative and never more than they are.
  claim if succeeds { exact.is_right_discount(job, result.labor) }
  claim if succeeds {
    0 <= result.labor.discount.amount <= result.labor.discount.charges
  }

  // Totals: the lines add up, and the labor is never below the minimum day charge.
  claim if succeeds { labor.adds_up(result.labor, job.rates.minimum_day_charge) }
  claim if succeeds {
    result.total.units == result.materials.total.units + result.labor.total.units
  }

  buildable.check(job)
  outer = measure_leaf(job)
  var mortar = outer.mortar
  var inner_leaf: InnerLeaf? = none, for_cavity: CavityOrder? = none
  if job.cavity is some(cavity) {
    leaf = measure_inner_leaf(job, cavity)
    mortar = Liters.units(checked.plus(mortar.units, leaf.mortar.units))
    for_cavity = materials.order_for_cavity(cavity, leaf.blocks, leaf.ties)
    inner_leaf = leaf
  }

  order = job.materials.order(outer.bricks, mortar, for_cavity)
  work = labor.price(job)
  total = money.plus(order.total, work.total)

  // Every other reason for a refusal comes ahead of this one, and only the pricing can find that
  // the totals are too large.
  height_extras.check(job)

  // This counts the bricks' cuts, which takes the longest, so it waits until nothing can refuse the
  // job.
  walls = summarize_walls(job)
  Quote { walls, bricks: outer.bricks, inner_leaf, mortar, materials: order, labor: work, total }
}

// What one leaf takes, before waste. An inner leaf's bricks are its blocks.
data Quantities { bricks: Int, mortar: Liters }

fn measure_leaf(leaf: Job) -> Quantities {
  proved require faults.can_be_built(leaf)
  claim succeeds or fails :too_large
  claim if succeeds { 0 <= result.bricks == exact.bricks(leaf, 0, 0) }
  claim if succeeds {
    0 <= result.mortar.units == exact.mortar(leaf.masonry, result.bricks)
  }

  claim if succeeds {
    exact.fills_walls(leaf.masonry, exact.area(leaf, 0, 0), result.bricks, result.mortar.units)
  }

  bricks = measure.bricks(leaf, Scope {})
  proof exact.measured_quantities_fill_walls(leaf)
  Quantities { bricks, mortar: leaf.masonry.mortar_to_lay(bricks) }
}

fn measure_inner_leaf(job: Job, cavity: Cavity) -> InnerLeaf {
  proved require faults.can_be_built(job) and job.cavity == cavity
  claim succeeds or fails :too_large
  claim if succeeds { is_right_inner_leaf(job, cavity, result) }

  leaf = inner.leaf(job, cavity)
  proof trimmed_walls.leaf_has_area(job, cavity, leaf, 0, 0)
  proof exact_ties.leaf_has_ties(job, cavity, leaf)
  Quantities { bricks: blocks, mortar } = measure_leaf(leaf)
  InnerLeaf { walls: summarize_walls(leaf), blocks, ties: ties.count(leaf, cavity), mortar }
}

fn summarize_walls(job: Job) -> List<WallSummary> {
  proved require faults.can_be_built(job)
  claim succeeds and are_right_summaries(job, result)

  ends = corners.ends_by_wall(job)
  job.walls.map((name, wall) => WallSummary {
    name,
    courses: job.masonry.courses_to_reach(wall.height),
    built_height: Millimeters.units(job.masonry.built_height(wall.height)),
    cuts: cuts.count(job.masonry, wall, ends[name]),
  })
}

// Each wall is listed in the order in which it was entered, with the fewest courses that reach its
// height, and the height that those come to. This says nothing about its cuts.
spec fn are_right_summaries(job: Job, summaries: [WallSummary]) -> Bool {
  gauge = exact.gauge(job.masonry)
  summaries.size == job.walls.size and every at, wall in job.walls.entry_list() {
    summaries[at].name == wall.key
      and summaries[at].courses == wall.value.height.units.ceil_div(gauge)
      and summaries[at].built_height.units == summaries[at].courses * gauge
  }
}

spec fn outer_mortar(quote: Quote) -> Int {
  quote.mortar.units - (quote.inner_leaf?.mortar.units else 0)
}

// A quote has an inner leaf, and orders blocks and ties for it, just if the job has a cavity.
spec fn has_right_cavity(job: Job, quote: Quote) -> Bool {
  cavity = job.cavity else return quote.inner_leaf is none and quote.materials.cavity is none
  leaf = quote.inner_leaf else return false
  order = quote.materials.cavity else return false
  is_right_inner_leaf(job, cavity, leaf)
    and materials.is_right_for_cavity(cavity, leaf.blocks, leaf.ties, order)
    and order.blocks.packs.cost >= 0
    and order.ties.packs.cost >= 0
}

spec fn is_right_inner_leaf(job: Job, cavity: Cavity, leaf: InnerLeaf) -> Bool {
  blockwork = exact_cavity.blockwork(job, cavity)
  area = exact_cavity.area(job, cavity, 0, 0)
  are_right_summaries(exact_cavity.in_blocks(job, cavity), leaf.walls)
    and 0 <= leaf.blocks == exact_cavity.blocks(job, cavity, 0, 0)
    and 0 <= leaf.ties == exact_ties.ties(job, cavity)
    and 0 <= leaf.mortar.units == exact.mortar(blockwork, leaf.blocks)
    and exact.fills_walls(blockwork, area, leaf.blocks, leaf.mortar.units)
}
