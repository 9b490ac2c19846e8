// Rules that compare the quotes for two jobs. Each function quotes a job, adds one thing to it and
// quotes it again. Nothing calls them, since they're only here for their claims.
//
// A rule is its function's last expression, which is claimed to be true whenever both jobs are
// quoted. The `proof` lines only guide the prover, by the lemmas in two_quotes_lemmas.stet.
import ../cavity { Cavity }
import ../estimate { Quote, quote }
import ../job { Corner, Job, Opening, Wall }
import ../labor { Discount, HeightCharge, Labor }
import ../masonry { Masonry }
import ../materials
import ../rates { DiscountRate, HeightRate, Rates }
import ./exact
import ./exact_cavity
import ./faults

part two_quotes_lemmas

// --- Openings ---

// Any opening leaves less brickwork, and never takes more bricks. One that has room for a brick and
// the joints around it takes fewer.
pub fn every_opening_saves_bricks(job: Job, name: Text, opening: Opening) -> ProofOnly<Bool> {
  require job.walls.has(name)
  claim if succeeds { result }

  opened = with_opening(job, name, opening)
  (before, after) = (quote(job), quote(opened))
  spec inside = (opening.width.units - job.masonry.joints.perpend.units) * opening.height.units
  proof opening_saves_its_inside(job.masonry, job.walls[name], opened.walls[name], opening)
  proof less_area_takes_fewer_bricks(job, opened)
  proof_only(
    exact.area(opened, 0, 0) < exact.area(job, 0, 0)
      and after.bricks <= before.bricks
      and (inside < exact.brick_area(job.masonry) or after.bricks < before.bricks)
  )
}

// The same holds for blocks.
pub fn every_opening_saves_blocks(
  job: Job,
  cavity: Cavity,
  name: Text,
  opening: Opening,
) -> ProofOnly<Bool> {
  require job.cavity == cavity, job.walls.has(name)
  claim if succeeds { result }

  opened = with_opening(job, name, opening)
  (before, after) = (quote(job).inner_leaf, quote(opened).inner_leaf)
  spec masonry = exact_cavity.blockwork(job, cavity)
  spec inside = (opening.width.units - masonry.joints.perpend.units) * opening.height.units
  proof opening_saves_its_inside(masonry, job.walls[name], opened.walls[name], opening)
  proof less_area_takes_fewer_blocks(job, opened, cavity)
  proof_only(
    exact_cavity.area(opened, cavity, 0, 0) < exact_cavity.area(job, cavity, 0, 0)
      and before is some(had)
      and after is some(has)
      and has.blocks <= had.blocks
      and (inside < exact.brick_area(masonry) or has.blocks < had.blocks)
  )
}

// An opening that doesn't exceed the threshold takes nothing off the labor, in either leaf.
pub fn small_opening_keeps_labor(job: Job, name: Text, opening: Opening) -> Bool {
  require job.walls.has(name)
  require opening.width.units * opening.height.units <= job.rates.opening_threshold_m2.units
  claim if succeeds { result }

  opened = with_opening(job, name, opening)
  (before, after) = (quote(job).labor, quote(opened).labor)
  proof small_opening_keeps_paid_area(job, opened, name, opening)
  proof more_to_charge_never_lowers_labor(job, opened, before, after)
  after.laying.amount == before.laying.amount and after.total >= before.total
}

// --- Corners ---

// Joining two walls takes the corner off the brickwork exactly once, and never adds bricks.
pub fn corner_comes_off_once(job: Job, corner: Corner) -> ProofOnly<Bool> {
  claim if succeeds { result }

  joined = Job { ..job, corners: job.corners + [corner] }
  (before, after) = (quote(job), quote(joined))
  proof corner_comes_off_area(job, joined, corner)
  proof less_area_takes_fewer_bricks(job, joined)
  proof_only(
    exact.area(joined, 0, 0) == exact.area(job, 0, 0) - exact.corner_area(job, corner, 0)
      and after.bricks <= before.bricks
      and after.labor.corners.amount.units
        == before.labor.corners.amount.units + job.rates.per_corner.units
  )
}

// The same holds for blocks, apart from the strips by which the corner shortens its inner leaves.
pub fn inner_corner_comes_off_once(job: Job, cavity: Cavity, corner: Corner) -> ProofOnly<Bool> {
  require job.cavity == cavity
  claim if succeeds { result }

  joined = Job { ..job, corners: job.corners + [corner] }
  (before, after) = (quote(job).inner_leaf, quote(joined).inner_leaf)
  spec shared = exact.corner_area(exact_cavity.in_blocks(job, cavity), corner, 0)
  spec strips = exact_cavity.strips(joined, cavity, 0) - exact_cavity.strips(job, cavity, 0)
  proof corner_adds_strips(job, joined, cavity, corner)
  proof corner_comes_off_area(
    exact_cavity.in_blocks(job, cavity),
    exact_cavity.in_blocks(joined, cavity),
    corner,
  )
  proof less_area_takes_fewer_blocks(job, joined, cavity)
  proof_only(
    exact_cavity.area(joined, cavity, 0, 0)
        == exact_cavity.area(job, cavity, 0, 0) - strips - shared
      and before is some(had)
      and after is some(has)
      and has.blocks <= had.blocks
  )
}

// --- Extras for height ---

// One more extra for height, wherever it begins, never lowers the labor.
pub fn height_never_lowers_labor(job: Job, extra: HeightRate) -> Bool {
  claim if succeeds { result }

  var raised = job
  raised.rates.at_height.push(extra)
  (before, after) = (quote(job).labor, quote(raised).labor)

  // An extra changes no area, so the old charges stay as they were.
  proof same_walls_have_same_area(job, raised)
  proof more_to_charge_never_lowers_labor(job, raised, before, after)
  after.total >= before.total
}

// The same holds for blocks.
pub fn height_never_lowers_labor_for_blocks(job: Job, cavity: Cavity, extra: HeightRate) -> Bool {
  require job.cavity == cavity
  claim if succeeds { result }

  higher = Cavity { ..cavity, at_height: cavity.at_height + [extra] }
  raised = Job { ..job, cavity: copy higher }
  (before, after) = (quote(job).labor, quote(raised).labor)

  // An extra changes no area, so the old charges stay as they were.
  proof same_walls_have_same_area(job, raised)
  proof more_to_charge_never_lowers_labor(job, raised, before, after)
  after.total >= before.total
}

// --- A cavity ---

// A cavity never changes the bricks, their order or their labor, and never lowers the total.
pub fn cavity_only_adds(job: Job, cavity: Cavity) -> Bool {
  require job.cavity is none
  claim if succeeds { result }

  lined = Job { ..job, cavity }
  (before, after) = (quote(job), quote(lined))
  proof same_walls_have_same_area(job, lined)
  proof materials.more_never_costs_less(
    job.materials, before.bricks, before.mortar, after.mortar, before.materials, after.materials,
  )
  proof more_to_charge_never_lowers_labor(job, lined, before.labor, after.labor)
  after.bricks == before.bricks
    and after.materials.bricks == before.materials.bricks
    and after.labor.laying == before.labor.laying
    and after.total >= before.total
}

// --- A discount ---

// A larger discount never gives a higher total. It leaves the materials, the charges and the counts
// as they were, though this says nothing about the cuts.
pub fn discount_only_lowers_labor(job: Job, larger: DiscountRate) -> Bool {
  require larger >= job.rates.discount_percent
  claim if succeeds { result }

  cheaper = Job { ..job, rates: Rates { ..job.rates, discount_percent: larger } }
  (before, after) = (quote(job), quote(cheaper))
  proof same_walls_have_same_area(job, cheaper)
  prove after.mortar == before.mortar
  proof same_quantities_have_same_order(job, before, after)
  proof larger_discount_never_raises_labor(job, cheaper, before.labor, after.labor)
  after.bricks == before.bricks
    and after.inner_leaf?.blocks == before.inner_leaf?.blocks
    and after.inner_leaf?.ties == before.inner_leaf?.ties
    and after.mortar == before.mortar
    and after.materials == before.materials
    and after.labor.laying == before.labor.laying
    and after.labor.at_height == before.labor.at_height
    and after.labor.blocks == before.labor.blocks
    and after.labor.openings == before.labor.openings
    and after.labor.corners == before.labor.corners
    and after.total <= before.total
}
