// Compares the library's quotes and refusals with the slow model's, on generated jobs.
import ./bond { Bond }
import ./drawn_jobs {
  Draft, ExtraPlan, LiningPlan, Margin, Panes, Plan, Reject, draw, start_draft, to_job, with_panes,
}
import ./estimate { Quote, WallSummary }
import ./labor { HeightCharge }
import ./masonry { Area, Millimeters }
import ./materials { Percent }
import ./model { Drawing, Elevation, Hole, Unit, packs_for }
import ./problem { Problem }

fn expect_refused(rejects: [Reject]) {
  for reject in rejects {
    job = to_job(reject.drawing)
    match reject.reason {
      :exactly(reason) => {
        expect estimate.quote(job) fails problem and problem == reason
      }
      :bad_opening(wall, number) => {
        expect estimate.quote(job) fails Problem.bad_opening(named, at, _)
          and (named, at) == (wall, number)
      }
    }
  }
}

fn compare_walls(drawing: Drawing, walls: [WallSummary]) {
  expect walls.size == drawing.sides.size
  for side, wall in walls {
    expect wall.built_height == drawing.mm(drawing.built_height(side))
    expect wall.courses * drawing.gauge() == drawing.built_height(side)
    expect wall.cuts == drawing.cuts(side)
  }
}

// Returns the cents that the extras come to.
fn compare_extras(drawing: Drawing, threshold: Int, lines: [HeightCharge]) -> Int {
  expect lines.size == drawing.extras.size
  var total = 0
  for at, extra in drawing.extras {
    line = lines[at]
    higher = drawing.bricks(extra.above, threshold)
    cents = (higher * extra.cents_per_thousand).ceil_div(1000)
    expect line.above == drawing.mm(extra.above)
    expect (line.charge.count, line.charge.amount.units) == (higher, cents)
    total += cents
  }

  total
}

fn compare_with_model(plan: Plan, lining: LiningPlan? = none) {
  Draft { drawing, rejects } = draw(plan, lining)
  expect_refused(rejects)

  cell = drawing.cell_tenths
  var job = to_job(drawing)
  job.materials.bricks.pack_size = 10
  job.rates.opening_threshold_m2 = Area.units(plan.threshold * cell * cell)
  job.rates.minimum_day_charge = 100

  quote = estimate.quote(job)
  compare_walls(drawing, quote.walls)
  bricks = drawing.bricks(0, 0)
  expect quote.bricks == bricks

  laid = drawing.bricks(0, plan.threshold)
  openings = drawing.sides.sum(side => side.holes.size)
  corners = [0, 1, 2, 4][drawing.sides.size - 1]
  expect quote.labor.laying.count == laid
  expect (quote.labor.openings.count, quote.labor.corners.count) == (openings, corners)

  // These are in cents, at the prices in samples.tests.
  var materials = packs_for(bricks, 5, 10) * 30_000
  var labor = laid * 60 + openings * 2500 + corners * 3000
  labor += compare_extras(drawing, plan.threshold, quote.labor.at_height)

  var deciliters = drawing.deciliters(bricks)
  if drawing.lining is some(cavity) {
    leaf = drawing.inner_leaf(cavity)
    (some(measured), some(work)) =
      (quote.inner_leaf, quote.labor.blocks) else panic("the quote has no inner leaf")
    compare_walls(leaf, measured.walls)
    (blocks, ties) = (leaf.bricks(0, 0), leaf.ties(cavity))
    expect (measured.blocks, measured.ties) == (blocks, ties)

    deciliters += leaf.deciliters(blocks)
    materials += packs_for(blocks, 5, 72) * 13_000 + packs_for(ties, 10, 50) * 1450
    labor += leaf.bricks(0, plan.threshold) * 190
    labor += compare_extras(leaf, plan.threshold, work.at_height)
  }

  // A deciliter takes 30 g of cement.
  materials += packs_for(deciliters * 30, 10, 25_000) * 600
    + packs_for(deciliters * 150, 10, 850_000) * 5500
  expect quote.mortar.units == deciliters
  expect quote.materials.total.units == materials
  expect quote.total.units == materials + max(labor, 10_000)

  // The same job is quoted again, since a large discount would hide a mistake in the charges.
  job.rates.discount_percent = Percent.units(plan.discount)
  discounted = estimate.quote(job)
  off = labor * plan.discount / 1000
  expect discounted.labor.discount.amount.units == off
  expect discounted.total.units == materials + max(labor - off, 10_000)
  expect Quote { ..discounted, labor: quote.labor, total: quote.total } == quote
}

test "a quote agrees with the model, for any size of brick" (plan: Plan) {
  compare_with_model(plan)
}

test "a cavity wall's quote agrees with the model" (plan: Plan, lining: LiningPlan) {
  compare_with_model(plan, lining)
}

// Most real bricks have this shape, and few generated ones do.
test "a quote agrees with the model, where a header is exactly half a stretcher" (plan: Plan) {
  compare_with_model(Plan {
    ..plan,
    brick_length: 16 - plan.perpend,
    brick_width: 8 - plan.perpend,
  })
}

// Most generated bricks are too wide for headers.
test "a quote agrees with the model, where the brick is narrow enough for headers" (plan: Plan) {
  brick_width = max(plan.brick_width % (plan.brick_length / 2 + 1), 1)
  compare_with_model(Plan { ..plan, brick_width })
}

test "a quote agrees with the model, where openings touch to make other shapes" (
  plan: Plan,
  panes: Panes,
  is_solid: [Bool; 9],
) {
  compare_with_model(with_panes(plan, panes, is_solid))
}

test "a cavity wall's quote agrees with the model, where openings touch" (
  plan: Plan,
  panes: Panes,
  is_solid: [Bool; 9],
  lining: LiningPlan,
) {
  compare_with_model(with_panes(plan, panes, is_solid), lining)
}

// This doesn't rely on the model's measurement, so it holds the model to account too.
fn compare_whole_with_parts(plan: Plan, panes: Panes, to_end: Margin, lining: LiningPlan? = none) {
  parts = panes.holes(plan.perpend, plan.bed)
  width = 3 * plan.perpend + panes.columns.sum()
  whole = Hole { x: panes.x, y: panes.y, width, height: 3 * plan.bed + panes.tiers.sum() }
  wall = Elevation { length: panes.x + width + to_end, height: panes.wall_height(plan.bed) }
  halfway = ExtraPlan { above: wall.height / 2, cents_per_thousand: 10_000 }
  Draft { drawing, rejects } = draw(Plan { ..plan, extras: [halfway] }, lining)
  expect_refused(rejects)

  quotes = [[whole], parts].map(holes => {
    var alone = Draft { drawing: Drawing { ..drawing, sides: [Elevation { ..wall, holes }] } }
    alone.mend_walls()
    expect_refused(alone.rejects)
    var job = to_job(alone.drawing)
    job.rates.opening_threshold_m2 = 0
    estimate.quote(job)
  })

  (once, divided) = (quotes[0], quotes[1])
  expect (divided.bricks, divided.mortar) == (once.bricks, once.mortar)
  expect divided.walls == once.walls
  expect divided.labor.laying == once.labor.laying
  expect divided.labor.at_height == once.labor.at_height
  expect divided.inner_leaf == once.inner_leaf
  expect divided.materials == once.materials
  expect divided.labor.blocks == once.labor.blocks
}

test "an opening has the same bricks and cuts, whether it's entered whole or in parts" (
  plan: Plan,
  panes: Panes,
  to_end: Margin,
) {
  compare_whole_with_parts(plan, panes, to_end)
}

test "an opening has the same blocks and ties, whether it's entered whole or in parts" (
  plan: Plan,
  panes: Panes,
  to_end: Margin,
  lining: LiningPlan,
) {
  compare_whole_with_parts(plan, panes, to_end, lining)
}

// These are on a grid of 2.5 mm, with joints of 10 mm.
fn real_unit(length: Millimeters, width: Millimeters, height: Millimeters) -> Unit {
  Unit {
    length: length.units / 25,
    width: width.units / 25,
    height: height.units / 25,
    perpend: 4,
    bed: 4,
  }
}

test "real bricks and blocks are cut as in the model, wherever a wall or an opening ends" {
  brick = each(
    real_unit(215, 102.5, 65),
    real_unit(215, 107.5, 65),
    real_unit(290, 90, 90),
    real_unit(440, 100, 215),
    real_unit(440, 140, 215),
    real_unit(440, 215, 215),
  )

  var draft = start_draft(25, each(Bond.all), brick)
  draft.mend_brick()
  expect_refused(draft.rejects)

  var drawing = draft.drawing
  (pitch, gauge) = (drawing.pitch(), drawing.gauge())

  // The longest pattern repeats after three and a half stretchers.
  for shift in 0..pitch * 7 / 2 {
    window = Hole { x: pitch + shift, y: gauge / 2, width: pitch, height: 3 * gauge }
    drawing.sides = [
      Elevation { length: pitch + shift, height: 4 * gauge },
      Elevation { length: 7 * pitch, height: 4 * gauge, holes: [window] },
      Elevation { length: pitch + shift, height: 2 * gauge },
    ]

    cuts = estimate.quote(to_job(drawing)).walls.map(wall => wall.cuts)
    expect cuts == [drawing.cuts(0), drawing.cuts(1), drawing.cuts(2)]
  }
}
