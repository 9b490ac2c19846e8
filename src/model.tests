// Compares whole quotes with a slow model, which draws the walls on a grid, counts the cells, and
// lays each course out brick by brick. It calls none of the library's arithmetic.
import ./bond { Bond }
import ./cavity { Cavity, TieRate }
import ./estimate { Quote, WallSummary }
import ./job { Job, Opening, Wall }
import ./labor { HeightCharge }
import ./masonry { Area, Brick, Distance, Joints, Masonry, Millimeters }
import ./materials { Percent }
import ./money { Money }
import ./problem { Problem }
import ./rates { HeightRate }
import ./samples { corner, joined, standard_cavity }

// The sizes that are generated. Every length in the model is in cells.
type Span = Int where 0 <= it <= 70
type Place = Int where 0 <= it <= 50
type Rise = Int where 0 <= it <= 18
type GapHeight = Int where 1 <= it <= 19
type Extent = Int where 1 <= it <= 24
type Height = Int where 1 <= it <= 29
type Thickness = Int where 1 <= it <= 6
type Joint = Int where 0 <= it <= 3

// A discount is in tenths of a percent.
type PerMille = Int where 0 <= it <= 1000

data Gap { x: Place, y: Rise, width: Extent, height: GapHeight }
data Side { height: Height, gaps: List<Gap> }

// Extras for height come in any order, and may begin at the same height, or above every wall.
data ExtraPlan { above: Place, cents_per_thousand: u16 }
type Extras = List<ExtraPlan> where it.size <= 4

// The side of a cell. On the finer grid, a quarter of a brick can fall between two tenths.
table Grid   | tenths: Int {
  centimeter | 100
  tenth      | 1
}

// Up to four walls that go around a rectangle, whose width and depth are given on the inside.
data Plan {
  grid: Grid,
  bond: Bond,
  brick_length: Extent,
  brick_width: Extent,
  brick_height: Thickness,
  perpend: Joint,
  bed: Joint,
  width: Span,
  depth: Span,
  first: Side,
  others: [Side?; 3],
  extras: Extras,
  threshold: Place,
  discount: PerMille,
}

// A cavity and the blocks behind it. It's only drawn in centimeters, since the narrowest would be
// 250 cells on the finer grid. The rates for ties are in tenths.
type CavityWidth = Int where 3 <= it <= 30

data LiningPlan {
  width: CavityWidth,
  block_length: Extent,
  block_width: Extent,
  block_height: Extent,
  ties_per_m2: u16,
  ties_per_jamb_m: u16,
  extras: Extras,
}

// What's drawn has no limits on its sizes, so that a real brick fits on a fine grid.
data Unit { length: Int, width: Int, height: Int, perpend: Int, bed: Int }
data Hole { x: Int, y: Int, width: Int, height: Int }
data Elevation { length: Int, height: Int, holes: List<Hole> = [] }
data Extra { above: Int, cents_per_thousand: Int }

// A cavity and the blocks behind it. The rates for ties are in tenths.
data Lining { width: Int, block: Unit, ties_per_m2: Int, ties_per_jamb_m: Int, extras: List<Extra> }

data Drawing {
  cell_tenths: Int,
  bond: Bond,
  brick: Unit,
  sides: List<Elevation> = [],
  extras: List<Extra> = [],
  lining: Lining? = none,
}

fn Drawing.leaves(self) -> Int {
  if @bond is :stretcher { 1 } else { 2 }
}

fn Drawing.thickness(self) -> Int {
  if @bond is :stretcher { @brick.width } else { @brick.length }
}

fn Drawing.whole_thickness(self) -> Int {
  @thickness() + (@lining.map(lining => lining.width + lining.block.width) else 0)
}

fn Drawing.pitch(self) -> Int { @brick.length + @brick.perpend }
fn Drawing.gauge(self) -> Int { @brick.height + @brick.bed }

fn Drawing.built_height(self, side: Int) -> Int {
  var height = 0
  while height < @sides[side].height { height += @gauge() }
  height
}

// Whether another wall meets the start (-1) or the end (1) of this one at the height y.
fn Drawing.meets(self, side: Int, direction: Int, y: Int) -> Bool {
  other = if @sides.size == 4 { (side + direction + 4) % 4 } else { side + direction }
  0 <= other < @sides.size and y < @built_height(other)
}

// Anything over the wall's entered height is like the row at its top.
fn Drawing.is_open(self, side: Int, hole: Hole, x: Int, y: Int) -> Bool {
  row = min(y, @sides[side].height - 1)
  hole.x <= x < hole.x + hole.width and hole.y <= row < hole.y + hole.height
}

// Headers need a brick whose length is from twice its width to 30 mm over that.
fn Drawing.is_brick_too_wide(self) -> Bool {
  @leaves() == 2 and @brick.width + @brick.width > @brick.length
}

fn Drawing.is_brick_too_narrow(self) -> Bool {
  @leaves() == 2 and @mm(@brick.length - @brick.width - @brick.width) > 30
}

fn Elevation.is_smaller_than(self, unit: Unit) -> Bool {
  @length < unit.width or @height < unit.height
}

fn Extra.is_too_low(self, unit: Unit) -> Bool { 0 < @above < unit.height }

fn Drawing.fits(self, side: Int, hole: Hole) -> Bool {
  wall = @sides[side]
  for x in hole.x..hole.x + hole.width {
    for y in hole.y..hole.y + hole.height {
      level = if @lining is none { y } else { 0 }
      if x >= wall.length or y >= wall.height { return false }
      if x < @whole_thickness() and @meets(side, -1, level) { return false }
      if x >= wall.length - @whole_thickness() and @meets(side, 1, level) { return false }
      if wall.holes.any(other => @is_open(side, other, x, y)) { return false }
    }
  }

  hole.width > @brick.perpend and hole.height > @brick.bed
}

// Draws each layer from above, where the cells of a corner are the same cells for both its walls.
fn Drawing.bricks(self, above: Int, threshold: Int) -> Int {
  joint = @brick.perpend
  right = @sides[0].length + joint - 1
  back = (@sides.get(1)?.length else @thickness()) + joint - 1
  var cells = 0
  for y in 0..(@sides.map(wall => wall.height).max() else 0) + @gauge() {
    if y - y % @gauge() + @gauge() <= above { continue }
    var layer = List.filled((right + 1) * (back + 1), false)
    for side, wall in @sides {
      if y >= @built_height(side) { continue }
      holes = wall.holes.filter(hole => hole.width * hole.height > threshold)
      for x in 0..wall.length + joint {
        // A cell is measured if it's wall, or the joint that would follow wall.
        var is_measured = false
        for at in max(x - joint, 0)..=min(x, wall.length - 1) {
          if not holes.any(hole => @is_open(side, hole, at, y)) { is_measured = true }
        }

        if not is_measured { continue }

        for z in 0..@thickness() + joint {
          (across, up) = [(x, z), (right - z, x), (right - x, back - z), (z, back - x)][side]
          layer[across * (back + 1) + up] = true
        }
      }
    }

    cells += layer.count(is_filled => is_filled)
  }

  // The cells behind the face of one stretcher have a brick for each leaf.
  (cells * @leaves()).ceil_div(@pitch() * @gauge() * (@thickness() + joint))
}

// Each course of a bond is where its first brick begins, and the lengths that repeat from there.
// They're in quarters of a stretcher with its joint.
fn pattern(bond: Bond) -> List<(Int, List<Int>)> {
  match bond {
    :stretcher => [(0, [4]), (-2, [4])]
    :english => [(0, [4]), (-1, [2])]
    :flemish => [(0, [4, 2]), (-3, [4, 2])]
    :english_garden_wall => [(0, [4]), (-2, [4]), (0, [4]), (-1, [2])]
    :flemish_garden_wall => [(0, [4, 4, 4, 2]), (-3, [4, 4, 2, 4])]
  }
}

// A brick's place in its course, with its joint. This is in quarters of a cell, so that it's exact.
data Slot { from: Int, to: Int, bricks: Int }

fn Drawing.slots(self, side: Int, course: Int) -> List<Slot> {
  courses = pattern(@bond)
  (start, lengths) = courses[course % courses.size]
  var slots = List<Slot>(), from = start * @pitch()
  while from < 4 * @sides[side].length {
    quarters = lengths[slots.size % lengths.size]
    to = from + quarters * @pitch()
    slots.push(Slot { from, to, bricks: if quarters == 4 { @leaves() } else { 1 } })
    from = to
  }

  slots
}

// The unbroken stretches of cells that are marked, each from its first cell to just past its last.
fn stretches(cells: [Bool]) -> List<(Int, Int)> {
  var found = List<(Int, Int)>(), from = 0
  for x in 0..=cells.size {
    if x < cells.size and cells[x] { continue }
    if x > from { found.push((from, x)) }
    from = x + 1
  }

  found
}

fn Drawing.cuts(self, side: Int) -> Int {
  joint = @brick.perpend
  var cuts = 0
  for course in 0..@built_height(side) / @gauge() {
    // For each cell along the course, how many rows of its bricks are open.
    var open_rows = List.filled(@sides[side].length, 0)
    for hole in @sides[side].holes {
      for y in course * @gauge() + @brick.bed..(course + 1) * @gauge() {
        if not @is_open(side, hole, hole.x, y) { continue }
        for x in hole.x..hole.x + hole.width { open_rows[x] += 1 }
      }
    }

    for (from, to) in stretches(open_rows.map(rows => 0 < rows < @brick.height)) {
      for slot in @slots(side, course) {
        if 4 * from < slot.to - 4 * joint and slot.from < 4 * to { cuts += slot.bricks }
      }
    }

    for (from, to) in stretches(open_rows.map(rows => rows < @brick.height)) {
      if to - from > joint {
        cuts += @cuts_in_run(side, course, 4 * from, 4 * (to + joint))
      }
    }
  }

  cuts
}

// Like a slot, the run is in quarters of a cell, and has a joint after it.
fn Drawing.cuts_in_run(self, side: Int, course: Int, start: Int, end: Int) -> Int {
  joint = 4 * @brick.perpend
  header = 4 * @brick.width + joint
  wall_end = 4 * @sides[side].length + joint
  y = course * @gauge()
  laid = @slots(side, course).filter(slot => slot.to > start + joint and slot.from < end - joint)
  var cuts = 0
  for at, slot in laid {
    left = if at == 0 { start } else { slot.from }
    right = if at == laid.size - 1 { end } else { slot.to }

    // What's laid here is the slot less its joint, and the joints make up a piece that's no longer.
    if right - left - joint <= joint { continue }

    is_at_corner = (left == 0 and @meets(side, -1, y)) or (right == wall_end and @meets(side, 1, y))
    is_header = (right - left - header).abs() <= joint and (@leaves() == 2 or is_at_corner)
    if right - left >= slot.to - slot.from - joint or is_header { continue }
    cuts += if right - left < header { 1 } else { slot.bricks }
  }

  cuts
}

// Keeps the columns of each wall that are clear of the outer leaf and the cavity around its
// corners.
fn Drawing.inner_leaf(self, lining: Lining) -> Drawing {
  var leaf = Drawing {
    cell_tenths: @cell_tenths,
    bond: :stretcher,
    brick: lining.block,
    extras: lining.extras,
  }

  for side, wall in @sides {
    var columns = List<Int>()
    for x in 0..wall.length {
      if @meets(side, -1, 0) and x < @thickness() + lining.width { continue }
      if @meets(side, 1, 0) and wall.length - 1 - x < @thickness() + lining.width { continue }
      columns.push(x)
    }

    holes = wall.holes.map(hole => Hole {
      ..hole,
      x: columns.find(hole.x) else panic("an opening goes through both leaves"),
    })

    leaf.sides.push(Elevation { length: columns.size, height: wall.height, holes })
  }

  leaf
}

// Counts an inner leaf's solid cells, and the upright edges that have a solid cell on just one
// side.
fn Drawing.ties(self, lining: Lining) -> Int {
  var cells = 0, edges = 0
  for side, wall in @sides {
    for y in 0..wall.height {
      row = List.filled_by(wall.length, x => wall.holes.any(hole => @is_open(side, hole, x, y)))
      cells += row.count(is_open => not is_open)
      for x in 1..wall.length { edges += Int(row[x - 1] != row[x]) }
    }
  }

  (cells * lining.ties_per_m2 + 100 * edges * lining.ties_per_jamb_m).ceil_div(10 * 100 * 100)
}

fn Drawing.rates(self, extras: [Extra]) -> List<HeightRate> {
  extras.map(extra => HeightRate {
    above: @mm(extra.above),
    extra_per_thousand: Money.units(extra.cents_per_thousand),
  })
}

fn Drawing.mm(self, cells: Int) -> Millimeters { Millimeters.units(cells * @cell_tenths) }

fn Drawing.brick_of(self, unit: Unit) -> Brick {
  Brick { length: @mm(unit.length), width: @mm(unit.width), height: @mm(unit.height) }
}

fn Drawing.job(self) -> Job {
  var walls = List<Wall>()
  for wall in @sides {
    openings = wall.holes.map(hole => Opening {
      from_start: @mm(hole.x),
      sill: @mm(hole.y),
      width: @mm(hole.width),
      height: @mm(hole.height),
    })

    walls.push(Wall { length: @mm(wall.length), height: @mm(wall.height), openings })
  }

  var job = joined(walls)
  if walls.size == 4 { job.corners.push(corner("d", "a")) }
  job.masonry = Masonry {
    brick: @brick_of(@brick),
    joints: Joints { bed: @mm(@brick.bed), perpend: @mm(@brick.perpend) },
    bond: @bond,
  }

  job.rates.at_height = @rates(@extras)
  job.cavity = @lining.map(lining => Cavity {
    ..standard_cavity(),
    width: @mm(lining.width),
    block: @brick_of(lining.block),
    ties_per_m2: TieRate.units(lining.ties_per_m2),
    ties_per_jamb_m: TieRate.units(lining.ties_per_jamb_m),
    at_height: @rates(lining.extras),
  })

  job
}

fn draw_extras(extras: [ExtraPlan]) -> List<Extra> {
  extras.map(extra => Extra { above: extra.above, cents_per_thousand: extra.cents_per_thousand })
}

// The blocks are laid with the same joints as `brick`.
fn draw_lining(plan: LiningPlan, brick: Unit) -> Lining {
  Lining {
    width: plan.width,
    block: Unit {
      ..brick,
      length: plan.block_length,
      width: plan.block_width,
      height: plan.block_height,
    },
    ties_per_m2: plan.ties_per_m2,
    ties_per_jamb_m: plan.ties_per_jamb_m,
    extras: draw_extras(plan.extras),
  }
}

// A drawing on its way to one that can be quoted. Each time that the model finds a fault in it, a
// copy is set aside as a reject, and then the fault is mended.
data Draft { drawing: Drawing, rejects: List<Reject> = [] }

// A drawing that the library has to refuse, and the reason that it has to give.
data Reject { drawing: Drawing, reason: Reason }

// The model knows that an opening doesn't fit, but not which of its faults comes first.
type Reason = exactly(Problem) | bad_opening(wall: Text, number: Int)

fn Draft.set_aside(edit self, take reason: Reason) {
  @rejects.push(Reject { drawing: @drawing, reason })
}

fn wall_name(side: Int) -> Text { ["a", "b", "c", "d"][side] }

// Each step depends on those before it, such as a wall's length on the bond's thickness.
fn draw(plan: Plan, lining: LiningPlan?) -> Draft {
  brick = Unit {
    length: plan.brick_length,
    width: plan.brick_width,
    height: plan.brick_height,
    perpend: plan.perpend,
    bed: plan.bed,
  }

  grid = if lining is none { plan.grid } else { Grid.centimeter }
  var draft = start_draft(grid.tenths, plan.bond, brick)
  draft.drawing.extras = draw_extras(plan.extras)
  draft.drawing.lining = lining.map(planned => draw_lining(planned, brick))
  draft.mend_brick()

  sides = [plan.first] + plan.others.filter_map(side => side)
  draft.drawing.sides = List.filled_by(sides.size, side => {
    inside = if side % 2 == 0 { plan.width } else { plan.depth }
    length = 2 * draft.drawing.whole_thickness() + plan.perpend + inside
    Elevation { length, height: sides[side].height }
  })

  draft.mend_walls()
  for side, wall in sides {
    for gap in wall.gaps { draft.try_gap(side, gap) }
  }

  draft.mend_extras()
  draft
}

// It has one wall to begin with, since a job with none is refused for that, whatever its brick.
fn start_draft(cell_tenths: Int, bond: Bond, brick: Unit) -> Draft {
  sides: List<Elevation> = [Elevation { length: 50, height: 10 }]
  Draft { drawing: Drawing { cell_tenths, bond, brick, sides } }
}

// Lays a brick that's too wide for headers in stretcher bond, and widens one that's too narrow.
fn Draft.mend_brick(edit self) {
  if @drawing.is_brick_too_wide() {
    @set_aside(:exactly(:brick_too_wide))
    @drawing.bond = :stretcher
  }

  while @drawing.is_brick_too_narrow() {
    @set_aside(:exactly(:brick_too_narrow))
    @drawing.brick.width += 1
  }
}

// Enlarges each wall that's smaller than a brick's end, or a block's.
fn Draft.mend_walls(edit self) {
  (brick, block) = (@drawing.brick, @drawing.lining?.block)
  for side in 0..@drawing.sides.size {
    @mend_wall(side, brick, :smaller_than_brick(wall_name(side)))
    if block is some(unit) { @mend_wall(side, unit, :smaller_than_block(wall_name(side))) }
  }
}

fn Draft.mend_wall(edit self, side: Int, unit: Unit, problem: Problem) {
  if not @drawing.sides[side].is_smaller_than(unit) { return }
  @set_aside(:exactly(problem))
  edit wall = @drawing.sides[side]
  wall.length = max(wall.length, unit.width)
  wall.height = max(wall.height, unit.height)
}

// Makes a hole for the gap, and takes it out again if it doesn't fit.
fn Draft.try_gap(edit self, side: Int, gap: Gap) {
  // Few gaps would clear the corner of a cavity wall, so they're moved up to just short of that.
  is_moved = @drawing.lining is not none and @drawing.meets(side, -1, 0)
  shift = if is_moved { @drawing.whole_thickness() - 1 } else { 0 }
  hole = Hole { x: shift + gap.x, y: gap.y, width: gap.width, height: gap.height }
  fits = @drawing.fits(side, hole)
  @drawing.sides[side].holes.push(hole)
  if not fits {
    @set_aside(:bad_opening(wall_name(side), @drawing.sides[side].holes.size))
    _ = @drawing.sides[side].holes.pop()
  }
}

// Raises the extras that begin too low for the brick, and then those for the block.
fn Draft.mend_extras(edit self) {
  if @drawing.extras.any(extra => extra.is_too_low(@drawing.brick)) {
    @set_aside(:exactly(:extra_lower_than_brick))
    @drawing.extras = raised(@drawing.extras, @drawing.brick)
  }

  lining = @drawing.lining else return
  if lining.extras.any(extra => extra.is_too_low(lining.block)) {
    @set_aside(:exactly(:extra_lower_than_block))
    @drawing.lining = Lining { ..lining, extras: raised(lining.extras, lining.block) }
  }
}

fn raised(extras: [Extra], unit: Unit) -> List<Extra> {
  extras.map(extra => Extra {
    ..extra,
    above: if extra.is_too_low(unit) { unit.height } else { extra.above },
  })
}

// Buys one pack at a time, until there's enough with the waste.
fn packs_for(amount: Int, waste_percent: Int, pack: Int) -> Int {
  var packs = 0
  while packs * pack * 100 < amount * (100 + waste_percent) { packs += 1 }
  packs
}

fn expect_refused(rejects: [Reject]) {
  for reject in rejects {
    job = reject.drawing.job()
    match reject.reason {
      :exactly(reason) => {
        expect estimate.quote(job) fails problem and problem == reason
      }
      :bad_opening(wall, number) => {
        expect estimate.quote(job) fails Problem.bad_opening(named, at, _)
          and (named, at) == (wall, number)
      }
    }
  }
}

fn Drawing.compare_walls(self, walls: [WallSummary]) {
  expect walls.size == @sides.size
  for side, wall in walls {
    expect wall.built_height == @mm(@built_height(side))
    expect wall.courses * @gauge() == @built_height(side)
    expect wall.cuts == @cuts(side)
  }
}

fn Drawing.deciliters(self, bricks: Int) -> Int {
  // These are the cells behind the face of one stretcher. A deciliter has 100 cubic centimeters.
  clay = @brick.length * @brick.width * @brick.height * @leaves()
  space = @pitch() * @gauge() * @thickness()
  (bricks * (space - clay)).ceil_div(100 * (100 / @cell_tenths).pow(3) * @leaves())
}

// Returns the cents that the extras come to.
fn Drawing.compare_extras(self, threshold: Int, lines: [HeightCharge]) -> Int {
  expect lines.size == @extras.size
  var total = 0
  for at, extra in @extras {
    line = lines[at]
    higher = @bricks(extra.above, threshold)
    cents = (higher * extra.cents_per_thousand).ceil_div(1000)
    expect line.above == @mm(extra.above)
    expect (line.charge.count, line.charge.amount.units) == (higher, cents)
    total += cents
  }

  total
}

fn compare_with_model(plan: Plan, lining: LiningPlan? = none) {
  Draft { drawing, rejects } = draw(plan, lining)
  expect_refused(rejects)

  cell = drawing.cell_tenths
  var job = drawing.job()
  job.materials.bricks.pack_size = 10
  job.rates.opening_threshold_m2 = Area.units(plan.threshold * cell * cell)
  job.rates.minimum_day_charge = 100

  quote = estimate.quote(job)
  drawing.compare_walls(quote.walls)
  bricks = drawing.bricks(0, 0)
  expect quote.bricks == bricks

  laid = drawing.bricks(0, plan.threshold)
  openings = drawing.sides.sum(side => side.holes.size)
  corners = [0, 1, 2, 4][drawing.sides.size - 1]
  expect quote.labor.laying.count == laid
  expect (quote.labor.openings.count, quote.labor.corners.count) == (openings, corners)

  // These are in cents, at the prices in samples.tests.
  var materials = packs_for(bricks, 5, 10) * 30_000
  var labor = laid * 60 + openings * 2500 + corners * 3000
  labor += drawing.compare_extras(plan.threshold, quote.labor.at_height)

  var deciliters = drawing.deciliters(bricks)
  if drawing.lining is some(cavity) {
    leaf = drawing.inner_leaf(cavity)
    (some(measured), some(work)) =
      (quote.inner_leaf, quote.labor.blocks) else panic("the quote has no inner leaf")
    leaf.compare_walls(measured.walls)
    (blocks, ties) = (leaf.bricks(0, 0), leaf.ties(cavity))
    expect (measured.blocks, measured.ties) == (blocks, ties)

    deciliters += leaf.deciliters(blocks)
    materials += packs_for(blocks, 5, 72) * 13_000 + packs_for(ties, 10, 50) * 1450
    labor += leaf.bricks(0, plan.threshold) * 190
    labor += leaf.compare_extras(plan.threshold, work.at_height)
  }

  // A deciliter takes 30 g of cement.
  materials += packs_for(deciliters * 30, 10, 25_000) * 600
    + packs_for(deciliters * 150, 10, 850_000) * 5500
  expect quote.mortar.units == deciliters
  expect quote.materials.total.units == materials
  expect quote.total.units == materials + max(labor, 10_000)

  // The same job is quoted again, since a large discount would hide a mistake in the charges.
  job.rates.discount_percent = Percent.units(plan.discount)
  discounted = estimate.quote(job)
  off = labor * plan.discount / 1000
  expect discounted.labor.discount.amount.units == off
  expect discounted.total.units == materials + max(labor - off, 10_000)
  expect Quote { ..discounted, labor: quote.labor, total: quote.total } == quote
}

test "a quote agrees with the model, for any size of brick" (plan: Plan) {
  compare_with_model(plan)
}

test "a cavity wall's quote agrees with the model" (plan: Plan, lining: LiningPlan) {
  compare_with_model(plan, lining)
}

// Most real bricks have this shape, and few generated ones do.
test "a quote agrees with the model, where a header is exactly half a stretcher" (plan: Plan) {
  compare_with_model(Plan {
    ..plan,
    brick_length: 16 - plan.perpend,
    brick_width: 8 - plan.perpend,
  })
}

// Most generated bricks are too wide for headers.
test "a quote agrees with the model, where the brick is narrow enough for headers" (plan: Plan) {
  brick_width = max(plan.brick_width % (plan.brick_length / 2 + 1), 1)
  compare_with_model(Plan { ..plan, brick_width })
}

type Margin = Int where 0 <= it <= 4
type Column = Int where 1 <= it <= 8
type Tier = Int where 1 <= it <= 4

// A rectangle that's divided into nine panes. Few generated gaps touch, and all of these do.
data Panes { x: Margin, y: Margin, headroom: Margin, columns: [Column; 3], tiers: [Tier; 3] }

fn Panes.holes(self, perpend: Int, bed: Int) -> List<Hole> {
  var holes = List<Hole>(), y: Int = @y
  for tier in @tiers {
    var x: Int = @x
    for column in @columns {
      holes.push(Hole { x, y, width: perpend + column, height: bed + tier })
      x += perpend + column
    }

    y += bed + tier
  }

  holes
}

fn Panes.wall_height(self, bed: Int) -> Int { @y + 3 * bed + @tiers.sum() + @headroom }

fn with_panes(plan: Plan, panes: Panes, is_solid: [Bool; 9]) -> Plan {
  var gaps = List<Gap>()
  for at, hole in panes.holes(plan.perpend, plan.bed) {
    if not is_solid[at] {
      gaps.push(Gap { x: hole.x, y: hole.y, width: hole.width, height: hole.height })
    }
  }

  first = Side { height: panes.wall_height(plan.bed), gaps }
  Plan { ..plan, width: 40, first }
}

test "a quote agrees with the model, where openings touch to make other shapes" (
  plan: Plan,
  panes: Panes,
  is_solid: [Bool; 9],
) {
  compare_with_model(with_panes(plan, panes, is_solid))
}

test "a cavity wall's quote agrees with the model, where openings touch" (
  plan: Plan,
  panes: Panes,
  is_solid: [Bool; 9],
  lining: LiningPlan,
) {
  compare_with_model(with_panes(plan, panes, is_solid), lining)
}

// This doesn't rely on the model's measurement, so it holds the model to account too.
fn compare_whole_with_parts(plan: Plan, panes: Panes, to_end: Margin, lining: LiningPlan? = none) {
  parts = panes.holes(plan.perpend, plan.bed)
  width = 3 * plan.perpend + panes.columns.sum()
  whole = Hole { x: panes.x, y: panes.y, width, height: 3 * plan.bed + panes.tiers.sum() }
  wall = Elevation { length: panes.x + width + to_end, height: panes.wall_height(plan.bed) }
  halfway = ExtraPlan { above: wall.height / 2, cents_per_thousand: 10_000 }
  Draft { drawing, rejects } = draw(Plan { ..plan, extras: [halfway] }, lining)
  expect_refused(rejects)

  quotes = [[whole], parts].map(holes => {
    var alone = Draft { drawing: Drawing { ..drawing, sides: [Elevation { ..wall, holes }] } }
    alone.mend_walls()
    expect_refused(alone.rejects)
    var job = alone.drawing.job()
    job.rates.opening_threshold_m2 = 0
    estimate.quote(job)
  })

  (once, divided) = (quotes[0], quotes[1])
  expect (divided.bricks, divided.mortar) == (once.bricks, once.mortar)
  expect divided.walls == once.walls
  expect divided.labor.laying == once.labor.laying
  expect divided.labor.at_height == once.labor.at_height
  expect divided.inner_leaf == once.inner_leaf
  expect divided.materials == once.materials
  expect divided.labor.blocks == once.labor.blocks
}

test "an opening has the same bricks and cuts, whether it's entered whole or in parts" (
  plan: Plan,
  panes: Panes,
  to_end: Margin,
) {
  compare_whole_with_parts(plan, panes, to_end)
}

test "an opening has the same blocks and ties, whether it's entered whole or in parts" (
  plan: Plan,
  panes: Panes,
  to_end: Margin,
  lining: LiningPlan,
) {
  compare_whole_with_parts(plan, panes, to_end, lining)
}

// These are on a grid of 2.5 mm, with joints of 10 mm.
fn real_unit(length: Millimeters, width: Millimeters, height: Millimeters) -> Unit {
  Unit {
    length: length.units / 25,
    width: width.units / 25,
    height: height.units / 25,
    perpend: 4,
    bed: 4,
  }
}

test "real bricks and blocks are cut as in the model, wherever a wall or an opening ends" {
  brick = each(
    real_unit(215, 102.5, 65),
    real_unit(215, 107.5, 65),
    real_unit(290, 90, 90),
    real_unit(440, 100, 215),
    real_unit(440, 140, 215),
    real_unit(440, 215, 215),
  )

  var draft = start_draft(25, each(Bond.all), brick)
  draft.mend_brick()
  expect_refused(draft.rejects)

  var drawing = draft.drawing
  (pitch, gauge) = (drawing.pitch(), drawing.gauge())

  // The longest pattern repeats after three and a half stretchers.
  for shift in 0..pitch * 7 / 2 {
    window = Hole { x: pitch + shift, y: gauge / 2, width: pitch, height: 3 * gauge }
    drawing.sides = [
      Elevation { length: pitch + shift, height: 4 * gauge },
      Elevation { length: 7 * pitch, height: 4 * gauge, holes: [window] },
      Elevation { length: pitch + shift, height: 2 * gauge },
    ]

    cuts = estimate.quote(drawing.job()).walls.map(wall => wall.cuts)
    expect cuts == [drawing.cuts(0), drawing.cuts(1), drawing.cuts(2)]
  }
}
