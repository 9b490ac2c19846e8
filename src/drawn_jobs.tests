// Turns a generated plan into a drawing for the slow model, and a drawing into a job for the
// library. Nothing here quotes a job or checks an answer.
import ./bond { Bond }
import ./cavity { Cavity, TieRate }
import ./job { Job, Opening, Wall }
import ./masonry { Brick, Joints, Masonry }
import ./model { Drawing, Elevation, Extra, Hole, Lining, Unit }
import ./money { Money }
import ./problem { Problem }
import ./rates { HeightRate }
import ./samples { corner, joined, standard_cavity }

// --- What is generated ---

// Every length is in cells.
type Span = Int where 0 <= it <= 70
type Place = Int where 0 <= it <= 50
type Rise = Int where 0 <= it <= 18
type GapHeight = Int where 1 <= it <= 19
type Extent = Int where 1 <= it <= 24
type Height = Int where 1 <= it <= 29
type Thickness = Int where 1 <= it <= 6
type Joint = Int where 0 <= it <= 3

// A discount is in tenths of a percent.
type PerMille = Int where 0 <= it <= 1000

pub data Gap { x: Place, y: Rise, width: Extent, height: GapHeight }
pub data Side { height: Height, gaps: List<Gap> }

// Extras for height come in any order, and may begin at the same height, or above every wall.
pub data ExtraPlan { above: Place, cents_per_thousand: u16 }
type Extras = List<ExtraPlan> where it.size <= 4

// The side of a cell. On the finer grid, a quarter of a brick can fall between two tenths.
pub table Grid | tenths: Int {
  centimeter   | 100
  tenth        | 1
}

// Up to four walls that go around a rectangle, whose width and depth are given on the inside.
pub data Plan {
  grid: Grid,
  bond: Bond,
  brick_length: Extent,
  brick_width: Extent,
  brick_height: Thickness,
  perpend: Joint,
  bed: Joint,
  width: Span,
  depth: Span,
  first: Side,
  others: [Side?; 3],
  extras: Extras,
  threshold: Place,
  discount: PerMille,
}

// A cavity is only drawn in centimeters, since the narrowest would be 250 cells on the finer grid.
type CavityWidth = Int where 3 <= it <= 30

// The rates for ties are in tenths.
pub data LiningPlan {
  width: CavityWidth,
  block_length: Extent,
  block_width: Extent,
  block_height: Extent,
  ties_per_m2: u16,
  ties_per_jamb_m: u16,
  extras: Extras,
}

pub type Margin = Int where 0 <= it <= 4
type Column = Int where 1 <= it <= 8
type Tier = Int where 1 <= it <= 4

// A rectangle that's divided into nine panes. Few generated gaps touch, and all of these do.
pub data Panes { x: Margin, y: Margin, headroom: Margin, columns: [Column; 3], tiers: [Tier; 3] }

pub fn Panes.holes(self, perpend: Int, bed: Int) -> List<Hole> {
  var holes = List<Hole>(), y: Int = @y
  for tier in @tiers {
    var x: Int = @x
    for column in @columns {
      holes.push(Hole { x, y, width: perpend + column, height: bed + tier })
      x += perpend + column
    }

    y += bed + tier
  }

  holes
}

pub fn Panes.wall_height(self, bed: Int) -> Int { @y + 3 * bed + @tiers.sum() + @headroom }

pub fn with_panes(plan: Plan, panes: Panes, is_solid: [Bool; 9]) -> Plan {
  var gaps = List<Gap>()
  for at, hole in panes.holes(plan.perpend, plan.bed) {
    if not is_solid[at] {
      gaps.push(Gap { x: hole.x, y: hole.y, width: hole.width, height: hole.height })
    }
  }

  first = Side { height: panes.wall_height(plan.bed), gaps }
  Plan { ..plan, width: 40, first }
}

// --- From a plan to a drawing ---

// A drawing on its way to one that can be quoted. Each time that the model finds a fault in it, a
// copy is set aside as a reject, and then the fault is mended.
pub data Draft { drawing: Drawing, rejects: List<Reject> = [] }

// A drawing that the library has to refuse, and the reason that it has to give.
pub data Reject { drawing: Drawing, reason: Reason }

// The model knows that an opening doesn't fit, but not which of its faults comes first.
pub type Reason = exactly(Problem) | bad_opening(wall: Text, number: Int)

fn Draft.set_aside(edit self, take reason: Reason) {
  @rejects.push(Reject { drawing: @drawing, reason })
}

fn wall_name(side: Int) -> Text { ["a", "b", "c", "d"][side] }

// Each step depends on those before it, such as a wall's length on the bond's thickness.
pub fn draw(plan: Plan, lining: LiningPlan?) -> Draft {
  brick = Unit {
    length: plan.brick_length,
    width: plan.brick_width,
    height: plan.brick_height,
    perpend: plan.perpend,
    bed: plan.bed,
  }

  grid = if lining is none { plan.grid } else { Grid.centimeter }
  var draft = start_draft(grid.tenths, plan.bond, brick)
  draft.drawing.extras = draw_extras(plan.extras)
  draft.drawing.lining = lining.map(planned => draw_lining(planned, brick))
  draft.mend_brick()

  sides = [plan.first] + plan.others.filter_map(side => side)
  draft.drawing.sides = List.filled_by(sides.size, side => {
    inside = if side % 2 == 0 { plan.width } else { plan.depth }
    length = 2 * draft.drawing.whole_thickness() + plan.perpend + inside
    Elevation { length, height: sides[side].height }
  })

  draft.mend_walls()
  for side, wall in sides {
    for gap in wall.gaps { draft.try_gap(side, gap) }
  }

  draft.mend_extras()
  draft
}

fn draw_extras(extras: [ExtraPlan]) -> List<Extra> {
  extras.map(extra => Extra { above: extra.above, cents_per_thousand: extra.cents_per_thousand })
}

// The blocks are laid with the same joints as `brick`.
fn draw_lining(plan: LiningPlan, brick: Unit) -> Lining {
  Lining {
    width: plan.width,
    block: Unit {
      ..brick,
      length: plan.block_length,
      width: plan.block_width,
      height: plan.block_height,
    },
    ties_per_m2: plan.ties_per_m2,
    ties_per_jamb_m: plan.ties_per_jamb_m,
    extras: draw_extras(plan.extras),
  }
}

// It has one wall to begin with, since a job with none is refused for that, whatever its brick.
pub fn start_draft(cell_tenths: Int, bond: Bond, brick: Unit) -> Draft {
  sides: List<Elevation> = [Elevation { length: 50, height: 10 }]
  Draft { drawing: Drawing { cell_tenths, bond, brick, sides } }
}

// Lays a brick that's too wide for headers in stretcher bond, and widens one that's too narrow.
pub fn Draft.mend_brick(edit self) {
  if @drawing.is_brick_too_wide() {
    @set_aside(:exactly(:brick_too_wide))
    @drawing.bond = :stretcher
  }

  while @drawing.is_brick_too_narrow() {
    @set_aside(:exactly(:brick_too_narrow))
    @drawing.brick.width += 1
  }
}

// Enlarges each wall that's smaller than a brick's end, or a block's.
pub fn Draft.mend_walls(edit self) {
  (brick, block) = (@drawing.brick, @drawing.lining?.block)
  for side in 0..@drawing.sides.size {
    @mend_wall(side, brick, :smaller_than_brick(wall_name(side)))
    if block is some(unit) { @mend_wall(side, unit, :smaller_than_block(wall_name(side))) }
  }
}

fn Draft.mend_wall(edit self, side: Int, unit: Unit, problem: Problem) {
  if not @drawing.sides[side].is_smaller_than(unit) { return }
  @set_aside(:exactly(problem))
  edit wall = @drawing.sides[side]
  wall.length = max(wall.length, unit.width)
  wall.height = max(wall.height, unit.height)
}

// Makes a hole for the gap, and takes it out again if it doesn't fit.
fn Draft.try_gap(edit self, side: Int, gap: Gap) {
  // Few gaps would clear the corner of a cavity wall, so they're moved up to just short of that.
  is_moved = @drawing.lining is not none and @drawing.meets(side, -1, 0)
  shift = if is_moved { @drawing.whole_thickness() - 1 } else { 0 }
  hole = Hole { x: shift + gap.x, y: gap.y, width: gap.width, height: gap.height }
  fits = @drawing.fits(side, hole)
  @drawing.sides[side].holes.push(hole)
  if not fits {
    @set_aside(:bad_opening(wall_name(side), @drawing.sides[side].holes.size))
    _ = @drawing.sides[side].holes.pop()
  }
}

// Raises the extras that begin too low for the brick, and then those for the block.
fn Draft.mend_extras(edit self) {
  if @drawing.extras.any(extra => extra.is_too_low(@drawing.brick)) {
    @set_aside(:exactly(:extra_lower_than_brick))
    @drawing.extras = raised(@drawing.extras, @drawing.brick)
  }

  lining = @drawing.lining else return
  if lining.extras.any(extra => extra.is_too_low(lining.block)) {
    @set_aside(:exactly(:extra_lower_than_block))
    @drawing.lining = Lining { ..lining, extras: raised(lining.extras, lining.block) }
  }
}

fn raised(extras: [Extra], unit: Unit) -> List<Extra> {
  extras.map(extra => Extra {
    ..extra,
    above: if extra.is_too_low(unit) { unit.height } else { extra.above },
  })
}

// --- From a drawing to a job ---

pub fn to_job(drawing: Drawing) -> Job {
  var walls = List<Wall>()
  for wall in drawing.sides {
    openings = wall.holes.map(hole => Opening {
      from_start: drawing.mm(hole.x),
      sill: drawing.mm(hole.y),
      width: drawing.mm(hole.width),
      height: drawing.mm(hole.height),
    })

    walls.push(Wall { length: drawing.mm(wall.length), height: drawing.mm(wall.height), openings })
  }

  var job = joined(walls)
  if walls.size == 4 { job.corners.push(corner("d", "a")) }
  job.masonry = Masonry {
    brick: to_brick(drawing, drawing.brick),
    joints: Joints {
      bed: drawing.mm(drawing.brick.bed),
      perpend: drawing.mm(drawing.brick.perpend),
    },
    bond: drawing.bond,
  }

  job.rates.at_height = height_rates(drawing, drawing.extras)
  job.cavity = drawing.lining.map(lining => Cavity {
    ..standard_cavity(),
    width: drawing.mm(lining.width),
    block: to_brick(drawing, lining.block),
    ties_per_m2: TieRate.units(lining.ties_per_m2),
    ties_per_jamb_m: TieRate.units(lining.ties_per_jamb_m),
    at_height: height_rates(drawing, lining.extras),
  })

  job
}

fn height_rates(drawing: Drawing, extras: [Extra]) -> List<HeightRate> {
  extras.map(extra => HeightRate {
    above: drawing.mm(extra.above),
    extra_per_thousand: Money.units(extra.cents_per_thousand),
  })
}

fn to_brick(drawing: Drawing, unit: Unit) -> Brick {
  Brick {
    length: drawing.mm(unit.length),
    width: drawing.mm(unit.width),
    height: drawing.mm(unit.height),
  }
}
