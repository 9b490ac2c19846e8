// Compares whole quotes with a slow model, which draws the walls on a grid of centimeters, counts
// the cells, and lays each course out brick by brick. It calls none of the library's arithmetic.
import ./bond { Bond }
import ./estimate
import ./job { Job, Opening, Wall }
import ./masonry { Area, Brick, Distance, Joints, Masonry, Millimeters }
import ./problem { Problem }
import ./samples { corner, joined }

type Span = Int where 32 <= it <= 70
type Place = Int where 0 <= it <= 50
type Rise = Int where 0 <= it <= 12
type Extent = Int where 1 <= it <= 24
type Joint = Int where 0 <= it <= 2

data Gap { x: Place, y: Rise, width: Extent, height: Rise }
data Side { height: Extent, gaps: List<Gap> }

// Up to four walls that go around a rectangle. With its perpend, a brick is 16 by 8 by 3 cm.
data Plan {
  bond: Bond,
  perpend: Joint,
  bed: Joint,
  width: Span,
  depth: Span,
  first: Side,
  others: [Side?; 3],
  extra_above: Extent,
  threshold: Place,
}

data Drawing { plan: Plan, sides: List<Side> }

fn Drawing.length(self, side: Int) -> Int {
  if side % 2 == 0 { @plan.width } else { @plan.depth }
}

fn Drawing.leaves(self) -> Int {
  if @plan.bond is :stretcher { 1 } else { 2 }
}

fn Drawing.thickness(self) -> Int { 8 * @leaves() - @plan.perpend }
fn Drawing.gauge(self) -> Int { 3 + @plan.bed }

fn Drawing.built_height(self, side: Int) -> Int {
  var height = 0
  while height < @sides[side].height { height += @gauge() }
  height
}

// Whether another wall meets the start (-1) or the end (1) of this one at the height y.
fn Drawing.meets(self, side: Int, direction: Int, y: Int) -> Bool {
  other = if @sides.size == 4 { (side + direction + 4) % 4 } else { side + direction }
  0 <= other < @sides.size and y < @built_height(other)
}

// Anything over the wall's entered height is like the row at its top.
fn Drawing.is_open(self, side: Int, gap: Gap, x: Int, y: Int) -> Bool {
  row = min(y, @sides[side].height - 1)
  gap.x <= x < gap.x + gap.width and gap.y <= row <= gap.y + gap.height
}

fn Drawing.fits(self, side: Int, gap: Gap) -> Bool {
  for x in gap.x..gap.x + gap.width {
    for y in gap.y..=gap.y + gap.height {
      if x >= @length(side) or y >= @sides[side].height { return false }
      if x < @thickness() and @meets(side, -1, y) { return false }
      if x >= @length(side) - @thickness() and @meets(side, 1, y) { return false }
      if @sides[side].gaps.any(other => @is_open(side, other, x, y)) { return false }
    }
  }

  gap.width > @plan.perpend
}

// Draws each layer from above, where the cells of a corner are the same cells for both its walls.
fn Drawing.bricks(self, above: Int, threshold: Int) -> Int {
  joint = @plan.perpend
  (right, back) = (@plan.width + joint - 1, @plan.depth + joint - 1)
  var cells = 0
  for y in 0..30 {
    if y - y % @gauge() + @gauge() <= above { continue }
    var layer = List.filled(80 * 80, false)
    for side, wall in @sides {
      if y >= @built_height(side) { continue }
      gaps = wall.gaps.filter(gap => gap.width * (gap.height + 1) > threshold)
      for x in 0..@length(side) + joint {
        // A cell is measured if it's wall, or the joint that would follow wall.
        (here, before) = (min(x, @length(side) - 1), max(x - joint, 0))
        if gaps.any(gap => @is_open(side, gap, here, y) and @is_open(side, gap, before, y)) {
          continue
        }

        for z in 0..@thickness() + joint {
          (across, up) = [(x, z), (right - z, x), (right - x, back - z), (z, back - x)][side]
          layer[across * 80 + up] = true
        }
      }
    }

    cells += layer.count(is_filled => is_filled)
  }

  cells.ceil_div(16 * 8 * @gauge())
}

// Each course of a bond is where its first brick begins, and the lengths that repeat from there.
fn pattern(bond: Bond) -> List<(Int, List<Int>)> {
  match bond {
    :stretcher => [(0, [16]), (-8, [16])]
    :english => [(0, [16]), (-4, [8])]
    :flemish => [(0, [16, 8]), (-12, [16, 8])]
    :english_garden_wall => [(0, [16]), (-8, [16]), (0, [16]), (-4, [8])]
    :flemish_garden_wall => [(0, [16, 16, 16, 8]), (-12, [16, 16, 8, 16])]
  }
}

// Lists where each brick of a course begins and ends, with its joint.
fn Drawing.faces(self, course: Int) -> List<(Int, Int)> {
  courses = pattern(@plan.bond)
  (start, lengths) = courses[course % courses.size]
  var faces = List<(Int, Int)>(), at = start
  while at < 80 {
    faces.push((at, at + lengths[faces.size % lengths.size]))
    at = faces[faces.size - 1].1
  }

  faces
}

fn Drawing.cuts(self, side: Int) -> Int {
  var cuts = 0
  for course in 0..@built_height(side) / @gauge() {
    bottom = course * @gauge() + @plan.bed
    var is_solid = List.filled(@length(side), true)
    for gap in @sides[side].gaps {
      rows = [0, 1, 2].count(row => @is_open(side, gap, gap.x, bottom + row))
      if rows == 3 {
        for x in gap.x..gap.x + gap.width { is_solid[x] = false }
      } else if rows > 0 {
        for (from, to) in @faces(course) {
          if gap.x < to - @plan.perpend and from < gap.x + gap.width { cuts += @behind(to - from) }
        }
      }
    }

    var from = 0
    for x in 0..=is_solid.size {
      if x < is_solid.size and is_solid[x] { continue }
      if x - from > @plan.perpend { cuts += @cuts_in_run(side, course, from, x + @plan.perpend) }
      from = x + 1
    }
  }

  cuts
}

fn Drawing.behind(self, face: Int) -> Int {
  if face == 16 { @leaves() } else { 1 }
}

fn Drawing.cuts_in_run(self, side: Int, course: Int, start: Int, end: Int) -> Int {
  joint = @plan.perpend
  y = course * @gauge()
  laid = @faces(course).filter(((from, to)) => to > start + joint and from < end - joint)
  var cuts = 0
  for at, (from, to) in laid {
    left = if at == 0 { start } else { from }
    right = if at == laid.size - 1 { end } else { to }
    is_at_corner =
      (left == 0 and @meets(side, -1, y)) or (right == @length(side) + joint and @meets(side, 1, y))
    is_header = (right - left - 8).abs() <= joint and (@leaves() == 2 or is_at_corner)
    if right - left >= to - from - joint or is_header { continue }
    cuts += if right - left < 8 { 1 } else { @behind(to - from) }
  }

  cuts
}

fn cm(length: Int) -> Millimeters { Millimeters(length * 10) }

fn Drawing.job(self) -> Job {
  var walls = List<Wall>()
  for side, wall in @sides {
    openings = wall.gaps.map(gap => Opening {
      from_start: cm(gap.x),
      sill: cm(gap.y),
      width: cm(gap.width),
      height: cm(gap.height + 1),
    })

    walls.push(Wall { length: cm(@length(side)), height: cm(wall.height), openings })
  }

  var job = joined(walls)
  if walls.size == 4 { job.corners.push(corner("d", "a")) }
  job.masonry = Masonry {
    brick: Brick { length: cm(16 - @plan.perpend), width: cm(8 - @plan.perpend), height: 30 },
    joints: Joints { bed: cm(@plan.bed), perpend: cm(@plan.perpend) },
    bond: @plan.bond,
  }

  job.materials.bricks.pack_size = 10
  job.rates.at_height[0].above = cm(@plan.extra_above)
  job.rates.opening_threshold_m2 = Area.units(@plan.threshold * 10_000)
  job.rates.minimum_day_charge = 100
  job
}

// Keeps the gaps that fit, and expects the library to refuse each of the others.
fn draw(plan: Plan) -> Drawing {
  sides = [plan.first] + plan.others.filter_map(side => side)
  var drawing = Drawing { plan, sides: sides.map(side => Side { height: side.height, gaps: [] }) }
  for side, wall in sides {
    for gap in wall.gaps {
      fits = drawing.fits(side, gap)
      drawing.sides[side].gaps.push(gap)
      if not fits {
        expect estimate.quote(drawing.job()) fails Problem.bad_opening(_, _, _)
        _ = drawing.sides[side].gaps.pop()
      }
    }
  }

  drawing
}

// Buys one pack at a time, until there's enough with the waste.
fn packs_for(amount: Int, waste_percent: Int, pack: Int) -> Int {
  var packs = 0
  while packs * pack * 100 < amount * (100 + waste_percent) { packs += 1 }
  packs
}

test "a quote agrees with the model" (plan: Plan) {
  drawing = draw(plan)
  quote = estimate.quote(drawing.job())
  for side, wall in quote.walls {
    expect wall.built_height == cm(drawing.built_height(side))
    expect wall.courses * drawing.gauge() == drawing.built_height(side)
    expect wall.cuts == drawing.cuts(side)
  }

  bricks = drawing.bricks(0, 0)
  expect quote.bricks == bricks

  clay = (16 - plan.perpend) * (8 - plan.perpend) * 3
  space = 16 * drawing.gauge() * drawing.thickness() / drawing.leaves()
  deciliters = (bricks * (space - clay)).ceil_div(100)
  expect quote.mortar.units == deciliters

  // These are in cents, at the prices in samples.tests. A deciliter takes 30 g of cement.
  materials = packs_for(bricks, 5, 10) * 30_000
    + packs_for(deciliters * 30, 10, 25_000) * 600
    + packs_for(deciliters * 150, 10, 850_000) * 5500
  corners = [0, 1, 2, 4][drawing.sides.size - 1]
  labor = drawing.bricks(0, plan.threshold) * 60
    + drawing.bricks(plan.extra_above, plan.threshold) * 10
    + drawing.sides.sum(side => side.gaps.size) * 2500
    + corners * 3000
  expect quote.materials.total.units == materials
  expect quote.total.units == materials + max(labor, 10_000)
}
