// A slow model, which draws the walls on a grid, counts the cells, and lays each course out brick
// by brick. It calls none of the library's arithmetic, so that one slip can't change both.
//
// drawn_jobs.tests makes the drawings, and model_comparison.tests holds the library to them.
import ./bond { Bond }
import ./masonry { Millimeters }

// Every length is in cells, and has no limit, so that a real brick fits on a fine grid.
pub data Unit { length: Int, width: Int, height: Int, perpend: Int, bed: Int }
pub data Hole { x: Int, y: Int, width: Int, height: Int }
pub data Elevation { length: Int, height: Int, holes: List<Hole> = [] }
pub data Extra { above: Int, cents_per_thousand: Int }

// A cavity and the blocks behind it. The rates for ties are in tenths.
pub data Lining {
  width: Int,
  block: Unit,
  ties_per_m2: Int,
  ties_per_jamb_m: Int,
  extras: List<Extra>,
}

pub data Drawing {
  cell_tenths: Int,
  bond: Bond,
  brick: Unit,
  sides: List<Elevation> = [],
  extras: List<Extra> = [],
  lining: Lining? = none,
}

fn Drawing.bricks_deep(self) -> Int {
  if @bond is :stretcher { 1 } else { 2 }
}

fn Drawing.thickness(self) -> Int {
  if @bond is :stretcher { @brick.width } else { @brick.length }
}

pub fn Drawing.whole_thickness(self) -> Int {
  @thickness() + (@lining.map(lining => lining.width + lining.block.width) else 0)
}

pub fn Drawing.mm(self, cells: Int) -> Millimeters { Millimeters.units(cells * @cell_tenths) }

pub fn Drawing.pitch(self) -> Int { @brick.length + @brick.perpend }
pub fn Drawing.gauge(self) -> Int { @brick.height + @brick.bed }

pub fn Drawing.built_height(self, side: Int) -> Int {
  var height = 0
  while height < @sides[side].height { height += @gauge() }
  height
}

// Whether another wall meets the start (-1) or the end (1) of this one at the height y.
pub fn Drawing.meets(self, side: Int, direction: Int, y: Int) -> Bool {
  other = if @sides.size == 4 { (side + direction + 4) % 4 } else { side + direction }
  0 <= other < @sides.size and y < @built_height(other)
}

// Anything over the wall's entered height is like the row at its top.
fn Drawing.is_open(self, side: Int, hole: Hole, x: Int, y: Int) -> Bool {
  row = min(y, @sides[side].height - 1)
  hole.x <= x < hole.x + hole.width and hole.y <= row < hole.y + hole.height
}

// Headers need a brick whose length is from twice its width to 30 mm over that.
pub fn Drawing.is_brick_too_wide(self) -> Bool {
  @bricks_deep() == 2 and @brick.width + @brick.width > @brick.length
}

pub fn Drawing.is_brick_too_narrow(self) -> Bool {
  @bricks_deep() == 2 and @mm(@brick.length - @brick.width - @brick.width) > 30
}

pub fn Elevation.is_smaller_than(self, unit: Unit) -> Bool {
  @length < unit.width or @height < unit.height
}

pub fn Extra.is_too_low(self, unit: Unit) -> Bool { 0 < @above < unit.height }

pub fn Drawing.fits(self, side: Int, hole: Hole) -> Bool {
  wall = @sides[side]
  for x in hole.x..hole.x + hole.width {
    for y in hole.y..hole.y + hole.height {
      level = if @lining is none { y } else { 0 }
      if x >= wall.length or y >= wall.height { return false }
      if x < @whole_thickness() and @meets(side, -1, level) { return false }
      if x >= wall.length - @whole_thickness() and @meets(side, 1, level) { return false }
      if wall.holes.any(other => @is_open(side, other, x, y)) { return false }
    }
  }

  hole.width > @brick.perpend and hole.height > @brick.bed
}

// Draws each layer from above, where the cells of a corner are the same cells for both its walls.
pub fn Drawing.bricks(self, above: Int, threshold: Int) -> Int {
  joint = @brick.perpend
  right = @sides[0].length + joint - 1
  back = (@sides.get(1)?.length else @thickness()) + joint - 1
  var cells = 0
  for y in 0..(@sides.map(wall => wall.height).max() else 0) + @gauge() {
    if y - y % @gauge() + @gauge() <= above { continue }
    var layer = List.filled((right + 1) * (back + 1), false)
    for side, wall in @sides {
      if y >= @built_height(side) { continue }
      holes = wall.holes.filter(hole => hole.width * hole.height > threshold)
      for x in 0..wall.length + joint {
        // A cell is measured if it's wall, or the joint that would follow wall.
        var is_measured = false
        for at in max(x - joint, 0)..=min(x, wall.length - 1) {
          if not holes.any(hole => @is_open(side, hole, at, y)) { is_measured = true }
        }

        if not is_measured { continue }

        for z in 0..@thickness() + joint {
          (across, up) = [(x, z), (right - z, x), (right - x, back - z), (z, back - x)][side]
          layer[across * (back + 1) + up] = true
        }
      }
    }

    cells += layer.count(is_filled => is_filled)
  }

  // The cells behind the face of one stretcher have as many bricks as the wall is deep.
  (cells * @bricks_deep()).ceil_div(@pitch() * @gauge() * (@thickness() + joint))
}

// Each course of a bond is where its first brick begins, and the lengths that repeat from there.
// They're in quarters of a stretcher with its joint.
fn pattern(bond: Bond) -> List<(Int, List<Int>)> {
  match bond {
    :stretcher => [(0, [4]), (-2, [4])]
    :english => [(0, [4]), (-1, [2])]
    :flemish => [(0, [4, 2]), (-3, [4, 2])]
    :english_garden_wall => [(0, [4]), (-2, [4]), (0, [4]), (-1, [2])]
    :flemish_garden_wall => [(0, [4, 4, 4, 2]), (-3, [4, 4, 2, 4])]
  }
}

// A brick's place in its course, with its joint. This is in quarters of a cell, so that it's exact.
data Slot { from: Int, to: Int, bricks: Int }

fn Drawing.slots(self, side: Int, course: Int) -> List<Slot> {
  courses = pattern(@bond)
  (start, lengths) = courses[course % courses.size]
  var slots = List<Slot>(), from = start * @pitch()
  while from < 4 * @sides[side].length {
    quarters = lengths[slots.size % lengths.size]
    to = from + quarters * @pitch()
    slots.push(Slot { from, to, bricks: if quarters == 4 { @bricks_deep() } else { 1 } })
    from = to
  }

  slots
}

// The unbroken stretches of cells that are marked, each from its first cell to just past its last.
fn stretches(cells: [Bool]) -> List<(Int, Int)> {
  var found = List<(Int, Int)>(), from = 0
  for x in 0..=cells.size {
    if x < cells.size and cells[x] { continue }
    if x > from { found.push((from, x)) }
    from = x + 1
  }

  found
}

pub fn Drawing.cuts(self, side: Int) -> Int {
  joint = @brick.perpend
  var cuts = 0
  for course in 0..@built_height(side) / @gauge() {
    // For each cell along the course, how many rows of its bricks are open.
    var open_rows = List.filled(@sides[side].length, 0)
    for hole in @sides[side].holes {
      for y in course * @gauge() + @brick.bed..(course + 1) * @gauge() {
        if not @is_open(side, hole, hole.x, y) { continue }
        for x in hole.x..hole.x + hole.width { open_rows[x] += 1 }
      }
    }

    for (from, to) in stretches(open_rows.map(rows => 0 < rows < @brick.height)) {
      for slot in @slots(side, course) {
        if 4 * from < slot.to - 4 * joint and slot.from < 4 * to { cuts += slot.bricks }
      }
    }

    for (from, to) in stretches(open_rows.map(rows => rows < @brick.height)) {
      if to - from > joint {
        cuts += @cuts_in_run(side, course, 4 * from, 4 * (to + joint))
      }
    }
  }

  cuts
}

// Like a slot, the run is in quarters of a cell, and has a joint after it.
fn Drawing.cuts_in_run(self, side: Int, course: Int, start: Int, end: Int) -> Int {
  joint = 4 * @brick.perpend
  header = 4 * @brick.width + joint
  wall_end = 4 * @sides[side].length + joint
  y = course * @gauge()
  laid = @slots(side, course).filter(slot => slot.to > start + joint and slot.from < end - joint)
  var cuts = 0
  for at, slot in laid {
    left = if at == 0 { start } else { slot.from }
    right = if at == laid.size - 1 { end } else { slot.to }

    // What's laid here is the slot less its joint, and the joints make up a piece that's no longer.
    if right - left - joint <= joint { continue }

    is_at_corner = (left == 0 and @meets(side, -1, y)) or (right == wall_end and @meets(side, 1, y))
    is_header = (right - left - header).abs() <= joint and (@bricks_deep() == 2 or is_at_corner)
    if right - left >= slot.to - slot.from - joint or is_header { continue }
    cuts += if right - left < header { 1 } else { slot.bricks }
  }

  cuts
}

// Keeps the columns of each wall that are clear of the outer leaf and the cavity around its
// corners.
pub fn Drawing.inner_leaf(self, lining: Lining) -> Drawing {
  var leaf = Drawing {
    cell_tenths: @cell_tenths,
    bond: :stretcher,
    brick: lining.block,
    extras: lining.extras,
  }

  for side, wall in @sides {
    var columns = List<Int>()
    for x in 0..wall.length {
      if @meets(side, -1, 0) and x < @thickness() + lining.width { continue }
      if @meets(side, 1, 0) and wall.length - 1 - x < @thickness() + lining.width { continue }
      columns.push(x)
    }

    holes = wall.holes.map(hole => Hole {
      ..hole,
      x: columns.find(hole.x) else panic("an opening goes through both leaves"),
    })

    leaf.sides.push(Elevation { length: columns.size, height: wall.height, holes })
  }

  leaf
}

// Counts an inner leaf's solid cells, and the upright edges that have a solid cell on just one
// side.
pub fn Drawing.ties(self, lining: Lining) -> Int {
  var cells = 0, edges = 0
  for side, wall in @sides {
    for y in 0..wall.height {
      row = List.filled_by(wall.length, x => wall.holes.any(hole => @is_open(side, hole, x, y)))
      cells += row.count(is_open => not is_open)
      for x in 1..wall.length { edges += Int(row[x - 1] != row[x]) }
    }
  }

  (cells * lining.ties_per_m2 + 100 * edges * lining.ties_per_jamb_m).ceil_div(10 * 100 * 100)
}

pub fn Drawing.deciliters(self, bricks: Int) -> Int {
  // These are the cells behind the face of one stretcher. A deciliter has 100 cubic centimeters.
  clay = @brick.length * @brick.width * @brick.height * @bricks_deep()
  space = @pitch() * @gauge() * @thickness()
  (bricks * (space - clay)).ceil_div(100 * (100 / @cell_tenths).pow(3) * @bricks_deep())
}

// Buys one pack at a time, until there's enough with the waste.
pub fn packs_for(amount: Int, waste_percent: Int, pack: Int) -> Int {
  var packs = 0
  while packs * pack * 100 < amount * (100 + waste_percent) { packs += 1 }
  packs
}
