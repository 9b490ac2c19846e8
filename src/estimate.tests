import ./bond { Bond }
import ./job { Opening, Wall }
import ./masonry { Brick, Distance, Length, Masonry, Millimeters }
import ./materials { Materials }
import ./problem { Problem }
import ./rates { HeightRate, Rates }
import ./samples { corner, job_of, joined, opening, standard_cavity, with_cavity }

test "a wall is built up to the next whole course" {
  walls = [Wall { length: 890, height: 900 }, Wall { length: 890, height: 900.1 }]
  expect quote(job_of(walls)).walls == [
    WallSummary { name: "a", courses: 12, built_height: 900, cuts: 12 },
    WallSummary { name: "b", courses: 13, built_height: 975, cuts: 12 },
  ]
}

test "a job with no walls is refused" { expect quote(job_of([])) fails Problem.no_walls }

test "a wall of whole bricks takes exactly that many" {
  wall = Wall { length: 890, height: 2250 }  // 4 bricks by 30 courses
  expect quote(job_of([wall])).bricks == 120
  expect quote(job_of([wall], each(Bond.all[1..]))).bricks == 240
}

test "parts of a brick are added up across walls before they're rounded" {
  pier = Wall { length: 327.5, height: 75 }  // a brick and a half
  expect quote(job_of([pier])).bricks == 2
  expect quote(job_of([pier, pier])).bricks == 3
}

// The trade's tables give 0.018 and 0.045 cubic meters for a square meter of solid bricks.
test "mortar is the part of the wall that isn't brick" {
  wall = Wall { length: 890, height: 1125 }  // a little over a square meter
  expect quote(job_of([wall])).mortar == 17.9
  expect quote(job_of([wall], :english)).mortar == 45.8
}

test "bricks that are laid dry need no mortar" {
  var job = job_of([Wall { length: 860, height: 650 }])
  job.masonry.joints.bed = 0
  job.masonry.joints.perpend = 0
  expect quote(job).bricks == 40
  expect quote(job).mortar == 0
}

test "a brick that's too wide for headers can only be laid in stretcher bond" {
  var job = job_of([Wall { length: 890, height: 75 }], :flemish)
  job.masonry.brick.width = 107.5
  expect quote(job).bricks == 8
  job.masonry.brick.width = 107.6
  expect quote(job) fails Problem.brick_too_wide
  job.masonry.bond = :stretcher
  expect quote(job).bricks == 4
}

// A wall of 1 to 60 m each way, in tenths of a meter.
type Decimeters = Int where 10 <= it <= 600
data Sketch { length: Decimeters, height: Decimeters, has_door: Bool }
type Slip = length | height | both

fn in_millimeters(size: Decimeters) -> Length { Millimeters(100 * size) }
fn in_meters(size: Decimeters) -> Length { Millimeters.units(size) }

test "a slip into meters is pointed out, in any wall of a job that's otherwise quoted" (
  sketches: [Sketch; 3],
  bond: Bond,
  has_corners: Bool,
) {
  walls = sketches.map(sketch => Wall {
    length: in_millimeters(sketch.length),
    height: in_millimeters(sketch.height),
    openings: if sketch.has_door { [opening(215, 0, 460, 900)] } else { [] },
  })

  var job = if has_corners { joined(walls, bond) } else { job_of(walls, bond) }
  expect quote(job) succeeds

  (at, slip) = (each(0..3), each(Slip.all))
  name = job.walls.keys()[at]
  if slip is :length | :both { job.walls[name].length = in_meters(sketches[at].length) }
  if slip is :height | :both { job.walls[name].height = in_meters(sketches[at].height) }
  expect quote(job) fails problem
    and "{problem}" == "wall \"{name}\" is smaller than a brick: lengths are in millimeters"
}

test "a slip into meters is pointed out, in any extra for height, whatever its price" (
  heights: [Decimeters; 3],
  prices: [u16; 3],
  bond: Bond,
) {
  extras = List.filled_by(3, at => HeightRate {
    above: in_millimeters(heights[at]),
    extra_per_thousand: Money.units(prices[at]),
  })

  var job = job_of([Wall { length: 4490, height: 2400 }], bond)
  job.rates.at_height = extras
  job.cavity = Cavity { ..standard_cavity(), at_height: extras }
  expect quote(job) succeeds

  (at, unit) = (each(0..3), each("brick", "block"))
  var slipped = extras
  slipped[at].above = in_meters(heights[at])
  if unit == "brick" {
    job.rates.at_height = slipped
  } else {
    job.cavity = Cavity { ..standard_cavity(), at_height: slipped }
  }

  expect quote(job) fails problem
    and "{problem}" == "an extra for height begins lower than a {unit}: lengths are in millimeters"
}

// A cavity wall with two extras for each leaf, of which the second is free.
fn with_extras(for_bricks: Distance, for_blocks: Distance) -> Job {
  var job = job_of([Wall { length: 4490, height: 2400 }]), cavity = standard_cavity()
  job.rates.at_height.push(HeightRate { above: for_bricks, extra_per_thousand: 0 })
  cavity.at_height.push(HeightRate { above: for_blocks, extra_per_thousand: 0 })
  Job { ..job, cavity }
}

test "an extra begins at 0, or no lower than its own brick or block is high" {
  expect quote(with_extras(each(0, 65), each(0, 215))) succeeds
  expect quote(with_extras(each(0.1, 64.9), 215)) fails Problem.extra_lower_than_brick
  expect quote(with_extras(65, each(0.1, 65, 214.9))) fails Problem.extra_lower_than_block
}

test "an extra that's too low comes after any other reason, and bricks come ahead of blocks" {
  var job = with_extras(1.5, 1.5)
  expect quote(job) fails Problem.extra_lower_than_brick
  job.materials.bricks.pack_price = 90_000_000_000_000_000
  expect quote(job) fails Problem.too_large
  job.walls["a"].openings = [opening(4000, 0, 900, 2100)]
  expect quote(job) fails Problem.bad_opening("a", 1, :outside_wall)
}

test "a job whose area overflows is refused" {
  var job = job_of(List.filled(10, Wall { length: 100_000_000, height: 100_000_000 }))
  expect quote(job) fails Problem.too_large
}

test "a doorway takes the place of the bricks that would fill it" {
  wall = Wall { length: 2690, height: 2400, openings: [opening(890, 0, 910, 2100)] }
  expect quote(job_of([wall])).bricks == 12 * 32 - 4 * 28
}

test "a hole of one brick saves one brick" {
  wall = Wall { length: 890, height: 750, openings: [opening(215, 75, 235, 75)] }
  expect quote(job_of([wall])).bricks == 39
}

test "a gateway stays open when the wall is rounded up to a whole course" {
  wall = Wall { length: 2690, height: 1000, openings: [opening(890, 0, 910, 1000)] }
  expect quote(job_of([wall])).bricks == 8 * 14
}

test "an opening at the end of a wall just shortens it" {
  wall = Wall { length: 1790, height: 3000, openings: [opening(each(0, 890), 0, 900, 3000)] }
  expect quote(job_of([wall])).bricks == 4 * 40
}

test "there's no brickwork between a door and a window that touches it" {
  // These take the place of 4 bricks in 28 courses, and of 4 more in the top 15 of those.
  (door, window) = (opening(890, 0, 910, 2100), opening(1800, 975, 900, 1125))
  wall = Wall { length: 4490, height: 2400, openings: each([door, window], [window, door]) }
  priced = quote(job_of([wall]))
  expect priced.bricks == 20 * 32 - 4 * 28 - 4 * 15
  expect priced.labor.laying.count == priced.bricks
  expect priced.labor.at_height[0].charge.count == 20 * 12 - 8 * 8
}

test "a wall that's all openings takes no materials" {
  halves = [opening(0, 0, 445, 750), opening(445, 0, 445, 750)]
  expect quote(job_of([Wall { length: 890, height: 750, openings: halves }])).materials.total == 0
}

test "a corner is counted once" {
  wall = Wall { length: 890, height: 750 }
  expect quote(job_of([wall, wall])).bricks == 80
  expect quote(joined([wall, wall])).bricks == 75
  expect quote(joined([wall, wall], :english)).bricks == 140
}

test "a hollow pier of two bricks square has six bricks in a course" {
  var job = joined(List.filled(4, Wall { length: 440, height: 750 }))
  job.corners.push(corner("d", "a"))
  expect quote(job).bricks == 60
}

test "a corner is only shared up to the top of the lower wall" {
  low = Wall { length: 890, height: 290 }
  high = Wall { length: 890, height: 750 }
  expect quote(joined(each([low, high], [high, low]))).bricks == 4 * 4 + 4 * 10 - 2
}

// README.md warns of the next three.
test "a wall in centimeters is quoted as millimeters" {
  expect quote(job_of([Wall { length: 674, height: 180 }], :flemish)).bricks == 19
  expect quote(job_of([Wall { length: 6740, height: 1800 }], :flemish)).bricks == 1440
}

test "an inner leaf is rounded up to its own course, even past the top of the bricks" {
  priced = quote(with_cavity(job_of([Wall { length: 4490, height: 2100 }])))
  expect priced.walls[0].built_height == 2100
  expect priced.inner_leaf.map(leaf => leaf.walls[0].built_height) == 2250
  expect priced.inner_leaf?.blocks == 10 * 10
  expect priced.labor.blocks?.laying.count == 10 * 10
}

// README.md works through this job, to show how many blocks to add.
test "a tall wall's inner leaf stops short of its corner even above a low wall" {
  (tall, low) = (Wall { length: 3000, height: 5400 }, Wall { length: 3000, height: 450 })
  priced = quote(with_cavity(joined(each([tall, low], [low, tall]))))
  expect priced.inner_leaf?.blocks == 162
  expect priced.materials.cavity?.blocks.with_waste == 171
}

test "a room that's set out in whole and half bricks needs no cuts" {
  front = Wall { length: each(4490, 4602.5), height: 2400 }
  side = Wall { length: 2690, height: 2400 }
  var job = joined([front, side, front, side])
  job.corners.push(corner("d", "a"))
  expect quote(job).walls.map(wall => wall.cuts) == [0, 0, 0, 0]
}

test "packs are rounded up once for the job, and not for each wall" {
  order = quote(job_of(List.filled(3, Wall { length: 890, height: 750 }))).materials
  expect order.bricks.with_waste == 126
  expect order.bricks.packs.count == 1
  expect order.mortar.map(line => line.packs.count) == [1, 1]
}

test "with no ingredients, the mortar is measured and not priced" {
  var job = job_of([Wall { length: 890, height: 1125 }])
  job.materials.mortar.ingredients = Map()
  priced = quote(job)
  expect priced.mortar == 17.9
  expect priced.materials.total == 300
}

test "a small opening comes off the bricks, and not off the labor" {
  priced =
    quote(job_of([Wall { length: 890, height: 750, openings: [opening(215, 75, 460, 150)] }]))
  expect priced.bricks == 36
  expect priced.labor.laying.count == 40
}

test "materials come on top of the minimum day charge" {
  expect quote(job_of([Wall { length: 890, height: 750 }])).total == 300 + 6 + 55 + 220
}

// Many generated extras are refused, so they're also tried no lower than their brick.
fn raised(extras: [HeightRate], brick: Brick) -> List<HeightRate> {
  extras.map(extra => HeightRate { ..extra, above: max(extra.above, brick.height) })
}

test "any sizes and prices are either quoted or refused, without a panic" (
  masonry: Masonry,
  supplies: Materials,
  rates: Rates,
  first: Wall,
  second: Wall,
) {
  // The time grows with the number of courses. test/large.sh has a wall of the greatest height.
  walls = [first, second].map(wall => Wall {
    ..wall,
    height: min(wall.height, masonry.brick.height * 1000),
  })

  // Most of those are refused, so they're also tried with no openings, and no smaller than a brick.
  solid = walls.map(wall => Wall {
    length: max(wall.length, masonry.brick.width),
    height: max(wall.height, masonry.brick.height),
  })

  // Few generated bricks suit headers, so this one is also tried at a length that does.
  header = Brick { ..masonry.brick, length: Length.of(masonry.brick.width * 2) else 100_000_000 }
  laid = Masonry { ..masonry, brick: each(masonry.brick, header) }

  charged = Rates { ..rates, at_height: each(rates.at_height, raised(rates.at_height, laid.brick)) }

  for shape in [joined(walls), job_of(walls), joined(solid), job_of(solid)] {
    job = Job { ..shape, masonry: laid, materials: supplies, rates: charged }
    priced = quote(job) catch _ { continue }
    expect priced.bricks >= 0 and priced.mortar >= 0 and priced.total >= rates.minimum_day_charge
  }
}

test "any cavity is either quoted or refused, without a panic" (
  drawn: Cavity,
  length: Length,
  height: Length,
) {
  // Most generated widths and walls are refused, so this also tries ones that leave room.
  at_height = each(drawn.at_height, raised(drawn.at_height, drawn.block))
  cavity = Cavity { ..drawn, width: each(drawn.width, 25, 300), at_height }
  roomy = Length.of(cavity.block.width * 2 + 2000) else 100_000_000
  gap = Opening { from_start: roomy - 1200, width: 100, height: 20 }
  plain = Wall { length, height: min(height, min(cavity.block.height, 65) * 1000) }
  opened = Wall { length: roomy, height: max(plain.height, cavity.block.height), openings: [gap] }
  for job in [job_of([plain]), joined([plain, plain]), job_of([opened]), joined([opened, plain])] {
    priced = quote(Job { ..job, cavity }) catch _ { continue }
    without = quote(job)
    expect (priced.walls, priced.bricks) == (without.walls, without.bricks)
    expect priced.total >= without.total
  }
}
