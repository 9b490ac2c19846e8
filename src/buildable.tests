import ./bond { Bond }
import ./cavity { Cavity }
import ./masonry { Joints }
import ./samples { corner, job_of, joined, opening, standard_cavity, with_cavity }

fn check_openings(openings: List<Opening>) {
  check(job_of([Wall { length: 2000, height: 1000, openings }]))
}

test "an opening may reach the edges of its wall, but not pass them" {
  check_openings([opening(0, 0, 2000, 1000)])
  expect check_openings([opening(0.1, 0, 2000, 1000)]) fails Problem.bad_opening(
    "a",
    1,
    :outside_wall,
  )
  expect check_openings([opening(0, 0.1, 2000, 1000)]) fails Problem.bad_opening(
    "a",
    1,
    :outside_wall,
  )
}

test "openings may touch, but not overlap" {
  middle = opening(500, 300, 400, 300)
  check_openings([
    middle,
    opening(each(100, 900), 300, 400, 300),
    opening(500, each(0, 600), 400, 300),
  ])

  far = opening(1500, 0, 100, 100)
  overlapping = each(middle, opening(899.9, 599.9, 100, 100), opening(600, 0, 100, 1000))
  expect check_openings([middle, far, overlapping]) fails Problem.bad_opening("a", 3, :overlaps(1))
}

test "an opening has to be wider than a joint" {
  check_openings([opening(500, 300, 10.1, 65)])
  expect check_openings([opening(500, 300, 10, 65)]) fails Problem.bad_opening("a", 1, :too_narrow)
}

test "an opening has to be higher than a bed joint, whatever the perpends are" {
  var job = job_of([Wall { length: 2000, height: 1000, openings: [opening(500, 300, 400, 12.1)] }])
  job.masonry.joints = Joints { bed: 12, perpend: each(0, 20) }
  check(job)
  job.walls["a"].openings[0].height = 12
  expect check(job) fails Problem.bad_opening("a", 1, :too_low)
}

test "that an opening is too low comes just after that it's too narrow" {
  expect check_openings([opening(1900, 0, 400, 2)]) fails Problem.bad_opening("a", 1, :outside_wall)
  expect check_openings([opening(500, 300, 0.9, 2)]) fails Problem.bad_opening("a", 1, :too_narrow)
  expect check_between_corners(opening(0, 0, 900, 2)) fails Problem.bad_opening("b", 1, :too_low)

  overlapping = [opening(500, 0, 400, 300), opening(500, 0, 400, 2)]
  expect check_openings(overlapping) fails Problem.bad_opening("a", 2, :too_low)
}

test "only a bond with headers refuses a narrow brick, and its joints make no difference" {
  var job = job_of([Wall { length: 2000, height: 1000 }], each(Bond.all[1..]))
  job.masonry.joints = Joints { bed: each(0, 40), perpend: each(0, 10, 40) }
  job.masonry.brick = Brick { length: 230, width: 100, height: 65 }
  check(job)
  job.masonry.brick.length = 230.1
  expect check(job) fails Problem.brick_too_narrow
  job.masonry.bond = :stretcher
  check(job)
}

test "a brick that doesn't suit its bond comes ahead of any reason about a wall" {
  long = Wall { length: 2000, height: 1000 }
  var job = each(
    job_of([Wall { length: 6.7, height: 1.8 }], :english),
    job_of([Wall { ..long, openings: [opening(0, 0, 2001, 1000)] }], :english),
    joined([Wall { length: 200, height: 1000 }, long], :english),
    Job { ..job_of([long], :english), corners: [corner("a", "x")] },
  )

  job.masonry.brick.width = 92.4
  expect check(job) fails Problem.brick_too_narrow
  job.masonry.brick.width = 107.6
  expect check(job) fails Problem.brick_too_wide
}

fn check_with_corners(list: List<Corner>) {
  check(Job { ..job_of(List.filled(3, Wall { length: 2000, height: 1000 })), corners: list })
}

test "a corner joins two different walls of the job" {
  expect check_with_corners([each(corner("a", "x"), corner("x", "a"))]) fails Problem.unknown_wall(
    "x"
  )
  expect check_with_corners([corner("a", "a")]) fails Problem.corner_with_itself("a")
}

test "a corner can't be entered twice, and an end of a wall has only one" {
  again = each(corner("a", "b"), corner("b", "a"), corner("a", "c"), corner("c", "b"))
  expect check_with_corners([corner("a", "b"), again]) fails Problem.corners_clash(1, 2)
}

test "a wall has to be as long as a brick is wide and as high as one, in every bond" {
  bond = each(Bond.all)
  least = Wall { length: 102.5, height: 65 }
  check(job_of([least], bond))

  small = each(Wall { length: 102.4, height: 1000 }, Wall { length: 2000, height: 64.9 })
  expect check(job_of([least, small], bond)) fails Problem.smaller_than_brick("b")
}

test "that a wall is smaller than a brick comes ahead of its corners and its openings" {
  openings: List<Opening> = each([], [opening(500, 300, 400, 300)], [opening(0, 0, 5, 5)])
  small = Wall { length: 102.4, height: 1000, openings }
  long = Wall { length: 2000, height: 1000 }
  expect check(joined([small, long])) fails Problem.smaller_than_brick("a")
}

test "a wall has to be long enough for its corners" {
  long = Wall { length: 2000, height: 1000 }
  check(joined([Wall { length: 102.5, height: 1000 }, Wall { length: 205, height: 1000 }, long]))
  check(joined([Wall { length: 215, height: 1000 }, long], :english))
  thin = joined([Wall { length: each(102.5, 214.9), height: 1000 }, long], :english)
  expect check(thin) fails Problem.too_short_for_corners("a")
  expect check(joined([
    long,
    Wall { length: 204.9, height: 1000 },
    long,
  ])) fails Problem.too_short_for_corners("b")
}

// The opening is in a wall of 2 m by 2 m, between two that are built 1,050 mm high.
fn check_between_corners(gap: Opening) {
  low = Wall { length: 2000, height: 1000 }
  check(joined([low, Wall { length: 2000, height: 2000, openings: [gap] }, low]))
}

test "an opening may be beside a corner or above it, but not in it" {
  check_between_corners(opening(102.5, 0, 1795, 500))
  check_between_corners(opening(0, 1050, 2000, 500))

  gap = each(
    opening(102.4, 0, 500, 500),
    opening(1397.6, 0, 500, 500),
    opening(0, 1049.9, 500, 500),
  )
  expect check_between_corners(gap) fails Problem.bad_opening("b", 1, :in_corner)
}

fn with_width(job: Job, width: Millimeters) -> Job {
  Job { ..job, cavity: Cavity { ..standard_cavity(), width } }
}

test "a cavity is from 25 to 300 mm wide" {
  job = job_of([Wall { length: 2000, height: 1000 }])
  check(with_width(job, each(25, 300)))
  width: Millimeters = each(24.9, 300.1, 0, -100, Millimeters.units(Int.max_value()))
  expect check(with_width(job, width)) fails Problem.bad_cavity_width
}

test "the cavity's width comes after the brick, and ahead of any wall or corner" {
  long = Wall { length: 2000, height: 1000 }
  faulty = each(
    job_of([Wall { length: 6.7, height: 1.8 }], :english),
    job_of([Wall { ..long, openings: [opening(0, 0, 2001, 1000)] }], :english),
    Job { ..job_of([long], :english), corners: [corner("a", each("a", "x"))] },
  )

  var job = with_width(faulty, 0.1)
  expect check(job) fails Problem.bad_cavity_width
  job.masonry.brick.width = 92.4
  expect check(job) fails Problem.brick_too_narrow
  job.walls = Map()
  expect check(job) fails Problem.no_walls
}

test "a cavity wall has to be as long as a block is wide, and as high as one" {
  var job = job_of([Wall { length: 140, height: 215 }])
  job.cavity = Cavity { ..standard_cavity(), block: Brick { length: 440, width: 140, height: 215 } }
  check(job)
  job.walls["b"] = each(Wall { length: 139.9, height: 215 }, Wall { length: 140, height: 214.9 })
  expect check(job) fails Problem.smaller_than_block("b")
}

test "of a wall's reasons, only the brick comes ahead of the block" {
  small = Wall { length: 200, height: 200, openings: [opening(500, 300, 400, 300)] }
  var job = with_cavity(joined([small, Wall { length: 2000, height: 1000 }]))
  expect check(job) fails Problem.smaller_than_block("a")
  job.walls["a"].height = 64.9
  expect check(job) fails Problem.smaller_than_brick("a")
}

test "a cavity wall needs its whole thickness for each corner" {
  (bond, whole): (Bond, Millimeters) = each((:stretcher, 302.5), (:flemish, 415))
  walls = [whole, whole * 2, whole].map(length => Wall { length, height: 1000 })
  var job = with_cavity(joined(walls, bond))
  check(job)

  name = each("a", "b", "c")
  job.walls[name].length -= 0.1
  expect check(job) fails Problem.too_short_for_corners(named) and named == name
}

test "an opening keeps a whole thickness from a cavity wall's corner, at any height" {
  (low, sill) = (Wall { length: 2000, height: 1000 }, Millimeters(each(0, 1500)))
  tall = Wall { length: 2000, height: 2000, openings: [opening(302.5, sill, 1395, 500)] }
  var job = with_cavity(joined([low, tall, low]))
  job.walls["a"].openings = [opening(0, 0, 500, 500)]
  job.walls["c"].openings = [opening(1500, 0, 500, 500)]
  check(job)

  job.walls["b"].openings[0].from_start = each(302.4, 302.6)
  expect check(job) fails Problem.bad_opening("b", 1, :in_corner)
}
