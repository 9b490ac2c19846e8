import ./samples { job_of, opening }

fn check_openings(openings: List<Opening>) {
  check(job_of([Wall { length: 2000, height: 1000, openings }]))
}

test "an opening may reach the edges of its wall, but not pass them" {
  check_openings([opening(0, 0, 2000, 1000)])
  expect check_openings([opening(0.1, 0, 2000, 1000)]) fails Problem.bad_opening(
    "a",
    1,
    :outside_wall,
  )
  expect check_openings([opening(0, 0.1, 2000, 1000)]) fails Problem.bad_opening(
    "a",
    1,
    :outside_wall,
  )
}

test "openings may touch, but not overlap" {
  middle = opening(500, 300, 400, 300)
  check_openings([
    middle,
    opening(each(100, 900), 300, 400, 300),
    opening(500, each(0, 600), 400, 300),
  ])

  far = opening(1500, 0, 100, 100)
  overlapping = each(middle, opening(899.9, 599.9, 100, 100), opening(600, 0, 100, 1000))
  expect check_openings([middle, far, overlapping]) fails Problem.bad_opening("a", 3, :overlaps(1))
}

test "an opening has to be wider than a joint" {
  check_openings([opening(500, 300, 10.1, 65)])
  expect check_openings([opening(500, 300, 10, 65)]) fails Problem.bad_opening("a", 1, :too_narrow)
}
