import ./cavity { TieRate }
import ./estimate { quote }
import ./samples { job_of, joined, opening, standard_cavity }

fn ties_for(job: Job, ties_per_m2: TieRate, ties_per_jamb_m: TieRate) -> Int {
  priced =
    quote(Job { ..job, cavity: Cavity { ..standard_cavity(), ties_per_m2, ties_per_jamb_m } })
  priced.inner_leaf?.ties else panic("the job has a cavity")
}

// With a tie for each one, this is the jambs' length in millimeters.
fn jambs_for(openings: List<Opening>) -> Int {
  ties_for(job_of([Wall { length: 4000, height: 2000, openings }]), 0, 1000)
}

test "ties go by the inner leaves' lengths and entered heights, less even a small opening" {
  wall = Wall { length: 2202.5, height: 1000, openings: [opening(500, 100, 100, 100)] }
  expect ties_for(joined([wall, wall]), 100, 0) == 2 * (200 - 1)
  expect ties_for(joined([wall, wall]), 0, 0) == 0
}

test "ties are rounded up once, for every wall's area and jambs together" {
  // Each wall takes 2.25 for its area, and 0.25 for its jambs.
  wall = Wall { length: 1000, height: 1000, openings: [opening(100, 100, 400, 250)] }
  expect ties_for(job_of([wall, wall]), 2.5, 0.5) == 5
  expect ties_for(job_of([wall, Wall { ..wall, length: 1000.1 }]), 2.5, 0.5) == 6
}

test "a side at the wall's end isn't a jamb, and a gateway's is as high as was entered" {
  expect jambs_for([opening(each(0.1, 3099.9), 0, 900, 2000)]) == 4000
  expect jambs_for([opening(each(0, 3100), 0, 900, 2000)]) == 2000
  expect jambs_for([opening(0, 500, 4000, 500)]) == 0
}

test "only the part of a side that's against another opening isn't a jamb" {
  door = opening(1000, 0, 900, 1800)
  expect jambs_for([door, opening(each(500, 1900), 1000, 500, 600)]) == 2 * 1800
  expect jambs_for([door, opening(each(500, 1900), 1400, 500, 600)]) == 2 * 2000
  expect jambs_for([door, opening(each(499.9, 1900.1), 1000, 500, 600)]) == 2 * 2400
  expect jambs_for([door, opening(each(100, 1000, 1900), 1800, 900, 200)]) == 2 * 2000
}

test "ties are counted on a huge wall, and refused if the count doesn't fit" {
  job = job_of([Wall { length: 100_000_000, height: 1_000_000 }])
  expect ties_for(job, 2.5, 3.4) == 250_000_000
  expect ties_for(job, TieRate.units(Int.max_value()), 0) fails Problem.too_large
}
