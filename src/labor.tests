import ./job { Opening, Wall }
import ./rates { Rates }
import ./samples { job_of, joined, opening, with_cavity }

// This is 20 bricks by 32 courses.
fn tall_wall(openings: List<Opening> = []) -> Wall { Wall { length: 4490, height: 2400, openings } }

test "laying is charged by the thousand, with an extra for the courses at height" {
  labor = price(job_of([tall_wall()]))
  expect labor.laying == Charge { count: 640, rate: 600, amount: 384 }
  expect labor.at_height.map(line => line.charge) == [Charge { count: 240, rate: 100, amount: 24 }]
  expect labor.total == 408
}

test "a course earns an extra if any of it is above the height" {
  var job = job_of([tall_wall()])
  heights: List<Distance> = [0, 1499.9, 1500, 1574.9, 2400, 9000]
  job.rates.at_height = heights.map(above => HeightRate { above, extra_per_thousand: 100 })
  expect price(job).at_height.map(line => line.charge.count) == [640, 260, 240, 240, 0, 0]
}

test "extras for height add up, in whatever order they're entered" {
  var job = job_of([tall_wall()])
  job.rates.at_height.insert(each(0, 1), HeightRate { above: 2250, extra_per_thousand: 50 })
  expect price(job).total == 408 + 2
}

test "an opening up to the threshold leaves the laying as it was, and earns its extra" {
  labor = price(job_of([tall_wall([opening(890, 1200, 1000, 500)])]))
  expect labor.laying.count == 640
  expect labor.at_height[0].charge.count == 240
  expect labor.total == 408 + 25
}

test "an opening over the threshold comes off in full, at the rates of its courses" {
  labor = price(job_of([tall_wall([opening(890, 1200, 910, 600)])]))
  expect labor.laying.count == 640 - 4 * 8
  expect labor.at_height[0].charge.count == 240 - 4 * 4
  expect price(job_of([tall_wall([opening(890, 1200, 1000, 500.1)])])).laying.count == 611
}

test "small openings aren't added together to pass the threshold" {
  small = [opening(500, 0, 1000, 400), opening(1500, 0, 1000, 400)]
  expect price(job_of([tall_wall(small)])).laying.count == 640
}

test "openings that touch each earn the extra" {
  touching = [opening(890, 0, 910, 2100), opening(1800, 975, 900, 1125)]
  expect price(job_of([tall_wall(touching)])).openings == Charge { count: 2, rate: 25, amount: 50 }
}

test "a corner's bricks and its extra are each charged once" {
  labor = price(joined([tall_wall(), tall_wall()]))
  expect labor.laying.count == 2 * 640 - 16
  expect labor.at_height[0].charge.count == 2 * 240 - 6
  expect labor.corners == Charge { count: 1, rate: 30, amount: 30 }
}

test "a small job is topped up to the minimum day charge" {
  labor = price(job_of([Wall { length: 890, height: 750 }]))
  expect labor.laying.amount == 24
  expect labor.top_up == 196
  expect labor.total == 220
}

test "part of a cent is rounded up" { expect per_thousand(1, 600.01).amount == 0.61 }

// Behind 30 courses of 20 bricks, this has 10 courses of 10 blocks.
fn cavity_wall(openings: List<Opening> = []) -> Wall {
  Wall { length: 4490, height: 2250, openings }
}

fn block_counts(job: Job) -> List<Int> {
  blocks = price(with_cavity(job)).blocks else panic("the job has a cavity")
  [blocks.laying.count] + blocks.at_height.map(line => line.charge.count)
}

test "blocks earn the cavity's rates by their own courses, and bricks keep theirs" {
  labor = price(with_cavity(job_of([cavity_wall()])))
  expect labor.blocks == LeafLabor {
    laying: Charge { count: 100, rate: 1900, amount: 190 },
    at_height: [HeightCharge { above: 1500, charge: Charge { count: 40, rate: 300, amount: 12 } }],
    total: 202,
  }

  expect labor.total == 360 + 20 + 202
}

test "an opening only comes off the blocks' labor if it's over the threshold" {
  expect block_counts(job_of([cavity_wall([opening(890, 1350, 1000, 500)])])) == [100, 40]
  expect block_counts(job_of([cavity_wall([opening(890, 1125, 910, 675)])])) == [94, 36]
}

test "an opening or a corner earns its extra once for both leaves" {
  labor = price(with_cavity(joined([cavity_wall([opening(890, 0, 910, 2100)]), cavity_wall()])))
  expect labor.openings == Charge { count: 1, rate: 25, amount: 25 }
  expect labor.corners == Charge { count: 1, rate: 30, amount: 30 }
}

test "one minimum covers both leaves" {
  labor = price(with_cavity(job_of([Wall { length: 2240, height: 900 }])))
  expect labor.top_up == 220 - 72 - 38
  expect labor.total == 220
}

fn discounted(job: Job, percent: DiscountRate) -> Labor {
  price(Job { ..job, rates: Rates { ..job.rates, discount_percent: percent } })
}

test "a discount is a share of every charge, for both leaves" {
  job = with_cavity(joined([cavity_wall([opening(890, 0, 910, 2100)]), cavity_wall()]))
  (full, labor) = (price(job), discounted(job, 50))
  expect labor.discount
    == Discount { percent: 50, charges: full.total, amount: full.total.div(2, :down) }
  expect labor.total == full.total - labor.discount.amount
  expect Labor { ..labor, discount: full.discount, total: full.total } == full
}

test "a discount is rounded down once, on the sum of the charges" {
  // Line by line, this would be 0.38 off 384.00, and 0.02 off 24.00 and off 25.00.
  job = job_of([tall_wall([opening(890, 1200, 1000, 500)])])
  expect discounted(job, 0.1).discount.amount == 0.43
  expect discount_on(9.99, 0.1).amount == 0
  expect discount_on(10, 0.1).amount == 0.01
}

test "the largest charges can be discounted" {
  largest = Money.units(Int.max_value())
  expect discount_on(largest, 100).amount == largest
  expect discount_on(largest, 0.1).amount == 92_233_720_368_547.75
}

test "a discount never takes the labor below the minimum day charge" {
  var job = job_of([tall_wall()])
  labor = discounted(job, 50)
  expect (labor.discount.amount, labor.top_up, labor.total) == (204, 16, 220)

  job.rates.minimum_day_charge = 204
  expect discounted(job, 50).top_up == 0
  expect discounted(job, 100).total == 204

  job.rates.minimum_day_charge = 0
  expect discounted(job, 100).total == 0
}

test "a top-up isn't discounted" {
  labor = discounted(job_of([Wall { length: 890, height: 750 }]), 10)
  expect labor.discount == Discount { percent: 10, charges: 24, amount: 2.4 }
  expect (labor.top_up, labor.total) == (198.4, 220)
}
