import ./bond { Bond }
import ./estimate { InnerLeaf, WallSummary, quote }
import ./materials { CavityOrder }
import ./samples { job_of, joined, opening, standard_cavity, with_cavity }

fn walls_behind(job: Job) -> List<Wall> { leaf(with_cavity(job), standard_cavity()).walls.values() }

fn quoted_leaf(job: Job) -> InnerLeaf {
  quote(with_cavity(job)).inner_leaf else panic("the job has a cavity")
}

test "an inner leaf is shorter by the outer leaf and the cavity, at each corner" {
  walls = List.filled(3, Wall { length: 2000, height: 1000 })
  expect walls_behind(job_of(walls)) == walls
  expect walls_behind(joined(walls)).map(wall => wall.length) == [1797.5, 1595, 1797.5]
  expect walls_behind(joined(walls, :english)).map(wall => wall.length) == [1685, 1370, 1685]
}

test "openings stay in line through both leaves" {
  wall = Wall { length: 2000, height: 1000, openings: [opening(500, 100, 400, 300)] }
  expect walls_behind(joined([wall, wall])).flat_map(each => each.openings)
    == [opening(500, 100, 400, 300), opening(297.5, 100, 400, 300)]
}

test "blocks are laid in stretcher bond and in their own courses, whatever the bricks' bond" {
  measured = quoted_leaf(job_of([Wall { length: 1790, height: 700 }], each(Bond.all)))
  expect measured.walls == [WallSummary { name: "a", courses: 4, built_height: 900, cuts: 4 }]
  expect measured.blocks == 16
}

test "an inner corner is counted once, and the higher leaf is short for its whole height" {
  // Both leaves are 4 blocks long. The corner is 110 mm by 9 courses, which is 2.2 blocks.
  (low, high) = (Wall { length: 1992.5, height: 2025 }, Wall { length: 1992.5, height: 4500 })
  expect quoted_leaf(joined(each([low, high], [high, low]))).blocks == 4 * 9 + 4 * 20 - 2
}

test "a gateway stays open when the inner leaf is rounded up to a course" {
  wall = Wall { length: 2690, height: 1000, openings: [opening(890, 0, 910, 1000)] }
  expect quoted_leaf(job_of([wall])).blocks == 4 * 5
}

test "each leaf's mortar is rounded up, and their sum is ordered once" {
  // The bricks take 3.567 liters, and the blocks 1.33.
  priced = quote(with_cavity(job_of([Wall { length: 890, height: 225 }])))
  expect priced.inner_leaf?.mortar == 1.4
  expect priced.mortar == 5
  expect priced.materials.mortar.map(line => line.packs.count) == [1, 1]
}

test "blocks and ties get their own waste and packs" {
  order = quote(with_cavity(job_of([Wall { length: 3140, height: 2250 }]))).materials
  CavityOrder { blocks, ties } = order.cavity else panic("the job has a cavity")
  expect (blocks.with_waste, blocks.packs.count) == (74, 2)  // for 70 blocks
  expect (ties.with_waste, ties.packs.count) == (20, 1)  // for 18 ties
  expect order.total == 947.5  // with 600 for bricks, and 73 for mortar
}
