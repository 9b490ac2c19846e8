import ./bond { Bond }
import ./job { Opening }
import ./masonry { Brick, Length, Millimeters }
import ./samples { opening, standard }

// Counts the cuts in a wall of four courses that has no corners.
fn cuts_in(length: Length, bond: Bond = :stretcher, openings: List<Opening> = []) -> Int {
  count(standard(bond), Wall { length, height: 300, openings }, Ends {})
}

test "stretcher bond needs two half bricks in every other course" {
  expect cuts_in(890) == 4
  expect cuts_in(1002.5) == 4  // With half a brick more, there's one in each course.
}

test "joints make up a small difference in length, and a larger one is cut" {
  expect cuts_in(each(880, 900, 900.1, 910)) == 4
  expect cuts_in(each(879.9, 910.1)) == 6
}

// These are in tenths of a millimeter.
type Quarter = Int where 300 <= it <= 1200
type Perpend = Int where 1 <= it <= 300

type Few = Int where 0 <= it <= 20

test "a run of whole bricks has no cuts, with or without a sliver at each end" (
  bond: Bond,
  number: Few,
  quarter: Quarter,
  perpend: Perpend,
  width: Length,
  from: Few,
  span: Few,
  pieces: [Perpend; 2],
  is_corner: [Bool; 2],
) {
  var masonry = standard(bond)
  masonry.brick = Brick { length: Millimeters.units(4 * quarter - perpend), width, height: 65 }
  masonry.joints.perpend = Millimeters.units(perpend)
  row = Row { masonry, course: bond.course(number) }

  // The whole bricks begin far enough along the wall to leave room for a sliver.
  left = row.course.face_at(8 + from).from * quarter
  right = row.course.face_at(8 + from + span).to * quarter - perpend
  slivers = pieces.map(piece => min(piece, perpend))
  start = Edge { at: each(left, left - perpend - slivers[0]), is_corner: is_corner[0] }
  end = Edge { at: each(right, right + perpend + slivers[1]), is_corner: is_corner[1] }
  expect row.cuts_in_run(start, end) == 0
}

test "a sliver that a sill passes through is cut with the rest of its course" {
  // The sill passes through two bricks and the sliver. Two other courses are cut at both ends.
  expect cuts_in(905, openings: [opening(450, 180, 455, 120)]) == 3 + 2 * 2
}

test "a bond with headers needs a closer at each end of the courses that are offset" {
  expect cuts_in(890, :english) == 4
  expect cuts_in(890, :flemish) == 4
  expect cuts_in(890, :english_garden_wall) == 2
}

test "a stretcher that's cut in a thick wall has another behind it" {
  expect cuts_in(830, :english) == 2 * 2 + 2 * 1
}

test "at a corner, the other wall's brick fills the place of a half" {
  wall = Wall { length: 890, height: 300 }  // 3,000 tenths
  expect count(standard(), wall, Ends { start: 3000, end: 3000 }) == 0
  expect count(standard(), wall, Ends { start: 3000 }) == 2
  expect count(standard(), wall, Ends { end: 1500 }) == 3
}

// Counts the cuts in a wall of two courses of blocks, which take up 450 by 225 mm with their
// joints.
fn block_cuts(length: Length, ends: Ends = Ends {}, bond: Bond = :stretcher) -> Int {
  masonry = Masonry { ..standard(bond), brick: Brick { length: 440, width: 100, height: 215 } }
  count(masonry, Wall { length, height: 450 }, ends)
}

test "at a corner, a narrow block fills its own width, and not the place of a half" {
  expect block_cuts(1790) == 2
  expect block_cuts(1790, Ends { start: 4500, end: 4500 }) == 2

  // The first course has 100 mm left after four blocks, and the second is cut at both ends.
  expect block_cuts(1900) == 3
  expect block_cuts(each(1890, 1900, 1910), Ends { end: 4500 }) == 2
  expect block_cuts(each(1889.9, 1910.1), Ends { end: 4500 }) == 3
}

// No job has headers this narrow, but they show the rule more plainly than one that's nearly half.
test "a narrow header is still set out at half a stretcher" {
  // The course of headers has 102.5 mm left at each end, which a whole header fills.
  expect block_cuts(1790, bond: :english) == 0

  // With 50 mm more, that's too much for one header. The stretchers end in a closer too.
  expect block_cuts(1840, bond: :english) == 2
}

test "an opening is cut around at its sides" {
  expect cuts_in(2690, openings: [opening(890, 0, 910, 300)]) == 8
  expect cuts_in(2690, openings: [opening(1790, 0, 460, 300), opening(440, 0, 460, 300)]) == 12
}

test "a sill or a head that misses a joint is cut along its length" {
  expect cuts_in(2690, openings: [opening(890, 180, 910, 120)]) == 4 + 4 + 2
  expect cuts_in(2690, openings: [opening(890, 0, 910, 100)]) == 4 + 5
}

test "a hole inside one brick is one cut" {
  expect cuts_in(890, openings: [opening(300, 20, 40, 40)]) == 4 + 1
}

test "nothing is cut where a door meets the fanlight above it" {
  parts = [opening(890, 0, 910, 200), opening(890, 200, 910, 100)]
  expect cuts_in(2690, openings: parts) == 8
}

test "a brick under the sills of two windows that touch is cut once" {
  halves = [opening(890, 180, 350, 120), opening(1240, 180, 560, 120)]
  expect cuts_in(2690, openings: halves) == 4 + 4 + 2
}

test "no perpend stands on the one below it" {
  bond = each(Bond.all)
  for number in 0..8 {
    for quarter in 0..56 {
      has_joint = bond.course(number).face_at(quarter).from == quarter
      expect not has_joint or bond.course(number + 1).face_at(quarter).from != quarter
    }
  }
}
