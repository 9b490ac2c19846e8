// Counts the ties that hold the two leaves of cavity walls together. Everything is measured as it
// was entered, with no joint added and no height rounded up to a course.
import ./cavity { Cavity }
import ./checked
import ./job { Job, Opening, Wall }
import ./problem { Problem }
import ./proofs/exact_ties

const meter = 10_000  // in tenths of a millimeter

// Takes the inner leaf, and rounds up once for the whole of it.
pub fn count(leaf: Job, cavity: Cavity) -> Int {
  claim succeeds or fails :too_large
  claim if succeeds { result == exact_ties.for_leaf(leaf, cavity) }

  var area = 0, jambs = 0
  for _, wall in leaf.walls {
    area = checked.plus(area, face_area(wall))
    jambs = checked.plus(jambs, jamb_length(wall))
  }

  prove area == leaf.walls.values().sum(wall => exact_ties.face(wall))
  prove jambs == leaf.walls.values().sum(wall => exact_ties.jambs(wall))

  // The rates count in tenths, so both of these are in the same small parts of a tie.
  for_area = i128(area) * cavity.ties_per_m2.units
  for_jambs = i128(checked.times(jambs, meter)) * cavity.ties_per_jamb_m.units
  whole = (for_area + for_jambs).div_round(10 * meter * meter, :ceiling) else never
  Int.of(whole) else fail Problem.too_large
}

fn face_area(wall: Wall) -> Int {
  claim result == exact_ties.face(wall)

  wall.length.units * wall.height.units
    - wall.openings.sum(opening => opening.width.units * opening.height.units)
}

fn jamb_length(wall: Wall) -> Int {
  claim result == exact_ties.jambs(wall)

  wall.openings.sum(opening => jambs_of(wall, opening))
}

// An opening's two sides, except where they're at the wall's end or against another opening.
fn jambs_of(wall: Wall, opening: Opening) -> Int {
  claim result == exact_ties.jambs_of(wall, opening)

  sides = Int(opening.left() > 0) + Int(opening.right() < wall.length.units)
  sides * opening.height.units - wall.openings.sum(other => shared_side(opening, other))
}

fn shared_side(a: Opening, b: Opening) -> Int {
  claim result == exact_ties.contact(a, b) + exact_ties.contact(b, a)

  if a.left() != b.right() and a.right() != b.left() { return 0 }
  max(min(a.top(), b.top()) - max(a.bottom(), b.bottom()), 0)
}
