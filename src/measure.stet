// Measures the face of the brickwork, in squares of a tenth of a millimeter.
//
// Each brick is measured with the bed under it and the perpend after it. The last brick of a course
// has no perpend after it, so a wall is measured one joint longer than it is. That makes 890 mm of
// standard bricks come to exactly four.
import ./checked
import ./corners
import ./job { Corner, Job, Opening, Wall }
import ./masonry { Area, Masonry }
import ./proofs/area_bounds
import ./proofs/exact
import ./proofs/faults

// What to measure. The defaults take in the whole of the walls, and leave out every opening.
pub data Scope {
  level: Size = 0,      // Only what's above this height counts. It's in tenths of a millimeter.
  threshold: Area = 0,  // An opening counts as solid wall unless it's larger than this.
}

// Fractions of a brick are added up before they're rounded.
internal fn bricks(job: Job, scope: Scope) -> Int {
  proved require faults.can_be_built(job)
  claim succeeds or fails :too_large
  claim if succeeds {
    result == exact.bricks(job, scope.level, scope.threshold.units)
  }

  claim if succeeds { result >= 0 }

  spec (level, threshold) = (scope.level, scope.threshold.units)
  var area = 0
  for _, wall in job.walls {
    area = checked.plus(area, wall_area(job.masonry, wall, scope))
  }

  spec walls = job.walls.values().sum(wall => exact.wall_area(job.masonry, wall, level, threshold))
  prove area == walls
  for at, corner in job.corners {
    // Each corner so far has come off once.
    invariant area == walls - job.corners[..at].sum(each => exact.corner_area(job, each, level))

    area -= corner_area(job, corner, scope)
  }

  // What's left is the exact area, which is never negative.
  prove area == exact.area(job, level, threshold)
  proof area_bounds.area_shrinks_with_height(job, level, level, threshold)
  job.masonry.bricks_to_fill(area)
}

fn Scope.height_within(self, bottom: Int, top: Int) -> Int { max(top - max(bottom, @level), 0) }

fn wall_area(masonry: Masonry, wall: Wall, scope: Scope) -> Int {
  claim result == exact.wall_area(masonry, wall, scope.level, scope.threshold.units)

  length = wall.length.units + masonry.joints.perpend.units
  solid = length * scope.height_within(0, masonry.built_height(wall.height))
  solid
    - wall.openings.sum(opening => opening_area(masonry, wall, opening, scope))
    - wall.openings.sum(opening => seam_area(masonry, wall, opening, scope))
}

// An opening in the middle of a wall splits each course in two, and both parts are measured one
// joint longer. So a doorway of 910 mm takes the place of exactly four standard bricks.
fn opening_area(masonry: Masonry, wall: Wall, opening: Opening, scope: Scope) -> Int {
  claim result == exact.opening_area(masonry, wall, opening, scope.level, scope.threshold.units)

  if not opening.is_larger_than(scope.threshold) { return 0 }

  joint = masonry.joints.perpend.units
  left = if opening.left() == 0 { 0 } else { opening.left() + joint }
  right = opening.right() + if opening.right() == wall.length.units { joint } else { 0 }
  (right - left) * scope.height_within(opening.bottom(), opening.built_top(wall, masonry))
}

// Where an opening begins just as another ends, no brick comes before it, and so no joint does.
fn seam_area(masonry: Masonry, wall: Wall, opening: Opening, scope: Scope) -> Int {
  claim result == exact.seam_area(masonry, wall, opening, scope.level, scope.threshold.units)

  masonry.joints.perpend.units
    * wall.openings.sum(before => seam_height(masonry, wall, before, opening, scope))
}

fn seam_height(masonry: Masonry, wall: Wall, before: Opening, after: Opening, scope: Scope) -> Int {
  claim result
    == exact.seam_height(masonry, wall, before, after, scope.level, scope.threshold.units)

  if before.right() != after.left() { return 0 }
  if not before.is_larger_than(scope.threshold) { return 0 }
  if not after.is_larger_than(scope.threshold) { return 0 }

  top = min(before.built_top(wall, masonry), after.built_top(wall, masonry))
  scope.height_within(max(before.bottom(), after.bottom()), top)
}

// In each course, one wall runs through the corner. The other stops short of it by the first one's
// thickness and a joint, and this is the area that it doesn't have.
fn corner_area(job: Job, corner: Corner, scope: Scope) -> Int {
  claim if succeeds { result == exact.corner_area(job, corner, scope.level) }

  width = job.masonry.thickness().units + job.masonry.joints.perpend.units
  width * scope.height_within(0, corners.shared_height(job, corner))
}
