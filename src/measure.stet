// Measures the face of the brickwork, in squares of a tenth of a millimeter.
//
// Each brick is measured with the bed under it and the perpend after it. The last brick of a course
// has no perpend after it, so a wall is measured one joint longer than it is. That makes 890 mm of
// standard bricks come to exactly four.
import ./checked
import ./corners
import ./job { Corner, Job, Opening, Wall }
import ./masonry { Masonry }

// Counts the bricks in the job. Fractions of a brick are added up before they're rounded.
pub fn bricks(job: Job) -> Int {
  var area = 0
  for _, wall in job.walls { area = checked.plus(area, wall_area(job.masonry, wall)) }
  for corner in job.corners { area -= corner_area(job, corner) }
  job.masonry.bricks_to_fill(area)
}

fn wall_area(masonry: Masonry, wall: Wall) -> Int {
  solid = (wall.length.units + masonry.joints.perpend.units) * masonry.built_height(wall.height)
  solid - wall.openings.sum(opening => opening_area(masonry, wall, opening))
}

// An opening in the middle of a wall splits each course in two, and both parts are measured one
// joint longer. So a doorway of 910 mm takes the place of exactly four standard bricks.
fn opening_area(masonry: Masonry, wall: Wall, opening: Opening) -> Int {
  joint = masonry.joints.perpend.units
  left = if opening.left() == 0 { 0 } else { opening.left() + joint }
  right = if opening.right() == wall.length.units {
    opening.right() + joint
  } else {
    opening.right()
  }

  (right - left) * (opening.built_top(wall, masonry) - opening.bottom())
}

// In each course, one wall runs through the corner. The other stops short of it by the first one's
// thickness and a joint, and this is the area that it doesn't have.
fn corner_area(job: Job, corner: Corner) -> Int {
  width = job.masonry.thickness().units + job.masonry.joints.perpend.units
  width * corners.shared_height(job, corner)
}
