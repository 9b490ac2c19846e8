// Measures the face of the brickwork, in squares of a tenth of a millimeter.
//
// Each brick is measured with the bed under it and the perpend after it. The last brick of a course
// has no perpend after it, so a wall is measured one joint longer than it is. That makes 890 mm of
// standard bricks come to exactly four.
import ./checked
import ./job { Job, Wall }
import ./masonry { Masonry }

// Counts the bricks in the job. Fractions of a brick are added up before they're rounded.
pub fn bricks(job: Job) -> Int {
  var area = 0
  for _, wall in job.walls { area = checked.plus(area, wall_area(job.masonry, wall)) }
  job.masonry.bricks_to_fill(area)
}

fn wall_area(masonry: Masonry, wall: Wall) -> Int {
  (wall.length.units + masonry.joints.perpend.units) * masonry.built_height(wall.height)
}
