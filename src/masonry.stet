// The sizes of bricks and joints, and what follows from them.
//
// Lengths are entered in millimeters, and worked with as their `units`, which are whole tenths of a
// millimeter. So nothing is rounded unless the code says so.

pub type Millimeters = Decimal(1)

// No wall comes near 100 km. That's about the most for which an area still fits in 64 bits.
pub type Distance = Millimeters where 0 <= it <= 100_000_000
pub type Length = Millimeters where 0 < it <= 100_000_000

pub data Brick { length: Length, width: Length, height: Length }

// A bed joint lies under each course, and a perpend joint stands between two bricks in a course.
pub data Joints { bed: Distance, perpend: Distance }

pub data Masonry { brick: Brick, joints: Joints }

// The height of one course, which is a brick and the bed under it.
pub fn Masonry.gauge(self) -> Int { @brick.height.units + @joints.bed.units }

pub fn Masonry.courses_to_reach(self, height: Length) -> Int {
  // The wall is as high as was asked for, and wouldn't be with one course less.
  spec course_height = @brick.height.units + @joints.bed.units
  claim (result - 1) * course_height < height.units <= result * course_height

  height.units.ceil_div(@gauge())
}

// The height that a wall comes out at, since it's built in whole courses.
pub fn Masonry.built_height(self, height: Length) -> Int { @courses_to_reach(height) * @gauge() }
