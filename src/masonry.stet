// The sizes of bricks and joints, and what follows from them.
//
// Lengths are entered in millimeters, and worked with as their `units`, which are whole tenths of a
// millimeter. So nothing is rounded unless the code says so.
import ./bond { Bond }
import ./checked
import ./proofs/exact
import ./proofs/faults

pub type Millimeters = Decimal(1)
pub type Liters = Decimal(1)

// No wall comes near 100 km. That's about the most for which an area still fits in 64 bits.
pub type Distance = Millimeters where 0 <= it <= 100_000_000
pub type Length = Millimeters where 0 < it <= 100_000_000

// With eight places, an area's units are squares of a tenth of a millimeter.
pub type SquareMeters = Decimal(8)
pub type Area = SquareMeters where it >= 0

pub data Brick { length: Length, width: Length, height: Length }

// A bed joint lies under each course, and a perpend joint stands between two bricks in a course.
pub data Joints { bed: Distance, perpend: Distance }

pub data Masonry { brick: Brick, joints: Joints, bond: Bond }

// The height of one course, which is a brick and the bed under it.
internal fn Masonry.gauge(self) -> Int { @brick.height.units + @joints.bed.units }

// The length of wall that one stretcher takes up, with its joint.
internal fn Masonry.pitch(self) -> Int { @brick.length.units + @joints.perpend.units }

internal fn Masonry.thickness(self) -> Length {
  if @bond.has_headers() { @brick.length } else { @brick.width }
}

internal fn Masonry.courses_to_reach(self, height: Length) -> Int {
  // The wall is as high as was asked for, and wouldn't be with one course less.
  spec course_height = @brick.height.units + @joints.bed.units
  claim (result - 1) * course_height < height.units <= result * course_height

  height.units.ceil_div(@gauge())
}

// The height that a wall comes out at, since it's built in whole courses.
internal fn Masonry.built_height(self, height: Length) -> Int {
  @courses_to_reach(height) * @gauge()
}

// The top of the highest course that doesn't rise above `height`.
internal fn Masonry.last_course_line(self, height: Distance) -> Size {
  height.units / @gauge() * @gauge()
}

// Counts the whole bricks behind an area of wall face. A header shows half the face of a stretcher,
// and reaches through the wall, so only how many bricks deep it is matters, and not the pattern.
internal fn Masonry.bricks_to_fill(self, area: Int) -> Int {
  proved require area >= 0

  checked.scale_up(area, @bond.bricks_deep(), @pitch() * @gauge())
}

// Mortar fills all of the wall that isn't brick, including any joint down its middle.
internal fn Masonry.mortar_to_lay(self, bricks: Int) -> Liters {
  claim if succeeds { result.units == exact.mortar(self, bricks) }
  claim if succeeds and bricks >= 0 and not faults.is_too_wide(self) { result >= 0 }

  // These are the volumes behind the face of one stretcher, where there are `deep` bricks.
  deep = @bond.bricks_deep()
  wall = checked.times(@pitch() * @gauge(), @thickness().units)
  clay = checked.times(@brick.length.units * @brick.height.units, @brick.width.units * deep)
  Liters.units(checked.scale_up(bricks, wall - clay, deep * volume_of_deciliter))
}

const volume_of_deciliter = 100_000_000  // in cubes of a tenth of a millimeter
