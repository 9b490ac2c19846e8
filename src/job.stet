// What the bricklayer enters.
import json { Json }
import ./cavity { Cavity }
import ./masonry { Area, Distance, Length, Masonry, Millimeters }
import ./materials { Materials }
import ./problem { Problem }
import ./rates { Rates }

pub data Job {
  masonry: Masonry,
  materials: Materials,
  rates: Rates,
  walls: Map<Text, Wall>,  // by name
  corners: List<Corner> = [],
  cavity: Cavity? = none,  // With one, `walls` are the outer leaves.
}

// A right angle, where the end of one wall meets the start of another.
pub data Corner { end_of: Text, start_of: Text }

// A wall's length is taken along its outside face, to the outside of any corner.
pub data Wall { length: Length, height: Length, openings: List<Opening> = [] }

// A door, a window or any other rectangular gap.
pub data Opening {
  from_start: Distance,  // from the start of the wall to the opening's nearer side
  sill: Distance = 0,    // from the foot of the wall to the bottom of the opening
  width: Length,
  height: Length,
}

// These are the opening's edges, in tenths of a millimeter from the start and the foot of its wall.
internal fn Opening.left(self) -> Int { @from_start.units }
internal fn Opening.right(self) -> Int { @from_start.units + @width.units }
internal fn Opening.bottom(self) -> Int { @sill.units }
internal fn Opening.top(self) -> Int { @sill.units + @height.units }

internal fn Opening.is_larger_than(self, area: Area) -> Bool {
  @width.units * @height.units > area.units
}

// A gap that reaches the top of the wall, such as a gateway, stays open when the wall is rounded up
// to a whole course.
internal fn Opening.built_top(self, wall: Wall, masonry: Masonry) -> Int {
  if @top() == wall.height.units { masonry.built_height(wall.height) } else { @top() }
}

// How thick the walls are, through both leaves if there's a cavity.
internal fn Job.whole_thickness(self) -> Millimeters {
  cavity = @cavity else return @masonry.thickness()
  @masonry.thickness() + cavity.width + cavity.block.width
}

internal fn Job.opening_count(self) -> Int { @walls.values().sum(wall => wall.openings.size) }

pub Job is Json

// Reads a job from JSON. An unknown field is refused, so that a misspelled one can't change a price
// without being noticed.
pub fn Job.from_json(source: [u8]) -> Job fails Problem {
  json.decode_strict<Job>(source) catch e {
    fail Problem.malformed(if e.path.is_empty() { "the job" } else { e.path }, "{e.reason}")
  }
}
