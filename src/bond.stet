// The laying patterns. A stretcher is a brick that shows its long face, and a header lies across
// the wall and shows its end.
//
// Places along a course are counted from the start of the wall in quarters of a stretcher with its
// joint. So a stretcher covers four, and a header two.

// The column is how many bricks deep the wall is. It's named `leaves` because callers can read it,
// but everywhere else a leaf is one side of a cavity. So use `bricks_deep` here.
pub table Bond        | leaves: Int {
  stretcher           | 1
  english             | 2
  flemish             | 2
  english_garden_wall | 2
  flemish_garden_wall | 2
}

// How many stretchers lie side by side through the wall. A header is as long as two are wide.
internal fn Bond.bricks_deep(self) -> Int { @leaves }

internal fn Bond.has_headers(self) -> Bool { @bricks_deep() == 2 }

// A course repeats some stretchers and then some headers. One repeat begins at `offset`.
pub type Course { stretchers: u8 = 0, headers: u8 = 0, offset: u8 = 0 }
  where stretchers > 0 or headers > 0

// Courses are numbered from 0 at the foot of the wall.
internal fn Bond.course(self, number: Int) -> Course {
  is_odd = number % 2 == 1
  stretchers = Course { stretchers: 1, offset: if is_odd { 2 } else { 0 } }
  headers = Course { headers: 1, offset: 1 }
  match self {
    :stretcher => stretchers
    :english => if is_odd { headers } else { stretchers }
    :flemish => Course { stretchers: 1, headers: 1, offset: if is_odd { 3 } else { 0 } }
    :english_garden_wall => if number % 4 == 3 { headers } else { stretchers }
    :flemish_garden_wall => Course { stretchers: 3, headers: 1, offset: if is_odd { 7 } else { 0 } }
  }
}

// The quarters that a brick, or a row of them, covers on the face of the wall, up to but not
// including `to`.
pub data Face { from: Int, to: Int }

pub fn Course.face_at(self, quarter: Int) -> Face {
  claim result.from <= quarter < result.to

  headers_begin = 4 * Int(@stretchers)
  into_repeat = (quarter - @offset).floor_mod(headers_begin + 2 * Int(@headers))
  size = if into_repeat < headers_begin { 4 } else { 2 }
  from = quarter - into_repeat % size
  Face { from, to: from + size }
}

// Counts the bricks behind whole faces. In a wall that's two bricks deep, a stretcher hides
// another.
internal fn Bond.bricks_behind(self, faces: Face) -> Int {
  (faces.to - faces.from) * @bricks_deep() / 4
}
