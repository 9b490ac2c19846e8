// The laying patterns. A stretcher is a brick that shows its long face, and a header lies across
// the wall and shows its end.

// A bond with headers makes a wall that's two bricks' widths thick, so it has two leaves.
pub table Bond        | leaves: Int {
  stretcher           | 1
  english             | 2
  flemish             | 2
  english_garden_wall | 2
  flemish_garden_wall | 2
}

pub fn Bond.has_headers(self) -> Bool { @leaves == 2 }
