// Refuses a job that can't be built.
import ./job { Job, Opening, Wall }
import ./masonry { Masonry }
import ./problem { OpeningFault, Problem }

pub fn check(job: Job) {
  if job.walls.is_empty() { fail Problem.no_walls }
  if not suits_bond(job.masonry) { fail Problem.brick_too_wide }
  for name, wall in job.walls { check_wall(job.masonry, name, wall) }
}

// Two headers take the place of one stretcher, and two stretchers lie side by side along a header.
fn suits_bond(masonry: Masonry) -> Bool {
  not masonry.bond.has_headers() or masonry.brick.width * 2 <= masonry.brick.length
}

fn check_wall(masonry: Masonry, name: Str, wall: Wall) {
  for at, opening in wall.openings {
    if opening_fault(masonry, wall, opening, wall.openings[..at]) is some(fault) {
      fail Problem.bad_opening(name, at + 1, fault)
    }
  }
}

fn opening_fault(
  masonry: Masonry,
  wall: Wall,
  opening: Opening,
  earlier: [Opening],
) -> OpeningFault? {
  if opening.right() > wall.length.units or opening.top() > wall.height.units {
    return :outside_wall
  }

  // Such a gap only leaves out mortar, and measuring it as an opening would add bricks.
  if opening.width <= masonry.joints.perpend { return :too_narrow }

  earlier.find_where(other => overlap(opening, other)).map(at => OpeningFault.overlaps(at + 1))
}

fn overlap(a: Opening, b: Opening) -> Bool {
  a.left() < b.right() and b.left() < a.right() and a.bottom() < b.top() and b.bottom() < a.top()
}
