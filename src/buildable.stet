// Refuses a job that can't be built.
import ./job { Job }
import ./masonry { Masonry }
import ./problem { Problem }

pub fn check(job: Job) {
  if job.walls.is_empty() { fail Problem.no_walls }
  if not suits_bond(job.masonry) { fail Problem.brick_too_wide }
}

// Two headers take the place of one stretcher, and two stretchers lie side by side along a header.
fn suits_bond(masonry: Masonry) -> Bool {
  not masonry.bond.has_headers() or masonry.brick.width * 2 <= masonry.brick.length
}
