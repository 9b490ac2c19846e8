// Refuses a job that can't be built.
import ./corners { Ends }
import ./job { Corner, Job, Opening, Wall }
import ./masonry { Brick, Millimeters }
import ./problem { OpeningFault, Problem }
import ./proofs/faults

pub fn check(job: Job) {
  claim succeeds == faults.can_be_built(job)
  claim if fails problem {
    faults.has_fault(job, problem) and not faults.misleads(job, problem)
  }

  if job.walls.is_empty() { fail Problem.no_walls }
  if job.masonry.bond.has_headers() { check_header(job.masonry.brick) }
  if job.cavity is some(cavity) { check_cavity_width(cavity.width) }
  check_corners(job.corners)
  ends = corners.ends_by_wall(job)
  for name, wall in job.walls { check_wall(job, name, wall, ends[name]) }
}

const widest_middle_joint: Millimeters = 30

// Two headers take the place of one stretcher, and two stretchers lie side by side along a header.
// What they leave of its length is a joint down the middle of the wall.
fn check_header(brick: Brick) {
  middle_joint = brick.length - brick.width * 2
  if middle_joint < 0 { fail Problem.brick_too_wide }
  if middle_joint > widest_middle_joint { fail Problem.brick_too_narrow }
}

const narrowest_cavity: Millimeters = 25
const widest_cavity: Millimeters = 300

fn check_cavity_width(width: Millimeters) {
  if width < narrowest_cavity or width > widest_cavity { fail Problem.bad_cavity_width }
}

fn check_corners(list: [Corner]) {
  claim succeeds == faults.has_sound_corners(list)
  claim if fails problem { faults.has_corner_fault(list, problem) }

  for at, corner in list {
    if corner.end_of == corner.start_of { fail Problem.corner_with_itself(corner.end_of) }
    if list[..at].find_where(other => clash(corner, other)) is some(earlier) {
      fail Problem.corners_clash(earlier + 1, at + 1)
    }
  }
}

// An end of a wall can turn only one way, and two straight walls can meet only once.
fn clash(a: Corner, b: Corner) -> Bool {
  is_reversed = a.end_of == b.start_of and a.start_of == b.end_of
  a.end_of == b.end_of or a.start_of == b.start_of or is_reversed
}

fn check_wall(job: Job, name: Str, wall: Wall, ends: Ends) {
  proved require corners.are_ends_of(job, job.corners, name, ends)
  proved require faults.has_sound_cavity(job)
  claim succeeds == faults.is_sound_wall(job, name, wall)
  claim if fails problem { faults.has_wall_fault(job, name, wall, problem) }
  claim if not faults.holds_a_brick(job.masonry, wall) { fails :smaller_than_brick(_) }
  claim if not faults.holds_a_block(job, wall) {
    fails :smaller_than_brick(_) or fails :smaller_than_block(_)
  }

  // This comes first, since a wall that's entered in meters has no room for its corners or openings
  // either.
  if is_smaller(wall, job.masonry.brick) { fail Problem.smaller_than_brick(name) }
  if job.cavity is some(cavity) and is_smaller(wall, cavity.block) {
    fail Problem.smaller_than_block(name)
  }

  corner_count = [ends.start, ends.end].count(height => height > 0)
  if wall.length < job.whole_thickness() * corner_count { fail Problem.too_short_for_corners(name) }

  for at, opening in wall.openings {
    if placement_fault(job, wall, ends, opening) is some(fault) {
      fail Problem.bad_opening(name, at + 1, fault)
    }

    if wall.openings[..at].find_where(other => overlap(opening, other)) is some(earlier) {
      fail Problem.bad_opening(name, at + 1, :overlaps(earlier + 1))
    }
  }
}

fn is_smaller(wall: Wall, brick: Brick) -> Bool {
  wall.length < brick.width or wall.height < brick.height
}

fn placement_fault(job: Job, wall: Wall, ends: Ends, opening: Opening) -> OpeningFault? {
  if opening.right() > wall.length.units or opening.top() > wall.height.units {
    return :outside_wall
  }

  // Such a gap only leaves out mortar, and measuring it as an opening would add bricks.
  if opening.width <= job.masonry.joints.perpend { return :too_narrow }
  if opening.height <= job.masonry.joints.bed { return :too_low }

  // An inner leaf stops short of a corner for its whole height, even above a lower wall.
  level = if job.cavity is none { opening.bottom() } else { 0 }
  thickness = job.whole_thickness().units
  is_in_start = opening.left() < thickness and level < ends.start
  is_in_end = opening.right() > wall.length.units - thickness and level < ends.end
  if is_in_start or is_in_end { :in_corner } else { none }
}

fn overlap(a: Opening, b: Opening) -> Bool {
  a.left() < b.right() and b.left() < a.right() and a.bottom() < b.top() and b.bottom() < a.top()
}
