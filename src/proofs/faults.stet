// What makes a job one that can be built, and what each reason for refusing one means. Like
// exact.stet, this is only for claims, and shares no helper with the code.
import ../job { Corner, Job, Opening, Wall }
import ../masonry { Masonry }
import ../problem { OpeningFault, Problem }
import ./exact

pub spec fn can_be_built(job: Job) -> Bool {
  opaque
  job.walls.size > 0
    and suits_bond(job.masonry)
    and has_sound_cavity(job)
    and has_sound_corners(job.corners)
    and has_walls_for_corners(job)
    and every name, wall in job.walls { is_sound_wall(job, name, wall) }
}

pub spec fn suits_bond(masonry: Masonry) -> Bool {
  not is_too_wide(masonry) and not is_too_narrow(masonry)
}

pub spec fn is_too_wide(masonry: Masonry) -> Bool {
  masonry.bond is not :stretcher and masonry.brick.length.units < 2 * masonry.brick.width.units
}

// Its length is more than 30 mm over twice its width.
spec fn is_too_narrow(masonry: Masonry) -> Bool {
  masonry.bond is not :stretcher
    and masonry.brick.length.units > 2 * masonry.brick.width.units + 300
}

// If there's a cavity, it's from 25 to 300 mm wide.
pub spec fn has_sound_cavity(job: Job) -> Bool {
  cavity = job.cavity else return true
  250 <= cavity.width.units <= 3000
}

// A corner joins two different walls. No corner is entered twice, even with its walls the other way
// around, and no end of a wall has two.
pub spec fn has_sound_corners(list: [Corner]) -> Bool {
  every at, corner in list {
    corner.end_of != corner.start_of
      and every earlier in 0..at { are_separate(corner, list[earlier]) }
  }
}

spec fn are_separate(a: Corner, b: Corner) -> Bool {
  a.end_of != b.end_of and a.start_of != b.start_of and not joins(a, b.end_of, b.start_of)
}

spec fn joins(corner: Corner, a: Text, b: Text) -> Bool {
  (corner.end_of, corner.start_of) == (a, b) or (corner.end_of, corner.start_of) == (b, a)
}

pub spec fn has_walls_for_corners(job: Job) -> Bool {
  every corner in job.corners {
    job.walls.has(corner.end_of) and job.walls.has(corner.start_of)
  }
}

pub spec fn is_sound_wall(job: Job, name: Str, wall: Wall) -> Bool {
  holds_a_brick(job.masonry, wall)
    and holds_a_block(job, wall)
    and holds_its_corners(job, name, wall)
    and has_sound_openings(job.masonry, wall)
    and every opening in wall.openings { not cuts_into_corner(job, name, wall, opening) }
}

// The wall's face, as it was entered, has room for the end of one brick.
pub spec fn holds_a_brick(masonry: Masonry, wall: Wall) -> Bool {
  wall.length.units >= masonry.brick.width.units and wall.height.units >= masonry.brick.height.units
}

pub spec fn holds_a_block(job: Job, wall: Wall) -> Bool {
  cavity = job.cavity else return true
  wall.length.units >= cavity.block.width.units and wall.height.units >= cavity.block.height.units
}

// Each corner takes up one whole thickness of the wall's length.
spec fn holds_its_corners(job: Job, name: Str, wall: Wall) -> Bool {
  at_start = any corner in job.corners { corner.start_of == name }
  at_end = any corner in job.corners { corner.end_of == name }
  wall.length.units >= exact.whole_thickness(job) * (Int(at_start) + Int(at_end))
}

// Each opening is wider and higher than a joint, lies inside the wall and is apart from the others.
pub spec fn has_sound_openings(masonry: Masonry, wall: Wall) -> Bool {
  every at, opening in wall.openings {
    opening.width > masonry.joints.perpend
      and opening.height > masonry.joints.bed
      and is_inside(opening, wall)
      and every earlier in 0..at { are_apart(opening, wall.openings[earlier]) }
  }
}

pub spec fn is_inside(opening: Opening, wall: Wall) -> Bool {
  opening.from_start + opening.width <= wall.length and opening.sill + opening.height <= wall.height
}

spec fn are_apart(a: Opening, b: Opening) -> Bool {
  max(a.from_start, b.from_start) >= min(a.from_start + a.width, b.from_start + b.width)
    or max(a.sill, b.sill) >= min(a.sill + a.height, b.sill + b.height)
}

// With a cavity, an opening can't be above a corner either.
pub spec fn cuts_into_corner(job: Job, name: Str, wall: Wall, opening: Opening) -> Bool {
  thickness = exact.whole_thickness(job)
  to_end = wall.length.units - opening.from_start.units - opening.width.units
  any corner in job.corners {
    (job.cavity is not none or opening.sill.units < exact.corner_height(job, corner))
      and ((corner.start_of == name and opening.from_start.units < thickness)
        or (corner.end_of == name and to_end < thickness))
  }
}

// Every extra for height begins at the foot of the walls, or at least a brick or a block up.
pub spec fn has_sound_extras(job: Job) -> Bool {
  has_sound_brick_extras(job) and has_sound_block_extras(job)
}

spec fn has_sound_brick_extras(job: Job) -> Bool {
  every extra in job.rates.at_height {
    extra.above.units == 0 or extra.above.units >= job.masonry.brick.height.units
  }
}

spec fn has_sound_block_extras(job: Job) -> Bool {
  cavity = job.cavity else return true
  every extra in cavity.at_height {
    extra.above.units == 0 or extra.above.units >= cavity.block.height.units
  }
}

// The job really has this fault, in the wall, the opening or the corners that it names.
pub spec fn has_fault(job: Job, problem: Problem) -> Bool {
  match problem {
    :no_walls => job.walls.size == 0
    :brick_too_wide => is_too_wide(job.masonry)
    :brick_too_narrow => is_too_narrow(job.masonry)
    :bad_cavity_width => not has_sound_cavity(job)
    :corner_with_itself(_) | :corners_clash(_, _) => has_corner_fault(job.corners, problem)
    :unknown_wall(name) => not job.walls.has(name)
      and any corner in job.corners { corner.end_of == name or corner.start_of == name }
    :smaller_than_brick(name) | :smaller_than_block(name) =>
      job.walls.get(name) is some(wall) and has_wall_fault(job, name, wall, problem)
    :too_short_for_corners(name) | :bad_opening(name, _, _) =>
      job.walls.get(name) is some(wall) and has_wall_fault(job, name, wall, problem)
    :extra_lower_than_brick => not has_sound_brick_extras(job)
    :extra_lower_than_block => not has_sound_block_extras(job)
    :malformed(_, _) | :too_large => false
  }
}

// The reason may be true, but the job has a fault that has to be given first. The brick comes ahead
// of the cavity, and that ahead of any wall. In a wall, the order is its size against a brick, its
// size against a block, and then its corners and openings. The extras for height come last, with
// those for bricks ahead of those for blocks.
pub spec fn misleads(job: Job, problem: Problem) -> Bool {
  is_ahead_of_walls = not suits_bond(job.masonry) or not has_sound_cavity(job)
  match problem {
    :no_walls | :brick_too_wide | :brick_too_narrow => false
    :bad_cavity_width => not suits_bond(job.masonry)
    :smaller_than_block(name) => is_ahead_of_walls
      or (job.walls.get(name) is some(wall) and not holds_a_brick(job.masonry, wall))
    :too_short_for_corners(name) | :bad_opening(name, _, _) => is_ahead_of_walls
      or (job.walls.get(name) is some(wall)
        and not (holds_a_brick(job.masonry, wall) and holds_a_block(job, wall)))
    :extra_lower_than_brick => not can_be_built(job)
    :extra_lower_than_block => not can_be_built(job) or not has_sound_brick_extras(job)
    else => is_ahead_of_walls
  }
}

pub spec fn has_corner_fault(list: [Corner], problem: Problem) -> Bool {
  match problem {
    :corner_with_itself(name) => any corner in list { joins(corner, name, name) }
    :corners_clash(earlier, later) =>
      1 <= earlier < later <= list.size and not are_separate(list[later - 1], list[earlier - 1])
    else => false
  }
}

pub spec fn has_wall_fault(job: Job, name: Str, wall: Wall, problem: Problem) -> Bool {
  match problem {
    :smaller_than_brick(named) => named == name and not holds_a_brick(job.masonry, wall)
    :smaller_than_block(named) => named == name and not holds_a_block(job, wall)
    :too_short_for_corners(named) => named == name and not holds_its_corners(job, name, wall)
    :bad_opening(named, number, fault) =>
      named == name and has_opening_fault(job, name, wall, number, fault)
    else => false
  }
}

spec fn has_opening_fault(
  job: Job,
  name: Str,
  wall: Wall,
  number: Int,
  fault: OpeningFault,
) -> Bool {
  opening = wall.openings.get(number - 1) else return false
  match fault {
    :outside_wall => not is_inside(opening, wall)
    :too_narrow => opening.width <= job.masonry.joints.perpend
    :too_low => opening.height <= job.masonry.joints.bed
    :in_corner => cuts_into_corner(job, name, wall, opening)
    :overlaps(other) => 1 <= other < number and not are_apart(opening, wall.openings[other - 1])
  }
}
