// Proves that openings and corners never take more off a job than its walls have, between any two
// levels. So no measured area is negative.
//
// A corner is taken off the wall that ends in it. A wall ends in at most one, and that corner and
// the wall's openings are rectangles on its face that don't overlap.
import ../job { Corner, Job, Opening, Wall }
import ../masonry { Masonry }
import ./exact
import ./faults
import ./rectangles { Rectangle }

// There's never more brickwork above a higher level than above a lower one, nor less than none.
pub proof fn area_shrinks_with_height(job: Job, low: Int, high: Int, threshold: Int) {
  require faults.can_be_built(job), 0 <= low <= high
  claim exact.area(job, low, threshold) >= exact.area(job, high, threshold) >= 0

  spec walls = job.walls.entry_list()

  // At both levels, the job's area is the sum of each wall's own.
  area_by_wall(job, low, threshold)
  area_by_wall(job, high, threshold)
  prove every wall in walls {
    own_area(job, wall.key, wall.value, low, threshold)
      >= own_area(job, wall.key, wall.value, high, threshold)
      >= 0
  } by {
    own_area_shrinks(job, wall.key, wall.value, low, high, threshold)
  }

  sum_le(
    walls,
    wall => own_area(job, wall.key, wall.value, high, threshold),
    wall => own_area(job, wall.key, wall.value, low, threshold),
  )
}

pub proof fn paid_bricks_shrink_with_height(job: Job) {
  require faults.can_be_built(job)
  claim every low: Size, high: Size {
    if low <= high {
      exact.paid_bricks(job, low) >= exact.paid_bricks(job, high) >= 0
    }
  } by {
    if low <= high { fewer_are_paid_above(job, low, high) }
  }
}

proof fn fewer_are_paid_above(job: Job, low: Int, high: Int) {
  require faults.can_be_built(job), 0 <= low <= high
  claim exact.paid_bricks(job, low) >= exact.paid_bricks(job, high) >= 0

  spec gauge = exact.gauge(job.masonry)
  spec threshold = job.rates.opening_threshold_m2.units
  area_shrinks_with_height(job, low - low % gauge, high - high % gauge, threshold)
}

// A wall's brickwork, less the corner that it ends in.
spec fn own_area(job: Job, name: Text, wall: Wall, level: Int, threshold: Int) -> Int {
  exact.wall_area(job.masonry, wall, level, threshold) - end_area(job, name, level)
}

spec fn end_area(job: Job, name: Text, level: Int) -> Int {
  job.corners.sum(corner => share(job, name, corner, level))
}

spec fn share(job: Job, name: Text, corner: Corner, level: Int) -> Int {
  if corner.end_of == name { exact.corner_area(job, corner, level) } else { 0 }
}

proof fn area_by_wall(job: Job, level: Int, threshold: Int) {
  require faults.has_walls_for_corners(job)

  spec walls = job.walls.entry_list()
  claim exact.area(job, level, threshold)
    == walls.sum(wall => own_area(job, wall.key, wall.value, level, threshold))

  sum_by_rows_or_columns(
    walls,
    job.corners,
    (wall, corner) => share(job, wall.key, corner, level),
    wall => end_area(job, wall.key, level),
    corner => exact.corner_area(job, corner, level),
  )
}

proof fn own_area_shrinks(job: Job, name: Text, wall: Wall, low: Int, high: Int, threshold: Int) {
  require faults.has_sound_corners(job.corners), faults.is_sound_wall(job, name, wall)
  require faults.has_sound_cavity(job), job.walls.get(name) == wall, 0 <= low <= high
  claim own_area(job, name, wall, low, threshold) >= own_area(job, name, wall, high, threshold) >= 0

  if job.corners.find_where(corner => corner.end_of == name) is some(at) {
    sum_differs_at(job.corners, at, corner => share(job, name, corner, low), _ => 0)
    sum_differs_at(job.corners, at, corner => share(job, name, corner, high), _ => 0)
    spec height = exact.corner_height(job, job.corners[at])
    prove 0 <= height <= exact.built(job.masonry, wall.height.units)
    face_shrinks(job.masonry, wall, height, low, high, threshold)
  } else {
    face_shrinks(job.masonry, wall, 0, low, high, threshold)
  }
}

// The end of the wall is solid, for one thickness and up to `height`.
spec fn has_room_for_corner(masonry: Masonry, wall: Wall, height: Int) -> Bool {
  begins = wall.length.units - exact.thickness(masonry)
  0 <= height <= exact.built(masonry, wall.height.units)
    and (height == 0 or begins >= 0)
    and every opening in wall.openings {
      opening.sill.units >= height or opening.from_start.units + opening.width.units <= begins
    }
}

// The same as `own_area`, for a wall that ends in a corner of the given height.
spec fn face_area(masonry: Masonry, wall: Wall, height: Int, level: Int, threshold: Int) -> Int {
  width = exact.thickness(masonry) + masonry.joints.perpend.units
  exact.wall_area(masonry, wall, level, threshold) - width * exact.rise(0, height, level)
}

proof fn face_shrinks(
  masonry: Masonry,
  wall: Wall,
  height: Int,
  low: Int,
  high: Int,
  threshold: Int,
) {
  require faults.has_sound_openings(masonry, wall), has_room_for_corner(masonry, wall, height)
  require 0 <= low <= high
  claim face_area(masonry, wall, height, low, threshold)
    >= face_area(masonry, wall, height, high, threshold)
    >= 0

  spec top = max(high, exact.built(masonry, wall.height.units))
  band_has_room(masonry, wall, height, low, high, threshold)
  band_has_room(masonry, wall, height, high, top, threshold)
  prove every opening in wall.openings {
    exact.opening_area(masonry, wall, opening, top, threshold) == 0
      and exact.seam_area(masonry, wall, opening, top, threshold) == 0
  }
}

// The wall's face between two levels.
spec fn band(masonry: Masonry, wall: Wall, low: Int, high: Int) -> Rectangle {
  Rectangle {
    left: 0,
    right: wall.length.units + masonry.joints.perpend.units,
    bottom: low,
    top: min(high, exact.built(masonry, wall.height.units)),
  }
}

// The most that an opening and its seam can take off the face. That's nothing unless it exceeds the
// threshold.
spec fn gap(masonry: Masonry, wall: Wall, opening: Opening, threshold: Int) -> Rectangle {
  joint = masonry.joints.perpend.units
  (left, bottom) = (opening.from_start.units, opening.sill.units)
  (right, top) = (left + opening.width.units, exact.head(masonry, wall, opening))
  Rectangle {
    left,
    right: if right == wall.length.units { right + joint } else { right },
    bottom,
    top: if opening.width.units * opening.height.units > threshold { top } else { bottom },
  }
}

proof fn band_has_room(
  masonry: Masonry,
  wall: Wall,
  height: Int,
  low: Int,
  high: Int,
  threshold: Int,
) {
  require faults.has_sound_openings(masonry, wall), has_room_for_corner(masonry, wall, height)
  require 0 <= low <= high
  claim face_area(masonry, wall, height, low, threshold)
    >= face_area(masonry, wall, height, high, threshold)

  spec frame = band(masonry, wall, low, high)
  spec gaps = wall.openings.map(opening => gap(masonry, wall, opening, threshold))
  spec corner = Rectangle {
    left: wall.length.units - exact.thickness(masonry),
    right: frame.right,
    bottom: 0,
    top: height,
  }

  // The gaps don't overlap each other or the corner, so they all fit in the band.
  prove every later in 0..gaps.size {
    every earlier in 0..later {
      rectangles.is_empty(rectangles.overlap(gaps[later], gaps[earlier]))
    }
  }

  // This is where it matters that no opening cuts into a corner.
  prove every shape in gaps { rectangles.is_empty(rectangles.overlap(corner, shape)) }
  rectangles.fit_in_frame(gaps + [corner], frame)

  prove every opening in wall.openings {
    rectangles.area(rectangles.overlap(gap(masonry, wall, opening, threshold), frame))
      >= taken_between(masonry, wall, opening, low, high, threshold)
  } by {
    gap_is_measured(masonry, wall, opening, low, high, threshold)
  }

  spec taken =
    wall.openings.sum(opening => taken_between(masonry, wall, opening, low, high, threshold))
  prove rectangles.covered(gaps, frame) >= taken
  prove taken
    == wall.openings.sum(opening => exact.opening_area(masonry, wall, opening, low, threshold))
      - wall.openings.sum(opening => exact.opening_area(masonry, wall, opening, high, threshold))
      + wall.openings.sum(opening => exact.seam_area(masonry, wall, opening, low, threshold))
      - wall.openings.sum(opening => exact.seam_area(masonry, wall, opening, high, threshold))
  area_between(corner, frame, low, high)
  spec face = Rectangle { ..frame, bottom: 0, top: exact.built(masonry, wall.height.units) }
  area_between(face, frame, low, high)
}

// What an opening and its seam take off the face between two levels.
spec fn taken_between(
  masonry: Masonry,
  wall: Wall,
  opening: Opening,
  low: Int,
  high: Int,
  threshold: Int,
) -> Int {
  exact.opening_area(masonry, wall, opening, low, threshold)
    - exact.opening_area(masonry, wall, opening, high, threshold)
    + exact.seam_area(masonry, wall, opening, low, threshold)
    - exact.seam_area(masonry, wall, opening, high, threshold)
}

proof fn gap_is_measured(
  masonry: Masonry,
  wall: Wall,
  opening: Opening,
  low: Int,
  high: Int,
  threshold: Int,
) {
  require faults.has_sound_openings(masonry, wall),
    faults.is_inside(opening, wall),
    0 <= low <= high

  spec shape = gap(masonry, wall, opening, threshold)
  spec frame = band(masonry, wall, low, high)
  claim rectangles.area(rectangles.overlap(shape, frame))
    >= taken_between(masonry, wall, opening, low, high, threshold)

  area_between(shape, frame, low, high)
  seam_fits_side(masonry, wall, opening, low, high, threshold)
}

// The openings that end where this one begins don't overlap, so between them they run along no
// more than its side.
proof fn seam_fits_side(
  masonry: Masonry,
  wall: Wall,
  opening: Opening,
  low: Int,
  high: Int,
  threshold: Int,
) {
  require faults.has_sound_openings(masonry, wall), 0 <= low <= high

  spec shape = gap(masonry, wall, opening, threshold)
  spec side = exact.rise(shape.bottom, shape.top, low) - exact.rise(shape.bottom, shape.top, high)
  spec joint = masonry.joints.perpend.units
  claim exact.seam_area(masonry, wall, opening, low, threshold)
      - exact.seam_area(masonry, wall, opening, high, threshold)
    <= if shape.left == 0 { 0 } else { joint * side }

  // This is one unit wide, and stands just before the opening.
  spec column = Rectangle {
    left: max(shape.left - 1, 0),
    right: shape.left,
    bottom: max(shape.bottom, low),
    top: min(shape.top, high),
  }

  spec gaps = wall.openings.map(before => gap(masonry, wall, before, threshold))
  rectangles.fit_in_frame(gaps, column)
  prove rectangles.area(column) == if shape.left == 0 { 0 } else { side }
  prove every before in wall.openings {
    exact.seam_height(masonry, wall, before, opening, low, threshold)
        - exact.seam_height(masonry, wall, before, opening, high, threshold)
      <= rectangles.area(rectangles.overlap(gap(masonry, wall, before, threshold), column))
  }

  spec seam = wall.openings.sum(
    before => exact.seam_height(masonry, wall, before, opening, low, threshold)
  )
    - wall.openings.sum(
      before => exact.seam_height(masonry, wall, before, opening, high, threshold)
    )
  prove seam <= rectangles.covered(gaps, column)
}

// What a shape has between two levels is what it has above the one and not above the other.
proof fn area_between(shape: Rectangle, frame: Rectangle, low: Int, high: Int) {
  require shape.bottom <= shape.top, low <= high
  require frame.bottom == low, min(shape.top, high) <= frame.top <= high
  require shape.bottom == shape.top or frame.left <= shape.left <= shape.right <= frame.right

  spec width = shape.right - shape.left
  claim rectangles.area(rectangles.overlap(shape, frame))
    == width * exact.rise(shape.bottom, shape.top, low)
      - width * exact.rise(shape.bottom, shape.top, high)

  spec inside = rectangles.overlap(shape, frame)
  spec rise = exact.rise(shape.bottom, shape.top, low) - exact.rise(shape.bottom, shape.top, high)

  // With its height settled, what's left is one product.
  prove max(inside.top - inside.bottom, 0) == rise
}
