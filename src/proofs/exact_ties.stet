// What a cavity's ties should come to, and a proof that it's never negative. Like exact.stet, this
// is only for claims.
import ../cavity { Cavity }
import ../job { Job, Opening, Wall }
import ../masonry { Masonry }
import ./exact_cavity
import ./faults
import ./rectangles { Rectangle }
import ./trimmed_walls

// A wall's length times its entered height, less every opening.
pub spec fn face(wall: Wall) -> Int {
  wall.length.units * wall.height.units
    - wall.openings.sum(opening => opening.width.units * opening.height.units)
}

// The height for which `after` begins just where `before` ends.
pub spec fn contact(before: Opening, after: Opening) -> Int {
  bottom = max(before.sill.units, after.sill.units)
  top = min(before.sill.units + before.height.units, after.sill.units + after.height.units)
  is_beside = before.from_start.units + before.width.units == after.from_start.units
  if is_beside and bottom < top { top - bottom } else { 0 }
}

pub spec fn jambs_of(wall: Wall, opening: Opening) -> Int {
  is_at_end = opening.from_start.units + opening.width.units >= wall.length.units
  near = if opening.from_start == 0 { 0 } else { opening.height.units }
  far = if is_at_end { 0 } else { opening.height.units }
  near
    - wall.openings.sum(before => contact(before, opening))
    + far
    - wall.openings.sum(after => contact(opening, after))
}

pub spec fn jambs(wall: Wall) -> Int { wall.openings.sum(opening => jambs_of(wall, opening)) }

// A meter is 10,000 units, and the rates are in tenths.
pub spec fn at_rates(cavity: Cavity, area: Int, length: Int) -> Int {
  (area * cavity.ties_per_m2.units + length * 10_000 * cavity.ties_per_jamb_m.units).ceil_div(
    1_000_000_000
  )
}

spec fn inner_face(job: Job, cavity: Cavity, name: Text, wall: Wall) -> Int {
  face(wall) - exact_cavity.shortening(job, cavity, name) * wall.height.units
}

// This goes by the walls as they were entered.
pub spec fn ties(job: Job, cavity: Cavity) -> Int {
  area = job.walls.entry_list().sum(wall => inner_face(job, cavity, wall.key, wall.value))
  at_rates(cavity, area, job.walls.values().sum(wall => jambs(wall)))
}

// This goes by the inner leaf as it's set out.
pub spec fn for_leaf(leaf: Job, cavity: Cavity) -> Int {
  walls = leaf.walls.values()
  at_rates(cavity, walls.sum(wall => face(wall)), walls.sum(wall => jambs(wall)))
}

pub proof fn leaf_has_ties(job: Job, cavity: Cavity, leaf: Job) {
  require trimmed_walls.is_inner_leaf(job, cavity, leaf), faults.can_be_built(leaf)
  claim 0 <= for_leaf(leaf, cavity) == ties(job, cavity)

  spec (outer, inner) = (job.walls.entry_list(), leaf.walls.entry_list())
  prove every at in 0..outer.size {
    face(inner[at].value) == inner_face(job, cavity, outer[at].key, outer[at].value)
      and jambs(inner[at].value) == jambs(outer[at].value)
  } by {
    spec name = outer[at].key
    prove inner[at].key == name
    spec (start, end) =
      (exact_cavity.at_start(job, cavity, name), exact_cavity.at_end(job, cavity, name))
    trimming_keeps_jambs(outer[at].value, inner[at].value, start, end)
  }

  spec walls = leaf.walls.values()
  prove inner.map(wall => face(wall.value))
    == outer.map(wall => inner_face(job, cavity, wall.key, wall.value))
  prove walls.sum(wall => face(wall))
    == outer.sum(wall => inner_face(job, cavity, wall.key, wall.value))
  prove inner.map(wall => jambs(wall.value)) == outer.map(wall => jambs(wall.value))
  prove walls.sum(wall => jambs(wall)) == job.walls.values().sum(wall => jambs(wall))

  prove every wall in inner { face(wall.value) >= 0 and jambs(wall.value) >= 0 } by {
    prove faults.is_sound_wall(leaf, wall.key, wall.value)
    nothing_is_negative(leaf.masonry, wall.value)
  }

  prove walls.sum(wall => face(wall)) >= 0
  prove walls.sum(wall => jambs(wall)) >= 0
}

proof fn trimming_keeps_jambs(wall: Wall, leaf: Wall, start: Int, end: Int) {
  require trimmed_walls.is_trimmed(wall, leaf, start, end), trimmed_walls.can_trim(wall, start, end)
  claim face(leaf) == face(wall) - (start + end) * wall.height.units
  claim jambs(leaf) == jambs(wall)

  prove every at in 0..wall.openings.size {
    jambs_of(leaf, leaf.openings[at]) == jambs_of(wall, wall.openings[at])
  }
}

spec fn shape(opening: Opening) -> Rectangle {
  (left, bottom) = (opening.from_start.units, opening.sill.units)
  Rectangle { left, right: left + opening.width.units, bottom, top: bottom + opening.height.units }
}

// Openings don't overlap, so they have no more area than their wall.
proof fn nothing_is_negative(masonry: Masonry, wall: Wall) {
  require faults.has_sound_openings(masonry, wall)
  claim face(wall) >= 0 and jambs(wall) >= 0

  spec shapes = wall.openings.map(opening => shape(opening))
  spec frame = Rectangle { left: 0, right: wall.length.units, bottom: 0, top: wall.height.units }
  rectangles.fit_in_frame(shapes, frame)

  prove every opening in wall.openings { jambs_of(wall, opening) >= 0 } by {
    contacts_fit_sides(masonry, wall, opening)
  }
}

// Nor do they have more than a column that's one unit wide, and stands just beside an opening.
proof fn contacts_fit_sides(masonry: Masonry, wall: Wall, opening: Opening) {
  require faults.has_sound_openings(masonry, wall), faults.is_inside(opening, wall)
  claim jambs_of(wall, opening) >= 0

  spec shapes = wall.openings.map(other => shape(other))
  spec gap = shape(opening)
  spec near = Rectangle { ..gap, left: max(gap.left - 1, 0), right: gap.left }
  spec far = Rectangle { ..gap, left: gap.right, right: min(gap.right + 1, wall.length.units) }
  rectangles.fit_in_frame(shapes, near)
  rectangles.fit_in_frame(shapes, far)
  prove every other in wall.openings {
    contact(other, opening) <= rectangles.area(rectangles.overlap(shape(other), near))
  }

  prove every other in wall.openings {
    contact(opening, other) <= rectangles.area(rectangles.overlap(shape(other), far))
  }

  prove wall.openings.sum(other => contact(other, opening)) <= rectangles.covered(shapes, near)
  prove wall.openings.sum(other => contact(opening, other)) <= rectangles.covered(shapes, far)
}
