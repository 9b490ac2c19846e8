// Proves that the inner leaf of a job that can be built can be built too, and that it measures what
// exact_cavity.stet says.
import ../cavity { Cavity }
import ../job { Job, Opening, Wall }
import ../masonry { Masonry }
import ./exact
import ./exact_cavity
import ./faults

// The leaf is the wall, less `start` at one end and `end` at the other.
pub spec fn is_trimmed(wall: Wall, leaf: Wall, start: Int, end: Int) -> Bool {
  leaf.length.units == wall.length.units - start - end
    and leaf.height == wall.height
    and leaf.openings.size == wall.openings.size
    and every at in 0..wall.openings.size { is_moved(wall.openings[at], leaf.openings[at], start) }
}

spec fn is_moved(opening: Opening, moved: Opening, distance: Int) -> Bool {
  moved.from_start.units == opening.from_start.units - distance
    and moved.sill == opening.sill
    and moved.width == opening.width
    and moved.height == opening.height
}

// What's trimmed from an end leaves some of the wall, and reaches no opening.
pub spec fn can_trim(wall: Wall, start: Int, end: Int) -> Bool {
  start >= 0 and end >= 0 and start + end < wall.length.units and every opening in wall.openings {
    (start == 0 or opening.from_start.units > start)
      and (end == 0 or opening.from_start.units + opening.width.units < wall.length.units - end)
  }
}

pub spec fn is_behind(job: Job, cavity: Cavity, name: Text, wall: Wall, leaf: Wall) -> Bool {
  (start, end) = (exact_cavity.at_start(job, cavity, name), exact_cavity.at_end(job, cavity, name))
  is_trimmed(wall, leaf, start, end) and can_trim(wall, start, end)
}

pub spec fn is_inner_leaf(job: Job, cavity: Cavity, leaf: Job) -> Bool {
  leaf.masonry == exact_cavity.blockwork(job, cavity)
    and leaf.cavity is none
    and leaf.corners == job.corners
    and leaf.walls.keys() == job.walls.keys()
    and every name, wall in job.walls {
      leaf.walls.has(name) and is_behind(job, cavity, name, wall, leaf.walls[name])
    }
}

pub proof fn leaf_can_be_built(job: Job, cavity: Cavity, leaf: Job) {
  require faults.can_be_built(job), job.cavity == cavity, is_inner_leaf(job, cavity, leaf)
  claim faults.can_be_built(leaf)

  prove every name, wall in leaf.walls { faults.is_sound_wall(leaf, name, wall) } by {
    wall_is_sound(job, cavity, leaf, name, job.walls[name], wall)
  }
}

proof fn wall_is_sound(job: Job, cavity: Cavity, leaf: Job, name: Text, outer: Wall, inner: Wall) {
  require job.cavity == cavity, faults.is_sound_wall(job, name, outer)
  require leaf.masonry == exact_cavity.blockwork(job, cavity), leaf.cavity is none
  require leaf.corners == job.corners, is_behind(job, cavity, name, outer, inner)
  claim faults.is_sound_wall(leaf, name, inner)
}

pub proof fn leaf_has_area(job: Job, cavity: Cavity, leaf: Job, level: Int, threshold: Int) {
  require is_inner_leaf(job, cavity, leaf)
  claim exact.area(leaf, level, threshold) == exact_cavity.area(job, cavity, level, threshold)

  spec masonry = leaf.masonry
  spec (outer, inner) = (job.walls.entry_list(), leaf.walls.entry_list())
  prove every at in 0..outer.size {
    exact.wall_area(masonry, inner[at].value, level, threshold)
      == exact.wall_area(masonry, outer[at].value, level, threshold)
        - exact_cavity.strip(job, cavity, outer[at].key, outer[at].value.height.units, level)
  } by {
    spec name = outer[at].key
    prove inner[at].key == name
    spec (start, end) =
      (exact_cavity.at_start(job, cavity, name), exact_cavity.at_end(job, cavity, name))
    trimming_takes_a_strip(masonry, outer[at].value, inner[at].value, start, end, level, threshold)
  }

  prove inner.map(wall => exact.wall_area(masonry, wall.value, level, threshold)) == outer.map(
    wall => exact.wall_area(masonry, wall.value, level, threshold)
      - exact_cavity.strip(job, cavity, wall.key, wall.value.height.units, level)
  )
  prove inner.sum(wall => exact.wall_area(masonry, wall.value, level, threshold)) == outer.sum(
    wall => exact.wall_area(masonry, wall.value, level, threshold)
      - exact_cavity.strip(job, cavity, wall.key, wall.value.height.units, level)
  )
  prove leaf.walls.values().sum(wall => exact.wall_area(masonry, wall, level, threshold))
    == job.walls.values().sum(wall => exact.wall_area(masonry, wall, level, threshold))
      - exact_cavity.strips(job, cavity, level)

  spec whole = exact_cavity.in_blocks(job, cavity)
  prove every corner in job.corners {
    exact.corner_area(leaf, corner, level) == exact.corner_area(whole, corner, level)
  }
}

proof fn trimming_takes_a_strip(
  masonry: Masonry,
  wall: Wall,
  leaf: Wall,
  start: Int,
  end: Int,
  level: Int,
  threshold: Int,
) {
  require is_trimmed(wall, leaf, start, end), can_trim(wall, start, end)
  claim exact.wall_area(masonry, leaf, level, threshold)
    == exact.wall_area(masonry, wall, level, threshold)
      - (start + end) * exact.rise(0, exact.built(masonry, wall.height.units), level)

  prove every at in 0..wall.openings.size {
    exact.opening_area(masonry, leaf, leaf.openings[at], level, threshold)
      == exact.opening_area(masonry, wall, wall.openings[at], level, threshold)
  }

  prove every at in 0..wall.openings.size {
    exact.seam_area(masonry, leaf, leaf.openings[at], level, threshold)
      == exact.seam_area(masonry, wall, wall.openings[at], level, threshold)
  } by {
    prove every other in 0..wall.openings.size {
      exact.seam_height(masonry, leaf, leaf.openings[other], leaf.openings[at], level, threshold)
        == exact.seam_height(
          masonry,
          wall,
          wall.openings[other],
          wall.openings[at],
          level,
          threshold,
        )
    }
  }
}
