// The library's entry point, which turns a job into a quote.
import ./buildable
import ./corners
import ./cuts
import ./job { Job }
import ./masonry { Liters, Millimeters }
import ./materials { Order }
import ./measure

pub data Quote {
  walls: List<WallSummary>,
  bricks: Int,     // before waste
  mortar: Liters,  // before waste
  materials: Order,
}

pub data WallSummary { name: Text, courses: Int, built_height: Millimeters, cuts: Int }

pub fn quote(job: Job) -> Quote {
  buildable.check(job)
  bricks = measure.bricks(job)
  mortar = job.masonry.mortar_to_lay(bricks)
  materials = job.materials.order(bricks, mortar)
  Quote { walls: summarize_walls(job), bricks, mortar, materials }
}

fn summarize_walls(job: Job) -> List<WallSummary> {
  ends = corners.ends_by_wall(job)
  job.walls.map((name, wall) => WallSummary {
    name,
    courses: job.masonry.courses_to_reach(wall.height),
    built_height: Millimeters.units(job.masonry.built_height(wall.height)),
    cuts: cuts.count(job.masonry, wall, ends[name]),
  })
}
