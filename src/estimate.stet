// The library's entry point, which turns a job into a quote.
import ./job { Job }
import ./masonry { Millimeters }
import ./problem { Problem }

pub data Quote { walls: List<WallSummary> }

pub data WallSummary { name: Text, courses: Int, built_height: Millimeters }

pub fn quote(job: Job) -> Quote {
  if job.walls.is_empty() { fail Problem.no_walls }
  Quote { walls: summarize_walls(job) }
}

fn summarize_walls(job: Job) -> List<WallSummary> {
  job.walls.map((name, wall) => WallSummary {
    name,
    courses: job.masonry.courses_to_reach(wall.height),
    built_height: Millimeters.units(job.masonry.built_height(wall.height)),
  })
}
