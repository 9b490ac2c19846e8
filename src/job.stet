// What the bricklayer enters.
import json { Json }
import ./masonry { Length, Masonry }
import ./problem { Problem }

pub data Job {
  masonry: Masonry,
  walls: Map<Text, Wall>,  // by name
}

pub data Wall { length: Length, height: Length }

pub Job is Json

// Reads a job from JSON. An unknown field is refused, so that a misspelled one can't change a price
// without being noticed.
pub fn Job.from_json(source: [u8]) -> Job {
  json.decode_strict<Job>(source) catch e {
    fail Problem.malformed(if e.path.is_empty() { "the job" } else { e.path }, "{e.reason}")
  }
}
