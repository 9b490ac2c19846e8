import ./job { Wall }
import ./samples { job_of }

test "a wall is built up to the next whole course" {
  walls = [Wall { length: 890, height: 900 }, Wall { length: 890, height: 900.1 }]
  expect quote(job_of(walls)).walls == [
    WallSummary { name: "a", courses: 12, built_height: 900 },
    WallSummary { name: "b", courses: 13, built_height: 975 },
  ]
}

test "a job with no walls is refused" { expect quote(job_of([])) fails Problem.no_walls }
