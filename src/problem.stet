// The reasons for which a job is refused.

pub type Problem = malformed(place: Text, reason: Text) | no_walls | brick_too_wide | too_large

pub Problem is Shown {
  fn text(self) -> Text {
    match self {
      :malformed(place, reason) => "{place}: {reason}"
      :no_walls => "the job has no walls"
      :brick_too_wide => "a bond with headers needs a brick at least twice as long as it is wide"
      :too_large => "the job's totals are too large to work out"
    }
  }
}
