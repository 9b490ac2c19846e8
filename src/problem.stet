// The reasons for which a job is refused.

pub type Problem = malformed(place: Text, reason: Text) | no_walls

pub Problem is Shown {
  fn text(self) -> Text {
    match self {
      :malformed(place, reason) => "{place}: {reason}"
      :no_walls => "the job has no walls"
    }
  }
}
