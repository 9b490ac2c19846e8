// The reasons for which a job is refused.

pub type Problem =
  | malformed(place: Text, reason: Text)
  | no_walls
  | brick_too_wide
  | bad_opening(wall: Text, number: Int, fault: OpeningFault)
  | too_large

// A wall's openings are numbered from 1, in the order in which they were entered.
pub type OpeningFault = outside_wall | too_narrow | overlaps(number: Int)

pub Problem is Shown {
  fn text(self) -> Text {
    match self {
      :malformed(place, reason) => "{place}: {reason}"
      :no_walls => "the job has no walls"
      :brick_too_wide => "a bond with headers needs a brick at least twice as long as it is wide"
      :bad_opening(wall, number, fault) => "opening {number} of wall \"{wall}\" {fault.describe()}"
      :too_large => "the job's totals are too large to work out"
    }
  }
}

fn OpeningFault.describe(self) -> Text {
  match self {
    :outside_wall => "reaches outside the wall"
    :too_narrow => "is no wider than a joint"
    :overlaps(number) => "overlaps opening {number}"
  }
}
