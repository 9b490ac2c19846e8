// The reasons for which a job is refused.

// Corners, and a wall's openings, are numbered from 1 in the order in which they were entered.
pub type Problem =
  | malformed(place: Text, reason: Text)
  | no_walls
  | brick_too_wide
  | brick_too_narrow
  | bad_cavity_width
  | smaller_than_brick(wall: Text)
  | smaller_than_block(wall: Text)
  | bad_opening(wall: Text, number: Int, fault: OpeningFault)
  | unknown_wall(name: Text)
  | corner_with_itself(wall: Text)
  | corners_clash(earlier: Int, later: Int)
  | too_short_for_corners(wall: Text)
  | too_large
  | extra_lower_than_brick
  | extra_lower_than_block

pub type OpeningFault = outside_wall | too_narrow | too_low | in_corner | overlaps(number: Int)

pub Problem is Shown {
  fn text(self) -> Text {
    match self {
      :malformed(place, reason) => "{place}: {reason}"
      :no_walls => "the job has no walls"
      :brick_too_wide => "a bond with headers needs a brick at least twice as long as it is wide"
      :brick_too_narrow => "the brick is too narrow for a bond with headers: "
        + "its length can be at most 30 mm over twice its width"
      :bad_cavity_width => "the cavity has to be from 25 to 300 mm wide"
      :smaller_than_brick(wall) =>
        "wall \"{wall}\" is smaller than a brick: lengths are in millimeters"
      :smaller_than_block(wall) => "wall \"{wall}\" is smaller than a block"
      :bad_opening(wall, number, fault) => "opening {number} of wall \"{wall}\" {fault.describe()}"
      :unknown_wall(name) => "a corner names \"{name}\", which isn't a wall"
      :corner_with_itself(wall) => "wall \"{wall}\" can't make a corner with itself"
      :corners_clash(earlier, later) =>
        "corners {earlier} and {later} join the same two walls, or the same end of one"
      :too_short_for_corners(wall) => "wall \"{wall}\" is too short to hold its corners"
      :too_large => "the job's totals are too large to work out"
      :extra_lower_than_brick =>
        "an extra for height begins lower than a brick: lengths are in millimeters"
      :extra_lower_than_block =>
        "an extra for height begins lower than a block: lengths are in millimeters"
    }
  }
}

fn OpeningFault.describe(self) -> Text {
  match self {
    :outside_wall => "reaches outside the wall"
    :too_narrow => "is no wider than a joint"
    :too_low => "is no higher than a joint: lengths are in millimeters"
    :in_corner => "cuts into a corner"
    :overlaps(number) => "overlaps opening {number}"
  }
}
