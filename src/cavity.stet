// What the bricklayer enters to give every wall a cavity, and an inner leaf of blocks behind it.
import ./masonry { Brick, Millimeters }
import ./materials { BrickSupply }
import ./money { Price }
import ./rates { HeightRate }

pub type TieRate = Decimal(1) where it >= 0

pub data Cavity {
  width: Millimeters,  // This isn't a Length, so that any that's out of range gets the same reason.
  block: Brick,
  blocks: BrickSupply,
  ties: BrickSupply,
  ties_per_m2: TieRate,
  ties_per_jamb_m: TieRate,
  per_thousand_blocks: Price,
  at_height: List<HeightRate> = [],
}
