// What the bricklayer charges for his work.
import ./masonry { Area, Distance }
import ./materials { Percent }
import ./money { Price }

pub type DiscountRate = Percent where 0 <= it <= 100

pub data Rates {
  per_thousand_bricks: Price,
  at_height: List<HeightRate> = [],
  per_opening: Price,
  per_corner: Price,
  opening_threshold_m2: Area,  // An opening has to be larger than this to come off the labor.
  minimum_day_charge: Price,
  discount_percent: DiscountRate = 0,
}

// An extra for every course whose top is more than `above` from the foot of the walls. Extras add
// up, so a higher course can't be cheaper than a lower one, whatever is entered.
pub data HeightRate { above: Distance, extra_per_thousand: Price }
