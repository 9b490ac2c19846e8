// Values that the tests share.
import ./bond { Bond }
import ./cavity { Cavity }
import ./job { Corner, Job, Opening, Wall }
import ./masonry { Brick, Distance, Joints, Length, Masonry }
import ./materials { BrickSupply, Ingredient, Materials, MortarSupply }
import ./rates { HeightRate, Rates }

// The British standard brick, which takes up 225 by 75 mm with its joints.
pub fn standard(bond: Bond = :stretcher) -> Masonry {
  Masonry {
    brick: Brick { length: 215, width: 102.5, height: 65 },
    joints: Joints { bed: 10, perpend: 10 },
    bond,
  }
}

pub fn materials() -> Materials {
  var ingredients = Map<Text, Ingredient>()
  ingredients["Cement"] = Ingredient { kg_per_m3: 300, pack_kg: 25, pack_price: 6 }
  ingredients["Sand"] = Ingredient { kg_per_m3: 1500, pack_kg: 850, pack_price: 55 }
  Materials {
    bricks: BrickSupply { waste_percent: 5, pack_size: 400, pack_price: 300 },
    mortar: MortarSupply { waste_percent: 10, ingredients },
  }
}

pub fn rates() -> Rates {
  Rates {
    per_thousand_bricks: 600,
    at_height: [HeightRate { above: 1500, extra_per_thousand: 100 }],
    per_opening: 25,
    per_corner: 30,
    opening_threshold_m2: 0.5,
    minimum_day_charge: 220,
  }
}

// Its blocks take up 450 by 225 mm with their joints. Behind stretchers, the inner leaf is 202.5 mm
// from the outside, and the whole wall is 302.5 mm thick.
pub fn standard_cavity() -> Cavity {
  Cavity {
    width: 100,
    block: Brick { length: 440, width: 100, height: 215 },
    blocks: BrickSupply { waste_percent: 5, pack_size: 72, pack_price: 130 },
    ties: BrickSupply { waste_percent: 10, pack_size: 50, pack_price: 14.5 },
    ties_per_m2: 2.5,
    ties_per_jamb_m: 3.4,
    per_thousand_blocks: 1900,
    at_height: [HeightRate { above: 1500, extra_per_thousand: 300 }],
  }
}

pub fn with_cavity(job: Job) -> Job { Job { ..job, cavity: standard_cavity() } }

// A job whose walls are named a, b, c and so on.
pub fn job_of(walls: [Wall], bond: Bond = :stretcher) -> Job {
  var named = Map<Text, Wall>()
  for at, wall in walls { named["{Char(u8(97 + at))}"] = wall }
  Job { masonry: standard(bond), materials: materials(), rates: rates(), walls: named }
}

pub fn opening(from_start: Distance, sill: Distance, width: Length, height: Length) -> Opening {
  Opening { from_start, sill, width, height }
}

// The same, with each wall turning a corner into the next.
pub fn joined(walls: [Wall], bond: Bond = :stretcher) -> Job {
  var job = job_of(walls, bond)
  names = job.walls.keys()
  for at in 1..names.size { job.corners.push(corner(names[at - 1], names[at])) }
  job
}

pub fn corner(end_of: Str, start_of: Str) -> Corner { Corner { end_of, start_of } }
