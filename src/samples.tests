// Values that the tests share.
import ./bond { Bond }
import ./job { Job, Opening, Wall }
import ./masonry { Brick, Distance, Joints, Length, Masonry }

// The British standard brick, which takes up 225 by 75 mm with its joints.
pub fn standard(bond: Bond = :stretcher) -> Masonry {
  Masonry {
    brick: Brick { length: 215, width: 102.5, height: 65 },
    joints: Joints { bed: 10, perpend: 10 },
    bond,
  }
}

// A job whose walls are named a, b, c and so on.
pub fn job_of(walls: [Wall], bond: Bond = :stretcher) -> Job {
  var named = Map<Text, Wall>()
  for at, wall in walls { named["{Char(u8(97 + at))}"] = wall }
  Job { masonry: standard(bond), walls: named }
}

pub fn opening(from_start: Distance, sill: Distance, width: Length, height: Length) -> Opening {
  Opening { from_start, sill, width, height }
}
