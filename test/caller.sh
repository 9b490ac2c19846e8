#!/bin/sh
# Adds the library to another program, as its users would, and prices some jobs from there.
set -eu
library=$(cd "$(dirname "$0")/.." && pwd)

stet new caller tool empty
cd caller
stet add "$library" trade/wall_estimate
cp "$library/examples/garden-wall.json" "$library/examples/cavity-extension.json" src/

cat > src/main.stet <<'END'
import trade/wall_estimate { Bond, Cavity, Discount, InnerLeaf, Job, Opening, Problem, Wall }

const garden_wall: Str = embed "garden-wall.json"
const extension: Str = embed "cavity-extension.json"

fn main() {
  var job = Job.from_json(garden_wall)
  Console.print(wall_estimate.text(wall_estimate.quote(job)).trim_end())

  door = Opening { from_start: 890, width: 910, height: 2100 }
  job.walls["shed"] = Wall { length: 2690, height: 1800, openings: [door] }
  _ = wall_estimate.quote(job) catch Problem.bad_opening(wall, _, :outside_wall) {
    Console.print("{wall} is too low")
  }

  job.walls["shed"].height = 1.8
  _ = wall_estimate.quote(job) catch problem { Console.print("{problem}") }

  job.masonry.brick.length = 440
  _ = wall_estimate.quote(job) catch problem { Console.print("{problem}") }

  job = Job.from_json(extension)
  cavity: Cavity = job.cavity else panic("the extension has a cavity")
  job.cavity = Cavity { ..cavity, ties_per_jamb_m: 0 }
  quote = wall_estimate.quote(job)
  leaf: InnerLeaf = quote.inner_leaf else panic("so its quote has an inner leaf")
  Console.print("{leaf.blocks} blocks and {leaf.ties} ties")
  if quote.materials.cavity is some(order) and quote.labor.blocks is some(labor) {
    Console.print("{order.blocks.packs.cost} to buy, and {labor.total} to lay")
  }

  job.rates.discount_percent = 2.5
  discount: Discount = wall_estimate.quote(job).labor.discount
  Console.print("{discount.amount} off {discount.charges}")
  Console.print("{job.masonry.bond.leaves} and {Bond.english.leaves} bricks deep")
}
END

stet build src/main.stet --dev -o priced
./priced > printed
cat "$library/examples/garden-wall.txt" - <<'END' | diff - printed
shed is too low
wall "shed" is smaller than a brick: lengths are in millimeters
the brick is too narrow for a bond with headers: its length can be at most 30 mm over twice its width
221 blocks and 58 ties
520.00 to buy, and 460.10 to lay
42.75 off 1710.32
1 and 2 bricks deep
END
