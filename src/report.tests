import ./cavity { Cavity }
import ./estimate { InnerLeaf }
import ./job { Opening, Wall }
import ./labor { LeafLabor }
import ./masonry { Millimeters }
import ./materials { CavityOrder, IngredientOrder }
import ./rates { DiscountRate, HeightRate }
import ./samples { job_of, joined, opening, standard_cavity }

// Its lines, without the padding between columns or the empty lines between parts.
fn printed_lines(quote: Quote) -> List<Text> {
  lines = text(quote).lines().map(line => line.words().list().join(" "))
  lines.filter(line => not line.is_empty())
}

// No two figures are the same, so one that's printed in another's place is noticed. They don't add
// up, since the report has to print what it's given.
fn distinct_figures() -> Quote {
  Quote {
    walls: [
      WallSummary { name: "front", courses: 1001, built_height: 1002.5, cuts: 1003 },
      WallSummary { name: "back", courses: 4, built_height: 50, cuts: 0 },
    ],
    bricks: 2001,
    mortar: 2002.5,
    materials: Order {
      bricks: BrickOrder {
        with_waste: 3001,
        pack_size: 3002,
        packs: Packs { count: 3003, price: 3004.05, cost: 3005.5 },
      },
      mortar: [
        IngredientOrder {
          name: "Lime",
          with_waste: 4001.5,
          pack_kg: 22.5,
          packs: Packs { count: 1, price: 0.07, cost: 4002 },
        },
        IngredientOrder {
          name: "Sand",
          with_waste: 4100,
          pack_kg: 1000,
          packs: Packs { count: 5, price: 60, cost: 4003 },
        },
      ],
      total: 4004,
    },
    labor: Labor {
      laying: Charge { count: 5001, rate: 5002, amount: 5003 },
      at_height: [
        HeightCharge { above: 6001.5, charge: Charge { count: 1, rate: 6002, amount: 6003 } },
        HeightCharge { above: 600, charge: Charge { count: 6004, rate: 6005, amount: 6006 } },
      ],
      openings: Charge { count: 7001, rate: 7002, amount: 7003 },
      corners: Charge { count: 8001, rate: 8002, amount: 8003 },
      discount: Discount { percent: 12.5, charges: 8501, amount: 8502.5 },
      top_up: 0.01,
      total: 9001,
    },
    total: 1_234_567.89,
  }
}

test "every figure is printed in its own place, with all its digits" {
  expect printed_lines(distinct_figures()) == [
    "Wall Courses Built height Cuts",
    "front 1,001 1,002.5 mm 1,003",
    "back 4 50 mm 0",
    "The walls take 2,001 bricks and 2,002.5 liters of mortar.",
    "Bricks 3,001 with waste: 3,003 packs of 3,002 at 3,004.05 3,005.50",
    "Lime 4,001.5 kg with waste: 1 pack of 22.5 kg at 0.07 4,002.00",
    "Sand 4,100 kg with waste: 5 packs of 1,000 kg at 60.00 4,003.00",
    "Materials 4,004.00",
    "Laying 5,001 bricks at 5,002.00 per 1,000 5,003.00",
    "Above 6,001.5 mm 1 brick at 6,002.00 per 1,000 6,003.00",
    "Above 600 mm 6,004 bricks at 6,005.00 per 1,000 6,006.00",
    "Openings 7,001 at 7,002.00 7,003.00",
    "Corners 8,001 at 8,002.00 8,003.00",
    "Discount 12.5% of 8,501.00 -8,502.50",
    "Top-up to the minimum day charge 0.01",
    "Labor 9,001.00",
    "Total 1,234,567.89",
  ]
}

test "so is every figure for a cavity" {
  var quote = distinct_figures()
  quote.inner_leaf = InnerLeaf {
    walls: [WallSummary { name: "front", courses: 1101, built_height: 1102.5, cuts: 1103 }],
    blocks: 2101,
    ties: 2102,
    mortar: 210,
  }

  quote.materials.cavity = CavityOrder {
    blocks: BrickOrder {
      with_waste: 3101,
      pack_size: 3102,
      packs: Packs { count: 3103, price: 3104, cost: 3105 },
    },
    ties: BrickOrder {
      with_waste: 3201,
      pack_size: 3202,
      packs: Packs { count: 3203, price: 3204, cost: 3205 },
    },
  }

  quote.labor.blocks = LeafLabor {
    laying: Charge { count: 5101, rate: 5102, amount: 5103 },
    at_height: [
      HeightCharge { above: 6101, charge: Charge { count: 1, rate: 6102, amount: 6103 } },
      HeightCharge { above: 9000, charge: Charge { count: 0, rate: 6104, amount: 0 } },
    ],
    total: 6105,
  }

  var expected = printed_lines(distinct_figures())
  expected.insert(3, "Inner leaf Courses Built height Cuts")
  expected.insert(4, "front 1,101 1,102.5 mm 1,103")
  expected[5] =
    "The walls take 2,001 bricks, 2,101 blocks, 2,102 ties and 2,002.5 liters of mortar."
  expected.insert(7, "Blocks 3,101 with waste: 3,103 packs of 3,102 at 3,104.00 3,105.00")
  expected.insert(8, "Ties 3,201 with waste: 3,203 packs of 3,202 at 3,204.00 3,205.00")
  expected.insert(15, "Laying 5,101 blocks at 5,102.00 per 1,000 5,103.00")
  expected.insert(16, "Above 6,101 mm 1 block at 6,102.00 per 1,000 6,103.00")
  expect printed_lines(quote) == expected
}

// The amount at the end of a line.
fn cents(line: Str) -> Int {
  amount = line.cut_last(' ').1 else panic("a line has a label and an amount")
  amount.replace(",", "").replace(".", "").to_int() else panic("an amount is a number")
}

type Courses = Int where 1 <= it <= 40
data Extra { course: Courses, cents_per_thousand: u16 }

// A line that's left out mustn't have had an amount.
test "the amounts that are printed add up to the totals that are printed" (
  courses: Courses,
  has_opening: Bool,
  has_corner: Bool,
  has_cavity: Bool,
  extras: List<Extra>,
  minimum_cents: u16,
  discount: DiscountRate,
) {
  openings: List<Opening> = if has_opening { [opening(440, 0, 460, 75)] } else { [] }
  walls = List.filled(2, Wall { length: 1790, height: Millimeters(75 * courses), openings })
  var job = if has_corner { joined(walls) } else { job_of(walls) }
  job.rates.minimum_day_charge = Money.units(minimum_cents)
  job.rates.discount_percent = discount
  job.rates.at_height = extras.map(extra => HeightRate {
    above: Millimeters(75 * extra.course),
    extra_per_thousand: Money.units(extra.cents_per_thousand),
  })

  if has_cavity {
    // The walls and their extras are raised, so that none is lower than a block.
    raised = job.rates.at_height.map(extra => HeightRate { ..extra, above: extra.above + 150 })
    job.cavity = Cavity { ..standard_cavity(), at_height: raised.reversed() }
    for name in job.walls.keys() { job.walls[name].height += 150 }
  }

  var part = 0, parts = 0
  lines = printed_lines(estimate.quote(job))
  tables = if has_cavity { 2 } else { 1 }
  for line in lines[tables * (walls.size + 1) + 1..lines.size - 1] {
    if line.starts_with("Materials ") or line.starts_with("Labor ") {
      expect cents(line) == part
      parts += part
      part = 0
    } else {
      part += cents(line)
    }
  }

  expect cents(lines[lines.size - 1]) == parts
}
