// Adds waste to the job's materials, and rounds them up to whole packs.
import ./cavity { Cavity }
import ./checked
import ./masonry { Liters }
import ./money { Money, Price }

pub type Percent = Decimal(1)
pub type Waste = Percent where it >= 0
pub type Kilograms = Decimal(1)
pub type PackWeight = Kilograms where it > 0
pub type Positive = Int where it > 0

// How the bricklayer buys his materials.
pub data Materials { bricks: BrickSupply, mortar: MortarSupply }

// Blocks and ties are bought in the same way.
pub data BrickSupply { waste_percent: Waste, pack_size: Positive, pack_price: Price }

// The ingredients are by name, such as cement and sand, or just one for a ready mix.
pub data MortarSupply { waste_percent: Waste, ingredients: Map<Text, Ingredient> }

pub data Ingredient {
  kg_per_m3: Positive,  // how much goes into a cubic meter of mortar
  pack_kg: PackWeight,
  pack_price: Price,
}

// What to buy for the whole job.
pub data Order {
  bricks: BrickOrder,
  cavity: CavityOrder? = none,
  mortar: List<IngredientOrder>,
  total: Money,
}

pub data CavityOrder { blocks: BrickOrder, ties: BrickOrder }
pub data BrickOrder { with_waste: Int, pack_size: Int, packs: Packs }
pub data IngredientOrder { name: Text, with_waste: Kilograms, pack_kg: Kilograms, packs: Packs }
pub data Packs { count: Int, price: Money, cost: Money }

internal const hundred_percent = 1000  // in a Percent's units
const liters_in_cubic_meter = 1000

// Takes the totals of the whole job, so that nothing is rounded up to a pack more than once.
internal fn Materials.order(
  self,
  bricks: Int,
  mortar: Liters,
  cavity: CavityOrder? = none,
) -> Order {
  claim succeeds or fails :too_large
  claim if succeeds { is_right_order(self, bricks, mortar, result) }
  claim if succeeds { result.cavity == cavity }
  claim if succeeds and bricks >= 0 and mortar >= 0 { is_never_negative(result) }

  brick_order = @bricks.order(bricks)
  var total = brick_order.packs.cost, ingredients = List<IngredientOrder>()
  if cavity is some(lines) {
    total = money.plus(total, money.plus(lines.blocks.packs.cost, lines.ties.packs.cost))
  }

  for name, ingredient in @mortar.ingredients {
    order = ingredient.order(name, mortar, @mortar.waste_percent)
    total = money.plus(total, order.packs.cost)
    ingredients.push(order)
  }

  Order { bricks: brick_order, cavity, mortar: ingredients, total }
}

internal fn order_for_cavity(cavity: Cavity, blocks: Int, ties: Int) -> CavityOrder {
  claim succeeds or fails :too_large
  claim if succeeds { is_right_for_cavity(cavity, blocks, ties, result) }
  claim if succeeds and blocks >= 0 { result.blocks.packs.cost >= 0 }
  claim if succeeds and ties >= 0 { result.ties.packs.cost >= 0 }

  CavityOrder { blocks: cavity.blocks.order(blocks), ties: cavity.ties.order(ties) }
}

fn BrickSupply.order(self, bricks: Int) -> BrickOrder {
  claim if succeeds { is_right_brick_order(self, bricks, result) }

  with_waste = checked.scale_up(bricks, whole_with(@waste_percent), hundred_percent)
  BrickOrder {
    with_waste,
    pack_size: @pack_size,
    packs: packs_to_hold(with_waste, @pack_size, @pack_price),
  }
}

fn Ingredient.order(self, name: Str, mortar: Liters, waste: Waste) -> IngredientOrder {
  // Liters and Kilograms both count in tenths.
  weight = checked.scale_up(
    checked.times(mortar.units, @kg_per_m3),
    whole_with(waste),
    hundred_percent * liters_in_cubic_meter,
  )

  IngredientOrder {
    name,
    with_waste: Kilograms.units(weight),
    pack_kg: @pack_kg,
    packs: packs_to_hold(weight, @pack_kg.units, @pack_price),
  }
}

// A hundred percent and the waste, in a Percent's units.
fn whole_with(waste: Waste) -> Int { checked.plus(hundred_percent, waste.units) }

fn packs_to_hold(amount: Int, pack_size: Positive, price: Price) -> Packs {
  count = amount.ceil_div(pack_size)
  Packs { count, price, cost: money.times(price, count) }
}

// Each material has the fewest packs that cover the whole job and its waste, and only those are
// charged for. Its line shows the quantity with waste, and the pack's size and price as entered.
pub spec fn is_right_order(
  materials: Materials,
  bricks: Int,
  mortar: Liters,
  order: Order,
) -> Bool {
  names = materials.mortar.ingredients.keys()
  is_right_brick_order(materials.bricks, bricks, order.bricks)
    and order.mortar.size == names.size
    and (every at in 0..names.size {
      is_right_ingredient(materials.mortar, names[at], mortar, order.mortar[at])
    })
    and order.total.units
      == order.bricks.packs.cost.units
        + cavity_cost(order.cavity)
        + order.mortar.sum(line => line.packs.cost.units)
}

pub spec fn cavity_cost(order: CavityOrder?) -> Int {
  lines = order else return 0
  lines.blocks.packs.cost.units + lines.ties.packs.cost.units
}

pub spec fn is_right_for_cavity(
  cavity: Cavity,
  blocks: Int,
  ties: Int,
  order: CavityOrder,
) -> Bool {
  is_right_brick_order(cavity.blocks, blocks, order.blocks)
    and is_right_brick_order(cavity.ties, ties, order.ties)
}

spec fn is_right_brick_order(supply: BrickSupply, bricks: Int, line: BrickOrder) -> Bool {
  needed = bricks * (1000 + supply.waste_percent.units)
  is_fewest(line.with_waste, 1000, needed)
    and line.pack_size == supply.pack_size
    and is_fewest(line.packs.count, supply.pack_size * 1000, needed)
    and is_priced_at(line.packs, supply.pack_price)
}

spec fn is_right_ingredient(
  supply: MortarSupply,
  name: Text,
  mortar: Liters,
  line: IngredientOrder,
) -> Bool {
  ingredient = supply.ingredients.get(name) else return false
  needed = mortar.units * ingredient.kg_per_m3 * (1000 + supply.waste_percent.units)
  line.name == name
    and is_fewest(line.with_waste.units, 1_000_000, needed)
    and line.pack_kg == ingredient.pack_kg
    and is_fewest(line.packs.count, ingredient.pack_kg.units * 1_000_000, needed)
    and is_priced_at(line.packs, ingredient.pack_price)
}

// `size` and `needed` are scaled up alike, so that neither has been rounded.
spec fn is_fewest(count: Int, size: Int, needed: Int) -> Bool {
  (count - 1) * size < needed <= count * size
}

spec fn is_priced_at(packs: Packs, price: Price) -> Bool {
  packs.price == price and packs.cost.units == packs.count * price.units
}

pub spec fn is_never_negative(order: Order) -> Bool {
  order.bricks.packs.cost >= 0 and order.mortar.all(line => line.packs.cost >= 0)
}

// With the same bricks and no less mortar, an order has the same line for bricks, and the rest of
// what isn't for a cavity costs no less.
pub proof fn more_never_costs_less(
  materials: Materials,
  bricks: Int,
  less: Liters,
  more: Liters,
  small: Order,
  large: Order,
) {
  require is_right_order(materials, bricks, less, small),
    is_right_order(materials, bricks, more, large)
  require less <= more
  claim large.bricks == small.bricks
  claim large.total.units - cavity_cost(large.cavity)
    >= small.total.units - cavity_cost(small.cavity)

  prove every at in 0..small.mortar.size {
    small.mortar[at].packs.cost <= large.mortar[at].packs.cost
  }
}
