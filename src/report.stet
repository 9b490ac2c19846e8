// Lays a quote out for a person to read.
import unicode
import ./estimate { Quote, WallSummary }
import ./labor { Charge, Discount, HeightCharge, Labor }
import ./materials { BrickOrder, Order, Packs }
import ./money { Money }

type Row = List<Text>

pub fn text(quote: Quote) -> Text {
  var parts: List<Text> = [walls_table("Wall", quote.walls)]
  if quote.inner_leaf is some(leaf) { parts.push(walls_table("Inner leaf", leaf.walls)) }
  parts.append([quantities(quote), prices_table(quote)])
  parts.join("\n")
}

fn walls_table(heading: Str, walls: [WallSummary]) -> Text {
  var rows: List<Row> = [[heading, "Courses", "Built height", "Cuts"]]
  for wall in walls {
    height = "{number(wall.built_height)} mm"
    rows.push([wall.name, wall.courses.with_commas(), height, wall.cuts.with_commas()])
  }

  unicode.format_table(rows, [:left, :right, :right, :right])
}

fn quantities(quote: Quote) -> Text {
  var counts = quote.bricks.with_noun("brick")
  if quote.inner_leaf is some(leaf) {
    counts.add(", {leaf.blocks.with_noun("block")}, {leaf.ties.with_noun("tie")}")
  }

  "The walls take {counts} and {number(quote.mortar)} liters of mortar.\n"
}

fn prices_table(quote: Quote) -> Text {
  var rows = material_rows(quote.materials)
  rows.push([])
  rows.append(labor_rows(quote.labor))
  rows.push([])
  rows.push(["Total", "", amount(quote.total)])
  unicode.format_table(rows, [:left, :left, :right])
}

fn material_rows(order: Order) -> List<Row> {
  var rows: List<Row> = [pieces_row("Bricks", order.bricks)]
  if order.cavity is some(lines) {
    rows.append([pieces_row("Blocks", lines.blocks), pieces_row("Ties", lines.ties)])
  }

  for line in order.mortar {
    rows.push(
      packs_row(line.name, "{number(line.with_waste)} kg", "{number(line.pack_kg)} kg", line.packs)
    )
  }

  rows.push(["Materials", "", amount(order.total)])
  rows
}

fn pieces_row(name: Str, line: BrickOrder) -> Row {
  packs_row(name, line.with_waste.with_commas(), line.pack_size.with_commas(), line.packs)
}

fn packs_row(name: Str, needed: Str, pack_size: Str, packs: Packs) -> Row {
  bought = "{packs.count.with_noun("pack")} of {pack_size} at {amount(packs.price)}"
  ["  {name}", "{needed} with waste: {bought}", amount(packs.cost)]
}

// An extra is left out if there's nothing that it applies to.
fn labor_rows(labor: Labor) -> List<Row> {
  var rows = leaf_rows("brick", labor.laying, labor.at_height)
  if labor.blocks is some(leaf) { rows.append(leaf_rows("block", leaf.laying, leaf.at_height)) }
  if labor.openings.count > 0 { rows.push(items_row("Openings", labor.openings)) }
  if labor.corners.count > 0 { rows.push(items_row("Corners", labor.corners)) }
  if labor.discount.amount > 0 { rows.push(discount_row(labor.discount)) }
  if labor.top_up > 0 {
    rows.push(["  Top-up", "to the minimum day charge", amount(labor.top_up)])
  }

  rows.push(["Labor", "", amount(labor.total)])
  rows
}

fn leaf_rows(noun: Str, laying: Charge, at_height: [HeightCharge]) -> List<Row> {
  var rows: List<Row> = [per_thousand_row("Laying", noun, laying)]
  for line in at_height {
    if line.charge.count > 0 {
      rows.push(per_thousand_row("Above {number(line.above)} mm", noun, line.charge))
    }
  }

  rows
}

fn per_thousand_row(name: Str, noun: Str, charge: Charge) -> Row {
  detail = "{charge.count.with_noun(noun)} at {amount(charge.rate)} per 1,000"
  ["  {name}", detail, amount(charge.amount)]
}

fn items_row(name: Str, charge: Charge) -> Row {
  ["  {name}", "{charge.count.with_commas()} at {amount(charge.rate)}", amount(charge.amount)]
}

fn discount_row(discount: Discount) -> Row {
  detail = "{number(discount.percent)}% of {amount(discount.charges)}"
  ["  Discount", detail, amount(-discount.amount)]
}

fn number<D: Decimal>(value: D) -> Text { value.text().without_trailing_zeros().with_commas() }

fn amount(value: Money) -> Text { value.text().with_commas() }
