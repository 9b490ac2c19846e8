// Lays a quote out for a person to read.
import unicode
import ./estimate { Quote }
import ./masonry { Millimeters }

pub fn text(quote: Quote) -> Text { [walls_table(quote), quantities(quote)].join("\n") }

fn quantities(quote: Quote) -> Text {
  bricks = quote.bricks.with_noun("brick")
  "The walls take {bricks} and {quote.mortar.text().with_commas()} liters of mortar.\n"
}

fn walls_table(quote: Quote) -> Text {
  var rows: List<List<Text>> = [["Wall", "Courses", "Built height", "Cuts"]]
  for wall in quote.walls {
    rows.push([
      wall.name,
      wall.courses.with_commas(),
      millimeters(wall.built_height),
      wall.cuts.with_commas(),
    ])
  }

  unicode.format_table(rows, [:left, :right, :right, :right])
}

fn millimeters(length: Millimeters) -> Text {
  "{length.text().without_trailing_zeros().with_commas()} mm"
}
