import ./problem { Problem }
import ./samples { materials }

test "bricks are rounded up to whole packs after waste is added" {
  expect materials().order(380, 0).bricks == BrickOrder {
    with_waste: 399,
    pack_size: 400,
    packs: Packs { count: 1, price: 300, cost: 300 },
  }

  expect materials().order(381, 0).bricks.packs == Packs { count: 2, price: 300, cost: 600 }
}

test "a full pack is enough" { expect materials().order(761, 0).bricks.packs.count == 2 }

test "each ingredient of the mortar has its own packs" {
  order = materials().order(0, 500)
  expect order.mortar.map(line => (line.name, line.with_waste.text(), line.packs.count))
    == [("Cement", "165.0", 7), ("Sand", "825.0", 1)]
  expect order.total == 7 * 6 + 55
}

test "nothing is ordered if nothing is needed" { expect materials().order(0, 0).total == 0 }

test "an order that costs more than can be counted is refused" {
  var dear = materials()
  dear.bricks.pack_price = Money.units(Int.max_value())
  expect dear.order(1000, 0) fails Problem.too_large
}
