import copies { Cell, Change, Dataset, Field, Schema, Table, Value }
import ./calls { failure_of, refusal, set, shown }
import ./shop { open_shop, unshipped_shop }

// Order 1 has a stale name, and the lines 2 and 3 for products with these prices.
fn shop_with_prices(second: Value, third: Value) -> Dataset {
  var shop = unshipped_shop()
  for (line, product, price) in [("2", "q", second), ("3", "r", third)] {
    shop.load("products", product, [("price", price)])
    shop.load("lines", line, [
      ("order", :int(1)),
      ("product", :text(product)),
      ("status", :text("open")),
      ("price", price),
    ])
  }

  shop.load("orders", "1", [
    ("status", :text("open")),
    ("customer", :text("c")),
    ("name", :text("Old")),
    ("total", :int(100)),
  ])

  shop
}

test "an audit carries on past a sum that can't be added up, and a repair doesn't" {
  var shop = shop_with_prices(:text("12"), :bool(true))
  audit = shop.audit()
  expect not audit.is_clean()
  expect shown(audit.findings) == [`orders[1].name: "Old" -> "Ann" (original)`]
  expect shown(audit.unaddable)
    == ["orders[1].total: can't be added up (stopped by lines[2].price, lines[3].price)"]

  expect shop.repair() fails :not_a_number(Cell { table: "lines", id: "2", field: "price" })
  expect shop.get("orders", "1", "name") == :text("Old")
}

test "a sum that's only too large is stopped by no cell, and is enough to spoil an audit" {
  var shop = shop_with_prices(:int(Int.max_value()), :null)
  shop.load("customers", "c", [("name", :text("Old")), ("spent", :int(100))])
  audit = shop.audit()
  expect shown(audit.unaddable) == ["orders[1].total: can't be added up (too large)"]
  expect audit.findings.is_empty() and not audit.is_clean()
}

test "what reads such a sum takes it as it's stored, until its parts are corrected" {
  var shop = shop_with_prices(:text("12"), :null)
  shop.load("customers", "c", [("name", :text("Old")), ("spent", :int(112))])
  expect shown(shop.audit().findings) == ["customers[c].spent: 112 -> 100 (original)"]

  shop.load("products", "q", [("price", :int(12))])
  expect shown(shop.repair()) == [`lines[2].price: "12" -> 12`, "orders[1].total: 100 -> 112"]
}

test "a change is refused while a loaded sum can't be added up, even one that would correct it" {
  var shop = shop_with_prices(:text("12"), :null)
  shop.load("customers", "c", [("name", :text("Old")), ("spent", :int(100))])
  expect shop.plan(:delete("lines", "2")) fails :not_a_number(Cell {
    table: "lines",
    id: "2",
    field: "price",
  })
}

test "a batch that spoils several parts of a sum is refused for the child that was there first" {
  spoil: List<Change> = [
    :update("lines", "c", [("order", :int(1)), ("amount", :bool(true))]),
    set("lines", "b", "amount", :text("x")),
    set("lines", "a", "amount", :text("y")),
  ]

  shop = open_shop()
  for (count, line) in [(1, "c"), (2, "b"), (3, "a")] {
    _ = shop.plan_batch(spoil[..count]) catch refusal {
      expect refusal.error == :not_a_number(Cell("lines", line, "amount"))
      continue
    }

    panic("the batch should be refused")
  }
}

test "a stale value beside such a sum refuses a change, and the sum refuses the repair" {
  var shop = Dataset(Schema([
    Table("customers", [Field.sum("spent", "orders", "customer", "total")]),
    Table("orders", [
      Field.link("customer", to: "customers"),
      Field.sum("total", "lines", "order", "price"),
    ]),
    Table("lines", [Field.link("order", to: "orders"), Field.plain("price")]),
  ]))

  shop.load("customers", "c", [("spent", :int(9))])
  shop.load("orders", "1", [("customer", :text("c")), ("total", :int(0))])
  shop.load("lines", "1", [("order", :int(1)), ("price", :text("x"))])
  shop.load("orders", "2", [("customer", :text("c")), ("total", :int(9))])
  audit = shop.audit()
  expect shown(audit.findings)
    == ["orders[2].total: 9 -> 0 (original)", "customers[c].spent: 9 -> 0 (from orders[2].total)"]
  expect audit.unaddable.map(sum => sum.cell) == [Cell("orders", "1", "total")]
  expect refusal(edit shop, [:insert("customers", "d", [])]).error.text()
    == "orders[2].total is stale, so the records need a repair"
  expect failure_of(() => { _ = shop.repair() }).text()
    == "lines[1].price is part of a sum, but isn't a number"
}
