import copies { Cell, Change, Dataset, Field, Schema, Table, Value }
import ./calls { refusal, set, shown }
import ./shop { line_with_old_price, open_shop, unshipped_shop }

test "a new name reaches its copy, and then the copies of that" {
  var shop = open_shop()
  rename = set("customers", "ann", "name", :text("Anna"))
  planned = shop.plan(rename)
  expect shown(planned) == [
    `orders[1].customer_name: "Ann" -> "Anna"`,
    `lines[a].label: "Ann" -> "Anna"`,
    `lines[b].label: "Ann" -> "Anna"`,
  ]

  expect shop.apply(rename) == planned
  expect shop.get("customers", "ann", "name") == :text("Anna")
  expect shop.repair().is_empty()
}

// A shop whose next change doesn't begin by checking every record.
fn checked_shop() -> Dataset {
  var shop = open_shop()
  _ = shop.repair()
  shop
}

test "moving a line updates both orders and both customers" {
  shop = if each(true, false) { open_shop() } else { checked_shop() }
  expect shown(shop.plan(set("lines", "b", "order", :int(2)))) == [
    "orders[1].total: 30 -> 10",
    "orders[2].total: 5 -> 25",
    "customers[ann].spent: 30 -> 10",
    "customers[bo].spent: 5 -> 25",
    "orders[1].line_count: 2 -> 1",
    "orders[2].line_count: 1 -> 2",
    `lines[b].label: "Ann" -> "Bo"`,
  ]
}

test "a deleted order leaves its customer and its lines, and finds them again if it's put back" {
  var shop = checked_shop()
  expect shown(shop.apply(:delete("orders", "2")))
    == ["customers[bo].spent: 5 -> 0", `lines[c].label: "Bo" -> null`]
  expect not shop.has("orders", "2")
  expect shown(shop.apply(:insert("orders", "2", [("customer", :text("bo"))]))) == [
    "orders[2].total: null -> 5",
    "customers[bo].spent: 0 -> 5",
    `orders[2].customer_name: null -> "Bo"`,
    "orders[2].line_count: null -> 1",
    `lines[c].label: null -> "Bo"`,
  ]
}

test "a shipped order keeps its name, and catches up if it's reopened" {
  var shop = checked_shop()
  expect shop.apply(set("orders", "2", "status", :text("shipped"))).is_empty()
  expect shop.apply(set("customers", "bo", "name", :text("Bob"))).is_empty()
  expect shop.plan(:delete("customers", "bo")).is_empty()
  expect shown(shop.apply(set("orders", "2", "status", :text("open"))))
    == [`orders[2].customer_name: "Bo" -> "Bob"`, `lines[c].label: "Bo" -> "Bob"`]
}

test "either of a field's freezes is enough" {
  var shop = line_with_old_price("open", "open")
  _ = shop.repair()
  raise = set("products", "tea", "price", :int(5))
  expect shown(shop.plan(raise)) == ["lines[a].price: 4 -> 5"]

  _ = shop.apply(
    each(set("orders", "1", "status", :text("shipped")), set("lines", "a", "invoice", :int(0)))
  )
  expect shop.plan(raise).is_empty()
}

test "a change doesn't trust a stage that was loaded stale" {
  shop = line_with_old_price(order_status: "shipped", status_on_line: "open")
  expect shop.plan(set("products", "tea", "price", :int(5))) fails :stale(Cell {
    table: "lines",
    id: "a",
    field: "status",
  })
}

test "a caller's own edit is undone in a live field, and stands in a frozen one" {
  var shop = checked_shop()
  correction = set("orders", "2", "total", :int(4))
  expect shown(shop.apply(correction)) == ["orders[2].total: 4 -> 5"]

  _ = shop.apply(set("orders", "2", "status", :text("shipped")))
  expect shown(shop.apply(correction)) == ["customers[bo].spent: 5 -> 4"]
}

test "a child moves when its link is a copy that changes" {
  var shop = Dataset(Schema([
    Table("customers", [Field.count("lines", children: "lines", link: "customer")]),
    Table("orders", [Field.link("customer", to: "customers")]),
    Table("lines", [
      Field.link("order", to: "orders"),
      Field.copied("customer", link: "order", source: "customer").linking_to("customers"),
    ]),
  ]))

  for id in ["ann", "bo"] { _ = shop.apply(:insert("customers", id, [])) }
  _ = shop.apply(:insert("orders", "1", [("customer", :text("ann"))]))
  _ = shop.apply(:insert("lines", "a", [("order", :int(1))]))
  expect shown(shop.apply(set("orders", "1", "customer", :text("bo")))) == [
    `lines[a].customer: "ann" -> "bo"`,
    "customers[ann].lines: 1 -> 0",
    "customers[bo].lines: 0 -> 1",
  ]
}

test "a refused change says why, and changes nothing" {
  var shop = checked_shop()
  for (change, reason) in [
    (Change.insert("lines", "a", []), "lines[a] already exists"),
    (Change.delete("lines", "z"), "lines[z] doesn't exist"),
    (Change.delete("line", "a"), "the table line isn't declared"),
    (set("lines", "z", "amount", :int(1)), "lines[z] doesn't exist"),
    (set("lines", "a", "cost", :int(1)), "the field lines.cost isn't declared"),
    (
      set("lines", "a", "amount", :text("1")),
      "lines[a].amount is part of a sum, but isn't a number",
    ),
    (
      set("lines", "a", "amount", :int(Int.max_value())),
      "the sum for orders[1].total doesn't fit in 64 bits",
    ),
  ] {
    expect refusal(edit shop, [change]).error.text() == reason
  }

  expect shop.get("lines", "a", "amount") == :int(10) and shop.repair().is_empty()
}

test "a shipped line keeps its price when its order is deleted, and when that's put back" {
  var shop = line_with_old_price(order_status: "shipped", status_on_line: "shipped")
  if each(true, false) { _ = shop.repair() }
  expect shop.apply(:delete("orders", "1")).is_empty()
  expect shop.apply(set("products", "tea", "price", :int(5))).is_empty()
  expect shop.apply(:insert("orders", "1", [("status", :text("shipped"))])).is_empty()
  expect shop.get("lines", "a", "price") == :int(3)
}

test "a line whose order is gone thaws once it has an order that isn't shipped" {
  var shop = line_with_old_price(order_status: "shipped", status_on_line: "shipped")
  _ = shop.apply(:delete("orders", "1"))
  expect shown(shop.audit().frozen) == [
    `lines[a].status: frozen at "shipped", and would now be null`,
    "lines[a].price: frozen at 3, and would now be 4",
  ]

  expect shown(shop.plan(:insert("orders", "1", [])))
    == [`lines[a].status: "shipped" -> null`, "lines[a].price: 3 -> 4"]
}

test "a shipped line keeps its price when its link is cleared, until its status is too" {
  var shop = unshipped_shop()
  _ = shop.apply(set("orders", "1", "status", :text("shipped")))
  _ = shop.apply(set("products", "p", "price", :int(150)))
  expect shop.apply(set("lines", "1", "order", each(:null, :bool(false)))).is_empty()

  audit = shop.audit()
  expect audit.is_clean()
  expect shown(audit.frozen).has(`lines[1].status: frozen at "shipped", and would now be null`)
  expect shown(audit.frozen).has("lines[1].price: frozen at 100, and would now be 150")
  expect shown(shop.apply(set("lines", "1", "status", :null))) == ["lines[1].price: 100 -> 150"]
}

test "a line that thaws follows its product again, in its old place among the writes" {
  var shop = unshipped_shop()
  _ = shop.apply(:insert("lines", "2", [("product", :text("p"))]))
  _ = shop.apply(set("orders", "1", "status", :text("shipped")))
  expect shown(shop.apply(set("products", "p", "price", :int(150))))
    == ["lines[2].price: 100 -> 150"]

  _ = shop.apply(set("orders", "1", "status", :text("open")))
  expect shown(shop.apply(set("products", "p", "price", :int(160))))[..2]
    == ["lines[1].price: 150 -> 160", "lines[2].price: 150 -> 160"]
}

test "a plan knows nothing of an earlier one that wasn't applied" {
  var shop = Dataset(Schema([
    Table("orders", [Field.sum("total", "lines", "order", "price")]),
    Table("lines", [Field.link("order", to: "orders"), Field.plain("price")]),
  ]))

  _ = shop.apply(:insert("orders", "1", []))
  first: Change = :insert("lines", "1", [("order", :int(1)), ("price", :int(100))])
  second: Change = :insert("lines", "2", [("order", :int(1)), ("price", :int(70))])
  expect shown(shop.plan(first)) == ["orders[1].total: 0 -> 100"]
  expect shown(shop.plan(second)) == ["orders[1].total: 0 -> 70"]
  expect shown(shop.apply(first)) == ["orders[1].total: 0 -> 100"]
  expect shown(shop.apply(second)) == ["orders[1].total: 100 -> 170"]
}

test "a copied link may name a different table from its source" {
  var shop = Dataset(Schema([
    Table("customers", [Field.plain("name")]),
    Table("accounts", [Field.plain("name")]),
    Table("orders", [Field.link("customer", to: "customers")]),
    Table("lines", [
      Field.link("order", to: "orders"),
      Field.copied("account", link: "order", source: "customer").linking_to("accounts"),
      Field.copied("payer", link: "account", source: "name"),
    ]),
  ]))

  shop.load("customers", "7", [("name", :text("Ann"))])
  shop.load("accounts", "7", [("name", :text("Acme"))])
  shop.load("orders", "1", [("customer", :int(7))])
  expect shown(shop.apply(:insert("lines", "1", [("order", :int(1))])))
    == ["lines[1].account: null -> 7", `lines[1].payer: null -> "Acme"`]
  expect shop.apply(set("customers", "7", "name", :text("Anna"))).is_empty()
}
