import copies { Cell, Dataset, Field, Schema, Table }
import ./shop { open_shop, priced_line, shown }

// Bo's order should have the name "Bo" and the total 5, and so should what's derived from those.
fn drifted(name: Str = "Bo", label: Str = "Bo", total: Int = 5, spent: Int = 5) -> Dataset {
  var shop = open_shop()
  shop.load("customers", "bo", [("name", :text("Bo")), ("spent", :int(spent))])
  shop.load("lines", "c", [("order", :int(2)), ("amount", :int(5)), ("label", :text(label))])
  shop.load("orders", "2", [
    ("customer", :text("bo")),
    ("customer_name", :text(name)),
    ("line_count", :int(1)),
    ("total", :int(total)),
  ])

  shop
}

expect open_shop().audit().is_clean()

test "a faithful copy of a stale copy only inherited its fault" {
  var shop = drifted(name: "Bob", label: "Bob")
  audit = shop.audit()
  expect shown(audit.findings) == [
    `orders[2].customer_name: "Bob" -> "Bo" (original)`,
    `lines[c].label: "Bob" -> "Bo" (from orders[2].customer_name)`,
  ]

  expect shop.repair() == audit.writes()
  expect shop.audit().is_clean()
}

test "a copy that doesn't even match its stale source has a fault of its own" {
  expect drifted(name: "Bob", label: "Rob").audit().findings.map(finding => finding.fault)
    == [:original, :original]
}

test "a correct copy of a stale source is left alone" {
  expect shown(drifted(name: "Bob").audit().writes()) == [`orders[2].customer_name: "Bob" -> "Bo"`]
}

test "a sum blames only the children that made it wrong" {
  var shop = drifted(total: 8, spent: 8)
  shop.load("orders", "3", [
    ("customer", :text("bo")),
    ("customer_name", :text("Bo")),
    ("line_count", :int(0)),
  ])
  expect shown(shop.audit().findings) == [
    "orders[2].total: 8 -> 5 (original)",
    "orders[3].total: null -> 0 (original)",
    "customers[bo].spent: 8 -> 5 (from orders[2].total)",
  ]
}

test "a value that only looked frozen inherited its fault from the stale stage" {
  expect shown(priced_line(order_status: "open", status_on_line: "shipped").audit().findings) == [
    `lines[a].status: "shipped" -> "open" (original)`,
    "lines[a].price: 3 -> 4 (from lines[a].status)",
  ]
}

test "faults are traced back to a stale link, from both parents and through further copies" {
  var shop = Dataset(Schema([
    Table("customers", [Field.count("lines", children: "lines", link: "customer")]),
    Table("orders", [
      Field.link("customer", to: "customers"),
      Field.copied("loyalty", link: "customer", source: "lines"),
    ]),
    Table("lines", [
      Field.link("order", to: "orders"),
      Field.copied("customer", link: "order", source: "customer").linking_to("customers"),
    ]),
  ]))

  shop.load("customers", "ann", [("lines", :int(0))])
  shop.load("customers", "bo", [("lines", :int(1))])
  shop.load("orders", "1", [("customer", :text("ann")), ("loyalty", :int(0))])
  shop.load("lines", "a", [("order", :int(1)), ("customer", :text("bo"))])
  audit = shop.audit()
  expect audit.findings.size == 4
  for write in audit.writes() {
    expect audit.origins(write.cell) == [Cell("lines", "a", "customer")]
  }

  expect audit.origins(Cell("lines", "a", "order")).is_empty()
}

test "a frozen value that differs from its source is listed, but isn't a fault" {
  audit = priced_line(order_status: "shipped", status_on_line: "shipped").audit()
  expect audit.is_clean()
  expect shown(audit.frozen) == ["lines[a].price: frozen at 3, and would now be 4"]
}

test "a frozen sum that can't be added up doesn't stop an audit" {
  var shop = open_shop()
  _ = shop.apply(:update("orders", "2", [("status", :text("shipped"))]))
  _ = shop.apply(:update("lines", "c", [("amount", :text("void"))]))
  expect shown(shop.audit().frozen)
    == ["orders[2].total: frozen at 5, and its sources can't be added up"]
}

test "a stage that two freezes read is named as a cause once" {
  var staff = Dataset(Schema([
    Table("staff", [
      Field.link("boss", to: "staff"),
      Field.count("reports", children: "staff", link: "boss"),
      Field.copied("top", link: "boss", source: "boss")
        .frozen_at("reports", [:int(1)])
        .frozen_at("reports", [:int(1), :int(2)]),
    ]),
  ]))

  staff.load("staff", "ann", [("reports", :int(1)), ("top", :text("bo"))])
  expect staff.audit().findings[1].fault == :inherited([Cell("staff", "ann", "reports")])
}
