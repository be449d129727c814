import copies { Audit, Cell, Dataset, Fault, Field, Schema, Table, Value }
import ./calls { shown }
import ./shop { line_with_old_price, open_shop }

// Bo's order should have the name "Bo" and the total 5, and so should what's derived from those.
fn drifted(name: Str = "Bo", label: Str = "Bo", total: Int = 5, spent: Int = 5) -> Dataset {
  var shop = open_shop()
  shop.load("customers", "bo", [("name", :text("Bo")), ("spent", :int(spent))])
  shop.load("lines", "c", [("order", :int(2)), ("amount", :int(5)), ("label", :text(label))])
  shop.load("orders", "2", [
    ("customer", :text("bo")),
    ("customer_name", :text(name)),
    ("line_count", :int(1)),
    ("total", :int(total)),
  ])

  shop
}

expect open_shop().audit().is_clean()

test "a faithful copy of a stale copy only inherited its fault" {
  var shop = drifted(name: "Bob", label: "Bob")
  audit = shop.audit()
  expect shown(audit.findings) == [
    `orders[2].customer_name: "Bob" -> "Bo" (original)`,
    `lines[c].label: "Bob" -> "Bo" (from orders[2].customer_name)`,
  ]

  expect shop.repair() == audit.writes()
  expect shop.audit().is_clean()
}

test "a copy that doesn't even match its stale source has a fault of its own" {
  expect drifted(name: "Bob", label: "Rob").audit().findings.map(finding => finding.fault)
    == [:original, :original]
}

test "a correct copy of a stale source is left alone" {
  expect shown(drifted(name: "Bob").audit().writes()) == [`orders[2].customer_name: "Bob" -> "Bo"`]
}

test "a sum blames only the children that made it wrong" {
  var shop = drifted(total: 8, spent: 8)
  shop.load("orders", "3", [
    ("customer", :text("bo")),
    ("customer_name", :text("Bo")),
    ("line_count", :int(0)),
  ])
  expect shown(shop.audit().findings) == [
    "orders[2].total: 8 -> 5 (original)",
    "orders[3].total: null -> 0 (original)",
    "customers[bo].spent: 8 -> 5 (from orders[2].total)",
  ]
}

test "a value that only looked frozen inherited its fault from the stale stage" {
  expect shown(
    line_with_old_price(order_status: "open", status_on_line: "shipped").audit().findings
  )
    == [
      `lines[a].status: "shipped" -> "open" (original)`,
      "lines[a].price: 3 -> 4 (from lines[a].status)",
    ]
}

test "faults are traced back to a stale link, from both parents and through further copies" {
  var shop = Dataset(Schema([
    Table("customers", [Field.count("lines", children: "lines", link: "customer")]),
    Table("orders", [
      Field.link("customer", to: "customers"),
      Field.copied("loyalty", link: "customer", source: "lines"),
    ]),
    Table("lines", [
      Field.link("order", to: "orders"),
      Field.copied("customer", link: "order", source: "customer").linking_to("customers"),
    ]),
  ]))

  shop.load("customers", "ann", [("lines", :int(0))])
  shop.load("customers", "bo", [("lines", :int(1))])
  shop.load("orders", "1", [("customer", :text("ann")), ("loyalty", :int(0))])
  shop.load("lines", "a", [("order", :int(1)), ("customer", :text("bo"))])
  audit = shop.audit()
  expect audit.findings.size == 4
  for write in audit.writes() {
    expect audit.origins(write.cell) == [Cell("lines", "a", "customer")]
  }

  expect audit.origins(Cell("lines", "a", "order")).is_empty()
}

test "a frozen value that differs from its source is listed, but isn't a fault" {
  audit = line_with_old_price(order_status: "shipped", status_on_line: "shipped").audit()
  expect audit.is_clean()
  expect shown(audit.frozen) == ["lines[a].price: frozen at 3, and would now be 4"]
}

test "a frozen sum that can't be added up doesn't stop an audit" {
  var shop = open_shop()
  _ = shop.apply(:update("orders", "2", [("status", :text("shipped"))]))
  _ = shop.apply(:update("lines", "c", [("amount", :text("void"))]))
  expect shown(shop.audit().frozen)
    == ["orders[2].total: frozen at 5, and its sources can't be added up"]
}

test "a stage that two freezes read is named as a cause once" {
  var staff = Dataset(Schema([
    Table("staff", [
      Field.link("boss", to: "staff"),
      Field.count("reports", children: "staff", link: "boss"),
      Field.copied("top", link: "boss", source: "boss")
        .frozen_at("reports", [:int(1)])
        .frozen_at("reports", [:int(1), :int(2)]),
    ]),
  ]))

  staff.load("staff", "ann", [("reports", :int(1)), ("top", :text("bo"))])
  expect staff.audit().findings[1].fault == :inherited([Cell("staff", "ann", "reports")])
}

// Each line copies its amount and its order from a quote, so either can be stale.
fn quoted_shop() -> Dataset {
  Dataset(Schema([
    Table("quotes", [Field.plain("order"), Field.plain("amount")]),
    Table("orders", [
      Field.count("lines", children: "lines", link: "order"),
      Field.sum("total", children: "lines", link: "order", source: "amount"),
    ]),
    Table("lines", [
      Field.link("quote", to: "quotes"),
      Field.copied("order", link: "quote", source: "order").linking_to("orders"),
      Field.copied("amount", link: "quote", source: "amount"),
    ]),
  ]))
}

// Loads a line and its quote. Each is given as its order and its amount.
fn load_line(edit shop: Dataset, id: Str, line: (Value, Int), quote: (Value, Int)) {
  shop.load("quotes", id, [("order", quote.0), ("amount", :int(quote.1))])
  shop.load("lines", id, [("quote", :text(id)), ("order", line.0), ("amount", :int(line.1))])
}

fn fault_of(audit: Audit, cell: Cell) -> Fault? {
  audit.findings.first_where(finding => finding.write.cell == cell)?.fault
}

test "a count and a sum name every cause, and lead back to every origin" {
  var shop = quoted_shop()
  shop.load("orders", "7", [("lines", :int(3)), ("total", :int(7))])
  load_line(edit shop, "a", line: (:int(7), 1), quote: (:int(8), 1))
  load_line(edit shop, "b", line: (:int(7), 2), quote: (:int(8), 2))
  load_line(edit shop, "c", line: (:int(7), 4), quote: (:int(7), 5))
  audit = shop.audit()
  moved: List<Cell> = [Cell("lines", "a", "order"), Cell("lines", "b", "order")]
  for (field, causes) in [("lines", moved), ("total", moved + [Cell("lines", "c", "amount")])] {
    expect fault_of(audit, Cell("orders", "7", field)) == :inherited(causes)
    expect audit.origins(Cell("orders", "7", field)) == causes
  }
}

test "a link that's corrected to another spelling of the same id hasn't moved" {
  var shop = quoted_shop()
  shop.load("orders", "7", [("lines", :int(1)), ("total", :int(1))])
  load_line(edit shop, "a", line: (:int(7), 1), quote: (:text("7"), 2))
  audit = shop.audit()
  expect fault_of(audit, Cell("lines", "a", "order")) == :original
  expect fault_of(audit, Cell("orders", "7", "total")) == :inherited([Cell("lines", "a", "amount")])
}

test "a misplaced child that adds nothing is a cause of a count, and not of a sum" {
  var shop = quoted_shop()
  shop.load("orders", "7", [("lines", :int(2)), ("total", :int(1))])
  load_line(edit shop, "free", line: (:int(7), 0), quote: (:int(8), 0))
  load_line(edit shop, "b", line: (:int(7), 1), quote: (:int(7), 2))
  audit = shop.audit()
  expect audit.origins(Cell("orders", "7", "lines")) == [Cell("lines", "free", "order")]
  expect audit.origins(Cell("orders", "7", "total")) == [Cell("lines", "b", "amount")]
}

test "a value that looked frozen for two reasons names both" {
  var shop = Dataset(Schema([
    Table("orders", [
      Field.link("parent", to: "orders"),
      Field.count("parts", children: "orders", link: "parent"),
      Field.copied("top", link: "parent", source: "parent"),
      Field.copied("size", link: "parent", source: "parts")
        .frozen_at("parts", [:int(1)])
        .frozen_once_set("top"),
    ]),
  ]))

  shop.load("orders", "0", [])
  shop.load("orders", "1", [
    ("parent", :int(0)),
    ("parts", :int(1)),
    ("top", :int(2)),
    ("size", :int(3)),
  ])
  expect fault_of(shop.audit(), Cell("orders", "1", "size"))
    == :inherited([Cell("orders", "1", "parts"), Cell("orders", "1", "top")])
}
