import copies { Cell, Change, Dataset, Field, Schema, Table, Value }
import ./calls { made, refusal, set, shown }

const undone: List<Value> = [:text("cancelled"), :text("refunded")]

fn line_status() -> Field { Field.copied("status", link: "order", source: "status") }

fn tables(spent_by: Str = "status", status: Field = line_status()) -> List<Table> {
  [
    Table("customers", [
      Field.count("placed", "orders", "customer"),
      Field.count("active", "orders", "customer").leaving_out("status", undone),
      Field.sum("spent", "orders", "customer", "total").leaving_out(spent_by, undone),
    ]),
    Table("orders", [
      Field.plain("status"),
      Field.link("customer", to: "customers"),
      Field.sum("total", "lines", "order", "price").leaving_out("void", [:bool(true)]),
    ]),
    Table("lines", [
      Field.link("order", to: "orders"),
      Field.link("product", to: "products"),
      Field.plain("price"),
      Field.plain("void"),
      status,
    ]),
    Table("products", [
      Field.count("sold", "lines", "product")
        .leaving_out("status", [:text("cancelled")])
        .leaving_out("void", [:bool(true)]),
    ]),
  ]
}

// The customer c has the open orders 1 and 2, whose lines 1 and 2 cost 100 and 70, and are for the
// product p. The customer d has no orders.
fn new_shop(declared: [Table] = tables()) -> Dataset {
  var shop = Dataset(Schema(declared))
  for id in ["c", "d"] { shop.load("customers", id, []) }
  shop.load("products", "p", [])
  for (id, price) in [("1", 100), ("2", 70)] {
    shop.load("orders", id, [("status", :text("open")), ("customer", :text("c"))])
    shop.load("lines", id, line(order: id, price: :int(price), void: :null))
  }

  _ = shop.repair()
  shop
}

fn line(order: Str, price: Value, void: Value) -> List<(Text, Value)> {
  [("order", :text(order)), ("product", :text("p")), ("price", price), ("void", void)]
}

fn order_2_becomes(status: Str) -> Change { set("orders", "2", "status", :text(status)) }

test "a cancelled order leaves the totals that list its status, and no others" {
  var shop = new_shop()
  expect made(edit shop, [order_2_becomes("cancelled")]) == [
    "customers[c].active: 2 -> 1",
    "customers[c].spent: 170 -> 100",
    `lines[2].status: "open" -> "cancelled"`,
    "products[p].sold: 2 -> 1",
  ]

  expect made(edit shop, [order_2_becomes("refunded")])
    == [`lines[2].status: "cancelled" -> "refunded"`, "products[p].sold: 1 -> 2"]
}

test "an order that changes and moves while it's left out comes back as it is then" {
  var shop = new_shop()
  _ = shop.apply(order_2_becomes("cancelled"))
  expect made(edit shop, [set("lines", "2", "price", :int(80))]) == ["orders[2].total: 70 -> 80"]
  expect made(edit shop, [set("orders", "2", "customer", :text("d"))])
    == ["customers[c].placed: 2 -> 1", "customers[d].placed: 0 -> 1"]
  expect made(edit shop, [order_2_becomes("open")]) == [
    "customers[d].active: 0 -> 1",
    "customers[d].spent: 0 -> 80",
    `lines[2].status: "cancelled" -> "open"`,
    "products[p].sold: 1 -> 2",
  ]
}

test "the listed values are compared exactly" {
  var shop = new_shop()
  expect made(edit shop, [set("lines", "2", "void", :text("true"))]).is_empty()
  expect made(edit shop, [set("lines", "2", "void", :bool(true))])
    == ["customers[c].spent: 170 -> 100", "orders[2].total: 70 -> 0", "products[p].sold: 2 -> 1"]
}

test "a text only stops a sum once its child is brought back" {
  var shop = new_shop()
  expect made(edit shop, [:insert("lines", "3", line("1", price: :text("x"), void: :bool(true)))])
    == [`lines[3].status: null -> "open"`]

  restore = set("lines", "3", "void", :bool(false))
  expect refusal(edit shop, [restore]).error.text()
    == "lines[3].price is part of a sum, but isn't a number"
  expect shown(shop.apply_batch([restore, set("lines", "3", "price", :int(5))])).sorted()
    == ["customers[c].spent: 170 -> 175", "orders[1].total: 100 -> 105", "products[p].sold: 2 -> 3"]
}

test "a sum that can't be added up doesn't list the children that it leaves out" {
  var shop = new_shop()
  shop.load("lines", "3", line("1", price: :bool(true), void: :bool(true)))
  shop.load("lines", "4", line("1", price: :text("x"), void: :null))
  expect shown(shop.audit().unaddable)
    == ["orders[1].total: can't be added up (stopped by lines[4].price)"]
}

test "a loaded total that still includes a refunded order is stale" {
  var shop = new_shop()
  shop.load("orders", "2", [
    ("status", :text("refunded")),
    ("customer", :text("c")),
    ("total", :int(70)),
  ])

  audit = shop.audit()
  expect shown(audit.findings).sorted() == [
    "customers[c].active: 2 -> 1 (original)",
    "customers[c].spent: 170 -> 100 (original)",
    `lines[2].status: "open" -> "refunded" (original)`,
  ]

  expect shop.repair() == audit.writes()
  expect shop.audit().is_clean()
}

fn schema_refusal(declared: [Table]) -> Text {
  _ = Schema(declared) catch error { return "{error}" }
  "accepted"
}

test "a schema is refused for an undeclared field, or a copy that leaves children out" {
  expect schema_refusal(tables(spent_by: "state")) == "the field orders.state isn't declared"
  expect schema_refusal(tables(status: line_status().leaving_out("status", undone)))
    == "lines.status can't leave children out, since it isn't a count or a sum"
}

fn shop_with(table_name: Str, field: Field) -> Dataset {
  var declared = tables()
  for edit each in declared {
    if each.name == table_name { each.fields.push(field) }
  }

  new_shop(declared)
}

test "null may be listed, and a field that was never set holds it" {
  checked = Field.count("checked", "lines", "order").leaving_out("void", [:null])
  var shop = shop_with("orders", checked)
  _ = shop.apply(:insert("lines", "3", [("order", :int(1))]))
  expect made(edit shop, [set("lines", "3", "void", :bool(false))]) == ["orders[1].checked: 0 -> 1"]
}

test "an empty list leaves nothing out" {
  shop = shop_with("orders", Field.count("all", "lines", "order").leaving_out("void", []))
  expect shop.get("orders", "1", "all") == :int(1)
}

test "a sum leaves children out as it freezes, and doesn't follow them after that" {
  billed = Field.sum("billed", "lines", "order", "price")
    .leaving_out("void", [:bool(true)])
    .frozen_at("status", [:text("shipped")])
  var shop = shop_with("orders", billed)
  _ = shop.apply_batch([order_2_becomes("shipped"), set("lines", "2", "void", :bool(true))])
  expect shop.get("orders", "2", "billed") == :int(0)

  _ = shop.apply(set("lines", "2", "void", :null))
  expect shown(shop.audit().frozen) == ["orders[2].billed: frozen at 0, and would now be 70"]
}

test "deleting a cancelled order brings its lines back, unless a stage depends on their count" {
  var shop = new_shop()
  _ = shop.apply(order_2_becomes("cancelled"))
  expect made(edit shop, [:delete("orders", "2")]).has("products[p].sold: 1 -> 2")

  takings = Field.sum("takings", "lines", "product", "price").frozen_at("sold", [:int(1)])
  var staged = shop_with("products", takings)
  _ = staged.apply(order_2_becomes("cancelled"))
  expect made(edit staged, [:delete("orders", "2")]) == ["customers[c].placed: 2 -> 1"]
}

// Loads line 2 again with this copy of its order's status, and the product with this count.
fn drift(edit shop: Dataset, status: Str, void: Value, sold: Int) {
  shop.load("lines", "2", line("2", :int(70), void) + [("status", :text(status))])
  shop.load("products", "p", [("sold", :int(sold))])
}

test "a count that left a child out by a stale copy only inherited its fault" {
  var shop = new_shop()
  drift(edit shop, status: "cancelled", void: :null, sold: 1)
  expect shown(shop.audit().findings) == [
    `lines[2].status: "cancelled" -> "open" (original)`,
    "products[p].sold: 1 -> 2 (from lines[2].status)",
  ]
}

test "so did one that took a child in by a stale copy" {
  var shop = new_shop()
  _ = shop.apply(order_2_becomes("cancelled"))
  drift(edit shop, status: "open", void: :null, sold: 2)
  expect shop.audit().origins(Cell("products", "p", "sold")) == [Cell("lines", "2", "status")]
}

test "a child that's rightly left out isn't blamed, however stale it is" {
  var shop = new_shop()
  drift(edit shop, status: "cancelled", void: :bool(true), sold: 0)
  shop.load("lines", "1", line("1", :int(100), :null) + [("status", :text("cancelled"))])
  expect shown(shop.audit().findings).has("products[p].sold: 0 -> 1 (from lines[1].status)")
}

test "each field that wrongly left a child out is blamed once, and no other" {
  var declared = tables()
  for name in ["stage", "note"] {
    declared[2].fields.push(Field.copied(name, "order", "status"))
  }

  declared[3].fields = [
    Field.count("sold", "lines", "product")
      .leaving_out("status", [:null])
      .leaving_out("status", undone + [:null])
      .leaving_out("stage", [:null])
      .leaving_out("note", undone),
  ]

  var shop = new_shop(declared)
  shop.load("lines", "2", line("2", :int(70), :null))
  shop.load("products", "p", [("sold", :int(1))])
  expect shown(shop.audit().findings)
    .has("products[p].sold: 1 -> 2 (from lines[2].status, lines[2].stage)")
}
