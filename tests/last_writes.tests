import copies { Cell, Change, Dataset, Field, Schema, Table, Value }
import ./calls { set, shown }
import ./shop { new_line, shipped_shop, unshipped_shop }

// Ships order 1, and gives it to the customer d.
fn ship_to_bo(edit shop: Dataset, more: [(Text, Value)]) -> List<Text> {
  _ = shop.apply(:insert("customers", "d", [("name", :text("Bo"))]))
  fields: List<(Text, Value)> = [("status", :text("shipped")), ("customer", :text("d"))]
  shown(shop.apply(:update("orders", "1", fields + more)))
}

test "a line that's added to a shipped order gets today's price" {
  var shop = shipped_shop()
  expect shown(shop.apply(each(new_line("2", 1), new_line("2", 1, [("price", :null)]))))
    == [`lines[2].status: null -> "shipped"`, "lines[2].price: null -> 150"]
  expect shop.get("orders", "1", "total") == :int(100)
}

test "a line that comes with its own price keeps it" {
  expect shown(shipped_shop().plan(new_line("2", 1, [("price", :int(70))])))
    == [`lines[2].status: null -> "shipped"`]
}

test "an order that ships as it changes hands takes its new customer's name, and keeps that" {
  var shop = unshipped_shop()
  expect ship_to_bo(edit shop, []).sorted() == [
    "customers[c].spent: 100 -> 0",
    "customers[d].spent: 0 -> 100",
    `lines[1].status: "open" -> "shipped"`,
    `orders[1].name: "Ann" -> "Bo"`,
  ]

  expect shop.apply(set("customers", "d", "name", :text("Bob"))).is_empty()
}

test "a name that the change gives stands, even if it's the one that was there" {
  var shop = unshipped_shop()
  _ = ship_to_bo(edit shop, [("name", :null), ("name", :text("Ann"))])
  expect shop.get("orders", "1", "name") == :text("Ann")
}

test "an order that's inserted as shipped gets its name and total, and its customer follows" {
  var shop = unshipped_shop()
  _ = shop.apply(new_line("2", 2))
  order: Change = :insert("orders", "2", [("status", :text("shipped")), ("customer", :text("c"))])
  expect shown(shop.apply(order)) == [
    `lines[2].status: null -> "shipped"`,
    "orders[2].total: null -> 100",
    "customers[c].spent: 100 -> 200",
    `orders[2].name: null -> "Ann"`,
  ]
}

test "a change is refused if it freezes a sum that can't be added up" {
  var shop = shipped_shop(:text("12"))
  _ = shop.apply(new_line("2", 2))
  expect shop.plan(:insert("orders", "2", [("status", :text("shipped"))])) fails :not_a_number(
    Cell { table: "lines", id: "2", field: "price" }
  )
}

test "an update is refused if it spoils a sum as it freezes it" {
  var tallies = Dataset(Schema([
    Table("tallies", [
      Field.link("parent", to: "tallies"),
      Field.plain("mark"),
      Field.sum("total", children: "tallies", link: "parent", source: "mark")
        .frozen_once_set("mark"),
    ]),
  ]))

  _ = tallies.apply(:insert("tallies", "1", [("parent", :int(1))]))
  expect tallies.plan(set("tallies", "1", "mark", :bool(true))) fails :not_a_number(_)
}

test "a value that was frozen already gets no last write, even if it's null" {
  var shop = shipped_shop()
  expect shop.apply(set("lines", "1", "price", :null)).is_empty()
  expect shop.apply(set("orders", "1", "status", :text("shipped"))).is_empty()
}

test "a stage that's kept for want of a record gets no last write" {
  var shop = unshipped_shop()
  expect shown(shop.apply(set("lines", "1", "order", :null)))
    == ["orders[1].total: 100 -> 0", "customers[c].spent: 100 -> 0"]
}

test "a repair makes no last write, even as it freezes a value" {
  var shop = shipped_shop()
  shop.load("lines", "2", [("order", :int(1)), ("product", :text("p"))])
  expect shown(shop.repair()) == [`lines[2].status: null -> "shipped"`]
}

// An order's tier freezes as it ships, and its rate once its tier is gold. The customer c is gold,
// with a rate of 5, and the open order 1 has this customer.
fn tiered_shop(customer: Value) -> Dataset {
  var shop = Dataset(Schema([
    Table("customers", [Field.plain("tier"), Field.plain("rate")]),
    Table("orders", [
      Field.plain("status"),
      Field.link("customer", to: "customers"),
      Field.copied("tier", "customer", "tier").frozen_at("status", [:text("shipped")]),
      Field.copied("rate", "customer", "rate").frozen_at("tier", [:text("gold")]),
    ]),
  ]))

  _ = shop.apply(gold_customer("c", rate: 5))
  _ = shop.apply(:insert("orders", "1", [("status", :text("open")), ("customer", customer)]))
  shop
}

fn gold_customer(id: Str, rate: Int) -> Change {
  :insert("customers", id, [("tier", :text("gold")), ("rate", :int(rate))])
}

fn ship_to_c(more: [(Text, Value)]) -> Change {
  fields: List<(Text, Value)> = [("customer", :text("c")), ("status", :text("shipped"))]
  :update("orders", "1", fields + more)
}

test "a copied stage that's linked as it freezes gets its last write, and keeps that" {
  var shop = tiered_shop(each(Value.null, Value.bool(true), Value.text("gone")))
  expect shown(shop.apply(each(ship_to_c([]), ship_to_c([("tier", :null)]))))
    == [`orders[1].tier: null -> "gold"`, "orders[1].rate: null -> 5"]

  demote: Change = :update("customers", "c", [("tier", :text("silver")), ("rate", :int(2))])
  expect shop.apply(demote).is_empty()
}

test "so does one whose parent arrives in the batch that freezes it" {
  batch = [set("orders", "1", "status", :text("shipped")), gold_customer("d", rate: 7)]
  expect shown(tiered_shop(:text("d")).plan_batch(batch))
    == [`orders[1].tier: null -> "gold"`, "orders[1].rate: null -> 7"]
}

test "a value that's given to a copied stage as it's linked and frozen stands" {
  expect shown(tiered_shop(:null).plan(ship_to_c([("tier", :text("silver"))])))
    == ["orders[1].rate: null -> 5"]
}

test "a copied stage that's linked after it has frozen gets no last write" {
  var shop = tiered_shop(:null)
  expect shop.apply(set("orders", "1", "status", :text("shipped"))).is_empty()
  expect shown(shop.apply(set("orders", "1", "customer", :text("c"))))
    == ["orders[1].rate: null -> 5"]
}

test "nor does one that a repair finds linked and frozen" {
  var shop = tiered_shop(:null)
  shop.load("orders", "1", [("customer", :text("c")), ("status", :text("shipped"))])
  expect shown(shop.repair()) == ["orders[1].rate: null -> 5"]
}
