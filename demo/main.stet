// A shop audits and repairs the records that it has saved, and then keeps them right as they
// change.

import copies { Change, Dataset, Field, Schema, Table, Value }

const sent: List<Value> = [:text("shipped"), :text("delivered")]

fn shop_schema() -> Schema {
  Schema([
    Table("customers", [Field.plain("name")]),
    Table("orders", [
      Field.plain("status"),
      Field.link("customer", to: "customers"),
      Field.copied("name", link: "customer", source: "name").frozen_at("status", sent),
      Field.count("line_count", children: "lines", link: "order"),
      Field.sum("cents", children: "lines", link: "order", source: "cents")
        .frozen_at("status", sent),
    ]),
    Table("lines", [
      Field.link("order", to: "orders"),
      Field.plain("cents"),
      Field.copied("label", link: "order", source: "name"),
    ]),
  ])
}

// Ann has changed her name since these orders were saved. Order 1 had already shipped by then.
fn saved_shop() -> Dataset {
  var shop = Dataset(shop_schema())
  shop.load("customers", "ann", [("name", :text("Ann Lee"))])
  for (id, status) in [("1", "shipped"), ("2", "open")] {
    shop.load("orders", id, [
      ("status", :text(status)),
      ("customer", :text("ann")),
      ("name", :text("Ann Roe")),
      ("line_count", :int(1)),
      ("cents", :int(450)),
    ])

    shop.load("lines", "tea-{id}", [
      ("order", :text(id)),
      ("cents", :int(450)),
      ("label", :text("Ann Roe")),
    ])
  }

  shop
}

fn make(edit shop: Dataset, title: Str, change: Change) {
  // A real shop would save the change and these writes in one transaction, in place of printing.
  Console.print("{title}:")
  for write in shop.plan(change) { Console.print("  {write}") }

  // The dataset follows only once that has succeeded.
  _ = shop.apply(change)
}

fn main() {
  var shop = saved_shop()
  audit = shop.audit()
  Console.print("Stale:")
  for finding in audit.findings { Console.print("  {finding}") }
  Console.print("Left alone:")
  for difference in audit.frozen { Console.print("  {difference}") }
  Console.print("Repaired with {shop.repair().size} writes.")

  make(edit shop, "Open order 3", :insert("orders", "3", [
    ("status", :text("open")),
    ("customer", :text("ann")),
  ]))
  make(edit shop, "Move a line to it", :update("lines", "tea-2", [("order", :text("3"))]))
  Console.print("A second audit finds {shop.audit().findings.size} stale values.")
}
