// The small shops that the example tests share.

import copies { Change, Dataset, Field, Schema, Table, Value }
import ./calls { set }

const sent: List<Value> = [:text("shipped"), :text("delivered")]

pub fn shop_schema() -> Schema {
  Schema([
    Table("customers", [
      Field.plain("name"),
      Field.sum("spent", children: "orders", link: "customer", source: "total"),
    ]),
    Table("orders", [
      Field.plain("status"),
      Field.link("customer", to: "customers"),
      Field.copied("customer_name", link: "customer", source: "name").frozen_at("status", sent),
      Field.count("line_count", children: "lines", link: "order"),
      Field.sum("total", children: "lines", link: "order", source: "amount")
        .frozen_at("status", sent),
    ]),
    Table("lines", [
      Field.link("order", to: "orders"),
      Field.plain("amount"),
      Field.copied("label", link: "order", source: "customer_name"),
    ]),
  ])
}

// Ann's order 1 has the lines a and b, and Bo's order 2 has the line c. Nothing is stale.
pub fn open_shop() -> Dataset {
  var shop = Dataset(shop_schema())
  for (customer, name, order, count, total) in [
    ("ann", "Ann", "1", 2, 30),
    ("bo", "Bo", "2", 1, 5),
  ] {
    shop.load("customers", customer, [("name", :text(name)), ("spent", :int(total))])
    shop.load("orders", order, [
      ("status", :text("open")),
      ("customer", :text(customer)),
      ("customer_name", :text(name)),
      ("line_count", :int(count)),
      ("total", :int(total)),
    ])
  }

  for (id, order, amount, label) in [("a", 1, 10, "Ann"), ("b", 1, 20, "Ann"), ("c", 2, 5, "Bo")] {
    shop.load("lines", id, [
      ("order", :int(order)),
      ("amount", :int(amount)),
      ("label", :text(label)),
    ])
  }

  shop
}

// A line's price follows its product's until its order ships, or the line is invoiced. The one line
// has the price 3, and its product now costs 4.
pub fn line_with_old_price(order_status: Str, status_on_line: Str) -> Dataset {
  var shop = Dataset(Schema([
    Table("products", [Field.plain("price")]),
    Table("orders", [Field.plain("status")]),
    Table("lines", [
      Field.link("order", to: "orders"),
      Field.link("product", to: "products"),
      Field.plain("invoice"),
      Field.copied("price", link: "product", source: "price")
        .frozen_at("status", sent)
        .frozen_once_set("invoice"),
      Field.copied("status", link: "order", source: "status"),
    ]),
  ]))

  shop.load("products", "tea", [("price", :int(4))])
  shop.load("orders", "1", [("status", :text(order_status))])
  shop.load("lines", "a", [
    ("order", :int(1)),
    ("product", :text("tea")),
    ("price", :int(3)),
    ("status", :text(status_on_line)),
  ])

  shop
}

// Ann, the customer c, has the open order 1. Its line 1 is for the product p, which costs 100.
// Shipping an order freezes its name and total, and its lines' prices. Nothing is stale.
pub fn unshipped_shop() -> Dataset {
  shipped: List<Value> = [:text("shipped")]
  var shop = Dataset(Schema([
    Table("customers", [
      Field.plain("name"),
      Field.sum("spent", children: "orders", link: "customer", source: "total"),
    ]),
    Table("products", [Field.plain("price")]),
    Table("orders", [
      Field.plain("status"),
      Field.link("customer", to: "customers"),
      Field.copied("name", link: "customer", source: "name").frozen_at("status", shipped),
      Field.sum("total", children: "lines", link: "order", source: "price")
        .frozen_at("status", shipped),
    ]),
    Table("lines", [
      Field.link("order", to: "orders"),
      Field.link("product", to: "products"),
      Field.copied("status", link: "order", source: "status"),
      Field.copied("price", link: "product", source: "price").frozen_at("status", shipped),
    ]),
  ]))

  for change in [
    Change.insert("customers", "c", [("name", :text("Ann"))]),
    Change.insert("products", "p", [("price", :int(100))]),
    Change.insert("orders", "1", [("status", :text("open")), ("customer", :text("c"))]),
    Change.insert("lines", "1", [("order", :int(1)), ("product", :text("p"))]),
  ] {
    _ = shop.apply(change)
  }

  shop
}

// The same shop once order 1 has shipped, and its product has then gone from 100 to this price.
pub fn shipped_shop(price: Value = :int(150)) -> Dataset {
  var shop = unshipped_shop()
  _ = shop.apply(set_status("shipped"))
  _ = shop.apply(reprice(price))
  shop
}

// Changes to those two shops.

pub fn set_status(status: Str) -> Change { set("orders", "1", "status", :text(status)) }

pub fn reprice(price: Value) -> Change { set("products", "p", "price", price) }

pub fn new_line(id: Str, order: Int, more: [(Text, Value)] = []) -> Change {
  fields: List<(Text, Value)> = [("order", :int(order)), ("product", :text("p"))]
  :insert("lines", id, fields + more)
}
