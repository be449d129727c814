// The small shop that the example tests share.

import copies { Dataset, Field, Schema, Table }

pub fn shop_schema() -> Schema {
  Schema([
    Table("customers", [
      Field.plain("name"),
      Field.sum("spent", children: "orders", link: "customer", source: "total"),
    ]),
    Table("orders", [
      Field.plain("status"),
      Field.link("customer", to: "customers"),
      Field.copied("customer_name", link: "customer", source: "name"),
      Field.count("line_count", children: "lines", link: "order"),
      Field.sum("total", children: "lines", link: "order", source: "amount"),
    ]),
    Table("lines", [
      Field.link("order", to: "orders"),
      Field.plain("amount"),
      Field.copied("label", link: "order", source: "customer_name"),
    ]),
  ])
}

// Ann's order 1 has the lines a and b, and Bo's order 2 has the line c. Nothing is stale.
pub fn open_shop() -> Dataset {
  var shop = Dataset(shop_schema())
  for (customer, name, order, count, total) in [
    ("ann", "Ann", "1", 2, 30),
    ("bo", "Bo", "2", 1, 5),
  ] {
    shop.load("customers", customer, [("name", :text(name)), ("spent", :int(total))])
    shop.load("orders", order, [
      ("status", :text("open")),
      ("customer", :text(customer)),
      ("customer_name", :text(name)),
      ("line_count", :int(count)),
      ("total", :int(total)),
    ])
  }

  for (id, order, amount, label) in [("a", 1, 10, "Ann"), ("b", 1, 20, "Ann"), ("c", 2, 5, "Bo")] {
    shop.load("lines", id, [
      ("order", :int(order)),
      ("amount", :int(amount)),
      ("label", :text(label)),
    ])
  }

  shop
}

pub fn shown<T: Shown>(items: [T]) -> List<Text> { items.map(item => "{item}") }
