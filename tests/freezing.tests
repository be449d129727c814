import copies { Dataset, Field, Schema, Table }
import ./calls { set, shown }

test "a price that's frozen once a field is set stays so for false and the empty text" {
  var shop = Dataset(Schema([
    Table("products", [Field.plain("price")]),
    Table("lines", [
      Field.link("product", to: "products"),
      Field.plain("paid"),
      Field.copied("price", link: "product", source: "price").frozen_once_set("paid"),
    ]),
  ]))

  _ = shop.apply(:insert("products", "p", [("price", :int(100))]))
  expect shown(shop.apply(:insert("lines", "1", [("product", :text("p")), ("paid", :bool(false))])))
    == ["lines[1].price: null -> 100"]
  expect shop.apply(set("products", "p", "price", :int(150))).is_empty()
  expect shop.apply(set("lines", "1", "paid", :text(""))).is_empty()
  expect shown(shop.apply(set("lines", "1", "paid", :null))) == ["lines[1].price: 100 -> 150"]
}

test "a price that freezes before its product exists stays null, until an unlisted stage thaws it" {
  var shop = Dataset(Schema([
    Table("products", [Field.plain("price")]),
    Table("orders", [Field.plain("status"), Field.sum("total", "lines", "order", "price")]),
    Table("lines", [
      Field.link("order", to: "orders"),
      Field.link("product", to: "products"),
      Field.copied("status", "order", "status"),
      Field.copied("price", "product", "price").frozen_at("status", [:text("shipped")]),
    ]),
  ]))

  _ = shop.apply(:insert("orders", "1", [("status", :text("shipped"))]))
  expect shown(shop.apply(:insert("lines", "1", [("order", :int(1)), ("product", :text("q"))])))
    == [`lines[1].status: null -> "shipped"`]
  expect shop.apply(:insert("products", "q", [("price", :int(5))])).is_empty()
  expect shop.audit().is_clean()
  expect shown(shop.audit().frozen) == ["lines[1].price: frozen at null, and would now be 5"]
  expect shown(shop.apply(set("orders", "1", "status", :text("cancelled")))) == [
    `lines[1].status: "shipped" -> "cancelled"`,
    "lines[1].price: null -> 5",
    "orders[1].total: 0 -> 5",
  ]
}

test "a frozen count ignores new children, and catches up as it thaws" {
  var shop = Dataset(Schema([
    Table("orders", [
      Field.plain("status"),
      Field.count("lines", "lines", "order").frozen_at("status", [:text("shipped")]),
    ]),
    Table("lines", [Field.link("order", to: "orders")]),
  ]))

  _ = shop.apply(:insert("orders", "1", [("status", :text("open"))]))
  _ = shop.apply(:insert("lines", "1", [("order", :int(1))]))
  expect shop.apply(set("orders", "1", "status", :text("shipped"))).is_empty()
  for id in ["2", "3"] {
    expect shop.apply(:insert("lines", id, [("order", :int(1))])).is_empty()
  }

  expect shop.audit().is_clean()
  expect shown(shop.audit().frozen) == ["orders[1].lines: frozen at 1, and would now be 3"]
  expect shown(shop.apply(set("orders", "1", "status", :text("open"))))
    == ["orders[1].lines: 1 -> 3"]
}
