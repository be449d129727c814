import copies { Cell, Dataset, Value }
import ./calls { shown }
import ./shop { line_with_old_price, open_shop, shop_schema }

test "sound data needs no writes" {
  var shop = open_shop()
  expect shop.repair().is_empty()
}

test "a copy of a copy, and a sum of sums, are written after their sources" {
  var shop = open_shop()
  shop.load("customers", "bo", [("name", :text("Bob")), ("spent", :int(5))])
  shop.load("lines", "d", [("order", :text("2")), ("amount", :int(-7))])
  expect shown(shop.repair()) == [
    "orders[2].total: 5 -> -2",
    "customers[bo].spent: 5 -> -2",
    `orders[2].customer_name: "Bo" -> "Bob"`,
    "orders[2].line_count: 1 -> 2",
    `lines[c].label: "Bo" -> "Bob"`,
    `lines[d].label: null -> "Bob"`,
  ]

  expect shop.get("lines", "d", "label") == :text("Bob")
  expect shop.repair().is_empty()
}

test "a copy with no source is null, and a parent with no children has zeros" {
  var shop = Dataset(shop_schema())
  link: Value = each(:null, :text("gone"), :text("01"), :bool(true))
  shop.load("orders", "1", [])
  shop.load("lines", "a", [("order", link), ("label", :text("Ann"))])
  expect shown(shop.repair()) == [
    "orders[1].total: null -> 0",
    "orders[1].line_count: null -> 0",
    `lines[a].label: "Ann" -> null`,
  ]
}

fn total_of(amounts: [Value]) -> Value {
  var shop = Dataset(shop_schema())
  shop.load("orders", "1", [])
  for id, amount in amounts {
    shop.load("lines", "{id}", [("order", :int(1)), ("amount", amount)])
  }

  _ = shop.repair()
  shop.get("orders", "1", "total")
}

test "a sum skips nulls, and refuses anything else that isn't a number" {
  expect total_of([:int(2), :null, :int(3)]) == :int(5)
  expect total_of([:int(2), each(Value.text("3"), Value.bool(true))]) fails :not_a_number(Cell {
    table: "lines",
    id: "1",
    field: "amount",
  })
}

test "a sum fails only if its final total doesn't fit" {
  most = Int.max_value()
  expect total_of([:int(most), :int(most), :int(-most)]) == :int(most)
  expect total_of([:int(most), :int(1)]) fails :sum_too_large(Cell {
    table: "orders",
    id: "1",
    field: "total",
  })

  expect total_of([:int(Int.min_value()), :int(-1)]) fails :sum_too_large(_)
}

test "frozen values are kept, and what depends on them follows the kept value" {
  var shop = open_shop()
  shop.load("orders", "2", [
    ("status", :text(each("shipped", "delivered"))),
    ("customer", :text("bo")),
    ("customer_name", :text("Bo Old")),
    ("total", :int(99)),
  ])

  expect shown(shop.repair()) == [
    "customers[bo].spent: 5 -> 99",
    "orders[2].line_count: null -> 1",
    `lines[c].label: "Bo" -> "Bo Old"`,
  ]
}

test "a stale copy of a stage doesn't expose a frozen value" {
  var shop = line_with_old_price(order_status: "shipped", status_on_line: "open")
  expect shown(shop.repair()) == [`lines[a].status: "open" -> "shipped"`]
}

test "a stale copy of a stage doesn't shelter a live value" {
  var shop = line_with_old_price(order_status: "open", status_on_line: "shipped")
  expect shown(shop.repair()) == [`lines[a].status: "shipped" -> "open"`, "lines[a].price: 3 -> 4"]
}

test "a shipped line keeps its price though its order wasn't loaded" {
  var shop = line_with_old_price(order_status: "open", status_on_line: "open")
  shop.load("lines", "a", [
    ("order", :text("archived")),
    ("product", :text("tea")),
    ("price", :int(3)),
    ("status", :text("shipped")),
  ])

  expect shop.repair().is_empty()
}

test "a link names just the record whose id is spelled as it is" {
  links: List<(Value, Text)> = [
    (:text("ann"), "ann"),
    (:text("Ann"), "Ann"),
    (:text(" ann"), " ann"),
    (:text(""), ""),
    (:text("07"), "07"),
    (:int(7), "7"),
    (:int(-7), "-7"),
    (:int(Int.max_value()), "9223372036854775807"),
  ]

  var shop = Dataset(shop_schema())
  for (link, id) in links {
    shop.load("customers", id, [("name", :text(id))])
    shop.load("orders", id, [("customer", link)])
  }

  _ = shop.repair()
  for (_, id) in links { expect shop.get("orders", id, "customer_name") == :text(id) }
}
