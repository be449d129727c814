import copies { BatchError, Cell, Change, Dataset, Value }
import ./calls { made, refusal, set }
import ./shop { new_line, reprice, set_status, shipped_shop, unshipped_shop }

fn writes_for(shop: Dataset, batch: [Change]) -> List<Text> {
  var changed = copy shop
  made(edit changed, batch)
}

fn shipped_order(id: Str, more: [(Text, Value)] = []) -> Change {
  fields: List<(Text, Value)> = [("status", :text("shipped")), ("customer", :text("c"))]
  :insert("orders", id, fields + more)
}

test "a till sale freezes the total of its lines, in whatever order they come" {
  var sale: List<Change> = [
    shipped_order("2"),
    new_line("2", 2),
    new_line("3", 2, [("price", :int(70))]),
  ]
  sale.swap(0, each(0..3))
  sale.swap(1, each(1..3))
  shop = unshipped_shop()
  expect writes_for(shop, sale) == [
    "customers[c].spent: 100 -> 270",
    "lines[2].price: null -> 100",
    `lines[2].status: null -> "shipped"`,
    `lines[3].status: null -> "shipped"`,
    `orders[2].name: null -> "Ann"`,
    "orders[2].total: null -> 170",
  ]

  _ = shop.plan_batch(sale)
  expect not shop.has("orders", "2")
}

test "applying a batch stores its changes and its writes" {
  var shop = unshipped_shop()
  _ = made(edit shop, [shipped_order("2"), new_line("2", 2), :delete("lines", "1")])
  expect shop.ids("lines") == ["2"]
  expect shop.get("orders", "2", "status") == :text("shipped")
  expect shop.get("orders", "2", "total") == :int(100)
  expect shop.get("orders", "1", "total") == :int(0)
}

test "a last write takes in the changes that come after the stage" {
  expect writes_for(unshipped_shop(), [set_status("shipped"), reprice(:int(150))]) == [
    "customers[c].spent: 100 -> 150",
    "lines[1].price: 100 -> 150",
    `lines[1].status: "open" -> "shipped"`,
    "orders[1].total: 100 -> 150",
  ]
}

test "a value that's given before the stage prevents the last write" {
  batch = [set("lines", "1", "price", :int(70)), set_status("shipped"), reprice(:int(150))]
  expect writes_for(unshipped_shop(), batch) == [
    "customers[c].spent: 100 -> 70",
    `lines[1].status: "open" -> "shipped"`,
    "orders[1].total: 100 -> 70",
  ]
}

test "a later null brings the last write back" {
  expect writes_for(unshipped_shop(), [
    set("lines", "1", "price", :int(70)),
    set_status("shipped"),
    reprice(:int(150)),
    set("lines", "1", "price", :null),
  ])
    == [
      "customers[c].spent: 100 -> 150",
      "lines[1].price: null -> 150",
      `lines[1].status: "open" -> "shipped"`,
      "orders[1].total: 100 -> 150",
    ]
}

test "a placeholder is kept" {
  expect writes_for(unshipped_shop(), [shipped_order("2", [("total", :int(0))]), new_line("2", 2)])
    == [
      "lines[2].price: null -> 100",
      `lines[2].status: null -> "shipped"`,
      `orders[2].name: null -> "Ann"`,
    ]
}

test "reopening an order and shipping it again leaves its frozen values alone" {
  var shop = shipped_shop()
  expect made(edit shop, [set_status("open"), new_line("2", 1), set_status("shipped")])
    == ["lines[2].price: null -> 150", `lines[2].status: null -> "shipped"`]
  expect shop.get("lines", "1", "price") == :int(100)
  expect shop.get("orders", "1", "total") == :int(100)
}

test "two batches work out a frozen value afresh" {
  var shop = shipped_shop()
  _ = made(edit shop, [set_status("open")])
  _ = made(edit shop, [set_status("shipped")])
  expect shop.get("orders", "1", "total") == :int(150)
}

test "a line that's replaced is a new one" {
  expect writes_for(shipped_shop(), [:delete("lines", "1"), new_line("1", 1)])
    == ["lines[1].price: null -> 150", `lines[1].status: null -> "shipped"`]
}

test "an order that's replaced is a new one, with the old one's lines" {
  var shop = shipped_shop()
  expect made(edit shop, [:delete("orders", "1"), shipped_order("1")])
    == [`orders[1].name: null -> "Ann"`, "orders[1].total: null -> 100"]
  expect shop.get("lines", "1", "price") == :int(100)
}

test "a replacement keeps nothing that the batch gave the old record" {
  batch: List<Change> = [
    set("lines", "1", "price", :int(70)),
    :delete("lines", "1"),
    new_line("1", 1),
  ]
  expect writes_for(shipped_shop(), batch)
    == ["lines[1].price: null -> 150", `lines[1].status: null -> "shipped"`]
}

test "what's only true part-way counts for nothing" {
  expect writes_for(unshipped_shop(), [
    set("orders", "1", "customer", :text("d")),
    :insert("customers", "d", [("name", :text("Bo"))]),
    set("customers", "d", "name", :text("Bob")),
    reprice(:text("x")),
    reprice(:int(120)),
    new_line("2", 1),
    :delete("lines", "2"),
  ])
    == [
      "customers[c].spent: 100 -> 0",
      "customers[d].spent: null -> 120",
      "lines[1].price: 100 -> 120",
      `orders[1].name: "Ann" -> "Bob"`,
      "orders[1].total: 100 -> 120",
    ]
}

test "a line never sees the stage of an order that's shipped and then deleted" {
  expect writes_for(unshipped_shop(), [set_status("shipped"), :delete("orders", "1")])
    == ["customers[c].spent: 100 -> 0"]
}

test "a batch is refused at its first mistake" {
  var shop = unshipped_shop()
  batch: List<Change> = [
    set("customers", "c", "name", :text("Al")),
    :delete("lines", "1"),
    set("lines", "1", "price", :int(70)),
    shipped_order("1"),
  ]

  expect refusal(edit shop, batch)
    == BatchError { position: 3, error: :missing_record("lines", "1") }
  expect refusal(edit shop, batch).text() == "change 3: lines[1] doesn't exist"
}

test "each kind of mistake has a position, and comes before an error about a sum" {
  var shop = unshipped_shop()
  start = [reprice(:text("x")), new_line("2", 1)]
  (mistake, printed): (Change, Text) = each(
    (:delete("line", "2"), "the table line isn't declared"),
    (set("lines", "2", "cost", :null), "the field lines.cost isn't declared"),
    (new_line("2", 1), "lines[2] already exists"),
  )

  expect refusal(edit shop, start[..] + [mistake]).text() == "change 3: {printed}"
}

test "a sum that can't be added up in the end refuses a batch, with no position" {
  var shop = unshipped_shop()
  batch = [set("customers", "c", "name", :text("Al")), reprice(:text("x"))]
  expect refusal(edit shop, batch)
    == BatchError { position: none, error: :not_a_number(Cell("lines", "1", "price")) }
  expect refusal(edit shop, batch).text() == "lines[1].price is part of a sum, but isn't a number"
}

test "stale records refuse any batch, after its own mistakes" {
  var shop = unshipped_shop()
  shop.load("products", "p", [("price", :int(150))])
  stale = BatchError { position: none, error: :stale(Cell("lines", "1", "price")) }
  expect refusal(edit shop, []) == stale
  expect refusal(edit shop, [reprice(:int(100))]) == stale
  expect refusal(edit shop, [:delete("orders", "9")])
    == BatchError { position: 1, error: :missing_record("orders", "9") }

  _ = shop.repair()
  expect writes_for(shop, []).is_empty()
}
