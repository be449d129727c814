import copies { Cell, Change, Dataset }
import ./calls { refusal, set, shown }
import ./shop { unshipped_shop }

fn load_order(edit shop: Dataset, status: Str, name: Str) {
  shop.load("orders", "1", [
    ("status", :text(status)),
    ("customer", :text("c")),
    ("name", :text(name)),
    ("total", :int(100)),
  ])
}

test "a shipped order can't be deleted until its line's stale status is repaired" {
  var shop = unshipped_shop()
  shop.load("products", "p", [("price", :int(150))])
  load_order(edit shop, status: "shipped", name: "Ann")
  delete: Change = :delete("orders", "1")
  expect refusal(edit shop, [delete]).error.text()
    == "lines[1].status is stale, so the records need a repair"
  expect shop.plan(delete) fails :stale(Cell { table: "lines", id: "1", field: "status" })

  expect shown(shop.repair()) == [`lines[1].status: "open" -> "shipped"`]
  expect shown(shop.apply(delete)) == ["customers[c].spent: 100 -> 0"]
  expect shop.get("lines", "1", "price") == :int(100)
}

test "an order can't be shipped with a stale name" {
  var shop = unshipped_shop()
  load_order(edit shop, status: "open", name: "Old")
  expect refusal(edit shop, [set("orders", "1", "status", :text("shipped"))]).error.text()
    == "orders[1].name is stale, so the records need a repair"
  expect shop.get("orders", "1", "status") == :text("open")
}

test "a change's own mistake is reported before a stale value" {
  var shop = unshipped_shop()
  load_order(edit shop, status: "open", name: "Old")
  expect shop.plan(:delete("order", "1")) fails :unknown_table("order")
  expect shop.plan(set("orders", "1", "state", :null)) fails :unknown_field(_)
  expect shop.plan(:delete("orders", "2")) fails :missing_record("orders", "2")
  expect shop.plan(:insert("orders", "1", [])) fails :duplicate_record("orders", "1")
}

test "loaded records with nothing stale need no repair" {
  var shop = unshipped_shop()
  shop.load("products", "p", [("price", :int(100))])
  expect shown(shop.apply(set("orders", "1", "status", :text("shipped"))))
    == [`lines[1].status: "open" -> "shipped"`]
}
