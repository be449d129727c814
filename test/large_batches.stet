// Runs large batches, and compares their time with that of the same changes made one by one.

import copies { Change, Dataset, Field, Schema, Table, Value }
import ./checking { check }

const line_count = 100_000

// Work that grows faster than the batch makes it hundreds of times slower, and noise far less.
const allowed_ratio = 5

// The customer c has the open order 1, with one line for the product p.
fn small_shop() -> Dataset {
  shipped: List<Value> = [:text("shipped")]
  var shop = Dataset(Schema([
    Table("customers", [Field.plain("name"), Field.sum("spent", "orders", "customer", "total")]),
    Table("products", [Field.plain("price")]),
    Table("orders", [
      Field.plain("status"),
      Field.link("customer", to: "customers"),
      Field.copied("name", link: "customer", source: "name").frozen_at("status", shipped),
      Field.sum("total", "lines", "order", "price").frozen_at("status", shipped),
    ]),
    Table("lines", [
      Field.link("order", to: "orders"),
      Field.link("product", to: "products"),
      Field.copied("status", link: "order", source: "status"),
      Field.copied("price", link: "product", source: "price").frozen_at("status", shipped),
    ]),
  ]))

  _ = shop.apply(:insert("customers", "c", [("name", :text("Ann"))]))
  _ = shop.apply(:insert("products", "p", [("price", :int(100))]))
  _ = shop.apply_batch([new_order(1, "open"), new_line(1, order: 1)])
  shop
}

fn new_order(id: Int, status: Str) -> Change {
  :insert("orders", "{id}", [("status", :text(status)), ("customer", :text("c"))])
}

fn new_line(id: Int, order: Int) -> Change {
  :insert("lines", "{id}", [("order", :int(order)), ("product", :text("p"))])
}

fn for_each_id(changes: fn(Int) -> List<Change>) -> List<Change> {
  List.filled_by(line_count, at => changes(at + 2)).flat_map(some_changes => some_changes)
}

// Applies the batch and returns how many writes it gave, unless it's much slower than its changes.
fn race(label: Str, edit shop: Dataset, batch: [Change]) -> Int {
  var other = copy shop
  start = Clock.monotonic()
  for change in batch { _ = other.apply(change) }
  middle = Clock.monotonic()
  writes = shop.apply_batch(batch)
  together = Clock.monotonic() - middle
  apart = middle - start

  Console.print("{label}: {together.ms()} ms as a batch, {apart.ms()} ms one by one")
  if together >= apart * allowed_ratio { panic("{label} is much slower as a batch") }
  check("whether an audit is clean", shop.audit().is_clean(), true)
  writes.size
}

fn run_till_sale() {
  var shop = small_shop()
  sale = [new_order(2, "shipped")][..] + for_each_id(id => [new_line(id, order: 2)])
  check("writes", race("a till sale", edit shop, sale), 200_003)
  check("the total", shop.get("orders", "2", "total"), :int(10_000_000))
  check("what's spent", shop.get("customers", "c", "spent"), :int(10_000_100))
}

fn run_many_orders() {
  var shop = small_shop()
  _ = race("insert", edit shop, for_each_id(id => [new_order(id, "open"), new_line(id, id)]))

  // Checking the loaded records for each change would take hours.
  moves = for_each_id(id => [:update("lines", "{id}", [("order", :int(id - 1))])])
  shop.load("products", "p", [("price", :int(100))])
  _ = race("move, after a load", edit shop, moves)

  _ = race("ship", edit shop, for_each_id(id => [
    :update("orders", "{id}", [("status", :text("shipped"))]),
  ]))
  _ = race("replace", edit shop, for_each_id(id => [:delete("lines", "{id}"), new_line(id, id)]))
  _ = race("delete", edit shop, for_each_id(id => [
    :delete("lines", "{id}"),
    :delete("orders", "{id}"),
  ]))
  check("the lines that are left", shop.ids("lines"), ["1"])
}

fn main() {
  run_till_sale()
  run_many_orders()
}
