// Copies that stay frozen have to add no time to a change to their source.

import copies { Change, Dataset, Field, Schema, Table, Value, Write }
import ./timing { is_slow, time_of, verdict }

fn check_writes(writes: [Write], wanted: [Text]) {
  shown = writes.map(write => "{write}")
  if shown != wanted { panic("expected {wanted}, and found {shown}") }
}

fn new_entry(id: Int) -> Change {
  :insert("entries", "{id}", [("account", :int(1)), ("cents", :int(3)), ("posted", :bool(true))])
}

// Account 1 gets this many entries, one at a time, and each keeps the balance that it left.
fn ledger_of(size: Int) -> Dataset {
  var ledger = Dataset(Schema([
    Table("accounts", [Field.sum("balance", "entries", "account", "cents")]),
    Table("entries", [
      Field.link("account", to: "accounts"),
      Field.plain("cents"),
      Field.plain("posted"),
      Field.copied("balance_after", "account", "balance").frozen_once_set("posted"),
    ]),
  ]))

  _ = ledger.apply(:insert("accounts", "1", []))
  start = Clock.monotonic()
  for id in 1..=size {
    check_writes(ledger.apply(new_entry(id)), [
      "accounts[1].balance: {3 * id - 3} -> {3 * id}",
      "entries[{id}].balance_after: null -> {3 * id}",
    ])
    if Clock.monotonic() - start > 20s { panic("only {id} entries were added in 20 seconds") }
  }

  Console.print("{size} entries: {(Clock.monotonic() - start).ms()} ms")
  if ledger.get("entries", "1", "balance_after") != :int(3) { panic("expected entry 1 to keep 3") }
  ledger
}

// The product p costs 100. The shipped order 1 has this many lines for it, and the shipped order 2
// has the line x.
fn shop_of(size: Int) -> Dataset {
  var shop = Dataset(Schema([
    Table("products", [Field.plain("price")]),
    Table("orders", [Field.plain("status"), Field.sum("total", "lines", "order", "price")]),
    Table("lines", [
      Field.link("order", to: "orders"),
      Field.link("product", to: "products"),
      Field.copied("status", "order", "status"),
      Field.copied("price", "product", "price").frozen_at("status", [:text("shipped")]),
    ]),
  ]))

  shop.load("products", "p", [("price", :int(100))])
  for id in ["1", "2"] { shop.load("orders", id, [("status", :text("shipped"))]) }
  for id in 0..size { shop.load("lines", "{id}", line_of(order: 1)) }
  shop.load("lines", "x", line_of(order: 2))
  _ = shop.repair()
  shop
}

fn line_of(order: Int) -> List<(Text, Value)> {
  [("order", :int(order)), ("product", :text("p")), ("price", :int(100))]
}

fn price(cents: Int) -> Change { :update("products", "p", [("price", :int(cents))]) }
fn status(stage: Str) -> Change { :update("orders", "2", [("status", :text(stage))]) }

fn shop_steps() -> List<(Change, List<Text>)> {
  reopen: List<Text> = [
    `lines[x].status: "shipped" -> "open"`,
    "lines[x].price: 100 -> 150",
    "orders[2].total: 100 -> 150",
  ]

  [
    (price(150), []),
    (status("open"), reopen),
    (price(160), ["lines[x].price: 150 -> 160", "orders[2].total: 150 -> 160"]),
    (status("shipped"), [`lines[x].status: "open" -> "shipped"`]),
    (price(170), []),
  ]
}

fn is_slow_to_plan(label: Str, small: Dataset, large: Dataset, change: Change) -> Bool {
  in_small = time_of(() => { _ = small.plan(change) })
  in_large = time_of(() => { _ = large.plan(change) })
  is_slow(label, in_small, in_large)
}

fn main() -> u8 {
  var slow_count = 0
  var small = shop_of(10), large = shop_of(200_000)
  for step, (change, writes) in shop_steps() {
    if is_slow_to_plan("step {step + 1}", small, large, change) { slow_count += 1 }
    check_writes(small.apply(change), writes)
    check_writes(large.apply(change), writes)
  }

  if is_slow_to_plan("one more entry", ledger_of(10), ledger_of(50_000), new_entry(0)) {
    slow_count += 1
  }

  verdict(slow_count)
}
