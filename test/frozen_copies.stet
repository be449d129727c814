// Copies that stay frozen have to add no time to a change to their source.

import copies { Change, Dataset, Field, Schema, Table, Value, Write }
import ./checking { check }
import ./timing { Families }

fn shown(writes: [Write]) -> List<Text> { writes.map(write => "{write}") }

fn new_entry(id: Int) -> Change {
  :insert("entries", "{id}", [("account", :int(1)), ("cents", :int(3)), ("posted", :bool(true))])
}

// Account 1 gets this many entries, one at a time, and each keeps the balance that it left.
fn ledger_of(size: Int) -> Dataset {
  var ledger = Dataset(Schema([
    Table("accounts", [Field.sum("balance", "entries", "account", "cents")]),
    Table("entries", [
      Field.link("account", to: "accounts"),
      Field.plain("cents"),
      Field.plain("posted"),
      Field.copied("balance_after", "account", "balance").frozen_once_set("posted"),
    ]),
  ]))

  _ = ledger.apply(:insert("accounts", "1", []))
  start = Clock.monotonic()
  for id in 1..=size {
    check("writes", shown(ledger.apply(new_entry(id))), [
      "accounts[1].balance: {3 * id - 3} -> {3 * id}",
      "entries[{id}].balance_after: null -> {3 * id}",
    ])
    if Clock.monotonic() - start > 20s { panic("only {id} entries were added in 20 seconds") }
  }

  Console.print("{size} entries: {(Clock.monotonic() - start).ms()} ms")
  check("what entry 1 kept", ledger.get("entries", "1", "balance_after"), :int(3))
  ledger
}

// The product p costs 100. The shipped order 1 has this many lines for it, and the shipped order 2
// has the line x.
fn shop_of(size: Int) -> Dataset {
  var shop = Dataset(Schema([
    Table("products", [Field.plain("price")]),
    Table("orders", [Field.plain("status"), Field.sum("total", "lines", "order", "price")]),
    Table("lines", [
      Field.link("order", to: "orders"),
      Field.link("product", to: "products"),
      Field.copied("status", "order", "status"),
      Field.copied("price", "product", "price").frozen_at("status", [:text("shipped")]),
    ]),
  ]))

  shop.load("products", "p", [("price", :int(100))])
  for id in ["1", "2"] { shop.load("orders", id, [("status", :text("shipped"))]) }
  for id in 0..size { shop.load("lines", "{id}", line_of(order: 1)) }
  shop.load("lines", "x", line_of(order: 2))
  _ = shop.repair()
  shop
}

fn line_of(order: Int) -> List<(Text, Value)> {
  [("order", :int(order)), ("product", :text("p")), ("price", :int(100))]
}

fn price(cents: Int) -> Change { :update("products", "p", [("price", :int(cents))]) }
fn status(stage: Str) -> Change { :update("orders", "2", [("status", :text(stage))]) }

fn shop_steps() -> List<(Change, List<Text>)> {
  reopen: List<Text> = [
    `lines[x].status: "shipped" -> "open"`,
    "lines[x].price: 100 -> 150",
    "orders[2].total: 100 -> 150",
  ]

  [
    (price(150), []),
    (status("open"), reopen),
    (price(160), ["lines[x].price: 150 -> 160", "orders[2].total: 150 -> 160"]),
    (status("shipped"), [`lines[x].status: "open" -> "shipped"`]),
    (price(170), []),
  ]
}

fn main() {
  var shops = Families { small: shop_of(10), large: shop_of(200_000) }
  for step, (change, writes) in shop_steps() {
    shops.compare("step {step + 1}", shop => { _ = shop.plan(change) })
    check("writes in the small shop", shown(shops.small.apply(change)), writes)
    check("writes in the large shop", shown(shops.large.apply(change)), writes)
  }

  shops.check_none_slow()

  var ledgers = Families { small: ledger_of(10), large: ledger_of(50_000) }
  ledgers.compare("one more entry", ledger => { _ = ledger.plan(new_entry(0)) })
  ledgers.check_none_slow()
}
