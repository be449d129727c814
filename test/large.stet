// Runs a large shop, a busy account, a large cancelled order and a long chain of copies through
// each call. It prints how long they take.

import copies { Cell, Dataset, Field, Schema, Table }
import ./checking { check }

const order_count = 200_000
const lines_per_order = 5
const orders_per_customer = 10
const entry_count = 200_000
const cancelled_lines = 200_000
const chain_length = 20_000

fn timed<R>(label: Str, work: fn() -> R fails copies.DataError) -> R {
  start = Clock.monotonic()
  outcome = work()
  Console.print("{label}: {(Clock.monotonic() - start).ms()} ms")
  outcome
}

fn shop_schema() -> Schema {
  Schema([
    Table("customers", [Field.plain("name"), Field.sum("spent", "orders", "customer", "total")]),
    Table("orders", [
      Field.link("customer", to: "customers"),
      Field.copied("name", link: "customer", source: "name"),
      Field.sum("total", children: "lines", link: "order", source: "amount"),
    ]),
    Table("lines", [
      Field.link("order", to: "orders"),
      Field.plain("amount"),
      Field.copied("name", link: "order", source: "name"),
    ]),
  ])
}

fn run_large_shop() {
  customer_count = order_count / orders_per_customer
  line_count = order_count * lines_per_order
  var shop = Dataset(shop_schema())
  timed("load", () => {
    for id in 0..customer_count {
      shop.load("customers", "{id}", [("name", :text("Name {id}"))])
    }

    for id in 0..order_count {
      shop.load("orders", "{id}", [("customer", :int(id % customer_count))])
    }

    for id in 0..line_count {
      shop.load("lines", "{id}", [("order", :int(id % order_count)), ("amount", :int(1))])
    }
  })

  derived_count = customer_count + 2 * order_count + line_count
  check("findings", timed("audit, all stale", () => shop.audit().findings.size), derived_count)
  timed("refuse a change", () => {
    _ = shop.plan(:delete("lines", "0")) catch :stale(_) { return }
    panic("a change to stale records is refused")
  })

  check("repairs", timed("repair", () => shop.repair().size), derived_count)

  // A move changes two totals, what two customers spent, and the line's own copy.
  timed("{order_count} moves", () => {
    for id in 0..order_count {
      writes = shop.apply(:update("lines", "{id}", [("order", :int((id + 1) % order_count))]))
      check("writes for a move", writes.size, 5)
    }
  })

  check("findings", timed("audit, none stale", () => shop.audit().findings.size), 0)
}

fn run_busy_account() {
  var ledger = Dataset(Schema([
    Table("accounts", [
      Field.count("entries", children: "entries", link: "account"),
      Field.sum("balance", children: "entries", link: "account", source: "cents"),
    ]),
    Table("entries", [Field.link("account", to: "accounts"), Field.plain("cents")]),
  ]))

  _ = ledger.apply(:insert("accounts", "1", []))
  deadline = Clock.monotonic() + 60s
  timed("{entry_count} entries in one account", () => {
    for id in 0..entry_count {
      _ = ledger.apply(:insert("entries", "{id}", [("account", :int(1)), ("cents", :int(3))]))
      if Clock.monotonic() > deadline { panic("adding the entries took over a minute") }
    }
  })

  check("the balance", ledger.get("accounts", "1", "balance"), :int(3 * entry_count))
  check("findings", ledger.audit().findings.size, 0)

  for id in 0..entry_count {
    ledger.load("entries", "{id}", [("account", :int(1)), ("cents", :text("3"))])
  }

  stopped =
    timed("audit, all texts", () => ledger.audit().unaddable.sum(sum => sum.stopped_by.size))
  check("cells that stop the balance", stopped, entry_count)
}

fn run_cancelled_order() {
  var shop = Dataset(Schema([
    Table("orders", [Field.plain("status")]),
    Table("products", [
      Field.count("sold", "lines", "product").leaving_out("status", [:text("cancelled")]),
    ]),
    Table("lines", [
      Field.link("order", to: "orders"),
      Field.link("product", to: "products"),
      Field.copied("status", link: "order", source: "status"),
    ]),
  ]))

  shop.load("orders", "1", [("status", :text("cancelled"))])
  shop.load("products", "1", [("sold", :int(cancelled_lines))])
  for id in 0..cancelled_lines {
    shop.load("lines", "{id}", [("order", :int(1)), ("product", :int(1))])
  }

  origins =
    timed("trace a cancelled order", () => shop.audit().origins(Cell("products", "1", "sold")))
  check("lines that were wrongly counted", origins.size, cancelled_lines)
  check("repairs", shop.repair().size, cancelled_lines + 1)

  for (status, sold) in [("open", cancelled_lines), ("cancelled", 0)] {
    _ = timed("make {cancelled_lines} lines {status}", () => shop.apply(:update("orders", "1", [
      ("status", :text(status)),
    ])))
    check("the count of lines sold", shop.get("products", "1", "sold"), :int(sold))
  }
}

fn run_long_chain() {
  var fields: List<Field> = [Field.link("me", to: "chain"), Field.plain("0")]
  for at in reverse 0..chain_length {
    fields.push(Field.copied("{at + 1}", link: "me", source: "{at}"))
  }

  var chain = Dataset(Schema([Table("chain", fields)]))
  stale = List.filled_by(chain_length, at => ("{at + 1}", copies.Value.int(7)))
  chain.load("chain", "1", stale + [("me", :int(1))])

  origins =
    timed("trace a long chain", () => chain.audit().origins(Cell("chain", "1", "{chain_length}")))
  check("the chain's origins", origins, [Cell("chain", "1", "1")])
  check("repairs", chain.repair().size, chain_length)
  check("writes", chain.plan(:update("chain", "1", [("0", :int(1))])).size, chain_length)
}

fn main() {
  run_large_shop()
  run_busy_account()
  run_cancelled_order()
  run_long_chain()
}
