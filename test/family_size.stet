// A change or a batch that leads to a few writes has to cost about the same in a family of any
// size.

import copies { Change, Dataset, Field, Schema, Table, Value }
import ./timing { Families }

const small_family = 10
const large_family = 50_000

fn set(table: Str, id: Str, field: Str, value: Value) -> Change {
  :update(table, id, [(field, value)])
}

// Each of these leaves the records as it found them.
fn round_trips() -> List<(Text, List<Change>)> {
  entry: List<(Text, Value)> = [("account", :int(0)), ("cents", :int(5))]
  void_entry = entry + [("void", :bool(true)), ("fee", :text("waived"))]
  account: List<(Text, Value)> = [("bank", :int(0))]
  [
    ("add and delete a child", [:insert("entries", "new", entry), :delete("entries", "new")]),
    ("add and delete a parent", [:insert("accounts", "new", account), :delete("accounts", "new")]),
    ("edit a child", there_and_back("entries", "cents", :null, :int(1))),
    ("move a child", there_and_back("entries", "account", :int(1), :int(0))),
    ("unlink a child", there_and_back("entries", "account", :null, :int(0))),
    ("respell a link", there_and_back("entries", "account", :text("0"), :int(0))),
    ("leave a child out", there_and_back("entries", "void", :bool(true), :null)),
    ("move a parent", there_and_back("accounts", "bank", :int(1), :int(0))),
    ("go to another live stage", there_and_back("accounts", "status", :text("vip"), :null)),
    (
      "add and delete a child that's left out",
      [:insert("entries", "new", void_entry), :delete("entries", "new")],
    ),
    ("overwrite a count", [set("accounts", "0", "entries", :int(-1))]),
    ("overwrite a sum", [set("accounts", "0", "balance", :null)]),
  ]
}

// These are only planned, since thawing a total does add up its whole family.
fn freezes() -> List<(Text, Change)> {
  closed: List<(Text, Value)> = [("status", :text("closed"))]
  [
    ("freeze a sum", :update("accounts", "0", closed)),
    ("clear a sum as it freezes", :update("accounts", "0", closed + [("balance", :null)])),
    ("add a frozen parent", :insert("accounts", "new", closed + [("bank", :int(0))])),
  ]
}

// None of these alters what a child copies, or thaws a total, other than part-way.
fn batches() -> List<(Text, List<Change>)> {
  account: List<(Text, Value)> = [("bank", :int(0)), ("owner", :int(0))]
  [
    ("an empty batch", []),
    ("edit a source and undo that", there_and_back("owners", "name", :null, :text("Ann"))),
    ("edit a stage and undo that", there_and_back("accounts", "currency", :text("EUR"), :null)),
    ("freeze a sum and thaw it", there_and_back("accounts", "status", :text("closed"), :null)),
    ("leave a child out and undo that", there_and_back("entries", "void", :bool(true), :null)),
    ("replace a parent", [:delete("accounts", "0"), :insert("accounts", "0", account)]),
    (
      "add and delete the orphans' parent",
      [:insert("accounts", "lost", account), :delete("accounts", "lost")],
    ),
  ]
}

fn there_and_back(table: Str, field: Str, there: Value, back: Value) -> List<Change> {
  [set(table, "0", field, there), set(table, "0", field, back)]
}

// The banks 0 and 1 each have `size` accounts, and the accounts 0 and 1 each have `size` entries.
// So does the account "lost", which doesn't exist.
fn ledger_of(size: Int) -> Dataset {
  var ledger = Dataset(Schema([
    Table("banks", [Field.sum("deposits", children: "accounts", link: "bank", source: "balance")]),
    Table("owners", [Field.plain("name")]),
    Table("accounts", [
      Field.link("bank", to: "banks"),
      Field.link("owner", to: "owners"),
      Field.copied("name", link: "owner", source: "name"),
      Field.plain("currency"),
      Field.plain("status"),
      Field.count("entries", children: "entries", link: "account"),
      Field.sum("balance", children: "entries", link: "account", source: "cents")
        .frozen_at("status", [:text("closed")])
        .frozen_at("entries", [:int(1_000_000)]),
      Field.count("valid", "entries", "account").leaving_out("void", [:bool(true)]),
      Field.sum("fees", "entries", "account", "fee").leaving_out("void", [:bool(true)]),
    ]),
    Table("entries", [
      Field.link("account", to: "accounts"),
      Field.plain("cents"),
      Field.plain("fee"),
      Field.plain("void"),
      Field.copied("currency", link: "account", source: "currency"),
      Field.copied("name", link: "account", source: "name").frozen_once_set("currency"),
    ]),
  ]))

  for id in ["0", "1"] { ledger.load("banks", id, []) }
  ledger.load("owners", "0", [("name", :text("Ann"))])
  for id in 0..size {
    ledger.load("entries", "orphan {id}", [("account", :text("lost"))])
  }

  for id in 0..2 * size {
    ledger.load("accounts", "{id}", [("bank", :int(id % 2)), ("owner", :int(0))])
    ledger.load("entries", "{id}", [("account", :int(id % 2)), ("cents", :int(1))])
  }

  _ = ledger.repair()
  ledger
}

fn main() {
  var ledgers = Families { small: ledger_of(small_family), large: ledger_of(large_family) }
  for (label, changes) in round_trips() {
    ledgers.compare(label, ledger => {
      for change in changes { _ = ledger.apply(change) }
    })
  }

  for (label, change) in freezes() {
    ledgers.compare(label, ledger => { _ = ledger.plan(change) })
  }

  for (label, batch) in batches() {
    ledgers.compare(label, ledger => { _ = ledger.apply_batch(batch) })
  }

  ledgers.check_none_slow()
}
