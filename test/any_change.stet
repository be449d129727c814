// Tries every kind of value in every field of a shop, and times each change that's refused. It has
// to cost about the same in a family of any size.

import copies { Change, Dataset, Field, Schema, Table, Value }
import ./timing { is_slow, time_of, verdict }

const small_family = 10
const large_family = 50_000

// The shop's ids in both spellings, its stages, and what no sum can take.
const values: List<Value> = [
  :null,
  :bool(true),
  :int(0),
  :int(1),
  :int(2),
  :text("0"),
  :text("1"),
  :text("x"),
  :int(Int.min_value()),
  :int(Int.max_value()),
]

// The records that are changed, and their fields.
const targets: List<(Text, Text, List<Text>)> = [
  ("customers", "0", ["spent"]),
  ("products", "0", ["price"]),
  ("orders", "0", ["customer", "total", "fees"]),
  ("lines", "0", line_fields),
  ("lines", "void", line_fields),
]

const line_fields: List<Text> = ["order", "product", "fee", "void", "paid", "price"]

// The customer 0 has `size` orders. The orders 0 and 1 each have `size` lines, which are paid for,
// apart from line 0. The line "void" is left out of its order's fees.
fn shop_of(size: Int) -> Dataset {
  var shop = Dataset(Schema([
    Table("customers", [Field.sum("spent", "orders", "customer", "fees")]),
    Table("products", [Field.plain("price")]),
    Table("orders", [
      Field.link("customer", to: "customers"),
      Field.sum("total", "lines", "order", "price"),
      Field.sum("fees", "lines", "order", "fee").leaving_out("void", [:bool(true)]),
    ]),
    Table("lines", [
      Field.link("order", to: "orders"),
      Field.link("product", to: "products"),
      Field.plain("fee"),
      Field.plain("void"),
      Field.plain("paid"),
      Field.copied("price", "product", "price").frozen_once_set("paid"),
    ]),
  ]))

  shop.load("customers", "0", [])
  shop.load("products", "0", [("price", :int(1))])
  for id in 0..size { shop.load("orders", "{id}", [("customer", :int(0))]) }
  for id in 0..2 * size {
    shop.load("lines", "{id}", [
      ("order", :int(id % 2)),
      ("product", if id == 0 { :int(0) } else { :null }),
      ("fee", :int(1)),
      ("price", :int(1)),
      ("paid", if id == 0 { :null } else { :bool(true) }),
    ])
  }

  shop.load("lines", "void", [("order", :int(0)), ("void", :bool(true)), ("fee", :text("waived"))])
  _ = shop.repair()
  shop
}

// Each value in each field, by an update, in a new record, and in one that replaces the old.
fn batches(shop: Dataset) -> List<(Text, List<Change>)> {
  var all = List<(Text, List<Change>)>()
  for (table, id, fields) in targets {
    record = fields.map(field => (field, shop.get(table, id, field)))
    for field in fields {
      for value in values {
        edit_it: List<(Text, Value)> = [(field, value)]
        label = "{table}[{id}].{field} = {value}"
        all.push(("update {label}", [:update(table, id, edit_it)]))
        all.push(("duplicate {label}", [:insert(table, "new", record + edit_it)]))
        all.push(("replace {label}", [:delete(table, id), :insert(table, id, record + edit_it)]))
      }
    }
  }

  all
}

fn is_refused(shop: Dataset, batch: [Change]) -> Bool {
  _ = shop.plan_batch(batch) catch _ { return true }
  false
}

fn main() -> u8 {
  small = shop_of(small_family)
  large = shop_of(large_family)
  var slow_count = 0
  for (label, batch) in batches(small) {
    if not is_refused(small, batch) { continue }
    in_small = time_of(() => { _ = is_refused(small, batch) })
    in_large = time_of(() => { _ = is_refused(large, batch) })
    if is_slow(label, in_small, in_large) { slow_count += 1 }
  }

  verdict(slow_count)
}
