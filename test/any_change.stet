// Tries every kind of value in every field of a shop. Each change that's refused, or leads to only
// a few writes, has to cost about the same in a family of any size.

import copies { Change, Dataset, Field, Schema, Table, Value }
import ./timing { Families }

const small_family = 10
const large_family = 50_000
const few_writes = 100

// The shop's ids in both spellings, its stages, and what no sum can take.
const values: List<Value> = [
  :null,
  :bool(true),
  :int(0),
  :int(1),
  :int(2),
  :text("0"),
  :text("1"),
  :text("x"),
  :int(Int.min_value()),
  :int(Int.max_value()),
]

// The records that are changed, and their fields.
const targets: List<(Text, Text, List<Text>)> = [
  ("customers", "0", ["spent"]),
  ("products", "0", ["price", "name", "tier"]),
  ("orders", "0", ["customer", "status", "total", "fees"]),
  ("lines", "0", line_fields),
  ("lines", "1", line_fields),
  ("lines", "void", line_fields),
]

const line_fields: List<Text> = [
  "order", "product", "fee", "void", "paid", "step", "status",
  "price", "name", "fees", "tier", "rate", "customer", "spent",
]

// The customer 0 has `size` orders. The orders 0 and 1 each have `size` lines for the product 0.
// Their copies are frozen in each way that there is, apart from their status and most of line 0's.
// The line "void" is left out of its order's fees.
fn shop_of(size: Int) -> Dataset {
  var shop = Dataset(Schema([
    Table("steps", []),
    Table("customers", [Field.sum("spent", "orders", "customer", "fees")]),
    Table("products", [Field.plain("price"), Field.plain("name"), Field.plain("tier")]),
    Table("orders", [
      Field.link("customer", to: "customers"),
      Field.plain("status"),
      Field.sum("total", "lines", "order", "price"),
      Field.sum("fees", "lines", "order", "fee").leaving_out("void", [:bool(true)]),
    ]),
    Table("lines", [
      Field.link("order", to: "orders"),
      Field.link("product", to: "products"),
      Field.plain("fee"),
      Field.plain("void"),
      Field.plain("paid"),
      Field.link("step", to: "steps"),
      Field.copied("status", "order", "status"),
      Field.copied("price", "product", "price").frozen_once_set("paid"),
      Field.copied("name", "product", "name").frozen_at("status", [:int(1)]),
      Field.copied("fees", "order", "fees").frozen_at("step", [:int(1)]),
      Field.copied("tier", "product", "tier").frozen_once_set("paid"),
      Field.copied("rate", "product", "price").frozen_at("void", [:int(2)]).frozen_once_set("tier"),
      Field.copied("customer", "order", "customer").linking_to("customers").frozen_once_set("paid"),
      Field.copied("spent", "customer", "spent").frozen_once_set("paid"),
    ]),
  ]))

  shop.load("customers", "0", [])
  shop.load("products", "0", [("price", :int(1))])
  for id in 0..size {
    shop.load("orders", "{id}", [("customer", :int(0)), ("status", :int(1))])
  }

  shop.load("lines", "0", [("order", :int(0)), ("product", :int(0)), ("fee", :int(1))])
  for id in 1..2 * size {
    shop.load("lines", "{id}", [
      ("order", :int(id % 2)),
      ("product", :int(0)),
      ("fee", :int(1)),
      ("paid", :bool(true)),
      ("step", :text("1")),
      ("price", :int(1)),
      ("tier", :int(1)),
      ("customer", :int(0)),
    ])
  }

  shop.load("lines", "void", [("order", :int(0)), ("void", :bool(true)), ("fee", :text("waived"))])
  _ = shop.repair()
  shop
}

data Trial { label: Text, batch: List<Change>, undo: Change }

// Each value in each field, by an update, in a new record, and in one that replaces the old.
fn trials(shop: Dataset) -> List<Trial> {
  var all = List<Trial>()
  for (table, id, fields) in targets {
    record = fields.map(field => (field, shop.get(table, id, field)))
    for field in fields {
      for value in values {
        label = "{table}[{id}].{field} = {value}"
        edited = copy record + [(field, value)]
        all.push(Trial {
          label: "update {label}",
          batch: [:update(table, id, [(field, value)])],
          undo: :update(table, id, copy record),
        })

        all.push(Trial {
          label: "insert a new record like {label}",
          batch: [:insert(table, "new", edited)],
          undo: :delete(table, "new"),
        })

        all.push(Trial {
          label: "replace {label}",
          batch: [:delete(table, id), :insert(table, id, edited)],
          undo: :update(table, id, copy record),
        })
      }
    }

    // A parent that comes back has to add up its children, and deleting an order freezes its lines.
    if table is "products" | "lines" {
      all.push(Trial {
        label: "delete {table}[{id}]",
        batch: [:delete(table, id)],
        undo: :insert(table, id, record),
      })
    }
  }

  all
}

fn is_small(shop: Dataset, batch: [Change]) -> Bool {
  writes = shop.plan_batch(batch) catch _ { return true }
  writes.size <= few_writes
}

fn apply_and_undo(edit shop: Dataset, trial: Trial) {
  _ = shop.apply_batch(trial.batch) catch _ { return }
  _ = shop.apply(trial.undo)
}

fn main() {
  var shops = Families { small: shop_of(small_family), large: shop_of(large_family) }
  for trial in trials(shops.small) {
    if not is_small(shops.large, trial.batch) { continue }
    shops.compare(trial.label, shop => apply_and_undo(edit shop, trial))
  }

  shops.check_none_slow()
}
