// A change that spoils a sum has to be refused about as quickly in an order of any size.

import copies { Dataset, Field, Schema, Table, Value }
import ./timing { is_slow, time_of, verdict }

// Order 1 has this many lines, which each cost 1.
fn order_of(size: Int) -> Dataset {
  var shop = Dataset(Schema([
    Table("orders", [Field.sum("total", children: "lines", link: "order", source: "price")]),
    Table("lines", [Field.link("order", to: "orders"), Field.plain("price")]),
  ]))

  shop.load("orders", "1", [])
  for id in 0..size {
    shop.load("lines", "{id}", [("order", :int(1)), ("price", :int(1))])
  }

  _ = shop.repair()
  shop
}

fn refuse(edit shop: Dataset, price: Value, reason: Str) {
  _ = shop.apply(:update("lines", "0", [("price", price)])) catch error {
    if "{error}" != reason { panic("expected another reason than: {error}") }
    if shop.get("lines", "0", "price") != :int(1) { panic("expected no change") }
    return
  }

  panic("expected a refusal")
}

fn main() -> u8 {
  var small = order_of(10), large = order_of(200_000)
  var slow_count = 0
  for (price, reason) in [
    (Value.text("x"), "lines[0].price is part of a sum, but isn't a number"),
    (Value.bool(true), "lines[0].price is part of a sum, but isn't a number"),
    (Value.int(Int.max_value()), "the sum for orders[1].total doesn't fit in 64 bits"),
  ] {
    in_small = time_of(() => refuse(edit small, price, reason))
    in_large = time_of(() => refuse(edit large, price, reason))
    if is_slow("a price of {price}", in_small, in_large) { slow_count += 1 }
  }

  verdict(slow_count)
}
