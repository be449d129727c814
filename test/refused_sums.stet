// A change that spoils a sum has to be refused about as quickly in an order of any size.

import copies { Dataset, Field, Schema, Table, Value }
import ./checking { check }
import ./timing { Families }

// Order 1 has this many lines, which each cost 1.
fn order_of(size: Int) -> Dataset {
  var shop = Dataset(Schema([
    Table("orders", [Field.sum("total", children: "lines", link: "order", source: "price")]),
    Table("lines", [Field.link("order", to: "orders"), Field.plain("price")]),
  ]))

  shop.load("orders", "1", [])
  for id in 0..size {
    shop.load("lines", "{id}", [("order", :int(1)), ("price", :int(1))])
  }

  _ = shop.repair()
  shop
}

fn refuse(edit shop: Dataset, price: Value, reason: Str) {
  _ = shop.apply(:update("lines", "0", [("price", price)])) catch error {
    check("the reason", error.text(), copy reason)
    check("the price afterwards", shop.get("lines", "0", "price"), :int(1))
    return
  }

  panic("expected a refusal")
}

fn main() {
  var shops = Families { small: order_of(10), large: order_of(200_000) }
  for (price, reason) in [
    (Value.text("x"), "lines[0].price is part of a sum, but isn't a number"),
    (Value.bool(true), "lines[0].price is part of a sum, but isn't a number"),
    (Value.int(Int.max_value()), "the sum for orders[1].total doesn't fit in 64 bits"),
  ] {
    shops.compare("a price of {price}", shop => refuse(edit shop, price, reason))
  }

  shops.check_none_slow()
}
