import copies { Dataset, Field, Schema, Table, Value }
import ./calls { set, shown }

// Line 1 has this status and a price of 100, and its product now costs 150.
fn shop_with(status_field: Field, stages: [Value], status: Value) -> Dataset {
  var shop = Dataset(Schema([
    Table("statuses", []),
    Table("products", [Field.plain("price")]),
    Table("orders", [Field.link("status", to: "statuses")]),
    Table("lines", [
      status_field,
      Field.link("order", to: "orders"),
      Field.link("product", to: "products"),
      Field.copied("price", link: "product", source: "price").frozen_at("status", stages),
    ]),
  ]))

  shop.load("statuses", "3", [])
  shop.load("products", "p", [("price", :int(150))])
  shop.load("orders", "1", [("status", status)])
  shop.load("lines", "1", [
    ("status", status),
    ("order", :int(1)),
    ("product", :text("p")),
    ("price", :int(100)),
  ])

  shop
}

fn link() -> Field { Field.link("status", to: "statuses") }

const three: List<Value> = [:int(3), :text("3")]
const thaw = "lines[1].price: 100 -> 150"

test "a price stays frozen while its link names the same id, whether or not that exists" {
  var shop = shop_with(link(), [each(three)], :int(3))
  expect shop.apply(set("lines", "1", "status", :text("3"))).is_empty()
  expect shop.apply(:delete("statuses", "3")).is_empty()
  expect shop.apply(set("lines", "1", "status", :int(3))).is_empty()
  expect shown(shop.apply(set("lines", "1", "status", :text("03")))) == [thaw]
}

test "a price that's loaded with another spelling of its stage isn't a fault" {
  var shop = shop_with(link(), [each(three)], each(three))
  expect shop.audit().is_clean()
  expect shown(shop.audit().frozen) == ["lines[1].price: frozen at 100, and would now be 150"]
  expect shop.repair().is_empty()
}

test "null and Bools match only themselves, and so does a text that's no number's spelling" {
  values: List<Value> = [
    :null,
    :bool(true),
    :bool(false),
    :int(0),
    :text("true"),
    :text("null"),
    :text(""),
    :text("-0"),
    :text("+0"),
  ]

  listed = each(values)
  held = each(values)
  expect shop_with(link(), [listed], held).audit().is_clean() == (held == listed)
}

test "a stage that isn't a link is compared exactly" {
  var shop = shop_with(Field.plain("status"), [:int(3)], :int(3))
  expect shown(shop.apply(set("lines", "1", "status", :text("3")))) == [thaw]
}

test "so is a copy of a link, unless it's declared as a link too" {
  copied = Field.copied("status", link: "order", source: "status")
  respell = set("orders", "1", "status", :text("3"))
  follow = `lines[1].status: 3 -> "3"`
  expect shown(shop_with(copied, [:int(3)], :int(3)).plan(respell)) == [follow, thaw]
  expect shown(shop_with(copied.linking_to("statuses"), [:int(3)], :int(3)).plan(respell))
    == [follow]
}

test "a respelled link is still at its stage, but is no longer left out" {
  var shop = Dataset(Schema([
    Table("statuses", []),
    Table("products", [
      Field.plain("price"),
      Field.count("sold", "lines", "product").leaving_out("status", [:int(3)]),
    ]),
    Table("lines", [
      link(),
      Field.link("product", to: "products"),
      Field.copied("price", "product", "price").frozen_at("status", [:int(3)]),
    ]),
  ]))

  shop.load("products", "p", [("price", :int(150)), ("sold", :int(0))])
  shop.load("lines", "1", [("status", :int(3)), ("product", :text("p")), ("price", :int(100))])
  expect shown(shop.apply(set("lines", "1", "status", :text("3")))) == ["products[p].sold: 0 -> 1"]
}
