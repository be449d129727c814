import ./shop { open_shop }

test "loading replaces a whole record, and touches no other" {
  var shop = open_shop()
  shop.load("customers", "ann", [("name", :text("Anna"))])
  expect shop.get("customers", "ann", "name") == :text("Anna")
  expect shop.get("customers", "ann", "spent") == :null
  expect shop.get("orders", "1", "customer_name") == :text("Ann")
  expect shop.ids("customers") == ["ann", "bo"]
}

test "the last value counts when a field is named twice" {
  var shop = open_shop()
  shop.load("customers", "cy", [("name", :text("C")), ("name", :text("Cy"))])
  expect shop.get("customers", "cy", "name") == :text("Cy")
}

test "a record with an undeclared name isn't loaded" {
  var shop = open_shop()
  expect shop.load("clients", "cy", []) fails :unknown_table("clients")
  expect shop.load("customers", "cy", [("name", :null), ("age", :int(3))]) fails :unknown_field(_)
  expect not shop.has("customers", "cy")
}

test "reading what isn't there fails" {
  shop = open_shop()
  expect shop.get("orders", "9", "total") fails :missing_record("orders", "9")
  expect shop.get("orders", "1", "totl") fails :unknown_field(_)
  expect shop.ids("order") fails :unknown_table("order")
}
