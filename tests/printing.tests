import copies { Cell, Change, Value }
import ./calls { refusal, set, shown }
import ./shop { unshipped_shop }

test "a text of two lines prints on one" {
  shop = unshipped_shop()
  expect shown(shop.plan(set("customers", "c", "name", :text("Zoë \"Z\"\nFlat 2"))))
    == [`orders[1].name: "Ann" -> "Zoë \"Z\"\nFlat 2"`]
}

test "an id of two lines prints on one, in errors too" {
  var shop = unshipped_shop()
  expect refusal(edit shop, [:delete("orders", "a\nb")]).error.text()
    == `orders[a\nb] doesn't exist`

  insert: Change = :insert("orders", "a\nb", [])
  expect shown(shop.apply(insert)) == [`orders[a\nb].total: null -> 0`]
  expect refusal(edit shop, [insert]).error.text() == `orders[a\nb] already exists`
}

test "only quotes, backslashes and control characters are escaped" {
  for (text, escaped) in [
    ("", ""),
    ("\"\\\"", `\"\\\"`),
    ("\t\r\n\u{0}\u{1b}", `\t\r\n\u0000\u001b`),
    ("/<é>' [€😀]", "/<é>' [€😀]"),
  ] {
    expect "{Value.text(text)}" == "\"{escaped}\""
    expect "{Cell("orders", text, "name")}" == "orders[{escaped}].name"
  }
}

test "the names of a table and a field aren't escaped" {
  cell = Cell(`a"b`, `c"d`, `e\f`)
  expect "{cell}" == `a"b[c\"d].e\f`
}

test "the control characters that are escaped end at U+001F" {
  text = Value.text("\u{1f}\u{7f}\u{85}")
  expect "{text}" == "\"\\u001f\u{7f}\u{85}\""
}
