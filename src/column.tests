test "a link's children follow it as it's set, moved and removed" {
  var column = Column(is_link: true)
  column.put("a", :text("7"))
  column.put("b", :int(7))
  expect column.children("7") == ["a", "b"]

  column.put("a", :text("8"))
  expect column.children("7") == ["b"] and column.children("8") == ["a"]

  column.put("a", :null)
  column.remove("b")
  expect column.by_parent.is_empty()
}

test "an overlay shows each child once, under its newest parent" {
  var column = Column(is_link: true)
  for id in ["stays", "moves", "set again"] { column.put(id, :text("old")) }

  var overlay = Overlay(column)
  overlay.put("moves", :text("new"))
  overlay.put("set again", :text("old"))
  expect overlay.children("old") == ["stays", "set again"] and overlay.children("new") == ["moves"]
  expect overlay.children_among("old", ["set again", "moves", "stays"]) == ["stays", "set again"]
}
