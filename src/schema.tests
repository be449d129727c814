fn refusal(tables: [Table]) -> Text {
  _ = Schema(tables) catch error { return "{error}" }
  "accepted"
}

fn refusal_of_orders(fields: [Field]) -> Text {
  refusal([
    Table("customers", [Field.plain("name")]),
    Table("orders", [Field.link("customer", to: "customers")] + fields),
    Table("lines", [Field.link("order", to: "orders"), Field.plain("amount")]),
  ])
}

test "a field comes after what it reads, however it was declared" {
  schema = Schema([
    Table("orders", [Field.sum("total", children: "lines", link: "order", source: "amount")]),
    Table("lines", [
      Field.copied("order_total", link: "order", source: "total"),
      Field.link("order", to: "orders"),
      Field.plain("amount"),
    ]),
  ])

  expect schema.fields.map(field => field.name.field) == ["order", "amount", "total", "order_total"]
}

test "a name can't be declared twice" {
  expect refusal([Table("a", []), Table("a", [])]) == "the table a is declared twice"
  expect refusal_of_orders([Field.plain("customer")])
    == "the field orders.customer is declared twice"
}

test "a misspelled name is refused" {
  expect refusal_of_orders([Field.link("shop", to: "shops")]) == "the table shops isn't declared"
  expect refusal_of_orders([Field.count("n", "lnes", "order")]) == "the table lnes isn't declared"
  for (field, missing) in [
    (Field.copied("name", "custmer", "name"), "orders.custmer"),
    (Field.copied("name", "customer", "nmae"), "customers.nmae"),
    (Field.count("n", "lines", "ordr"), "lines.ordr"),
    (Field.sum("total", "lines", "order", "amuont"), "lines.amuont"),
  ] {
    expect refusal_of_orders([field]) == "the field {missing} isn't declared"
  }
}

test "a rule has to follow a link between the right tables" {
  expect refusal_of_orders([Field.count("n", "lines", "amount")]) == "lines.amount isn't a link"
  expect refusal_of_orders([Field.plain("note"), Field.copied("name", "note", "name")])
    == "orders.note isn't a link"
  expect refusal_of_orders([Field.count("n", "orders", "customer")])
    == "orders.customer isn't a link to orders"
}

test "a circle through two tables is refused, and named" {
  tables = [
    Table("orders", [Field.sum("total", "lines", "order", "share")]),
    Table("lines", [Field.link("order", to: "orders"), Field.copied("share", "order", "total")]),
  ]

  expect refusal(tables)
    == "circular declarations: orders.total needs lines.share needs orders.total"
}

test "a field can't be its own source or its own link" {
  field = each(
    Field.copied("x", link: "boss", source: "x"),
    Field.sum("x", children: "staff", link: "boss", source: "x"),
    Field.copied("x", link: "x", source: "boss").linking_to("staff"),
    Field.count("x", children: "staff", link: "x").linking_to("staff"),
  )

  staff = Table("staff", [Field.link("boss", to: "staff"), field])
  expect refusal([staff]) == "circular declarations: staff.x needs staff.x"
}

test "a table may link to itself, so long as no field depends on itself" {
  staff = Table("staff", [
    Field.plain("name"),
    Field.link("boss", to: "staff"),
    Field.copied("boss_name", link: "boss", source: "name"),
    Field.count("reports", children: "staff", link: "boss"),
  ])

  expect refusal([staff]) == "accepted"
}

expect refusal([]) == "accepted"

test "a freeze has to be on a derived field, and to name a declared one" {
  expect refusal_of_orders([Field.plain("note").frozen_once_set("customer")])
    == "orders.note can't freeze, since it isn't a copy, a count or a sum"
  expect refusal_of_orders([Field.count("n", "lines", "order").frozen_once_set("sent")])
    == "the field orders.sent isn't declared"
}

test "a field can't decide its own freezing" {
  expect refusal_of_orders([Field.count("n", "lines", "order").frozen_at("n", [:int(3)])])
    == "circular declarations: orders.n needs orders.n"
}

test "children are left out by a field of their own, even if no values are listed" {
  total = each(Field.count("n", "lines", "order"), Field.sum("n", "lines", "order", "amount"))
  values = List.filled(each(0, 1), Value.null)
  expect refusal_of_orders([total.leaving_out(each("amount", "order"), values)]) == "accepted"
  expect refusal_of_orders([total.leaving_out("customer", values)])
    == "the field lines.customer isn't declared"
}

test "only a count or a sum can leave children out" {
  field = each(Field.plain("x"), Field.link("x", "lines"), Field.copied("x", "customer", "name"))
  expect refusal_of_orders([field.leaving_out("amount", List.filled(each(0, 1), Value.null))])
    == "orders.x can't leave children out, since it isn't a count or a sum"
}

test "a total can't decide which children it leaves out" {
  total = each(Field.count("n", "lines", "order"), Field.sum("n", "lines", "order", "order"))
  lines = Table("lines", [Field.link("order", to: "orders"), Field.copied("n", "order", "n")])
  expect refusal([Table("orders", [total.leaving_out("n", [:int(3)])]), lines])
    == "circular declarations: orders.n needs lines.n needs orders.n"
  expect refusal([Table("orders", [total.leaving_out("n", [])]), lines]) == "accepted"
}

test "an empty list alters no rule, and not the order of the fields" {
  count = Field.count("n", "lines", "order")
  others: List<Field> = [
    Field.plain("status"),
    Field.count("m", "lines", "order").frozen_once_set("n"),
  ]
  lines = Table("lines", [Field.link("order", "orders"), Field.copied("status", "order", "status")])
  expect Schema([Table("orders", [count.leaving_out("status", [])] + others), lines]).fields
    == Schema([Table("orders", [count] + others), lines]).fields
}
