# copies

An order stores its customer's name and a count of its lines, and both can drift from the truth. This Stet package keeps such values right. You declare which fields are copies, counts or sums of related records, and when each one freezes, such as after shipping.

Given a change, the package returns the follow-up writes in dependency order. Given a whole dataset, it finds the stale values, and tells original faults from inherited ones. It does no input or output, so saving the writes is up to you.

## Getting started
Add the package to your program with `stet add PATH/TO/THIS/FOLDER local/copies`. Each example on this page is a whole program, which you can save as src/main.stet and run with `stet run`.

The main job has four steps. You declare a schema, load your records, repair whatever is stale, and from then on make each change through the Dataset.

```stet
import local/copies { Dataset, Field, Schema, Table }

fn main() {
  schema = Schema([
    Table("customers", [Field.plain("name")]),
    Table("orders", [
      Field.plain("status"),
      Field.link("customer", to: "customers"),
      Field.copied("name", link: "customer", source: "name")
        .frozen_at("status", [:text("shipped"), :text("delivered")]),
    ]),
  ])

  var shop = Dataset(schema)
  shop.load("customers", "7", [("name", :text("Ann Lee"))])
  for (id, status) in [("1", "shipped"), ("2", "open")] {
    shop.load("orders", id, [
      ("status", :text(status)),
      ("customer", :int(7)),
      ("name", :text("Ann Roe")),
    ])
  }

  for finding in shop.audit().findings { Console.print("{finding}") }
  _ = shop.repair()

  writes = shop.apply(:update("customers", "7", [("name", :text("Dr Lee"))]))
  for write in writes { Console.print("{write}") }
}
```

The shipped order keeps its name, so this prints:

```text
orders[2].name: "Ann Roe" -> "Ann Lee" (original)
orders[2].name: "Ann Lee" -> "Dr Lee"
```

To keep a database in step, `plan` each change, save it and its writes in one transaction, and then `apply` it. [demo/main.stet](demo/main.stet) shows that, with counts, sums, a copy of a copy and a line that moves. Read the [limits](#limits) before you rely on the package.

Your program's first `stet prove` or `stet release` proves some of the package's claims again, which takes a minute or two. Commit the proofs/found/ that it writes.

## Declaring fields
| Field | What it holds |
|-|-|
| `Field.plain(name)` | Whatever you set |
| `Field.link(name, to)` | The id of a parent in the table `to` |
| `Field.copied(name, link, source)` | The parent's `source`, or null if there's no such parent |
| `Field.count(name, children, link)` | How many records of `children` have a `link` to this one |
| `Field.sum(name, children, link, source)` | The total of their `source`, skipping nulls |

A copy, a count or a sum is *live* unless it's [frozen](#freezing). A live value that doesn't hold what it should is *stale*. Adding `.linking_to(table)` to such a field makes it a link as well, which other fields can follow.

A `Value` is `:null`, `:bool(…)`, `:int(…)` or `:text(…)`. Keep money in its smallest unit, such as cents. In a link, both `:int(7)` and `:text("7")` name the record "7". A link names no record if it holds null, a Bool or the id of a missing one.

A text prints as a JSON string, with only its quotes, backslashes and control characters escaped. An id prints with the same escapes and no quotes, in errors too.

`Schema(tables)` fails with a `SchemaError` if the declarations don't make sense. For example, a name may be undeclared or repeated, or the link of a count or a sum may be to another table. It also fails if a field depends on itself, through any chain of sources, links, stages and fields that leave children out, and then it names the fields of the circle.

## Using a Dataset
| Call | What it does |
|-|-|
| `load(table, id, fields)` | Stores an existing record as it is, stale or not. Records can be loaded in any order |
| `audit()` | Returns an `Audit`, and changes nothing |
| `repair()` | Corrects every stale value, and returns those writes |
| `plan(change)` | Returns the writes that should follow a change, and changes nothing |
| `apply(change)` | Makes the change and those writes, and returns the writes |
| `plan_batch(changes)`, `apply_batch(changes)` | The same, for a list of changes that are made as one |
| `get(table, id, field)`, `has(table, id)`, `ids(table)` | Read the records |

A `Change` is `:insert(table, id, fields)`, `:update(table, id, fields)` or `:delete(table, id)`. A `Write` has a `cell` (its `table`, `id` and `field`), and the values `before` and `after`.

Load all the related records, since one that you don't load counts as not existing. Then repair them. `plan` and `apply` refuse a change while any live value is stale, with a `:stale` error that names one. Loaded records with nothing stale need no repair.

A call fails with a `DataError` for an undeclared name, or a missing or duplicate record, and those are reported first. A change or a repair also fails if a sum that it has to work out meets a text or a Bool, or doesn't fit in 64 bits. If loaded records have such a sum, an audit lists it and carries on. Every repair and change is refused until you load those records again, corrected.

## Freezing
A frozen value no longer follows its sources, and a difference from them isn't a fault. Freezing isn't permanent. A value thaws when the reason for it ends, and then catches up with its sources.

### When a value is frozen
A copy, a count or a sum is frozen while its record is at one of its declared *stages*. You can declare several, and any one of them is enough.
- `.frozen_at(field, stages)` freezes it while its record's `field` holds one of the stages.
- `.frozen_once_set(field)` freezes it while its record's `field` isn't null. Even false and the empty text count as set.

Stages are compared exactly, unless the field is declared as a link. A link holds a stage whenever both spell the same id, as `:int(3)` and `:text("3")` do, whether or not that record exists. Null and Bools match only themselves. A copy of a link only counts as a link if it has `.linking_to`.

To freeze a line's price when its *order* ships, give the line a copy of the order's status, and freeze the price on that. Any copy that a stage depends on, directly or through other fields, is *frozen by its link* while that link names no record. So the line keeps its status, and its price stays frozen, if the order is deleted or isn't loaded, or the line's link is cleared. The price thaws if you reopen the order, move the line to an open one, or change the status of a line that has no order.

### The last write
When a change brings a value to one of its declared stages, the value is worked out one last time, from its sources as they end up. This happens if its record is new, or was at none of those stages before, even if the value was frozen by its link until then. So a line that's added to a shipped order gets today's price. The last write is an ordinary one, which live values follow.

There is no last write in these cases:
- The change itself gives the field a value other than null. That value is kept, even if it's the one that was there, or only a placeholder. An order that's inserted as shipped with a total of 0 keeps the 0, so omit the field or give it null.
- The value ends up frozen by its link. Linking it later writes nothing either, so long as it stays at its stage.
- The value freezes through a `load` or a `repair`.

For a batch, only the records before and after the whole batch count, along with the last value that it gives to each field. So working out a frozen value afresh takes two batches, one to reopen its order and one to ship it again. A batch that does both leaves the value as it was. But a record that a batch deletes and inserts again is new, so its values do get a last write.

## Leaving children out
Add `.leaving_out(field, values)` to a count or a sum to leave out each child while the child's `field` holds one of the values. Any field of the child will do, including a copy, a count or a sum. A schema is refused if any other kind of field has `.leaving_out`.

```stet
import local/copies { Dataset, Field, Schema, Table }

fn main() {
  var shop = Dataset(Schema([
    Table("customers", [
      Field.count("placed", children: "orders", link: "customer"),
      Field.sum("spent", children: "orders", link: "customer", source: "total")
        .leaving_out("status", [:text("cancelled"), :text("refunded")]),
    ]),
    Table("orders", [
      Field.link("customer", to: "customers"),
      Field.plain("status"),
      Field.plain("total"),
    ]),
  ]))

  _ = shop.apply(:insert("customers", "ann", []))
  _ = shop.apply(:insert("orders", "1", [("customer", :text("ann")), ("total", :int(100))]))

  writes = shop.apply(:update("orders", "1", [("status", :text("cancelled"))]))
  for write in writes { Console.print("{write}") }
}
```

Ann has still placed the cancelled order, so this prints just:

```text
customers[ann].spent: 100 -> 0
```

The values are compared exactly, even in a link, so `:text("3")` isn't `:int(3)`. You can list `:null`, and an empty list leaves nothing out. If you declare several lists, any one of them leaves a child out.

A child that's left out adds nothing. A text or a Bool in its summed field doesn't stop the sum, and an audit doesn't list it. Its copies still follow the parent, and other counts and sums take it in.

Leaving a child out, or bringing it back, gives an ordinary write to a live total. A live total that's loaded with such a child still in it is stale.

## Several changes as one
A batch is a list of changes, in any tables. Plan it, save its changes and then its writes in one transaction, and then apply it.

```stet
import local/copies { Change, Dataset, Field, Schema, Table }

fn main() {
  var shop = Dataset(Schema([
    Table("orders", [
      Field.plain("status"),
      Field.sum("total", children: "lines", link: "order", source: "cents")
        .frozen_at("status", [:text("shipped")]),
    ]),
    Table("lines", [Field.link("order", to: "orders"), Field.plain("cents")]),
  ]))

  sale: List<Change> = [
    :insert("orders", "9", [("status", :text("shipped"))]),
    :insert("lines", "tea", [("order", :int(9)), ("cents", :int(100))]),
    :insert("lines", "bun", [("order", :int(9)), ("cents", :int(70))]),
  ]

  // A real shop would save the sale and these writes here, and go on once that had committed.
  for write in shop.plan_batch(sale) { Console.print("{write}") }
  _ = shop.apply_batch(sale)
}
```

The total takes in both lines, although they come after the shipped order:

```text
orders[9].total: null -> 170
```

The changes are taken in order. Each is checked against the records as the earlier ones leave them, and the last value given to a field counts.

There is one list of writes, worked out from the records as all the changes leave them. A write's `before` is what the changes left there. What's only true part-way counts for nothing, so a parent can arrive after its children.

A record that's deleted and inserted again is a new one. It keeps nothing of the old one, or of what the batch gave that one. Records that link to its id are its children.

A batch is refused as a whole, with a `BatchError`, whose `error` is a `DataError`. Its `position` is that of the first change with an undeclared name or a missing or duplicate record, counting from 1, and it prints as `change 3: lines[1] doesn't exist`. If there's no such change, stale records or a sum that can't be added up in the end refuse it, and `position` is none. Stale records refuse even an empty batch.

## Reading an Audit
| Part | What it is |
|-|-|
| `findings` | Each stale value, in dependency order, with the `write` that corrects it and its `fault` |
| `origins(cell)` | The original faults that a stale cell leads back to |
| `unaddable` | Each live sum that can't be added up from its corrected sources. It has a `cell`, and `stopped_by` has all its parts that hold a text or a Bool, or none if it's only too large. It gets no finding, and whatever reads it takes its stored value as right |
| `writes()` | Just the findings' writes |
| `is_clean()` | Whether there are no findings and no such sums |
| `frozen` | The frozen values that differ from their sources, which aren't faults |

A fault is `:inherited(cells)` if the value obeyed its rule, and those stale cells misled it. Otherwise it's `:original`, even if its source is stale too.

## Limits
**A later stage that isn't listed thaws a price.** If a price is frozen only at "shipped", setting its order to "cancelled" replaces what was paid with today's price. List every stage that can follow, such as "delivered", "cancelled" and "refunded".

**A price that freezes before its product exists stays null.** Inserting the product later writes nothing. An audit is still clean, and only its `frozen` list shows the difference. Insert the product first, or in the same batch.

**Each plan has to be applied before the next is made.** Neither `plan` nor `apply` knows of earlier plans. If you plan lines of 100 and of 70 for an empty order, the plans take its total from 0 to 100 and from 0 to 70. Applying both gives 170 with no error, so a database that saved the plans is now wrong.

**Deleting a cancelled order can bring its lines back into a count.** If a product's count leaves out lines by their copy of the order's status, that copy goes null with the order, unless a stage depends on it. Delete the lines too, or list `:null`, which leaves out the lines of every deleted order.

**A claim of your own that calls `audit` may not be proved.** It's proved when the function with the claim calls `audit` too, but not when only `main` does. This form works:

```stet
import local/copies { Audit, Dataset, Field, Schema, Table }

fn repair_and_audit(edit shop: Dataset) -> Audit {
  claim if succeeds { shop.audit().is_clean() }

  _ = shop.repair()
  shop.audit()  // The claim needs this call to be in the same function.
}

fn main() {
  var shop = Dataset(Schema([
    Table("orders", [Field.count("lines", children: "lines", link: "order")]),
    Table("lines", [Field.link("order", to: "orders")]),
  ]))

  shop.load("orders", "1", [("lines", :int(5))])
  Console.print("clean: {repair_and_audit(edit shop).is_clean()}")
}
```

It prints:

```text
clean: true
```

## Speed
Once the records are repaired, a change only works out the values that it affects. It adjusts a count or a sum by the children that changed, even to find that it has to be refused. Copies that are frozen both before and after a change add no time to it. A batch's time grows with its size and with the values that it affects.

Some calls take longer:
- A new parent, or a total that thaws, adds up all of its children.
- Deleting an order takes time for each line whose copied status that freezes. Inserting it again takes time for each one that thaws, even if there are no writes.
- From a `load` until the next `repair`, `apply` or `apply_batch`, each change or batch checks every record.
- Each call of `origins` goes through all the stale cells behind the one that it's given.

On one machine, an audit of 1.2 million records took under a second, or 2 seconds with every derived value stale. Moving a line took 5 microseconds, and the whole run peaked at 1.2 GB. A sale of 100,000 lines took 0.3 seconds as a batch. Most batches of that size took about as long as their changes did one by one, and one that only deletes took up to twice as long.

## What's proved, and what's tested
### What's proved
The rules in this section are proved for any schema and any records. What's said of a change, `plan` and `apply` is also proved of a batch as a whole, `plan_batch` and `apply_batch`. [src/soundness.stet](src/soundness.stet) and [src/audit_spec.stet](src/audit_spec.stet) define the terms exactly.

These are proved of the writes that `plan`, `apply` and `repair` return, and of an audit's findings:
- Once the change and the writes are made, every live value agrees with its sources, in both parents of a child that moves too. For an audit, the sums that it lists as `unaddable` are the exception.
- A value that's due its last write ends up in agreement with its sources too.
- No other write is to a plain value, or to one that ends up frozen.
- Unless a batch replaces its record, the package never writes a value that's at one of its declared stages both before and after a change, however a link spells that stage. The same goes for any other value that's frozen before and after, apart from the last write to a copy that was only frozen by its link. But if a change ends a stage, or a repair corrects a stale one, what it had frozen can be rewritten.
- No write comes before one that it depends on, and no cell is written twice.
- Each write is to a record that exists, and its `before` is what the change left there, which differs from its `after`.

These are proved of what's stored:
- `apply` returns what `plan` does, and stores the change, those writes and nothing else. `repair` stores just its writes, and `load` just its record. A value that `get` returns is the one that's stored.
- A `load`, an `apply` or a `repair` that fails changes nothing.
- A `load` is refused just for an undeclared name. A change is refused for that, or for a missing or duplicate record, ahead of any other error.
- No change is accepted while a live value is stale or can't be added up, and a `:stale` error is only given then.
- Any other change is accepted, unless it needs a sum that can't be added up.

These are proved of batches:
- A refusal has a position just when some change has an undeclared name, or a missing or duplicate record, going by the changes before it. It's the position of the first.
- Swapping two neighbouring changes to different records never alters whether a batch is accepted, which writes it gives, or the records afterwards. Writes that don't depend on each other may change places. [src/proofs/swapping.stet](src/proofs/swapping.stet) states this.
- A batch of one gives the same writes as that change alone.

This is proved of leaving children out:
- Working out a count or a sum gives just what it would if the children that it leaves out weren't there, so they can't stop it from being added up. A total that's already frozen isn't worked out again. [src/proofs/absence.stet](src/proofs/absence.stet) states this.

These are proved of an audit:
- It never returns an error. It's clean just when every live value agrees with its sources, so it always is after an `apply` or a `repair` that succeeds.
- `unaddable` has each live sum that can't be added up from its corrected sources, with the texts and Bools that stop it, and nothing else. Such a sum has no finding.
- A finding is called original just when, in the records as they're stored, its value is live and disagrees with its sources.
- An inherited fault names all the cells that misled it, as NOTES.md defines those, and no others. There's at least one, and each is an earlier finding.
- `origins` gives all the original faults that those causes lead back to, and no others. A stale cell always has one.
- `frozen` has each frozen value that differs from its corrected sources, with the value that's `kept` and the `current` one, and nothing else.

### Where the proofs stop
The proofs start from the rules that `Schema(tables)` makes of your declarations, and that step is only tested. They don't rule out a panic, and they say nothing about speed. What a `repair` or a `get` does when it succeeds is proved, but that it succeeds when it should is only tested.

Each schema that's accepted is checked at run time to have no circle. Internal lookups are checked at run time too.

### What's only tested
These are tested by examples, and most of them also by comparing random schemas and histories with a plain model:
- A Schema's rules say what you declared, and an empty list in `.leaving_out` alters none of them.
- A schema is refused just when it should be, and the circle it names is a real one.
- A frozen value stays frozen when its stage is a copy whose parent goes missing, or whose link is cleared.
- A refusal gives the right error and names the right cell, beyond what's said above.
- No cause, origin, frozen difference, unaddable sum or part of one is listed twice.
- `has`, `ids` and `Audit.writes` give the right answers, and values and errors print as described.

The random histories have children that are left out, texts, Bools, sums that don't fit, refused changes and plans that aren't applied. The random batches come back to the same records, and replace some. Another test plants faults in sound data, lets them spread, and expects to be led back to just those.

Speed is only tested, for some small changes in large families and for some large batches. Releasing is only tested too, with new programs that add the package, among them each example on this page. [test/README.md](test/README.md) says where each test is and how to run it.
