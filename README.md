# copies

An order stores its customer's name and a count of its lines, and both can drift from the truth. With this Stet package you declare which fields are copies, counts or sums of related records, and when each one freezes. Given a change, or a batch of them, it returns the follow-up writes in dependency order. Given a whole dataset, it finds the stale values, and tells original faults from inherited ones. It does no input or output, so saving the writes is up to you.

Add it to your program with `stet add PATH/TO/THIS/FOLDER local/copies`. Your program's first `stet prove` or `stet release` proves some of the package's claims again, which takes a minute or two. Commit the proofs/found/ that it writes.

```stet
import local/copies { Dataset, Field, Schema, Table }

fn main() {
  schema = Schema([
    Table("customers", [Field.plain("name")]),
    Table("orders", [
      Field.plain("status"),
      Field.link("customer", to: "customers"),
      Field.copied("name", link: "customer", source: "name")
        .frozen_at("status", [:text("shipped"), :text("delivered")]),
    ]),
  ])

  var shop = Dataset(schema)
  shop.load("customers", "7", [("name", :text("Ann Lee"))])
  for (id, status) in [("1", "shipped"), ("2", "open")] {
    shop.load("orders", id, [
      ("status", :text(status)),
      ("customer", :int(7)),
      ("name", :text("Ann Roe")),
    ])
  }

  for finding in shop.audit().findings { Console.print("{finding}") }
  _ = shop.repair()

  writes = shop.apply(:update("customers", "7", [("name", :text("Dr Lee"))]))
  for write in writes { Console.print("{write}") }
}
```

The shipped order keeps its name, so this prints:

```text
orders[2].name: "Ann Roe" -> "Ann Lee" (original)
orders[2].name: "Ann Lee" -> "Dr Lee"
```

[demo/main.stet](demo/main.stet) adds counts, sums, a copy of a copy, and a line that moves.

## Declaring fields
| Field | What it holds |
|-|-|
| `Field.plain(name)` | Whatever you set |
| `Field.link(name, to)` | The id of a parent in the table `to`. Both `:int(7)` and `:text("7")` name the record "7" |
| `Field.copied(name, link, source)` | The parent's `source`, or null if there's no such parent. Stages are an exception, as below |
| `Field.count(name, children, link)` | How many records of `children` have a `link` to this one |
| `Field.sum(name, children, link, source)` | The total of their `source`, skipping nulls |

A copy, a count or a sum can go on with any of these:
- `.frozen_at(field, stages)` freezes it while its record's `field` holds one of the stages. List the later stages too.
- `.frozen_once_set(field)` freezes it while its record's `field` isn't null.
- `.linking_to(table)` makes it a link as well, which other fields can follow.

A stage field that's declared as a link holds a listed stage whenever both spell the same id, as `:int(3)` and `:text("3")` do, whether or not that record exists. Null and Bools match only themselves. Any other stage field is compared exactly, even a copy of a link, unless that copy has `.linking_to` too.

To freeze a line's price when its *order* ships, give the line a copy of the order's status, and freeze on that. The price stays frozen if the order is deleted or isn't loaded, or the line's link is cleared. That's because a copy that a stage depends on, directly or through other fields, is itself frozen while its link names no record: it's null, a Bool or the id of a missing one. The price thaws if you reopen the order, move the line to an open one, or change the status of a line that has no order.

`Schema(tables)` fails with a `SchemaError` for an undeclared or repeated name, a count or a sum whose link is to another table, `.leaving_out` on a field that isn't a count or a sum, or a field that depends on itself through any chain of sources, links, stages and fields that leave children out. It names the fields of the circle.

A `Value` is `:null`, `:bool(…)`, `:int(…)` or `:text(…)`. Keep money in its smallest unit, such as cents. A text prints as a JSON string, with only its quotes, backslashes and control characters escaped. An id prints with the same escapes and no quotes, in errors too.

## Leaving children out
A count or a sum can go on with `.leaving_out(field, values)`, which leaves out each child while the child's `field` holds one of the values. Any field of the child will do, including a copy, a count or a sum.

```stet
var shop = Dataset(Schema([
  Table("customers", [
    Field.count("placed", children: "orders", link: "customer"),
    Field.sum("spent", children: "orders", link: "customer", source: "total")
      .leaving_out("status", [:text("cancelled"), :text("refunded")]),
  ]),
  Table("orders", [
    Field.link("customer", to: "customers"),
    Field.plain("status"),
    Field.plain("total"),
  ]),
]))

_ = shop.apply(:insert("customers", "ann", []))
_ = shop.apply(:insert("orders", "1", [("customer", :text("ann")), ("total", :int(100))]))

writes = shop.apply(:update("orders", "1", [("status", :text("cancelled"))]))
for write in writes { Console.print("{write}") }
```

Ann has still placed the cancelled order, so this prints just:

```text
customers[ann].spent: 100 -> 0
```

- **Values are compared exactly,** even in a link, so `:text("true")` isn't `:bool(true)`. You can list `:null`. An empty list leaves nothing out.
- **You can declare several,** and any one of them leaves a child out.
- **A child that's left out adds nothing.** A text or a Bool in its summed field doesn't stop the sum, and an audit doesn't list it. Its copies still follow the parent, and other counts and sums take it in.
- **Leaving a child out, or bringing it back, gives an ordinary write,** so a frozen total stays as it is. A live one that's loaded with such a child still in it is stale.
- **Warning: deleting a cancelled order can bring its lines back.** If a product's count leaves out lines by their copy of the order's status, that copy goes null with the order, unless a stage depends on it. Delete the lines too, or list `:null`.

## Using a Dataset
| Call | What it does |
|-|-|
| `load(table, id, fields)` | Stores an existing record as it is, stale or not. Records can be loaded in any order |
| `audit()` | Returns an `Audit`, and changes nothing |
| `repair()` | Corrects every stale value, and returns those writes |
| `plan(change)` | Returns the writes that should follow a change, and changes nothing |
| `apply(change)` | Makes the change and those writes, and returns the writes |
| `plan_batch(changes)`, `apply_batch(changes)` | The same, for a list of changes that are made as one |
| `get(table, id, field)`, `has(table, id)`, `ids(table)` | Read the records |

A `Change` is `:insert(table, id, fields)`, `:update(table, id, fields)` or `:delete(table, id)`. A `Write` has a `cell` (its `table`, `id` and `field`), and the values `before` and `after`. To keep a database in step, `plan` a change, save it and its writes in one transaction, and then `apply` it.

- **A value is captured as it freezes.** If it was live before the change, or its record is new, the change works it out one last time from its sources as they end up. That's an ordinary write, which live values follow. So a line that's added to a shipped order gets today's price. There's no last write if the change itself gives the field a value other than null, or for a copied stage whose link names no record. `load` and `repair` never make one.
- **So is a copied stage that's linked as it freezes.** If it was only frozen because its link named no record, it gets a last write like a live one, when the change leaves it both linked to a record and at one of its own declared stages. If it was at such a stage already, linking it writes nothing.
- **Load all the related records.** One that you leave out counts as not existing.
- **Repair after loading.** `plan` and `apply` refuse a change while any live value is stale, with a `:stale` error that names one. Loaded records with nothing stale need no repair, but from a `load` until the next `repair`, `apply` or `apply_batch`, each change or batch checks every record.

Once the records are repaired, a change only works out the values that it affects. It adjusts a count or a sum by the children that changed, even to find that it has to be refused, and only adds them all up for a new parent or a total that thaws. Copies that are frozen both before and after a change add no time to it. But deleting an order takes time for each line whose copied status that freezes, and inserting it again for each one that thaws, even if there are no writes.

A call fails with a `DataError` for an undeclared name, or a missing or duplicate record, and those are reported first. A change or a repair also fails if a sum that it has to work out meets a text or a Bool, or doesn't fit in 64 bits. If loaded records have such a sum, an audit lists it and carries on. Every repair and change is refused until you load those records again, corrected.

## Several changes as one
A batch is a list of changes, in any tables. Plan it, save its changes and then its writes in one transaction, and then apply it. With the tables of the demo, this sale freezes a total of 170:

```stet
sale: List<Change> = [
  :insert("orders", "9", [("status", :text("shipped")), ("customer", :text("ann"))]),
  :insert("lines", "tea-9", [("order", :int(9)), ("cents", :int(100))]),
  :insert("lines", "bun-9", [("order", :int(9)), ("cents", :int(70))]),
]

writes = shop.plan_batch(sale)
// Save the sale and the writes here. Once that has committed:
_ = shop.apply_batch(sale)
```

- **Changes are taken in order.** Each is checked against the records as the earlier ones leave them, and the last value given to a field counts.
- **There's one list of writes,** worked out from the records as all the changes leave them. A write's `before` is what the changes left there. What's only true part-way counts for nothing, such as a stage that's entered and left, or a parent that arrives later.
- **Freezing is judged by before and after the whole batch.** A value is captured from its sources as they end up, later changes included, unless the last value that the batch gives it isn't null.
- **Warning: a placeholder is kept.** If you insert a shipped order with a total of 0, it stays 0, whatever lines follow. Leave the field out, or give it null.
- **Warning: working out a frozen value afresh takes two batches,** one to reopen its order and one to ship it again. A batch that does both leaves the value as it was.
- **A record that's deleted and inserted again is a new one.** It keeps nothing of the old one, or of what the batch gave that one, and its values weren't frozen before. Records that link to its id are its children.

A batch is refused as a whole, with a `BatchError`, whose `error` is a `DataError`. Its `position` is that of the first change with an undeclared name or a missing or duplicate record, counting from 1, and it prints as `change 3: lines[1] doesn't exist`. If there's no such change, stale records or a sum that can't be added up in the end refuse it, and `position` is none. Stale records refuse even an empty batch.

The time grows with the batch and the values that it affects. In test/large_batches.stet, a sale of 100,000 lines took 0.3 seconds on one machine. Most batches of that size took about as long as their changes did one by one, and one that only deletes took up to twice as long.

## Reading an Audit
| Part | What it is |
|-|-|
| `findings` | Each stale value, in dependency order, with the `write` that corrects it and its `fault` |
| `origins(cell)` | The original faults that a stale cell leads back to. Each call goes through all the stale cells behind that one |
| `unaddable` | Each live sum that can't be added up from its corrected sources. It has a `cell`, and `stopped_by` has all its parts that hold a text or a Bool, or none if it's only too large. It gets no finding, and whatever reads it takes its stored value as right |
| `writes()` | Just the findings' writes |
| `is_clean()` | Whether there are no findings and no such sums |
| `frozen` | The frozen values that differ from their sources, which aren't faults |

A fault is `:inherited(cells)` if the value followed its rule, and those stale cells misled it. Otherwise it's `:original`, even if its source is stale too.

As a guide to size, test/large.stet holds 1.2 million records. On one machine an audit took 1 second, or 3 with every derived value stale, and moving a line took 10 microseconds. The whole run peaked at 1.2 GB.

## What's proved, and what's tested
The rules in the next five lists are proved for any schema and any records, within the limits that follow them. A value is *live* if it's a copy, a count or a sum that isn't frozen. What's said of a change, `plan` and `apply` is also proved of a batch as a whole, `plan_batch` and `apply_batch`. [src/soundness.stet](src/soundness.stet) and [src/audit_spec.stet](src/audit_spec.stet) define the terms exactly.

Of the writes that `plan`, `apply` and `repair` return, and of an audit's findings:
- Once the change and the writes are made, every live value agrees with its sources, in both parents of a child that moves too. An audit's findings leave out the sums that it lists as `unaddable`.
- A value that a change captures as it freezes agrees with its sources too.
- No other write is to a plain value, or to one that ends up frozen. So the package never writes a value that's at one of its declared stages both before and after a change, however a link spells that stage, unless a batch replaces its record. The same goes for any other that's frozen before and after, except a copied stage that's linked as it freezes. But if a change ends a stage, or a repair corrects a stale one, what it had frozen can be rewritten.
- No write comes before one that it depends on, and no cell is written twice.
- Each write is to a record that exists, and its `before` is what the change left there, which differs from its `after`.

Of what's stored:
- `apply` returns what `plan` does, and stores the change, those writes and nothing else. `repair` stores just its writes, and `load` just its record. A value that `get` returns is the one that's stored.
- A `load`, an `apply` or a `repair` that fails changes nothing.
- A `load` is refused just for an undeclared name. A change is refused for that, or for a missing or duplicate record, ahead of any other error.
- No change is accepted while a live value is stale or can't be added up, and a `:stale` error is only given then.
- Any other change is accepted, unless it needs a sum that can't be added up.

Of batches:
- A refusal has a position just when some change has an undeclared name, or a missing or duplicate record, going by the changes before it. It's the position of the first.
- Swapping two neighbouring changes to different records never alters whether a batch is accepted, which writes it gives, or the records afterwards. Writes that don't depend on each other may change places. [src/proofs/swapping.stet](src/proofs/swapping.stet) states this.
- A batch of one gives the same writes as that change alone.

Of leaving children out:
- Working out a count or a sum gives just what it would if the children that it leaves out weren't there, so they can't stop it from being added up. A total that's already frozen isn't worked out again. [src/proofs/absence.stet](src/proofs/absence.stet) states this.

Of an audit:
- It never returns an error. It's clean just when every live value agrees with its sources, so it always is after an `apply` or a `repair` that succeeds.
- `unaddable` has each live sum that can't be added up from its corrected sources, with the texts and Bools that stop it, and nothing else. Such a sum has no finding.
- A finding is called original just when, in the records as they're stored, its value is live and disagrees with its sources.
- An inherited fault names all the cells that misled it, as NOTES.md defines those, and no others. There's at least one, and each is an earlier finding.
- `origins` gives all the original faults that those causes lead back to, and no others. A stale cell always has one.
- `frozen` has each frozen value that differs from its corrected sources, with the value that's `kept` and the `current` one, and nothing else.

**Where the proofs stop.** They start from the rules that `Schema(tables)` makes of your declarations, and that step is only tested. They don't rule out a panic, and they say nothing about speed. What a `repair` or a `get` does when it succeeds is proved, but that it succeeds when it should is only tested.

**Checked at run time.** Each schema that's accepted is checked to have no circle. Internal lookups are checked too.

**Only tested,** by examples and by comparing random schemas and histories with a plain model:
- That a Schema's rules say what you declared, and that an empty list in `.leaving_out` alters none of them.
- That a schema is refused just when it should be, and that the circle it names is a real one.
- That a frozen value stays frozen when its stage is a copy whose parent goes missing, or whose link is cleared.
- Which error a refusal gives and which cell it names, beyond what's said above.
- That no cause, origin, frozen difference, unaddable sum or part of one is listed twice.
- `has`, `ids`, `Audit.writes`, and how values and errors are printed.

The random histories have children that are left out, texts, Bools, sums that don't fit, refused changes and plans that aren't applied. The random batches come back to the same records, and replace some. Another test plants faults in sound data, lets them spread, and expects to be led back to just those.

**Speed is tested for some small changes.** test/family_size.stet times them with 10 children and with 50,000: adding, editing, moving and leaving out a child, freezing a total, and batches that undo an edit or replace a parent. test/any_change.stet does the same for each kind of value in each field of a shop whose copies are frozen, if the change is refused or gives few writes. test/frozen_copies.stet and test/refused_sums.stet time orders of 200,000 lines, and a ledger of 50,000 entries.

**Releasing is tested** by slow/release.sh, which adds the package to ten new programs, and releases and runs each.
