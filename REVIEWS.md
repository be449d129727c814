# Reviews

The three bugs below have since been fixed, and so have two of the points for the owner: a stage that's a link, and a copied stage that's linked as it freezes. The other points stay as they are.

## 2027-01-09, after totals learned to leave children out
I found no wrong answer and no panic, and two bugs of speed.

**Tried,** from a separate program that adds the package:
- README.md's three examples.
- Odd names and ids (empty, `-0`, `007`, the least Int, control characters), a table with no fields, and sums at the edge of 64 bits.
- Cancelling, shipping and deleting orders whose lines are left out or frozen, late parents, and stale stages.
- Small changes in families of 10 and of a million. A `.leaving_out` list of 5,000 values slows an audit of a million lines from 0.2 to 11 seconds, which I don't count as a bug.

I also ran 3,000 more random histories against the tests' model, half of them of batches, and all agreed.

### Bug 1. A small change slows down with every frozen copy of what it changes
**Input.** A ledger in which each entry keeps the balance that it left:

```stet
var ledger = Dataset(Schema([
  Table("accounts", [Field.sum("balance", children: "entries", link: "account", source: "cents")]),
  Table("entries", [
    Field.link("account", to: "accounts"),
    Field.plain("cents"),
    Field.plain("posted"),
    Field.copied("balance_after", link: "account", source: "balance").frozen_once_set("posted"),
  ]),
]))

_ = ledger.apply(:insert("accounts", "1", []))
for id in 0..50_000 {
  _ = ledger.apply(:insert("entries", "{id}", [
    ("account", :int(1)),
    ("cents", :int(3)),
    ("posted", :bool(true)),
  ]))
}
```

**Right answer.** Well under a second. Each insert gives two writes, and affects no earlier entry, since those are frozen. Rule 9 in NOTES.md says that a small change takes about as long however many records there are. Without `balance_after`, the loop takes 0.05 seconds.

**What it did.** The writes are right, but a `stet build` of it took 124 seconds. It took 0.9 seconds for 5,000 entries, 3.8 for 10,000 and 16 for 20,000, so twice the entries take four times as long.

A shop shows it too. Both of these changes to repaired records give no writes:

| Change | 10 lines | A million lines |
|-|-|-|
| Set a product's price, when all its lines have shipped and frozen their copy of it | 1 µs | 196 ms |
| Delete a shipped order, whose lines keep their copy of its status | 1 µs | 266 ms |

### Bug 2. Refusing a text in a sum slows down with the size of the family
**Input.** An order whose live `total` sums the `price` of a million lines, repaired. Plan `:update("lines", "0", [("price", :text("x"))])`.

**Right answer.** The refusal, in about the time that it takes with 10 lines. That's rule 9 again, and README.md says that a change only adds up all the children for a new parent or a total that thaws.

**What it did.** It refused in 63 ms, against 1 µs with 10 lines. This one is minor, unless an import has many bad rows.

### For the owner to decide
README.md or NOTES.md allows each of these, and I saw each happen. All leave a clean audit.
1. **Should deleting a cancelled order count its lines as sold again?** With `sold` leaving out lines by their copy of the order's status, the delete writes `products[p].sold: 0 -> 1`. README.md suggests listing `:null`, but then deleting a *shipped* order writes `products[p].sold: 1 -> 0`. Neither happens if some stage depends on that copy, so adding a freeze to another field alters the count.
2. **Should a value be captured as null when its parent doesn't exist yet?** Add a line to a shipped order, for a product q that a later change inserts at 5. The line's price stays null for good, and only the audit's `frozen` list shows it.
3. **Should a copied stage miss its last write when it's linked as it freezes?** An order copies its customer's `tier`, frozen at "shipped", and another field freezes on `tier`. Give a guest order a "gold" customer and ship it, in one update. Its `tier` stays null, while a second copy that's declared the same way, but isn't a stage, gets "gold".
4. **Should cancelling a shipped order reprice it?** If the price freezes at "shipped" alone, and the product has since gone from 100 to 150, cancelling writes `lines[1].price: 100 -> 150` and `orders[1].total: 100 -> 150`. So what was paid is lost just when it's to be refunded. README.md says to list the later stages, but its examples of those don't include "cancelled" or "refunded".
5. **Should a placeholder be kept?** A shipped order that's inserted with a total of 0, in a batch with a line worth 150, keeps the 0. README.md warns of it.

## 2027-01-09, a second review of the same code
I found one bug: a program that uses the package can't be released. I found no wrong answer and no panic, and didn't try the two bugs above again.

**Tried,** from separate programs that add the package:
- Building, proving and releasing a caller.
- 10,000 random histories against a new model, written in Python from README.md and NOTES.md. Its schemas had up to 5 tables and 25 derived fields, with the same field names in several tables. The writes, the refusals, the audits and which faults were original all agreed. It didn't compare the order of writes, or the causes of a fault.
- Fields that depend on themselves, a chain and a circle of 50,000 copies, 200,000 long or similar ids, and half a million children replaced one at a time.
- A copy of a Dataset, and 2,000 inserts from tasks that share one.
- Wide schemas. Tables that a change doesn't touch still slow it: 20,000 inserts took 0.03 seconds, 1.7 beside 5,000 unrelated fields, and 15 beside 25,000. As one batch they took 0.04, so I don't count it as a bug.

### Bug 1. A program that audits, repairs, plans or applies can't be released
**Input.** With stet 20270105-b000e3838:

```sh
stet new shop tool && cd shop
rm -r test src/*
stet add PATH/TO/THIS/FOLDER local/copies
# Save README.md's first example as src/main.stet, and then:
stet release
```

**Right answer.** A release in out/. SPEC.md asks for a package that other programs import, this is README.md's own example, and a release is how a Stet program ships. The caller has no claims of its own.

**What it did.** It built nothing, every time:

```text
release: FAILED: 7 claims aren't proved (deps/local.copies/src/agreement.stet:22, deps/local.copies/src/agreement.stet:23, deps/local.copies/src/agreement.stet:48 and 4 more).
```

They're at src/agreement.stet:22, 23, 48 and 124, src/proofs/audit.stet:36 and 38, and src/audit.stet:117. `stet prove` and `stet prove --thorough` fail in the caller too. One call of `audit` is enough for all 7, and one of `repair`, `plan` or `apply` for 4. A program that only calls `load` and `has` is released.

`stet build` and `stet run` work. So do the package's own `stet prove` and `stet release`, and `stet prove deps` in the caller, so the gate doesn't show it. Running `stet prove deps` first doesn't help, nor does adding `trusted` to the package's entry. I don't know whether the fault is the package's or the toolchain's.

### For the owner to decide
I saw each of these happen. The docs allow or warn of all but the first, which they leave unclear.
1. **Should a stage that's a link depend on how its id is spelled?** Let `status` link to a table of statuses, and a line's price be `.frozen_at("status", [:int(3)])`. Set a shipped line's status to `:text("3")`, which names the same record, and the price thaws: `lines[1].price: 100 -> 150`. If it's loaded that way, an audit calls the price an original fault, and a repair overwrites it. NOTES.md says that values are compared exactly "outside links", and README.md only makes an exception for `.leaving_out`.
2. **Should a sum that can't be added up put the blame on a right value?** Load a line whose price is the text "170", its order with a total of 0, and its customer who has spent 170. The audit lists the total as unaddable, but also gives `customers[c].spent: 170 -> 0 (original)`, which a caller that saves `audit.writes()` would store. A change is then told that the records "need a repair", which is itself refused.
3. **Should `.frozen_once_set` freeze on `false` or an empty text?** A line that's inserted with `paid` false has its price frozen at once, and the audit stays clean when the product's price changes.
4. **Should `apply` notice that a plan is out of date?** Plan two inserts into an empty order, of 100 and of 70, save both plans, and then apply both. The database is told `0 -> 100` and `0 -> 70`, while the Dataset ends at 170. It only shows if the caller checks each write's `before`, or compares what `apply` returns.
5. **Should the origins of all the findings be quick to get?** One stale price misleads 20,000 lines, their product's revenue, and each line's copy of that revenue. The audit takes 0.04 seconds, but calling `origins` for each of its 40,002 findings takes 97, though each has just one. Twice the lines take four times as long.
6. **Should loading one record make the next change check them all?** A caller that loads each order as it needs it, and then adds a line, takes 39 seconds for 20,000 orders with nothing stale, against 1.9 for 5,000.
