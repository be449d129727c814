# Reviews

## 2027-01-09, after totals learned to leave children out
I found no wrong answer and no panic, and two bugs of speed.

**Tried,** from a separate program that adds the package:
- README.md's three examples.
- Odd names and ids (empty, `-0`, `007`, the least Int, control characters), a table with no fields, and sums at the edge of 64 bits.
- Cancelling, shipping and deleting orders whose lines are left out or frozen, late parents, and stale stages.
- Small changes in families of 10 and of a million. A `.leaving_out` list of 5,000 values slows an audit of a million lines from 0.2 to 11 seconds, which I don't count as a bug.

I also ran 3,000 more random histories against the tests' model, half of them of batches, and all agreed.

### Bug 1. A small change slows down with every frozen copy of what it changes
**Input.** A ledger in which each entry keeps the balance that it left:

```stet
var ledger = Dataset(Schema([
  Table("accounts", [Field.sum("balance", children: "entries", link: "account", source: "cents")]),
  Table("entries", [
    Field.link("account", to: "accounts"),
    Field.plain("cents"),
    Field.plain("posted"),
    Field.copied("balance_after", link: "account", source: "balance").frozen_once_set("posted"),
  ]),
]))

_ = ledger.apply(:insert("accounts", "1", []))
for id in 0..50_000 {
  _ = ledger.apply(:insert("entries", "{id}", [
    ("account", :int(1)),
    ("cents", :int(3)),
    ("posted", :bool(true)),
  ]))
}
```

**Right answer.** Well under a second. Each insert gives two writes, and affects no earlier entry, since those are frozen. Rule 9 in NOTES.md says that a small change takes about as long however many records there are. Without `balance_after`, the loop takes 0.05 seconds.

**What it did.** The writes are right, but a `stet build` of it took 124 seconds. It took 0.9 seconds for 5,000 entries, 3.8 for 10,000 and 16 for 20,000, so twice the entries take four times as long.

A shop shows it too. Both of these changes to repaired records give no writes:

| Change | 10 lines | A million lines |
|-|-|-|
| Set a product's price, when all its lines have shipped and frozen their copy of it | 1 µs | 196 ms |
| Delete a shipped order, whose lines keep their copy of its status | 1 µs | 266 ms |

### Bug 2. Refusing a text in a sum slows down with the size of the family
**Input.** An order whose live `total` sums the `price` of a million lines, repaired. Plan `:update("lines", "0", [("price", :text("x"))])`.

**Right answer.** The refusal, in about the time that it takes with 10 lines. That's rule 9 again, and README.md says that a change only adds up all the children for a new parent or a total that thaws.

**What it did.** It refused in 63 ms, against 1 µs with 10 lines. This one is minor, unless an import has many bad rows.

### For the owner to decide
README.md or NOTES.md allows each of these, and I saw each happen. All leave a clean audit.
1. **Should deleting a cancelled order count its lines as sold again?** With `sold` leaving out lines by their copy of the order's status, the delete writes `products[p].sold: 0 -> 1`. README.md suggests listing `:null`, but then deleting a *shipped* order writes `products[p].sold: 1 -> 0`. Neither happens if some stage depends on that copy, so adding a freeze to another field alters the count.
2. **Should a value be captured as null when its parent doesn't exist yet?** Add a line to a shipped order, for a product q that a later change inserts at 5. The line's price stays null for good, and only the audit's `frozen` list shows it.
3. **Should a copied stage miss its last write when it's linked as it freezes?** An order copies its customer's `tier`, frozen at "shipped", and another field freezes on `tier`. Give a guest order a "gold" customer and ship it, in one update. Its `tier` stays null, while a second copy that's declared the same way, but isn't a stage, gets "gold".
4. **Should cancelling a shipped order reprice it?** If the price freezes at "shipped" alone, and the product has since gone from 100 to 150, cancelling writes `lines[1].price: 100 -> 150` and `orders[1].total: 100 -> 150`. So what was paid is lost just when it's to be refunded. README.md says to list the later stages, but its examples of those don't include "cancelled" or "refunded".
5. **Should a placeholder be kept?** A shipped order that's inserted with a total of 0, in a batch with a line worth 150, keeps the 0. README.md warns of it.
