# Notes

## Open questions about the spec
None.

## Rules that must always hold
1. A value that's at one of its declared stages both before and after a change is never written by the package, however a link spells that stage. Nor is any other that's frozen both before and after, with one exception: a copy that was only frozen by its link gets its last write, if it ends up both linked to a record and at one of its own declared stages. A repair never writes a frozen value. A copied stage doesn't end just because its link names no record.
2. After the proposed writes, every live copy, count and sum agrees with its source, in both the old and the new parent of a child that moves, and a second audit finds nothing.
3. A write never comes before a write that it depends on, so circular declarations are refused.
4. A value that only followed a wrong source is never called an original fault, and an original fault is never called inherited.
5. A change that's refused changes nothing.
6. No change is accepted while a live value is stale.
7. A small change to repaired records takes about as long, however many records, frozen copies or other children there are, even if it's refused. README.md names the changes that go through a whole family.
8. A batch is one change: each of these rules holds for it as a whole, and a batch of one gives the same writes as that change alone. A record that a batch deletes and inserts again is a new one, so its values weren't frozen before.
9. Swapping two neighbouring changes to different records never alters whether a batch is accepted, which writes it gives, or the records afterwards.
10. Working out a count or a sum gives just what it would if the children that it leaves out weren't there.
11. A program that adds the package can be proved and released, whichever calls it makes.

## Other rules
- Loading a record replaces all of any record that has its id.
- If a load or a change names a field twice, the last value counts, also in deciding whether the field gets a last write.
- A link that names no record isn't a fault in itself.
- A value is stale unless it's exactly right, so a copy of `:int(7)` that holds `:text("7")` is stale, and so is a null count.
- A caller's edit to a live derived field is undone by a follow-up write. Its edit to a frozen field stands, and live values follow it.
- Deleting a parent doesn't delete its children.
- Circles are judged between fields, so a total over a tree is circular, even if the records have no loop.
- A stage that depends on a count or a sum also depends on each field that it leaves children out by.
- A declaration that leaves out an empty list is checked like any other, but the total doesn't depend on its field.
- A copied link may name a different table from its source.
- A `:stale` error names the first finding that an audit would give. It comes before an error about a loaded sum that can't be added up.
- A value that's already correct gets no write and no finding, even if its source is stale.
- An inherited fault's causes are the stale stages, or the stale link that named no record, that made it look frozen, if there are any. Otherwise a copy blames its link if that named the wrong record, or else its source. A count or a sum blames each child that added the wrong amount to it: the child's link if that named the wrong parent, or else each field that wrongly left it out or should have left it out, or else its source.
- Swapping a batch's changes may alter which error a refusal gives.
- Names of tables and fields are printed without escapes.
- The control characters that are escaped in print are JSON's, U+0000 to U+001F.
