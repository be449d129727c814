// Lemmas about the terms of soundness.stet.

part of store

// Follow-up writes leave every other value as the changes left it.
internal proof fn only_due_values_change(
  store: Store,
  batch: [Change]?,
  writes: [Write],
  after: Store,
) {
  require store.is_follow_up(batch, writes) and store.leads_to(batch, writes, after)
  claim every cell: Cell {
    store.may_write(batch, after, cell)
      or after.value_of(cell) == store.value_after(batch else [], store.schema.place(cell), cell.id)
  } by {
    prove every write in writes {
      if is_cell(write.cell, store.schema, store.schema.place(cell), cell.id) {
        store.may_write(batch, after, cell)
      }
    }
  }
}

// What the next change adds to the ones before it.
internal proof fn one_more_change(store: Store, changes: [Change], done: Size) {
  require done < changes.size

  spec earlier = changes[..done]
  spec all = changes[..done + 1]
  claim all.last() == changes[done] and all[..all.size - 1] == earlier
  claim if store.allows(changes) { store.allows(all) }
}
