// The order of changes to different records doesn't matter. Nothing calls this: it's only proved.

part of dataset

// Applies both batches to copies of a dataset, and compares all that they do.
pub fn swapping_alters_nothing(
  dataset: Dataset,
  batch: [Change],
  swapped: [Change],
  at: Size,
) -> ProofOnly<Bool> {
  proved require is_swap(batch, swapped, at)
  claim result

  proof swap_is_alike(dataset.store, batch, swapped, at)
  var one = copy dataset, other = copy dataset
  writes: List<Write>? = one.apply_batch(batch) catch _ { none }
  other_writes: List<Write>? = other.apply_batch(swapped) catch _ { none }

  if writes is some(made) {
    proof accepted_alike(dataset.store, batch, swapped, made, one.store)
  }

  if other_writes is some(made) {
    proof accepted_alike(dataset.store, swapped, batch, made, other.store)
  }

  if writes is some(made) and other_writes is some(other_made) {
    proof writes_are_differences(dataset.store, batch, made, one.store)
    proof writes_are_differences(dataset.store, swapped, other_made, one.store)
  }

  proof_only(
    (writes is none) == (other_writes is none)
      and (every write: Write {
        (writes else []).has(write) == (other_writes else []).has(write)
      })
      and every cell: Cell {
        one.store.exists(cell.table, cell.id) == other.store.exists(cell.table, cell.id)
          and one.store.value_of(cell) == other.store.value_of(cell)
      }
  )
}

// Whether the changes `at` and `at + 1` are to different records, and have changed places.
spec fn is_swap(batch: [Change], swapped: [Change], at: Size) -> Bool {
  at + 1 < batch.size
    and swapped.size == batch.size
    and swapped[at] == batch[at + 1]
    and swapped[at + 1] == batch[at]
    and (every other in 0..batch.size {
      other == at or other == at + 1 or swapped[other] == batch[other]
    })
    and are_apart(batch[at], batch[at + 1])
}

spec fn are_apart(first: Change, second: Change) -> Bool {
  (:insert(table, id, _) | :update(table, id, _) | :delete(table, id)) = first
  (:insert(its_table, its_id, _) | :update(its_table, its_id, _) | :delete(its_table, its_id)) =
    second
  table != its_table or id != its_id
}

// Whether two batches are the same in all that the claims ask about a batch.
spec fn are_alike(store: Store, batch: [Change], other: [Change]) -> Bool {
  store.allows(batch) == store.allows(other)
    and (every table: Text, id: Text {
      store.exists_after(batch, table, id) == store.exists_after(other, table, id)
        and store.is_new_after(batch, table, id) == store.is_new_after(other, table, id)
    })
    and every at: Size, id: Text {
      store.last_given(batch, at, id) == store.last_given(other, at, id)
    }
}

proof fn swap_is_alike(store: Store, batch: [Change], swapped: [Change], at: Size) {
  require is_swap(batch, swapped, at)
  claim are_alike(store, batch, swapped)
  decreases batch.size

  end = batch.size - 1
  if at + 1 < end {
    swap_is_alike(store, batch[..end], swapped[..end], at)
  } else {
    prove batch[..end][..at] == swapped[..end][..at]
  }
}

proof fn accepted_alike(
  store: Store,
  batch: [Change],
  other: [Change],
  writes: [Write],
  after: Store,
) {
  require are_alike(store, batch, other) and store.accepts(batch, writes, after)
  claim store.accepts(other, writes, after)
}

// So the records that a batch leaves say which writes it gave.
proof fn writes_are_differences(store: Store, batch: [Change], writes: [Write], after: Store) {
  require store.are_due(batch, writes) and store.leads_to(batch, writes, after)
  claim every write: Write {
    writes.has(write)
      == (store.is_replaced_by(batch, write) and write.after == after.value_of(write.cell))
  }
}
