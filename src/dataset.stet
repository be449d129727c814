// The records that the package is asked about, and the calls that users make on them.

part proofs/swapping

import ./audit { Audit }
import ./batch { Batch }
import ./draft { Draft, only_follow_up, settled_is_follow_up, sound_is_settled }
import ./schema { Schema }
import ./store { Store, only_due_values_change }
import ./values { BatchError, Cell, Change, DataError, Value, Write }

pub type Dataset {
  store: Store,
  may_be_stale: Bool = false,  // Whether a record was loaded since the last writes were made.
}
  // This is what lets a change check only the values that it affects.
  claim @may_be_stale or @store.is_sound()

pub fn Dataset.new(take schema: Schema) -> Dataset { Dataset { store: Store(schema) } }

// Stores a record just as it's given, stale or not, in place of any that has the same id.
pub fn Dataset.load(edit self, table: Str, id: Str, fields: [(Text, Value)]) fails DataError {
  claim succeeds == (old @store).declares(table, fields)
  claim if fails { identical(self, old self) }
  claim if succeeds {
    every other_table: Text, other: Text {
      @store.exists(other_table, other)
        == ((other_table == table and other == id) or (old @store).exists(other_table, other))
    }
  }

  claim if succeeds {
    every at in 0..@store.columns.size {
      every other: Text {
        @store.value(at, other)
          == if other == id and @store.is_in(table, at) {
            @store.given(table, fields, at) else :null
          } else {
            (old @store).value(at, other)
          }
      }
    }
  }

  values = @store.located(table, fields)
  if @has(table, id) { @store.clear(table, id) }
  @store.put(table, id, values)
  @may_be_stale = true
}

pub fn Dataset.get(self, table: Str, id: Str, field: Str) -> Value fails DataError {
  claim if succeeds {
    @store.exists(table, id) and result == @store.value_of(Cell { table, id, field })
  }

  @store.get(table, id, field)
}

pub fn Dataset.has(self, table: Str, id: Str) -> Bool fails DataError { @store.has(table, id) }

// The ids of a table's records, in no particular order.
pub fn Dataset.ids(self, table: Str) -> List<Text> fails DataError {
  @store.check_table(table)
  @store.records[table].keys()
}

// Returns the writes that should follow a change, in dependency order, and changes nothing.
//
// It's refused while any live value is stale. Loaded records may be, so from a `load` until
// the next change is applied or a repair is made, this checks every record.
pub fn Dataset.plan(self, change: Change) -> List<Write> fails DataError {
  claim if succeeds {
    @store.allows([change]) and @store.is_follow_up([change], result)
  }

  // No change gets to freeze a stale value, or to act on a stale stage.
  claim if succeeds { @store.is_sound() }

  // Nothing else is refused, apart from a sum, and the change's own mistakes are reported first.
  claim if fails :stale(_) { not @store.is_sound() }
  claim if fails {
    @store.allows([change])
      == (fails :stale(_) or fails :not_a_number(_) or fails :sum_too_large(_))
  }

  // A sum only refuses it if no writes would do.
  claim every writes: List<Write>, after: Store {
    if @store.accepts([change], writes, after) { succeeds }
  }

  // It gives the same writes as a batch of one.
  claim succeeds == (@plan_batch([change]) succeeds)
  claim if succeeds { result == @plan_batch([change]) }

  @plan_batch([change]) catch refusal { fail refusal.error }
}

// The same, for several changes that are taken in order. There's one list of writes, worked out
// from the records as all the changes leave them, and what's only true part-way counts for nothing.
pub fn Dataset.plan_batch(self, changes: [Change]) -> List<Write> fails BatchError {
  claim if succeeds {
    @store.allows(changes) and @store.is_follow_up(changes, result)
  }

  claim if succeeds { @store.is_sound() }

  claim if fails BatchError(refusal) { @store.may_refuse(changes, refusal) }

  // If any writes would do, a sum doesn't refuse the batch, and its writes leave the same records.
  claim every writes: List<Write>, after: Store {
    if @store.accepts(changes, writes, after) {
      succeeds and @store.leads_to(changes, result, after)
    }
  }

  var batch = Batch.of(@store, changes)
  {
    if @may_be_stale { check_sound(@store) }
    spec start = batch.draft
    outcome = batch.follow_up(proof_only(changes))
    proof settled_is_follow_up(start, batch.draft, changes, outcome)
    prove every writes: List<Write>, after: Store {
      if @store.accepts(changes, writes, after) {
        outcome.unaddable.is_empty() and @store.leads_to(changes, outcome.writes, after)
      }
    } by {
      only_follow_up(start, batch.draft, changes, outcome, writes, after)
    }

    outcome.into_writes()
  } catch error {
    fail BatchError { position: none, error }
  }
}

// Fails with the first value that a repair would correct, or else as the repair would.
fn check_sound(store: Store) fails DataError {
  claim succeeds == store.is_sound()
  claim succeeds or fails :stale(_) or fails :not_a_number(_) or fails :sum_too_large(_)

  var draft = Draft(store)
  spec start = draft
  proof sound_is_settled(start)
  outcome = draft.repair()
  proof settled_is_follow_up(start, draft, none, outcome)
  if outcome.writes.first() is some(write) { fail :stale(write.cell) }
  _ = outcome.into_writes()
}

// Makes a change and the writes that `plan` proposes for it, and returns those.
pub fn Dataset.apply(edit self, change: Change) -> List<Write> fails DataError {
  claim succeeds == ((old self).plan(change) succeeds)
  claim if succeeds { result == (old self).plan(change) }
  claim if succeeds {
    (old @store).leads_to([change], result, @store) and @store.is_sound()
  }

  claim if fails { identical(self, old self) }

  // A value that's plain, or stays frozen, is just as the caller left it.
  claim if succeeds {
    every cell: Cell {
      if (old @store).exists(cell.table, cell.id) and (old @store).stays_as_given(@store, cell) {
        @store.value_of(cell)
          == (old @store).value_after([change], @store.schema.place(cell), cell.id)
      }
    }
  }

  // So is any other that ends up plain or frozen, unless it gets a last write.
  claim if succeeds {
    every cell: Cell {
      (old @store).may_write([change], @store, cell)
        or @store.value_of(cell)
          == (old @store).value_after([change], @store.schema.place(cell), cell.id)
    }
  }

  @apply_batch([change]) catch refusal { fail refusal.error }
}

// Makes a batch's changes and the writes that `plan_batch` proposes for it, and returns those.
pub fn Dataset.apply_batch(edit self, changes: [Change]) -> List<Write> fails BatchError {
  claim succeeds == ((old self).plan_batch(changes) succeeds)
  claim if succeeds { result == (old self).plan_batch(changes) }
  claim if succeeds {
    (old @store).leads_to(changes, result, @store) and @store.is_sound()
  }

  claim if fails { identical(self, old self) }
  claim if fails BatchError(refusal) { (old @store).may_refuse(changes, refusal) }

  // A value that's plain, or stays frozen, is just as the caller left it, whatever happened in
  // between, unless its record was replaced.
  claim if succeeds {
    every cell: Cell {
      if not (old @store).is_new_after(changes, cell.table, cell.id)
          and (old @store).stays_as_given(@store, cell) {
        @store.value_of(cell)
          == (old @store).value_after(changes, @store.schema.place(cell), cell.id)
      }
    }
  }

  // So is any other that ends up plain or frozen, unless it gets a last write.
  claim if succeeds {
    every cell: Cell {
      (old @store).may_write(changes, @store, cell)
        or @store.value_of(cell)
          == (old @store).value_after(changes, @store.schema.place(cell), cell.id)
    }
  }

  writes = @plan_batch(changes)
  @store.make(changes)
  @store.write(writes)
  proof only_due_values_change(old @store, changes, writes, @store)
  @may_be_stale = false
  writes
}

// Finds every live value that's stale and every live sum that can't be added up, and changes
// nothing.
pub fn Dataset.audit(self) -> Audit {
  claim result.is_right_for(@store)

  // It finds nothing after an `apply` or a `repair`, and it's only clean if nothing is stale.
  claim result.is_clean() == @store.is_sound()

  Audit.of(@store)
}

// Corrects every stale value, and returns the writes that it made, in dependency order.
pub fn Dataset.repair(edit self) -> List<Write> fails DataError {
  claim if succeeds { (old @store).is_follow_up(none, result) }
  claim if succeeds {
    (old @store).leads_to(none, result, @store) and @store.is_sound()
  }

  claim if fails { identical(self, old self) }

  // A plain or frozen value is just as it was.
  claim if succeeds {
    every cell: Cell {
      @store.is_live(cell) or @store.value_of(cell) == (old @store).value_of(cell)
    }
  }

  var draft = Draft(@store)
  spec start = draft
  outcome = draft.repair()
  proof settled_is_follow_up(start, draft, none, outcome)
  writes = outcome.into_writes()
  @store.write(writes)
  @may_be_stale = false
  writes
}
