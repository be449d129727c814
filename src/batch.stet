// Takes in a batch's changes, and checks each against the ones before it.

part follow_up

import ./affected { EditedFamilies, affected_ids, edited_families, has_edited_children }
import ./draft { Draft, Outcome, settles_before, settles_to, skipped_stays_right }
import ./draft_spec
import ./records { RecordEdit }
import ./rules { freezing_link_in_draft, is_at_stage_in_store, is_frozen_in_draft }
import ./schema { Position, Rule }
import ./store { Store, is_mistake, one_more_change }
import ./totals { adjusted_totals }
import ./values { BatchError, Change, DataError, Value }

internal type Batch {
  internal readonly draft: Draft,
  // For each derived field, the records where the last value that the changes gave it isn't null.
  filled: Map<Position, Set<Text>> = Map(),
}

// The records as some changes leave them, before any follow-up writes.
internal fn Batch.of(store: Store, changes: [Change]) -> Batch fails BatchError {
  claim succeeds == store.allows(changes)
  claim if succeeds {
    identical(result.draft.store, store) and result.holds(changes)
  }

  claim if fails BatchError { position, error } {
    position is some(number) and store.is_first_mistake(changes, number) and is_mistake(error)
  }

  var batch = Batch { draft: Draft(store) }
  for done, change in changes {
    invariant identical(batch.draft.store, store) and batch.holds(changes[..done])
    invariant store.allows(changes[..done])

    proof one_more_change(store, changes, done)
    prove batch.allows(change) == store.allows_next(changes[..done], change)
    batch.make(change) catch error { fail BatchError { position: done + 1, error } }
  }

  batch
}

fn Batch.make(edit self, change: Change) fails DataError {
  claim identical(@draft.store, old @draft.store)
  claim succeeds == (old self).allows(change)
  claim if fails DataError(error) { is_mistake(error) }
  claim if succeeds {
    every table: Text, id: Text {
      @draft.records.edit_of(table, id)
        == (edit_by(change, table, id) else (old @draft.records).edit_of(table, id))
    }
  }

  claim if succeeds {
    every at in 0..@draft.columns.size {
      every id: Text {
        @has_set_cell(old self, at, id, @draft.store.given_by(change, at, id))
      }
    }
  }

  match change {
    :insert(table, id, fields) => {
      if @has(table, id) { fail :duplicate_record(table, id) }
      @update(id, @draft.store.located(table, fields))
      @draft.note(table, id, :inserted)
    }
    :update(table, id, fields) => {
      if not @has(table, id) { fail :missing_record(table, id) }
      @update(id, @draft.store.located(table, fields))
    }
    :delete(table, id) => {
      if not @has(table, id) { fail :missing_record(table, id) }
      @clear(table, id)
      @draft.note(table, id, :deleted)
    }
  }
}

fn Batch.has(self, table: Str, id: Str) -> Bool fails DataError {
  @draft.store.check_table(table)
  @draft.records.has(table, id)
}

// With its fields cleared, a record has left its parents, and gives null to its children. It also
// leaves nothing to a record that replaces it.
fn Batch.clear(edit self, table: Str, id: Str) {
  claim @draft.has_records_of(old @draft)
  claim every at in 0..@draft.columns.size {
    @has_set_only_cell(old self, at, id, if @draft.store.is_in(table, at) { :null } else { none })
  }

  positions = @draft.store.schema.tables[table]
  for _, at in positions {
    invariant @draft.has_records_of(old @draft)
    invariant every each in 0..@draft.columns.size {
      @has_set_only_cell(
        old self,
        each,
        id,
        if @draft.store.is_in(table, each)
            and not _rest.has(@draft.store.schema.fields[each].name.field) {
          :null
        } else {
          none
        },
      )
    }

    @give(at, id, :null)
  }
}

fn Batch.update(edit self, id: Str, values: Map<Position, Value>) {
  claim @draft.has_records_of(old @draft)
  claim every at in 0..@draft.columns.size { @has_set_only_cell(old self, at, id, values.get(at)) }

  for at, value in values {
    invariant every each in 0..@draft.columns.size {
      @has_set_only_cell(old self, each, id, if _rest.has(each) { none } else { values.get(each) })
    }

    @give(at, id, value)
  }
}

fn Batch.give(edit self, at: Position, id: Str, value: Value) {
  claim @draft.has_records_of(old @draft)
  claim every each in 0..@draft.columns.size {
    @has_set_only_cell(old self, each, id, if each == at { value } else { none })
  }

  if value != @draft.columns[at].get(id) { @draft.put(at, id, value) }
  if @draft.store.schema.fields[at].rule is none { return }
  if value is not :null {
    @filled.get_or_insert(at, Set()).add(id)
  } else if edit @filled.get(at) is some(ids) {
    ids.swap_remove(id)
  }
}

// The claims are written in these terms.

// Whether the batch has just these changes in it.
internal spec fn Batch.holds(self, changes: [Change]) -> Bool {
  @draft.holds(changes) and @is_filled_by(changes)
}

// Whether `filled` is right for these changes.
spec fn Batch.is_filled_by(self, changes: [Change]) -> Bool {
  every at, field in @draft.store.schema.fields {
    every id: Text {
      if field.rule is not none { @is_filled(at, id) == @draft.store.fills(changes, at, id) }
    }
  }
}

spec fn Batch.is_filled(self, at: Position, id: Str) -> Bool {
  @filled.get(at) is some(ids) and ids.has(id)
}

// Whether this record's field `at` got the value, if any, and is otherwise as it was `before`.
spec fn Batch.has_set_cell(self, before: Batch, at: Size, id: Str, given: Value?) -> Bool {
  at < @draft.columns.size
    and at < before.draft.columns.size
    and if given is some(value) {
      @draft.columns[at].get(id) == value
        and if @draft.store.schema.fields[at].rule is not none {
          @is_filled(at, id) == (value != :null)
        }
    } else {
      @draft.columns[at].get(id) == before.draft.columns[at].get(id)
        and @is_filled(at, id) == before.is_filled(at, id)
    }
}

// Whether the field `at` is as it was `before`, except that this record got the value, if any.
spec fn Batch.has_set_only_cell(self, before: Batch, at: Size, id: Str, given: Value?) -> Bool {
  at < @draft.columns.size and at < before.draft.columns.size and every other: Text {
    @has_set_cell(before, at, other, if other == id { given } else { none })
  }
}

spec fn Batch.allows(self, change: Change) -> Bool {
  match change {
    :insert(table, id, fields) =>
      @draft.store.declares(table, fields) and not @draft.exists(table, id)
    :update(table, id, fields) => @draft.store.declares(table, fields) and @draft.exists(table, id)
    :delete(table, id) => @draft.store.declares(table, []) and @draft.exists(table, id)
  }
}

spec fn edit_by(change: Change, table: Str, id: Str) -> RecordEdit? {
  match change {
    :insert(its_table, its_id, _) if its_table == table and its_id == id => :inserted
    :delete(its_table, its_id) if its_table == table and its_id == id => :deleted
    else => none
  }
}
