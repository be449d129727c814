// Works out writes on top of a dataset, without changing it.

part settling, proofs/draft

import ./affected { EditedFamilies, affected_ids, edited_families, has_edited_children }
import ./column { Overlay }
import ./draft_spec { can_read }
import ./proofs/agreement { fits, same_verdict, unchanged_inputs_read_alike }
import ./records { Records }
import ./rules {
  Answer, freezing_link_in_draft, fresh_answer, is_at_stage_in_store, is_frozen_in_draft,
}
import ./schema { Formula, Position, Rule, Schema, cell_at }
import ./store {
  Store, is_cell, is_in_write_order, is_mistake, lists_sum, one_more_change, only_due_values_change,
}
import ./totals { adjusted_totals }
import ./values { BatchError, Cell, Change, DataError, UnaddableSum, Value, Write }

internal type Draft {
  internal readonly store: read Store,
  internal readonly records: Records,
  internal readonly columns: List<Overlay>,
  internal readonly is_batch: Bool = false,  // It's for some changes, and not an audit or a repair.
  // For each derived field, the records where the last value that the changes gave it isn't null.
  internal readonly filled: Map<Position, Set<Text>> = Map(),
}
  claim identical(@records.stored, @store.records)
  claim @is_batch or @records.edits.is_empty()
  claim @columns.size == @store.columns.size
  claim every at, column in @columns { identical(column.stored, @store.columns[at]) }

internal fn Draft.new(store: Store) -> Draft {
  claim identical(result.store, store) and result.holds(none)

  var columns = List<Overlay>()
  for column in store.columns { columns.push(Overlay(column)) }
  Draft { store, records: Records { stored: store.records }, columns }
}

// The records as some changes leave them, before any follow-up writes.
internal fn Draft.of(store: Store, changes: [Change]) -> Draft fails BatchError {
  claim succeeds == store.allows(changes)
  claim if succeeds { identical(result.store, store) and result.holds(changes) }
  claim if fails BatchError { position, error } {
    position is some(number) and store.is_first_mistake(changes, number) and is_mistake(error)
  }

  var draft = Draft { ..Draft(store), is_batch: true }
  for done, change in changes {
    invariant identical(draft.store, store) and draft.holds(changes[..done])
    invariant store.allows(changes[..done])

    proof one_more_change(store, changes, done)
    draft.make(change) catch error { fail BatchError { position: done + 1, error } }
  }

  draft
}

fn Draft.make(edit self, change: Change) fails DataError {
  proved require @is_batch
  claim if succeeds {
    every at in 0..@columns.size {
      every id: Text {
        @has_set_cell(old self, at, id, @store.given_by(change, at, id))
      }
    }
  }

  match change {
    :insert(table, id, fields) => {
      if @has(table, id) { fail :duplicate_record(table, id) }
      @update(id, @store.located(table, fields))
      @records.note(table, id, :inserted)
    }
    :update(table, id, fields) => {
      if not @has(table, id) { fail :missing_record(table, id) }
      @update(id, @store.located(table, fields))
    }
    :delete(table, id) => {
      if not @has(table, id) { fail :missing_record(table, id) }
      @clear(table, id)
      @records.note(table, id, :deleted)
    }
  }
}

fn Draft.has(self, table: Str, id: Str) -> Bool fails DataError {
  @store.check_table(table)
  @records.has(table, id)
}

// With its fields cleared, a record has left its parents, and gives null to its children. It also
// leaves nothing to a record that replaces it.
fn Draft.clear(edit self, table: Str, id: Str) {
  claim identical(self, Draft { ..old self, columns: @columns, filled: @filled })
  claim every at in 0..@columns.size {
    @has_set_only_cell(old self, at, id, if @store.is_in(table, at) { :null } else { none })
  }

  positions = @store.schema.tables[table]
  for _, at in positions {
    invariant identical(self, Draft { ..old self, columns: @columns, filled: @filled })
    invariant every each in 0..@columns.size {
      @has_set_only_cell(
        old self,
        each,
        id,
        if @store.is_in(table, each) and not _rest.has(@store.schema.fields[each].name.field) {
          :null
        } else {
          none
        },
      )
    }

    @give(at, id, :null)
  }
}

fn Draft.update(edit self, id: Str, values: Map<Position, Value>) {
  claim identical(self, Draft { ..old self, columns: @columns, filled: @filled })
  claim every at in 0..@columns.size { @has_set_only_cell(old self, at, id, values.get(at)) }

  for at, value in values {
    invariant identical(self, Draft { ..old self, columns: @columns, filled: @filled })
    invariant every each in 0..@columns.size {
      @has_set_only_cell(old self, each, id, if _rest.has(each) { none } else { values.get(each) })
    }

    @give(at, id, value)
  }
}

fn Draft.give(edit self, at: Position, id: Str, value: Value) {
  claim identical(self, Draft { ..old self, columns: @columns, filled: @filled })
  claim every each in 0..@columns.size {
    @has_set_only_cell(old self, each, id, if each == at { value } else { none })
  }

  if value != @columns[at].get(id) { @columns[at].put(id, value) }
  if @store.schema.fields[at].rule is none { return }
  if value is not :null {
    @filled.get_or_insert(at, Set()).add(id)
  } else if edit @filled.get(at) is some(ids) {
    ids.swap_remove(id)
  }
}

// Whether this record's value has to be left as it is. A frozen one does, unless the batch brings
// it to its stage.
fn Draft.keeps(self, at: Position, rule: Rule, id: Str) -> Bool {
  proved require at < @columns.size and identical(@store.schema.fields[at].rule, rule)
  claim result == @is_kept(at, rule, id)

  earlier = @columns[..at]
  if not is_frozen_in_draft(rule, @records, earlier, id) { return false }
  if not @is_batch { return true }
  is_new = @records.is_new(@store.schema.fields[at].name.table, id)
  (not is_new and is_at_stage_in_store(@store, rule, id))
    or (@filled.get(at) is some(ids) and ids.has(id))
    or freezing_link_in_draft(rule, @records, earlier, id) is not none
}

// The records whose value has to be worked out. A batch begins with nothing stale, so it only
// needs those that its edits affect.
fn Draft.ids_to_check(self, at: Position, rule: Rule, families: EditedFamilies) -> List<Text> {
  proved require at < @columns.size and identical(@store.schema.fields[at].rule, rule)
  proved require not @is_batch or @store.is_sound()
  proved require not @is_batch or has_edited_children(families, rule.formula, @columns[..at])
  claim every id in result {
    @exists(@store.schema.fields[at].name.table, id) and not @is_kept(at, rule, id)
  }

  // Whatever is left out is right already.
  claim every id: Text {
    if @exists(@store.schema.fields[at].name.table, id) { result.has(id) or @is_settled(at, id) }
  }

  table = @store.schema.fields[at].name.table
  var ids = if @is_batch {
    var touched = affected_ids(self, at, rule, families)
    touched.extend(@records.edited_ids(table))
    touched.into_list()
  } else {
    @store.records[table].keys()
  }

  spec candidates = ids
  ids.retain(id => @records.has(table, id) and not @keeps(at, rule, id))

  // A record that's left out is kept, or else it was stored before the change, and either stays at
  // its stage or reads nothing that has changed.
  prove every id: Text {
    if @exists(table, id) and candidates.has(id) { ids.has(id) or @is_kept(at, rule, id) }
  }

  prove every id: Text {
    if @exists(table, id) and not candidates.has(id) {
      @store.is_sound()
        and @store.exists(table, id)
        and not @records.is_new(table, id)
        and not @columns[at].is_edited(id)
        and draft_spec.can_skip(@store, rule, @records, @columns[..at], id)
    }
  }

  prove every id: Text {
    if @store.obeys_rule(at, id)
        and not @records.is_new(table, id)
        and not @columns[at].is_edited(id)
        and draft_spec.can_skip(@store, rule, @records, @columns[..at], id) {
      @is_settled(at, id)
    }
  } by {
    skipped_stays_right(self, at, rule, id)
  }

  ids
}

// The claims are written in these terms.

internal spec fn Draft.exists(self, table: Str, id: Str) -> Bool { @records.exists(table, id) }

// Whether the draft has just these changes in it.
internal spec fn Draft.holds(self, batch: [Change]?) -> Bool {
  changes = batch else []
  @is_batch == (batch is not none)
    and (every table: Text, id: Text {
      @exists(table, id) == @store.exists_after(changes, table, id)
    })
    and (every table: Text, id: Text {
      @records.is_new(table, id) == @store.is_new_after(changes, table, id)
    })
    and (every at, field in @store.schema.fields {
      every id: Text {
        if field.rule is not none { @is_filled(at, id) == @store.fills(changes, at, id) }
      }
    })
    and every at, column in @columns {
      every id: Text { column.get(id) == @store.value_after(changes, at, id) }
    }
}

// Whether the field `at` is as it was `before`, except that this record got the value, if any.
spec fn Draft.has_set_only_cell(self, before: Draft, at: Size, id: Str, given: Value?) -> Bool {
  at < @columns.size and at < before.columns.size and every other: Text {
    @has_set_cell(before, at, other, if other == id { given } else { none })
  }
}

// Whether this record's field `at` got the value, if any, and is otherwise as it was `before`.
spec fn Draft.has_set_cell(self, before: Draft, at: Size, id: Str, given: Value?) -> Bool {
  at < @columns.size
    and at < before.columns.size
    and if given is some(value) {
      @columns[at].get(id) == value
        and if @store.schema.fields[at].rule is not none { @is_filled(at, id) == (value != :null) }
    } else {
      @columns[at].get(id) == before.columns[at].get(id)
        and @is_filled(at, id) == before.is_filled(at, id)
    }
}

// Whether a Store has the same records and values as the draft.
internal spec fn Draft.shows(self, store: Store) -> Bool {
  identical(store.schema, @store.schema)
    and (every table: Text, id: Text { store.exists(table, id) == @exists(table, id) })
    and every at, column in @columns {
      every id: Text { column.get(id) == store.value(at, id) }
    }
}

spec fn Draft.is_filled(self, at: Position, id: Str) -> Bool {
  @filled.get(at) is some(ids) and ids.has(id)
}
