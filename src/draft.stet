// Edits on top of the stored records, which stay as they are.

part repair, settling, proofs/draft

import ./column { Overlay }
import ./draft_spec { can_read }
import ./proofs/agreement { fits, same_verdict, unchanged_inputs_read_alike }
import ./records { RecordEdit, Records }
import ./rules { Answer, fresh_answer, is_frozen_in_draft }
import ./schema { Formula, Position, Rule, Schema, cell_at }
import ./store { Store, is_cell, is_in_write_order, lists_sum, only_due_values_change }
import ./values { Cell, Change, DataError, UnaddableSum, Value, Write }

internal type Draft {
  internal readonly store: read Store,
  internal readonly records: Records,
  internal readonly columns: List<Overlay>,
}
  claim identical(@records.stored, @store.records)
  claim @columns.size == @store.columns.size
  claim every at, column in @columns { identical(column.stored, @store.columns[at]) }

internal fn Draft.new(store: Store) -> Draft {
  claim identical(result.store, store) and result.holds(none)

  var columns = List<Overlay>()
  for column in store.columns { columns.push(Overlay(column)) }
  Draft { store, records: Records { stored: store.records }, columns }
}

internal fn Draft.put(edit self, at: Position, id: Str, take value: Value) {
  @columns[at].put(id, value)
}

internal fn Draft.note(edit self, table: Str, id: Str, record_edit: RecordEdit) {
  @records.note(table, id, record_edit)
}

// The claims are written in these terms.

internal spec fn Draft.exists(self, table: Str, id: Str) -> Bool { @records.exists(table, id) }

internal spec fn Draft.has_rule(self, at: Size, rule: Rule) -> Bool {
  @store.schema.fields.get(at) is some(field) and identical(field.rule, rule)
}

// Whether the two differ only in their values.
internal spec fn Draft.has_records_of(self, other: Draft) -> Bool {
  identical(@store, other.store) and identical(@records, other.records)
}

// Whether just the stored records exist.
internal spec fn Draft.has_stored_records(self) -> Bool {
  every table: Text, id: Text { @exists(table, id) == @store.exists(table, id) }
}

// Whether the draft has just these changes in it.
internal spec fn Draft.holds(self, batch: [Change]?) -> Bool {
  changes = batch else []
  (every table: Text, id: Text {
    @exists(table, id) == @store.exists_after(changes, table, id)
  })
    and (every table: Text, id: Text {
      @records.is_new(table, id) == @store.is_new_after(changes, table, id)
    })
    and every at, column in @columns {
      every id: Text { column.get(id) == @store.value_after(changes, at, id) }
    }
}

// Whether a Store has the same records and values as the draft.
internal spec fn Draft.shows(self, store: Store) -> Bool {
  identical(store.schema, @store.schema)
    and (every table: Text, id: Text { store.exists(table, id) == @exists(table, id) })
    and every at, column in @columns {
      every id: Text { column.get(id) == store.value(at, id) }
    }
}
