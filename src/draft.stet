// Works out writes on top of a dataset, without changing it.

part proofs/draft

import ./agreement { same_verdict, untouched_reads_alike }
import ./column { Overlay, named_id }
import ./records { RecordName, Records }
import ./rules {
  affected, agrees, amount, at_frozen_stage, can_read, derive, is_untouched, is_frozen,
}
import ./schema { Formula, Position, Rule, Schema }
import ./store { Store, is_cell, is_in_write_order, lists_sum }
import ./totals { adjusted_totals }
import ./values { Cell, Change, DataError, UnaddableSum, Value, Write }

internal type Draft {
  internal readonly store: read Store,
  internal readonly records: Records,
  internal readonly columns: List<Overlay>,
}
  claim identical(@records.stored, @store.records)
  claim @columns.size == @store.columns.size
  claim every at, column in @columns { identical(column.stored, @store.columns[at]) }

// Which values to check. Those that the edits affect are enough if nothing stored is stale.
internal type Scope = everything | affected

// The writes that a draft needs, and the sums that no write can put right.
internal data Outcome { writes: List<Write> = [], unaddable: List<UnaddableSum> = [] }

// The writes, unless a sum would be left wrong.
internal fn Outcome.into_writes(take self) -> List<Write> fails DataError {
  sum = @unaddable.first() else return @writes
  if sum.stopped_by.first() is some(part) { fail :not_a_number(part) }
  fail :sum_too_large(sum.cell)
}

internal fn Draft.new(store: Store) -> Draft {
  claim identical(result.store, store) and result.holds(none)

  var columns = List<Overlay>()
  for column in store.columns { columns.push(Overlay(column)) }
  Draft { store, records: Records { stored: store.records }, columns }
}

// The records as a change leaves them, before any follow-up writes.
internal fn Draft.of(store: Store, change: Change) -> Draft fails DataError {
  claim succeeds == store.allows(change)
  claim if succeeds { identical(result.store, store) and result.holds(change) }

  var draft = Draft(store)
  match change {
    :insert(table, id, fields) => {
      if store.has(table, id) { fail :duplicate_record(table, id) }
      draft.records.inserted = RecordName { table, id }
      draft.update(id, store.located(table, fields))
    }
    :update(table, id, fields) => {
      store.check_exists(table, id)
      draft.update(id, store.located(table, fields))
    }
    :delete(table, id) => {
      store.check_exists(table, id)
      draft.records.deleted = RecordName { table, id }
      draft.clear(table, id)
    }
  }

  draft
}

// With its fields cleared, a record has left its parents, and gives null to its children.
fn Draft.clear(edit self, table: Str, id: Str) {
  claim identical(self, Draft { ..old self, columns: @columns })
  claim every at in 0..@columns.size {
    every other: Text {
      @columns[at].get(other)
        == if other == id and @store.is_in(table, at) {
          :null
        } else {
          (old @columns)[at].get(other)
        }
    }
  }

  positions = @store.schema.tables[table]
  for _, at in positions {
    invariant every each in 0..@columns.size {
      every other: Text {
        @columns[each].get(other)
          == if other == id
              and @store.is_in(table, each)
              and not _rest.has(@store.schema.fields[each].name.field) {
                :null
              } else {
                (old @columns)[each].get(other)
              }
      }
    }

    @columns[at].put(id, :null)
  }
}

fn Draft.update(edit self, id: Str, values: Map<Position, Value>) {
  claim identical(self, Draft { ..old self, columns: @columns })
  claim every at in 0..@columns.size {
    every other: Text {
      @columns[at].get(other)
        == if other == id and values.get(at) is some(value) {
          value
        } else {
          (old @columns)[at].get(other)
        }
    }
  }

  for at, value in values {
    invariant every each in 0..@columns.size {
      every other: Text {
        @columns[each].get(other)
          == if other == id and not _rest.has(each) and values.get(each) is some(given) {
            given
          } else {
            (old @columns)[each].get(other)
          }
      }
    }

    if value != @columns[at].get(id) { @columns[at].put(id, value) }
  }
}

fn Draft.ids_to_check(self, at: Position, rule: Rule, scope: Scope) -> List<Text> {
  proved require at < @columns.size and identical(@store.schema.fields[at].rule, rule)
  claim every id in result { @exists(@store.schema.fields[at].name.table, id) }

  // Whatever is left out is right already.
  claim if @can_trust(scope) {
    every id: Text {
      if @exists(@store.schema.fields[at].name.table, id) {
        result.has(id) or is_settled_at(@store.schema, @records, @columns, at, id)
      }
    }
  }

  table = @store.schema.fields[at].name.table
  var ids = match scope {
    :everything => @store.records[table].keys()
    :affected => affected(rule, @records, @columns, @columns[at]).into_list()
  }

  if @records.inserted is some(record) and record.table == table { ids.push_unique(record.id) }
  spec candidates = ids
  ids.retain(id => @records.has(table, id))

  // A record that's left out was stored before the change, and nothing that it reads was edited.
  prove every id: Text {
    if @exists(table, id) and candidates.has(id) { ids.has(id) }
  }

  prove every id: Text {
    if @exists(table, id) and not candidates.has(id) {
      scope is :affected
        and @store.exists(table, id)
        and not @columns[at].is_edited(id)
        and is_untouched(rule, @records, @columns, id)
    }
  }

  prove if @store.is_sound() {
    every id: Text {
      if @store.exists(table, id) { @store.follows_rule(at, id) }
    }
  }

  prove every id: Text {
    if @store.follows_rule(at, id)
        and not @columns[at].is_edited(id)
        and is_untouched(rule, @records, @columns, id) {
      is_settled_at(@store.schema, @records, @columns, at, id)
    }
  } by {
    untouched_stays_right(self, at, rule, id)
  }

  ids
}

// Brings live values into agreement with their sources. One pass is enough, because a field only
// reads those before it. A sum that can't be added up is left as it is, for later fields to read.
internal fn Draft.settle(edit self, scope: Scope) -> Outcome {
  proved require @can_trust(scope)
  claim identical(self, Draft { ..old self, columns: @columns })

  // Each write is to a live value, and is right for the sources and stages as they end up.
  claim every write in result.writes {
    is_due_at(write, @store.schema, @records, @columns, @store.schema.place(write.cell))
  }

  claim every write in result.writes { (old self).is_replaced_by(write) }
  claim is_in_field_order(@store.schema, result.writes)

  // Nothing else changes.
  claim has_only_writes(@store.schema, old @columns, @columns, result.writes)

  // No live value is left stale, but for the listed sums. Those have no right value, even with
  // their sources corrected.
  claim @is_settled_before(@columns.size, result.unaddable)
  claim every sum in result.unaddable {
    is_stuck_at(sum, @store.schema, @records, @columns, @store.schema.place(sum.cell))
  }

  // What's right already needs no writes.
  claim if (old self).is_settled_before(@columns.size, []) {
    result.writes.is_empty() and result.unaddable.is_empty()
  }

  var writes = List<Write>(), unaddable = List<UnaddableSum>()
  for at, field in @store.schema.fields {
    invariant identical(self, Draft { ..old self, columns: @columns })
    invariant every write in writes {
      @store.schema.place(write.cell) < at
        and is_due_at(write, @store.schema, @records, @columns, @store.schema.place(write.cell))
    }

    invariant every sum in unaddable {
      @store.schema.place(sum.cell) < at
        and is_stuck_at(sum, @store.schema, @records, @columns, @store.schema.place(sum.cell))
    }

    invariant every write in writes { (old self).is_replaced_by(write) }
    invariant is_in_field_order(@store.schema, writes)
    invariant has_only_writes(@store.schema, old @columns, @columns, writes)
    invariant every later in at..@columns.size { identical(@columns[later], (old @columns)[later]) }
    invariant @is_settled_before(at, unaddable)
    invariant if (old self).is_settled_before(@columns.size, []) {
      writes.is_empty() and unaddable.is_empty() and identical(self, old self)
    }

    rule = field.rule else continue
    ids = @ids_to_check(at, rule, scope)
    totals: Map<Text, Int> = match scope {
      :everything => Map()
      :affected => adjusted_totals(@store, rule, @columns[..at], ids)
    }

    spec before = @columns
    outcome =
      settle_field(@store.schema, rule, @records, @columns[..at], edit @columns[at], ids, totals)

    // The earlier fields stay settled, since neither they nor their inputs were touched.
    prove every done in 0..=at { identical(@columns[..done], before[..done]) }
    prove every done in 0..at { identical(@columns[done], before[done]) }
    prove every write in outcome.writes {
      @store.schema.place(write.cell) == at
        and is_due_at(write, @store.schema, @records, @columns, at)
    }

    writes.append(outcome.writes)
    unaddable.append(outcome.unaddable)
  }

  Outcome { writes, unaddable }
}

// Corrects these records' live values in `column`, which comes just after the `earlier` ones.
fn settle_field(
  schema: Schema,
  rule: Rule,
  records: Records,
  earlier: [Overlay],
  edit column: Overlay,
  ids: [Text],
  totals: Map<Text, Int>,  // Counts or sums that are already worked out.
) -> Outcome {
  proved require can_read(rule.formula, earlier)
  proved require every id: Text {
    if totals.get(id) is some(total) { agrees(rule.formula, earlier, id, :int(total)) }
  }

  claim identical(column.stored, old column.stored)
  claim every id: Text {
    if at_frozen_stage(rule, records, earlier, id) { column.get(id) == (old column).get(id) }
  }

  claim every id in ids {
    is_settled(rule, records, earlier, column, id)
      or lists_sum(result.unaddable, schema, earlier.size, id)
  }

  claim every write in result.writes { is_due(write, schema, rule, records, earlier, column) }
  claim every id: Text {
    column.get(id) == (old column).get(id) or any write in result.writes { write.cell.id == id }
  }

  claim every write in result.writes {
    ids.has(write.cell.id)
      and write.before == (old column).get(write.cell.id)
      and write.before != write.after
  }

  claim result.writes.all_distinct(write => write.cell.id)
  claim if every id in ids { is_settled(rule, records, earlier, old column, id) } {
    result.writes.is_empty() and result.unaddable.is_empty() and identical(column, old column)
  }

  claim every sum in result.unaddable {
    ids.has(sum.cell.id) and is_stuck(sum, schema, rule, records, earlier)
  }

  var writes = List<Write>(), unaddable = List<UnaddableSum>()
  for id in ids {
    invariant every write in writes { is_due(write, schema, rule, records, earlier, column) }

    if is_frozen(rule, records, earlier, id) { continue }
    derived: Value? = if totals.get(id) is some(total) {
      :int(total)
    } else {
      derive(rule.formula, earlier, id)
    }

    after = derived else {
      stopped_by = non_numbers(schema, rule.formula, earlier, id)
      unaddable.push(UnaddableSum { cell: cell_at(schema, earlier.size, id), stopped_by })
      continue
    }

    before = column.get(id)
    if before == after { continue }
    column.put(id, after)
    writes.push(Write { cell: cell_at(schema, earlier.size, id), before, after })
  }

  Outcome { writes, unaddable }
}

// The parts of this record's sum that hold a text or a Bool.
fn non_numbers(schema: Schema, formula: Formula, columns: [Overlay], id: Str) -> List<Cell> {
  proved require can_read(formula, columns)
  claim lists_non_numbers(result, schema, formula, columns, id)

  :sum(link, source) = formula else panic("only a sum can have no value")
  var cells = List<Cell>()
  for child in columns[link].children(id) {
    if amount(columns[source].get(child)) is none { cells.push(cell_at(schema, source, child)) }
  }

  cells
}

internal fn cell_at(schema: Schema, at: Position, id: Str) -> Cell {
  claim every cell: Cell {
    (cell == result) == (schema.place(cell) == at and cell.id == id)
  }

  name = schema.fields[at].name
  Cell(name.table, id, name.field)
}

// The claims are written in these terms.

internal spec fn Draft.exists(self, table: Str, id: Str) -> Bool { @records.exists(table, id) }

// Whether the draft has just this change in it.
internal spec fn Draft.holds(self, change: Change?) -> Bool {
  (every table: Text, id: Text { @exists(table, id) == @store.exists_after(change, table, id) })
    and every at, column in @columns {
      every id: Text { column.get(id) == @store.value_after(change, at, id) }
    }
}

// Whether a Store has the same records and values as the draft.
internal spec fn Draft.shows(self, store: Store) -> Bool {
  identical(store.schema, @store.schema)
    and (every table: Text, id: Text { store.exists(table, id) == @exists(table, id) })
    and every at, column in @columns {
      every id: Text { column.get(id) == store.value(at, id) }
    }
}

spec fn Draft.can_trust(self, scope: Scope) -> Bool { scope is :everything or @store.is_sound() }

spec fn Draft.is_settled_before(self, end: Int, unaddable: [UnaddableSum]) -> Bool {
  every at, field in @store.schema.fields {
    every id: Text {
      if at < end and @exists(field.name.table, id) {
        is_settled_at(@store.schema, @records, @columns, at, id)
          or lists_sum(unaddable, @store.schema, at, id)
      }
    }
  }
}

spec fn is_stuck_at(
  sum: UnaddableSum,
  schema: Schema,
  records: Records,
  columns: [Overlay],
  at: Size,
) -> Bool {
  field = schema.fields.get(at) else return false
  rule = field.rule else return false
  at < columns.size
    and records.exists(sum.cell.table, sum.cell.id)
    and is_stuck(sum, schema, rule, records, columns[..at])
}

// Whether it's a live sum that has no right value, in the field just after the `earlier` ones.
spec fn is_stuck(
  sum: UnaddableSum,
  schema: Schema,
  rule: Rule,
  records: Records,
  earlier: [Overlay],
) -> Bool {
  schema.place(sum.cell) == earlier.size
    and not at_frozen_stage(rule, records, earlier, sum.cell.id)
    and (every value: Value { not agrees(rule.formula, earlier, sum.cell.id, value) })
    and lists_non_numbers(sum.stopped_by, schema, rule.formula, earlier, sum.cell.id)
}

spec fn lists_non_numbers(
  cells: [Cell],
  schema: Schema,
  formula: Formula,
  columns: [Overlay],
  id: Str,
) -> Bool {
  formula is :sum(link, source)
    and link < columns.size
    and source < columns.size
    and every cell: Cell {
      cells.has(cell)
        == (schema.place(cell) == source
          and named_id(columns[link].get(cell.id)) == id
          and columns[source].get(cell.id) is :text(_) | :bool(_))
    }
}

// Whether a write is to a record that exists, and replaces what that holds with something else.
spec fn Draft.is_replaced_by(self, write: Write) -> Bool {
  @exists(write.cell.table, write.cell.id)
    and @columns.get(@store.schema.place(write.cell)) is some(column)
    and write.before == column.get(write.cell.id)
    and write.before != write.after
}

internal spec fn is_in_field_order(schema: Schema, writes: [Write]) -> Bool {
  every j in 0..writes.size {
    every i in 0..j {
      schema.place(writes[i].cell) <= schema.place(writes[j].cell)
        and writes[i].cell != writes[j].cell
    }
  }
}

internal spec fn has_only_writes(
  schema: Schema,
  before: [Overlay],
  after: [Overlay],
  writes: [Write],
) -> Bool {
  before.size == after.size and every at in 0..after.size {
    every id: Text {
      after[at].get(id) == before[at].get(id)
        or any write in writes { is_cell(write.cell, schema, at, id) }
    }
  }
}

spec fn is_settled_at(
  schema: Schema,
  records: Records,
  columns: [Overlay],
  at: Size,
  id: Str,
) -> Bool {
  field = schema.fields.get(at) else return false
  rule = field.rule else return true
  at < columns.size and is_settled(rule, records, columns[..at], columns[at], id)
}

internal spec fn is_due_at(
  write: Write,
  schema: Schema,
  records: Records,
  columns: [Overlay],
  at: Size,
) -> Bool {
  field = schema.fields.get(at) else return false
  rule = field.rule else return false
  at < columns.size and is_due(write, schema, rule, records, columns[..at], columns[at])
}

spec fn is_settled(
  rule: Rule,
  records: Records,
  earlier: [Overlay],
  column: Overlay,
  id: Str,
) -> Bool {
  at_frozen_stage(rule, records, earlier, id) or agrees(rule.formula, earlier, id, column.get(id))
}

// Whether a write is to a live value in `column`, and gives it the value that it ends up with.
spec fn is_due(
  write: Write,
  schema: Schema,
  rule: Rule,
  records: Records,
  earlier: [Overlay],
  column: Overlay,
) -> Bool {
  is_to_field(write, schema, earlier.size)
    and not at_frozen_stage(rule, records, earlier, write.cell.id)
    and agrees(rule.formula, earlier, write.cell.id, write.after)
    and column.get(write.cell.id) == write.after
}

spec fn is_to_field(write: Write, schema: Schema, at: Int) -> Bool {
  schema.fields.get(at) is some(field)
    and write.cell.table == field.name.table
    and write.cell.field == field.name.field
}
