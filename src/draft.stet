// Works out writes on top of a dataset, without changing it.

import ./column { Overlay }
import ./rules { affected, agrees, at_frozen_stage, derive, is_frozen }
import ./schema { Position, Rule, Schema }
import ./store { Store }
import ./values { Cell, DataError, Value, Write }

internal type Draft {
  internal readonly store: read Store,
  inserted: RecordName? = none,
  deleted: RecordName? = none,
  internal readonly columns: List<Overlay>,
}

data RecordName { table: Text, id: Text }

// Which values to check. Those that the edits affect are enough if nothing stored is stale.
internal type Scope = everything | affected

internal fn Draft.new(store: Store) -> Draft {
  var columns = List<Overlay>()
  for column in store.columns { columns.push(Overlay(column)) }
  Draft { store, columns }
}

internal fn Draft.insert(edit self, table: Str, id: Str) { @inserted = RecordName { table, id } }

// With its fields cleared, the record has left its parents, and gives null to its children.
internal fn Draft.delete(edit self, table: Str, id: Str) {
  @deleted = RecordName { table, id }
  for _, at in @store.schema.tables[table] { @columns[at].put(id, :null) }
}

internal fn Draft.update(edit self, id: Str, values: Map<Position, Value>) {
  for at, value in values {
    if value != @columns[at].get(id) { @columns[at].put(id, value) }
  }
}

fn Draft.has(self, table: Str, id: Str) -> Bool {
  if is_named(@deleted, table, id) { return false }
  is_named(@inserted, table, id) or @store.records[table].has(id)
}

fn is_named(record: RecordName?, table: Str, id: Str) -> Bool {
  record is some(name) and name.table == table and name.id == id
}

fn Draft.ids_to_check(self, at: Position, rule: Rule, scope: Scope) -> List<Text> {
  table = @store.schema.fields[at].name.table
  var ids = match scope {
    :everything => @store.records[table].keys()
    :affected => affected(rule, @columns, @columns[at]).into_list()
  }

  if @inserted is some(record) and record.table == table { ids.push_unique(record.id) }
  ids.retain(id => @has(table, id))
  ids
}

// Brings live values into agreement with their sources, and returns the writes that it took. One
// pass is enough, because a field only reads those before it.
internal fn Draft.settle(edit self, scope: Scope) -> List<Write> fails DataError {
  // Each write is to a live value, and is right for the sources and stages as they end up.
  claim if succeeds {
    every write in result {
      any at in 0..@store.schema.fields.size { is_due_at(write, @store.schema, @columns, at) }
    }
  }

  // No live value is left stale.
  claim if succeeds and scope is :everything {
    every at in 0..@store.schema.fields.size {
      every id: Text {
        if @exists(@store.schema.fields[at].name.table, id) {
          is_settled_at(@store.schema, @columns, at, id)
        }
      }
    }
  }

  var writes = List<Write>()
  for at, field in @store.schema.fields {
    invariant every write in writes {
      any done in 0..at { is_due_at(write, @store.schema, @columns, done) }
    }

    invariant if scope is :everything {
      every done in 0..at {
        every id: Text {
          if @exists(@store.schema.fields[done].name.table, id) {
            is_settled_at(@store.schema, @columns, done, id)
          }
        }
      }
    }

    rule = field.rule else continue
    ids = @ids_to_check(at, rule, scope)
    spec before = @columns
    field_writes = settle_field(@store.schema, rule, @columns[..at], edit @columns[at], ids)

    // The earlier fields stay settled, since neither they nor their inputs were touched.
    prove every done in 0..=at { identical(@columns[..done], before[..done]) }
    prove every done in 0..at { identical(@columns[done], before[done]) }
    prove every write in field_writes { is_due_at(write, @store.schema, @columns, at) }
    writes.append(field_writes)
  }

  writes
}

// Corrects these records' live values in `column`, which comes just after the `earlier` ones.
fn settle_field(
  schema: Schema,
  rule: Rule,
  earlier: [Overlay],
  edit column: Overlay,
  ids: [Text],
) -> List<Write> fails DataError {
  claim every id: Text {
    if at_frozen_stage(rule, earlier, id) { column.get(id) == (old column).get(id) }
  }

  claim if succeeds {
    every id in ids { is_settled(rule, earlier, column, id) }
  }

  claim if succeeds {
    every write in result { is_due(write, schema, rule, earlier, column) }
  }

  claim if succeeds {
    every id: Text {
      column.get(id) == (old column).get(id) or any write in result { write.cell.id == id }
    }
  }

  var writes = List<Write>()
  for id in ids {
    if is_frozen(rule, earlier, id) { continue }
    after = match derive(rule.formula, earlier, id) {
      :value(value) => value
      :not_a_number(source, child) => fail :not_a_number(cell_at(schema, source, child))
      :too_large => fail :sum_too_large(cell_at(schema, earlier.size, id))
    }

    before = column.get(id)
    if before == after { continue }
    column.put(id, after)
    writes.push(Write { cell: cell_at(schema, earlier.size, id), before, after })
  }

  writes
}

internal fn cell_at(schema: Schema, at: Position, id: Str) -> Cell {
  name = schema.fields[at].name
  Cell(name.table, id, name.field)
}

// The claims are written in these terms.

spec fn Draft.exists(self, table: Str, id: Str) -> Bool {
  not is_named(@deleted, table, id) and (is_named(@inserted, table, id) or @store.exists(table, id))
}

spec fn is_settled_at(schema: Schema, columns: [Overlay], at: Size, id: Str) -> Bool {
  field = schema.fields.get(at) else return false
  rule = field.rule else return true
  at < columns.size and is_settled(rule, columns[..at], columns[at], id)
}

spec fn is_due_at(write: Write, schema: Schema, columns: [Overlay], at: Size) -> Bool {
  field = schema.fields.get(at) else return false
  rule = field.rule else return false
  at < columns.size and is_due(write, schema, rule, columns[..at], columns[at])
}

spec fn is_settled(rule: Rule, earlier: [Overlay], column: Overlay, id: Str) -> Bool {
  at_frozen_stage(rule, earlier, id) or agrees(rule.formula, earlier, id, column.get(id))
}

// Whether a write is to a live value in `column`, and gives it the value that it ends up with.
spec fn is_due(
  write: Write,
  schema: Schema,
  rule: Rule,
  earlier: [Overlay],
  column: Overlay,
) -> Bool {
  is_to_field(write, schema, earlier.size)
    and not at_frozen_stage(rule, earlier, write.cell.id)
    and agrees(rule.formula, earlier, write.cell.id, write.after)
    and column.get(write.cell.id) == write.after
}

spec fn is_to_field(write: Write, schema: Schema, at: Int) -> Bool {
  schema.fields.get(at) is some(field)
    and write.cell.table == field.name.table
    and write.cell.field == field.name.field
}
