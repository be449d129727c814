// Works out writes on top of a dataset, without changing it.

import ./column { Column, Overlay }
import ./rules { affected, derive, is_frozen }
import ./schema { Position, Rule, Schema }
import ./values { Cell, DataError, Value, Write }

internal type Draft {
  internal readonly schema: read Schema,
  internal readonly records: read Map<Text, Set<Text>>,
  inserted: RecordName? = none,
  deleted: RecordName? = none,
  internal readonly columns: List<Overlay>,
}

data RecordName { table: Text, id: Text }

// Which values to check. Those that the edits affect are enough if nothing stored is stale.
internal type Scope = everything | affected

internal fn Draft.new(schema: Schema, records: Map<Text, Set<Text>>, stored: [Column]) -> Draft {
  var columns = List<Overlay>()
  for column in stored { columns.push(Overlay(column)) }
  Draft { schema, records, columns }
}

internal fn Draft.insert(edit self, table: Str, id: Str) { @inserted = RecordName { table, id } }

// With its fields cleared, the record has left its parents, and gives null to its children.
internal fn Draft.delete(edit self, table: Str, id: Str) {
  @deleted = RecordName { table, id }
  for _, at in @schema.tables[table] { @columns[at].put(id, :null) }
}

internal fn Draft.update(edit self, id: Str, values: Map<Position, Value>) {
  for at, value in values {
    if value != @columns[at].get(id) { @columns[at].put(id, value) }
  }
}

fn Draft.has(self, table: Str, id: Str) -> Bool {
  if is_named(@deleted, table, id) { return false }
  is_named(@inserted, table, id) or @records[table].has(id)
}

fn is_named(record: RecordName?, table: Str, id: Str) -> Bool {
  record is some(name) and name.table == table and name.id == id
}

fn Draft.ids_to_check(self, at: Position, rule: Rule, scope: Scope) -> List<Text> {
  table = @schema.fields[at].name.table
  var ids = match scope {
    :everything => @records[table].keys()
    :affected => affected(rule, @columns, @columns[at]).into_list()
  }

  if @inserted is some(record) and record.table == table { ids.push_unique(record.id) }
  ids.retain(id => @has(table, id))
  ids
}

// Brings live values into agreement with their sources, and returns the writes that it took. One
// pass is enough, because a field only reads those before it.
internal fn Draft.settle(edit self, scope: Scope) -> List<Write> fails DataError {
  var writes = List<Write>()
  for at, field in @schema.fields {
    rule = field.rule else continue
    ids = @ids_to_check(at, rule, scope)
    writes.append(settle_field(@schema, rule, @columns[..at], edit @columns[at], ids))
  }

  writes
}

// Corrects these records' live values in `column`, which comes just after the `earlier` ones.
fn settle_field(
  schema: Schema,
  rule: Rule,
  earlier: [Overlay],
  edit column: Overlay,
  ids: [Text],
) -> List<Write> fails DataError {
  var writes = List<Write>()
  for id in ids {
    if is_frozen(rule, earlier, id) { continue }
    after = match derive(rule.formula, earlier, id) {
      :value(value) => value
      :not_a_number(source, child) => fail :not_a_number(cell_at(schema, source, child))
      :too_large => fail :sum_too_large(cell_at(schema, earlier.size, id))
    }

    before = column.get(id)
    if before == after { continue }
    column.put(id, after)
    writes.push(Write { cell: cell_at(schema, earlier.size, id), before, after })
  }

  writes
}

internal fn cell_at(schema: Schema, at: Position, id: Str) -> Cell {
  name = schema.fields[at].name
  Cell(name.table, id, name.field)
}
