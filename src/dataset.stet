// The records that the package is asked about, and the calls that users make on them.

import ./column { Column }
import ./draft { Draft }
import ./schema { FieldName, Position, Schema }
import ./values { DataError, Value, Write }

pub type Dataset {
  schema: Schema,
  records: Map<Text, Set<Text>>,  // The ids in each table.
  columns: List<Column>,          // One for each of the schema's fields.
}

pub fn Dataset.new(take schema: Schema) -> Dataset {
  records = Map.of(schema.tables.keys(), table => (table, Set<Text>()))
  columns = schema.fields.map(field => Column(field.is_link))
  Dataset { schema, records, columns }
}

// Stores a record just as it's given, stale or not, in place of any that has the same id.
pub fn Dataset.load(edit self, table: Str, id: Str, fields: [(Text, Value)]) fails DataError {
  values = @located(table, fields)
  if not @records[table].add(id) {
    for _, at in @schema.tables[table] { @columns[at].remove(id) }
  }

  for at, value in values { @columns[at].put(id, value) }
}

pub fn Dataset.get(self, table: Str, id: Str, field: Str) -> Value fails DataError {
  @check_exists(table, id)
  @columns[@position(table, field)].get(id)
}

pub fn Dataset.has(self, table: Str, id: Str) -> Bool fails DataError {
  @check_table(table)
  @records[table].has(id)
}

// The ids of a table's records, in no particular order.
pub fn Dataset.ids(self, table: Str) -> List<Text> fails DataError {
  @check_table(table)
  @records[table].keys()
}

// Corrects every stale value, and returns the writes that it made, in dependency order.
pub fn Dataset.repair(edit self) -> List<Write> fails DataError {
  var draft = @draft()
  writes = draft.settle()
  @store_writes(writes)
  writes
}

fn Dataset.draft(self) -> Draft { Draft(@schema, @records, @columns) }

fn Dataset.store_writes(edit self, writes: [Write]) {
  for write in writes {
    at = @schema.tables[write.cell.table][write.cell.field]
    @columns[at].put(write.cell.id, write.after)
  }
}

fn Dataset.check_table(self, table: Str) fails DataError {
  if not @records.has(table) { fail :unknown_table(table) }
}

fn Dataset.check_exists(self, table: Str, id: Str) fails DataError {
  if not @has(table, id) { fail :missing_record(table, id) }
}

fn Dataset.position(self, table: Str, field: Str) -> Position fails DataError {
  @schema.tables[table].get(field) else fail :unknown_field(FieldName { table, field })
}

// Finds the column of each value. If a field is named twice, its last value counts.
fn Dataset.located(self, table: Str, fields: [(Text, Value)]) -> Map<Position, Value>
    fails DataError {
  @check_table(table)
  Map.of(fields, ((field, value)) => (@position(table, field), value))
}
