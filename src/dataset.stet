// The records that the package is asked about, and the calls that users make on them.

import ./audit { Audit }
import ./column { Column }
import ./draft { Draft }
import ./schema { FieldName, Position, Schema }
import ./values { Change, DataError, Value, Write }

pub type Dataset {
  schema: Schema,
  records: Map<Text, Set<Text>>,  // The ids in each table.
  columns: List<Column>,          // One for each of the schema's fields.
  may_be_stale: Bool = false,     // Whether a record was loaded since the last writes were made.
}

pub fn Dataset.new(take schema: Schema) -> Dataset {
  records = Map.of(schema.tables.keys(), table => (table, Set<Text>()))
  columns = schema.fields.map(field => Column(field.is_link))
  Dataset { schema, records, columns }
}

// Stores a record just as it's given, stale or not, in place of any that has the same id.
pub fn Dataset.load(edit self, table: Str, id: Str, fields: [(Text, Value)]) fails DataError {
  claim if fails { identical(self, old self) }

  values = @located(table, fields)
  if @records[table].has(id) { @clear(table, id) }
  @store(table, id, values)
  @may_be_stale = true
}

pub fn Dataset.get(self, table: Str, id: Str, field: Str) -> Value fails DataError {
  @check_exists(table, id)
  @columns[@position(table, field)].get(id)
}

pub fn Dataset.has(self, table: Str, id: Str) -> Bool fails DataError {
  @check_table(table)
  @records[table].has(id)
}

// The ids of a table's records, in no particular order.
pub fn Dataset.ids(self, table: Str) -> List<Text> fails DataError {
  @check_table(table)
  @records[table].keys()
}

// Returns the writes that should follow a change, in dependency order, and changes nothing.
//
// Loaded records may be stale, and trusting a stale stage could rewrite a frozen value. So from a
// `load` until the next `apply` or `repair`, this checks every record, and its writes mend those
// too.
pub fn Dataset.plan(self, change: Change) -> List<Write> fails DataError {
  var draft = @draft()
  match change {
    :insert(table, id, fields) => {
      if @has(table, id) { fail :duplicate_record(table, id) }
      draft.insert(table, id)
      draft.update(id, @located(table, fields))
    }
    :update(table, id, fields) => {
      @check_exists(table, id)
      draft.update(id, @located(table, fields))
    }
    :delete(table, id) => {
      @check_exists(table, id)
      draft.delete(table, id)
    }
  }

  draft.settle(if @may_be_stale { :everything } else { :affected })
}

// Makes a change and the writes that `plan` proposes for it, and returns those.
pub fn Dataset.apply(edit self, change: Change) -> List<Write> fails DataError {
  claim if fails { identical(self, old self) }

  writes = @plan(change)
  match change {
    :insert(table, id, fields) | :update(table, id, fields) =>
      @store(table, id, @located(table, fields))
    :delete(table, id) => {
      @clear(table, id)
      @records[table].swap_remove(id)
    }
  }

  @store_writes(writes)
  writes
}

// Finds every live value that's stale, and changes nothing.
pub fn Dataset.audit(self) -> Audit fails DataError { Audit.of(@draft()) }

// Corrects every stale value, and returns the writes that it made, in dependency order.
pub fn Dataset.repair(edit self) -> List<Write> fails DataError {
  claim if fails { identical(self, old self) }

  var draft = @draft()
  writes = draft.settle(:everything)
  @store_writes(writes)
  writes
}

fn Dataset.draft(self) -> Draft { Draft(@schema, @records, @columns) }

fn Dataset.store(edit self, table: Str, id: Str, values: Map<Position, Value>) {
  @records[table].add(id)
  for at, value in values { @columns[at].put(id, value) }
}

fn Dataset.clear(edit self, table: Str, id: Str) {
  for _, at in @schema.tables[table] { @columns[at].remove(id) }
}

fn Dataset.store_writes(edit self, writes: [Write]) {
  for write in writes {
    at = @schema.tables[write.cell.table][write.cell.field]
    @columns[at].put(write.cell.id, write.after)
  }

  @may_be_stale = false
}

fn Dataset.check_table(self, table: Str) fails DataError {
  if not @records.has(table) { fail :unknown_table(table) }
}

fn Dataset.check_exists(self, table: Str, id: Str) fails DataError {
  if not @has(table, id) { fail :missing_record(table, id) }
}

fn Dataset.position(self, table: Str, field: Str) -> Position fails DataError {
  @schema.tables[table].get(field) else fail :unknown_field(FieldName { table, field })
}

// Finds the column of each value. If a field is named twice, its last value counts.
fn Dataset.located(self, table: Str, fields: [(Text, Value)]) -> Map<Position, Value>
    fails DataError {
  @check_table(table)
  Map.of(fields, ((field, value)) => (@position(table, field), value))
}
