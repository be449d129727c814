// The records that the package is asked about, and the calls that users make on them.

import ./audit { Audit }
import ./draft { Draft }
import ./schema { Schema }
import ./store { Store }
import ./values { Change, DataError, Value, Write }

pub type Dataset {
  store: Store,
  may_be_stale: Bool = false,  // Whether a record was loaded since the last writes were made.
}

pub fn Dataset.new(take schema: Schema) -> Dataset { Dataset { store: Store(schema) } }

// Stores a record just as it's given, stale or not, in place of any that has the same id.
pub fn Dataset.load(edit self, table: Str, id: Str, fields: [(Text, Value)]) fails DataError {
  claim if fails { identical(self, old self) }

  values = @store.located(table, fields)
  if @has(table, id) { @store.clear(table, id) }
  @store.put(table, id, values)
  @may_be_stale = true
}

pub fn Dataset.get(self, table: Str, id: Str, field: Str) -> Value fails DataError {
  @store.get(table, id, field)
}

pub fn Dataset.has(self, table: Str, id: Str) -> Bool fails DataError { @store.has(table, id) }

// The ids of a table's records, in no particular order.
pub fn Dataset.ids(self, table: Str) -> List<Text> fails DataError {
  @store.check_table(table)
  @store.records[table].keys()
}

// Returns the writes that should follow a change, in dependency order, and changes nothing.
//
// Loaded records may be stale, and trusting a stale stage could rewrite a frozen value. So from a
// `load` until the next `apply` or `repair`, this checks every record, and its writes mend those
// too.
pub fn Dataset.plan(self, change: Change) -> List<Write> fails DataError {
  var draft = Draft(@store)
  match change {
    :insert(table, id, fields) => {
      if @has(table, id) { fail :duplicate_record(table, id) }
      draft.insert(table, id)
      draft.update(id, @store.located(table, fields))
    }
    :update(table, id, fields) => {
      @store.check_exists(table, id)
      draft.update(id, @store.located(table, fields))
    }
    :delete(table, id) => {
      @store.check_exists(table, id)
      draft.delete(table, id)
    }
  }

  draft.settle(if @may_be_stale { :everything } else { :affected })
}

// Makes a change and the writes that `plan` proposes for it, and returns those.
pub fn Dataset.apply(edit self, change: Change) -> List<Write> fails DataError {
  claim if fails { identical(self, old self) }

  writes = @plan(change)
  match change {
    :insert(table, id, fields) | :update(table, id, fields) =>
      @store.put(table, id, @store.located(table, fields))
    :delete(table, id) => @store.remove(table, id)
  }

  @store.write(writes)
  @may_be_stale = false
  writes
}

// Finds every live value that's stale, and changes nothing.
pub fn Dataset.audit(self) -> Audit fails DataError { Audit.of(Draft(@store)) }

// Corrects every stale value, and returns the writes that it made, in dependency order.
pub fn Dataset.repair(edit self) -> List<Write> fails DataError {
  claim if fails { identical(self, old self) }

  var draft = Draft(@store)
  writes = draft.settle(:everything)
  @store.write(writes)
  @may_be_stale = false
  writes
}
