// What records hold, how a value's place is named, and what can be wrong with either.

import json
import ./schema { FieldName }

// A field that was never set is null. Keep money in its smallest unit, so that sums are exact.
pub type Value = null | bool(Bool) | int(Int) | text(Text)

pub Value is Shown {
  fn text(self) -> Text {
    match self {
      :null => "null"
      :bool(flag) => "{flag}"
      :int(number) => "{number}"
      :text(text) => json.quote(text)
    }
  }
}

// One field of one record.
pub data Cell { table: Text, id: Text, field: Text }

pub fn Cell.new(table: Str, id: Str, field: Str) -> Cell { Cell { table, id, field } }

pub Cell is Shown {
  fn text(self) -> Text { "{record_text(@table, @id)}.{@field}" }
}

// The id is escaped as a text is, so that a line break in it can't look like another finding.
fn record_text(table: Str, id: Str) -> Text {
  quoted = json.quote(id)
  "{table}[{quoted[1..quoted.size - 1]}]"
}

// A change to one record. An insert leaves the fields that it doesn't name null, and an update
// leaves them as they are.
pub type Change =
  | insert(table: Text, id: Text, fields: List<(Text, Value)>)
  | update(table: Text, id: Text, fields: List<(Text, Value)>)
  | delete(table: Text, id: Text)

// A value that should be replaced. A database can be asked to write `after` only if it still holds
// `before`.
pub data Write { cell: Cell, before: Value, after: Value }

pub Write is Shown {
  fn text(self) -> Text { "{@cell}: {@before} -> {@after}" }
}

// A live sum that can't be added up. `stopped_by` has each of its parts that holds a text or a
// Bool, and is empty if the sum is only too large.
pub data UnaddableSum { cell: Cell, stopped_by: List<Cell> }

pub UnaddableSum is Shown {
  fn text(self) -> Text {
    if @stopped_by.is_empty() { return "{@cell}: can't be added up (too large)" }
    "{@cell}: can't be added up (stopped by {@stopped_by.map(part => "{part}").join(", ")})"
  }
}

pub type DataError =
  | unknown_table(Text)
  | unknown_field(FieldName)
  | missing_record(table: Text, id: Text)
  | duplicate_record(table: Text, id: Text)
  | not_a_number(Cell)  // A sum would have to add this cell, which holds a text or a Bool.
  | sum_too_large(Cell)
  | stale(Cell)  // A change was asked for while this live value needs a repair.

pub DataError is Shown {
  fn text(self) -> Text {
    match self {
      :unknown_table(name) => "the table {name} isn't declared"
      :unknown_field(name) => "the field {name} isn't declared"
      :missing_record(table, id) => "{record_text(table, id)} doesn't exist"
      :duplicate_record(table, id) => "{record_text(table, id)} already exists"
      :not_a_number(cell) => "{cell} is part of a sum, but isn't a number"
      :sum_too_large(cell) => "the sum for {cell} doesn't fit in 64 bits"
      :stale(cell) => "{cell} is stale, so the records need a repair"
    }
  }
}

// Why a batch was refused. `position` counts from 1, and is none if no one change is at fault.
pub data BatchError { position: Int?, error: DataError }

pub BatchError is Shown {
  fn text(self) -> Text {
    if @position is some(position) { "change {position}: {@error}" } else { "{@error}" }
  }
}
