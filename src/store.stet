// The records as they're stored, stale or not.

part soundness, proofs/absence, proofs/store

import ./column { Column, named_id }
import ./followers { Followers, is_stored_follower }
import ./proofs/agreement { same_members, same_parts }
import ./schema { Exclusion, FieldName, Formula, Freeze, Position, Rule, Schema, position_in }
import ./values { BatchError, Cell, Change, DataError, UnaddableSum, Value, Write }

internal type Store {
  internal readonly schema: Schema,
  internal readonly records: Map<Text, Set<Text>>,  // The ids in each table.
  internal readonly columns: List<Column>,
  followers: Followers,
}
  claim every table: Text { @records.has(table) == @schema.tables.has(table) }
  claim @columns.size == @schema.fields.size
  claim every at, column in @columns { column.is_link == @schema.fields[at].is_link }
  // A record that doesn't exist has no values, so it's nobody's child and gives null to its own.
  claim every at in 0..@columns.size {
    every id: Text {
      @columns[at].get(id) is :null or @exists(@schema.fields[at].name.table, id)
    }
  }
  claim @followers.suits(@schema) and @followers.tracks(@columns)

internal fn Store.new(take schema: Schema) -> Store {
  claim identical(result.schema, old schema)
  claim every table: Text, id: Text { not result.exists(table, id) }

  records = Map.of(schema.tables.keys(), table => (table, Set<Text>()))
  columns = schema.fields.map(field => Column(field.is_link))
  followers = Followers(schema)
  Store { schema, records, columns, followers }
}

internal fn Store.get(self, table: Str, id: Str, field: Str) -> Value fails DataError {
  claim if succeeds {
    @exists(table, id) and result == @value_of(Cell { table, id, field })
  }

  @check_exists(table, id)
  @columns[@position(table, field)].get(id)
}

internal fn Store.has(self, table: Str, id: Str) -> Bool fails DataError {
  claim if succeeds { result == @exists(table, id) }

  @check_table(table)
  @records[table].has(id)
}

internal fn Store.check_table(self, table: Str) fails DataError {
  if not @records.has(table) { fail :unknown_table(table) }
}

internal fn Store.check_exists(self, table: Str, id: Str) fails DataError {
  if not @has(table, id) { fail :missing_record(table, id) }
}

fn Store.position(self, table: Str, field: Str) -> Position fails DataError {
  @schema.tables[table].get(field) else fail :unknown_field(FieldName { table, field })
}

// The children whose copy `at` of this parent isn't at one of its stages, in their family's order.
internal fn Store.followers_of(self, at: Position, rule: Rule, parent: Str) -> List<Text> {
  proved require at < @columns.size and identical(@schema.fields[at].rule, rule)
  claim every id: Text {
    result.has(id) == (@parent(rule.formula.link(), id) == parent and not @is_at_stage(rule, id))
  }

  :copied(link, _) = rule.formula else panic("only a copy follows a parent")
  if rule.freezes.is_empty() { return @columns[link].children(parent) }
  followers = @followers.of(at, parent)
  prove every id: Text {
    followers.has(id) == is_stored_follower(@columns, link, rule.freezes, parent, id)
  }

  prove every freeze in rule.freezes {
    every id: Text {
      @columns[freeze.field].is_at(freeze.stages, id) == @is_in_force(freeze, id)
    }
  }

  @columns[link].children_among(parent, followers)
}

// Finds the column of each value. If a field is named twice, its last value counts.
internal fn Store.located(self, table: Str, fields: [(Text, Value)]) -> Map<Position, Value>
    fails DataError {
  claim succeeds == @declares(table, fields)
  claim succeeds or fails :unknown_table(_) or fails :unknown_field(_)
  claim if succeeds {
    every at: Position { result.get(at) == @given(table, fields, at) }
  }

  @check_table(table)
  var values = Map<Position, Value>()
  for done, (field, value) in fields {
    invariant every at: Position { values.get(at) == @given(table, fields[..done], at) }

    values[@position(table, field)] = value
  }

  values
}

// Every stored value is changed here, so that the followers keep up.
fn Store.set(edit self, at: Position, id: Str, value: Value) {
  proved require at < @columns.size
    and (value is :null or @exists(@schema.fields[at].name.table, id))
  claim identical(@schema, old @schema) and identical(@records, old @records)
  claim every each in 0..@columns.size {
    every other: Text {
      @value(each, other)
        == if each == at and other == id { value } else { (old self).value(each, other) }
    }
  }

  @followers.leave(@columns, at, id)
  if value is :null { @columns[at].remove(id) } else { @columns[at].put(id, value) }
  @followers.join(@columns, at, id)
}

// Sets some of a record's fields, and adds the record if it's new.
internal fn Store.put(edit self, table: Str, id: Str, values: Map<Position, Value>) {
  proved require every at, _ in values { @is_in(table, at) }
  claim identical(@schema, old @schema)
  claim every other_table: Text, other: Text {
    @exists(other_table, other)
      == ((other_table == table and other == id) or (old self).exists(other_table, other))
  }

  claim every at in 0..@columns.size {
    every other: Text {
      @value(at, other)
        == if other == id and values.get(at) is some(value) {
          value
        } else {
          (old self).value(at, other)
        }
    }
  }

  @records[table].add(id)
  for at, value in values {
    invariant every each in 0..@columns.size {
      every other: Text {
        @value(each, other)
          == if other == id and not _rest.has(each) and values.get(each) is some(given) {
            given
          } else {
            (old self).value(each, other)
          }
      }
    }

    @set(at, id, value)
  }
}

internal fn Store.clear(edit self, table: Str, id: Str) {
  claim identical(@schema, old @schema) and identical(@records, old @records)
  claim every at in 0..@columns.size {
    every other: Text {
      @value(at, other)
        == if other == id and @is_in(table, at) { :null } else { (old self).value(at, other) }
    }
  }

  positions = @schema.tables[table]
  for _, at in positions {
    invariant every each in 0..@columns.size {
      every other: Text {
        @value(each, other)
          == if other == id
              and @is_in(table, each)
              and not _rest.has(@schema.fields[each].name.field) {
                :null
              } else {
                (old self).value(each, other)
              }
      }
    }

    @set(at, id, :null)
  }
}

fn Store.remove(edit self, table: Str, id: Str) {
  claim identical(@schema, old @schema)
  claim every other_table: Text, other: Text {
    @exists(other_table, other)
      == (not (other_table == table and other == id) and (old self).exists(other_table, other))
  }

  claim every at in 0..@columns.size {
    every other: Text {
      @value(at, other)
        == if other == id and @is_in(table, at) { :null } else { (old self).value(at, other) }
    }
  }

  @clear(table, id)
  @records[table].swap_remove(id)
}

// Makes some changes, with no follow-up writes.
internal fn Store.make(edit self, changes: [Change]) {
  proved require @allows(changes)
  claim (old self).leads_to(changes, [], self)

  for done, change in changes {
    invariant every table: Text, id: Text {
      @exists(table, id) == (old self).exists_after(changes[..done], table, id)
    }

    invariant every at in 0..@columns.size {
      every id: Text {
        @value(at, id) == (old self).value_after(changes[..done], at, id)
      }
    }

    proof one_more_change(old self, changes, done)
    match change {
      :insert(table, id, fields) | :update(table, id, fields) =>
        @put(table, id, @located(table, fields) catch _ { panic("the names were checked") })
      :delete(table, id) => @remove(table, id)
    }
  }
}

internal fn Store.write(edit self, writes: [Write]) {
  proved require every write in writes { @exists(write.cell.table, write.cell.id) }
  claim identical(@schema, old @schema) and identical(@records, old @records)
  claim every at in 0..@columns.size {
    every id: Text {
      @value(at, id) == (written(@schema, writes, at, id) else (old self).value(at, id))
    }
  }

  for done, write in writes {
    invariant every at in 0..@columns.size {
      every id: Text {
        @value(at, id) == (written(@schema, writes[..done], at, id) else (old self).value(at, id))
      }
    }

    at = @schema.tables[write.cell.table][write.cell.field]
    @set(at, write.cell.id, write.after)
  }
}
