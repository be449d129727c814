// Which records exist, once a change has inserted or deleted one.

internal data RecordName { table: Text, id: Text }

internal data Records {
  stored: read Map<Text, Set<Text>>,  // The ids in each table.
  inserted: RecordName? = none,
  deleted: RecordName? = none,
}

internal fn Records.has(self, table: Str, id: Str) -> Bool {
  claim result == @exists(table, id)

  if is_named(@deleted, table, id) { return false }
  is_named(@inserted, table, id) or @stored[table].has(id)
}

internal fn Records.is_new(self, table: Str, id: Str) -> Bool { is_named(@inserted, table, id) }

// The ids in this table that were inserted or deleted.
internal fn Records.edited_ids(self, table: Str) -> List<Text> {
  claim every id: Text { result.has(id) == @is_edited(table, id) }

  var ids = List<Text>()
  if @inserted is some(record) and record.table == table { ids.push(record.id) }
  if @deleted is some(record) and record.table == table { ids.push(record.id) }
  ids
}

fn is_named(record: RecordName?, table: Str, id: Str) -> Bool {
  record is some(name) and name.table == table and name.id == id
}

// The claims are written in these terms.

internal spec fn Records.exists(self, table: Str, id: Str) -> Bool {
  not is_named(@deleted, table, id)
    and (is_named(@inserted, table, id) or (@stored.get(table) is some(ids) and ids.has(id)))
}

internal spec fn Records.is_edited(self, table: Str, id: Str) -> Bool {
  is_named(@inserted, table, id) or is_named(@deleted, table, id)
}
