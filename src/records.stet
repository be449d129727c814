// Which records exist, once some changes have inserted or deleted a few.

internal data Records {
  stored: read Map<Text, Set<Text>>,  // The ids in each table.
  // By table and id, the last of the inserts and deletes that each record has had.
  edits: Map<Text, Map<Text, RecordEdit>> = Map(),
}

internal type RecordEdit = inserted | deleted

internal fn Records.has(self, table: Str, id: Str) -> Bool {
  claim result == @exists(table, id)

  if @edit_of(table, id) is some(last) { last is :inserted } else { @stored[table].has(id) }
}

// A record is new even if it replaces one that was stored.
internal fn Records.is_new(self, table: Str, id: Str) -> Bool {
  @edit_of(table, id) is some(:inserted)
}

internal fn Records.note(edit self, table: Str, id: Str, record_edit: RecordEdit) {
  claim identical(@stored, old @stored)
  claim every other_table: Text, other: Text {
    @edit_of(other_table, other)
      == if other_table == table and other == id {
        record_edit
      } else {
        (old self).edit_of(other_table, other)
      }
  }

  @edits.get_or_insert(table, Map()).set(id, record_edit)
}

// The ids in this table that were inserted or deleted.
internal fn Records.edited_ids(self, table: Str) -> List<Text> {
  claim every id: Text { result.has(id) == @is_edited(table, id) }

  @edits.get(table)?.keys() else []
}

// The same, without those that were replaced, or that only existed part-way.
internal fn Records.changed_ids(self, table: Str) -> List<Text> {
  claim every id: Text {
    result.has(id) == (@exists(table, id) != @existed(table, id))
  }

  var ids = @edited_ids(table)
  ids.retain(id => @has(table, id) != @stored[table].has(id))
  ids
}

internal fn Records.edit_of(self, table: Str, id: Str) -> RecordEdit? {
  (try @edits.get(table)).get(id)
}

// The claims are written in these terms.

internal spec fn Records.exists(self, table: Str, id: Str) -> Bool {
  if @edit_of(table, id) is some(last) { last is :inserted } else { @existed(table, id) }
}

internal spec fn Records.existed(self, table: Str, id: Str) -> Bool {
  @stored.get(table) is some(ids) and ids.has(id)
}

internal spec fn Records.is_edited(self, table: Str, id: Str) -> Bool {
  @edit_of(table, id) is not none
}
