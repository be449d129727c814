// Works out every live value afresh, as a repair and an audit both have to.

part of draft

internal fn Draft.repair(edit self) -> Outcome {
  proved require @holds(none)
  claim settles_to(old self, self, none, result)

  spec start = self
  var outcome = Outcome {}
  for at, field in @store.schema.fields {
    invariant settles_before(start, self, none, outcome, at)

    rule = field.rule else continue
    ids = @live_ids(at, rule)
    @settle_field(at, rule, ids, Map(), edit outcome, proof_only(start), proof_only(none))
  }

  outcome
}

// The records whose field `at` isn't frozen.
fn Draft.live_ids(self, at: Position, rule: Rule) -> List<Text> {
  proved require @has_rule(at, rule) and @has_stored_records()
  claim @must_settle(none, at, rule, result)

  table = @store.schema.fields[at].name.table
  var ids = @store.records[table].keys()
  prove every id: Text { ids.has(id) == @exists(table, id) }
  ids.retain(id => not is_frozen_in_draft(rule, @records, @columns[..at], id))
  prove every id: Text {
    ids.has(id) == (@exists(table, id) and not @is_kept(none, at, rule, id))
  }

  ids
}
