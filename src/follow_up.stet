// Decides which values a batch has to work out again, and which it keeps.

part of batch

// Works out the follow-up writes. Nothing was stale before, so only the affected values are
// visited.
internal fn Batch.follow_up(edit self, changes: ProofOnly<List<Change>>) -> Outcome {
  proved require @holds(changes) and @draft.store.is_sound()
  claim settles_to(old @draft, @draft, changes, result)

  spec start = @draft
  store = @draft.store
  var outcome = Outcome {}
  for at, field in store.schema.fields {
    // This field only reads the earlier ones, which are settled.
    invariant settles_before(start, @draft, changes, outcome, at)

    rule = field.rule else continue
    families = edited_families(rule.formula, @draft.columns[..at])
    ids = @ids_to_settle(at, rule, families, changes)
    totals = adjusted_totals(store, rule, @draft.columns[..at], ids, families)
    @draft.settle_field(at, rule, ids, totals, edit outcome, proof_only(start), proof_only(changes))
  }

  outcome
}

// The affected records whose field `at` isn't kept.
fn Batch.ids_to_settle(
  self,
  at: Position,
  rule: Rule,
  families: EditedFamilies,
  changes: ProofOnly<List<Change>>,
) -> List<Text> {
  proved require @draft.has_rule(at, rule) and @draft.store.is_sound() and @is_filled_by(changes)
  proved require has_edited_children(families, rule.formula, @draft.columns[..at])
  claim @draft.must_settle(changes, at, rule, result)

  table = @draft.store.schema.fields[at].name.table
  var touched = affected_ids(@draft, at, rule, families)
  touched.extend(@draft.records.edited_ids(table))
  var ids = touched.into_list()
  spec candidates = ids
  ids.retain(id => @draft.records.has(table, id) and not @keeps(at, rule, id, changes))

  // Any other record is kept, or else it was stored before the change, and either stays at its
  // stage or reads nothing that has changed.
  prove every id: Text {
    if @draft.exists(table, id) and candidates.has(id) {
      ids.has(id) or @draft.is_kept(changes, at, rule, id)
    }
  }

  prove every id: Text {
    if @draft.exists(table, id) and not candidates.has(id) { @draft.is_settled(changes, at, id) }
  } by {
    prove @draft.store.exists(table, id) and not @draft.records.is_new(table, id)
    skipped_stays_right(@draft, changes, at, rule, id)
  }

  ids
}

// Whether this record's value has to be left as it is. A frozen one does, unless it's due its last
// write.
fn Batch.keeps(self, at: Position, rule: Rule, id: Str, changes: ProofOnly<List<Change>>) -> Bool {
  proved require @draft.has_rule(at, rule) and @is_filled_by(changes)
  claim result == @draft.is_kept(changes, at, rule, id)

  earlier = @draft.columns[..at]
  if not is_frozen_in_draft(rule, @draft.records, earlier, id) { return false }
  is_new = @draft.records.is_new(@draft.store.schema.fields[at].name.table, id)
  (not is_new and is_at_stage_in_store(@draft.store, rule, id))
    or (@filled.get(at) is some(ids) and ids.has(id))
    or freezing_link_in_draft(rule, @draft.records, earlier, id) is not none
}
