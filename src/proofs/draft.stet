// Lemmas that tie a draft to the Store that it began from, and to the one that it leads to.

part of draft

// It's safe to skip an untouched record: its rule says just what it said before the edits.
proof fn untouched_stays_right(draft: Draft, at: Position, rule: Rule, id: Str) {
  require at < draft.columns.size and identical(draft.store.schema.fields[at].rule, rule)
  require draft.store.follows_rule(at, id)
  require not draft.columns[at].is_edited(id)
    and is_untouched(rule, draft.records, draft.columns, id)
  claim is_settled_at(draft.store.schema, draft.records, draft.columns, at, id)

  untouched_reads_alike(rule, draft.store, draft.records, draft.columns[..at], id)
  same_verdict(rule, draft.store, draft.records, draft.columns[..at], id)
}

// What `settle` claims of a draft is true of any Store that makes the change and the writes.
internal proof fn settled_is_follow_up(start: Draft, end: Draft, change: Change?, writes: [Write]) {
  require identical(end, Draft { ..start, columns: end.columns }) and start.holds(change)
  require every write in writes {
    start.is_replaced_by(write)
      and is_due_at(
        write,
        end.store.schema,
        end.records,
        end.columns,
        end.store.schema.place(write.cell),
      )
  }

  require is_in_field_order(end.store.schema, writes)
  require has_only_writes(end.store.schema, start.columns, end.columns, writes)
  require end.is_settled_before(end.columns.size)
  claim start.store.is_follow_up(change, writes)
  claim every after: Store {
    if start.store.leads_to(change, writes, after) { end.shows(after) }
  }

  prove is_in_write_order(end.store.schema, writes)
  prove every after: Store {
    if start.store.leads_to(change, writes, after) {
      after.is_sound() and every write in writes { after.is_live(write.cell) }
    }
  } by {
    prove end.shows(after)
    shown_alike(end, after)
  }
}

// Each rule says the same of a draft, and of a Store that has the same values.
internal proof fn shown_alike(draft: Draft, store: Store) {
  require draft.shows(store)
  claim every at, field in store.schema.fields {
    every id: Text {
      is_settled_at(store.schema, draft.records, draft.columns, at, id)
          == store.follows_rule(at, id)
        and if field.rule is some(rule) {
          at_frozen_stage(rule, draft.records, draft.columns[..at], id) == store.is_frozen(rule, id)
        }
    }
  } by {
    if field.rule is some(rule) {
      same_verdict(rule, store, draft.records, draft.columns[..at], id)
    }
  }
}
