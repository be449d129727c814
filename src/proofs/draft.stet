// Lemmas that tie a draft to the Store that it began from, and to the one that it leads to.

part of draft

// A skipped record's rule says just what it said before the edits, or else its value is kept.
internal proof fn skipped_stays_right(
  draft: Draft,
  changes: [Change],
  at: Position,
  rule: Rule,
  id: Str,
) {
  require at < draft.columns.size and identical(draft.store.schema.fields[at].rule, rule)
  require fits(id) and draft.store.obeys_rule(at, id)
  require not draft.records.is_new(draft.store.schema.fields[at].name.table, id)
  require not draft.columns[at].is_edited(id)
    and draft_spec.can_skip(draft.store, rule, draft.records, draft.columns[..at], id)
  claim draft.is_settled(changes, at, id)

  if draft_spec.has_unchanged_inputs(rule, draft.records, draft.columns[..at], id) {
    unchanged_inputs_read_alike(rule, draft.store, draft.records, draft.columns[..at], id)
    same_verdict(rule, draft.store, draft.records, draft.columns[..at], id)
  }
}

// What `settles_to` says of a draft is true of any Store that makes the changes and the writes.
internal proof fn settled_is_follow_up(
  start: Draft,
  end: Draft,
  batch: [Change]?,
  outcome: Outcome,
) {
  require start.holds(batch) and settles_to(start, end, batch, outcome)
  claim start.store.are_due(batch, outcome.writes)
  claim if outcome.unaddable.is_empty() { start.store.is_follow_up(batch, outcome.writes) }
  claim every after: Store {
    if start.store.leads_to(batch, outcome.writes, after) {
      end.shows(after) and if batch is none { after.is_sound_but_for(outcome.unaddable) }
    }
  }

  prove is_in_write_order(end.store.schema, outcome.writes)
  prove every after: Store {
    if start.store.leads_to(batch, outcome.writes, after) { end.shows(after) }
  } by {
    writes_are_shown(start, end, batch, outcome.writes, after)
  }

  prove every after: Store {
    if start.store.leads_to(batch, outcome.writes, after) {
      every write in outcome.writes {
        start.store.may_write(batch, after, write.cell) and after.agrees(write.cell)
      }
    }
  } by {
    prove every write in outcome.writes {
      start.store.may_write(batch, after, write.cell) and after.agrees(write.cell)
    } by {
      kept_unless_writable(start, end, batch, after, write.cell)
    }
  }

  prove every after: Store {
    if start.store.leads_to(batch, outcome.writes, after) and outcome.unaddable.is_empty() {
      after.is_sound() and every cell: Cell {
        if start.store.gets_last_write(batch, after, cell) { after.agrees(cell) }
      }
    }
  } by {
    settled_is_sound(start, end, batch, after, outcome.unaddable)
  }

  prove every after: Store {
    if start.store.leads_to(batch, outcome.writes, after) and batch is none {
      after.is_sound_but_for(outcome.unaddable)
    }
  } by {
    settled_is_sound(start, end, batch, after, outcome.unaddable)
    prove every sum in outcome.unaddable { after.is_unaddable(sum) } by {
      stuck_is_unaddable(start, end, after, sum)
    }
  }
}

// A sum that stops an audit's draft has the same parts in a Store that has the same values.
proof fn stuck_is_unaddable(start: Draft, end: Draft, after: Store, sum: UnaddableSum) {
  require end.has_records_of(start) and start.holds(none)
  require end.shows(after) and end.is_stuck(none, sum)
  claim after.is_unaddable(sum)

  kept_unless_writable(start, end, none, after, sum.cell)
  earlier = end.columns[..after.schema.place(sum.cell)]
  if after.schema.rule_of(sum.cell) is some(rule) {
    exclusions = rule.formula.exclusions()
    prove every child: Text {
      draft_spec.is_left_out(exclusions, earlier, child) == after.is_left_out(exclusions, child)
    }
  }
}

// A draft that has had just these writes holds what a Store would after them.
proof fn writes_are_shown(
  start: Draft,
  end: Draft,
  batch: [Change]?,
  writes: [Write],
  after: Store,
) {
  require end.has_records_of(start) and start.holds(batch)
  require every write in writes { end.is_due(batch, write) }
  require has_only_writes(end.store.schema, start.columns, end.columns, writes)
  require start.store.leads_to(batch, writes, after)
  claim end.shows(after)

  prove every write in writes {
    end.columns.get(end.store.schema.place(write.cell)) is some(column)
      and column.get(write.cell.id) == write.after
  }
}

// Whatever a draft has settled is right in a Store that has the same values.
proof fn settled_is_sound(
  start: Draft,
  end: Draft,
  batch: [Change]?,
  after: Store,
  sums: [UnaddableSum],
) {
  require end.has_records_of(start) and start.holds(batch)
  require end.shows(after) and end.is_settled_before(batch, end.columns.size, sums)
  claim every at, field in after.schema.fields {
    every id: Text {
      if after.exists(field.name.table, id) {
        after.obeys_rule(at, id) or lists_sum(sums, after.schema, at, id)
      }
    }
  } by {
    shown_alike(end, after)
  }

  claim every cell: Cell {
    if sums.is_empty() and start.store.gets_last_write(batch, after, cell) { after.agrees(cell) }
  } by {
    kept_unless_writable(start, end, batch, after, cell)
    prove end.is_settled(batch, after.schema.place(cell), cell.id)
  }
}

// A draft keeps just the values that mustn't be written.
proof fn kept_unless_writable(
  start: Draft,
  end: Draft,
  batch: [Change]?,
  after: Store,
  cell: Cell,
) {
  require end.has_records_of(start) and start.holds(batch)
  require end.shows(after) and after.exists(cell.table, cell.id)

  spec at = after.schema.place(cell)
  claim if after.schema.rule_of(cell) is some(rule) {
    end.is_kept(batch, at, rule, cell.id) == not start.store.may_write(batch, after, cell)
      and every value: Value {
        draft_spec.gives(rule.formula, end.columns[..at], cell.id, value)
          == after.gives(rule.formula, cell.id, value)
      }
  }

  shown_alike(end, after)
}

// A new draft of sound records has nothing to correct.
internal proof fn sound_is_settled(draft: Draft) {
  require draft.holds(none)
  claim if draft.store.is_sound() { draft.is_settled_before(none, draft.columns.size, []) }

  shown_alike(draft, draft.store)
}

// Each rule says the same of a draft, and of a Store that has the same values.
proof fn shown_alike(draft: Draft, store: Store) {
  require draft.shows(store)
  claim every at, field in store.schema.fields {
    every id: Text {
      if field.rule is some(rule) {
        draft_spec.is_frozen(rule, draft.records, draft.columns[..at], id)
            == store.is_frozen(rule, id)
          and draft_spec.is_frozen_by_link(rule, draft.records, draft.columns[..at], id)
            == store.is_frozen_by_link(rule, id)
          and every value: Value {
            draft_spec.gives(rule.formula, draft.columns[..at], id, value)
              == store.gives(rule.formula, id, value)
          }
      }
    }
  } by {
    if field.rule is some(rule) {
      same_verdict(rule, store, draft.records, draft.columns[..at], id)
    }
  }
}

// Any follow-up writes leave just what settling does, and then it has no sum that it can't add up.
internal proof fn only_follow_up(
  start: Draft,
  end: Draft,
  changes: [Change],
  outcome: Outcome,
  writes: [Write],
  after: Store,
) {
  require start.holds(changes) and settles_to(start, end, changes, outcome)
  require start.store.is_follow_up(changes, writes) and start.store.leads_to(changes, writes, after)
  claim outcome.unaddable.is_empty() and start.store.leads_to(changes, outcome.writes, after)

  only_due_values_change(start.store, changes, writes, after)
  prove is_outcome(start.store, changes, after)
  fields_are_determined(start, end, changes, outcome, after, end.columns.size)
  prove every sum in outcome.unaddable { false } by {
    cell_is_determined(start, end, changes, outcome, after, sum.cell)
  }

  prove every write in outcome.writes {
    end.columns.get(end.store.schema.place(write.cell)) is some(column)
      and column.get(write.cell.id) == write.after
  }
}

// Each field only reads those before it, so the two agree one field after another.
proof fn fields_are_determined(
  start: Draft,
  end: Draft,
  changes: [Change],
  outcome: Outcome,
  after: Store,
  count: Size,
) {
  require start.holds(changes) and settles_to(start, end, changes, outcome)
  require is_outcome(start.store, changes, after)
  require count <= end.columns.size
  claim end.shows_before(after, count)
  decreases count

  if count > 0 {
    at = count - 1
    fields_are_determined(start, end, changes, outcome, after, at)
    name = after.schema.fields[at].name
    prove every id: Text { end.columns[at].get(id) == after.value(at, id) } by {
      cell_is_determined(start, end, changes, outcome, after, Cell(name.table, id, name.field))
    }
  }
}

// If the two agree on the fields before a cell's, they agree on that cell.
proof fn cell_is_determined(
  start: Draft,
  end: Draft,
  changes: [Change],
  outcome: Outcome,
  after: Store,
  cell: Cell,
) {
  require start.holds(changes) and settles_to(start, end, changes, outcome)
  require is_outcome(start.store, changes, after)
  require after.schema.place(cell) < end.columns.size
    and end.shows_before(after, after.schema.place(cell))

  spec at = after.schema.place(cell)
  claim not lists_sum(outcome.unaddable, after.schema, at, cell.id)
  claim end.columns[at].get(cell.id) == after.value(at, cell.id)

  if after.exists(cell.table, cell.id) and after.schema.rule_of(cell) is some(rule) {
    same_verdict(rule, after, end.records, end.columns[..at], cell.id)
    prove end.is_kept(changes, at, rule, cell.id) == not start.store.may_write(changes, after, cell)
    prove if not end.is_kept(changes, at, rule, cell.id) {
      draft_spec.gives(rule.formula, end.columns[..at], cell.id, after.value(at, cell.id))
    }
  }

  prove every write in outcome.writes {
    if is_cell(write.cell, after.schema, at, cell.id) {
      write.cell == cell
        and after.exists(cell.table, cell.id)
        and start.store.may_write(changes, after, cell)
    }
  }
}

// Whether each value is worked out from its sources if it may be written, and is left alone if not.
spec fn is_outcome(store: Store, changes: [Change], after: Store) -> Bool {
  identical(after.schema, store.schema)
    and (every table: Text, id: Text {
      after.exists(table, id) == store.exists_after(changes, table, id)
    })
    and every cell: Cell {
      if after.exists(cell.table, cell.id) and store.may_write(changes, after, cell) {
        after.agrees(cell)
      } else {
        after.value_of(cell) == store.value_after(changes, store.schema.place(cell), cell.id)
      }
    }
}

spec fn Draft.shows_before(self, store: Store, count: Size) -> Bool {
  every at, column in @columns {
    every id: Text {
      if at < count { column.get(id) == store.value(at, id) }
    }
  }
}
