// Corrects a draft's values one field at a time, and lists the writes.

part of draft

// The writes that a draft needs, and the sums that no write can put right.
internal data Outcome { writes: List<Write> = [], unaddable: List<UnaddableSum> = [] }

// The writes, unless a sum would be left wrong.
internal fn Outcome.into_writes(take self) -> List<Write> fails DataError {
  claim succeeds == (old @unaddable).is_empty()

  sum = @unaddable.first() else return @writes
  if sum.stopped_by.first() is some(part) { fail :not_a_number(part) }
  fail :sum_too_large(sum.cell)
}

// Brings these records' field `at` into agreement with its sources, and adds to the outcome. Doing
// so for each field in turn is enough, because a field only reads those before it. A sum that can't
// be added up is left as it is, for later fields to read.
internal fn Draft.settle_field(
  edit self,
  at: Position,
  rule: Rule,
  ids: [Text],
  take totals: Map<Text, Answer>,  // Counts or sums that are already worked out.
  edit outcome: Outcome,
  start: ProofOnly<Draft>,
  batch: ProofOnly<List<Change>?>,
) {
  proved require @has_rule(at, rule) and @must_settle(batch, at, rule, ids)
  proved require draft_spec.are_answers(totals, @store.schema, rule.formula, @columns[..at])
  proved require settles_before(start, self, batch, outcome, at)
  claim settles_before(start, self, batch, outcome, at + 1)

  spec before = @columns
  more = settle_column(@store.schema, rule.formula, @columns[..at], edit @columns[at], ids, totals)

  // The earlier fields stay settled, since neither they nor their inputs were touched.
  prove every done in 0..=at { identical(@columns[..done], before[..done]) }
  prove every done in 0..at { identical(@columns[done], before[done]) }
  prove every write in more.writes {
    @store.schema.place(write.cell) == at and @is_due(batch, write)
  }

  outcome.writes.append(more.writes)
  outcome.unaddable.append(more.unaddable)
}

// Corrects these records' values in `column`, which comes just after the `earlier` ones.
fn settle_column(
  schema: Schema,
  formula: Formula,
  earlier: [Overlay],
  edit column: Overlay,
  ids: [Text],
  take totals: Map<Text, Answer>,
) -> Outcome {
  proved require can_read(formula, earlier)
  proved require draft_spec.are_answers(totals, schema, formula, earlier)
  claim identical(column.stored, old column.stored)
  claim every id in ids {
    draft_spec.gives(formula, earlier, id, column.get(id))
      or lists_sum(result.unaddable, schema, earlier.size, id)
  }

  claim every write in result.writes { is_right(write, schema, formula, earlier, column) }
  claim every id: Text {
    column.get(id) == (old column).get(id) or any write in result.writes { write.cell.id == id }
  }

  claim every write in result.writes {
    ids.has(write.cell.id)
      and write.before == (old column).get(write.cell.id)
      and write.before != write.after
  }

  claim result.writes.all_distinct(write => write.cell.id)
  claim if every id in ids { draft_spec.gives(formula, earlier, id, (old column).get(id)) } {
    result.writes.is_empty() and result.unaddable.is_empty() and identical(column, old column)
  }

  claim every sum in result.unaddable {
    ids.has(sum.cell.id) and has_no_value(sum, schema, formula, earlier)
  }

  var writes = List<Write>(), unaddable = List<UnaddableSum>()
  var unused = totals
  for id in ids {
    invariant every write in writes { is_right(write, schema, formula, earlier, column) }
    invariant draft_spec.are_answers(unused, schema, formula, earlier)

    answer = unused.swap_remove(id) else fresh_answer(schema, formula, earlier, id)
    after = match take answer {
      :value(value) => value
      :unaddable(stopped_by) => {
        unaddable.push(UnaddableSum { cell: cell_at(schema, earlier.size, id), stopped_by })
        continue
      }
    }

    before = column.get(id)
    if before == after { continue }
    column.put(id, after)
    writes.push(Write { cell: cell_at(schema, earlier.size, id), before, after })
  }

  Outcome { writes, unaddable }
}

// The claims are written in these terms. As in soundness.stet, a `batch` of none means a repair.

// Whether settling every field of `start` leaves `end`, with this outcome.
internal spec fn settles_to(start: Draft, end: Draft, batch: [Change]?, outcome: Outcome) -> Bool {
  settles_before(start, end, batch, outcome, end.columns.size)
}

// The same, for just the first `count` fields.
internal spec fn settles_before(
  start: Draft,
  end: Draft,
  batch: [Change]?,
  outcome: Outcome,
  count: Int,
) -> Bool {
  schema = end.store.schema
  end.has_records_of(start)
    // No write is to a kept value, and each is right for the sources and stages as they end up.
    and (every write in outcome.writes {
      schema.place(write.cell) < count and end.is_due(batch, write)
    })
    and (every write in outcome.writes { start.is_replaced_by(write) })
    and is_in_field_order(schema, outcome.writes)
    // Nothing else changes.
    and has_only_writes(schema, start.columns, end.columns, outcome.writes)
    and (every at, column in end.columns { at < count or identical(column, start.columns[at]) })
    // No value is left stale, but for the listed sums. Those have no right value, even with their
    // sources corrected.
    and end.is_settled_before(batch, count, outcome.unaddable)
    and (every sum in outcome.unaddable {
      schema.place(sum.cell) < count and end.is_stuck(batch, sum)
    })
    // What's right already needs no writes.
    and if start.is_settled_before(batch, start.columns.size, []) {
      outcome.writes.is_empty() and outcome.unaddable.is_empty() and identical(end, start)
    }
}

// Whether none of these records' values is kept, and every other record's is right already.
internal spec fn Draft.must_settle(
  self,
  batch: [Change]?,
  at: Size,
  rule: Rule,
  ids: [Text],
) -> Bool {
  field = @store.schema.fields.get(at) else return false
  (every id in ids {
    @exists(field.name.table, id) and not @is_kept(batch, at, rule, id)
  })
    and every id: Text {
      if @exists(field.name.table, id) { ids.has(id) or @is_settled(batch, at, id) }
    }
}

// Whether a value is frozen, and isn't due its last write.
internal spec fn Draft.is_kept(self, batch: [Change]?, at: Size, rule: Rule, id: Str) -> Bool {
  field = @store.schema.fields.get(at) else return false
  at < @columns.size
    and if batch is some(changes)
        and (@records.is_new(field.name.table, id) or not @store.is_at_stage(rule, id))
        and not @store.fills(changes, at, id) {
          draft_spec.is_frozen_by_link(rule, @records, @columns[..at], id)
        } else {
          draft_spec.is_frozen(rule, @records, @columns[..at], id)
        }
}

internal spec fn Draft.is_settled(self, batch: [Change]?, at: Size, id: Str) -> Bool {
  field = @store.schema.fields.get(at) else return false
  rule = field.rule else return true
  at < @columns.size
    and (@is_kept(batch, at, rule, id)
      or draft_spec.gives(rule.formula, @columns[..at], id, @columns[at].get(id)))
}

internal spec fn Draft.is_settled_before(
  self,
  batch: [Change]?,
  end: Int,
  unaddable: [UnaddableSum],
) -> Bool {
  every at, field in @store.schema.fields {
    every id: Text {
      if at < end and @exists(field.name.table, id) {
        @is_settled(batch, at, id) or lists_sum(unaddable, @store.schema, at, id)
      }
    }
  }
}

// Whether it's a sum that isn't kept, and has no right value.
internal spec fn Draft.is_stuck(self, batch: [Change]?, sum: UnaddableSum) -> Bool {
  at = @store.schema.place(sum.cell)
  rule = @store.schema.rule_of(sum.cell) else return false
  at < @columns.size
    and @exists(sum.cell.table, sum.cell.id)
    and not @is_kept(batch, at, rule, sum.cell.id)
    and has_no_value(sum, @store.schema, rule.formula, @columns[..at])
}

spec fn has_no_value(
  sum: UnaddableSum,
  schema: Schema,
  formula: Formula,
  earlier: [Overlay],
) -> Bool {
  schema.place(sum.cell) == earlier.size
    and (every value: Value { not draft_spec.gives(formula, earlier, sum.cell.id, value) })
    and draft_spec.lists_non_numbers(sum.stopped_by, schema, formula, earlier, sum.cell.id)
}

// Whether a write is to a record that exists, and replaces what that holds with something else.
spec fn Draft.is_replaced_by(self, write: Write) -> Bool {
  @exists(write.cell.table, write.cell.id)
    and @columns.get(@store.schema.place(write.cell)) is some(column)
    and write.before == column.get(write.cell.id)
    and write.before != write.after
}

internal spec fn is_in_field_order(schema: Schema, writes: [Write]) -> Bool {
  every j in 0..writes.size {
    every i in 0..j {
      schema.place(writes[i].cell) <= schema.place(writes[j].cell)
        and writes[i].cell != writes[j].cell
    }
  }
}

internal spec fn has_only_writes(
  schema: Schema,
  before: [Overlay],
  after: [Overlay],
  writes: [Write],
) -> Bool {
  before.size == after.size and every at in 0..after.size {
    every id: Text {
      after[at].get(id) == before[at].get(id)
        or any write in writes { is_cell(write.cell, schema, at, id) }
    }
  }
}

// Whether a write is to a value that isn't kept, and is right for it.
internal spec fn Draft.is_due(self, batch: [Change]?, write: Write) -> Bool {
  at = @store.schema.place(write.cell)
  rule = @store.schema.rule_of(write.cell) else return false
  at < @columns.size
    and not @is_kept(batch, at, rule, write.cell.id)
    and is_right(write, @store.schema, rule.formula, @columns[..at], @columns[at])
}

// Whether a write is to `column`, and gives what the formula does, which the column ends up with.
spec fn is_right(
  write: Write,
  schema: Schema,
  formula: Formula,
  earlier: [Overlay],
  column: Overlay,
) -> Bool {
  is_to_field(write, schema, earlier.size)
    and draft_spec.gives(formula, earlier, write.cell.id, write.after)
    and column.get(write.cell.id) == write.after
}

spec fn is_to_field(write: Write, schema: Schema, at: Int) -> Bool {
  schema.fields.get(at) is some(field)
    and write.cell.table == field.name.table
    and write.cell.field == field.name.field
}
