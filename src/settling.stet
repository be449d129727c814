// Corrects a draft's values one field at a time, and lists the writes.

part of draft

// The writes that a draft needs, and the sums that no write can put right.
internal data Outcome { writes: List<Write> = [], unaddable: List<UnaddableSum> = [] }

// The writes, unless a sum would be left wrong.
internal fn Outcome.into_writes(take self) -> List<Write> fails DataError {
  claim succeeds == (old @unaddable).is_empty()

  sum = @unaddable.first() else return @writes
  if sum.stopped_by.first() is some(part) { fail :not_a_number(part) }
  fail :sum_too_large(sum.cell)
}

// Brings each value that isn't kept into agreement with its sources. One pass is enough, because a
// field only reads those before it. A sum that can't be added up is left as it is, for later fields
// to read.
internal fn Draft.settle(edit self) -> Outcome {
  proved require not @is_batch or @store.is_sound()
  claim identical(self, Draft { ..old self, columns: @columns })

  // No write is to a kept value, and each is right for the sources and stages as they end up.
  claim every write in result.writes { @is_due(write) }
  claim every write in result.writes { (old self).is_replaced_by(write) }
  claim is_in_field_order(@store.schema, result.writes)

  // Nothing else changes.
  claim has_only_writes(@store.schema, old @columns, @columns, result.writes)

  // No value is left stale, but for the listed sums. Those have no right value, even with their
  // sources corrected.
  claim @is_settled_before(@columns.size, result.unaddable)
  claim every sum in result.unaddable { @is_stuck(sum) }

  // What's right already needs no writes.
  claim if (old self).is_settled_before(@columns.size, []) {
    result.writes.is_empty() and result.unaddable.is_empty()
  }

  var writes = List<Write>(), unaddable = List<UnaddableSum>()
  for at, field in @store.schema.fields {
    invariant identical(self, Draft { ..old self, columns: @columns })
    invariant every write in writes { @store.schema.place(write.cell) < at and @is_due(write) }
    invariant every sum in unaddable { @store.schema.place(sum.cell) < at and @is_stuck(sum) }
    invariant every write in writes { (old self).is_replaced_by(write) }
    invariant is_in_field_order(@store.schema, writes)
    invariant has_only_writes(@store.schema, old @columns, @columns, writes)
    invariant every later in at..@columns.size { identical(@columns[later], (old @columns)[later]) }
    invariant @is_settled_before(at, unaddable)
    invariant if (old self).is_settled_before(@columns.size, []) {
      writes.is_empty() and unaddable.is_empty() and identical(self, old self)
    }

    rule = field.rule else continue
    families = if @is_batch {
      edited_families(rule.formula, @columns[..at])
    } else {
      EditedFamilies()
    }

    ids = @ids_to_check(at, rule, families)
    totals: Map<Text, Answer> = if @is_batch {
      adjusted_totals(@store, rule, @columns[..at], ids, families)
    } else {
      Map()
    }

    spec before = @columns
    outcome =
      settle_field(@store.schema, rule.formula, @columns[..at], edit @columns[at], ids, totals)

    // The earlier fields stay settled, since neither they nor their inputs were touched.
    prove every done in 0..=at { identical(@columns[..done], before[..done]) }
    prove every done in 0..at { identical(@columns[done], before[done]) }
    prove every write in outcome.writes { @store.schema.place(write.cell) == at and @is_due(write) }

    writes.append(outcome.writes)
    unaddable.append(outcome.unaddable)
  }

  Outcome { writes, unaddable }
}

// Corrects these records' values in `column`, which comes just after the `earlier` ones.
fn settle_field(
  schema: Schema,
  formula: Formula,
  earlier: [Overlay],
  edit column: Overlay,
  ids: [Text],
  take totals: Map<Text, Answer>,  // Counts or sums that are already worked out.
) -> Outcome {
  proved require can_read(formula, earlier)
  proved require draft_spec.are_answers(totals, schema, formula, earlier)
  claim identical(column.stored, old column.stored)
  claim every id in ids {
    draft_spec.gives(formula, earlier, id, column.get(id))
      or lists_sum(result.unaddable, schema, earlier.size, id)
  }

  claim every write in result.writes { is_right(write, schema, formula, earlier, column) }
  claim every id: Text {
    column.get(id) == (old column).get(id) or any write in result.writes { write.cell.id == id }
  }

  claim every write in result.writes {
    ids.has(write.cell.id)
      and write.before == (old column).get(write.cell.id)
      and write.before != write.after
  }

  claim result.writes.all_distinct(write => write.cell.id)
  claim if every id in ids { draft_spec.gives(formula, earlier, id, (old column).get(id)) } {
    result.writes.is_empty() and result.unaddable.is_empty() and identical(column, old column)
  }

  claim every sum in result.unaddable {
    ids.has(sum.cell.id) and has_no_value(sum, schema, formula, earlier)
  }

  var writes = List<Write>(), unaddable = List<UnaddableSum>()
  var unused = totals
  for id in ids {
    invariant every write in writes { is_right(write, schema, formula, earlier, column) }
    invariant draft_spec.are_answers(unused, schema, formula, earlier)

    answer = unused.swap_remove(id) else fresh_answer(schema, formula, earlier, id)
    after = match take answer {
      :value(value) => value
      :unaddable(stopped_by) => {
        unaddable.push(UnaddableSum { cell: cell_at(schema, earlier.size, id), stopped_by })
        continue
      }
    }

    before = column.get(id)
    if before == after { continue }
    column.put(id, after)
    writes.push(Write { cell: cell_at(schema, earlier.size, id), before, after })
  }

  Outcome { writes, unaddable }
}

// The claims are written in these terms.

internal spec fn Draft.is_kept(self, at: Size, rule: Rule, id: Str) -> Bool {
  field = @store.schema.fields.get(at) else return false
  at < @columns.size
    and if @is_batch
        and (@records.is_new(field.name.table, id) or not @store.is_at_stage(rule, id))
        and not @is_filled(at, id) {
          draft_spec.is_frozen_by_link(rule, @records, @columns[..at], id)
        } else {
          draft_spec.is_frozen(rule, @records, @columns[..at], id)
        }
}

spec fn Draft.is_settled(self, at: Size, id: Str) -> Bool {
  field = @store.schema.fields.get(at) else return false
  rule = field.rule else return true
  at < @columns.size
    and (@is_kept(at, rule, id)
      or draft_spec.gives(rule.formula, @columns[..at], id, @columns[at].get(id)))
}

spec fn Draft.is_settled_before(self, end: Int, unaddable: [UnaddableSum]) -> Bool {
  every at, field in @store.schema.fields {
    every id: Text {
      if at < end and @exists(field.name.table, id) {
        @is_settled(at, id) or lists_sum(unaddable, @store.schema, at, id)
      }
    }
  }
}

// Whether it's a sum that isn't kept, and has no right value.
spec fn Draft.is_stuck(self, sum: UnaddableSum) -> Bool {
  at = @store.schema.place(sum.cell)
  rule = @store.schema.rule_of(sum.cell) else return false
  at < @columns.size
    and @exists(sum.cell.table, sum.cell.id)
    and not @is_kept(at, rule, sum.cell.id)
    and has_no_value(sum, @store.schema, rule.formula, @columns[..at])
}

spec fn has_no_value(
  sum: UnaddableSum,
  schema: Schema,
  formula: Formula,
  earlier: [Overlay],
) -> Bool {
  schema.place(sum.cell) == earlier.size
    and (every value: Value { not draft_spec.gives(formula, earlier, sum.cell.id, value) })
    and draft_spec.lists_non_numbers(sum.stopped_by, schema, formula, earlier, sum.cell.id)
}

// Whether a write is to a record that exists, and replaces what that holds with something else.
spec fn Draft.is_replaced_by(self, write: Write) -> Bool {
  @exists(write.cell.table, write.cell.id)
    and @columns.get(@store.schema.place(write.cell)) is some(column)
    and write.before == column.get(write.cell.id)
    and write.before != write.after
}

internal spec fn is_in_field_order(schema: Schema, writes: [Write]) -> Bool {
  every j in 0..writes.size {
    every i in 0..j {
      schema.place(writes[i].cell) <= schema.place(writes[j].cell)
        and writes[i].cell != writes[j].cell
    }
  }
}

internal spec fn has_only_writes(
  schema: Schema,
  before: [Overlay],
  after: [Overlay],
  writes: [Write],
) -> Bool {
  before.size == after.size and every at in 0..after.size {
    every id: Text {
      after[at].get(id) == before[at].get(id)
        or any write in writes { is_cell(write.cell, schema, at, id) }
    }
  }
}

// Whether a write is to a value that isn't kept, and is right for it.
internal spec fn Draft.is_due(self, write: Write) -> Bool {
  at = @store.schema.place(write.cell)
  rule = @store.schema.rule_of(write.cell) else return false
  at < @columns.size
    and not @is_kept(at, rule, write.cell.id)
    and is_right(write, @store.schema, rule.formula, @columns[..at], @columns[at])
}

// Whether a write is to `column`, and gives what the formula does, which the column ends up with.
spec fn is_right(
  write: Write,
  schema: Schema,
  formula: Formula,
  earlier: [Overlay],
  column: Overlay,
) -> Bool {
  is_to_field(write, schema, earlier.size)
    and draft_spec.gives(formula, earlier, write.cell.id, write.after)
    and column.get(write.cell.id) == write.after
}

spec fn is_to_field(write: Write, schema: Schema, at: Int) -> Bool {
  schema.fields.get(at) is some(field)
    and write.cell.table == field.name.table
    and write.cell.field == field.name.field
}
