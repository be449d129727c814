// What it means for stored records to be right. The claims on the public calls are written in these
// terms, which know nothing of drafts, indexes or the order of work.

part of store

// Records and their values.

internal spec fn Store.exists(self, table: Str, id: Str) -> Bool {
  @records.get(table) is some(ids) and ids.has(id)
}

internal spec fn Store.value(self, at: Size, id: Str) -> Value {
  if at < @columns.size { @columns[at].get(id) } else { :null }
}

internal spec fn Store.value_of(self, cell: Cell) -> Value { @value(@schema.place(cell), cell.id) }

internal spec fn Store.is_in(self, table: Str, at: Size) -> Bool {
  at < @schema.fields.size and @schema.fields[at].name.table == table
}

// The last value that's given for the field `at`, among some fields of a record in `table`.
internal spec fn Store.given(self, table: Str, fields: [(Text, Value)], at: Size) -> Value? {
  claim result is none or @is_in(table, at)

  last = try fields.last()
  if position_in(@schema.tables, table, last.0) == at { return last.1 }
  @given(table, fields[..fields.size - 1], at)
}

// The last value that some writes give to the field `at` of a record.
internal spec fn written(schema: Schema, writes: [Write], at: Size, id: Str) -> Value? {
  claim match result {
    some(value) => any write in writes {
      is_cell(write.cell, schema, at, id) and write.after == value
    }
    none => every write in writes { not is_cell(write.cell, schema, at, id) }
  }

  last = try writes.last()
  if is_cell(last.cell, schema, at, id) { return last.after }
  written(schema, writes[..writes.size - 1], at, id)
}

internal spec fn is_cell(cell: Cell, schema: Schema, at: Size, id: Str) -> Bool {
  position_in(schema.tables, cell.table, cell.field) == at and cell.id == id
}

// Changes, and the writes that follow them.

// Whether these are the writes that should follow a batch of changes, or with none, those of a
// repair. A single change is a batch of one.
internal spec fn Store.is_follow_up(self, batch: [Change]?, writes: [Write]) -> Bool {
  @are_due(batch, writes)
    // Once they're made, nothing is stale, and nor is what the batch froze.
    and every after: Store {
      if @leads_to(batch, writes, after) {
        after.is_sound() and every cell: Cell {
          if @gets_last_write(batch, after, cell) { after.agrees(cell) }
        }
      }
    }
}

// Whether these writes are right, though there may be others to make.
internal spec fn Store.are_due(self, batch: [Change]?, writes: [Write]) -> Bool {
  is_in_write_order(@schema, writes)
    // Each replaces what the changes left in a record that exists.
    and (every write in writes { @is_replaced_by(batch, write) })
    // Once they're made, each agrees with its sources, and only a last write was to a frozen value.
    and every after: Store {
      if @leads_to(batch, writes, after) {
        every write in writes {
          @may_write(batch, after, write.cell) and after.agrees(write.cell)
        }
      }
    }
}

internal spec fn Store.may_write(self, batch: [Change]?, after: Store, cell: Cell) -> Bool {
  after.is_live(cell) or @gets_last_write(batch, after, cell)
}

// Whether a batch brings a value to one of its declared stages, and leaves it to be worked out one
// last time.
internal spec fn Store.gets_last_write(self, batch: [Change]?, after: Store, cell: Cell) -> Bool {
  rule = @schema.rule_of(cell) else return false
  batch is not none
    and (not @is_at_stage(rule, cell.id) or @is_new_after(batch else [], cell.table, cell.id))
    and after.exists(cell.table, cell.id)
    and after.is_at_stage(rule, cell.id)
    and not after.is_frozen_by_link(rule, cell.id)
    and not @fills(batch else [], @schema.place(cell), cell.id)
}

// Whether a value is plain, or is frozen both here and `after`. That leaves out a copy that was
// only frozen for want of a parent, and ends up with both a parent and one of its declared stages.
internal spec fn Store.stays_as_given(self, after: Store, cell: Cell) -> Bool {
  rule = @schema.rule_of(cell) else return true
  (@is_at_stage(rule, cell.id) and after.is_frozen(rule, cell.id))
    or (@is_frozen(rule, cell.id) and after.is_frozen_by_link(rule, cell.id))
}

// Whether the last value that the changes give to the field `at` of this record isn't null. What
// they gave to a record that they then deleted doesn't count.
internal spec fn Store.fills(self, changes: [Change], at: Size, id: Str) -> Bool {
  @last_given(changes, at, id) is some(value) and value != :null
}

// Whether each change is allowed after the ones before it.
internal spec fn Store.allows(self, changes: [Change]) -> Bool {
  last = changes.last() else return true
  earlier = changes[..changes.size - 1]
  @allows(earlier) and @allows_next(earlier, last)
}

// Whether a change names only what's declared, and a record that's there, or for an insert, isn't.
internal spec fn Store.allows_next(self, earlier: [Change], change: Change) -> Bool {
  match change {
    :insert(table, id, fields) => @declares(table, fields) and not @exists_after(earlier, table, id)
    :update(table, id, fields) => @declares(table, fields) and @exists_after(earlier, table, id)
    :delete(table, id) => @declares(table, []) and @exists_after(earlier, table, id)
  }
}

// Whether a batch has no cause to be refused, as these writes and the records that they leave show.
internal spec fn Store.accepts(self, changes: [Change], writes: [Write], after: Store) -> Bool {
  @allows(changes)
    and @is_sound()
    and @is_follow_up(changes, writes)
    and @leads_to(changes, writes, after)
}

// The first change with a mistake is reported ahead of anything else, and only that has a position.
internal spec fn Store.may_refuse(self, changes: [Change], refusal: BatchError) -> Bool {
  match refusal.position {
    some(number) =>
      not @allows(changes) and @is_first_mistake(changes, number) and is_mistake(refusal.error)
    none => @allows(changes)
      and not is_mistake(refusal.error)
      and if refusal.error is :stale(_) { not @is_sound() }
  }
}

// Whether this change, counting from 1, is the first that isn't allowed.
internal spec fn Store.is_first_mistake(self, changes: [Change], number: Int) -> Bool {
  1 <= number <= changes.size
    and @allows(changes[..number - 1])
    and not @allows_next(changes[..number - 1], changes[number - 1])
}

// Whether an error is about a change itself, and not about stale records or a sum.
internal spec fn is_mistake(error: DataError) -> Bool {
  error is not (:stale(_) | :not_a_number(_) | :sum_too_large(_))
}

internal spec fn Store.declares(self, table: Str, fields: [(Text, Value)]) -> Bool {
  @schema.tables.has(table)
    and every (field, _) in fields { position_in(@schema.tables, table, field) is not none }
}

// No cell is written twice, and no write comes before one to a field that its rule reads.
internal spec fn is_in_write_order(schema: Schema, writes: [Write]) -> Bool {
  every later in 0..writes.size {
    every sooner in 0..later {
      writes[sooner].cell != writes[later].cell
        and not reads(schema, writes[sooner].cell, writes[later].cell)
    }
  }
}

spec fn reads(schema: Schema, reader: Cell, input: Cell) -> Bool {
  rule = schema.rule_of(reader) else return false
  at = schema.place(input)
  (any freeze in rule.freezes { freeze.field == at }) or match rule.formula {
    :copied(link, source) => link == at or source == at
    :count(link, exclusions) => link == at or any each in exclusions { each.field == at }
    :sum(link, source, exclusions) => link == at
      or source == at
      or any each in exclusions { each.field == at }
  }
}

internal spec fn Store.is_replaced_by(self, batch: [Change]?, write: Write) -> Bool {
  @exists_after(batch else [], write.cell.table, write.cell.id)
    and write.before == @value_after(batch else [], @schema.place(write.cell), write.cell.id)
    and write.before != write.after
}

// Whether `after` holds just what making the changes and then the writes would leave.
internal spec fn Store.leads_to(self, batch: [Change]?, writes: [Write], after: Store) -> Bool {
  identical(after.schema, @schema)
    and (every table: Text, id: Text {
      after.exists(table, id) == @exists_after(batch else [], table, id)
    })
    and every at in 0..@columns.size {
      every id: Text {
        after.value(at, id)
          == (written(@schema, writes, at, id) else @value_after(batch else [], at, id))
      }
    }
}

internal spec fn Store.exists_after(self, changes: [Change], table: Str, id: Str) -> Bool {
  last = changes.last() else return @exists(table, id)
  match last {
    :insert(its_table, its_id, _) if its_table == table and its_id == id => true
    :delete(its_table, its_id) if its_table == table and its_id == id => false
    else => @exists_after(changes[..changes.size - 1], table, id)
  }
}

// Whether the record that ends up with this id is one that the changes inserted.
internal spec fn Store.is_new_after(self, changes: [Change], table: Str, id: Str) -> Bool {
  last = changes.last() else return false
  match last {
    :insert(its_table, its_id, _) if its_table == table and its_id == id => true
    :delete(its_table, its_id) if its_table == table and its_id == id => false
    else => @is_new_after(changes[..changes.size - 1], table, id)
  }
}

internal spec fn Store.value_after(self, changes: [Change], at: Size, id: Str) -> Value {
  @last_given(changes, at, id) else @value(at, id)
}

// The last value that the changes give to the field `at` of a record. A delete gives null to all.
internal spec fn Store.last_given(self, changes: [Change], at: Size, id: Str) -> Value? {
  @given_by(try changes.last(), at, id) else @last_given(changes[..changes.size - 1], at, id)
}

internal spec fn Store.given_by(self, change: Change, at: Size, id: Str) -> Value? {
  match change {
    :insert(table, its_id, fields) | :update(table, its_id, fields) if its_id == id =>
      @given(table, fields, at)
    :delete(table, its_id) if its_id == id and @is_in(table, at) => :null
    else => none
  }
}

// What the rules say about stored records.

// Whether a cell is a copy, a count or a sum that isn't frozen.
internal spec fn Store.is_live(self, cell: Cell) -> Bool {
  @schema.rule_of(cell) is some(rule) and not @is_frozen(rule, cell.id)
}

// Whether every live copy, count and sum agrees with its sources.
internal spec fn Store.is_sound(self) -> Bool {
  every at, field in @schema.fields {
    every id: Text {
      if @exists(field.name.table, id) { @obeys_rule(at, id) }
    }
  }
}

// The same, but for these sums, which are just the live ones that can't be added up.
internal spec fn Store.is_sound_but_for(self, sums: [UnaddableSum]) -> Bool {
  (every sum in sums { @is_unaddable(sum) }) and every at, field in @schema.fields {
    every id: Text {
      if @exists(field.name.table, id) { @obeys_rule(at, id) or lists_sum(sums, @schema, at, id) }
    }
  }
}

internal spec fn lists_sum(sums: [UnaddableSum], schema: Schema, at: Int, id: Str) -> Bool {
  any sum in sums { schema.place(sum.cell) == at and sum.cell.id == id }
}

// Whether it's a live sum that has no right value, with all its parts that aren't numbers.
internal spec fn Store.is_unaddable(self, sum: UnaddableSum) -> Bool {
  rule = @schema.rule_of(sum.cell) else return false
  :sum(link, source, exclusions) = rule.formula else return false
  @exists(sum.cell.table, sum.cell.id)
    and not @is_frozen(rule, sum.cell.id)
    and (every value: Value { not @gives(rule.formula, sum.cell.id, value) })
    and every part: Cell {
      sum.stopped_by.has(part)
        == (@schema.place(part) == source
          and @includes(link, exclusions, sum.cell.id, part.id)
          and @value(source, part.id) is :text(_) | :bool(_))
    }
}

// Whether a cell is a copy, a count or a sum that holds what its sources give.
internal spec fn Store.agrees(self, cell: Cell) -> Bool {
  @schema.rule_of(cell) is some(rule) and @gives(rule.formula, cell.id, @value_of(cell))
}

internal spec fn Store.obeys_rule(self, at: Size, id: Str) -> Bool {
  field = @schema.fields.get(at) else return false
  rule = field.rule else return true
  @is_frozen(rule, id) or @gives(rule.formula, id, @value(at, id))
}

internal spec fn Store.is_frozen(self, rule: Rule, id: Str) -> Bool {
  @is_frozen_by_link(rule, id) or @is_at_stage(rule, id)
}

// Whether a record is at one of the stages that are declared for this rule.
internal spec fn Store.is_at_stage(self, rule: Rule, id: Str) -> Bool {
  any freeze in rule.freezes { @is_in_force(freeze, id) }
}

// Whether it's a copy that a stage depends on, and its link names no record that exists.
internal spec fn Store.is_frozen_by_link(self, rule: Rule, id: Str) -> Bool {
  rule.formula is :copied(link, _)
    and rule.frozen_by_link_to is some(table)
    and not (@parent(link, id) is some(parent) and @exists(table, parent))
}

internal spec fn Store.is_in_force(self, freeze: Freeze, id: Str) -> Bool {
  match freeze.stages {
    :one_of(stages) => any stage in stages { @holds_stage(freeze.field, id, stage) }
    :not_null => @value(freeze.field, id) != :null
  }
}

// A link also holds any stage that spells the id which it names.
spec fn Store.holds_stage(self, at: Position, id: Str, stage: Value) -> Bool {
  stage == @value(at, id)
    or (@schema.fields.get(at) is some(field)
      and field.is_link
      and @parent(at, id) is some(parent)
      and named_id(stage) == parent)
}

// Whether a formula gives this value for the record `id`.
internal spec fn Store.gives(self, formula: Formula, id: Str, value: Value) -> Bool {
  match formula {
    :copied(link, source) => match @parent(link, id) {
      some(parent) => value == @value(source, parent)
      none => value is :null
    }
    :count(link, exclusions) =>
      value is :int(count) and count == @included(link, exclusions, id).size
    :sum(link, source, exclusions) => value is :int(total)
      and total == @included(link, exclusions, id).sum(child => number_in(@value(source, child)))
      and every child: Text {
        if @includes(link, exclusions, id, child) { @value(source, child) is :int(_) | :null }
      }
  }
}

internal spec fn Store.parent(self, link: Position, id: Str) -> Text? { named_id(@value(link, id)) }

// Whether a record is a child of this parent, and isn't left out.
internal spec fn Store.includes(
  self,
  link: Position,
  exclusions: [Exclusion],
  parent: Str,
  child: Str,
) -> Bool {
  @parent(link, child) == parent and not @is_left_out(exclusions, child)
}

internal spec fn Store.is_left_out(self, exclusions: [Exclusion], child: Str) -> Bool {
  any exclusion in exclusions { @holds_listed(exclusion, child) }
}

internal spec fn Store.holds_listed(self, exclusion: Exclusion, child: Str) -> Bool {
  exclusion.values.has(@value(exclusion.field, child))
}

internal spec fn Store.included(
  self,
  link: Position,
  exclusions: [Exclusion],
  parent: Str,
) -> [Text] {
  claim every child: Text {
    result.has(child) == @includes(link, exclusions, parent, child)
  }

  claim result.all_distinct(child => child)

  field = @schema.fields.get(link) else return []
  ids = @records.get(field.name.table) else return []
  ids.keys().filter(child => @includes(link, exclusions, parent, child))
}

// What a record adds to this parent's count or sum.
internal spec fn Store.part(self, formula: Formula, parent: Str, child: Str) -> Int {
  if not @includes(formula.link(), formula.exclusions(), parent, child) { return 0 }
  if formula is :sum(_, source, _) { number_in(@value(source, child)) } else { 1 }
}

internal spec fn number_in(value: Value) -> Int {
  if value is :int(number) { number } else { 0 }
}
