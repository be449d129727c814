// What a rule says about one record. A name that ends in `_in_store` goes by the stored records,
// and one that ends in `_in_draft` by the edits on top of them.

import ./column { Overlay, named_id }
import ./draft_spec { can_read }
import ./records { Records }
import ./schema { Exclusion, Formula, Position, Rule, Schema, cell_at }
import ./store { Store }
import ./values { Cell, Value }

internal fn is_frozen_in_draft(rule: Rule, records: Records, columns: [Overlay], id: Str) -> Bool {
  claim result == draft_spec.is_frozen(rule, records, columns, id)

  rule.freezes.any(freeze => columns[freeze.field].is_at(freeze.stages, id))
    or freezing_link_in_draft(rule, records, columns, id) is not none
}

// Whether a record is at one of the rule's declared stages.
internal fn is_at_stage_in_store(store: Store, rule: Rule, id: Str) -> Bool {
  claim result == store.is_at_stage(rule, id)

  rule.freezes.any(freeze => store.columns[freeze.field].is_at(freeze.stages, id))
}

// The link, if any, that freezes this record's copy by naming no parent that exists.
internal fn freezing_link_in_draft(
  rule: Rule,
  records: Records,
  columns: [Overlay],
  id: Str,
) -> Position? {
  claim result
    == if draft_spec.is_frozen_by_link(rule, records, columns, id) {
      rule.formula.link()
    } else {
      none
    }

  :copied(link, _) = rule.formula else return none
  table = try rule.frozen_by_link_to
  parent = named_id(columns[link].get(id)) else return link
  if records.has(table, parent) { none } else { link }
}

// Works out a field of the record `id` from the columns that its formula reads. It returns none for
// a sum that can't be added up.
internal fn derive(formula: Formula, columns: [Overlay], id: Str) -> Value? {
  proved require can_read(formula, columns)
  claim every value: Value {
    (result == value) == draft_spec.gives(formula, columns, id, value)
  }

  match formula {
    :copied(link, source) => {
      parent = named_id(columns[link].get(id)) else return :null
      columns[source].get(parent)
    }
    :count(link, exclusions) => :int(included_in_draft(columns, link, exclusions, id).size)
    :sum(link, source, exclusions) => {
      // The running total is wider than an Int, so that the children's order can't matter.
      var total: i128 = 0
      for child in included_in_draft(columns, link, exclusions, id) {
        total += try amount(columns[source].get(child))
      }

      :int(try Int.of(total))
    }
  }
}

// What a formula gives. A sum that's only too large is stopped by no cell.
internal type Answer = value(Value) | unaddable(stopped_by: List<Cell>)

// The same as `derive`, but it also says what stops a sum.
internal fn fresh_answer(schema: Schema, formula: Formula, columns: [Overlay], id: Str) -> Answer {
  proved require can_read(formula, columns)
  claim draft_spec.is_answer(result, schema, formula, columns, id)

  if derive(formula, columns, id) is some(value) { return :value(value) }
  :sum(link, source, exclusions) = formula else panic("only a sum can have no value")
  :unaddable(non_numbers(schema, source, exclusions, columns, columns[link].children(id)))
}

// The `source` of each of these children that isn't left out, and holds a text or a Bool there.
internal fn non_numbers(
  schema: Schema,
  source: Position,
  exclusions: [Exclusion],
  columns: [Overlay],
  children: [Text],
) -> List<Cell> {
  proved require source < columns.size
  claim every cell: Cell {
    result.has(cell)
      == (children.has(cell.id) and draft_spec.stops_sum(cell, schema, source, exclusions, columns))
  }

  var cells = List<Cell>()
  for child in children {
    if is_left_out_in_draft(exclusions, columns, child) { continue }
    if amount(columns[source].get(child)) is none { cells.push(cell_at(schema, source, child)) }
  }

  cells
}

// A parent's children, without those that are left out.
fn included_in_draft(
  columns: [Overlay],
  link: Position,
  exclusions: [Exclusion],
  parent: Str,
) -> List<Text> {
  claim result == draft_spec.included(columns, link, exclusions, parent)

  var children = columns[link].children(parent)
  if exclusions.is_empty() { return children }
  children.retain(child => not is_left_out_in_draft(exclusions, columns, child))
  children
}

internal fn is_left_out_in_draft(exclusions: [Exclusion], columns: [Overlay], child: Str) -> Bool {
  claim result == draft_spec.is_left_out(exclusions, columns, child)

  exclusions.any(exclusion => exclusion.values.has(columns[exclusion.field].get(child)))
}

internal fn is_left_out_in_store(store: Store, exclusions: [Exclusion], child: Str) -> Bool {
  claim result == store.is_left_out(exclusions, child)

  exclusions.any(exclusion => exclusion.values.has(store.columns[exclusion.field].get(child)))
}

internal fn part_in_store(store: Store, formula: Formula, parent: Str, child: Str) -> Int? {
  if is_left_out_in_store(store, formula.exclusions(), child) { return 0 }
  part(formula, parent, at => store.columns[at].get(child))
}

internal fn part_in_draft(formula: Formula, columns: [Overlay], parent: Str, child: Str) -> Int? {
  if is_left_out_in_draft(formula.exclusions(), columns, child) { return 0 }
  part(formula, parent, at => columns[at].get(child))
}

// What a record with these fields adds to a parent's count or sum, or none if it isn't a number.
inline fn part(formula: Formula, parent: Str, field: fn(Position) -> Value) -> Int? {
  match formula {
    :copied(_, _) => panic("a copy isn't a total")
    :count(link, _) => if named_id(field(link)) == parent { 1 } else { 0 }
    :sum(link, source, _) => if named_id(field(link)) == parent { amount(field(source)) } else { 0 }
  }
}

// What a value adds to a sum. Skipping a text such as "12" would hide a wrong total.
internal fn amount(value: Value) -> Int? {
  match value {
    :int(number) => number
    :null => 0
    :bool(_) | :text(_) => none
  }
}
