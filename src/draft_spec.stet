// What a rule means for a draft's columns. Where soundness.stet has the same idea for stored
// records, the two share a name, so write this one with its prefix, as in `draft_spec.is_frozen`.
// Keep these apart from the code that they check, in rules.stet and affected.stet.

import ./column { Overlay, named_id }
import ./records { Records }
import ./rules { Answer }
import ./schema { Exclusion, Formula, Position, Rule, Schema }
import ./store { Store }
import ./values { Cell, Value }

internal spec fn is_frozen(rule: Rule, records: Records, columns: [Overlay], id: Str) -> Bool {
  is_frozen_by_link(rule, records, columns, id) or any freeze in rule.freezes {
    freeze.field < columns.size and match freeze.stages {
      :one_of(stages) => any stage in stages { holds_stage(columns[freeze.field], id, stage) }
      :not_null => columns[freeze.field].get(id) != :null
    }
  }
}

spec fn holds_stage(column: Overlay, id: Str, stage: Value) -> Bool {
  stage == column.get(id)
    or (column.stored.is_link
      and named_id(column.get(id)) is some(parent)
      and named_id(stage) == parent)
}

internal spec fn is_frozen_by_link(
  rule: Rule,
  records: Records,
  columns: [Overlay],
  id: Str,
) -> Bool {
  rule.formula is :copied(link, _)
    and rule.frozen_by_link_to is some(table)
    and link < columns.size
    and not (named_id(columns[link].get(id)) is some(parent) and records.exists(table, parent))
}

internal spec fn can_read(formula: Formula, columns: [Overlay]) -> Bool {
  formula.link() < columns.size
    and columns[formula.link()].stored.is_link
    and (every exclusion in formula.exclusions() { exclusion.field < columns.size })
    and if formula is :copied(_, source) | :sum(_, source, _) { source < columns.size }
}

// Whether a value is what a formula's sources say that it should be.
internal spec fn gives(formula: Formula, columns: [Overlay], id: Str, value: Value) -> Bool {
  match formula {
    :copied(link, source) => link < columns.size and match named_id(columns[link].get(id)) {
      some(parent) => source < columns.size and value == columns[source].get(parent)
      none => value is :null
    }
    :count(link, exclusions) => link < columns.size
      and value is :int(count)
      and count == included(columns, link, exclusions, id).size
    :sum(link, source, exclusions) => link < columns.size
      and value is :int(total)
      and total
        == included(columns, link, exclusions, id).sum(child => number_at(columns, source, child))
      and source < columns.size
      and every child: Text {
        if includes(columns, link, exclusions, id, child) {
          columns[source].get(child) is :int(_) | :null
        }
      }
  }
}

internal spec fn includes(
  columns: [Overlay],
  link: Position,
  exclusions: [Exclusion],
  parent: Str,
  child: Str,
) -> Bool {
  link < columns.size
    and named_id(columns[link].get(child)) == parent
    and not is_left_out(exclusions, columns, child)
}

internal spec fn is_left_out(exclusions: [Exclusion], columns: [Overlay], child: Str) -> Bool {
  any exclusion in exclusions {
    exclusion.field < columns.size and exclusion.values.has(columns[exclusion.field].get(child))
  }
}

internal spec fn included(
  columns: [Overlay],
  link: Position,
  exclusions: [Exclusion],
  parent: Str,
) -> [Text] {
  claim every child: Text {
    result.has(child)
      == (includes(columns, link, exclusions, parent, child) and columns[link].stored.is_link)
  }

  claim result.all_distinct(child => child)

  links = columns.get(link) else return []
  links.child_ids(parent).filter(child => not is_left_out(exclusions, columns, child))
}

// Whether it has the value that a formula gives, or if there's none, the parts that stop the sum.
internal spec fn is_answer(
  answer: Answer,
  schema: Schema,
  formula: Formula,
  columns: [Overlay],
  id: Str,
) -> Bool {
  match answer {
    :value(given) => every value: Value { (value == given) == gives(formula, columns, id, value) }
    :unaddable(stopped_by) => (every value: Value { not gives(formula, columns, id, value) })
      and lists_non_numbers(stopped_by, schema, formula, columns, id)
  }
}

internal spec fn are_answers(
  answers: Map<Text, Answer>,
  schema: Schema,
  formula: Formula,
  columns: [Overlay],
) -> Bool {
  every id: Text {
    if answers.get(id) is some(answer) { is_answer(answer, schema, formula, columns, id) }
  }
}

internal spec fn lists_non_numbers(
  cells: [Cell],
  schema: Schema,
  formula: Formula,
  columns: [Overlay],
  id: Str,
) -> Bool {
  formula is :sum(link, source, exclusions)
    and link < columns.size
    and source < columns.size
    and every cell: Cell {
      cells.has(cell)
        == (schema.place(cell) == source
          and includes(columns, link, exclusions, id, cell.id)
          and columns[source].get(cell.id) is :text(_) | :bool(_))
    }
}

// Whether a child's cell would stop a sum of `source` in its parent.
internal spec fn stops_sum(
  cell: Cell,
  schema: Schema,
  source: Position,
  exclusions: [Exclusion],
  columns: [Overlay],
) -> Bool {
  schema.place(cell) == source
    and source < columns.size
    and not is_left_out(exclusions, columns, cell.id)
    and columns[source].get(cell.id) is :text(_) | :bool(_)
}

// What a record adds to this parent's count or sum.
internal spec fn part(formula: Formula, columns: [Overlay], parent: Str, child: Str) -> Int {
  if not includes(columns, formula.link(), formula.exclusions(), parent, child) { return 0 }
  if formula is :sum(_, source, _) { number_at(columns, source, child) } else { 1 }
}

internal spec fn number_at(columns: [Overlay], at: Position, id: Str) -> Int {
  if at < columns.size and columns[at].get(id) is :int(number) { number } else { 0 }
}

// Whether nothing that a record's rule reads has changed, or it stays at a frozen stage.
internal spec fn can_skip(
  store: Store,
  rule: Rule,
  records: Records,
  columns: [Overlay],
  id: Str,
) -> Bool {
  opaque

  has_unchanged_inputs(rule, records, columns, id)
    or (store.is_at_stage(rule, id)
      and every freeze in rule.freezes { is_unedited(columns, freeze.field, id) })
}

// Whether all that a record's rule reads is as it's stored.
internal spec fn has_unchanged_inputs(
  rule: Rule,
  records: Records,
  columns: [Overlay],
  id: Str,
) -> Bool {
  (every freeze in rule.freezes { is_unedited(columns, freeze.field, id) }) and match rule.formula {
    :copied(link, source) => is_unedited(columns, link, id)
      and (if columns[link].stored.is_link and named_id(columns[link].get(id)) is some(parent) {
        source < columns.size
          and columns[source].get(parent) == columns[source].stored.get(parent)
          and if rule.frozen_by_link_to is some(table) {
            records.exists(table, parent) == records.existed(table, parent)
          }
      })
    :count(..) | :sum(..) => every child: Text {
      not is_edited_child_of(rule.formula, columns, id, child)
    }
  }
}

// Whether a record is an old or a new child of this parent, with an edit that its total reads.
internal spec fn is_edited_child_of(
  formula: Formula,
  columns: [Overlay],
  parent: Str,
  child: Str,
) -> Bool {
  link = columns.get(formula.link()) else return false
  (named_id(link.stored.get(child)) == parent or named_id(link.get(child)) == parent)
    and not is_unedited_child(formula, columns, child)
}

internal spec fn is_unedited_child(formula: Formula, columns: [Overlay], child: Str) -> Bool {
  is_unedited(columns, formula.link(), child)
    and (every exclusion in formula.exclusions() { is_unedited(columns, exclusion.field, child) })
    and if formula is :sum(_, source, _) { is_unedited(columns, source, child) }
}

internal spec fn is_unedited(columns: [Overlay], at: Position, id: Str) -> Bool {
  at < columns.size and not columns[at].is_edited(id)
}
