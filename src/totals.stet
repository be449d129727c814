// Adjusts a stored count or sum by the children that were edited, without visiting the others.

part proofs/totals

import ./affected { EditedFamilies, has_edited_children }
import ./column { Overlay, named_id }
import ./draft_spec { can_read }
import ./proofs/agreement { fits, same_parts }
import ./rules { Answer, is_at_stage_in_store, non_numbers, part_in_draft, part_in_store }
import ./schema { Formula, Position, Rule, Schema }
import ./store { Store, number_in }
import ./values { Cell, Value }

// The new totals of these parents, in the field that comes just after the `earlier` columns. It
// omits those that have to be added up afresh: a parent that's new, and a total that was frozen.
internal fn adjusted_totals(
  store: Store,
  rule: Rule,
  earlier: [Overlay],
  parents: [Text],
  families: EditedFamilies,
) -> Map<Text, Answer> {
  proved require store.is_sound() and overlays(earlier, store)
  proved require store.schema.fields.get(earlier.size) is some(field)
    and identical(field.rule, rule)
  proved require has_edited_children(families, rule.formula, earlier)
  claim draft_spec.are_answers(result, store.schema, rule.formula, earlier)

  var totals = Map<Text, Answer>()
  if rule.formula is :copied(_, _) { return totals }
  table = store.schema.fields[earlier.size].name.table
  for parent in parents {
    invariant draft_spec.are_answers(totals, store.schema, rule.formula, earlier)

    if not store.records[table].has(parent) or is_at_stage_in_store(store, rule, parent) {
      continue
    }

    prove store.obeys_rule(earlier.size, parent)
    :int(stored) = store.columns[earlier.size].get(parent) else panic("a live total is a number")
    children = families.get(parent)?.keys() else []
    totals[parent] = match adjusted(store, rule.formula, earlier, parent, stored, children) {
      some(total) => :value(total)
      none => :unaddable(edited_non_numbers(store.schema, rule.formula, earlier, parent, children))
    }
  }

  totals
}

// Swaps these children's old parts in a stored total for their new ones. It returns none if a new
// part isn't a number, or the total doesn't fit.
fn adjusted(
  store: Store,
  formula: Formula,
  columns: [Overlay],
  parent: Str,
  stored: Int,
  children: [Text],
) -> Value? {
  proved require formula is not :copied(_, _) and can_read(formula, columns)
  proved require overlays(columns, store) and store.gives(formula, parent, :int(stored))
  proved require children.all_distinct(id => id) and every child: Text {
    if draft_spec.is_edited_child_of(formula, columns, parent, child) { children.has(child) }
  }

  claim every value: Value {
    (result == value) == draft_spec.gives(formula, columns, parent, value)
  }

  claim every child: Text {
    children.has(child) or is_addable(columns, formula, parent, child)
  }

  var total = i128(stored)
  for done, child in children {
    invariant total
      == stored
        - children[..done].sum(each => store.part(formula, parent, each))
        + children[..done].sum(each => draft_spec.part(formula, columns, parent, each))

    total -= part_in_store(store, formula, parent, child) else panic("a live sum has only numbers")
    total += try part_in_draft(formula, columns, parent, child)
  }

  proof adjusting_agrees(store, formula, columns, parent, stored, children)
  :int(try Int.of(total))
}

// The parts that stop a sum. It could be added up before, so they're among the `edited` children.
fn edited_non_numbers(
  schema: Schema,
  formula: Formula,
  columns: [Overlay],
  parent: Str,
  edited: [Text],
) -> List<Cell> {
  proved require can_read(formula, columns) and every child: Text {
    edited.has(child) or is_addable(columns, formula, parent, child)
  }

  claim draft_spec.lists_non_numbers(result, schema, formula, columns, parent)

  :sum(link, source, exclusions) = formula else panic("only a sum can have no value")
  non_numbers(schema, source, exclusions, columns, columns[link].children_among(parent, edited))
}

// The claims are written in these terms.

spec fn overlays(columns: [Overlay], store: Store) -> Bool {
  columns.size <= store.columns.size
    and every at, column in columns { identical(column.stored, store.columns[at]) }
}

spec fn is_addable(columns: [Overlay], formula: Formula, parent: Str, child: Str) -> Bool {
  :sum(link, source, exclusions) = formula else return true
  link < columns.size
    and source < columns.size
    and if draft_spec.includes(columns, link, exclusions, parent, child) {
      columns[source].get(child) is :int(_) | :null
    }
}
