// What a rule says about one record. A name that ends in `_in_store` goes by the stored records,
// and one that ends in `_in_draft` by the edits on top of them.

import ./column { Overlay, named_id }
import ./draft_spec { can_read }
import ./records { Records }
import ./schema { Exclusion, Formula, Position, Rule }
import ./store { Store }
import ./values { Value }

internal fn is_frozen_in_draft(rule: Rule, records: Records, columns: [Overlay], id: Str) -> Bool {
  claim result == draft_spec.is_frozen(rule, records, columns, id)

  rule.freezes.any(freeze => columns[freeze.field].is_at(freeze.stages, id))
    or freezing_link_in_draft(rule, records, columns, id) is not none
}

// Whether a record is at one of the rule's declared stages.
internal fn is_at_stage_in_store(store: Store, rule: Rule, id: Str) -> Bool {
  claim result == store.is_at_stage(rule, id)

  rule.freezes.any(freeze => store.columns[freeze.field].is_at(freeze.stages, id))
}

// The link, if any, that freezes this record's copy by naming no parent that exists.
internal fn freezing_link_in_draft(
  rule: Rule,
  records: Records,
  columns: [Overlay],
  id: Str,
) -> Position? {
  claim result
    == if draft_spec.is_frozen_by_link(rule, records, columns, id) {
      rule.formula.link()
    } else {
      none
    }

  :copied(link, _) = rule.formula else return none
  table = try rule.frozen_by_link_to
  parent = named_id(columns[link].get(id)) else return link
  if records.has(table, parent) { none } else { link }
}

// Works out a field of the record `id` from the columns that its formula reads. It returns none for
// a sum that can't be added up.
internal fn derive(formula: Formula, columns: [Overlay], id: Str) -> Value? {
  proved require can_read(formula, columns)
  claim every value: Value {
    (result == value) == draft_spec.gives(formula, columns, id, value)
  }

  match formula {
    :copied(link, source) => {
      parent = named_id(columns[link].get(id)) else return :null
      columns[source].get(parent)
    }
    :count(link, exclusions) => :int(included_in_draft(columns, link, exclusions, id).size)
    :sum(link, source, exclusions) => {
      // The running total is wider than an Int, so that the children's order can't matter.
      var total: i128 = 0
      for child in included_in_draft(columns, link, exclusions, id) {
        total += try amount(columns[source].get(child))
      }

      :int(try Int.of(total))
    }
  }
}

// A parent's children, without those that are left out.
fn included_in_draft(
  columns: [Overlay],
  link: Position,
  exclusions: [Exclusion],
  parent: Str,
) -> List<Text> {
  claim result == draft_spec.included(columns, link, exclusions, parent)

  var children = columns[link].children(parent)
  if exclusions.is_empty() { return children }
  children.retain(child => not is_left_out_in_draft(exclusions, columns, child))
  children
}

internal fn is_left_out_in_draft(exclusions: [Exclusion], columns: [Overlay], child: Str) -> Bool {
  claim result == draft_spec.is_left_out(exclusions, columns, child)

  exclusions.any(exclusion => exclusion.values.has(columns[exclusion.field].get(child)))
}

internal fn is_left_out_in_store(store: Store, exclusions: [Exclusion], child: Str) -> Bool {
  claim result == store.is_left_out(exclusions, child)

  exclusions.any(exclusion => exclusion.values.has(store.columns[exclusion.field].get(child)))
}

internal fn part_in_store(store: Store, formula: Formula, parent: Str, child: Str) -> Int? {
  if is_left_out_in_store(store, formula.exclusions(), child) { return 0 }
  part(formula, parent, at => store.columns[at].get(child))
}

internal fn part_in_draft(formula: Formula, columns: [Overlay], parent: Str, child: Str) -> Int? {
  if is_left_out_in_draft(formula.exclusions(), columns, child) { return 0 }
  part(formula, parent, at => columns[at].get(child))
}

// What a record with these fields adds to a parent's count or sum, or none if it isn't a number.
inline fn part(formula: Formula, parent: Str, field: fn(Position) -> Value) -> Int? {
  match formula {
    :copied(_, _) => panic("a copy isn't a total")
    :count(link, _) => if named_id(field(link)) == parent { 1 } else { 0 }
    :sum(link, source, _) => if named_id(field(link)) == parent { amount(field(source)) } else { 0 }
  }
}

// What a value adds to a sum. Skipping a text such as "12" would hide a wrong total.
internal fn amount(value: Value) -> Int? {
  match value {
    :int(number) => number
    :null => 0
    :bool(_) | :text(_) => none
  }
}

// The records whose field `at` has to be worked out again, given the edits to it and to the
// columns that its rule reads. Some of them may not exist.
internal fn affected(
  store: Store,
  at: Position,
  rule: Rule,
  records: Records,
  columns: [Overlay],
) -> Set<Text> {
  proved require columns.size == store.columns.size
    and every each, column in columns { identical(column.stored, store.columns[each]) }
  proved require at < columns.size and identical(store.schema.fields[at].rule, rule)

  // A child that moves affects the parent that it left, and the one that it joined.
  claim if rule.formula is :count(link, _) | :sum(link, _, _) {
    every child: Text {
      if columns[link].is_edited(child) { has_parents(result, columns[link], child) }
    }
  }

  // Any other record has no edit to its value, and no change to what decides it.
  claim every id: Text {
    result.has(id)
      or (not columns[at].is_edited(id) and is_unaffected(store, rule, records, columns, id))
  }

  var ids = Set.of(columns[at].edited_ids())
  for done, freeze in rule.freezes {
    invariant every id: Text {
      ids.has(id)
        or (not columns[at].is_edited(id)
          and every each in rule.freezes[..done] { is_unedited(columns, each.field, id) })
    }

    ids.extend(columns[freeze.field].edited_ids())
  }

  match rule.formula {
    :copied(link, source) => {
      ids.extend(columns[link].edited_ids())

      // A parent may have any number of children, so an edit that was undone mustn't reach them.
      add_followers(edit ids, store, at, rule, columns[source].changed_ids())
      if rule.frozen_by_link_to is some(table) {
        add_followers(edit ids, store, at, rule, records.changed_ids(table))
      }
    }
    :count(link, _) | :sum(link, _, _) =>
      add_parents(edit ids, columns[link], edited_children(rule.formula, columns, link))
  }

  ids
}

// The children with an edit to any field that a count or a sum reads. One may be listed twice.
internal fn edited_children(formula: Formula, columns: [Overlay], link: Position) -> List<Text> {
  proved require link == formula.link() and formula is not :copied(_, _)
  claim every child: Text {
    result.has(child) or is_unedited_child(formula, columns, child)
  }

  var children = columns[link].edited_ids()
  if formula is :sum(_, source, _) { children.append(columns[source].edited_ids()) }
  spec first = children
  for done, exclusion in formula.exclusions() {
    invariant every child: Text {
      children.has(child)
        or (not first.has(child) and every each in formula.exclusions()[..done] {
          is_unedited(columns, each.field, child)
        })
    }

    children.append(columns[exclusion.field].edited_ids())
  }

  children
}

// This goes by the stored links and stages. A child with an edit to those is affected anyway.
fn add_followers(edit ids: Set<Text>, store: Store, at: Position, rule: Rule, parents: [Text]) {
  proved require at < store.columns.size and identical(store.schema.fields[at].rule, rule)
  claim every id: Text {
    if (old ids).has(id) or is_stored_follower_of_any(store, rule, id, parents) { ids.has(id) }
  }

  for parent in parents { ids.extend(store.followers_of(at, rule, parent)) }
}

// Adds both the old and the new parent of each child.
fn add_parents(edit ids: Set<Text>, link: Overlay, children: [Text]) {
  claim every child in children { has_parents(ids, link, child) }
  claim every id: Text {
    if (old ids).has(id) { ids.has(id) }
  }

  for child in children {
    if named_id(link.stored.get(child)) is some(old_parent) { ids.add(old_parent) }
    if named_id(link.get(child)) is some(new_parent) { ids.add(new_parent) }
  }
}

// The claims are written in these terms. Keep them apart from the code that they check.

spec fn is_stored_follower_of_any(store: Store, rule: Rule, id: Str, parents: [Text]) -> Bool {
  store.parent(rule.formula.link(), id) is some(parent)
    and parents.has(parent)
    and not store.is_at_stage(rule, id)
}

spec fn has_parents(ids: Set<Text>, link: Overlay, child: Str) -> Bool {
  (if named_id(link.stored.get(child)) is some(left) { ids.has(left) })
    and (if named_id(link.get(child)) is some(joined) { ids.has(joined) })
}

spec fn is_unedited(columns: [Overlay], at: Position, id: Str) -> Bool {
  at < columns.size and not columns[at].is_edited(id)
}

// Whether nothing that a record's rule reads has changed, or it stays at a frozen stage.
internal spec fn is_unaffected(
  store: Store,
  rule: Rule,
  records: Records,
  columns: [Overlay],
  id: Str,
) -> Bool {
  opaque

  is_untouched(rule, records, columns, id)
    or (store.is_at_stage(rule, id)
      and every freeze in rule.freezes { is_unedited(columns, freeze.field, id) })
}

internal spec fn is_untouched(rule: Rule, records: Records, columns: [Overlay], id: Str) -> Bool {
  (every freeze in rule.freezes { is_unedited(columns, freeze.field, id) }) and match rule.formula {
    :copied(link, source) => is_unedited(columns, link, id)
      and (if columns[link].stored.is_link and named_id(columns[link].get(id)) is some(parent) {
        source < columns.size
          and columns[source].get(parent) == columns[source].stored.get(parent)
          and if rule.frozen_by_link_to is some(table) {
            records.exists(table, parent) == records.existed(table, parent)
          }
      })
    :count(..) | :sum(..) => every child: Text {
      not may_have_changed(rule.formula, columns, id, child)
    }
  }
}

// Whether a record is an old or a new child of this parent, with an edit that its total reads.
internal spec fn may_have_changed(
  formula: Formula,
  columns: [Overlay],
  parent: Str,
  child: Str,
) -> Bool {
  link = columns.get(formula.link()) else return false
  (named_id(link.stored.get(child)) == parent or named_id(link.get(child)) == parent)
    and not is_unedited_child(formula, columns, child)
}

spec fn is_unedited_child(formula: Formula, columns: [Overlay], child: Str) -> Bool {
  is_unedited(columns, formula.link(), child)
    and (every exclusion in formula.exclusions() { is_unedited(columns, exclusion.field, child) })
    and if formula is :sum(_, source, _) { is_unedited(columns, source, child) }
}
