// Finds the records that a draft's edits reach, without visiting the others.

import ./column { Overlay, named_id }
import ./draft { Draft }
import ./draft_spec
import ./schema { Formula, Position, Rule }
import ./store { Store }
import ./values { Value }

// For each parent, its old and new children that have an edit which a count or a sum reads.
internal type EditedFamilies = Map<Text, Set<Text>>

// The records whose field `at` has to be worked out again, given the edits to it and to the
// columns that its rule reads. Some of them may not exist.
internal fn affected_ids(
  draft: Draft,
  at: Position,
  rule: Rule,
  families: EditedFamilies,
) -> Set<Text> {
  proved require draft.has_rule(at, rule)
  proved require has_edited_children(families, rule.formula, draft.columns[..at])

  // A child that moves affects the parent that it left, and the one that it joined.
  claim if rule.formula is :count(link, _) | :sum(link, _, _) {
    every child: Text {
      if draft.columns[link].is_edited(child) { has_parents(result, draft.columns[link], child) }
    }
  }

  // Any other record has no edit to its value, and no change to what decides it.
  claim every id: Text {
    result.has(id)
      or (not draft.columns[at].is_edited(id)
        and draft_spec.can_skip(draft.store, rule, draft.records, draft.columns[..at], id))
  }

  earlier = draft.columns[..at]
  var ids = Set.of(draft.columns[at].edited_ids())
  for done, freeze in rule.freezes {
    invariant every id: Text {
      ids.has(id)
        or (not draft.columns[at].is_edited(id) and every each in rule.freezes[..done] {
          draft_spec.is_unedited(earlier, each.field, id)
        })
    }

    ids.extend(earlier[freeze.field].edited_ids())
  }

  match rule.formula {
    :copied(link, source) => {
      ids.extend(earlier[link].edited_ids())

      // A parent may have any number of children, so an edit that was undone mustn't reach them.
      add_followers(edit ids, draft.store, at, rule, earlier[source].changed_ids())
      if rule.frozen_by_link_to is some(table) {
        add_followers(edit ids, draft.store, at, rule, draft.records.changed_ids(table))
      }
    }
    :count(..) | :sum(..) => ids.extend(families.keys())
  }

  ids
}

// This goes by the stored links and stages. A child with an edit to those is affected anyway.
fn add_followers(edit ids: Set<Text>, store: Store, at: Position, rule: Rule, parents: [Text]) {
  proved require at < store.columns.size and identical(store.schema.fields[at].rule, rule)
  claim every id: Text {
    if (old ids).has(id) or is_stored_follower_of_any(store, rule, id, parents) { ids.has(id) }
  }

  for parent in parents { ids.extend(store.followers_of(at, rule, parent)) }
}

// Puts each edited child under both its old and its new parent. A copy has no families.
internal fn edited_families(formula: Formula, columns: [Overlay]) -> EditedFamilies {
  claim has_edited_children(result, formula, columns)

  var families = EditedFamilies()
  (:count(link, _) | :sum(link, _, _)) = formula else return families
  children = edited_children(formula, columns, link)
  for done, child in children {
    invariant every each in children[..done] { is_under_both(families, columns[link], each) }

    add_child(edit families, columns[link].stored.get(child), child)
    add_child(edit families, columns[link].get(child), child)
  }

  families
}

fn add_child(edit families: EditedFamilies, link: Value, child: Str) {
  claim every parent: Text, other: Text {
    is_under(families, parent, other)
      == (is_under(old families, parent, other) or (other == child and named_id(link) == parent))
  }

  parent = named_id(link) else return
  families.get_or_insert(parent, Set()).add(child)
}

// The children with an edit to any field that a count or a sum reads. One may be listed twice.
fn edited_children(formula: Formula, columns: [Overlay], link: Position) -> List<Text> {
  proved require link == formula.link() and formula is not :copied(_, _)
  claim every child: Text {
    result.has(child) or draft_spec.is_unedited_child(formula, columns, child)
  }

  var children = columns[link].edited_ids()
  if formula is :sum(_, source, _) { children.append(columns[source].edited_ids()) }
  spec first = children
  for done, exclusion in formula.exclusions() {
    invariant every child: Text {
      children.has(child)
        or (not first.has(child) and every each in formula.exclusions()[..done] {
          draft_spec.is_unedited(columns, each.field, child)
        })
    }

    children.append(columns[exclusion.field].edited_ids())
  }

  children
}

// The claims are written in these terms, and those of draft_spec.stet.

internal spec fn has_edited_children(
  families: EditedFamilies,
  formula: Formula,
  columns: [Overlay],
) -> Bool {
  (:count(link, _) | :sum(link, _, _)) = formula else return true
  link < columns.size and every child: Text {
    draft_spec.is_unedited_child(formula, columns, child)
      or is_under_both(families, columns[link], child)
  }
}

spec fn is_under(families: Map<Text, Set<Text>>, parent: Str, child: Str) -> Bool {
  families.get(parent) is some(children) and children.has(child)
}

spec fn is_under_both(families: Map<Text, Set<Text>>, link: Overlay, child: Str) -> Bool {
  (if named_id(link.stored.get(child)) is some(left) { is_under(families, left, child) })
    and (if named_id(link.get(child)) is some(joined) { is_under(families, joined, child) })
}

spec fn has_parents(ids: Set<Text>, link: Overlay, child: Str) -> Bool {
  (if named_id(link.stored.get(child)) is some(left) { ids.has(left) })
    and (if named_id(link.get(child)) is some(joined) { ids.has(joined) })
}

spec fn is_stored_follower_of_any(store: Store, rule: Rule, id: Str, parents: [Text]) -> Bool {
  store.parent(rule.formula.link(), id) is some(parent)
    and parents.has(parent)
    and not store.is_at_stage(rule, id)
}
