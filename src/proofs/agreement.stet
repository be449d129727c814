// Lemmas that carry a rule's verdict between a draft's columns and a Store.

import ../column { Overlay, named_id }
import ../draft_spec { can_read }
import ../records { Records }
import ../schema { Exclusion, Position, Rule, reads_before }
import ../store { Store, number_in }
import ../values { Value }

// A proof's texts have no limit, and a program's all fit. A lemma has to require this of an id that
// reaches code, or it's only proved here, and not in a program that adds the package.
pub spec fn fits(id: Str) -> Bool { id.size <= Size.max_items() }

// A rule says the same of a record in both, if all that it reads for that record is the same.
pub proof fn same_verdict(rule: Rule, store: Store, records: Records, columns: [Overlay], id: Str) {
  require fits(id)
  require reads_before(rule, columns.size) and can_read(rule.formula, columns)
  require reads_alike(rule, store, records, columns, id)
  claim draft_spec.is_frozen(rule, records, columns, id) == store.is_frozen(rule, id)
  claim every value: Value {
    draft_spec.gives(rule.formula, columns, id, value) == store.gives(rule.formula, id, value)
  }

  if rule.formula is :count(link, exclusions) | :sum(link, _, exclusions) {
    same_members(
      draft_spec.included(columns, link, exclusions, id),
      store.included(link, exclusions, id),
    )
  }

  if rule.formula is :sum(link, source, exclusions) {
    permutation_sum(
      draft_spec.included(columns, link, exclusions, id),
      store.included(link, exclusions, id),
      child => draft_spec.number_at(columns, source, child),
    )
    sum_same(
      store.included(link, exclusions, id),
      child => draft_spec.number_at(columns, source, child),
      child => number_in(store.value(source, child)),
    )
  }
}

pub proof fn same_members(a: [Text], b: [Text]) {
  require a.all_distinct(id => id) and b.all_distinct(id => id)
  require every id in a + b { a.has(id) == b.has(id) }
  claim is_permutation(a, b)
}

// Two sums are equal if they have the same terms, apart from zeros.
pub proof fn same_parts(a: [Text], b: [Text], f: fn(Text) -> Int, g: fn(Text) -> Int) {
  require a.all_distinct(id => id) and b.all_distinct(id => id)
  require every id in a {
    f(id) == if b.has(id) { g(id) } else { 0 }
  }

  require every id in b { a.has(id) or g(id) == 0 }
  claim a.sum(f) == b.sum(g)

  both_in_a = a.filter(id => b.has(id))
  both_in_b = b.filter(id => a.has(id))

  // Each sum is just that of the ids which are in both lists.
  filter_sum(a, id => b.has(id), f)
  filter_sum(b, id => a.has(id), g)
  prove a.sum(f) == both_in_a.sum(f)
  prove b.sum(g) == both_in_b.sum(g)
  same_members(both_in_a, both_in_b)
  sum_same(both_in_a, f, g)
  permutation_sum(both_in_a, both_in_b, g)
}

pub spec fn reads_alike(
  rule: Rule,
  store: Store,
  records: Records,
  columns: [Overlay],
  id: Str,
) -> Bool {
  (every freeze in rule.freezes {
    is_alike(store, columns, freeze.field, id)
      and store.schema.fields.get(freeze.field) is some(field)
      and columns[freeze.field].stored.is_link == field.is_link
  })
    and match rule.formula {
      :copied(link, source) => is_alike(store, columns, link, id)
        and (if store.parent(link, id) is some(parent) {
          is_alike(store, columns, source, parent)
            and if rule.frozen_by_link_to is some(table) {
              records.exists(table, parent) == store.exists(table, parent)
            }
        })
      :count(link, exclusions) => includes_alike(store, columns, link, exclusions, id)
      :sum(link, source, exclusions) => includes_alike(store, columns, link, exclusions, id)
        and every child: Text {
          if store.includes(link, exclusions, id, child) { is_alike(store, columns, source, child) }
        }
    }
}

spec fn is_alike(store: Store, columns: [Overlay], at: Position, id: Str) -> Bool {
  at < columns.size and columns[at].get(id) == store.value(at, id)
}

spec fn includes_alike(
  store: Store,
  columns: [Overlay],
  link: Position,
  exclusions: [Exclusion],
  id: Str,
) -> Bool {
  link < columns.size and every child: Text {
    draft_spec.includes(columns, link, exclusions, id, child)
      == store.includes(link, exclusions, id, child)
  }
}

// If a record's inputs are unchanged, its rule reads just what it read before the edits.
pub proof fn unchanged_inputs_read_alike(
  rule: Rule,
  store: Store,
  records: Records,
  columns: [Overlay],
  id: Str,
) {
  require fits(id)
  require reads_before(rule, columns.size) and can_read(rule.formula, columns)
  require identical(records.stored, store.records) and columns.size <= store.columns.size
  require every at, column in columns { identical(column.stored, store.columns[at]) }
  require draft_spec.has_unchanged_inputs(rule, records, columns, id)
  claim reads_alike(rule, store, records, columns, id)
}
