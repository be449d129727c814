// Lemmas about adjusting a total.

part of totals

// Swapping the edited children's old parts for their new ones gives what a fresh total would.
proof fn adjusting_agrees(
  store: Store,
  formula: Formula,
  columns: [Overlay],
  parent: Str,
  stored: Int,
  children: [Text],
) {
  require formula is not :copied(_, _) and can_read(formula, columns) and overlays(columns, store)
  require Int.min_value() <= stored <= Int.max_value()
    and store.gives(formula, parent, :int(stored))
  require children.all_distinct(id => id) and every child: Text {
    if draft_spec.is_edited_child_of(formula, columns, parent, child) { children.has(child) }
  }

  require every child in children { fits(child) and is_addable(columns, formula, parent, child) }
  claim every value: Value {
    draft_spec.gives(formula, columns, parent, value)
      == (value is :int(total)
        and total
          == stored
            - children.sum(child => store.part(formula, parent, child))
            + children.sum(child => draft_spec.part(formula, columns, parent, child)))
  }

  were = store.included(formula.link(), formula.exclusions(), parent)
  are = draft_spec.included(columns, formula.link(), formula.exclusions(), parent)
  same_rest(
    were,
    are,
    children,
    child => store.part(formula, parent, child),
    child => draft_spec.part(formula, columns, parent, child),
  )
  if formula is :sum(_, source, _) {
    sum_same(
      were,
      child => store.part(formula, parent, child),
      child => number_in(store.value(source, child)),
    )
    sum_same(
      are,
      child => draft_spec.part(formula, columns, parent, child),
      child => draft_spec.number_at(columns, source, child),
    )
    prove every child: Text { is_addable(columns, formula, parent, child) }
  } else {
    sum_bounds(were, child => store.part(formula, parent, child), 1, 1)
    sum_bounds(are, child => draft_spec.part(formula, columns, parent, child), 1, 1)
  }
}

// Two sums whose terms only differ for the `changed` ids are the same without those.
proof fn same_rest(a: [Text], b: [Text], changed: [Text], f: fn(Text) -> Int, g: fn(Text) -> Int) {
  require a.all_distinct(id => id) and b.all_distinct(id => id) and changed.all_distinct(id => id)
  require every id: Text { a.has(id) or f(id) == 0 }
  require every id: Text { b.has(id) or g(id) == 0 }
  require every id: Text { changed.has(id) or f(id) == g(id) }
  claim a.sum(f) - changed.sum(f) == b.sum(g) - changed.sum(g)

  filter_sum(a, id => changed.has(id), f)
  filter_sum(b, id => changed.has(id), g)
  same_parts(a.filter(id => changed.has(id)), changed, f, f)
  same_parts(b.filter(id => changed.has(id)), changed, g, g)
  same_parts(a.filter(id => not changed.has(id)), b.filter(id => not changed.has(id)), f, g)
}
