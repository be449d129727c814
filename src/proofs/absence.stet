// A child that's left out might as well not be there. Nothing calls this: it's only proved.

part of store

// A count or a sum gives just what one that leaves nothing out would give for the `rest` of the
// children. So if either can't be added up, neither can.
pub proof fn left_out_is_absent(all: Store, rest: Store, table: Str, total: Formula, parent: Str) {
  require total is not :copied(_, _) and rest.is_in(table, total.link())
  require every child: Text {
    if all.is_left_out(total.exclusions(), child) {
      not rest.exists(table, child)
    } else {
      rest.parent(total.link(), child) == all.parent(total.link(), child)
        and if total is :sum(_, source, _) { rest.value(source, child) == all.value(source, child) }
    }
  }

  claim every value: Value {
    all.gives(total, parent, value) == rest.gives(leaving_nothing_out(total), parent, value)
  }

  included = all.included(total.link(), total.exclusions(), parent)
  present = rest.included(total.link(), [], parent)
  same_members(included, present)
  if total is :sum(_, source, _) {
    same_parts(
      included,
      present,
      child => number_in(all.value(source, child)),
      child => number_in(rest.value(source, child)),
    )
  }
}

spec fn leaving_nothing_out(total: Formula) -> Formula {
  if total is :sum(link, source, _) { :sum(link, source, []) } else { :count(total.link(), []) }
}
