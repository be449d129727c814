// Lemmas about causes and origins.

part of audit

// A count or a sum can't change unless some child's part in it does.
proof fn blameless_is_unchanged(
  corrected: Draft,
  formula: Formula,
  id: Str,
  before: Value,
  after: Value,
) {
  require formula is not :copied(_, _) and can_read(formula, corrected.columns)
  require corrected.store.gives(formula, id, before)
    and draft_spec.gives(formula, corrected.columns, id, after)
  require is_blameless(corrected, formula, id)
  claim before == after

  were = corrected.store.included(formula.link(), formula.exclusions(), id)
  are = draft_spec.included(corrected.columns, formula.link(), formula.exclusions(), id)
  if formula is :sum(_, source, _) {
    same_parts(
      were,
      are,
      child => number_in(corrected.store.value(source, child)),
      child => draft_spec.number_at(corrected.columns, source, child),
    )
  } else {
    same_members(were, are)
  }
}

// A stage or a link that froze a value, and no longer does, has changed.
proof fn thawed_by_correction(rule: Rule, corrected: Draft, cell: Cell) {
  require reads_before(rule, corrected.columns.size) and corrected.has_stored_records()
  require looks_frozen_by(corrected.store, rule, cell.id, corrected.store.schema.place(cell))
  require not draft_spec.is_frozen(rule, corrected.records, corrected.columns, cell.id)
  claim is_corrected(corrected, cell)
}

// A rule says the same of all a draft's columns as of those before its own.
proof fn later_fields_are_unread(rule: Rule, draft: Draft, at: Size, id: Str, value: Value) {
  require at <= draft.columns.size and reads_before(rule, at) and fits(id)
  claim draft_spec.gives(rule.formula, draft.columns, id, value)
    == draft_spec.gives(rule.formula, draft.columns[..at], id, value)
  claim draft_spec.is_frozen(rule, draft.records, draft.columns, id)
    == draft_spec.is_frozen(rule, draft.records, draft.columns[..at], id)

  link = rule.formula.link()
  exclusions = rule.formula.exclusions()
  filter_same(
    draft.columns[link].child_ids(id),
    child => not draft_spec.is_left_out(exclusions, draft.columns, child),
    child => not draft_spec.is_left_out(exclusions, draft.columns[..at], child),
  )

  // Both have the same children. A program that adds the package doesn't find this by itself.
  prove draft_spec.included(draft.columns, link, exclusions, id)
    == draft_spec.included(draft.columns[..at], link, exclusions, id)

  // So both have the same total.
  if rule.formula is :sum(_, source, _) {
    sum_same(
      draft_spec.included(draft.columns, link, exclusions, id),
      child => draft_spec.number_at(draft.columns, source, child),
      child => draft_spec.number_at(draft.columns[..at], source, child),
    )
  }
}

// Each corrected cell has a finding, and an earlier field's findings come first.
proof fn causes_come_first(stored: Draft, corrected: Draft, findings: [Finding]) {
  require stored.holds(none) and identical(corrected.store, stored.store)
  require is_in_field_order(stored.store.schema, findings.map(finding => finding.write))
  require has_only_writes(
    stored.store.schema,
    stored.columns,
    corrected.columns,
    findings.map(finding => finding.write),
  )
  require every finding in findings {
    has_stale_causes(corrected, finding.write.cell, finding.fault)
  }

  claim every at in 0..findings.size { has_earlier_causes(findings, at) }

  schema = stored.store.schema
  prove every cell: Cell {
    if is_corrected(corrected, cell) {
      any finding in findings { finding.write.cell == cell }
    }
  } by {
    prove any finding in findings {
      is_cell(finding.write.cell, schema, schema.place(cell), cell.id)
    }
  }

  prove every later in 0..findings.size {
    every sooner in 0..later {
      schema.place(findings[sooner].write.cell) <= schema.place(findings[later].write.cell)
    }
  }
}

// A set that has the causes of each of its cells has their origins too.
proof fn holds_all_origins(audit: Audit, upstream: Set<Cell>, cell: Cell) {
  require upstream.has(cell)
  require every each in upstream {
    every cause in audit.causes_of(each) { upstream.has(cause) }
  }

  claim has_origins_of(audit, upstream, cell)
  decreases audit.rank(cell)

  prove every cause in audit.causes_of(cell) { has_origins_of(audit, upstream, cause) } by {
    holds_all_origins(audit, upstream, cause)
  }
}

// If each cell of a list is `start` or a cause of an earlier one, their origins are origins of
// `start`.
proof fn holds_only_origins(audit: Audit, found: [Cell], start: Cell) {
  require every at, cell in found {
    cell == start or any sooner in 0..at { audit.causes_of(found[sooner]).has(cell) }
  }

  claim every cell in found {
    every origin: Cell {
      if audit.leads_back(cell, origin) { audit.leads_back(start, origin) }
    }
  }

  if not found.is_empty() { holds_only_origins(audit, found[..found.size - 1], start) }
}

proof fn has_an_origin(audit: Audit, cell: Cell) {
  claim audit.cells.has(cell) == any origin: Cell { audit.leads_back(cell, origin) }
  decreases audit.rank(cell)

  if audit.causes_of(cell).first() is some(cause) { has_an_origin(audit, cause) }
}

// Terms that only the helpers' claims and the lemmas use.

spec fn is_corrected(corrected: Draft, cell: Cell) -> Bool {
  corrected.columns.get(corrected.store.schema.place(cell)) is some(column)
    and column.get(cell.id) != corrected.store.value_of(cell)
}

spec fn is_operand(formula: Formula, at: Size) -> Bool {
  formula.link() == at
    or (formula is :copied(_, source) | :sum(_, source, _) and source == at)
    or any exclusion in formula.exclusions() { exclusion.field == at }
}

spec fn was_or_is_child(link: Overlay, child: Str, parent: Str) -> Bool {
  named_id(link.stored.get(child)) == parent or named_id(link.get(child)) == parent
}

spec fn is_blameless(corrected: Draft, formula: Formula, id: Str) -> Bool {
  every child: Text { has_same_part(corrected, formula, child, id) }
}

spec fn has_same_part(corrected: Draft, formula: Formula, child: Str, parent: Str) -> Bool {
  corrected.store.part(formula, parent, child)
    == draft_spec.part(formula, corrected.columns, parent, child)
}

spec fn is_misleading(
  corrected: Draft,
  formula: Formula,
  child: Str,
  parent: Str,
  at: Size,
) -> Bool {
  link = corrected.columns.get(formula.link()) else return false
  exclusions = formula.exclusions()
  not has_same_part(corrected, formula, child, parent)
    and if named_id(link.stored.get(child)) != named_id(link.get(child)) {
      at == formula.link()
    } else if corrected.store.is_left_out(exclusions, child)
        != draft_spec.is_left_out(exclusions, corrected.columns, child) {
          has_new_verdict(exclusions, corrected.columns, child, at)
        } else {
          formula is :sum(_, source, _) and at == source
        }
}

// Whether correcting a child's field `at` brings it into one of these lists, or out of one.
spec fn has_new_verdict(exclusions: [Exclusion], columns: [Overlay], child: Str, at: Size) -> Bool {
  column = columns.get(at) else return false
  any each in exclusions {
    each.field == at
      and each.values.has(column.stored.get(child)) != each.values.has(column.get(child))
  }
}

// Whether an inherited fault has a cause, and each is a corrected cell of an earlier field.
spec fn has_stale_causes(corrected: Draft, cell: Cell, fault: Fault) -> Bool {
  opaque

  :inherited(causes) = fault else return true
  schema = corrected.store.schema
  not causes.is_empty() and every cause in causes {
    schema.place(cause) < schema.place(cell) and is_corrected(corrected, cause)
  }
}

spec fn lists_before(right: Store, differences: [FrozenDifference], end: Size) -> Bool {
  (every difference in differences { is_difference(right, difference) }) and every cell: Cell {
    if differs(right, cell) and right.schema.place(cell) < end { is_listed(differences, cell) }
  }
}

spec fn has_origins_of(audit: Audit, cells: Set<Cell>, cell: Cell) -> Bool {
  every origin: Cell {
    if audit.leads_back(cell, origin) {
      cells.has(origin)
        and audit.cells.position(origin) is some(at)
        and audit.findings[at].fault is :original
    }
  }
}
