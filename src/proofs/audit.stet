// Lemmas about causes and origins.

part of audit

// A count or a sum can't change unless some child's part in it does.
proof fn blameless_is_unchanged(
  corrected: Draft,
  formula: Formula,
  id: Str,
  before: Value,
  after: Value,
) {
  require formula is not :copied(_, _) and can_read(formula, corrected.columns)
  require corrected.store.gives(formula, id, before)
    and agrees(formula, corrected.columns, id, after)
  require is_blameless(corrected.columns, formula, id)
  claim before == after

  were = corrected.store.children(formula.link(), id)
  are = corrected.columns[formula.link()].child_ids(id)
  if formula is :sum(_, source) {
    same_parts(
      were,
      are,
      child => number_in(corrected.store.value(source, child)),
      child => number_at(corrected.columns, source, child),
    )
  } else {
    same_members(were, are)
  }
}

proof fn same_parts(a: [Text], b: [Text], f: fn(Text) -> Int, g: fn(Text) -> Int) {
  require a.all_distinct(id => id) and b.all_distinct(id => id)
  require every id in a {
    f(id) == if b.has(id) { g(id) } else { 0 }
  }

  require every id in b { a.has(id) or g(id) == 0 }
  claim a.sum(f) == b.sum(g)

  both_in_a = a.filter(id => b.has(id))
  both_in_b = b.filter(id => a.has(id))
  filter_sum(a, id => b.has(id), f)
  filter_sum(b, id => a.has(id), g)
  prove a.sum(f) == both_in_a.sum(f)
  prove b.sum(g) == both_in_b.sum(g)
  same_members(both_in_a, both_in_b)
  sum_same(both_in_a, f, g)
  permutation_sum(both_in_a, both_in_b, g)
}

// Each corrected cell has a finding, and an earlier field's findings come first.
proof fn causes_come_first(stored: Draft, corrected: Draft, findings: [Finding]) {
  require stored.holds(none) and identical(corrected.store, stored.store)
  require is_in_field_order(stored.store.schema, findings.map(finding => finding.write))
  require has_only_writes(
    stored.store.schema,
    stored.columns,
    corrected.columns,
    findings.map(finding => finding.write),
  )
  require every finding in findings {
    has_stale_causes(corrected, finding.write.cell, finding.fault)
  }

  claim every at in 0..findings.size { has_earlier_causes(findings, at) }

  schema = stored.store.schema
  prove every cell: Cell {
    if is_corrected(corrected, cell) {
      any finding in findings { finding.write.cell == cell }
    }
  } by {
    prove any finding in findings {
      is_cell(finding.write.cell, schema, schema.place(cell), cell.id)
    }
  }

  prove every later in 0..findings.size {
    every sooner in 0..later {
      schema.place(findings[sooner].write.cell) <= schema.place(findings[later].write.cell)
    }
  }
}

// A set that has the causes of each of its cells has their origins too.
proof fn holds_all_origins(audit: Audit, upstream: Set<Cell>, cell: Cell) {
  require upstream.has(cell)
  require every each in upstream {
    every cause in audit.causes_of(each) { upstream.has(cause) }
  }

  claim every origin: Cell {
    if audit.leads_back(cell, origin) {
      upstream.has(origin)
        and audit.leads_back(origin, origin)
        and audit.cells.position(origin) is some(at)
        and audit.findings[at].fault is :original
    }
  }

  decreases audit.rank(cell)

  prove every cause in audit.causes_of(cell) {
    every origin: Cell {
      if audit.leads_back(cause, origin) {
        upstream.has(origin)
          and audit.leads_back(origin, origin)
          and audit.cells.position(origin) is some(at)
          and audit.findings[at].fault is :original
      }
    }
  } by {
    holds_all_origins(audit, upstream, cause)
  }
}

// If each cell of a list is `start` or a cause of an earlier one, their origins are origins of
// `start`.
proof fn holds_only_origins(audit: Audit, found: [Cell], start: Cell) {
  require every at, cell in found {
    cell == start or any sooner in 0..at { audit.causes_of(found[sooner]).has(cell) }
  }

  claim every cell in found {
    every origin: Cell {
      if audit.leads_back(cell, origin) { audit.leads_back(start, origin) }
    }
  }

  if not found.is_empty() { holds_only_origins(audit, found[..found.size - 1], start) }
}

proof fn has_an_origin(audit: Audit, cell: Cell) {
  claim audit.cells.has(cell) == any origin: Cell { audit.leads_back(cell, origin) }
  decreases audit.rank(cell)

  if audit.causes_of(cell).first() is some(cause) {
    has_an_origin(audit, cause)
  } else {
    prove audit.cells.has(cell) == audit.leads_back(cell, cell)
  }
}
