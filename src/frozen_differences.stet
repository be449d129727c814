// Finds the frozen values that differ from their corrected sources.

part of audit

fn frozen_differences(corrected: Draft) -> List<FrozenDifference> {
  proved require corrected.has_stored_records()
  claim every right: Store {
    if corrected.shows(right) { lists_differences(right, result) }
  }

  var differences = List<FrozenDifference>()
  for at, field in corrected.store.schema.fields {
    invariant every right: Store {
      if corrected.shows(right) { lists_before(right, differences, at) }
    }

    rule = field.rule else continue
    ids = corrected.store.records[field.name.table]
    for id in ids {
      invariant every right: Store {
        if corrected.shows(right) {
          lists_before(right, differences, at) and every cell: Cell {
            if differs(right, cell) and right.schema.place(cell) == at {
              _rest.has(cell.id) or is_listed(differences, cell)
            }
          }
        }
      }

      if frozen_difference(corrected, at, rule, id) is some(difference) {
        differences.push(difference)
      }
    }
  }

  differences
}

fn frozen_difference(corrected: Draft, at: Position, rule: Rule, id: Str) -> FrozenDifference? {
  proved require corrected.store.schema.fields.get(at) is some(field)
    and identical(field.rule, rule)
    and corrected.exists(field.name.table, id)
  claim if result is some(difference) { is_cell(difference.cell, corrected.store.schema, at, id) }
  claim every right: Store {
    if corrected.shows(right) {
      match result {
        some(difference) => is_difference(right, difference)
        none => not right.is_frozen(rule, id) or right.gives(rule.formula, id, right.value(at, id))
      }
    }
  }

  columns = corrected.columns
  prove every right: Store {
    if corrected.shows(right) {
      draft_spec.is_frozen(rule, corrected.records, columns, id) == right.is_frozen(rule, id)
        and every value: Value {
          draft_spec.gives(rule.formula, columns, id, value) == right.gives(rule.formula, id, value)
        }
    }
  } by {
    same_verdict(rule, right, corrected.records, columns, id)
  }

  if not is_frozen_in_draft(rule, corrected.records, columns, id) { return none }
  kept = columns[at].get(id)
  current = derive(rule.formula, columns, id)
  if current == kept { return none }
  FrozenDifference { cell: cell_at(corrected.store.schema, at, id), kept, current }
}
