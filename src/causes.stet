// Tells an original fault from an inherited one, and finds the stale cells that caused the latter.

part of audit

// Gives a fault to each of the writes that turn the `stored` draft into the `corrected` one.
fn findings_for(writes: [Write], stored: Draft, corrected: Draft) -> List<Finding> {
  proved require stored.holds(none) and corrected.has_records_of(stored)
  proved require every write in writes {
    write.before == stored.store.value_of(write.cell)
      and write.before != write.after
      and corrected.is_due(none, write)
  }

  proved require is_in_field_order(stored.store.schema, writes)
  proved require has_only_writes(stored.store.schema, stored.columns, corrected.columns, writes)
  claim identical(result.map(finding => finding.write), writes)
  claim every at in 0..result.size { has_earlier_causes(result, at) }
  claim every finding in result {
    (finding.fault is :original) == not stored.store.obeys_rule(
      stored.store.schema.place(finding.write.cell),
      finding.write.cell.id,
    )
  }

  claim every right: Store {
    if corrected.shows(right) {
      every finding in result {
        has_right_causes(stored.store, right, finding.write.cell, finding.fault)
      }
    }
  }

  findings = writes.map(write => Finding { write, fault: fault(write, stored, corrected) })
  prove identical(findings.map(finding => finding.write), writes)
  proof causes_come_first(stored, corrected, findings)
  findings
}

fn fault(write: Write, stored: Draft, corrected: Draft) -> Fault {
  proved require stored.holds(none) and corrected.has_records_of(stored)
  proved require write.before == stored.store.value_of(write.cell) and write.before != write.after
  proved require corrected.is_due(none, write)
  claim (result is :original)
    == not stored.store.obeys_rule(stored.store.schema.place(write.cell), write.cell.id)
  claim has_stale_causes(corrected, write.cell, result)
  claim every right: Store {
    if corrected.shows(right) { has_right_causes(stored.store, right, write.cell, result) }
  }

  schema = stored.store.schema
  id = write.cell.id
  rule = schema.fields[schema.tables[write.cell.table][write.cell.field]].rule
    else panic("only a derived field is written")

  // Each of these steps saves a long search.
  spec at = schema.place(write.cell)
  prove identical(schema.rule_of(write.cell), rule) and reads_before(rule, at)
  prove stored.shows(stored.store)
  proof same_verdict(rule, stored.store, stored.records, stored.columns, id)
  proof later_fields_are_unread(rule, corrected, at, id, write.after)

  if is_frozen_in_draft(rule, stored.records, stored.columns, id) {
    cells = freezing_cells(rule, stored, id)

    // It isn't frozen any more, so each of these was corrected.
    prove every cell in cells { is_corrected(corrected, cell) } by {
      thawed_by_correction(rule, corrected, cell)
    }

    return :inherited(cells)
  }

  if derive(rule.formula, stored.columns, id) != write.before { return :original }
  :inherited(misleading_cells(corrected, rule.formula, id))
}

// The stale stages, or the stale link, that made a live value look frozen.
fn freezing_cells(rule: Rule, stored: Draft, id: Str) -> List<Cell> {
  proved require stored.holds(none) and can_read(rule.formula, stored.columns)
  claim if stored.store.is_frozen(rule, id) { not result.is_empty() }
  claim every cell: Cell {
    result.has(cell)
      == (cell.id == id
        and looks_frozen_by(stored.store, rule, id, stored.store.schema.place(cell)))
  }

  schema = stored.store.schema
  var cells = List<Cell>()
  for done, freeze in rule.freezes {
    invariant every cell: Cell {
      cells.has(cell)
        == (cell.id == id
          and is_freezing(stored.store, rule.freezes[..done], id, schema.place(cell)))
    }

    if stored.columns[freeze.field].is_at(freeze.stages, id) {
      cells.push_unique(cell_at(schema, freeze.field, id))
    }
  }

  if freezing_link_in_draft(rule, stored.records, stored.columns, id) is some(link) {
    cells.push_unique(cell_at(schema, link, id))
  }

  cells
}

// The cells whose corrections change what a formula gives for the record `id`.
fn misleading_cells(corrected: Draft, formula: Formula, id: Str) -> List<Cell> {
  proved require can_read(formula, corrected.columns)
  claim every before: Value, after: Value {
    if corrected.store.gives(formula, id, before)
        and draft_spec.gives(formula, corrected.columns, id, after)
        and before != after {
      not result.is_empty() and every cell in result {
        is_operand(formula, corrected.store.schema.place(cell)) and is_corrected(corrected, cell)
      }
    }
  }

  claim every right: Store, cell: Cell {
    if corrected.shows(right) {
      result.has(cell) == misleads_formula(
        corrected.store,
        right,
        formula,
        id,
        corrected.store.schema.place(cell),
        cell.id,
      )
    }
  }

  schema = corrected.store.schema
  columns = corrected.columns
  match formula {
    :copied(link, source) => {
      if has_moved(columns[link], id) { return [cell_at(schema, link, id)] }
      parent = named_id(columns[link].get(id)) else panic("a copy with no parent inherits nothing")
      [cell_at(schema, source, parent)]
    }
    :count(link, _) | :sum(link, _, _) => {
      cells = misleading_children(corrected, formula, link, id)
      prove every before: Value, after: Value {
        if cells.is_empty()
            and corrected.store.gives(formula, id, before)
            and draft_spec.gives(formula, columns, id, after) {
          before == after
        }
      } by {
        blameless_is_unchanged(corrected, formula, id, before, after)
      }

      cells
    }
  }
}

fn misleading_children(corrected: Draft, formula: Formula, link: Position, id: Str) -> List<Cell> {
  proved require can_read(formula, corrected.columns) and link == formula.link()
  claim every cell: Cell {
    result.has(cell)
      == (was_or_is_child(corrected.columns[link], cell.id, id)
        and is_misleading(corrected, formula, cell.id, id, corrected.store.schema.place(cell)))
  }

  claim if result.is_empty() { is_blameless(corrected, formula, id) }

  schema = corrected.store.schema
  columns = corrected.columns
  children = Set.of(columns[link].stored.children(id) + columns[link].children(id))
  prove every child: Text {
    children.has(child) == was_or_is_child(columns[link], child, id)
  }

  var cells = List<Cell>()
  for child in children {
    invariant every cell: Cell {
      cells.has(cell)
        == (children.has(cell.id)
          and not _rest.has(cell.id)
          and is_misleading(corrected, formula, cell.id, id, schema.place(cell)))
    }

    invariant if cells.is_empty() {
      every done in children {
        _rest.has(done) or has_same_part(corrected, formula, done, id)
      }
    }

    cells.append(cells_at(schema, misleading_fields(corrected, formula, link, child, id), child))
  }

  cells
}

fn cells_at(schema: Schema, fields: [Position], id: Str) -> List<Cell> {
  claim every cell: Cell {
    result.has(cell) == (fields.has(schema.place(cell)) and cell.id == id)
  }

  claim result.size == fields.size

  fields.map(at => cell_at(schema, at, id))
}

// The fields of a child, if any, that made it add the wrong amount to its parent's count or sum.
fn misleading_fields(
  corrected: Draft,
  formula: Formula,
  link: Position,
  child: Str,
  parent: Str,
) -> List<Position> {
  proved require can_read(formula, corrected.columns) and link == formula.link()
  claim every at: Position {
    result.has(at) == is_misleading(corrected, formula, child, parent, at)
  }

  claim result.is_empty() == has_same_part(corrected, formula, child, parent)

  // A sum only inherits a fault if it can be added up both as it's stored and as it's corrected.
  columns = corrected.columns
  old_part = part_in_store(corrected.store, formula, parent, child) else panic("it was added up")
  new_part = part_in_draft(formula, columns, parent, child) else panic("it was added up")
  if old_part == new_part { return [] }
  if has_moved(columns[link], child) { return [link] }

  exclusions = formula.exclusions()
  was_left_out = is_left_out_in_store(corrected.store, exclusions, child)
  if was_left_out != is_left_out_in_draft(exclusions, columns, child) {
    return misleading_exclusions(exclusions, columns, child)
  }

  :sum(_, source, _) = formula else panic("a child adds 1 to any count that includes it")
  [source]
}

// The fields that left a child out and shouldn't have, or should have and didn't.
fn misleading_exclusions(
  exclusions: [Exclusion],
  columns: [Overlay],
  child: Str,
) -> List<Position> {
  claim every at: Position {
    result.has(at) == has_new_verdict(exclusions, columns, child, at)
  }

  var fields = List<Position>()
  for exclusion in exclusions {
    column = columns[exclusion.field]
    if exclusion.values.has(column.stored.get(child)) != exclusion.values.has(column.get(child)) {
      fields.push_unique(exclusion.field)
    }
  }

  fields
}

fn has_moved(link: Overlay, id: Str) -> Bool {
  link.is_edited(id) and named_id(link.stored.get(id)) != named_id(link.get(id))
}
