// What it means for an audit to be right. `stored` is the records that were audited, and `right` is
// what they'd be with every finding corrected.

part of audit

internal spec fn Audit.is_right_for(self, stored: Store) -> Bool {
  // The findings are the writes that a repair needs.
  stored.are_due(none, @findings.map(finding => finding.write))
    // A fault is original just when the value disagrees with its sources as they're stored.
    and (every finding in @findings {
      (finding.fault is :original)
        == not stored.obeys_rule(stored.schema.place(finding.write.cell), finding.write.cell.id)
    })
    and every right: Store {
      if stored.leads_to(none, @findings.map(finding => finding.write), right) {
        right.is_sound_but_for(@unaddable)
          and (every finding in @findings {
            has_right_causes(stored, right, finding.write.cell, finding.fault)
          })
          and lists_differences(right, @frozen)
      }
    }
}

// Whether the list has each frozen value that differs from its sources, and nothing else.
spec fn lists_differences(right: Store, differences: [FrozenDifference]) -> Bool {
  opaque

  (every difference in differences { is_difference(right, difference) }) and every cell: Cell {
    if differs(right, cell) { is_listed(differences, cell) }
  }
}

spec fn differs(right: Store, cell: Cell) -> Bool {
  rule = right.schema.rule_of(cell) else return false
  right.exists(cell.table, cell.id)
    and right.is_frozen(rule, cell.id)
    and not right.gives(rule.formula, cell.id, right.value_of(cell))
}

spec fn is_difference(right: Store, difference: FrozenDifference) -> Bool {
  cell = difference.cell
  rule = right.schema.rule_of(cell) else return false
  differs(right, cell) and difference.kept == right.value_of(cell) and every value: Value {
    (difference.current == value) == right.gives(rule.formula, cell.id, value)
  }
}

spec fn is_listed(differences: [FrozenDifference], cell: Cell) -> Bool {
  any difference in differences { difference.cell == cell }
}

// Whether `origin` is an original fault that's the cell itself, or a cause of it, or a cause of one
// of those, and so on.
spec fn Audit.leads_back(self, cell: Cell, origin: Cell) -> Bool {
  decreases @rank(cell)

  at = @cells.position(cell) else return false
  match @findings[at].fault {
    :original => cell == origin
    :inherited(causes) => any cause in causes {
      @rank(cause) < @rank(cell) and @leads_back(cause, origin)
    }
  }
}

// A cell's place among the findings. Its causes come sooner, so tracing them has to end.
spec fn Audit.rank(self, cell: Cell) -> Int { @cells.position(cell) else @cells.size }

spec fn Audit.causes_of(self, cell: Cell) -> [Cell] {
  claim every cause in result { @cells.has(cause) and @rank(cause) < @rank(cell) }

  at = @cells.position(cell) else return []
  if @findings[at].fault is :inherited(causes) { causes } else { [] }
}

// An inherited fault names all the cells that misled it, and no others.
spec fn has_right_causes(stored: Store, right: Store, cell: Cell, fault: Fault) -> Bool {
  opaque

  :inherited(causes) = fault else return true
  rule = stored.schema.rule_of(cell) else return false
  every cause: Cell {
    causes.has(cause)
      == misleads(stored, right, rule, cell.id, stored.schema.place(cause), cause.id)
  }
}

// Whether the field `at` of the record `other` misled a rule about the record `id`.
spec fn misleads(stored: Store, right: Store, rule: Rule, id: Str, at: Size, other: Str) -> Bool {
  if stored.is_frozen(rule, id) {
    other == id and looks_frozen_by(stored, rule, id, at)
  } else {
    misleads_formula(stored, right, rule.formula, id, at, other)
  }
}

spec fn looks_frozen_by(stored: Store, rule: Rule, id: Str, at: Size) -> Bool {
  is_freezing(stored, rule.freezes, id, at)
    or (stored.is_frozen_by_link(rule, id) and at == rule.formula.link())
}

spec fn is_freezing(stored: Store, freezes: [Freeze], id: Str, at: Size) -> Bool {
  any freeze in freezes { freeze.field == at and stored.is_in_force(freeze, id) }
}

spec fn misleads_formula(
  stored: Store,
  right: Store,
  formula: Formula,
  id: Str,
  at: Size,
  other: Str,
) -> Bool {
  match formula {
    :copied(link, source) => if stored.parent(link, id) == right.parent(link, id) {
      at == source and stored.parent(link, id) == other
    } else {
      at == link and other == id
    }
    :count(..) | :sum(..) => misleads_total(stored, right, formula, id, at, other)
  }
}

spec fn misleads_total(
  stored: Store,
  right: Store,
  formula: Formula,
  parent: Str,
  at: Size,
  child: Str,
) -> Bool {
  link = formula.link()
  exclusions = formula.exclusions()
  stored.part(formula, parent, child) != right.part(formula, parent, child)
    and if stored.parent(link, child) != right.parent(link, child) {
      at == link
    } else if stored.is_left_out(exclusions, child) != right.is_left_out(exclusions, child) {
      any each in exclusions {
        each.field == at and stored.holds_listed(each, child) != right.holds_listed(each, child)
      }
    } else {
      formula is :sum(_, source, _) and at == source
    }
}

spec fn has_earlier_causes(findings: [Finding], at: Int) -> Bool {
  opaque

  finding = findings.get(at) else return false
  :inherited(causes) = finding.fault else return true
  not causes.is_empty() and every cause in causes {
    any sooner in 0..at { findings[sooner].write.cell == cause }
  }
}
