// An audit's results, and the calls that users make on them.

part audit_spec, causes, frozen_differences, proofs/audit

import graph
import ./column { Overlay, named_id }
import ./draft {
  Draft, Outcome, has_only_writes, is_in_field_order, settled_is_follow_up, sound_is_settled,
}
import ./draft_spec { can_read }
import ./proofs/agreement { fits, same_members, same_parts, same_verdict }
import ./rules {
  derive, freezing_link_in_draft, is_frozen_in_draft, is_left_out_in_draft, is_left_out_in_store,
  part_in_draft, part_in_store,
}
import ./schema { Exclusion, Formula, Freeze, Position, Rule, Schema, cell_at, reads_before }
import ./store { Store, is_cell, number_in }
import ./values { Cell, UnaddableSum, Value, Write }

pub type Fault =
  | original  // It disagrees with its sources as they're stored, even if those are stale too.
  | inherited(List<Cell>)  // It did what its rule says, and these stale cells misled it.

// A stale value, as the write that corrects it.
pub data Finding { write: Write, fault: Fault }

pub Finding is Shown {
  fn text(self) -> Text {
    match @fault {
      :original => "{@write} (original)"
      :inherited(causes) => "{@write} (from {causes.map(cause => "{cause}").join(", ")})"
    }
  }
}

// A frozen value that differs from what its sources give now. That isn't a fault. `current` is none
// for a sum that can no longer be added up.
pub data FrozenDifference { cell: Cell, kept: Value, current: Value? }

pub FrozenDifference is Shown {
  fn text(self) -> Text {
    current = @current else return "{@cell}: frozen at {@kept}, and its sources can't be added up"
    "{@cell}: frozen at {@kept}, and would now be {current}"
  }
}

pub type Audit {
  pub readonly findings: List<Finding>,        // In dependency order.
  pub readonly unaddable: List<UnaddableSum>,  // These have no findings.
  pub readonly frozen: List<FrozenDifference>,
  cells: Set<Cell>,  // The findings' cells, in the same order.
}
  claim identical(@cells.keys(), @findings.map(finding => finding.write.cell))
  // An inherited fault has a cause, and each of its causes is an earlier finding.
  claim every at in 0..@findings.size { has_earlier_causes(@findings, at) }

internal fn Audit.of(store: Store) -> Audit {
  claim result.is_right_for(store)
  claim if store.is_sound() { result.is_clean() }

  stored = Draft(store)
  var corrected = copy stored
  proof sound_is_settled(stored)
  outcome = corrected.repair()
  proof settled_is_follow_up(stored, corrected, none, outcome)

  // Taking it apart frees the writes as soon as the findings have their copies.
  Outcome { writes, unaddable } = take outcome
  findings = findings_for(writes, stored, corrected)

  // No cell is written twice, so their Set has one for each finding, in the same order.
  cells = findings.map(finding => finding.write.cell)
  prove cells.all_distinct(cell => cell)

  Audit { findings, unaddable, frozen: frozen_differences(corrected), cells: Set.of(cells) }
}

pub fn Audit.is_clean(self) -> Bool { @findings.is_empty() and @unaddable.is_empty() }

// The writes that correct every finding, in dependency order.
pub fn Audit.writes(self) -> List<Write> { @findings.map(finding => finding.write) }

// The original faults that a stale cell leads back to, however many copies lie between. An original
// fault is its own origin, and a cell that isn't stale has none.
pub fn Audit.origins(self, cell: Cell) -> List<Cell> {
  claim every origin: Cell { result.has(origin) == @leads_back(cell, origin) }
  claim result.is_empty() == not @cells.has(cell)

  upstream = graph.reachable([cell], each => @causes(each))
  proof holds_all_origins(self, upstream, cell)
  proof holds_only_origins(self, upstream.keys(), cell)
  proof has_an_origin(self, cell)

  // An original fault is its own origin, so each one that's upstream is an origin of the cell.
  prove every each in upstream {
    if @fault_at(each) is some(:original) { @leads_back(each, each) }
  }

  upstream.keys().filter(each => @fault_at(each) is some(:original))
}

fn Audit.causes(self, cell: Cell) -> List<Cell> {
  claim result == @causes_of(cell)

  if @fault_at(cell) is some(:inherited(causes)) { causes } else { [] }
}

fn Audit.fault_at(self, cell: Cell) -> read Fault? {
  from self

  @findings[try @cells.position(cell)].fault
}
