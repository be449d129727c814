// A slow, plain reading of the spec. It has no index and no order of work, and calls none of the
// package's logic.

import copies {
  BatchError, Cell, Change, DataError, FieldName, FrozenDifference, UnaddableSum, Value,
}

pub type Kind =
  | plain
  | copied(link: Text, parents: Text, source: Text)
  | count(children: Text, link: Text)
  | sum(children: Text, link: Text, source: Text)

// With no stages, any value but null freezes.
pub data Freeze { field: Text, stages: List<Value>? }

pub data Exclusion { field: Text, values: List<Value> }

pub data Declared {
  table: Text,
  name: Text,
  parents: Text?,
  kind: Kind,
  freezes: List<Freeze> = [],
  exclusions: List<Exclusion> = [],
}

pub fn Declared.needs(self, other: FieldName) -> Bool {
  if other.table == @table and @freezes.any(freeze => freeze.field == other.field) { return true }
  if @kind is :count(children, _) | :sum(children, _, _)
      and other.table == children
      and @exclusions.any(each => each.field == other.field and not each.values.is_empty()) {
    return true
  }

  match @kind {
    :plain => false
    :copied(link, parents, source) => other == FieldName { table: @table, field: link }
      or other == FieldName { table: parents, field: source }
    :count(children, link) => other == FieldName { table: children, field: link }
    :sum(children, link, source) =>
      other.table == children and (other.field == link or other.field == source)
  }
}

pub fn Declared.full_name(self) -> FieldName { FieldName { table: @table, field: @name } }

pub data Model {
  fields: List<Declared>,
  stage_inputs: List<Declared>,
  records: Set<(Text, Text)> = Set(),
  values: Map<Cell, Value> = Map(),
  unfinished: Set<Cell> = Set(),  // While a batch is being made, the cells that it may write last.
}

pub fn Model.new(fields: [Declared]) -> Model {
  Model { fields, stage_inputs: fields.filter(field => is_stage_input(fields, field)) }
}

fn is_stage_input(fields: [Declared], field: Declared) -> Bool {
  fields.any(
    reader => reader.needs(field.full_name())
      and ((reader.table == field.table
          and reader.freezes.any(freeze => freeze.field == field.name))
        or is_stage_input(fields, reader))
  )
}

// Whether a rule's inputs are taken as they're stored, or as they should be. The truth takes a sum
// that can't be added up as it's stored, where the strict view fails.
pub type View = stored | truth | strict

// A sum that can't be added up, with each reason that could fairly be given.
pub data Unaddable { reasons: List<DataError> }

pub fn Model.value(self, cell: Cell, view: View) -> Value {
  if not @records.has((cell.table, cell.id)) { return :null }
  match view {
    :stored => @values.get(cell) else :null
    :truth => @by_rule(cell, :truth) catch _ { @values.get(cell) else :null }
    :strict => @by_rule(cell, :strict)
  }
}

pub fn Model.declared(self, cell: Cell) -> Declared {
  @fields.first_where(field => field.table == cell.table and field.name == cell.field)
    else panic("it's declared")
}

pub fn Model.is_frozen(self, cell: Cell, view: View) -> Bool {
  not @freezing_cells(cell, view).is_empty()
}

// Whether the package has to leave a value alone.
pub fn Model.is_kept(self, cell: Cell, view: View) -> Bool {
  if @unfinished.has(cell) {
    @freezing_link(cell, view) is not none
  } else {
    @is_frozen(cell, view)
  }
}

// A copy that a stage depends on is also frozen by a link that names no record.
fn Model.freezing_cells(self, cell: Cell, view: View) -> Set<Cell> {
  var cells = @freezing_stages(cell, view)
  if @freezing_link(cell, view) is some(link) { cells.add(link) }
  cells
}

fn Model.freezing_link(self, cell: Cell, view: View) -> Cell? {
  field = @declared(cell)
  :copied(link, parents, _) = field.kind else return none
  if not @stage_inputs.has(field) { return none }
  link_cell = Cell { ..cell, field: link }
  is_linked = id_in(@value(link_cell, view)) is some(id) and @records.has((parents, id))
  if is_linked { none } else { link_cell }
}

pub fn Model.freezing_stages(self, cell: Cell, view: View) -> Set<Cell> {
  var cells = Set<Cell>()
  for freeze in @declared(cell).freezes {
    stage = Cell { ..cell, field: freeze.field }
    held = @value(stage, view)
    is_reached = match freeze.stages {
      none => held != :null
      some(stages) if @declared(stage).parents is not none and id_in(held) is some(id) =>
        stages.filter_map(id_in).has(id)
      some(stages) => stages.has(held)
    }

    if is_reached { cells.add(stage) }
  }

  cells
}

// What a cell should hold, if its inputs are believed.
pub fn Model.by_rule(self, cell: Cell, view: View) -> Value {
  if @is_kept(cell, view) { @value(cell, :stored) } else { @by_formula(cell, view) }
}

// The same, if it had no freezes.
fn Model.by_formula(self, cell: Cell, view: View) -> Value {
  match @declared(cell).kind {
    :plain => @value(cell, :stored)
    :copied(link, parents, source) => {
      id = id_in(@value(Cell { ..cell, field: link }, view)) else return :null
      @value(Cell { table: parents, id, field: source }, view)
    }
    :count(children, link) => :int(@included(cell, children, link, view).size)
    :sum(children, link, source) => {
      var total: i128 = 0, reasons = List<DataError>()
      for id in @included(cell, children, link, view) {
        part = Cell { table: children, id, field: source }
        match @value(part, view) {
          :int(amount) => total += amount
          :null => {}
          :bool(_) | :text(_) => reasons.push(:not_a_number(part))
        }
      }

      if not reasons.is_empty() { fail Unaddable { reasons } }
      :int(Int.of(total) else fail Unaddable { reasons: [:sum_too_large(cell)] })
    }
  }
}

// The children that this count or sum doesn't leave out.
fn Model.included(self, total: Cell, children: Str, link: Str, view: View) -> List<Text> {
  @children(children, link, total.id, view)
    .filter(id => @left_out_by(total, children, id, view).is_empty())
}

// A child's cells that hold a value which this count or sum leaves out.
fn Model.left_out_by(self, total: Cell, table: Str, id: Str, view: View) -> Set<Cell> {
  var cells = Set<Cell>()
  for exclusion in @declared(total).exclusions {
    cell = Cell { table, id, field: exclusion.field }
    if exclusion.values.any(value => value == @value(cell, view)) { cells.add(cell) }
  }

  cells
}

fn Model.children(self, children: Str, link: Str, parent: Str, view: View) -> List<Text> {
  var ids = List<Text>()
  for (table, id) in @records {
    if table == children and id_in(@value(Cell { table, id, field: link }, view)) == parent {
      ids.push(id)
    }
  }

  ids
}

fn id_in(link: Value) -> Text? {
  if link is :text(id) { id } else if link is :int(number) { "{number}" } else { none }
}

pub fn Model.cells(self) -> List<Cell> {
  var cells = List<Cell>()
  for (table, id) in @records {
    for field in @fields {
      if field.table == table { cells.push(Cell { table, id, field: field.name }) }
    }
  }

  cells
}

pub fn Model.stale_cells(self) -> List<Cell> {
  @cells().filter(cell => @value(cell, :stored) != @value(cell, :truth))
}

pub fn Model.obeys_rule(self, cell: Cell) -> Bool {
  (@by_rule(cell, :stored) == @value(cell, :stored)) catch _ { false }
}

// The reasons that could be given for refusing to correct these records.
pub fn Model.sum_errors(self) -> List<DataError> {
  var reasons = List<DataError>()
  for cell in @cells() {
    _ = @value(cell, :strict) catch error { reasons.extend(error.reasons) }
  }

  reasons
}

// The same, for a batch.
pub fn Model.refusals(self, batch: [Change]) -> List<BatchError> {
  var changed = copy self
  for done, change in batch {
    if changed.mistake(change) is some(error) { return [BatchError { position: done + 1, error }] }
    changed.change(change)
  }

  @final_errors(batch).map(error => BatchError { position: none, error })
}

// The same, for a change.
pub fn Model.errors(self, change: Change) -> List<DataError> {
  @refusals([change]).map(refusal => refusal.error)
}

pub fn Model.mistake(self, change: Change) -> DataError? {
  (table, id, fields) = match change {
    :insert(table, id, fields) | :update(table, id, fields) => (table, id, fields)
    :delete(table, id) => (table, id, List<(Text, Value)>())
  }

  if not @fields.any(field => field.table == table) { return :unknown_table(table) }
  exists = @records.has((table, id))
  if exists and change is :insert(..) { return :duplicate_record(table, id) }
  if not exists and change is not :insert(..) { return :missing_record(table, id) }
  for (field, _) in fields {
    if not @fields.any(each => each.table == table and each.name == field) {
      return :unknown_field(FieldName { table, field })
    }
  }

  none
}

fn Model.final_errors(self, batch: [Change]) -> List<DataError> {
  if not @stale_cells().is_empty() { return @stale_cells().map(cell => DataError.stale(cell)) }
  if not @sum_errors().is_empty() { return @sum_errors() }

  var changed = copy self
  changed.begin(batch)
  changed.sum_errors()
}

// The cells that misled a stale value which follows its rule.
pub fn Model.causes(self, cell: Cell) -> Set<Cell> {
  if @is_frozen(cell, :stored) { return @freezing_cells(cell, :stored) }
  match @declared(cell).kind {
    :plain => panic("a plain value is never stale")
    :copied(link, parents, source) => {
      link_cell = Cell { ..cell, field: link }
      if @names_wrong_record(link_cell) { return Set.of([link_cell]) }
      id = id_in(@value(link_cell, :stored)) else panic("its source misled it")
      Set.of([Cell { table: parents, id, field: source }])
    }
    :count(children, link) => @misleading_children(cell, children, link, none)
    :sum(children, link, source) => @misleading_children(cell, children, link, source)
  }
}

fn Model.names_wrong_record(self, link: Cell) -> Bool {
  id_in(@value(link, :stored)) != id_in(@value(link, :truth))
}

// With no source, each child adds 1.
fn Model.misleading_children(self, total: Cell, table: Str, link: Str, source: Str?) -> Set<Cell> {
  var added = Map<Text, i128>()  // What each child added, less what it should have.
  for (view, sign) in [(View.stored, 1), (View.truth, -1)] {
    for id in @included(total, table, link, view) {
      value: Value = if source is some(field) {
        @value(Cell { table, id, field }, view)
      } else {
        :int(1)
      }

      if value is :int(amount) { added.get_or_insert(id, 0) += i128(sign) * amount }
    }
  }

  var cells = Set<Cell>()
  for id, excess in added {
    if excess == 0 { continue }
    link_cell = Cell { table, id, field: link }
    was_by = @left_out_by(total, table, id, :stored)
    should_be_by = @left_out_by(total, table, id, :truth)
    if @names_wrong_record(link_cell) {
      cells.add(link_cell)
    } else if was_by != should_be_by {
      cells.add_all(was_by.union(should_be_by))
    } else {
      cells.add(Cell { table, id, field: source else panic("a count has no source") })
    }
  }

  cells
}

// The original faults that a stale cell leads back to.
pub fn Model.origins(self, cell: Cell) -> Set<Cell> {
  if not @obeys_rule(cell) { return Set.of([cell]) }
  var origins = Set<Cell>()
  for cause in @causes(cell) { origins.add_all(@origins(cause)) }
  origins
}

// The live sums that can't be added up from their corrected sources.
pub fn Model.unaddable_sums(self) -> List<UnaddableSum> {
  var sums = List<UnaddableSum>()
  for cell in @cells() {
    _ = @by_rule(cell, :truth) catch error {
      stopped_by =
        error.reasons.filter_map(reason => if reason is :not_a_number(part) { part } else { none })
      sums.push(UnaddableSum { cell, stopped_by })
    }
  }

  sums
}

pub fn Model.frozen_differences(self) -> List<FrozenDifference> {
  @cells()
    .filter(cell => @is_frozen(cell, :truth))
    .map(cell => FrozenDifference { cell, kept: @value(cell, :stored), current: @current(cell) })
    .filter(difference => difference.current != difference.kept)
}

fn Model.current(self, cell: Cell) -> Value? {
  @by_formula(cell, :truth) catch _ { return none }
}

// Has every cell but the `pinned` ones follow its rule, as an honest application would.
pub fn Model.spread(edit self, pinned: Set<Cell>) {
  while @cells().first_where(cell => not pinned.has(cell) and not @obeys_rule(cell)) is some(cell) {
    @values[cell] = @by_rule(cell, :stored)
  }
}

// Makes a batch's changes, and notes the cells that get a last write if they end up linked and at a
// frozen stage. One that's only frozen for want of a parent is among them.
pub fn Model.begin(edit self, batch: [Change]) {
  var frozen = Set.of(@cells().filter(cell => not @freezing_stages(cell, :stored).is_empty()))
  var given = Set<Cell>()
  for change in batch {
    @change(change)
    match change {
      :insert(table, id, fields) | :update(table, id, fields) =>
        given.extend(fields.map(((field, _)) => Cell { table, id, field }))
      :delete(table, id) => {
        frozen.retain(cell => cell.table != table or cell.id != id)
        given.retain(cell => cell.table != table or cell.id != id)
      }
    }
  }

  filled = given.filter(cell => @value(cell, :stored) != :null)
  @unfinished = Set.of(@cells()).difference(frozen).difference(filled)
}

// Makes just the change itself, with no follow-up writes.
pub fn Model.change(edit self, change: Change) {
  match change {
    :insert(table, id, fields) | :update(table, id, fields) => {
      @records.add((table, id))
      for (field, value) in fields { @values[Cell { table, id, field }] = value }
    }
    :delete(table, id) => {
      @records.swap_remove((table, id))
      @values.retain((cell, _) => cell.table != table or cell.id != id)
    }
  }
}
