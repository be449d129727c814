// A slow, plain reading of the spec. It has no index and no order of work, and calls none of the
// package's logic.

import copies { Cell, Change, Value }

pub type Kind =
  | plain
  | copied(link: Text, parents: Text, source: Text)
  | count(children: Text, link: Text)
  | sum(children: Text, link: Text, source: Text)

// With no stages, any value but null freezes.
pub data Freeze { field: Text, stages: List<Value>? }

pub data Declared {
  table: Text,
  name: Text,
  parents: Text?,
  kind: Kind,
  freezes: List<Freeze> = [],
}

pub data Model {
  fields: List<Declared>,
  records: Set<(Text, Text)> = Set(),
  values: Map<Cell, Value> = Map(),
}

// Whether a rule's inputs are taken as they're stored, or as they should be.
pub type View = stored | truth

pub fn Model.value(self, cell: Cell, view: View) -> Value {
  if not @records.has((cell.table, cell.id)) { return :null }
  if view is :truth { @by_rule(cell, :truth) } else { @values.get(cell) else :null }
}

fn Model.declared(self, cell: Cell) -> Declared {
  @fields.first_where(field => field.table == cell.table and field.name == cell.field)
    else panic("it's declared")
}

pub fn Model.is_frozen(self, cell: Cell, view: View) -> Bool {
  for freeze in @declared(cell).freezes {
    stage = @value(Cell { ..cell, field: freeze.field }, view)
    if (if freeze.stages is some(stages) { stages.has(stage) } else { stage != :null }) {
      return true
    }
  }

  false
}

// What a cell should hold, if its inputs are believed.
pub fn Model.by_rule(self, cell: Cell, view: View) -> Value {
  if @is_frozen(cell, view) { return @value(cell, :stored) }
  match @declared(cell).kind {
    :plain => @value(cell, :stored)
    :copied(link, parents, source) => {
      named = @value(Cell { ..cell, field: link }, view)
      for (table, id) in @records {
        if table == parents and names(named, id) {
          return @value(Cell { table, id, field: source }, view)
        }
      }

      :null
    }
    :count(children, link) => :int(@children(children, link, cell.id, view).size)
    :sum(children, link, source) => {
      var total = 0
      for id in @children(children, link, cell.id, view) {
        if @value(Cell { table: children, id, field: source }, view) is :int(amount) {
          total += amount
        }
      }

      :int(total)
    }
  }
}

fn Model.children(self, children: Str, link: Str, parent: Str, view: View) -> List<Text> {
  var ids = List<Text>()
  for (table, id) in @records {
    if table == children and names(@value(Cell { table, id, field: link }, view), parent) {
      ids.push(id)
    }
  }

  ids
}

fn names(link: Value, id: Str) -> Bool {
  link == :text(id) or (link is :int(number) and "{number}" == id)
}

pub fn Model.cells(self) -> List<Cell> {
  var cells = List<Cell>()
  for (table, id) in @records {
    for field in @fields {
      if field.table == table { cells.push(Cell { table, id, field: field.name }) }
    }
  }

  cells
}

pub fn Model.stale_cells(self) -> List<Cell> {
  @cells().filter(cell => @value(cell, :stored) != @value(cell, :truth))
}

// Makes just the change itself, with no follow-up writes.
pub fn Model.change(edit self, change: Change) {
  match change {
    :insert(table, id, fields) | :update(table, id, fields) => {
      @records.add((table, id))
      for (field, value) in fields { @values[Cell { table, id, field }] = value }
    }
    :delete(table, id) => {
      @records.swap_remove((table, id))
      @values.retain((cell, _) => cell.table != table or cell.id != id)
    }
  }
}
