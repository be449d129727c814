// Checks a user's declarations, and numbers their fields in dependency order.

import graph
import ./declarations { Field, Stages, Table }
import ./values { Cell, Value }

pub data FieldName { table: Text, field: Text }

pub FieldName is Shown {
  fn text(self) -> Text { "{@table}.{@field}" }
}

pub type SchemaError =
  | duplicate_table(Text)
  | duplicate_field(FieldName)
  | unknown_table(Text)
  | unknown_field(FieldName)
  | not_a_link(FieldName)
  | links_elsewhere(link: FieldName, wanted_table: Text)
  | not_derived(FieldName)     // It has a freeze, but nothing to stop following.
  | not_a_total(FieldName)     // It leaves children out, but isn't a count or a sum.
  | circular(List<FieldName>)  // Each field depends on the next, and the last on the first.

pub SchemaError is Shown {
  fn text(self) -> Text {
    match self {
      :duplicate_table(name) => "the table {name} is declared twice"
      :duplicate_field(name) => "the field {name} is declared twice"
      :unknown_table(name) => "the table {name} isn't declared"
      :unknown_field(name) => "the field {name} isn't declared"
      :not_a_link(name) => "{name} isn't a link"
      :links_elsewhere(link, wanted_table) => "{link} isn't a link to {wanted_table}"
      :not_derived(name) => "{name} can't freeze, since it isn't a copy, a count or a sum"
      :not_a_total(name) => "{name} can't leave children out, since it isn't a count or a sum"
      :circular(names) => {
        circle = names + names.first_items(1)
        "circular declarations: {circle.map(name => "{name}").join(" needs ")}"
      }
    }
  }
}

// A field's place in `Schema.fields`.
internal type Position = Size

// How a derived field is worked out. A copy's link is in its own table, and the link of a count or
// a sum is in the children's.
internal type Formula =
  | copied(link: Position, source: Position)
  | count(link: Position, exclusions: List<Exclusion>)
  | sum(link: Position, source: Position, exclusions: List<Exclusion>)

// A child is left out while its `field` holds one of the values.
internal data Exclusion { field: Position, values: List<Value> }

internal fn Formula.exclusions(self) -> [Exclusion] {
  match self {
    :copied(_, _) => []
    :count(_, exclusions) | :sum(_, _, exclusions) => exclusions
  }
}

internal data Freeze { field: Position, stages: Stages }

internal data Rule {
  formula: Formula,
  freezes: List<Freeze>,
  // The parents' table, if this is a copy that a stage depends on. It's frozen while its link names
  // no record that exists, since a null in its place could thaw other values.
  frozen_by_link_to: Text? = none,
}

// The fields that a rule reads.
fn Rule.inputs(self) -> List<Position> {
  operands: List<Position> = match @formula {
    :copied(link, source) | :sum(link, source, _) => [link, source]
    :count(link, _) => [link]
  }

  operands
    + @formula.exclusions().map(exclusion => exclusion.field)
    + @freezes.map(freeze => freeze.field)
}

internal data CheckedField { name: FieldName, is_link: Bool, rule: Rule? }

// Declarations that are known to make sense. Each field comes after all that its rule reads.
pub type Schema {
  internal readonly fields: List<CheckedField>,
  internal readonly tables: Map<Text, Map<Text, Position>>,
} where is_in_dependency_order(fields)
  // `tables` finds each field by its name, and finds nothing else.
  claim every at, field in @fields {
    position_in(@tables, field.name.table, field.name.field) == at
  }
  claim every table: Text, field: Text {
    if position_in(@tables, table, field) is some(at) { is_named_at(@fields, at, table, field) }
  }
  // A rule only reads earlier fields, and what it follows is a link.
  claim every at, field in @fields {
    if field.rule is some(rule) {
      reads_before(rule, at) and is_link_at(@fields, rule.formula.link())
    }
  }

// No circle of declarations has an order that passes this.
fn is_in_dependency_order(fields: [CheckedField]) -> Bool {
  claim result == every at, field in fields {
    if field.rule is some(rule) { reads_before(rule, at) }
  }

  for at, field in fields {
    if field.rule is some(rule) and rule.inputs().any(input => input >= at) { return false }
  }

  true
}

// Tables and fields may be declared in any order.
pub fn Schema.new(tables: [Table]) -> Schema fails SchemaError {
  catalog = Catalog(tables).sorted()
  stage_inputs = catalog.stage_inputs()
  var positions = Map.of(tables, table => (table.name, Map<Text, Position>()))
  var fields = List<CheckedField>()
  for name, field in catalog.fields {
    invariant every at, done in fields {
      position_in(positions, done.name.table, done.name.field) == at and not _rest.has(done.name)
    }

    invariant every at, done in fields {
      done.is_link == catalog.is_link(at)
        and if done.rule is some(rule) { catalog.is_link(rule.formula.link()) }
    }

    rule = catalog.rule(name.table, field, is_stage_input: stage_inputs.has(fields.size))
    positions[name.table][name.field] = fields.size
    fields.push(CheckedField { name, is_link: field.parent_table is not none, rule })
  }

  Schema { fields, tables: positions }
}

internal fn cell_at(schema: Schema, at: Position, id: Str) -> Cell {
  claim every cell: Cell {
    (cell == result) == (schema.place(cell) == at and cell.id == id)
  }

  name = schema.fields[at].name
  Cell(name.table, id, name.field)
}

// The declarations, by name.
type Catalog { tables: Set<Text>, fields: Map<FieldName, Field> }

fn Catalog.new(tables: [Table]) -> Catalog fails SchemaError {
  var catalog = Catalog { tables: Set(), fields: Map() }
  for table in tables {
    if not catalog.tables.add(table.name) { fail :duplicate_table(table.name) }
  }

  for table in tables {
    for field in table.fields {
      name = FieldName { table: table.name, field: field.name }
      if catalog.fields.has(name) { fail :duplicate_field(name) }
      if field.parent_table is some(parent) { catalog.check_table(parent) }
      if field.formula is none and not field.freezes.is_empty() { fail :not_derived(name) }
      is_total = field.formula is some(:count(..) | :sum(..))
      if not is_total and not field.exclusions.is_empty() { fail :not_a_total(name) }
      catalog.fields[name] = field
    }
  }

  catalog
}

fn Catalog.check_table(self, table: Str) fails SchemaError {
  if not @tables.has(table) { fail :unknown_table(table) }
}

fn Catalog.parent_table(self, link: FieldName) -> Text fails SchemaError {
  @fields.value_at(@position(link)).parent_table else fail :not_a_link(link)
}

// Finds the link by which records of `children` belong to records of `parents`.
fn Catalog.child_link(self, parents: Str, children: Str, link: Str) -> Position fails SchemaError {
  name = FieldName { table: children, field: link }
  if @parent_table(name) != parents { fail :links_elsewhere(name, parents) }
  @position(name)
}

fn Catalog.position(self, name: FieldName) -> Position fails SchemaError {
  @check_table(name.table)
  @fields.position(name) else fail :unknown_field(name)
}

// Returns a field's rule, if it's derived, in terms of positions in this catalog.
fn Catalog.rule(self, table: Str, field: Field, is_stage_input: Bool = false) -> Rule?
    fails SchemaError {
  claim if succeeds and result is some(rule) { @is_link(rule.formula.link()) }

  var frozen_by_link_to: Text? = none
  formula: Formula = match try field.formula {
    :copied(link, source) => {
      own_link = FieldName { table, field: link }
      parents = @parent_table(own_link)
      if is_stage_input { frozen_by_link_to = parents }
      :copied(@position(own_link), @position(FieldName { table: parents, field: source }))
    }
    :count(children, link) =>
      :count(@child_link(table, children, link), @exclusions(children, field))
    :sum(children, link, source) => :sum(
      @child_link(table, children, link),
      @position(FieldName { table: children, field: source }),
      @exclusions(children, field),
    )
  }

  freezes = field.freezes.map(freeze => Freeze {
    field: @position(FieldName { table, field: freeze.field }),
    stages: freeze.stages,
  })

  Rule { formula, freezes, frozen_by_link_to }
}

// One that lists no values is checked and then dropped, so that nothing depends on its field.
fn Catalog.exclusions(self, children: Str, total: Field) -> List<Exclusion> fails SchemaError {
  exclusions = total.exclusions.map(exclusion => Exclusion {
    field: @position(FieldName { table: children, field: exclusion.field }),
    values: exclusion.values,
  })

  exclusions.filter(exclusion => not exclusion.values.is_empty())
}

// The fields that a freeze looks at, and all that those are worked out from.
fn Catalog.stage_inputs(self) -> Set<Position> fails SchemaError {
  rules = @fields.map((name, field) => @rule(name.table, field))
  stages = rules.filter_map(rule => rule).flat_map(rule => rule.freezes.map(freeze => freeze.field))
  graph.reachable(stages, at => rules[at]?.inputs() else [])
}

// Puts each field after those that its rule reads.
fn Catalog.sorted(self) -> Catalog fails SchemaError {
  names = @fields.keys()
  var needs = List<(FieldName, FieldName)>()
  for name, field in @fields {
    rule = @rule(name.table, field) else continue
    for input in rule.inputs() { needs.push((name, names[input])) }
  }

  match graph.dependency_order(names, needs) {
    :sorted(order) => Catalog { ..self, fields: Map.of(order, name => (name, @fields[name])) }
    :cycle(circle) => fail :circular(circle)
  }
}

// The claims are written in these terms.

internal spec fn position_in(
  tables: Map<Text, Map<Text, Position>>,
  table: Str,
  field: Str,
) -> Position? {
  (try tables.get(table)).get(field)
}

// A cell's position, or one past the last if its field isn't declared.
internal spec fn Schema.place(self, cell: Cell) -> Size {
  position_in(@tables, cell.table, cell.field) else @fields.size
}

internal spec fn Schema.rule_of(self, cell: Cell) -> Rule? { (try @fields.get(@place(cell))).rule }

internal spec fn is_named_at(fields: [CheckedField], at: Size, table: Str, field: Str) -> Bool {
  at < fields.size and fields[at].name.table == table and fields[at].name.field == field
}

spec fn is_link_at(fields: [CheckedField], at: Size) -> Bool {
  at < fields.size and fields[at].is_link
}

spec fn Catalog.is_link(self, at: Size) -> Bool {
  at < @fields.size and @fields.entry_list()[at].value.parent_table is not none
}

internal spec fn Formula.link(self) -> Position {
  match self {
    :copied(link, _) | :count(link, _) | :sum(link, _, _) => link
  }
}

internal spec fn reads_before(rule: Rule, at: Int) -> Bool {
  (every freeze in rule.freezes { freeze.field < at })
    and (every exclusion in rule.formula.exclusions() { exclusion.field < at })
    and match rule.formula {
      :copied(link, source) | :sum(link, source, _) => link < at and source < at
      :count(link, _) => link < at
    }
}
