// What a user says about their tables, by name. Nothing here is checked until it's made a Schema.

import ./values { Value }

pub data Table { name: Text, fields: List<Field> }

pub fn Table.new(name: Str, take fields: List<Field>) -> Table { Table { name, fields } }

pub type Field {
  internal name: Text,
  internal parent_table: Text? = none,  // Only a link has one.
  internal formula: Formula? = none,    // Only a derived field has one.
  internal freezes: List<Freeze> = [],
  internal exclusions: List<Exclusion> = [],
}

internal type Formula =
  | copied(link: Text, source: Text)
  | count(children: Text, link: Text)
  | sum(children: Text, link: Text, source: Text)

internal type Stages = one_of(List<Value>) | not_null
internal data Freeze { field: Text, stages: Stages }
internal data Exclusion { field: Text, values: List<Value> }

// A field that only the user sets.
pub fn Field.plain(name: Str) -> Field { Field { name } }

// A field that holds the id of a record in the table `to`, which is this record's parent.
pub fn Field.link(name: Str, to: Str) -> Field { Field.plain(name).linking_to(to) }

// A copy of the field `source` of the parent that this record's `link` names.
pub fn Field.copied(name: Str, link: Str, source: Str) -> Field {
  Field { name, formula: :copied(link, source) }
}

// The number of records in the table `children` whose `link` names this record.
pub fn Field.count(name: Str, children: Str, link: Str) -> Field {
  Field { name, formula: :count(children, link) }
}

// The total of `source` over the records in the table `children` whose `link` names this record.
pub fn Field.sum(name: Str, children: Str, link: Str, source: Str) -> Field {
  Field { name, formula: :sum(children, link, source) }
}

// Makes a derived field a link too, as when a line copies the id of its order's customer.
pub fn Field.linking_to(take self, parent_table: Str) -> Field { Field { ..self, parent_table } }

// Freezes a derived field while its own record's `field` holds one of these stages. List the later
// stages too, as in shipped and delivered. A field with several freezes is frozen by any of them.
// A `field` that's a link holds each stage that spells its id, and any other is compared exactly.
pub fn Field.frozen_at(take self, field: Str, stages: [Value]) -> Field {
  Field { ..self, freezes: @freezes + [Freeze { field, stages: :one_of(stages) }] }
}

// Freezes a derived field while its own record's `field`, such as a date of shipping, isn't null.
pub fn Field.frozen_once_set(take self, field: Str) -> Field {
  Field { ..self, freezes: @freezes + [Freeze { field, stages: :not_null }] }
}

// Has a count or a sum leave out each child whose `field` holds one of these values. With several
// such declarations, any of them leaves a child out.
pub fn Field.leaving_out(take self, field: Str, values: [Value]) -> Field {
  Field { ..self, exclusions: @exclusions + [Exclusion { field, values }] }
}
