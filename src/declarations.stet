// What a user says about their tables, by name. Nothing here is checked until it's made a Schema.

pub data Table { name: Text, fields: List<Field> }

pub fn Table.new(name: Str, take fields: List<Field>) -> Table { Table { name, fields } }

pub type Field {
  internal name: Text,
  internal parent_table: Text? = none,  // Only a link has one.
  internal formula: Formula? = none,    // Only a derived field has one.
}

internal type Formula =
  | copied(link: Text, source: Text)
  | count(children: Text, link: Text)
  | sum(children: Text, link: Text, source: Text)

// A field that only the user sets.
pub fn Field.plain(name: Str) -> Field { Field { name } }

// A field that holds the id of a record in the table `to`, which is this record's parent.
pub fn Field.link(name: Str, to: Str) -> Field { Field.plain(name).linking_to(to) }

// A copy of the field `source` of the parent that this record's `link` names.
pub fn Field.copied(name: Str, link: Str, source: Str) -> Field {
  Field { name, formula: :copied(link, source) }
}

// The number of records in the table `children` whose `link` names this record.
pub fn Field.count(name: Str, children: Str, link: Str) -> Field {
  Field { name, formula: :count(children, link) }
}

// The total of `source` over the records in the table `children` whose `link` names this record.
pub fn Field.sum(name: Str, children: Str, link: Str, source: Str) -> Field {
  Field { name, formula: :sum(children, link, source) }
}

// Makes a derived field a link too, as when a line copies the id of its order's customer.
pub fn Field.linking_to(take self, parent_table: Str) -> Field { Field { ..self, parent_table } }
