// Random schemas, records and changes. They share a few names and numbers, so that links often hit,
// and any field can serve as a link, a stage, a source or a reason to leave a child out.

import copies { Change, Dataset, Field, Schema, Table, Value }
import random { Rng }
import ./model { Declared, Exclusion, Freeze, Kind, Model }

pub const tables: List<Text> = ["a", "b"]
pub const ids: List<Text> = ["0", "1", "2"]

pub fn pick<T: Copy>(edit rng: Rng, items: [T]) -> T {
  rng.choice(items) else panic("there's a choice")
}

// Other spellings of ids, texts that only look like one, and Bools. A sum takes none of them.
const odd_values: List<Value> = [
  :text("0"),
  :text("1"),
  :text("2"),
  :text("01"),
  :text(""),
  :bool(true),
  :bool(false),
]

// How often a value is odd, or as large as can be. Too many odd ones would have nearly every call
// refused, and no sum would get as far as being too large.
pub table Mix | odd_share: F64 | huge_share: F64 {
  numbers     | 0.0            | 0.0
  a_few_odd   | 0.04           | 0.02
  many_odd    | 0.25           | 0.05
  many_huge   | 0.0            | 0.3
}

pub fn random_value(edit rng: Rng, mix: Mix) -> Value {
  if rng.chance(mix.odd_share) { return pick(edit rng, odd_values) }
  if rng.chance(mix.huge_share) {
    return :int(pick(edit rng, [Int.min_value(), Int.max_value()]))
  }

  if rng.chance(0.2) { :null } else { :int(pick(edit rng, [-1, 0, 0, 1, 1, 2, 2, 3])) }
}

// Each derived field reads only fields that were made before it, and then they're all shuffled.
pub fn random_fields(edit rng: Rng, mix: Mix) -> List<Declared> {
  var fields = List<Declared>()
  for table in tables {
    fields.push(Declared { table, name: "plain", parents: none, kind: :plain })
    for parents in tables {
      fields.push(Declared { table, name: "to_{parents}", parents, kind: :plain })
    }
  }

  for number in 0..=rng.below(8) {
    table = pick(edit rng, tables)
    parents: Text? = if rng.chance(0.4) { pick(edit rng, tables) } else { none }
    kind = random_formula(edit rng, fields, table)
    freezes = random_freezes(edit rng, mix, fields, table)
    exclusions = random_exclusions(edit rng, mix, fields, kind)
    fields.push(Declared { table, name: "derived_{number}", parents, kind, freezes, exclusions })
  }

  rng.shuffle(edit fields)
  fields
}

// Gives some derived fields new rules that may read any field, and so may close a circle.
pub fn rewire(edit rng: Rng, edit fields: List<Declared>) {
  for at in 0..fields.size {
    if fields[at].kind is :plain { continue }
    table = copy fields[at].table
    if rng.chance(0.3) {
      fields[at].kind = random_formula(edit rng, fields, table)
      fields[at].exclusions = random_exclusions(edit rng, :numbers, fields, fields[at].kind)
    }

    if rng.chance(0.3) {
      fields[at].freezes = random_freezes(edit rng, :numbers, fields, table)
    }
  }
}

fn random_freezes(edit rng: Rng, mix: Mix, fields: [Declared], table: Str) -> List<Freeze> {
  List.filled_by(pick(edit rng, [0, 0, 0, 0, 1, 1, 1, 1, 2, 2, 3]), _ => Freeze {
    field: random_name(edit rng, fields, table),
    stages: if rng.chance(0.2) {
      none
    } else {
      List.filled_by(pick(edit rng, [0, 1, 2, 2, 2, 4]), _ => random_value(edit rng, mix))
    },
  })
}

// Only a derived field can be stale, so those are picked more often.
fn random_exclusions(edit rng: Rng, mix: Mix, fields: [Declared], kind: Kind) -> List<Exclusion> {
  (:count(children, _) | :sum(children, _, _)) = kind else return []
  derived = fields.filter(field => field.kind is not :plain)
  List.filled_by(pick(edit rng, [0, 0, 0, 0, 1, 1, 2, 3]), _ => Exclusion {
    field: random_name(edit rng, fields + derived + derived, children),
    values: List.filled_by(pick(edit rng, [0, 1, 2, 2, 4]), _ => random_value(edit rng, mix)),
  })
}

fn random_name(edit rng: Rng, fields: [Declared], table: Str) -> Text {
  pick(edit rng, fields.filter(field => field.table == table)).name
}

fn random_formula(edit rng: Rng, fields: [Declared], table: Str) -> Kind {
  if rng.chance(0.5) {
    link =
      pick(edit rng, fields.filter(field => field.table == table and field.parents is not none))
    parents = link.parents else panic("it's a link")
    return :copied(link.name, parents, random_name(edit rng, fields, parents))
  }

  link = pick(edit rng, fields.filter(field => field.parents == table))
  if rng.chance(0.4) { return :count(link.table, link.name) }
  :sum(link.table, link.name, random_name(edit rng, fields, link.table))
}

pub fn random_values(
  edit rng: Rng,
  mix: Mix,
  model: Model,
  table: Str,
  share: F64,
) -> List<(Text, Value)> {
  var values = List<(Text, Value)>()
  for field in model.fields {
    if field.table == table and rng.chance(share) {
      values.push((field.name, random_value(edit rng, mix)))
    }
  }

  values
}

// Now and then it's the wrong kind of change for its record, or has an undeclared or repeated name.
pub fn random_change(edit rng: Rng, mix: Mix, model: Model) -> Change {
  table: Text = if rng.chance(0.02) { "undeclared" } else { pick(edit rng, tables) }
  id = pick(edit rng, ids)
  is_insert = model.records.has((table, id)) == rng.chance(0.05)
  if not is_insert and rng.chance(0.15) { return :delete(table, id) }

  var fields = random_values(edit rng, mix, model, table, if is_insert { 0.7 } else { 0.25 })
  if rng.chance(0.1) {
    fields.append(random_values(edit rng, mix, model, table, 0.5))
  }

  if rng.chance(0.02) { fields.push(("undeclared", :null)) }
  if is_insert { :insert(table, id, fields) } else { :update(table, id, fields) }
}

// With so few ids, it often comes back to a record, or replaces one. Only a few have a mistake.
pub fn random_batch(edit rng: Rng, mix: Mix, model: Model) -> List<Change> {
  var batch = List<Change>(), changed = copy model
  for _ in 0..pick(edit rng, [0, 1, 2, 3, 4, 6, 9, 15]) {
    change = random_change(edit rng, mix, changed)
    if changed.mistake(change) is not none and rng.chance(0.8) { continue }
    var next: List<Change> = [change]
    if change is :update(table, id, _) and rng.chance(0.15) {
      fields = random_values(edit rng, mix, model, table, 0.5)
      next.extend([:delete(table, id), :insert(table, id, fields)])
    }

    for made in next { changed.change(made) }
    batch.append(next)
  }

  batch
}

pub fn dataset_of(model: Model) -> Dataset {
  var dataset = Dataset(schema_of(model.fields))
  for (table, id) in model.records {
    cells = model.cells().filter(cell => cell.table == table and cell.id == id)
    dataset.load(table, id, cells.map(cell => (cell.field, model.value(cell, :stored))))
  }

  dataset
}

pub fn schema_of(fields: [Declared]) -> Schema {
  Schema(
    tables.map(table => Table(table, fields.filter(field => field.table == table).map(field_of)))
  )
}

fn field_of(declared: Declared) -> Field {
  var field = match declared.kind {
    :plain => Field.plain(declared.name)
    :copied(link, _, source) => Field.copied(declared.name, link, source)
    :count(children, link) => Field.count(declared.name, children, link)
    :sum(children, link, source) => Field.sum(declared.name, children, link, source)
  }

  if declared.parents is some(parents) { field = field.linking_to(parents) }
  for each in declared.exclusions { field = field.leaving_out(each.field, each.values) }
  for freeze in declared.freezes {
    field = if freeze.stages is some(stages) {
      field.frozen_at(freeze.field, stages)
    } else {
      field.frozen_once_set(freeze.field)
    }
  }

  field
}
