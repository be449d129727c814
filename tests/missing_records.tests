// This is about the harm, and doesn't ask the model what a missing record should lead to.

import copies { Cell, Change, Dataset, Value }
import random
import ./model { Declared, Model }
import ./worlds { dataset_of, ids, random_fields, random_values, tables }

test "a frozen value survives the loss of any other record, deleted or never loaded" (seed: u64) {
  (model, sound) = sound_records(seed)
  for (table, id) in model.records {
    var rest = copy model
    rest.change(:delete(table, id))

    var deleted = copy sound
    _ = deleted.apply(:delete(table, id))
    check_frozen_values(rest, deleted, stage => adds_up(model.fields, stage, table))

    var left_out = dataset_of(rest)
    _ = left_out.repair()
    check_frozen_values(rest, left_out, stage => adds_up(model.fields, stage, table))
  }
}

test "a frozen value survives the loss of any link, cleared by a change or loaded so" (seed: u64) {
  (model, sound) = sound_records(seed)
  for cell in model.cells() {
    link = model.declared(cell)
    if link.parents is none or link.kind is not :plain { continue }
    for nothing in [Value.null, Value.bool(true), Value.text("gone")] {
      var rest = copy model
      rest.values[cell] = nothing

      // A link may be summed too, and then a live or freezing sum is refused unless it's a number.
      if rest.sum_errors().is_empty() {
        var loaded = dataset_of(rest)
        _ = loaded.repair()
        check_frozen_values(rest, loaded, stage => looks_at(model.fields, stage, link))
      }

      clear: Change = :update(cell.table, cell.id, [(cell.field, nothing)])
      if model.errors(clear).is_empty() {
        var cleared = copy sound
        _ = cleared.apply(clear)
        check_frozen_values(rest, cleared, stage => looks_at(model.fields, stage, link))
      } else {
        expect sound.plan(clear) fails :not_a_number(_)
      }
    }
  }
}

fn sound_records(seed: u64) -> (Model, Dataset) {
  var rng = random.new(seed)
  var model = Model(random_fields(edit rng, :numbers))
  for table in tables {
    for id in ids {
      model.change(:insert(table, id, random_values(edit rng, :numbers, model, table, 0.9)))
    }
  }

  var sound = dataset_of(model)
  for write in sound.repair() { model.values[write.cell] = write.after }
  (model, sound)
}

// A value has to keep its stage too, or the next change could rewrite it. But some stages really do
// end, as "has one payment" does when the payment goes.
fn check_frozen_values(before: Model, after: Dataset, may_end: fn(Declared) -> Bool) {
  for cell in before.cells() {
    for stage in before.freezing_stages(cell, :stored) {
      if may_end(before.declared(stage)) { continue }
      expect has_kept(before, after, cell) and has_kept(before, after, stage)
    }
  }
}

fn has_kept(before: Model, after: Dataset, cell: Cell) -> Bool {
  after.get(cell.table, cell.id, cell.field) == before.value(cell, :stored)
}

// Whether a field depends on a count or a sum of this table's records.
fn adds_up(fields: [Declared], field: Declared, table: Str) -> Bool {
  (field.kind is :count(children, _) | :sum(children, _, _) and children == table)
    or fields.any(input => field.needs(input.full_name()) and adds_up(fields, input, table))
}

// Whether a field depends on a link in any other way than by copying from the record that it names.
fn looks_at(fields: [Declared], field: Declared, link: Declared) -> Bool {
  var own = copy field
  if edit own.kind is :copied(followed, _, _)
      and field.table == link.table
      and followed == link.name {
    followed = ""  // This leaves what else the copy reads.
  }

  field == link
    or fields.any(input => own.needs(input.full_name()) and looks_at(fields, input, link))
}
