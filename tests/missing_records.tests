// This is about the harm, and doesn't ask the model what a missing record should lead to.

import copies { Cell, Dataset }
import random
import ./model { Declared, Model }
import ./worlds { dataset_of, ids, random_fields, random_values, tables }

test "a frozen value outlasts any other record, whether that's deleted or never loaded" (
  seed: u64,
) {
  var rng = random.new(seed)
  var model = Model(random_fields(edit rng, :numbers))
  for table in tables {
    for id in ids {
      model.change(:insert(table, id, random_values(edit rng, :numbers, model, table, 0.9)))
    }
  }

  var sound = dataset_of(model)
  for write in sound.repair() { model.values[write.cell] = write.after }

  for (table, id) in model.records {
    var rest = copy model
    rest.change(:delete(table, id))

    var deleted = copy sound
    _ = deleted.apply(:delete(table, id))
    check_frozen_values(rest, table, deleted)

    var left_out = dataset_of(rest)
    _ = left_out.repair()
    check_frozen_values(rest, table, left_out)
  }
}

// A value has to keep its stage too, or the next change could rewrite it.
fn check_frozen_values(before: Model, lost_from: Str, after: Dataset) {
  for cell in before.cells() {
    for stage in before.freezing_stages(cell, :stored) {
      // A stage such as "has one payment" really does end when the payment goes.
      if adds_up(before.fields, before.declared(stage), lost_from) { continue }
      expect has_kept(before, after, cell) and has_kept(before, after, stage)
    }
  }
}

fn has_kept(before: Model, after: Dataset, cell: Cell) -> Bool {
  after.get(cell.table, cell.id, cell.field) == before.value(cell, :stored)
}

// Whether a field depends on a count or a sum of this table's records.
fn adds_up(fields: [Declared], field: Declared, table: Str) -> Bool {
  (field.kind is :count(children, _) | :sum(children, _, _) and children == table)
    or fields.any(input => field.needs(input.full_name()) and adds_up(fields, input, table))
}
