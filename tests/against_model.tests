import copies { Audit, Cell, Dataset, Write }
import random { Rng }
import ./model { Model }
import ./worlds { ids, pick, random_change, random_fields, random_values, schema_of, tables }

test "any mix of loads, changes and repairs agrees with the model" (seed: u64) {
  var rng = random.new(seed)
  var model = Model { fields: random_fields(edit rng) }
  var dataset = Dataset(schema_of(model.fields))
  for _ in 0..40 {
    match rng.below(10) {
      0 => load_at_random(edit rng, edit dataset, edit model)
      1 => follow_writes(edit model, dataset.repair())
      else => {
        change = random_change(edit rng, model)
        model.change(change)
        follow_writes(edit model, dataset.apply(change))
      }
    }

    expect tables.sum(table => dataset.ids(table).size) == model.records.size
    for cell in model.cells() {
      expect dataset.get(cell.table, cell.id, cell.field) == model.value(cell, :stored)
    }

    check_audit(model, dataset.audit())
  }
}

test "an audit of thoroughly stale data agrees with the model" (seed: u64) {
  var rng = random.new(seed)
  var model = Model { fields: random_fields(edit rng) }
  var dataset = Dataset(schema_of(model.fields))
  for _ in 0..20 {
    load_at_random(edit rng, edit dataset, edit model)
    check_audit(model, dataset.audit())
  }

  follow_writes(edit model, dataset.audit().writes())
}

fn load_at_random(edit rng: Rng, edit dataset: Dataset, edit model: Model) {
  table = pick(edit rng, tables)
  id = pick(edit rng, ids)
  fields = random_values(edit rng, model, table, 0.9)
  dataset.load(table, id, fields)
  model.change(:delete(table, id))
  model.change(:insert(table, id, fields))
}

// Makes the writes one at a time, as a caller's database would.
fn follow_writes(edit model: Model, writes: [Write]) {
  for write in writes {
    expect not model.is_frozen(write.cell, :stored) and not model.is_frozen(write.cell, :truth)
    expect write.before == model.value(write.cell, :stored) and write.before != write.after
    expect write.after == model.value(write.cell, :truth)

    // It follows from what has been written so far, so it isn't early.
    expect write.after == model.by_rule(write.cell, :stored)
    model.values[write.cell] = write.after
  }

  expect model.stale_cells().is_empty()
}

fn check_audit(model: Model, audit: Audit) {
  var found = Set<Cell>()
  for finding in audit.findings {
    cell = finding.write.cell
    expect (finding.fault is :original)
      == (model.by_rule(cell, :stored) != model.value(cell, :stored))
    expect not audit.origins(cell).is_empty()
    if finding.fault is :inherited(causes) {
      expect causes.all(cause => found.has(cause)) and Set.of(causes).size == causes.size
    }

    expect found.add(cell)
  }

  expect found == Set.of(model.stale_cells())
  expect audit.frozen.all(difference => model.is_frozen(difference.cell, :truth))
}
