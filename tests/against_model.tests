import copies { Audit, BatchError, Cell, Change, DataError, Dataset, Value, Write }
import random { Rng }
import ./model { Model }
import ./worlds {
  Mix, dataset_of, ids, pick, random_batch, random_change, random_fields, random_value,
  random_values, schema_of, tables,
}

test "any mix of loads, plans, changes and repairs agrees with the model" (seed: u64, mix: Mix) {
  _ = run_history(seed, mix)
}

test "the random histories meet every kind of refusal, and still accept most calls" {
  mixed = List.filled_by(60, seed => run_history(u64(seed), Mix.all[seed % Mix.all.size]))

  // Only about one history in a hundred has a sum that's too large, and these have a few more.
  huge = List.filled_by(40, seed => run_history(u64(seed), :many_huge))
  outcomes = (mixed + huge).flat_map(history => history)
  errors = outcomes.filter_map(outcome => outcome)
  expect errors.size < outcomes.size / 2
  expect errors.any(error => error is :unknown_table(_))
  expect errors.any(error => error is :unknown_field(_))
  expect errors.any(error => error is :missing_record(_, _))
  expect errors.any(error => error is :duplicate_record(_, _))
  expect errors.any(error => error is :not_a_number(_))
  expect errors.any(error => error is :sum_too_large(_))
  expect errors.any(error => error is :stale(_))
}

// Returns how each plan, change and repair ended: with its error, or with none.
fn run_history(seed: u64, mix: Mix) -> List<DataError?> {
  var rng = random.new(seed)
  var model = Model(random_fields(edit rng, mix))
  var dataset = Dataset(schema_of(model.fields))
  var outcomes = List<DataError?>()
  for _ in 0..50 {
    match rng.below(12) {
      0 => load_at_random(edit rng, mix, edit dataset, edit model)
      1 => outcomes.push(check_repair(edit dataset, edit model))
      2 | 3 => {
        change = random_change(edit rng, mix, model)
        var scratch = copy model
        outcomes.push(
          check_call(edit scratch, [change], model.errors(change), () => dataset.plan(change))
        )
      }
      else => {
        change = random_change(edit rng, mix, model)
        outcomes.push(
          check_call(edit model, [change], model.errors(change), () => dataset.apply(change))
        )
      }
    }

    // A caller who's told of a stale value repairs, or no later change would get far.
    if outcomes.last() is some(some(:stale(_))) {
      outcomes.push(check_repair(edit dataset, edit model))
    }

    check_records(model, dataset)
    check_audit(model, dataset.audit())
  }

  outcomes
}

test "any mix of loads, batches and repairs agrees with the model" (seed: u64, mix: Mix) {
  _ = run_batches(seed, mix)
}

test "the random batches meet every kind of refusal, and most are still accepted" {
  outcomes = List
    .filled_by(60, seed => run_batches(u64(seed), Mix.all[seed % Mix.all.size]))
    .flat_map(history => history)
  refusals = outcomes.filter_map(outcome => outcome)
  expect refusals.size < outcomes.size / 2
  late = refusals.filter(refusal => refusal.position is some(position) and position > 1)
  expect late.any(refusal => refusal.error is :unknown_table(_))
  expect late.any(refusal => refusal.error is :unknown_field(_))
  expect late.any(refusal => refusal.error is :missing_record(_, _))
  expect late.any(refusal => refusal.error is :duplicate_record(_, _))
  expect refusals.any(refusal => refusal.error is :not_a_number(_))
  expect refusals.any(refusal => refusal.error is :sum_too_large(_))
  expect refusals.any(refusal => refusal.error is :stale(_))
}

// Returns how each batch ended: with its refusal, or with none.
fn run_batches(seed: u64, mix: Mix) -> List<BatchError?> {
  var rng = random.new(seed)
  var model = Model(random_fields(edit rng, mix))
  var dataset = Dataset(schema_of(model.fields))
  var outcomes = List<BatchError?>()
  for _ in 0..20 {
    if rng.chance(0.1) { load_at_random(edit rng, mix, edit dataset, edit model) }
    batch = random_batch(edit rng, mix, model)
    outcome = check_call(edit model, batch, model.refusals(batch), () => dataset.apply_batch(batch))
    check_records(model, dataset)
    if outcome is none { expect dataset.audit().is_clean() }
    if outcome?.error is some(:stale(_)) { _ = check_repair(edit dataset, edit model) }
    outcomes.push(outcome)
  }

  outcomes
}

// These two only use the model to make up changes.
test "swapping neighbouring changes to different records alters nothing" (seed: u64, mix: Mix) {
  var rng = random.new(seed)
  var model = Model(random_fields(edit rng, mix))
  var dataset = Dataset(schema_of(model.fields))
  for _ in 0..10 {
    batch = random_batch(edit rng, mix, model)
    effect = effect_of(dataset, model, batch)
    for at in 1..batch.size {
      if record_of(batch[at - 1]) == record_of(batch[at]) { continue }
      var swapped = copy batch
      swapped.swap(at - 1, at)
      expect effect_of(dataset, model, swapped) == effect
    }

    _ = dataset.apply_batch(batch) catch _ { continue }
    for change in batch { model.change(change) }
  }
}

test "a batch of one does just what its change does alone" (seed: u64, mix: Mix) {
  var rng = random.new(seed)
  var model = Model(random_fields(edit rng, mix))
  var alone = Dataset(schema_of(model.fields)), batched = Dataset(schema_of(model.fields))
  for _ in 0..30 {
    change = random_change(edit rng, mix, model)
    writes = alone.apply(change) catch error {
      _ = batched.apply_batch([change]) catch refusal {
        expect refusal.error == error
        continue
      }

      panic("the batch should be refused too")
    }

    expect batched.apply_batch([change]) == writes
    model.change(change)
  }
}

data Effect { writes: Set<Write>, values: Map<Cell, Value> }

// What a batch would write and leave, or none if it's refused.
fn effect_of(dataset: Dataset, model: Model, batch: [Change]) -> Effect? {
  var changed = copy dataset, values = Map<Cell, Value>()
  writes = changed.apply_batch(batch) catch _ { return none }
  for field in model.fields {
    for id in changed.ids(field.table) {
      values[Cell(field.table, id, field.name)] = changed.get(field.table, id, field.name)
    }
  }

  Effect { writes: Set.of(writes), values }
}

fn record_of(change: Change) -> (Text, Text) {
  match change {
    :insert(table, id, _) | :update(table, id, _) | :delete(table, id) => (table, id)
  }
}

test "an audit of thoroughly stale data agrees with the model" (seed: u64, mix: Mix) {
  var rng = random.new(seed)
  var model = Model(random_fields(edit rng, mix))
  var dataset = Dataset(schema_of(model.fields))
  for _ in 0..20 {
    load_at_random(edit rng, mix, edit dataset, edit model)
    check_audit(model, dataset.audit())
  }

  if model.sum_errors().is_empty() { make_writes(edit model, dataset.audit().writes()) }
}

// This knows where the faults are because it made them, and doesn't ask the model.
test "faults that are planted in sound data are the only origins of all that they spoil" (
  seed: u64,
) {
  var rng = random.new(seed)
  var sound = Model(random_fields(edit rng, :numbers))
  var dataset = Dataset(schema_of(sound.fields))
  for _ in 0..12 { load_at_random(edit rng, :numbers, edit dataset, edit sound) }
  stale = dataset.audit().writes().map(write => write.cell)
  make_writes(edit sound, dataset.repair())
  if stale.is_empty() { return }

  for count in [1, 1, 1, 2, 3, 5] {
    var model = copy sound
    planted = Set.of(List.filled_by(count, _ => pick(edit rng, stale)))
    for cell in planted { model.values[cell] = random_value(edit rng, :numbers) }
    model.spread(planted)

    audit = dataset_of(model).audit()
    check_audit(model, audit)
    for finding in audit.findings {
      cell = finding.write.cell
      if finding.fault is :original { expect planted.has(cell) }
      expect planted.has_all(Set.of(audit.origins(cell)))
      if planted.size == 1 { expect audit.origins(cell) == planted.keys() }
    }
  }
}

fn load_at_random(edit rng: Rng, mix: Mix, edit dataset: Dataset, edit model: Model) {
  table = pick(edit rng, tables)
  id = pick(edit rng, ids)
  fields = random_values(edit rng, mix, model, table, 0.9)
  dataset.load(table, id, fields)
  model.change(:delete(table, id))
  model.change(:insert(table, id, fields))
}

fn check_repair(edit dataset: Dataset, edit model: Model) -> DataError? {
  check_call(edit model, none, model.sum_errors(), () => dataset.repair())
}

// A call that makes a batch, or with none a repair, has to fail with one of the `errors` if there
// are any. Otherwise the model makes the batch too, and checks the call's writes.
fn check_call<E: Equal + Shown>(
  edit model: Model,
  batch: [Change]?,
  errors: [E],
  call: fn() -> List<Write> fails E,
) -> E? {
  writes = call() catch error {
    if not errors.has(error) { panic("{error} isn't among {errors}") }
    return error
  }

  expect errors.is_empty()
  if batch is some(changes) { model.begin(changes) }
  make_writes(edit model, writes)
  none
}

fn check_records(model: Model, dataset: Dataset) {
  expect tables.sum(table => dataset.ids(table).size) == model.records.size
  for cell in model.cells() {
    expect dataset.get(cell.table, cell.id, cell.field) == model.value(cell, :stored)
  }
}

// Makes the writes one at a time, as a caller's database would.
fn make_writes(edit model: Model, writes: [Write]) {
  for write in writes {
    expect not model.is_kept(write.cell, :stored) and not model.is_kept(write.cell, :truth)
    expect write.before == model.value(write.cell, :stored) and write.before != write.after
    expect write.after == model.value(write.cell, :truth)

    // It follows from what has been written so far, so it isn't early.
    expect write.after == model.by_rule(write.cell, :stored)
    model.values[write.cell] = write.after
  }

  expect model.stale_cells().is_empty()
  model.unfinished = Set()
}

fn check_audit(model: Model, audit: Audit) {
  var found = Set<Cell>()
  for finding in audit.findings {
    cell = finding.write.cell
    expect finding.write
      == Write { cell, before: model.value(cell, :stored), after: model.value(cell, :truth) }
    expect (finding.fault is :original) == not model.obeys_rule(cell)
    expect not audit.origins(cell).is_empty()
    expect is_each_once(audit.origins(cell), model.origins(cell).keys())
    if finding.fault is :inherited(causes) {
      expect causes.all(cause => found.has(cause))
      expect is_each_once(causes, model.causes(cell).keys())
    }

    expect found.add(cell)
  }

  expect found == Set.of(model.stale_cells())
  expect audit.is_clean() == (found.is_empty() and model.sum_errors().is_empty())
  expect model.cells().all(cell => found.has(cell) or audit.origins(cell).is_empty())
  expect is_each_once(audit.frozen, model.frozen_differences())

  sums = model.unaddable_sums()
  expect audit.unaddable.size == sums.size
  for sum in sums {
    expect audit.unaddable.any(
      listed => listed.cell == sum.cell and is_each_once(listed.stopped_by, sum.stopped_by)
    )
  }
}

fn is_each_once<T: Equal>(items: [T], wanted: [T]) -> Bool {
  items.size == wanted.size and wanted.all(item => items.has(item))
}
