// How the example tests make their calls, and what they check on each one.

import copies { BatchError, Change, Dataset, Value }

pub fn set(table: Str, id: Str, field: Str, value: Value) -> Change {
  :update(table, id, [(field, value)])
}

pub fn shown<T: Shown>(items: [T]) -> List<Text> { items.map(item => "{item}") }

// Plans some changes and applies them. The writes are sorted by how they print, and
// tests/against_model.tests checks their real order.
pub fn made(edit shop: Dataset, batch: [Change]) -> List<Text> {
  var before = copy shop
  planned = shop.plan_batch(batch)
  expect shop == before
  expect shop.apply_batch(batch) == planned
  expect shop.audit().is_clean()
  if batch is [alone] { expect before.apply(alone) == planned and before == shop }
  shown(planned).sorted()
}

// Why some changes are refused. Each way of making them has to say the same, and change nothing.
pub fn refusal(edit shop: Dataset, batch: [Change]) -> BatchError {
  before = copy shop
  refused = failure_of(() => { _ = shop.apply_batch(batch) })
  expect failure_of(() => { _ = shop.plan_batch(batch) }) == refused
  if batch is [alone] {
    expect failure_of(() => { _ = shop.apply(alone) }) == refused.error
  }

  expect shop == before
  refused
}

pub fn failure_of<E>(call: fn() fails E) -> E {
  call() catch error { return error }
  panic("the call should fail")
}
