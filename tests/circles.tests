import random
import ./model { Declared }
import ./worlds { random_fields, rewire, schema_of }

test "a random schema is refused just when it has a circle, and the circle that's named is real" (
  seed: u64,
) {
  var rng = random.new(seed)
  var fields = random_fields(edit rng, :numbers)
  for _ in 0..10 {
    rewire(edit rng, edit fields)
    check_schema(fields)
  }
}

fn check_schema(fields: [Declared]) {
  _ = schema_of(fields) catch :circular(circle) {
    expect not circle.is_empty() and Set.of(circle).size == circle.size
    for at, name in circle {
      next = circle[(at + 1) % circle.size]
      expect fields.any(field => field.full_name() == name and field.needs(next))
    }

    return
  }

  expect not has_circle(fields)
}

// Strikes out the fields that need none of the others, until only circles and what needs them are
// left.
fn has_circle(fields: [Declared]) -> Bool {
  left = fields.filter(field => fields.any(other => field.needs(other.full_name())))
  if left.size == fields.size { not left.is_empty() } else { has_circle(left) }
}
