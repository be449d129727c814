// Works out writes on top of a dataset, without changing it.

import ./column { Column, Overlay }
import ./rules { derive, is_frozen }
import ./schema { Position, Rule, Schema }
import ./values { Cell, DataError, Write }

internal type Draft {
  internal readonly schema: read Schema,
  records: read Map<Text, Set<Text>>,
  internal readonly columns: List<Overlay>,
}

internal fn Draft.new(schema: Schema, records: Map<Text, Set<Text>>, stored: [Column]) -> Draft {
  var columns = List<Overlay>()
  for column in stored { columns.push(Overlay(column)) }
  Draft { schema, records, columns }
}

// Brings live values into agreement with their sources, and returns the writes that it took. One
// pass is enough, because a field only reads those before it.
internal fn Draft.settle(edit self) -> List<Write> fails DataError {
  var writes = List<Write>()
  for at, field in @schema.fields {
    rule = field.rule else continue
    ids = @records[field.name.table].keys()
    writes.append(settle_field(@schema, rule, @columns[..at], edit @columns[at], ids))
  }

  writes
}

// Corrects these records' live values in `column`, which comes just after the `earlier` ones.
fn settle_field(
  schema: Schema,
  rule: Rule,
  earlier: [Overlay],
  edit column: Overlay,
  ids: [Text],
) -> List<Write> fails DataError {
  var writes = List<Write>()
  for id in ids {
    if is_frozen(rule, earlier, id) { continue }
    after = match derive(rule.formula, earlier, id) {
      :value(value) => value
      :not_a_number(source, child) => fail :not_a_number(cell_at(schema, source, child))
      :too_large => fail :sum_too_large(cell_at(schema, earlier.size, id))
    }

    before = column.get(id)
    if before == after { continue }
    column.put(id, after)
    writes.push(Write { cell: cell_at(schema, earlier.size, id), before, after })
  }

  writes
}

internal fn cell_at(schema: Schema, at: Position, id: Str) -> Cell {
  name = schema.fields[at].name
  Cell(name.table, id, name.field)
}
