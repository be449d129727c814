// What a rule says about one record.

import ./column { Overlay, named_id }
import ./schema { Formula, Freeze, Position, Rule }
import ./values { Value }

internal fn is_frozen(rule: Rule, columns: [Overlay], id: Str) -> Bool {
  rule.freezes.any(freeze => is_in_force(freeze, columns[freeze.field].get(id)))
}

internal fn is_in_force(freeze: Freeze, stage: Value) -> Bool {
  match freeze.stages {
    :one_of(stages) => stages.has(stage)
    :not_null => stage is not :null
  }
}

internal type Derived = value(Value) | not_a_number(source: Position, child: Text) | too_large

// Works out a field of the record `id` from the columns that its formula reads.
internal fn derive(formula: Formula, columns: [Overlay], id: Str) -> Derived {
  match formula {
    :copied(link, source) => {
      parent = named_id(columns[link].get(id)) else return :value(:null)
      :value(columns[source].get(parent))
    }
    :count(link) => :value(:int(columns[link].children(id).size))
    :sum(link, source) => {
      // The running total is wider than an Int, so that the children's order can't matter.
      var total: i128 = 0
      for child in columns[link].children(id) {
        total += amount(columns[source].get(child)) else return :not_a_number(source, child)
      }

      if Int.of(total) is some(sum) { :value(:int(sum)) } else { :too_large }
    }
  }
}

// What a value adds to a sum. Skipping a text such as "12" would hide a wrong total.
internal fn amount(value: Value) -> Int? {
  match value {
    :int(number) => number
    :null => 0
    :bool(_) | :text(_) => none
  }
}

// The records whose value in `column` has to be worked out again, given the edits to it and to the
// columns that its rule reads. Some of them may not exist.
internal fn affected(rule: Rule, columns: [Overlay], column: Overlay) -> Set<Text> {
  var ids = Set.of(column.edited_ids())
  for freeze in rule.freezes { ids.extend(columns[freeze.field].edited_ids()) }
  match rule.formula {
    :copied(link, source) => {
      ids.extend(columns[link].edited_ids())
      for parent in columns[source].edited_ids() { ids.extend(columns[link].children(parent)) }
    }
    :count(link) => add_parents(edit ids, columns[link], columns[link].edited_ids())
    :sum(link, source) => {
      add_parents(edit ids, columns[link], columns[link].edited_ids())
      add_parents(edit ids, columns[link], columns[source].edited_ids())
    }
  }

  ids
}

// Adds both the old and the new parent of each child.
fn add_parents(edit ids: Set<Text>, link: Overlay, children: [Text]) {
  for child in children {
    if named_id(link.stored.get(child)) is some(old_parent) { ids.add(old_parent) }
    if named_id(link.get(child)) is some(new_parent) { ids.add(new_parent) }
  }
}
