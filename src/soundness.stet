// What it means for stored records to be right. The claims on the public calls are written in these
// terms, which know nothing of drafts, indexes or the order of work.

part of store

// Whether every live copy, count and sum agrees with its sources.
internal spec fn Store.is_sound(self) -> Bool {
  every at, field in @schema.fields {
    every id: Text {
      if @exists(field.name.table, id) { @follows_rule(at, id) }
    }
  }
}

internal spec fn Store.follows_rule(self, at: Size, id: Str) -> Bool {
  field = @schema.fields.get(at) else return false
  rule = field.rule else return true
  @is_frozen(rule, id) or @gives(rule.formula, id, @value(at, id))
}

internal spec fn Store.is_frozen(self, rule: Rule, id: Str) -> Bool {
  any freeze in rule.freezes { @is_in_force(freeze, id) }
}

internal spec fn Store.is_in_force(self, freeze: Freeze, id: Str) -> Bool {
  match freeze.stages {
    :one_of(stages) => any stage in stages { stage == @value(freeze.field, id) }
    :not_null => @value(freeze.field, id) != :null
  }
}

// Whether a formula gives this value for the record `id`.
internal spec fn Store.gives(self, formula: Formula, id: Str, value: Value) -> Bool {
  match formula {
    :copied(link, source) => match @parent(link, id) {
      some(parent) => value == @value(source, parent)
      none => value is :null
    }
    :count(link) => value is :int(count) and count == @children(link, id).size
    :sum(link, source) => value is :int(total)
      and total == @children(link, id).sum(child => number_in(@value(source, child)))
      and every child: Text {
        if @parent(link, child) == id { @value(source, child) is :int(_) | :null }
      }
  }
}

internal spec fn Store.parent(self, link: Position, id: Str) -> Text? { named_id(@value(link, id)) }

internal spec fn Store.children(self, link: Position, parent: Str) -> [Text] {
  claim every child: Text { result.has(child) == (@parent(link, child) == parent) }
  claim result.all_distinct(child => child)

  field = @schema.fields.get(link) else return []
  ids = @records.get(field.name.table) else return []
  ids.keys().filter(child => @parent(link, child) == parent)
}

internal spec fn number_in(value: Value) -> Int {
  if value is :int(number) { number } else { 0 }
}
