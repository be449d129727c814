// One field's values in all of a table's records.

import ./declarations { Stages }
import ./values { Value }

// The id that a link's value names. Both :int(7) and :text("7") name the record "7".
internal fn named_id(link: Value) -> Text? {
  // The other claims take this function's word for what a link names.
  claim (result is none) == (link is :null | :bool(_))
  claim if link is :text(text) { result == text }
  claim if link is :int(number) { result is some(id) and id.bytes == signed_decimal(number) }

  match link {
    :text(id) => id
    :int(number) => "{number}"
    :null | :bool(_) => none
  }
}

// Whether a field that holds this value is at one of the stages. A link's id may be spelled either
// way.
fn is_among(value: Value, stages: Stages, is_link: Bool) -> Bool {
  match stages {
    :one_of(listed) if is_link => listed.any(stage => is_same_link(stage, value))
    :one_of(listed) => listed.has(value)
    :not_null => value is not :null
  }
}

fn is_same_link(one: Value, other: Value) -> Bool {
  claim result == (one == other or (named_id(one) is some(id) and named_id(other) == id))

  match (one, other) {
    (:int(_), :text(_)) | (:text(_), :int(_)) => named_id(one) == named_id(other)
    else => one == other
  }
}

internal type Column {
  internal readonly is_link: Bool,
  internal readonly values: Map<Text, Value>,
  by_parent: Map<Text, Set<Text>>,  // For a link, the records that name each id.
}
  claim every parent: Text, id: Text {
    (@by_parent.get(parent) is some(ids) and ids.has(id))
      == (@is_link and @values.get(id) is some(link) and named_id(link) == parent)
  }

internal fn Column.new(is_link: Bool) -> Column {
  Column { is_link, values: Map(), by_parent: Map() }
}

internal fn Column.get(self, id: Str) -> Value { @values.get(id) else :null }

internal fn Column.is_at(self, stages: Stages, id: Str) -> Bool {
  is_among(@get(id), stages, @is_link)
}

// The records whose link names this parent, whether or not it exists.
internal fn Column.children(self, parent: Str) -> List<Text> {
  claim result == @child_ids(parent)

  ids = @by_parent.get(parent) else return []
  ids.keys()
}

// Those of them that are among `ids`, in the same order, without visiting the others.
internal fn Column.children_among(self, parent: Str, ids: [Text]) -> List<Text> {
  claim every id: Text {
    result.has(id) == (ids.has(id) and @child_ids(parent).has(id))
  }

  family = @by_parent.get(parent) else return []
  ids.filter_map(id => family.position(id)).sorted().map(at => family.key_at(at))
}

internal spec fn Column.child_ids(self, parent: Str) -> [Text] {
  claim every id: Text {
    result.has(id) == (@is_link and named_id(@get(id)) == parent)
  }

  claim result.all_distinct(id => id)

  if @by_parent.get(parent) is some(ids) { ids.keys() } else { [] }
}

internal fn Column.put(edit self, id: Str, take value: Value) {
  claim @is_link == old @is_link and @values.get(id) == old value
  claim every other: Text {
    other == id or @values.get(other) == (old @values).get(other)
  }

  if @is_link {
    @remove(id)
    if named_id(value) is some(parent) { @by_parent.get_or_insert(parent, Set()).add(id) }
  }

  @values[id] = value
}

internal fn Column.remove(edit self, id: Str) {
  claim @is_link == old @is_link and not @values.has(id)
  claim every other: Text {
    other == id or @values.get(other) == (old @values).get(other)
  }

  removed = @values.swap_remove(id) else return
  if @is_link and named_id(removed) is some(parent) {
    @by_parent[parent].swap_remove(id)
    if @by_parent[parent].is_empty() { @by_parent.swap_remove(parent) }
  }
}

// A stored column as it would be after some edits, which are kept to one side.
internal type Overlay { internal readonly stored: read Column, internal readonly edits: Column }
  claim @edits.is_link == @stored.is_link

internal fn Overlay.new(stored: Column) -> Overlay {
  Overlay { stored, edits: Column(stored.is_link) }
}

internal fn Overlay.get(self, id: Str) -> Value { @edits.values.get(id) else @stored.get(id) }

internal fn Overlay.is_at(self, stages: Stages, id: Str) -> Bool {
  is_among(@get(id), stages, @stored.is_link)
}

internal fn Overlay.is_edited(self, id: Str) -> Bool { @edits.values.has(id) }

internal fn Overlay.edited_ids(self) -> List<Text> { @edits.values.keys() }

// The same, without those that ended up with the value that they began with.
internal fn Overlay.changed_ids(self) -> List<Text> {
  claim every id: Text { result.has(id) == (@get(id) != @stored.get(id)) }

  var ids = @edited_ids()
  ids.retain(id => @get(id) != @stored.get(id))
  ids
}

internal fn Overlay.children(self, parent: Str) -> List<Text> {
  claim result == @child_ids(parent)

  var stayed = @stored.children(parent)
  stayed.retain(id => not @is_edited(id))
  stayed + @edits.children(parent)
}

internal fn Overlay.children_among(self, parent: Str, ids: [Text]) -> List<Text> {
  claim every id: Text {
    result.has(id) == (ids.has(id) and @child_ids(parent).has(id))
  }

  var stayed = @stored.children_among(parent, ids)
  stayed.retain(id => not @is_edited(id))
  stayed + @edits.children_among(parent, ids)
}

internal spec fn Overlay.child_ids(self, parent: Str) -> [Text] {
  claim every id: Text {
    result.has(id) == (@stored.is_link and named_id(@get(id)) == parent)
  }

  claim result.all_distinct(id => id)

  @stored.child_ids(parent).filter(id => not @is_edited(id)) + @edits.child_ids(parent)
}

internal fn Overlay.put(edit self, id: Str, take value: Value) {
  claim @get(id) == old value and identical(@stored, old @stored)
  claim every other: Text { other == id or @get(other) == (old self).get(other) }

  @edits.put(id, value)
}
