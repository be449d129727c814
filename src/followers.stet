// Finds the copies that still follow a parent, without visiting those that are at a frozen stage.

import ./column { Column, named_id }
import ./schema { Freeze, Position, Schema }

// Copies with the same link and the same stages freeze together, so they share a group. Those with
// no stages have none, since every child follows.
internal type Followers {
  groups: List<Group>,
  group_of: Map<Position, Size>,
  readers: Map<Position, Set<Size>>,  // The groups that have each field as their link or a stage.
}
  claim lists_readers(@readers, @groups)

data Group {
  link: Position,
  freezes: List<Freeze>,
  by_parent: Map<Text, Set<Text>> = Map(),  // The children that aren't at one of the stages.
}

internal fn Followers.new(schema: Schema) -> Followers {
  claim result.suits(schema)
  claim every group in result.groups { group.by_parent.is_empty() }

  var kinds = Set<(Position, List<Freeze>)>(), group_of = Map<Position, Size>()
  for at, field in schema.fields {
    invariant every done in 0..at {
      if kind_of(schema, done) is some(kind) {
        group_of.get(done) is some(each) and each < kinds.size and kinds.key_at(each) == kind
      }
    }

    rule = field.rule else continue
    :copied(link, _) = rule.formula else continue
    if rule.freezes.is_empty() { continue }
    kinds.add((link, rule.freezes))
    group_of[at] = kinds.position((link, rule.freezes)) else panic("it was added")
  }

  groups = kinds.keys().map(((link, freezes)) => Group { link, freezes })
  Followers { readers: readers_of(groups), groups, group_of }
}

fn readers_of(groups: [Group]) -> Map<Position, Set<Size>> {
  claim lists_readers(result, groups)

  var readers = Map<Position, Set<Size>>()
  for each, group in groups {
    invariant lists_readers(readers, groups[..each])

    inputs = group.freezes.map(freeze => freeze.field) + [group.link]
    prove every at: Position { inputs.has(at) == group.reads(at) }
    spec before = readers
    for done, at in inputs {
      invariant every input: Position, other: Size {
        is_listed(readers, input, other)
          == (is_listed(before, input, other) or (other == each and inputs[..done].has(input)))
      }

      readers.get_or_insert(at, Set()).add(each)
    }
  }

  readers
}

// The children whose copy `at`, which has stages, isn't at one of them.
internal fn Followers.of(self, at: Position, parent: Str) -> List<Text> {
  claim every schema: Schema, columns: List<Column>, id: Text {
    if @suits(schema) and @tracks(columns) and kind_of(schema, at) is some((link, freezes)) {
      result.has(id) == is_stored_follower(columns, link, freezes, parent, id)
    }
  }

  @groups[@group_of[at]].by_parent.get(parent)?.keys() else []
}

// Takes a record out of each group that reads the field `at`, before that's changed.
internal fn Followers.leave(edit self, columns: [Column], at: Position, id: Str) {
  claim @is_grouped_like(old self)
  claim if (old self).tracks(columns) { @tracks_but(columns, at, id) }

  readers = @readers.get(at) else return
  for each in readers {
    invariant @is_grouped_like(old self)
    invariant every index, group in @groups {
      if readers.has(index) and not _rest.has(index) {
        group.has_left((old @groups)[index], columns, id)
      } else {
        identical(group, (old @groups)[index])
      }
    }

    @groups[each].leave(columns, id)
  }
}

// Puts it back where it belongs, afterwards.
internal fn Followers.join(edit self, columns: [Column], at: Position, id: Str) {
  claim @is_grouped_like(old self)
  claim if (old self).tracks_but(columns, at, id) { @tracks(columns) }

  readers = @readers.get(at) else return
  for each in readers {
    invariant @is_grouped_like(old self)
    invariant every index, group in @groups {
      if readers.has(index) and not _rest.has(index) {
        group.has_joined((old @groups)[index], columns, id)
      } else {
        identical(group, (old @groups)[index])
      }
    }

    @groups[each].join(columns, id)
  }
}

fn Group.leave(edit self, columns: [Column], id: Str) {
  claim @has_left(old self, columns, id)

  parent = named_id(columns[@link].get(id)) else return
  edit family = @by_parent.get(parent) else return
  family.swap_remove(id)
  if family.is_empty() { @by_parent.swap_remove(parent) }
}

fn Group.join(edit self, columns: [Column], id: Str) {
  claim @has_joined(old self, columns, id)

  if @freezes.any(freeze => columns[freeze.field].is_at(freeze.stages, id)) { return }
  parent = named_id(columns[@link].get(id)) else return
  @by_parent.get_or_insert(parent, Set()).add(id)
}

// The claims are written in these terms.

// Whether the groups have just the children that they should, for these columns.
internal spec fn Followers.tracks(self, columns: [Column]) -> Bool {
  opaque

  every group in @groups {
    every id: Text { group.is_right(columns, id) }
  }
}

// The same, except that this record is in no group that reads the field `at`.
spec fn Followers.tracks_but(self, columns: [Column], at: Position, id: Str) -> Bool {
  every group in @groups {
    every other: Text {
      if other == id and group.reads(at) {
        group.omits(other)
      } else {
        group.is_right(columns, other)
      }
    }
  }
}

// Whether each copy that has stages has a group with its link and those stages.
internal spec fn Followers.suits(self, schema: Schema) -> Bool {
  opaque

  every at in 0..schema.fields.size {
    if kind_of(schema, at) is some((link, freezes)) {
      @group_of.get(at) is some(each)
        and @groups.get(each) is some(group)
        and group.link == link
        and group.freezes == freezes
    }
  }
}

spec fn Followers.is_grouped_like(self, other: Followers) -> Bool {
  identical(@group_of, other.group_of)
    and identical(@readers, other.readers)
    and @groups.size == other.groups.size
    and every each, group in @groups {
      group.link == other.groups[each].link and identical(group.freezes, other.groups[each].freezes)
    }
}

// The link and the stages of a copy that has some.
spec fn kind_of(schema: Schema, at: Size) -> (Position, List<Freeze>)? {
  rule = try (try schema.fields.get(at)).rule
  :copied(link, _) = rule.formula else return none
  if rule.freezes.is_empty() { none } else { (link, rule.freezes) }
}

spec fn lists_readers(readers: Map<Position, Set<Size>>, groups: [Group]) -> Bool {
  every at: Position, each: Size {
    is_listed(readers, at, each) == (each < groups.size and groups[each].reads(at))
  }
}

spec fn is_listed(readers: Map<Position, Set<Size>>, at: Position, each: Size) -> Bool {
  readers.get(at) is some(groups) and groups.has(each)
}

spec fn Group.reads(self, at: Position) -> Bool {
  @link == at or any freeze in @freezes { freeze.field == at }
}

spec fn Group.has(self, parent: Str, id: Str) -> Bool {
  @by_parent.get(parent) is some(family) and family.has(id)
}

spec fn Group.omits(self, id: Str) -> Bool {
  every parent: Text { not @has(parent, id) }
}

spec fn Group.is_right(self, columns: [Column], id: Str) -> Bool {
  every parent: Text {
    @has(parent, id) == is_stored_follower(columns, @link, @freezes, parent, id)
  }
}

// Whether a record's link names this parent, and it's at none of these stages.
internal spec fn is_stored_follower(
  columns: [Column],
  link: Position,
  freezes: [Freeze],
  parent: Str,
  id: Str,
) -> Bool {
  link < columns.size and named_id(columns[link].get(id)) == parent and every freeze in freezes {
    freeze.field < columns.size and not columns[freeze.field].is_at(freeze.stages, id)
  }
}

spec fn Group.has_left(self, before: Group, columns: [Column], id: Str) -> Bool {
  @link == before.link
    and identical(@freezes, before.freezes)
    and @link < columns.size
    and every parent: Text, other: Text {
      @has(parent, other)
        == (before.has(parent, other)
          and not (other == id and named_id(columns[@link].get(id)) == parent))
    }
}

spec fn Group.has_joined(self, before: Group, columns: [Column], id: Str) -> Bool {
  @link == before.link and identical(@freezes, before.freezes) and every parent: Text, other: Text {
    @has(parent, other)
      == (before.has(parent, other)
        or (other == id and is_stored_follower(columns, @link, @freezes, parent, id)))
  }
}
