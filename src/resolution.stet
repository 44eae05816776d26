// Says what it means for one layout to read another's data, as NOTES.md does. It's only for claims,
// and states each rule apart from compatibility.stet, so that a slip there can't change both.
import ./layouts { Field, Layout, Name, Shape, Type, TypeId }
import ./primitives { widens }

pub spec data Depth { levels: Int }

// A record may contain itself, so its data has to be readable however deep one looks.
pub spec fn is_readable(reader: Layout, writer: Layout) -> Bool {
  every depth: Depth {
    reads(reader, writer, reader.root, writer.root, depth.levels)
  }
}

// Whether the reader's type `to` can read the writer's type `from`, looking `depth` levels down.
pub spec fn reads(reader: Layout, writer: Layout, to: TypeId, from: TypeId, depth: Int) -> Bool {
  decreases max(depth, 0)

  if depth <= 0 { return true }
  wanted = reader.types.get(to) else return false
  written = writer.types.get(from) else return false
  match (wanted.shape, written.shape) {
    (:union(choices), :union(branches)) => every tag, id in branches {
      writer.types.get(id) is some(branch)
        and branch_for(reader, choices, tag, branch.shape) is some(choice)
        and reads(reader, writer, choice, id, depth - 1)
    }
    (:union(choices), shape) => branch_for(reader, choices, tag_of(shape), shape) is some(choice)
      and reads(reader, writer, choice, from, depth - 1)
    (_, :union(branches)) => every _, id in branches { reads(reader, writer, to, id, depth - 1) }
    _ if wanted.logical != written.logical or not is_like(wanted.shape, written.shape) => false
    (:array(item), :array(held)) | (:map(item), :map(held)) =>
      reads(reader, writer, item, held, depth - 1)
    (:record(_, fields), :record(_, held)) => every name, field in fields {
      match field_for(name, field, held) {
        some(source) => reads(reader, writer, field.type_id, source.type_id, depth - 1)
        none => field.default is :usable
      }
    }
    (:enum(_, symbols), :enum(_, held)) => symbols.has_default
      or every symbol in held.names { symbols.names.has(symbol) }
    else => true
  }
}

// Whether two types match on the outside, whatever they hold.
pub spec fn is_like(wanted: Shape, written: Shape) -> Bool {
  match wanted {
    :primitive(to) => written is :primitive(from) and (from == to or widens(from, to))
    :array(_) => written is :array(_)
    :map(_) => written is :map(_)
    :union(_) => false
    :record(name, _) => written is :record(other, _) and answers_to(name, other)
    :enum(name, _) => written is :enum(other, _) and answers_to(name, other)
    :fixed(name, size) =>
      written is :fixed(other, held) and answers_to(name, other) and held == size
  }
}

spec fn answers_to(name: Name, other: Name) -> Bool {
  name.aliases.has(other.full) or short_name(name.full) == short_name(other.full)
}

spec fn short_name(full: [u8]) -> [u8] {
  if full.find_last('.') is some(dot) { full[dot + 1..] } else { full }
}

pub spec fn tag_of(shape: Shape) -> [u8] {
  match shape {
    :primitive(primitive) => primitive.name
    :array(_) => "array"
    :map(_) => "map"
    :union(_) => "union"
    :record(name, _) => "record " + name.full
    :enum(name, _) => "enum " + name.full
    :fixed(name, _) => "fixed " + name.full
  }
}

// The branch of the very same type is chosen, or else the first that has its full name as an alias,
// or else the first that's like it.
pub spec fn branch_for(
  reader: Layout,
  choices: Map<Text, TypeId>,
  tag: [u8],
  written: Shape,
) -> TypeId? {
  if choices.get(tag) is some(same) { return same }
  ids = choices.entry_list().map(entry => entry.value)
  renamed =
    ids.find_where(id => reader.types.get(id) is some(choice) and was_called(choice.shape, written))
  like =
    ids.find_where(id => reader.types.get(id) is some(choice) and is_like(choice.shape, written))
  ids[try (renamed else like)]
}

spec fn was_called(wanted: Shape, written: Shape) -> Bool {
  match wanted {
    :record(name, _) => written is :record(other, _) and name.aliases.has(other.full)
    :enum(name, _) => written is :enum(other, _) and name.aliases.has(other.full)
    :fixed(name, _) => written is :fixed(other, _) and name.aliases.has(other.full)
    else => false
  }
}

// The field of the same name is read, or else the first that one of the reader's aliases names.
pub spec fn field_for(name: Text, field: Field, written: Map<Text, Field>) -> Field? {
  if written.has(name) { return written.get(name) }
  written.get(field.aliases[try field.aliases.find_where(alias => written.has(alias))])
}

proof fn reads_less_deeply(reader: Layout, writer: Layout, to: TypeId, from: TypeId, depth: Int) {
  about reads(reader, writer, to, from, depth)
  claim if reads(reader, writer, to, from, depth + 1) { reads(reader, writer, to, from, depth) }

  decreases max(depth, 0)

  if depth > 0 {
    prove every a: TypeId, b: TypeId {
      if reads(reader, writer, a, b, depth) { reads(reader, writer, a, b, depth - 1) }
    } by {
      reads_less_deeply(reader, writer, a, b, depth - 1)
    }
  }
}
