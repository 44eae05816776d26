// Decides whether a reader of one layout can read all data that was written with another, by
// Avro's rules for schema resolution.
part compatibility_proof

import ./layouts { Field, Layout, Name, Shape, Symbols, Type, TypeId }
import ./primitives { Primitive, widens }
import ./resolution { Depth, is_readable, reads }

// `place` is a field, such as "shop.Order.total". "[]" after it means its items, and "{}" its
// values.
pub data Problem { place: Text, cause: Cause }

pub type Cause =
  | type_change(written: Text, wanted: Text)
  | missing_field(wanted: Text)
  | unusable_default(wanted: Text)
  | unknown_symbol(Text)

// Returns all that would stop `reader` from reading what `writer` wrote. A problem inside a record
// is returned once, however many fields hold that record.
pub fn find_problems(reader: Layout, writer: Layout) -> List<Problem> {
  // **Every layout is compatible with itself.**
  claim if identical(reader, writer) { result.is_empty() }

  // **There's a problem exactly if some of the data can't be read,** at any depth.
  claim result.is_empty() == is_readable(reader, writer)

  // **No problem is given twice.**
  claim every problem in result { result.count_of(problem) == 1 }

  var problems = Set<Problem>(), seen_records = Set<(TypeId, TypeId)>()
  var pending = Deque<Meeting>()
  pending.push_back(Meeting { place: "(top level)", wanted: reader.root, written: writer.root })
  while pending.pop_front() is some(meeting) {
    invariant if identical(reader, writer) {
      problems.is_empty() and every waiting in pending { waiting.wanted == waiting.written }
    }

    invariant if is_readable(reader, writer) {
      problems.is_empty()
        and every depth: Depth { all_read(reader, writer, pending.items(), depth.levels) }
    }

    invariant if problems.is_empty() {
      every depth: Depth {
        rests_on(reader, writer, pending.items(), seen_records, depth.levels)
      }
    }

    // Every cycle passes through a record, so this is what ends the loop.
    are_records = reader.types[meeting.wanted].shape is :record(_, _)
      and writer.types[meeting.written].shape is :record(_, _)
    if are_records and can_stand_for(reader.types[meeting.wanted], writer.types[meeting.written]) {
      if not seen_records.add((meeting.wanted, meeting.written)) { continue }
    }

    prove if is_readable(reader, writer) {
      every depth: Depth {
        reads(
          reader,
          writer,
          meeting.wanted,
          meeting.written,
          Depth { levels: depth.levels + 1 }.levels,
        )
      }
    }

    findings = compare(reader, writer, meeting)
    spec (earlier, waiting_before) = (problems, pending.items())
    for at, finding in findings {
      invariant problems.is_empty()
        == (earlier.is_empty() and every done in findings[..at] { done is :depends_on(_) })
      invariant every depth: Depth {
        (problems.is_empty() and all_read(reader, writer, pending.items(), depth.levels))
          == (earlier.is_empty()
            and all_read(reader, writer, waiting_before, depth.levels)
            and every done in findings[..at] { is_settled(reader, writer, done, depth.levels) })
      }

      match finding {
        :problem(problem) => problems.add(problem)
        :depends_on(inner) => pending.push_back(inner)
      }
    }
  }

  prove if problems.is_empty() {
    every depth: Depth { records_read(reader, writer, seen_records, depth.levels) }
  } by {
    prove every depth: Depth { records_read(reader, writer, seen_records, depth.levels) } by {
      records_read_at_any_depth(reader, writer, seen_records, depth.levels)
    }
  }

  problems.keys()
}

// A place where the reader wants one of its types, and finds one of the writer's.
data Meeting { place: Text, wanted: TypeId, written: TypeId }
type Finding = problem(Problem) | depends_on(Meeting)

// Compares two types, and leaves the types inside them for later.
fn compare(reader: Layout, writer: Layout, meeting: Meeting) -> List<Finding> {
  claim if identical(reader, writer) and meeting.wanted == meeting.written {
    every finding in result {
      finding is :depends_on(inner) and inner.wanted == inner.written
    }
  }

  // **A primitive type may only stay the same or widen,** and anything else is a problem.
  claim if reader.types[meeting.wanted].shape is :primitive(to)
      and writer.types[meeting.written].shape is :primitive(from) {
    keeps_meaning = reader.types[meeting.wanted].logical == writer.types[meeting.written].logical
    if keeps_meaning and (from == to or widens(from, to)) {
      result.is_empty()
    } else {
      result.size == 1 and result[0] is :problem(_)
    }
  }

  // The types are readable exactly if this finds no problem, and those that it leaves are readable.
  claim every depth: Depth {
    if depth.levels >= 0 {
      reads(reader, writer, meeting.wanted, meeting.written, depth.levels + 1)
        == every finding in result { is_settled(reader, writer, finding, depth.levels) }
    }
  }

  place = meeting.place
  wanted = reader.types[meeting.wanted]
  written = writer.types[meeting.written]
  match (wanted.shape, written.shape) {
    (:union(_), :union(branches)) => branches.map(
      (tag, id) => choose_branch(reader, writer, Meeting { ..meeting, written: id }, tag)
    )
    (:union(_), _) => [choose_branch(reader, writer, meeting, written.shape.tag())]
    (_, :union(branches)) => branches.map((_, id) => depends_on(place, meeting.wanted, id))
    _ if not can_stand_for(wanted, written) => [type_change(place, wanted, written)]
    (:array(to), :array(from)) => [depends_on("{place}[]", to, from)]
    (:map(to), :map(from)) => [depends_on("{place}\{\}", to, from)]
    (:record(name, to), :record(_, from)) => compare_fields(reader, name, to, from)
    (:enum(_, to), :enum(_, from)) => compare_symbols(place, to, from)
    else => []
  }
}

// A logical type has to stay the same, or milliseconds could be read as microseconds.
fn can_stand_for(wanted: Type, written: Type) -> Bool {
  shapes_match(wanted.shape, written.shape) and wanted.logical == written.logical
}

fn shapes_match(wanted: Shape, written: Shape) -> Bool {
  claim result == resolution.is_like(wanted, written)

  match (wanted, written) {
    (:primitive(to), :primitive(from)) => from == to or widens(from, to)
    (:array(_), :array(_)) | (:map(_), :map(_)) => true
    (:record(to, _), :record(from, _)) | (:enum(to, _), :enum(from, _)) => names_match(to, from)
    (:fixed(to, to_size), :fixed(from, from_size)) => names_match(to, from) and to_size == from_size
    else => false
  }
}

fn names_match(wanted: Name, written: Name) -> Bool {
  wanted.unqualified() == written.unqualified() or wanted.aliases.has(written.full)
}

fn is_renamed(wanted: Shape, written: Shape) -> Bool {
  match (wanted, written) {
    (:record(to, _), :record(from, _))
      | (:enum(to, _), :enum(from, _))
      | (:fixed(to, _), :fixed(from, _)) => to.aliases.has(from.full)
    else => false
  }
}

// The reader's union takes a value by the branch that has its tag, or else one that has its name as
// an alias, or else the first that matches. Several branches may share a short name.
fn choose_branch(reader: Layout, writer: Layout, meeting: Meeting, tag: Str) -> Finding {
  claim if reader.types[meeting.wanted].shape is :union(choices) {
    match resolution.branch_for(reader, choices, tag, writer.types[meeting.written].shape) {
      some(id) =>
        result is :depends_on(inner) and inner.wanted == id and inner.written == meeting.written
      none => result is :problem(_)
    }
  }

  wanted = reader.types[meeting.wanted]
  written = writer.types[meeting.written]
  :union(branches) = wanted.shape else panic("only a union has branches")
  branch = branches.get(tag)
    else branches.values().first_where(id => is_renamed(reader.types[id].shape, written.shape))
    else branches.values().first_where(id => shapes_match(reader.types[id].shape, written.shape))
    else return type_change(meeting.place, wanted, written)
  depends_on(meeting.place, branch, meeting.written)
}

// A field that only the writer has is skipped by the reader, so it's never a problem.
fn compare_fields(
  reader: Layout,
  record: Name,
  wanted: Map<Text, Field>,
  written: Map<Text, Field>,
) -> List<Finding> {
  wanted.filter_map((name, field) => {
    place = "{record.full}.{name}"
    if source_of(name, field, written) is some(id) { return depends_on(place, field.type_id, id) }
    cause: Cause = match field.default {
      :usable => return none
      :absent => :missing_field(reader.types[field.type_id].describe())
      :unusable => :unusable_default(reader.types[field.type_id].describe())
    }

    :problem(Problem { place, cause })
  })
}

// Returns the type of the writer's field that fills this field of the reader's.
fn source_of(name: Str, field: Field, written: Map<Text, Field>) -> TypeId? {
  claim result == resolution.field_for(name, field, written)?.type_id

  if written.get(name) is some(same) { return same.type_id }
  alias = try field.aliases.first_where(alias => written.has(alias))
  written[alias].type_id
}

fn compare_symbols(place: Str, wanted: Symbols, written: Symbols) -> List<Finding> {
  if wanted.has_default { return [] }
  unknown = written.names.keys().filter(symbol => not wanted.names.has(symbol))
  unknown.map(symbol => :problem(Problem { place, cause: :unknown_symbol(symbol) }))
}

fn depends_on(place: Str, wanted: TypeId, written: TypeId) -> Finding {
  :depends_on(Meeting { place, wanted, written })
}

fn type_change(place: Str, wanted: Type, written: Type) -> Finding {
  :problem(Problem { place, cause: :type_change(written.describe(), wanted.describe()) })
}

pub fn Problem.describe(self) -> Text {
  cause = match @cause {
    :type_change(written, wanted) => "written as {written}, but read as {wanted}"
    :missing_field(wanted) => "not written, but read as {wanted} with no default"
    :unusable_default(wanted) => "not written, but read as {wanted} with an unusable default"
    :unknown_symbol(symbol) => "the symbol {symbol} may be written, but can't be read"
  }

  "{@place}: {cause}"
}
