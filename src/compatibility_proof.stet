// Why `find_problems` may compare two records just once, even if they contain themselves. Nothing
// here runs in a crawl.
part of compatibility

spec fn is_settled(reader: Layout, writer: Layout, finding: Finding, depth: Int) -> Bool {
  finding is :depends_on(inner) and reads(reader, writer, inner.wanted, inner.written, depth)
}

spec fn all_read(reader: Layout, writer: Layout, meetings: [Meeting], depth: Int) -> Bool {
  every meeting in meetings {
    reads(reader, writer, meeting.wanted, meeting.written, depth)
  }
}

spec fn records_read(
  reader: Layout,
  writer: Layout,
  seen: Set<(TypeId, TypeId)>,
  depth: Int,
) -> Bool {
  every pair in seen { reads(reader, writer, pair.0, pair.1, depth) }
}

// If what's left and the records that were seen are readable to some depth, then so is the whole
// layout, and those records are readable one level deeper.
spec fn rests_on(
  reader: Layout,
  writer: Layout,
  pending: [Meeting],
  seen: Set<(TypeId, TypeId)>,
  depth: Int,
) -> Bool {
  if depth >= 0
      and all_read(reader, writer, pending, depth)
      and records_read(reader, writer, seen, depth) {
    reads(reader, writer, reader.root, writer.root, depth)
      and records_read(reader, writer, seen, depth + 1)
  }
}

proof fn records_read_at_any_depth(
  reader: Layout,
  writer: Layout,
  seen: Set<(TypeId, TypeId)>,
  depth: Int,
) {
  require every each_depth: Depth { rests_on(reader, writer, [], seen, each_depth.levels) }
  claim records_read(reader, writer, seen, depth)
  decreases max(depth, 0)

  if depth > 0 { records_read_at_any_depth(reader, writer, seen, depth - 1) }
}

// A way into a layout's data. A branch is named by its tag.
pub type Step = field(Text) | items | values | branch(Text)

spec fn type_at(layout: Layout, from: TypeId, path: [Step]) -> Type? {
  here = try layout.types.get(from)
  step = path.first() else return here
  inner = match (here.shape, step) {
    (:record(_, fields), :field(name)) => (try fields.get(name)).type_id
    (:array(id), :items) | (:map(id), :values) => id
    (:union(branches), :branch(tag)) => try branches.get(tag)
    else => return none
  }

  type_at(layout, inner, path[1..])
}

// This is worded from SPEC.md alone, in case resolution.stet has the same mistake as the code.
spec fn is_safe_change(from: Primitive, to: Primitive) -> Bool {
  numbers: [Primitive] = [:int, :long, :float, :double]
  from == to
    or (from == :string and to == :bytes)
    or (numbers.find(from) is some(narrow) and numbers.find(to) is some(wide) and narrow < wide)
}

// **Each allowed widening is accepted,** and no other change.
claim every from: Primitive, to: Primitive {
  (from == to or widens(from, to)) == is_safe_change(from, to)
}

spec fn is_safe_at(reader: Layout, writer: Layout, to: TypeId, from: TypeId, path: [Step]) -> Bool {
  wanted = type_at(reader, to, path) else return true
  written = type_at(writer, from, path) else return true
  if (wanted.shape, written.shape) is (:primitive(new), :primitive(was)) {
    is_safe_change(was, new) and wanted.logical == written.logical
  }
}

pub proof fn no_narrowing_is_missed(reader: Layout, writer: Layout, path: [Step]) {
  // **Where both layouts have a primitive type at the same path, it's the same or a widening,**
  // with the same logical type, or else there's a problem.
  claim if find_problems(reader, writer) returns problems and problems.is_empty() {
    is_safe_at(reader, writer, reader.root, writer.root, path)
  }

  readable_is_safe(reader, writer, reader.root, writer.root, path)
}

proof fn readable_is_safe(reader: Layout, writer: Layout, to: TypeId, from: TypeId, path: [Step]) {
  claim if reads(reader, writer, to, from, path.size + 1) {
    is_safe_at(reader, writer, to, from, path)
  }

  decreases path.size

  if path.size > 0 {
    prove every a: TypeId, b: TypeId {
      if reads(reader, writer, a, b, path.size) { is_safe_at(reader, writer, a, b, path[1..]) }
    } by {
      readable_is_safe(reader, writer, a, b, path[1..])
    }
  }
}
