// A model that asks the spec's question directly: it lists the kinds of value that one layout can
// write, and tries to read each of them with the other. It shares no code with the crawler.
import json { Node }
import ./schemas { array, enum, field, map, plus, record, union }

pub data Named { space: Text, name: Text, aliases: List<Text> = [] }
pub data Member { name: Text, model: Model, has_default: Bool = false, aliases: List<Text> = [] }

pub type Model =
  | scalar(Text, Meaning)
  | bytes(Named, size: Int, Meaning)
  | symbols(Named, List<Text>, has_default: Bool)
  | list(Model)
  | table(Model)
  | either(List<Model>)
  | fields(Named, List<Member>)
  | again(Text)  // a record that has begun earlier, by its full name

pub table Meaning | shown: Str {
  plain           | ""
  date            | " (date)"
  cents           | " (decimal(9, 2))"
  mills           | " (decimal(9, 3))"
}

pub const scalars = ["null", "boolean", "int", "long", "float", "double", "string", "bytes"]

pub fn Named.full(self) -> Text { "{@space}.{@name}" }

// What a union may have only one of.
pub fn Model.kind(self) -> Text {
  match self {
    :scalar(name, _) => name
    :bytes(named, _, _) => "fixed {named.full()}"
    :symbols(named, _, _) => "enum {named.full()}"
    :list(_) => "array"
    :table(_) => "map"
    :either(_) => "union"
    :fields(named, _) => "record {named.full()}"
    :again(full) => "record {full}"
  }
}

fn Model.shown(self) -> Text {
  match self {
    :scalar(name, meaning) => name + meaning.shown
    :bytes(_, size, meaning) => "{@kind()} of {size} bytes{meaning.shown}"
    :either(models) => "union [{models.map(model => model.kind()).join(", ")}]"
    else => @kind()
  }
}

fn Model.find_record(self, full: Str) -> Model? {
  inner: List<Model> = match self {
    :fields(named, _) if named.full() == full => return self
    :fields(_, members) => members.map(member => member.model)
    :list(item) | :table(item) => [item]
    :either(models) => models
    else => []
  }

  inner.filter_map(model => model.find_record(full)).first()
}

pub fn Model.resolved(self, top: Model) -> Model {
  :again(full) = self else return self
  top.find_record(full) else panic("a model only names its own records")
}

// ## Writing and reading values

// A value is the type that it was written as, and one thing in it. A record's other fields are
// there too, but what they hold is left to other values.
data Value { written: Model, content: Content }
type Content = nothing | symbol(Text) | item(Value) | field(Text, Value)

// `depth` is how many records deep the values go.
fn values_of(model: Model, top: Model, depth: Int) -> List<Value> {
  written = model.resolved(top)
  var contents: List<Content> = [:nothing]
  match written {
    :either(models) => return models.flat_map(branch => values_of(branch, top, depth))
    :symbols(_, names, _) => contents = names.map(name => :symbol(name))
    :list(item) | :table(item) => contents = values_of(item, top, depth).map(value => :item(value))
    :fields(_, members) if depth > 0 => for member in members {
      held = values_of(member.model, top, depth - 1)
      contents.append(held.map(value => :field(member.name, value)))
    }
    else => {}
  }

  contents.map(content => Value { written, content })
}

const promotions = [
  "int>long", "int>float", "int>double", "long>float", "long>double", "float>double",
  "string>bytes",
]

fn is_alias(reader: Named, writer: Named) -> Bool {
  reader.aliases.any(alias => "{reader.space}.{alias}" == writer.full())
}

fn is_called(reader: Named, writer: Named) -> Bool {
  reader.name == writer.name or is_alias(reader, writer)
}

fn is_renamed(reader: Model, written: Model) -> Bool {
  match (reader, written) {
    (:bytes(to, _, _), :bytes(from, _, _)) => is_alias(to, from)
    (:symbols(to, _, _), :symbols(from, _, _)) | (:fields(to, _), :fields(from, _)) =>
      is_alias(to, from)
    else => false
  }
}

fn can_decode(reader: Model, written: Model) -> Bool {
  match (reader, written) {
    (:scalar(to, _), :scalar(from, _)) => from == to or promotions.has("{from}>{to}")
    (:bytes(to, size, _), :bytes(from, sent, _)) => is_called(to, from) and size == sent
    (:symbols(to, _, _), :symbols(from, _, _)) | (:fields(to, _), :fields(from, _)) =>
      is_called(to, from)
    (:list(_), :list(_)) | (:table(_), :table(_)) => true
    else => false
  }
}

fn Model.meaning(self) -> Meaning {
  if self is :scalar(_, meaning) | :bytes(_, _, meaning) { meaning } else { :plain }
}

// Returns what goes wrong, in the report's words.
fn read_value(model: Model, top: Model, value: Value, place: Str) -> List<Text> {
  reader = model.resolved(top)
  written = value.written
  mismatch = "{place}: written as {written.shown()}, but read as {reader.shown()}"
  if reader is :either(models) {
    branch = models.first_where(branch => branch.kind() == written.kind())
      else models.first_where(branch => is_renamed(branch.resolved(top), written))
      else models.first_where(branch => can_decode(branch.resolved(top), written))
      else return [mismatch]
    return read_value(branch, top, value, place)
  }

  if not can_decode(reader, written) or reader.meaning() != written.meaning() { return [mismatch] }
  match (reader, value.content) {
    (:symbols(_, names, false), :symbol(name)) if not names.has(name) => [
      "{place}: the symbol {name} may be written, but can't be read",
    ]
    (:list(item), :item(held)) => read_value(item, top, held, "{place}[]")
    (:table(item), :item(held)) => read_value(item, top, held, "{place}\{\}")
    (:fields(named, members), _) =>
      members.flat_map(member => read_member(member, top, value, "{named.full()}.{member.name}"))
    else => []
  }
}

fn read_member(member: Member, top: Model, row: Value, place: Str) -> List<Text> {
  :fields(_, sent) = row.written else panic("only a record is read as a record")
  names = [member.name] + member.aliases
  source = names.first_where(name => sent.any(other => other.name == name)) else {
    if can_fill(member, top, place, []) { return [] }
    lack = if member.has_default { "an unusable default" } else { "no default" }
    return ["{place}: not written, but read as {member.model.shown()} with {lack}"]
  }

  if row.content is :field(name, held) and name == source {
    return read_value(member.model, top, held, place)
  }

  []
}

// Returns each thing that goes wrong with some value, once and sorted.
pub fn failures(reader: Model, writer: Model, depth: Int) -> List<Text> {
  values = values_of(writer, writer, depth)
  Set.of(values.flat_map(value => read_value(reader, reader, value, "(top level)"))).keys().sorted()
}

// ## Building defaults

// `begun` has the fields that are being filled already, since a default that needs itself never
// ends.
fn can_fill(member: Member, top: Model, place: Str, begun: List<Text>) -> Bool {
  if not member.has_default or begun.has(place) { return false }
  can_build(json.parse(member.model.default()).root(), member.model, top, begun + [Text(place)])
}

pub fn can_build(given: Node, model: Model, top: Model, begun: List<Text> = []) -> Bool {
  match (model.resolved(top), given.value()) {
    (:either(models), _) => can_build(given, models[0], top, begun)
    (:scalar("null", _), :null) | (:scalar("boolean", _), :bool(_)) => true
    (:scalar("int" | "long" | "float" | "double", _), :number(_)) => true
    (:scalar("string" | "bytes", _), :text(_)) => true
    (:bytes(_, size, _), :text(text)) => text.char_list().size == size
    (:symbols(_, names, _), :text(name)) => names.has(name)
    (:list(item), :list(held)) => held.all(inner => can_build(inner, item, top, begun))
    (:table(item), :object(held)) => held.all(inner => can_build(inner.value, item, top, begun))
    (:fields(named, members), :object(_)) => members.all(member => {
      inner = given.at(member.name)
      if inner.value() is :missing {
        return can_fill(member, top, "{named.full()}.{member.name}", begun)
      }

      can_build(inner, member.model, top, begun)
    })
    else => false
  }
}

// ## As Avro

pub fn Model.schema(self) -> Text {
  match self {
    :scalar(name, :plain) | :again(name) => "\"{name}\""
    :scalar(name, meaning) => meaning.added_to(json.object().text("type", name).finish())
    :bytes(named, size, meaning) => {
      fixed = json.object().text("type", "fixed").text("name", named.full()).int("size", size)
      aliased(meaning.added_to(fixed.finish()), named.aliases)
    }
    :symbols(named, names, has_default) => {
      plain = aliased(enum(named.full(), names), named.aliases)
      if has_default { plus(plain, "default", @default()) } else { plain }
    }
    :list(item) => array(item.schema())
    :table(item) => map(item.schema())
    :either(models) => union(models.map(branch => branch.schema()))
    :fields(named, members) =>
      aliased(record(named.full(), members.map(member => member.schema())), named.aliases)
  }
}

fn Member.schema(self) -> Text {
  plain = aliased(field(@name, @model.schema()), @aliases)
  if @has_default { plus(plain, "default", @model.default()) } else { plain }
}

pub fn Model.default(self) -> Text {
  match self {
    :scalar("null", _) => "null"
    :scalar("boolean", _) => "true"
    :scalar("string" | "bytes", _) => `""`
    :bytes(_, size, _) => "\"{"x".repeat(size)}\""
    :scalar(_, _) => "0"
    :symbols(_, names, _) => "\"{names[0]}\""
    :list(_) => "[]"
    :table(_) | :fields(_, _) | :again(_) => `{}`
    :either(models) => models[0].default()
  }
}

fn Meaning.added_to(self, schema: Str) -> Text {
  decimal = plus(plus(schema, "logicalType", `"decimal"`), "precision", "9")
  match self {
    :plain => schema
    :date => plus(schema, "logicalType", `"date"`)
    :cents => plus(decimal, "scale", "2")
    :mills => plus(decimal, "scale", "3")
  }
}

fn aliased(schema: Str, aliases: List<Text>) -> Text {
  if aliases.is_empty() { schema } else { plus(schema, "aliases", json.encode(aliases)) }
}
