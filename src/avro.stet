// Reads an Avro schema, which is JSON, into a Layout.
import json { Node }
import ./defaults { Default }
import ./layouts { Field, Layout, Name, Shape, Symbols, Type, TypeId }
import ./primitives { Primitive }

pub data InvalidSchema { reason: Text }

// Each nested record takes three levels of JSON, so this is as deep as the JSON reader goes.
const json_options = json.Options { max_depth: 10_000 }

// `imports` define names for the schema to use. Each has to come after those whose names it uses.
pub fn parse(schema: Str, imports: [Text] = []) -> Layout {
  var parser = Parser {}
  for imported in imports { _ = parser.add_schema(imported) }
  root = parser.add_schema(schema)

  // A default may hold the very record that it's in, so none is judged until all have been read.
  defaults.mark_usable(edit parser.types, parser.defaults)
  Layout { types: parser.types, root }
}

type Parser {
  types: List<Type> = [],
  ids_by_name: Map<Text, TypeId> = Map(),
  defaults: List<Default> = [],
}

fn Parser.add_schema(edit self, schema: Str) -> TypeId {
  {
    document = json.parse_with(schema, json_options)
    @add_type(document.root(), "")
  } catch json.Error(e) {
    fail InvalidSchema { reason: "{e}" }
  }
}

fn Parser.add(edit self, take shape: Shape, take logical: Text?) -> TypeId {
  @types.push(Type { shape, logical })
  @types.size - 1
}

fn Parser.add_type(edit self, node: Node, namespace: Str) -> TypeId {
  if node.value() is :text(name) { return @type_named(name, namespace, none) }
  if node.value() is :list(_) { return @add_union(node, namespace) }

  logical = read_logical_type(node)
  match node.at("type").text() {
    "array" => @add(:array(@add_type(node.at("items"), namespace)), logical)
    "map" => @add(:map(@add_type(node.at("values"), namespace)), logical)
    "record" | "error" => @add_record(node, read_name(node, namespace), logical)
    "enum" => {
      name = read_name(node, namespace)
      @define(name, :enum(name, read_symbols(node)), logical)
    }
    "fixed" => {
      name = read_name(node, namespace)
      @define(name, :fixed(name, node.at("size").int(min: 0)), logical)
    }
    name => @type_named(name, namespace, logical)
  }
}

fn Parser.type_named(edit self, name: Str, namespace: Str, take logical: Text?) -> TypeId {
  if Primitive.from_name(name) is some(primitive) { return @add(:primitive(primitive), logical) }

  // As in Avro's own parser, a short name may also mean a type that has no namespace.
  @ids_by_name.get(qualify(name, namespace))
    else @ids_by_name.get(name)
    else fail InvalidSchema { reason: "the type {name} isn't defined" }
}

fn Parser.define(edit self, name: Name, take shape: Shape, take logical: Text?) -> TypeId {
  if @ids_by_name.has(name.full) {
    fail InvalidSchema { reason: "the type {name.full} is defined twice" }
  }

  id = @add(shape, logical)
  @ids_by_name[name.full] = id
  id
}

fn Parser.add_union(edit self, node: Node, namespace: Str) -> TypeId {
  var branches = Map<Text, TypeId>()
  for item in node.items() {
    id = @add_type(item, namespace)
    if @types[id].shape is :union(_) { fail InvalidSchema { reason: "a union holds a union" } }
    tag = @types[id].shape.tag()
    if branches.has(tag) { fail InvalidSchema { reason: "a union has {tag} twice" } }
    branches[tag] = id
  }

  @add(:union(branches), none)
}

fn Parser.add_record(edit self, node: Node, name: Name, take logical: Text?) -> TypeId {
  // The record is defined before its fields are read, so that they can refer to it.
  id = @define(name, :record(name, Map()), logical)
  var fields = Map<Text, Field>()
  for field in node.at("fields").items() {
    field_name = field.at("name").text(min: 1)
    if fields.has(field_name) {
      fail InvalidSchema { reason: "{name.full} has the field {field_name} twice" }
    }

    type_id = @add_type(field.at("type"), namespace_of(name.full))
    fields[field_name] = Field { type_id, aliases: read_aliases(field), default: :absent }
    default = field.at("default")
    if default.value() is not :missing {
      fields[field_name].default = :unusable  // until `mark_usable` finds otherwise
      @defaults.push(Default { record: id, field: field_name, value: default.tree() })
    }
  }

  @types[id].shape = :record(name, fields)
  id
}

fn read_name(node: Node, enclosing_namespace: Str) -> Name {
  namespace = node.at("namespace").opt_text() else enclosing_namespace
  full = qualify(node.at("name").text(min: 1), namespace)
  Name { full, aliases: read_aliases(node).map(alias => qualify(alias, namespace_of(full))) }
}

fn read_aliases(node: Node) -> List<Text> {
  node.at("aliases").opt_list(f: alias => alias.text()) else []
}

fn read_symbols(node: Node) -> Symbols {
  names = Set.of(node.at("symbols").list(f: symbol => symbol.text()))
  has_default = node.at("default").as_text() is some(symbol) and names.has(symbol)
  Symbols { names, has_default }
}

// A schema is valid whatever these attributes hold, so they're kept for comparing and not checked.
fn read_logical_type(node: Node) -> Text? {
  kind = node.at("logicalType")
  name = kind.as_text() else return json_of(kind)
  if name != "decimal" { return name }
  "decimal({json_of(node.at("precision")) else "none"}, {json_of(node.at("scale")) else "0"})"
}

fn json_of(node: Node) -> Text? {
  if node.has_value() { node.json() } else { none }
}

fn qualify(name: Str, namespace: Str) -> Text {
  if name.has('.') or namespace.is_empty() { name.trim_prefix(".") } else { "{namespace}.{name}" }
}

fn namespace_of(full_name: Str) -> Str {
  (namespace, name) = full_name.cut_last('.')
  if name is none { "" } else { namespace }
}
