import json
import random
import ./avro
import ./drawing
import ./model { Meaning, Member, Model, Named }
import ./schemas { array, enum, field, int, long, map, null, plus, record, string, union }

fn problems(reader: Str, writer: Str) -> List<Text> {
  find_problems(avro.parse(reader), avro.parse(writer)).map(problem => problem.describe())
}

test "a widening is accepted one way, and names its field the other way" {
  narrow = record("Order", [field("totals", map(array(int)))])
  wide = record("Order", [field("totals", map(array(long)))])
  expect problems(reader: wide, writer: narrow) == []
  expect problems(reader: narrow, writer: wide)
    == ["Order.totals\{\}[]: written as long, but read as int"]
  expect problems(reader: string, writer: `"bytes"`)
    == ["(top level): written as bytes, but read as string"]
}

test "a reader's extra field needs a default, and a writer's is skipped" {
  bare = record("Order", [])
  required = record("Order", [field("id", int)])
  expect problems(reader: bare, writer: required) == []
  expect problems(reader: required, writer: bare)
    == ["Order.id: not written, but read as int with no default"]
  expect problems(reader: record("Order", [plus(field("id", int), "default", "0")]), writer: bare)
    == []
}

test "a default that a reader can't build is called unusable" {
  address = field("to", record("Address", [field("street", string)]))
  bare = record("Order", [])
  expect problems(record("Order", [plus(address, "default", `{"street": ""}`)]), bare) == []
  expect problems(record("Order", [plus(address, "default", each(`{}`, `{"street": null}`))]), bare)
    == ["Order.to: not written, but read as record Address with an unusable default"]
  expect problems(record("Order", [plus(field("ids", array(int)), "default", `[""]`)]), bare)
    == ["Order.ids: not written, but read as array with an unusable default"]
  expect problems(record("Order", [plus(field("tax", int), "default", "null")]), bare)
    == ["Order.tax: not written, but read as int with an unusable default"]
}

fn order_with(name: Str, schema: Str, default: Str) -> Text {
  record("Order", [field("id", long), plus(field(name, schema), "default", default)])
}

fn problems_of_adding(name: Str, schema: Str, default: Str) -> List<Text> {
  problems(reader: order_with(name, schema, default), writer: record("Order", [field("id", long)]))
}

test "a union's default has to be of its first branch, if the writer lacks the field" {
  expect problems_of_adding("note", union([string, null]), "null")
    == ["Order.note: not written, but read as union [string, null] with an unusable default"]
  expect problems_of_adding("note", union([null, string]), "null") == []
  both = order_with("note", union([string, null]), "null")
  expect problems(both, both) == []
}

test "a union inside a default has to be of its first branch too" {
  tags = array(union([null, string]))
  expect problems_of_adding("tags", tags, `["x"]`)
    == ["Order.tags: not written, but read as array with an unusable default"]
  expect problems_of_adding("tags", tags, "[null]") == []
}

test "a fixed type's default has as many characters as its size" {
  hash = `{"type": "fixed", "name": "Hash", "size": 4}`
  expect problems_of_adding("hash", hash, each(`"ab"`, `"abcde"`, `"\u00ff\u00ff"`))
    == ["Order.hash: not written, but read as fixed Hash of 4 bytes with an unusable default"]
  expect problems_of_adding("hash", hash, `"ab\u00ff\u0000"`) == []
}

test "a default doesn't excuse a type change" {
  reader = record("Order", [plus(field("id", int), "default", "0")])
  expect problems(reader, record("Order", [field("id", string)]))
    == ["Order.id: written as string, but read as int"]
}

test "only the reader's aliases follow a rename" {
  before = record("a.Order", [field("id", int)])
  after =
    plus(record("a.Sale", [plus(field("key", int), "aliases", `["id"]`)]), "aliases", `["Order"]`)
  expect problems(reader: after, writer: before) == []
  expect problems(reader: before, writer: after)
    == ["(top level): written as record a.Sale, but read as record a.Order"]
  expect problems(reader: record("b.Order", []), writer: before) == []
}

test "each branch that may be written has to be readable" {
  expect problems(reader: union([null, long]), writer: int) == []
  expect problems(reader: long, writer: union([int, long])) == []
  expect problems(reader: int, writer: union([null, int]))
    == ["(top level): written as null, but read as int"]
  expect problems(reader: union([null, int]), writer: union([null, long]))
    == ["(top level): written as long, but read as union [null, int]"]
}

test "a union with two records of one short name is compatible with itself" {
  both = union([record("a.R", [field("x", int)]), record("b.R", [field("y", string)])])
  expect problems(both, both) == []
}

fn moved_to_v2(name: Str, fields: [Text]) -> Text {
  plus(record("v2.{name}", fields), "aliases", "[\"{name}\"]")
}

test "a union's branch is read by the one that has its name as an alias" {
  id = field("id", int)
  before = union([record("shop.Made", [id]), record("bank.Made", [id, field("cents", long)])])
  after =
    union([moved_to_v2("shop.Made", [id]), moved_to_v2("bank.Made", [id, field("cents", int)])])
  expect problems(reader: after, writer: before)
    == ["v2.bank.Made.cents: written as long, but read as int"]
}

test "a namesake in a union isn't blamed for a branch that an alias takes" {
  (shop, bank) = ([field("sku", int)], [field("cents", long)])
  before = union([record("shop.Made", shop), record("bank.Made", bank)])
  after = union([moved_to_v2("shop.Made", shop), moved_to_v2("bank.Made", bank)])
  expect problems(reader: after, writer: before) == []
}

test "a new symbol needs the reader's enum to have a default" {
  small = enum("Size", ["S"])
  large = enum("Size", ["L", "S"])
  expect problems(reader: large, writer: small) == []
  expect problems(reader: small, writer: large)
    == ["(top level): the symbol L may be written, but can't be read"]
  expect problems(reader: plus(small, "default", `"S"`), writer: large) == []
  expect problems(reader: plus(small, "default", `"XL"`), writer: large).size == 1
}

test "a size or a logical type can't change" {
  fixed = `{"type": "fixed", "name": "Id"}`
  expect problems(plus(fixed, "size", "16"), plus(fixed, "size", "8"))
    == ["(top level): written as fixed Id of 8 bytes, but read as fixed Id of 16 bytes"]

  millis = `{"type": "long", "logicalType": "timestamp-millis"}`
  expect problems(millis.replace("millis", "micros"), millis)
    == ["(top level): written as long (timestamp-millis), but read as long (timestamp-micros)"]
  expect problems(union([null, millis]), each(int, long)).size == 1

  cents = `{"type": "bytes", "logicalType": "decimal", "precision": 9, "scale": 2}`
  expect problems(cents, cents) == []
  expect problems(cents.replace("2", "3"), cents).size == 1
}

test "a logical type can't change on a record or an array either" {
  instant = record("At", [field("ticks", long)])
  expect problems(
    plus(instant, "logicalType", `"micros"`),
    plus(instant, "logicalType", `"millis"`),
  ) == ["(top level): written as record At (millis), but read as record At (micros)"]
  expect problems(plus(array(instant), "logicalType", `"map"`), array(instant))
    == ["(top level): written as array, but read as array (map)"]
}

fn tree_of(value: Str) -> Text {
  record("Tree", [
    field("value", value),
    field("left", union([null, `"Tree"`])),
    field("rest", array(`"Tree"`)),
  ])
}

test "a problem in a record that contains itself is reported once" {
  expect problems(reader: tree_of(long), writer: tree_of(int)) == []
  expect problems(reader: tree_of(int), writer: tree_of(long))
    == ["Tree.value: written as long, but read as int"]
}

test "a problem is reported once if one record reads two others" {
  reader = record("R", [field("a", record("X", [field("id", int)])), field("b", `"X"`)])
  writer = record("R", [field("a", record("one.X", [])), field("b", record("two.X", []))])
  expect problems(reader, writer) == ["X.id: not written, but read as int with no default"]
}

test "each field whose record was swapped for another is named" {
  reader = record("R", [field("a", record("X", [])), field("b", `"X"`)])
  expect problems(reader, reader.replace("X", "Y")) == [
    "R.a: written as record Y, but read as record X",
    "R.b: written as record Y, but read as record X",
  ]
}

fn doubling(levels: Int, leaf: Str) -> Text {
  if levels == 0 { return record("R0", [field("leaf", leaf)]) }
  record("R{levels}", [field("a", doubling(levels - 1, leaf)), field("b", "\"R{levels - 1}\"")])
}

test "a record that's reached by 2^60 paths is compared once" {
  expect problems(doubling(60, int), doubling(60, long))
    == ["R0.leaf: written as long, but read as int"]
}

// ## Against the model

fn scalar(name: Str) -> Model { :scalar(name, :plain) }

// Each depth has its own namespace, so that no name is defined twice.
fn row(depth: Int, take members: List<Member>) -> Model {
  :fields(Named { space: "n{depth}", name: "R" }, members)
}

fn small_models() -> List<Model> {
  letters = Named { space: "top", name: "E" }
  var models: List<Model> = [
    scalar("int"),
    scalar("long"),
    scalar("string"),
    :symbols(letters, ["A"], false),
    :symbols(letters, ["A", "B"], false),
    :either([scalar("long"), scalar("int")]),
    row(0, []),
    row(0, [Member { name: "b", model: scalar("int"), has_default: true }]),
  ]
  extra = Member { name: "b", model: scalar("long"), has_default: true }
  for depth in 1..=2 {
    for inner in copy models {
      models.push(:list(inner))
      models.push(row(depth, [Member { name: "a", model: inner }]))
      models.push(row(depth, [extra, Member { name: "a", model: inner }]))
      if inner is not :either(_) { models.push(:either([scalar("null"), inner])) }
    }
  }

  models
}

// Every kind of type that holds no other, and unions whose choice of branch matters.
fn flat_models() -> List<Model> {
  var models = List<Model>()
  for name in model.scalars {
    for meaning in Meaning.all { models.push(:scalar(name, meaning)) }
  }

  for named in [
    Named { space: "a", name: "X" },
    Named { space: "b", name: "X" },
    Named { space: "a", name: "Y", aliases: ["X"] },
  ] {
    models.append([:bytes(named, 4, :plain), :bytes(named, 4, :cents), :bytes(named, 8, :plain)])
    models.append([
      :symbols(named, ["A"], false),
      :symbols(named, ["A"], true),
      :symbols(named, ["B", "A"], false),
    ])
    models.push(:fields(named, []))
    models.push(:either([
      :fields(Named { space: "c", name: "X" }, []),
      :fields(named, [Member { name: "a", model: scalar("int") }]),
    ]))
  }

  models.push(:either([:scalar("long", :date), scalar("double")]))
  models.push(:either([scalar("double"), :scalar("long", :date)]))
  models.flat_map(flat => [flat, Model.table(flat)])
}

fn sorted_problems(reader: Layout, writer: Layout) -> List<Text> {
  find_problems(reader, writer).map(problem => problem.describe()).sorted()
}

test "every two small layouts have just the problems that the model meets" {
  models = if each(true, false) { small_models() } else { flat_models() }
  parsed = models.map(layout => avro.parse(layout.schema()))
  for w, writer in models {
    for r, reader in models {
      expect sorted_problems(parsed[r], parsed[w]) == model.failures(reader, writer, depth: 3)
    }
  }
}

// Records that contain each other may first meet a long way down, so the model looks deeper for
// as long as it lacks something.
fn expect_same_problems(reader: Model, writer: Model) -> List<Text> {
  found = sorted_problems(avro.parse(reader.schema()), avro.parse(writer.schema()))
  var depth = 4, met = model.failures(reader, writer, depth)
  while depth < 8 and found.any(problem => not met.has(problem)) {
    depth += 1
    met = model.failures(reader, writer, depth)
  }

  expect found == met
  found
}

test "versions that are drawn have just the problems that the model meets" {
  var outcomes = List<List<Text>>()
  for seed in 0..1000 {
    (older, newer) = (drawing.layout(u64(seed), 1), drawing.layout(u64(seed), 2))
    outcomes.push(expect_same_problems(reader: newer, writer: older))
    outcomes.push(expect_same_problems(reader: older, writer: newer))
    expect expect_same_problems(older, older) == []
  }

  // The drawing has to keep giving both verdicts, and each kind of problem.
  expect 500 < outcomes.count(found => found.is_empty()) < 1500
  for words in [
    "[]: ",
    "\{\}: ",
    "symbol",
    "no default",
    "unusable default",
    "as union",
    "fixed",
    "decimal",
    "as record",
  ] {
    expect outcomes.count(found => found.any(problem => problem.contains(words))) >= 5
  }
}

test "a new field is compatible exactly if the model can build its drawn default" {
  var rng = random.new(1), built = 0
  for seed in 0..3000 {
    layout = drawing.layout(u64(seed), 1)
    default = drawing.default(layout, layout, edit rng)
    reader = record("New", [plus(field("added", layout.schema()), "default", default)])
    can_build = model.can_build(json.parse(default).root(), layout, layout)
    found = problems(reader, writer: record("New", []))
    expect found.is_empty() == can_build
    expect found.all(problem => problem.ends_with(" with an unusable default"))
    if can_build { built += 1 }
  }

  // The drawing has to keep giving both answers.
  expect 750 < built < 2250
}

// ## Laws, which don't depend on the model's rules

fn moved_name(name: Name) -> Name {
  Name { full: "v2.{name.full}", aliases: [name.full] + name.aliases }
}

// Moves every named type to a new namespace, with its old name as an alias.
fn moved(take layout: Layout) -> Layout {
  for edit item in layout.types {
    item.shape = match item.shape {
      :record(name, fields) => :record(moved_name(name), fields)
      :enum(name, symbols) => :enum(moved_name(name), symbols)
      :fixed(name, size) => :fixed(moved_name(name), size)
      :union(branches) =>
        :union(Map.of_pairs(branches.map((tag, id) => (tag.replace(" ", " v2."), id))))
      else => item.shape
    }
  }

  layout
}

test "a reader that moves its types, and keeps their names as aliases, has the same problems" {
  for seed in 0..1000 {
    reader = avro.parse(drawing.layout(u64(seed), 1).schema())
    for version in 1..=2 {
      writer = avro.parse(drawing.layout(u64(seed), version).schema())
      found = sorted_problems(moved(reader), writer).map(problem => problem.replace("v2.", ""))
      expect found.sorted() == sorted_problems(reader, writer)
    }
  }
}

test "adding a logical type to any one type is a problem both ways" {
  for seed in 0..200 {
    plain = drawing.layout(u64(seed), 1).schema().replace("logicalType", "doc")

    // A type's object begins this way, and a field's begins with its name.
    for at in 0..plain.size {
      if not plain[at..].starts_with(`{"type":`) { continue }
      marked = plain[..=at] + `"logicalType":"new",` + plain[at + 1..]
      expect problems(marked, plain).any(problem => problem.ends_with(" (new)"))
      expect problems(plain, marked).any(problem => problem.contains(" (new), but read as "))
      expect problems(marked, marked) == []
    }
  }
}

fn decimal_with(attribute: Str, value: Str) -> Text {
  var schema = `{"type": "bytes"}`
  for (name, usual) in [("logicalType", `"decimal"`), ("precision", "9"), ("scale", "2")] {
    schema = plus(schema, name, if name == attribute { value } else { usual })
  }

  schema
}

test "whatever a logical type's attributes hold, it reads itself and no other" (
  sample: json.Sample,
) {
  attribute = each("logicalType", "precision", "scale")
  usual = decimal_with("", "")
  odd = decimal_with(attribute, sample.tree().json())
  expect problems(odd, odd) == []
  expect problems(odd, usual).is_empty() == (odd == usual)
}
