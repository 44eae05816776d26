fn root_of(schema: Str) -> Text {
  layout = parse(schema)
  layout.types[layout.root].describe()
}

fn fields_of(layout: Layout) -> Map<Text, Field> {
  :record(_, fields) = layout.types[layout.root].shape else panic("the test's schema is a record")
  fields
}

fn refusal(schema: Str) -> Text {
  _ = parse(schema) catch e { return e.reason }
  "accepted"
}

test "each kind of type is read" {
  expect root_of(`"int"`) == "int"
  expect root_of(`{"type": "string", "doc": "ignored"}`) == "string"
  expect root_of(`{"type": "array", "items": "int"}`) == "array"
  expect root_of(`["null", {"type": "map", "values": "int"}]`) == "union [null, map]"
  expect root_of(`{"type": "enum", "name": "a.Size", "symbols": ["S"]}`) == "enum a.Size"
  expect root_of(`{"type": "fixed", "name": "Id", "size": 16}`) == "fixed Id of 16 bytes"
  expect root_of(`{"type": "record", "name": "R", "namespace": "a", "fields": []}`) == "record a.R"
  expect root_of(`{"type": "int", "logicalType": "date"}`) == "int (date)"
  expect root_of(`{"type": "bytes", "logicalType": "decimal", "precision": 9}`)
    == "bytes (decimal(9, 0))"
}

// Avro says that a logical type which isn't valid leaves its schema valid.
test "a logical type that isn't well formed is kept as it's written" {
  expect root_of(`{"type": "bytes", "logicalType": "decimal", "precision": "9", "scale": "2"}`)
    == `bytes (decimal("9", "2"))`
  expect root_of(`{"type": "bytes", "logicalType": "decimal"}`) == "bytes (decimal(none, 0))"
  expect root_of(`{"type": "int", "logicalType": 5}`) == "int (5)"
}

test "names take the enclosing namespace, and a record can refer to itself" {
  layout = parse("""
    \{"type": "record", "name": "shop.Order", "namespace": "ignored", "fields": [
      \{"name": "parent", "type": "Order"\},
      \{"name": "a", "type": \{"type": "enum", "name": "Size", "symbols": []\}\},
      \{"name": "b", "type": \{"type": "enum", "name": "Size", "namespace": "x", "symbols": []\}\},
      \{"name": "c", "type": \{"type": "enum", "name": "Bare", "namespace": "", "symbols": []\}\},
      \{"name": "d", "type": ["Size", "x.Size", "Bare"]\}
    ]\}
    """)
  fields = fields_of(layout)
  expect fields["parent"].type_id == layout.root
  expect layout.types[fields["d"].type_id].describe()
    == "union [enum shop.Size, enum x.Size, enum Bare]"
}

fn is_usable(field_type: Str, default: Str) -> Bool {
  field = `{"name": "f", "type": ` + field_type + `, "default": ` + default + `}`
  fields_of(parse(`{"type": "record", "name": "R", "fields": [` + field + `]}`))["f"].default
    is :usable
}

test is_usable {
  `"int"`, `7`                                      => true
  `"int"`, `null`                                   => false
  `"int"`, `"7"`                                    => false
  `"int"`, `2147483648`                             => false
  `"long"`, `2147483648`                            => true
  `"double"`, `"NaN"`                               => true
  `"boolean"`, `false`                              => true
  `"string"`, `""`                                  => true
  `["null", "int"]`, `null`                         => true
  `["null", "int"]`, `"null"`                       => false
  `["null", "int"]`, `7`                            => false
  `[]`, `null`                                      => false
  `{"type": "fixed", "name": "F", "size": 0}`, `""` => true
  `{"type": "array", "items": "int"}`, `[]`         => true
  `{"type": "map", "values": "int"}`, `[]`          => false
  `{"type": "enum", "name": "E", "symbols": ["A"]}`, `"A"` => true
  `{"type": "enum", "name": "E", "symbols": ["A"]}`, `"B"` => false
}

test "a default may rely on a later one, but not on itself" {
  fields = fields_of(parse("""
    \{"type": "record", "name": "R", "fields": [
      \{"name": "kids", "type": \{"type": "array", "items": "R"\}, "default": [\{"kids": [], "up": []\}]\},
      \{"name": "up", "type": \{"type": "array", "items": "R"\}, "default": [\{"kids": []\}]\},
      \{"name": "age", "type": "int", "default": 0\}
    ]\}
    """))
  expect fields["kids"].default is :usable and fields["up"].default is :unusable
}

test "a default that other branches could read in trillions of ways is judged at once" {
  either = `[{"type": "map", "values": ["R", {"type": "map", "values": "R"}, "null"]}, "R"]`
  for (leaf, expected) in [(`{"f": {}}`, true), ("null", false), ("7", false)] {
    expect is_usable(either, `{"f": `.repeat(121) + leaf + "\}".repeat(121)) == expected
  }
}

test "a field that may be null has no default unless it says so" {
  schema = `{"type": "record", "name": "R", "fields": [{"name": "f", "type": ["null", "int"]}]}`
  expect fields_of(parse(schema))["f"].default is :absent
}

test "a schema that isn't valid is refused, with the reason" {
  field = `{"name": "f", "type": "int"}`
  fixed = `{"type": "fixed", "name": "F", "size": 1}`
  expect refusal(`"Order"`) == "the type Order isn't defined"
  expect refusal(`["int", {"type": "int", "logicalType": "date"}]`) == "a union has int twice"
  expect refusal(`["int", ["long"]]`) == "a union holds a union"
  expect refusal("[{fixed}, {fixed}]") == "the type F is defined twice"
  expect refusal(`{"type": "record", "name": "R", "fields": [` + "{field}, {field}]\}")
    == "R has the field f twice"
  expect refusal(`{"type": "array"}`).contains("items")
  expect refusal(`{"type": "fixed", "name": "F", "size": -1}`).contains("size")
  expect refusal(each("", "7", "syntax = \"proto3\";")) != "accepted"
}

test "no JSON makes the parser panic" (sample: json.Sample) { _ = refusal(sample.tree().json()) }
