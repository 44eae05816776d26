// Helpers that write Avro schemas for the tests.
import json

pub const int = `"int"`
pub const long = `"long"`
pub const null = `"null"`
pub const string = `"string"`

pub fn record(name: Str, fields: [Text]) -> Text {
  json.object().text("type", "record").text("name", name).raw_list("fields", fields).finish()
}

pub fn field(name: Str, schema: Str) -> Text {
  require json.RawJson.read_json(schema) is not none

  json.object().text("name", name).raw("type", schema).finish()
}

pub fn enum(name: Str, symbols: [Text]) -> Text {
  json.object().text("type", "enum").text("name", name).texts("symbols", symbols).finish()
}

pub fn array(items: Str) -> Text {
  json.object().text("type", "array").raw("items", items).finish()
}

pub fn map(values: Str) -> Text {
  json.object().text("type", "map").raw("values", values).finish()
}

pub fn union(branches: [Text]) -> Text { json.raw_list(branches) }

// Adds a member to a JSON object.
pub fn plus(object: Str, name: Str, value: Str) -> Text {
  "{object[..object.size - 1]}, \"{name}\": {value}\}"
}
