// Decides which defaults a reader can use. Registries accept one of the wrong type, such as null
// for an int, or {} for a record whose fields have no defaults of their own.
import json { Tree }
import ./layouts { Type, TypeId }

pub data Default { record: TypeId, field: Text, value: Tree }

// Marks each default as usable if it's a value of its field's type. One default may rely on
// another that comes later, so this goes round until no more can be used.
pub fn mark_usable(edit types: List<Type>, take pending: List<Default>) {
  loop {
    tried = pending.size
    pending.retain(default => not mark_if_usable(edit types, default))
    if pending.size == tried { return }
  }
}

fn mark_if_usable(edit types: List<Type>, default: Default) -> Bool {
  :record(_, fields) = types[default.record].shape else panic("only a record has fields")
  if not is_value_of(types, fields[default.field].type_id, default.value) { return false }
  if edit types[default.record].shape is :record(_, marked) {
    marked[default.field].default = :usable
  }

  true
}

fn is_value_of(types: [Type], id: TypeId, value: Tree) -> Bool {
  match types[id].shape {
    :primitive(:null) => value is :null
    :primitive(:boolean) => value is :bool(_)
    :primitive(:int) => value.as_int() is some(n) and i32.of(n) is not none
    :primitive(:long) => value.as_int() is not none
    :primitive(:float | :double) => value is :number(_) | :text("NaN" | "Infinity" | "-Infinity")
    :primitive(:string | :bytes) => value is :text(_)
    :fixed(_, size) => value is :text(text) and text.char_count() == size
    :enum(_, symbols) => value is :text(symbol) and symbols.names.has(symbol)
    :array(held) => value is :list(items) and items.all(item => is_value_of(types, held, item))
    :map(held) =>
      value is :object(members) and members.values.all(item => is_value_of(types, held, item))

    // A record ignores a key that isn't a field.
    :record(_, fields) => value is :object(_) and fields.all((name, field) => {
      inner = value.get(name) else return field.default is :usable
      is_value_of(types, field.type_id, inner)
    })

    // Many readers only try the first branch.
    :union(branches) => not branches.is_empty() and is_value_of(types, branches.value_at(0), value)
  }
}
