// Decides which defaults a reader can use. Registries accept one of the wrong type, such as null
// for an int, or {} for a record whose fields have no defaults of their own.
import json { Tree }
import ./layouts { Shape, Type, TypeId }

pub data Default { record: TypeId, field: Text, value: Tree }

// Marks each default as usable if it's a value of its field's type. One default may rely on
// another that comes later, so this goes round until no more can be used.
pub fn mark_usable(edit types: List<Type>, take pending: List<Default>) {
  loop {
    tried = pending.size
    pending.retain(default => not mark_if_usable(edit types, default))
    if pending.size == tried { return }
  }
}

fn mark_if_usable(edit types: List<Type>, default: Default) -> Bool {
  :record(_, fields) = types[default.record].shape else panic("only a record has fields")
  if types_of(types, default.value, [fields[default.field].type_id]).is_empty() { return false }
  if edit types[default.record].shape is :record(_, marked) {
    marked[default.field].default = :usable
  }

  true
}

// Returns those of `wanted` that this is a value of. They're all tried at once, since trying a
// union's branches one by one would take twice as long for each level of the value.
fn types_of(types: [Type], value: Tree, wanted: [TypeId]) -> Set<TypeId> {
  var left = Set.of(wanted.flat_map(id => branches_of(types, id)))
  left.retain(id => fits_outside(value, types[id].shape))
  match value {
    :list(items) => for item in items { keep_holders(types, edit left, "", item) }
    :object(members) => for i, key in members.names {
      keep_holders(types, edit left, key, members.values[i])
    }
    else => {}
  }

  Set.of(wanted.filter(id => branches_of(types, id).any(branch => left.has(branch))))
}

// Keeps the types that can hold `inner` at `key`. A record ignores a key that isn't a field.
fn keep_holders(types: [Type], edit holders: Set<TypeId>, key: Str, inner: Tree) {
  fitting = types_of(types, inner, holders.filter_map(id => held_at(types[id].shape, key)))
  holders.retain(id => held_at(types[id].shape, key) is not some(held) or fitting.has(held))
}

fn held_at(shape: Shape, key: Str) -> TypeId? {
  match shape {
    :array(id) | :map(id) => id
    :record(_, fields) => fields.get(key)?.type_id
    else => none
  }
}

fn branches_of(types: [Type], id: TypeId) -> List<TypeId> {
  if types[id].shape is :union(branches) { branches.values() } else { [id] }
}

fn fits_outside(value: Tree, shape: Shape) -> Bool {
  match shape {
    :primitive(:null) => value is :null
    :primitive(:boolean) => value is :bool(_)
    :primitive(:int) => value.as_int() is some(n) and i32.of(n) is not none
    :primitive(:long) => value.as_int() is not none
    :primitive(:float | :double) => value is :number(_) | :text("NaN" | "Infinity" | "-Infinity")
    :primitive(:string | :bytes) | :fixed(_, _) => value is :text(_)
    :enum(_, symbols) => value is :text(symbol) and symbols.names.has(symbol)
    :array(_) => value is :list(_)
    :map(_) => value is :object(_)
    :record(_, fields) => value is :object(_)
      and fields.all((name, field) => field.default is :usable or value.get(name) is not none)
    :union(_) => panic("a union's branches are tried in its place, and none of them is a union")
  }
}
