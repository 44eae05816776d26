// A record layout, as a graph of types. Types refer to each other by id, because a record may
// contain itself.
import ./primitives { Primitive }

pub type TypeId = Size  // a position in `Layout.types`
pub data Layout { types: List<Type>, root: TypeId }

// `logical` is what the bytes stand for, such as "timestamp-millis" or "decimal(9, 2)".
pub data Type { shape: Shape, logical: Text? = none }

pub type Shape =
  | primitive(Primitive)
  | array(TypeId)
  | map(TypeId)
  | union(Map<Text, TypeId>)  // by each branch's `tag`
  | record(Name, Map<Text, Field>)
  | enum(Name, Symbols)
  | fixed(Name, size: Int)

// A name and its aliases all include their namespaces, as in "shop.Order".
pub data Name { full: Text, aliases: List<Text> }
pub data Field { type_id: TypeId, aliases: List<Text>, default: DefaultKind }
pub type DefaultKind = absent | unusable | usable
pub data Symbols { names: Set<Text>, has_default: Bool }

pub fn Name.unqualified(self) -> Str {
  (before, after) = @full.cut_last('.')
  after else before
}

// What tells the branches of a union apart. No union has two with the same tag.
pub fn Shape.tag(self) -> Text {
  match self {
    :primitive(primitive) => primitive.name
    :array(_) => "array"
    :map(_) => "map"
    :union(_) => "union"
    :record(name, _) => "record {name.full}"
    :enum(name, _) => "enum {name.full}"
    :fixed(name, _) => "fixed {name.full}"
  }
}

pub fn Type.describe(self) -> Text {
  shape = match @shape {
    :union(branches) => "union [{branches.keys().join(", ")}]"
    :fixed(_, size) => "{@shape.tag()} of {size.with_noun("byte", "bytes")}"
    else => @shape.tag()
  }

  if @logical is some(logical) { "{shape} ({logical})" } else { shape }
}
