// Avro's primitive types, and the widenings that are allowed between them.

pub type Primitive = null | boolean | int | long | float | double | string | bytes

pub table widens(written: Primitive, wanted: Primitive) -> Bool {
  :int    | :long or :float or :double => true
  :long   | :float or :double          => true
  :float  | :double                    => true
  :string | :bytes                     => true
  _       | _                          => false
}

// No widening is accepted in reverse, and no chain of them leads back to where it began.
claim every a: Primitive, b: Primitive { not (widens(a, b) and widens(b, a)) }

claim every a: Primitive, b: Primitive, c: Primitive {
  if widens(a, b) and widens(b, c) { widens(a, c) }
}
