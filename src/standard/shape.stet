// Which flat trees a signature allows. This is what a daemon may assume once it has matched one.

import ../signature { Code, Type }
import ../value { Value }
import ./grammar
import ./layout { Scope }

pub spec fn is_body(values: [Value], letters: [u8], descriptors: Int) -> Bool {
  types = grammar.types_of(letters) else return false
  are_fields(values, types, 0, types.size, Scope { descriptors, room: 64 })
}

// Whether the nodes are exactly one value, and the letters are its one complete type.
pub spec fn has_type(values: [Value], letters: [u8], scope: Scope) -> Bool {
  grammar.single_type_of(letters) is some(types) and is_value(values, types, 0, scope)
}

// Whether the nodes are exactly one value of type `types[index]`, with all that's inside it.
pub spec fn is_value(values: [Value], types: [Type], index: Int, scope: Scope) -> Bool {
  decreases (values.size, 0)

  node = types.get(index) else return false
  top = values.first() else return false
  inside = values[1..]
  if code_of(top) != node.code or top.descendants() != inside.size { return false }
  if grammar.is_container(node.code) and scope.room <= 0 { return false }

  match top {
    :bytes(_) => types.get(index + 1) is some(element) and element.code is :byte
    :array(_) => types.get(index + 1) is some(element)
      and element.code is not :byte
      and are_elements(inside, types, index + 1, scope.inner())
    :structure(_) | :dict_entry(_) =>
      index + 1 < node.end and are_fields(inside, types, index + 1, node.end, scope.inner())
    :variant(variant) => grammar.single_type_of(variant.signature) is some(inner)
      and is_value(inside, inner, 0, scope.inner())
    else => top.is_safe(scope.descriptors)
  }
}

// Any number of values of one type.
pub spec fn are_elements(values: [Value], types: [Type], element: Int, scope: Scope) -> Bool {
  decreases (values.size, 1)

  if values.size == 0 { return true }
  size = first_size(values) else return false
  is_value(values[..size], types, element, scope)
    and are_elements(values[size..], types, element, scope)
}

// One value for each of the sibling types from `index` up to `end`.
pub spec fn are_fields(values: [Value], types: [Type], index: Int, end: Int, scope: Scope) -> Bool {
  decreases (values.size, 1)

  if index >= end { return values.size == 0 }
  node = types.get(index) else return false
  size = first_size(values) else return false
  is_value(values[..size], types, index, scope)
    and are_fields(values[size..], types, node.end, end, scope)
}

// How many nodes the first value has, if they're all there.
pub spec fn first_size(values: [Value]) -> Int? {
  size = 1 + Int((try values.first()).descendants())
  if size <= values.size { size } else { none }
}

pub spec fn code_of(value: Value) -> Code {
  match value {
    :byte(_) => :byte
    :boolean(_) => :boolean
    :int16(_) => :int16
    :uint16(_) => :uint16
    :int32(_) => :int32
    :uint32(_) => :uint32
    :int64(_) => :int64
    :uint64(_) => :uint64
    :float64(_) => :float64
    :descriptor(_) => :descriptor
    :string(_) => :string
    :object_path(_) => :object_path
    :signature(_) => :signature
    :bytes(_) | :array(_) => :array
    :structure(_) => :structure
    :dict_entry(_) => :dict_entry
    :variant(_) => :variant
  }
}
