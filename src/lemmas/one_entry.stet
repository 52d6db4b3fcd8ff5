// A dictionary with one entry holds the same values in GetAll's reply as in PropertiesChanged.

import ../description { Property }
import ../header { Header }
import ../signature { Type }
import ../standard/answering { dictionary, fits_alone }
import ../standard/assembly { fields_up_to, message_bytes }
import ../standard/framing
import ../standard/grammar
import ../standard/layout { Scope }
import ../standard/marshaling { elements_bytes, fields_bytes, first_element, value_bytes }
import ../standard/shape
import ../standard/spelling
import ../value { Value }
import ../wire { ByteOrder }
import ./either_order

pub proof fn reply(header: Header, property: Property, value: [Value], tree: [Value]) {
  require identical(dictionary([property], value), tree)
  require fits_alone(property, value, header.descriptor_count)
  require framing.is_valid(header), header.signature == `a{sv}`, header.path is none
  claim message_bytes(header, tree) is not none

  header_size(header, 9)
  alone(:little, 0, property, value, tree, header.descriptor_count)
  if assembly.field_array(header) is some(fields) {
    alone(header.order, 12 + fields.size, property, value, tree, header.descriptor_count)
  }
}

pub proof fn signal(header: Header, name: [u8], property: Property, value: [Value], tree: [Value]) {
  body = [:string(name)] + tree + [:array(0)]
  count = header.descriptor_count

  require identical(dictionary([property], value), tree), header.signature == `sa{sv}as`

  claim if message_bytes(header, body) is not none { fits_alone(property, value, count) }
  claim if fits_alone(property, value, count)
      and framing.is_valid(header)
      and (header.path?.size else 0) <= 63 << 20
      and spelling.is_string(name)
      and name.size <= 255 {
    message_bytes(header, body) is not none
  }

  prove grammar.types_of(`sa{sv}as`) == signal_types()
  alone(:little, 0, property, value, tree, count)
  if framing.is_valid(header) { header_size(header, 9) }
  if assembly.field_array(header) is some(fields) {
    after_name(header.order, 12 + fields.size, name, property, value, tree, count)
  }
}

// A message's serial has no bearing on whether it can be built.
pub proof fn any_serial(header: Header, serial: u32, values: [Value]) {
  require serial != 0, message_bytes(header, values) is not none
  claim message_bytes(Header { ..header, serial }, values) is not none
}

// Only a path can be long.
proof fn header_size(header: Header, code: u8) {
  require framing.is_valid(header), header.signature.size <= 255
  claim fields_up_to(header, code).size <= 300 * code + (header.path?.size else 0)
  claim if code == 0 { fields_up_to(header, code).size == 0 }

  if code > 0 { header_size(header, code - 1) }
}

spec fn reply_types() -> [Type] {
  [
    Type { code: :array, end: 4 },
    Type { code: :dict_entry, end: 4 },
    Type { code: :string, end: 3 },
    Type { code: :variant, end: 4 },
  ]
}

spec fn signal_types() -> [Type] {
  [
    Type { code: :string, end: 1 },
    Type { code: :array, end: 5 },
    Type { code: :dict_entry, end: 5 },
    Type { code: :string, end: 4 },
    Type { code: :variant, end: 5 },
    Type { code: :array, end: 7 },
    Type { code: :string, end: 7 },
  ]
}

// These two say all that matters, wherever the dictionary is.
spec fn has_shape(property: Property, value: [Value], descriptors: Int) -> Bool {
  spelling.is_string(property.name)
    and shape.has_type(value, property.signature, Scope { descriptors, room: 61 })
}

spec fn entry_size(property: Property, value: [Value]) -> Int? {
  start = property.name.size + property.signature.size + 7
  start
    + (try value_bytes(
      :little,
      start,
      value,
      try grammar.single_type_of(property.signature),
      0,
    )).size
}

spec fn is_short(property: Property, value: [Value]) -> Bool {
  entry_size(property, value) is some(size) and size <= 1 << 26
}

proof fn alone(
  order: ByteOrder,
  at: Int,
  property: Property,
  value: [Value],
  tree: [Value],
  descriptors: Int,
) {
  require at >= 0, identical(dictionary([property], value), tree)
  claim grammar.types_of(`a{sv}`) == reply_types()
  claim shape.is_body(tree, `a{sv}`, descriptors) == has_shape(property, value, descriptors)
  claim (fields_bytes(order, at, tree, reply_types(), 0) is not none) == is_short(property, value)
  claim if fields_bytes(order, at, tree, reply_types(), 0) is some(bytes) {
    bytes.size <= (1 << 26) + 20
  }

  prove grammar.types_of(`a{sv}`) == reply_types()

  array(order, at, property, value, tree, reply_types(), 0, descriptors)
}

proof fn after_name(
  order: ByteOrder,
  at: Int,
  name: [u8],
  property: Property,
  value: [Value],
  tree: [Value],
  descriptors: Int,
) {
  body = [:string(name)] + tree + [:array(0)]

  require at >= 0, identical(dictionary([property], value), tree)

  claim shape.are_fields(body, signal_types(), 0, 7, Scope { descriptors, room: 64 })
    == (spelling.is_string(name) and has_shape(property, value, descriptors))
  claim (fields_bytes(order, at, body, signal_types(), 0) is not none) == is_short(property, value)
  claim if fields_bytes(order, at, body, signal_types(), 0) is some(bytes) {
    bytes.size <= (1 << 26) + name.size + 50
  }

  start = at + marshaling.basic_bytes(order, at, :string(name)).size
  array(order, start, property, value, tree, signal_types(), 1, descriptors)
  prove identical(body[1..][..tree.size], tree)
  prove identical(body[1..][tree.size..], [:array(0)])
}

// `types[index]` is "a{sv}".
proof fn array(
  order: ByteOrder,
  at: Int,
  property: Property,
  value: [Value],
  tree: [Value],
  types: [Type],
  index: Int,
  descriptors: Int,
) {
  require at >= 0, identical(dictionary([property], value), tree)
  require (types == reply_types() and index == 0) or (types == signal_types() and index == 1)
  claim shape.first_size(tree) == tree.size
  claim shape.is_value(tree, types, index, Scope { descriptors, room: 64 })
    == has_shape(property, value, descriptors)
  claim (value_bytes(order, at, tree, types, index) is not none) == is_short(property, value)
  claim if value_bytes(order, at, tree, types, index) is some(bytes) {
    bytes.size <= (1 << 26) + 20
  }

  entry(order, first_element(at, 8), property, value, tree[1..], types, index + 1, descriptors)
}

proof fn entry(
  order: ByteOrder,
  at: Int,
  property: Property,
  value: [Value],
  nodes: [Value],
  types: [Type],
  index: Int,
  descriptors: Int,
) {
  require at >= 0, at % 8 == 0, identical(answering.entries([property], value), nodes)
  require (types == reply_types() and index == 1) or (types == signal_types() and index == 2)
  claim shape.first_size(nodes) == nodes.size
  claim shape.is_value(nodes, types, index, Scope { descriptors, room: 63 })
    == has_shape(property, value, descriptors)
  claim value_bytes(order, at, nodes, types, index)?.size == entry_size(property, value)

  prove shape.first_size(value) == value.size
  prove nodes.size == 3 + value.size and identical(nodes[3..], value)

  start = property.name.size + property.signature.size + 7
  if grammar.single_type_of(property.signature) is some(inner) {
    either_order.value(order, at + start, start, value, inner, 0)
  }
}
