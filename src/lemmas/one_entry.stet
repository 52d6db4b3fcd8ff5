// A dictionary with one entry holds the same values in GetAll's reply as in PropertiesChanged.

import ../answers { Envelope }
import ../description { MemberPosition, Property }
import ../header { Header }
import ../service { Service }
import ../signature { Type }
import ../standard/answering { dictionary, fits_alone }
import ../standard/assembly { message_bytes }
import ../standard/framing
import ../standard/grammar
import ../standard/layout { Scope }
import ../standard/marshaling { fields_bytes, first_element, value_bytes }
import ../standard/shape
import ../standard/spelling
import ../value { Value }
import ../wire { ByteOrder }
import ./dictionaries { dictionary_types, signal_types }
import ./either_order
import ./headers

// Before its entry, a dictionary has a length of 4 bytes, with at most 3 of padding before that and
// 7 after. This rounds that up, as the limit on a message leaves plenty of room.
const dictionary_overhead = 20

// The signal also has at most 8 bytes around the interface's name, and 7 for an empty array.
const signal_overhead = dictionary_overhead + 30

// A value that fits alone fits in GetAll's reply, whoever that's for.
pub proof fn reply(header: Header, property: Property, value: [Value], tree: [Value]) {
  require identical(dictionary([property], value), tree)
  require fits_alone(property, value, header.descriptor_count)
  require framing.is_valid(header), header.signature == `a{sv}`, header.path is none
  claim message_bytes(header, tree) is not none

  headers.size(header, 9)
  alone(:little, 0, property, value, tree, header.descriptor_count)
  if assembly.field_array(header) is some(fields) {
    alone(header.order, 12 + fields.size, property, value, tree, header.descriptor_count)
  }
}

// The signal can be built just if the value fits alone, unless the path takes up half of a message.
pub proof fn signaled_just_if_it_fits(
  service: Service,
  call: Header,
  at: MemberPosition,
  value: [Value],
) {
  require answering.interface_at(service.objects, at.object, at.interface) is some(found)
    and 0 <= at.member < found.properties.size

  object = service.objects[at.object]
  interface = object.interfaces[at.interface]
  property = interface.properties[at.member]
  fits = answering.fits_alone(property, value, call.descriptor_count)

  claim if answering.can_signal(service.objects, call, at, value) { fits }
  claim if fits and object.path.size <= 63 << 20 {
    answering.can_signal(service.objects, call, at, value)
  }

  prove answering.choose(interface.properties, [at.member]) == [property]
  header = answering.changes_header(call.order, object.path, Envelope {
    serial: 1,
    descriptor_count: call.descriptor_count,
  })

  prove framing.is_valid(header)
  if answering.dictionary([property], value) is some(tree) {
    signal(header, interface.name, property, value, tree)
  }
}

pub proof fn signal(header: Header, name: [u8], property: Property, value: [Value], tree: [Value]) {
  body = [:string(name)] + tree + [:array(0)]
  count = header.descriptor_count

  require identical(dictionary([property], value), tree), header.signature == `sa{sv}as`

  claim if message_bytes(header, body) is not none { fits_alone(property, value, count) }
  claim if fits_alone(property, value, count)
      and framing.is_valid(header)
      and (header.path?.size else 0) <= 63 << 20
      and spelling.is_string(name)
      and name.size <= 255 {
    message_bytes(header, body) is not none
  }

  prove grammar.types_of(`sa{sv}as`) == signal_types()
  alone(:little, 0, property, value, tree, count)
  if framing.is_valid(header) { headers.size(header, 9) }
  if assembly.field_array(header) is some(fields) {
    after_name(header.order, 12 + fields.size, name, property, value, tree, count)
  }
}

// These two say all that matters, wherever the dictionary is.
spec fn has_shape(property: Property, value: [Value], descriptors: Int) -> Bool {
  spelling.is_string(property.name)
    and shape.has_type(value, property.signature, Scope { descriptors, room: 61 })
}

// An entry's value follows the name, which has a length of 4 bytes and a zero byte, and the
// signature, which has a length of 1 and a zero byte.
spec fn value_offset(property: Property) -> Int {
  (4 + property.name.size + 1) + (1 + property.signature.size + 1)
}

spec fn entry_size(property: Property, value: [Value]) -> Int? {
  start = value_offset(property)
  start
    + (try value_bytes(
      :little,
      start,
      value,
      try grammar.single_type_of(property.signature),
      0,
    )).size
}

spec fn is_short(property: Property, value: [Value]) -> Bool {
  entry_size(property, value) is some(size) and size <= 1 << 26
}

proof fn alone(
  order: ByteOrder,
  at: Int,
  property: Property,
  value: [Value],
  tree: [Value],
  descriptors: Int,
) {
  require at >= 0, identical(dictionary([property], value), tree)
  claim grammar.types_of(`a{sv}`) == dictionary_types()
  claim shape.is_body(tree, `a{sv}`, descriptors) == has_shape(property, value, descriptors)
  claim (fields_bytes(order, at, tree, dictionary_types(), 0) is not none)
    == is_short(property, value)
  claim if fields_bytes(order, at, tree, dictionary_types(), 0) is some(bytes) {
    bytes.size <= (1 << 26) + dictionary_overhead
  }

  prove grammar.types_of(`a{sv}`) == dictionary_types()

  array(order, at, property, value, tree, dictionary_types(), 0, descriptors)
}

proof fn after_name(
  order: ByteOrder,
  at: Int,
  name: [u8],
  property: Property,
  value: [Value],
  tree: [Value],
  descriptors: Int,
) {
  body = [:string(name)] + tree + [:array(0)]

  require at >= 0, identical(dictionary([property], value), tree)

  claim shape.are_fields(body, signal_types(), 0, signal_types().size, Scope {
    descriptors,
    room: 64,
  }) == (spelling.is_string(name) and has_shape(property, value, descriptors))

  claim (fields_bytes(order, at, body, signal_types(), 0) is not none) == is_short(property, value)
  claim if fields_bytes(order, at, body, signal_types(), 0) is some(bytes) {
    bytes.size <= (1 << 26) + name.size + signal_overhead
  }

  start = at + marshaling.basic_bytes(order, at, :string(name)).size
  array(order, start, property, value, tree, signal_types(), 1, descriptors)
  prove identical(body[1..][..tree.size], tree)
  prove identical(body[1..][tree.size..], [:array(0)])
}

// `types[index]` is "a{sv}".
proof fn array(
  order: ByteOrder,
  at: Int,
  property: Property,
  value: [Value],
  tree: [Value],
  types: [Type],
  index: Int,
  descriptors: Int,
) {
  require at >= 0, identical(dictionary([property], value), tree)
  require (types == dictionary_types() and index == 0) or (types == signal_types() and index == 1)
  claim shape.first_size(tree) == tree.size
  claim shape.is_value(tree, types, index, Scope { descriptors, room: 64 })
    == has_shape(property, value, descriptors)
  claim (value_bytes(order, at, tree, types, index) is not none) == is_short(property, value)
  claim if value_bytes(order, at, tree, types, index) is some(bytes) {
    bytes.size <= (1 << 26) + dictionary_overhead
  }

  entry(order, first_element(at, 8), property, value, tree[1..], types, index + 1, descriptors)
}

proof fn entry(
  order: ByteOrder,
  at: Int,
  property: Property,
  value: [Value],
  nodes: [Value],
  types: [Type],
  index: Int,
  descriptors: Int,
) {
  require at >= 0, at % 8 == 0, identical(answering.entries([property], value), nodes)
  require (types == dictionary_types() and index == 1) or (types == signal_types() and index == 2)
  claim shape.first_size(nodes) == nodes.size
  claim shape.is_value(nodes, types, index, Scope { descriptors, room: 63 })
    == has_shape(property, value, descriptors)
  claim value_bytes(order, at, nodes, types, index)?.size == entry_size(property, value)

  prove shape.first_size(value) == value.size
  prove nodes.size == 3 + value.size and identical(nodes[3..], value)

  start = value_offset(property)
  if grammar.single_type_of(property.signature) is some(inner) {
    either_order.value(order, at + start, start, value, inner, 0)
  }
}
