// The bytes of each answer that a daemon gives. Each is none if the answer has to be refused.

import ../answers { Envelope }
import ../description { Interface, InterfacePosition, MemberPosition, Object, Property }
import ../header { Header }
import ../value { Value, Variant }
import ../wire { ByteOrder }
import ./assembly
import ./grammar
import ./marshaling
import ./shape

pub spec fn result_bytes(
  objects: [Object],
  call: Header,
  at: MemberPosition,
  envelope: Envelope,
  values: [Value],
) -> [u8]? {
  method = try (try interface_at(objects, at.object, at.interface)).methods.get(at.member)
  reply_bytes(call, envelope, method.results, values)
}

pub spec fn property_bytes(
  objects: [Object],
  call: Header,
  at: MemberPosition,
  envelope: Envelope,
  value: [Value],
) -> [u8]? {
  property = try (try interface_at(objects, at.object, at.interface)).properties.get(at.member)
  reply_bytes(call, envelope, "v", try in_variant(property, value))
}

pub spec fn properties_bytes(
  objects: [Object],
  call: Header,
  at: InterfacePosition,
  envelope: Envelope,
  values: [Value],
) -> [u8]? {
  interface = try interface_at(objects, at.object, at.interface)
  reply_bytes(call, envelope, `a{sv}`, try dictionary(interface.properties, values))
}

pub spec fn changes_bytes(
  objects: [Object],
  order: ByteOrder,
  at: InterfacePosition,
  chosen: [Int],
  envelope: Envelope,
  values: [Value],
) -> [u8]? {
  interface = try interface_at(objects, at.object, at.interface)
  changed = try dictionary(try choose(interface.properties, chosen), values)
  assembly.message_bytes(
    changes_header(order, objects[at.object].path, envelope),
    [:string(interface.name)] + changed + [:array(0)],
  )
}

// Whether PropertiesChanged can carry just this value, with the descriptors of the call that set
// it.
pub spec fn can_signal(
  objects: [Object],
  call: Header,
  at: MemberPosition,
  value: [Value],
) -> Bool {
  interface = InterfacePosition { object: at.object, interface: at.interface }
  envelope = Envelope { serial: 1, descriptor_count: call.descriptor_count }
  changes_bytes(objects, call.order, interface, [at.member], envelope, value) is not none
}

// Whether GetAll's dictionary can hold the value, in depth and in length, as its only entry.
pub spec fn fits_alone(property: Property, value: [Value], descriptors: Int) -> Bool {
  tree = dictionary([property], value) else return false
  types = grammar.types_of(`a{sv}`) else return false
  shape.is_body(tree, `a{sv}`, descriptors)
    and marshaling.fields_bytes(:little, 0, tree, types, 0) is not none
}

pub spec fn interface_at(objects: [Object], object: Int, interface: Int) -> Interface? {
  (try objects.get(object)).interfaces.get(interface)
}

pub spec fn choose(properties: [Property], chosen: [Int]) -> [Property]? {
  if any index in chosen { index < 0 or index >= properties.size } { return none }
  if any j in 0..chosen.size {
    any i in 0..j { chosen[i] == chosen[j] }
  } {
    return none
  }

  chosen.map(index => properties[index])
}

pub spec fn reply_bytes(call: Header, envelope: Envelope, signature: [u8], tree: [Value]) -> [u8]? {
  if call.kind is not :method_call { return none }
  assembly.message_bytes(return_header(call, envelope, signature), tree)
}

pub spec fn return_header(call: Header, envelope: Envelope, signature: [u8]) -> Header {
  Header {
    order: call.order,
    kind: :method_return,
    flags: 1,
    serial: envelope.serial,
    reply_serial: call.serial,
    destination: call.sender,
    signature,
    descriptor_count: envelope.descriptor_count,
  }
}

pub spec fn changes_header(order: ByteOrder, path: [u8], envelope: Envelope) -> Header {
  Header {
    order,
    kind: :signal,
    flags: 1,
    serial: envelope.serial,
    path,
    interface: "org.freedesktop.DBus.Properties",
    member: "PropertiesChanged",
    signature: `sa{sv}as`,
    descriptor_count: envelope.descriptor_count,
  }
}

pub spec fn in_variant(property: Property, value: [Value]) -> [Value]? {
  [:variant(Variant { signature: property.signature, descendants: try u32.of(value.size) })] + value
}

pub spec fn dictionary(properties: [Property], values: [Value]) -> [Value]? {
  all = try entries(properties, values)
  [:array(try u32.of(all.size))] + all
}

// An entry for each property, which together use up the values.
pub spec fn entries(properties: [Property], values: [Value]) -> [Value]? {
  decreases properties.size
  claim if result is some(all) {
    all.size == 3 * properties.size + values.size and properties.size <= values.size
  }

  property = properties.first() else return if values.size == 0 { [] } else { none }
  size = try shape.first_size(values)
  [:dict_entry(try u32.of(2 + size)), :string(property.name)]
    + try in_variant(property, values[..size])
    + try entries(properties[1..], values[size..])
}
