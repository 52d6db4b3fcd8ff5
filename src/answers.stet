// Builds a daemon's answers from bare values, with the types that it declared.

must not panic

import ./description { Interface, InterfacePosition, MemberPosition, Property, properties_changed }
import ./encoder
import ./header { Header, no_reply_expected }
import ./refusal { Reason, Refusal }
import ./repeats { first_repeat }
import ./reply { Reply, encode_reply }
import ./service { Service }
import ./standard/answering
import ./value { Value, Variant }
import ./wire { ByteOrder, max_message_size }

pub data Envelope {
  // The daemon's own number for this message, which can't be 0.
  serial: u32,
  // How many descriptors the daemon will send with it.
  descriptor_count: u32 = 0,
}

fn Envelope.reply(self, signature: [u8]) -> Reply {
  Reply { serial: @serial, signature, descriptor_count: @descriptor_count }
}

const unknown_position = Refusal { reason: :not_described, place: :position }

pub fn encode_result(
  service: Service,
  call: Header,
  method: MemberPosition,
  envelope: Envelope,
  values: [Value],
) -> List<u8> fails Refusal {
  interface = interface_at(service, method.object, method.interface)
  declared = interface.methods.get(method.member) else fail unknown_position
  encode_reply(call, envelope.reply(declared.results), values)
}

pub fn encode_property(
  service: Service,
  call: Header,
  property: MemberPosition,
  envelope: Envelope,
  value: [Value],
) -> List<u8> fails Refusal {
  interface = interface_at(service, property.object, property.interface)
  declared = interface.properties.get(property.member) else fail unknown_position

  var tree: List<Value> = [variant_of(declared, value.size)]
  tree.extend(value)
  encode_reply(call, envelope.reply("v"), tree) catch refusal {
    fail relocated(refusal, index => max(index - 1, 0))
  }
}

pub fn encode_properties(
  service: Service,
  call: Header,
  position: InterfacePosition,
  envelope: Envelope,
  values: [Value],
) -> List<u8> fails Refusal {
  interface = interface_at(service, position.object, position.interface)

  var tree = List<Value>()
  dictionary_at = tree.size
  add_dictionary(edit tree, interface.properties, values)
  encode_reply(call, envelope.reply(`a{sv}`), tree) catch refusal {
    fail relocated(refusal, index => bare_index(values, index, dictionary_at))
  }
}

pub fn encode_changes(
  service: Service,
  order: ByteOrder,
  position: InterfacePosition,
  chosen: [Int],
  envelope: Envelope,
  values: [Value],
) -> List<u8> fails Refusal {
  object = service.objects.get(position.object) else fail unknown_position
  interface = object.interfaces.get(position.interface) else fail unknown_position
  changed = chosen_properties(interface, chosen)

  var tree: List<Value> = [:string(interface.name)]
  dictionary_at = tree.size
  add_dictionary(edit tree, changed, values)
  tree.push(:array(0))  // No property is invalidated.

  header = Header {
    order,
    kind: :signal,
    flags: no_reply_expected,
    serial: envelope.serial,
    path: object.path,
    interface: description.properties.name,
    member: properties_changed.name,
    signature: properties_changed.signature,
    descriptor_count: envelope.descriptor_count,
  }

  encoder.encode(header, tree) catch refusal {
    fail relocated(refusal, index => bare_index(values, index, dictionary_at))
  }
}

fn interface_at(service: Service, object: Int, interface: Int) -> read Interface fails Refusal {
  found = service.objects.get(object) else fail unknown_position
  found.interfaces.get(interface) else fail unknown_position
}

fn chosen_properties(interface: Interface, chosen: [Int]) -> List<Property> fails Refusal {
  claim answering.choose(interface.properties, chosen) == if succeeds { result } else { none }

  var properties = List<Property>()
  for at, index in chosen {
    properties.push(interface.properties.get(index) else fail Reason.not_described.at_choice(at))
  }

  if first_repeat(chosen) is some(at) { fail Reason.chosen_twice.at_choice(at) }
  properties
}

// Adds a dictionary that pairs each property with the next bare value. The encoder checks that
// value's type, by the variant that's put around it.
fn add_dictionary(edit tree: List<Value>, properties: [Property], values: [Value]) fails Refusal {
  from properties, values
  spec expected = answering.dictionary(properties, values)

  claim succeeds == (expected is not none)
  claim if expected is some(added) { identical(tree, old tree + added) }

  tree.push(:array(node_count(3 * properties.size + values.size)))
  var at = 0
  spec start = tree.size
  for index, property in properties {
    spec rest = answering.entries(properties[index..], values[at..])

    invariant identical(
      answering.entries(properties, values),
      if rest is some(later) { tree[start..] + later } else { none },
    )

    first = values.get(at) else fail Reason.missing_value.at_value(at)
    size = 1 + Int(first.descendants())
    if size > values.size - at { fail Reason.bad_descendants.at_value(at) }

    tree.extend([
      :dict_entry(node_count(2 + size)),
      :string(property.name),
      variant_of(property, size),
    ])
    tree.extend(values[at..at + size])
    at += size
  }

  if at < values.size { fail Reason.extra_value.at_value(at) }
}

fn variant_of(property: Property, size: Int) -> Value fails Refusal {
  :variant(Variant { signature: property.signature, descendants: node_count(size) })
}

// No message has room for more nodes than a container can count.
fn node_count(count: Int) -> u32 fails Refusal {
  u32.of(count) else fail Reason.message_too_long.at_offset(max_message_size)
}

// The daemon never sees the nodes that are added here, so a fault's place is among its own values.
fn relocated(refusal: Refusal, to_bare_index: fn(Size) -> Size) -> Refusal {
  :value(index) = refusal.place else return refusal
  refusal.reason.at_value(to_bare_index(index))
}

// Turns an index in a tree that has a dictionary into one in that dictionary's bare values. The
// three nodes that start an entry stand for the value that follows them.
fn bare_index(values: [Value], index: Size, dictionary_at: Size) -> Size {
  first_entry = dictionary_at + 1
  var at = 0, added = first_entry + 3
  while at < values.size {
    next = at + 1 + values[at].descendants()
    if index < next + added { return max(index - added, at) }
    at = next
    added += 3
  }

  values.size
}
