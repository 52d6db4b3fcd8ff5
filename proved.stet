// What a daemon can count on, in terms of the calls that it makes. Each promise is its `require`
// and `claim` lines. What follows those only guides the prover, with the lemmas in src/lemmas/.

import ./buswire {
  decode, decode_header, encode, encode_reply, expects_reply, message_size, reply_header, route,
  encode_changes, encode_properties, encode_property, encode_result, new_service,
}
import ./src/answers { Envelope }
import ./src/description { InterfacePosition, MemberPosition, Object }
import ./src/lemmas/answers_read_back { pairs_up }
import ./src/standard/answering
import ./src/service { Service }
import ./src/decoder { Message }
import ./src/header { Header }
import ./src/lemmas/dictionaries { are_entries, dictionary_types }
import ./src/lemmas/either_order
import ./src/lemmas/headers
import ./src/lemmas/messages_read_back
import ./src/lemmas/one_entry
import ./src/lemmas/values_read_back
import ./src/reply { Reply }
import ./src/routing { Assignment }
import ./src/signature { Type }
import ./src/standard/assembly
import ./src/standard/calls
import ./src/standard/framing
import ./src/standard/grammar
import ./src/standard/layout { Scope, Source }
import ./src/standard/shape
import ./src/value { Value }
import ./src/wire { ByteOrder }

// ---- Decoding ----

// A daemon that reads 16 bytes and then the rest never loses its place in the stream.
pub proof fn the_prefix_gives_the_size(bytes: [u8], supplied: u32, max_values: u32) {
  claim if decode(bytes, supplied, max_values) succeeds { message_size(bytes[..16]) == bytes.size }
}

// A policy that goes by the header alone sees the same call as the code that carries it out.
pub proof fn both_decoders_give_one_header(bytes: [u8], supplied: u32, max_values: u32) {
  claim if decode(bytes, supplied, max_values) returns message {
    decode_header(bytes, supplied, max_values) == message.header
  }
}

// Whoever wrote a message, if its header is acceptable, with any fields in any order, and its body
// is some values in its own byte order, then it decodes to just those values.
pub proof fn any_senders_values_are_found(
  bytes: [u8],
  order: ByteOrder,
  values: [Value],
  supplied: u32,
  max_values: u32,
) {
  source = Source { bytes, order }

  require framing.size_of(bytes) == bytes.size, framing.order_of(bytes[0]) == order
  require max_values >= values.size

  claim if framing.header_of(source, supplied, max_values) is some((header, _))
      and framing.is_valid(header)
      and header.descriptor_count <= supplied
      and shape.is_body(values, header.signature, header.descriptor_count)
      and assembly.has_body(bytes, header, values) {
    identical(decode(bytes, supplied, max_values).values, values)
  }

  if framing.header_of(source, supplied, max_values) is some((header, start))
      and grammar.types_of(header.signature) is some(types)
      and shape.is_body(values, header.signature, header.descriptor_count)
      and assembly.has_body(bytes, header, values) {
    scope = Scope { descriptors: header.descriptor_count, room: 64 }
    values_read_back.fields(source, start, values, types, 0, types.size, scope, bytes[start..])
  }
}

// hosts/c/power.c indexes its descriptors by such a message's first value, with no test.
pub proof fn a_descriptor_argument_can_be_used(bytes: [u8], supplied: u32, max_values: u32) {
  claim if decode(bytes, supplied, max_values) returns message and message.header.signature == "h" {
    message.values is [:descriptor(index)] and index < supplied
  }

  prove grammar.types_of("h") == [Type { code: :descriptor, end: 1 }]
}

// It also steps through a dictionary's entries, and takes each key and value by its position.
pub proof fn a_dictionary_can_be_walked(bytes: [u8], supplied: u32, max_values: u32) {
  claim if decode(bytes, supplied, max_values) returns message
      and message.header.signature == `a{sv}` {
    message.values is [:array(count), ..]
      and count == message.values.size - 1
      and are_entries(message.values[1..])
  }

  prove grammar.types_of(`a{sv}`) == dictionary_types()

  if decode(bytes, supplied, max_values) returns message and message.values.size > 0 {
    dictionaries.entries_can_be_walked(message.values[1..], Scope {
      descriptors: message.header.descriptor_count,
      room: 63,
    })
  }
}

// ---- Encoding ----

// What's encoded decodes to the same header and values.
pub proof fn a_message_reads_back(header: Header, values: [Value], supplied: u32, max_values: u32) {
  require supplied >= header.descriptor_count, max_values >= values.size
  claim if encode(header, values) returns bytes {
    message = decode(bytes, supplied, max_values)
    message.header == header and identical(message.values, values)
  }

  if encode(header, values) returns bytes {
    messages_read_back.message(header, values, bytes, supplied, max_values)
  }
}

// However far a call is over the limit on values, the daemon can learn whom to tell.
pub proof fn a_header_reads_back(header: Header, values: [Value], supplied: u32, max_values: u32) {
  require supplied >= header.descriptor_count
  claim if encode(header, values) returns bytes {
    decode_header(bytes, supplied, max_values) == header
  }

  if encode(header, values) returns bytes {
    messages_read_back.message(header, values, bytes, supplied, max_values)
  }
}

// What can be built in one byte order can be built in the other, and both decode to the same
// values.
pub proof fn either_order_gives_identical_values(
  header: Header,
  values: [Value],
  other: ByteOrder,
  max_values: u32,
) {
  swapped = Header { ..header, order: other }
  count = header.descriptor_count

  require max_values >= values.size

  claim if encode(header, values) returns bytes {
    identical(
      decode(bytes, count, max_values).values,
      decode(encode(swapped, values), count, max_values).values,
    )
  }

  either_order.message(header, values)
  a_message_reads_back(header, values, count, max_values)
  a_message_reads_back(swapped, values, count, max_values)  // So both sides are `values`.
}

// A reply that went to anyone else, or had another serial, would leak the answer and lose the call.
pub proof fn a_reply_reaches_its_caller(
  call: Header,
  reply: Reply,
  values: [Value],
  max_values: u32,
) {
  require max_values >= values.size
  claim if encode_reply(call, reply, values) returns bytes {
    message = decode(bytes, reply.descriptor_count, max_values)
    message.header.destination == call.sender
      and message.header.reply_serial == call.serial
      and (message.header.kind is :error) == (reply.error_name is not none)
      and not expects_reply(message.header)
      and identical(message.values, values)
  }

  if encode_reply(call, reply, values) returns bytes {
    messages_read_back.message(
      reply_header(call, reply),
      values,
      bytes,
      reply.descriptor_count,
      max_values,
    )
  }
}

// ---- Describing and routing ----

// dbus-daemon disconnects whoever sends such a name, be it a caller or the daemon with a signal.
pub proof fn no_declared_name_starts_with_a_reserved_one(objects: [Object]) {
  claim if new_service(objects) returns service {
    every object in service.objects {
      not object.path.starts_with("/org/freedesktop/DBus/Local")
        and every interface in object.interfaces {
          not interface.name.starts_with("org.freedesktop.DBus.Local")
        }
    }
  }
}

// The daemon can index a method's arguments by the signature that it declared.
pub proof fn a_method_gets_its_declared_types(
  service: Service,
  bytes: [u8],
  supplied: u32,
  max_values: u32,
  serial: u32,
) {
  claim if decode(bytes, supplied, max_values) returns call
      and route(service, call, serial) returns :task(:run(at)) {
    object = service.objects[at.object]
    method = object.interfaces[at.interface].methods[at.member]
    call.header.path == object.path
      and shape.is_body(call.values, method.arguments, call.header.descriptor_count)
  }
}

// A stranger can't change a read-only property, or give one a value of another type.
pub proof fn a_property_is_set_to_its_declared_type(
  service: Service,
  bytes: [u8],
  supplied: u32,
  max_values: u32,
  serial: u32,
) {
  claim if decode(bytes, supplied, max_values) returns call
      and route(service, call, serial) returns :task(:set(assignment)) {
    at = assignment.property
    object = service.objects[at.object]
    property = object.interfaces[at.interface].properties[at.member]
    call.header.path == object.path
      and property.is_writable
      and shape.has_type(assignment.value, property.signature, Scope {
        descriptors: call.header.descriptor_count,
        room: 63,
      })
  }

  prove grammar.types_of("ssv") == [
    Type { code: :string, end: 1 },
    Type { code: :string, end: 2 },
    Type { code: :variant, end: 3 },
  ]
}

// ---- The limit on a property's new value ----

// A stranger can't store a value that keeps the daemon from telling others that it changed.
pub proof fn a_value_that_was_set_can_be_signaled(
  service: Service,
  call: Message,
  serial: u32,
  order: ByteOrder,
  envelope: Envelope,
) {
  require envelope.serial != 0, envelope.descriptor_count == call.header.descriptor_count
  claim if route(service, call, serial) returns :task(:set(assignment)) {
    MemberPosition { object, interface, member } = assignment.property
    at = InterfacePosition { object, interface }
    encode_changes(service, order, at, [member], envelope, assignment.value) succeeds
  }

  if route(service, call, serial) returns :task(:set(assignment)) {
    at = assignment.property
    object = service.objects[at.object]
    interface = object.interfaces[at.interface]
    if answering.choose(interface.properties, [at.member]) is some(changed)
        and answering.dictionary(changed, assignment.value) is some(tree) {
      body = [:string(interface.name)] + tree + [:array(0)]
      tried =
        answering.changes_header(call.header.order, object.path, Envelope { ..envelope, serial: 1 })
      headers.any_serial(tried, envelope.serial, body)
      either_order.message(Header { ..tried, serial: envelope.serial }, body)
    }
  }
}

// Or one that GetAll's reply can't carry alone, whoever asks for it.
pub proof fn a_value_that_was_set_can_be_listed(
  service: Service,
  call: Message,
  serial: u32,
  get_all: Header,
  envelope: Envelope,
) {
  require get_all.kind is :method_call, framing.is_valid(get_all)
  require envelope.serial != 0, envelope.descriptor_count == call.header.descriptor_count
  claim if route(service, call, serial) returns :task(:set(assignment)) {
    MemberPosition { object, interface, member } = assignment.property
    at = InterfacePosition { object, interface }
    properties = service.objects[object].interfaces[interface].properties
    answering.dictionary([properties[member]], assignment.value) is some(alone)
      and answering.reply_bytes(get_all, envelope, `a{sv}`, alone) is not none
      and if properties.size == 1 {
        encode_properties(service, get_all, at, envelope, assignment.value) succeeds
      }
  }

  if route(service, call, serial) returns :task(:set(assignment)) {
    at = assignment.property
    property = service.objects[at.object].interfaces[at.interface].properties[at.member]
    one_entry.signaled_just_if_it_fits(service, call.header, at, assignment.value)
    if answering.dictionary([property], assignment.value) is some(tree) {
      one_entry.reply(
        answering.return_header(get_all, envelope, `a{sv}`),
        property,
        assignment.value,
        tree,
      )
    }
  }
}

// No other value is refused, unless the object's path takes up half of a message.
pub proof fn a_value_that_fits_alone_is_set(
  service: Service,
  call: Message,
  serial: u32,
  assignment: Assignment,
) {
  at = assignment.property

  require calls.asks_for(call, :set(assignment), service.objects, false)

  claim {
    object = service.objects[at.object]
    property = object.interfaces[at.interface].properties[at.member]
    if answering.fits_alone(property, assignment.value, call.header.descriptor_count)
        and object.path.size <= 63 << 20 {
      route(service, call, serial).is_task(:set(assignment))
    }
  }

  one_entry.signaled_just_if_it_fits(service, call.header, at, assignment.value)
}

// ---- Answering a task ----

// A method's result reads back as the values that the daemon gave, with the types that it declared.
pub proof fn a_result_reads_back(
  service: Service,
  call: Header,
  at: MemberPosition,
  envelope: Envelope,
  values: [Value],
  max_values: u32,
) {
  count = envelope.descriptor_count

  require max_values >= values.size

  claim if encode_result(service, call, at, envelope, values) returns bytes {
    method = service.objects[at.object].interfaces[at.interface].methods[at.member]
    message = decode(bytes, count, max_values)
    message.header == answering.return_header(call, envelope, method.results)
      and identical(message.values, values)
      and shape.is_body(values, method.results, count)
  }

  if encode_result(service, call, at, envelope, values) returns bytes {
    method = service.objects[at.object].interfaces[at.interface].methods[at.member]
    header = answering.return_header(call, envelope, method.results)
    messages_read_back.message(header, values, bytes, count, max_values)
  }
}

// Get's reply is one variant, with the property's declared type and the value that was given.
pub proof fn a_property_reads_back(
  service: Service,
  call: Header,
  at: MemberPosition,
  envelope: Envelope,
  value: [Value],
  max_values: u32,
) {
  count = envelope.descriptor_count

  require max_values >= 1 + value.size

  claim if encode_property(service, call, at, envelope, value) returns bytes {
    property = service.objects[at.object].interfaces[at.interface].properties[at.member]
    message = decode(bytes, count, max_values)
    message.header == answering.return_header(call, envelope, "v")
      and message.values is [:variant(variant), ..]
      and variant.signature == property.signature
      and identical(message.values[1..], value)
      and shape.has_type(value, property.signature, Scope { descriptors: count, room: 63 })
  }

  prove grammar.types_of("v") == [Type { code: :variant, end: 1 }]
  if encode_property(service, call, at, envelope, value) returns bytes {
    property = service.objects[at.object].interfaces[at.interface].properties[at.member]
    if answering.in_variant(property, value) is some(tree) {
      messages_read_back.message(
        answering.return_header(call, envelope, "v"),
        tree,
        bytes,
        count,
        max_values,
      )
    }
  }
}

// GetAll's reply has each value beside its property's name, in the order declared.
pub proof fn all_properties_read_back(
  service: Service,
  call: Header,
  at: InterfacePosition,
  envelope: Envelope,
  values: [Value],
  max_values: u32,
) {
  count = envelope.descriptor_count

  require max_values >= 1 + 4 * values.size

  claim if encode_properties(service, call, at, envelope, values) returns bytes {
    properties = service.objects[at.object].interfaces[at.interface].properties
    message = decode(bytes, count, max_values)
    message.header == answering.return_header(call, envelope, `a{sv}`)
      and message.values is [:array(size), ..]
      and size == message.values.size - 1
      and pairs_up(message.values[1..], properties, values, count)
  }

  if encode_properties(service, call, at, envelope, values) returns bytes {
    properties = service.objects[at.object].interfaces[at.interface].properties
    answers_read_back.reply(properties, values, count)
    if answering.dictionary(properties, values) is some(tree) {
      messages_read_back.message(
        answering.return_header(call, envelope, `a{sv}`),
        tree,
        bytes,
        count,
        max_values,
      )
    }
  }
}

// PropertiesChanged comes from the object, and has just the chosen properties, with their values.
pub proof fn changes_read_back(
  service: Service,
  order: ByteOrder,
  at: InterfacePosition,
  chosen: [Int],
  envelope: Envelope,
  values: [Value],
  max_values: u32,
) {
  count = envelope.descriptor_count

  require max_values >= 3 + 4 * values.size

  claim if encode_changes(service, order, at, chosen, envelope, values) returns bytes {
    object = service.objects[at.object]
    interface = object.interfaces[at.interface]
    message = decode(bytes, count, max_values)
    message.header == answering.changes_header(order, object.path, envelope)
      and message.values is [:string(name), :array(size), .., :array(0)]
      and name == interface.name
      and size == message.values.size - 3
      and answering.choose(interface.properties, chosen) is some(changed)
      and pairs_up(message.values[2..2 + size], changed, values, count)
  }

  if encode_changes(service, order, at, chosen, envelope, values) returns bytes {
    object = service.objects[at.object]
    interface = object.interfaces[at.interface]
    if answering.choose(interface.properties, chosen) is some(changed)
        and answering.dictionary(changed, values) is some(tree) {
      answers_read_back.changes(interface.name, changed, values, count)
      header = answering.changes_header(order, object.path, envelope)
      messages_read_back.message(
        header,
        [:string(interface.name)] + tree + [:array(0)],
        bytes,
        count,
        max_values,
      )
    }
  }
}
