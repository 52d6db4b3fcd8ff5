// Reads, writes and routes D-Bus messages for a daemon that's written in C. These are the calls
// that it makes, and what each one promises.

must not panic

import ./src/answers { Envelope }
import ./src/wire { ByteOrder }
import ./src/decoder { Message }
import ./src/description { InterfacePosition, MemberPosition, Object }
import ./src/encoder
import ./src/routing { Route, Task }
import ./src/standard/calls
import ./src/service { Flaw, Service }
import ./src/header { Header }
import ./src/lemmas/decoded
import ./src/refusal { Refusal }
import ./src/reply as replies
import ./src/standard/answering
import ./src/standard/assembly
import ./src/standard/framing { Contents }
import ./src/standard/services
import ./src/standard/shape
import ./src/value { Value, are_safe, has_nan }

// Returns the size of the message that starts with these bytes. It needs `prefix_size` of them.
export fn message_size(prefix: [u8]) -> Size fails Refusal {
  claim terminates
  claim if succeeds { 16 <= result <= 1 << 27 }
  claim framing.size_of(prefix) == if succeeds { result } else { none }

  decoder.message_size(prefix)
}

// Like `message_size`, but with no limits, so it may be as much as 8 GiB. A bus can pass on a
// message that's too long, since it adds the sender's name. Use this to skip that message, and
// never to make room for one.
export fn declared_size(prefix: [u8]) -> Size fails Refusal {
  claim terminates
  claim succeeds == (prefix.size >= 16 and prefix[0] is 'l' | 'B' and prefix[3] == 1)
  claim if succeeds { result >= 16 and framing.declared_size_of(prefix) == result }

  decoder.declared_size(prefix)
}

// Checks and decodes exactly one message, which arrived with `supplied_descriptors` descriptors.
// `max_values` limits the size of its tree, and header fields that are unknown may have that many
// values again. The result points into `bytes`.
export fn decode(bytes: [u8], supplied_descriptors: u32, max_values: u32) -> Message fails Refusal {
  spec contents = framing.contents_of(bytes, supplied_descriptors, max_values)

  // It accepts just the messages that the standard does, and returns what they say.
  claim succeeds == (contents is not none)
  claim if succeeds {
    identical(contents, Contents { header: result.header, values: result.values })
  }

  claim terminates
  claim if succeeds { result.values.size <= max_values }
  claim if succeeds { result.header.has_required_fields() }
  claim if succeeds { result.header.descriptor_count <= supplied_descriptors }
  claim if succeeds { are_safe(result.values, result.header.descriptor_count) }
  claim if succeeds {
    shape.is_body(result.values, result.header.signature, result.header.descriptor_count)
  }

  // No byte of the body is overlooked, since the values would be written just as they came.
  claim if succeeds and not has_nan(result.values) {
    assembly.has_body(bytes, result.header, result.values)
  }

  proof decoded.message(bytes, supplied_descriptors, max_values)
  decoder.decode(bytes, supplied_descriptors, max_values)
}

// Like `decode`, and for the same whole message, but this doesn't look at the body. Use it to
// answer a call that `decode` refused, or to learn how many descriptors were that message's.
export fn decode_header(bytes: [u8], supplied_descriptors: u32, max_values: u32) -> Header
    fails Refusal {
  spec expected = framing.valid_header_of(bytes, supplied_descriptors, max_values)

  claim succeeds == (expected is not none)
  claim if succeeds { expected is some((found, _)) and found == result }
  claim terminates
  claim if succeeds {
    result.has_required_fields() and result.descriptor_count <= supplied_descriptors
  }

  decoder.decode_header(bytes, supplied_descriptors, max_values)
}

// Builds a message in the header's byte order. It has to meet all the rules that `decode` checks.
// Send `descriptor_count` descriptors with it.
export fn encode(header: Header, values: [Value]) -> List<u8> fails Refusal {
  // It builds just the messages that the standard allows, with the standard's bytes.
  claim assembly.message_bytes(header, values) == if succeeds { result } else { none }

  claim terminates
  claim if succeeds { result.size <= 1 << 27 }
  claim if succeeds { header.has_required_fields() }
  claim if succeeds {
    every value in values { value.is_safe(header.descriptor_count) }
  }

  encoder.encode(header, values)
}

// Whether this is a method call whose sender is waiting for an answer.
export fn expects_reply(header: Header) -> Bool {
  claim result == (header.kind is :method_call and header.flags % 2 == 0)

  replies.expects_reply(header)
}

// Builds a reply that's addressed to the call's sender, in the call's byte order.
export fn encode_reply(call: Header, reply: replies.Reply, values: [Value]) -> List<u8>
    fails Refusal {
  spec expected = assembly.message_bytes(reply_header(call, reply), values)

  claim succeeds == (call.kind is :method_call and expected is not none)
  claim if succeeds { expected == result }
  claim terminates
  claim if succeeds { result.size <= 1 << 27 }
  claim if succeeds {
    every value in values { value.is_safe(reply.descriptor_count) }
  }

  replies.encode_reply(call, reply, values)
}

// Checks a description of the daemon's objects, and returns a copy of it that the calls below take.
export fn new_service(objects: [Object]) -> Service fails Flaw {
  claim succeeds == services.is_valid(objects)
  claim if succeeds { result.objects == objects }
  claim terminates

  Service(objects)
}

// Gives the whole reply to a method call that `decode` returned, or else the daemon's task.
// `serial` is the daemon's number for that reply. A task may point into the call's values.
export fn route(service: Service, call: Message, serial: u32) -> Route fails Refusal {
  // The daemon only gets a task that the call asks for.
  claim if succeeds and result is :task(task) { calls.asks_for(call, task, service.objects, true) }
  claim if succeeds and result is :task(task) {
    calls.is_within_limits(call, task, service.objects)
  }

  // And it always gets one that the call names in full, unless a new value is too large.
  claim every task: Task {
    if calls.asks_for(call, task, service.objects, false)
        and calls.is_within_limits(call, task, service.objects) {
      succeeds and result.is_task(task)
    }
  }

  claim if call.header.kind is not :method_call { fails }
  claim terminates

  routing.route(service, call, serial)
}

// Builds the reply to a call of this method.
export fn encode_result(
  service: Service,
  call: Header,
  method: MemberPosition,
  envelope: Envelope,
  values: [Value],
) -> List<u8> fails Refusal {
  spec expected = answering.result_bytes(service.objects, call, method, envelope, values)

  claim expected == if succeeds { result } else { none }
  claim terminates

  answers.encode_result(service, call, method, envelope, values)
}

// Builds the reply to Get, from the property's bare value.
export fn encode_property(
  service: Service,
  call: Header,
  property: MemberPosition,
  envelope: Envelope,
  value: [Value],
) -> List<u8> fails Refusal {
  spec expected = answering.property_bytes(service.objects, call, property, envelope, value)

  claim expected == if succeeds { result } else { none }
  claim terminates

  answers.encode_property(service, call, property, envelope, value)
}

// Builds the reply to GetAll, from a bare value for each property, in the order declared.
export fn encode_properties(
  service: Service,
  call: Header,
  interface: InterfacePosition,
  envelope: Envelope,
  values: [Value],
) -> List<u8> fails Refusal {
  spec expected = answering.properties_bytes(service.objects, call, interface, envelope, values)

  claim expected == if succeeds { result } else { none }
  claim terminates

  answers.encode_properties(service, call, interface, envelope, values)
}

// Builds PropertiesChanged. `chosen` has indexes into the interface's properties, and `values` has
// a bare value for each of those, in the same order.
export fn encode_changes(
  service: Service,
  order: ByteOrder,
  interface: InterfacePosition,
  chosen: [Int],
  envelope: Envelope,
  values: [Value],
) -> List<u8> fails Refusal {
  spec expected =
    answering.changes_bytes(service.objects, order, interface, chosen, envelope, values)

  claim expected == if succeeds { result } else { none }
  claim terminates

  answers.encode_changes(service, order, interface, chosen, envelope, values)
}

// The header that a reply should have. It's written out again here, so that a slip in the code
// shows.
pub spec fn reply_header(call: Header, reply: replies.Reply) -> Header {
  Header {
    order: call.order,
    kind: if reply.error_name is none { :method_return } else { :error },
    flags: 1,
    serial: reply.serial,
    error_name: reply.error_name,
    reply_serial: call.serial,
    destination: call.sender,
    signature: reply.signature,
    descriptor_count: reply.descriptor_count,
  }
}
