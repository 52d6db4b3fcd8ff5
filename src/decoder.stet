// Turns the bytes of a whole message into its header and its values.

must not panic

import ./header { Field, Header, Kind, prefix_size }
import ./input { Input }
import ./reader
import ./refusal { Reason, Refusal }
import ./signature { Signature }
import ./standard/framing { Progress }
import ./value { Value }
import ./wire { ByteOrder, max_array_size, max_message_size }

// The texts and byte arrays in it point into the bytes that it was decoded from.
pub data Message { header: Header, values: List<Value> }

pub fn declared_size(prefix: [u8]) -> Size fails Refusal {
  claim framing.declared_size_of(prefix) == if succeeds { result } else { none }

  if prefix.size < prefix_size { fail Reason.truncated.at_offset(prefix.size) }
  order = byte_order(prefix[0])
  if prefix[header.version_offset] != header.protocol_version {
    fail Reason.bad_version.at_offset(header.version_offset)
  }

  fields_size: Int = order.load32(prefix, header.fields_size_offset)
  prefix_size + fields_size.round_up(8) + order.load32(prefix, header.body_size_offset)
}

pub fn message_size(prefix: [u8]) -> Size fails Refusal {
  claim framing.size_of(prefix) == if succeeds { result } else { none }

  size = declared_size(prefix)
  if byte_order(prefix[0]).load32(prefix, header.fields_size_offset) > max_array_size {
    fail Reason.array_too_long.at_offset(header.fields_size_offset)
  }

  if size > max_message_size {
    fail Reason.message_too_long.at_offset(header.body_size_offset)
  }

  size
}

pub fn decode(bytes: [u8], supplied_descriptors: u32, max_values: u32) -> Message fails Refusal {
  var input = open_message(bytes)
  found = read_header(edit input, supplied_descriptors, max_values)
  body = check_header(found, supplied_descriptors)
  values = reader.read_values(edit input, body.types(), found.descriptor_count, max_values)
  if not input.is_done() { fail Reason.trailing_bytes.at_offset(input.at) }
  Message { header: found, values }
}

pub fn decode_header(bytes: [u8], supplied_descriptors: u32, max_values: u32) -> Header
    fails Refusal {
  var input = open_message(bytes)
  found = read_header(edit input, supplied_descriptors, max_values)
  _ = check_header(found, supplied_descriptors)
  found
}

inline fn open_message(bytes: [u8]) -> Input fails Refusal {
  size = message_size(bytes)
  if bytes.size < size { fail Reason.truncated.at_offset(bytes.size) }
  if bytes.size > size { fail Reason.trailing_bytes.at_offset(size) }
  Input(bytes, byte_order(bytes[0]))
}

// Returns the types of the body.
inline fn check_header(found: Header, supplied_descriptors: u32) -> Signature fails Refusal {
  found.check()
  if found.descriptor_count > supplied_descriptors {
    fail Reason.missing_descriptor.in_field(:descriptor_count)
  }

  signature.parse(found.signature) catch reason { fail reason.in_field(:signature) }
}

fn byte_order(mark: u8) -> ByteOrder fails Refusal {
  ByteOrder.all.first_where(order => order.mark == mark)
    else fail Reason.bad_byte_order.at_offset(0)
}

fn kind_of(code: u8) -> Kind fails Refusal {
  if code == 0 { fail Reason.zero_kind.at_offset(header.kind_offset) }
  Kind.all.first_where(kind => kind.code == code)
    else fail Reason.unknown_kind.at_offset(header.kind_offset)
}

// The header has the type "yyyyuua(yv)", so each field's variant is inside two containers.
const field_depth = 2

// Reads up to the body. `message_size` has checked the byte order, the version and the body's size.
fn read_header(edit input: Input, supplied_descriptors: u32, max_values: u32) -> Header
    fails Refusal {
  from input
  proved require input.at == 0
  claim if succeeds { input.is_past(old input, 0) }
  claim framing.header_of((old input).source(), supplied_descriptors, max_values)
    == if succeeds { (result, input.at) } else { none }

  _mark = input.byte()
  kind = kind_of(input.byte())
  flags = input.byte()
  _version = input.byte()
  _body_size = input.uint32()
  serial = input.uint32()

  var found = Header { order: input.order, kind, flags, serial }
  var is_seen = [false; Field.all.size]
  var allowance = max_values
  var fields = input.array(8)
  spec var codes: [u8] = []
  spec whole = framing.with_fields(
    fields.source(),
    Progress { at: fields.at, header: found, codes, spare_values: allowance },
    supplied_descriptors,
  )
  while not fields.is_done() {
    spec so_far = Progress { at: fields.at, header: found, codes, spare_values: allowance }

    invariant whole == framing.with_fields(fields.source(), so_far, supplied_descriptors)
    invariant every i in 0..9 { is_seen[i] == codes.has(u8(i + 1)) }

    fields.align(8)
    start = fields.at
    code = fields.byte()
    if code == 0 { fail Reason.zero_field_code.at_offset(start) }

    if Field.all.first_where(field => field.code == code) is some(field) {
      // Otherwise the bus's policy could go by one of the two, and the daemon by the other.
      if is_seen[Int(field)] { fail Reason.repeated_field.in_field(field) }
      is_seen[Int(field)] = true
      spec codes = codes + [code]
      read_field(edit fields, field, edit found)
    } else {
      // An unknown field is checked and dropped. Its values are limited all the same, or a header
      // full of nested structures could hold the daemon up for seconds.
      ignored = reader.read_variant(edit fields, field_depth, supplied_descriptors, allowance)
      allowance -= u32(ignored.size)
    }
  }

  input.align(8)
  if found.signature.is_empty() { found.signature = empty_text_in(fields.bytes) }
  found
}

// C can read any of a message's texts up to a zero byte, but the constant "" has none after it.
// A header with any fields has a zero, which ends a field's type.
fn empty_text_in(header_bytes: [u8]) -> [u8] {
  claim result.is_empty()

  zero = header_bytes.find_or_end(0)
  header_bytes[zero..zero]
}

fn read_field(edit input: Input, field: Field, edit found: Header) fails Refusal {
  claim if succeeds { input.is_past(old input, 1) }
  claim framing.with_known_field((old input).source(), old input.at, field.code, old found)
    == if succeeds { (found, input.at) } else { none }

  if input.unchecked_signature() != [field.letter] { fail Reason.wrong_field_type.in_field(field) }

  match field {
    :path => found.path = input.unchecked_string()
    :interface => found.interface = input.unchecked_string()
    :member => found.member = input.unchecked_string()
    :error_name => found.error_name = input.unchecked_string()
    :reply_serial => found.reply_serial = input.uint32()
    :destination => found.destination = input.unchecked_string()
    :sender => found.sender = input.unchecked_string()
    :signature => found.signature = input.unchecked_signature()
    :descriptor_count => found.descriptor_count = input.uint32()
  }
}
