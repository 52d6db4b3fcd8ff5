// The bytes of a whole message. The D-Bus standard allows a header's fields in any order, and here
// they're in the order of their codes.

import ../header { Header, Kind }
import ../value { Value }
import ../wire { ByteOrder }
import ./framing
import ./grammar
import ./layout { Source }
import ./marshaling { digits, padding }
import ./shape

// This is none if the header or the values break a rule, or the message would be too long.
pub spec fn message_bytes(header: Header, values: [Value]) -> [u8]? {
  if not framing.is_valid(header) { return none }
  if not shape.is_body(values, header.signature, header.descriptor_count) { return none }

  fields = try field_array(header)
  types = try grammar.types_of(header.signature)
  body = try marshaling.fields_bytes(header.order, 12 + fields.size, values, types, 0)
  message = fixed_part(header, body.size) + fields + body
  if message.size <= 1 << 27 { message } else { none }
}

// Whether a message's body is these values, in its header's byte order. Anyone may have written it.
pub spec fn has_body(message: [u8], header: Header, values: [Value]) -> Bool {
  declared = Source { bytes: message, order: header.order }.number_at(4, 4) else return false
  types = grammar.types_of(header.signature) else return false
  start = message.size - declared.number
  start >= 0 and marshaling.fields_bytes(header.order, start, values, types, 0) == message[start..]
}

pub spec fn fixed_part(header: Header, body_size: Int) -> [u8] {
  require body_size >= 0

  mark: u8 = if header.order is :big { 'B' } else { 'l' }
  [mark, kind_code(header.kind), header.flags, 1]
    + digits(header.order, 4, body_size)
    + digits(header.order, 4, header.serial)
}

pub spec fn kind_code(kind: Kind) -> u8 {
  match kind {
    :method_call => 1
    :method_return => 2
    :error => 3
    :signal => 4
  }
}

// The array of the header's fields, and the padding after it.
pub spec fn field_array(header: Header) -> [u8]? {
  array = try marshaling.array_bytes(header.order, 12, 8, fields_up_to(header, 9))
  array + padding(12 + array.size, 8)
}

pub spec fn fields_up_to(header: Header, code: u8) -> [u8] {
  if code == 0 { return [] }
  before = fields_up_to(header, code - 1)
  before + field_bytes(header.order, 16 + before.size, code, field_value(header, code))
}

// A field's value, or none if it's left out.
pub spec fn field_value(header: Header, code: u8) -> Value? {
  match code {
    1 => :object_path(try header.path)
    2 => :string(try header.interface)
    3 => :string(try header.member)
    4 => :string(try header.error_name)
    5 => :uint32(try header.reply_serial)
    6 => :string(try header.destination)
    7 => :string(try header.sender)
    8 if header.signature.size > 0 => :signature(header.signature)
    9 if header.descriptor_count > 0 => :uint32(header.descriptor_count)
    else => none
  }
}

// A structure of the code and a variant.
pub spec fn field_bytes(order: ByteOrder, at: Int, code: u8, given: Value?) -> [u8] {
  opaque

  value = given else return []
  start = field_start(at, code, letter_of(value))
  start + marshaling.basic_bytes(order, at + start.size, value)
}

pub spec fn letter_of(value: Value) -> u8 {
  match value {
    :object_path(_) => 'o'
    :string(_) => 's'
    :signature(_) => 'g'
    else => 'u'
  }
}

pub spec fn field_start(at: Int, code: u8, letter: u8) -> [u8] {
  padding(at, 8) + [code, 1, letter, 0]
}
