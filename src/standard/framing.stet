// The D-Bus standard's rules for a whole message, with the choices that NOTES.md adds.

import ../header { Header, Kind }
import ../signature { Type }
import ../value { Value }
import ../wire { ByteOrder }
import ./grammar
import ./layout { Scope, Source }
import ./spelling

pub spec data Contents { header: Header, values: [Value] }

// What these bytes say, or none if they aren't exactly one acceptable message.
pub spec fn contents_of(bytes: [u8], supplied_descriptors: Int, max_values: Int) -> Contents? {
  (header, body_start) = try valid_header_of(bytes, supplied_descriptors, max_values)
  source = Source { bytes, order: try order_of(bytes[0]) }
  values = try source.body_at(body_start, header.signature, header.descriptor_count)
  if values.size <= max_values { Contents { header, values } } else { none }
}

// The header and where the body starts, if these bytes are one message whose header is acceptable.
pub spec fn valid_header_of(
  bytes: [u8],
  supplied_descriptors: Int,
  max_values: Int,
) -> (Header, Int)? {
  if size_of(bytes) != bytes.size { return none }
  source = Source { bytes, order: try order_of(bytes[0]) }
  (header, body_start) = try header_of(source, supplied_descriptors, max_values)
  if not is_valid(header) or header.descriptor_count > supplied_descriptors { return none }
  if grammar.types_of(header.signature) is none { return none }
  (header, body_start)
}

// The size that a message declares: 16 bytes, its header's fields, padding and its body.
pub spec fn declared_size_of(bytes: [u8]) -> Int? {
  if bytes.size < 16 or bytes[3] != 1 { return none }
  source = Source { bytes, order: try order_of(bytes[0]) }
  body = (try source.number_at(4, 4)).number
  fields = (try source.number_at(12, 4)).number
  16 + fields + layout.padding_size(fields, 8) + body
}

// The same, if it's within the limits.
pub spec fn size_of(bytes: [u8]) -> Int? {
  size = try declared_size_of(bytes)
  fields = (try Source { bytes, order: try order_of(bytes[0]) }.number_at(12, 4)).number
  if fields <= 1 << 26 and size <= 1 << 27 { size } else { none }
}

pub spec fn order_of(mark: u8) -> ByteOrder? {
  match mark {
    'l' => :little
    'B' => :big
    else => none
  }
}

pub spec fn kind_of(code: u8) -> Kind? {
  match code {
    1 => :method_call
    2 => :method_return
    3 => :error
    4 => :signal
    else => none
  }
}

// The header, and where the body starts.
pub spec fn header_of(source: Source, descriptors: Int, max_values: Int) -> (Header, Int)? {
  fixed = Header {
    order: source.order,
    kind: try kind_of(try source.bytes.get(1)),
    flags: try source.bytes.get(2),
    serial: try u32.of((try source.number_at(8, 4)).number),
  }

  (first, end) = try source.array_at(12, 8)
  start = Progress { at: first, header: fixed, codes: [], spare_values: max_values }
  (try with_fields(source.up_to(end), start, descriptors), try source.after_padding(end, 8))
}

// What the fields before byte `at` have said, the known ones' codes, and how many more values the
// unknown ones may have.
pub spec data Progress { at: Int, header: Header, codes: [u8], spare_values: Int }

// Adds the rest of the fields, which have to end exactly where the source does.
pub spec fn with_fields(source: Source, so_far: Progress, descriptors: Int) -> Header? {
  decreases source.bytes.size - so_far.at
  claim if result is some(header) { header.order == so_far.header.order }

  if so_far.at == source.bytes.size { return so_far.header }
  with_fields(source, try after_field(source, so_far, descriptors), descriptors)
}

// A field is a structure in an array, and holds a code and a variant.
pub spec fn after_field(source: Source, so_far: Progress, descriptors: Int) -> Progress? {
  claim if result is some(next) { so_far.at < next.at <= source.bytes.size }

  start = try source.after_padding(so_far.at, 8)
  code = try source.bytes.get(start)
  if code > 9 {
    scope = Scope { descriptors, room: 62 }
    unknown = try source.value_at(start + 1, [Type { code: :variant, end: 1 }], 0, scope)
    spare_values = so_far.spare_values - unknown.values.size
    return if spare_values >= 0 {
      Progress { ..so_far, at: unknown.end, spare_values }
    } else {
      none
    }
  }

  if so_far.codes.has(code) { return none }
  (header, at) = try with_known_field(source, start + 1, code, so_far.header)
  Progress { ..so_far, at, header, codes: so_far.codes + [code] }
}

// The header with this field set from the variant at `at`, and where that ends.
pub spec fn with_known_field(source: Source, at: Int, code: u8, header: Header) -> (Header, Int)? {
  opaque

  claim if result is some((_, end)) { 1 <= code <= 9 and at < end <= source.bytes.size }

  letters = try source.text_at(at, 1)
  [letter] = letters.content else return none
  if letter == 'u' {
    found = try source.number_at(letters.end, 4)
    (try with_number(header, code, try u32.of(found.number)), found.end)
  } else {
    text = try source.text_at(letters.end, if letter == 'g' { 1 } else { 4 })
    (try with_text(header, code, letter, text.content), text.end)
  }
}

pub spec fn with_number(header: Header, code: u8, number: u32) -> Header? {
  match code {
    5 => Header { ..header, reply_serial: number }
    9 => Header { ..header, descriptor_count: number }
    else => none
  }
}

pub spec fn with_text(header: Header, code: u8, letter: u8, text: [u8]) -> Header? {
  require text.size < 1 << 32

  match (code, letter) {
    (1, 'o') => Header { ..header, path: text }
    (2, 's') => Header { ..header, interface: text }
    (3, 's') => Header { ..header, member: text }
    (4, 's') => Header { ..header, error_name: text }
    (6, 's') => Header { ..header, destination: text }
    (7, 's') => Header { ..header, sender: text }
    (8, 'g') => Header { ..header, signature: text }
    else => none
  }
}

pub spec fn is_valid(header: Header) -> Bool {
  header.has_required_fields()
    and header.serial != 0
    and header.reply_serial != 0
    and (if header.path is some(path) { spelling.is_object_path(path) })
    and (if header.interface is some(name) { spelling.is_interface_name(name) })
    and (if header.member is some(name) { spelling.is_member_name(name) })
    and (if header.error_name is some(name) { spelling.is_interface_name(name) })
    and (if header.destination is some(name) { spelling.is_bus_name(name) })
    and (if header.sender is some(name) { spelling.is_bus_name(name) })
    and header.path != "/org/freedesktop/DBus/Local"
    and header.interface != "org.freedesktop.DBus.Local"
}
