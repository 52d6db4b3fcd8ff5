// A message's bytes say just the header and the values that they were assembled from.

import ../header { Header }
import ../standard/assembly { field_bytes, field_value, fields_up_to }
import ../standard/framing { Contents, Progress }
import ../standard/grammar
import ../standard/layout { Scope, Source }
import ../standard/marshaling { basic_bytes, digits, padding, text_bytes }
import ../value { Value }
import ./values_read_back as reads_back { has, split }

pub proof fn message(header: Header, values: [Value], bytes: [u8], supplied: Int, max_values: Int) {
  require assembly.message_bytes(header, values) == bytes
  require supplied >= header.descriptor_count
  claim framing.valid_header_of(bytes, supplied, max_values) is some((found, _)) and found == header
  claim if max_values >= values.size {
    identical(framing.contents_of(bytes, supplied, max_values), Contents { header, values })
  }

  source = Source { bytes, order: header.order }
  if assembly.field_array(header) is some(array)
      and grammar.types_of(header.signature) is some(types) {
    start = 12 + array.size
    body = bytes[start..]
    fixed = assembly.fixed_part(header, body.size)
    split(source, 0, fixed + array, body)
    fixed_part(source, header, body.size)
    field_array(source, header, array, supplied, max_values)
    prove framing.size_of(bytes) == bytes.size
    prove framing.header_of(source, supplied, max_values) == (header, start)

    scope = Scope { descriptors: header.descriptor_count, room: 64 }
    reads_back.fields(source, start, values, types, 0, types.size, scope, body)
  }
}

proof fn fixed_part(source: Source, header: Header, body_size: Int) {
  require source.order == header.order, 0 <= body_size <= 1 << 27
  require has(source, 0, assembly.fixed_part(header, body_size))
  claim framing.order_of(source.bytes[0]) == header.order
  claim framing.kind_of(source.bytes[1]) == header.kind
  claim source.bytes[2] == header.flags, source.bytes[3] == 1
  claim source.number_at(4, 4)?.number == body_size
  claim source.number_at(8, 4)?.number == Int(header.serial)

  size = digits(header.order, 4, body_size)
  split(source, 0, source.bytes[..4] + size, digits(header.order, 4, header.serial))
  split(source, 0, source.bytes[..4], size)
}

proof fn field_array(source: Source, header: Header, written: [u8], supplied: Int, spare: Int) {
  content = fields_up_to(header, 9)
  end = 16 + content.size

  require source.order == header.order, header.signature.size <= 255
  require assembly.field_array(header) == written, has(source, 12, written)

  claim source.array_at(12, 8) == (16, end)
  claim source.after_padding(end, 8) == 12 + written.size
  claim framing.with_fields(source.up_to(end), progress(header, 0, spare), supplied) == header

  array = written[..end - 12]
  reads_back.array(source, 12, 8, content, array)
  fields(source.up_to(end), header, 9, supplied, spare)
}

proof fn fields(source: Source, header: Header, code: u8, supplied: Int, spare: Int) {
  require source.order == header.order, header.signature.size <= 255
  require has(source, 16, fields_up_to(header, code))
  claim framing.with_fields(source, progress(header, 0, spare), supplied)
    == framing.with_fields(source, progress(header, code, spare), supplied)

  if code > 0 {
    before = fields_up_to(header, code - 1)
    at = 16 + before.size
    fields(source, header, code - 1, supplied, spare)
    if field_value(header, code) is some(given) {
      field(source, at, header, code, given)
      prove framing.after_field(source, progress(header, code - 1, spare), supplied)
        == progress(header, code, spare)
    } else {
      prove progress(header, code - 1, spare) == progress(header, code, spare)
    }
  }
}

proof fn field(source: Source, at: Int, header: Header, code: u8, given: Value) {
  start = at + padding(at, 8).size
  written = field_bytes(source.order, at, code, given)

  require identical(field_value(header, code), given), header.signature.size <= 255
  require has(source, at, written)

  claim source.after_padding(at, 8) == start, source.bytes.get(start) == code
  claim framing.with_known_field(source, start + 1, code, header_up_to(header, code - 1))
    == (header_up_to(header, code), at + written.size)

  letters = text_bytes(source.order, start + 1, 1, [assembly.letter_of(given)])
  prove letters == [1, assembly.letter_of(given), 0]
  reads_back.text(source, start + 1, 1, [assembly.letter_of(given)])
  if given is :object_path(content) | :string(content) {
    reads_back.text(source, start + 4, 4, content)
  }

  if given is :signature(content) { reads_back.text(source, start + 4, 1, content) }
  if given is :uint32(number) { reads_back.number(source, start + 4, 4, number) }
}

// What's been read after the fields with codes up to this one.
spec fn progress(header: Header, code: u8, spare_values: Int) -> Progress {
  Progress {
    at: 16 + fields_up_to(header, code).size,
    header: header_up_to(header, code),
    codes: codes_up_to(header, code),
    spare_values,
  }
}

spec fn codes_up_to(header: Header, code: u8) -> [u8] {
  claim every seen in result { seen <= code }

  if code == 0 { return [] }
  before = codes_up_to(header, code - 1)
  if field_value(header, code) is none { before } else { before + [code] }
}

spec fn header_up_to(header: Header, code: Int) -> Header {
  Header {
    ..header,
    path: if code >= 1 { header.path } else { none },
    interface: if code >= 2 { header.interface } else { none },
    member: if code >= 3 { header.member } else { none },
    error_name: if code >= 4 { header.error_name } else { none },
    reply_serial: if code >= 5 { header.reply_serial } else { none },
    destination: if code >= 6 { header.destination } else { none },
    sender: if code >= 7 { header.sender } else { none },
    signature: if code >= 8 { header.signature } else { "" },
    descriptor_count: if code >= 9 { header.descriptor_count } else { 0 },
  }
}
