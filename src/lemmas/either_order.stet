// Values take the same room in either byte order, and also when they're moved by a multiple of 8
// bytes. So what fits in one order or place fits in the other.

import ../header { Header }
import ../signature { Type }
import ../standard/assembly { fields_up_to, message_bytes }
import ../standard/grammar
import ../standard/layout { alignment_of, padding_size }
import ../standard/marshaling { elements_bytes, fields_bytes, first_element, value_bytes }
import ../standard/shape { first_size }
import ../value { Value }
import ../wire { ByteOrder }

pub proof fn message(header: Header, values: [Value]) {
  little = Header { ..header, order: :little }
  big = Header { ..header, order: :big }
  claim message_bytes(little, values)?.size == message_bytes(big, values)?.size

  header_fields(header, 9)
  if assembly.field_array(big) is some(array)
      and grammar.types_of(header.signature) is some(types) {
    fields(:big, 12 + array.size, 12 + array.size, values, types, 0)
  }
}

proof fn header_fields(header: Header, code: u8) {
  claim fields_up_to(Header { ..header, order: :little }, code).size
    == fields_up_to(Header { ..header, order: :big }, code).size

  if code > 0 { header_fields(header, code - 1) }
}

// The rest compare little-endian values at `home` with the same ones in `order` at `at`.
proof fn fields(order: ByteOrder, at: Int, home: Int, values: [Value], types: [Type], index: Int) {
  require at >= 0, home >= 0, at % 8 == home % 8
  decreases (values.size, 1)
  claim fields_bytes(:little, home, values, types, index)?.size
    == fields_bytes(order, at, values, types, index)?.size

  if first_size(values) is some(size) {
    value(order, at, home, values[..size], types, index)
    if value_bytes(order, at, values[..size], types, index) is some(first)
        and types.get(index) is some(node) {
      fields(order, at + first.size, home + first.size, values[size..], types, node.end)
    }
  }
}

proof fn elements(
  order: ByteOrder,
  at: Int,
  home: Int,
  values: [Value],
  types: [Type],
  element: Int,
) {
  require at >= 0, home >= 0, at % 8 == home % 8
  decreases (values.size, 1)
  claim elements_bytes(:little, home, values, types, element)?.size
    == elements_bytes(order, at, values, types, element)?.size

  if first_size(values) is some(size) {
    value(order, at, home, values[..size], types, element)
    if value_bytes(order, at, values[..size], types, element) is some(first) {
      elements(order, at + first.size, home + first.size, values[size..], types, element)
    }
  }
}

pub proof fn value(
  order: ByteOrder,
  at: Int,
  home: Int,
  values: [Value],
  types: [Type],
  index: Int,
) {
  require at >= 0, home >= 0, at % 8 == home % 8
  decreases (values.size, 0)
  claim value_bytes(:little, home, values, types, index)?.size
    == value_bytes(order, at, values, types, index)?.size

  same_padding(at, home, 4)

  if values is [:array(_), ..] and types.get(index + 1) is some(element) {
    alignment = alignment_of(element.code)
    same_padding(first_element(at, 1), first_element(home, 1), alignment)
    elements(
      order,
      first_element(at, alignment),
      first_element(home, alignment),
      values[1..],
      types,
      index + 1,
    )
  } else if values is [:variant(variant), ..]
      and grammar.single_type_of(variant.signature) is some(inner) {
    size = variant.signature.size + 2
    value(order, at + size, home + size, values[1..], inner, 0)
  } else if values.size > 0 {
    gap = padding_size(at, 8)
    fields(order, at + gap, home + gap, values[1..], types, index + 1)
  }
}

proof fn same_padding(at: Int, home: Int, alignment: Int) {
  require at >= 0, home >= 0, at % 8 == home % 8, alignment is 1 | 2 | 4 | 8
  claim padding_size(at, alignment) == padding_size(home, alignment)
}
