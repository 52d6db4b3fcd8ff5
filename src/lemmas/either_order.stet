// Values take the same room in either byte order, so what fits in one fits in the other.

import ../header { Header }
import ../signature { Type }
import ../standard/assembly { fields_up_to, message_bytes }
import ../standard/grammar
import ../standard/layout { alignment_of, padding_size }
import ../standard/marshaling { elements_bytes, fields_bytes, first_element, value_bytes }
import ../standard/shape { first_size }
import ../value { Value }

pub proof fn message(header: Header, values: [Value]) {
  little = Header { ..header, order: :little }
  big = Header { ..header, order: :big }
  claim message_bytes(little, values)?.size == message_bytes(big, values)?.size

  header_fields(header, 9)
  if assembly.field_array(big) is some(array)
      and grammar.types_of(header.signature) is some(types) {
    fields(12 + array.size, values, types, 0)
  }
}

proof fn header_fields(header: Header, code: u8) {
  claim fields_up_to(Header { ..header, order: :little }, code).size
    == fields_up_to(Header { ..header, order: :big }, code).size

  if code > 0 { header_fields(header, code - 1) }
}

proof fn fields(at: Int, values: [Value], types: [Type], index: Int) {
  decreases (values.size, 1)
  claim fields_bytes(:little, at, values, types, index)?.size
    == fields_bytes(:big, at, values, types, index)?.size

  if first_size(values) is some(size) {
    value(at, values[..size], types, index)
    if value_bytes(:big, at, values[..size], types, index) is some(first)
        and types.get(index) is some(node) {
      fields(at + first.size, values[size..], types, node.end)
    }
  }
}

proof fn elements(at: Int, values: [Value], types: [Type], element: Int) {
  decreases (values.size, 1)
  claim elements_bytes(:little, at, values, types, element)?.size
    == elements_bytes(:big, at, values, types, element)?.size

  if first_size(values) is some(size) {
    value(at, values[..size], types, element)
    if value_bytes(:big, at, values[..size], types, element) is some(first) {
      elements(at + first.size, values[size..], types, element)
    }
  }
}

proof fn value(at: Int, values: [Value], types: [Type], index: Int) {
  decreases (values.size, 0)
  claim value_bytes(:little, at, values, types, index)?.size
    == value_bytes(:big, at, values, types, index)?.size

  if values is [:array(_), ..] and types.get(index + 1) is some(element) {
    elements(first_element(at, alignment_of(element.code)), values[1..], types, index + 1)
  } else if values is [:variant(variant), ..]
      and grammar.single_type_of(variant.signature) is some(inner) {
    value(at + variant.signature.size + 2, values[1..], inner, 0)
  } else if values.size > 0 {
    fields(at + padding_size(at, 8), values[1..], types, index + 1)
  }
}
