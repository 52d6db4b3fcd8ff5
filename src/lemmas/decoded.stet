// Whatever the layout finds in some bytes has the shape that its types call for, and is written as
// those same bytes.

import ../signature { Code, Type }
import ../standard/assembly
import ../standard/framing { Contents }
import ../standard/grammar
import ../standard/layout { Scope, Source, alignment_of }
import ../standard/marshaling { elements_bytes, fields_bytes, value_bytes }
import ../standard/shape
import ../value { has_nan }
import ./values_read_back { reversed_digits }

pub proof fn message(bytes: [u8], supplied_descriptors: Int, max_values: Int) {
  claim if framing.contents_of(bytes, supplied_descriptors, max_values)
      is some(Contents { header, values }) {
    shape.is_body(values, header.signature, header.descriptor_count)
      and (has_nan(values) or assembly.has_body(bytes, header, values))
  }

  if bytes.size > 0 and framing.order_of(bytes[0]) is some(order) {
    source = Source { bytes, order }
    body_start(source, supplied_descriptors, max_values)
    if framing.header_of(source, supplied_descriptors, max_values) is some((header, start))
        and grammar.types_of(header.signature) is some(types) {
      fields(source, start, types, 0, types.size, Scope {
        descriptors: header.descriptor_count,
        room: 64,
      })
    }
  }
}

// The header ends where the body's declared size says that it does.
pub proof fn body_start(source: Source, descriptors: Int, max_values: Int) {
  require source.bytes.size > 0, framing.order_of(source.bytes[0]) == source.order
  claim if framing.size_of(source.bytes) is some(size)
      and framing.header_of(source, descriptors, max_values) is some((header, start)) {
    header.order == source.order
      and 0 <= start <= source.bytes.size
      and source.number_at(4, 4)?.number == size - start
  }
}

proof fn value(source: Source, at: Int, types: [Type], index: Int, scope: Scope) {
  decreases (scope.room, 0, 0)
  claim if source.value_at(at, types, index, scope) is some(found) {
    shape.is_value(found.values, types, index, scope)
      and (has_nan(found.values)
        or is_between(
          source,
          at,
          found.end,
          value_bytes(source.order, at, found.values, types, index),
        ))
  }

  if types.get(index) is some(node) { basic(source, at, node.code, scope.descriptors) }
  if scope.room > 0 and types.get(index) is some(node) {
    if node.code is :variant
        and source.text_at(at, 1) is some(letters)
        and grammar.single_type_of(letters.content) is some(inner) {
      text(source, at, 1)
      value(source, letters.end, inner, 0, scope.inner())
    }

    if node.code is :array
        and types.get(index + 1) is some(element)
        and source.array_at(at, alignment_of(element.code)) is some((first, end)) {
      array(source, at, alignment_of(element.code))
      elements(source.up_to(end), first, types, index + 1, scope.inner())
    }

    if node.code is :structure | :dict_entry and source.after_padding(at, 8) is some(start) {
      zeros(source, at, 8)
      fields(source, start, types, index + 1, node.end, scope.inner())
    }
  }
}

proof fn elements(source: Source, at: Int, types: [Type], element: Int, scope: Scope) {
  require 0 <= at <= source.bytes.size
  decreases (scope.room, 1, source.bytes.size - at)
  claim if source.elements_at(at, types, element, scope) is some(found) {
    shape.are_elements(found.values, types, element, scope)
      and (has_nan(found.values)
        or is_between(
          source,
          at,
          found.end,
          elements_bytes(source.order, at, found.values, types, element),
        ))
  }

  if source.value_at(at, types, element, scope) is some(first) {
    value(source, at, types, element, scope)
    elements(source, first.end, types, element, scope)
  }
}

proof fn fields(source: Source, at: Int, types: [Type], index: Int, end: Int, scope: Scope) {
  require 0 <= at <= source.bytes.size
  decreases (scope.room, 1, source.bytes.size - at)
  claim if source.fields_at(at, types, index, end, scope) is some(found) {
    shape.are_fields(found.values, types, index, end, scope)
      and (has_nan(found.values)
        or is_between(
          source,
          at,
          found.end,
          fields_bytes(source.order, at, found.values, types, index),
        ))
  }

  if source.value_at(at, types, index, scope) is some(first) {
    value(source, at, types, index, scope)
    fields(source, first.end, types, types[index].end, end, scope)
  }
}

proof fn basic(source: Source, at: Int, code: Code, descriptors: Int) {
  claim if source.basic_at(at, code, descriptors) is some(found) and not has_nan(found.values) {
    is_between(source, at, found.end, marshaling.basic_bytes(source.order, at, found.values[0]))
  }

  text(source, at, alignment_of(code))  // A basic value is either a text or a number.
  number(source, at, alignment_of(code))
}

proof fn array(source: Source, at: Int, alignment: Int) {
  require alignment > 0
  claim if source.array_at(at, alignment) is some((first, end)) {
    is_between(source, at, first, marshaling.array_start(source.order, at, alignment, end - first))
  }

  number(source, at, 4)
}

proof fn text(source: Source, at: Int, width: Int) {
  require width > 0
  claim if source.text_at(at, width) is some(found) {
    is_between(source, at, found.end, marshaling.text_bytes(source.order, at, width, found.content))
  }

  number(source, at, width)
}

proof fn number(source: Source, at: Int, width: Int) {
  require width > 0
  claim if source.number_at(at, width) is some(found) {
    is_between(
      source,
      at,
      found.end,
      marshaling.number_bytes(source.order, at, width, found.number),
    )
  }

  if source.number_at(at, width) is some(found) {
    digits = source.bytes[found.end - width..found.end]
    digits_are_unique(digits)
    reversed_digits(digits.reversed())
  }
}

proof fn digits_are_unique(digits: [u8]) {
  claim big_endian_bytes(big_endian(digits), digits.size) == digits

  if digits.size > 0 { digits_are_unique(digits[..digits.size - 1]) }
}

proof fn zeros(source: Source, at: Int, alignment: Int) {
  require alignment > 0
  claim if source.after_padding(at, alignment) is some(end) {
    is_between(source, at, end, marshaling.padding(at, alignment))
  }
}

spec fn is_between(source: Source, at: Int, end: Int, written: [u8]?) -> Bool {
  0 <= at <= end <= source.bytes.size and written == source.bytes[at..end]
}
