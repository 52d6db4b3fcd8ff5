// Wherever some values' bytes are in a message, the layout finds those values.

import ../signature { Type }
import ../standard/grammar
import ../standard/layout { Found, FoundNumber, FoundText, Scope, Source, alignment_of }
import ../standard/marshaling {
  array_bytes, basic_bytes, elements_bytes, fields_bytes, first_element, number_bytes, padding,
  text_bytes, value_bytes,
}
import ../standard/shape
import ../value { Value }

pub proof fn fields(
  source: Source,
  at: Int,
  values: [Value],
  types: [Type],
  index: Int,
  end: Int,
  scope: Scope,
  written: [u8],
) {
  require shape.are_fields(values, types, index, end, scope)
  require fields_bytes(source.order, at, values, types, index) == written
  require has(source, at, written)
  decreases (values.size, 2)
  claim identical(source.fields_at(at, types, index, end, scope), Found {
    values,
    end: at + written.size,
  })

  if shape.first_size(values) is some(size)
      and value_bytes(source.order, at, values[..size], types, index) is some(first) {
    rest = written[first.size..]
    value(source, at, values[..size], types, index, scope, first)
    fields(source, at + first.size, values[size..], types, types[index].end, end, scope, rest)
  }
}

proof fn elements(
  source: Source,
  at: Int,
  values: [Value],
  types: [Type],
  element: Int,
  scope: Scope,
  written: [u8],
) {
  require shape.are_elements(values, types, element, scope)
  require elements_bytes(source.order, at, values, types, element) == written
  require has(source, at, written), at + written.size == source.bytes.size
  decreases (values.size, 2)
  claim identical(source.elements_at(at, types, element, scope), Found {
    values,
    end: at + written.size,
  })

  if shape.first_size(values) is some(size)
      and value_bytes(source.order, at, values[..size], types, element) is some(first) {
    rest = written[first.size..]
    value(source, at, values[..size], types, element, scope, first)
    elements(source, at + first.size, values[size..], types, element, scope, rest)
  }
}

proof fn value(
  source: Source,
  at: Int,
  values: [Value],
  types: [Type],
  index: Int,
  scope: Scope,
  written: [u8],
) {
  require shape.is_value(values, types, index, scope)
  require value_bytes(source.order, at, values, types, index) == written
  require has(source, at, written)
  decreases (values.size, 1)
  claim identical(source.value_at(at, types, index, scope), Found {
    values,
    end: at + written.size,
  })

  inside = values[1..]
  if values[0] is :bytes(content) {
    array(source, at, 1, content, written)
  } else if values[0] is :array(_) {
    alignment = alignment_of(types[index + 1].code)
    first = first_element(at, alignment)
    content = written[first - at..]
    array(source, at, alignment, content, written)
    elements(
      source.up_to(at + written.size),
      first,
      inside,
      types,
      index + 1,
      scope.inner(),
      content,
    )
  } else if values[0] is :variant(variant) {
    letters = text_bytes(source.order, at, 1, variant.signature)
    content = written[letters.size..]
    text(source, at, 1, variant.signature)
    if grammar.single_type_of(variant.signature) is some(inner) {
      value(source, at + letters.size, inside, inner, 0, scope.inner(), content)
    }
  } else if values[0] is :structure(_) | :dict_entry(_) {
    gap = padding(at, 8)
    content = written[gap.size..]
    fields(
      source,
      at + gap.size,
      inside,
      types,
      index + 1,
      types[index].end,
      scope.inner(),
      content,
    )
  } else {
    basic(source, at, values[0], scope.descriptors)
  }
}

proof fn basic(source: Source, at: Int, given: Value, descriptors: Int) {
  code = shape.code_of(given)
  written = basic_bytes(source.order, at, given)

  require not grammar.is_container(code), given.is_safe(descriptors), has(source, at, written)

  claim identical(source.basic_at(at, code, descriptors), Found {
    values: [given],
    end: at + written.size,
  })

  if given is :string(content) | :object_path(content) | :signature(content) {
    text(source, at, alignment_of(code), content)
  } else {
    number(source, at, alignment_of(code), marshaling.bits_of(given))
  }
}

pub proof fn array(source: Source, at: Int, alignment: Int, content: [u8], written: [u8]) {
  require alignment > 0, array_bytes(source.order, at, alignment, content) == written
  require has(source, at, written)
  claim source.array_at(at, alignment) == (first_element(at, alignment), at + written.size)
  claim has(source.up_to(at + written.size), first_element(at, alignment), content)

  number(source, at, 4, content.size)
}

pub proof fn text(source: Source, at: Int, width: Int, content: [u8]) {
  require width == 4 or (width == 1 and content.size <= 255)
  require has(source, at, text_bytes(source.order, at, width, content))
  claim source.text_at(at, width)
    == FoundText { content, end: at + text_bytes(source.order, at, width, content).size }

  number(source, at, width, content.size)
}

pub proof fn number(source: Source, at: Int, width: Int, given: Int) {
  require width > 0, 0 <= given < pow256(width)
  require has(source, at, number_bytes(source.order, at, width, given))
  claim source.number_at(at, width)
    == FoundNumber { number: given, end: at + padding(at, width).size + width }

  reversed_digits(big_endian_bytes(given, width))
}

pub proof fn reversed_digits(digits: [u8]) {
  claim little_endian(digits.reversed()) == big_endian(digits)

  if digits.size > 0 { reversed_digits(digits[..digits.size - 1]) }
}

pub proof fn split(source: Source, at: Int, first: [u8], second: [u8]) {
  require has(source, at, first + second)
  claim has(source, at, first), has(source, at + first.size, second)
}

// Whether these bytes are at that place, in a message that isn't too long.
pub spec fn has(source: Source, at: Int, written: [u8]) -> Bool {
  0 <= at
    and at + written.size <= source.bytes.size <= 1 << 27
    and source.bytes[at..at + written.size] == written
}
