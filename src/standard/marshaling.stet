// The D-Bus standard's rules for which bytes stand for some values. The values are taken to have
// the shape of their types. `at` is how many bytes come before, and none means that an array is too
// long.

import ../signature { Type }
import ../value { Value }
import ../wire { ByteOrder }
import ./grammar
import ./layout { alignment_of, padding_size }
import ./shape { first_size }

pub spec fn value_bytes(
  order: ByteOrder,
  at: Int,
  values: [Value],
  types: [Type],
  index: Int,
) -> [u8]? {
  decreases (values.size, 0)

  match try values.first() {
    :bytes(content) => array_bytes(order, at, 1, content)
    :array(_) => {
      alignment = alignment_of((try types.get(index + 1)).code)
      elements =
        try elements_bytes(order, first_element(at, alignment), values[1..], types, index + 1)
      array_bytes(order, at, alignment, elements)
    }
    :structure(_) | :dict_entry(_) => {
      gap = padding(at, 8)
      joined(gap, fields_bytes(order, at + gap.size, values[1..], types, index + 1))
    }
    :variant(variant) => {
      letters = text_bytes(order, at, 1, variant.signature)
      inner = try grammar.single_type_of(variant.signature)
      joined(letters, value_bytes(order, at + letters.size, values[1..], inner, 0))
    }
    else => basic_bytes(order, at, values[0])
  }
}

pub spec fn basic_bytes(order: ByteOrder, at: Int, value: Value) -> [u8] {
  opaque

  width = alignment_of(shape.code_of(value))
  match value {
    :string(text) | :object_path(text) | :signature(text) => text_bytes(order, at, width, text)
    else => number_bytes(order, at, width, bits_of(value))
  }
}

pub spec fn bits_of(value: Value) -> Int {
  claim result >= 0

  match value {
    :byte(number) => Int(number)
    :boolean(is_true) => Int(is_true)
    :int16(number) => Int(u16.wrap(number))
    :uint16(number) => Int(number)
    :int32(number) => Int(u32.wrap(number))
    :uint32(number) | :descriptor(number) => Int(number)
    :int64(number) => Int(u64.wrap(number))
    :uint64(number) => Int(number)
    :float64(number) => Int(number.bits())
    else => 0
  }
}

pub spec fn elements_bytes(
  order: ByteOrder,
  at: Int,
  values: [Value],
  types: [Type],
  element: Int,
) -> [u8]? {
  decreases (values.size, 1)

  size = first_size(values) else return []
  first = try value_bytes(order, at, values[..size], types, element)
  joined(first, elements_bytes(order, at + first.size, values[size..], types, element))
}

pub spec fn fields_bytes(
  order: ByteOrder,
  at: Int,
  values: [Value],
  types: [Type],
  index: Int,
) -> [u8]? {
  decreases (values.size, 1)

  size = first_size(values) else return []
  first = try value_bytes(order, at, values[..size], types, index)
  next = (try types.get(index)).end
  joined(first, fields_bytes(order, at + first.size, values[size..], types, next))
}

pub spec fn joined(before: [u8], after: [u8]?) -> [u8]? { before + try after }

pub spec fn array_bytes(order: ByteOrder, at: Int, alignment: Int, elements: [u8]) -> [u8]? {
  require alignment > 0

  if elements.size > 1 << 26 { return none }
  array_start(order, at, alignment, elements.size) + elements
}

// What comes before an array's elements.
pub spec fn array_start(order: ByteOrder, at: Int, alignment: Int, length: Int) -> [u8] {
  require alignment > 0, length >= 0
  claim at + result.size == first_element(at, alignment)

  number = number_bytes(order, at, 4, length)
  number + padding(at + number.size, alignment)
}

pub spec fn first_element(at: Int, alignment: Int) -> Int {
  require alignment > 0

  after_length = at + padding_size(at, 4) + 4
  after_length + padding_size(after_length, alignment)
}

pub spec fn text_bytes(order: ByteOrder, at: Int, width: Int, text: [u8]) -> [u8] {
  require width > 0

  number_bytes(order, at, width, text.size) + text + [0]
}

pub spec fn number_bytes(order: ByteOrder, at: Int, width: Int, number: Int) -> [u8] {
  require width > 0, number >= 0

  padding(at, width) + digits(order, width, number)
}

// Nothing else depends on the byte order.
pub spec fn digits(order: ByteOrder, width: Int, number: Int) -> [u8] {
  opaque

  require width > 0, number >= 0
  claim result.size == width

  high_first = big_endian_bytes(number, width)
  if order is :big { high_first } else { high_first.reversed() }
}

pub spec fn padding(at: Int, alignment: Int) -> [u8] {
  require alignment > 0

  repeated_byte(0, padding_size(at, alignment))
}

// Whether there are such bytes, and a message has room for them.
pub spec fn fits(bytes: [u8]?) -> Bool { bytes is some(all) and all.size <= 1 << 27 }
