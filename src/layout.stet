// The D-Bus standard's rules for padding, lengths and nesting, for claims. None of this is built.

import ./signature { Type }
import ./wire { Alignment, ByteOrder }

// Whether the message's body is one value for each type of the signature, with nothing left over.
pub spec fn has_body(message: [u8], order: ByteOrder, letters: [u8]) -> Bool {
  types = types_of(letters) else return false
  size = number_at(message, order, 4) else return false
  fields_end(message, order, types, 0, types.size, message.size - size, 64) == message.size
}

// Where a value that follows byte `at` ends, or none if it breaks a rule. `room` is how many more
// containers may be opened.
pub spec fn value_end(
  bytes: [u8],
  order: ByteOrder,
  types: [Type],
  index: Int,
  at: Int,
  room: Int,
) -> Int? {
  decreases (room, 0, 0)

  node = try types.get(index)
  start = try after_padding(bytes, at, node.code.alignment)
  if room <= 0 and not node.code.is_basic { return none }

  match node.code {
    :string | :object_path => text_end(bytes, start + 4, try number_at(bytes, order, start))
    :signature => text_end(bytes, start + 1, try bytes.get(start))
    :structure | :dict_entry =>
      fields_end(bytes, order, types, index + 1, node.end, start, room - 1)
    :variant => {
      content = try text_end(bytes, start + 1, try bytes.get(start))
      value_end(bytes, order, try types_of(bytes[start + 1..content - 1]), 0, content, room - 1)
    }
    :array => {
      length = try number_at(bytes, order, start)
      first = try after_padding(bytes, start + 4, (try types.get(index + 1)).code.alignment)
      end = first + length
      if length > 1 << 26 or end > bytes.size { return none }
      if types[index + 1].code is :byte
          or is_filled(bytes[..end], order, types, index + 1, first, room - 1) {
        end
      } else {
        none
      }
    }
    // The other types are as wide as their alignment.
    else => if start + node.code.alignment <= bytes.size {
      start + node.code.alignment
    } else {
      none
    }
  }
}

// Whether whole elements, one after another, end exactly where the bytes do.
pub spec fn is_filled(
  bytes: [u8],
  order: ByteOrder,
  types: [Type],
  element: Int,
  at: Int,
  room: Int,
) -> Bool {
  decreases (room, 1, bytes.size - at)

  if at >= bytes.size { return at == bytes.size }
  next = value_end(bytes, order, types, element, at, room) else return false
  next > at and is_filled(bytes, order, types, element, next, room)
}

// Where the values for the sibling types from `first` up to `end` finish.
pub spec fn fields_end(
  bytes: [u8],
  order: ByteOrder,
  types: [Type],
  first: Int,
  end: Int,
  at: Int,
  room: Int,
) -> Int? {
  decreases (room, 1, end - first)

  if first >= end { return at }
  next = (try types.get(first)).end
  if next <= first { return none }
  fields_end(
    bytes,
    order,
    types,
    next,
    end,
    try value_end(bytes, order, types, first, at, room),
    room,
  )
}

pub spec fn after_padding(bytes: [u8], at: Int, alignment: Alignment) -> Int? {
  claim if result is some(start) { 0 <= at <= start <= bytes.size }

  if at < 0 { return none }
  start = at + (alignment - at % alignment) % alignment
  if start <= bytes.size and every i in at..start { bytes[i] == 0 } { start } else { none }
}

pub spec fn text_end(bytes: [u8], start: Int, length: Int) -> Int? {
  if 0 <= start + length < bytes.size and bytes[start + length] == 0 {
    start + length + 1
  } else {
    none
  }
}

pub spec fn number_at(bytes: [u8], order: ByteOrder, at: Int) -> Int? {
  if at < 0 or at + 4 > bytes.size { return none }
  (a, b, c, d) = (Int(bytes[at]), Int(bytes[at + 1]), Int(bytes[at + 2]), Int(bytes[at + 3]))
  if order is :big {
    ((a * 256 + b) * 256 + c) * 256 + d
  } else {
    ((d * 256 + c) * 256 + b) * 256 + a
  }
}

pub spec fn types_of(letters: [u8]) -> [Type]? {
  if letters.size > 255 { return none }
  parsed = signature.parse(letters) catch _ { return none }
  parsed.types()
}
