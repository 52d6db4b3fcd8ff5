// The D-Bus standard's rules for which values some bytes stand for.

import ../signature { Code, Type }
import ../value { Value, Variant }
import ../wire { ByteOrder }
import ./grammar
import ./spelling

// `bytes` begins where the message does, and ends where the innermost array does.
pub spec data Source { bytes: [u8], order: ByteOrder }

// Each of these is something that's in the bytes, and where it ends.
pub spec data Found { values: [Value], end: Int }
pub spec data FoundNumber { number: Int, end: Int }
pub spec data FoundText { content: [u8], end: Int }

// What a value may use: how many descriptors there are, and how many more containers may be opened.
pub spec data Scope { descriptors: Int, room: Int }

pub spec fn Scope.inner(self) -> Scope { Scope { ..self, room: @room - 1 } }

// The value of type `types[index]` that follows byte `at`, or none if it breaks a rule.
pub spec fn Source.value_at(self, at: Int, types: [Type], index: Int, scope: Scope) -> Found? {
  decreases (scope.room, 1, 0)
  claim if result is some(found) { 0 <= at < found.end <= @bytes.size and found.values.size > 0 }

  code = (try types.get(index)).code
  if grammar.is_container(code) {
    @container_at(at, types, index, scope)
  } else {
    @basic_at(at, code, scope.descriptors)
  }
}

pub spec fn Source.basic_at(self, at: Int, code: Code, descriptors: Int) -> Found? {
  opaque

  claim if result is some(found) {
    0 <= at < found.end <= @bytes.size and found.values.size == 1
  }

  if code is :string | :object_path | :signature {
    text = try @text_at(at, alignment_of(code))
    Found { values: [try text_value(code, text.content)], end: text.end }
  } else {
    found = try @number_at(at, alignment_of(code))
    Found { values: [try number_value(code, found.number, descriptors)], end: found.end }
  }
}

pub spec fn text_value(code: Code, content: [u8]) -> Value? {
  if content.size >= 1 << 32 { return none }
  match code {
    :string if spelling.is_string(content) => :string(content)
    :object_path if spelling.is_object_path(content) => :object_path(content)
    :signature if grammar.types_of(content) is not none => :signature(content)
    else => none
  }
}

pub spec fn number_value(code: Code, number: Int, descriptors: Int) -> Value? {
  match code {
    :byte => :byte(try u8.of(number))
    :boolean if number is 0 | 1 => :boolean(number == 1)
    :int16 => :int16(i16.wrap(try u16.of(number)))
    :uint16 => :uint16(try u16.of(number))
    :int32 => :int32(i32.wrap(try u32.of(number)))
    :uint32 => :uint32(try u32.of(number))
    :int64 => :int64(Int.wrap(try u64.of(number)))
    :uint64 => :uint64(try u64.of(number))
    :float64 => :float64(F64.from_bits(try u64.of(number)))
    :descriptor if number < descriptors => :descriptor(try u32.of(number))
    else => none
  }
}

pub spec fn Source.container_at(self, at: Int, types: [Type], index: Int, scope: Scope) -> Found? {
  decreases (scope.room, 0, 0)
  claim if result is some(found) { 0 <= at < found.end <= @bytes.size and found.values.size > 0 }

  if scope.room <= 0 { return none }
  node = try types.get(index)
  match node.code {
    :variant => {
      letters = try @text_at(at, 1)
      inside =
        try @value_at(letters.end, try grammar.single_type_of(letters.content), 0, scope.inner())
      descendants = try u32.of(inside.values.size)
      joined([:variant(Variant { signature: letters.content, descendants })], inside)
    }
    :array => {
      element = (try types.get(index + 1)).code
      (first, end) = try @array_at(at, alignment_of(element))
      if element is :byte { return Found { values: [:bytes(@bytes[first..end])], end } }
      inside = try @up_to(end).elements_at(first, types, index + 1, scope.inner())
      joined([:array(try u32.of(inside.values.size))], inside)
    }
    else => {
      if node.end <= index + 1 { return none }
      inside = try @fields_at(try @after_padding(at, 8), types, index + 1, node.end, scope.inner())
      count = try u32.of(inside.values.size)
      joined([if node.code is :structure { :structure(count) } else { :dict_entry(count) }], inside)
    }
  }
}

// Whole elements, one after another, which have to end exactly where the bytes do.
pub spec fn Source.elements_at(self, at: Int, types: [Type], element: Int, scope: Scope) -> Found? {
  decreases (scope.room, 2, @bytes.size - at)
  claim if result is some(found) { found.end == @bytes.size }

  if at == @bytes.size { return Found { values: [], end: at } }
  first = try @value_at(at, types, element, scope)
  joined(first.values, @elements_at(first.end, types, element, scope))
}

// A value for each of the sibling types from `index` up to `end`.
pub spec fn Source.fields_at(
  self,
  at: Int,
  types: [Type],
  index: Int,
  end: Int,
  scope: Scope,
) -> Found? {
  decreases (scope.room, 2, @bytes.size - at)
  claim if result is some(found) {
    if index < end { at < found.end <= @bytes.size } else { found.end == at }
  }

  if index >= end { return Found { values: [], end: at } }
  next = (try types.get(index)).end
  first = try @value_at(at, types, index, scope)
  joined(first.values, @fields_at(first.end, types, next, end, scope))
}

pub spec fn joined(before: [Value], after: Found?) -> Found? {
  rest = try after
  Found { values: before + rest.values, end: rest.end }
}

// Where an array's elements start and end. Its length leaves out the padding before the first.
pub spec fn Source.array_at(self, at: Int, alignment: Int) -> (Int, Int)? {
  claim if result is some((first, end)) { 0 <= at and at + 4 <= first <= end <= @bytes.size }

  length = try @number_at(at, 4)
  first = try @after_padding(length.end, alignment)
  end = first + length.number
  if length.number <= 1 << 26 and end <= @bytes.size { (first, end) } else { none }
}

pub spec fn Source.up_to(self, end: Int) -> Source {
  require 0 <= end <= @bytes.size

  Source { ..self, bytes: @bytes[..end] }
}

// A length of `width` bytes, that many bytes, and a zero.
pub spec fn Source.text_at(self, at: Int, width: Int) -> FoundText? {
  claim if result is some(text) {
    0 <= at < text.end <= @bytes.size and text.content.size < 1 << 32
  }

  length = try @number_at(at, width)
  end = length.end + length.number
  if length.number >= 1 << 32 or @bytes.get(end) != 0 { return none }
  FoundText { content: @bytes[length.end..end], end: end + 1 }
}

// An unsigned number, which is aligned to its width. Nothing else depends on the byte order.
pub spec fn Source.number_at(self, at: Int, width: Int) -> FoundNumber? {
  opaque

  claim if result is some(found) {
    0 <= at < at + width <= found.end <= @bytes.size and found.number >= 0
  }

  start = try @after_padding(at, width)
  end = start + width
  if end > @bytes.size { return none }
  digits = @bytes[start..end]
  FoundNumber {
    number: if @order is :big { big_endian(digits) } else { little_endian(digits) },
    end,
  }
}

pub spec fn Source.after_padding(self, at: Int, alignment: Int) -> Int? {
  claim if result is some(start) { 0 <= at <= start <= @bytes.size }

  if at < 0 or alignment <= 0 { return none }
  start = at + padding_size(at, alignment)
  if start <= @bytes.size and every i in at..start { @bytes[i] == 0 } { start } else { none }
}

pub spec fn padding_size(at: Int, alignment: Int) -> Int {
  require alignment > 0
  claim 0 <= result < alignment

  (alignment - at % alignment) % alignment
}

// A number is as wide as its alignment, and so is a text's length.
pub spec fn alignment_of(code: Code) -> Int {
  match code {
    :byte | :signature | :variant => 1
    :int16 | :uint16 => 2
    :boolean | :int32 | :uint32 | :descriptor | :string | :object_path | :array => 4
    :int64 | :uint64 | :float64 | :structure | :dict_entry => 8
  }
}

// The values in a message's body, which has one for each type of the signature and nothing else.
pub spec fn Source.body_at(self, start: Int, letters: [u8], descriptors: Int) -> [Value]? {
  types = try grammar.types_of(letters)
  found = try @fields_at(start, types, 0, types.size, Scope { descriptors, room: 64 })
  if found.end == @bytes.size { found.values } else { none }
}
