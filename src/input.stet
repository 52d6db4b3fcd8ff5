// Reads numbers and texts from a message's bytes, and checks the padding between them.

must not panic

import ./refusal { Reason, Refusal }
import ./signature
import ./standard/grammar
import ./standard/layout { FoundNumber, FoundText, Source }
import ./standard/spelling
import ./text
import ./wire { Alignment, ByteOrder, Offset, max_array_size, max_message_size }

// `bytes` begins where the message does, and ends with the innermost array that's being read, so an
// element can't reach past its array. `if_short` is the reason to give when one tries.
pub type Input {
  pub readonly bytes: [u8],
  pub readonly at: Offset,
  pub readonly order: ByteOrder,
  if_short: Reason,
} where at <= bytes.size <= max_message_size

pub fn Input.new(message: [u8], order: ByteOrder) -> Input {
  require message.size <= max_message_size

  Input { bytes: message, at: 0, order, if_short: :truncated }
}

pub fn Input.is_done(self) -> Bool { @at == @bytes.size }

// Whether this is the same input as `before`, and has moved on by at least `count` bytes.
pub spec fn Input.is_past(self, before: Input, count: Int) -> Bool {
  @bytes == before.bytes and @order == before.order and @at >= before.at + count
}

pub spec fn Input.source(self) -> Source { Source { bytes: @bytes, order: @order } }

// What the standard says comes next.
pub spec fn Input.next_number(self, width: Int) -> FoundNumber? { @source().number_at(@at, width) }
pub spec fn Input.next_text(self, width: Int) -> FoundText? { @source().text_at(@at, width) }

pub inline fn Input.align(edit self, alignment: Alignment) fails Refusal {
  claim @source().after_padding(old @at, alignment) == if succeeds { @at } else { none }

  _ = @advance(alignment, 0)
}

// Passes any padding and then `size` bytes, and returns where those bytes start.
inline fn Input.advance(edit self, alignment: Alignment, size: Size) -> Offset fails Refusal {
  spec padded = (old self).source().after_padding(old @at, alignment)

  claim succeeds == (padded is some(first) and first + size <= @bytes.size)
  claim if succeeds { padded == result and @at == result + size }

  start = wire.aligned(@at, alignment)
  if start + size > @bytes.size { fail @if_short.at_offset(@at) }
  for i in @at..start {
    if @bytes[i] != 0 { fail Reason.bad_padding.at_offset(i) }
  }

  @at = start + size
  start
}

pub inline fn Input.byte(edit self) -> u8 fails Refusal {
  claim (old self).next_number(1)
    == if succeeds { FoundNumber { number: Int(result), end: @at } } else { none }

  start = @advance(1, 1)
  @bytes[start]
}

pub inline fn Input.uint16(edit self) -> u16 fails Refusal {
  claim (old self).next_number(2)
    == if succeeds { FoundNumber { number: Int(result), end: @at } } else { none }

  start = @advance(2, 2)
  @order.load16(@bytes, start)
}

pub inline fn Input.uint32(edit self) -> u32 fails Refusal {
  claim (old self).next_number(4)
    == if succeeds { FoundNumber { number: Int(result), end: @at } } else { none }

  start = @advance(4, 4)
  @order.load32(@bytes, start)
}

pub inline fn Input.uint64(edit self) -> u64 fails Refusal {
  claim (old self).next_number(8)
    == if succeeds { FoundNumber { number: Int(result), end: @at } } else { none }

  start = @advance(8, 8)
  @order.load64(@bytes, start)
}

pub inline fn Input.boolean(edit self) -> Bool fails Refusal {
  number = @uint32()
  if number > 1 { fail Reason.bad_boolean.at_offset(@at - 4) }
  number == 1
}

// Reads an index into the `count` descriptors that came with the message.
pub inline fn Input.descriptor(edit self, count: u32) -> u32 fails Refusal {
  index = @uint32()
  if index >= count { fail Reason.missing_descriptor.at_offset(@at - 4) }
  index
}

pub fn Input.string(edit self) -> [u8] fails Refusal {
  claim succeeds == ((old self).next_text(4) is some(next) and spelling.is_string(next.content))
  claim if succeeds {
    (old self).next_text(4) == FoundText { content: result, end: @at }
  }

  claim if succeeds { @is_past(old self, 1) and text.is_string(result) }

  start = wire.aligned(@at, 4)
  content = @unchecked_string()
  if not text.is_string(content) { fail Reason.bad_string.at_offset(start) }
  content
}

pub fn Input.object_path(edit self) -> [u8] fails Refusal {
  claim succeeds
    == ((old self).next_text(4) is some(next) and spelling.is_object_path(next.content))
  claim if succeeds {
    (old self).next_text(4) == FoundText { content: result, end: @at }
  }

  claim if succeeds { @is_past(old self, 1) }

  start = wire.aligned(@at, 4)
  content = @unchecked_string()
  if not text.is_object_path(content) { fail Reason.bad_object_path.at_offset(start) }
  content
}

pub fn Input.signature(edit self) -> [u8] fails Refusal {
  claim succeeds
    == ((old self).next_text(1) is some(next) and grammar.types_of(next.content) is not none)
  claim if succeeds {
    (old self).next_text(1) == FoundText { content: result, end: @at }
  }

  claim if succeeds { @is_past(old self, 1) }

  start = @at
  content = @unchecked_signature()
  _ = signature.parse(content) catch reason { fail reason.at_offset(start) }
  content
}

// These two check a text's length and its terminator, and leave its content to the caller.
pub inline fn Input.unchecked_string(edit self) -> [u8] fails Refusal {
  claim (old self).next_text(4)
    == if succeeds { FoundText { content: result, end: @at } } else { none }

  size = @uint32()
  @terminated(size)
}

pub inline fn Input.unchecked_signature(edit self) -> [u8] fails Refusal {
  claim (old self).next_text(1)
    == if succeeds { FoundText { content: result, end: @at } } else { none }

  size = @byte()
  @terminated(size)
}

inline fn Input.terminated(edit self, size: u32) -> [u8] fails Refusal {
  start = @advance(1, Int(size) + 1)
  end = start + size
  if @bytes[end] != 0 { fail Reason.unterminated_text.at_offset(end) }
  @bytes[start..end]
}

// Passes a whole array, and returns an input that has just its elements left to read. The padding
// before the first element isn't counted in the length, and is there even if the array is empty.
pub fn Input.array(edit self, element: Alignment) -> Input fails Refusal {
  claim if succeeds {
    @is_past(old self, 4) and result.source() == @source().up_to(@at)
  }

  claim @source().array_at(old @at, element) == if succeeds { (result.at, @at) } else { none }

  length = @uint32()
  if length > max_array_size { fail Reason.array_too_long.at_offset(@at - 4) }
  start = @advance(element, length)
  Input { bytes: @bytes[..@at], at: start, order: @order, if_short: :bad_array_length }
}
