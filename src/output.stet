// Writes numbers and texts with their padding, and keeps a message within the format's sizes.

must not panic

import ./refusal { Reason, Refusal }
import ./standard/marshaling { array_start, digits, fits, number_bytes, padding, text_bytes }
import ./wire { Alignment, ByteOrder, Offset, max_array_size, max_message_size }

pub type Output { pub readonly bytes: List<u8>, pub readonly order: ByteOrder }
  where bytes.size <= max_message_size

// Most messages fit in this, and so take one allocation.
const usual_size = 256

pub fn Output.new(order: ByteOrder) -> Output {
  var bytes = List<u8>()
  bytes.reserve(usual_size)
  Output { bytes, order }
}

pub fn Output.into_bytes(take self) -> List<u8> { @bytes }

// What each write promises: it succeeds just if there's room for `added`, and then it adds that.
pub spec fn Output.has_added(self, before: Output, added: [u8], has_succeeded: Bool) -> Bool {
  all = before.bytes + added
  has_succeeded == fits(all) and if has_succeeded { @bytes == all and @order == before.order }
}

pub inline fn Output.align(edit self, alignment: Alignment) fails Refusal { @put(alignment, []) }

// The size is checked first, since many values can point at the same large block of bytes.
pub inline fn Output.put(edit self, alignment: Alignment, content: [u8]) fails Refusal {
  claim @has_added(old self, padding(old @bytes.size, alignment) + content, succeeds)

  start = wire.aligned(@bytes.size, alignment)
  if start + content.size > max_message_size { fail Reason.message_too_long.at_offset(start) }

  @bytes.grow_to(start, 0)
  @bytes.extend(content)
}

pub inline fn Output.byte(edit self, number: u8) fails Refusal {
  claim @has_added(old self, number_bytes(@order, old @bytes.size, 1, Int(number)), succeeds)

  @put(1, [number])
}

pub inline fn Output.uint16(edit self, number: u16) fails Refusal {
  claim @has_added(old self, number_bytes(@order, old @bytes.size, 2, Int(number)), succeeds)

  @put(2, @order.bytes16(number))
}

pub inline fn Output.uint32(edit self, number: u32) fails Refusal {
  claim @has_added(old self, number_bytes(@order, old @bytes.size, 4, Int(number)), succeeds)

  @put(4, @order.bytes32(number))
}

pub inline fn Output.uint64(edit self, number: u64) fails Refusal {
  claim @has_added(old self, number_bytes(@order, old @bytes.size, 8, Int(number)), succeeds)

  @put(8, @order.bytes64(number))
}

// These two write a text's length and its terminator. The caller has checked its content.
pub fn Output.string(edit self, content: [u8]) fails Refusal {
  claim @bytes.size >= old @bytes.size
  claim @has_added(old self, text_bytes(@order, old @bytes.size, 4, content), succeeds)

  @uint32(u32.of(content.size) else fail Reason.message_too_long.at_offset(@bytes.size))
  @put(1, content)
  @byte(0)
}

pub fn Output.signature(edit self, letters: [u8]) fails Refusal {
  require letters.size <= 255
  claim @bytes.size >= old @bytes.size
  claim @has_added(old self, text_bytes(@order, old @bytes.size, 1, letters), succeeds)

  @byte(u8(letters.size))
  @put(1, letters)
  @byte(0)
}

// An array whose length isn't known yet.
pub type OpenArray { pub readonly length_at: Offset, pub readonly start: Offset }
  where length_at + 4 <= start

pub fn Output.open_array(edit self, element: Alignment) -> OpenArray fails Refusal {
  claim if succeeds { old @bytes.size < result.start == @bytes.size }
  claim if succeeds {
    result.length_at == old @bytes.size + padding(old @bytes.size, 4).size
  }

  claim @has_added(old self, array_start(@order, old @bytes.size, element, 0), succeeds)

  @uint32(0)
  length_at = @bytes.size - 4
  @align(element)
  OpenArray { length_at, start: @bytes.size }
}

pub fn Output.close_array(edit self, array: OpenArray) fails Refusal {
  require array.start <= @bytes.size
  claim @bytes.size == old @bytes.size

  length = @bytes.size - array.start
  if length > max_array_size { fail Reason.array_too_long.at_offset(array.length_at) }
  @fill_in(array.length_at, u32(length))
}

// Replaces a number that was written before it was known.
pub fn Output.fill_in(edit self, at: Offset, number: u32) {
  require at + 4 <= @bytes.size
  claim @bytes.size == old @bytes.size
  claim @bytes == (old @bytes)[..at] + digits(@order, 4, number) + (old @bytes)[at + 4..]

  @bytes[at..at + 4].copy_from(@order.bytes32(number))
}
