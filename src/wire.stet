// The limits, the alignment and the byte orders of the D-Bus wire format.

must not panic

import ./standard/marshaling

export const max_message_size = 1 << 27
export const max_array_size = 1 << 26

// How many containers, including variants, may be open at once.
export const max_nesting = 64

// A position in a message. Alignment is always measured from the message's first byte.
pub type Offset = Int where 0 <= it <= max_message_size
pub type Alignment = Int where it == 1 or it == 2 or it == 4 or it == 8
pub type Depth = Int where 0 <= it <= max_nesting

pub fn aligned(offset: Offset, alignment: Alignment) -> Offset {
  claim offset <= result < offset + alignment
  claim result % alignment == 0

  (offset + alignment - 1) & ~(alignment - 1)
}

pub table ByteOrder | mark: u8 {
  little            | 'l'
  big               | 'B'
}

pub fn ByteOrder.load16(self, bytes: [u8], at: Size) -> u16 {
  require at + 2 <= bytes.size

  if self is :little { bytes.load_le16(at) } else { bytes.load_be16(at) }
}

pub fn ByteOrder.load32(self, bytes: [u8], at: Size) -> u32 {
  require at + 4 <= bytes.size

  if self is :little { bytes.load_le32(at) } else { bytes.load_be32(at) }
}

pub fn ByteOrder.load64(self, bytes: [u8], at: Size) -> u64 {
  require at + 8 <= bytes.size

  if self is :little { bytes.load_le64(at) } else { bytes.load_be64(at) }
}

pub fn ByteOrder.bytes16(self, number: u16) -> [u8; 2] {
  claim @load16(result, 0) == number
  claim result == marshaling.digits(self, 2, Int(number))

  if self is :little { number.le_bytes() } else { number.be_bytes() }
}

pub fn ByteOrder.bytes32(self, number: u32) -> [u8; 4] {
  claim @load32(result, 0) == number
  claim result == marshaling.digits(self, 4, Int(number))

  if self is :little { number.le_bytes() } else { number.be_bytes() }
}

pub fn ByteOrder.bytes64(self, number: u64) -> [u8; 8] {
  claim @load64(result, 0) == number
  claim result == marshaling.digits(self, 8, Int(number))

  if self is :little { number.le_bytes() } else { number.be_bytes() }
}
