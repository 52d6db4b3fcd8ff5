import codec
import ./value { Value, Variant }

// Spaces and line breaks may set the parts of a message apart.
pub fn hex(digits: Str) -> List<u8> {
  codec.from_hex(digits.words().list().join("")) else panic("a test's sample isn't hex")
}

pub fn variant(letters: [u8], descendants: u32) -> Value {
  :variant(Variant { signature: letters, descendants })
}
