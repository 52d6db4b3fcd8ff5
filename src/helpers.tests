import codec
import ./value { Value, Variant }

// Spaces and line breaks may set the parts of a message apart.
pub fn hex(digits: Str) -> List<u8> {
  codec.from_hex(digits.words().list().join("")) else panic("a test's sample isn't hex")
}

pub fn variant(letters: [u8], descendants: u32) -> Value {
  :variant(Variant { signature: letters, descendants })
}

// A value inside `count` nested variants. `letters` is its type.
pub fn in_variants(count: Size, letters: [u8], value: [Value]) -> List<Value> {
  var values = List<Value>()
  for inner in reverse 0..count {
    values.push(variant(if inner > 0 { "v" } else { letters }, u32(inner + value.size)))
  }

  values.extend(value)
  values
}
