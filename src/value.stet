// The flat tree of values that stands for a message's body.

must not panic

import ./standard/grammar
import ./standard/spelling

// One node of a flat tree. A container is followed by all that's inside it, at any depth, and holds
// the number of those descendants. So the array ["a", "b"] is array(2), string("a"), string("b").
pub type Value =
  | byte(u8)
  | boolean(Bool)
  | int16(i16)
  | uint16(u16)
  | int32(i32)
  | uint32(u32)
  | int64(Int)
  | uint64(u64)
  | float64(F64)
  // An index into the descriptors that travel with the message.
  | descriptor(u32)
  // Texts are bytes, so that bad UTF-8 from C gets a refusal, and doesn't stop the process.
  | string([u8])
  | object_path([u8])
  | signature([u8])
  // A whole array of bytes, "ay". It's always one node, however long it is.
  | bytes([u8])
  | array(u32)
  | structure(u32)
  | dict_entry(u32)
  | variant(Variant)

// The signature is that of the one value inside.
pub data Variant { signature: [u8], descendants: u32 }

// How many of the nodes after this one are inside it. Skip that many to reach its next sibling.
export fn Value.descendants(self) -> u32 {
  match self {
    :array(count) | :structure(count) | :dict_entry(count) => count
    :variant(variant) => variant.descendants
    else => 0
  }
}

// What C relies on to use a value without checking it again.
pub spec fn Value.is_safe(self, descriptor_count: Int) -> Bool {
  match self {
    :descriptor(index) => index < descriptor_count
    :string(content) => spelling.is_string(content)
    :object_path(path) => spelling.is_object_path(path)
    :signature(letters) => grammar.types_of(letters) is not none
    :variant(variant) => grammar.single_type_of(variant.signature) is not none
    else => true
  }
}

// Whether every value is safe, and no container reaches past its parent or the end of the list.
pub spec fn are_safe(values: [Value], descriptor_count: Int) -> Bool {
  every i in 0..values.size {
    last = i + values[i].descendants()
    values[i].is_safe(descriptor_count)
      and last < values.size
      and every j in i + 1..=last { j + values[j].descendants() <= last }
  }
}

// A NaN is the one value that has several encodings.
pub spec fn has_nan(values: [Value]) -> Bool {
  any value in values { value is :float64(number) and number.is_nan() }
}
