// What a daemon can count on, in terms of the calls that it makes.

import ./buswire { decode }
import ./src/standard/grammar
import ./src/standard/shape
import ./src/standard/layout { Scope }
import ./src/signature { Type }
import ./src/value { Value }

// hosts/c/power.c indexes its descriptors by such a message's first value, with no test.
pub proof fn a_descriptor_argument_can_be_used(bytes: [u8], supplied: u32, max_values: u32) {
  claim if decode(bytes, supplied, max_values) returns message and message.header.signature == "h" {
    message.values is [:descriptor(index)] and index < supplied
  }

  prove grammar.types_of("h") == [Type { code: :descriptor, end: 1 }]
}

// It also steps through a dictionary's entries, and takes each key and value by its position.
pub proof fn a_dictionary_can_be_walked(bytes: [u8], supplied: u32, max_values: u32) {
  claim if decode(bytes, supplied, max_values) returns message
      and message.header.signature == `a{sv}` {
    message.values is [:array(count), ..]
      and count == message.values.size - 1
      and are_entries(message.values[1..])
  }

  prove grammar.types_of(`a{sv}`) == dictionary_types()

  if decode(bytes, supplied, max_values) returns message and message.values.size > 0 {
    entries_can_be_walked(message.values[1..], Scope {
      descriptors: message.header.descriptor_count,
      room: 63,
    })
  }
}

spec fn are_entries(values: [Value]) -> Bool {
  decreases values.size

  [:dict_entry(count), :string(_), :variant(_), inner, ..] = values else return values.size == 0
  count == 3 + inner.descendants() and count < values.size and are_entries(values[1 + count..])
}

spec fn dictionary_types() -> [Type] {
  [
    Type { code: :array, end: 4 },
    Type { code: :dict_entry, end: 4 },
    Type { code: :string, end: 3 },
    Type { code: :variant, end: 4 },
  ]
}

proof fn entries_can_be_walked(values: [Value], scope: Scope) {
  decreases values.size
  claim if shape.are_elements(values, dictionary_types(), 1, scope) { are_entries(values) }

  if shape.first_size(values) is some(size) { entries_can_be_walked(values[size..], scope) }
}
