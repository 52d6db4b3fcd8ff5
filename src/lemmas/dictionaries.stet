// The types of a dictionary of properties, and how its entries lie in a tree.

import ../signature { Type }
import ../standard/layout { Scope }
import ../standard/shape
import ../value { Value }

// What the grammar makes of "a{sv}", which is the signature of GetAll's reply.
pub spec fn dictionary_types() -> [Type] {
  [
    Type { code: :array, end: 4 },
    Type { code: :dict_entry, end: 4 },
    Type { code: :string, end: 3 },
    Type { code: :variant, end: 4 },
  ]
}

// And of "sa{sv}as", which is that of PropertiesChanged.
pub spec fn signal_types() -> [Type] {
  [
    Type { code: :string, end: 1 },
    Type { code: :array, end: 5 },
    Type { code: :dict_entry, end: 5 },
    Type { code: :string, end: 4 },
    Type { code: :variant, end: 5 },
    Type { code: :array, end: 7 },
    Type { code: :string, end: 7 },
  ]
}

// Whether each entry in turn has a string, a variant and one whole value, with no node left over.
pub spec fn are_entries(values: [Value]) -> Bool {
  decreases values.size

  [:dict_entry(count), :string(_), :variant(_), inner, ..] = values else return values.size == 0
  count == 3 + inner.descendants() and count < values.size and are_entries(values[1 + count..])
}

pub proof fn entries_can_be_walked(values: [Value], scope: Scope) {
  decreases values.size
  claim if shape.are_elements(values, dictionary_types(), 1, scope) { are_entries(values) }

  if shape.first_size(values) is some(size) { entries_can_be_walked(values[size..], scope) }
}
