// A dictionary that's made from bare values, and has the shape that a message needs, pairs each
// property with its value.

import ../description { Property }
import ../signature { Type }
import ../standard/answering
import ../standard/grammar
import ../standard/layout { Scope }
import ../standard/shape
import ../value { Value }
import ./dictionaries { dictionary_types, signal_types }

// Whether a reader finds each property's name in turn, with a variant of its declared type that
// holds the next of the bare values, and finds nothing else.
pub spec fn pairs_up(
  entries: [Value],
  properties: [Property],
  values: [Value],
  descriptors: Int,
) -> Bool {
  decreases properties.size

  property = properties.first() else return entries.size == 0 and values.size == 0
  [:dict_entry(count), :string(name), :variant(variant), ..] = entries else return false
  size = Int(variant.descendants)
  name == property.name
    and variant.signature == property.signature
    and count == 2 + size
    and size <= values.size
    and count < entries.size
    and identical(entries[3..3 + size], values[..size])
    and shape.has_type(values[..size], property.signature, Scope { descriptors, room: 61 })
    and pairs_up(entries[3 + size..], properties[1..], values[size..], descriptors)
}

pub proof fn reply(properties: [Property], values: [Value], descriptors: Int) {
  claim if answering.dictionary(properties, values) is some(tree)
      and shape.is_body(tree, `a{sv}`, descriptors) {
    pairs_up(tree[1..], properties, values, descriptors)
  }

  prove grammar.types_of(`a{sv}`) == dictionary_types()

  entries(properties, values, dictionary_types(), 1, descriptors)
}

pub proof fn changes(name: [u8], properties: [Property], values: [Value], descriptors: Int) {
  claim if answering.dictionary(properties, values) is some(tree)
      and shape.is_body([:string(name)] + tree + [:array(0)], `sa{sv}as`, descriptors) {
    pairs_up(tree[1..], properties, values, descriptors)
  }

  prove grammar.types_of(`sa{sv}as`) == signal_types()

  entries(properties, values, signal_types(), 2, descriptors)
}

// `types[entry]` is "{sv}".
proof fn entries(
  properties: [Property],
  values: [Value],
  types: [Type],
  entry: Int,
  descriptors: Int,
) {
  require 0 <= entry, entry + 3 <= types.size
  require types[entry].end == entry + 3, types[entry + 1].end == entry + 2
  decreases properties.size
  claim if answering.entries(properties, values) is some(all)
      and shape.are_elements(all, types, entry, Scope { descriptors, room: 63 }) {
    pairs_up(all, properties, values, descriptors)
  }

  if properties.size > 0 and shape.first_size(values) is some(size) {
    entries(properties[1..], values[size..], types, entry, descriptors)
  }
}
