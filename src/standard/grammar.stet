// The D-Bus standard's rules for type signatures.

import ../signature { Code, Type }

// The flat tree of a signature's types, or none if it's malformed.
pub spec fn types_of(letters: [u8]) -> [Type]? {
  opaque

  if letters.size > 255 { return none }
  types_from(letters, 0, 0)
}

// The same for a variant's signature, which is exactly one complete type.
pub spec fn single_type_of(letters: [u8]) -> [Type]? {
  types = try types_of(letters)
  if types.size > 0 and types[0].end == types.size { types } else { none }
}

// The nodes of some types, and where their letters end.
pub spec data Parsed { types: [Type], end: Int }

// In these, `at` is a position in the letters, and `index` is how many nodes come before it.
pub spec fn types_from(letters: [u8], at: Int, index: Int) -> [Type]? {
  decreases letters.size - at

  if at >= letters.size { return [] }
  first = try type_at(letters, at, index, 0, 0, false)
  first.types + try types_from(letters, first.end, index + first.types.size)
}

// One complete type, which is inside so many arrays and structures.
pub spec fn type_at(
  letters: [u8],
  at: Int,
  index: Int,
  arrays: Int,
  structures: Int,
  is_element: Bool,
) -> Parsed? {
  decreases (letters.size - at, 0)
  claim if result is some(parsed) { at < parsed.end <= letters.size and parsed.types.size > 0 }

  code = try code_of(try letters.get(at))
  inside = match code {
    :array => {
      if arrays >= 32 { return none }
      try type_at(letters, at + 1, index + 1, arrays + 1, structures, true)
    }
    :structure => {
      if structures >= 32 { return none }
      try fields_at(letters, at + 1, index + 1, arrays, structures + 1)
    }
    :dict_entry => {
      key = try type_at(letters, at + 1, index + 1, arrays, structures, false)
      value = try type_at(letters, key.end, index + 1 + key.types.size, arrays, structures, false)
      if not is_element or is_container(key.types[0].code) or letters.get(value.end) != '}' {
        return none
      }

      Parsed { types: key.types + value.types, end: value.end + 1 }
    }
    else => Parsed { types: [], end: at + 1 }
  }

  node = Type { code, end: try u8.of(index + 1 + inside.types.size) }
  Parsed { types: [node] + inside.types, end: inside.end }
}

// One or more types, and then a closing parenthesis.
pub spec fn fields_at(letters: [u8], at: Int, index: Int, arrays: Int, structures: Int) -> Parsed? {
  decreases (letters.size - at, 1)
  claim if result is some(parsed) { at < parsed.end <= letters.size and parsed.types.size > 0 }

  first = try type_at(letters, at, index, arrays, structures, false)
  if letters.get(first.end) == ')' { return Parsed { types: first.types, end: first.end + 1 } }
  joined(first.types, fields_at(letters, first.end, index + first.types.size, arrays, structures))
}

pub spec fn joined(before: [Type], after: Parsed?) -> Parsed? {
  rest = try after
  Parsed { types: before + rest.types, end: rest.end }
}

pub spec fn code_of(letter: u8) -> Code? {
  match letter {
    'y' => :byte
    'b' => :boolean
    'n' => :int16
    'q' => :uint16
    'i' => :int32
    'u' => :uint32
    'x' => :int64
    't' => :uint64
    'd' => :float64
    'h' => :descriptor
    's' => :string
    'o' => :object_path
    'g' => :signature
    'v' => :variant
    'a' => :array
    '(' => :structure
    '{' => :dict_entry
    else => none
  }
}

pub spec fn is_container(code: Code) -> Bool {
  code is :array | :structure | :dict_entry | :variant
}
