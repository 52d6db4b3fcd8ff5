// Parses a type signature, such as "sa{sv}", into a flat tree of types.

must not panic

import ./refusal { Reason }
import ./standard/grammar
import ./wire { Alignment }

// These limits are the D-Bus standard's.
const max_size = 255
const max_nested_arrays = 32
const max_nested_structures = 32

// Only a basic type can be the key of a dictionary.
pub table Code | alignment: Alignment | is_basic: Bool {
  byte         | 1                    | true
  boolean      | 4                    | true
  int16        | 2                    | true
  uint16       | 2                    | true
  int32        | 4                    | true
  uint32       | 4                    | true
  int64        | 8                    | true
  uint64       | 8                    | true
  float64      | 8                    | true
  descriptor   | 4                    | true
  string       | 4                    | true
  object_path  | 4                    | true
  signature    | 1                    | true
  variant      | 1                    | false
  array        | 4                    | false
  structure    | 8                    | false
  dict_entry   | 8                    | false
}

table code_of(letter: u8) -> Code? {
  'y'  => :byte
  'b'  => :boolean
  'n'  => :int16
  'q'  => :uint16
  'i'  => :int32
  'u'  => :uint32
  'x'  => :int64
  't'  => :uint64
  'd'  => :float64
  'h'  => :descriptor
  's'  => :string
  'o'  => :object_path
  'g'  => :signature
  'v'  => :variant
  'a'  => :array
  '('  => :structure
  '{'  => :dict_entry
  else => none
}

// A node of the tree. Its element or its fields come straight after it, and `end` is the index of
// the first node after those. So an empty array is passed in one step, however long its type is.
pub data Type { code: Code, end: u8 }

// Whether a walk that starts at this node moves forward, and stays within the first `count` nodes.
pub spec fn is_linked(node: Type, index: Int, count: Int) -> Bool {
  index < node.end <= count
    and (node.code.is_basic or node.code is :variant or index + 1 < node.end)
}

pub spec fn is_tree(types: [Type]) -> Bool {
  every i in 0..types.size { is_linked(types[i], i, types.size) }
}

type Position = Int where 0 <= it <= max_size

// The nodes are in an array, so that a variant's signature costs no allocation.
pub type Signature { nodes: [Type; max_size], count: Position }
  claim every i in 0..@count { is_linked(@nodes[i], i, @count) }

pub fn Signature.types(self) -> [Type] {
  claim is_tree(result)

  @nodes[..@count]
}

// Parses any number of complete types, as a message's body has.
pub fn parse(text: [u8]) -> Signature fails Reason {
  claim if succeeds { text.size <= 255 }
  claim grammar.types_of(text) == if succeeds { result.types() } else { none }

  if text.size > max_size { fail :bad_signature }
  var parser = Parser {}
  while parser.at < text.size {
    spec rest = grammar.types_from(text, parser.at, parser.count)

    invariant grammar.types_from(text, 0, 0)
      == if rest is some(types) { parser.nodes[..parser.count] + types } else { none }

    parser.parse_type(text, Nesting {})
  }

  Signature { nodes: parser.nodes, count: parser.count }
}

// Parses exactly one complete type, as a variant has.
pub fn parse_single(text: [u8]) -> Signature fails Reason {
  claim if succeeds { text.size <= 255 and result.types().size > 0 }
  claim grammar.single_type_of(text) == if succeeds { result.types() } else { none }

  parsed = parse(text)
  if parsed.count == 0 or parsed.nodes[0].end != parsed.count { fail :bad_signature }
  parsed
}

type Parser {
  at: Position = 0,
  count: Position = 0,
  nodes: [Type; max_size] = [Type { code: :byte, end: 0 }; max_size],
}

// What surrounds the type that's being parsed.
type Nesting { arrays: u8 = 0, structures: u8 = 0, is_element: Bool = false }

fn Parser.parse_type(edit self, text: [u8], around: Nesting) fails Reason {
  spec expected =
    grammar.type_at(text, old @at, old @count, around.arrays, around.structures, around.is_element)

  require @count <= @at <= text.size <= max_size
  decreases text.size - @at
  claim succeeds == (expected is not none)
  claim if expected is some(parsed) {
    @at == parsed.end
      and @count == old @count + parsed.types.size
      and @nodes[old @count..@count] == parsed.types
  }

  claim if succeeds { old @at < @at <= text.size and old @count < @count <= @at }
  claim if succeeds {
    every i in old @count..@count { is_linked(@nodes[i], i, @count) }
  }

  claim if succeeds {
    every i in 0..old @count { @nodes[i] == (old @nodes)[i] }
  }

  if @at == text.size { fail :bad_signature }
  code = code_of(text[@at]) else fail :bad_signature
  index = @count
  @at += 1
  @count += 1

  in_field = Nesting { ..around, is_element: false }
  match code {
    :array => {
      if around.arrays >= max_nested_arrays { fail :too_deep }
      @parse_type(text, Nesting { ..around, arrays: around.arrays + 1, is_element: true })
    }
    :structure => {
      if around.structures >= max_nested_structures { fail :too_deep }
      spec fields = grammar.fields_at(text, @at, @count, around.arrays, around.structures + 1)
      loop {
        spec rest = grammar.fields_at(text, @at, @count, around.arrays, around.structures + 1)

        invariant fields == grammar.joined(@nodes[index + 1..@count], rest)
        invariant every i in index + 1..@count { is_linked(@nodes[i], i, @count) }

        @parse_type(text, Nesting { ..in_field, structures: around.structures + 1 })
        if text.get(@at) == ')' { break }
      }

      @at += 1
    }
    :dict_entry => {
      if not around.is_element { fail :bad_signature }
      @parse_type(text, in_field)
      if not @nodes[index + 1].code.is_basic { fail :bad_signature }
      @parse_type(text, in_field)
      if text.get(@at) != '}' { fail :bad_signature }
      @at += 1
    }
    else => {}
  }

  @nodes[index] = Type { code, end: u8(@count) }
}
