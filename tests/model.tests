// A slow, plain version of the D-Bus standard's marshaling, on random trees of real nodes. It
// shares only the type Value with the library.

import random { Rng }
import /src/value { Value, Variant }

// A type: its signature, and the types of its element or its fields.
type Shape { letters: Text, parts: List<Shape> = [] }

// A value. A number uses `bits`, a text or an array of bytes `text`, and a container `children`.
pub type Sample { letters: Text, bits: u64 = 0, text: Text = "", children: List<Sample> = [] }

pub const descriptor_count = 3

pub fn random_body(seed: u64) -> List<Sample> {
  var rng = random.new(seed), samples = List<Sample>()
  for _ in 0..rng.between(1, 4) {
    shape = random_shape(edit rng, 0)
    samples.push(random_sample(edit rng, shape, 0))
  }

  samples
}

fn pick(edit rng: Rng, choices: Str) -> Text {
  rng.choice(choices.split(' ').list()) else panic("there's always a choice")
}

fn basic_shape(edit rng: Rng) -> Shape {
  Shape { letters: pick(edit rng, "y b n q i u x t d h s o g") }
}

fn random_shape(edit rng: Rng, depth: Int) -> Shape {
  match if depth < 5 { rng.below(8) } else { 7 } {
    0 => Shape { letters: "v" }
    1 | 2 => around("a", [random_shape(edit rng, depth + 1)], "")
    3 => around(
      "a",
      [around(`{`, [basic_shape(edit rng), random_shape(edit rng, depth + 2)], "}")],
      "",
    )
    4 => around("(", List.filled_by(rng.between(1, 3), _ => random_shape(edit rng, depth + 1)), ")")
    else => basic_shape(edit rng)
  }
}

fn around(before: Str, take parts: List<Shape>, after: Str) -> Shape {
  Shape { letters: before + parts.map(part => part.letters).join("") + after, parts }
}

fn random_sample(edit rng: Rng, shape: Shape, depth: Int) -> Sample {
  var sample = Sample { letters: shape.letters }, inside = List<Shape>()
  match shape.letters[0] {
    'b' => sample.bits = rng.next() % 2
    'h' => sample.bits = rng.next() % descriptor_count
    'd' => sample.bits = rng.normal().bits()
    's' => sample.text = pick(edit rng, " a é abc 🔋 power-saver")
    'o' => sample.text = pick(edit rng, "/ /a /a/b_1 /org/example")
    'g' => sample.text = pick(edit rng, ` i as a{sv}(ii)`)
    'v' => inside.push(random_shape(edit rng, depth + 1))
    'a' if shape.letters == "ay" => sample.text = pick(edit rng, " \0 ab a\0c 12345")
    'a' => inside = List.filled(rng.below(4), shape.parts[0])
    '(' | '{' => inside = shape.parts
    else => sample.bits = rng.next()
  }

  for part in inside {
    sample.children.push(random_sample(edit rng, part, depth + 1))
  }

  sample
}

pub fn signature_of(samples: [Sample]) -> Text { samples.map(sample => sample.letters).join("") }

// The flat tree that the library should use for these samples.
pub fn flatten(samples: [Sample]) -> List<Value> {
  var values = List<Value>()
  for sample in samples {
    inside = flatten(sample.children)
    count = u32(inside.size)
    values.push(match sample.letters[0] {
      'y' => :byte(u8.wrap(sample.bits))
      'b' => :boolean(sample.bits == 1)
      'n' => :int16(i16.wrap(sample.bits))
      'q' => :uint16(u16.wrap(sample.bits))
      'i' => :int32(i32.wrap(sample.bits))
      'u' => :uint32(u32.wrap(sample.bits))
      'x' => :int64(Int.wrap(sample.bits))
      't' => :uint64(sample.bits)
      'd' => :float64(F64.from_bits(sample.bits))
      'h' => :descriptor(u32(sample.bits))
      's' => :string(sample.text)
      'o' => :object_path(sample.text)
      'g' => :signature(sample.text)
      'v' => :variant(Variant { signature: sample.children[0].letters, descendants: count })
      'a' if sample.letters == "ay" => :bytes(sample.text)
      'a' => :array(count)
      '(' => :structure(count)
      else => :dict_entry(count)
    })

    values.append(inside)
  }

  values
}

// The bytes of a body that holds these samples.
pub fn marshal(samples: [Sample], is_big: Bool) -> List<u8> {
  var bytes = List<u8>()
  for sample in samples { bytes += marshal_at(bytes.size, sample, is_big) }
  bytes
}

fn marshal_at(offset: Int, sample: Sample, is_big: Bool) -> List<u8> {
  letter = sample.letters[0]
  var bytes = padding(offset, letter)
  match letter {
    's' | 'o' => bytes += counted(sample.text, 4, is_big)
    'g' => bytes += counted(sample.text, 1, is_big)
    'a' => {
      gap = padding(offset + bytes.size + 4, sample.letters[1])
      start = offset + bytes.size + 4 + gap.size
      var elements = copy sample.text.bytes
      for child in sample.children { elements += marshal_at(start + elements.size, child, is_big) }
      bytes += number(u64(elements.size), 4, is_big) + gap + elements
    }
    'v' | '(' | '{' => {
      if letter == 'v' { bytes += counted(sample.children[0].letters, 1, is_big) }
      for child in sample.children { bytes += marshal_at(offset + bytes.size, child, is_big) }
    }
    else => bytes += number(sample.bits, alignment(letter), is_big)
  }

  bytes
}

table alignment(letter: u8) -> Size {
  'y' or 'g' or 'v'               => 1
  'n' or 'q'                      => 2
  'x' or 't' or 'd' or '(' or '{' => 8
  else                            => 4
}

fn padding(offset: Int, letter: u8) -> List<u8> {
  var zeros = List<u8>()
  while (offset + zeros.size) % alignment(letter) != 0 { zeros.push(0) }
  zeros
}

fn number(bits: u64, size: Size, is_big: Bool) -> List<u8> {
  low_first = List.filled_by(size, i => u8.wrap(bits >> (8 * i)))
  if is_big { low_first.reversed() } else { low_first }
}

fn counted(text: Str, length_size: Size, is_big: Bool) -> List<u8> {
  concat([number(u64(text.size), length_size, is_big), text, "\0"])
}
