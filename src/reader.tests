import ./helpers { hex, variant }
import ./wire { ByteOrder }

// Reads all of a body that came with two descriptors.
fn body(letters: Str, bytes: [u8], order: ByteOrder = :big, max_values: u32 = 1000) -> List<Value> {
  from bytes

  var input = Input(bytes, order)
  values = read_values(edit input, signature.parse(letters).types(), 2, max_values)
  if not input.is_done() { fail Unread {} }
  values
}

type Unread {}

test "signed numbers and floats are the same in either byte order" {
  (order, bytes) = each(
    (ByteOrder.big, hex("fffe 0000 80000000 fffffffffffffffd 3ff8000000000000")),
    (ByteOrder.little, hex("feff 0000 00000080 fdffffffffffffff 000000000000f83f")),
  )
  expect body("nixd", bytes, order) == [:int16(-2), :int32(-2147483648), :int64(-3), :float64(1.5)]
}

test "each container counts all that's inside it" {
  bytes = hex(
    "0000001c 00000000  00000001 6b00  04 28796f29 00  00000000  07 000000 00000003 2f6162 00  09"
  )
  expect body(`a{sv}y`, bytes) == [
    :array(6),
    :dict_entry(5),
    :string("k"),
    variant("(yo)", 3),
    :structure(2),
    :byte(7),
    :object_path("/ab"),
    :byte(9),
  ]
}

test "reading goes on after the type of an empty array" {
  expect body("a(sa(ii))y", hex("00000000 00000000 05")) == [:array(0), :byte(5)]
}

test "an array of bytes is one node" {
  expect body("aay", hex("0000000c 00000002 6869 0000 00000000"))
    == [:array(2), :bytes("hi"), :bytes("")]
}

test "an array's elements end exactly at its declared length" {
  // Two strings, which end 6 and 14 bytes in.
  length = each(0..=14)
  bytes = hex("000000{length.hex(2)} 00000001 6100 0000 00000001 6200")
  if length is 0 | 6 | 14 {
    expect body("as", bytes[..4 + length]).size == 1 + length / 6
  } else {
    expect body("as", bytes) fails Refusal { reason: :bad_array_length, .. }
  }
}

test "an inner array can't be longer than the outer one" {
  bytes = hex("00000008 00000008 00000001 00000002")
  expect body(each("aau", "aay"), bytes) fails Refusal { reason: :bad_array_length, .. }
}

test "a descriptor has to be one of those supplied, wherever it is" {
  (letters, before) = each(("h", ""), ("(h)", ""), ("ah", "00000004"), ("v", "01 68 00 00"))
  expect body(letters, hex("{before} 00000001")).last() == :descriptor(1)
  expect body(letters, hex("{before} 00000002")) fails Refusal { reason: :missing_descriptor, .. }
  expect body(letters, hex("{before} ffffffff")) fails Refusal { reason: :missing_descriptor, .. }
}

fn in_variants(count: Size) -> List<u8> { hex("017600".repeat(count - 1) + "017900 2a") }

test "containers nest 64 deep, counting variants" {
  expect body("v", in_variants(64)).size == 65
  expect body("(v)", in_variants(63)).size == 65
  expect body("v", in_variants(each(65, 10_000))) fails Refusal { reason: :too_deep, .. }
  expect body("(v)", in_variants(64)) fails Refusal { reason: :too_deep, .. }
}

test "the caller's limit counts containers too" {
  expect body("(yy)", hex("0102"), max_values: 3).size == 3
  expect body("(yy)", hex("0102"), max_values: each(0, 1, 2)) fails Refusal {
    reason: :too_many_values,
    ..,
  }
}

test "a variant can be read by itself" {
  last = each("01", "02")
  bytes = hex("02 6162 00 00000004 000000{last}")
  var input = Input(bytes, :big)
  if last == "01" {
    expect read_variant(edit input, 0, 0, 3) == [variant("ab", 2), :array(1), :boolean(true)]
    expect input.is_done()
  } else {
    expect read_variant(edit input, 0, 0, 3) fails Refusal { reason: :bad_boolean, .. }
  }
}
