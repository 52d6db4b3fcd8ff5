import ./helpers { hex, in_variants, variant }

// Writes a body that's sent with two descriptors.
fn body(letters: Str, values: [Value]) -> List<u8> {
  var output = Output(:big)
  write_values(edit output, signature.parse(letters).types(), values, 2)
  output.into_bytes()
}

test "nested containers, worked by hand" {
  values: List<Value> = [
    :array(6),
    :dict_entry(5),
    :string("k"),
    variant("(yo)", 3),
    :structure(2),
    :byte(7),
    :object_path("/ab"),
    :byte(9),
  ]
  expect body(`a{sv}y`, values)
    == hex("0000001c 00000000 00000001 6b00 04 28796f29 00 00000000 07 000000 00000003 2f616200 09")
}

test "an empty array still has its element's padding" {
  expect body("axay", [:array(0), :bytes("hi")]) == hex("00000000 00000000 00000002 6869")
}

fn fault(letters: Str, values: List<Value>) -> Text {
  _ = body(letters, values) catch Refusal { reason, place: :value(index) } {
    return "{reason.name} {index}"
  }

  ""
}

test fault {
  "u", [:int32(1)]                            => "wrong_value_type 0"
  "s", [:object_path("/")]                    => "wrong_value_type 0"
  "v", [:byte(1)]                             => "wrong_value_type 0"
  "v", [variant("u", 1), :byte(1)]            => "wrong_value_type 1"
  "ai", [:array(2), :int32(1), :uint32(2)]    => "wrong_value_type 2"
  "ai", [:bytes("abcd")]                      => "wrong_value_type 0"
  "ay", [:array(1), :byte(1)]                 => "wrong_value_type 0"
  `a{yy}`, [:array(3), :structure(2), :byte(1), :byte(2)] => "wrong_value_type 1"

  "yy", [:byte(1)]                            => "missing_value 1"
  "(yy)", [:structure(1), :byte(1), :byte(2)] => "missing_value 2"
  "v", [variant("y", 0), :byte(1)]            => "missing_value 1"
  "", [:byte(1)]                              => "extra_value 0"
  "(y)y", [:structure(2), :byte(1), :byte(2)] => "extra_value 2"
  "vy", [variant("y", 2), :byte(1), :byte(2)] => "extra_value 2"
  "ai", [:array(0xffffffff), :int32(1)]       => "bad_descendants 0"
  "aaii", [:array(1), :array(1), :int32(1)]   => "bad_descendants 1"

  "hh", [:descriptor(1), :descriptor(2)]      => "missing_descriptor 1"
  "s", [:string("a\0")]                       => "bad_string 0"
  "o", [:object_path("a")]                    => "bad_object_path 0"
  "g", [:signature("a")]                      => "bad_signature 0"
  "v", [variant("yy", 2), :byte(1), :byte(2)] => "bad_signature 0"
}

test "containers nest 64 deep" {
  depth = each(64, 65)
  values = in_variants(depth, "y", [:byte(1)])
  expect fault("v", values) == if depth == 64 { "" } else { "too_deep 64" }
}
