import ./helpers { hex }

test "numbers are aligned to their size, in either byte order" {
  (order, bytes) = each(
    (ByteOrder.little, hex("01 00 0302 07060504 08 00000000000000 100f0e0d0c0b0a09")),
    (ByteOrder.big, hex("01 00 0203 04050607 08 00000000000000 090a0b0c0d0e0f10")),
  )
  var input = Input(bytes, order)
  expect input.byte() == 1
  expect input.uint16() == 0x0203
  expect input.uint32() == 0x04050607
  expect input.byte() == 8
  expect input.uint64() == 0x090a0b0c0d0e0f10
  expect input.is_done()
  expect input.byte() fails Refusal { reason: :truncated, place: :offset(24) }
}

test "each byte of padding has to be zero" {
  dirty = each(1..8)
  var bytes = List.filled(16, u8(0))
  bytes[dirty] = 1
  var input = Input(bytes, :little)
  _ = input.byte()
  expect input.uint64() fails Refusal { reason: :bad_padding, place: :offset(at) } and at == dirty
}

// Returns what's read from the bytes, or else the refusal's words.
fn outcome(digits: Str, reading: fn(edit Input) -> Text fails Refusal) -> Text {
  bytes = hex(digits)
  var input = Input(bytes, :big)
  reading(edit input) catch refusal { "{refusal}" }
}

fn boolean(digits: Str) -> Text { outcome(digits, (edit input) => "{input.boolean()}") }
fn string(digits: Str) -> Text { outcome(digits, (edit input) => input.string().utf8_lossy()) }

fn path(digits: Str) -> Text {
  outcome(digits, (edit input) => input.object_path().utf8_lossy())
}

fn types(digits: Str) -> Text {
  outcome(digits, (edit input) => input.signature().utf8_lossy())
}

test boolean {
  "00000000" => "false"
  "00000001" => "true"
  "00000002" => "a boolean isn't 0 or 1 (at byte 0)"
  "01000000" => "a boolean isn't 0 or 1 (at byte 0)"
}

test string {
  "00000000 00"      => ""
  "00000002 6f6b 00" => "ok"
  "00000002 6f6b"    => "the message ends too soon (at byte 4)"
  "ffffffff 6f6b 00" => "the message ends too soon (at byte 4)"
  "00000001 6f6b 00" => "a text isn't followed by a zero byte (at byte 5)"
  "00000002 6f00 00" => "a string has a zero byte, or isn't UTF-8 (at byte 0)"
}

test path {
  "00000002 2f61 00" => "/a"
  "00000002 612f 00" => "an object path is malformed (at byte 0)"
}

test types {
  "02 6173 00" => "as"
  "02 7361 00" => "a type signature is malformed (at byte 0)"
}

test "an array's elements can't reach the bytes after it" {
  bytes = hex("00000003 0001 00 09")
  var input = Input(bytes, :big)
  var elements = input.array(2)
  expect elements.uint16() == 1
  expect elements.uint16() fails Refusal { reason: :bad_array_length, place: :offset(6) }
  expect input.byte() == 9
}

fn array_end(digits: Str) -> Text {
  outcome(digits, (edit input) => "{input.array(8).bytes.size}")
}

test array_end {
  "00000000 00000000" => "8"
  "00000000"          => "the message ends too soon (at byte 4)"
  "00000000 00000100" => "padding isn't zero (at byte 6)"
  "04000000 00000000" => "the message ends too soon (at byte 4)"
  "04000001 00000000" => "an array is longer than 64 MiB (at byte 0)"
}
