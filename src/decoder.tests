import ./helpers { hex, variant }

// GLib wrote these, for the call Set("org.example.Power", "Limits", <{"stop": <uint16 80>}>).
const little_call = """
  6c0100013e000000 0700000094000000 0701730005000000 3a312e3432000000 01016f0012000000
  2f6f72672f657861 6d706c652f506f77 6572000000000000 020173001f000000 6f72672e66726565
  6465736b746f702e 444275732e50726f 7065727469657300 0601730011000000 6f72672e6578616d
  706c652e506f7765 7200000000000000 0801670003737376 0000000000000000 0301730003000000
  5365740000000000 110000006f72672e 6578616d706c652e 506f776572000000 060000004c696d69
  74730005617b7376 7d0000000e000000 0400000073746f70 000171005000
  """

const big_call = """
  420100010000003e 0000000700000094 0701730000000005 3a312e3432000000 01016f0000000012
  2f6f72672f657861 6d706c652f506f77 6572000000000000 020173000000001f 6f72672e66726565
  6465736b746f702e 444275732e50726f 7065727469657300 0601730000000011 6f72672e6578616d
  706c652e506f7765 7200000000000000 0801670003737376 0000000000000000 0301730000000003
  5365740000000000 000000116f72672e 6578616d706c652e 506f776572000000 000000064c696d69
  74730005617b7376 7d0000000000000e 0000000473746f70 000171000050
  """

test "a real call is the same in either byte order" {
  (order, bytes) = each((ByteOrder.little, hex(little_call)), (ByteOrder.big, hex(big_call)))
  message = decode(bytes, 0, 8)

  expect message.header == Header {
    order,
    kind: :method_call,
    serial: 7,
    path: "/org/example/Power",
    interface: "org.freedesktop.DBus.Properties",
    member: "Set",
    destination: "org.example.Power",
    sender: ":1.42",
    signature: "ssv",
  }

  expect message.values == [
    :string("org.example.Power"),
    :string("Limits"),
    variant(`a{sv}`, 5),
    :array(4),
    :dict_entry(3),
    :string("stop"),
    variant("q", 1),
    :uint16(80),
  ]
}

fn reason_for(bytes: [u8], supplied_descriptors: u32 = 0) -> Reason? {
  _ = decode(bytes, supplied_descriptors, 100) catch refusal { return refusal.reason }
  none
}

test "the first 16 bytes give the size, and the message has to have just that many" {
  bytes = hex(each(little_call, big_call))
  expect message_size(bytes[..16]) == bytes.size
  for size in 0..bytes.size { expect reason_for(bytes[..size]) == :truncated }
  expect reason_for(bytes + [0]) == :trailing_bytes
}

test "a size is refused before the daemon makes room for it" {
  expect message_size(hex("42010001 07fffff0 00000001 00000000")) == 1 << 27
  expect message_size(hex("42010001 00000000 00000001 04000000")) == (1 << 26) + 16
  expect reason_for(hex("42010001 07fffff1 00000001 00000000")) == :message_too_long
  expect reason_for(hex("42010001 ffffffff 00000001 00000008")) == :message_too_long
  expect reason_for(hex("42010001 00000000 00000001 04000001")) == :array_too_long
}

test "a message that's too long still has a size to skip" {
  expect declared_size(hex("42010001 07fffff1 00000001 00000000")) == (1 << 27) + 1
  expect declared_size(hex("6c010001 02000000 01000000 01000004")) == (1 << 26) + 26
  expect declared_size(hex("42010001 ffffffff 00000001 ffffffff")) == (1 << 33) + 15
  expect declared_size(hex("42010002 00000000 00000001 00000000")) fails Refusal {
    reason: :bad_version,
    ..,
  }
}

fn with_byte(offset: Size, byte: u8) -> Reason? {
  var bytes = hex(little_call)
  bytes[offset] = byte
  reason_for(bytes)
}

test with_byte {
  0, 'L'   => :bad_byte_order
  1, 0     => :zero_kind
  1, 2     => :missing_field
  1, 3     => :missing_field
  1, 4     => none  // This call has all that a signal needs.
  1, 5     => :unknown_kind
  2, 0xff  => none  // Unknown flags are allowed.
  3, 2     => :bad_version
  8, 0     => :zero_serial
  12, 0x93 => :bad_array_length
  12, 0x98 => :bad_array_length  // The padding after the last field isn't part of the array.
  16, 0    => :zero_field_code
  16, 5    => :wrong_field_type
  16, 6    => :repeated_field
  24, '/'  => :bad_name
  31, 1    => :bad_padding
  143, 'a' => :bad_signature
  167, 1   => :bad_padding
}

// A method's return, with more fields after its reply serial.
fn method_return(more_fields: Str, body: Str = "") -> List<u8> {
  fields = hex("05017500 00000001" + more_fields)
  var bytes = hex("42020001 {hex(body).size.hex(8)} 00000002 {fields.size.hex(8)}") + fields
  bytes.grow_to(bytes.size.round_up(8), 0)
  bytes + hex(body)
}

test "the body has just what its signature says" {
  expect reason_for(method_return("")) is none
  expect reason_for(method_return("", "00")) == :trailing_bytes
  expect reason_for(method_return("08016700 017900", "01 00")) == :trailing_bytes
  expect reason_for(method_return("08016700 017900", "")) == :truncated
}

test "a message that's refused for its body still has a header" {
  bytes = method_return("08016700 01680000 09017500 00000001", each("", "00000000", "00000001"))
  expect decode(bytes, 1, 0) fails Refusal { .. }
  expect decode_header(bytes, 1, 0) == Header {
    order: :big,
    kind: :method_return,
    serial: 2,
    reply_serial: 1,
    signature: "h",
    descriptor_count: 1,
  }
}

test "a header by itself is checked just as strictly" {
  (fields, expected) = each(
    ("08016700 016100", Reason.bad_signature),
    ("09017500 00000001", Reason.missing_descriptor),
    ("07017300 00000001 2f00", Reason.bad_name),
  )
  expect decode_header(method_return(fields), 0, 0) fails Refusal { reason, .. }
    and reason == expected
}

test "a descriptor has to be both declared and supplied" {
  (declared, supplied, named) = (each(0..3), each(0..3), each(0..3))
  bytes = method_return("08016700 01680000 09017500 {declared.hex(8)}", named.hex(8))
  expect reason_for(bytes, u32(supplied))
    == if named < declared <= supplied { none } else { :missing_descriptor }
}

test "a header that doesn't count its descriptors has none" {
  expect reason_for(method_return("08016700 016800", "00000000"), 1) == :missing_descriptor
}

test "an unknown field is checked, and then ignored" {
  bytes = method_return("7f02616200 000000 00000004 00000001")
  expect decode(bytes, 0, 3).header
    == Header { order: :big, kind: :method_return, serial: 2, reply_serial: 1 }
  expect reason_for(method_return("7f02616200 000000 00000004 00000002")) == :bad_boolean
  expect reason_for(method_return("7f016800 00000000")) == :missing_descriptor
}

test "unknown fields share one limit on their values, which is apart from the body's" {
  bytes = method_return("7f017500 00000001 7f017500 00000002 08016700 047979797900", "01020304")
  expect decode(bytes, 0, 4).values.size == 4
  expect decode(bytes, 0, 3) fails Refusal { reason: :too_many_values, place: :offset(36) }
}

test "the header's own containers count toward an unknown field's nesting" {
  expect reason_for(method_return("7f" + "017600".repeat(61) + "017900 2a")) is none
  expect reason_for(method_return("7f" + "017600".repeat(62) + "017900 2a")) == :too_deep
}
