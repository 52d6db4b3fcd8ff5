import ./helpers { hex }

test "a message, worked by hand in each byte order" {
  sent = Header {
    kind: :method_return,
    flags: 1,
    serial: 3,
    reply_serial: 7,
    signature: "h",
    descriptor_count: 2,
  }

  expect encode(Header { ..sent, order: :big }, [:descriptor(1)]) == hex("""
    42020101 00000004 00000003 00000018
    05017500 00000007 08016700 01680000 09017500 00000002
    00000001
    """)

  expect encode(Header { ..sent, order: :little }, [:descriptor(1)]) == hex("""
    6c020101 04000000 03000000 18000000
    05017500 07000000 08016700 01680000 09017500 02000000
    01000000
    """)
}

fn ping() -> Header {
  Header { order: :big, kind: :method_call, serial: 1, path: "/", member: "P" }
}

test "the header is padded even if there's no body" {
  expect encode(ping(), []) == hex("""
    42010001 00000000 00000001 0000001a
    01016f00 00000001 2f000000 00000000
    03017300 00000001 50000000 00000000
    """)
}

test "a header that couldn't be read isn't written" {
  (bad, expected) = each(
    (Header { ..ping(), kind: :signal }, "missing_field"),
    (Header { ..ping(), serial: 0 }, "zero_serial"),
    (Header { ..ping(), member: "P\0" }, "bad_name"),
    (Header { ..ping(), signature: "a" }, "bad_signature"),
  )
  expect encode(bad, []) fails Refusal { reason, .. } and reason.name == expected
}
