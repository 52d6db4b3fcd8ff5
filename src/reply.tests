import ./decoder { decode }
import ./header { Kind }

fn call() -> Header {
  Header {
    order: :big,
    kind: :method_call,
    serial: 7,
    path: "/",
    member: "Get",
    destination: "a.b",
    sender: ":1.42",
    signature: "h",
    descriptor_count: 3,
  }
}

test "a reply goes back to the caller, with the call's serial and none of its body" {
  bytes = encode_reply(call(), Reply { serial: 2, signature: "u" }, [:uint32(80)])
  message = decode(bytes, 0, 1)
  expect message.values == [:uint32(80)]
  expect message.header == Header {
    order: :big,
    kind: :method_return,
    flags: 1,
    serial: 2,
    reply_serial: 7,
    destination: ":1.42",
    signature: "u",
  }
}

test "an error, on a connection that has no bus" {
  bytes =
    encode_reply(Header { ..call(), sender: none }, Reply { serial: 2, error_name: "a.Busy" }, [])
  expect decode(bytes, 0, 0).header == Header {
    order: :big,
    kind: :error,
    flags: 1,
    serial: 2,
    reply_serial: 7,
    error_name: "a.Busy",
  }
}

test "a reply can only name its own descriptors" {
  expect encode_reply(call(), Reply { serial: 2, signature: "h", descriptor_count: 1 }, [
    :descriptor(0),
  ]) succeeds
  expect encode_reply(call(), Reply { serial: 2, signature: "h" }, [:descriptor(0)]) fails Refusal {
    reason: :missing_descriptor,
    ..,
  }
}

test "only a call is answered" {
  other = Header { ..call(), kind: each(Kind.signal, Kind.error, Kind.method_return) }
  expect not expects_reply(other)
  expect encode_reply(other, Reply { serial: 2 }, []) fails Refusal { reason: :not_a_call, .. }
}

test "a caller may say that it wants no reply" {
  expect expects_reply(Header { ..call(), flags: each(0, 6) })
  expect not expects_reply(Header { ..call(), flags: each(1, 7) })
}
