import ./src/wire { ByteOrder }
import ./tests/model

fn signal(order: ByteOrder, signature: Str) -> Header {
  Header {
    order,
    kind: :signal,
    serial: 1,
    path: "/",
    interface: "a.b",
    member: "C",
    signature,
    descriptor_count: model.descriptor_count,
  }
}

const no_limit = u32.max_value()

test "random trees are written and read as the model says, in either byte order" (seed: u64) {
  samples = model.random_body(seed)
  signature = model.signature_of(samples)
  values = model.flatten(samples)
  for order in ByteOrder.all {
    body = model.marshal(samples, order is :big)
    bytes = encode(signal(order, signature), values)
    expect bytes.ends_with(body)
    expect (if order is :big { bytes.be32(4) } else { bytes.le32(4) }) == u32(body.size)

    message = decode(bytes, model.descriptor_count, u32(values.size))
    expect message.header == signal(order, signature)
    expect message.values == values
  }
}

// Given values have only one encoding. So if the decoder overlooked a byte, such as padding or part
// of a length, the values that it returned would be written differently.
test "a damaged body is refused, or is exactly the encoding of what's returned" (
  seed: u64,
  order: ByteOrder,
) {
  samples = model.random_body(seed)
  original = encode(signal(order, model.signature_of(samples)), model.flatten(samples))
  body_size = model.marshal(samples, order is :big).size
  for at in original.size - body_size..original.size {
    for change in [u8(1), 4, 0x80, 0xff] {
      var bytes = copy original
      bytes[at] = bytes[at] +% change
      message = decode(bytes, model.descriptor_count, no_limit) catch _ { continue }

      // NaN is the one value that has many encodings.
      if message.values.any(value => value is :float64(number) and number.is_nan()) { continue }
      expect encode(message.header, message.values) == bytes
    }
  }
}

// Only C can see a NaN's bits, so test/library/interface.c checks those.
test "a float keeps its bits, and a NaN stays a NaN" {
  bits: u64 = each(1, 0x8000_0000_0000_0000, 0xfff0_0000_0000_0000, 0xfff0_0000_0000_0001)
  var bytes = encode(signal(:big, "d"), [:float64(0.0)])
  bytes.store_be64(bytes.size - 8, bits)
  expect decode(bytes, model.descriptor_count, 1).values[0] is :float64(number)
    and if bits == 0xfff0_0000_0000_0001 { number.is_nan() } else { number.bits() == bits }
}
