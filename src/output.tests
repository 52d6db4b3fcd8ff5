import ./helpers { hex }

test "numbers and texts are aligned, in either byte order" {
  (order, expected) = each(
    (ByteOrder.little, "01 00 0302 02000000 6f6b00 016900 0000 0b0a090807060504"),
    (ByteOrder.big, "01 00 0203 00000002 6f6b00 016900 0000 0405060708090a0b"),
  )
  var output = Output(order)
  output.byte(1)
  output.uint16(0x0203)
  output.string("ok")
  output.signature("i")
  output.uint64(0x0405060708090a0b)
  expect output.bytes == hex(expected)
}

test "an array's length leaves out the padding before its first element" {
  var output = Output(:big)
  array = output.open_array(8)
  output.uint64(5)
  output.close_array(array)
  expect output.bytes == hex("00000008 00000000 0000000000000005")
}
