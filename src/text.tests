import codec

test "a string is UTF-8 with no zero byte" {
  expect is_string(each("", "battery", "é€🔋", "\u{FFFF}", "\u{10FFFF}"))

  // A zero, an overlong zero, a surrogate, a number past Unicode, a cut character and a stray byte.
  expect not is_string(
    try codec.from_hex(each("610062", "c080", "eda080", "f4908080", "e282", "80"))
  )
}

test "object paths" {
  expect is_object_path(each("/", "/a", "/org/example/Power", "/0/_"))
  expect not is_object_path(each("", "a", "a/b", "//", "/a/", "/a//b", "/a-b", "/..", "/é", "/a\0"))
}

test "member names" {
  expect is_member_name(each("a", "_", "Set2"))
  expect not is_member_name(each("", "2a", "a.b", "a-b", "a ", "é"))
}

test "interface names" {
  expect is_interface_name(each("a.b", "org.example.Power1", "_._"))
  expect not is_interface_name(
    each("", "a", ".", ".a.b", "a.b.", "a..b", "1.b", "a.1", "a.b-c", ":1.2")
  )
}

test "bus names" {
  expect is_bus_name(each("a.b", "org.example.power-tool", ":1.42", ":a.-"))
  expect not is_bus_name(each("", "a", ":", ":1", ":1.", ":.1", "::1.2", "1.42", "a.2", "a.b/c"))
}

test "a name has at most 255 bytes, but a path may have more" {
  size = each(255, 256)
  expect is_member_name("a".repeat(size)) == (size == 255)
  expect is_interface_name("a." + "b".repeat(size - 2)) == (size == 255)
  expect is_bus_name(":1." + "2".repeat(size - 3)) == (size == 255)
  expect is_object_path("/" + "a".repeat(size))
}
