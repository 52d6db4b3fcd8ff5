test "a signature becomes a flat tree" {
  parsed = parse(`sa{sv}(i(u))`)
  expect parsed.types().map(node => node.code.name).join(" ")
    == "string array dict_entry string variant structure int32 structure uint32"
  expect parsed.types().map(node => node.end) == [1, 5, 5, 4, 5, 9, 7, 9, 9]
}

test "well-formed signatures are accepted" {
  expect parse(each("", "ybnqiuxtdhsogv", "aai", "a(ii)", `a{oa{sa{sv}}}`, `a{h(av)}`)) succeeds
}

test "a type has to be complete" {
  text = each("a", "ia", "(", "(i", ")", "i)", "()", "(a)", "(i}", `a{si`, `a{si)`)
  expect parse(text) fails :bad_signature
}

test "unknown and reserved letters are refused" {
  expect parse(each("z", "r", "e", "m", "*", "?", "@", " ", "i\0", "é")) fails :bad_signature
}

test "a dictionary entry is an array's element, with a basic key and one value" {
  text = each(
    `{ss}`,
    `a({ss})`,
    `a{s{ss}}`,
    `ai{ss}`,
    `a{}`,
    `a{s}`,
    `a{sss}`,
    `a{vs}`,
    `a{ais}`,
    `a{(i)s}`,
  )
  expect parse(text) fails :bad_signature
}

test "a signature has at most 255 letters" {
  expect parse("i".repeat(255)).types().size == 255
  expect parse("i".repeat(256)) fails :bad_signature
}

fn in_structures(count: Size, inner: Str) -> Text { "(".repeat(count) + inner + ")".repeat(count) }

test "arrays and structures each nest 32 deep" {
  expect parse("a".repeat(32) + in_structures(32, "i")) succeeds
  expect parse("ai".repeat(40) + "(i)".repeat(40)) succeeds
  expect parse("a".repeat(33) + "i") fails :too_deep
  expect parse("a".repeat(32) + "(ai)") fails :too_deep
  expect parse(in_structures(33, "i")) fails :too_deep
  expect parse(in_structures(32, `a{s(i)}`)) fails :too_deep
}

test "a variant has exactly one type" {
  expect parse_single(each("i", "(ii)", `a{sv}`)) succeeds
  expect parse_single(each("", "ii", "aii", "(i)i")) fails :bad_signature
}
