// XML 1.0's rules for a comment, in a document that's UTF-8.

// The production Comment. The first two hyphens in a row after its opening have to be its end.
pub spec fn is_comment(text: [u8]) -> Bool {
  text.size >= 7
    and text.starts_with("<!--")
    and text.ends_with("-->")
    and every at in 4..text.size - 3 {
      is_allowed_at(text, at) and not (text[at] == '-' and text[at + 1] == '-')
    }
}

// The production Char. Of what UTF-8 can say, it leaves out most control characters, and U+FFFE and
// U+FFFF, which are ef bf be and ef bf bf.
pub spec fn is_allowed_at(text: [u8], at: Int) -> Bool {
  text.get(at) is some(0x09 | 0x0a | 0x0d | 0x20..=0xff)
    and not (text[at] == 0xef
      and text.get(at + 1) == 0xbf
      and text.get(at + 2) is some(0xbe | 0xbf))
}
