// The D-Bus standard's rules for strings, paths and names.

pub spec fn is_string(text: [u8]) -> Bool { not text.has(0) and is_utf8(text) }

pub spec fn is_object_path(text: [u8]) -> Bool {
  opaque

  text.get(0) == '/'
    and (text.size == 1 or text[text.size - 1] != '/')
    and every i in 1..text.size {
      is_word_letter(text[i]) or (text[i] == '/' and text[i - 1] != '/')
    }
}

pub spec fn is_member_name(text: [u8]) -> Bool {
  opaque

  1 <= text.size <= 255 and text[0] is not '0'..='9' and every c in text { is_word_letter(c) }
}

// An error's name follows the same rule.
pub spec fn is_interface_name(text: [u8]) -> Bool {
  opaque

  text.size <= 255
    and has_several_words(text)
    and has_no_leading_digit(text)
    and every c in text { is_word_letter(c) or c == '.' }
}

pub spec fn is_bus_name(text: [u8]) -> Bool {
  opaque

  is_unique = text.get(0) == ':'
  words = if is_unique { text[1..] } else { text }
  text.size <= 255
    and has_several_words(words)
    and (is_unique or has_no_leading_digit(words))
    and every c in words { is_word_letter(c) or c is '.' | '-' }
}

pub spec fn is_word_letter(c: u8) -> Bool { c is 'A'..='Z' | 'a'..='z' | '0'..='9' | '_' }

// There's a dot, and each dot has a word on either side.
pub spec fn has_several_words(text: [u8]) -> Bool {
  text.has('.') and every i in 0..text.size {
    if text[i] == '.' { 0 < i < text.size - 1 and text[i - 1] != '.' }
  }
}

pub spec fn has_no_leading_digit(text: [u8]) -> Bool {
  every i in 0..text.size {
    if i == 0 or text[i - 1] == '.' { text[i] is not '0'..='9' }
  }
}
