// What each kind of text in a message may contain.

must not panic

import ./standard/spelling

const max_name_size = 255

const word_letters = ascii_set_where(c => c is 'a'..='z' | 'A'..='Z' | '0'..='9' | '_')
const bus_letters = ascii_set_where(c => c is 'a'..='z' | 'A'..='Z' | '0'..='9' | '_' | '-')

// A zero byte would make C see a shorter string than the one that was checked.
pub fn is_string(text: [u8]) -> Bool {
  claim result == spelling.is_string(text)

  not text.has(0) and text.utf8() is not none
}

// Such as /org/example/Power.
pub fn is_object_path(text: [u8]) -> Bool {
  claim result == spelling.is_object_path(text)

  if text == "/" { return true }

  var at = 0
  while text.get(at) == '/' {
    invariant at == 0 or (text[0] == '/' and text[at - 1] != '/')
    invariant every i in 1..at {
      spelling.is_word_letter(text[i]) or (text[i] == '/' and text[i - 1] != '/')
    }

    end = text.skip(at + 1, word_letters)
    if end == at + 1 { return false }
    if end == text.size { return true }
    at = end
  }

  false
}

// Such as SetProfile.
pub fn is_member_name(text: [u8]) -> Bool {
  claim result == spelling.is_member_name(text)

  1 <= text.size <= max_name_size
    and not text[0].is_digit()
    and text.skip(0, word_letters) == text.size
}

// Such as org.example.Power. An error's name follows the same rule.
pub fn is_interface_name(text: [u8]) -> Bool {
  claim result == spelling.is_interface_name(text)

  text.size <= max_name_size and is_dotted(text, word_letters)
}

// Either a name that a service chose, such as org.example.power-tool, or one that the bus gave to a
// connection, such as :1.42.
pub fn is_bus_name(text: [u8]) -> Bool {
  claim result == spelling.is_bus_name(text)

  if text.size > max_name_size { return false }
  if text.strip_prefix(":") is some(rest) {
    is_dotted(rest, bus_letters, allows_leading_digits: true)
  } else {
    is_dotted(text, bus_letters)
  }
}

// Whether the text is two or more words, with single dots between them.
inline fn is_dotted(text: [u8], letters: AsciiSet, allows_leading_digits: Bool = false) -> Bool {
  proved require not letters.has('.')
  claim result
    == (spelling.has_several_words(text)
      and (allows_leading_digits or spelling.has_no_leading_digit(text))
      and every c in text { letters.has(c) or c == '.' })

  var start = 0
  while start < text.size {
    invariant start <= text.size and (start == 0 or text[start - 1] == '.')
    invariant every i in 0..start {
      letters.has(text[i]) or (text[i] == '.' and i > 0 and text[i - 1] != '.')
    }

    invariant allows_leading_digits or spelling.has_no_leading_digit(text[..start])

    end = text.skip(start, letters)
    if end == start or (text[start].is_digit() and not allows_leading_digits) { return false }
    if end == text.size { return start > 0 }
    if text[end] != '.' { return false }
    start = end + 1
  }

  false
}
