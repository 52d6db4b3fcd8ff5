// What XML's rules for a comment ask of the help text inside it.

import ../standard/services { comment_of }
import ../standard/xml

pub proof fn just_the_text_matters(help: [u8]) {
  claim xml.is_comment(comment_of(help)) == every at in 0..help.size { fits_at(help, at) }

  comment = comment_of(help)
  prove every at in 0..help.size { fits_at(help, at) == fits_at(comment, at + 5) }
  prove every at in 5..help.size + 5 { fits_at(comment, at) == fits_at(help, at - 5) }
}

pub spec fn fits_at(text: [u8], at: Int) -> Bool {
  xml.is_allowed_at(text, at) and not (text.get(at) == '-' and text.get(at + 1) == '-')
}

// Restates each search for a forbidden run in terms of single bytes.
pub proof fn forbidden_runs(text: [u8]) {
  claim text.contains("--")
    == any at in 0..text.size - 1 { text[at] == '-' and text[at + 1] == '-' }
  claim text.contains("\u{fffe}") == any at in 0..text.size - 2 {
    text[at] == 0xef and text[at + 1] == 0xbf and text[at + 2] == 0xbe
  }

  claim text.contains("\u{ffff}") == any at in 0..text.size - 2 {
    text[at] == 0xef and text[at + 1] == 0xbf and text[at + 2] == 0xbf
  }
}
