// What XML's rules for a comment ask of the help text inside it.

import ../standard/services { comment_of }
import ../standard/xml

pub proof fn just_the_text_matters(help: [u8]) {
  claim xml.is_comment(comment_of(help)) == every at in 0..help.size { fits_at(help, at) }
}

pub spec fn fits_at(text: [u8], at: Int) -> Bool {
  xml.is_allowed_at(text, at) and not (text.get(at) == '-' and text.get(at + 1) == '-')
}
