// What a header has to do with whether its message can be built.

import ../header { Header }
import ../standard/assembly { fields_up_to, message_bytes }
import ../standard/framing
import ../value { Value }

// A message's serial has no bearing on whether it can be built.
pub proof fn any_serial(header: Header, serial: u32, values: [Value]) {
  require serial != 0, message_bytes(header, values) is not none
  claim message_bytes(Header { ..header, serial }, values) is not none
}

// A field has at most 7 bytes of padding, 4 for its code and its type, 4 for a length, 255 for a
// name and a zero byte. This rounds that up.
const max_field_size = 300

// Only a path can be long.
pub proof fn size(header: Header, code: u8) {
  require framing.is_valid(header), header.signature.size <= 255
  claim fields_up_to(header, code).size <= max_field_size * code + (header.path?.size else 0)
  claim if code == 0 { fields_up_to(header, code).size == 0 }

  if code > 0 { size(header, code - 1) }
}
