// A message's header, and the rules that it has to meet whether it's read or written.

must not panic

import ./refusal { Reason, Refusal }
import ./standard/framing
import ./text
import ./wire { ByteOrder }

pub const protocol_version = 1

// Every message starts with this many bytes, which are enough to tell its size.
export const prefix_size = 16

// Where the parts of that prefix are. The byte order's mark comes first.
pub const kind_offset = 1
pub const version_offset = 3
pub const body_size_offset = 4
pub const serial_offset = 8
pub const fields_size_offset = 12

// The bits of a header's flags.
export const no_reply_expected: u8 = 1
export const no_auto_start: u8 = 2
export const allow_interactive_authorization: u8 = 4

// With these, a peer could forge the event that tells a program its connection has closed.
pub const reserved_path = "/org/freedesktop/DBus/Local"
pub const reserved_interface = "org.freedesktop.DBus.Local"

pub table Kind  | code: u8 {
  method_call   | 1
  method_return | 2
  error         | 3
  signal        | 4
}

// Each field has a code, and a value whose type is this one letter.
pub table Field    | code: u8 | letter: u8 {
  path             | 1        | 'o'
  interface        | 2        | 's'
  member           | 3        | 's'
  error_name       | 4        | 's'
  reply_serial     | 5        | 'u'
  destination      | 6        | 's'
  sender           | 7        | 's'
  signature        | 8        | 'g'
  descriptor_count | 9        | 'u'
}

pub data Header {
  order: ByteOrder = :little,
  kind: Kind,
  flags: u8 = 0,
  serial: u32,
  path: [u8]? = none,
  interface: [u8]? = none,
  member: [u8]? = none,
  error_name: [u8]? = none,
  reply_serial: u32? = none,
  destination: [u8]? = none,
  sender: [u8]? = none,
  // The types of the body's values.
  signature: [u8] = "",
  // How many descriptors belong to the message.
  descriptor_count: u32 = 0,
}

// The D-Bus standard's column "Required in".
pub spec fn Header.has_required_fields(self) -> Bool {
  (@path is not none or @kind is not :method_call | :signal)
    and (@interface is not none or @kind is not :signal)
    and (@member is not none or @kind is not :method_call | :signal)
    and (@error_name is not none or @kind is not :error)
    and (@reply_serial is not none or @kind is not :error | :method_return)
}

// Checks all but the signature and the descriptor count, which are checked along with the body.
pub fn Header.check(self) fails Refusal {
  claim succeeds == framing.is_valid(self)
  claim if succeeds {
    @has_required_fields() and @serial != 0 and @reply_serial != 0
  }

  claim (fails Refusal { reason: :missing_field, .. }) == not @has_required_fields()

  if @missing_field() is some(field) { fail Reason.missing_field.in_field(field) }
  if @serial == 0 { fail Reason.zero_serial.at_offset(serial_offset) }
  if @reply_serial == 0 { fail Reason.zero_serial.in_field(:reply_serial) }

  if @path is some(path) and not text.is_object_path(path) {
    fail Reason.bad_object_path.in_field(:path)
  }

  check_name(@interface, :interface, text.is_interface_name)
  check_name(@member, :member, text.is_member_name)
  check_name(@error_name, :error_name, text.is_interface_name)
  check_name(@destination, :destination, text.is_bus_name)
  check_name(@sender, :sender, text.is_bus_name)

  if @path == reserved_path { fail Reason.reserved_name.in_field(:path) }
  if @interface == reserved_interface { fail Reason.reserved_name.in_field(:interface) }
}

fn Header.missing_field(self) -> Field? {
  match @kind {
    :method_call | :signal if @path is none => :path
    :method_call | :signal if @member is none => :member
    :signal if @interface is none => :interface
    :error if @error_name is none => :error_name
    :error | :method_return if @reply_serial is none => :reply_serial
    else => none
  }
}

fn check_name(name: [u8]?, field: Field, is_valid: fn([u8]) -> Bool) fails Refusal {
  if name is some(given) and not is_valid(given) { fail Reason.bad_name.in_field(field) }
}
