// Why a message can't be read or written, or a description can't be served.

import ./header { Field }

pub table Reason     | explanation: Str {
  truncated          | "the message ends too soon"
  trailing_bytes     | "there are bytes after the last value"
  message_too_long   | "the message is longer than 128 MiB"
  array_too_long     | "an array is longer than 64 MiB"
  bad_array_length   | "an array's elements don't end at its declared length"
  bad_padding        | "padding isn't zero"
  bad_boolean        | "a boolean isn't 0 or 1"
  unterminated_text  | "a text isn't followed by a zero byte"
  bad_string         | "a string has a zero byte, or isn't UTF-8"
  bad_object_path    | "an object path is malformed"
  bad_signature      | "a type signature is malformed"
  too_deep           | "containers are nested too deeply"
  missing_descriptor | "the message names a descriptor that wasn't supplied"
  too_many_values    | "the message has more values than the caller allowed"
  bad_byte_order     | "the byte order isn't 'l' or 'B'"
  bad_version        | "the protocol version isn't 1"
  zero_kind          | "the message's kind is 0"
  unknown_kind       | "the message is of a kind that D-Bus doesn't define yet"
  zero_serial        | "a serial number is 0"
  zero_field_code    | "a header field's code is 0"
  wrong_field_type   | "a header field has the wrong type"
  repeated_field     | "a header field is given twice"
  missing_field      | "a header field that this kind of message needs is missing"
  bad_name           | "a name is malformed"
  reserved_name      | "a name is reserved for events that never cross a connection"
  wrong_value_type   | "a value isn't of the type that its signature gives"
  missing_value      | "the signature calls for a value that isn't there"
  extra_value        | "there's a value that the signature doesn't call for"
  bad_descendants    | "a container counts more descendants than there's room for"
  not_a_call         | "only a method call can be replied to"
  standard_interface | "a standard interface is declared, though every object has it"
  declared_twice     | "a path or a name is declared twice"
  not_described      | "a position isn't in the description"
  chosen_twice       | "a property is chosen twice"
  help_too_long      | "a help text is longer than 1,024 bytes"
  bad_help           | "a help text has a zero byte, or isn't UTF-8"
  help_breaks_xml    | "a help text has two hyphens in a row, or a character that XML forbids"
}

// Where the fault is.
pub type Place =
  // This many bytes into the message.
  | offset(Size)
  // In this field of the header.
  | field(Field)
  // At this index in the values that were to be written.
  | value(Size)
  // In the position that an answer is for.
  | position
  // At this index in the properties that were chosen.
  | choice(Size)

pub data Refusal { reason: Reason, place: Place }

pub fn Reason.at_offset(self, offset: Size) -> Refusal {
  Refusal { reason: self, place: :offset(offset) }
}

pub fn Reason.in_field(self, field: Field) -> Refusal {
  Refusal { reason: self, place: :field(field) }
}

pub fn Reason.at_value(self, index: Size) -> Refusal {
  Refusal { reason: self, place: :value(index) }
}

pub fn Reason.at_choice(self, index: Size) -> Refusal {
  Refusal { reason: self, place: :choice(index) }
}

// One line for a log. It quotes nothing from the message, so a sender can't choose its words.
export fn Refusal.describe(self) -> Text {
  match @place {
    :offset(offset) => "{@reason.explanation} (at byte {offset})"
    :field(field) => "{@reason.explanation} ({field.name})"
    :value(index) => "{@reason.explanation} (at value {index})"
    :position => @reason.explanation
    :choice(index) => "{@reason.explanation} (at choice {index})"
  }
}

Refusal is Shown {
  fn text(self) -> Text { @describe() }
}
