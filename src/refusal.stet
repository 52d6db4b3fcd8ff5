// Why a message can't be read or written.

pub table Reason     | explanation: Str {
  truncated          | "the message ends too soon"
  array_too_long     | "an array is longer than 64 MiB"
  bad_array_length   | "an array's elements don't end at its declared length"
  bad_padding        | "padding isn't zero"
  bad_boolean        | "a boolean isn't 0 or 1"
  unterminated_text  | "a text isn't followed by a zero byte"
  bad_string         | "a string has a zero byte, or isn't UTF-8"
  bad_object_path    | "an object path is malformed"
  bad_signature      | "a type signature is malformed"
  too_deep           | "containers are nested too deeply"
  missing_descriptor | "the message names a descriptor that wasn't supplied"
  too_many_values    | "the body has more values than the caller allowed"
}

// Where the fault is.
pub type Place =
  // This many bytes into the message.
  | offset(Size)

pub data Refusal { reason: Reason, place: Place }

pub fn Reason.at_offset(self, offset: Size) -> Refusal {
  Refusal { reason: self, place: :offset(offset) }
}

Refusal is Shown {
  fn text(self) -> Text {
    match @place {
      :offset(offset) => "{@reason.explanation} (at byte {offset})"
    }
  }
}
