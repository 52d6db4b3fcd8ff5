// Why a message can't be read or written.

pub table Reason | explanation: Str {
  bad_signature  | "a type signature is malformed"
  too_deep       | "containers are nested too deeply"
}
