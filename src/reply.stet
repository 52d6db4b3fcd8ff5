// Builds the answer to a method call.

must not panic

import ./encoder
import ./header { Header, kind_offset, no_reply_expected }
import ./refusal { Reason, Refusal }
import ./value { Value }

pub data Reply {
  // The daemon's own number for this message, which can't be 0.
  serial: u32,
  // With this the reply is an error, whose first value is by custom a string that explains it.
  error_name: [u8]? = none,
  signature: [u8] = "",
  // How many descriptors the daemon will send with the reply.
  descriptor_count: u32 = 0,
}

pub fn expects_reply(header: Header) -> Bool {
  header.kind is :method_call and (header.flags & no_reply_expected) == 0
}

pub fn encode_reply(call: Header, reply: Reply, values: [Value]) -> List<u8> fails Refusal {
  // Two programs that answered each other's errors would never stop.
  if call.kind is not :method_call { fail Reason.not_a_call.at_offset(kind_offset) }

  header = Header {
    order: call.order,
    kind: if reply.error_name is none { :method_return } else { :error },
    flags: no_reply_expected,
    serial: reply.serial,
    error_name: reply.error_name,
    reply_serial: call.serial,
    destination: call.sender,
    signature: reply.signature,
    descriptor_count: reply.descriptor_count,
  }

  encoder.encode(header, values)
}
