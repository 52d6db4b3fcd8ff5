// Turns a header and its values into the bytes of a message.

must not panic

import ./header { Field, Header, body_size_offset, protocol_version }
import ./output { Output }
import ./refusal { Refusal }
import ./signature
import ./standard/assembly { field_bytes, field_start, fields_up_to }
import ./standard/marshaling { fits, joined }
import ./value { Value }
import ./writer

pub fn encode(header: Header, values: [Value]) -> List<u8> fails Refusal {
  claim assembly.message_bytes(header, values) == if succeeds { result } else { none }

  header.check()
  body = signature.parse(header.signature) catch reason { fail reason.in_field(:signature) }

  var output = Output(header.order)
  write_header(edit output, header)
  body_start = output.bytes.size
  writer.write_values(edit output, body.types(), values, header.descriptor_count)
  output.fill_in(body_size_offset, u32(output.bytes.size - body_start))
  output.into_bytes()
}

fn write_header(edit output: Output, header: Header) fails Refusal {
  spec expected = joined(assembly.fixed_part(header, 0), assembly.field_array(header))

  require header.signature.size <= 255
  proved require output.bytes.size == 0 and output.order == header.order
  claim succeeds == fits(expected)
  claim if succeeds { expected == output.bytes and output.order == header.order }

  output.put(1, [header.order.mark, header.kind.code, header.flags, protocol_version])
  output.uint32(0)  // The body's size is filled in later.
  output.uint32(header.serial)

  fields = output.open_array(8)
  write_fields(edit output, header)
  output.close_array(fields)
  output.align(8)
}

fn write_fields(edit output: Output, header: Header) fails Refusal {
  require header.signature.size <= 255
  proved require output.bytes.size == 16 and output.order == header.order
  claim output.has_added(old output, fields_up_to(header, 9), succeeds)

  write_name(edit output, :path, header.path)
  write_name(edit output, :interface, header.interface)
  write_name(edit output, :member, header.member)
  write_name(edit output, :error_name, header.error_name)
  if header.reply_serial is some(serial) {
    start_field(edit output, :reply_serial)
    output.uint32(serial)
  }

  write_name(edit output, :destination, header.destination)
  write_name(edit output, :sender, header.sender)
  if not header.signature.is_empty() {
    start_field(edit output, :signature)
    output.signature(header.signature)
  }

  if header.descriptor_count > 0 {
    start_field(edit output, :descriptor_count)
    output.uint32(header.descriptor_count)
  }
}

spec fn name_value(field: Field, name: [u8]?) -> Value? {
  if field is :path { :object_path(try name) } else { :string(try name) }
}

fn write_name(edit output: Output, field: Field, name: [u8]?) fails Refusal {
  spec added =
    field_bytes(old output.order, old output.bytes.size, field.code, name_value(field, name))

  proved require field.letter is 'o' | 's'
  claim output.bytes.size >= old output.bytes.size
  claim output.has_added(old output, added, succeeds)

  given = name else return
  start_field(edit output, field)
  output.string(given)
}

fn start_field(edit output: Output, field: Field) fails Refusal {
  claim output.bytes.size >= old output.bytes.size
  claim output.has_added(
    old output,
    field_start(old output.bytes.size, field.code, field.letter),
    succeeds,
  )

  output.put(8, [field.code])
  output.signature([field.letter])
}
