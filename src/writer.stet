// Writes a flat tree of values, and checks it against its signature on the way.

must not panic

import ./output { Output }
import ./refusal { Reason, Refusal }
import ./signature { Type, is_tree }
import ./standard/layout { Scope }
import ./standard/marshaling { elements_bytes, fields_bytes, fits, joined, value_bytes }
import ./standard/shape
import ./text
import ./value { Value }
import ./wire { Depth, max_nesting }

// Writes one value for each of the complete types, which has to use up all the values.
pub fn write_values(edit output: Output, types: [Type], values: [Value], descriptor_count: u32)
    fails Refusal {
  spec scope = Scope { descriptors: descriptor_count, room: 64 }
  spec added = fields_bytes(old output.order, old output.bytes.size, values, types, 0)
  spec expected = joined(old output.bytes, added)

  proved require is_tree(types)
  claim succeeds == (shape.are_fields(values, types, 0, types.size, scope) and fits(expected))
  claim if succeeds {
    expected == output.bytes and output.order == old output.order
  }

  claim if succeeds { output.bytes.size >= old output.bytes.size }
  claim if succeeds {
    every value in values { value.is_safe(descriptor_count) }
  }

  var writer = Writer { values, at: 0, depth: 0, descriptor_count }
  writer.write_fields(edit output, types, 0, types.size)
}

// Goes through the children of one container, or the values of a body. `values` ends where that
// container does, so a child can't reach past it.
type Writer { values: [Value], at: Size, depth: Depth, descriptor_count: u32 }
  where at <= values.size

// Whether this writer has only moved forward since `before`, and over safe values.
spec fn Writer.is_past(self, before: Writer) -> Bool {
  identical(@values, before.values)
    and @depth == before.depth
    and @descriptor_count == before.descriptor_count
    and @at >= before.at
    and every i in before.at..@at { @values[i].is_safe(@descriptor_count) }
}

spec fn Writer.rest(self) -> [Value] { @values[@at..] }
spec fn Writer.scope(self) -> Scope { Scope { descriptors: @descriptor_count, room: 64 - @depth } }

// These give what the output should hold after the next value, or after all the rest as fields or
// as elements. They're none if the values don't suit their types.
spec fn Writer.after_value(self, output: Output, types: [Type], index: Int) -> [u8]? {
  next = @rest()[..try shape.first_size(@rest())]
  if not shape.is_value(next, types, index, @scope()) { return none }
  joined(output.bytes, value_bytes(output.order, output.bytes.size, next, types, index))
}

spec fn Writer.after_fields(self, output: Output, types: [Type], first: Int, end: Int) -> [u8]? {
  if not shape.are_fields(@rest(), types, first, end, @scope()) { return none }
  joined(output.bytes, fields_bytes(output.order, output.bytes.size, @rest(), types, first))
}

spec fn Writer.after_elements(self, output: Output, types: [Type], element: Int) -> [u8]? {
  if not shape.are_elements(@rest(), types, element, @scope()) { return none }
  joined(output.bytes, elements_bytes(output.order, output.bytes.size, @rest(), types, element))
}

fn Writer.is_done(self) -> Bool { @at == @values.size }

// Writes all that's left, as one value for each of the sibling types from `first` up to `end`.
fn Writer.write_fields(edit self, edit output: Output, types: [Type], first: Size, end: Size)
    fails Refusal {
  spec expected = (old self).after_fields(old output, types, first, end)

  proved require is_tree(types) and end <= types.size
  decreases 3 * (max_nesting - @depth) + 2
  claim if succeeds { @is_past(old self) and @is_done() }
  claim succeeds == fits(expected)
  claim if succeeds {
    expected == output.bytes and output.order == old output.order
  }

  claim if succeeds { output.bytes.size >= old output.bytes.size }

  var field = first
  while field < end {
    invariant expected == @after_fields(output, types, field, end)

    @write_value(edit output, types, field)
    field = types[field].end
  }

  if not @is_done() { fail Reason.extra_value.at_value(@at) }
}

fn Writer.write_value(edit self, edit output: Output, types: [Type], index: Size) fails Refusal {
  spec expected = (old self).after_value(old output, types, index)

  proved require is_tree(types) and index < types.size
  decreases 3 * (max_nesting - @depth) + 1
  claim if succeeds {
    @is_past(old self) and @at == old @at + 1 + @values[old @at].descendants()
  }

  claim succeeds == fits(expected)
  claim if succeeds {
    expected == output.bytes and output.order == old output.order
  }

  claim if succeeds { output.bytes.size >= old output.bytes.size }

  if @is_done() { fail Reason.missing_value.at_value(@at) }
  code = types[index].code
  if not code.is_basic { return @write_container(edit output, types, index) }

  match (code, @values[@at]) {
    (:byte, :byte(number)) => output.byte(number)
    (:boolean, :boolean(is_true)) => output.uint32(u32(is_true))
    (:int16, :int16(number)) => output.uint16(u16.wrap(number))
    (:uint16, :uint16(number)) => output.uint16(number)
    (:int32, :int32(number)) => output.uint32(u32.wrap(number))
    (:uint32, :uint32(number)) => output.uint32(number)
    (:int64, :int64(number)) => output.uint64(u64.wrap(number))
    (:uint64, :uint64(number)) => output.uint64(number)
    (:float64, :float64(number)) => output.uint64(number.bits())
    (:descriptor, :descriptor(number)) => {
      if number >= @descriptor_count { fail Reason.missing_descriptor.at_value(@at) }
      output.uint32(number)
    }
    (:string, :string(content)) => {
      if not text.is_string(content) { fail Reason.bad_string.at_value(@at) }
      output.string(content)
    }
    (:object_path, :object_path(path)) => {
      if not text.is_object_path(path) { fail Reason.bad_object_path.at_value(@at) }
      output.string(path)
    }
    (:signature, :signature(letters)) => {
      _ = signature.parse(letters) catch reason { fail reason.at_value(@at) }
      output.signature(letters)
    }
    else => fail Reason.wrong_value_type.at_value(@at)
  }

  @at += 1
}

fn Writer.write_container(edit self, edit output: Output, types: [Type], index: Size)
    fails Refusal {
  spec expected = (old self).after_value(old output, types, index)

  proved require is_tree(types) and index < types.size and not types[index].code.is_basic
  proved require @at < @values.size
  decreases 3 * (max_nesting - @depth)
  claim if succeeds {
    @is_past(old self) and @at == old @at + 1 + @values[old @at].descendants()
  }

  claim succeeds == fits(expected)
  claim if succeeds {
    expected == output.bytes and output.order == old output.order
  }

  claim if succeeds { output.bytes.size >= old output.bytes.size }

  if @depth == max_nesting { fail Reason.too_deep.at_value(@at) }
  container = @values[@at]
  after = @at + 1 + container.descendants()
  if after > @values.size { fail Reason.bad_descendants.at_value(@at) }

  var children = Writer { ..self, values: @values[..after], at: @at + 1, depth: @depth + 1 }
  Type { code, end } = types[index]
  inner = index + 1
  match (code, container) {
    (:variant, :variant(variant)) => {
      parsed = signature.parse_single(variant.signature) catch reason { fail reason.at_value(@at) }
      output.signature(variant.signature)
      children.write_fields(edit output, parsed.types(), 0, parsed.types().size)
    }
    (:array, :bytes(content)) if types[inner].code is :byte => {
      array = output.open_array(1)
      output.put(1, content)
      output.close_array(array)
    }
    (:array, :array(_)) if types[inner].code is not :byte => {
      array = output.open_array(types[inner].code.alignment)
      spec whole = children.after_elements(output, types, inner)
      while not children.is_done() {
        invariant whole == children.after_elements(output, types, inner)

        children.write_value(edit output, types, inner)
      }

      output.close_array(array)
    }
    (:structure, :structure(_)) | (:dict_entry, :dict_entry(_)) => {
      output.align(8)
      children.write_fields(edit output, types, inner, end)
    }
    else => fail Reason.wrong_value_type.at_value(@at)
  }

  @at = after
}
