// Reads the values that a signature describes into a flat tree.

must not panic

import ./input { Input }
import ./refusal { Reason, Refusal }
import ./signature { Type, is_tree }
import ./standard/layout { Found, Scope, joined }
import ./value { Value, Variant, are_safe }
import ./wire { Depth, max_nesting }

// Reads one value for each of the complete types.
pub fn read_values(
  edit input: Input,
  types: [Type],
  descriptor_count: u32,
  max_values: u32,
) -> List<Value> fails Refusal {
  from input
  spec scope = Scope { descriptors: descriptor_count, room: 64 }
  spec expected = (old input).source().fields_at(old input.at, types, 0, types.size, scope)

  proved require is_tree(types)
  claim if succeeds { input.is_past(old input, 0) }
  claim if succeeds {
    result.size <= max_values and are_safe(result, descriptor_count)
  }

  claim succeeds == is_within(expected, max_values)
  claim if succeeds { identical(expected, Found { values: result, end: input.at }) }

  var reader = Reader { descriptor_count, max_values }
  reader.read_fields(edit input, types, 0, types.size, 0)
  reader.values
}

// Reads one variant, which is inside `depth` containers.
pub fn read_variant(
  edit input: Input,
  depth: Depth,
  descriptor_count: u32,
  max_values: u32,
) -> List<Value> fails Refusal {
  from input
  spec scope = Scope { descriptors: descriptor_count, room: 64 - depth }
  spec expected =
    (old input).source().value_at(old input.at, [Type { code: :variant, end: 1 }], 0, scope)

  claim if succeeds { input.is_past(old input, 1) and result.size <= max_values }
  claim succeeds == is_within(expected, max_values)
  claim if succeeds { identical(expected, Found { values: result, end: input.at }) }

  var reader = Reader { descriptor_count, max_values }
  reader.read_value(edit input, [Type { code: :variant, end: 1 }], 0, depth)
  reader.values
}

type Reader { descriptor_count: u32, max_values: u32, values: List<Value> = [] }
  claim @values.size <= @max_values and are_safe(@values, @descriptor_count)

spec fn is_within(expected: Found?, max_values: Int) -> Bool {
  expected is some(found) and found.values.size <= max_values
}

spec fn Reader.scope(self, depth: Int) -> Scope {
  Scope { descriptors: @descriptor_count, room: 64 - depth }
}

// Reads a value for each of the sibling types from `first` up to `end`.
fn Reader.read_fields(
  edit self,
  edit input: Input,
  types: [Type],
  first: Size,
  end: Size,
  depth: Depth,
) fails Refusal {
  spec next =
    (old input).source().fields_at(old input.at, types, first, end, (old self).scope(depth))
  spec expected = joined(old @values, next)

  proved require is_tree(types) and end <= types.size
  decreases 3 * (max_nesting - depth) + 2
  claim if succeeds {
    input.is_past(old input, Int(first < end)) and @values.size >= old @values.size
  }

  claim succeeds == is_within(expected, @max_values)
  claim if succeeds {
    identical(expected, Found { values: @values, end: input.at })
  }

  var field = first
  while field < end {
    spec rest = input.source().fields_at(input.at, types, field, end, @scope(depth))

    invariant identical(expected, joined(@values, rest))

    @read_value(edit input, types, field, depth)
    field = types[field].end
  }
}

fn Reader.read_value(edit self, edit input: Input, types: [Type], index: Size, depth: Depth)
    fails Refusal {
  spec next = (old input).source().value_at(old input.at, types, index, (old self).scope(depth))
  spec expected = joined(old @values, next)

  proved require is_tree(types) and index < types.size
  decreases 3 * (max_nesting - depth) + 1
  claim if succeeds {
    input.is_past(old input, 1) and @values.size >= old @values.size
  }

  claim succeeds == is_within(expected, @max_values)
  claim if succeeds {
    identical(expected, Found { values: @values, end: input.at })
  }

  start = input.at
  value: Value = match types[index].code {
    :byte => :byte(input.byte())
    :boolean => :boolean(input.boolean())
    :int16 => :int16(i16.wrap(input.uint16()))
    :uint16 => :uint16(input.uint16())
    :int32 => :int32(i32.wrap(input.uint32()))
    :uint32 => :uint32(input.uint32())
    :int64 => :int64(Int.wrap(input.uint64()))
    :uint64 => :uint64(input.uint64())
    :float64 => :float64(F64.from_bits(input.uint64()))
    :descriptor => :descriptor(input.descriptor(@descriptor_count))
    :string => :string(input.string())
    :object_path => :object_path(input.object_path())
    :signature => :signature(input.signature())
    :variant | :array | :structure | :dict_entry =>
      return @read_container(edit input, types, index, depth)
  }

  @add(value, start)
}

fn Reader.read_container(edit self, edit input: Input, types: [Type], index: Size, depth: Depth)
    fails Refusal {
  spec next = (old input).source().container_at(old input.at, types, index, (old self).scope(depth))
  spec expected = joined(old @values, next)

  proved require is_tree(types) and index < types.size and not types[index].code.is_basic
  decreases 3 * (max_nesting - depth)
  claim if succeeds {
    input.is_past(old input, 1) and @values.size >= old @values.size
  }

  claim succeeds == is_within(expected, @max_values)
  claim if succeeds {
    identical(expected, Found { values: @values, end: input.at })
  }

  start = input.at
  if depth == max_nesting { fail Reason.too_deep.at_offset(start) }

  // This holds the container's place until its descendants have been counted.
  slot = @values.size
  @add(:array(0), start)

  Type { code, end } = types[index]
  inner = index + 1
  container: Value = match code {
    :variant => {
      letters = input.unchecked_signature()
      parsed = signature.parse_single(letters) catch reason { fail reason.at_offset(start) }
      @read_value(edit input, parsed.types(), 0, depth + 1)
      :variant(Variant { signature: letters, descendants: @count_after(slot) })
    }
    :array if types[inner].code is :byte => {
      elements = input.array(1)
      :bytes(elements.bytes[elements.at..])
    }
    :array => {
      var elements = input.array(types[inner].code.alignment)
      spec whole =
        joined(@values, elements.source().elements_at(elements.at, types, inner, @scope(depth + 1)))
      while not elements.is_done() {
        spec rest = elements.source().elements_at(elements.at, types, inner, @scope(depth + 1))

        invariant identical(whole, joined(@values, rest))

        @read_value(edit elements, types, inner, depth + 1)
      }

      :array(@count_after(slot))
    }
    else => {
      input.align(8)
      @read_fields(edit input, types, inner, end, depth + 1)
      if code is :structure {
        :structure(@count_after(slot))
      } else {
        :dict_entry(@count_after(slot))
      }
    }
  }

  @values[slot] = container
}

inline fn Reader.count_after(self, slot: Size) -> u32 { u32(@values.size - slot - 1) }

inline fn Reader.add(edit self, value: Value, start: Size) fails Refusal {
  from value

  proved require value.is_safe(@descriptor_count) and value.descendants() == 0

  if @values.size >= @max_values { fail Reason.too_many_values.at_offset(start) }
  @values.push(value)
}
