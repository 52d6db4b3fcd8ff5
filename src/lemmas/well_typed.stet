// Whatever the layout finds in some bytes has the shape that its types call for.

import ../signature { Type }
import ../standard/framing { Contents }
import ../standard/grammar
import ../standard/layout { Scope, Source, alignment_of }
import ../standard/shape

pub proof fn message(bytes: [u8], supplied_descriptors: Int, max_values: Int) {
  claim if framing.contents_of(bytes, supplied_descriptors, max_values)
      is some(Contents { header, values }) {
    shape.is_body(values, header.signature, header.descriptor_count)
  }

  if bytes.size > 0 and framing.order_of(bytes[0]) is some(order) {
    source = Source { bytes, order }
    if framing.header_of(source, supplied_descriptors, max_values) is some((header, start))
        and grammar.types_of(header.signature) is some(types) {
      fields(source, start, types, 0, types.size, Scope {
        descriptors: header.descriptor_count,
        room: 64,
      })
    }
  }
}

proof fn value(source: Source, at: Int, types: [Type], index: Int, scope: Scope) {
  decreases (scope.room, 0, 0)
  claim if source.value_at(at, types, index, scope) is some(found) {
    shape.is_value(found.values, types, index, scope)
  }

  if scope.room > 0 and types.get(index) is some(node) {
    if node.code is :variant
        and source.text_at(at, 1) is some(letters)
        and grammar.single_type_of(letters.content) is some(inner) {
      value(source, letters.end, inner, 0, scope.inner())
    }

    if node.code is :array
        and types.get(index + 1) is some(element)
        and source.array_at(at, alignment_of(element.code)) is some((first, end)) {
      elements(source.up_to(end), first, types, index + 1, scope.inner())
    }

    if node.code is :structure | :dict_entry and source.after_padding(at, 8) is some(start) {
      fields(source, start, types, index + 1, node.end, scope.inner())
    }
  }
}

proof fn elements(source: Source, at: Int, types: [Type], element: Int, scope: Scope) {
  decreases (scope.room, 1, source.bytes.size - at)
  claim if source.elements_at(at, types, element, scope) is some(found) {
    shape.are_elements(found.values, types, element, scope)
  }

  if source.value_at(at, types, element, scope) is some(first) {
    value(source, at, types, element, scope)
    elements(source, first.end, types, element, scope)
  }
}

proof fn fields(source: Source, at: Int, types: [Type], index: Int, end: Int, scope: Scope) {
  decreases (scope.room, 1, source.bytes.size - at)
  claim if source.fields_at(at, types, index, end, scope) is some(found) {
    shape.are_fields(found.values, types, index, end, scope)
  }

  if source.value_at(at, types, index, scope) is some(first) {
    value(source, at, types, index, scope)
    fields(source, first.end, types, types[index].end, end, scope)
  }
}
