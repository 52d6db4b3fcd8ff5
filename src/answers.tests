import ./decoder { decode }
import ./description_helpers { demo, position, property, with_properties }
import ./helpers { in_variants, variant }

const call = Header {
  order: :big,
  kind: :method_call,
  serial: 7,
  path: "/",
  member: "M",
  sender: ":1.42",
}

const envelope = Envelope { serial: 2 }
const first = InterfacePosition { object: 0, interface: 0 }
const settings: [Value] = [:uint32(100), :boolean(false), :string("Example 13")]

test "a result has the method's signature" {
  bytes = encode_result(demo(), call, position(0, 0, 2), envelope, [:int64(5)])
  expect bytes == encode_reply(call, Reply { serial: 2, signature: "x" }, [:int64(5)])
  expect encode_result(demo(), call, position(0, 0, 2), envelope, [:uint32(5)]) fails Refusal {
    reason: :wrong_value_type,
    place: :value(0),
  }
}

test "Get's answer is a variant of the property's type" {
  bytes = encode_property(demo(), call, position(0, 0, 0), envelope, [:uint32(80)])
  expect bytes
    == encode_reply(call, Reply { serial: 2, signature: "v" }, [variant("u", 1), :uint32(80)])
}

test "Get's answer is exactly one bare value" {
  at = position(0, 0, 0)
  expect encode_property(demo(), call, at, envelope, [variant("u", 1), :uint32(80)]) fails Refusal {
    reason: :wrong_value_type,
    place: :value(0),
  }

  expect encode_property(demo(), call, at, envelope, []) fails Refusal {
    reason: :missing_value,
    place: :value(0),
  }

  expect encode_property(demo(), call, at, envelope, [:uint32(80), :uint32(80)]) fails Refusal {
    reason: :extra_value,
    place: :value(1),
  }
}

test "GetAll's dictionary is in the order declared" {
  bytes = encode_properties(demo(), call, first, envelope, settings)
  expect bytes == encode_reply(call, Reply { serial: 2, signature: `a{sv}` }, [
    :array(12),
    :dict_entry(3),
    :string("ChargeLimit"),
    variant("u", 1),
    :uint32(100),
    :dict_entry(3),
    :string("SavesPower"),
    variant("b", 1),
    :boolean(false),
    :dict_entry(3),
    :string("Model"),
    variant("s", 1),
    :string("Example 13"),
  ])
}

test "GetAll's answer has one value for each property" {
  expect encode_properties(demo(), call, first, envelope, settings[..2]) fails Refusal {
    reason: :missing_value,
    place: :value(2),
  }

  expect encode_properties(
    with_properties([property("P0", "u")]),
    call,
    first,
    envelope,
    settings,
  ) fails Refusal { reason: :extra_value, place: :value(1) }

  expect encode_properties(with_properties([property("P0", "au")]), call, first, envelope, [
    :array(1),
  ]) fails Refusal { reason: :bad_descendants, place: :value(0) }
  expect encode_properties(with_properties([]), call, first, envelope, []) succeeds
}

test "a fault's place is among the bare values" {
  service = with_properties([property("P0", "au"), property("P1", "(uu)"), property("P2", "u")])
  var values: List<Value> = [
    :array(1),
    :uint32(1),
    :structure(2),
    :uint32(2),
    :uint32(3),
    :uint32(4),
  ]
  at = each(1, 3, 4, 5)
  values[at] = :byte(0)
  expected = Reason.wrong_value_type.at_value(at)
  expect encode_properties(service, call, first, envelope, values) fails refusal
    and refusal == expected
  expect encode_changes(service, :little, first, [0, 1, 2], envelope, values) fails other
    and other == expected

  short: List<Value> = [:array(0), :structure(1), :uint32(2), :uint32(4)]
  expect encode_properties(service, call, first, envelope, short) fails Refusal {
    reason: :missing_value,
    place: :value(3),
  }
}

test "PropertiesChanged is from the object, in the order given, and invalidates nothing" {
  bytes = encode_changes(demo(), :big, first, [1, 0], envelope, [:boolean(true), :uint32(80)])
  message = decode(bytes, 0, 99)
  expect message.header == Header {
    order: :big,
    kind: :signal,
    flags: 1,
    serial: 2,
    path: "/org/example/Power",
    interface: "org.freedesktop.DBus.Properties",
    member: "PropertiesChanged",
    signature: `sa{sv}as`,
  }

  expect message.values == [
    :string("org.example.Power"),
    :array(8),
    :dict_entry(3),
    :string("SavesPower"),
    variant("b", 1),
    :boolean(true),
    :dict_entry(3),
    :string("ChargeLimit"),
    variant("u", 1),
    :uint32(80),
    :array(0),
  ]
}

test "PropertiesChanged is built even if no property is chosen" {
  service = with_properties([property("V", "v")])
  bytes = encode_changes(service, :little, first, [], envelope, [])
  expect decode(bytes, 0, 99).values == [:string("a.B"), :array(0), :array(0)]
}

test "a chosen property is in the interface, and is chosen once" {
  values: List<Value> = [:uint32(80), :uint32(80)]
  expect encode_changes(demo(), :big, first, [0, 0], envelope, values) fails Refusal {
    reason: :chosen_twice,
    place: :choice(1),
  }

  expect encode_changes(demo(), :big, first, [0, each(-1, 3)], envelope, values) fails Refusal {
    reason: :not_described,
    place: :choice(1),
  }

  expect Reason.chosen_twice.at_choice(1).describe() == "a property is chosen twice (at choice 1)"
}

test "a position is in the description" {
  bad = each(-1, 3, Int.min_value(), Int.max_value())
  member = each(position(bad, 0, 0), position(0, bad, 0), position(0, 0, bad))
  expect encode_result(demo(), call, member, envelope, [:array(0)]) fails Refusal {
    reason: :not_described,
    place: :position,
  }

  expect encode_property(demo(), call, member, envelope, [:uint32(80)]) fails Refusal {
    reason: :not_described,
    place: :position,
  }

  whole =
    each(InterfacePosition { ..first, object: bad }, InterfacePosition { ..first, interface: bad })
  expect encode_properties(demo(), call, whole, envelope, settings) fails Refusal {
    reason: :not_described,
    place: :position,
  }

  expect encode_changes(demo(), :big, whole, [], envelope, []) fails Refusal {
    reason: :not_described,
    place: :position,
  }
}

test "an answer can only name the descriptors that are sent with it" {
  service = with_properties([property("P0", "h")])
  with_one = Envelope { serial: 2, descriptor_count: 1 }
  expect encode_property(service, call, position(0, 0, 0), with_one, [:descriptor(0)]) succeeds
  expect encode_changes(service, :big, first, [0], with_one, [:descriptor(0)]) succeeds
  expect encode_property(service, call, position(0, 0, 0), envelope, [
    :descriptor(0),
  ]) fails Refusal { reason: :missing_descriptor, place: :value(0) }
}

fn byte_at_depth(depth: Size) -> List<Value> { in_variants(depth, "y", [:byte(1)]) }

test "the containers around a value count toward its depth" {
  service = with_properties([property("P0", "v")])
  at = position(0, 0, 0)
  expect encode_property(service, call, at, envelope, byte_at_depth(each(61, 62, 63))) succeeds
  expect encode_property(service, call, at, envelope, byte_at_depth(64)) fails Refusal {
    reason: :too_deep,
    place: :value(63),
  }

  expect encode_properties(service, call, first, envelope, byte_at_depth(61)) succeeds
  expect encode_properties(service, call, first, envelope, byte_at_depth(62)) fails Refusal {
    reason: :too_deep,
    place: :value(61),
  }
}

test "only a call is answered" {
  expect encode_properties(
    demo(),
    Header { ..call, kind: :signal },
    first,
    envelope,
    settings,
  ) fails Refusal { reason: :not_a_call, .. }
}
