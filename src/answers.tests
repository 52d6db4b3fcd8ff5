import ./decoder { decode }
import ./descriptions { interface, object, position, power, property }
import ./helpers { variant }

const call = Header {
  order: :big,
  kind: :method_call,
  serial: 7,
  path: "/",
  member: "M",
  sender: ":1.42",
}

const envelope = Envelope { serial: 2 }
const first = InterfacePosition { object: 0, interface: 0 }
const settings: [Value] = [:uint32(100), :boolean(false), :string("Example 13")]

fn demo() -> Service { Service([power()]) }

fn with_properties(types: [Str]) -> Service {
  properties = List.filled_by(types.size, i => property("P{i}", types[i]))
  Service([object("/a", [interface("a.b", properties: properties)])])
}

fn nested_variants(count: u32) -> List<Value> {
  var values = List<Value>()
  for left in reverse 0..count {
    values.push(variant(if left > 0 { "v" } else { "y" }, left + 1))
  }

  values.push(:byte(1))
  values
}

test "a result has the method's signature" {
  bytes = encode_result(demo(), call, position(0, 0, 2), envelope, [:int64(5)])
  expect bytes == encode_reply(call, Reply { serial: 2, signature: "x" }, [:int64(5)])
  expect encode_result(demo(), call, position(0, 0, 2), envelope, [:uint32(5)]) fails Refusal {
    reason: :wrong_value_type,
    place: :value(0),
  }
}

test "Get's answer is a variant of the property's type" {
  bytes = encode_property(demo(), call, position(0, 0, 0), envelope, [:uint32(80)])
  expect bytes
    == encode_reply(call, Reply { serial: 2, signature: "v" }, [variant("u", 1), :uint32(80)])
}

test "Get's answer is exactly one bare value" {
  at = position(0, 0, 0)
  expect encode_property(demo(), call, at, envelope, [variant("u", 1), :uint32(80)]) fails Refusal {
    reason: :wrong_value_type,
    place: :value(0),
  }

  expect encode_property(demo(), call, at, envelope, []) fails Refusal {
    reason: :missing_value,
    place: :value(0),
  }

  expect encode_property(demo(), call, at, envelope, [:uint32(80), :uint32(80)]) fails Refusal {
    reason: :extra_value,
    place: :value(1),
  }
}

test "GetAll's dictionary is in the order declared" {
  bytes = encode_properties(demo(), call, first, envelope, settings)
  expect bytes == encode_reply(call, Reply { serial: 2, signature: `a{sv}` }, [
    :array(12),
    :dict_entry(3),
    :string("ChargeLimit"),
    variant("u", 1),
    :uint32(100),
    :dict_entry(3),
    :string("SavesPower"),
    variant("b", 1),
    :boolean(false),
    :dict_entry(3),
    :string("Model"),
    variant("s", 1),
    :string("Example 13"),
  ])
}

test "GetAll's answer has one value for each property" {
  expect encode_properties(demo(), call, first, envelope, settings[..2]) fails Refusal {
    reason: :missing_value,
    place: :value(2),
  }

  expect encode_properties(with_properties(["u"]), call, first, envelope, settings) fails Refusal {
    reason: :extra_value,
    place: :value(1),
  }

  expect encode_properties(with_properties(["au"]), call, first, envelope, [
    :array(1),
  ]) fails Refusal { reason: :bad_descendants, place: :value(0) }
  expect encode_properties(with_properties([]), call, first, envelope, []) succeeds
}

test "a fault's place is among the bare values" {
  service = with_properties(["au", "(uu)", "u"])
  var values: List<Value> = [
    :array(1),
    :uint32(1),
    :structure(2),
    :uint32(2),
    :uint32(3),
    :uint32(4),
  ]
  at = each(1, 3, 4, 5)
  values[at] = :byte(0)
  expected = Reason.wrong_value_type.at_value(at)
  expect encode_properties(service, call, first, envelope, values) fails refusal
    and refusal == expected
  expect encode_changes(service, :little, first, [0, 1, 2], envelope, values) fails other
    and other == expected

  short: List<Value> = [:array(0), :structure(1), :uint32(2), :uint32(4)]
  expect encode_properties(service, call, first, envelope, short) fails Refusal {
    reason: :missing_value,
    place: :value(3),
  }
}

test "PropertiesChanged is from the object, in the order given, and invalidates nothing" {
  bytes = encode_changes(demo(), :big, first, [1, 0], envelope, [:boolean(true), :uint32(80)])
  message = decode(bytes, 0, 99)
  expect message.header == Header {
    order: :big,
    kind: :signal,
    flags: 1,
    serial: 2,
    path: "/org/example/Power",
    interface: "org.freedesktop.DBus.Properties",
    member: "PropertiesChanged",
    signature: `sa{sv}as`,
  }

  expect message.values == [
    :string("org.example.Power"),
    :array(8),
    :dict_entry(3),
    :string("SavesPower"),
    variant("b", 1),
    :boolean(true),
    :dict_entry(3),
    :string("ChargeLimit"),
    variant("u", 1),
    :uint32(80),
    :array(0),
  ]
}

test "PropertiesChanged is built even if no property is chosen" {
  service = Service([object("/a", [interface("a.B", properties: [property("V", "v")])])])
  bytes = encode_changes(service, :little, first, [], envelope, [])
  expect decode(bytes, 0, 99).values == [:string("a.B"), :array(0), :array(0)]
}

test "a chosen property is in the interface, and is chosen once" {
  values: List<Value> = [:uint32(80), :uint32(80)]
  expect encode_changes(demo(), :big, first, [0, 0], envelope, values) fails Refusal {
    reason: :chosen_twice,
    place: :choice(1),
  }

  expect encode_changes(demo(), :big, first, [0, each(-1, 3)], envelope, values) fails Refusal {
    reason: :not_described,
    place: :choice(1),
  }

  expect Reason.chosen_twice.at_choice(1).describe() == "a property is chosen twice (at choice 1)"
}

test "a position is in the description" {
  bad = each(-1, 3, Int.min_value(), Int.max_value())
  member = each(position(bad, 0, 0), position(0, bad, 0), position(0, 0, bad))
  expect encode_result(demo(), call, member, envelope, [:array(0)]) fails Refusal {
    reason: :not_described,
    place: :position,
  }

  expect encode_property(demo(), call, member, envelope, [:uint32(80)]) fails Refusal {
    reason: :not_described,
    place: :position,
  }

  whole =
    each(InterfacePosition { ..first, object: bad }, InterfacePosition { ..first, interface: bad })
  expect encode_properties(demo(), call, whole, envelope, settings) fails Refusal {
    reason: :not_described,
    place: :position,
  }

  expect encode_changes(demo(), :big, whole, [], envelope, []) fails Refusal {
    reason: :not_described,
    place: :position,
  }
}

test "an answer can only name the descriptors that are sent with it" {
  service = with_properties(["h"])
  with_one = Envelope { serial: 2, descriptor_count: 1 }
  expect encode_property(service, call, position(0, 0, 0), with_one, [:descriptor(0)]) succeeds
  expect encode_changes(service, :big, first, [0], with_one, [:descriptor(0)]) succeeds
  expect encode_property(service, call, position(0, 0, 0), envelope, [
    :descriptor(0),
  ]) fails Refusal { reason: :missing_descriptor, place: :value(0) }
}

test "the containers around a value count toward its depth" {
  service = with_properties(["v"])
  at = position(0, 0, 0)
  expect encode_property(service, call, at, envelope, nested_variants(each(61, 62, 63))) succeeds
  expect encode_property(service, call, at, envelope, nested_variants(64)) fails Refusal {
    reason: :too_deep,
    place: :value(63),
  }

  expect encode_properties(service, call, first, envelope, nested_variants(61)) succeeds
  expect encode_properties(service, call, first, envelope, nested_variants(62)) fails Refusal {
    reason: :too_deep,
    place: :value(61),
  }
}

test "only a call is answered" {
  expect encode_properties(
    demo(),
    Header { ..call, kind: :signal },
    first,
    envelope,
    settings,
  ) fails Refusal { reason: :not_a_call, .. }
}
