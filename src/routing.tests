import ./answers { encode_properties }
import ./decoder { decode }
import ./description_helpers {
  demo, interface, method, object, position, power, property, with_properties,
}
import ./encoder { encode }
import ./header { Header, Kind }
import ./helpers { in_variants, variant }

const power_path = "/org/example/Power"
const power_name = "org.example.Power"
const peer_name = "org.freedesktop.DBus.Peer"
const properties_name = "org.freedesktop.DBus.Properties"

fn call(
  path: [u8],
  interface_name: [u8]?,
  member: [u8],
  signature: [u8] = "",
  take values: List<Value> = [],
) -> Message {
  header = Header {
    kind: :method_call,
    serial: 7,
    path,
    interface: interface_name,
    member,
    sender: ":1.42",
    signature,
  }

  Message { header, values }
}

fn get(interface_name: [u8], name: [u8], path: [u8] = power_path) -> Message {
  call(path, properties_name, "Get", "ss", [:string(interface_name), :string(name)])
}

fn get_all(interface_name: [u8], path: [u8] = power_path) -> Message {
  call(path, properties_name, "GetAll", "s", [:string(interface_name)])
}

// The value is bare, and `letters` is its type.
fn set(
  interface_name: [u8],
  name: [u8],
  letters: [u8],
  value: [Value],
  path: [u8] = power_path,
) -> Message {
  var values: List<Value> = [:string(interface_name), :string(name)]
  values.extend(in_variants(1, letters, value))
  call(path, properties_name, "Set", "ssv", values)
}

fn task(service: Service, message: Message) -> Task? {
  if route(service, message, 2) is :task(found) { found } else { none }
}

fn reply_bytes(service: Service, message: Message) -> List<u8> {
  :reply(bytes) = route(service, message, 2) else panic("it reached the daemon")
  bytes
}

fn error(service: Service, message: Message) -> Text? {
  bytes = reply_bytes(service, message)
  name = try decode(bytes, 0, 1).header.error_name
  (try name.strip_prefix("org.freedesktop.DBus.Error.")).utf8_lossy()
}

fn two_interfaces() -> Service {
  level = property("Level", "u")
  both = object("/a", [
    interface("a.One", [method("Reset")], properties: [level]),
    interface("a.Two", [method("Reset"), method("Stop", "u"), method("Ping")], properties: [level]),
  ])

  Service([both])
}

test "a declared method is run" {
  message = call(power_path, each(power_name, none), "Configure", `a{sv}`, [:array(0)])
  expect task(demo(), message) == :run(position(0, 0, 1))
}

test "a method needs its path, its interface and its signature" {
  expect error(demo(), call(each("/nope", "/org/exam"), power_name, "GetSettings"))
    == "UnknownObject"
  expect error(demo(), call("/org/example", power_name, "GetSettings")) == "UnknownInterface"
  expect error(demo(), call(power_path, power_name, "Nope")) == "UnknownMethod"
  expect error(demo(), call(power_path, power_name, "Configure")) == "InvalidArgs"
}

test "a call whose names only start with reserved ones decodes, and finds no object" {
  path = "/org/freedesktop/DBus/Local" + each("/x", "e")
  header = call(path, each("a.Fan", "org.freedesktop.DBus.Locale"), "Level").header
  bytes = encode(header, [])
  message = decode(bytes, 0, 0)
  expect message.header == header
  expect error(Service([object("/org/freedesktop/DBus/Loca"), power()]), message) == "UnknownObject"
}

test "an error goes to the caller, with one sentence" {
  bytes = reply_bytes(demo(), call("/nope", none, "Ping"))
  message = decode(bytes, 0, 1)
  expect message.values == [:string("There's no such object.")]
  expect message.header == Header {
    kind: :error,
    flags: 1,
    serial: 2,
    reply_serial: 7,
    error_name: "org.freedesktop.DBus.Error.UnknownObject",
    destination: ":1.42",
    signature: "s",
  }
}

test "Peer works on any path, if the call names it" {
  var ping = call(each("/nope", "/org", power_path), peer_name, "Ping")
  ping.header.order = :big
  bytes = reply_bytes(demo(), ping)
  expect decode(bytes, 0, 0).header == Header {
    order: :big,
    kind: :method_return,
    flags: 1,
    serial: 2,
    reply_serial: 7,
    destination: ":1.42",
  }

  expect error(demo(), call("/nope", none, "Ping")) == "UnknownObject"
  expect error(demo(), call("/nope", peer_name, "GetMachineId")) == "UnknownMethod"
  expect error(demo(), call("/nope", peer_name, "Ping", "u", [:uint32(1)])) == "InvalidArgs"
}

test "Introspect gets the path's XML" {
  bytes = reply_bytes(demo(), call("/org", none, "Introspect"))
  expect decode(bytes, 0, 1).values is [:string(xml)]
    and xml.ends_with("</interface>\n  <node name=\"example\"/>\n</node>\n")
}

test "a call with no interface needs just one to have its method" {
  two = two_interfaces()
  expect task(two, call("/a", none, "Stop", "u", [:uint32(1)])) == :run(position(0, 1, 1))
  expect error(two, call("/a", none, "Stop", "s", [:string("x")])) == "InvalidArgs"
  expect error(two, call("/a", none, each("Reset", "Ping"))) == "UnknownMethod"
  expect task(two, call("/a", "a.Two", "Ping")) == :run(position(0, 1, 2))
}

test "an empty name needs just one interface to have the property" {
  expect task(demo(), get(each("", power_name), "Model")) == :get(position(0, 0, 2))
  expect error(two_interfaces(), get("", "Level", "/a")) == "UnknownProperty"
  expect task(two_interfaces(), get("a.Two", "Level", "/a")) == :get(position(0, 1, 0))
}

test "Get needs the object's interface and its property" {
  expect error(demo(), get("a.b", "Model")) == "UnknownInterface"
  expect error(demo(), get(each(power_name, "", peer_name), "Nope")) == "UnknownProperty"
  expect error(demo(), get(power_name, "Model", "/org")) == "UnknownInterface"
}

test "GetAll needs an interface, and a standard one has no properties" {
  expect task(demo(), get_all(power_name))
    == :get_all(InterfacePosition { object: 0, interface: 0 })
  expect error(demo(), get_all(each("", "a.b"))) == "UnknownInterface"

  bytes = reply_bytes(demo(), get_all(each(peer_name, properties_name)))
  message = decode(bytes, 0, 1)
  expect message.header.signature == `a{sv}` and message.values == [:array(0)]
}

test "Set gives the daemon a bare value" {
  expect task(demo(), set(each(power_name, ""), "ChargeLimit", "u", [:uint32(80)]))
    == :set(Assignment { property: position(0, 0, 0), value: [:uint32(80)] })
}

test "Set needs a writable property, and then exactly its type" {
  expect error(demo(), set(power_name, "Model", "u", [:uint32(1)])) == "PropertyReadOnly"
  expect error(demo(), set(power_name, "Model", "s", [:string("x")])) == "PropertyReadOnly"
  expect error(demo(), set(power_name, "ChargeLimit", "i", [:int32(80)])) == "InvalidArgs"
  expect error(demo(), set(power_name, "ChargeLimit", "v", [variant("u", 1), :uint32(80)]))
    == "InvalidArgs"
}

test "Set takes the deepest value that GetAll and PropertiesChanged can carry" {
  service = with_properties([property("V", "v", is_writable: true)])
  value = each(in_variants(61, "u", [:uint32(1)]), in_variants(60, "ay", [:bytes("")]))
  message = set("a.B", "V", "v", value, "/a")
  expect task(service, message) == :set(Assignment { property: position(0, 0, 0), value })

  at = InterfacePosition { object: 0, interface: 0 }
  _ = encode_properties(service, message.header, at, Envelope { serial: 2 }, value)
  _ = encode_changes(service, :little, at, [0], Envelope { serial: 2 }, value)
}

test "Set refuses a value that's any deeper" {
  value = each(
    in_variants(62, "u", [:uint32(1)]),
    in_variants(63, "u", [:uint32(1)]),
    in_variants(61, "ay", [:bytes("")]),
  )

  service = with_properties([property("V", "v", is_writable: true)])
  expect error(service, set("a.B", "V", "v", value, "/a")) == "LimitsExceeded"
}

test "Set takes a descriptor that was supplied" {
  value = in_variants(1, "h", [:descriptor(0)])
  var message = set("a.B", "V", "v", value, "/a")
  message.header.descriptor_count = 1
  expect task(with_properties([property("V", "v", is_writable: true)]), message)
    == :set(Assignment { property: position(0, 0, 0), value })
}

test "that limit comes after Set's other errors, and isn't for a method's arguments" {
  service = with_properties(
    [property("V", "v"), property("Y", "ay", is_writable: true)],
    [method("M", "v")],
  )
  value = in_variants(62, "u", [:uint32(1)])
  expect error(service, set("a.B", "V", "v", value, "/a")) == "PropertyReadOnly"
  expect error(service, set("a.B", "Y", "v", value, "/a")) == "InvalidArgs"
  expect task(service, call("/a", "a.B", "M", "v", value)) == :run(position(0, 0, 0))
}

test "a big-endian Set that names no interface has that limit too, and a big-endian error" {
  service = with_properties([property("V", "v", is_writable: true)])
  depth = each(60, 61)
  value = in_variants(depth, "(u)", [:structure(1), :uint32(1)])
  var message = set("", "V", "v", value, "/a")
  message.header.order = :big
  if depth == 60 {
    expect task(service, message) == :set(Assignment { property: position(0, 0, 0), value })
  } else {
    bytes = reply_bytes(service, message)
    answer = decode(bytes, 0, 1)
    expect answer.header.order is :big and error(service, message) == "LimitsExceeded"
    expect answer.values == [:string("The value is too deep or too long for a property.")]
  }
}

test "only a reply needs the daemon's serial" {
  service = with_properties([property("V", "v", is_writable: true)], [method("M")])
  value = in_variants(1, "u", [:uint32(1)])
  expect route(service, call("/a", "a.B", "M"), 0) == :task(:run(position(0, 0, 0)))
  expect route(service, set("a.B", "V", "v", value, "/a"), 0)
    == :task(:set(Assignment { property: position(0, 0, 0), value }))

  too_deep = in_variants(62, "u", [:uint32(1)])
  message = each(
    call("/a", peer_name, "Ping"),
    call("/a", "a.B", "Nope"),
    set("a.B", "V", "v", too_deep, "/a"),
  )
  expect route(service, message, 0) fails Refusal { reason: :zero_serial, .. }
}

fn two_fans(left_help: Str) -> Service {
  fan = interface("a.Fan", [method("Stop")], properties: [property("Level", "u")])
  Service([object("/a", [Interface { ..fan, help: left_help.bytes }]), object("/b", [fan])])
}

test "help changes no task and no error" {
  path = each("/a", "/b")
  message = each(
    call(path, "a.Fan", "Stop"),
    call(path, "a.Fan", "Stop", "u", [:uint32(1)]),
    call(path, "a.Fan", "Nope"),
    get("a.Fan", "Level", path),
    get("a.Fan", "Nope", path),
    get_all("a.Fan", path),
  )

  expect route(two_fans("Left."), message, 2) == route(two_fans(""), message, 2)
}

test "only a call is routed" {
  var message = call("/a", "a.Two", "Stop", "u", [:uint32(1)])
  message.header.kind = each(Kind.signal, Kind.error, Kind.method_return)
  expect route(two_interfaces(), message, 2) fails Refusal { reason: :not_a_call, .. }
}
