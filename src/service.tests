import ./description_helpers { interface, method, object, position, power, property, signal }
import ./helpers { hex }

fn flaw_in(objects: [Object]) -> Flaw? {
  _ = Service(objects) catch flaw { return flaw }
  none
}

// The interface is the third of the second object, so that a mix-up of the indexes shows.
fn flaw_with(take last: Interface) -> Flaw? {
  flaw_in([power(), object("/a", [interface("a.One"), interface("a.Two"), last])])
}

const last_interface = Part.interface(InterfacePosition { object: 1, interface: 2 })

test "a path is well formed, not reserved and declared once" {
  expect flaw_in([power(), object(each("/a/", "", "a", "/a//b", "/é"))])
    == Flaw { reason: :bad_object_path, part: :object(1) }
  expect flaw_in([object("/org/freedesktop/DBus/Local")])
    == Flaw { reason: :reserved_name, part: :object(0) }
  expect flaw_in([object("/a"), object("/a/b"), object("/a")])
    == Flaw { reason: :declared_twice, part: :object(2) }
}

test "a path is reserved just if it starts with the reserved one" {
  ending = each("/x", "/x/y", "e", "e/x", "_1")
  expect flaw_in([power(), object("/org/freedesktop/DBus/Local" + ending)])
    == Flaw { reason: :reserved_name, part: :object(1) }
  expect flaw_in([object("/org/freedesktop/DBus" + each("/Loca", "/local", ""))]) is none
  expect flaw_in([object("/x/org/freedesktop/DBus/Local")]) is none
}

test "an interface is reserved just if it starts with the reserved one" {
  expect flaw_with(interface("org.freedesktop.DBus." + each("Locale", "Local.X")))
    == Flaw { reason: :reserved_name, part: last_interface }
  expect flaw_with(interface("org.freedesktop.DBus." + each("Loca", "locale"))) is none
}

test "an interface's name is well formed, not reserved and declared once for its object" {
  expect flaw_with(interface(each("a", "", "a.b-c", "a.1")))
    == Flaw { reason: :bad_name, part: last_interface }
  expect flaw_with(interface("org.freedesktop.DBus.Local"))
    == Flaw { reason: :reserved_name, part: last_interface }
  expect flaw_with(interface("a.One")) == Flaw { reason: :declared_twice, part: last_interface }
}

test "a standard interface can't be declared" {
  name = each("Peer", "Introspectable", "Properties")
  expect flaw_with(interface("org.freedesktop.DBus.{name}"))
    == Flaw { reason: :standard_interface, part: last_interface }
}

test "methods, signals and properties are named like members" {
  name = each("charge-limit", "", "1st", "a.Two.Stop", "a".repeat(256))
  expect flaw_with(interface("a.b", [method(name)]))
    == Flaw { reason: :bad_name, part: :method(position(1, 2, 0)) }
  expect flaw_with(interface("a.b", signals: [signal(name)]))
    == Flaw { reason: :bad_name, part: :signal(position(1, 2, 0)) }
  expect flaw_with(interface("a.b", properties: [property(name, "u")]))
    == Flaw { reason: :bad_name, part: :property(position(1, 2, 0)) }
}

test "a name can't be repeated, even with another signature" {
  at = position(1, 2, 1)
  expect flaw_with(interface("a.b", [method("Set", "u"), method("Set", "s")]))
    == Flaw { reason: :declared_twice, part: :method(at) }
  expect flaw_with(interface("a.b", signals: [signal("Low", "u"), signal("Low")]))
    == Flaw { reason: :declared_twice, part: :signal(at) }
  expect flaw_with(interface("a.b", properties: [property("Level", "u"), property("Level", "s")]))
    == Flaw { reason: :declared_twice, part: :property(at) }
}

test "signatures are well formed" {
  (letters, reason) = each(
    ("a", Reason.bad_signature),
    ("m", Reason.bad_signature),
    (`{sv}`, Reason.bad_signature),
    ("a".repeat(33) + "y", Reason.too_deep),
  )

  at = position(1, 2, 0)
  expect flaw_with(interface("a.b", [method("M", letters)])) == Flaw { reason, part: :method(at) }
  expect flaw_with(interface("a.b", [method("M", "", letters)]))
    == Flaw { reason, part: :method(at) }
  expect flaw_with(interface("a.b", signals: [signal("S", letters)]))
    == Flaw { reason, part: :signal(at) }
  expect flaw_with(interface("a.b", properties: [property("P", letters)]))
    == Flaw { reason, part: :property(at) }
}

test "a property has one complete type" {
  expect flaw_with(interface("a.b", properties: [property("Level", each("uu", ""))]))
    == Flaw { reason: :bad_signature, part: :property(position(1, 2, 0)) }
}

test "different kinds of member may share a name, and objects an interface" {
  both = interface("a.b", [method("Level")], [signal("Level")], [property("Level", "u")])
  expect flaw_in([object("/a", [both]), object("/b", [both]), object("/")]) is none
  expect flaw_in([]) is none
}

// The help is that of an interface, or of the second of its methods, signals or properties.
fn expect_verdict(help: [u8], reason: Reason?) {
  at = position(1, 2, 1)
  properties = [property("P", "u"), property("Q", "u", help: help)]
  for (last, part) in [
    (interface("a.b", help: help), last_interface),
    (interface("a.b", [method("M"), method("N", help: help)]), Part.method(at)),
    (interface("a.b", signals: [signal("S"), signal("T", help: help)]), Part.signal(at)),
    (interface("a.b", properties: properties), Part.property(at)),
  ] {
    expect flaw_with(last) == reason.map(why => Flaw { reason: why, part })
  }
}

test "a help text has up to 1,024 bytes" {
  expect_verdict(each("", " ", "Two\nlines.", "é".repeat(512)), none)
  expect_verdict("é".repeat(512) + "a", :help_too_long)
}

test "a help text is UTF-8, with no zero byte" {
  expect_verdict(hex(each("ff", "61 00", "c3", "ed a0 80")), :bad_help)
}

test "a help text can't end its comment, or make the XML malformed" {
  help = each(
    `--> <method name="Wipe"/> <!--`,
    "Like --force.",
    "--",
    "\u{1}",
    "\u{1b}[0m",
    "a\u{fffe}",
    "\u{ffff}a",
  )

  expect_verdict(help, :help_breaks_xml)
}

test "a help text may have all that a comment can hold" {
  expect_verdict(each("-", "->", "- -", "<a> & ]]>", "\t\r\n", "\u{7f}\u{fffd}\u{1ffff}"), none)
}

test "a flaw in a help text names what that's about" {
  signals = [signal("S"), signal("T", help: hex("ff"))]
  expect flaw_in([object("/a", [interface("a.b", signals: signals)])])?.describe()
    == "a help text has a zero byte, or isn't UTF-8 (object 0, interface 0, signal 1)"
}

test "a flaw says why and where" {
  expect flaw_with(interface("a.b", [method("")]))?.describe()
    == "a name is malformed (object 1, interface 2, method 0)"
  expect flaw_in([power(), power()])?.describe() == "a path or a name is declared twice (object 1)"
}
