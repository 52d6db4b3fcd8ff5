// Short ways to write a description or a service in a test.

import ./description { Interface, MemberPosition, Method, Object, Property, Signal }
import ./service { Service }

pub fn object(path: [u8], take interfaces: List<Interface> = []) -> Object {
  Object { path, interfaces }
}

pub fn interface(
  name: [u8],
  take methods: List<Method> = [],
  take signals: List<Signal> = [],
  take properties: List<Property> = [],
  help: [u8] = "",
) -> Interface {
  Interface { name, methods, signals, properties, help }
}

pub fn method(name: [u8], arguments: [u8] = "", results: [u8] = "", help: [u8] = "") -> Method {
  Method { name, arguments, results, help }
}

pub fn signal(name: [u8], signature: [u8] = "", help: [u8] = "") -> Signal {
  Signal { name, signature, help }
}

pub fn property(
  name: [u8],
  signature: [u8],
  is_writable: Bool = false,
  help: [u8] = "",
) -> Property {
  Property { name, signature, is_writable, help }
}

pub fn position(object_index: Int, interface_index: Int, member: Int) -> MemberPosition {
  MemberPosition { object: object_index, interface: interface_index, member }
}

// The demo's.
pub fn power() -> Object {
  object("/org/example/Power", [
    interface(
      "org.example.Power",
      [
        method("GetSettings", "", `a{sv}`),
        method("Configure", `a{sv}`, help: "Sets ChargeLimit, SavesPower or both."),
        method("MeasureFirmware", "h", "x"),
      ],
      properties: [
        property(
          "ChargeLimit",
          "u",
          is_writable: true,
          help: "The percentage at which charging stops, from 0 to 100.",
        ),
        property("SavesPower", "b", is_writable: true),
        property("Model", "s"),
      ],
    ),
  ])
}

pub fn demo() -> Service { Service([power()]) }

// The object /a has one interface, a.B, with these members.
pub fn with_properties(
  take properties: List<Property>,
  take methods: List<Method> = [],
) -> Service {
  Service([object("/a", [interface("a.B", methods, properties: properties)])])
}
