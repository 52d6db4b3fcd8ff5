// What a daemon says that it serves, and how the parts of that are named by position. As in a
// Value, texts are bytes, so that bad UTF-8 from C gets a refusal. A `help` is for whoever reads
// the introspection XML, and an empty one means none.

pub data Object { path: List<u8>, interfaces: List<Interface> = [] }

pub data Interface {
  name: List<u8>,
  methods: List<Method> = [],
  signals: List<Signal> = [],
  properties: List<Property> = [],
  help: List<u8> = [],
}

pub fn Interface.method_named(self, name: [u8]) -> Size? {
  @methods.find_where(method => method.name == name)
}

pub fn Interface.property_named(self, name: [u8]) -> Size? {
  @properties.find_where(property => property.name == name)
}

// `arguments` and `results` are signatures.
pub data Method {
  name: List<u8>,
  arguments: List<u8> = [],
  results: List<u8> = [],
  help: List<u8> = [],
}

pub data Signal { name: List<u8>, signature: List<u8> = [], help: List<u8> = [] }

// The signature is one complete type.
pub data Property {
  name: List<u8>,
  signature: List<u8>,
  is_writable: Bool = false,
  help: List<u8> = [],
}

// Indexes into a description, from 0. They aren't Sizes, so that a negative one from C gets a
// refusal, and doesn't stop the process.
pub data InterfacePosition { object: Int, interface: Int }

// `member` is an index into the interface's methods, its signals or its properties.
pub data MemberPosition { object: Int, interface: Int, member: Int }

pub fn InterfacePosition.with_member(self, member: Int) -> MemberPosition {
  MemberPosition { object: @object, interface: @interface, member }
}

pub const peer = Interface {
  name: "org.freedesktop.DBus.Peer".bytes,
  methods: [Method { name: "Ping".bytes }],
}

pub const introspectable = Interface {
  name: "org.freedesktop.DBus.Introspectable".bytes,
  methods: [Method { name: "Introspect".bytes, results: "s".bytes }],
}

pub const properties_changed = Signal {
  name: "PropertiesChanged".bytes,
  signature: `sa{sv}as`.bytes,
}

pub const properties = Interface {
  name: "org.freedesktop.DBus.Properties".bytes,
  methods: [
    Method { name: "Get".bytes, arguments: "ss".bytes, results: "v".bytes },
    Method { name: "Set".bytes, arguments: "ssv".bytes },
    Method { name: "GetAll".bytes, arguments: "s".bytes, results: `a{sv}`.bytes },
  ],
  signals: [properties_changed],
}

// Every declared object has these, before its own.
pub const standard_interfaces: List<Interface> = [peer, introspectable, properties]
