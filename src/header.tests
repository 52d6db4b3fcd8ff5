fn full(kind: Kind) -> Header {
  Header {
    kind,
    serial: 1,
    path: "/a",
    interface: "a.b",
    member: "C",
    error_name: "a.Failed",
    reply_serial: 2,
    destination: "a.b-c",
    sender: ":1.2",
  }
}

fn fault(header: Header) -> Text {
  header.check() catch refusal {
    :field(field) = refusal.place else return refusal.reason.name
    return "{refusal.reason.name} {field.name}"
  }

  ""
}

// Leaves out each field in turn, and lists the faults.
fn needed_by(kind: Kind) -> Text {
  all = full(kind)
  [
    Header { ..all, path: none },
    Header { ..all, interface: none },
    Header { ..all, member: none },
    Header { ..all, error_name: none },
    Header { ..all, reply_serial: none },
    Header { ..all, destination: none },
    Header { ..all, sender: none },
  ].map(fault)
    .filter(found => found != "")
    .join(", ")
}

test needed_by {
  :method_call   => "missing_field path, missing_field member"
  :method_return => "missing_field reply_serial"
  :error         => "missing_field error_name, missing_field reply_serial"
  :signal        => "missing_field path, missing_field interface, missing_field member"
}

test "each field is checked by its own rule, even if this kind doesn't use it" {
  all = full(each(Kind.all))
  expect fault(Header { ..all, serial: 0 }) == "zero_serial"
  expect fault(Header { ..all, reply_serial: 0 }) == "zero_serial reply_serial"
  expect fault(Header { ..all, path: "" }) == "bad_object_path path"
  expect fault(Header { ..all, interface: "a.b-c" }) == "bad_name interface"
  expect fault(Header { ..all, member: "a.b" }) == "bad_name member"
  expect fault(Header { ..all, error_name: ":1.2" }) == "bad_name error_name"
  expect fault(Header { ..all, destination: "a" }) == "bad_name destination"
  expect fault(Header { ..all, sender: "" }) == "bad_name sender"
  expect fault(Header { ..all, path: "/org/freedesktop/DBus/Local" }) == "reserved_name path"
  expect fault(Header { ..all, interface: "org.freedesktop.DBus.Local" })
    == "reserved_name interface"
}
