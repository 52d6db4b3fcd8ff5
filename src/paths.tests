import ./description_helpers { interface, object, power }

fn names_at(service: Service, path: Str) -> Text? {
  names = (try offers_at(service, path)).map(offer => offer.interface.name.utf8_lossy())
  names.join(" ").replace("org.freedesktop.DBus.", "")
}

fn children(paths: [Str], parent: Str) -> List<Text> {
  children_of(Service(paths.map(path => object(path))), parent).map(name => name.utf8_lossy())
}

test "a declared object has the standard interfaces, and then its own" {
  service = Service([object("/a"), object("/a/b", [interface("a.Two"), interface("a.One")])])
  expect names_at(service, "/a") == "Peer Introspectable Properties"
  expect names_at(service, "/a/b") == "Peer Introspectable Properties a.Two a.One"
  expect (try offers_at(service, "/a/b"))[4].position
    == InterfacePosition { object: 1, interface: 1 }
}

test "the root and an object's ancestors exist, but have no properties" {
  expect names_at(Service([power()]), each("/", "/org", "/org/example")) == "Peer Introspectable"
  expect names_at(Service([]), "/") == "Peer Introspectable"
}

test "no other path exists" {
  path =
    each("/nope", "/org/exam", "/org/example/Pow", "/org/example/Powers", "/org/example/Power/a")
  expect names_at(Service([power()]), path) is none
}

test "each direct child is listed once, in the order declared" {
  paths = ["/a/bc", "/a/b/c", "/", "/a/b/d", "/ab", "/a/b", "/a"]
  expect children(paths, "/") == ["a", "ab"]
  expect children(paths, "/a") == ["bc", "b"]
  expect children(paths, "/a/b") == ["c", "d"]
  expect children(paths, "/a/bc").is_empty()
  expect children([], "/").is_empty()
}
