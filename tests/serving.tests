// Routes random calls to random services, and compares each outcome with a plain model of the rules
// in NOTES.md. The model knows only what Introspect told it, as a desktop would.

import random { Rng }
import /buswire { decode, encode, new_service, route }
import /src/decoder { Message }
import /src/description { Interface, Object }
import /src/description_helpers { interface, method, object, property, signal }
import /src/header { Header }
import /src/helpers { in_variants, variant }
import /src/service { Service }
import /src/value { Value }

const peer = "org.freedesktop.DBus.Peer"
const introspectable = "org.freedesktop.DBus.Introspectable"
const properties = "org.freedesktop.DBus.Properties"

// There are few of each, so that they often clash.
const paths: [Str] = ["/", "/a", "/ab", "/a/b", "/a/bc", "/a/b/c", "/a/b/d"]
const own_names: [Str] = ["a.One", "a.Two"]
const members: [Str] = ["Ping", "Introspect", "Get", "Set", "GetAll", "Reset"]
const signatures: [Str] = ["", "u", "s", "ss", "ssv"]
const property_names: [Str] = ["Level", "Reset"]
const property_types: [Str] = ["u", "s", "v"]

fn pick(edit rng: Rng, choices: [Str]) -> Str {
  from choices

  choices[rng.below(choices.size)]
}

fn some_of(edit rng: Rng, choices: [Str]) -> List<Str> {
  from choices

  var chosen = choices.filter(_ => rng.below(2) == 0)
  rng.shuffle(edit chosen)
  chosen
}

fn random_interface(edit rng: Rng, name: Str) -> Interface {
  interface(
    name,
    some_of(edit rng, members)
      .map(each => method(each, pick(edit rng, signatures), pick(edit rng, signatures))),
    some_of(edit rng, members).map(each => signal(each, pick(edit rng, signatures))),
    some_of(edit rng, property_names)
      .map(each => property(each, pick(edit rng, property_types), rng.below(2) == 0)),
  )
}

fn random_objects(edit rng: Rng) -> List<Object> {
  some_of(edit rng, paths).map(
    path => object(path, some_of(edit rng, own_names).map(name => random_interface(edit rng, name)))
  )
}

// Put together, these look like elements and comments, but never have two hyphens in a row.
const help_pieces: [Str] = ["é", " ", "\n", " -", "<!- ", " ->", "&", `<method name="Wipe">`]

fn random_help(edit rng: Rng) -> List<u8> {
  List.filled_by(rng.below(4), _ => pick(edit rng, help_pieces)).join("").into_bytes()
}

fn with_help(edit rng: Rng, take objects: List<Object>) -> List<Object> {
  for edit each in objects {
    for edit owner in each.interfaces {
      owner.help = random_help(edit rng)
      for edit its in owner.methods { its.help = random_help(edit rng) }
      for edit its in owner.signals { its.help = random_help(edit rng) }
      for edit its in owner.properties { its.help = random_help(edit rng) }
    }
  }

  objects
}

fn call_of(path: Str, name: Str, member: Str, signature: Str) -> Header {
  header = Header { kind: :method_call, serial: 7, path, member, signature }
  if name.is_empty() { header } else { Header { ..header, interface: name } }
}

fn random_call(edit rng: Rng, path: Str) -> List<u8> {
  names = ["", peer, introspectable, properties, "a.One", "a.Two"]
  (member, signature) = if rng.below(2) == 0 {
    (pick(edit rng, members), pick(edit rng, signatures))
  } else {
    [("GetAll", "s"), ("Get", "ss"), ("Set", "ssv")][rng.below(3)]
  }

  var values = List<Value>()
  if signature == "u" { values.push(:uint32(1)) }
  if signature.starts_with("s") { values.push(:string(pick(edit rng, names))) }
  if signature.starts_with("ss") { values.push(:string(pick(edit rng, property_names))) }
  if signature == "ssv" {
    match pick(edit rng, property_types) {
      "u" => values.extend([variant("u", 1), :uint32(1)])
      "s" => values.extend([variant("s", 1), :string("x")])
      else => {
        depth = [1, 61, 62, 63][rng.below(4)]
        values.extend(in_variants(1 + depth, "u", [:uint32(1)]))  // The first is Set's own.
      }
    }
  }

  name = if rng.below(2) == 0 { properties } else { pick(edit rng, names) }
  encode(call_of(path, name, member, signature), values)
}

// ---- What the library says ----

data Listing { interfaces: List<Interface> = [], children: List<Text> = [] }

fn introspect(service: Service, path: Str) -> Listing? {
  call = Message { header: call_of(path, introspectable, "Introspect", ""), values: [] }
  :reply(bytes) = route(service, call, 2) else panic("Introspect reached the daemon")
  reply = decode(bytes, 0, 1)
  if reply.header.kind is :error { return none }
  [:string(xml)] = reply.values else panic("Introspect gave no text")

  var listing = Listing {}, rest = xml.utf8() else panic("the XML isn't UTF-8")
  while not rest.is_empty() {
    (help, element) = cut_help(rest)
    (line, later) = element.cut('\n')
    read_line(edit listing, line.trim().split('"').list(), help)
    rest = later else ""
  }

  listing
}

// Returns the text of any comment that comes first, and what follows that.
fn cut_help(xml: Str) -> (Str, Str) {
  inside = xml.trim_start().strip_prefix("<!-- ") else return ("", xml)
  (help, some(after)) = inside.cut_text(" -->\n") else panic("a comment doesn't end")
  expect not help.is_empty()
  expect ["<interface ", "<method ", "<signal ", "<property "].any(
    tag => after.trim_start().starts_with(tag)
  )
  (help, after)
}

fn read_line(edit listing: Listing, parts: [Str], help: Str) {
  if parts is ["<node name=", name, _] { listing.children.push(name) }
  if parts is ["<interface name=", name, _] { listing.interfaces.push(interface(name, help: help)) }
  edit open = listing.interfaces.last() else return
  match parts {
    ["<method name=", name, _] => open.methods.push(method(name, help: help))
    ["<signal name=", name, _] => open.signals.push(signal(name, help: help))
    ["<arg type=", letters, _, "in", _] =>
      open.methods[open.methods.size - 1].arguments.extend(letters)
    ["<arg type=", letters, _, "out", _] =>
      open.methods[open.methods.size - 1].results.extend(letters)
    ["<arg type=", letters, _] => open.signals[open.signals.size - 1].signature.extend(letters)
    ["<property name=", name, _, letters, _, access, _] =>
      open.properties.push(property(name, letters, access == "readwrite", help))
    else => {}
  }
}

fn task_text(verb: Str, path: [u8], owner: Interface, member: [u8]) -> Text {
  "{verb} {path.utf8_lossy()} {owner.name.utf8_lossy()} {member.utf8_lossy()}"
}

fn outcome(objects: [Object], service: Service, call: Message) -> Text {
  match route(service, call, 2) {
    :reply(bytes) => {
      header = decode(bytes, 0, 1).header
      name = header.error_name else return "reply {header.signature.utf8_lossy()}"
      name.utf8_lossy().trim_prefix("org.freedesktop.DBus.Error.")
    }
    :task(:get_all(at)) =>
      task_text("get all", objects[at.object].path, objects[at.object].interfaces[at.interface], "")
    :task(:run(at)) => {
      owner = objects[at.object].interfaces[at.interface]
      task_text("run", objects[at.object].path, owner, owner.methods[at.member].name)
    }
    :task(:get(at)) => {
      owner = objects[at.object].interfaces[at.interface]
      task_text("Get", objects[at.object].path, owner, owner.properties[at.member].name)
    }
    :task(:set(assignment)) => {
      expect assignment.value == call.values[3..]
      at = assignment.property
      owner = objects[at.object].interfaces[at.interface]
      task_text("Set", objects[at.object].path, owner, owner.properties[at.member].name)
    }
  }
}

// ---- The model ----

fn standard() -> List<Interface> {
  [
    interface(peer, [method("Ping")]),
    interface(introspectable, [method("Introspect", "", "s")]),
    interface(
      properties,
      [method("Get", "ss", "v"), method("Set", "ssv"), method("GetAll", "s", `a{sv}`)],
      [signal("PropertiesChanged", `sa{sv}as`)],
    ),
  ]
}

fn words(path: [u8]) -> List<Text> {
  path.split('/').filter(word => not word.is_empty()).map(word => word.utf8_lossy())
}

fn expected_listing(objects: [Object], path: Str) -> Listing? {
  var children = List<Text>()
  for each in objects {
    all_words = words(each.path)
    if all_words.strip_prefix(words(path)) is some([child, ..]) { children.push_unique(child) }
  }

  if objects.first_where(each => each.path == path) is some(found) {
    return Listing { interfaces: standard() + found.interfaces, children }
  }

  if path != "/" and children.is_empty() { return none }
  Listing { interfaces: standard()[..2], children }
}

fn expected_outcome(listing: Listing?, call: Message) -> Text {
  Header { path, interface: name, member, signature, .. } = call.header
  if listing is none and name != peer { return "UnknownObject" }

  named = (listing?.interfaces else standard()).filter(each => name is none or each.name == name)
  if named.is_empty() { return "UnknownInterface" }
  [owner] =
    named.filter(each => each.methods.any(its => its.name == member)) else return "UnknownMethod"
  called = owner.methods.filter(its => its.name == member)[0]
  if called.arguments != signature { return "InvalidArgs" }

  if owner.name == properties {
    expected_access(
      listing?.interfaces else [],
      path else "",
      called.name.utf8_lossy(),
      call.values,
    )
  } else if standard().has(owner) {
    "reply {called.results.utf8_lossy()}"
  } else {
    task_text("run", path else "", owner, called.name)
  }
}

fn expected_access(interfaces: [Interface], path: [u8], verb: Str, values: [Value]) -> Text {
  :string(name) = values[0] else panic("the signature starts with s")
  named = interfaces.filter(each => each.name == name or (name.is_empty() and verb != "GetAll"))
  if named.is_empty() { return "UnknownInterface" }
  [_, :string(wanted), ..] = values else {
    return if standard().has(named[0]) {
      `reply a{sv}`
    } else {
      task_text("get all", path, named[0], "")
    }
  }

  [owner] = named.filter(each => each.properties.any(its => its.name == wanted))
    else return "UnknownProperty"
  found = owner.properties.filter(its => its.name == wanted)[0]
  if values is [_, _, :variant(given), ..] {
    if not found.is_writable { return "PropertyReadOnly" }
    if given.signature != found.signature { return "InvalidArgs" }

    // GetAll has an array, an entry and a variant around the value, whose variants are all nested.
    if 3 + values[3..].count(value => value is :variant(_)) > 64 { return "LimitsExceeded" }
  }

  task_text(verb, path, owner, wanted)
}

// Returns the first word of each outcome.
fn try_service(seed: u64) -> Set<Text> {
  var rng = random.new(seed), seen = Set<Text>()
  bare_objects = random_objects(edit rng)
  objects = with_help(edit rng, bare_objects)
  bare = new_service(bare_objects)
  service = new_service(objects)
  for path in paths {
    listing = introspect(service, path)
    expect listing == expected_listing(objects, path)
    expect introspect(bare, path) == expected_listing(bare_objects, path)
    for _ in 0..40 {
      bytes = random_call(edit rng, path)
      call = decode(bytes, 0, 99)
      found = outcome(objects, service, call)
      expect found == expected_outcome(listing, call)

      // Help changes nothing but Introspect's reply, which is the only one that's a string.
      if found != "reply s" { expect route(service, call, 2) == route(bare, call, 2) }
      seen.add(found.cut(' ').0)
    }
  }

  seen
}

test "introspection lists what was declared, and calls go just where it says" (seed: u64) {
  _ = try_service(seed)
}

test "those calls reach every outcome" {
  var seen = Set<Text>()
  for seed in 0..10 { seen.add_all(try_service(u64(seed))) }
  expect seen.keys().sorted().join(" ")
    == "Get InvalidArgs LimitsExceeded PropertyReadOnly Set UnknownInterface UnknownMethod UnknownObject UnknownProperty get reply run"
}
