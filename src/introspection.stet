// Writes the XML that Introspect answers with. Nothing in it needs escaping, since a checked name
// or signature has no quote, ampersand or angle bracket, and a checked help text fits in a comment.

must not panic

import ./description { Interface }
import ./paths { Offer }
import ./standard/services { comment_of }

const doctype = """
  <!DOCTYPE node PUBLIC "-//freedesktop//DTD D-BUS Object Introspection 1.0//EN"
   "http://www.freedesktop.org/standards/dbus/1.0/introspect.dtd">
  """

pub fn xml_of(offers: [Offer], children: [[u8]]) -> List<u8> {
  var xml = concat([doctype, "\n<node>\n"])
  for offer in offers { add_interface(edit xml, offer.interface) }
  for child in children { add_line(edit xml, [`  <node name="`, child, `"/>`]) }
  add_line(edit xml, ["</node>"])
  xml
}

fn add_interface(edit xml: List<u8>, interface: Interface) {
  add_help(edit xml, "  ", interface.help)
  add_line(edit xml, [`  <interface name="`, interface.name, `">`])
  for method in interface.methods {
    add_help(edit xml, "    ", method.help)
    add_line(edit xml, [`    <method name="`, method.name, `">`])
    add_arguments(edit xml, method.arguments, ` direction="in"`)
    add_arguments(edit xml, method.results, ` direction="out"`)
    add_line(edit xml, ["    </method>"])
  }

  for signal in interface.signals {
    add_help(edit xml, "    ", signal.help)
    add_line(edit xml, [`    <signal name="`, signal.name, `">`])
    add_arguments(edit xml, signal.signature, "")
    add_line(edit xml, ["    </signal>"])
  }

  for property in interface.properties {
    access = if property.is_writable { ` access="readwrite"/>` } else { ` access="read"/>` }
    add_help(edit xml, "    ", property.help)
    add_line(edit xml, [
      `    <property name="`,
      property.name,
      `" type="`,
      property.signature,
      `"`,
      access,
    ])
  }

  add_line(edit xml, ["  </interface>"])
}

fn add_help(edit xml: List<u8>, indent: [u8], help: [u8]) {
  // It's the very comment that `new_service` checked.
  claim xml == if help.is_empty() { old xml } else { old xml + indent + comment_of(help) + ['\n'] }

  if not help.is_empty() { add_line(edit xml, [indent, "<!-- ", help, " -->"]) }
}

// Adds an argument for each complete type of a well-formed signature.
fn add_arguments(edit xml: List<u8>, signature: [u8], direction: [u8]) {
  var start = 0, open_brackets = 0
  for at, letter in signature {
    if letter is '(' | '{' { open_brackets += 1 }
    if letter is ')' | '}' { open_brackets -= 1 }
    if open_brackets == 0 and letter != 'a' {
      add_line(edit xml, [`      <arg type="`, signature[start..at + 1], `"`, direction, "/>"])
      start = at + 1
    }
  }
}

fn add_line(edit xml: List<u8>, parts: [[u8]]) {
  for part in parts { xml.extend(part) }
  xml.push('\n')
}
