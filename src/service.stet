// Checks a daemon's description of its objects.

must not panic

import ./description { Interface, InterfacePosition, MemberPosition, Object, standard_interfaces }
import ./header { reserved_interface, reserved_path }
import ./lemmas/comments
import ./refusal { Reason }
import ./repeats { first_repeat }
import ./signature
import ./standard/services
import ./standard/xml
import ./text

const max_help_size = 1024

// A description that has been checked.
pub type Service { pub readonly objects: List<Object> }
  claim services.is_valid(@objects)

// Why a description is refused, and where.
pub data Flaw { reason: Reason, part: Part }

pub type Part =
  | object(Int)
  | interface(InterfacePosition)
  | method(MemberPosition)
  | signal(MemberPosition)
  | property(MemberPosition)

// One line for a log.
export fn Flaw.describe(self) -> Text {
  place = match @part {
    :object(object) => "object {object}"
    :interface(at) => "object {at.object}, interface {at.interface}"
    :method(at) => "object {at.object}, interface {at.interface}, method {at.member}"
    :signal(at) => "object {at.object}, interface {at.interface}, signal {at.member}"
    :property(at) => "object {at.object}, interface {at.interface}, property {at.member}"
  }

  "{@reason.explanation} ({place})"
}

pub fn Service.new(objects: [Object]) -> Service fails Flaw {
  claim succeeds == services.is_valid(objects)
  claim if succeeds { result.objects == objects }

  for index, object in objects { check_object(object, index) }
  if first_repeat(objects.map(object => object.path[..])) is some(index) {
    fail Flaw { reason: :declared_twice, part: :object(index) }
  }

  Service { objects }
}

fn check_object(object: Object, position: Int) fails Flaw {
  claim succeeds == services.is_valid_object(object)

  part = Part.object(position)
  if not text.is_object_path(object.path) { fail Flaw { reason: :bad_object_path, part } }

  // A bus compares just the start of a path or an interface, and disconnects whoever sent it.
  if object.path.starts_with(reserved_path) { fail Flaw { reason: :reserved_name, part } }

  for index, interface in object.interfaces {
    check_interface(interface, InterfacePosition { object: position, interface: index })
  }

  if first_repeat(object.interfaces.map(interface => interface.name[..])) is some(index) {
    at = InterfacePosition { object: position, interface: index }
    fail Flaw { reason: :declared_twice, part: :interface(at) }
  }
}

fn check_interface(interface: Interface, at: InterfacePosition) fails Flaw {
  claim succeeds == services.is_valid_interface(interface)

  part = Part.interface(at)
  if not text.is_interface_name(interface.name) { fail Flaw { reason: :bad_name, part } }
  if interface.name.starts_with(reserved_interface) { fail Flaw { reason: :reserved_name, part } }
  if standard_interfaces.any(standard => standard.name == interface.name) {
    fail Flaw { reason: :standard_interface, part }
  }

  check_help(interface.help, part)
  check_names(interface.methods.map(method => method.name[..]), i => :method(at.with_member(i)))
  check_names(interface.signals.map(signal => signal.name[..]), i => :signal(at.with_member(i)))
  check_names(interface.properties.map(each => each.name[..]), i => :property(at.with_member(i)))

  for index, method in interface.methods {
    check_signature(method.arguments, :method(at.with_member(index)))
    check_signature(method.results, :method(at.with_member(index)))
    check_help(method.help, :method(at.with_member(index)))
  }

  for index, signal in interface.signals {
    check_signature(signal.signature, :signal(at.with_member(index)))
    check_help(signal.help, :signal(at.with_member(index)))
  }

  for index, property in interface.properties {
    _ = signature.parse_single(property.signature) catch reason {
      fail Flaw { reason, part: :property(at.with_member(index)) }
    }

    check_help(property.help, :property(at.with_member(index)))
  }
}

// Checks the names of an interface's methods, its signals or its properties.
fn check_names(names: [[u8]], part_at: fn(Int) -> Part) fails Flaw {
  if names.find_where(name => not text.is_member_name(name)) is some(index) {
    fail Flaw { reason: :bad_name, part: part_at(index) }
  }

  if first_repeat(names) is some(index) {
    fail Flaw { reason: :declared_twice, part: part_at(index) }
  }
}

fn check_signature(letters: [u8], part: Part) fails Flaw {
  _ = signature.parse(letters) catch reason { fail Flaw { reason, part } }
}

fn check_help(help: [u8], part: Part) fails Flaw {
  claim succeeds == services.is_valid_help(help)

  if help.size > max_help_size { fail Flaw { reason: :help_too_long, part } }
  if not text.is_string(help) { fail Flaw { reason: :bad_help, part } }
  if not fits_in_comment(help) { fail Flaw { reason: :help_breaks_xml, part } }
}

// An XML comment has no escapes. With "-->", the rest of a text could list members that don't
// exist, and with any of these, a conforming parser would refuse the whole document.
fn fits_in_comment(help: [u8]) -> Bool {
  claim result == xml.is_comment(services.comment_of(help))

  proof comments.just_the_text_matters(help)
  not help.contains("--")
    and not help.contains("\u{fffe}")
    and not help.contains("\u{ffff}")
    and help.all(c => c >= ' ' or c is '\t' | '\n' | '\r')
}
