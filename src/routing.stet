// Decides what becomes of a method call, by the description of the service.

must not panic

import ./answers { Envelope, encode_changes }
import ./decoder { Message }
import ./description { Interface, InterfacePosition, MemberPosition, Property, peer }
import ./header { Header, kind_offset }
import ./introspection
import ./paths { Offer }
import ./refusal { Reason, Refusal }
import ./reply { Reply, encode_reply }
import ./service { Service }
import ./standard/answering
import ./standard/calls
import ./standard/services
import ./value { Value }

pub type Route =
  // The whole reply, which is built even if the call wants none.
  | reply(List<u8>)
  | task(Task)

pub spec fn Route.is_task(self, task: Task) -> Bool {
  self is :task(given) and identical(given, task)
}

// What the daemon has to do for a call.
pub type Task =
  // The arguments are the call's values.
  | run(MemberPosition)
  | get(MemberPosition)
  | get_all(InterfacePosition)
  | set(Assignment)

// The value is bare, with no variant around it. It points into the call's values.
pub data Assignment { property: MemberPosition, value: [Value] }

// What a call asks for: a task, or one of the things that the library answers by itself.
pub type Request = task(Task) | ping | introspect(List<Offer>) | no_properties

// No sentence quotes the call, so a sender can't choose the service's words.
pub table CallError | last_word: Str     | sentence: Str {
  unknown_object    | "UnknownObject"    | "There's no such object."
  unknown_interface | "UnknownInterface" | "The object has no such interface."
  unknown_method    | "UnknownMethod"    | "There's no such method."
  wrong_arguments   | "InvalidArgs"      | "The arguments don't have the method's types."
  unknown_property  | "UnknownProperty"  | "There's no such property."
  read_only         | "PropertyReadOnly" | "That property can't be set."
  wrong_value       | "InvalidArgs"      | "The value doesn't have the property's type."
  value_too_large   | "LimitsExceeded"   | "The value is too deep or too long for a property."
}

pub fn route(service: Service, call: Message, serial: u32) -> Route fails Refusal {
  header = call.header
  if header.kind is not :method_call { fail Reason.not_a_call.at_offset(kind_offset) }
  path = header.path else fail Reason.missing_field.in_field(:path)
  member = header.member else fail Reason.missing_field.in_field(:member)

  request = request_of(service, path, member, call) catch error {
    return :reply(encode_error(header, serial, error))
  }

  match request {
    :task(task) => :task(task)
    :ping => :reply(encode_reply(header, Reply { serial }, []))
    :introspect(offers) => {
      xml = introspection.xml_of(offers, paths.children_of(service, path))
      :reply(encode_reply(header, Reply { serial, signature: "s" }, [:string(xml)]))
    }
    :no_properties =>
      :reply(encode_reply(header, Reply { serial, signature: `a{sv}` }, [:array(0)]))
  }
}

fn encode_error(call: Header, serial: u32, error: CallError) -> List<u8> fails Refusal {
  name = concat(["org.freedesktop.DBus.Error.", error.last_word])
  encode_reply(call, Reply { serial, error_name: name, signature: "s" }, [:string(error.sentence)])
}

// This and `standard_request` check for the errors in the order that NOTES.md gives.
fn request_of(service: Service, path: [u8], member: [u8], call: Message) -> Request
    fails CallError {
  proved require call.header.kind is :method_call
  proved require call.header.path == path and call.header.member == member
  claim if succeeds and result is :task(task) { calls.asks_for(call, task, service.objects, true) }
  claim if succeeds and result is :task(task) {
    calls.is_within_limits(call, task, service.objects)
  }

  claim every at: MemberPosition {
    if calls.asks_for(call, :run(at), service.objects, false) {
      succeeds and result is :task(:run(found)) and found == at
    }
  }

  claim every at: MemberPosition {
    if calls.asks_for(call, :get(at), service.objects, false) {
      succeeds and result is :task(:get(found)) and found == at
    }
  }

  claim every at: InterfacePosition {
    if calls.asks_for(call, :get_all(at), service.objects, false) {
      succeeds and result is :task(:get_all(found)) and found == at
    }
  }

  claim every set: Assignment {
    if calls.asks_for(call, :set(set), service.objects, false)
        and calls.is_within_limits(call, :set(set), service.objects) {
      succeeds and result is :task(:set(found)) and identical(found, set)
    }
  }

  offers = paths.offers_at(service, path) else {
    if call.header.interface != peer.name { fail :unknown_object }
    paths.standard_offers(paths.at_any_path)
  }

  offer = if call.header.interface is some(name) {
    named(offers, name)
  } else {
    only(offers, interface => interface.method_named(member) is not none) else fail :unknown_method
  }

  method = offer.interface.method_named(member) else fail :unknown_method
  if call.header.signature != offer.interface.methods[method].arguments { fail :wrong_arguments }
  if offer.position is some(position) { return :task(:run(position.with_member(method))) }
  standard_request(service, offers, member, call)
}

fn standard_request(
  service: Service,
  take offers: List<Offer>,
  member: [u8],
  call: Message,
) -> Request fails CallError {
  match (member, call.values[..]) {
    ("Ping", []) => :ping
    ("Introspect", []) => :introspect(offers)
    ("GetAll", [:string(interface)]) => {
      position = named(offers, interface).position else return :no_properties
      :task(:get_all(position))
    }
    ("Get", [:string(interface), :string(name)]) =>
      :task(:get(find_property(offers, interface, name).position))
    ("Set", [:string(interface), :string(name), :variant(variant), ..]) => {
      Found { property, position } = find_property(offers, interface, name)
      if not property.is_writable { fail :read_only }
      if variant.signature != property.signature { fail :wrong_value }
      assignment = Assignment { property: position, value: call.values[3..] }
      if not can_be_signaled(service, call.header, assignment) { fail :value_too_large }
      :task(:set(assignment))
    }
    // A decoded call's values suit its signature, so only one that was made up gets here.
    else => fail :wrong_arguments
  }
}

// PropertiesChanged has the same dictionary as GetAll's reply, and more around it, so a value that
// fits there fits in both. A decoded value can only be refused here for its depth or its length.
fn can_be_signaled(service: Service, call: Header, assignment: Assignment) -> Bool {
  claim result == answering.can_signal(service.objects, call, assignment.property, assignment.value)

  Assignment { property, value } = assignment
  at = InterfacePosition { object: property.object, interface: property.interface }

  // This signal is never sent, so any serial but 0 will do. The one that `route` was given may be
  // 0, which mustn't keep a Set from its task.
  envelope = Envelope { serial: 1, descriptor_count: call.descriptor_count }
  _ = encode_changes(service, call.order, at, [property.member], envelope, value) catch _ {
    return false
  }

  true
}

data Found { property: read Property, position: MemberPosition }

fn find_property(offers: [Offer], interface_name: [u8], name: [u8]) -> Found fails CallError {
  from offers

  offer = if interface_name.is_empty() {
    only(offers, interface => interface.property_named(name) is not none)
      else fail :unknown_property
  } else {
    named(offers, interface_name)
  }

  index = offer.interface.property_named(name) else fail :unknown_property
  position = offer.position else fail :unknown_property
  Found { property: offer.interface.properties[index], position: position.with_member(index) }
}

fn named(offers: [Offer], name: [u8]) -> Offer fails CallError {
  from offers
  claim if succeeds { offers.has(result) and result.interface.name == name }
  claim every offer in offers {
    if paths.are_distinct(offers) and offer.interface.name == name { succeeds and result == offer }
  }

  offers.first_where(offer => offer.interface.name == name) else fail :unknown_interface
}

// This is none if several interfaces fit, since the caller may have meant any of them.
fn only(offers: [Offer], fits: fn(Interface) -> Bool) -> Offer? {
  first = try offers.find_where(offer => fits(offer.interface))
  if offers.find_last_where(offer => fits(offer.interface)) == first { offers[first] } else { none }
}
