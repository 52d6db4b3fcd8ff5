// Decides what becomes of a method call, by the description of the service.

must not panic

import ./decoder { Message }
import ./description { Interface, InterfacePosition, MemberPosition, Property, peer }
import ./header { Header, kind_offset }
import ./introspection
import ./paths { Offer }
import ./refusal { Reason, Refusal }
import ./reply { Reply, encode_reply }
import ./service { Service }
import ./value { Value }

pub type Route =
  // The whole reply, which is built even if the call wants none.
  | reply(List<u8>)
  | task(Task)

// What the daemon has to do for a call.
pub type Task =
  // The arguments are the call's values.
  | run(MemberPosition)
  | get(MemberPosition)
  | get_all(InterfacePosition)
  | set(Assignment)

// The value is bare, with no variant around it. It points into the call's values.
pub data Assignment { property: MemberPosition, value: [Value] }

// What a call asks for: a task, or one of the things that the library answers by itself.
pub type Request = task(Task) | ping | introspect | no_properties

// No sentence quotes the call, so a sender can't choose the service's words.
pub table CallError | last_word: Str     | sentence: Str {
  unknown_object    | "UnknownObject"    | "There's no such object."
  unknown_interface | "UnknownInterface" | "The object has no such interface."
  unknown_method    | "UnknownMethod"    | "There's no such method."
  wrong_arguments   | "InvalidArgs"      | "The arguments don't have the method's types."
  unknown_property  | "UnknownProperty"  | "There's no such property."
  read_only         | "PropertyReadOnly" | "That property can't be set."
  wrong_value       | "InvalidArgs"      | "The value doesn't have the property's type."
}

pub fn route(service: Service, call: Message, serial: u32) -> Route fails Refusal {
  from call

  header = call.header
  if header.kind is not :method_call { fail Reason.not_a_call.at_offset(kind_offset) }
  path = header.path else fail Reason.missing_field.in_field(:path)
  member = header.member else fail Reason.missing_field.in_field(:member)

  offers = paths.offers_at(service, path) else {
    if header.interface != peer.name { return :reply(error_reply(header, serial, :unknown_object)) }
    paths.standard_offers(1)
  }

  request = request_of(offers, member, call) catch error {
    return :reply(error_reply(header, serial, error))
  }

  match request {
    :task(task) => :task(task)
    :ping => :reply(encode_reply(header, Reply { serial }, []))
    :introspect => {
      xml = introspection.xml_of(offers, paths.children_of(service, path))
      :reply(encode_reply(header, Reply { serial, signature: "s" }, [:string(xml)]))
    }
    :no_properties =>
      :reply(encode_reply(header, Reply { serial, signature: `a{sv}` }, [:array(0)]))
  }
}

fn error_reply(call: Header, serial: u32, error: CallError) -> List<u8> fails Refusal {
  name = concat(["org.freedesktop.DBus.Error.", error.last_word])
  reply = Reply { serial, error_name: name, signature: "s" }
  encode_reply(call, reply, [:string(error.sentence)])
}

fn request_of(offers: [Offer], member: [u8], call: Message) -> Request fails CallError {
  from call

  offer = if call.header.interface is some(name) {
    named(offers, name)
  } else {
    only(offers, interface => interface.method_named(member) is not none) else fail :unknown_method
  }

  method = offer.interface.method_named(member) else fail :unknown_method
  if call.header.signature != offer.interface.methods[method].arguments { fail :wrong_arguments }
  if offer.position is some(position) { return :task(:run(position.with_member(method))) }
  standard_request(offers, member, call.values)
}

fn standard_request(offers: [Offer], member: [u8], values: [Value]) -> Request fails CallError {
  from values

  match (member, values) {
    ("Ping", []) => :ping
    ("Introspect", []) => :introspect
    ("GetAll", [:string(interface)]) => {
      position = named(offers, interface).position else return :no_properties
      :task(:get_all(position))
    }
    ("Get", [:string(interface), :string(name)]) =>
      :task(:get(find_property(offers, interface, name).position))
    ("Set", [:string(interface), :string(name), :variant(variant), ..]) => {
      Found { property, position } = find_property(offers, interface, name)
      if not property.is_writable { fail :read_only }
      if variant.signature != property.signature { fail :wrong_value }
      :task(:set(Assignment { property: position, value: values[3..] }))
    }
    // A decoded call's values suit its signature, so only one that was made up gets here.
    else => fail :wrong_arguments
  }
}

data Found { property: read Property, position: MemberPosition }

fn find_property(offers: [Offer], interface_name: [u8], name: [u8]) -> Found fails CallError {
  from offers

  offer = if interface_name.is_empty() {
    only(offers, interface => interface.property_named(name) is not none)
      else fail :unknown_property
  } else {
    named(offers, interface_name)
  }

  index = offer.interface.property_named(name) else fail :unknown_property
  position = offer.position else fail :unknown_property
  Found { property: offer.interface.properties[index], position: position.with_member(index) }
}

fn named(offers: [Offer], name: [u8]) -> Offer fails CallError {
  from offers

  offers.first_where(offer => offer.interface.name == name) else fail :unknown_interface
}

// This is none if several interfaces fit, since the caller may have meant any of them.
fn only(offers: [Offer], fits: fn(Interface) -> Bool) -> Offer? {
  first = try offers.find_where(offer => fits(offer.interface))
  if offers.find_last_where(offer => fits(offer.interface)) == first { offers[first] } else { none }
}
