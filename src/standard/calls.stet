// What a call has to say to ask for a task. This goes from the task to the call, where routing goes
// the other way.

import ../decoder { Message }
import ../description { Interface, MemberPosition, Method, Object, Property }
import ../header { Header }
import ../routing { Task }
import ./answering

// Whether the task is about something that's declared at the call's path, the call names it, the
// types are exactly its own, and it's writable if it's to be set. `may_omit` lets the call leave
// out an interface's name.
pub spec fn asks_for(call: Message, task: Task, objects: [Object], may_omit: Bool) -> Bool {
  (object_index, interface_index) = match task {
    :run(at) | :get(at) => (at.object, at.interface)
    :get_all(at) => (at.object, at.interface)
    :set(assignment) => (assignment.property.object, assignment.property.interface)
  }

  object = objects.get(object_index) else return false
  interface = object.interfaces.get(interface_index) else return false
  header = call.header
  if header.kind is not :method_call or header.path != object.path { return false }

  match task {
    :run(at) => interface.methods.get(at.member) is some(method)
      and calls(header, interface.name, method.name, method.arguments, may_omit)
    :get_all(_) => calls(header, properties, "GetAll", "s", may_omit)
      and call.values is [:string(owner)]
      and owner == interface.name
    :get(at) => interface.properties.get(at.member) is some(property)
      and calls(header, properties, "Get", "ss", may_omit)
      and call.values is [:string(owner), :string(name)]
      and (owner == interface.name or (may_omit and owner == ""))
      and name == property.name
    :set(assignment) => interface.properties.get(assignment.property.member) is some(property)
      and calls(header, properties, "Set", "ssv", may_omit)
      and call.values is [:string(owner), :string(name), :variant(variant), ..]
      and (owner == interface.name or (may_omit and owner == ""))
      and name == property.name
      and property.is_writable
      and variant.signature == property.signature
      and identical(assignment.value, call.values[3..])
  }
}

// Only a property's new value has limits besides those of the call that brings it.
pub spec fn is_within_limits(call: Message, task: Task, objects: [Object]) -> Bool {
  :set(assignment) = task else return true
  answering.can_signal(objects, call.header, assignment.property, assignment.value)
}

const properties = "org.freedesktop.DBus.Properties"

spec fn calls(
  header: Header,
  interface: [u8],
  member: [u8],
  signature: [u8],
  may_omit: Bool,
) -> Bool {
  (header.interface == interface or (may_omit and header.interface is none))
    and header.member == member
    and header.signature == signature
}
