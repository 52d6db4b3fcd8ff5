// The rules in NOTES.md for what a description may say.

import ../description { Interface, Object }
import ./grammar
import ./spelling
import ./xml

pub spec fn is_valid(objects: [Object]) -> Bool {
  every j, object in objects {
    is_valid_object(object) and every i in 0..j { objects[i].path != object.path }
  }
}

pub spec fn is_valid_object(object: Object) -> Bool {
  spelling.is_object_path(object.path)
    and not object.path.starts_with("/org/freedesktop/DBus/Local")
    and every j, interface in object.interfaces {
      is_valid_interface(interface)
        and every i in 0..j { object.interfaces[i].name != interface.name }
    }
}

pub spec fn is_valid_interface(interface: Interface) -> Bool {
  spelling.is_interface_name(interface.name)
    and not interface.name.starts_with("org.freedesktop.DBus.Local")
    and not is_standard(interface.name)
    and is_valid_help(interface.help)
    and has_valid_methods(interface)
    and has_valid_signals(interface)
    and has_valid_properties(interface)
}

pub spec fn is_standard(name: [u8]) -> Bool {
  name == "org.freedesktop.DBus.Peer"
    or name == "org.freedesktop.DBus.Introspectable"
    or name == "org.freedesktop.DBus.Properties"
}

pub spec fn has_valid_methods(interface: Interface) -> Bool {
  every j, method in interface.methods {
    spelling.is_member_name(method.name)
      and grammar.types_of(method.arguments) is not none
      and grammar.types_of(method.results) is not none
      and is_valid_help(method.help)
      and every i in 0..j { interface.methods[i].name != method.name }
  }
}

pub spec fn has_valid_signals(interface: Interface) -> Bool {
  every j, signal in interface.signals {
    spelling.is_member_name(signal.name)
      and grammar.types_of(signal.signature) is not none
      and is_valid_help(signal.help)
      and every i in 0..j { interface.signals[i].name != signal.name }
  }
}

pub spec fn has_valid_properties(interface: Interface) -> Bool {
  every j, property in interface.properties {
    spelling.is_member_name(property.name)
      and grammar.single_type_of(property.signature) is not none
      and is_valid_help(property.help)
      and every i in 0..j { interface.properties[i].name != property.name }
  }
}

pub spec fn is_valid_help(help: [u8]) -> Bool {
  help.size <= 1024 and spelling.is_string(help) and xml.is_comment(comment_of(help))
}

// How Introspect shows a help text.
pub spec fn comment_of(help: [u8]) -> [u8] { "<!-- ".bytes + help + " -->".bytes }
