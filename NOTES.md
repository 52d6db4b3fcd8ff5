# Notes

## Rules that must always hold
1. No message, however hostile, crashes or hangs the daemon, or gives it more values than it allowed.
2. The same message decodes to identical values in either byte order.
3. An array's elements end exactly at its declared length.
4. A message that lacks a header field required for its kind is refused.
5. A message that names a descriptor that wasn't supplied is refused.
6. Bad padding, lengths, text or nesting never reach the daemon, and a well-formed message that's within its limit on values always does.
7. What the library writes is a well-formed message that reads back as the values it was given, and an answer has the declared types.
8. The daemon is told to run, read or set only what it declared at that path, only with values of exactly the declared types, and never to set a read-only property.
9. What introspection lists for a path is exactly what can be called, read and set there.
10. Each help text appears once in its object's XML, as the daemon wrote it, just before what it's about. The XML has no other comment, and help changes no task, no signal and no other reply.
11. Nothing that one client sends ends the demo, or keeps it from answering the others, within the three limits that README.md gives.
12. A value that Set hands to the daemon is never too deep or too long for GetAll to carry alone, or for PropertiesChanged to carry beside the object's path.
13. No path in an accepted description starts with the reserved bytes `/org/freedesktop/DBus/Local`, and no interface with `org.freedesktop.DBus.Local`, since the bus disconnects whoever sends such a name.

## Other rules
### Messages
- The limits are the D-Bus standard's: 128 MiB for a message, 64 MiB for an array, 255 bytes for a name or a signature, and 32 nested arrays and 32 nested structures in one signature.
- Variants and dictionary entries count toward the 64 containers that may be open at once, and so does an array that's empty or holds only numbers.
- A serial or a reply serial of 0 is refused.
- An unknown header field is checked and dropped. All such fields together may have as many values as the daemon allows the body, and may name any descriptor that was supplied, even if the header doesn't declare it. Field 10 is unknown here, though libdbus has a use for it.
- Unknown flags are kept.
- More descriptors may be supplied than the header declares, but the body can't name them. A daemon that reads one message at a time has to close the spare ones.
- A kind of message that D-Bus may add later is refused as `unknown_kind`, so that the daemon can drop it and keep the connection. Its header can't be decoded, so that's only safe for a daemon that reads one message at a time.
- The daemon's limit on values is the only budget for a message's memory.
- A field that a message's kind doesn't use, such as a signal's reply serial, is checked and kept. So a daemon has to look at the kind before it takes a message for a reply.
- A call that's too long, or whose header is refused, can't be answered.
- A message is refused if its path or its interface is exactly the reserved one of rule 13. It may have a name that only starts that way.
- Unlike libdbus, the library refuses a unique name with fewer than two words or an empty one, such as ":1", an unknown kind, and a descriptor index that's out of range. It also counts every array toward the limits on nesting, where libdbus overlooks some, so a bus can pass on a message that's refused here.
- A float keeps its bits, except that every NaN is encoded as 7ff8000000000000.
- A reply has the call's byte order and the flag that says it needs no answer. It's built even if the call said that it wants none.

### Descriptions
- A description is refused, saying why and where, if it has a malformed path, name or signature, breaks rule 13, declares a standard interface, or repeats a path, an object's interface, or an interface's method, signal or property.
- It's refused in the same way for a help text that's outside the limits in README.md. The characters that XML forbids are U+FFFE, U+FFFF, and those below U+0020 other than a tab, a line feed or a carriage return. A comment has no escapes, so showing such a text would break rule 9, and altering it would break rule 10.
- A help text may have several lines, and an empty one means none.
- A property is named like a method, and has one complete type. A method, a signal and a property may share a name, and several objects may have the same interface.
- Every declared object also has the three standard interfaces: org.freedesktop.DBus.Peer (Ping), org.freedesktop.DBus.Introspectable (Introspect) and org.freedesktop.DBus.Properties (Get, Set, GetAll, PropertiesChanged). An undeclared path that's "/" or a declared one's ancestor exists too, with only the first two.

### Routing
- The first of these errors that applies is a method call's reply, under org.freedesktop.DBus.Error:
  1. UnknownObject: the path doesn't exist, unless the call names Peer, which works on any path.
  2. UnknownInterface: the path lacks the call's interface.
  3. UnknownMethod: that interface lacks the method. A call with no interface needs exactly one of the path's, standard ones included, to have it.
  4. InvalidArgs: the signature isn't exactly the method's.
  5. UnknownInterface: Get, Set or GetAll asks about an interface that the object lacks. Only Get and Set may leave that name empty.
  6. UnknownProperty: that interface lacks the property. An empty name needs exactly one interface to have it.
  7. PropertyReadOnly: Set's property isn't writable.
  8. InvalidArgs: Set's variant doesn't hold exactly the property's type.
  9. LimitsExceeded: Set's value would break rule 12. So at most 61 containers are open at once in the value, and its entry in GetAll's dictionary takes at most 64 MiB.
- An error carries one sentence, which quotes nothing from the call.
- Ping gets an empty reply, and GetAll of a standard interface an empty dictionary. GetAll of a declared interface goes to the daemon, even if that has no properties.
- Introspect gets the standard's XML: the path's standard interfaces, then its own, then each direct child once, in the order declared. An interface lists its methods, its signals and its properties, with one unnamed argument for each complete type.
- A help text's comment starts its own line, with its element's indentation: `<!-- `, the text, ` -->` and a line break. The standard interfaces have no help.
- Help counts toward the 128 MiB of Introspect's reply. If a path's XML doesn't fit, `route` refuses that call as too long.

### Answers
- GetAll's dictionary is in the order declared. PropertiesChanged is in the order given, invalidates none, has no destination, and is built even if no property is chosen.

### The demo
- Its properties are ChargeLimit (u, writable, at most 100), SavesPower (b, writable) and Model (s, read-only, "Example 13"). Configure passes over any other key than the first two, even Model. It takes the last value of a repeated key, and changes nothing if any of them isn't possible.
- It gives help for ChargeLimit and Configure, and for nothing else.
- A Set or Configure that changes values sends one PropertiesChanged, with just those, in the order declared. It's sent before the reply, and even if the caller wants no reply.
- It turns lingering off on each socket that it's sent, which a caller that kept a copy will see.
- MeasureFirmware doesn't ask a file's server for a newer size than the kernel has.
