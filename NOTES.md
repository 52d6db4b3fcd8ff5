# Notes

## Open questions
- **Can rule 14 rely on the bus and the system?** It has three limits that the demo can't lift, which README.md gives. With dbus-daemon's default settings, a client that never reads its replies makes the bus stop reading from the demo. hosts/c/bus.conf has a setting against that, which a real system bus would need too. A client can also hang dbus-daemon itself with a lingering socket, or use up the system's threads with descriptors whose close can't be interrupted.
- **Should Set allow for the object's path?** The ticket's rule is about GetAll's dictionary alone, but PropertiesChanged must also be able to carry the value, and that signal has the path in it. With a path of nearly 64 MiB, a value can fit the dictionary and not the signal. Such a Set gets LimitsExceeded too, to keep rule 15. For any path of up to 63 MiB, the two agree.

## Rules that must always hold
1. No message, however hostile, crashes or hangs the daemon, or gives it more values than it allowed.
2. The same message decodes to identical values in either byte order.
3. An array's elements end exactly at its declared length.
4. A message that lacks a header field required for its kind is refused.
5. A message that names a descriptor that wasn't supplied is refused.
6. Bad padding, lengths, text or nesting never reach the daemon, and a well-formed message that's within its limit on values always does.
7. What the library writes is a well-formed message that reads back as the values it was given.
8. The daemon is told to run, read or set only what it declared at that path, only with values of exactly the declared types, and never to set a read-only property.
9. What introspection lists for a path is exactly what can be called, read and set there.
10. Every answer that's built has the declared types, and reads back as the values given.
11. Each help text appears once in its object's XML, as the daemon wrote it, just before what it's about.
12. A description with no help needn't mention it, and its XML has no comment.
13. Help changes no task, and no reply or signal other than Introspect's reply.
14. Nothing that one client sends ends the demo, or keeps it from answering the others.
15. A value that Set hands to the daemon is never too deep or too long for GetAll or PropertiesChanged to carry alone.
16. No path or interface in an accepted description starts with a reserved one.

## Other rules
### Messages
- The limits are the D-Bus standard's: 128 MiB for a message, 64 MiB for an array, 255 bytes for a name or a signature, and 32 nested arrays and 32 nested structures in one signature.
- At most 64 containers are open at once. Variants and dictionary entries count, and so does an array that's empty or holds only numbers.
- A header field that's given twice is refused, and so is a serial or a reply serial of 0.
- An unknown header field is checked and dropped. All such fields together may have as many values as the daemon allows the body, and may name any descriptor that was supplied, even if the header doesn't declare it. Field 10 is unknown here, though libdbus has a use for it.
- Unknown flags are kept.
- More descriptors may be supplied than the header declares, but the body can't name them. A daemon that reads one message at a time has to close the spare ones.
- A kind of message that D-Bus may add later is refused as `unknown_kind`, so that the daemon can drop it and keep the connection. Its header can't be decoded, so that's only safe for a daemon that reads one message at a time.
- The daemon says in each call how many values it will take, and that's the only budget for memory. A call with more is refused, and the daemon can answer it with an error.
- A dictionary with a repeated key is decoded and encoded with all its entries, so a daemon mustn't check one and then use another.
- A field that a message's kind doesn't use, such as a signal's reply serial, is checked and kept. So a daemon has to look at the kind before it takes a message for a reply.
- A call that's too long, or whose header is refused, can't be answered.
- The path /org/freedesktop/DBus/Local and the interface org.freedesktop.DBus.Local are refused, as the standard reserves them.
- Unlike libdbus, the library refuses a unique name with fewer than two words or an empty one, such as ":1", an unknown kind, and a descriptor index that's out of range. It also counts every array toward the limits on nesting, where libdbus overlooks some, so a bus can pass on a message that's refused here.
- A decoded float has the bits that were sent, even if it's a NaN. An encoded one keeps its bits too, except that every NaN is written as 7ff8000000000000.
- An array of bytes has to be given to the encoder as one `bytes` node, as the decoder gives it.
- A reply has the call's byte order and the flag that says it needs no answer. Only a method call can be replied to, and a reply is built even if the call said that it wants none.

### Descriptions
- A description is refused, saying why and where, if it has a malformed or reserved path, name or signature, declares a standard interface, or repeats a path, an object's interface, or an interface's method, signal or property.
- In a description, a path is reserved if it starts with the bytes `/org/freedesktop/DBus/Local`, and an interface if it starts with `org.freedesktop.DBus.Local`, since the bus disconnects whoever sends one. A message may still have a name that only starts that way.
- Each interface, method, signal and property may have a help text, and an empty one means none. It may have several lines. A description is refused, saying why and where, if a help text is longer than 1,024 bytes, isn't UTF-8 or has a zero byte.
- It's also refused if an XML comment can't hold a help text: one with two hyphens in a row, U+FFFE, U+FFFF, or a character below U+0020 other than a tab, a line feed or a carriage return. A comment has no escapes, so such a text would break rule 9, and altering it would break rule 11.
- A property is named like a method, and has one complete type. A method, a signal and a property may share a name, and several objects may have the same interface.
- Every declared object also has the three standard interfaces: org.freedesktop.DBus.Peer (Ping), org.freedesktop.DBus.Introspectable (Introspect) and org.freedesktop.DBus.Properties (Get, Set, GetAll, PropertiesChanged). An undeclared path that's "/" or a declared one's ancestor exists too, with only the first two.

### Routing
- Only a method call is routed. The first of these errors that applies is its reply, under org.freedesktop.DBus.Error:
  1. UnknownObject: the path doesn't exist, unless the call names Peer, which works on any path.
  2. UnknownInterface: the path lacks the call's interface.
  3. UnknownMethod: that interface lacks the method. A call with no interface needs exactly one of the path's, standard ones included, to have it.
  4. InvalidArgs: the signature isn't exactly the method's.
  5. UnknownInterface: Get, Set or GetAll asks about an interface that the object lacks. Only Get and Set may leave that name empty.
  6. UnknownProperty: that interface lacks the property. An empty name needs exactly one interface to have it.
  7. PropertyReadOnly: Set's property isn't writable.
  8. InvalidArgs: Set's variant doesn't hold exactly the property's type.
  9. LimitsExceeded: GetAll's dictionary can't hold Set's value as its only entry, in depth or in length, or PropertiesChanged can't carry it. So at most 61 containers are open at once in the value, and its entry takes at most 64 MiB.
- An error carries one sentence, which quotes nothing from the call.
- Ping gets an empty reply, and GetAll of a standard interface an empty dictionary. GetAll of a declared interface goes to the daemon, even if that has no properties.
- Introspect gets the standard's XML: the path's standard interfaces, then its own, then each direct child once, in the order declared. An interface lists its methods, its signals and its properties, with one unnamed argument for each complete type.
- A help text is an XML comment that starts its own line just before its element, with that element's indentation: `<!-- `, the text, ` -->` and a line break. The text isn't trimmed, wrapped, indented or escaped. The standard interfaces have no help.
- Help counts toward the 128 MiB of Introspect's reply. If a path's XML doesn't fit, `route` refuses that call as too long.

### Answers
- The daemon gives properties' values bare. GetAll's dictionary is in the order declared. PropertiesChanged is in the order given, invalidates none, has no destination, and is built even if no property is chosen.
- An answer is refused for values that don't have the declared types, a position that isn't in the description, or a property that's chosen twice. The rules for replies, descriptors, nesting and size apply to the finished message.
- An answer's position isn't compared with the call that it's for.

### The demo
- Its properties are ChargeLimit (u, writable, at most 100), SavesPower (b, writable) and Model (s, read-only, "Example 13"). Configure passes over any other key than the first two, even Model.
- It gives help for ChargeLimit and Configure, and for nothing else.
- A Set or Configure that changes values sends one PropertiesChanged, with just those, in the order declared. It's sent before the reply, and even if the caller wants no reply.
- It turns lingering off on each socket that it's sent, which a caller that kept a copy will see.
- MeasureFirmware gives the size that the kernel has, and doesn't ask a file's server for a newer one.
