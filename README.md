# buswire
Reads and writes D-Bus messages for a daemon that's written in C. The daemon keeps its sockets, descriptors and access policy. The library checks a whole message's padding, lengths, text and nesting, in either byte order, and returns its header and a flat tree of values. It builds replies and other messages from the same kind of tree. Given a description of the daemon's objects, it also routes each call, and serves Ping, introspection and properties.

## Using it
Save this as example.c:
```c
#include <stdio.h>
#include "buswire.h"

#define TEXT(s) {(const uint8_t *)(s), sizeof(s) - 1}

int main(void) {
  // A big-endian call of Set(80) on the object "/", which came with no descriptors.
  buswire_Bytes received = TEXT("B\1\0\1\0\0\0\4\0\0\0\7\0\0\0\47" "\1\1o\0\0\0\0\1/\0\0\0\0\0\0\0"
                                "\3\1s\0\0\0\0\3Set\0\0\0\0\0" "\10\1g\0\1u\0\0" "\0\0\0\120");
  buswire_MessageOrRefusal call = buswire_decode(received, 0, 1000);
  if (call.kind == buswire_MessageOrRefusal_failed) return 1;

  buswire_ValueList values = call.ok.values;
  if (values.size == 1 && values.data[0].kind == buswire_Value_uint32) printf("got %u\n", values.data[0].uint32);

  buswire_Reply reply = {.serial = 1, .signature = TEXT("b")};
  buswire_Value yes = {.kind = buswire_Value_boolean, .boolean = true};
  buswire_U8ListOrRefusal out = buswire_encode_reply(&call.ok.header, &reply, (buswire_ValueSlice){&yes, 1});
  if (out.kind == buswire_U8ListOrRefusal_ok) {
    printf("send %zu bytes\n", out.ok.size);
    buswire_drop_U8List(&out.ok);
  }
  buswire_drop_Message(&call.ok);
}
```
```sh
stet release --lib c buswire.stet -o dist/c
cc -O2 -iquote dist/c example.c dist/c/libbuswire.a -pthread -o dist/example
dist/example  # Prints "got 80" and "send 36 bytes".
```

| `buswire_…` | What it does |
|-|-|
| `message_size` | Gives a message's size from its first 16 bytes, so that you know how much to read |
| `declared_size` | Says how much to skip if `message_size` finds a message too long. Any client may cause that, since a bus adds the sender's name after it has checked the size |
| `decode` | Checks and decodes one message, given how many descriptors came with it and how many values you'll take |
| `decode_header` | Does the same without looking at the body, so that you can answer a call that `decode` refused, or ask your policy first |
| `expects_reply`, `encode_reply` | Say whether a caller is waiting, and build its result or its error |
| `encode` | Builds any message, such as a signal, from a header and a tree |
| `Value_descendants` | Says how many nodes to skip to reach a value's next sibling |
| `Refusal_describe` | Words a refusal's reason and place for a log |

**The tree** is a list in which each container is followed by all that's inside it, and holds the number of those descendants. The dictionary `{"stop": <uint32 80>}`, of type `a{sv}`, is:

    array(4), dict_entry(3), string("stop"), variant("u", 1), uint32(80)

An array of bytes is always the single node `bytes`. A dictionary may have the same key twice. A node takes 32 bytes, the list may reserve as much again, and a large message can have hundreds of millions of nodes, so give `decode` a limit that suits your interface.

**Descriptors.** If you read ahead and queue descriptors, take a message's `descriptor_count` off the queue even when `decode` refuses it, or the next caller will get them. `decode_header` gives that count. If the header is refused too, you can't know it, and have to close the connection. The demo avoids that by reading one message at a time. A sender decides how long it takes to close its descriptor, as with a socket that lingers, so don't close one on the thread that serves.

**Memory.** A decoded message's texts and byte arrays point into the bytes that you passed, so keep those unchanged until you've finished with it. Each text is also a C string, even the empty signature of a message that gives none. Free each message, list of bytes or text that you're given with its `buswire_drop_…` function. The library keeps no state, and never changes a service, so any thread may call it, if it has `buswire_stet_deepest_stack` bytes of stack free (under 300 KiB). With less, such as 128 KiB, a sender can abort the process by a deeply nested message, unless the call is inside `buswire_TRY`.

## Serving a description
Describe your objects once, and pass each decoded call to `route`. It either gives the whole reply, or gives you a task by its position in the description. NOTES.md has the rules, and the order of the errors. hosts/c/power.c does all of this:
```c
#define NAME(s) {.data = (uint8_t *)(s), .size = sizeof(s) - 1}

buswire_Property level = {.name = NAME("Level"), .signature = NAME("u"), .is_writable = true,
                          .help = NAME("From 0 to 7.")};
buswire_Interface fan = {.name = NAME("org.example.Fan"), .properties = {.data = &level, .size = 1}};
buswire_Object object = {.path = NAME("/fan"), .interfaces = {.data = &fan, .size = 1}};
buswire_ServiceOrFlaw service = buswire_new_service((buswire_ObjectSlice){&object, 1});
```

| `buswire_…` | What it does |
|-|-|
| `new_service` | Checks a description and copies it, so yours can then be freed. `Flaw_describe` words a refusal for a log |
| `route` | Routes a method call that `decode` returned, given your serial for any reply. Send that only if `expects_reply` says so |
| `encode_changes` | Builds PropertiesChanged, for the properties that you choose of one interface |

| A task's kind | What you do, if your access policy allows | Answer with |
|-|-|-|
| `run` | Run the method on the call's values | `encode_result` |
| `get` | Read the property | `encode_property` |
| `get_all` | Read all the interface's properties, in the order declared | `encode_properties` |
| `set` | Store the value, which points into the call's values | `encode_reply`, with no values |

Any task can also be answered with an error, by `encode_reply`. You keep the properties' values, and give and get them bare: a `u` is the one node `uint32(80)`, with no variant around it. Several are given one after another, and a refusal's index is among those. A value of type `v` is a variant, whose content can have any type. `route` relies on `decode` to have checked the values against the call's signature, so don't give it a message that you put together yourself. It searches the objects in order, which takes about 2 ms for 200,000 of them.

**Large values.** `route` answers a Set with LimitsExceeded if GetAll or PropertiesChanged couldn't carry the value alone. It finds out by building that signal and dropping it, so for a moment it holds another copy of the value's nodes and bytes. That takes about 1 µs for a small value, and 2 s and 1 GiB for 33 million nodes. Several large values may still be too long together, and then `encode_properties` and `encode_changes` refuse them. That's left to you: limit what you store, so that all of an interface's properties fit in 64 MiB.

**Help.** An interface, a method, a signal or a property may have a `help` of up to 1,024 bytes of UTF-8, which Introspect shows word for word, as a comment just before its element. A comment has no escapes, so `new_service` refuses a text with two hyphens in a row, as in `--force`, or with a character that XML forbids, such as a control character other than a tab or a line break.

## The demo
hosts/c/power.c is a small power service that joins a real bus, takes descriptors, answers calls and has three properties. It exits if the bus doesn't grant its name. This runs it on a private bus, and needs dbus-daemon, dbus-send, busctl and gdbus:
```sh
cc -O2 -iquote dist/c hosts/c/power.c dist/c/libbuswire.a -pthread -o dist/power
hosts/c/demo.sh dist/power
```
**Its descriptors** are each closed on a thread of their own, and it waits at most a millisecond for those of one message. A socket's lingering is cut short, so any number of those may be sent. A close that can't be interrupted, such as that of a pipe which its sender keeps locked, holds a thread until it ends, but no descriptor. The only limit is the system's on threads, such as systemd's `TasksMax`. At that limit the demo closes descriptors on its main thread, where one more close of that kind does keep other callers waiting.

**Its log** is standard error, which gets a line for each refused message. If that's closed, broken or full, the demo drops the line and keeps serving. It waits a millisecond for room when the log first fills, and then not again until there's some.

**Its bus** needs a `max_incoming_bytes` that's well above its `max_outgoing_bytes`, as in hosts/c/bus.conf. dbus-daemon counts unread replies against the service, and stops reading from it at that first limit. By default the two are equal, so one connection that leaves about 70,000 replies to Introspect unread silences any service until it goes. With bus.conf it would take eight such connections. A client can also hang dbus-daemon 1.14 itself, by addressing a lingering socket to a name that nobody has, and no service can prevent that.

test/power.sh builds and runs that and the demo's other tests. test/library.sh runs the library's C tests, which need libdbus and expat, and prints timings too. On the machine that this was written on, a call of 216 bytes takes about 0.3 µs to decode or encode, and a 64 MiB dictionary of 17 million values takes about a second to decode.

## What's proved
src/standard/ writes out the D-Bus standard's rules, with the choices in NOTES.md. It has its own grammar, alignments and limits, and the only code of the library's that it calls is `Value_descendants`. "Well formed" below means by those rules, and a bus may be stricter: dbus-daemon disconnects whoever sends a path or an interface that merely starts with a reserved one. The claims are in buswire.stet and proved.stet, and hold for every input.

**No crash or hang**
- Decoding, encoding, checking a description and routing always end, and never index out of range, overflow or panic.
- The process still aborts if memory or stack runs out, which a sender can cause if you allow too many values or too little stack (see Memory, above). It also aborts if C passes a `kind` or an `order` that isn't one of buswire.h's constants, which is checked on every call.

**Decoding**
- `decode` accepts a message just when it's well formed, the descriptors that it declares or names were supplied, and it's within your limit on values. The header and the values that it returns are those that the bytes stand for.
- So in both header and body, every array's elements end exactly at its declared length, all padding is zero, every text that's sent is followed by a zero byte, at most 64 containers are open at once, and no bytes are left over. Every field that's required for the message's kind is there, and no known field is given twice.
- The tree has the shape that the signature gives, and what's inside a variant has the variant's own. Each container ends inside its parent, and there are no more values than you allowed. So once you've matched a signature, you can index the tree by it.
- Every descriptor in the tree is one that the header declared and you supplied. Every `string` is UTF-8 with no zero byte, and every path, name and signature is well formed.
- An accepted body is exactly the encoding of the values that are returned, unless one of them is a NaN.
- `decode_header` succeeds just when the message has the size that it declares and its header meets those same rules. It gives the header that `decode` would, and it finds that of anything `encode` writes, however many values that has.
- `declared_size` gives the size that the first 16 bytes declare, whenever their byte order and version are right, and `message_size` does if it's also within the limits. For a message that `decode` accepts, that's its real size.

**Encoding**
- `encode` succeeds just when the header and the tree meet those same rules, the tree's descriptors are within the count that you gave, and the message and its arrays aren't too long. What it writes is well formed, and decodes to the same header and values, given enough descriptors and a high enough limit on values.
- `encode_reply` does the same, for a method call only. The reply goes to the sender in the header that you pass, has that header's serial as its reply serial, and is an error just when you name one. `expects_reply` is true just for a method call that doesn't have the flag for no reply.

**Byte order**
- What can be encoded in one order can be encoded in the other, and both decode to identical values. Whoever wrote a message, and however its header's fields are arranged, a body that encodes some values in either order decodes to just those values.

**Serving a description**
- `new_service` accepts a description just when it meets the rules in NOTES.md, and keeps it unchanged. So none of its paths or interfaces starts with a reserved one.
- So a help text is accepted just when it has at most 1,024 bytes, is UTF-8, and makes exactly one well-formed XML comment. The function that writes a comment leaves the text unchanged, and writes nothing for an empty one.
- `route` only gives a task for something that's declared at the call's path, and that the call names. For a call that `decode` returned, a method's arguments and a property's new value have exactly the declared types, and that property is writable. A message that isn't a method call is refused.
- A call to run a declared method, read a declared property or interface, or set a writable property always gets its task, if it names the interface and has the declared types. A new value also has to fit in GetAll's dictionary as its only entry, and if the object's path is over 63 MiB, in PropertiesChanged beside that path.
- GetAll's reply and PropertiesChanged can each carry, alone, any value that `route` gives you to set. That holds for any caller of GetAll and in either byte order, if you declare as many descriptors as the Set did.
- The replies that `route` builds itself, such as errors and Introspect's XML, are only tested. So it isn't proved that the XML lists what you declared, or shows each help text once and in its place.

**Answering a task**
- `encode_result`, `encode_property`, `encode_properties` and `encode_changes` succeed just when the position is in the description, no property is chosen twice, the values have the declared types, and the finished message meets the rules of `encode_reply` or `encode`.
- An answer decodes to the values that you gave, and in a dictionary each is beside its property's name. The types and names are those declared at the position that you pass, which isn't compared with the call.
- A reply goes to the call's sender, and the signal comes from the object's path.

The proofs are of the Stet source, and count all NaNs as one value. They rely on C to pass true sizes, and booleans that are 0 or 1.

## What's only tested
- That src/standard/ says what D-Bus means. libdbus gives the same verdict, fields and values for two million messages, most of them damaged, except where NOTES.md says that the two differ on purpose. Half of them come from a separate writer (test/random_message.h), with random types, descriptors, unknown fields, fields in any order and nesting around each limit. Random trees are also compared with a plain model (tests/model.tests), and one call that GLib wrote is decoded in both orders.
- The replies that `route` builds: which error a call gets, and the answers to Ping, Introspect and GetAll of a standard interface. So is which interface is chosen for a call that names none. On random services, the XML is read back and compared with the description, and random calls are compared with a model that knows only that XML (tests/serving.tests). That's what checks that introspection lists exactly what can be called, read and set. busctl and gdbus read the demo's.
- That each help text appears once, just before what it's about, and changes nothing else. Those random services have help, which is read back too, and each is compared with the same service without it. expat gives the same verdict as `new_service` on every character, and on all short runs of markup.
- Which reason and place a refusal gives, and its words.
- What only C can see: that each text is a C string inside the bytes that you passed, that `decode` keeps a NaN's bits and `encode` doesn't, and that the deepest message fits in `buswire_stet_deepest_stack` bytes of stack.
- The largest message and arrays, through the built library, and that the work stops where your limit on values is reached. So are descriptions of 200,000 objects or properties, more help than a reply can hold, and threads that share a service.
- The demo service, which also has to keep answering, and close every descriptor, through 20,000 random, damaged or overlong messages, and to send one error to a waiting caller whose body is refused. Each change to its properties has to send one signal, with just those. It has to answer within a second after each of 2,048 descriptors whose close would wait, and keep none of them. A file whose server never answers, as on FUSE, is allowed for but isn't tested. It also has to keep serving with eleven kinds of broken log, and give a working one every line. Once it has its name, no reply or error from the bus may end it, even after its serials wrap. On a real bus, other clients have to be answered while one sends lingering sockets, fills the log, leaves early or never reads.
