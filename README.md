# buswire
buswire reads and writes D-Bus messages for a daemon that's written in C, so that a privileged service never has to parse a stranger's bytes itself. It checks a whole message's padding, lengths, text and nesting, in either byte order, and returns its header and its values. Given a description of the daemon's objects, it also routes each call, builds the replies, and serves Ping, introspection and properties. The daemon keeps its sockets, descriptors and access policy.

## Answering a call
This program describes a fan with one property, decodes a call, routes it and builds the reply. Save it as example.c:
```c
#include <stdio.h>
#include "buswire.h"

#define TEXT(s) {.data = (uint8_t *)(s), .size = sizeof(s) - 1}

int main(void) {
  // Describe your objects once. The object /fan has one interface, with a read-only property.
  buswire_Property level = {.name = TEXT("Level"), .signature = TEXT("u"), .help = TEXT("From 0 to 7.")};
  buswire_Interface fan = {.name = TEXT("org.example.Fan"), .properties = {.data = &level, .size = 1}};
  buswire_Object object = {.path = TEXT("/fan"), .interfaces = {.data = &fan, .size = 1}};
  buswire_ServiceOrFlaw service = buswire_new_service((buswire_ObjectSlice){&object, 1});
  if (service.kind == buswire_ServiceOrFlaw_failed) return 1;

  // A daemon would read these bytes from its socket. They call Get("org.example.Fan", "Level") on /fan.
  buswire_Bytes received = TEXT("B\1\0\1\0\0\0\36\0\0\0\7\0\0\0\50" "\1\1o\0\0\0\0\4/fan\0\0\0\0"
                                "\3\1s\0\0\0\0\3Get\0\0\0\0\0" "\10\1g\0\2ss\0"
                                "\0\0\0\17org.example.Fan\0" "\0\0\0\5Level\0");

  // No descriptors came with them, and this daemon takes at most 1,000 values.
  buswire_MessageOrRefusal call = buswire_decode(received, 0, 1000);
  if (call.kind == buswire_MessageOrRefusal_failed) return 1;
  const buswire_Header *header = &call.ok.header;

  buswire_Envelope envelope = {.serial = 1};
  buswire_RouteOrRefusal route = buswire_route(&service.ok, &call.ok, envelope.serial);
  if (route.kind == buswire_RouteOrRefusal_failed) return 1;

  if (route.ok.kind == buswire_Route_reply) {
    // The library has built the whole reply, such as an error or Introspect's XML.
    if (buswire_expects_reply(header)) printf("send %zu bytes\n", route.ok.reply.size);
  } else {
    // The daemon has a task. With this description, that can only be Get or GetAll.
    const buswire_Task *task = &route.ok.task;
    buswire_ValueSlice value = {&(buswire_Value){.kind = buswire_Value_uint32, .uint32 = 3}, 1};
    buswire_U8ListOrRefusal reply = task->kind == buswire_Task_get
      ? buswire_encode_property(&service.ok, header, &task->get, &envelope, value)
      : buswire_encode_properties(&service.ok, header, &task->get_all, &envelope, value);
    if (reply.kind == buswire_U8ListOrRefusal_failed) return 1;
    if (buswire_expects_reply(header)) printf("send %zu bytes with the level\n", reply.ok.size);
    buswire_drop_U8List(&reply.ok);
  }

  buswire_drop_Route(&route.ok);
  buswire_drop_Message(&call.ok);
  buswire_drop_Service(&service.ok);
}
```
Then build the library, and run it:
```sh
stet release --lib c buswire.stet -o dist/c
cc -O2 -iquote dist/c example.c dist/c/libbuswire.a -pthread -o dist/example
dist/example  # Prints "send 40 bytes with the level".
```

## The demo
hosts/c/power.c is a whole daemon to copy from. It's a small power service that joins a real bus, takes descriptors, answers calls and has three properties. It exits if the bus doesn't grant its name. The headers beside it hold its socket, its log and the code that closes descriptors. These commands run it on a private bus, and need dbus-daemon, dbus-send, busctl and gdbus:
```sh
cc -O2 -iquote dist/c hosts/c/power.c dist/c/libbuswire.a -pthread -o dist/power
hosts/c/demo.sh dist/power
```

## Using the library
Read the limits below before you ship a daemon. NOTES.md has the finer rules, such as the order of a call's errors.

### Messages
| `buswire_…` | What it does |
|-|-|
| `message_size` | Gives a message's size from its first 16 bytes, so that you know how much to read |
| `declared_size` | Says how much to skip if `message_size` finds a message too long. Any client may cause that, since a bus adds the sender's name after it has checked the size |
| `decode` | Checks and decodes one message, given how many descriptors came with it and how many values you'll take |
| `decode_header` | Does the same without looking at the body, so that you can answer a call that `decode` refused, or ask your policy first |
| `expects_reply`, `encode_reply` | Say whether a caller is waiting, and build its result or its error |
| `encode` | Builds any message, such as a signal, from a header and a tree |
| `Value_descendants` | Says how many nodes to skip to reach a value's next sibling |
| `Refusal_describe` | Words a refusal's reason and place for a log |

A message's values are a tree, which is kept as a flat list. Each container is followed by all that's inside it, and holds the number of those descendants. An array of bytes is always the single node `bytes`, whether you get it or give it. The dictionary `{"stop": <uint32 80>}`, of type `a{sv}`, is:

    array(4), dict_entry(3), string("stop"), variant("u", 1), uint32(80)

### Calls
Pass each decoded method call to `route`. It either gives you the whole reply, or gives you a task, which names a method, a property or an interface by its position in your description.

| `buswire_…` | What it does |
|-|-|
| `new_service` | Checks a description and copies it, so yours can then be freed. `Flaw_describe` words a refusal for a log |
| `route` | Routes a method call that `decode` returned, given your serial for any reply. Send that only if `expects_reply` says so |
| `encode_changes` | Builds PropertiesChanged, for the properties that you choose of one interface |

| A task's kind | What you do, if your access policy allows | Answer with |
|-|-|-|
| `run` | Run the method on the call's values | `encode_result` |
| `get` | Read the property | `encode_property` |
| `get_all` | Read all the interface's properties, in the order declared | `encode_properties` |
| `set` | Store the value, which points into the call's values | `encode_reply`, with no values |

Any task can also be answered with an error, by `encode_reply`. You keep the properties' values, and give and get them bare: a `u` is the one node `uint32(80)`, with no variant around it. Several are given one after another, and a refusal's index is among those. A value of type `v` is a variant, whose content can have any type.

An interface, a method, a signal or a property may have a `help` text. Introspect shows it word for word, as a comment just before its element.

### Memory
A decoded message's texts and byte arrays point into the bytes that you passed, so keep those unchanged until you've finished with it. Each text is also a C string, even the empty signature of a message that gives none. Free each message, route, service, list of bytes or text that you're given with its `buswire_drop_…` function. The library keeps no state, and never changes a service, so any thread may call it.

## Limits
### Of the library
- **Values take memory.** A node takes 32 bytes, the list may reserve as much again, and a large message can have hundreds of millions of nodes. So give `decode` a limit that suits your interface.
- **A call needs stack.** Its thread has to have `buswire_stet_deepest_stack` bytes free, which is under 300 KiB. With less, such as 128 KiB, a sender can abort the process by a deeply nested message, unless the call is inside `buswire_TRY`.
- **`new_service` needs the system's random bytes** for a larger description, such as one of 9 objects. It aborts if they're denied, as they may be in a sandbox.
- **A dictionary may have the same key twice.** All its entries are decoded and encoded, so don't check one and then use another.
- **A refused message still has its descriptors.** If you read ahead and queue descriptors, take a message's `descriptor_count` off the queue even when `decode` refuses it, or the next caller will get them. `decode_header` gives that count. If the header is refused too, you can't know it, and have to close the connection. The demo avoids that by reading one message at a time.
- **A sender decides how long it takes to close its descriptor,** as with a socket that lingers. So don't close one on the thread that serves.
- **`route` relies on `decode`** to have checked the values against the call's signature. So don't give it a message that you put together yourself.
- **`route` searches the objects in order.** That takes about 2 ms for 200,000 of them. For comparison, on the machine that this was written on, a call of 216 bytes takes about 0.3 µs to decode or encode, and a 64 MiB dictionary of 17 million values takes about a second to decode.
- **A property's value has to fit in a dictionary.** `route` answers a Set with LimitsExceeded if GetAll or PropertiesChanged couldn't carry the value alone. It finds out by building that signal and dropping it, so for a moment it holds another copy of the value's nodes and bytes. That takes about 1 µs for a small value, and 2 s and 1 GiB for 33 million nodes.
- **Several large values may be too long together.** Then `encode_properties` and `encode_changes` refuse them. So limit what you store, so that all of an interface's properties fit in 64 MiB.
- **A help text has to fit in an XML comment.** It may have up to 1,024 bytes of UTF-8, with no zero byte. A comment has no escapes, so `new_service` refuses a text with two hyphens in a row, as in `--force`, or with a character that XML forbids, such as a control character other than a tab or a line break.
- **A noncharacter in a help text hides its object from busctl.** One such as U+FDD0 is accepted, and gdbus reads it, but busctl refuses that object's XML.
- **Peer has no GetMachineId.** That call gets UnknownMethod.

### Of the demo
Nothing that one client sends ends the demo, or keeps it from answering the others, within these three limits:
1. **The system can run out of threads.** The demo closes each descriptor on a thread of its own, and waits at most a millisecond for those of one message. A socket's lingering is cut short, so any number of those may be sent. A close that can't be interrupted, such as that of a pipe which its sender keeps locked, holds a thread until it ends, but no descriptor. At the system's limit on threads, such as systemd's `TasksMax`, the demo closes descriptors on its main thread, where one more close of that kind does keep other callers waiting.
2. **Unread replies can make the bus stop reading from it.** dbus-daemon counts them against the service's `max_incoming_bytes`, so the bus needs that to be well above its `max_outgoing_bytes`, as in hosts/c/bus.conf. By default the two are equal, so one connection that leaves about 70,000 replies to Introspect unread silences any service until it goes. With bus.conf it would take eight such connections.
3. **A client can hang dbus-daemon 1.14 itself,** by addressing a lingering socket to a name that nobody has. No service can prevent that.

Its log can lose lines. The log is standard error, which gets a line for each refused message. If that's closed, broken or full, the demo drops the line and keeps serving. It waits a millisecond for room when the log first fills, and then not again until there's some.

Its MeasureFirmware gives whatever size the system reports, such as 0 for a pipe.

## What's proved
The compiler proves that the library never panics or hangs, accepts just the well-formed messages, writes what reads back, and only gives the daemon tasks that it declared. The details follow.

src/standard/ writes out the D-Bus standard's rules, with the choices in NOTES.md. It has its own grammar, alignments and limits, and the only code of the library's that it calls is `Value_descendants`. "Well formed" below means by those rules, and a bus may be stricter: dbus-daemon disconnects whoever sends a path or an interface that merely starts with a reserved one. The claims are in buswire.stet and proved.stet, and hold for every input.

**It doesn't crash or hang**
- Decoding, encoding, checking a description and routing always end, and never index out of range, overflow or panic.
- The process still aborts if memory or stack runs out, which a sender can cause if you allow too many values or too little stack (see Limits, above), or if `new_service` is denied random bytes. It also aborts if C passes a `kind` or an `order` that isn't one of buswire.h's constants, which is checked on every call.

**Decoding**
- `decode` accepts a message just when it's well formed, the descriptors that it declares or names were supplied, and it's within your limit on values. The header and the values that it returns are those that the bytes stand for.
- So in both header and body, every array's elements end exactly at its declared length, all padding is zero, every text that's sent is followed by a zero byte, at most 64 containers are open at once, and no bytes are left over. Every field that's required for the message's kind is there, and no known field is given twice.
- The tree has the shape that the signature gives, and what's inside a variant has the variant's own. Each container ends inside its parent, and there are no more values than you allowed. So once you've matched a signature, you can index the tree by it.
- Every descriptor in the tree is one that the header declared and you supplied. Every `string` is UTF-8 with no zero byte, and every path, name and signature is well formed.
- An accepted body is exactly the encoding of the values that are returned, unless one of them is a NaN.
- `decode_header` succeeds just when the message has the size that it declares and its header meets those same rules. It gives the header that `decode` would, and it finds that of anything `encode` writes, however many values that has.
- `declared_size` gives the size that the first 16 bytes declare, whenever their byte order and version are right, and `message_size` does if it's also within the limits. For a message that `decode` accepts, that's its real size.

**Encoding**
- `encode` succeeds just when the header and the tree meet those same rules, the tree's descriptors are within the count that you gave, and the message and its arrays aren't too long. What it writes is well formed, and decodes to the same header and values, given enough descriptors and a high enough limit on values.
- `encode_reply` does the same, for a method call only. The reply goes to the sender in the header that you pass, has that header's serial as its reply serial, and is an error just when you name one. `expects_reply` is true just for a method call that doesn't have the flag for no reply.

**Byte order**
- What can be encoded in one order can be encoded in the other, and both decode to identical values. Whoever wrote a message, and however its header's fields are arranged, a body that encodes some values in either order decodes to just those values.

**Serving a description**
- `new_service` accepts a description just when it meets the rules in NOTES.md and the limits on help, and keeps it unchanged. So none of its paths or interfaces starts with a reserved one.
- So a help text is accepted just when it has at most 1,024 bytes, is UTF-8, and makes exactly one well-formed XML comment. The function that writes a comment leaves the text unchanged, and writes nothing for an empty one.
- `route` only gives a task for something that's declared at the call's path, and that the call names. For a call that `decode` returned, a method's arguments and a property's new value have exactly the declared types, and that property is writable. A message that isn't a method call is refused.
- A call to run a declared method, read a declared property or interface, or set a writable property always gets its task, if it names the interface and has the declared types. A new value also has to fit in GetAll's dictionary as its only entry, and if the object's path is over 63 MiB, in PropertiesChanged beside that path.
- GetAll's reply and PropertiesChanged can each carry, alone, any value that `route` gives you to set. That holds for any caller of GetAll and in either byte order, if you declare as many descriptors as the Set did.
- The replies that `route` builds itself, such as errors and Introspect's XML, are only tested. So it isn't proved that the XML lists what you declared, or shows each help text once and in its place.

**Answering a task**
- `encode_result`, `encode_property`, `encode_properties` and `encode_changes` succeed just when the position is in the description, no property is chosen twice, the values have the declared types, and the finished message meets the rules of `encode_reply` or `encode`.
- An answer decodes to the values that you gave, and in a dictionary each is beside its property's name. The types and names are those declared at the position that you pass, which isn't compared with the call.
- A reply goes to the call's sender, and the signal comes from the object's path.

The proofs are of the Stet source, and count all NaNs as one value. They rely on C to pass true sizes, and booleans that are 0 or 1.

## What's only tested
- Tests check that src/standard/ says what D-Bus means. libdbus gives the same verdict, fields and values for two million messages, most of them damaged, except where NOTES.md says that the two differ on purpose. Half of them come from a separate writer (test/random_message.h), with random types, descriptors, unknown fields, fields in any order and nesting around each limit. Random trees are also compared with a plain model (tests/model.tests), and one call that GLib wrote is decoded in both orders.
- The replies that `route` builds are only tested: which error a call gets, and the answers to Ping, Introspect and GetAll of a standard interface. So is which interface is chosen for a call that names none. On random services, the XML is read back and compared with the description, and random calls are compared with a model that knows only that XML (tests/serving.tests). That's what checks that introspection lists exactly what can be called, read and set. busctl and gdbus read the demo's.
- Tests check that each help text appears once, just before what it's about, and changes nothing else. Those random services have help, which is read back too, and each is compared with the same service without it. expat gives the same verdict as `new_service` on every character, and on all short runs of markup.
- A refusal's reason, its place and its words are only tested.
- Tests in C check what only C can see: that each text is a C string inside the bytes that you passed, that `decode` keeps a NaN's bits and `encode` doesn't, and that the deepest message fits in `buswire_stet_deepest_stack` bytes of stack.
- The largest message and arrays are run through the built library, and the work has to stop where your limit on values is reached. The tests also try descriptions of 200,000 objects or properties, more help than a reply can hold, and threads that share a service.
- The demo is only tested. It has to keep answering, and close every descriptor, through 20,000 random, damaged or overlong messages, and to send one error to a waiting caller whose body is refused. Each change to its properties has to send one signal, with just those. It has to answer within a second after each of 2,048 descriptors whose close would wait, and keep none of them. A file whose server never answers, as on FUSE, is allowed for but isn't tested. It also has to keep serving with eleven kinds of broken log, and give a working one every line. Once it has its name, no reply or error from the bus may end it, even after its serials wrap. On a real bus, other clients have to be answered while one sends lingering sockets, fills the log, leaves early or never reads.

To check all this, run `stet prove --thorough` and then `stet test --thorough --scripts`. That runs the Stet tests and two scripts. test/library.sh runs the example above and the C tests in test/library/, which need libdbus and expat, and print timings too. test/power.sh runs the demo and its tests, which are in test/power/.
