# buswire
Reads and writes D-Bus messages for a daemon that's written in C. The daemon keeps its sockets, descriptors and access policy. The library checks a whole message's padding, lengths, text and nesting, in either byte order, and returns its header and a flat tree of values. It builds replies and other messages from the same kind of tree.

## Using it
Save this as example.c:
```c
#include <stdio.h>
#include "buswire.h"

#define TEXT(s) {(const uint8_t *)(s), sizeof(s) - 1}

int main(void) {
  // A big-endian call of Set(80) on the object "/", which came with no descriptors.
  buswire_Bytes received = TEXT("B\1\0\1\0\0\0\4\0\0\0\7\0\0\0\47" "\1\1o\0\0\0\0\1/\0\0\0\0\0\0\0"
                                "\3\1s\0\0\0\0\3Set\0\0\0\0\0" "\10\1g\0\1u\0\0" "\0\0\0\120");
  buswire_MessageOrRefusal call = buswire_decode(received, 0, 1000);
  if (call.kind == buswire_MessageOrRefusal_failed) return 1;

  buswire_ValueList values = call.ok.values;
  if (values.size == 1 && values.data[0].kind == buswire_Value_uint32) printf("got %u\n", values.data[0].uint32);

  buswire_Reply reply = {.serial = 1, .signature = TEXT("b")};
  buswire_Value yes = {.kind = buswire_Value_boolean, .boolean = true};
  buswire_U8ListOrRefusal out = buswire_encode_reply(&call.ok.header, &reply, (buswire_ValueSlice){&yes, 1});
  if (out.kind == buswire_U8ListOrRefusal_ok) {
    printf("send %zu bytes\n", out.ok.size);
    buswire_drop_U8List(&out.ok);
  }
  buswire_drop_Message(&call.ok);
}
```
```sh
stet release --lib c buswire.stet -o dist/c
cc -O2 -iquote dist/c example.c dist/c/libbuswire.a -pthread -o dist/example
dist/example  # Prints "got 80" and "send 36 bytes".
```

| `buswire_…` | What it does |
|-|-|
| `message_size` | Gives a message's size from its first 16 bytes, so that you know how much to read |
| `decode` | Checks and decodes one message, given how many descriptors came with it and how many values you'll take |
| `expects_reply`, `encode_reply` | Say whether a caller is waiting, and build its result or its error |
| `encode` | Builds any message, such as a signal, from a header and a tree |
| `Value_descendants` | Says how many nodes to skip to reach a value's next sibling |
| `Refusal_describe` | Words a refusal's reason and place for a log |

**The tree** is a list in which each container is followed by all that's inside it, and holds the number of those descendants. The dictionary `{"stop": <uint32 80>}`, of type `a{sv}`, is:

    array(4), dict_entry(3), string("stop"), variant("u", 1), uint32(80)

An array of bytes is always the single node `bytes`. A node takes 32 bytes, and a large message can have hundreds of millions, so give `decode` a limit that suits your interface.

**Memory.** A decoded message's texts and byte arrays point into the bytes that you passed, so keep those unchanged until you've finished with it. Free each successful result with its `buswire_drop_…` function. The library keeps no state, so any thread may call it, if it has `buswire_stet_deepest_stack` bytes of stack free (under 300 KiB).

## The demo
hosts/c/power.c is a small power service that joins a real bus, takes descriptors and answers calls. This runs it on a private bus, and needs dbus-daemon, dbus-send, busctl and gdbus:
```sh
cc -O2 -iquote dist/c hosts/c/power.c dist/c/libbuswire.a -pthread -o dist/power
hosts/c/demo.sh dist/power
```
test/hosts.sh builds and runs that and the C tests, which also need libdbus. It prints timings too. On the machine that this was written on, a call of 216 bytes takes about 0.3 µs to decode or encode, and a 64 MiB dictionary of 17 million values takes about a second to decode.

## What's proved
For every input:
- Decoding and encoding end, and never index out of range, overflow or panic. The process does still abort if memory or stack runs out, or if C passes a `kind` or an `order` that isn't one of the header's constants. The latter is checked on every call.
- A decoded tree has no more values than you allowed, and no container's count reaches past the end of the list.
- In a body that's accepted, every array's elements end exactly at its declared length, all padding is zero, every text is followed by a zero byte, at most 64 containers are open at once, and no bytes are left over. That's for the types that the signature's parser finds. The parser and its table of alignments are only tested.
- No message is decoded, or built by `encode`, from a header that lacks a field required for its kind.
- Every descriptor in a decoded tree is one that the header declared and you supplied. A tree is only encoded if its descriptors are within the count that you gave.
- Every `string` in a tree that's decoded or encoded is UTF-8 with no zero byte.

## What's only tested
- That well-formed messages are accepted, that their values are right and the same in either byte order, and that what's written reads back. Random trees are compared with a plain model (tests/model.tests), and one call that GLib wrote is decoded in both orders.
- The header's own layout, the rules for names, paths, booleans and signatures, and how a reply is addressed.
- That libdbus gives the same verdict, fields and values for a million messages, most of them damaged. NOTES.md lists where the two differ on purpose.
- The largest message and arrays, through the built library.
