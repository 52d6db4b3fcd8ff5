# Notes

## Open questions
- **Are spare descriptors an error?** SPEC.md refuses only a descriptor that wasn't supplied. A daemon that reads a stream may already hold the next message's descriptors, so more than the header declares are accepted, but the body can't name them. A daemon that reads exactly one message at a time has to close any spare ones.
- **What should become of a kind of message that D-Bus may add later?** The standard says to ignore it. It's refused with a reason of its own, `unknown_kind`, so that the daemon can drop the message and keep the connection. Its header can't be decoded, so that's only safe for a daemon that reads one message at a time, and so knows which descriptors to close.
- **How much memory may one message take?** A legal message of 128 MiB can have a tree of many gigabytes, and SPEC.md gives no budget. So the daemon says in each call how many values it will take. A call with more is refused, and the daemon can answer it with an error.
- **Should a dictionary with a repeated key be refused?** The standard calls it corrupt, but lets a reader accept it, and SPEC.md is silent. It's decoded and encoded with all its entries, so a daemon mustn't check one and then use another. Refusing it would take a sort or a set for each dictionary.
- **Does a NaN's payload matter?** A float is given as a `double`, so encoding loses the payload. Decoding keeps it today, though Stet doesn't promise that. Giving floats as 64 bits would keep it both ways, and C would have to convert them.
- **Should a field that a message's kind doesn't use be dropped?** The standard says to ignore one, such as a signal's reply serial. It's checked and kept, so a daemon has to look at the kind before it takes a message for a reply.
- **Should nesting be as lax as in libdbus?** That overlooks some arrays, so a bus can pass on a message that's refused here by the standard's limits.

## Rules that must always hold
1. No message, however hostile, crashes or hangs the daemon, or gives it more values than it allowed.
2. The same message decodes to identical values in either byte order.
3. An array's elements end exactly at its declared length.
4. A message that lacks a header field required for its kind is refused.
5. A message that names a descriptor that wasn't supplied is refused.
6. Bad padding, lengths, text or nesting never reach the daemon, and a well-formed message that's within its limit on values always does.
7. What the library writes is a well-formed message that reads back as the values it was given.

## Other rules
- The limits are the D-Bus standard's: 128 MiB for a message, 64 MiB for an array, 255 bytes for a name or a signature, and 32 nested arrays and 32 nested structures in one signature.
- At most 64 containers are open at once. Variants and dictionary entries count, and so does an array that's empty or holds only numbers.
- A header field that's given twice is refused, and so is a serial or a reply serial of 0.
- An unknown header field is checked and dropped. All such fields together may have as many values as the daemon allows the body, and may name any descriptor that was supplied, even if the header doesn't declare it. Field 10 is unknown here, though libdbus has a use for it.
- Unknown flags are kept.
- A call that's too long, or whose header is refused, can't be answered.
- The path /org/freedesktop/DBus/Local and the interface org.freedesktop.DBus.Local are refused, as the standard reserves them.
- Unlike libdbus, the library refuses a unique name with fewer than two words or an empty one, such as ":1", an unknown kind, and a descriptor index that's out of range. It also counts every array toward the limits on nesting, where libdbus overlooks some.
- A decoded float has the bits that were sent, even if it's a NaN. An encoded one keeps its bits too, except that every NaN is written as 7ff8000000000000.
- An array of bytes has to be given to the encoder as one `bytes` node, as the decoder gives it.
- A reply has the call's byte order and the flag that says it needs no answer. Only a method call can be replied to, and a reply is built even if the call said that it wants none.
