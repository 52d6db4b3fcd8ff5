# Notes

## Open questions
- **Are spare descriptors an error?** SPEC.md refuses only a descriptor that wasn't supplied. A daemon that reads a stream may already hold the next message's descriptors, so more than the header declares are accepted, but the body can't name them. A daemon that reads exactly one message at a time has to close any spare ones.
- **What should become of a kind of message that D-Bus may add later?** The standard says to ignore it. It's refused with a reason of its own, `unknown_kind`, so that the daemon can drop the message and keep the connection.
- **How much memory may one message take?** A legal message of 128 MiB can have a tree of many gigabytes, and SPEC.md gives no budget. So the daemon says in each call how many values it will take.

## Rules that must always hold
1. No message, however hostile, crashes or hangs the daemon, or gives it more values than it allowed.
2. The same message decodes to identical values in either byte order.
3. An array's elements end exactly at its declared length.
4. A message that lacks a header field required for its kind is refused.
5. A message that names a descriptor that wasn't supplied is refused.
6. Bad padding, lengths, text or nesting never reach the daemon, and a well-formed message always does.
7. What the library writes is a well-formed message that reads back as the values it was given.
