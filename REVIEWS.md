# Reviews

## 2027-01-08, at b28880f
**No bug was found.** These were tried through the release library for C:
- 300,000 random calls to 3,000 random services, against a new model of NOTES.md. They had clashing names, paths that start alike, nested types, and help that looks like markup. Every task, error and byte of the XML's elements and comments matched, and expat and GLib parsed each XML. Each description was overwritten once `new_service` had returned.
- About 50,000 messages from a separate writer, each decoded in one byte order and encoded in the other, and decoded with a limit on values that just fits and one that doesn't. Also the place of 12,000 refused answers.
- 400,000 strings and paths with one odd piece at each position, ending just before an unreadable page.
- Help at its limits, and 16 odd help texts read by busctl and gdbus over a real bus.
- The demo, with its C under the address sanitizer: repeated keys, a setting inside another, the limit on values, missing descriptors, a signal that looks like a call, and four callers at once.
- 64 MiB arrays of the smallest elements and the longest signatures (2.5 s at most), and 200,000 objects.

### For the owner to decide
Each of these was seen, and none breaks a written rule. The worst is first.
1. **A client can store a value that breaks GetAll for everyone.** Set a writable `v` property to a `u` inside 62 or 63 variants, not counting Set's own, or an `ay` property to 64 MiB. `route` gives the task. `encode_properties` then refuses that value as too deep or too long, and `encode_changes` refuses the deep one too. Should `route` refuse such a Set, or is that the daemon's job? The demo has no such property.
2. **A sender can abort a daemon whose thread has a small stack.** With 128 KiB, a valid message of 228 bytes, a `u` inside 64 variants, aborts `decode`. An ordinary message is fine there, so a daemon's own tests wouldn't show it. With 192 KiB it decodes, and `buswire_TRY` catches it. README.md warns of this.
3. **A name that merely starts with a reserved one gets its sender disconnected.** NOTES.md asks about a client that calls /org/freedesktop/DBus/Locale. dbus-daemon also disconnects the *daemon* when it sends the signal that `encode_changes` builds for that object. And it disconnects a client that calls the interface org.freedesktop.DBus.Locale, which `new_service` accepts too.
4. **One noncharacter in a help text hides the whole object from busctl.** `new_service` accepts U+FDD0, U+1FFFE and U+10FFFF, as D-Bus and XML do. `busctl introspect` and `busctl tree` then fail with "Bad message", though gdbus works. Should help refuse every noncharacter, as it does U+FFFE and U+FFFF?
5. **Some callers get no answer.** The bus passes on a call whose signature is 32 times `a` and then `(ay)`. Its header is refused, so the demo only logs it. And with 130,000 help texts of 1,024 bytes at one path, `new_service` accepts the description, but `route` gives no reply to Introspect. NOTES.md has both.
6. **An answer for the wrong position is built without a warning.** For a Get of the property P, `encode_property` accepts the position and value of Q. NOTES.md says so.
7. **A repeated key is passed on.** The demo's Configure takes the last of two ChargeLimits, so a policy that checked only the first would be bypassed. NOTES.md warns of this.
8. **Peer has no GetMachineId,** which the D-Bus standard gives it, so that call gets UnknownMethod. NOTES.md lists only Ping.

## 2027-01-08, second review, at 48eac3f
**Two bugs were found, both in the demo, and none in the library.** Both were seen with the release library, and dbus-daemon 1.14.10 with hosts/c/bus.conf.

### Bugs
1. **One call with a lingering socket hangs the demo for everyone, for as long as the caller likes.**
   - Input: open a TCP connection to your own listener on the loopback address, and never read at that end. Write until it would block, and set `SO_LINGER` to `{1, 3600}`. Send `MeasureFirmware(h)` with that socket: first all but the last byte, with the descriptor, then close your copy, and then send the last byte. Take the reply and leave the bus, but keep the listener's end open. None of this is a privileged call.
   - Right answer: other callers are still answered. NOTES.md's rule 1 says that no message, however hostile, hangs the daemon.
   - What it did: it answered that call, and then no other. Five `busctl call … GetSettings` in a row timed out, over 125 s, while the bus itself still answered. It came back only when the listener's end was closed. With a linger of 10 s, the next caller waited 10 s in all 7 tries. Two of those called a method that doesn't exist, so an access policy in `carry_out` wouldn't stop it.
2. **Once its serial numbers have wrapped, a caller that leaves early makes the demo exit.**
   - Input: call it until a reply has the serial 4294967295, and Ping once more, which gets serial 1. Then have a new client send a Ping with a 4 MiB `ay`, and close its socket at once, so that it has gone before the reply. A no-reply `Configure({})` uses two serials, and one client sent 76,000 of those a second through the bus, so it would need about 8 hours.
   - Right answer: it keeps serving, by rule 1, as it did when the same client left before the wrap. README.md says that it exits if the bus doesn't grant its name, and it had the name.
   - What it did: it printed "the bus didn't grant the name org.example.Power" and exited with 1. To save time, 2,147,481,000 of the calls were handed to the unchanged program by a preloaded `recvmsg` (20 minutes), and the rest went through the bus. Setting `last_serial` to 4294967000 in a debugger shows the same in seconds.

### What else was tried
- About 200,000 random messages that GLib wrote, in both orders and at every alignment in memory. All decoded to the values that they were built from. GLib read them back from `encode` in the other order, except for 53 that it can't read back from its own bytes either.
- The reason and byte of 325,000 planted faults in texts, and the reason and place of 671 flaws in a description.
- Leaks and stray reads, under valgrind: 60,000 damaged messages, 100,000 routed calls, and 400,000 answers, most of them refused, with positions as far out as a 64-bit number goes.
- The host's process: coroutines, a signal's own stack, a fork from a thread, 100,000 short threads, freeing on another thread, no descriptors to spare, floating-point traps and flush-to-zero, and just `buswire_stet_deepest_stack` left on the main thread.
- README.md's example as C99, C11 and C2x, linked statically and into a shared object, and the header as C++.
- The demo with several descriptors in one call, a 5 GiB file, and a client that never reads its 100,000 replies.

### For the owner to decide
Each of these was seen, and none breaks a written rule. The first review's points are still open.
1. **A sandbox that denies random bytes aborts `new_service`.** With `getentropy` failing, as under a strict system-call filter, it stops with "buswire: Entropy" for 9 objects, though 8 work, and so do `encode` and `decode`. README.md doesn't say that the library needs that call.
2. **If the demo is started with standard error closed, any client can end it.** After `power bus 2>&-`, one call with 2,000 values got no answer from it, and it exited with 0.
3. **MeasureFirmware measures things that aren't files, without a warning.** A pipe that holds 5 bytes gives 0, and a folder gives 4096.
