# Reviews

## 2027-01-08, at b28880f
**No bug was found.** These were tried through the release library for C:
- 300,000 random calls to 3,000 random services, against a new model of NOTES.md. They had clashing names, paths that start alike, nested types, and help that looks like markup. Every task, error and byte of the XML's elements and comments matched, and expat and GLib parsed each XML. Each description was overwritten once `new_service` had returned.
- About 50,000 messages from a separate writer, each decoded in one byte order and encoded in the other, and decoded with a limit on values that just fits and one that doesn't. Also the place of 12,000 refused answers.
- 400,000 strings and paths with one odd piece at each position, ending just before an unreadable page.
- Help at its limits, and 16 odd help texts read by busctl and gdbus over a real bus.
- The demo, with its C under the address sanitizer: repeated keys, a setting inside another, the limit on values, missing descriptors, a signal that looks like a call, and four callers at once.
- 64 MiB arrays of the smallest elements and the longest signatures (2.5 s at most), and 200,000 objects.

### For the owner to decide
Each of these was seen, and none breaks a written rule. The worst is first.
1. **A client can store a value that breaks GetAll for everyone.** Set a writable `v` property to a `u` inside 62 or 63 variants, not counting Set's own, or an `ay` property to 64 MiB. `route` gives the task. `encode_properties` then refuses that value as too deep or too long, and `encode_changes` refuses the deep one too. Should `route` refuse such a Set, or is that the daemon's job? The demo has no such property.
2. **A sender can abort a daemon whose thread has a small stack.** With 128 KiB, a valid message of 228 bytes, a `u` inside 64 variants, aborts `decode`. An ordinary message is fine there, so a daemon's own tests wouldn't show it. With 192 KiB it decodes, and `buswire_TRY` catches it. README.md warns of this.
3. **A name that merely starts with a reserved one gets its sender disconnected.** NOTES.md asks about a client that calls /org/freedesktop/DBus/Locale. dbus-daemon also disconnects the *daemon* when it sends the signal that `encode_changes` builds for that object. And it disconnects a client that calls the interface org.freedesktop.DBus.Locale, which `new_service` accepts too.
4. **One noncharacter in a help text hides the whole object from busctl.** `new_service` accepts U+FDD0, U+1FFFE and U+10FFFF, as D-Bus and XML do. `busctl introspect` and `busctl tree` then fail with "Bad message", though gdbus works. Should help refuse every noncharacter, as it does U+FFFE and U+FFFF?
5. **Some callers get no answer.** The bus passes on a call whose signature is 32 times `a` and then `(ay)`. Its header is refused, so the demo only logs it. And with 130,000 help texts of 1,024 bytes at one path, `new_service` accepts the description, but `route` gives no reply to Introspect. NOTES.md has both.
6. **An answer for the wrong position is built without a warning.** For a Get of the property P, `encode_property` accepts the position and value of Q. NOTES.md says so.
7. **A repeated key is passed on.** The demo's Configure takes the last of two ChargeLimits, so a policy that checked only the first would be bypassed. NOTES.md warns of this.
8. **Peer has no GetMachineId,** which the D-Bus standard gives it, so that call gets UnknownMethod. NOTES.md lists only Ping.
