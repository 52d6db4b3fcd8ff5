// Reads and writes D-Bus messages for a daemon that's written in C. The C header has each export
// of these modules, and of those that they import.

must not panic

import ./src/decoder
import ./src/encoder
import ./src/reply
