// Reads and writes D-Bus messages for a daemon that's written in C.
