#!/bin/sh
set -eu
# Builds the library for C, and runs its tests, which are in test/library/. It runs in the package's folder.

# Only a release's header says how much stack the deepest message needs.
stet release --no-tests --lib c buswire.stet -o dist/c
compile() { cc -O2 -Wall -Wextra -Werror -iquote dist/c "$@" dist/c/libbuswire.a -pthread; }

# README.md's example runs as shown.
sed -n '/^```c$/,/^```$/{/^```/!p}' README.md >dist/example.c
compile dist/example.c -o dist/example
printed=$(dist/example)
grep -F "# Prints \"$printed\"." README.md

compile test/library/interface.c -o dist/interface
dist/interface

compile test/library/serving.c -o dist/serving
dist/serving

compile test/library/libdbus.c -l:libdbus-1.so.3 -o dist/libdbus
dist/libdbus

compile test/library/expat.c -l:libexpat.so.1 -o dist/expat
dist/expat
