#!/bin/sh
set -eu
# Builds the library for C, and runs the programs that call it. It runs in the package's folder.

# Only a release's header says how much stack the deepest message needs.
stet release --no-tests --lib c buswire.stet -o dist/c
compile() { cc -O2 -Wall -Wextra -Werror -iquote dist/c "$@" dist/c/libbuswire.a -pthread; }

compile test/interface.c -o dist/interface
dist/interface

compile test/serving.c -o dist/serving
dist/serving

compile test/libdbus.c -l:libdbus-1.so.3 -o dist/libdbus
dist/libdbus

compile test/expat.c -l:libexpat.so.1 -o dist/expat
dist/expat

compile hosts/c/power.c -o dist/power
hosts/c/demo.sh dist/power

compile test/service.c -o dist/service
dist/service dist/power dist/bus

compile test/power_with_serials.c -o dist/power_with_serials
compile test/clients.c -o dist/clients
dist/clients dist/power_with_serials hosts/c/bus.conf dist
