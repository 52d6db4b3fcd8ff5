#!/bin/sh
set -eu
# Builds the demo and runs its tests. It has a folder of its own, since hosts.sh runs at the same time.

out=dist/demo
stet release --no-tests --lib c buswire.stet -o $out/c
compile() { cc -O2 -Wall -Wextra -Werror -iquote $out/c "$@" $out/c/libbuswire.a -pthread; }

compile hosts/c/power.c -o $out/power
hosts/c/demo.sh $out/power

compile test/service.c -o $out/service
$out/service $out/power $out/bus

compile test/power_with_serials.c -o $out/power_with_serials
compile test/clients.c -o $out/clients
$out/clients $out/power_with_serials hosts/c/bus.conf $out
