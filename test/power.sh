#!/bin/sh
set -eu
# Builds the demo and runs its tests, which are in test/power/. It builds in a folder of its own, since
# library.sh runs at the same time.

out=dist/demo
stet release --no-tests --lib c buswire.stet -o $out/c
compile() { cc -O2 -Wall -Wextra -Werror -iquote $out/c "$@" $out/c/libbuswire.a -pthread; }

compile hosts/c/power.c -o $out/power
hosts/c/demo.sh $out/power

# Takes the exit code and the log that are wanted, and then the demo's arguments.
expect_exit() {
  wanted=$1 code=0
  shift
  log=$($out/power "$@" 2>&1 >/dev/null) || code=$?
  [ "$code $log" = "$wanted" ] || { echo "with '$*' the demo gave: $code $log"; exit 1; }
}

expect_exit '2 power: usage: power BUS_SOCKET'
expect_exit '2 power: usage: power BUS_SOCKET' one two
expect_exit "1 power: the socket's path is too long" "$(printf %0108d 0)"
expect_exit '1 power: nope: No such file or directory' nope

# Each test makes its bus's socket in the folder that it runs in. These play the bus themselves.
for topic in messages descriptors log settings bus_name; do
  compile test/power/$topic.c -o $out/$topic
  (cd $out && ./$topic ./power)
done

compile test/power/with_serials.c -o $out/power_with_serials
compile test/power/real_bus.c -o $out/real_bus
config=$PWD/hosts/c/bus.conf
(cd $out && ./real_bus ./power_with_serials "$config")
