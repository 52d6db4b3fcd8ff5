#!/bin/sh
set -eu
# Starts the built service on a private bus, calls it with the clients of systemd, GLib and libdbus,
# and checks their answers. Usage: demo.sh PATH_OF_THE_SERVICE

service=$(realpath "$1")
config=$(realpath "$(dirname "$0")/bus.conf")
folder=$(mktemp -d)
cd "$folder"

timeout 60 dbus-daemon --config-file="$config" --nofork --nosyslog &
bus=$!
trap 'kill $bus; wait; rm -r "$folder"' EXIT  # The service ends when its bus does.

await() {
  for _ in $(seq 200); do
    if "$@" >/dev/null 2>&1; then return; fi
    sleep 0.1
  done
  "$@"
}

expect() {
  wanted=$1
  shift
  answer=$("$@" 2>&1) || answer="failed: $answer"
  printf '%.100s\n  => %s\n' "$*" "$answer"
  [ "$answer" = "$wanted" ] || { echo "  but it should be: $wanted"; exit 1; }
}

name=org.example.Power object=/org/example/Power address=unix:path=bus
by_busctl() { busctl --address=$address call $name $object $name "$@"; }
by_gdbus() { gdbus call --address $address --dest $name --object-path $object --method "$name.$1" "$2"; }
by_dbus_send() { dbus-send --bus=$address --print-reply --dest=$name $object "$name.$1"; }

await busctl --address=$address list
"$service" bus 2>log &
await by_busctl GetSettings

expect 'a{sv} 2 "ChargeLimit" u 100 "SavesPower" b false' by_busctl GetSettings
expect '()' by_gdbus Configure "{'Fans': <[(1, <'quiet'>)]>, 'ChargeLimit': <uint32 80>}"
expect "failed: Call failed: That setting isn't possible." \
  by_busctl Configure 'a{sv}' 2 SavesPower b true ChargeLimit s full

# These have more values than the service allows, so they change nothing.
expect '' by_busctl --expect-reply=no Configure 'a{sv}' 2 SavesPower b true Fans au 2000 $(seq 2000)
await grep 'refused: the message has more values than the caller allowed' log
expect 'failed: Call failed: That call has too many values.' \
  by_busctl --timeout=10 Configure 'a{sv}' 2 SavesPower b true Fans au 2000 $(seq 2000)
expect 'a{sv} 2 "ChargeLimit" u 80 "SavesPower" b false' by_busctl GetSettings

printf 12345 >firmware
expect '(int64 5,)' by_gdbus MeasureFirmware 'handle 7' 7<firmware
expect "failed: Error org.freedesktop.DBus.Error.UnknownMethod: There's no such method." by_dbus_send Configure

# A second service can't have the name, so it would never be called.
expect "failed: $(basename "$service"): the bus didn't grant the name $name" timeout 10 "$service" bus
