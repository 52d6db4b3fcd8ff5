#!/bin/sh
set -eu
# Starts the built service on a private bus, calls it with the clients of systemd, GLib and libdbus,
# and checks their answers. Usage: demo.sh PATH_OF_THE_SERVICE

service=$(realpath "$1")
config=$(realpath "$(dirname "$0")/bus.conf")
folder=$(mktemp -d)
cd "$folder"

timeout 60 dbus-daemon --config-file="$config" --nofork --nosyslog &
bus=$!
trap 'kill $bus; wait; rm -r "$folder"' EXIT  # The service ends when its bus does.

await() {
  for _ in $(seq 200); do
    if "$@" >/dev/null 2>&1; then return; fi
    sleep 0.1
  done
  "$@"
}

expect() {
  wanted=$1
  shift
  answer=$("$@" 2>&1) || answer="failed: $answer"
  printf '%.100s\n  => %s\n' "$*" "$answer"
  [ "$answer" = "$wanted" ] || { echo "  but it should be: $wanted"; exit 1; }
}

name=org.example.Power object=/org/example/Power address=unix:path=bus
on_object() { verb=$1; shift; busctl --address=$address "$verb" $name $object "$@"; }
by_busctl() { on_object call $name "$@"; }
by_gdbus() { gdbus call --address $address --dest $name --object-path $object --method "$name.$1" "$2"; }
by_dbus_send() { dbus-send --bus=$address --print-reply --dest=$name $object "$name.$1"; }
members_by_busctl() { on_object introspect --no-legend | tr -s ' '; }
introspect_by_gdbus() { gdbus introspect --address $address --dest $name --object-path $object "$@"; }
members_by_gdbus() { introspect_by_gdbus | tr -s ' \n' ' '; }
comments_by_gdbus() { introspect_by_gdbus --xml | grep -A1 --no-group-separator '<!--'; }

await busctl --address=$address list
"$service" bus 2>log &
await by_busctl GetSettings

expect '' busctl --address=$address call $name /nope org.freedesktop.DBus.Peer Ping
expect '/
/org
/org/example
/org/example/Power' busctl --address=$address tree --list $name
expect 'org.example.Power interface - - -
.Configure method a{sv} - -
.GetSettings method - a{sv} -
.MeasureFirmware method h x -
.ChargeLimit property u 100 emits-change writable
.Model property s "Example 13" emits-change
.SavesPower property b false emits-change writable
org.freedesktop.DBus.Introspectable interface - - -
.Introspect method - s -
org.freedesktop.DBus.Peer interface - - -
.Ping method - - -
org.freedesktop.DBus.Properties interface - - -
.Get method ss v -
.GetAll method s a{sv} -
.Set method ssv - -
.PropertiesChanged signal sa{sv}as - -' members_by_busctl
expect "node $object { \
interface org.freedesktop.DBus.Peer { methods: Ping(); signals: properties: }; \
interface org.freedesktop.DBus.Introspectable { methods: Introspect(out s arg_0); signals: properties: }; \
interface org.freedesktop.DBus.Properties { methods: Get(in s arg_0, in s arg_1, out v arg_2); \
Set(in s arg_0, in s arg_1, in v arg_2); GetAll(in s arg_0, out a{sv} arg_1); \
signals: PropertiesChanged(s arg_0, a{sv} arg_1, as arg_2); properties: }; \
interface $name { methods: GetSettings(out a{sv} arg_0); Configure(in a{sv} arg_0); \
MeasureFirmware(in h arg_0, out x arg_1); signals: properties: readwrite u ChargeLimit = 100; \
readwrite b SavesPower = false; readonly s Model = 'Example 13'; }; }; " members_by_gdbus
expect '    <!-- Sets ChargeLimit, SavesPower or both. -->
    <method name="Configure">
    <!-- The percentage at which charging stops, from 0 to 100. -->
    <property name="ChargeLimit" type="u" access="readwrite"/>' comments_by_gdbus
expect 'a{sv} 3 "ChargeLimit" u 100 "SavesPower" b false "Model" s "Example 13"' \
  on_object call org.freedesktop.DBus.Properties GetAll s $name

expect 'a{sv} 2 "ChargeLimit" u 100 "SavesPower" b false' by_busctl GetSettings
expect '()' by_gdbus Configure "{'Fans': <[(1, <'quiet'>)]>, 'ChargeLimit': <uint32 80>}"
expect "failed: Call failed: That setting isn't possible." \
  by_busctl Configure 'a{sv}' 2 SavesPower b true ChargeLimit s full

# These have more values than the service allows, so they change nothing.
expect '' by_busctl --expect-reply=no Configure 'a{sv}' 2 SavesPower b true Fans au 2000 $(seq 2000)
await grep 'refused: the message has more values than the caller allowed' log
expect 'failed: Call failed: That call has too many values.' \
  by_busctl --timeout=10 Configure 'a{sv}' 2 SavesPower b true Fans au 2000 $(seq 2000)
expect 'a{sv} 2 "ChargeLimit" u 80 "SavesPower" b false' by_busctl GetSettings

printf 12345 >firmware
expect '(int64 5,)' by_gdbus MeasureFirmware 'handle 7' 7<firmware
expect "failed: Error org.freedesktop.DBus.Error.InvalidArgs: The arguments don't have the method's types." \
  by_dbus_send Configure
expect "failed: Error org.freedesktop.DBus.Error.UnknownMethod: There's no such method." by_dbus_send Nope

expect '' on_object set-property $name SavesPower b true
expect "failed: Failed to set property ChargeLimit on interface $name: That setting isn't possible." \
  on_object set-property $name ChargeLimit u 101
expect "failed: Failed to set property Model on interface $name: That property can't be set." \
  on_object set-property $name Model s Other
expect 'b true' on_object get-property $name SavesPower
expect 'v u 80' on_object call org.freedesktop.DBus.Properties Get ss '' ChargeLimit

# A second service can't have the name, so it would never be called.
expect "failed: $(basename "$service"): the bus didn't grant the name $name" timeout 10 "$service" bus
