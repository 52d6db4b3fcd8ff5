// Tests how Set and Configure change the demo's properties, and the signals that they send.
// Usage: settings PATH_OF_THE_DEMO
#define _GNU_SOURCE
#include "fake_bus.h"

#define LIMIT(number) VALUE(string, TEXT("ChargeLimit")), VALUE(variant, {TEXT("u"), 1}), VALUE(uint32, number)
#define SAVING(is_on) VALUE(string, TEXT("SavesPower")), VALUE(variant, {TEXT("b"), 1}), VALUE(boolean, is_on)
#define MODEL(name) VALUE(string, TEXT("Model")), VALUE(variant, {TEXT("s"), 1}), VALUE(string, TEXT(name))
#define ENTRY(pair) VALUE(dict_entry, 3), pair
#define POWER VALUE(string, TEXT("org.example.Power"))

static void check_that_it_signals(const buswire_Value *values, size_t count) {
  buswire_U8List received = receive_message(connection);
  buswire_Message message = must_decode(received);
  buswire_Header header = {
    .kind = buswire_Kind_signal, .flags = buswire_no_reply_expected, .serial = message.header.serial,
    .path = {true, TEXT("/org/example/Power")}, .interface = {true, TEXT("org.freedesktop.DBus.Properties")},
    .member = {true, TEXT("PropertiesChanged")}, .signature = TEXT("sa{sv}as")};
  buswire_U8List expected = must_encode(header, values, count);
  CHECK(same_bytes(bytes_of(received), bytes_of(expected)));
  buswire_drop_U8List(&expected);
  buswire_drop_Message(&message);
}

static bool gets_an_empty_reply(void) {
  buswire_Header reply = receive_header(connection);
  return reply.kind == buswire_Kind_method_return && reply.signature.size == 0;
}

static bool gets_invalid_args(void) {
  return is_error(receive_header(connection), TEXT("org.freedesktop.DBus.Error.InvalidArgs"));
}

// Every message that the demo sends is checked, so one signal too many fails the next check.
static void each_change_sends_one_signal(void) {
  buswire_Header set = demo_call(TEXT("Set"), TEXT("ssv")), configure = demo_call(TEXT("Configure"), TEXT("a{sv}"));
  start_fake_bus();
  send_message(connection, set, NODES(POWER, LIMIT(80)));
  check_that_it_signals(NODES(POWER, VALUE(array, 4), ENTRY(LIMIT(80)), VALUE(array, 0)));
  CHECK(gets_an_empty_reply());
  send_message(connection, set, NODES(POWER, LIMIT(80)));
  CHECK(gets_an_empty_reply());
  send_message(connection, set, NODES(POWER, LIMIT(101)));
  CHECK(gets_invalid_args());

  send_message(connection, configure, NODES(VALUE(array, 8), ENTRY(LIMIT(80)), ENTRY(SAVING(true))));
  check_that_it_signals(NODES(POWER, VALUE(array, 4), ENTRY(SAVING(true)), VALUE(array, 0)));
  CHECK(gets_an_empty_reply());
  send_message(connection, configure, NODES(VALUE(array, 8), ENTRY(SAVING(false)), ENTRY(LIMIT(100))));
  check_that_it_signals(NODES(POWER, VALUE(array, 8), ENTRY(LIMIT(100)), ENTRY(SAVING(false)), VALUE(array, 0)));
  CHECK(gets_an_empty_reply());
  send_message(connection, configure, NODES(VALUE(array, 8), ENTRY(LIMIT(50)), ENTRY(LIMIT(100))));
  CHECK(gets_an_empty_reply());
  send_message(connection, configure, NODES(VALUE(array, 8), ENTRY(SAVING(true)), ENTRY(LIMIT(101))));
  CHECK(gets_invalid_args());

  set.flags = buswire_no_reply_expected;
  send_message(connection, set, NODES(POWER, SAVING(true)));
  check_that_it_signals(NODES(POWER, VALUE(array, 4), ENTRY(SAVING(true)), VALUE(array, 0)));
  CHECK(check_that_it_answers() == 0);
  CHECK(stop_fake_bus() == 0);
}

static void configure_passes_over_model_and_checks_each_value_of_a_repeated_key(void) {
  buswire_Header configure = demo_call(TEXT("Configure"), TEXT("a{sv}"));
  start_fake_bus();
  send_message(connection, configure, NODES(VALUE(array, 4), ENTRY(MODEL("Other"))));
  CHECK(gets_an_empty_reply());
  send_message(connection, configure, NODES(VALUE(array, 8), ENTRY(LIMIT(101)), ENTRY(LIMIT(50))));
  CHECK(gets_invalid_args());
  send_message(connection, configure, NODES(VALUE(array, 8), ENTRY(LIMIT(80)), ENTRY(LIMIT(0))));
  check_that_it_signals(NODES(POWER, VALUE(array, 4), ENTRY(LIMIT(0)), VALUE(array, 0)));
  CHECK(gets_an_empty_reply());
  CHECK(check_that_it_answers() == 0);
  CHECK(stop_fake_bus() == 0);
}

int main(int argc, char **argv) {
  CHECK(argc == 2);
  prepare_to_test(argv[1]);
  each_change_sends_one_signal();
  configure_passes_over_model_and_checks_each_value_of_a_repeated_key();
}
