// Plays the clients of hosts/c/power.c on a real bus, where one of them tries to stop it for the others.
// Usage: real_bus PATH_OF_THE_DEMO PATH_OF_BUS_CONF
// The demo is built from with_serials.c.
#define _GNU_SOURCE
#include "demo.h"
#include "lingering.h"

static pid_t demo;

static buswire_Header reply_to(int client, buswire_Header call) {
  buswire_Header reply;
  while ((reply = receive_header(client)).kind == buswire_Kind_signal) {}
  CHECK(reply.reply_serial.value == call.serial);
  return reply;
}

static buswire_Header ask(int client, buswire_Header call, const buswire_Value *values, size_t count) {
  send_message(client, call, values, count);
  return reply_to(client, call);
}

static int join_bus(void) {
  struct sockaddr_un address = address_of(BUS_SOCKET);
  int client = socket(AF_UNIX, SOCK_STREAM | SOCK_CLOEXEC, 0);
  for (int tries = 0; connect(client, (struct sockaddr *)&address, sizeof address) < 0; tries++) {
    CHECK(tries < 1000 && usleep(10000) == 0);
  }
  CHECK(setsockopt(client, SOL_SOCKET, SO_RCVTIMEO, &(struct timeval){.tv_sec = 10}, sizeof(struct timeval)) == 0);

  send_bytes(client, TEXT("\0AUTH EXTERNAL\r\nDATA\r\nNEGOTIATE_UNIX_FD\r\nBEGIN\r\n"));
  char letter;
  for (int lines = 0; lines < 3; lines += letter == '\n') receive_bytes(client, &letter, 1);
  buswire_Header hello = demo_call(TEXT("Hello"), TEXT(""));
  hello.destination = hello.interface = (buswire_BytesOrNone){true, TEXT("org.freedesktop.DBus")};
  hello.path.value = TEXT("/org/freedesktop/DBus");
  CHECK(ask(client, hello, NULL, 0).kind == buswire_Kind_method_return);
  return client;
}

// Each time, it's a new client that asks.
static bool gives_its_settings(void) {
  int client = join_bus();
  buswire_Header reply = ask(client, demo_call(TEXT("GetSettings"), TEXT("")), NULL, 0);
  CHECK(close(client) == 0);
  return reply.kind == buswire_Kind_method_return && same_bytes(reply.signature, TEXT("a{sv}"));
}

static void check_that_others_are_answered(void) {
  double start = now();
  CHECK(gives_its_settings());
  CHECK(now() - start < 1);
}

static void start_and_await_demo(void (*set_up_log)(void)) {
  demo = start_demo(set_up_log);
  CHECK_SOON(gives_its_settings());
}

// The arguments of Configure({"Fans": <[0, 1, … 1999]>}), which are more than the demo takes.
enum { TOO_MANY = 5 + 2000 };
static const buswire_Value *too_many_values(void) {
  static buswire_Value values[TOO_MANY];
  memcpy(values, (buswire_Value[]){VALUE(array, 2004), VALUE(dict_entry, 2003), VALUE(string, TEXT("Fans")),
                                   VALUE(variant, {TEXT("au"), 2001}), VALUE(array, 2000)}, 5 * sizeof *values);
  for (uint32_t i = 0; i < 2000; i++) values[5 + i] = VALUE(uint32, i);
  return values;
}

static buswire_Header ask_with(int client, int descriptor, buswire_Header call, const buswire_Value *values, size_t count) {
  call.descriptor_count = 1;
  buswire_U8List bytes = must_encode(call, values, count);
  give_away(client, bytes_of(bytes), descriptor);
  buswire_drop_U8List(&bytes);
  return reply_to(client, call);
}

static void a_lingering_socket_keeps_nobody_waiting(void) {
  start_and_await_demo(log_to_nowhere);
  int before = descriptors_of(demo), client = join_bus(), listener = listener_that_never_reads();
  for (int round = 0; round < 20; round++) {
    buswire_Header call = demo_call(TEXT("MeasureFirmware"), TEXT("h"));
    buswire_Header reply = ask_with(client, lingering_socket(listener), call, NODES(VALUE(descriptor, 0)));
    CHECK(reply.kind == buswire_Kind_method_return);
    check_that_others_are_answered();
  }

  buswire_Header call = demo_call(TEXT("Nope"), TEXT("h"));
  buswire_Header reply = ask_with(client, lingering_socket(listener), call, NODES(VALUE(descriptor, 0)));
  CHECK(is_error(reply, TEXT("org.freedesktop.DBus.Error.UnknownMethod")));
  check_that_others_are_answered();

  call = demo_call(TEXT("Configure"), TEXT("a{sv}"));
  reply = ask_with(client, lingering_socket(listener), call, too_many_values(), TOO_MANY);
  CHECK(is_error(reply, TEXT("org.freedesktop.DBus.Error.LimitsExceeded")));
  check_that_others_are_answered();

  CHECK(close(listener) == 0 && close(client) == 0);
  CHECK_SOON(descriptors_of(demo) == before);
  CHECK(stop(demo));
}

static void check_that_it_outlives_refusals(void (*set_up_log)(void), int count) {
  start_and_await_demo(set_up_log);
  int client = join_bus();
  for (int round = 0; round < count; round++) {
    buswire_Header reply = ask(client, demo_call(TEXT("Configure"), TEXT("a{sv}")), too_many_values(), TOO_MANY);
    CHECK(is_error(reply, TEXT("org.freedesktop.DBus.Error.LimitsExceeded")));
  }
  check_that_others_are_answered();
  CHECK(close(client) == 0 && stop(demo));
}

static void it_serves_without_a_log(void) {
  check_that_it_outlives_refusals(close_the_log, 1);

  CHECK(pipe2(log_ends, O_CLOEXEC) == 0);
  check_that_it_outlives_refusals(log_to_this_test, 3000);
  CHECK(close(log_ends[0]) == 0);
  check_that_it_outlives_refusals(log_to_this_test, 1);
  CHECK(close(log_ends[1]) == 0);
}

static uint32_t serial_of_a_ping(int client) { return ask(client, demo_call(TEXT("Ping"), TEXT("")), NULL, 0).serial; }

static void check_that_a_second_demo_exits(void) {
  char line[256] = "";
  CHECK(pipe2(log_ends, O_CLOEXEC) == 0);
  CHECK(exit_code_of(start_demo(log_to_this_test)) == 1 && close(log_ends[1]) == 0);
  CHECK(read(log_ends[0], line, sizeof line - 1) > 0 && close(log_ends[0]) == 0);
  CHECK(strstr(line, ": the bus didn't grant the name org.example.Power\n"));
}

static void it_outlives_a_caller_that_leaves_after_its_serials_wrap(void) {
  start_and_await_demo(log_to_nowhere);
  int client = join_bus();
  CHECK(sigqueue(demo, SIGUSR1, (union sigval){.sival_int = -1000}) == 0);
  while (serial_of_a_ping(client) != UINT32_MAX) {}
  CHECK(serial_of_a_ping(client) == 1);

  // The demo is paused, so that this client has always gone before its reply is sent.
  static uint8_t zeros[4 << 20];
  int leaver = join_bus();
  CHECK(kill(demo, SIGSTOP) == 0);
  send_message(leaver, demo_call(TEXT("Ping"), TEXT("ay")), NODES(VALUE(bytes, {zeros, sizeof zeros})));
  CHECK(close(leaver) == 0 && usleep(200000) == 0 && kill(demo, SIGCONT) == 0);

  // The bus's error for that reply may reach the demo after the first of these.
  check_that_others_are_answered();
  check_that_others_are_answered();
  check_that_a_second_demo_exits();
  CHECK(close(client) == 0 && stop(demo));
}

// These replies are more than the bus will hold. The other calls also keep the bus from refusing these as too many at once.
static void a_client_that_never_reads_keeps_nobody_waiting(void) {
  start_and_await_demo(log_to_nowhere);
  int client = join_bus();
  for (int round = 0; round < 1200; round++) {
    for (int i = 0; i < 100; i++) send_message(client, demo_call(TEXT("Introspect"), TEXT("")), NULL, 0);
    check_that_others_are_answered();
  }
  CHECK(close(client) == 0 && stop(demo));
}

int main(int argc, char **argv) {
  CHECK(argc == 3);
  prepare_to_test(argv[1]);
  char *command[] = {"dbus-daemon", "--config-file", argv[2], "--nofork", "--nosyslog", NULL};
  pid_t bus = start_program(command, log_to_nowhere, 0);
  CHECK(close(join_bus()) == 0);  // The demo can't start before the bus has.

  a_lingering_socket_keeps_nobody_waiting();
  it_serves_without_a_log();
  it_outlives_a_caller_that_leaves_after_its_serials_wrap();
  a_client_that_never_reads_keeps_nobody_waiting();

  CHECK(stop(bus) && unlink(BUS_SOCKET) == 0);
}
