// Plays the bus for hosts/c/power.c, so as to send it what an ordinary client's tools won't.
// Usage: service PATH_OF_THE_DEMO
#define _GNU_SOURCE
#include <endian.h>
#include <pthread.h>
#include <sys/mman.h>
#include "../random_message.h"
#include "demo.h"
#include "lingering.h"

static pid_t demo;
static int connection;

// Every descriptor that's sent is this pipe's writing end, so the other end shows if one is left open.
static int pipe_ends[2];

static void send_with_descriptors(buswire_Bytes bytes, uint32_t count) {
  send_with_copies(connection, bytes, pipe_ends[1], count);
}

// Starts the demo, lets it join, and returns the serial of its request for a name.
static uint32_t start_fake_bus_with(void (*set_up_log)(void)) {
  struct sockaddr_un address = address_of(BUS_SOCKET);
  unlink(BUS_SOCKET);
  int listener = socket(AF_UNIX, SOCK_STREAM | SOCK_CLOEXEC, 0);
  CHECK(bind(listener, (struct sockaddr *)&address, sizeof address) == 0 && listen(listener, 1) == 0);

  demo = start_demo(set_up_log);
  CHECK((connection = accept(listener, NULL, NULL)) >= 0);
  CHECK(setsockopt(connection, SOL_SOCKET, SO_RCVTIMEO, &(struct timeval){.tv_sec = 10}, sizeof(struct timeval)) == 0);
  CHECK(close(listener) == 0 && unlink(BUS_SOCKET) == 0);
  CHECK(pipe2(pipe_ends, O_NONBLOCK | O_CLOEXEC) == 0);

  char greeting[sizeof "\0AUTH EXTERNAL\r\nDATA\r\nNEGOTIATE_UNIX_FD\r\nBEGIN\r\n" - 1];
  receive_bytes(connection, greeting, sizeof greeting);
  send_bytes(connection, TEXT("DATA\r\nOK 0\r\nAGREE_UNIX_FD\r\n"));
  CHECK(same_bytes(receive_header(connection).member.value, TEXT("Hello")));
  buswire_Header request = receive_header(connection);
  CHECK(same_bytes(request.member.value, TEXT("RequestName")));
  return request.serial;
}

static uint32_t start_fake_bus(void) { return start_fake_bus_with(log_to_nowhere); }

// Ends the bus, and returns the demo's exit code.
static int stop_fake_bus(void) {
  CHECK(close(connection) == 0);
  return exit_code_of(demo);
}

// Returns how many errors came first, for earlier calls.
static int check_that_it_answers(void) {
  send_message(connection, demo_call(TEXT("GetSettings"), TEXT("")), NULL, 0);
  buswire_Header reply;
  int errors = 0;
  while ((reply = receive_header(connection)).kind == buswire_Kind_error) errors++;
  CHECK(reply.kind == buswire_Kind_method_return && same_bytes(reply.signature, TEXT("a{sv}")));
  return errors;
}

// Sends a message's first 16 bytes, and then as many zeros as those declare.
static void send_sized(bool is_big, uint32_t fields_size, uint32_t body_size, uint32_t descriptors) {
  uint32_t prefix[] = {0, body_size, 1, fields_size};
  for (size_t i = 1; i < COUNT(prefix); i++) prefix[i] = is_big ? htobe32(prefix[i]) : htole32(prefix[i]);
  memcpy(prefix, is_big ? "B\1\0\1" : "l\1\0\1", 4);
  send_with_descriptors((buswire_Bytes){(const uint8_t *)prefix, sizeof prefix}, descriptors);

  static uint8_t zeros[1 << 20];
  for (size_t left = ((size_t)fields_size + 7) / 8 * 8 + body_size; left > 0;) {
    size_t size = left < sizeof zeros ? left : sizeof zeros;
    send_bytes(connection, (buswire_Bytes){zeros, size});
    left -= size;
  }
}

// A bus checks a message's size before it adds the sender's field, which takes 16 bytes or so.
static void it_outlives_a_message_that_the_bus_made_too_long(void) {
  start_fake_bus();
  send_sized(false, 96, buswire_max_message_size - 96, 0);
  check_that_it_answers();
  CHECK(stop_fake_bus() == 0);
}

static void send_random_message(void) {
  static Draft draft;
  write_random_message(&draft);
  for (int left = random() % 3; left > 0; left--) {
    size_t at = random() % draft.size;
    bool says_the_size = at == 0 || (3 <= at && at < 8) || (12 <= at && at < 16);
    if (!says_the_size) draft.bytes[at] = (uint8_t)random();
  }
  send_with_descriptors((buswire_Bytes){draft.bytes, draft.size}, random() % (MOST_DRAFT_DESCRIPTORS + 1));
}

static uint32_t near(uint32_t size) { return size - 100 + random() % 400; }

static void send_random_size(void) {
  uint32_t fields_size = near(one_in(2) ? buswire_max_array_size : 100);
  uint32_t body_size = near(one_in(2) ? buswire_max_message_size - fields_size : 100);
  send_sized(one_in(2), fields_size, body_size, random() % (MOST_DRAFT_DESCRIPTORS + 1));
}

static void it_outlives_any_message_that_has_the_size_it_declares(void) {
  start_fake_bus();
  for (int round = 0; round < 20000; round++) {
    if (round % 1000 == 0) send_random_size();
    else send_random_message();
    check_that_it_answers();
  }

  char byte;
  CHECK(close(pipe_ends[1]) == 0);
  CHECK_SOON(read(pipe_ends[0], &byte, 1) == 0);
  CHECK(stop_fake_bus() == 0);
}

// The demo has none of the methods that these tests call.
static void check_that_it_gets_one_error(const buswire_Header *call) {
  if (buswire_expects_reply(call)) {
    buswire_Header reply = receive_header(connection);
    CHECK(reply.kind == buswire_Kind_error && reply.reply_serial.value == call->serial);
    CHECK(reply.destination.is_some == call->sender.is_some);
    CHECK(!call->sender.is_some || same_bytes(reply.destination.value, call->sender.value));
  }
  CHECK(check_that_it_answers() == 0);
}

static void a_caller_that_waits_is_answered_whatever_its_body(void) {
  static Draft draft;
  start_fake_bus();
  for (int round = 0; round < 20000; round++) {
    write_random_message(&draft);
    buswire_Bytes bytes = {draft.bytes, draft.size};
    buswire_MessageOrRefusal intact = buswire_decode(bytes, draft.descriptors, DEMO_MAX_VALUES);
    if (intact.kind == buswire_MessageOrRefusal_failed) continue;

    uint32_t body_size;
    memcpy(&body_size, draft.bytes + 4, 4);
    body_size = draft.is_big ? be32toh(body_size) : le32toh(body_size);
    if (body_size > 0) draft.bytes[draft.size - 1 - random() % body_size] = (uint8_t)random();
    send_with_descriptors(bytes, draft.descriptors);
    check_that_it_gets_one_error(&intact.ok.header);
    buswire_drop_Message(&intact.ok);
  }

  static buswire_Value values[2000];
  buswire_Header call = demo_call(TEXT("SetFans"), TEXT("au"));
  for (uint32_t count = 1; count < COUNT(values); count++) {
    values[0] = VALUE(array, count);
    values[count] = VALUE(uint32, count);
    send_message(connection, call, values, 1 + count);
    check_that_it_gets_one_error(&call);
  }
  CHECK(stop_fake_bus() == 0);
}

static void it_takes_a_call_with_its_most_values_and_no_more(void) {
  static buswire_Value values[DEMO_MAX_VALUES + 1];
  for (size_t i = 1; i < COUNT(values); i++) values[i] = VALUE(uint32, 0);
  start_fake_bus();
  values[0] = VALUE(array, DEMO_MAX_VALUES - 1);
  send_message(connection, demo_call(TEXT("SetFans"), TEXT("au")), values, DEMO_MAX_VALUES);
  CHECK(is_error(receive_header(connection), TEXT("org.freedesktop.DBus.Error.UnknownMethod")));
  values[0] = VALUE(array, DEMO_MAX_VALUES);
  send_message(connection, demo_call(TEXT("SetFans"), TEXT("au")), values, DEMO_MAX_VALUES + 1);
  CHECK(is_error(receive_header(connection), TEXT("org.freedesktop.DBus.Error.LimitsExceeded")));
  CHECK(stop_fake_bus() == 0);
}

// Closing the result closes the descriptor, which is waiting to be received there.
static int inside_a_socket(int descriptor) {
  int ends[2];
  CHECK(socketpair(AF_UNIX, SOCK_STREAM | SOCK_CLOEXEC, 0, ends) == 0);
  give_away(ends[0], TEXT("ab"), descriptor);
  CHECK(close(ends[0]) == 0);
  return ends[1];
}

// A splice holds its pipe's lock while it waits for data. Closing that pipe waits too, despite any signal.
static void *lock_the_pipe(void *source) {
  CHECK(splice(*(int *)source, NULL, pipe_ends[1], NULL, 1, 0) == 0);
  return NULL;
}

static void give_away_with_any_message(int descriptor) {
  if (one_in(500)) {
    static uint8_t too_long[buswire_prefix_size + buswire_max_message_size];
    memcpy(too_long, "B\1\0\1\10\0\0\0\0\0\0\1", 12);
    give_away(connection, (buswire_Bytes){too_long, sizeof too_long}, descriptor);
  } else {
    static Draft draft;
    write_random_message(&draft);
    give_away(connection, (buswire_Bytes){draft.bytes, draft.size}, descriptor);
  }
}

// There are more of these than it may have open, so it can't just keep them.
static void no_descriptor_keeps_it_waiting_or_stays_open(void) {
  enum { LOCKED = 300 };
  start_fake_bus();
  int descriptors = descriptors_of(demo), threads = threads_of(demo), listener = listener_that_never_reads();

  int locked[LOCKED], locked_left = LOCKED, source[2];
  char path[32];
  snprintf(path, sizeof path, "/proc/self/fd/%d", pipe_ends[0]);
  for (int i = 0; i < LOCKED; i++) CHECK((locked[i] = open(path, O_RDONLY | O_CLOEXEC)) >= 0);
  CHECK(fcntl(pipe_ends[1], F_SETFL, 0) == 0 && socketpair(AF_UNIX, SOCK_STREAM | SOCK_CLOEXEC, 0, source) == 0);
  pthread_t locker;
  CHECK(pthread_create(&locker, NULL, lock_the_pipe, &source[0]) == 0 && usleep(100000) == 0);

  for (int round = 0; round < 2 * USUAL_DESCRIPTOR_LIMIT; round++) {
    int descriptor = locked_left > 0 && one_in(5) ? locked[--locked_left] : lingering_socket(listener);
    for (int depth = random() % 3; depth > 0; depth--) descriptor = inside_a_socket(descriptor);
    give_away_with_any_message(descriptor);
    double start = now();
    check_that_it_answers();
    CHECK(now() - start < 1);
  }
  CHECK(locked_left == 0);
  CHECK_SOON(descriptors_of(demo) == descriptors);

  // The sockets still have a minute to linger, but that mustn't cost it anything.
  CHECK(close(source[1]) == 0 && pthread_join(locker, NULL) == 0 && close(source[0]) == 0);
  CHECK_SOON(threads_of(demo) == threads);
  CHECK(close(listener) == 0 && stop_fake_bus() == 0);
}

// A bus closes its own copy once it has passed a descriptor on, and may be the slower of the two.
static void it_leaves_no_lingering_socket_for_the_bus_to_wait_on(void) {
  start_fake_bus();
  int descriptors = descriptors_of(demo), listener = listener_that_never_reads(), copy = lingering_socket(listener);
  buswire_U8List call = must_encode(demo_call(TEXT("Nope"), TEXT("")), NULL, 0);
  send_with_copies(connection, bytes_of(call), copy, 1);
  buswire_drop_U8List(&call);
  CHECK(check_that_it_answers() == 1);
  CHECK_SOON(descriptors_of(demo) == descriptors);

  double start = now();
  CHECK(close(copy) == 0 && now() - start < 1);
  CHECK(close(listener) == 0 && stop_fake_bus() == 0);
}

// If it fell behind in closing these, it would have no room for the next caller's.
static void a_flood_of_descriptors_leaves_room_for_more(void) {
  start_fake_bus();
  buswire_Header call = demo_call(TEXT("MeasureFirmware"), TEXT("h"));
  call.descriptor_count = MOST_DESCRIPTORS_AT_ONCE;
  buswire_U8List bytes = must_encode(call, NODES(VALUE(descriptor, 0)));
  enum { CALLS = 100, AHEAD = 3 };
  for (int round = 0; round < CALLS + AHEAD; round++) {
    if (round < CALLS) send_with_descriptors(bytes_of(bytes), call.descriptor_count);
    if (round >= AHEAD) CHECK(receive_header(connection).kind == buswire_Kind_method_return);
  }
  buswire_drop_U8List(&bytes);
  CHECK(stop_fake_bus() == 0);
}

// Each of these returns the end that isn't the log, and the demo keeps it without ever reading it.
static int log_to_a_pipe(void) {
  int ends[2];
  CHECK(pipe(ends) == 0);
  log_to(ends[1]);
  return ends[0];
}

static int log_to_a_socket(void) {
  int ends[2];
  CHECK(socketpair(AF_UNIX, SOCK_STREAM, 0, ends) == 0);
  log_to(ends[1]);
  return ends[0];
}

static int log_to_a_terminal(void) {
  int terminal = posix_openpt(O_RDWR | O_NOCTTY);
  CHECK(unlockpt(terminal) == 0);
  log_to(open(ptsname(terminal), O_WRONLY | O_NOCTTY));
  return terminal;
}

static enum {
  CLOSED, ALL_THREE_CLOSED, READ_ONLY, FULL_DISK, FILE_AT_ITS_LIMIT, ABANDONED_PIPE, ABANDONED_SOCKET,
  ABANDONED_TERMINAL, UNREAD_PIPE, UNREAD_SOCKET, UNREAD_TERMINAL, BROKEN_LOGS
} broken_log;

static void break_the_log(void) {
  switch (broken_log) {
    case CLOSED: close_the_log(); break;
    case ALL_THREE_CLOSED: close_range(STDIN_FILENO, STDERR_FILENO, 0); break;
    case READ_ONLY: log_to(open("/dev/null", O_RDONLY)); break;
    case FULL_DISK: log_to(open("/dev/full", O_WRONLY)); break;
    case FILE_AT_ITS_LIMIT:
      log_to(memfd_create("log", 0));
      CHECK(setrlimit(RLIMIT_FSIZE, &(struct rlimit){1000, 1000}) == 0);
      break;
    case ABANDONED_PIPE: close(log_to_a_pipe()); break;
    case ABANDONED_SOCKET: close(log_to_a_socket()); break;
    case ABANDONED_TERMINAL: close(log_to_a_terminal()); break;
    case UNREAD_PIPE: log_to_a_pipe(); break;
    case UNREAD_SOCKET: log_to_a_socket(); break;
    default: log_to_a_terminal();
  }
}

static void no_log_stops_it_from_serving_or_from_exiting(void) {
  for (broken_log = 0; broken_log < BROKEN_LOGS; broken_log++) {
    start_fake_bus_with(break_the_log);
    for (int round = 0; round < 3000; round++) {
      send_random_message();
      check_that_it_answers();
    }

    // No line went to a caller's descriptor that took the log's number.
    char byte;
    CHECK(read(pipe_ends[0], &byte, 1) < 0);
    send_bytes(connection, TEXT("This is no message."));
    CHECK(stop_fake_bus() == 1);
  }
}

static void add_line(char *log, buswire_Refusal refusal) {
  buswire_Text why = buswire_Refusal_describe(&refusal);
  sprintf(log + strlen(log), "%s: refused: %.*s\n", basename(demo_path), (int)why.size, why.data);
  buswire_drop_Text(&why);
}

static void check_that_it_logs_each_refusal(void) {
  static Draft draft;
  for (int round = 0; round < 1000; round++) {
    write_random_message(&draft);
    buswire_Bytes bytes = {draft.bytes, draft.size};
    send_with_descriptors(bytes, draft.descriptors);
    check_that_it_answers();

    char expected[1024] = "", logged[1024] = "";
    buswire_MessageOrRefusal message = buswire_decode(bytes, draft.descriptors, DEMO_MAX_VALUES);
    if (message.kind == buswire_MessageOrRefusal_ok) {
      buswire_drop_Message(&message.ok);
    } else {
      add_line(expected, message.failed);

      // It then tries to answer with an error, which only a call can get.
      buswire_HeaderOrRefusal header = buswire_decode_header(bytes, draft.descriptors, DEMO_MAX_VALUES);
      if (header.kind == buswire_HeaderOrRefusal_ok && header.ok.kind != buswire_Kind_method_call) {
        add_line(expected, buswire_encode_reply(&header.ok, &(buswire_Reply){.serial = 1}, (buswire_ValueSlice){0}).failed);
      }
    }
    CHECK(read(log_ends[0], logged, sizeof logged - 1) != 0 && strcmp(logged, expected) == 0);
  }
}

static void a_log_gets_every_line_whenever_it_is_read(void) {
  CHECK(pipe2(log_ends, O_CLOEXEC) == 0 && fcntl(log_ends[0], F_SETFL, O_NONBLOCK) == 0);
  start_fake_bus_with(log_to_this_test);
  check_that_it_logs_each_refusal();

  for (int round = 0; round < 5000; round++) {
    send_random_message();
    check_that_it_answers();
  }
  for (char lines[4096]; read(log_ends[0], lines, sizeof lines) > 0;) {}
  check_that_it_logs_each_refusal();

  // Whoever else writes to that pipe still waits for room.
  CHECK(!(fcntl(log_ends[1], F_GETFL) & O_NONBLOCK));
  CHECK(stop_fake_bus() == 0 && close(log_ends[0]) == 0 && close(log_ends[1]) == 0);
}

#define LIMIT(number) VALUE(string, TEXT("ChargeLimit")), VALUE(variant, {TEXT("u"), 1}), VALUE(uint32, number)
#define SAVING(is_on) VALUE(string, TEXT("SavesPower")), VALUE(variant, {TEXT("b"), 1}), VALUE(boolean, is_on)
#define MODEL(name) VALUE(string, TEXT("Model")), VALUE(variant, {TEXT("s"), 1}), VALUE(string, TEXT(name))
#define ENTRY(pair) VALUE(dict_entry, 3), pair
#define POWER VALUE(string, TEXT("org.example.Power"))

static void check_that_it_signals(const buswire_Value *values, size_t count) {
  buswire_U8List received = receive_message(connection);
  buswire_Message message = must_decode(received);
  buswire_Header header = {
    .kind = buswire_Kind_signal, .flags = buswire_no_reply_expected, .serial = message.header.serial,
    .path = {true, TEXT("/org/example/Power")}, .interface = {true, TEXT("org.freedesktop.DBus.Properties")},
    .member = {true, TEXT("PropertiesChanged")}, .signature = TEXT("sa{sv}as")};
  buswire_U8List expected = must_encode(header, values, count);
  CHECK(same_bytes(bytes_of(received), bytes_of(expected)));
  buswire_drop_U8List(&expected);
  buswire_drop_Message(&message);
}

static bool gets_an_empty_reply(void) {
  buswire_Header reply = receive_header(connection);
  return reply.kind == buswire_Kind_method_return && reply.signature.size == 0;
}

static bool gets_invalid_args(void) {
  return is_error(receive_header(connection), TEXT("org.freedesktop.DBus.Error.InvalidArgs"));
}

// Every message that the demo sends is checked, so one signal too many fails the next check.
static void each_change_sends_one_signal(void) {
  buswire_Header set = demo_call(TEXT("Set"), TEXT("ssv")), configure = demo_call(TEXT("Configure"), TEXT("a{sv}"));
  start_fake_bus();
  send_message(connection, set, NODES(POWER, LIMIT(80)));
  check_that_it_signals(NODES(POWER, VALUE(array, 4), ENTRY(LIMIT(80)), VALUE(array, 0)));
  CHECK(gets_an_empty_reply());
  send_message(connection, set, NODES(POWER, LIMIT(80)));
  CHECK(gets_an_empty_reply());
  send_message(connection, set, NODES(POWER, LIMIT(101)));
  CHECK(gets_invalid_args());

  send_message(connection, configure, NODES(VALUE(array, 8), ENTRY(LIMIT(80)), ENTRY(SAVING(true))));
  check_that_it_signals(NODES(POWER, VALUE(array, 4), ENTRY(SAVING(true)), VALUE(array, 0)));
  CHECK(gets_an_empty_reply());
  send_message(connection, configure, NODES(VALUE(array, 8), ENTRY(SAVING(false)), ENTRY(LIMIT(100))));
  check_that_it_signals(NODES(POWER, VALUE(array, 8), ENTRY(LIMIT(100)), ENTRY(SAVING(false)), VALUE(array, 0)));
  CHECK(gets_an_empty_reply());
  send_message(connection, configure, NODES(VALUE(array, 8), ENTRY(LIMIT(50)), ENTRY(LIMIT(100))));
  CHECK(gets_an_empty_reply());
  send_message(connection, configure, NODES(VALUE(array, 8), ENTRY(SAVING(true)), ENTRY(LIMIT(101))));
  CHECK(gets_invalid_args());

  set.flags = buswire_no_reply_expected;
  send_message(connection, set, NODES(POWER, SAVING(true)));
  check_that_it_signals(NODES(POWER, VALUE(array, 4), ENTRY(SAVING(true)), VALUE(array, 0)));
  CHECK(check_that_it_answers() == 0);
  CHECK(stop_fake_bus() == 0);
}

static void configure_passes_over_model_and_checks_each_value_of_a_repeated_key(void) {
  buswire_Header configure = demo_call(TEXT("Configure"), TEXT("a{sv}"));
  start_fake_bus();
  send_message(connection, configure, NODES(VALUE(array, 4), ENTRY(MODEL("Other"))));
  CHECK(gets_an_empty_reply());
  send_message(connection, configure, NODES(VALUE(array, 8), ENTRY(LIMIT(101)), ENTRY(LIMIT(50))));
  CHECK(gets_invalid_args());
  send_message(connection, configure, NODES(VALUE(array, 8), ENTRY(LIMIT(80)), ENTRY(LIMIT(0))));
  check_that_it_signals(NODES(POWER, VALUE(array, 4), ENTRY(LIMIT(0)), VALUE(array, 0)));
  CHECK(gets_an_empty_reply());
  CHECK(check_that_it_answers() == 0);
  CHECK(stop_fake_bus() == 0);
}

static int64_t measured_size(uint32_t index, int first, int second) {
  buswire_Header call = demo_call(TEXT("MeasureFirmware"), TEXT("h"));
  call.descriptor_count = 2;
  buswire_U8List bytes = must_encode(call, NODES(VALUE(descriptor, index)));
  send_with(connection, bytes_of(bytes), (int[]){first, second}, 2);
  buswire_drop_U8List(&bytes);

  buswire_Message reply = must_decode(receive_message(connection));
  CHECK(same_bytes(reply.header.signature, TEXT("x")));
  int64_t size = reply.values.data[0].int64;
  buswire_drop_Message(&reply);
  return size;
}

static void it_measures_the_descriptor_that_the_call_names(void) {
  start_fake_bus();
  int file = memfd_create("firmware", MFD_CLOEXEC);
  CHECK(write(pipe_ends[1], "123", 3) == 3 && write(file, "12345", 5) == 5);
  CHECK(measured_size(1, pipe_ends[0], file) == 5);
  CHECK(measured_size(0, pipe_ends[0], file) == 0);
  CHECK(close(file) == 0 && stop_fake_bus() == 0);
}

static void a_call_that_names_a_missing_descriptor_is_refused_and_logged(void) {
  CHECK(pipe2(log_ends, O_CLOEXEC) == 0);
  start_fake_bus_with(log_to_this_test);

  // The library won't write this, so a number's type is changed. The signature is the last field.
  buswire_U8List call = must_encode(demo_call(TEXT("MeasureFirmware"), TEXT("u")), NODES(VALUE(uint32, 0)));
  *(uint8_t *)memrchr(call.data, 'u', call.size) = 'h';
  send_bytes(connection, bytes_of(call));
  buswire_drop_U8List(&call);

  buswire_Message reply = must_decode(receive_message(connection));
  CHECK(is_error(reply.header, TEXT("org.freedesktop.DBus.Error.InvalidArgs")));
  CHECK(same_bytes(reply.values.data[0].string, TEXT("That call is malformed.")));
  buswire_drop_Message(&reply);
  CHECK(stop_fake_bus() == 0);

  char logged[1024] = "";
  CHECK(close(log_ends[1]) == 0 && read(log_ends[0], logged, sizeof logged - 1) > 0 && close(log_ends[0]) == 0);
  CHECK(strstr(logged, "power: refused: the message names a descriptor that wasn't supplied") == logged);
  CHECK(strchr(logged, '\n') == logged + strlen(logged) - 1);
}

// RequestName's results are 1 to 4, and only 1 grants the name. Here 0 stands for an error.
static void send_answer(buswire_Bytes sender, uint32_t serial, uint32_t result) {
  buswire_Header answer = method_return(result == 0 ? TEXT("") : TEXT("u"));
  answer.reply_serial.value = serial;
  answer.sender = (buswire_BytesOrNone){true, sender};
  if (result == 0) {
    answer.kind = buswire_Kind_error;
    answer.error_name = (buswire_BytesOrNone){true, TEXT("org.freedesktop.DBus.Error.AccessDenied")};
  }
  send_message(connection, answer, &VALUE(uint32, result), result != 0);
}

static int exit_code_after(buswire_Bytes sender, uint32_t result, bool is_about_the_name) {
  send_answer(sender, start_fake_bus() + !is_about_the_name, result);
  return stop_fake_bus();
}

static void it_fails_just_if_the_bus_itself_withholds_its_name(void) {
  for (uint32_t result = 0; result <= 4; result++) {
    CHECK(exit_code_after(TEXT("org.freedesktop.DBus"), result, true) == (result != 1));
    CHECK(exit_code_after(TEXT("org.freedesktop.DBus"), result, false) == 0);
    CHECK(exit_code_after(TEXT(":1.7"), result, true) == 0);
  }
}

// Any serial may be used again, and the bus answers whatever it can't deliver.
static void once_it_has_its_name_no_answer_ends_it(void) {
  uint32_t request = start_fake_bus();
  send_answer(TEXT("org.freedesktop.DBus"), request, 1);
  for (int round = 0; round < 2000; round++) {
    uint32_t serial = one_in(4) ? UINT32_MAX - random() % 4 : 1 + random() % (one_in(2) ? 2 * request : UINT32_MAX);
    send_answer(one_in(4) ? TEXT(":1.7") : TEXT("org.freedesktop.DBus"), serial, random() % 5);
    CHECK(check_that_it_answers() == 0);
  }
  CHECK(stop_fake_bus() == 0);
}

int main(int argc, char **argv) {
  CHECK(argc == 2);
  prepare_to_test(argv[1]);
  it_outlives_a_message_that_the_bus_made_too_long();
  it_outlives_any_message_that_has_the_size_it_declares();
  a_caller_that_waits_is_answered_whatever_its_body();
  it_takes_a_call_with_its_most_values_and_no_more();
  no_descriptor_keeps_it_waiting_or_stays_open();
  it_leaves_no_lingering_socket_for_the_bus_to_wait_on();
  a_flood_of_descriptors_leaves_room_for_more();
  no_log_stops_it_from_serving_or_from_exiting();
  a_log_gets_every_line_whenever_it_is_read();
  each_change_sends_one_signal();
  configure_passes_over_model_and_checks_each_value_of_a_repeated_key();
  it_measures_the_descriptor_that_the_call_names();
  a_call_that_names_a_missing_descriptor_is_refused_and_logged();
  it_fails_just_if_the_bus_itself_withholds_its_name();
  once_it_has_its_name_no_answer_ends_it();
}
