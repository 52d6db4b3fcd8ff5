// Tests that the demo uses the descriptor that a call names, and closes each one without waiting for it.
// Usage: descriptors PATH_OF_THE_DEMO
#define _GNU_SOURCE
#include <pthread.h>
#include <sys/mman.h>
#include "fake_bus.h"
#include "lingering.h"

static int64_t measured_size(uint32_t index, int first, int second) {
  buswire_Header call = demo_call(TEXT("MeasureFirmware"), TEXT("h"));
  call.descriptor_count = 2;
  buswire_U8List bytes = must_encode(call, NODES(VALUE(descriptor, index)));
  send_with(connection, bytes_of(bytes), (int[]){first, second}, 2);
  buswire_drop_U8List(&bytes);

  buswire_Message reply = must_decode(receive_message(connection));
  CHECK(same_bytes(reply.header.signature, TEXT("x")));
  int64_t size = reply.values.data[0].int64;
  buswire_drop_Message(&reply);
  return size;
}

static void it_measures_the_descriptor_that_the_call_names(void) {
  start_fake_bus();
  int file = memfd_create("firmware", MFD_CLOEXEC);
  CHECK(write(pipe_ends[1], "123", 3) == 3 && write(file, "12345", 5) == 5);
  CHECK(measured_size(1, pipe_ends[0], file) == 5);
  CHECK(measured_size(0, pipe_ends[0], file) == 0);
  CHECK(close(file) == 0 && stop_fake_bus() == 0);
}

static void a_call_that_names_a_missing_descriptor_is_refused_and_logged(void) {
  CHECK(pipe2(log_ends, O_CLOEXEC) == 0);
  start_fake_bus_with(log_to_this_test);

  // The library won't write this, so a number's type is changed. The signature is the last field.
  buswire_U8List call = must_encode(demo_call(TEXT("MeasureFirmware"), TEXT("u")), NODES(VALUE(uint32, 0)));
  *(uint8_t *)memrchr(call.data, 'u', call.size) = 'h';
  send_bytes(connection, bytes_of(call));
  buswire_drop_U8List(&call);

  buswire_Message reply = must_decode(receive_message(connection));
  CHECK(is_error(reply.header, TEXT("org.freedesktop.DBus.Error.InvalidArgs")));
  CHECK(same_bytes(reply.values.data[0].string, TEXT("That call is malformed.")));
  buswire_drop_Message(&reply);
  CHECK(stop_fake_bus() == 0);

  char logged[1024] = "";
  CHECK(close(log_ends[1]) == 0 && read(log_ends[0], logged, sizeof logged - 1) > 0 && close(log_ends[0]) == 0);
  CHECK(strstr(logged, "power: refused: the message names a descriptor that wasn't supplied") == logged);
  CHECK(strchr(logged, '\n') == logged + strlen(logged) - 1);
}

// Closing the result closes the descriptor, which is waiting to be received there.
static int inside_a_socket(int descriptor) {
  int ends[2];
  CHECK(socketpair(AF_UNIX, SOCK_STREAM | SOCK_CLOEXEC, 0, ends) == 0);
  give_away(ends[0], TEXT("ab"), descriptor);
  CHECK(close(ends[0]) == 0);
  return ends[1];
}

// A splice holds its pipe's lock while it waits for data. Closing that pipe waits too, despite any signal.
static void *lock_the_pipe(void *source) {
  CHECK(splice(*(int *)source, NULL, pipe_ends[1], NULL, 1, 0) == 0);
  return NULL;
}

static void give_away_with_any_message(int descriptor) {
  if (one_in(500)) {
    static uint8_t too_long[buswire_prefix_size + buswire_max_message_size];
    memcpy(too_long, "B\1\0\1\10\0\0\0\0\0\0\1", 12);
    give_away(connection, (buswire_Bytes){too_long, sizeof too_long}, descriptor);
  } else {
    static Draft draft;
    write_random_message(&draft);
    give_away(connection, (buswire_Bytes){draft.bytes, draft.size}, descriptor);
  }
}

// There are more of these than it may have open, so it can't just keep them.
static void no_descriptor_keeps_it_waiting_or_stays_open(void) {
  enum { LOCKED = 300 };
  start_fake_bus();
  int descriptors = descriptors_of(demo), threads = threads_of(demo), listener = listener_that_never_reads();

  int locked[LOCKED], locked_left = LOCKED, source[2];
  char path[32];
  snprintf(path, sizeof path, "/proc/self/fd/%d", pipe_ends[0]);
  for (int i = 0; i < LOCKED; i++) CHECK((locked[i] = open(path, O_RDONLY | O_CLOEXEC)) >= 0);
  CHECK(fcntl(pipe_ends[1], F_SETFL, 0) == 0 && socketpair(AF_UNIX, SOCK_STREAM | SOCK_CLOEXEC, 0, source) == 0);
  pthread_t locker;
  CHECK(pthread_create(&locker, NULL, lock_the_pipe, &source[0]) == 0 && usleep(100000) == 0);

  for (int round = 0; round < 2 * USUAL_DESCRIPTOR_LIMIT; round++) {
    int descriptor = locked_left > 0 && one_in(5) ? locked[--locked_left] : lingering_socket(listener);
    for (int depth = random() % 3; depth > 0; depth--) descriptor = inside_a_socket(descriptor);
    give_away_with_any_message(descriptor);
    double start = now();
    check_that_it_answers();
    CHECK(now() - start < 1);
  }
  CHECK(locked_left == 0);
  CHECK_SOON(descriptors_of(demo) == descriptors);

  // The sockets still have a minute to linger, but that mustn't cost it anything.
  CHECK(close(source[1]) == 0 && pthread_join(locker, NULL) == 0 && close(source[0]) == 0);
  CHECK_SOON(threads_of(demo) == threads);
  CHECK(close(listener) == 0 && stop_fake_bus() == 0);
}

// A bus closes its own copy once it has passed a descriptor on, and may be the slower of the two.
static void it_leaves_no_lingering_socket_for_the_bus_to_wait_on(void) {
  start_fake_bus();
  int descriptors = descriptors_of(demo), listener = listener_that_never_reads(), copy = lingering_socket(listener);
  buswire_U8List call = must_encode(demo_call(TEXT("Nope"), TEXT("")), NULL, 0);
  send_with_copies(connection, bytes_of(call), copy, 1);
  buswire_drop_U8List(&call);
  CHECK(check_that_it_answers() == 1);
  CHECK_SOON(descriptors_of(demo) == descriptors);

  double start = now();
  CHECK(close(copy) == 0 && now() - start < 1);
  CHECK(close(listener) == 0 && stop_fake_bus() == 0);
}

// If it fell behind in closing these, it would have no room for the next caller's.
static void a_flood_of_descriptors_leaves_room_for_more(void) {
  start_fake_bus();
  buswire_Header call = demo_call(TEXT("MeasureFirmware"), TEXT("h"));
  call.descriptor_count = MOST_DESCRIPTORS_AT_ONCE;
  buswire_U8List bytes = must_encode(call, NODES(VALUE(descriptor, 0)));
  enum { CALLS = 100, AHEAD = 3 };
  for (int round = 0; round < CALLS + AHEAD; round++) {
    if (round < CALLS) send_with_descriptors(bytes_of(bytes), call.descriptor_count);
    if (round >= AHEAD) CHECK(receive_header(connection).kind == buswire_Kind_method_return);
  }
  buswire_drop_U8List(&bytes);
  CHECK(stop_fake_bus() == 0);
}

int main(int argc, char **argv) {
  CHECK(argc == 2);
  prepare_to_test(argv[1]);
  it_measures_the_descriptor_that_the_call_names();
  a_call_that_names_a_missing_descriptor_is_refused_and_logged();
  no_descriptor_keeps_it_waiting_or_stays_open();
  it_leaves_no_lingering_socket_for_the_bus_to_wait_on();
  a_flood_of_descriptors_leaves_room_for_more();
}
