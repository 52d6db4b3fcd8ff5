// Tests that no broken log stops the demo, and that a working one gets every line.
// Usage: log PATH_OF_THE_DEMO
#define _GNU_SOURCE
#include <sys/mman.h>
#include "fake_bus.h"

// Each of these returns the end that isn't the log, and the demo keeps it without ever reading it.
static int log_to_a_pipe(void) {
  int ends[2];
  CHECK(pipe(ends) == 0);
  log_to(ends[1]);
  return ends[0];
}

static int log_to_a_socket(void) {
  int ends[2];
  CHECK(socketpair(AF_UNIX, SOCK_STREAM, 0, ends) == 0);
  log_to(ends[1]);
  return ends[0];
}

static int log_to_a_terminal(void) {
  int terminal = posix_openpt(O_RDWR | O_NOCTTY);
  CHECK(unlockpt(terminal) == 0);
  log_to(open(ptsname(terminal), O_WRONLY | O_NOCTTY));
  return terminal;
}

static enum {
  CLOSED, ALL_THREE_CLOSED, READ_ONLY, FULL_DISK, FILE_AT_ITS_LIMIT, ABANDONED_PIPE, ABANDONED_SOCKET,
  ABANDONED_TERMINAL, UNREAD_PIPE, UNREAD_SOCKET, UNREAD_TERMINAL, BROKEN_LOGS
} broken_log;

static void break_the_log(void) {
  switch (broken_log) {
    case CLOSED: close_the_log(); break;
    case ALL_THREE_CLOSED: close_range(STDIN_FILENO, STDERR_FILENO, 0); break;
    case READ_ONLY: log_to(open("/dev/null", O_RDONLY)); break;
    case FULL_DISK: log_to(open("/dev/full", O_WRONLY)); break;
    case FILE_AT_ITS_LIMIT:
      log_to(memfd_create("log", 0));
      CHECK(setrlimit(RLIMIT_FSIZE, &(struct rlimit){1000, 1000}) == 0);
      break;
    case ABANDONED_PIPE: close(log_to_a_pipe()); break;
    case ABANDONED_SOCKET: close(log_to_a_socket()); break;
    case ABANDONED_TERMINAL: close(log_to_a_terminal()); break;
    case UNREAD_PIPE: log_to_a_pipe(); break;
    case UNREAD_SOCKET: log_to_a_socket(); break;
    default: log_to_a_terminal();
  }
}

static void no_log_stops_it_from_serving_or_from_exiting(void) {
  for (broken_log = 0; broken_log < BROKEN_LOGS; broken_log++) {
    start_fake_bus_with(break_the_log);
    for (int round = 0; round < 3000; round++) {
      send_random_message();
      check_that_it_answers();
    }

    // No line went to a caller's descriptor that took the log's number.
    char byte;
    CHECK(read(pipe_ends[0], &byte, 1) < 0);
    send_bytes(connection, TEXT("This is no message."));
    CHECK(stop_fake_bus() == 1);
  }
}

static void add_line(char *log, buswire_Refusal refusal) {
  buswire_Text why = buswire_Refusal_describe(&refusal);
  sprintf(log + strlen(log), "%s: refused: %.*s\n", basename(demo_path), (int)why.size, why.data);
  buswire_drop_Text(&why);
}

static void check_that_it_logs_each_refusal(void) {
  static Draft draft;
  for (int round = 0; round < 1000; round++) {
    write_random_message(&draft);
    buswire_Bytes bytes = {draft.bytes, draft.size};
    send_with_descriptors(bytes, draft.descriptors);
    check_that_it_answers();

    char expected[1024] = "", logged[1024] = "";
    buswire_MessageOrRefusal message = buswire_decode(bytes, draft.descriptors, DEMO_MAX_VALUES);
    if (message.kind == buswire_MessageOrRefusal_ok) {
      buswire_drop_Message(&message.ok);
    } else {
      add_line(expected, message.failed);

      // It then tries to answer with an error, which only a call can get.
      buswire_HeaderOrRefusal header = buswire_decode_header(bytes, draft.descriptors, DEMO_MAX_VALUES);
      if (header.kind == buswire_HeaderOrRefusal_ok && header.ok.kind != buswire_Kind_method_call) {
        add_line(expected, buswire_encode_reply(&header.ok, &(buswire_Reply){.serial = 1}, (buswire_ValueSlice){0}).failed);
      }
    }
    CHECK(read(log_ends[0], logged, sizeof logged - 1) != 0 && strcmp(logged, expected) == 0);
  }
}

static void a_log_gets_every_line_whenever_it_is_read(void) {
  CHECK(pipe2(log_ends, O_CLOEXEC) == 0 && fcntl(log_ends[0], F_SETFL, O_NONBLOCK) == 0);
  start_fake_bus_with(log_to_this_test);
  check_that_it_logs_each_refusal();

  for (int round = 0; round < 5000; round++) {
    send_random_message();
    check_that_it_answers();
  }
  for (char lines[4096]; read(log_ends[0], lines, sizeof lines) > 0;) {}
  check_that_it_logs_each_refusal();

  // Whoever else writes to that pipe still waits for room.
  CHECK(!(fcntl(log_ends[1], F_GETFL) & O_NONBLOCK));
  CHECK(stop_fake_bus() == 0 && close(log_ends[0]) == 0 && close(log_ends[1]) == 0);
}

int main(int argc, char **argv) {
  CHECK(argc == 2);
  prepare_to_test(argv[1]);
  no_log_stops_it_from_serving_or_from_exiting();
  a_log_gets_every_line_whenever_it_is_read();
}
