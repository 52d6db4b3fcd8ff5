// Plays the demo's bus, so as to send it what an ordinary client's tools won't.
#pragma once
#include "../random_message.h"
#include "connection.h"
#include "demo.h"

static pid_t demo;
static int connection;

// Each start of the bus opens this pipe. Where any descriptor will do, `send_with_descriptors` sends copies
// of its writing end, so the other end shows if the demo writes to one, or leaves one open.
static int pipe_ends[2];

static inline void send_with_descriptors(buswire_Bytes bytes, uint32_t count) {
  send_with_copies(connection, bytes, pipe_ends[1], count);
}

// Starts the demo, lets it join, and returns the serial of its request for a name.
static inline uint32_t start_fake_bus_with(void (*set_up_log)(void)) {
  struct sockaddr_un address = address_of(BUS_SOCKET);
  unlink(BUS_SOCKET);
  int listener = socket(AF_UNIX, SOCK_STREAM | SOCK_CLOEXEC, 0);
  CHECK(bind(listener, (struct sockaddr *)&address, sizeof address) == 0 && listen(listener, 1) == 0);

  demo = start_demo(set_up_log);
  CHECK((connection = accept(listener, NULL, NULL)) >= 0);
  CHECK(setsockopt(connection, SOL_SOCKET, SO_RCVTIMEO, &(struct timeval){.tv_sec = 10}, sizeof(struct timeval)) == 0);
  CHECK(close(listener) == 0 && unlink(BUS_SOCKET) == 0);
  CHECK(pipe2(pipe_ends, O_NONBLOCK | O_CLOEXEC) == 0);

  char greeting[sizeof "\0AUTH EXTERNAL\r\nDATA\r\nNEGOTIATE_UNIX_FD\r\nBEGIN\r\n" - 1];
  receive_bytes(connection, greeting, sizeof greeting);
  send_bytes(connection, TEXT("DATA\r\nOK 0\r\nAGREE_UNIX_FD\r\n"));
  CHECK(same_bytes(receive_header(connection).member.value, TEXT("Hello")));
  buswire_Header request = receive_header(connection);
  CHECK(same_bytes(request.member.value, TEXT("RequestName")));
  return request.serial;
}

static inline uint32_t start_fake_bus(void) { return start_fake_bus_with(log_to_nowhere); }

// Ends the bus, and returns the demo's exit code.
static inline int stop_fake_bus(void) {
  CHECK(close(connection) == 0);
  return exit_code_of(demo);
}

// Returns how many errors came first, for earlier calls.
static inline int check_that_it_answers(void) {
  send_message(connection, demo_call(TEXT("GetSettings"), TEXT("")), NULL, 0);
  buswire_Header reply;
  int errors = 0;
  while ((reply = receive_header(connection)).kind == buswire_Kind_error) errors++;
  CHECK(reply.kind == buswire_Kind_method_return && same_bytes(reply.signature, TEXT("a{sv}")));
  return errors;
}

// It may be damaged, but it has the size that it declares.
static inline void send_random_message(void) {
  static Draft draft;
  write_random_message(&draft);
  for (int left = random() % 3; left > 0; left--) {
    size_t at = random() % draft.size;
    bool says_the_size = at == 0 || (3 <= at && at < 8) || (12 <= at && at < 16);
    if (!says_the_size) draft.bytes[at] = (uint8_t)random();
  }
  send_with_descriptors((buswire_Bytes){draft.bytes, draft.size}, random() % (MOST_DRAFT_DESCRIPTORS + 1));
}
