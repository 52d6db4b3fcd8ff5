// How the tests start and call the demo, hosts/c/power.c, whether its bus is real or played by the test.
#pragma once
#include <fcntl.h>
#include "process.h"

#define BUS_SOCKET "bus"  // It's in the folder that the test runs in, as hosts/c/bus.conf has it.

enum { DEMO_MAX_VALUES = 1024 };  // The tests check that this is the demo's MAX_VALUES.
enum { USUAL_DESCRIPTOR_LIMIT = 1024 };  // This is how many a process may have open.

static char *demo_path;

// A demo that never answers fails the test, by the alarm.
static inline void prepare_to_test(char *path) {
  demo_path = path;
  alarm(120);
}

static inline pid_t start_demo(void (*set_up_log)(void)) {
  return start_program((char *[]){demo_path, BUS_SOCKET, NULL}, set_up_log, USUAL_DESCRIPTOR_LIMIT);
}

static inline void log_to(int descriptor) { CHECK(dup2(descriptor, STDERR_FILENO) == STDERR_FILENO); }
static inline void log_to_nowhere(void) { log_to(open("/dev/null", O_WRONLY | O_CLOEXEC)); }
static inline void close_the_log(void) { close(STDERR_FILENO); }

// The test opens this pipe first.
static int log_ends[2];
static inline void log_to_this_test(void) { log_to(log_ends[1]); }

// A real bus replaces the sender with the client's own name.
static inline buswire_Header demo_call(buswire_Bytes member, buswire_Bytes signature) {
  buswire_Header call = call_of(TEXT("/org/example/Power"), member, signature);
  call.destination = (buswire_BytesOrNone){true, TEXT("org.example.Power")};
  call.sender = (buswire_BytesOrNone){true, TEXT(":1.7")};
  return call;
}

static inline bool is_error(buswire_Header reply, buswire_Bytes name) {
  return reply.kind == buswire_Kind_error && same_bytes(reply.error_name.value, name);
}
