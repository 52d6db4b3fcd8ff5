// Writes lines to standard error. Any client can cause one, so a log that can't be written mustn't
// stop the daemon.
#pragma once
#include <errno.h>
#include <fcntl.h>
#include <poll.h>
#include <stdarg.h>
#include <stdio.h>
#include <stdlib.h>
#include "buswire.h"
#include "waits.h"

static void prepare_log(void) {
  signal(SIGPIPE, SIG_IGN);  // This would end the daemon if the log's reader had gone.
  signal(SIGXFSZ, SIG_IGN);  // So would this, if the log were a file at the limit on its size.
  signal(SIGTTOU, SIG_IGN);  // This would pause it, if the log were a terminal that stops background writers.

  // Otherwise the bus's socket or a caller's descriptor could take the log's number.
  for (int standard = STDIN_FILENO; standard <= STDERR_FILENO; standard++) {
    if (fcntl(standard, F_GETFD) < 0 && open("/dev/null", O_RDWR) < 0) exit(1);
  }
}

// Drops the line if the log has no room. O_NONBLOCK would change the log for all who share it.
__attribute__((format(printf, 1, 2))) static void log_line(const char *format, ...) {
  char line[256];
  va_list arguments;
  va_start(arguments, format);
  vsnprintf(line, sizeof line, format, arguments);
  va_end(arguments);

  // poll calls a log full before it is, so it's only asked after a failure, or if a write can't be cut short.
  static bool has_failed;
  timer_t timer;
  bool has_timer = start_interrupting(&timer);
  if ((has_timer && !has_failed) || poll(&(struct pollfd){.fd = STDERR_FILENO, .events = POLLOUT}, 1, 0) > 0) {
    has_failed = dprintf(STDERR_FILENO, "%s: %s\n", program_invocation_short_name, line) < 0;
  }
  if (has_timer) timer_delete(timer);
}

#define QUIT(code, ...) (log_line(__VA_ARGS__), exit(code))

static void log_refusal(buswire_Refusal refusal) {
  buswire_Text why = buswire_Refusal_describe(&refusal);
  log_line("refused: %.*s", (int)why.size, why.data);
  buswire_drop_Text(&why);
}
