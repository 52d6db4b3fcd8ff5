// Cuts short a system call that a client could keep waiting.
#pragma once
#include <pthread.h>
#include <signal.h>
#include <stdbool.h>
#include <time.h>
#include <unistd.h>

// A timer has to signal the thread that's waiting, and not just any. Linux's manual gives the field
// for that this name, which older versions of glibc lack.
#ifndef sigev_notify_thread_id
#define sigev_notify_thread_id _sigev_un._tid
#endif

// While the daemon waits for one client's sake, it answers no other.
enum { LONGEST_WAIT_NS = 1000000 };

static void do_nothing(int signal_number) { (void)signal_number; }

// With a handler, and no SA_RESTART, the signal makes a call that's waiting return.
static void allow_interruptions(void) {
  sigaction(SIGRTMIN, &(struct sigaction){.sa_handler = do_nothing}, NULL);
  sigset_t signals;
  sigemptyset(&signals);
  sigaddset(&signals, SIGRTMIN);
  pthread_sigmask(SIG_UNBLOCK, &signals, NULL);
}

// Cuts this thread's waits short until the timer is deleted. Returns false if there's no timer to be had.
static bool start_interrupting(timer_t *timer) {
  struct sigevent event = {.sigev_notify = SIGEV_THREAD_ID, .sigev_signo = SIGRTMIN, .sigev_notify_thread_id = gettid()};
  if (timer_create(CLOCK_MONOTONIC, &event, timer) < 0) return false;
  struct timespec period = {.tv_nsec = LONGEST_WAIT_NS};
  timer_settime(*timer, 0, &(struct itimerspec){period, period}, NULL);
  return true;
}
