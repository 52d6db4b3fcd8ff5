// Closes the descriptors that came with a message, without letting their sender hold up the daemon.
#pragma once
#include <pthread.h>
#include <semaphore.h>
#include <stdint.h>
#include <sys/socket.h>
#include "waits.h"

enum { MAX_DESCRIPTORS = 253 };  // Linux passes no more at a time.

typedef struct { int items[MAX_DESCRIPTORS]; uint32_t count; } Descriptors;

static pthread_attr_t closer_settings;
static sem_t closed;

static void prepare_closers(void) {
  pthread_attr_init(&closer_settings);
  pthread_attr_setdetachstate(&closer_settings, PTHREAD_CREATE_DETACHED);
  pthread_attr_setstacksize(&closer_settings, 1 << 17);
  sem_init(&closed, 0, 0);
}

// A descriptor's sender decides how long closing it takes. It may be a socket that lingers, one with
// such a socket in its queue, a pipe that the sender keeps locked, or a file of its own file system.
static void *close_descriptor(void *number) {
  int descriptor = (int)(intptr_t)number;
  timer_t timer;
  bool has_timer = start_interrupting(&timer);

  // The last close may be the bus's, and nobody is answered while that waits.
  setsockopt(descriptor, SOL_SOCKET, SO_LINGER, &(struct linger){0}, sizeof(struct linger));
  close(descriptor);
  if (has_timer) timer_delete(timer);
  sem_post(&closed);
  return NULL;
}

// Not every close can be interrupted, so each gets a thread, which is left behind if it's slow.
static void close_descriptors(const Descriptors *descriptors) {
  if (descriptors->count == 0) return;
  struct timespec deadline;
  clock_gettime(CLOCK_MONOTONIC, &deadline);
  deadline.tv_sec += (deadline.tv_nsec + LONGEST_WAIT_NS) / 1000000000;
  deadline.tv_nsec = (deadline.tv_nsec + LONGEST_WAIT_NS) % 1000000000;

  while (sem_trywait(&closed) == 0) {}  // Those were left behind earlier.
  for (uint32_t i = 0; i < descriptors->count; i++) {
    void *number = (void *)(intptr_t)descriptors->items[i];
    pthread_t closer;
    if (pthread_create(&closer, &closer_settings, close_descriptor, number) != 0) close_descriptor(number);
    sem_clockwait(&closed, CLOCK_MONOTONIC, &deadline);
  }
}
