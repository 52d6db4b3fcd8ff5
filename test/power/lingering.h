// Sockets whose last close waits for a minute.
#pragma once
#include <netinet/in.h>
#include <unistd.h>
#include "connection.h"

// Closing this ends the wait of every socket that's connected to it.
static inline int listener_that_never_reads(void) {
  struct sockaddr_in address = {.sin_family = AF_INET, .sin_addr.s_addr = htonl(INADDR_LOOPBACK)};
  int listener = socket(AF_INET, SOCK_STREAM | SOCK_CLOEXEC, 0);
  CHECK(setsockopt(listener, SOL_SOCKET, SO_RCVBUF, &(int){1024}, sizeof(int)) == 0);
  CHECK(bind(listener, (struct sockaddr *)&address, sizeof address) == 0 && listen(listener, SOMAXCONN) == 0);
  return listener;
}

static inline int lingering_socket(int listener) {
  struct sockaddr_in address;
  CHECK(getsockname(listener, (struct sockaddr *)&address, &(socklen_t){sizeof address}) == 0);
  int full = socket(AF_INET, SOCK_STREAM | SOCK_CLOEXEC, 0);
  CHECK(setsockopt(full, SOL_SOCKET, SO_SNDBUF, &(int){8192}, sizeof(int)) == 0);
  CHECK(connect(full, (struct sockaddr *)&address, sizeof address) == 0);

  // This is more than the listener has room for, so some is never sent.
  static uint8_t zeros[4096];
  while (send(full, zeros, sizeof zeros, MSG_DONTWAIT) > 0) {}
  CHECK(setsockopt(full, SOL_SOCKET, SO_LINGER, &(struct linger){1, 60}, sizeof(struct linger)) == 0);
  return full;
}

// Closes the descriptor before the message's last byte is sent, so the last close is never this one.
static inline void give_away(int connection, buswire_Bytes bytes, int descriptor) {
  send_with_copies(connection, (buswire_Bytes){bytes.data, bytes.size - 1}, descriptor, 1);
  CHECK(close(descriptor) == 0);
  send_bytes(connection, (buswire_Bytes){bytes.data + bytes.size - 1, 1});
}
