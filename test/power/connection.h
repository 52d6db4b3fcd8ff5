// How the demo's tests send and receive messages, whether they play its bus or a client.
#pragma once
#include <sys/socket.h>
#include <sys/un.h>
#include "../check.h"

enum { MOST_DESCRIPTORS_AT_ONCE = 253 };  // This is Linux's limit.

static inline struct sockaddr_un address_of(const char *path) {
  struct sockaddr_un address = {.sun_family = AF_UNIX};
  CHECK(strlen(path) < sizeof address.sun_path);
  strcpy(address.sun_path, path);
  return address;
}

static inline void send_bytes(int connection, buswire_Bytes bytes) {
  CHECK(send(connection, bytes.data, bytes.size, MSG_NOSIGNAL) == (ssize_t)bytes.size);
}

static inline void send_with(int connection, buswire_Bytes bytes, const int *descriptors, uint32_t count) {
  union { struct cmsghdr rights; char bytes[CMSG_SPACE(MOST_DESCRIPTORS_AT_ONCE * sizeof(int))]; } control = {
    {.cmsg_len = CMSG_LEN(count * sizeof(int)), .cmsg_level = SOL_SOCKET, .cmsg_type = SCM_RIGHTS}};
  memcpy(CMSG_DATA(&control.rights), descriptors, count * sizeof(int));
  struct msghdr packet = {.msg_iov = &(struct iovec){(void *)bytes.data, bytes.size}, .msg_iovlen = 1,
                          .msg_control = &control, .msg_controllen = CMSG_SPACE(count * sizeof(int))};
  CHECK(sendmsg(connection, &packet, MSG_NOSIGNAL) == (ssize_t)bytes.size);
}

static inline void send_with_copies(int connection, buswire_Bytes bytes, int descriptor, uint32_t count) {
  int copies[MOST_DESCRIPTORS_AT_ONCE];
  for (size_t i = 0; i < COUNT(copies); i++) copies[i] = descriptor;
  send_with(connection, bytes, copies, count);
}

static inline void send_message(int connection, buswire_Header header, const buswire_Value *values, size_t count) {
  buswire_U8List bytes = must_encode(header, values, count);
  send_bytes(connection, bytes_of(bytes));
  buswire_drop_U8List(&bytes);
}

static inline void receive_bytes(int connection, void *into, size_t size) {
  CHECK(recv(connection, into, size, MSG_WAITALL) == (ssize_t)size);
}

// These bytes, and so a header's texts, last until the next message is received.
static inline buswire_U8List receive_message(int connection) {
  static uint8_t bytes[1024];
  receive_bytes(connection, bytes, buswire_prefix_size);
  buswire_IntOrRefusal size = buswire_message_size((buswire_Bytes){bytes, buswire_prefix_size});
  CHECK(size.kind == buswire_IntOrRefusal_ok && (size_t)size.ok <= sizeof bytes);
  receive_bytes(connection, bytes + buswire_prefix_size, (size_t)size.ok - buswire_prefix_size);
  return (buswire_U8List){bytes, (size_t)size.ok, 0};
}

static inline buswire_Header receive_header(int connection) {
  buswire_Message message = must_decode(receive_message(connection));
  buswire_Header header = message.header;
  buswire_drop_Message(&message);
  return header;
}
